import cli

// Merges switches' traffic summaries into a rack-to-rack table for each minute.
data Options is cli.Cli {}

fn main() -> u8 {
  _ = cli.read<Options>("traffic") catch e { return cli.report(e) }
  0
}
