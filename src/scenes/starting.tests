// Command lines, maps and folders with which a worker refuses to start.
import server/scenarios { run_command, write_file }
import /src/main { arguments, refusal, start_worker, with_map }
import /src/maps { line_of_three, line_of_two, paired_fabric }
import /src/wiring

with scenarios

test "without --witnesses, --listen and --out are both needed" {
  with_map(line_of_two, () => {
    expect run_command("--wiring map --out out") == refusal("--listen is needed (see --help)")
    expect run_command("--wiring map --listen 127.0.0.1:8090")
      == refusal("--out is needed (see --help)")
  })
}

test "it refuses to start with a bad map, or beside another worker" {
  with_map(line_of_three, () => {
    write_file("bad", "\nrack a")
    expect run_command(arguments(map: "none")) == refusal(`"none": no such file or folder`)
    expect run_command(arguments(map: "bad"))
      == refusal("bad: line 2: {wiring.Mistake.unknown_line.message}")
    expect run_command(arguments("--wait 0s")).exit_code == 2

    _ = start_worker("--wait 30s")
    expect run_command(arguments()) == refusal("another worker is publishing in out")
    expect run_command(arguments(out: "other")).exit_code == 2
  })
}

test "it refuses to start if two groups have the same members" {
  with_map("{paired_fabric}\ngroup again s2 s1\n", () => {
    expect run_command(arguments()) == refusal("map: line 14: those members already have a name")
  })
}

test "it refuses to start if two switches have the same id" {
  with_map("switch ta 1\nswitch tb 1\nrack a 10.0.1.0/24\nlink a ta\n", () => {
    expect run_command(arguments()) == refusal("map: line 2: another switch has that id")
  })
}

test "a failed start gives its reason, after any line that came before" {
  with_map(line_of_two, () => {
    write_file("twice", "{line_of_two}\nrack c 10.0.1.0/24\n")
    write_file("unlinked", "{line_of_two}\nrack c 10.0.3.0/24\n")
    write_file("taken", "a file\n")
    (command, reason): (Text, Str) = each(
      (arguments(map: "twice"), "already"),
      (arguments(map: "absent.txt"), "absent.txt"),
      (arguments("--wait 25h"), "--wait"),
      (arguments(out: "taken"), "\"taken\": it isn't a folder"),
      (arguments(map: "unlinked", out: "taken/tables"), "paths with no route: 5\ntraffic: \"taken"),
    )

    failed = run_command(command)
    expect failed.exit_code == 2 and failed.stdout == "" and failed.stderr.contains(reason)
  })
}
