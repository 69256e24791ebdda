// traffic --wiring FILE --listen HOST:PORT --out FOLDER [--wait DURATION]
import cli
import error
import io
import net
import sockets
import unix { Stderr }
import ./collector { Wait }
import ./logs { Backlog, Unwritten }
import ./publisher
import ./wiring
import ./witnesses
import ./worker

// Merges switches' traffic summaries into a rack-to-rack table for each minute.
data Options {
  wiring: cli.File,     // the map of racks, switches and links
  listen: net.Address,  // where the switches send their datagrams
  out: cli.File,        // the folder to publish the tables in
  wait: Wait = 5m,      // how long after a minute ends to wait for its reports
}

Options is cli.Cli {
  wiring as "--wiring FILE"
  listen as "--listen HOST:PORT"
  out as "--out FOLDER"
  wait as "--wait DURATION"
}

// This holds what arrives while the worker is busy. The system may allow less.
const socket_buffer_bytes = 32 << 20

// A published table is never changed or removed, since `save_new` is the only way to write a file.
claim never uses files except [io.save_new, io.sync_parent, io.make_folders, io.lock, io.read_text]
claim never uses io.save_new except [publisher.publish]

// The tasks share a core, so a line that nobody reads would stop them all. That's why `Log` isn't
// in this list: every line, even a library's, has to go to the backlog.
fn serve(options: Options) -> u8
    uses files, network, tasks, Clock, Random, Timer, Datagrams.set_option, Exec.standard_stream,
      Log.implement, Stderr, Stdout {
  claim never uses Stderr except [logs.write]
  claim never uses Console except [io.write_stdout]
  claim never uses Stdout except [io.write_stdout]

  with Log, Unwritten = Backlog.new() { logs.write_during(() => start_and_run(options)) }
}

// Fails if the worker can't start.
fn start_and_run(options: Options) -> u8 {
  map = wiring.parse(io.read_text(options.wiring.path())) catch wiring.BadLine(e) {
    fail error.other("{options.wiring}: {e}")
  }

  all = witnesses.find(map)
  unrouted = all.count_paths_with_none()
  if unrouted > 0 { Log.line("paths with no route: {unrouted}") }

  folder = options.out.path()
  io.make_folders(folder)

  // Two workers would each hear only some of the switches, and race to publish.
  _lock = io.lock("{folder}/", 0s) catch io.Error { reason: :busy, .. } {
    fail error.other("another worker is publishing in {options.out}")
  }

  socket = net.listen_udp(options.listen.host, options.listen.port)
  if Datagrams.set_option(socket, :receive_buffer, :number(socket_buffer_bytes)) is :failed(_) {
    Log.line("couldn't enlarge the socket's buffer, so bursts may be lost")
  }

  publisher.announce("listening on {options.listen}")
  worker.run(socket, map, all, options.wait, folder) catch e { return io.report(1, "traffic: {e}") }

  0
}

fn main() -> u8 {
  options = cli.read<Options>("traffic") catch e { return cli.report(e) }

  // A day's tables may be open, so stopping has no limit of its own. Each save has one.
  (exit_code, _) = sockets.until_signal([:term, :int, :hup], forever, () => {
    serve(options) catch e { io.report(2, "traffic: {e}") }
  })

  exit_code
}
