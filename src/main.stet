// traffic --wiring FILE --listen HOST:PORT --out FOLDER [--wait DURATION] [--min-bytes N]
// traffic --wiring FILE --witnesses
import cli
import error
import io
import net
import sockets { Sockets }
import unix { Stderr, Terminal }
import ./collector { Wait }
import ./folders { Holder, OutFolder }
import ./logs { Backlog, Unwritten }
import ./outputs { Output }
import ./publisher { Publisher }
import ./setups { Setup }
import ./tables { MinBytes }
import ./wiring { Wiring }
import ./witnesses { Witnesses }
import ./worker

// Merges switches' traffic summaries into a rack-to-rack table for each minute.
data Options {
  wiring: cli.File,      // the map of racks, switches and links
  listen: net.Address?,  // where the switches send their datagrams (required without --witnesses)
  out: cli.File?,        // the folder to publish the tables in (required without --witnesses)
  wait: Wait = 5m,       // how long after a minute ends to wait for its reports
  // leave out paths with fewer bytes in a minute, unless partial or missing
  min_bytes: MinBytes = 0,
  witnesses: Bool,  // just print each path's witnesses
}

Options is cli.Cli {
  wiring as "--wiring FILE"
  listen as "--listen HOST:PORT"
  out as "--out FOLDER"
  wait as "--wait DURATION"
  min_bytes as "--min-bytes N"
}

// This holds what arrives while the worker is busy. The system may allow less.
const socket_buffer_bytes = 32 << 20

// A published table is never changed or removed, since `save_new` is the only way to write a file.
claim never uses files except [
  io.Folder.save_new,
  io.Folder.sync,
  io.make_folders,
  io.Folder.open_to_edit,
  io.Folder.lock,
  io.Folder.stat,
  io.stat,
  io.read_text,
]

claim never uses io.Folder.save_new except [Publisher.publish]

// Nothing is saved behind the back of the module that holds the folder's lock.
claim never uses io.Folder.save_new except [folders.save]

// The tasks share a core, so a line that nobody reads would stop them all. That's why `Log` isn't
// in this list: every line, even a library's, has to go to the backlog.
fn run_with_log_backlog(options: Options, listen: net.Address, out: cli.File) -> u8
    uses files, network, tasks, Clock, Random, Timer, Datagrams.set_option, Exec.standard_stream,
      Log.implement, Sockets.local_address, Stderr, Stdout, Terminal.is_terminal {
  claim never uses Stderr except [logs.write]
  claim never uses Console except [io.write_stdout]
  claim never uses Stdout except [io.write_stdout]
  claim never uses io.write_stdout except [Output.announce]

  with Log, Unwritten = Backlog.new() { logs.write_during(() => run_worker(options, listen, out)) }
}

fn read_map(options: Options) -> Wiring {
  wiring.parse(io.read_text(options.wiring.path())) catch wiring.BadLine(e) {
    fail error.other("{options.wiring}: {e}")
  }
}

// Fails if the worker can't start. Otherwise it returns the exit code, once it has stopped.
fn run_worker(options: Options, listen: net.Address, out: cli.File) -> u8 {
  map = read_map(options)
  witnesses = Witnesses.new(map)
  unrouted = witnesses.count_paths_with_none()
  if unrouted > 0 { Log.line("paths with no route: {unrouted}") }

  folder = out.path()
  with OutFolder = Holder.new() {
    folders.hold_during(folder, () => {
      socket = open_socket(listen)
      output = Output.new()
      output.announce("listening on {listen}")

      setup = Setup {
        map,
        witnesses,
        wait: options.wait,
        min_bytes: options.min_bytes,
        folder,
        output,
      }

      worker.run(socket, setup) catch e { return io.report(1, "traffic: {e}") }
      0
    })
  }
}

fn open_socket(listen: net.Address) -> net.Socket {
  socket = net.listen_udp(listen.host, listen.port)
  if Datagrams.set_option(socket, :receive_buffer, :number(socket_buffer_bytes)) is :failed(_) {
    Log.line("couldn't enlarge the socket's buffer, so bursts may be lost")
  }

  socket
}

// Fails if the map can't be used.
fn print_witnesses(options: Options) -> u8 {
  map = read_map(options)
  witnesses = Witnesses.new(map)
  io.with_stdout(add => witnesses.write_csv(map, add)) catch e {
    return io.report(1, "traffic: {e}")
  }

  0
}

fn main() -> u8 {
  // Checking a map can't disturb a running worker, whatever else is on the command line.
  claim before run_with_log_backlog(options, _, _) { not options.witnesses }
  claim never uses network except [run_with_log_backlog]
  claim never uses files except [run_with_log_backlog, io.read_text]

  options = cli.read<Options>("traffic") catch e { return cli.report(e) }
  if options.witnesses {
    return print_witnesses(options) catch e { io.report(2, "traffic: {e}") }
  }

  listen = options.listen else return cli.report(cli.invalid("traffic", "--listen is needed"))
  out = options.out else return cli.report(cli.invalid("traffic", "--out is needed"))

  // A day's tables may be open, so stopping has no limit of its own. Each save has one.
  (exit_code, _) = sockets.until_signal([:term, :int, :hup], forever, () => {
    run_with_log_backlog(options, listen, out) catch e { io.report(2, "traffic: {e}") }
  })

  exit_code
}
