// The worker's lines on standard output, which may never be read.
import exec
import io
import sockets { Sockets }
import tasks
import unix { Terminal }

// How long a reader may hold up the next table.
const max_print_time = 1s

// If a write is given up partway, the runtime turns an exit code of 0 into 101. A terminal or a TCP
// socket can take part of a line, so it gets a byte at a time. The rest get each line whole.
pub type Output { can_take_part: Bool }

// Call this just once, since it opens a descriptor.
pub fn Output.new() -> Output {
  is_tcp = Exec.standard_stream(:output) is :ok(stream)
    and Sockets.local_address(stream) is some(:ip(_, _))
  Output { can_take_part: is_tcp or Terminal.is_terminal(:output) }
}

// What nobody reads is dropped. That isn't logged, since the log may be the same full pipe.
pub fn Output.announce(self, line: Str) {
  text = "{line}\n"
  tasks.uncanceled(max_print_time, () => {
    for piece in text.bytes.chunks(if @can_take_part { 1 } else { text.size }) {
      io.write_stdout(piece)
    }
  }) catch _ {}
}
