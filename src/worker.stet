// Runs the worker's tasks, which are joined by two queues:
//
//   listen, tick -> events -> collect -> closed minutes -> publish
import error
import net
import queue
import system
import tasks
import ./collector { Collector }
import ./datagrams
import ./minutes { Millis }
import ./publisher
import ./tables { ClosedMinute }
import ./wiring { Wiring }
import ./witnesses { Witnesses }

// When a queue is full, the stage before it waits. In the end the system drops datagrams, and the
// tables show those as lost.
const max_waiting_events = 100_000
const max_waiting_minutes = 60

// A datagram, or else just the passing of time. Both go through one queue, so a minute is never
// closed ahead of a datagram that was read in time for it.
data Event { at: Millis, datagram: List<u8>? }

shared port Events = queue.Queue<Event> { handle }
shared port ClosedMinutes = queue.Queue<ClosedMinute> { handle }

fn events(take request: queue.Request<Event>) -> queue.Response<Event> { Events.handle(request) }

fn closed_minutes(take request: queue.Request<ClosedMinute>) -> queue.Response<ClosedMinute> {
  ClosedMinutes.handle(request)
}

pub fn run(socket: net.Socket, map: Wiring, witnesses: Witnesses, wait: Duration, folder: Path) {
  with Events = queue.Queue<Event>.new(max_waiting_events),
      ClosedMinutes = queue.Queue<ClosedMinute>.new(max_waiting_minutes) {
    _ = tasks.all(
      () => listen(socket),
      () => tick(),
      () => collect(map, witnesses, wait),
      () => while queue.pop(closed_minutes) is :ok(closed) {
        publisher.publish(folder, closed, map, witnesses)
      },
    )
  }
}

fn now() -> Millis {
  Millis.of(Clock.now().ms()) else panic("the clock is between 1970 and 9999")
}

fn listen(socket: net.Socket) {
  loop {
    var bytes = List<u8>()
    match Udp.receive(socket, edit bytes, datagrams.max_size) {
      :ok(_, _) => if not queue.put(events, Event { at: now(), datagram: bytes }) { return }
      :refused | :timed_out => {}
      :canceled => return
      :closed | :malformed => fail error.other("the socket failed")
    }
  }
}

fn tick() {
  while tasks.sleep(1s) is :woke and queue.put(events, Event { at: now(), datagram: none }) {}
}

fn collect(map: Wiring, witnesses: Witnesses, wait: Duration) {
  var state = Collector.new(map, witnesses, wait, now())
  while queue.pop(events) is :ok(event) {
    while state.close_if_due(event.at) is some(closed) {
      for line in state.take_log_lines() { Log.line(system.unquoted_line(line)) }
      _ = queue.put(closed_minutes, closed)
    }

    if event.datagram is some(bytes) { state.receive(bytes, event.at) }

    // Let the listener empty the socket, whose buffer is much smaller than the queue.
    _ = tasks.yield_now()
  }
}
