// Runs the worker's tasks, which are joined by two queues:
//
//   listen -> events -> collect -> closed minutes -> publish
import error
import net
import queue
import system
import tasks
import ./collector { Collector }
import ./datagrams
import ./minutes { Millis }
import ./publisher { Publisher }
import ./setups { Setup }
import ./tables { ClosedMinute }

// When a queue is full, the stage before it waits. In the end the system drops datagrams, and the
// tables show those as lost.
const max_waiting_events = 100_000
const max_waiting_minutes = 60

// How many datagrams the listener may read before other tasks have a turn.
const max_burst = 256

// A datagram, or else just the passing of time. One task queues both, so they keep their order. A
// minute is never closed ahead of a datagram that was read in time for it, and `at` only goes back
// if the clock did.
data Event { at: Millis, datagram: List<u8>? }

shared port Events = queue.Queue<Event> { handle }
shared port ClosedMinutes = queue.Queue<ClosedMinute> { handle }

fn events(take request: queue.Request<Event>) -> queue.Response<Event> { Events.handle(request) }

fn closed_minutes(take request: queue.Request<ClosedMinute>) -> queue.Response<ClosedMinute> {
  ClosedMinutes.handle(request)
}

// Works until the task is canceled, and then publishes what it has of the minutes that are open.
pub fn run(socket: net.Socket, setup: Setup) {
  with Events = queue.Queue<Event>.new(max_waiting_events),
      ClosedMinutes = queue.Queue<ClosedMinute>.new(max_waiting_minutes) {
    // A cancel stops the first stage. Each of the others ends once it has emptied its queue.
    (_, _, unpublished) = tasks.all(
      () => {
        listen(socket)
        queue.close(events)
      },
      () => tasks.uncanceled(forever, () => collect(setup)),
      () => publish_all(setup),
    )

    if unpublished > 0 {
      fail error.other("tables that weren't published: {unpublished}")
    }

    if not tasks.is_canceled() { fail error.other("the socket failed") }
  }
}

fn now() -> Millis {
  Millis.of(Clock.now().ms()) else panic("the clock is between 1970 and 9999")
}

fn listen(socket: net.Socket) {
  loop {
    var bytes = List<u8>()
    match tasks.limit_waits(1s, () => Udp.receive(socket, edit bytes, datagrams.max_size)) {
      :ok(_, _) => if not pass_on(bytes) { return }
      :refused | :timed_out | :canceled => if not pass_on(none) { return }
      :closed | :malformed => return
    }

    // `receive` gives the collector a turn each time, so by itself it couldn't get ahead of a
    // burst.
    for _ in 0..max_burst {
      var more = List<u8>()
      :ok(_, _) = Udp.receive_now(socket, edit more, datagrams.max_size) else break
      if not pass_on(more) { return }
    }
  }
}

// Returns false if the task has been canceled.
fn pass_on(take datagram: List<u8>?) -> Bool { queue.put(events, Event { at: now(), datagram }) }

fn collect(setup: Setup) {
  // It doesn't end while any count is left.
  claim last Collector.close_for_stop returned none

  // A leap of the clock is dealt with first, or stopping could close years of empty minutes.
  claim before Collector.close_for_stop(_, _) { last Collector.close_if_due returned none }

  var state = Collector.new(setup.map, setup.witnesses, setup.wait, now())
  while queue.pop(events) is :ok(event) {
    hand_over_due(event.at, edit state)
    if state.has_passed_over_minutes() { log_summary(edit state) }
    if event.datagram is some(bytes) { state.receive(bytes, event.at) }

    // Let the listener empty the socket, whose buffer is much smaller than the queue.
    _ = tasks.yield_now()
  }

  stopped = now()
  hand_over_due(stopped, edit state)
  while take state.close_for_stop(stopped) is some(closed) { hand_over(closed, edit state) }
  queue.close(closed_minutes)
}

fn hand_over_due(at: Millis, edit state: Collector) {
  while take state.close_if_due(at) is some(closed) { hand_over(closed, edit state) }
}

fn hand_over(take closed: ClosedMinute, edit state: Collector) {
  log_summary(edit state)
  if not queue.put(closed_minutes, closed) { panic("only the collector closes this queue") }
}

fn log_summary(edit state: Collector) {
  for line in state.take_log_lines() { Log.line(system.unquoted_line(line)) }
}

// Returns how many tables had to be given up.
fn publish_all(setup: Setup) -> Int {
  var publisher = Publisher.new(setup), unpublished = 0
  while tasks.uncanceled(forever, () => queue.pop(closed_minutes)) is :ok(closed) {
    if not publisher.publish(closed) { unpublished += 1 }
  }

  unpublished
}
