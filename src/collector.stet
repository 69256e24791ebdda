// The worker's whole state. It takes datagrams and the time, gives back closed minutes, and uses no
// ports.
import ./datagrams
import ./layouts { Flow }
import ./minutes { Millis, Minute, minute_of, start_of }
import ./problems { Problems }
import ./reporters { Reporter }
import ./tables { ClosedMinute }
import ./tallies { Tallies, View }
import ./wiring { Switch, Wiring }
import ./witnesses { RackPath, Witnesses }

// A switch whose clock is further ahead would put its traffic in the wrong minutes.
const max_clock_lead_ms = 10_000

// After a longer leap of the clock, the empty minutes in between get no tables.
const max_catch_up_minutes = 24 * 60

pub type Collector {
  map: read Wiring,
  witnesses: read Witnesses,
  wait: Duration,             // How long a minute stays open after it has ended.
  reporters: List<Reporter>,  // One for each switch.
  tallies: Tallies,
  // These three are since the last call of `take_log_lines`.
  problems: Problems,
  late_bytes: i128 = 0,
  stray_records: Int = 0,
}
  // Nothing is forgotten of a minute that's still open.
  claim every reporter in @reporters { reporter.horizon <= start_of(@tallies.first_open) }

pub fn Collector.new(map: Wiring, witnesses: Witnesses, wait: Duration, now: Millis) -> Collector {
  Collector {
    map,
    witnesses,
    wait,
    reporters: List.filled_by(map.switch_names.size, _ => Reporter.new()),
    tallies: Tallies.new(first_not_due(wait, now)),
    problems: Problems.new(),
  }
}

fn first_not_due(wait: Duration, now: Millis) -> Minute { minute_of(max(now - wait.ms(), 0)) }

// Close the minutes that are due at `now` before calling this.
pub fn Collector.receive(edit self, bytes: [u8], now: Millis) {
  datagram = datagrams.parse(bytes) else return @problems.note(:unrecognized, none)
  id = datagram.run.switch
  switch = @map.switch_with(id) else return @problems.note(:unknown_switch, id)
  if datagram.sent > now + max_clock_lead_ms { return @problems.note(:from_the_future, id) }

  reports = @reporters[Int(switch)].receive(datagram, edit @problems)
  for report in reports {
    for flow in report.flows { @count(switch, flow) }
  }
}

fn Collector.count(edit self, switch: Switch, flow: Flow) {
  (some(from), some(to)) = (@map.rack_at(flow.source), @map.rack_at(flow.destination)) else {
    @stray_records += 1
    return
  }

  path = RackPath { from, to }
  if @witnesses.of(path).has(switch) {
    @late_bytes += @tallies.add(View { path, switch }, flow.volume)
  }
}

// Closes the oldest open minute, if its wait is over.
pub fn Collector.close_if_due(edit self, now: Millis) -> ClosedMinute? {
  not_due = first_not_due(@wait, now)
  if not_due - @tallies.first_open > max_catch_up_minutes and @tallies.is_empty() {
    @tallies = Tallies.new(not_due)
  }

  if @tallies.first_open < not_due { @close() } else { none }
}

// Closes the oldest open minute without waiting, if it has begun. This is for shutting down.
pub fn Collector.close_if_begun(edit self, now: Millis) -> ClosedMinute? {
  if take @close_if_due(now) is some(closed) { return closed }
  if start_of(@tallies.first_open) <= now { @close() } else { none }
}

fn Collector.close(edit self) -> ClosedMinute {
  minute = @tallies.first_open
  for edit reporter in @reporters { reporter.forget_before(minute, edit @problems) }

  coverage = @reporters.map(reporter => reporter.coverage(minute))
  ClosedMinute { minute, coverage, tally: @tallies.close() }
}

// Describes what has been left out of the tables since the last call.
pub fn Collector.take_log_lines(edit self) -> List<Text> {
  var lines = replace(edit @problems, Problems.new()).lines()
  if @late_bytes > 0 {
    lines.push("{@late_bytes} bytes reported after their minutes were closed")
  }

  if @stray_records > 0 {
    lines.push("{@stray_records.with_noun("record", "records")} with an address that's in no rack")
  }

  @late_bytes = 0
  @stray_records = 0
  lines
}
