// The worker's whole state. It takes datagrams and the time, gives back closed minutes, and uses no
// ports.
//
// The claims spell out their numbers, such as 600_000 for ten minutes. If they used the constants,
// one slip in a constant would change both the code and what it's checked against.
import ./datagrams
import ./layouts { Flow }
import ./minutes { Millis, Minute, minute_of, start_of }
import ./reporters { Reporter }
import ./summaries { Summary }
import ./tables { ClosedMinute }
import ./tallies { Tallies, View }
import ./wiring { Switch, Wiring }
import ./witnesses { RackPath, Witnesses }

// A switch whose clock is further ahead would put its traffic in the wrong minutes.
const max_clock_lead_ms = 10_000

// If more empty minutes than this are due at once, they get no tables. The clock may have leapt by
// mistake, and their tables would keep the true ones out.
const max_catch_up_minutes = 10

// How long a minute stays open after it has ended. Every open minute is held in memory.
pub type Wait = Duration where 1s <= it <= 24h

pub type Collector {
  map: read Wiring,
  witnesses: read Witnesses,
  wait: Wait,
  reporters: List<Reporter>,  // One for each switch.
  tallies: Tallies,
  summary: Summary,  // What has happened since the last call of `take_log_lines`.
}
  // A datagram and its records are only put down to the switch that sent them.
  claim every index, reporter in @reporters {
    (every datagram in reporter.heard { @map.switch_with(datagram.run.switch) == Switch(index) })
      and every report in reporter.given_out {
        @map.switch_with(report.run.switch) == Switch(index)
      }
  }
  // An open minute holds just what's due to it.
  claim every minute: Minute, view: View {
    if minute >= @tallies.first_open { @tallies.bytes_in(minute, view) == @due_to(minute, view) }
  }
  // Nothing is forgotten of a minute that's still open.
  claim every reporter in @reporters { reporter.horizon <= start_of(@tallies.first_open) }

// The bytes in these records that went along the path in that minute.
spec fn bytes_along(path: RackPath, minute: Int, flows: [Flow], map: Wiring) -> Int {
  flows.sum(flow => {
    is_on_path = map.rack_at(flow.source) == path.from and map.rack_at(flow.destination) == path.to
    if is_on_path { flow.volume.share_of(minute) } else { 0 }
  })
}

// All that a member of a witness has reported of one path in one minute.
spec fn Collector.due_to(self, minute: Int, view: View) -> Int {
  reporter = @reporters.get(Int(view.switch)) else return 0
  if not @witnesses.has_member(view.path, view.switch) { return 0 }
  reporter.given_out.sum(report => bytes_along(view.path, minute, report.flows, @map))
}

// True if each count is what's due, and no switch is called complete unless its minute is whole.
spec fn Collector.bears_out(self, closed: ClosedMinute) -> Bool {
  closed.coverage.size == @reporters.size
    and (every view: View { closed.tally.bytes_in(view) == @due_to(closed.minute, view) })
    and every index, reporter in @reporters {
      reporter.horizon <= start_of(closed.minute)
        and (closed.coverage[index] is not :complete or reporter.is_whole(closed.minute))
        and (closed.coverage[index] is :inconsistent) == reporter.is_doubted(closed.minute)
    }
}

pub fn Collector.new(map: Wiring, witnesses: Witnesses, wait: Wait, now: Millis) -> Collector {
  Collector {
    map,
    witnesses,
    wait,
    reporters: List.filled_by(map.switch_names.size, _ => Reporter.new()),
    tallies: Tallies.new(first_not_due(wait, now)),
    summary: Summary.new(),
  }
}

fn first_not_due(wait: Wait, now: Millis) -> Minute { minute_of(max(now - wait.ms(), 0)) }

// Close the minutes that are due at `now` before calling this.
pub fn Collector.receive(edit self, bytes: [u8], now: Millis) {
  // A known switch's datagram is always taken in, unless it's from the future.
  claim if datagrams.parse(bytes) returns some(datagram) {
    if @map.switch_with(datagram.run.switch) is some(switch) and datagram.sent <= now + 10_000 {
      @reporters[Int(switch)].heard == (old @reporters)[Int(switch)].heard + [datagram]
    }
  }

  datagram = datagrams.parse(bytes) else return @summary.problems.note(:unrecognized, none)
  id = datagram.run.switch
  switch = @map.switch_with(id) else return @summary.problems.note(:unknown_switch, id)
  if datagram.sent > now + max_clock_lead_ms { return @summary.problems.note(:from_the_future, id) }

  reports = @reporters[Int(switch)].receive(datagram, edit @summary.problems)
  for index, report in reports {
    invariant every minute: Minute, view: View {
      if minute >= @tallies.first_open {
        is_counted = view.switch == switch and @witnesses.has_member(view.path, switch)
        gain = if is_counted {
          reports[..index].sum(each => bytes_along(view.path, minute, each.flows, @map))
        } else {
          0
        }

        @tallies.bytes_in(minute, view) == (old @tallies).bytes_in(minute, view) + gain
      }
    }

    count(report.flows, switch, @map, @witnesses, edit @tallies, edit @summary)
  }
}

fn count(
  flows: [Flow],
  switch: Switch,
  map: Wiring,
  witnesses: Witnesses,
  edit tallies: Tallies,
  edit summary: Summary,
) {
  // A record adds to its own switch's view of its own path, and to no other.
  claim tallies.first_open == old tallies.first_open
  claim every minute: Minute, view: View {
    if minute >= tallies.first_open {
      is_counted = view.switch == switch and witnesses.has_member(view.path, switch)
      gain = if is_counted { bytes_along(view.path, minute, flows, map) } else { 0 }
      tallies.bytes_in(minute, view) == (old tallies).bytes_in(minute, view) + gain
    }
  }

  for flow in flows {
    (some(from), some(to)) = (map.rack_at(flow.source), map.rack_at(flow.destination)) else {
      summary.stray_records += 1
      continue
    }

    path = RackPath { from, to }
    if witnesses.of(path).any(witness => witness.members.has(switch)) {
      summary.late_bytes += tallies.add(View { path, switch }, flow.volume)
    }
  }
}

// Closes the oldest open minute, if its wait is over or the clock has been set back past it. Call
// this until it returns none.
pub fn Collector.close_if_due(edit self, now: Millis) -> ClosedMinute? {
  claim if result is some(closed) { @bears_out(closed) }

  // Whatever the clock has done, once nothing is due, every minute that's still to come is open.
  claim every minute: Minute {
    if result is none and start_of(minute) > now { minute >= @tallies.first_open }
  }

  // Nothing that's been heard is set aside while the next minute is open, so repeats stay known.
  claim if minute_of(now) + 1 >= old @tallies.first_open {
    @reporters.size == (old @reporters).size and every index, reporter in old @reporters {
      @reporters[index].heard == reporter.heard
        and @reporters[index].given_out == reporter.given_out
    }
  }

  // No count is dropped. It stays in its minute, or leaves with it.
  claim every minute: Minute, view: View {
    before = (old @tallies).bytes_in(minute, view)
    if result is some(closed) and closed.minute == minute {
      closed.tally.bytes_in(view) == before
    } else {
      before == 0 or @tallies.bytes_in(minute, view) == before
    }
  }

  // A minute that's due gets a table just if it fell due in the last ten minutes, or it or a later
  // one has traffic. So a leap of the clock can't fill the folder with empty tables.
  spec oldest = old @tallies.first_open
  spec overdue = now - (old @wait).ms() - (oldest + 1) * 60_000
  claim if overdue >= 0 {
    if overdue < 600_000 or (old @tallies).has_traffic() {
      result is some(closed) and closed.minute == oldest
    } else {
      result is none and (@tallies.first_open + 1) * 60_000 + @wait.ms() > now
    }
  }

  @follow_clock(now)
  if @due_count(now) > 0 or @is_clock_set_back(now) { @close() } else { none }
}

// How many open minutes have had their wait. It's negative if some were closed ahead of the clock.
fn Collector.due_count(self, now: Millis) -> Int { first_not_due(@wait, now) - @tallies.first_open }

// True if the clock has been set back so far that even the next minute is closed.
fn Collector.is_clock_set_back(self, now: Millis) -> Bool {
  minute_of(now) + 1 < @tallies.first_open
}

// After a leap of the clock either way, this moves on to the minutes that should now be open. It
// does nothing while any open minute has traffic, since those have to be closed first.
fn Collector.follow_clock(edit self, now: Millis) {
  if @is_clock_set_back(now) and @tallies.is_empty() {
    @start_again(now)
  } else if @due_count(now) > max_catch_up_minutes and @tallies.is_empty() {
    @pass_over_due_minutes(now)
  }
}

// A closed minute's receipts are forgotten, so it can't just be reopened.
fn Collector.start_again(edit self, now: Millis) {
  self = Collector { ..Collector.new(@map, @witnesses, @wait, now), summary: @summary }
  @summary.was_clock_set_back = true
}

fn Collector.pass_over_due_minutes(edit self, now: Millis) {
  proved require @due_count(now) > 0 and not @tallies.has_traffic()

  @summary.passed_over_minutes += @due_count(now)
  @tallies = Tallies.new(first_not_due(@wait, now))
}

// Closes the oldest open minute without waiting, if it has begun, or it or a later one has traffic.
// Close the minutes that are due before calling this.
pub fn Collector.close_for_stop(edit self, now: Millis) -> ClosedMinute? {
  claim if result is some(closed) { @bears_out(closed) }

  // No count is dropped, and none is left behind once there's nothing more to close.
  claim every minute: Minute, view: View {
    before = (old @tallies).bytes_in(minute, view)
    if result is some(closed) and closed.minute == minute {
      closed.tally.bytes_in(view) == before
    } else {
      before == 0 or (result is not none and @tallies.bytes_in(minute, view) == before)
    }
  }

  if start_of(@tallies.first_open) <= now or not @tallies.is_empty() { @close() } else { none }
}

fn Collector.close(edit self) -> ClosedMinute {
  claim @bears_out(result)
  claim result.minute == old @tallies.first_open and @tallies.first_open == result.minute + 1

  minute = @tallies.first_open
  for edit reporter in @reporters { reporter.forget_before(minute, edit @summary.problems) }

  coverage = @reporters.map(reporter => reporter.coverage(minute))
  ClosedMinute { minute, coverage, tally: @tallies.close() }
}

pub fn Collector.has_passed_over_minutes(self) -> Bool { @summary.passed_over_minutes > 0 }

// Describes what has happened since the last call.
pub fn Collector.take_log_lines(edit self) -> List<Text> {
  replace(edit @summary, Summary.new()).lines()
}
