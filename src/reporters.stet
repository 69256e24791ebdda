// What's been heard from one switch, across its restarts.
import ./datagrams { Datagram }
import ./layouts { Report }
import ./minutes { Minute, end_of, start_of }
import ./problems { Problems }
import ./runs { Run }

// Whether a switch's count for a minute is whole, or else why it may be short.
pub type Coverage =
  | complete
  | inconsistent  // It contradicted itself, so its count may be too large as well as too small.
  | silent        // Nothing that it sent after the minute has arrived.
  | behind        // It's been heard from since, but hadn't finished reporting the minute.
  | restarted     // No one run lasted for the whole minute and reported it.
  | undecoded     // Something that it sent since the minute began couldn't be decoded.
  | lost          // A datagram that may have held some of the minute never arrived.

// An earlier run is kept for a while, since its last datagrams may be overtaken by the next run's.
pub type Reporter { runs: List<Run> = [] }

pub fn Reporter.new() -> Reporter { Reporter {} }

// Returns the records that can now be counted.
pub fn Reporter.receive(
  edit self,
  take datagram: Datagram,
  edit problems: Problems,
) -> List<Report> {
  if edit @runs.first_where(run => run.id == datagram.run) is some(run) {
    return run.receive(datagram, edit problems)
  }

  var run = Run.new(datagram.run)
  reports = run.receive(datagram, edit problems)
  @runs.push(run)
  reports
}

// Call `forget_before` with this minute first, so that older trouble isn't held against it.
pub fn Reporter.coverage(self, minute: Minute) -> Coverage {
  (start, end) = (start_of(minute), end_of(minute))
  if @runs.any(run => run.is_doubted(minute)) { return :inconsistent }
  if not @runs.any(run => run.latest_sent >= end) { return :silent }
  if not @runs.any(run => run.reported_until >= end) { return :behind }

  if @runs.count(run => run.id.started < end and run.latest_sent >= start) > 1 { return :restarted }
  run = @runs.first_where(each => each.id.started <= start and each.reported_until >= end)
    else return :restarted

  if run.receipts.covers(minute) { return :complete }
  if run.has_undecoded() { :undecoded } else { :lost }
}

// Forgets what can't matter to this minute or a later one. The run that was heard last is always
// kept, so that a switch that comes back after a silence needn't send its layouts first.
pub fn Reporter.forget_before(edit self, minute: Minute, edit problems: Problems) {
  for edit run in @runs { run.forget_before(minute, edit problems) }

  last_heard = @runs.map(run => run.latest_sent).max() else return
  @runs.retain(run => run.latest_sent >= min(start_of(minute), last_heard))
}
