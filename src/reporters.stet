// What's been heard from one switch, across its restarts.
import ./datagrams { Datagram, RunId }
import ./layouts { Report }
import ./minutes { Minute, Volume, end_of, start_of }
import ./problems { Problems }
import ./receipts { could_carry }
import ./runs { Run, is_reported }
import ./timelines { would_skip }

// Whether a switch's count for a minute is whole, or else why it may be short.
pub type Coverage =
  | complete
  | inconsistent  // It contradicted itself, so its count may be too large as well as too small.
  | silent        // Nothing that it sent after the minute has arrived.
  | behind        // It's been heard from since, but hadn't finished reporting the minute.
  | restarted     // No one run lasted for the whole minute and reported it.
  | undecoded     // A datagram that may hold some of the minute couldn't be decoded.
  | lost          // A datagram that may have held some of the minute never arrived.
  | skipped       // Nothing is missing, but its clock jumped over some of the minute.

// An earlier run is kept for a while, since its last datagrams may be overtaken by the next run's.
pub type Reporter {
  runs: List<Run> = [],
  // These never forget anything, so the claims about them hold however much the runs do.
  pub readonly heard: ProofOnly<List<Datagram>> = proof_only([]),
  pub readonly given_out: ProofOnly<List<Report>> = proof_only([]),
  // What was sent before this time may have been forgotten.
  pub readonly horizon: ProofOnly<Int> = proof_only(0),
}
  // A report is only given out again once it's too old to add to a minute.
  claim every j in 0..@given_out.size, i in 0..j {
    @given_out[i].sent < @horizon or not are_from_one_datagram(@given_out[i], @given_out[j])
  }
  // That's because its run remembers it until then, and a repeat goes to the same run.
  claim every report in @given_out {
    report.sent < @horizon or any run in @runs { run.remembers(report) }
  }
  claim every j in 0..@runs.size, i in 0..j { @runs[i].id != @runs[j].id }
  // A receipt stands for a datagram that arrived, and whose records were given out or are too old.
  claim every run in @runs { run.is_drawn_from(@heard) }
  claim every run in @runs, datagram in run.receipts.history {
    datagram.sent < @horizon or is_reported(datagram, @given_out)
  }
  // A run's timeline only has the times of its own datagrams.
  claim every run in @runs, from: Int, to: Int {
    if run.timeline.has_time_between(from, to) { @heard_between(run.id, from, to) }
  }
  // No run that may have been going in an open minute is forgotten.
  claim every datagram in @heard {
    datagram.sent < @horizon
      or any run in @runs { run.id == datagram.run and run.latest_sent >= datagram.sent }
  }

pub spec fn are_from_one_datagram(one: Report, other: Report) -> Bool {
  one.run == other.run and one.sequence == other.sequence
}

pub fn Reporter.new() -> Reporter { Reporter {} }

// Returns the records that can now be counted.
pub fn Reporter.receive(
  edit self,
  take datagram: Datagram,
  edit problems: Problems,
) -> List<Report> {
  claim @heard == old @heard + [old datagram] and @given_out == old @given_out + result
  claim @horizon == old @horizon
  claim every minute: Minute {
    if (old self).is_doubted(minute) { @is_doubted(minute) }
  }

  // Its run sees every datagram, even one that looks like a repeat.
  claim Run.receive called
  claim every report in result { report.run == old datagram.run }

  at = @runs.find_where(run => run.id == datagram.run) else @runs.size
  if at == @runs.size { @runs.push(Run.new(datagram.run)) }

  @heard = proof_only(@heard + [datagram])
  reports = @runs[at].receive(datagram, edit problems)
  @given_out = proof_only(@given_out + reports)
  reports
}

// True if this run is the only one that's known to have been going in the minute, it was going from
// the start, and every record of the minute that it can have sent has been given out.
pub spec fn Reporter.has_all_of(self, minute: Minute, run: RunId) -> Bool {
  run.started <= start_of(minute)
    and (every other in @heard {
      other.run == run or other.sent < start_of(minute) or other.run.started >= end_of(minute)
    })
    and (every datagram: Datagram, volume: Volume {
      if could_carry(datagram, volume, @heard.filter(each => each.run == run))
          and volume.share_of(minute) != 0 {
        is_reported(datagram, @given_out)
      }
    })
}

pub spec fn Reporter.is_doubted(self, minute: Minute) -> Bool {
  any run in @runs { run.is_doubted(minute) }
}

spec fn Reporter.heard_between(self, run: RunId, from: Int, to: Int) -> Bool {
  any datagram in @heard { datagram.run == run and from < datagram.sent < to }
}

// True if the run was heard from in every span of over five minutes that overlaps this minute.
// Nothing is sent between a jump's two ends, so that rules out a jump, whichever datagrams arrived.
spec fn Reporter.has_no_jump_over(self, minute: Minute, run: RunId) -> Bool {
  every from: Int, to: Int {
    if run.started <= from and would_skip(from, to, minute) { @heard_between(run, from, to) }
  }
}

// What it means for a switch to have reported the whole minute.
pub spec fn Reporter.is_whole(self, minute: Minute) -> Bool {
  (any run in @runs {
    @has_all_of(minute, run.id) and @has_no_jump_over(minute, run.id)
  }) and not @is_doubted(minute)
}

// Call `forget_before` with this minute first, so that older trouble isn't held against it.
pub fn Reporter.coverage(self, minute: Minute) -> Coverage {
  proved require @horizon <= start_of(minute)
  claim if result is :complete { @is_whole(minute) }
  claim (result is :inconsistent) == @is_doubted(minute)

  (start, end) = (start_of(minute), end_of(minute))
  if @runs.any(run => run.is_doubted(minute)) { return :inconsistent }
  if not @runs.any(run => run.latest_sent >= end) { return :silent }
  if not @runs.any(run => run.reported_until >= end) { return :behind }

  if @runs.count(run => run.id.started < end and run.latest_sent >= start) > 1 { return :restarted }
  run = @runs.first_where(each => each.id.started <= start and each.reported_until >= end)
    else return :restarted

  if run.receipts.covers(minute) {
    if not run.timeline.is_steady_through(minute, run.id.started) { return :skipped }
    proof is_only_run(self, run, minute)
    proof nothing_is_missing(self, run, minute)
    return :complete
  }

  if run.has_undecoded_for(minute) { :undecoded } else { :lost }
}

// Forgets what can't matter to this minute or a later one. The run that was heard last is always
// kept, so that a switch that comes back after a silence needn't send its layouts first.
pub fn Reporter.forget_before(edit self, minute: Minute, edit problems: Problems) {
  claim @heard == old @heard and @given_out == old @given_out
  claim @horizon == max(old @horizon, start_of(minute))
  claim every later: Minute {
    if later >= minute { @is_doubted(later) == (old self).is_doubted(later) }
  }

  @horizon = proof_only(max(@horizon, start_of(minute)))
  for edit run in @runs { run.forget_before(minute, edit problems) }

  last_heard = @runs.map(run => run.latest_sent).max() else return
  @runs.retain(run => run.latest_sent >= min(start_of(minute), last_heard))
}

proof fn is_only_run(reporter: Reporter, run: Run, minute: Minute) {
  require reporter.horizon <= start_of(minute) and reporter.runs.has(run)
  require run.id.started < end_of(minute) and run.latest_sent >= start_of(minute)
  require reporter.runs.count(
    each => each.id.started < end_of(minute) and each.latest_sent >= start_of(minute)
  ) <= 1
  claim every other in reporter.heard {
    other.run == run.id or other.sent < start_of(minute) or other.run.started >= end_of(minute)
  }
}

proof fn nothing_is_missing(reporter: Reporter, run: Run, minute: Minute) {
  require reporter.horizon <= start_of(minute)
    and reporter.runs.has(run)
    and run.receipts.covers(minute)

  spec heard = reporter.heard.filter(each => each.run == run.id)
  claim every datagram: Datagram, volume: Volume {
    if could_carry(datagram, volume, heard) and volume.share_of(minute) != 0 {
      is_reported(datagram, reporter.given_out)
    }
  }
}

// No minute that's still remembered has bytes from two copies of one datagram.
pub proof fn counts_once(reporter: Reporter, first: Size, second: Size, minute: Minute) {
  require reporter.horizon <= start_of(minute) and first < second < reporter.given_out.size
  require are_from_one_datagram(reporter.given_out[first], reporter.given_out[second])
  claim every flow in reporter.given_out[first].flows { flow.volume.share_of(minute) == 0 }
}
