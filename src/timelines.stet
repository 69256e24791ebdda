// When each of a run's recent datagrams was sent. Within a run, a number is used once, and a higher
// one is never sent earlier. So a datagram that's out of step with these is no repeat: the switch
// has restarted or set its clock back without saying so.
import ./datagrams { Datagram }
import ./minutes { Millis, Minute, end_of, start_of }

// A switch sends at least this often, so a longer pause may be a jump of its clock.
const max_pause_ms = 300_000

data Stamp { sequence: u32, sent: Millis }

pub type Timeline { stamps: List<Stamp> = [] }
  claim every j in 0..@stamps.size, i in 0..j {
    @stamps[i].sequence < @stamps[j].sequence and @stamps[i].sent <= @stamps[j].sent
  }

pub fn Timeline.new() -> Timeline { Timeline {} }

// True if one run could have sent both.
spec fn Stamp.agrees_with(self, datagram: Datagram) -> Bool {
  (@sequence > datagram.sequence or @sent <= datagram.sent)
    and (@sequence < datagram.sequence or @sent >= datagram.sent)
}

pub spec fn agree(one: Datagram, other: Datagram) -> Bool {
  Stamp { sequence: one.sequence, sent: one.sent }.agrees_with(other)
}

pub spec fn Timeline.is_in_step(self, datagram: Datagram) -> Bool {
  every stamp in @stamps { stamp.agrees_with(datagram) }
}

// Returns false if the datagram is out of step.
pub fn Timeline.add(edit self, datagram: Datagram) -> Bool {
  claim result == (old self).is_in_step(datagram)

  // Later datagrams have to agree with this one, as well as with all the earlier ones.
  claim if result {
    every next: Datagram {
      @is_in_step(next) == ((old self).is_in_step(next) and agree(datagram, next))
    }
  }

  at = @stamps.partition_point(stamp => stamp.sequence < datagram.sequence)
  if @stamps.get(at) is some(next) {
    if next.sequence == datagram.sequence { return next.sent == datagram.sent }
    if next.sent < datagram.sent { return false }
  }

  if at > 0 and @stamps[at - 1].sent > datagram.sent { return false }
  @stamps.insert(at, Stamp { sequence: datagram.sequence, sent: datagram.sent })
  true
}

pub spec fn Timeline.has_time_between(self, from: Int, to: Int) -> Bool {
  any stamp in @stamps { from < stamp.sent < to }
}

// True if a jump between these times would pass over some of the minute.
pub spec fn would_skip(from: Int, to: Int, minute: Minute) -> Bool {
  to - from > 300_000 and from < end_of(minute) and start_of(minute) < to
}

// Returns true if the run's times go right through this minute with no long pause. A datagram
// that's lost or forgotten only makes a pause look longer.
pub fn Timeline.is_steady_through(self, minute: Minute, started: Millis) -> Bool {
  claim every from: Int, to: Int {
    if result and started <= from and would_skip(from, to, minute) { @has_time_between(from, to) }
  }

  var previous = started
  for stamp in @stamps {
    invariant every from: Int, to: Int {
      if started <= from < previous and would_skip(from, to, minute) { @has_time_between(from, to) }
    }

    if stamp.sent > start_of(minute) and stamp.sent - previous > max_pause_ms { return false }
    if stamp.sent >= end_of(minute) { return true }
    previous = stamp.sent
  }

  false
}

// Forgets the datagrams from before this minute, except the last.
pub fn Timeline.forget_before(edit self, minute: Minute) {
  // That changes the verdict on nothing that's sent in this minute or later.
  claim every next: Datagram {
    if next.sent >= start_of(minute) { @is_in_step(next) == (old self).is_in_step(next) }
  }

  count = @stamps.partition_point(stamp => stamp.sent < start_of(minute))
  if count > 1 { @stamps.remove_range(0, count - 1) }
}
