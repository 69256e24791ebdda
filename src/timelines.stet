// When each of a run's recent datagrams was sent. Within a run, a number is used once, and a higher
// one is never sent earlier. So a datagram that's out of step with these is no repeat: the switch
// has restarted or set its clock back without saying so.
import ./datagrams { Datagram }
import ./minutes { Millis, Minute, start_of }

data Stamp { sequence: u32, sent: Millis }

pub type Timeline { stamps: List<Stamp> = [] }  // These are in order of their numbers.

pub fn Timeline.new() -> Timeline { Timeline {} }

// Returns false, and changes nothing, if the datagram is out of step.
pub fn Timeline.add(edit self, datagram: Datagram) -> Bool {
  at = @stamps.partition_point(stamp => stamp.sequence < datagram.sequence)
  if @stamps.get(at) is some(next) {
    if next.sequence == datagram.sequence { return next.sent == datagram.sent }
    if next.sent < datagram.sent { return false }
  }

  if at > 0 and @stamps[at - 1].sent > datagram.sent { return false }
  @stamps.insert(at, Stamp { sequence: datagram.sequence, sent: datagram.sent })
  true
}

// Forgets the datagrams from before this minute, except the last. Whatever is sent from now on and
// is out of step with one of them is out of step with that one too.
pub fn Timeline.forget_before(edit self, minute: Minute) {
  count = @stamps.partition_point(stamp => stamp.sent < start_of(minute))
  if count > 1 { @stamps.remove_range(0, count - 1) }
}
