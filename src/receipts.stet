// Remembers which of a run's datagrams have been dealt with. That tells a repeat from a new one,
// and says for which times nothing is missing.
import ./datagrams { Datagram }
import ./minutes { Minute, end_of, start_of }

// The datagrams from `first` to `last`, which have all been dealt with. Between them, they hold all
// of the run's traffic from the time `from` up to `until`.
data Stretch { first: u32, last: u32, from: Int, until: Int, latest_sent: Int } where first <= last

// With no losses there's one stretch, however long the run.
pub type Receipts { stretches: List<Stretch> = [] }
  claim every j in 0..@stretches.size, i in 0..j { @stretches[i].last < @stretches[j].first }

pub fn Receipts.new() -> Receipts { Receipts {} }

pub spec fn Receipts.includes(self, sequence: Int) -> Bool {
  any stretch in @stretches { stretch.first <= sequence <= stretch.last }
}

// Returns the position of the stretch that has this number, or of the first one after it.
fn Receipts.position_of(self, sequence: u32) -> Size {
  @stretches.partition_point(stretch => stretch.last < sequence)
}

pub fn Receipts.has(self, sequence: u32) -> Bool {
  claim result == @includes(sequence)

  @stretches.get(@position_of(sequence)) is some(stretch) and stretch.first <= sequence
}

pub fn Receipts.add(edit self, datagram: Datagram) {
  // That datagram is remembered, and no other is remembered or forgotten because of it.
  claim every sequence: Int {
    @includes(sequence) == (sequence == datagram.sequence or (old self).includes(sequence))
  }

  if @has(datagram.sequence) { return }
  var at = @position_of(datagram.sequence), stretch = stretch_of(datagram)
  if at < @stretches.size and @stretches[at].first - 1 == stretch.last {
    stretch = joined(stretch, @stretches.remove(at))
  }

  if at > 0 and @stretches[at - 1].last + 1 == stretch.first {
    @stretches[at - 1] = joined(@stretches[at - 1], stretch)
  } else {
    @stretches.insert(at, stretch)
  }
}

// Earlier datagrams can't hold traffic from after this one was sent, and a run's first has none
// before it.
fn stretch_of(datagram: Datagram) -> Stretch {
  Stretch {
    first: datagram.sequence,
    last: datagram.sequence,
    from: if datagram.sequence == 0 { datagram.run.started } else { datagram.sent + 1 },
    until: datagram.reported_until,
    latest_sent: datagram.sent,
  }
}

fn joined(lower: Stretch, upper: Stretch) -> Stretch {
  require lower.last + 1 == upper.first

  Stretch {
    first: lower.first,
    last: upper.last,
    from: min(lower.from, upper.from),
    until: max(lower.until, upper.until),
    latest_sent: max(lower.latest_sent, upper.latest_sent),
  }
}

// Returns true if every datagram that could hold traffic from this minute has been dealt with.
pub fn Receipts.covers(self, minute: Minute) -> Bool {
  @stretches.any(stretch => stretch.from <= start_of(minute) and end_of(minute) <= stretch.until)
}

// Forgets the stretches that can't matter to this minute or a later one. The last of the old ones
// may still matter, since a delayed datagram could join it to the next.
pub fn Receipts.forget_before(edit self, minute: Minute) {
  var count = 0
  while count + 1 < @stretches.size
      and @stretches[count].latest_sent < start_of(minute)
      and @stretches[count + 1].from <= start_of(minute) {
    count += 1
  }

  @stretches.remove_range(0, count)
}
