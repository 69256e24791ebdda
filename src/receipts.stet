// Remembers which of a run's datagrams have been dealt with. That tells a repeat from a new one,
// and says for which times nothing is missing.
import ./datagrams { Datagram }
import ./minutes { Minute, Volume, end_of, start_of }

// The datagrams from `first` to `last`, which have all been dealt with. Between them, they hold all
// of the run's traffic from the time `from` up to `until`.
data Stretch { first: u32, last: u32, from: Int, until: Int, latest_sent: Int } where first <= last

// With no losses there's one stretch, however long the run.
pub type Receipts {
  stretches: List<Stretch> = [],
  // Every datagram that has ever had a receipt, even if its stretch has been forgotten.
  pub readonly history: ProofOnly<List<Datagram>> = proof_only([]),
}
  claim every j in 0..@stretches.size, i in 0..j { @stretches[i].last < @stretches[j].first }
  claim every stretch in @stretches { stretch.is_backed_by(@history) }

spec fn has_number(history: [Datagram], sequence: Int) -> Bool {
  any datagram in history { datagram.sequence == sequence }
}

// True if these datagrams bear out all that the stretch says.
spec fn Stretch.is_backed_by(self, history: [Datagram]) -> Bool {
  (every sequence in Int(@first)..@last + 1 { has_number(history, sequence) })
    and (@first == 0 or any each in history { each.sequence >= @first and each.sent < @from })
    and (any each in history { each.sequence <= @last and each.reported_until >= @until })
}

pub fn Receipts.new() -> Receipts { Receipts {} }

pub spec fn Receipts.includes(self, sequence: Int) -> Bool {
  any stretch in @stretches { stretch.first <= sequence <= stretch.last }
}

// True if this number has a receipt that will be kept for as long as the time `sent` matters.
pub spec fn Receipts.keeps(self, sequence: Int, sent: Int) -> Bool {
  any stretch in @stretches {
    stretch.first <= sequence <= stretch.last and sent <= stretch.latest_sent
  }
}

// Returns the position of the stretch that has this number, or of the first one after it.
fn Receipts.position_of(self, sequence: u32) -> Size {
  @stretches.partition_point(stretch => stretch.last < sequence)
}

pub fn Receipts.has(self, sequence: u32) -> Bool {
  claim result == @includes(sequence)

  @stretches.get(@position_of(sequence)) is some(stretch) and stretch.first <= sequence
}

pub fn Receipts.add(edit self, datagram: Datagram) {
  // That datagram is remembered, and no other is remembered or forgotten because of it.
  claim every sequence: Int {
    @includes(sequence) == (sequence == datagram.sequence or (old self).includes(sequence))
  }

  // A receipt lasts for as long as its datagram matters, even when stretches are joined.
  claim (old self).includes(datagram.sequence) or @keeps(datagram.sequence, datagram.sent)
  claim every sequence: Int, sent: Int {
    if (old self).keeps(sequence, sent) { @keeps(sequence, sent) }
  }

  claim @history
    == if (old self).includes(datagram.sequence) { old @history } else { old @history + [datagram] }

  if @has(datagram.sequence) { return }
  @history = proof_only(@history + [datagram])
  var at = @position_of(datagram.sequence), stretch = stretch_of(datagram)
  if at < @stretches.size and @stretches[at].first - 1 == stretch.last {
    stretch = joined(stretch, @stretches.remove(at))
  }

  if at > 0 and @stretches[at - 1].last + 1 == stretch.first {
    @stretches[at - 1] = joined(@stretches[at - 1], stretch)
  } else {
    @stretches.insert(at, stretch)
  }
}

// Earlier datagrams can't hold traffic from after this one was sent, and a run's first has none
// before it.
fn stretch_of(datagram: Datagram) -> Stretch {
  Stretch {
    first: datagram.sequence,
    last: datagram.sequence,
    from: if datagram.sequence == 0 { datagram.run.started } else { datagram.sent + 1 },
    until: datagram.reported_until,
    latest_sent: datagram.sent,
  }
}

fn joined(lower: Stretch, upper: Stretch) -> Stretch {
  require lower.last + 1 == upper.first

  Stretch {
    first: lower.first,
    last: upper.last,
    from: min(lower.from, upper.from),
    until: max(lower.until, upper.until),
    latest_sent: max(lower.latest_sent, upper.latest_sent),
  }
}

// True if FORMAT.md lets a run that sent `others` also send this datagram, with this volume in it.
pub spec fn could_carry(datagram: Datagram, volume: Volume, others: [Datagram]) -> Bool {
  volume.end <= datagram.sent and every other in others {
    if other.sequence < datagram.sequence {
      other.reported_until <= volume.start
    } else if other.sequence > datagram.sequence {
      other.sent >= datagram.sent
    } else {
      other == datagram
    }
  }
}

// Returns true if every datagram that could hold traffic from this minute has been dealt with.
pub fn Receipts.covers(self, minute: Minute) -> Bool {
  // Whatever else the run may have sent, none of it has a byte of this minute.
  claim if result {
    every datagram: Datagram, volume: Volume {
      if could_carry(datagram, volume, @history) and volume.share_of(minute) != 0 {
        @history.has(datagram)
      }
    }
  }

  prove every stretch in @stretches, datagram: Datagram, volume: Volume {
    if stretch.from <= start_of(minute)
        and end_of(minute) <= stretch.until
        and could_carry(datagram, volume, @history)
        and volume.share_of(minute) != 0 {
      @history.has(datagram)
    }
  } by {
    is_within(stretch, @history, datagram, volume, minute)
  }

  @stretches.any(stretch => stretch.from <= start_of(minute) and end_of(minute) <= stretch.until)
}

// A datagram that has bytes of the minute is one of the stretch's own.
proof fn is_within(
  stretch: Stretch,
  history: [Datagram],
  datagram: Datagram,
  volume: Volume,
  minute: Minute,
) {
  require stretch.is_backed_by(history)
    and stretch.from <= start_of(minute)
    and end_of(minute) <= stretch.until
  require could_carry(datagram, volume, history) and volume.share_of(minute) != 0
  claim history.has(datagram)

  // One before the stretch was sent before the minute began.
  prove stretch.first <= datagram.sequence

  // One after it only has traffic from after the minute ended.
  prove datagram.sequence <= stretch.last
}

// Returns true if a stretch that ends below this number has reported up to the minute's end.
pub fn Receipts.reports_past(self, minute: Minute, below: u32) -> Bool {
  claim if result {
    any each in @history {
      each.sequence < below and each.reported_until >= end_of(minute)
    }
  }

  @stretches.any(stretch => stretch.last < below and end_of(minute) <= stretch.until)
}

// Forgets the stretches that can't matter to this minute or a later one. The last of the old ones
// may still matter, since a delayed datagram could join it to the next.
pub fn Receipts.forget_before(edit self, minute: Minute) {
  claim every sequence: Int, sent: Int {
    if (old self).keeps(sequence, sent) and sent >= start_of(minute) { @keeps(sequence, sent) }
  }

  var count = 0
  while count + 1 < @stretches.size
      and @stretches[count].latest_sent < start_of(minute)
      and @stretches[count + 1].from <= start_of(minute) {
    count += 1
  }

  @stretches.remove_range(0, count)
}
