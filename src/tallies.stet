// The bytes that each switch has reported for each path, in the minutes that are still open.
import ./minutes { Minute, Volume }
import ./wiring { Switch }
import ./witnesses { RackPath }

// One switch's view of one path. Even a group's views are kept apart, since a member may yet turn
// out to be inconsistent.
pub data View { path: RackPath, switch: Switch }

// One minute's bytes. No number of records that could arrive would overflow an i128.
//
// Each switch has a map of its own, since the socket isn't read while a map grows. With one map for
// a large fabric's 20 million views, that pause could lose datagrams.
pub type Tally { bytes: Map<Switch, Map<RackPath, i128>> = Map() }

pub fn Tally.bytes_in(self, view: View) -> i128 {
  by_path = @bytes.get(view.switch) else return 0
  by_path.get(view.path) else 0
}

pub type Tallies {
  pub readonly first_open: Minute,
  open: List<Tally> = [],  // These begin at `first_open`, and go on as far as there's traffic.
}

// What an open minute holds so far.
pub spec fn Tallies.bytes_in(self, minute: Int, view: View) -> Int {
  if @open.get(minute - @first_open) is some(tally) { tally.bytes_in(view) } else { 0 }
}

pub spec fn Tallies.has_traffic(self) -> Bool {
  any minute: Int, view: View { @bytes_in(minute, view) != 0 }
}

pub fn Tallies.new(first_open: Minute) -> Tallies { Tallies { first_open } }

// A count may be zero, as when a record ends just as a minute begins, and that's no traffic.
pub fn Tallies.is_empty(self) -> Bool {
  claim result == not @has_traffic()

  prove every at, tally in @open, switch, by_path in tally.bytes, path, count in by_path {
    @bytes_in(@first_open + at, View { path, switch }) == count
  }

  @open.all(tally => tally.bytes.all((_, by_path) => by_path.all((_, count) => count == 0)))
}

spec fn Tallies.total(self, view: View) -> Int { @open.sum(tally => tally.bytes_in(view)) }

// Returns how many of the bytes were too late, since their minutes have been closed.
pub fn Tallies.add(edit self, view: View, volume: Volume) -> Int {
  // Every byte goes into one of this view's open minutes, or else is reported as late.
  claim @total(view) + result == (old self).total(view) + volume.bytes
  claim if volume.start >= minutes.start_of(@first_open) { result == 0 }

  // No other switch or path gains or loses anything.
  claim every other: View { other == view or @total(other) == (old self).total(other) }

  // Each open minute gains exactly its share, and only in this view.
  claim @first_open == old @first_open
  claim every minute: Minute, each: View {
    if minute >= @first_open {
      gain = if each == view { volume.share_of(minute) } else { 0 }
      @bytes_in(minute, each) == (old self).bytes_in(minute, each) + gain
    }
  }

  spread = volume.spread(@first_open)
  offset = spread.first - @first_open
  @open.grow_to(offset + spread.shares.size, Tally {})
  for index, share in spread.shares {
    invariant @total(view) == (old self).total(view) + spread.shares[..index].sum()
    invariant every minute: Minute, each: View {
      gain = if each == view { spread.shares[..index].get(minute - spread.first) else 0 } else { 0 }
      @bytes_in(minute, each) == (old self).bytes_in(minute, each) + gain
    }

    edit by_path = @open[offset + index].bytes.get_or_insert(view.switch, Map())
    by_path.get_or_insert(view.path, 0) += share
  }

  spread.earlier
}

// Closes the first open minute, and returns its tally.
pub fn Tallies.close(edit self) -> Tally {
  claim @first_open == old @first_open + 1
  claim every view: View {
    @total(view) + result.bytes_in(view) == (old self).total(view)
  }

  // The tally is that minute's, and the later minutes keep theirs.
  claim every view: View {
    result.bytes_in(view) == (old self).bytes_in(old @first_open, view)
  }

  claim every minute: Minute, view: View {
    if minute >= @first_open { @bytes_in(minute, view) == (old self).bytes_in(minute, view) }
  }

  @first_open += 1
  if @open.is_empty() { Tally {} } else { @open.remove(0) }
}
