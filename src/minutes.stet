// Times, minutes, and how a conversation's bytes are spread across minutes.
import time

// Milliseconds since 1970 began, in UTC.
pub type Millis = Int where 0 <= it <= time.max_millis

// Minutes since 1970 began, in UTC.
pub type Minute = Int where 0 <= it <= time.max_millis / minute_ms + 1

pub type ByteCount = Int where it >= 0

pub const minute_ms = 60_000

pub fn minute_of(at: Millis) -> Minute { at / minute_ms }

pub fn start_of(minute: Minute) -> Int { minute * minute_ms }

pub fn end_of(minute: Minute) -> Int { (minute + 1) * minute_ms }

// Bytes that flowed at an even pace from `start` up to `end`, or all at once if those are equal.
pub data Volume { start: Millis, end: Millis, bytes: ByteCount } where start <= end

spec fn Volume.flowed_by(self, at: Int) -> Int {
  if at <= @start { return 0 }
  if at >= @end { return @bytes }
  @bytes * (at - @start) / (@end - @start)
}

// The bytes that belong to a minute. `shares_are_fair` says what that comes to.
pub spec fn Volume.share_of(self, minute: Int) -> Int {
  @flowed_by((minute + 1) * 60_000) - @flowed_by(minute * 60_000)
}

pub proof fn shares_are_fair(volume: Volume, minute: Minute) {
  spec share = volume.share_of(minute)
  spec length = volume.end - volume.start
  spec overlap = max(min(volume.end, end_of(minute)) - max(volume.start, start_of(minute)), 0)

  // A share is less than a byte away from the minute's exact part of the conversation.
  claim if length > 0 { -length < share * length - overlap * volume.bytes < length }
  claim if length == 0 {
    share == if minute == minute_of(volume.start) { volume.bytes } else { 0 }
  }
}

// Returns how many of the bytes had flowed before the time `at`, rounded down.
pub fn Volume.bytes_before(self, at: Int) -> ByteCount {
  claim result <= @bytes
  claim result == @flowed_by(at)

  if at <= @start { return 0 }
  if at >= @end { return @bytes }
  Int(i128(@bytes) * (at - @start) / (@end - @start))
}

// A volume's bytes, divided among minutes. `shares[i]` belongs to the minute `first + i`, and
// `earlier` is all that belongs to the minutes before `first`.
pub data Spread { earlier: ByteCount, first: Minute, shares: List<ByteCount> }

// Spreads the bytes over the minutes from `from` on, so a conversation that has run for a year
// costs no more than its last few minutes do.
//
// Each share is the difference between two running totals, so rounding can't lose or invent a byte.
pub fn Volume.spread(self, from: Minute) -> Spread {
  // Every byte is in exactly one place.
  claim result.earlier + result.shares.sum() == @bytes

  // Each minute gets its own share.
  claim every minute: Minute {
    if minute >= from {
      (result.shares.get(minute - result.first) else 0) == @share_of(minute)
    }
  }

  // A minute in which the conversation wasn't running gets nothing.
  claim result.first >= from and end_of(result.first) > @start
  claim result.shares.is_empty() or (result.first + result.shares.size - 1) * minute_ms <= @end

  // Nothing is put down as earlier unless the conversation began before `from`.
  claim if @start >= start_of(from) { result.earlier == 0 }

  first = max(from, minute_of(@start))
  earlier = @bytes_before(start_of(first))
  var shares = List<ByteCount>(), so_far = earlier
  for minute in first..minute_of(@end) + 1 {
    invariant so_far == @bytes_before(minute * minute_ms) and so_far == earlier + shares.sum()
    invariant shares.size == minute - first

    by_its_end = @bytes_before(end_of(minute))
    shares.push(by_its_end - so_far)
    so_far = by_its_end
  }

  Spread { earlier, first, shares }
}
