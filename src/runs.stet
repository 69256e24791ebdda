// What's known of one run of a switch: its layouts, and the datagrams that are waiting for one.
import ./datagrams { Datagram, RunId }
import ./layouts { Layout, LayoutId, Report }
import ./minutes { Millis, Minute, Volume, end_of, start_of }
import ./problems { Problems }
import ./receipts { Receipts }
import ./timelines { Timeline }

// This is about 70 MB of ordinary datagrams.
const max_parked = 50_000

pub type Run {
  pub readonly id: RunId,
  pub readonly receipts: Receipts,
  // The latest of these two times in any of its datagrams, decoded or not.
  pub readonly latest_sent: Millis,
  pub readonly reported_until: Millis,
  // If the run has contradicted itself, what it sent up to this time may have been misread.
  pub readonly doubted_until: Millis? = none,
  pub readonly timeline: Timeline,
  // Once a datagram has been out of step, there's no telling which side of a restart any is from.
  is_out_of_step: Bool = false,
  layouts: Map<LayoutId, Layout> = Map(),
  // Ids that were given two meanings. There's no telling which one a record has.
  disputed: Set<LayoutId> = Set(),
  // Datagrams that couldn't be decoded, by sequence number. They get no receipt, so the minutes
  // that they may belong to aren't covered.
  parked: Map<u32, Datagram> = Map(),
}
  claim every id, layout in @layouts { layout.run == @id and layout.id == id }
  claim every _, datagram in @parked { datagram.run == @id and datagram.sent <= @latest_sent }
  claim every datagram in @receipts.history { datagram.run == @id }
  claim every id in @disputed { not @layouts.has(id) }
  claim @reported_until <= @latest_sent and (@doubted_until else 0) <= @latest_sent
  claim if @is_out_of_step { @doubted_until == @latest_sent }

// True if the run knows of no datagrams but these.
pub spec fn Run.is_drawn_from(self, heard: [Datagram]) -> Bool {
  (every datagram in @receipts.history { heard.has(datagram) })
    and (every _, datagram in @parked { heard.has(datagram) })
}

// True if the datagram has no records, or they're among these reports.
pub spec fn is_reported(datagram: Datagram, reports: [Report]) -> Bool {
  datagram.kind is not :records or any report in reports { report.is_of(datagram) }
}

// True if the run will know this report for a repeat, for as long as it could add to a minute.
pub spec fn Run.remembers(self, report: Report) -> Bool {
  report.run == @id
    and report.sent <= @latest_sent
    and @receipts.keeps(report.sequence, report.sent)
}

// True if these reports have different numbers, which all got their receipts since `before`.
spec fn Run.are_new(self, reports: [Report], before: Run) -> Bool {
  (every report in reports {
    @remembers(report) and not before.receipts.includes(report.sequence)
  }) and every j in 0..reports.size, i in 0..j { reports[i].sequence != reports[j].sequence }
}

pub fn Run.new(id: RunId) -> Run {
  Run {
    id,
    receipts: Receipts.new(),
    latest_sent: id.started,
    reported_until: id.started,
    timeline: Timeline.new(),
  }
}

// Returns the records that can now be counted: the datagram's own, or those that waited for it.
pub fn Run.receive(edit self, take datagram: Datagram, edit problems: Problems) -> List<Report> {
  proved require datagram.run == @id
  claim @id == old @id

  // A datagram that has a receipt is never counted again, and keeps its receipt.
  claim if (old @receipts).includes(old datagram.sequence) { result.is_empty() }
  claim every sequence: Int {
    if (old @receipts).includes(sequence) { @receipts.includes(sequence) }
  }

  // That goes for the ones that were parked, too.
  claim @are_new(result, old self)
  claim every report: Report {
    if (old self).remembers(report) { @remembers(report) }
  }

  // Only a datagram that has arrived gets a receipt, and only as its records are given out.
  claim every each in @receipts.history {
    (old @receipts.history).has(each)
      or ((each == old datagram or (old @parked).values().has(each)) and is_reported(each, result))
  }

  claim every _, each in @parked { each == old datagram or (old @parked).values().has(each) }

  // After a datagram that's out of step, nothing more is ever decoded.
  claim @is_out_of_step == (old @is_out_of_step or not (old @timeline).is_in_step(old datagram))
  claim if @is_out_of_step { result.is_empty() }
  claim every next: Datagram {
    @is_out_of_step
      or @timeline.is_in_step(next)
        == ((old @timeline).is_in_step(next) and timelines.agree(old datagram, next))
  }

  // A second meaning for an id is always noticed, unless its datagram is a repeat.
  claim if layouts.parse(old datagram) returns some(layout) {
    is_repeat =
      (old @receipts).includes(old datagram.sequence) or (old @parked).has(old datagram.sequence)
    if old datagram.kind is :layout and not is_repeat and not @is_out_of_step {
      @disputed.has(layout.id) or @layouts.get(layout.id) == layout
    }
  }

  // A layout never changes its meaning. If it's withdrawn, all that was sent so far is in doubt.
  claim every id, layout in old @layouts {
    @layouts.get(id) == layout or (@disputed.has(id) and @doubted_until == @latest_sent)
  }

  claim every id in old @disputed { @disputed.has(id) }
  claim if old @doubted_until is some(before) { @doubted_until is some(until) and until >= before }
  claim @latest_sent == max(old @latest_sent, old datagram.sent)

  @latest_sent = max(@latest_sent, datagram.sent)
  if @is_out_of_step or not @timeline.add(datagram) {
    problems.note(:out_of_step, @id.switch)
    @is_out_of_step = true
    @doubted_until = @latest_sent
    return []
  }

  if @receipts.has(datagram.sequence) or @parked.has(datagram.sequence) {
    problems.note(:repeated, @id.switch)
    return []
  }

  @reported_until = max(@reported_until, datagram.reported_until)
  reports: List<Report>? = match datagram.kind {
    :heartbeat => {
      @receipts.add(datagram)
      []
    }
    :layout => @take_layout(datagram, edit problems)
    :records => @take_records(datagram, edit problems)
  }

  if take reports is some(ready) { return ready }
  if @parked.size < max_parked {
    @parked[datagram.sequence] = datagram
  } else {
    problems.note(:parking_full, @id.switch)
  }

  []
}

// Returns the records that were waiting for this layout, or none if it can't be used.
fn Run.take_layout(edit self, datagram: Datagram, edit problems: Problems) -> List<Report>? {
  proved require datagram.run == @id

  layout = layouts.parse(datagram) else {
    problems.note(:damaged, @id.switch)
    return none
  }

  if @disputed.has(layout.id) or (@layouts.get(layout.id) is some(known) and known != layout) {
    problems.note(:layout_changed, @id.switch)
    @disputed.add(layout.id)

    // Any record that has been decoded by this id may have had the other meaning.
    if @layouts.swap_remove(layout.id) is not none { @doubted_until = @latest_sent }
    return none
  }

  @receipts.add(datagram)
  if @layouts.put(layout.id, layout) is not none { return [] }
  @decode_parked(layout.id, edit problems)
}

fn Run.decode_parked(edit self, layout: LayoutId, edit problems: Problems) -> List<Report> {
  var reports = List<Report>()
  for sequence in @parked.keys() {
    invariant every each in @receipts.history {
      (old @receipts.history).has(each)
        or ((old @parked).values().has(each) and is_reported(each, reports))
    }

    invariant @are_new(reports, old self)
    invariant every number: Int {
      if (old @receipts).includes(number) { @receipts.includes(number) }
    }

    invariant every key, each in @parked { (old @parked).get(key) == each }

    datagram = @parked.get(sequence) else panic("only keys that are done have been removed")
    if datagram.kind is not :records or layouts.id_in(datagram) != layout { continue }
    if take @take_records(datagram, edit problems) is some(decoded) {
      reports.append(decoded)
      _ = @parked.swap_remove(sequence)
    }
  }

  reports
}

// Returns none if the records' layout isn't known, or they're damaged.
fn Run.take_records(edit self, datagram: Datagram, edit problems: Problems) -> List<Report>? {
  proved require datagram.run == @id

  // Records are only given out in exchange for a new receipt.
  claim if result is some(reports) and not reports.is_empty() {
    not (old @receipts).includes(datagram.sequence) and @receipts.includes(datagram.sequence)
  }

  if @receipts.has(datagram.sequence) { return [] }
  layout = try @layouts.get(try layouts.id_in(datagram))
  report = layout.decode(datagram) else {
    problems.note(:damaged, @id.switch)
    return none
  }

  @receipts.add(datagram)
  [report]
}

// Returns true if the minute needs a parked datagram. If it doesn't need the lowest-numbered one,
// it needs none of the others.
pub fn Run.has_undecoded_for(self, minute: Minute) -> Bool {
  lowest = @parked.keys().min() else return false
  not @receipts.reports_past(minute, below: lowest)
}

// Returns true if this minute may hold records that the run has since put in doubt.
pub fn Run.is_doubted(self, minute: Minute) -> Bool {
  // That's so of every minute in which such a record has any bytes.
  claim every volume: Volume {
    if @doubted_until is some(until) and @id.started <= volume.start and volume.end <= until {
      result or volume.share_of(minute) == 0
    }
  }

  @doubted_until is some(until) and start_of(minute) <= until and @id.started < end_of(minute)
}

// Gives up on the datagrams that were sent before this minute. They hold nothing from it or from
// later ones, so they get their receipts, and leave no gap there.
pub fn Run.forget_before(edit self, minute: Minute, edit problems: Problems) {
  claim @id == old @id and @latest_sent == old @latest_sent

  // Nothing from this minute or a later one is given up on, or could be counted again.
  claim every each in @receipts.history {
    (old @receipts.history).has(each)
      or ((old @parked).values().has(each) and each.sent < start_of(minute))
  }

  claim every report: Report {
    if (old self).remembers(report) and report.sent >= start_of(minute) { @remembers(report) }
  }

  // Neither a layout nor a doubt is forgotten.
  claim @layouts == old @layouts and @disputed == old @disputed
  claim @doubted_until == old @doubted_until and @is_out_of_step == old @is_out_of_step
  claim every next: Datagram {
    if next.sent >= start_of(minute) {
      @timeline.is_in_step(next) == (old @timeline).is_in_step(next)
    }
  }

  for _, datagram in @parked {
    if datagram.sent < start_of(minute) {
      problems.note(:never_decoded, @id.switch)
      @receipts.add(datagram)
    }
  }

  @parked.retain((_, datagram) => datagram.sent >= start_of(minute))
  @receipts.forget_before(minute)
  @timeline.forget_before(minute)
}
