# Notes

## Open questions
None.

## Rules that must always hold
1. Traffic on the shortest routes is counted once in any given minute, however many switches saw it.
   Each figure comes from one witness, and every such route passes exactly one of its members.
2. A report that arrives twice is counted once.
3. Splitting a record across minutes preserves its bytes exactly.
4. A layout from before a switch restarted is never used to decode later records.
5. A figure that may be short is marked: no row looks whole while a report that it needs is lost,
   undecoded or still to come. Having no row reads as less than `--min-bytes`, so a `partial` or
   `missing` row is never left out.
6. A table that has been published never changes, and nobody sees half of one.
7. No row is `complete` or `substituted` on the word of a switch whose times jumped over any of that
   minute.
8. No counted traffic is dropped because the worker's clock leapt.
9. Tables keep coming when nobody reads the log.
10. No group's figure is `complete` or `substituted` unless every member had the whole minute.
11. Groups change no row for which a single switch has the whole minute.
12. Without `--min-bytes`, or with 0, every path has a row.
13. `--min-bytes` only leaves rows out. The others are just as they'd be without it, in the same order.
14. When a worker stops, every byte counted in an open minute has gone into that minute's table, or the
    log names the table that wasn't saved.
15. A worker never saves in a folder that another worker holds.

## Other rules that a user would notice
- The wiring map is read only at startup.
- If any paths have no route, the worker logs `paths with no route: N` as it starts.
- A record with an address that's in no rack is left out, and logged.
- The log counts late bytes once for each switch that reported them, if it's in one of the path's
  witnesses.
- A record's bytes are spread evenly over its time. What rounding leaves over goes to later minutes.
- A datagram that's dated more than 10 seconds ahead of the worker's clock is refused.
- A jump spoils each minute that begins before its later end, and ends after its earlier one. The
  run's layouts stay good, and its count can still be a `partial` figure.
- Up to 50,000 undecoded datagrams are parked for each run of a switch, and any more count as lost.
  One is given up once the minute in which it was sent is closed.
- If a run gives a layout's id two meanings, that id is unusable until the switch restarts. The
  switch is `inconsistent` in the run's open minutes, up to the latest datagram that had arrived.
- If a run uses a sequence number at two different times, or sends a higher one earlier, the rest of
  it is ignored and logged. The switch is `inconsistent` in the run's open minutes and later ones.
- Only the tables are saved. A worker that starts publishes each minute whose wait isn't over, with
  what it missed marked, and keeps any table that's already there. Older minutes get no table.
- A minute has traffic if at least one byte has been counted in it. So a minute with only heartbeats,
  or with records that are still parked, may get no table after a leap of the clock, or if the worker
  is stopped before it begins.
- If the worker's clock is set back so far that the next minute is already closed, it publishes the
  open minutes up to the last with traffic, logs that, and goes on as if it had just started. So it
  may then publish a minute again whose table has been moved away.
- A save that fails, or hangs for 2 minutes, is tried again after 5 seconds. Collecting goes on
  meanwhile, until 60 tables are waiting.
- Stopping takes as long as the open minutes take to save, with one try for each. If a save hangs for
  2 minutes, the rest are given up too. A second Ctrl-C ends the worker at once.
- Standard output gets a line when the worker is listening, and one for each new table. A line that
  can't be written in a second is dropped, so while it's unread each table takes a second longer.
  A terminal or a TCP socket may get just the start of such a line, and the next one then follows it.
  Those get each line a byte at a time, so a log line that goes to the same place can interrupt one.
- If standard error is a closed pipe or is on a full disk, it counts as unread, and is tried each second.
- The worker looks at what `--out` names each second and before each save, and logs nothing when that
  changes. A table that's being saved just as the folder is moved goes with it, and the old folder is
  let go once that save has ended.
- If `--out` is a link that leads nowhere, its folder isn't made. Starting or saving fails.

The owner has decided these:
- **`partial` and `missing` rows always stay under `--min-bytes`,** including paths with no route.
- **A group's counts are added up.** The switches on a path's shortest routes at one distance from
  the sender are a witness together. Single switches are preferred, then groups with no link between
  members, then the rest. Traffic that strays from those routes can be missed or counted twice.
- **A run that's dated long ago needn't be remembered.** When a minute closes, a run with no time in
  it or later is forgotten, if the switch has another with later times. That can happen to a switch
  that reboots into 1970 while the worker is running. Its jump is then marked `lost` or `undecoded`,
  and its records wait for its next layout.
- **Tables are never corrected.** The bytes that came too late are logged.
- **The network is trusted.** Reports aren't signed, so whoever can reach the port can speak for a
  switch, or slow the worker: 60,000 datagrams that each name a new run keep it busy for 15 seconds.
- **A hidden restart disables its run,** until the switch begins a new one or the worker restarts. One
  datagram with a wrong number has the same effect. Such a restart is only noticed once two datagrams
  that disagree have arrived, and until then the old layout is used.
- **A damaged layout is no second meaning.** It leaves a gap as any damaged datagram does, and a sound
  layout with that id is still used. If the meaning did change, later minutes can be wrong and
  `complete`.
- **`lag` isn't checked.** If it's too short, a minute can be `complete` with a record missing.
- **Datagrams have no checksum of their own.** Of two copies the first is used, so one that was cut
  between records gives a short figure that's `complete`.
- **A switch's own clock says which minute its traffic belongs to,** even if it's been set back.
