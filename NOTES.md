# Notes

## Open questions
None.

## Rules that must always hold
1. Traffic on the shortest routes is counted once in any given minute, however many switches saw it.
   Each figure comes from one witness, and every such route passes exactly one of its members.
2. A report that arrives twice is counted once.
3. Splitting a record across minutes preserves its bytes exactly.
4. A layout from before a switch restarted is never used to decode later records.
5. A figure that may be short is marked. A row is only `complete` or `substituted` if every member of
   its witness had the whole minute: no report that it needs is lost, undecoded or still to come, and
   its times didn't jump over any of that minute.
6. `--min-bytes` only leaves rows out, and never a `partial` or `missing` one, since having no row
   reads as less than the minimum. The others are just as they'd be without it, in the same order.
   Without it, or with 0, every path has a row.
7. A table that has been published never changes, and nobody sees half of one.
8. No counted traffic is dropped because the worker's clock leapt or the worker was stopped. Every
   byte counted in an open minute goes into that minute's table, or the log names the table that wasn't
   saved.
9. A worker never saves in a folder that another worker holds.
10. Tables keep coming when nobody reads the log.

## Other rules that a user would notice
Those in bold are the owner's own decisions.

### The map
- The wiring map is read only at startup.
- If any paths have no route, the worker logs `paths with no route: N` as it starts.

### Reports
- **The network is trusted.** Reports aren't signed, so whoever can reach the port can speak for a
  switch, or slow the worker: 60,000 datagrams that each name a new run keep it busy for 15 seconds.
- **A switch's own clock says which minute its traffic belongs to,** even if it's been set back.
- A datagram that's dated more than 10 seconds ahead of the worker's clock is refused.
- A record's bytes are spread evenly over its time. What rounding leaves over goes to later minutes.
- A record with an address that's in no rack isn't counted, and is logged.
- The log counts late bytes once for each switch that reported them, if it's in one of the path's
  witnesses.
- Up to 50,000 undecoded datagrams are parked for each run of a switch, and any more count as lost.
  One is given up once the minute in which it was sent is closed.

### Faulty switches
- A jump spoils each minute that begins before its later end, and ends after its earlier one. The
  run's layouts stay good, and its count can still be a `partial` figure.
- If a run gives a layout's id two meanings, that id is unusable until the switch restarts. The
  switch is `inconsistent` in the run's open minutes, up to the latest datagram that had arrived.
- **A damaged layout is no second meaning.** It leaves a gap as any damaged datagram does, and a sound
  layout with that id is still used. If the meaning did change, later minutes can be wrong and
  `complete`.
- **A hidden restart disables its run,** until the switch begins a new one or the worker restarts. It's
  noticed when the run uses a sequence number at two different times, or sends a higher one earlier, so
  one datagram with a wrong number has the same effect. Until then the old layout is used. The rest of
  the run is ignored and logged, and the switch is `inconsistent` in its open minutes and later ones.
- **A run that's dated long ago needn't be remembered.** When a minute closes, a run with no time in
  it or later is forgotten, if the switch has another with later times. That can happen to a switch
  that reboots into 1970 while the worker is running. Its jump is then marked `lost` or `undecoded`,
  and its records wait for its next layout.

### Starting, stopping and the worker's clock
- Only the tables are saved. A worker that starts publishes each minute whose wait isn't over, with
  what it missed marked, and keeps any table that's already there. Older minutes get no table.
- A minute has traffic if at least one byte has been counted in it. So a minute with only heartbeats,
  or with records that are still parked, may get no table after a leap of the clock, or if the worker
  is stopped before it begins.
- If the worker's clock is set back so far that the next minute is already closed, it publishes the
  open minutes up to the last with traffic, logs that, and goes on as if it had just started. So it
  may then publish a minute again whose table has been moved away.
- Stopping takes as long as the open minutes take to save, with one try for each. If a save hangs for
  2 minutes, the rest are given up too. A second Ctrl-C ends the worker at once.

### The disk and the folder
- A save that fails, or hangs for 2 minutes, is tried again after 5 seconds. Collecting goes on
  meanwhile, until 60 tables are waiting.
- The worker looks at what `--out` names each second and before each save, and logs nothing when that
  changes. A table that's being saved just as the folder is moved goes with it, and the old folder is
  let go once that save has ended.
- If `--out` is a link that leads nowhere, its folder isn't made. Starting or saving fails.

### Standard output and error
- Standard output gets a line when the worker is listening, and one for each new table. A line that
  can't be written in a second is dropped, so while it's unread each table takes a second longer.
  A terminal or a TCP socket may get just the start of such a line, and the next one then follows it.
  Those get each line a byte at a time, so a log line that goes to the same place can interrupt one.
- If standard error is a closed pipe or is on a full disk, it counts as unread, and is tried each second.
