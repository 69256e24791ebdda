# Reviews

## 2027-01-09, at 2db3811
Two bugs. In the examples, the map has the racks a and b under the linked switches ta and tb.

### Bugs, worst first
**1. Stopping silently drops counted traffic if the worker's clock has been set back a few minutes.**
- Input: use the default `--wait`. From 09:00 to 09:10, ta reports 60,000 bytes a minute from a to b,
  with the right times and no losses. At 09:10:05 the worker's clock is set back four minutes, and five
  seconds later it gets SIGTERM. I ran the real `main` on the simulated clock, with the helpers in
  src/main.tests:

      process = start_command("--wiring pair --listen 127.0.0.1:8090 --out out")
      wait(1s)
      play_switch(1, 600)
      wait(5s)
      move_clock(0s - 4m)
      wait(5s)
      expect stop(process) == 0
      expect a_to_b("0909") == "a,b,60000,complete,ta,"

- Right answer: tables for 09:07, 09:08 and 09:09, each with `a,b,60000,complete,ta,`. Rule 8 in
  NOTES.md says that no counted traffic is dropped because the worker's clock leapt. README.md says that
  stopping publishes the open minutes, and exits with 1 if a table couldn't be saved. Those tables are
  saved if the clock isn't moved, and also if it's set back 20 minutes.
- What it did: the last table was 09:06. Three whole minutes were lost, with exit code 0 and nothing on
  standard error.
- A smaller case needs no change of clock. I stopped tmp/main 54 seconds into a minute, after a switch
  whose clock was 9 seconds ahead had reported 3,000 bytes in the next one. They're in no table, and
  weren't logged.

**2. Two workers can publish in one folder once it's been moved aside, and one's counts are lost.**
- Input: start a worker with `--out tables`, and have ta report a whole minute with 6,000 bytes from a to
  b. Run `mv tables tables.old`, as if to archive them. Start a second worker with `--out tables` on
  another port. Stop the second, and then the first.
- Right answer: only one of them publishes there, since NOTES.md says "Only one worker at a time can
  publish in a folder", and the first one's `a,b,6000,complete,ta,` is saved. Without the `mv`, the
  second is refused with exit code 2.
- What it did: both ran, and both exited with 0. The table has the second one's
  `a,b,,missing,,ta:silent tb:silent`. The first only logged `kept ..., which was already there`, and
  tables.old is empty. In a run with `--wait 1s`, each published one minute and kept the other's out.

### For the owner to decide
These follow the documents, but could hurt. I saw each one.
- **Should a table's gaps be kept short?** Take a three-tier fabric of 968 racks and 484 core switches,
  with names for the cores' group and each pod's. If one core is down as the worker starts, a minute from
  before the start lists every core in nearly every row. That table was 6.2 GB, even with `--min-bytes`,
  and the worker's memory reached 12 GB. I used `--wait 1m`, and the default has five such minutes. With
  no group names and every switch silent, a table was 4.3 GB, against 84 MB with them.
- **Should a worker that has heard nothing publish as it stops?** Starting one and stopping it at once,
  as after a wrong port, saves six tables of `missing` rows. They keep out the next worker's tables for
  those minutes, even where it has whole reports.
- **Should the worker make its folder again?** If the folder is removed, every save fails and is logged.
  On stopping, the tables are lost, with exit code 1.
- **Do the accepted gaps still stand with `--min-bytes`?** With a minimum of 1,000, each of these left a
  path with no row, which reads as less than 1,000 bytes:
  - a heartbeat whose `lag` was too short, with nothing logged
  - a datagram of 5,500 bytes' traffic that was cut between records, though a whole copy followed
  - 6,000 bytes to an address that the map leaves out, which is logged
- **A damaged layout,** which the owner has already accepted, gave `a,b,60,complete` for 6,000 bytes when
  it was the one that changed the sampling rate.

### What else I tried, and found right
- 400 random maps through tmp/main, checked against a separate model. They had groups, sampling, records
  on the edges of minutes, losses, repeats, shuffled arrival, restarts and dead switches. Each was run
  with and without `--min-bytes`, and only the quiet rows differed.
- 1,000 racks and 20 million records, with each switch's datagrams in reverse order and every layout last.
  It took 11 s and 2.3 GB, and kept just the 10,001 rows at or above the minimum.
- Odd values of `--min-bytes` and `--wait`. Maps that are empty, come from a pipe, or have a byte order
  mark or bad subnets. Empty and oversized datagrams, IPv6 and mapped addresses, padded layouts, and sums
  over 2⁶⁴. A hidden restart, and a jump of a switch's clock.
- A second worker on the same port or through a link, a link that's changed while in use, a table's name
  that's already taken, a limit on file size, and SIGKILL during a save followed by a restart.
- Standard output and error closed, full or sent to one file, and a worker paused for 12 minutes.
