# Reviews

The five bugs below have since been fixed. README.md and NOTES.md say what holds today.

## 2027-01-09, at 2db3811
Two bugs. In the examples, the map has the racks a and b under the linked switches ta and tb.

### Bugs, worst first
**1. Stopping silently drops counted traffic if the worker's clock has been set back a few minutes.**
- Input: use the default `--wait`. From 09:00 to 09:10, ta reports 60,000 bytes a minute from a to b,
  with the right times and no losses. At 09:10:05 the worker's clock is set back four minutes, and five
  seconds later it gets SIGTERM. I ran the real `main` on the simulated clock, with the helpers in
  src/main.tests:

      process = start_command("--wiring pair --listen 127.0.0.1:8090 --out out")
      wait(1s)
      play_switch(1, 600)
      wait(5s)
      move_clock(0s - 4m)
      wait(5s)
      expect stop(process) == 0
      expect a_to_b("0909") == "a,b,60000,complete,ta,"

- Right answer: tables for 09:07, 09:08 and 09:09, each with `a,b,60000,complete,ta,`. Rule 8 in
  NOTES.md says that no counted traffic is dropped because the worker's clock leapt. README.md says that
  stopping publishes the open minutes, and exits with 1 if a table couldn't be saved. Those tables are
  saved if the clock isn't moved, and also if it's set back 20 minutes.
- What it did: the last table was 09:06. Three whole minutes were lost, with exit code 0 and nothing on
  standard error.
- A smaller case needs no change of clock. I stopped tmp/main 54 seconds into a minute, after a switch
  whose clock was 9 seconds ahead had reported 3,000 bytes in the next one. They're in no table, and
  weren't logged.

**2. Two workers can publish in one folder once it's been moved aside, and one's counts are lost.**
- Input: start a worker with `--out tables`, and have ta report a whole minute with 6,000 bytes from a to
  b. Run `mv tables tables.old`, as if to archive them. Start a second worker with `--out tables` on
  another port. Stop the second, and then the first.
- Right answer: only one of them publishes there, since NOTES.md says "Only one worker at a time can
  publish in a folder", and the first one's `a,b,6000,complete,ta,` is saved. Without the `mv`, the
  second is refused with exit code 2.
- What it did: both ran, and both exited with 0. The table has the second one's
  `a,b,,missing,,ta:silent tb:silent`. The first only logged `kept ..., which was already there`, and
  tables.old is empty. In a run with `--wait 1s`, each published one minute and kept the other's out.

### For the owner to decide
These follow the documents, but could hurt. I saw each one.
- **Should a table's gaps be kept short?** Take a three-tier fabric of 968 racks and 484 core switches,
  with names for the cores' group and each pod's. If one core is down as the worker starts, a minute from
  before the start lists every core in nearly every row. That table was 6.2 GB, even with `--min-bytes`,
  and the worker's memory reached 12 GB. I used `--wait 1m`, and the default has five such minutes. With
  no group names and every switch silent, a table was 4.3 GB, against 84 MB with them.
- **Should a worker that has heard nothing publish as it stops?** Starting one and stopping it at once,
  as after a wrong port, saves six tables of `missing` rows. They keep out the next worker's tables for
  those minutes, even where it has whole reports.
- **Should the worker make its folder again?** If the folder is removed, every save fails and is logged.
  On stopping, the tables are lost, with exit code 1.
- **Do the accepted gaps still stand with `--min-bytes`?** With a minimum of 1,000, each of these left a
  path with no row, which reads as less than 1,000 bytes:
  - a heartbeat whose `lag` was too short, with nothing logged
  - a datagram of 5,500 bytes' traffic that was cut between records, though a whole copy followed
  - 6,000 bytes to an address that the map leaves out, which is logged
- **A damaged layout,** which the owner has already accepted, gave `a,b,60,complete` for 6,000 bytes when
  it was the one that changed the sampling rate.

### What else I tried, and found right
- 400 random maps through tmp/main, checked against a separate model. They had groups, sampling, records
  on the edges of minutes, losses, repeats, shuffled arrival, restarts and dead switches. Each was run
  with and without `--min-bytes`, and only the quiet rows differed.
- 1,000 racks and 20 million records, with each switch's datagrams in reverse order and every layout last.
  It took 11 s and 2.3 GB, and kept just the 10,001 rows at or above the minimum.
- Odd values of `--min-bytes` and `--wait`. Maps that are empty, come from a pipe, or have a byte order
  mark or bad subnets. Empty and oversized datagrams, IPv6 and mapped addresses, padded layouts, and sums
  over 2⁶⁴. A hidden restart, and a jump of a switch's clock.
- A second worker on the same port or through a link, a link that's changed while in use, a table's name
  that's already taken, a limit on file size, and SIGKILL during a save followed by a restart.
- Standard output and error closed, full or sent to one file, and a worker paused for 12 minutes.

## 2027-01-09, a second look, at dd7e55a
Three more bugs. None of them gives a wrong figure. The code hasn't changed, so the two above are still
open. The map is the same as above, unless another is given.

### Bugs, worst first
**1. Starting takes minutes if a wide fabric's map lacks a few of its links.**
- Input: 1,000 racks with one top switch each, under 64 spines, with one uplink in twenty left out, as
  when they're down or not yet cabled. This Python prints the map:

      import random
      random.seed(1)
      for s in range(64): print(f"switch s{s} {10000 + s}")
      for r in range(1000):
          print(f"switch t{r} {r}\nrack r{r} 10.{r // 256}.{r % 256}.0/24\nlink r{r} t{r}")
          print(f"link t{r}", *[f"s{s}" for s in range(64) if random.random() >= 0.05])

- Right answer: the worker is listening within seconds. It takes 3 s with all of the links, which is a
  larger map, and README.md gives 4 s for 1,000 racks.
- What it did: out/main took 172 s to start listening, so each restart misses three minutes of reports.
  `--witnesses` took 181 s in tmp/main, against 6 s with all of the links, and printed less.
- With the same share left out, 32 spines took 28 s against 2 s, and a three-tier fabric of 968 racks
  and 484 cores took 88 s against 6 s. With README.md's 16 spines it made no difference.

**2. A clean stop exits with 101 if standard output is a terminal that has stopped being read.**
- Input: give the worker a terminal that nobody reads, as under a stalled ssh session, and let it
  publish some 600 tables, which is ten hours' worth. A long `--wait` gets there at once:

      import pty, subprocess, time
      reader, terminal = pty.openpty()
      command = "tmp/main --wiring pair --listen 127.0.0.1:9412 --out tables --wait 11h"
      worker = subprocess.Popen(command.split(), stdout=terminal)
      time.sleep(1); worker.terminate(); print(worker.wait())

- Right answer: 0. README.md says that the exit code is 0, or 1 if a table couldn't be saved, and
  NOTES.md says that a line that can't be written in a second is just dropped.
- What it did: it saved all 661 tables, wrote `The program couldn't write its standard output.` and
  exited with 101. It's the same with the default `--wait` and a terminal that has room for 45 more
  bytes. With one that's quite full from the start, as in test/stuck_logs.py, it exits with 0.

**3. A lost datagram is marked `undecoded` if a later minute's report is waiting for its layout.**
- Input: use the default `--wait`. ta starts as a minute begins, and sends the datagrams below, all with
  a `lag` of 0. Stop the worker before that minute's wait is over.

  | Number | Sent at | Contents |
  |-|-|-|
  | 0 | 0 s | Layout 1 |
  | 1 | 30 s | 1,000 bytes from a to b. **It never arrives** |
  | 2 | 50 s | 5,000 bytes from a to b, from 30 s on |
  | 3 and 4 | 70 s and 130 s | Heartbeats |
  | 5 | 200 s | A record in layout 2, which hasn't arrived yet |

- Right answer: the first minute has `a,b,5000,partial,ta,ta:lost tb:silent`, as it does without number
  5. `gaps` says what was wrong with the witness's minute, and all that arrived of that one was decoded.
- What it did: `a,b,5000,partial,ta,ta:undecoded tb:silent`, which sends staff after a layout when the
  network dropped a datagram. A damaged datagram in a later minute does the same. In the real-time runs
  below, 232 of the 962 `undecoded` marks were of minutes that only lacked a lost datagram.

### For the owner to decide
These follow the documents, but could hurt. I saw each one.
- **Should a table that's waiting for the disk take less memory?** With 1,000 racks, 20 million records
  a minute and every save failing, memory went from 2.9 GB to 10.4 GB in nine minutes, though most of
  the waiting tables had only 62,501 rows. At that rate a 24 GB machine is full in about 20 minutes, long
  before the limit of 60 tables, and all that's waiting would be lost. I didn't run it that far.
- **Should traffic that only other switches saw be logged?** Rack a is under a1 and a2, and b is under
  tb. The links are a1 to tb, a2 to s, and s to tb. With the first one down, a2, s and tb each reported
  6,000 bytes from a to b. The row was `a,b,0,complete,a1,` and with `--min-bytes 1000` there was none.
  Nothing was logged. Straying traffic is an accepted gap, but here tb, a whole witness, had the figure.
- **May tables be moved away as they appear?** I stopped a worker, moved its tables out of the folder and
  started another. That one published an open minute again under the same name, with `a,b,,missing` where
  the first had `a,b,6000,complete`. A job that moves tables to an archive would overwrite the true one.

### What else I tried, and found right
- Four workers for 18 minutes in real time, with waits from 5 s to 5 minutes, so that minutes closed and
  were forgotten while reports came in. Their 1,000 switches had wrong clocks, restarts, jumps, long lags
  and changes of layout, and datagrams were lost, damaged, delayed and repeated minutes later. Of 21,000
  rows checked against a model that forgets nothing, only five differed apart from bug 3. Four were `lost`
  after a switch set its clock back and its run was forgotten, which the owner has accepted. One was
  rightly `inconsistent`, since I'd given two runs the same start.
- Nine minutes of failing saves at full size, and then recovery. Every waiting table was saved, no
  minute got a gap from it, and the memory was given back.
- `nohup`, `timeout`, a terminal that's closed or paused by Ctrl-S, no standard streams at all, one core,
  another time zone, and 1,441 tables with only 24 file descriptors.
- Listening on `localhost` and `[::1]`, a rack of `::/0` beside IPv4 ones, and odd ways to write a subnet.
