# Traffic Counted Once

This program tells the network staff of a data center which racks send how much traffic to which. The
switches send it summaries of the traffic that they see. For each minute, it saves a CSV table of the
bytes that went from each rack to each other one.

The summaries can't just be added up, because a conversation passes through several switches, and each
of them reports it. So the program uses a map of the wiring to choose whose count to take. If that
switch goes silent or its reports are lost, another stands in. If none can, the table says that the
figure may be short.

## Trying it
The program keeps running until it's stopped, and a running copy is called a *worker*. These commands
build it, start a worker, play it three minutes of reports from the demo's switches, and stop it. Run
them in the project's folder. The demo needs Python 3.

    stet release
    out/main --wiring demo/wiring.txt --listen 127.0.0.1:9300 --out tmp/tables &
    sleep 1; python3 demo/switches.py 9300; sleep 1
    kill $!; wait
    grep -h '^web,db,[0-9]' tmp/tables/*.csv

The last command prints the row for the traffic from the rack web to the rack db, from each of those
three minutes' tables:

    web,db,6000000,complete,top-web,
    web,db,6000000,substituted,top-db,top-web:silent
    web,db,6000000,substituted,top-db,top-web:silent

In the first minute, web sent db 6,000,000 bytes, as counted by top-web, the switch on top of web. Then
top-web died. So the next two figures come from top-db, which saw the same traffic, and the last column
says why. Remove tmp/tables before you run the demo again, since a worker keeps the tables that it finds.

## Running it on your network
Write a [wiring map](#the-wiring-map), and have the switches send their reports to the worker as UDP
datagrams, in the format that [FORMAT.md](FORMAT.md) describes.

| Option | Meaning |
|-|-|
| `--wiring FILE` | The wiring map |
| `--listen HOST:PORT` | The address that the switches send to |
| `--out FOLDER` | The folder for the tables, which is made if need be |
| `--wait DURATION` | How long to wait for a minute's reports after it ends, from `1s` to `24h`. The default is `5m` |
| `--min-bytes N` | [Leaves out the rows](#leaving-out-quiet-paths) that have fewer bytes than this |
| `--witnesses` | [Checks the map](#checking-a-map), and doesn't start a worker |

A minute is *open* until its wait is over. Then it's closed, and its table is saved under a name like
2027-01-09T1005Z.csv, in UTC. A table is never corrected afterward. Bytes that were reported too late, and
datagrams that were refused, are summed up once a minute in the log, which is standard error.

To stop a worker, send it SIGTERM or SIGHUP, or press Ctrl-C. It publishes each open minute that has
begun by its own clock, and then any later ones up to the last with traffic, marked as they stand. The
exit code is then 0, or 1 if a table couldn't be saved, and the log names each of those. It's 2 if the
worker couldn't start. The code doesn't depend on whether standard output is read.

**Take care:**
- Tables can reach gigabytes when the switches of a large [group](#how-witnesses-are-chosen) have
  different gaps, since each row then lists them one by one.
- Failing saves can fill memory before 60 tables are waiting, which is when collecting would pause.
- Stopping publishes even if nothing was heard, and those `missing` rows keep out the next worker's
  tables for the same minutes.
- A table that's moved away before its wait is over may be published again by the next worker.

## Reading a table
A *path* is the traffic in one direction between two racks, or within one rack. Every path has a row,
unless `--min-bytes` leaves it out. A *witness* is a switch that sees all of a path's traffic, or a
*group* of switches that see all of it between them. Most paths have several, in an order of preference,
and each figure comes from just one.

The header is `from,to,bytes,status,witness,gaps`. The first two columns are the sending and the
receiving rack, and `bytes` is the figure. If a switch only samples its packets, its count is scaled up,
and a long conversation's bytes are spread across its minutes. `witness` says whose count the figure is,
and `status` says how far to trust it.

| Status | Meaning |
|-|-|
| `complete` | The preferred witness reported the whole minute |
| `substituted` | It didn't, so the figure is from the next witness that did |
| `partial` | No witness did. This is the largest count of any one, and may be short. The preferred one wins a tie |
| `missing` | No witness did, and none reported traffic that can be used, so `bytes` is empty |

A `partial` figure can also be too large, if a switch set its clock back and so reported the same
minute twice.

### Gaps
`gaps` says what was wrong with each witness before the first that had the whole minute, or with all of
them if none had, as in `top-web:silent`. It's `no_witness` if the map has no route for the path.

| Gap | Meaning |
|-|-|
| `silent` | Nothing that the switch sent after the minute has arrived |
| `behind` | It hadn't finished reporting the minute. A longer `--wait` may help |
| `restarted` | It restarted before it had reported the minute, or wasn't running yet |
| `undecoded` | A datagram that the minute needs is damaged, or its layout hasn't arrived. Another may be lost too |
| `lost` | A datagram never arrived, perhaps because the worker wasn't running |
| `skipped` | It would have had the whole minute, but its times jumped over some of it |
| `inconsistent` | It contradicted itself, so its count may be wrong either way, and isn't used |

A switch reports traffic in *records*, and sends a *layout* that says how to read them. Records that
arrive before their layout are parked until it comes. A *run* lasts from one of the switch's restarts to
the next, and its datagrams are numbered from 0. Each says when it was `sent`, and by its `lag` how far
behind the switch's reports are. A minute doesn't need a datagram if a lower-numbered one of that run has
arrived with `sent - lag` at or after the minute's end.

A run has a *jump* wherever two datagrams with consecutive numbers were sent more than five minutes
apart, or number 0 was sent more than five minutes after the run started. That's what a switch shows
if it boots in 1970 and then steps its clock. A step of five minutes or less isn't noticed, unless
it makes the pause between two datagrams longer than that.

### Rows from groups
A group has the whole minute only if every member has, even one with no traffic on that path. An
`inconsistent` member adds nothing to a `partial` figure, but the others still count.

`witness` shows a group by its name, or else by its members in the order of their `switch` lines in the
map, as in `s1+s2`. `gaps` lists each member that fell short. If every member has the same gap, that's
written once, as in `s1+s2:silent`.

### Leaving out quiet paths
With `--min-bytes N`, a table leaves out each `complete` or `substituted` row whose `bytes` is less
than N. So a path with no row carried less than N in that minute, by its witness's count. The other
rows and their order don't change, and a minute with no rows left still gets a table with the header.
N is a whole number of bytes, and the default of 0 leaves nothing out.

**`partial` and `missing` rows always stay,** since those paths may have carried any amount. That
includes paths with no route. So a table grows when paths have no whole witness, and can have every
row, as for the minutes just before the worker started or the one in which it's stopped.

## The wiring map
The map is a text file that lists the switches, the racks and the links between them.
[demo/wiring.txt](demo/wiring.txt) is an example. A name has to be declared before it's linked or
grouped.

| Line | Meaning |
|-|-|
| `switch NAME ID` | A switch, and the id in its datagrams |
| `rack NAME SUBNET...` | A rack and its IPv4 or IPv6 subnets. The narrowest match wins |
| `link NAME NAME...` | Links from the first name to each of the others |
| `group NAME SWITCH SWITCH...` | A name to show for the group with exactly these members, in any order |

A `group` line changes nothing else, and is harmless if it matches no witness. Its name can't be linked,
no member may be repeated, and the same members can't have two names.

### How witnesses are chosen
Take the switches on a path's shortest routes that are at one distance from the sender. Every such
route passes just one of them, so together they're a witness. Two or more are a group, whose count
is the sum of its members' counts for that path.

Single switches are preferred. Next come groups with no link between any two members, and last the
other groups, since a detour over such a link is seen twice. Within each kind, the nearest to the
sender comes first. **Traffic that strays from the shortest routes can be missed or counted twice,**
even in a `complete` row.

### Checking a map
To check a map, run `out/main --wiring demo/wiring.txt --witnesses`. It prints the header
`from,to,witnesses`, and then a row for each path, such as `web,db,top-web top-db spines`. The
witnesses are in order of preference, and there are none if the path has no route. It exits with 0, or
with 2 for a bad map. It doesn't need `--listen` or `--out`, and doesn't use them or `--min-bytes` if
they're given.

## What's proved, and what's only tested
The compiler proves these promises for every input. They take each switch at its word, and
[the limits](#where-the-proofs-stop) say what that leaves open.

- **Traffic is counted once.** Each figure is the count of just the witness that its row names, and a
  report that arrives twice is never counted twice, however late it's repeated. That the witnesses are
  found correctly from the map is only tested.
- **A gap is never hidden.** A row is only `complete` or `substituted` if no report that it needs can
  still be lost, undecoded or on its way. No member of its witness is known to have restarted in that
  minute, and none has a jump over it. That a faultless switch's minutes are `complete` is only tested.
- **Splitting keeps every byte.** A conversation's shares of each minute add up to its bytes, and each is
  within a byte of the exact part. The share of a minute that's already closed is set aside as late, and
  never moved to another.
- **A layout from before a restart is never used after it,** so long as the switch says that it restarted.
- **No count is dropped while its minute is open,** whatever the worker's clock does, and a worker that's
  stopping closes every minute that has one. That each closed minute is then saved, or named in the log,
  is only tested.
- **The worker never replaces a table,** and what it saves is a minute's whole table. That nobody sees
  half of one after a crash or on a full disk is only tested.

### Smaller things that are proved
A switch's count for a path that it witnesses is exactly that minute's share of its decoded records for
that path. Given the witnesses, their counts and gaps, and the minimum, every byte of a table is as
"Reading a table" describes. So a path only lacks a row if a witness had the whole minute and counted less
than the minimum. No group is preferred to a single switch, and the witnesses after a whole one make no
difference to a row.

If a run gives a layout's id a second meaning, that id is never used again. If its numbers and times
disagree, nothing more of it is decoded. Either way, the switch gives no figure for any open minute that
the run had reported by then.

Once the minutes that are due have closed, every minute that's still to come is open. Those that are due
get no tables just when no open minute has traffic, and the oldest fell due ten minutes ago or more.

A running worker's log lines all go to a backlog that never holds more than 10,001 entries. With
`--witnesses`, the program doesn't use the network, and only reads files.

### Where the proofs stop
The proofs believe each datagram, whoever sent it. So **a wrong figure can be `complete`, or be left out
as quiet,** in these cases:
- A switch leaves traffic out, gives too short a `lag`, or has the wrong time with no jump to show for it.
- A switch restarts without saying so, unless datagrams whose numbers and times disagree arrive before
  the minute closes.
- A datagram is cut short between records. It has no checksum of its own, and a later one with the same
  run, `sequence` and `sent` is taken for a copy, and ignored.

A jump is only sure to be noticed if the run's times never go back. A contradiction is missed if the
layout that reveals it is damaged, and may be if the datagram was sent in a closed minute. It's forgotten
with its run, once that has sent nothing in the open minutes and another has sent later.

The proofs are about one worker's memory, which begins again if its clock is set far back, and about
calls that return. They don't follow a datagram from the socket to where it's counted, or a closed minute
from there to the name of its file.

A few things are checked as the worker runs, and one that failed would stop it. Those are that no witness
has the same member twice, and the indexes and sums that aren't proved safe.

### What's only tested
The rest is only tested:
- The worker reads the map and finds the witnesses correctly and quickly, puts groups in the right order,
  and prints them for `--witnesses`. One test lists every route of small random maps.
- It accepts every valid datagram, reads and scales its records, finds their racks, and forgets old ones.
- It decodes all of a faultless switch's records, and gives each gap the name that the table above does.
- Minutes close on time, `--min-bytes` reaches every table, and stopping publishes the right empty minutes.
- Collecting goes on while the disk fails or hangs, and while nobody reads standard output or the log.
  The log says what it should, and loses nothing while it's read. Unread output doesn't change the exit code.
- A worker only saves in a folder that it holds, and takes the new one after a move.

Two tests compare the tables with the truth. One plays random traffic past switches that lose, repeat,
reorder and restart, and one shares it at random among a network's routes. The scripts that are named
below check the tables of 1,000 racks, row by row.

## Time and memory
These were measured on a machine with four cores, with traffic on every path and on every route.
A *spine* is a switch that joins the racks' top switches.

| 1,000 racks under 16 spines | Records a minute | CPU time | Peak memory |
|-|-|-|-|
| Two top switches each, for eight minutes in real time (slow/sustained.py) | 20 million | 11 s a minute | 6.2 GB |
| The same, with one minute's records sent at once (test/large_groups.py) | 20 million | 14 s | 2.2 GB |
| The same map with `--witnesses` | | 3.5 s | 80 MB |
| One top switch each and silent spines, for one minute (test/large.py) | 2 million | 5 s | 500 MB |

With two top switches, the worker takes about 4 s to start listening, and a healthy table is 40 MB.
Each switch's count for each path is kept until its minute is saved, which comes to about 1 GB a minute.
So that's what each further minute of `--wait` costs, and each table that's waiting for the disk.

A map that lacks a few links has a different group for nearly every path. With one uplink in twenty left
out, 1,000 racks under 64 spines take 3.5 s and 450 MB to start, against 2.5 s and 70 MB with every link
(test/missing_links.py). Three tiers with 968 racks and 484 cores take 10 s and 1.3 GB, against 8 s and
100 MB (slow/three_tiers.py).

No datagram was lost in the real-time run, but up to 1 MB of them waited in the socket's buffer. The
worker asks for a large one, which Linux limits by `net.core.rmem_max`. That was 4 MB here, and is
often much less.

## When the clock, the folder or the log goes wrong
### The worker's clock leaps
If more than ten minutes fall due at once after the last one with traffic, as when the worker's
clock leaps forward or it was paused, they get no tables, and the log says how many. A table that
was published while the clock was wrong stays, and keeps the true one out.

### The folder is moved, or another worker wants it
Only one worker at a time can publish in a folder, and a second is refused. If the folder is moved,
removed or replaced, the worker holds the one that `--out` now names within five seconds, making it if
need be, and saves there. Tables that were moved away aren't touched. **Another worker can get in
sooner.** The first then saves nothing there while that one runs. Its saves fail, saying that another
worker is publishing, and are tried again like any failed save.

### Nobody reads the log
The worker goes on whether or not standard error is read. Up to 10,000 lines wait for a reader, and
any more are dropped, with a line in their place that says how many. On stopping, it writes the rest
for as long as they're being read, and gives them up once one has waited five seconds.

These lines can still wait for a reader: the reason for a failed start, and the runtime's own
messages, such as a crash's. So can every line if standard error is a file on a disk that hangs, or
if the system won't give the worker a second descriptor for it.

## Working on it
src/main.stet reads the command line, and src/worker.stet joins the tasks that listen, count and publish.
Each module's tests are beside it, and src/scenes/ tests the whole program on a simulated machine, with a
file for each subject. The scripts in test/ and slow/ run the built program, and share test/helpers/.
[NOTES.md](NOTES.md) has the rules that must always hold, and the smaller ones that aren't given here.

To check a change, run `stet prove --thorough` and then `stet test --thorough --scripts`. That leaves out
the scripts in slow/, each of which says how to run it.
