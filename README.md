# Traffic Counted Once

A worker that merges switches' traffic summaries into a rack-to-rack table for each minute. It parks
records until their layout arrives, scales sampled counts and spreads long conversations across
minutes. Each path is counted from one witness, another stands in if that one's minute isn't whole,
and every gap is marked. [FORMAT.md](FORMAT.md) says what the switches send.

## Running it
`stet release` builds out/main. This plays it a demo, in which the switch top-web dies:

    out/main --wiring demo/wiring.txt --listen 127.0.0.1:9300 --out tmp/tables &
    sleep 1; python3 demo/switches.py 9300; sleep 1
    kill $!; wait
    grep -h '^web,db,[0-9]' tmp/tables/*.csv

The last command prints one row from each of three minutes:

    web,db,6000000,complete,top-web,
    web,db,6000000,substituted,top-db,top-web:silent
    web,db,6000000,substituted,top-db,top-web:silent

A minute's table is saved under a name like 2027-01-09T1005Z.csv once the minute has been over for
`--wait`, which is `5m` unless you set it. Refused datagrams and late bytes are summed up on standard
error once a minute.

SIGTERM, SIGHUP or Ctrl-C publishes each open minute that has begun by the worker's clock, and then any
later ones up to the last with traffic, marked as they stand. The exit code is then 0, or 1 if a table
couldn't be saved, and the log names each of those. It's 2 if the worker couldn't start. The code
doesn't depend on whether standard output is read.

If more than ten minutes fall due at once after the last one with traffic, as when the worker's
clock leaps forward or it was paused, they get no tables, and the log says how many. A table that
was published while the clock was wrong stays, and keeps the true one out.

Only one worker at a time can publish in a folder, and a second is refused. If the folder is moved,
removed or replaced, the worker holds the one that `--out` now names within five seconds, making it if
need be, and saves there. Tables that were moved away aren't touched. **Another worker can get in
sooner.** The first then saves nothing there while that one runs. Its saves fail, saying that another
worker is publishing, and are tried again like any failed save.

The worker goes on whether or not standard error is read. Up to 10,000 lines wait for a reader, and
any more are dropped, with a line in their place that says how many. On stopping, it writes the rest
for as long as they're being read, and gives them up once one has waited five seconds.

These lines can still wait for a reader: the reason for a failed start, and the runtime's own
messages, such as a crash's. So can every line if standard error is a file on a disk that hangs, or
if the system won't give the worker a second descriptor for it.

**Take care:**
- Tables can reach gigabytes when a large group's members have different gaps, since each row then
  lists them one by one.
- Failing saves can fill memory before 60 tables are waiting, which is when collecting would pause.
- Stopping publishes even if nothing was heard, and those `missing` rows keep out the next worker's
  tables for the same minutes.
- A table that's moved away before its wait is over may be published again by the next worker.

## The wiring map
[demo/wiring.txt](demo/wiring.txt) is an example. A name has to be declared before it's linked or
grouped.

| Line | Meaning |
|-|-|
| `switch NAME ID` | A switch, and the id in its datagrams |
| `rack NAME SUBNET...` | A rack and its IPv4 or IPv6 subnets. The narrowest match wins |
| `link NAME NAME...` | Links from the first name to each of the others |
| `group NAME SWITCH SWITCH...` | A name to show for the group with exactly these members, in any order |

A `group` line changes nothing else, and is harmless if it matches no witness. Its name can't be linked,
no member may be repeated, and the same members can't have two names.

Take the switches on a path's shortest routes that are at one distance from the sender. Every such
route passes just one of them, so together they're a *witness*. Two or more are a *group*, whose count
is the sum of its members' counts for that path.

Single switches are preferred. Next come groups with no link between any two members, and last the
other groups, since a detour over such a link is seen twice. Within each kind, the nearest to the
sender comes first. **Traffic that strays from the shortest routes can be missed or counted twice,**
even in a `complete` row.

To check a map, run `out/main --wiring demo/wiring.txt --witnesses`. It prints the header
`from,to,witnesses`, and then a row for each path, such as `web,db,top-web top-db spines`. The
witnesses are in order of preference, and there are none if the path has no route. It exits with 0, or
with 2 for a bad map. It doesn't need `--listen` or `--out`, and doesn't use them or `--min-bytes` if
they're given.

## The tables
The columns are `from,to,bytes,status,witness,gaps`, and every ordered pair of racks has a row, unless
`--min-bytes` leaves it out.

| Status | Meaning |
|-|-|
| `complete` | The preferred witness reported the whole minute |
| `substituted` | It didn't, so the figure is from the next witness that did |
| `partial` | None did. This is the largest count of any one, and may be short. The preferred one wins a tie |
| `missing` | None did, and none reported traffic that can be used, so `bytes` is empty |

A group has the whole minute only if every member has, even one with no traffic on that path. An
`inconsistent` member adds nothing to a `partial` figure, but the others still count. `witness` shows
a group by its name, or else by its members in the order of their `switch` lines, as in `s1+s2`.

A `partial` figure can also be too large, if a switch set its clock back and so reported the same
minute twice.

`gaps` says what was wrong with each witness before the first whole one, or with all if none is whole,
as in `top-web:silent`. For a group it lists each member that fell short, unless every member has the
same gap, which is then written once, as in `s1+s2:silent`. It's `no_witness` if the path has no route.

| Gap | Meaning |
|-|-|
| `silent` | Nothing that it sent after the minute has arrived |
| `behind` | It hadn't finished reporting the minute. A longer `--wait` may help |
| `restarted` | It restarted before it had reported the minute, or wasn't running yet |
| `undecoded` | A datagram that the minute needs is damaged, or its layout hasn't arrived. Another may be lost too |
| `lost` | A datagram never arrived, perhaps because the worker wasn't running |
| `skipped` | It would have had the whole minute, but its times jumped over some of it |
| `inconsistent` | It contradicted itself, so its count may be wrong either way, and isn't used |

A minute doesn't need a datagram if a lower-numbered one of that run has arrived with `sent - lag` at or
after the minute's end.

A run has a *jump* wherever two datagrams with consecutive numbers were sent more than five minutes
apart, or number 0 was sent more than five minutes after the run started. That's what a switch shows
if it boots in 1970 and then steps its clock. A step of five minutes or less isn't noticed, unless
it makes the pause between two datagrams longer than that.

## Leaving out quiet paths
With `--min-bytes N`, a table leaves out each `complete` or `substituted` row whose `bytes` is less
than N. So a path with no row carried less than N in that minute, by its witness's count. The other
rows and their order don't change, and a minute with no rows left still gets a table with the header.
N is a whole number of bytes, and the default of 0 leaves nothing out.

**`partial` and `missing` rows always stay,** since those paths may have carried any amount. That
includes paths with no route. So a table grows when paths have no whole witness, and can have every
row, as for the minutes just before the worker started or the one in which it's stopped.

## Time and memory
These were measured on a machine with four cores, with traffic on every path and on every route.

| 1,000 racks under 16 spines | Records a minute | CPU time | Peak memory |
|-|-|-|-|
| Two top switches each, for eight minutes in real time (slow/sustained.py) | 20 million | 11 s a minute | 6.2 GB |
| The same, with one minute's records sent at once (test/large_groups.py) | 20 million | 14 s | 2.2 GB |
| The same map with `--witnesses` | | 3.5 s | 80 MB |
| One top switch each and silent spines, for one minute (test/large.py) | 2 million | 5 s | 500 MB |

With two top switches, the worker takes about 4 s to start listening, and a healthy table is 40 MB.
Each switch's count for each path is kept until its minute is saved, which comes to about 1 GB a minute.
So that's what each further minute of `--wait` costs, and each table that's waiting for the disk.

A map that lacks a few links has a different group for nearly every path. With one uplink in twenty left
out, 1,000 racks under 64 spines take 3.5 s and 450 MB to start, against 2.5 s and 70 MB with every link
(test/missing_links.py). Three tiers with 968 racks and 484 cores take 10 s and 1.3 GB, against 8 s and
100 MB (slow/three_tiers.py).

No datagram was lost in the real-time run, but up to 1 MB of them waited in the socket's buffer. The
worker asks for a large one, which Linux limits by `net.core.rmem_max`. That was 4 MB here, and is
often much less.

## What's proved, and what's only tested
**Proved:**
- **Counted once.** When a minute closes, a switch's count for a path that it witnesses is exactly that
  minute's share of its decoded records for that path. No datagram is counted twice, however late it's
  repeated.
- **One witness.** Given each path's witnesses, every byte of a table is as "The tables" describes. So
  a row's figure is the count of just the witness that it names, the first with the whole minute if
  there's one. A group's is never `complete` or `substituted` unless every member had the whole minute.
- **Quiet paths.** Given the minimum, a table lacks just the `complete` and `substituted` rows that
  would show less, and is otherwise the same. So a path only has no row if a witness had the whole
  minute and counted less than the minimum. With a minimum of 0, every path has a row.
- **Single switches first.** No group is preferred to a single switch, and the witnesses after a whole
  one make no difference to a row, or to whether it's left out.
- **No hidden gap.** A switch only has the whole minute if one run began by its start, no other is
  known to overlap it, and no record of it can still be lost, undecoded or on its way.
- **No skipped time.** A switch doesn't have the whole minute if its run has a jump over any of it. That
  holds whichever datagrams arrived, and in whatever order, so long as the run's times never go back.
- **Exact splitting.** A record's shares add up to its bytes, and each is within a byte of its
  minute's exact part. The shares of closed minutes are set aside as late, and never moved.
- **No stale layout.** Records are only decoded by a layout from the same run of the same switch, as
  their headers name it.
- **Contradictions.** If a run gives a layout's id a second meaning, that id is never used again. If
  its numbers and times disagree, nothing more of it is decoded. Either way, the switch gives no
  figure for any open minute that the run had reported by then.
- **The worker's clock.** Whatever it does, a running worker drops no count before its minute closes.
  Once the minutes that are due have closed, every minute that's still to come is open.
- **Stopping.** Whatever the clock says, a worker that's stopping goes on closing minutes until every
  count has left with its own minute.
- **Minutes with no table.** The minutes that are due are passed over just when no open minute has
  traffic and the oldest fell due ten minutes ago or more. Then even the newest of them gets no table.
- **Saving.** What's saved is a closed minute's whole table, by a call that never replaces a file.
- **The log.** Every line that a running worker logs goes to a backlog, which never holds more than
  10,001 entries. That writing it out holds up nothing else is only tested.
- **Checking a map.** With `--witnesses`, the program doesn't use the network, and only reads files.

**Where the proofs stop:**
- They take each datagram at its word, whoever sent it. So a wrong figure can be `complete`, or be left
  out as quiet, if:
  - a switch leaves traffic out, gives too short a `lag`, or has the wrong time with no jump to show for it
  - a switch restarts without saying so, unless datagrams whose numbers and times disagree arrive before
    the minute closes
  - a datagram is cut short between records. A later one with the same run, `sequence` and `sent` is
    taken for a copy, and ignored.
- A contradiction is missed if the layout that reveals it is damaged, and may be if the datagram was
  sent in a closed minute. It's forgotten with its run, once that has sent nothing in the open
  minutes and another has sent later.
- They show that a gap is never hidden, and not that a mark is deserved. That a faultless switch's
  records are all decoded and its minutes are `complete` is only tested. So is which of `silent`,
  `behind`, `restarted`, `undecoded`, `lost` and `skipped` is named.
- They're about one worker's memory, which begins again if its clock is set far back, and about calls
  that return. They don't follow a datagram from the socket to the collector, or a closed minute
  through the queue to its file's name.

**Only tested:**
- **The map:** reading it, looking up racks and switches, finding the witnesses, their order apart from
  single switches coming first, how long that takes, and what `--witnesses` prints.
- **Datagrams:** accepting every valid header, reading a layout, reading and scaling a record's fields,
  and forgetting old datagrams.
- **Publishing:** when a minute closes, that collecting goes on while the disk fails or hangs, which
  minutes with no traffic get tables on stopping, that each closed minute is then saved or named in the
  log, and that nobody sees half a table after a crash or a full disk.
- **The folder:** that a worker only saves in one that it holds, and takes the new one after a move.
- **`--min-bytes`:** that it's read correctly, and used for every table that's saved.
- **Standard output:** that the exit code doesn't depend on how much of it is read.
- **The log:** what it says, and that none of it is lost while it's read.

That every shortest route passes exactly one member of each witness is tested by listing the routes of
small random maps. Two tests compare the tables with the truth: one plays random traffic past switches
that lose, repeat, reorder and restart, and one shares it at random among a fabric's routes. The
scripts under "Time and memory" check the tables of 1,000 racks, row by row.

**Checked at run time:** that no witness has the same member twice, and indexes and sums that aren't
proved safe, such as a switch's place in the map. One that failed would stop the worker.
