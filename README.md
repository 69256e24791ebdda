# Traffic Counted Once

A worker that merges switches' traffic summaries into a rack-to-rack table for each minute. It parks
records until their layout arrives, scales sampled counts and spreads long conversations across
minutes. Each path is counted from one witness, another stands in if that one's minute isn't whole,
and every gap is marked. [FORMAT.md](FORMAT.md) says what the switches send.

## Running it
`stet release` builds out/main. This plays it a demo, in which the switch top-web dies:

    out/main --wiring demo/wiring.txt --listen 127.0.0.1:9300 --out tmp/tables &
    sleep 1; python3 demo/switches.py 9300; sleep 1
    kill $!; wait
    grep -h '^web,db,[0-9]' tmp/tables/*.csv

The last command prints one row from each of three minutes:

    web,db,6000000,complete,top-web,
    web,db,6000000,substituted,top-db,top-web:silent
    web,db,6000000,substituted,top-db,top-web:silent

A minute's table is saved under a name like 2027-01-09T1005Z.csv once the minute has been over for
`--wait`, which is `5m` unless you set it. SIGTERM, SIGHUP or Ctrl-C publishes the open minutes as
they stand. The exit code is then 0, or 1 if a table couldn't be saved. It's 2 if the worker couldn't
start. Refused datagrams and late bytes are summed up on standard error once a minute.

## The wiring map
[demo/wiring.txt](demo/wiring.txt) is an example. A name has to be declared before it's linked.

| Line | Meaning |
|-|-|
| `switch NAME ID` | A switch, and the id in its datagrams |
| `rack NAME SUBNET...` | A rack and its IPv4 or IPv6 subnets. The narrowest match wins |
| `link NAME NAME...` | Links from the first name to each of the others |

A path's *witnesses* are the switches on every shortest route between its racks. The one nearest to
the sender is preferred.

## The tables
The columns are `from,to,bytes,status,witness,gaps`, and every ordered pair of racks has a row.

| Status | Meaning |
|-|-|
| `complete` | The preferred witness reported the whole minute |
| `substituted` | It didn't, so the figure is from the next witness that did |
| `partial` | None did. This is the largest of their counts, and may be short |
| `missing` | None did, and none reported traffic that can be used, so `bytes` is empty |

`gaps` says what was wrong with each witness that fell short, as in `top-web:silent`, or is
`no_witness` if no one switch sees all of the path.

| Gap | Meaning |
|-|-|
| `silent` | Nothing that it sent after the minute has arrived |
| `behind` | It hadn't finished reporting the minute. A longer `--wait` may help |
| `restarted` | It restarted before it had reported the minute, or wasn't running yet |
| `undecoded` | A report is damaged, or its layout hasn't arrived |
| `lost` | A datagram never arrived, perhaps because the worker wasn't running |
| `inconsistent` | It contradicted itself, so its count may be wrong either way, and isn't used |

## What's proved, and what's only tested
**Proved:**
- A row's figure is the count of just one of the path's witnesses. It's the first that was judged to
  have the whole minute, and the figure is partial exactly when there's no such witness.
- Splitting a record across minutes preserves its bytes exactly. Each byte goes into an open minute
  of that switch and path, or else is returned as late.
- Records are only decoded by a layout from the same run of the same switch, as their headers name
  it. So a layout from before a restart is never used on later records.
- A datagram's records aren't counted again while its sequence number is remembered.
- The only way that the program writes a file is a call that never replaces one.

**Only tested:** finding the witnesses, judging whether a switch's minute is whole, when sequence
numbers are forgotten, reading and scaling a record's fields, how large each minute's share is,
writing the CSV, and saving through crashes and a full disk. One test plays random traffic past
switches that lose, repeat, reorder and restart, and compares the tables with the truth. Another
runs 1,000 racks and two million records through the built program, which takes under 400 MB.
