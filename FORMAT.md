# What a switch sends

A switch sends UDP datagrams of up to 9,000 bytes, which may be lost, repeated or reordered. Numbers
are unsigned and big-endian. Times are milliseconds since 1970, in UTC.

## The header

| Offset | Bytes | Field | Meaning |
|-|-|-|-|
| 0 | 3 | magic | `TC1` |
| 3 | 1 | kind | 0 for a heartbeat, 1 for a layout, 2 for records |
| 4 | 4 | switch | The switch's id in the wiring map |
| 8 | 8 | started | When this run of the switch began counting |
| 16 | 4 | sequence | 0 for a run's first datagram, and one more for each after it |
| 20 | 8 | sent | When this datagram was sent |
| 28 | 4 | lag | All traffic from before `sent - lag` is in this datagram or in earlier ones |

A *run* lasts from one restart to the next, and `started` names it, so no two runs of a switch may
share that time. A switch also begins a new run at any step of its clock, forward or back, and if its
sequence numbers run out. So within a run, a higher `sequence` never has an earlier `sent`.
`sent - lag` can't be before `started`.

A heartbeat has nothing after its header. A switch with nothing else to say should send one every
ten seconds or so, since that's how an idle switch is told from a silent one. It has to send something
at least every five minutes, counting from `started`. A longer pause is taken for a jump of its clock.

## A layout

After the header come the layout's id (2 bytes) and its sampling rate (4 bytes), where N means that
the switch looks at one packet in N, and 1 that it looks at them all. Then each field of a record is
listed in order, as its code (1 byte) and its width in bytes (1 byte).

| Code | Field | Width | Meaning |
|-|-|-|-|
| 1 | source | 4 or 16 | The sender's IPv4 or IPv6 address |
| 2 | destination | 4 or 16 | The receiver's |
| 3 | bytes | 1 to 8 | The bytes in the packets that were looked at |
| 4 | start | 1 to 8 | How many milliseconds before `sent` those bytes began |
| 5 | end | 1 to 8 | How many milliseconds before `sent` they ended |

Each of these is listed exactly once. Fields with other codes are skipped.

A layout belongs to its run, and its id can't be given another meaning during that run. To change
the sampling rate, send a layout with a new id. A switch should repeat its layouts every minute, for
the sake of a worker that lost one or has just started.

## Records

After the header come a layout's id (2 bytes), and any number of records in that layout. A record
can't end before it starts, or start before its run did, and its bytes times the sampling rate must
be below 2⁶³. If any record breaks a rule, none in the datagram is counted.

A long conversation is reported in pieces, each with only its own bytes. Until a piece is sent,
`lag` has to reach back to its start, so pieces should be shorter than the worker's `--wait`.
