# What a switch sends

A switch sends UDP datagrams of up to 9,000 bytes, which may be lost, repeated or reordered. Numbers
are unsigned and big-endian. Times are milliseconds since 1970, in UTC.

## The header

| Offset | Bytes | Field | Meaning |
|-|-|-|-|
| 0 | 3 | magic | `TC1` |
| 3 | 1 | kind | 0 for a heartbeat, 1 for a layout, 2 for records |
| 4 | 4 | switch | The switch's id in the wiring map |
| 8 | 8 | started | When this run of the switch began counting |
| 16 | 4 | sequence | 0 for a run's first datagram, and one more for each after it |
| 20 | 8 | sent | When this datagram was sent |
| 28 | 4 | lag | All traffic from before `sent - lag` is in this datagram or in earlier ones |

A *run* lasts from one restart to the next, and `started` names it. A switch also begins a new run
if its clock is set back or its sequence numbers run out. `sent - lag` can't be before `started`.

A heartbeat has nothing after its header. A switch with nothing else to say should send one every
ten seconds or so, since that's how an idle switch is told from a silent one.
