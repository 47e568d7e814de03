# Copies Ready Before Release

Simulates image servers that add copies of comic episodes ahead of each release, and reclaim them
as interest fades. A controller apportions the copies by expected demand, schedules copying backward
from each release, and corrects its estimates from late traffic reports. The nodes talk only over a
network that loses, repeats, delays and reorders messages.

    stet build
    tmp/main scenarios/friday.json
    tmp/main scenarios/small.json --seed 7 --events

A seed always gives the same run. `--events` also lists the controller's decisions. Bad input exits
with 2. In friday.json, Rooftop Goblin is a surprise hit, and Level 1 Landlord is a flop:

    READINESS AT RELEASE
    Episode                       Release  Copies ready  Served in first minute  Verdict
    Sword of Hanyang 88  2027-01-08 23:00        8 of 8        22,574 of 22,574    ready
    Moon Bakery 31       2027-01-08 23:00        3 of 3          6,119 of 6,119    ready
    Rooftop Goblin 12    2027-01-08 23:30        2 of 2        21,340 of 24,081  overrun
    Level 1 Landlord 54  2027-01-09 00:30        7 of 7          2,928 of 2,928    ready

    ... tables of readers, copies and servers ...

    Ready at release: 3 of 4
    Readers turned away: 4,859 of 1,627,892 (0.30%)
    Copies moved: 23 (1,138 MB sent)
    Copies reclaimed: 26
    Messages: 28,445 sent, 1,381 duplicated, 3,156 lost

"Copies ready" sets the copies really on offer against those planned. A release is *overrun* if
anyone was turned away in its first minute, and otherwise *late* if it had fewer copies than planned.

## The scenario file
Start from [scenarios/small.json](scenarios/small.json). Times are local, as in `2027-01-08 23:00`.

| Field | Meaning | Default |
|-|-|-|
| `start`, `end` | The period to simulate | |
| `rush_minutes` | The time after a release in which half of its readers come | 30 |
| `margin_minutes` | How long before a release its copies should be ready | 5 |
| `servers[]`: `name`, `disk_mb`, `readers_per_second` | A server and its limits | |
| `servers[].transfer_kb_per_second` | Its limit for copying, in each direction | |
| `episodes[]`: `title`, `release`, `panels`, `panel_kb` | An episode and its size | |
| `episodes[].past_readers` | The total readers of each earlier episode. The forecast is their mean | |
| `episodes[].actual_readers` | The total who'll really come. The controller isn't told | the forecast |
| `episodes[].stored_on` | The names of the servers that have it at the start | the emptiest disk |
| `network.max_delay_seconds` | A message takes from 1 second to this long | 3 |
| `network.report_delay_seconds` | A traffic report takes this much longer | 60 |
| `network`: `loss_percent`, `duplicate_percent` | The chance of each, for every message | 5, 2 |
| `outages[]`: `server`, `kind`, `from`, `until` | A `crash` stops a server. One that's `cut_off` from the other nodes still serves readers | none |

A day of 50 servers and 2,000 episodes takes about half a minute to simulate.

## The code
- **Each server:** `image_server`, with `storage`, `replica`, `fetcher` and `link`.
- **The controller:** `controller`, with `forecast`, `schedule`, `apportion` and `placement`.
- **The world around them:** `simulation`, with `network`, `readers`, `scenario` and `report`.

## What's proved, and what's only tested
| Proved | Only tested |
|-|-|
| A server serves nobody before the release time on its disk, or with a panel missing. Otherwise it serves as many as it has room for. | That the scenario's times and sizes reach the disks unchanged. |
| The controller always has a confirmed copy of each episode. Some server really has a whole copy, however orders and receipts are lost, repeated or reordered (src/never_lost.stet). | That each message is handed to the right episode and server. |
| Each spare in a plan goes to the eligible episode with the most expected readers per copy, until none is eligible. | Who is eligible, the forecast and its corrections, and carrying out the plan. |
| A server stays within its disk, and within its reader limit between ticks. A link moves no more, in all, than its limit for each tick so far. | That each node ticks once a second, and that an idle link can't save up for a burst. |
| Each episode's turn for copying ends by its deadline, overlaps no other, and is as late as it can be. | The deadlines, and that the turns are long enough. A bad enough network makes copies late. |
| Each reader in a crowd is counted once, as served or as turned away. | The report's totals. |

Tests also run generated clusters with random faults, and check the releases, the surviving copies
and the limits in every second.
