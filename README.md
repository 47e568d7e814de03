# Copies Ready Before Release

Simulates image servers that add copies of comic episodes ahead of each release, and reclaim them
as interest fades. A controller apportions the copies by expected demand, schedules copying backward
from each release, and corrects its estimates from late traffic reports. The nodes talk only over a
network that loses, repeats, delays and reorders messages.

    stet build
    tmp/main scenarios/friday.json
    tmp/main scenarios/small.json --seed 7 --events

A seed always gives the same run. `--events` also lists the controller's decisions. Bad input exits
with 2. In friday.json, Rooftop Goblin is a surprise hit, Level 1 Landlord is a flop, and a server
crashes with the only copy of Night Bus:

    READINESS AT RELEASE
    Episode                       Release  Copies ready  Served in first minute  Verdict
    Sword of Hanyang 88  2027-01-08 23:00        8 of 8        22,574 of 22,574    ready
    Moon Bakery 31       2027-01-08 23:00        3 of 3          6,119 of 6,119    ready
    Rooftop Goblin 12    2027-01-08 23:30        2 of 2        20,880 of 24,081  overrun
    Level 1 Landlord 54  2027-01-09 00:30        6 of 6          2,928 of 2,928    ready

    ... tables of readers, copies and servers ...

    Ready at release: 3 of 4
    Readers turned away: 12,994 of 1,627,892 (0.80%)
    Copies moved: 22 (1,076 MB sent)
    Copies reclaimed: 25
    Messages: 31,992 sent, 1,577 duplicated, 3,558 lost

"Copies ready" sets the copies really on offer against those *needed*. That's the planned ones, and
as many more as would bring the controller's estimate for the first minute down to a quarter of their
reader limits, taking the highest limits first, even on full, silent or draining servers. It's at
least the episode's minimum. The verdict is the first that applies:
- *overrun*: someone was turned away in the first minute.
- *late*: fewer copies were ready than planned.
- *short*: fewer were ready than needed, or they were at fewer sites than the minimum.
- *ready*, which alone counts in "Ready at release".

## The scenario file
Start from [scenarios/small.json](scenarios/small.json). Times are local, as in `2027-01-08 23:00`.

| Field | Meaning | Default |
|-|-|-|
| `start`, `end` | The period to simulate. A release at `end` itself is outside it | |
| `rush_minutes` | The time after a release in which half of its readers come | 30 |
| `margin_minutes` | How long before a release its copies should be ready | 5 |
| `min_copies` | How many sites should have each episode, from 1 to the number of sites | 1 |
| `repair_minutes` | How long a silent server's copies are waited for, before they're replaced for a minimum | 10 |
| `servers[]`: `name`, `disk_mb`, `readers_per_second` | A server and its limits | |
| `servers[].transfer_kb_per_second` | Its limit for copying, in each direction | |
| `servers[].site` | The name of its site. Copies at one site count as one toward a minimum | a site of its own |
| `servers[].drain_from` | When to start clearing it, so that it can be unplugged | never |
| `episodes[]`: `title`, `release`, `panels`, `panel_kb` | An episode and its size | |
| `episodes[].past_readers` | The total readers of each earlier episode. The forecast is their mean | |
| `episodes[].actual_readers` | The total who'll really come. The controller isn't told | the forecast |
| `episodes[].stored_on` | The names of the servers that have it at the start | the emptiest disk |
| `episodes[].min_copies` | Its own minimum | the scenario's |
| `network.max_delay_seconds` | A message takes from 1 second to this long | 3 |
| `network.report_delay_seconds` | A traffic report takes this much longer | 60 |
| `network`: `loss_percent`, `duplicate_percent` | The chance of each, for every message | 5, 2 |
| `outages[]`: `server`, `kind`, `from`, `until` | A `crash` stops a server. One that's `cut_off` from the other nodes still serves readers | none |

A day of 50 servers and 2,000 episodes takes from 10 seconds to two minutes to simulate, depending on
how many of the episodes have spares.

## Copies that give way
In a large catalog, even a barely read episode gets a second copy, in case many of them share a server.
That's a *precaution*: a copy that no reader would miss. On the links, precautions give way to the
copies for readers, so they make no other release late. A second copy doesn't give way before its release
if the schedule has time for it, or in its first three minutes, when it could be a surprise hit's.

- A precaution that's unfinished at its own episode's release still makes that one late.
- Once an episode is out, its copies all give way if it fills no more than 1% of its servers, even in
  a crowd. So if such episodes overrun a server, their relief waits for the releases' copies.
- If a run starts too late for its schedule, a surprise hit may open without its second copy.

## Standing copies
With `min_copies` above 1, an episode gets copies at that many sites from the start of the run, even
if it's unreleased or unread, and never fades below them. Those that are only for a minimum are
precautions, and give way.

**Standing copies cost room that hits would have used.** They get it first, even from a spare, so a
minimum of 2 doubles the disk that the catalog takes. On tight disks, a hit can be short or overrun
while an episode that nobody reads keeps its two copies. They also count in readers per copy, so an
episode with a high minimum is further back in the line for spares.

If any episode's minimum is above 1, the report gains a table and a line:

    MINIMUM COPIES
    Episode  Minimum  Fewest sites  Sites at end  Seconds below
    kept           2             1             2            900
    single         1             1             1              0

    Below minimum at end: 0 of 2

They count, in every second, the sites where a running server really has every panel, released or
not, cut off or not. "At end" is the last second. So the time that it takes to make the first standing
copies counts as below, and so does a crash, until the server is back or its copy is replaced.

[NOTES.md](NOTES.md) has the exact rules. Their limits are:
- No packing is tried, so an episode may stay below its minimum though another arrangement would fit.
- A release is late if its own standing copy is planned but unfinished, as when the only other site
  has a very slow link. The schedule allows no extra time for a minimum.
- Lost messages can make a healthy server silent. On a very lossy network, a `repair_minutes` near 0
  replaces copies that were never lost, over and over.

## Draining a server
From its `drain_from`, a server is given no copy, and those under way there are canceled. Its episodes
get what they need on the other servers, and its copies are reclaimed as soon as they can be, even
before their release. Until then it serves readers, and sends panels, as usual. A time before `start`
drains it from the start, and one at or after `end` does nothing. Each draining server gets a line:

    Drain of seoul: empty since 2027-01-08 20:05
    Drain of busan: 2 left

The first gives the minute in which its disk lost its last panel for good, or in which its drain began,
if that's later. The second counts the episodes with any panel on its disk in the last second.

**A drain never takes an episode's last copy, or one that the controller knows its minimum needs.**
Such a copy stays until its replacement is confirmed, and that replacement gives way on the links like
any standing copy. So a server has copies left if it's silent, if the others have no room, or if
they're at too few sites.

[NOTES.md](NOTES.md) has the exact rules. Their limits are:
- A spare is reclaimed without waiting for its replacement, and the schedule allows no extra time for
  a drain. One that begins shortly before a release can make it late, and one in a rush can turn
  readers away. It may also leave an episode's only copy on a much slower link.
- The controller never counts on a server that it has yet to hear from, but it takes about a minute to
  notice that one has gone down since. A drain in that minute can leave an episode below its minimum,
  or only on the server that's down.
- The controller doesn't look ahead, so it may copy to a server just before that one's drain.
- A draining server's copy counts in "Copies ready" and MINIMUM COPIES for as long as it's there.

## Crowded and slow servers
When episodes are together expected to fill over 80% of their servers, each becomes eligible for
copies on servers that are under 70% full, until its readers fit. Their copies fade only when
those that would be left are enough for them all. A server with a much slower link gets a spare last,
and nobody faster waits for it. [NOTES.md](NOTES.md) has the exact rules. Their limits are:
- Crowding can't help if every server with room is over 70% full, or is too slow to make the copy
  before the crowd has gone. It never moves the readers off a crowded server entirely.
- It takes readers to divide by their servers' limits, though they really go where there's room. So a
  heavy crowd may still lose a few in its first minutes, and one that would just have fitted may get
  copies that it didn't need. A cluster that's overrun as a whole may copy nearly everything.
- The schedule allows no extra time for these copies. They're found when an episode's copying starts,
  and nearly always fit in its allowance, but a nearly full cluster with no margin can be late.
- "Copies ready" judges each episode alone, so a crowd that got no copies isn't called short.
- If an episode's only copy is on a slow server, its first spare has to wait for that link.

## Other limits
- The slowest link sets the schedule, even if its server is drained or has no room. So later releases
  can take tonight's room.
- One dead server that held a copy can stop an estimate from ever falling.
- An episode's only copy is never moved to make room for a hit.
- Reclaiming doesn't choose which copies to keep so as to leave room for a drain.

## When a spare can pass back and forth
Each plan follows the last one, so the plan settles, and making a copy doesn't by itself move others.
But on full disks, an episode can still lose a spare and be given it again:
- When an episode becomes due for copying, an estimate is raised, or a silent server is back. All the
  servers are then chosen afresh, once.
- When an episode wins or loses a spare, and so leaves other room for those behind it. That happens as
  readers fade, an estimate falls, a crowd comes or goes, or a server drains or falls silent. Crowding
  itself doesn't take back a spare that it has lost.
- When a newly confirmed spare takes over from a much slower copy that its episode was keeping, or
  from a standing copy that's unfinished. That frees the other's room.

Even with room, a copy that has faded is made again if its estimate rises or a new crowd calls for it.

## The code
- **Each server:** `image_server`, with `storage`, `replica`, `fetcher` and `link`.
- **The controller:** `controller`, with `forecast`, `schedule`, `apportion`, `crowding` and
  `placement`.
- **The world around them:** `simulation`, with `network`, `readers`, `scenario`, `readiness` and
  `report`.

## What's proved, and what's only tested
The proofs start from the scenario once it's been read. Reading the file and writing the report are
only tested.

The controller works in *rounds*, and makes one plan in each. A new copy is *confirmed* once its server
has told the controller that it's whole. A server is *silent* once the controller hasn't heard from it
for a minute and a round trip. Several rules below share two gaps:
- It's only tested that a round comes every 10 seconds, and that the controller keeps track of when it
  last heard from each server.
- A server that answers and then goes down isn't silent at first, so its copies still count.
  Reclaiming in that minute can take the last copy that readers could reach.

| Proved | Only tested |
|-|-|
| **Release.** Nobody in a run is served before the scenario's release time, or by a server with a panel missing. | That a server only sends panels that it has, and stores the ones that it was sent. |
| **Last copy.** At every point in a run, some server's disk has every panel of each episode, however orders and receipts are lost, repeated or reordered. That server may be down. | |
| **Minimums.** No round takes an episode below its minimum of sites, or further below it. That counts the confirmed copies on servers that aren't silent. A confirmed copy is really whole on its disk, and no message takes it away. Standing copies are planned at separate sites, and no more of them than the minimum. No spare is planned while an episode below its minimum could be copied to a new site with room, unless one of its copies is waiting for repair. | Who gets scarce room first, and on which server. That a standing copy that's under way keeps its room. The wait for repair. The table MINIMUM COPIES. |
| **Servers that have never answered.** A confirmed copy is only reclaimed if the episode has its site, or its minimum of sites, on other servers that have answered in this run. A server counts as having answered exactly when it has replied to the controller's orders. | |
| **Giving way.** No panel for readers waits behind one that's a precaution, on any link or in any server's orders. | Which copies are precautions, that each panel is marked as its copy is, and that a backlog of them neither makes a release late nor holds up a surprise hit. |
| **Spares.** Each spare in a plan goes to the eligible episode with the most expected readers per copy, or the first listed in a tie, until none is eligible. The plan fits on the disks. | The planner's inputs: the forecast and its corrections, who is due for copying, and who is crowded and where that lets it go. That a crowd keeps the copies that it needs. That the plan settles. Which server gets a spare, of those with room. |
| **Orders.** Only planned copies are ordered, and only unplanned ones are reclaimed. Each planned copy is held, ordered, or waiting for another copy of its episode to finish, and that one isn't going to a much slower server. Or else its server has an unplanned copy of an episode that's *in doubt*, which is one that's also on a server that has neither answered nor fallen silent. Each round sends every unfinished order, except one to copy to a draining server. No server is told to keep more than fits, and a silent one's copies are left alone. | That the copies then get made, how many are made at once, and from which servers. |
| **Drains.** From a server's `drain_from`, it's in no plan, no copy is ordered on it, and it's sent no order to copy. Unless it's silent, each round cancels its copies that are under way, and reclaims each copy that no minimum needs, going by the servers that have answered. A server is called empty exactly when its disk ends with no panel, and otherwise the episodes left are counted rightly. | The minute that it's empty since. That its copies really get moved, and make no release late by their backlog. Which of two draining servers keeps a copy. |
| **Reclaiming.** A copy has faded if its episode is out, it's been unplanned for 10 minutes, and its server is neither silent nor draining. Checking an episode reclaims its faded copies, unless it's in doubt, and no others. Nothing is reclaimed to make room on a disk that already has it. | That each round checks every episode. That room is made from the least read copies, and from no more than it takes. |
| **Limits.** Each server has the scenario's limits. It stays within its disk. In each of its steps, it serves no more than its reader limit, and sends and stores no more than its transfer limit, apart from finishing a panel that was under way. An idle link saves nothing up. | That each running server takes one step a second. |
| **Schedule.** Each episode's copying is scheduled early enough for the slowest link to move one copy before the margin. Episodes get turns on the links that end by their deadlines, don't overlap, and are as late as they can be. A server's orders never list a copy for readers behind one that's needed later. Of the precautions, they list unreleased episodes first, by release time. | That the controller keeps to the schedule, that servers keep to that order, and that there's time for all of the copies. Copying starts ahead of its turn, to allow for lost messages, so it can overlap. A bad enough network makes copies late, and so does a spare that's won just before the release. |
| **Readers.** Each reader in a crowd is counted once, as served or as turned away. Those counted as served really were, and nobody is turned away while a running server that offers the episode has room. | That every crowd reaches the run's totals. |
| **Verdicts.** A release is called ready exactly when the run counts as many copies on offer as were planned and needed, at no fewer sites than its minimum, and nobody turned away in its first minute. They needn't be the very copies that were planned. | Those counts, including the copies needed. Which of the other verdicts it gets. |
| **Crashes.** A server counts as down for exactly the time of its crashes. A restart keeps its disk, clears its memory, and touches no other server. | That a run does restart it, and that it does nothing while it's down. |

Two modules hold rules for the claims, apart from the code that they judge: `plan_rules` says who is
eligible, what fits, how sites are counted and what a drain may take, and `copy_rules` says why no
episode is lost. `never_lost` proves that for a network that may repeat any message at any time.

It isn't proved that the program never panics. Indexes and overflow are checked as it runs, and so
is that each episode starts with a copy, and that those copies fit.

Tests also run generated clusters with random faults, and with numbers at the ends of their ranges.
In every second they check the releases, the surviving copies and sites, and the limits, including
transfers in both directions over every period.
