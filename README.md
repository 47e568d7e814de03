# Copies Ready Before Release

Readers of a webcomic rush in the moment that a popular episode opens, and one image server can't
serve them all. This program simulates a group of servers that copy each episode ahead of its release,
and remove the extra copies as interest fades. You describe your servers and releases in a file. It
tells you whether each release would be ready, how many readers would be turned away, and how much
would be copied. Nothing real is touched: the servers, the readers and a faulty network are all
simulated.

## Running it
Build the program, and give it a scenario file:

    stet build
    tmp/main scenarios/small.json

That file has three servers, a new episode that opens at 23:00, and last week's episode. The program
prints this report:

    READINESS AT RELEASE
    Episode                 Release  Copies ready  Served in first minute  Verdict
    Moon Bakery 2  2027-01-08 23:00        3 of 3        11,679 of 11,679    ready

    READERS
    Episode           Came   Served  Turned away: busy  No copy
    Moon Bakery 2  288,406  288,406                  0        0
    Moon Bakery 1       11       11                  0        0

    COPIES
    Episode        At start  Moved  Reclaimed  At end  Canceled
    Moon Bakery 2         1      2          2       1         0
    Moon Bakery 1         1      0          0       1         0

    SERVERS
    Server   Served  Peak readers/s  Peak disk MB  Sent MB
    seoul    69,205       80 of 100      40 of 50        0
    busan   131,559       79 of 100      20 of 50       35
    daegu    87,653       79 of 100      20 of 50       11

    Ready at release: 1 of 1
    Readers turned away: 0 of 288,417 (0.00%)
    Copies moved: 2 (46 MB sent)
    Copies reclaimed: 2
    Messages: 6,844 sent, 154 duplicated, 360 lost

The new episode was copied to the other two servers in time, every reader was served, and both extra
copies were removed later.

Add `--events` to list each decision as well. Add `--seed 7`, or any other number, to draw different
network faults and arrivals of readers. The same seed always gives the same run. Bad input exits with
2. For a busier night, with a surprise hit, a flop and a crash, run `scenarios/friday.json`.

The time that a run takes depends on how many of its episodes need extra copies. A day of 50 servers
and 2,000 little-read episodes takes under a minute. It takes nearly eight minutes if the episodes are
40 MB, have 300,000 readers each and open evenly through the day, on servers of 20,000 MB, 5,000 kB/s
and 500 readers a second.

## How it works
One *controller* tells the servers what to copy and what to remove. It knows them only by their
messages, which the network loses, repeats, delays and reorders. An episode is a number of images,
called *panels*, and a server offers it only once it's released and every panel is there.

Every 10 seconds, the controller makes a *plan* of which servers should hold each episode, and sends
out its orders. That's one *round*. A copy is *planned* if the latest plan has it, and *confirmed* once
its server has told the controller that it's whole. The plan gives an episode up to three kinds of copy:

1. Its *base copy* is one of those that are already confirmed.
2. Its *standing copies* bring it up to its *minimum*, which is the number of sites that the staff want
   it at. A *site* is a place with one or more servers. By default the minimum is 1.
3. Its *spares* are for its readers. The disk that's left is handed out one spare at a time, to the
   episode with the most expected readers per copy, among those that are *eligible*. An episode is
   eligible if it has a use for another copy, and there's room for one.

An episode gets no spare until it's *due*, which is when its copying has to start. The *schedule* works
those times out backward from the releases. The expected readers come from a forecast, which the
controller corrects as the servers' traffic reports arrive.

To *reclaim* a copy is to remove it. A copy has *faded*, and is reclaimed, once its episode is out and
it hasn't been planned for 10 minutes. An unplanned copy goes sooner if its room is needed, and then the
least read go first.

A server is *silent* once the controller hasn't heard from it for a minute and a message's round trip.
The controller plans around it, and leaves its copies alone. A server that the staff want emptied is
*draining*.

[NOTES.md](NOTES.md) has the exact rules that this page leaves out.

## Reading the report
"Copies ready" sets the copies that were really on offer at the release against those *needed*. The
planned copies are all needed. So are as many more as would bring the controller's estimate for the
first minute down to a quarter of their servers' reader limits. Those are counted from the highest
limit down, even on full, silent or draining servers. The number needed is at least the minimum.

The verdict is the first of these that applies:
- A release is *overrun* if someone was turned away in its first minute.
- It's *late* if fewer copies were ready than planned.
- It's *short* if fewer were ready than needed, or they were at fewer sites than the minimum.
- Otherwise it's *ready*, and only then does it count in "Ready at release".

If any episode's minimum is above 1, the report gains a table and a line:

    MINIMUM COPIES
    Episode  Minimum  Fewest sites  Sites at end  Seconds below
    kept           2             1             2            900
    single         1             1             1              0

    Below minimum at end: 0 of 2

They count, in every second, the sites where a running server really has every panel, whether or not
the episode is out or the server is cut off. "At end" is the last second. So the time that it takes to
make the first standing copies counts as below, and so does a crash, until the server is back or its
copy is replaced.

Each draining server gets a line:

    Drain of seoul: empty since 2027-01-08 20:05
    Drain of busan: 2 left

The first gives the minute in which its disk lost its last panel for good, or in which its drain began,
if that's later. The second counts the episodes with any panel on its disk in the last second.

## The scenario file
Start from [scenarios/small.json](scenarios/small.json). Times are local, as in `2027-01-08 23:00`.

| Field | Meaning | Default |
|-|-|-|
| `start`, `end` | The period to simulate. A release at `end` itself is outside it | |
| `rush_minutes` | The time after a release in which half of its readers come | 30 |
| `margin_minutes` | How long before a release its copies should be ready | 5 |
| `min_copies` | How many sites should have each episode, from 1 to the number of sites | 1 |
| `repair_minutes` | How long a silent server's copies are waited for, before they're replaced for a minimum | 10 |
| `servers[]`: `name`, `disk_mb`, `readers_per_second` | A server and its limits | |
| `servers[].transfer_kb_per_second` | Its limit for copying, in each direction | |
| `servers[].site` | The name of its site. Copies at one site count as one toward a minimum | a site of its own |
| `servers[].drain_from` | When to start clearing it, so that it can be unplugged | never |
| `episodes[]`: `title`, `release`, `panels`, `panel_kb` | An episode and its size | |
| `episodes[].past_readers` | The total readers of each earlier episode. The forecast is their mean | |
| `episodes[].actual_readers` | The total who'll really come. The controller isn't told | the forecast |
| `episodes[].stored_on` | The names of the servers that have it at the start | the emptiest disk |
| `episodes[].min_copies` | Its own minimum | the scenario's |
| `network.max_delay_seconds` | A message takes from 1 second to this long | 3 |
| `network.report_delay_seconds` | A traffic report takes this much longer | 60 |
| `network`: `loss_percent`, `duplicate_percent` | The chance of each, for every message | 5, 2 |
| `outages[]`: `server`, `kind`, `from`, `until` | A `crash` stops a server. One that's `cut_off` from the other nodes still serves readers | none |

## What it does, and where it falls short
### The schedule, estimates and room
- The slowest link sets the schedule, even if its server is drained or has no room. So later releases
  can take tonight's room.
- Copying starts ahead of an episode's turn on the links, to allow for lost messages, so it can overlap
  another's. A bad enough network makes copies late, and so does a spare that's won just before the
  release.
- One dead server that held a copy can stop an estimate from ever falling.
- An episode's only copy is never moved to make room for a hit.
- A server that answers and then goes down isn't silent at first, so its copies still count. Reclaiming
  in that minute can take the last copy that readers could reach.

### Standing copies
An episode gets its standing copies from the start of the run, even if it's unreleased or unread, and
never fades below its minimum.

**Standing copies cost room that hits would have used.** They get it first, even from a spare, so a
minimum of 2 doubles the disk that the catalog takes. On tight disks, a hit can be short or overrun
while an episode that nobody reads keeps its two copies. They also count in readers per copy, so an
episode with a high minimum is further back in the line for spares.

- No packing is tried, so an episode may stay below its minimum though another arrangement would fit.
- A release is late if its own standing copy is planned but unfinished, as when the only other site
  has a very slow link. The schedule allows no extra time for a minimum.
- Lost messages can make a healthy server silent. On a very lossy network, a `repair_minutes` near 0
  replaces copies that were never lost, over and over.

### Copies that give way
A *precaution* is a copy that no reader would miss. It may be a standing copy that's only for a minimum.
It may also be a spare: in a large catalog, even a barely read episode gets a second copy, in case many
of them share a server. On the links, precautions give way to the copies for readers, so they make no
other release late. A second copy doesn't give way before its release if the schedule has time for it,
or in its first three minutes, when it could be a surprise hit's.

- A precaution that's unfinished at its own episode's release still makes that one late.
- Once an episode is out, its copies all give way if it fills no more than 1% of its servers, even in
  a crowd. So if such episodes overrun a server, their relief waits for the releases' copies.
- If a run starts too late for its schedule, a surprise hit may open without its second copy.

### Draining a server
From its `drain_from`, a server is given no copy, and those under way there are canceled. Its episodes
get what they need on the other servers, and its copies are reclaimed as soon as they can be, even
before their release. Until then it serves readers, and sends panels, as usual. A time before `start`
drains it from the start, and one at or after `end` does nothing.

**A drain never takes an episode's last copy, or one that the controller knows its minimum needs.**
Such a copy stays until its replacement is confirmed, and that replacement gives way on the links like
any standing copy. So a server has copies left if it's silent, if the others have no room, or if
they're at too few sites.

- A spare is reclaimed without waiting for its replacement, and the schedule allows no extra time for
  a drain. One that begins shortly before a release can make it late, and one in a rush can turn
  readers away. It may also leave an episode's only copy on a much slower link.
- The controller never counts on a server that it has yet to hear from, but it takes about a minute to
  notice that one has gone down since. A drain in that minute can leave an episode below its minimum,
  or only on the server that's down.
- The controller doesn't look ahead, so it may copy to a server just before that one's drain.
- A draining server's copy counts in "Copies ready" and MINIMUM COPIES for as long as it's there.
- Reclaiming doesn't choose which copies to keep so as to leave room for a drain.

### Crowded and slow servers
Episodes are *crowded* when together they're expected to fill over 80% of their servers. Each then
becomes eligible for copies on servers that are under 70% full, until its readers fit. Their copies
fade only when those that would be left are enough for them all. A server whose link is much slower
than the others' gets a spare last, and nobody faster waits for it.

- Crowding can't help if every server with room is over 70% full, or is too slow to make the copy
  before the crowd has gone. It never moves the readers off a crowded server entirely.
- It takes readers to divide by their servers' limits, though they really go where there's room. So a
  heavy crowd may still lose a few in its first minutes, and one that would just have fitted may get
  copies that it didn't need. A cluster that's overrun as a whole may copy nearly everything.
- The schedule allows no extra time for these copies. They're found when an episode's copying starts,
  and nearly always fit in its allowance, but a nearly full cluster with no margin can be late.
- "Copies ready" judges each episode alone, so a crowd that got no copies isn't called short.
- If an episode's only copy is on a slow server, its first spare has to wait for that link.

### When a spare can pass back and forth
Each plan follows the last one, so the plan settles, and making a copy doesn't by itself move others.
But on full disks, an episode can still lose a spare and be given it again:
- When an episode becomes due for copying, an estimate is raised, or a silent server is back. All the
  servers are then chosen afresh, once.
- When an episode wins or loses a spare, and so leaves other room for those behind it. That happens as
  readers fade, an estimate falls, a crowd comes or goes, or a server drains or falls silent. Crowding
  itself doesn't take back a spare that it has lost.
- When a newly confirmed spare takes over from a much slower copy that its episode was keeping, or
  from a standing copy that's unfinished. That frees the other's room.

Even with room, a copy that has faded is made again if its estimate rises or a new crowd calls for it.

## What's proved, and what's only tested
A rule that's *proved* has been checked by the compiler for every scenario and every seed. One that's
*only tested* has been tried on examples, and on scenarios that are drawn at random. To check both, run
`stet prove --thorough` and then `stet test --thorough --scripts`.

In short, it's proved that nobody is served early or from part of a copy, that no episode is ever lost,
and that each spare goes to the eligible episode with the most expected readers per copy. It's only
tested that the copies really get made in time.

The proofs start from the scenario once it's been read, so reading the file and writing the report are
only tested. So are two things that several rules below rely on: that a round comes every 10 seconds,
and that the controller keeps track of when it last heard from each server.

It isn't proved that the program never panics. Indexes and overflow are checked as it runs, and so is
that each episode starts with a copy, and that those copies fit.

### Serving readers
It's proved that:
- Nobody is served before an episode's release time, or by a server with a panel missing.
- Each reader who asks is counted once, as served or as turned away, and those counted as served really
  were. Nobody is turned away while a running server that offers the episode has room.

It's only tested that a server sends only panels that it has and stores those that it was sent, and
that each second's counts reach the run's totals.

### Never losing an episode
It's proved that:
- At every point in a run, some server's disk has every panel of each episode, however the messages
  are lost, repeated or reordered. That server may be down.
- A confirmed copy is really whole on its disk, and no message takes it away.
- No round takes an episode below its minimum of sites, or further below it. That counts the confirmed
  copies on servers that aren't silent.
- A confirmed copy is only reclaimed if other servers that have answered in this run have the episode
  at the same site, or at its minimum of sites. A server counts as having answered exactly when it has
  replied to the controller's orders.

### The plan
It's proved that:
- The plan fits on the disks.
- Standing copies are planned at separate sites, and there are no more of them than the minimum needs.
- No spare is planned while an episode below its minimum could be copied to a new site with room,
  unless one of its copies is waiting for repair.
- Each spare goes to the eligible episode with the most expected readers per copy, or to the first
  listed in a tie, until none is eligible.

The planner's inputs are only tested. Those are the forecast and its corrections, who is due, who is
crowded and where that lets it go, and the wait for repair. So are who gets scarce room first, and which
server with room gets a copy. It's only tested that a standing copy that's under way keeps its room,
that a crowd keeps the copies that it needs, and that the plan settles.

### Orders and reclaiming
An episode is *in doubt* if it has a confirmed copy on a server that has neither answered nor fallen
silent. It's proved that:
- Only planned copies are ordered, and only unplanned ones are reclaimed.
- Each planned copy is held, ordered, or waiting for another copy of its episode that isn't going to a
  much slower server. The exception is a server that has an unplanned copy of an episode in doubt.
- Each round sends every unfinished order, except one to copy to a draining server.
- No server is told to keep more than fits, and a silent one's copies are left alone.
- Checking an episode for faded copies reclaims no others. It reclaims all of those on servers that are
  neither silent nor draining, unless the episode is in doubt.
- Nothing is reclaimed to make room on a disk that already has it.

It's only tested that the copies then get made, how many are made at once, and from which servers. It's
also only tested that each round checks every episode, and that room is made from the least read copies,
and from no more than it takes.

### The schedule and the links
It's proved that:
- Each episode's copying is scheduled early enough for the slowest link to move one copy before the
  margin.
- Episodes get turns on the links that end by their deadlines, don't overlap, and are as late as they
  can be.
- A server's orders never list a copy for readers behind one that's needed later. Of the precautions,
  they list unreleased episodes first, by release time.
- No panel for readers waits behind one that's a precaution, on any link or in any server's orders.

It's only tested that the controller keeps to the schedule, that servers keep to the order that they're
given, and that there's time for all of the copies. Which copies are precautions is only tested, and so
is that each panel is marked as its copy is. So is that a backlog of them neither makes a release late
nor holds up a surprise hit.

### Drains
It's proved that:
- From a server's `drain_from`, it's in no plan, no copy is ordered on it, and it's sent no order to
  copy.
- Unless it's silent, each round cancels its copies that are under way, and reclaims each copy that no
  minimum needs, going by the servers that have answered.
- A server is called empty exactly when its disk ends with no panel, and otherwise the episodes left
  are counted rightly.

It's only tested that its copies really get moved, and make no release late by their backlog. So are
the minute that it's empty since, and which of two draining servers keeps a copy.

### Servers' limits and crashes
It's proved that:
- Each server has the scenario's limits, and stays within its disk.
- In each of its steps, it serves no more than its reader limit. It sends and stores no more than its
  transfer limit, apart from finishing a panel that was under way, and an idle link saves nothing up.
- A server counts as down for exactly the time of its crashes. A restart keeps its disk, clears its
  memory, and touches no other server.

It's only tested that each running server takes one step a second, that one that's down does nothing,
and that a run does restart it.

### Verdicts
It's proved that a release is called ready exactly when the run counts as many copies on offer as were
planned and needed, at no fewer sites than its minimum, and nobody turned away in its first minute. They
needn't be the very copies that were planned.

Those counts are only tested, including the copies needed. So are which of the other verdicts a release
gets, and the table MINIMUM COPIES.

## The code
It's all in src/.
- Each server is an `image_server`, with its `storage`, `replica`, `fetcher` and `link`.
- The `controller` begins each `round` from its `forecast`, its `schedule` and its `contact` with each
  server. It then calls `drain`, `apportion`, `ordering`, `crowding` and `instructions`, in that order.
  - `apportion` makes the plan. It asks `fill` who wants a copy, and `giving_way` which are precautions.
  - `ordering` carries it out, with `reclaiming`. The `ledger` records each episode's `placement`.
- The `simulation` runs them on a `network`, with `readers`. `scenario` reads the file, and `report`
  writes the result, with `readiness`.
- The claims judge that code by `rules` and `copy_rules`, which are kept apart from it. `never_lost`
  proves that no episode is lost on a network that may repeat any message at any time.

A module's tests are beside it. The tests of whole runs are in src/whole_runs/, with a file for each
rule. Some of them draw clusters with random faults, and with numbers at the ends of their ranges. In
every second, those check the releases, the surviving copies and sites, and the limits, including
transfers in both directions over every period.
