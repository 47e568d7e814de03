# Reviews

## 2027-01-08, at 12dd5c7 (after drains)
Tried, through the built program:
- The 23 given cases, whose exit codes and given outputs match.
- About 24,000 drawn scenarios with drains, sites, minimums, outages, tight disks, uneven links and
  bad networks. None ordered a copy on a draining server, or left a drain or a minimum unfinished
  when it had ample room and sites.
- 10,000 more with numbers and dates at the ends of their ranges. None panicked.
- Bad times, odd names, a file cut short, a full output disk, and days of 50 servers.

### Bugs
**1. Copies that a crowd still needs are all reclaimed, and ordered again 10 seconds later.** Readers
are turned away meanwhile. Two servers have large disks and low reader limits, as archives would:

```python
import json
def server(name, disk, readers):
    return dict(name=name, disk_mb=disk, transfer_kb_per_second=2000, readers_per_second=readers)
print(json.dumps(dict(start="2027-01-08 20:00", end="2027-01-08 22:30", min_copies=2,
    servers=[server(n, 20000, 100) for n in "ab"] + [server(f"s{i}", 5000, 1000) for i in range(10)],
    episodes=[dict(title=f"e{i}", release="2027-01-08 21:00", panels=80, panel_kb=500,
                   past_readers=[120000]) for i in range(30)])))
```

- *Right:* nobody is turned away, and those copies are made once. The forecast is exact, no server
  fails, nothing else wants the room, and no `s` server gets over a quarter full. SPEC.md reclaims
  copies "as interest fades", and NOTES.md has a crowd keep them lest it be crowded again.
- *Seen:* all 30 releases are ready, with nobody turned away up to 21:28. At 21:28:40 all 30 copies
  on the `s` servers are reclaimed, leaving about 500 readers a second to `a` and `b`, which can take
  200. At 21:28:50 all 30 are ordered again. The same happens at 22:03:20 and 22:03:30.
  **68,869 readers are turned away**, and 60 copies are made for nothing. Seeds 2 to 5 lose from 56,459
  to 70,162, and a network with no loss or repeats, and a delay of 1 second, loses 40,216.
- It also happens with 8 episodes, with a minimum of 3, and after a drain. I saw no case with a
  minimum of 1. It may meet the letter of NOTES.md's "until its expected readers have halved", but no
  listed limit covers it.

**2. A day of 50 servers and 2,000 episodes can take seven minutes.**
- *Input:* 24 hours, and servers of 20,000 MB, 5,000 kB/s and 500 readers a second. Episode i opens at
  minute i * 1440 / 2000, rounded down, with 80 panels of 500 kB and `past_readers` of [300000].
- *Right:* README.md says "from 10 seconds to two minutes".
- *Seen:* 419 s, though nobody is turned away. A day with 200 of them opening at once on servers of
  100 readers a second took 203 s. These are heavy days, timed with other runs on the machine's other
  cores. An ordinary one took 29 s.

**3. A server's name is printed raw in its "Drain of" line (minor).**
- *Input:* one server, draining from the start, that has the only episode. Its name is
  `"a: empty since 2027-01-08 20:00\nDrain of b"`.
- *Right:* one line, as the ticket says, with control characters replaced as they are in the tables.
- *Seen:* two lines, `Drain of a: empty since 2027-01-08 20:00` and `Drain of b: 1 left`. An escape
  character in a name reaches the terminal too.

### For the owner to decide
These follow the written rules, but could hurt. Unless it says otherwise, a run is from 20:00 to 22:00,
servers have 2,000 MB, 5,000 kB/s and 200 readers a second, and an episode is 40 MB.

1. **Should a drain rely on a server that has never answered?** A server that's down only counts as
   silent after a minute and a round trip, even at the start. A hit of 100,000 at 21:00 is on `a` and
   `b`, `a` drains from 20:00, `b` has been crashed since the morning, and `c` is idle. The copy on `a`
   is reclaimed at 20:00:00, it's "empty since 20:00", and all 66,746 readers are turned away. With a
   minimum of 2 and a third copy, an episode is really below its minimum for 728 seconds.
2. **Should a drain leave the only copy on a very slow link?** An episode that's forecast at 1,000
   draws 900,000 at 20:30. It's on `a` and on `b`, which has 20 kB/s, and three servers are idle.
   Draining `a` at 20:02 raises those turned away from 43,919 to 124,741.
3. **Should a drain wait for a spare's replacement?** (Also in NOTES.md.) A hit of 480,000 at 21:00 is
   on `a`, with 1,000 readers a second, and `b`, with 100. `c` has 1,000, and 200 kB/s. Draining `a`
   at 21:01 turns away 29,811, to empty it about four minutes sooner.
4. **Should a release be "4 of 4" and ready on a copy that's already been ordered off?** (Also in
   NOTES.md.) That's the report for a hit of 300,000 on five servers, whose first drains from the very
   minute of the release. It has three copies for nearly all of its first minute.
5. **Should reclaiming leave room for a drain?** `a` drains from 20:02 with an old episode of 50 MB.
   `b` and `c` have 70 MB, and both hold two old episodes of 30 MB. The controller keeps one on each,
   so `a` stays at "1 left" for good. Keeping both on `b` would have cleared it.
6. **Should unread episodes' standing copies outrank a hit?** Four servers of 80 MB hold three unread
   episodes and a hit of 1,200,000 at 21:00. A minimum of 1 turns nobody away, and one of 2 turns away
   63,967.

## 2027-01-08, at 2701d9e (second review)
The code is as it was above, so those findings stand. This one looked away from drains. Tried, through
the built program:
- About 225,000 drawn scenarios, most of them tiny, in search of copies that go back and forth, late
  releases and readers turned away. They varied disks, links, panel sizes, rushes and networks.
- 4,000 of those, with outages and wrong forecasts, against the build at 9480b51. The output was the
  same (rule 13), the tables added up, and an earlier `end` changed no earlier copy.
- A catalog of 20,000, a month's run, 300 servers, 100,000 panels, 200 outages, and a backlog on one
  origin. None took over 20 seconds.
- Korean and emoji names, a byte order mark, EUC-KR, repeated keys, the file twice over, links, pipes,
  dates before 1970, and the extreme seeds.

### Bugs
**1. A hit opens on one copy, because second copies of barely read episodes go ahead of it.** It takes
a large catalog, a minimum of 1, and a release that comes before that backlog has cleared.

```python
import datetime as dt, json
def episode(title, minute, readers):
    at = dt.datetime(2027, 1, 8, 20) + dt.timedelta(minutes=minute)
    return dict(title=title, release=f"{at:%F %R}", panels=80, panel_kb=500, past_readers=[readers])
print(json.dumps(dict(start="2027-01-08 20:00", end="2027-01-08 21:30",
    servers=[dict(name=f"s{i}", disk_mb=50000, transfer_kb_per_second=2000, readers_per_second=200)
             for i in range(10)],
    episodes=[episode(f"old{i}", -300 - i, 200000) for i in range(2000)] + [episode("hit", 30, 1000000)])))
```

- *Right:* the hit is "10 of 10" and ready, and nobody is turned away (rule 6). The forecast is exact,
  no server fails, and there's ample room and half an hour. No old episode draws one reader a second.
  Adding `min_copies=2`, which asks for over twice as many copies, gives just that on seeds 1 to 5.
- *Seen:* the hit is **"1 of 10" and overrun, and 44,720 readers are turned away**. Its first spare is
  ordered at 20:13:40, and confirmed at 20:31:35. Over 300 copies of old episodes are confirmed
  meanwhile. Seeds 2 to 5 lose from 30,379 to 42,154.
- It's still "1 of 10" with a margin of 30 minutes, or with no loss or repeats and a delay of 1 second.
  With only the first 600 old episodes it's ready, but adding 2,000 that nobody reads overruns it again.
- NOTES.md does have released episodes fetched first. But README.md says that copies are made late by
  a bad network or a spare that's won at the last moment, and there's neither here.

**2. A spare is reclaimed as soon as it's made, and ordered again 10 seconds later, over and over.**
Nothing has been released yet, so no estimate or order of readers per copy has changed. It's rare: I
saw it repeat like this in one drawn scenario, which I cut down to this.

```python
import json
servers = [(120, 500), (120, 500), (80, 200), (80, 200), (120, 1000), (160, 50), (159, 50), (169, 200), (40, 200)]
episodes = [("22:10", 500, 3), ("22:00", 0, 5), ("22:00", 40, 6), ("23:00", 800, 4), ("23:00", 800, 2),
            ("22:10", 1000, 5), ("22:00", 0, 7), ("22:00", 0, 0), ("22:00", 90, 1), ("22:00", 400, 6),
            ("22:00", 0, 4), ("22:10", 0, 2)]
print(json.dumps(dict(start="2027-01-08 20:00", end="2027-01-08 22:30",
    servers=[dict(name=f"s{i}", disk_mb=mb, transfer_kb_per_second=200, readers_per_second=limit)
             for i, (mb, limit) in enumerate(servers)],
    episodes=[dict(title=f"e{i}", release=f"2027-01-08 {at}", panels=80, panel_kb=500,
                   past_readers=[k * 1000], stored_on=[f"s{on}"]) for i, (at, k, on) in enumerate(episodes)])))
```

- *Right:* the plan settles, and that copy is made once. README.md lists "that spares don't pass back
  and forth" as tested, and allows it only "when readers per copy change order".
- *Seen, with `--events`:* `e2` is confirmed on `s5` at 21:23:45, and reclaimed at 21:24:00 for `e8`.
  At 21:24:10 `e8` is canceled and `e2` is ordered again. That happens **six times in a row**, until
  21:49:30. Meanwhile `e0`'s copy on `s5` takes 31 minutes, where others take about five. Seeds 2 to 5,
  and a network with no loss or repeats, do the same from six to eight times.

### For the owner to decide
These follow the written rules, but could hurt. Runs start at 20:00, servers have 5,000 kB/s and 200
readers a second, and an episode is 40 MB, unless it says otherwise.

1. **Should a server that can take no copy set the schedule?** Four servers of 200 MB and 2,000 kB/s
   have a hit of 1,000,000 at 21:00, and six of 2,000,000 at 01:00. Up to 23:00, nobody is turned away.
   Add a fifth with 1 MB, 20 kB/s and 1 reader a second. The later six are then copied hours early, and
   take the hit's room, so 107,988 are turned away. It's the same if the fifth was drained before the run.
2. **Should an unread episode's only copy be moved to make room for a hit?** Four servers of 100 MB
   have a hit of 80 MB and 1,000,000 at 21:00, and three unread episodes of 30 MB. The program itself
   puts one episode on each server, so the hit gets no spare, and 163,214 are turned away by 22:00.
   With the three stored on one server, it's 430.
3. **Should one dead server stop an estimate from ever falling?** Eight servers have 80 MB. An episode
   at 21:00 is forecast at 3,000,000 and draws 1,000, and two hits of 1,200,000 open at 21:15. If the
   last server crashes for good at 20:55, the flop is never corrected, though seven servers report it
   every minute. By 23:00, 7,462 are turned away, against 1,707 with that crash and a right forecast.
