# Reviews

## 2027-01-08, at 12dd5c7 (after drains)
Tried, through the built program:
- The 23 given cases, whose exit codes and given outputs match.
- About 24,000 drawn scenarios with drains, sites, minimums, outages, tight disks, uneven links and
  bad networks. None ordered a copy on a draining server, or left a drain or a minimum unfinished
  when it had ample room and sites.
- 10,000 more with numbers and dates at the ends of their ranges. None panicked.
- Bad times, odd names, a file cut short, a full output disk, and days of 50 servers.

### Bugs
**1. Copies that a crowd still needs are all reclaimed, and ordered again 10 seconds later.** Readers
are turned away meanwhile. Two servers have large disks and low reader limits, as archives would:

```python
import json
def server(name, disk, readers):
    return dict(name=name, disk_mb=disk, transfer_kb_per_second=2000, readers_per_second=readers)
print(json.dumps(dict(start="2027-01-08 20:00", end="2027-01-08 22:30", min_copies=2,
    servers=[server(n, 20000, 100) for n in "ab"] + [server(f"s{i}", 5000, 1000) for i in range(10)],
    episodes=[dict(title=f"e{i}", release="2027-01-08 21:00", panels=80, panel_kb=500,
                   past_readers=[120000]) for i in range(30)])))
```

- *Right:* nobody is turned away, and those copies are made once. The forecast is exact, no server
  fails, nothing else wants the room, and no `s` server gets over a quarter full. SPEC.md reclaims
  copies "as interest fades", and NOTES.md has a crowd keep them lest it be crowded again.
- *Seen:* all 30 releases are ready, with nobody turned away up to 21:28. At 21:28:40 all 30 copies
  on the `s` servers are reclaimed, leaving about 500 readers a second to `a` and `b`, which can take
  200. At 21:28:50 all 30 are ordered again. The same happens at 22:03:20 and 22:03:30.
  **68,869 readers are turned away**, and 60 copies are made for nothing. Seeds 2 to 5 lose from 56,459
  to 70,162, and a network with no loss or repeats, and a delay of 1 second, loses 40,216.
- It also happens with 8 episodes, with a minimum of 3, and after a drain. I saw no case with a
  minimum of 1. It may meet the letter of NOTES.md's "until its expected readers have halved", but no
  listed limit covers it.

**2. A day of 50 servers and 2,000 episodes can take seven minutes.**
- *Input:* 24 hours, and servers of 20,000 MB, 5,000 kB/s and 500 readers a second. Episode i opens at
  minute i * 1440 / 2000, rounded down, with 80 panels of 500 kB and `past_readers` of [300000].
- *Right:* README.md says "from 10 seconds to two minutes".
- *Seen:* 419 s, though nobody is turned away. A day with 200 of them opening at once on servers of
  100 readers a second took 203 s. These are heavy days, timed with other runs on the machine's other
  cores. An ordinary one took 29 s.

**3. A server's name is printed raw in its "Drain of" line (minor).**
- *Input:* one server, draining from the start, that has the only episode. Its name is
  `"a: empty since 2027-01-08 20:00\nDrain of b"`.
- *Right:* one line, as the ticket says, with control characters replaced as they are in the tables.
- *Seen:* two lines, `Drain of a: empty since 2027-01-08 20:00` and `Drain of b: 1 left`. An escape
  character in a name reaches the terminal too.

### For the owner to decide
These follow the written rules, but could hurt. Unless it says otherwise, a run is from 20:00 to 22:00,
servers have 2,000 MB, 5,000 kB/s and 200 readers a second, and an episode is 40 MB.

1. **Should a drain rely on a server that has never answered?** A server that's down only counts as
   silent after a minute and a round trip, even at the start. A hit of 100,000 at 21:00 is on `a` and
   `b`, `a` drains from 20:00, `b` has been crashed since the morning, and `c` is idle. The copy on `a`
   is reclaimed at 20:00:00, it's "empty since 20:00", and all 66,746 readers are turned away. With a
   minimum of 2 and a third copy, an episode is really below its minimum for 728 seconds.
2. **Should a drain leave the only copy on a very slow link?** An episode that's forecast at 1,000
   draws 900,000 at 20:30. It's on `a` and on `b`, which has 20 kB/s, and three servers are idle.
   Draining `a` at 20:02 raises those turned away from 43,919 to 124,741.
3. **Should a drain wait for a spare's replacement?** (Also in NOTES.md.) A hit of 480,000 at 21:00 is
   on `a`, with 1,000 readers a second, and `b`, with 100. `c` has 1,000, and 200 kB/s. Draining `a`
   at 21:01 turns away 29,811, to empty it about four minutes sooner.
4. **Should a release be "4 of 4" and ready on a copy that's already been ordered off?** (Also in
   NOTES.md.) That's the report for a hit of 300,000 on five servers, whose first drains from the very
   minute of the release. It has three copies for nearly all of its first minute.
5. **Should reclaiming leave room for a drain?** `a` drains from 20:02 with an old episode of 50 MB.
   `b` and `c` have 70 MB, and both hold two old episodes of 30 MB. The controller keeps one on each,
   so `a` stays at "1 left" for good. Keeping both on `b` would have cleared it.
6. **Should unread episodes' standing copies outrank a hit?** Four servers of 80 MB hold three unread
   episodes and a hit of 1,200,000 at 21:00. A minimum of 1 turns nobody away, and one of 2 turns away
   63,967.
