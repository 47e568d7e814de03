# Notes
[README.md](README.md) explains the terms that these rules use.

## Rules that must always hold
1. Nobody is given an episode before its release time, or with a panel missing.
2. Reclaiming never loses an episode, and never takes one below its minimum of sites, or further below
   it. That holds whatever the reason for reclaiming, and whatever the network does to the messages.
   It counts only on confirmed copies, on servers that have been heard from and aren't silent.
3. Each spare copy goes to the eligible episode with the most expected readers per copy.
4. No server goes over its disk, transfer or reader limit.
5. Copying is scheduled to be finished by the release.
6. Every reader is counted once, as served or as turned away.
7. A release is called ready only if it has all the copies that it needs, at no fewer sites than its
   minimum, and turns nobody away in its first minute.
8. No copy is ordered on a server from its `drain_from` on.
9. A server is called empty only if its disk really is.

## Other rules that a user would notice
### Readers and estimates
- Interest fades on one curve, which the controller knows: by an age of t, t / (t + rush) of an
  episode's readers have come. Only the size of each audience is estimated.
- An episode is on offer from the very second of its release. Readers go to whichever running servers
  offer it, and one who's turned away doesn't retry.
- An episode with no past readers is forecast at the mean of the others, or at 0 if none has any.
- Servers send each minute's traffic report three times. An estimate can rise on any report, but falls
  only when every server that may have had a copy has reported the same minute. A report that's three
  minutes behind the newest is ignored, and so are changes of up to 10%, or up to 10 readers a minute.

### Spares
- An episode is eligible for a spare if it's released or due, it wants another copy or is crowded, and
  it fits on another server. So a disk may stay partly empty.
- An episode wants another copy while it's expected to fill over a quarter of its servers' reader
  limits. It also wants a second copy if it would fill over 75% / (episodes in the catalog) of one.
- Until it's released, an episode competes with the readers expected in its opening minute. Readers
  per copy are counted before the spare is added.
- Unless the servers are being chosen afresh, an episode has the same base copy as before, and its
  spares stay on the same servers while it wins them.

### Crowds
- An episode is crowded if its expected readers don't fit in what the other episodes leave of 80% of
  its planned servers' reader limits. That makes it eligible for one more copy at a time.
- It's judged at its release, or now if it's out. Episodes that open within 10 minutes of that count
  in full, except in the second half of its time for copying, lest they make it late.
- An episode that fills no more than 20% / (episodes in the catalog) of its servers is left out.
- Each episode's readers are shared among its confirmed or planned copies, by their servers' limits.
  If it isn't due yet, what's over a quarter of those is shared among all servers. Until it's
  confirmed, a precaution isn't counted on.
- The new server's link has to be able to finish the copy within `rush_minutes` of the crowding.
- A crowded episode, and any that shares a server with it, stays eligible for the copies that it has
  until its expected readers have halved. So does one that would be crowded once all the unplanned
  copies had faded, though that alone earns it no new copy.

### Standing copies
- Copies that an episode already has count: the confirmed ones first, and then those under way. One
  with more than its minimum prefers those at sites that no episode lacks for its own.
- When room is scarce, the episode at the fewest sites goes first, then the one with the most expected
  readers (in its opening minute, if unreleased), and then the first listed. Its sites include those
  that are planned, and those that are waiting for repair. One standing copy never displaces another.
- A new one goes to a server that isn't much slower, then to one where it displaces nothing, and then
  to the emptiest disk.
- The wait for repair begins when a server counts as silent. It also covers a copy that was ordered,
  but never confirmed, so a server that's down from the start can delay a standing copy by
  `repair_minutes`. If the server returns later, the surplus is reclaimed like any unplanned copy.

### Making copies
- A copy is for readers if, without it, its episode would want another copy or be crowded. Any other
  is a precaution, and so is one that's under way but no longer planned.
- That's narrower once the episode is out, or if it opens no later than one whose copying should have
  started before the run. Nothing then counts if the episode fills no more than 1% of its servers, and
  the rule for a second copy only counts in its first three minutes.
- Of the copies for readers, a server fetches released episodes first, and then the others by release
  time. Within those, the most read goes first.
- A new copy waits while its episode has as many under way as it has confirmed, leaving out those on
  silent or much slower servers, and those that give way to it.
- A server is much slower than another if its link has under a quarter of the speed, and needs over
  10 seconds for the episode. It isn't fetched from if such another has the episode. Until
  `rush_minutes` after the release, the faster one's copy is the base copy.
- A panel that takes several seconds to transfer counts against the limit in each of them, and arrives
  in the last. One that's overtaken partway through a link starts again.

### Reclaiming and drains
- A server is heard from when it answers the controller's orders, and not by a traffic report. Until
  it first answers or counts as silent, it's planned like any other. So no copy is reclaimed in a run's
  first round, and one that needs the room waits.
- Each round begins by clearing the draining servers, as far as rule 2 allows. Their own copies count
  for that rule. The one with the slowest link gives up its copy first, and then the first listed.
- A draining server's repair isn't waited for.
- An episode that's only on draining servers is at no site, so it gets a standing copy even with a
  minimum of 1. Until it has a planned copy, it's first in line for a spare, and whether it wants one
  or is crowded is judged by the draining copies that still serve it.
- A crash loses a server's memory but not its disk. The controller doesn't crash, and clocks agree.

### The scenario and the report
- A scenario is refused if an episode's first copy doesn't fit. Those without `stored_on` are placed
  largest first, and no other packing is tried.
- An MB is 1,000 kB. Numbers go up to a billion, and an episode has at most 100,000 panels.
- An unplanned or draining copy that's on offer can stand in for an unfinished planned one. Otherwise
  that one makes its release late, even if no reader would miss it. A standing copy that has no room,
  or is on a silent server, makes it short instead.
- A copy counts as moved once the controller has confirmed it, and as reclaimed once its removal is
  ordered. One that's withdrawn before it's confirmed counts as canceled.
- A disk is empty if it has no panel, even if room is set aside for a copy that never began.
- Wherever the report shows a name or a title, each control character becomes U+FFFD.
