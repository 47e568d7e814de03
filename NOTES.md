# Notes

## Open questions about the spec
- **Is a release late if all that it lacks is its own second copy, which no reader would miss?** Taken
  as yes, since that copy is planned, and the verdicts haven't changed. It takes a run that starts too
  late for the schedule, as when hundreds of barely read episodes open in its first half hour.

## Rules that must always hold
1. Nobody reads an episode before its release time.
2. Nobody is given an episode with a panel missing.
3. Reclaiming space never loses an episode, whatever the network does to the messages.
4. Each spare copy goes to the eligible episode with the most expected readers per copy.
5. No server goes over its disk, transfer or reader limit.
6. Copying is scheduled to be finished by the release.
7. Every reader is counted once, as served or as turned away.
8. A release is called ready only if it has all the copies that it needs, and turns nobody away in
   its first minute.
9. Reclaiming never takes an episode below its minimum of sites, or further below it, whatever the
   network does to the messages. Only confirmed copies on servers that aren't silent count here.
10. A release is never called ready at fewer sites than its minimum.
11. No copy is ordered on a server from its `drain_from` on.
12. A server is called empty only if its disk really is.
13. Reclaiming never counts on a copy whose server has never been heard from. That goes for rules 3
    and 9, whatever the reason for reclaiming.

## Other rules that a user would notice
- Interest fades on one curve, which the controller knows: by an age of t, t / (t + rush) of an
  episode's readers have come. Only the size of each audience is estimated.
- An episode is eligible for a spare if it's released or due for copying, it wants another copy or
  is crowded, and it fits on another server. So a disk may stay partly empty.
- An episode wants another copy while it's expected to fill over a quarter of its servers' reader
  limits. It also wants a second copy if it would fill over 75% / (episodes in the catalog) of one.
- An episode is crowded if its expected readers don't fit in what the other episodes leave of 80% of
  its planned servers' reader limits. It's then eligible for one more copy, on a server under 70%.
  - It's judged at its release, or now if it's out. Episodes that open within 10 minutes of that
    count in full, except in the second half of its time for copying, lest they make it late.
  - An episode that fills no more than 20% / (episodes in the catalog) of its servers is left out.
  - Each episode's readers are shared among its confirmed or planned copies, by their servers' limits.
    If it isn't due for copying yet, what's over a quarter of those is shared among all servers.
  - The server's link has to be able to finish the copy within `rush_minutes` of the crowding.
  - A crowded episode, and any that shares a server with it, stays eligible for the copies that it
    has until its expected readers have halved. Meanwhile, crowding doesn't send it back to a server
    that it has lost.
  - The same goes for an episode that would be crowded once all the unplanned copies had faded, but
    that alone earns it no new copy.
- A crowd that can't get its copies isn't called short, since the copies needed are worked out for
  each episode alone. Ten modest episodes on two full servers are "2 of 2".
- From the start of the run, each episode gets standing copies at as many sites as its minimum, even
  if it's unreleased or unread. They aren't spares, and get their room first, even from a spare.
  - Copies that it already has count: the confirmed ones first, and then those under way.
  - When room is scarce, the episode at the fewest sites goes first, then the one with the most
    expected readers (in its opening minute, if unreleased), and then the first listed. Its sites
    include those that are planned, and those that are waiting for repair.
  - One never displaces another, and no packing is tried. But an episode with more copies than its
    minimum prefers to keep those at sites that no episode lacks for its own.
  - A new one goes to a server that isn't much slower, then to one where it displaces nothing, and
    then to the emptiest disk.
  - For `repair_minutes` after a server counts as silent, its copies aren't replaced for a minimum's
    sake. When it returns, the surplus is reclaimed like any unplanned copy.
  - That wait also covers a copy that was ordered, but never confirmed. So a server that's down from
    the start can delay a standing copy by `repair_minutes`.
  - A standing copy that's planned but unfinished makes its release late, as any planned copy does,
    unless an unplanned copy that's on offer makes up the number. The release is short if the copy has
    no room, or is on a silent server.
- A copy that no reader would miss is a *precaution*, and mustn't make another release late. On every
  link, it gives way to the copies for readers. It may be a spare or a standing copy.
  - A copy is for readers if, without it, its episode would want another copy or be crowded.
  - That's narrower once the episode is out, or if it opens no later than one whose copying should
    have started before the run. Nothing then counts if the episode fills no more than 1% of its
    servers. And the rule for a second copy only counts in its first three minutes, in case it's a
    surprise hit that has yet to be reported.
  - A copy that's under way, but no longer planned, is a precaution too.
  - Among precautions, unreleased episodes go first, by release time.
  - A panel that's overtaken partway through a link starts again.
  - Until it's confirmed, a precaution isn't counted on to relieve a crowd.
- From its `drain_from`, a server's copies aren't in the plan. Until then it's like any other, so it
  may be given a copy just before.
  - Each round begins by canceling its copies that are under way, and reclaiming each confirmed one
    that rules 9 and 13 let go. Its own copies, and those of other draining servers, count for those.
  - Rules 3 and 9 outrank it. With no room or no other site for a copy, the server never empties.
  - It doesn't wait for a spare's replacement. So a drain that begins just before a release can make
    it late, and one in a rush can turn readers away.
  - Its copy counts in "Copies ready" while it's on offer. So it can stand in for its own unfinished
    replacement, and that release isn't called late.
  - Of several draining servers, the one with the slowest link gives up its copy first, and then the
    first listed.
  - While it's silent, nothing on it is reclaimed or canceled, but it's no longer sent its orders to
    make copies. Its repair isn't waited for.
  - An episode that's only on draining servers is at no site, so it gets a standing copy even with a
    minimum of 1. That copy gets its room, gives way and waits for a repair as any standing copy does.
  - Whether an episode with no planned copy wants one, or is crowded, is judged by the draining copies
    that still serve it. It's first in line for a spare.
  - A disk is empty if it has no panel, even if room is set aside for a copy that never began.
- Being read doesn't by itself earn an episode a second copy.
- Readers per copy are counted before the spare is added, and include standing copies. A tie goes to
  the episode listed first.
- The plan isn't fixed ahead of a release, so an episode can win a spare too late to make it.
- A plan follows the last one: an episode keeps the same copy, and its spares stay on the same servers
  while it wins them. The servers are chosen afresh only in a round when some episode's expected
  readers rise, as when it becomes due or its estimate is raised, or when a silent server is back.
- The slowest link sets when each episode's copying starts, even if its server gets no copy.
- An episode is on offer from the very second of its release.
- Every episode's last confirmed copy is kept, old or not.
- An episode that's due for copying competes with the readers expected in its opening minute.
- A copy that's no longer planned is reclaimed after 10 minutes, and not before the release, unless
  its room is needed sooner or its server is draining. For room, the least read go first. An
  episode's only copy isn't moved to make room.
- A new copy waits while its episode has as many under way as it has confirmed, leaving out those on
  silent or much slower servers, and those that give way to it.
- A server is much slower than another if its link has under a quarter of the speed, and needs over
  10 seconds for the episode. It's given a new spare only if no such other server can take it, and
  isn't fetched from if one has the episode. Until `rush_minutes` after the release, it's the faster
  one's copy that's kept.
- Of the copies for readers, a server fetches released episodes first, and then the others by release
  time. Within those, the most read goes first.
- A panel that takes several seconds to transfer counts against the limit in each of them, and
  arrives in the last.
- The controller plans every 10 seconds, and servers send each minute's traffic report three times.
- A server that's silent for a minute and a round trip is planned around, and its copies are left
  alone.
- A server is heard from when it answers the controller's orders, and not by a traffic report. Until it
  first answers or counts as silent, it's planned like any other. So no copy is reclaimed in a run's
  first round, and one that needs the room waits.
- An estimate can rise on any report, but falls only when every server that may have had a copy has
  reported the same minute. A report that's three minutes behind the newest is ignored, and so are
  changes of up to 10%, or up to 10 readers a minute.
- An episode with no past readers is forecast at the mean of the others, or at 0 if none has any.
- Readers go to whichever running servers offer the episode. One who's turned away doesn't retry.
- A crash loses a server's memory but not its disk. The controller doesn't crash, and clocks agree.
- A copy counts as moved once the controller has confirmed it, and as reclaimed once its removal is
  ordered. One that's withdrawn before it's confirmed counts as canceled.
- A scenario is refused if an episode's first copy doesn't fit. Those without `stored_on` are
  placed largest first, and no other packing is tried.
- Wherever the report shows a name or a title, each control character becomes U+FFFD.
- An MB is 1,000 kB. Numbers go up to a billion, and an episode has at most 100,000 panels.
