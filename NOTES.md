# Notes

## Open questions about the spec
- **Which episodes are "eligible" for a spare copy?** Taken as those that are released or due for
  copying, that have more readers than their copies comfortably serve, and that fit on another
  server. So a disk may stay partly empty.
- **When is an episode "old"?** It doesn't matter here: the last confirmed copy of every episode is
  kept, even before its release, since there's no other archive to fetch it from.
- **Does "after its release time" include that very second?** Taken as yes, since readers rush in
  "the moment" it opens.
- **Is "readers per copy" counted before or after the spare is added?** Taken as before, so the
  episode whose copies are under most strain comes first.

## Rules that must always hold
1. Nobody reads an episode before its release time.
2. Nobody is given an episode with a panel missing.
3. Reclaiming space never loses an episode, whatever the network does to the messages.
4. Each spare copy goes to the eligible episode with the most expected readers per copy.
5. No server goes over its disk, transfer or reader limit.
6. Copying is scheduled to be finished by the release.
7. Every reader is counted once, as served or as turned away.
