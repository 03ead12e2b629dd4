# Notes

## Rules that must always hold
1. No restored worker remembers receiving a message that its sender hasn't sent.
2. Nobody rolls back further than the dependencies require.
3. Messages from an abandoned stretch of work are ignored.
4. No save that a recovery could need, now or later, is discarded or pruned.
5. A message that was in flight is resent, and nobody counts a message twice.
6. Recovery finishes, even if the network loses packets or another worker crashes meanwhile.
7. Under `forced` and `lean`, no save is useless: a worker that crashes alone goes back to its newest
   save and no further, whatever came before. When several crash together, at least one of them does.
8. The network never changes where the workers end up, which saves are forced or skipped, or the totals.
9. `prunes to N` never removes one of that worker's newest N saves, or any save of another worker.
10. Pruning undoes nobody's work, resends no message, and changes no level, skip or total.
11. No part of a word is ever dropped as a comment.
12. Swapping one kind of space for another never changes what a script does.

All but rule 7 hold under every policy.

## Other rules
These are the ones that neither SPEC.md nor README.md gives.

### Scripts
- A script with a mistake is refused whole, before any of it runs.
- A script is UTF-8, and may begin with a byte-order mark. A comment may hold any bytes, and runs on
  past a CR with no LF.
- A name is one word with no comma or control character.
- A message's name is never used twice. A worker never uses a save's name twice, even if that save was
  skipped, undone, discarded or pruned.
- In `prunes to N`, N is from 1 to 4294967295. The line takes no `after`, and can't be part of a list.

### Messages and the network
- A worker may send to itself.
- Receiving a message that has no copy left in the network isn't a mistake. Nothing arrives.
- A recovery resends every message in flight, even between workers that kept their work. A tidy
  resends nothing.
- The workers' own messages are never lost. Packets take 1 to 5 ticks, and are sometimes repeated later.
- When crashes overlap, the network can change who traces the dependencies, and the steps that are
  shown under that line. It also decides how many copies are resent, and so how many
  `ignores another copy` lines a later `receives` prints.
- A prune sends no packets if its worker holds no more than N saves. It never changes which packets of
  later lines are lost or late.

### Saves and rollbacks
- Saves are never lost. The next machine can read them, and a crashed worker always restarts.
- Each line's recovery finishes before the next line runs.
- A worker that didn't crash keeps its unsaved work where it can.
- Abandoned work isn't redone. The script goes on from its next line.
- Every recovery also discards the saves that aren't needed. Under `free`, a recovery or a tidy can
  discard even a worker's newest save, and a crash then restarts it from an older one.
- Only saves are discarded. A sender keeps its log of the messages that still stand.
- A discarded or pruned save is listed as such just once, oldest first, after its line's rounds have
  ended. It's never again listed as kept, and gets no "can't use" reason. A rollback that goes past it
  still lists it as undone, even on the same line.
- A prune counts only the saves that its worker still holds.

### Levels and totals
- A worker's level is 0 at first. A `saves` line raises it by one and then saves, and going back to a
  save restores that save's level.
- A resent copy has the level that its message was first sent with. A copy that's ignored changes nothing.
- A forced save holds the new level but not the message, and is reported first under its `receives`
  line. Even a worker's send to itself can make one necessary.
- A skipped `saves` line leaves the level alone. Several forced saves in a row stand in for just one
  line, and the newest is named.
- A crash cancels its worker's skip. A tidy doesn't, and nor does a recovery in which the worker keeps
  all its work.
- `--totals` lists the workers in the order of the `workers` line.
