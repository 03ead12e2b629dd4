# Notes

## Open questions about the spec
None.

## Rules that must always hold
1. No restored worker remembers receiving a message that its sender hasn't sent.
2. Nobody rolls back further than the dependencies require.
3. Messages from an abandoned stretch of work are ignored.
4. No save that a recovery could need, now or later, is discarded or pruned. A prune keeps such a save
   and says why, so a worker may hold more than N saves after `prunes to N`.
5. A message that was in flight is resent, and nobody counts a message twice.
6. Recovery finishes, even if the network loses packets or another worker crashes meanwhile.
7. Under `forced` and `lean`, no save is useless: a worker that crashes alone goes back to its newest
   save and no further, whatever came before. When several crash together, at least one of them does.
8. The network never changes which saves are forced or skipped, or the totals.
9. `prunes to N` never removes one of that worker's newest N saves, or any save of another worker.
10. Pruning undoes nobody's work, and resends no message.
11. No part of a word is ever dropped as a comment.
12. Swapping one kind of space for another never changes what a script does.

All but rule 7 hold under every policy.

## Other rules
- A script with a mistake is refused whole, before any of it runs.
- A name is one word with no comma, `#` or control character. A message's name is never used twice,
  and a worker never uses a save's name twice, even after a rollback or a skip. A worker may send
  to itself.
- A CR with no LF counts as a space, and a comment runs on past it.
- A worker that didn't crash keeps its unsaved work where it can. That's its latest checkpoint.
- Abandoned work isn't redone. The script goes on from its next line, and whatever is sent from then
  on is a new message with a new name.
- Saves are never lost. The next machine can read them, and a crashed worker always restarts.
- Each line's recovery finishes before the next line runs.
- Every recovery also discards the saves that aren't needed. Under `free`, that can include a
  worker's newest save, if no compatible set could ever use it, and a crash then restarts it from an
  older one.
- A line's discards are listed once, at its end. If one round discards a save and a later one goes
  back past it, it's listed both as undone and as discarded, and has no "can't use" reason of its own.
- A recovery resends every message in flight, even between workers that kept their work. A tidy
  resends nothing.
- The script decides when the workers' own messages arrive, and they're never lost. `--loss` is only
  for recovery's packets, which take 1 to 5 ticks, and are sometimes repeated later.
- Receiving a message that has no copy left in the network isn't a mistake. Nothing arrives.
- The network never changes where the workers end up. If crashes overlap, it can change who traces
  the dependencies and the steps that are shown on the way.
- Only saves are discarded. A sender keeps its log of the messages that still stand.

## Policies and totals
- `--policy` is `free` (the default), `forced` or `lean`. Under `free`, no save is forced or skipped.
- Under `forced` and `lean`, a worker has a level, at first 0. A `saves` line raises it by one, and
  then saves. A worker that goes back to a save has that save's level again.
- A message carries its sender's level at the time of sending, and so does each resent copy.
- A worker that accepts a message of a higher level takes that level. If it has sent anything since
  its newest save, even to itself, it first makes a forced save, which holds the new level but not the
  message. A copy that's ignored changes nothing. None of this takes any extra packets.
- A forced save is called `forced#N`, after its `receives` line, and is reported first under that
  line. From then on it's like any other save.
- Under `lean`, a forced save stands in for the worker's next `saves` line, which saves nothing and
  leaves the level alone. Several in a row stand in for just one line, and the newest is named.
- Crashing, or going back to any save, cancels a skip that's due. A tidy doesn't, and nor does a
  recovery in which the worker keeps all its work.
- `--totals` ends the output with the sums, and then each worker in the order of the `workers` line.
  `saved` counts the `saves` lines that were carried out. Saves and skips still count if they're later
  undone or discarded. `undone` counts the sends and receives in the worker's `undoes:` lists.

## Pruning
- `ann prunes to N` removes each of ann's saves that's older than its newest N and that no recovery
  can need, and lists them oldest first. If none goes, it says that ann has nothing to prune. It then
  lists each older save that has to stay, in a tidy's words.
- It counts the saves that ann holds at that moment, including `start` and forced saves. It acts once,
  so a save that had to stay is left until a later prune, tidy or recovery.
- A pruned save is never listed later as discarded or kept, and its name still counts as used. Like a
  discarded one, it's listed as undone if a rollback goes past it, and has no "can't use" reason.
- Pruning changes no level and no total, and doesn't cancel a skip that's due.
- N is from 1 to 4294967295. The line takes no `after`, and can't be part of a list.
- To learn which saves are needed, ann leads a round, which `--packets` shows and `--loss` applies to.
  If ann holds no more than N saves, it sends nothing. The round doesn't change which packets of
  later lines are lost or late.
