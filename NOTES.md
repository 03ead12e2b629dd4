# Notes

## Open questions about the spec
- **Must a worker that didn't crash go back to a save?** We take "nobody rolls back further than the
  dependencies require" to mean no. Its unsaved work counts as its latest checkpoint.
- **Does a restored worker redo its abandoned work?** We assume not. The script goes on from its next
  line, and whatever is sent from then on is a new message with a new name.
- **Can saves be lost?** We assume not. They are on storage that the next machine can read, and a
  crashed worker always restarts.
- **Should overlapping crashes show each round's discards where they happen?** Today a line's discards
  are listed once, at its end. If one round discards a save and a later one goes back past it, the
  save is listed both as undone and as discarded, and has no "can't use" reason of its own.
- **Should a recovery resend a message whose last copy is still good?** Today it resends every message
  in flight, even between workers that kept their work. So the output grows with the crashes times
  the overdue messages: 4,000 of each can print 100 MB.
- **Should a CR with no LF end a line, or be refused?** Today it counts as a space, and a comment runs
  on past it. A script with only CRs is one long line, which is usually refused, but may run as a
  bare list of workers.

## Rules that must always hold
1. No restored worker remembers receiving a message that its sender hasn't sent.
2. Nobody rolls back further than the dependencies require.
3. Messages from an abandoned stretch of work are ignored.
4. No save that a recovery could need, now or later, is discarded.
5. A message that was in flight is resent, and nobody counts a message twice.
6. Recovery finishes, even if the network loses packets or another worker crashes meanwhile.

## Other rules
- A script with a mistake is refused whole, before any of it runs.
- A name is one word with no comma, `#` or control character. A message's name is never used twice,
  and a worker never uses a save's name twice, even after a rollback. A worker may send to itself.
- Each line's recovery finishes before the next line runs.
- Every recovery also discards the saves that aren't needed. That can include a worker's newest
  save, if no compatible set could ever use it, and a crash then restarts it from an older one.
- A tidy resends nothing.
- The script decides when the workers' own messages arrive, and they're never lost. `--loss` is only
  for recovery's packets, which take 1 to 5 ticks, and are sometimes repeated later.
- Receiving a message that has no copy left in the network isn't a mistake. Nothing arrives.
- The network never changes where the workers end up. If crashes overlap, it can change who traces
  the dependencies and the steps that are shown on the way.
- Only saves are discarded. A sender keeps its log of the messages that still stand.
