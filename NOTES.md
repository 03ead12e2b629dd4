# Notes

## Open questions about the spec
- **Must a worker that didn't crash go back to a save?** We take "nobody rolls back further than the
  dependencies require" to mean no. Its unsaved work counts as its latest checkpoint.
- **Does a restored worker redo its abandoned work?** We assume not. The script goes on from its next
  line, and whatever is sent from then on is a new message with a new name.
- **Can saves be lost?** We assume not. They are on storage that the next machine can read, and a
  crashed worker always restarts.

## Rules that must always hold
1. No restored worker remembers receiving a message that its sender hasn't sent.
2. Nobody rolls back further than the dependencies require.
3. Messages from an abandoned stretch of work are ignored.
4. No save that a recovery could need, now or later, is discarded.
5. A message that was in flight is resent, and nobody counts a message twice.
6. Recovery finishes, even if the network loses packets or another worker crashes meanwhile.
