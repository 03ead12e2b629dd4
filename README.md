# How Far to Roll Back

Workers in a long calculation pass messages, and save their state at different times. If one crashes
and restarts from a save, others may remember messages that it has now never sent, so they have to go
back too. This command simulates that from a script. It says how far each worker rolls back and why,
which messages are resent, and which saves can be discarded.

## A first example

Build the command, and give it a script:

```sh
stet build
tmp/main <<'END'
workers ann bob
ann saves a1
bob saves b1
ann sends m1 to bob
bob receives m1
bob saves b2
ann crashes
END
```

It prints each step with its line's number, and explains what happened:

```
2: ann saves a1
3: bob saves b1
4: ann sends m1 to bob
5: bob receives m1
6: bob saves b2
7: ann crashes
    ann restarts on another machine, from a1.
    ann traces the dependencies:
      bob can't use b2: it remembers m1, which ann sent after a1.
    ann goes back to a1, and undoes: sent m1.
    bob goes back to b1, and undoes: received m1, saved b2.
    ann discards start, which no recovery can need.
    bob discards start, which no recovery can need.
At the end, ann tidies
    ann keeps a1, in case ann crashes.
    bob keeps b1, in case bob crashes.
```

Only ann crashed, but bob loses its newest save, because that remembers a message that ann took back.

## Writing a script

| Line | Meaning |
|-|-|
| `workers ann bob cy` | This comes first. Each worker begins with a save called `start`. |
| `ann sends m1 to bob` | The message waits in the network. |
| `bob receives m1` | It arrives, along with any copies that were resent. Any order will do. |
| `ann saves a1` | ann saves its state. |
| `ann crashes` | ann loses its unsaved work, restarts and leads a recovery. |
| `ann tidies` | All the workers discard the saves that aren't needed, and say why they keep the rest. |
| `ann prunes to 2` | ann keeps its newest 2 saves and discards its older ones, except any that a recovery could need. |
| `ann crashes, bob crashes after 6` | bob crashes 6 ticks of simulated time into the recovery. Any crashes and tidies can be combined so. |

The command adds a tidy at the end of every script.

`#` begins a comment at the start of a line, or after a space. A name can't contain one, so `try#1` and
`a1# why` are mistakes. Lines end in LF or CRLF. A tab, a form feed and a lone CR each count as a space,
and so do U+00A0 (the no-break space), U+1680, U+2000 to U+200A, U+202F, U+205F and U+3000. Names that
only look alike are different names, as when one has a Cyrillic letter or a zero-width space.

## Running it

Name a script's file, or leave it out to use standard input:

    tmp/main examples/domino.txt
    tmp/main examples/overlap.txt --packets --loss 30 --seed 2
    tmp/main examples/rally.txt --policy lean --totals

Each recovery, tidy or prune is a *round*. The worker that leads it asks everyone to pause and report
their saves, then to restore the states that it has chosen, and then to resume. Those requests and their
replies are *packets*, which the simulated network delays, repeats and loses.

| Option | Meaning |
|-|-|
| `--packets` | Each packet is shown. |
| `--loss 30` | This percentage of the packets is lost. It's from 0 to 99, and 10 by default. |
| `--seed 2` | The seed picks which packets are lost or late. It's 1 by default. |
| `--policy lean` | The policy says when the workers save, as the next section explains. |
| `--totals` | The output ends with counts of saves and lost work, in all and for each worker. |

In the totals, `saved` counts the `saves` lines that were carried out, and `undone` counts the sends and
receives that were rolled back. Saves and skips still count if they're later undone or discarded.

The exit code is 1 for a mistake in the script, 2 for a bad option or file, and 3 if output was lost. A
closed pipe ends the command quietly, with 141.

## Stopping the domino effect

One rollback can force another, until everyone is back at `start`. Two of the three policies stop that.
- Under `free`, the default, a worker saves just when the script says so.
- Under `forced`, each `saves` line raises the worker's *level*, and messages carry their sender's level.
  A worker that accepts a message of a higher level takes that level. If it has sent anything since its
  newest save, it first saves `forced#N`, where N is the line's number. A worker that crashes alone then
  goes back to its newest save and no further.
- `lean` is like `forced`, but a forced save also stands in for the worker's next `saves` line, which is
  skipped. Going back to a save cancels that skip.

In examples/rally.txt, ann and bob pass four messages to and fro, and then ann crashes. `free` loses all
the work, `forced` keeps most of it for three more saves, and `lean` does as well for one more.

| Policy | ann goes back to | bob goes back to | In all |
|-|-|-|-|
| `free` | start | start | saved 3, forced 0, skipped 0, undone 8 |
| `forced` | a2 | forced#12 | saved 3, forced 3, skipped 0, undone 2 |
| `lean` | a2 | forced#12 | saved 2, forced 2, skipped 1, undone 2 |

## Pruning

A prune clears out only its own worker's saves, under any policy. It counts `start` and forced saves like
any others, and acts once. **An older save stays if a recovery could need it,** so a worker may be left
with more than it asked for. If ann's saves a1 and a2 remember a message from bob's unsaved work, then
`ann prunes to 1` says:

    ann prunes a1.
    ann keeps start, in case bob crashes.

Once bob saves, another prune takes `start`. If no save goes, the first line is `ann has nothing to prune.`

## How it works

The workers' states are *compatible* if nobody in them remembers a message that its sender hasn't sent.
A round's leader makes a *plan*, which says which state each worker goes to and which saves it keeps.
- Each worker runs on a node, which follows the rules of a round (src/node.stet, src/leader.stet).
- The leader steps workers back until their states are compatible (src/line.stet).
- A save is needed only if some single crash would lead back to it (src/fallbacks.stet). A prune finds
  those saves for just its own worker (src/pruning.stet).
- Each rollback starts a new *incarnation* of its worker, and messages from older ones are ignored
  (src/worker.stet and src/worker/).

## What's proved, and what's only tested

The proofs hold for any number of workers, and under each policy unless they name some. **None says that
a recovery finishes, or covers the command that reads the script, drives the nodes and prints.**

**These are proved of the nodes together** (src/world.stet), whatever the network does, and however
work, crashes and rounds overlap:
- The workers that have restored in a round are compatible, and so is everyone whenever all are at work.
  The proof knows a message by its number, which a sender uses again after a rollback, and not by its name.
- Nobody rolls back further than it has to, given the saves and unsaved work that everyone held on pausing.
- A message from abandoned work is ignored, once the round that abandoned it has reached the receiver.
  Between rounds, a copy is accepted just if its message is new to the receiver, and the sender hasn't
  rolled back since sending that copy.
- Nobody goes back to work until each of the others has restored, or has joined a later round.
- A recovery or a tidy leaves each worker just the saves that the plan keeps. A prune also leaves its
  worker's newest N, and discards no other worker's.
- A tidy or a prune undoes nobody's work, if it begins with everyone at work, and nobody crashes or does
  more work before pausing.

**These are proved of a plan** (src/line.stet and its parts):
- One is found whenever the saves include a compatible set. A prune's part of it agrees with the whole.
- Each step back has a true reason, and the reasons never go in a circle.
- It keeps just the saves that some single crash would lead back to. The next recovery needs none of the
  others, whatever the workers do and whichever of them crash.
- Discarding changes no later plan either. This supposes that each recovery carries out its plan in full,
  and that the workers then only do more work or lose unsaved work.

**These are proved of `forced` and `lean`** (src/team.stet), supposing that each recovery is a single
step, and that no copy arrives from before its sender's last rollback:
- A worker that crashes alone goes back to its newest save and no further. If several crash together, at
  least one of them does.
- No worker discards its newest save, though a rollback can undo it.

**These are proved of each node** (src/node.stet, src/leader.stet, src/worker.stet):
- A save holds the worker's state at that moment, and the worker remembers each message that it accepts.
- Its level, forced saves and skips are just what its policy calls for.
- When it's told of a new rollback, it resends just the messages of its own that it's told their
  receivers lack, with their names and levels unchanged. Otherwise it resumes without resending.
- It reports its real saves and messages, answers each request of its round that it hasn't gone past, and
  ignores earlier rounds.
- As leader, it tells each worker where the plan has it go, and which saves it keeps unless the round is
  another's prune. It gives all the plan's reasons, and each names the right saves and message.

**These are only tested:**
- Recovery finishes, and every message that wasn't abandoned can arrive in the end.
- Restored workers are compatible by their messages' names, too.
- Real workers' recoveries fit what the proof about later plans supposes.
- When a crash cuts a round short, discarding is still safe, and `forced` and `lean` still stop at the
  newest save.
- A prune resends nothing, and changes no level or skip.
- The network never changes the totals, or which saves are forced or skipped.
- The command reads its options and script correctly, passes packets and messages on unchanged, and
  prints what really happened.

The main tests compare one to five nodes, on a bad network and with overlapping crashes, with a slow model
that never discards a save and tries every combination (src/comparison.tests, src/scramble.tests).

**Each round checks as it runs** that every worker has a save, that a plan exists, that each reason's
sender is at a save, and that no node is told to resume before it has restored.

## Time and memory

Each worker has a count for every other, so memory grows with the square of their number. A thousand
workers need 90 MB at first. Each save then adds up to 56 KB, and so does each worker's unsaved work.

The figures here were measured by hand, on one core. test/run.sh runs the table's scripts, and
src/cost.tests puts limits on smaller ones. In a ring, each worker also passes a message to the next,
which it does a thousand times in the second script and once in the others.

| Script | With no messages | In a ring |
|-|-|-|
| 1,000 workers save, and then all crash on one line | 0.3 s, 250 MB | 0.4 s, 300 MB |
| 100 workers save 1,000 times, and one prunes each time | 0.3 s, 35 MB | 1 to 3 s, 570 MB |
| 1,000 workers crash, each on its own line | 3 to 5 s, 110 MB | 3 to 7 s, 140 to 190 MB |
| 1,000 workers each save and prune once | 2 to 4 s, 90 MB | 2 to 4 s, 145 MB |

Some scripts cost much more:
- **Every round involves every worker.** With 2,000 workers, the third script takes 20 to 30 s.
- **A very bad network needs millions of packets.** One crash among 1,000 workers takes 7 s at
  `--loss 99`, and half a second at `--loss 95`.
- **Each crash resends and lists every message in flight.** 4,000 crashes, each with one more in flight,
  take 2 s and 930 MB. Twice as many take four times as much.
- **A recovery or a tidy follows every possible crash back.** If 1,000 workers all have unsaved messages
  from each other, one round takes 20 to 30 s.
- **A prune takes time for each of its own worker's saves.** 10,000 saves, each followed by
  `prunes to 5000`, take about a second. If that worker depends on the start of a domino effect among the
  others, their saves count too, and the second script can take 15 s.
- **The output is held in memory until the script ends.** With `--packets`, the third script needs 500 MB.
