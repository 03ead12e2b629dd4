# How Far to Roll Back

Simulated workers pass messages and save their state whenever they like. When one crashes, the nodes
trace the dependencies over an unreliable network, restore the latest compatible saves and resend
what was in flight. The command explains each rollback, and says which saves can be discarded.

    stet build
    tmp/main examples/domino.txt
    tmp/main examples/overlap.txt --packets --loss 30 --seed 2
    tmp/main examples/rally.txt --policy lean --totals

The first example prints this about its crash:

    15: ann crashes
        ann restarts on another machine, from a2.
        ann traces the dependencies:
          bob can't use b2: it remembers m3, which ann sent after a2.
          ann can't use a2: it remembers m2, which bob sent after b1.
        ann goes back to a1, and undoes: received m2, saved a2, sent m3, sent m5.
        bob goes back to b1, and undoes: received m1, sent m2, received m3, saved b2.
        cy keeps all its work.
        ann resends m1 to bob.
        cy resends m4 to bob.
        ann discards start, which no recovery can need.
        bob discards start, which no recovery can need.
    16: cy receives m5
        cy ignores m5: it comes from abandoned work.

`--packets` shows recovery's own packets, `--loss` is the percentage of them that's lost (10 by
default), and `--seed` picks which. With no file, the script is read from standard input. The exit
code is 1 for a mistake in the script, 2 for a bad option or file, and 3 if output was lost. A
closed pipe ends it quietly, with 141.

## Stopping the domino effect

`--policy` says when the workers save:
- `free`, the default: only when the script says so. One crash can send everyone back to `start`.
- `forced`: each `saves` line raises the worker's *level*, and messages carry their sender's level. A
  worker that accepts a message of a higher level takes that level, and if it has sent anything since
  its newest save, it first saves `forced#N`, where N is the line's number. A worker that crashes
  alone then goes back to its newest save and no further.
- `lean`: the same, but a forced save also stands in for the worker's next `saves` line, which is
  skipped. Going back to a save cancels that.

`--totals` ends the output with the sums, and then each worker's share. `saved` counts the `saves`
lines that were carried out, and `undone` the sends and receives that were rolled back. Saves and
skips still count if they're later undone or discarded.

In examples/rally.txt, ann and bob pass four messages to and fro, with a `saves` line after each of
the first three. Then ann crashes.

| Policy | ann goes back to | bob goes back to | In all |
|-|-|-|-|
| `free` | start | start | saved 3, forced 0, skipped 0, undone 8 |
| `forced` | a2 | forced#12 | saved 3, forced 3, skipped 0, undone 2 |
| `lean` | a2 | forced#12 | saved 2, forced 2, skipped 1, undone 2 |

So `free` loses all the work, `forced` keeps most of it for three more saves, and here `lean` does as
well for one more. NOTES.md has the rules in full.

## Scripts

| Line | Meaning |
|-|-|
| `workers ann bob cy` | This comes first. Each worker begins with a save called `start`. |
| `ann sends m1 to bob` | The message waits in the network. |
| `bob receives m1` | It arrives, along with any copies that were resent. Any order will do. |
| `ann saves a1` | ann saves its state. |
| `ann crashes` | ann loses its unsaved work, restarts and leads a recovery. |
| `ann tidies` | The nodes discard the saves that aren't needed, and say why they keep the rest. |
| `ann prunes to 2` | ann keeps its newest 2 saves and discards its older ones, except any that a recovery could need. |
| `ann crashes, bob crashes after 6` | bob crashes 6 ticks into the recovery. Any crashes and tidies can be combined so. |

Lines end in LF or CRLF. Every script ends with a tidy.

A tab, a form feed and a lone CR each count as a space. So do the no-break space and its like: U+00A0,
U+1680, U+2000 to U+200A, U+202F, U+205F and U+3000. Names that only look alike are still different
names, as when one has a Cyrillic letter, a separate accent or a zero-width space.

`#` begins a comment at the start of a line, or after a space of any kind. A name can't contain one,
so `try#1` and `a1# why` are mistakes.

## Pruning

`ann prunes to 1` clears out only ann's saves, under any policy. It keeps the newest, counting `start`
and forced saves, and acts once. **An older save stays if a recovery could need it,** so a worker may
be left with more than it asked for. Here ann has received a message that bob hasn't saved yet:

    6: ann prunes to 1
        ann prunes a1.
        ann keeps start, in case bob crashes.

Once bob saves, another prune takes `start`. If none goes, it prints `ann has nothing to prune.`

To learn which saves are needed, ann leads a round, which `--packets` shows. It only looks for ann's
needed saves, so it's seldom slowed by other workers' saves that pile up.

## Time and memory

Each worker has a count for every other, so memory grows with the square of the cluster's size. A
thousand workers need 90 MB at first. Each save that they hold, forced or not, adds up to 56 KB, and so
does each worker's unsaved work. A save adds next to nothing if its worker has sent and received
nothing since the one before. If they all crash on one line, in any order, that adds up to 170 MB.

These were measured on one core, with the default options. In a ring, each worker also passes one
message to the next: a thousand times over in the second script, and once in the others. The range
covers different orders of sends and saves.

| Script | With no messages | In a ring |
|-|-|-|
| 1,000 workers save, and then all crash on one line | 0.3 s, 250 MB | 0.4 s, 300 MB |
| 100 workers save 1,000 times, and one prunes each time | 0.3 s, 35 MB | 1 to 3 s, 570 MB |
| 1,000 workers crash, each on its own line | 3 s, 110 MB | 3 to 7 s, 140 to 190 MB |
| 1,000 workers each save and prune once | 2 s, 90 MB | 2 to 4 s, 145 MB |

These costs remain:
- **Every round involves every worker.** That takes 2 or 3 ms for a thousand, and grows faster than
  their number, so a rolling restart of 2,000 takes 20 to 30 s. Each crash or tidy on a line also sends
  a packet to everyone, which is about 170 KB for a thousand workers until those arrive.
- **`--loss 99` in a large cluster** needs millions of packets. With 1,000 workers, one crash and the
  final tidy take 15 s, against 0.6 s at `--loss 95`. Without `--packets` that needs no more memory.
- **Many crashes while many messages are in flight.** Each crash resends and lists them all, and the
  copies wait in the network. 4,000 crashes, each with one more message in flight, take 2 s and 930 MB,
  and print 100 MB. Twice as many take four times as much.
- **Long chains of dependencies.** A recovery or a tidy follows each worker's possible crash as far
  back as it would go. If any crash would topple a whole ring of 1,000, each such round takes 80 ms.
  If all 1,000 have unsaved messages from all the others, it takes 20 s.
- **A prune takes time for each of its own worker's saves.** 10,000 saves, each followed by
  `prunes to 5000`, take about a second. It skips over the others' saves, unless its worker depends on
  the start of a domino effect among them. Then the second script above can take 15 s.
- **The output is held in memory** until the script ends. With `--packets`, the rolling restart above
  prints 420 MB, and needs 500 MB.

## How it works

The restarted node leads a round in which everyone pauses and reports its saves, then restores, and
then resumes (src/node.stet, src/leader.stet). It steps workers back until nobody remembers an unsent
message (src/line.stet). A save is kept only if some single crash would lead back to it, which turns
out to cover every later set of crashes (src/fallbacks.stet). A prune finds the same saves for
just its own worker (src/pruning.stet). Each rollback starts a new *incarnation* of its worker, and
messages from older ones are ignored (src/worker.stet).

## What's proved, and what's tested

The proofs hold for any number of workers, and under each policy unless they name some. They're about
the nodes' rules. None says that a recovery finishes, or covers the command that drives the nodes and
prints what they did.

A *round* is one recovery, tidy or prune, and its *plan* says where each worker goes and which saves
it keeps. States are *compatible* if nobody in them remembers a message that its sender hasn't sent.

**Proved of all the nodes together** (src/world.stet), whatever the network loses, repeats or delays,
and however work, crashes and rounds overlap:
- Among the workers that have restored in a round, and so whenever all are at work, nobody remembers a
  message that its sender hasn't sent. The proof knows a message by its number, which a sender uses
  again after a rollback. That the same holds of the messages' names is only tested.
- Nobody rolls back further than it has to. Each goes to the latest compatible state, among the saves
  and unsaved work that everyone held when they paused.
- A message from abandoned work is ignored, once the round that abandoned it has reached the receiver.
- Between rounds, a worker accepts a message just if it doesn't have it yet, and the sender hasn't
  rolled back since it sent that copy.
- Nobody goes back to work until each of the others has restored, or has joined a later round.
- A recovery or a tidy leaves each worker just the saves that the plan keeps. A prune also leaves the
  pruning worker its newest N, and discards no other worker's.
- A tidy or a prune undoes nobody's work, if it begins with everyone at work, and nobody crashes or
  does more work before it pauses.

**Proved of a plan** (src/line.stet, src/fallbacks.stet, src/pruning.stet, src/discards.stet):
- One is found whenever the saves include a compatible set.
- Each step back has a true reason, and the reasons never go in a circle.
- It keeps just the saves that some single crash would lead back to. The next recovery needs none of
  the others, whatever the workers do and whichever of them crash.
- A prune works out only part of a plan, and that part is just what the whole plan would say.
- Discarding changes no later plan either, through any number of recoveries. This supposes that each
  recovery finds a plan and carries it out in full, and that the workers then only do more work or lose
  unsaved work. That real runs fit this is only tested.

**Proved of `forced` and `lean`** (src/team.stet), after any work, rollbacks, discards and prunes:
- A worker that crashes alone goes back to its newest save and no further. If several crash together,
  at least one of them does.
- No worker discards its newest save, though a rollback can undo it.

This proof takes each recovery as a single step, and delivers no copy from before its sender's last
rollback.

**Proved of one node** (src/node.stet, src/leader.stet, src/worker.stet):
- A save holds the worker's state at that moment.
- It remembers each message that it accepts, and doesn't accept one that it remembers.
- When it resumes, it resends nothing unless it's told of a new rollback. Then it resends just the
  messages that it has sent and that it's told their receivers lack. Each keeps its name, receiver,
  number and level.
- Its level, forced saves and skips are just what its policy calls for. Going back to a save restores
  that save's level and cancels a skip, and a copy that it ignores changes nothing.
- It reports its real saves and messages. It answers each request of its round that it hasn't gone
  past, and a packet from an earlier round changes nothing.
- As leader, it tells each worker where the plan has it go, and which saves it keeps unless the round
  is another's prune. It gives all the plan's reasons. Each names the save or unsaved work that's ruled
  out, a message that this remembers, and a save from before the sender sent it.

**Only tested:**
- Recovery finishes, and every message that wasn't abandoned can arrive in the end.
- When a crash cuts a round short, discarding is still safe, and `forced` and `lean` still stop at the
  newest save.
- A prune resends nothing, and changes no level or skip.
- The network never changes the totals, or which saves are forced or skipped.
- The command reads its options and script correctly, including comments and each kind of space, and
  passes packets and messages on unchanged.
- What it prints is right, including the totals, and what it says was forced, skipped, undone, resent,
  kept, discarded or pruned.

Under each policy, clusters of one to five nodes are compared with a model that never discards a save
and tries every combination, under lost, repeated and late packets and overlapping crashes. That
comparison also checks each reason's message and saves (src/model.tests). Memory is tested on long
scripts with many overdue messages, and on lines of up to 200 crashes. Time is tested on clusters of up
to 1,000 workers, and on prunes beside thousands of saves (src/cost.tests). test/run.sh runs the scripts
of the table above, but their figures were measured by hand.

**Checked at run time,** in each round: every worker has a save, a plan exists, each reason's sender is
at a save, and no node is told to resume before it has restored.
