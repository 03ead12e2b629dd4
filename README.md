# How Far to Roll Back

Simulated workers pass messages and save their state whenever they like. When one crashes, the nodes
trace the dependencies over an unreliable network, restore the latest compatible saves and resend
what was in flight. The command explains each rollback, and says which saves can be discarded.

    stet build
    tmp/main examples/domino.txt
    tmp/main examples/overlap.txt --packets --loss 30 --seed 2

The first example prints this about its crash:

    15: ann crashes
        ann restarts on another machine, from a2.
        ann traces the dependencies:
          bob can't use b2: it remembers m3, which ann sent after a2.
          ann can't use a2: it remembers m2, which bob sent after b1.
        ann goes back to a1, and undoes: received m2, saved a2, sent m3, sent m5.
        bob goes back to b1, and undoes: received m1, sent m2, received m3, saved b2.
        cy keeps all its work.
        ann resends m1 to bob.
        cy resends m4 to bob.
        ann discards start, which no recovery can need.
        bob discards start, which no recovery can need.
    16: cy receives m5
        cy ignores m5: it comes from abandoned work.

`--packets` shows recovery's own packets, `--loss` is the percentage of them that's lost (10 by
default), and `--seed` picks which. With no file, the script is read from standard input. The exit
code is 1 for a mistake in the script, 2 for a bad option or file, and 3 if output was lost.

## Scripts

| Line | Meaning |
|-|-|
| `workers ann bob cy` | This comes first. Each worker begins with a save called `start`. |
| `ann sends m1 to bob` | The message waits in the network. |
| `bob receives m1` | It arrives, along with any copies that were resent. Any order will do. |
| `ann saves a1` | ann saves its state. |
| `ann crashes` | ann loses its unsaved work, restarts and leads a recovery. |
| `ann tidies` | The nodes discard the saves that aren't needed, and say why they keep the rest. |
| `ann crashes, bob crashes after 6` | bob crashes 6 ticks into the recovery. Any crashes and tidies can be combined so. |

`#` begins a comment. Every script ends with a tidy.

## How it works

The restarted node leads a round in which everyone pauses and reports its saves, then restores, and
then resumes (src/node.stet, src/leader.stet). It steps workers back until nobody remembers an unsent
message (src/line.stet). A save is kept only if some single crash would lead back to it, which turns
out to cover every later set of crashes (src/fallbacks.stet). Each rollback starts a new
*incarnation* of its worker, and messages from older ones are ignored (src/worker.stet).

## What's proved, and what's tested

Proved, for any number of workers, about the plan that a leader makes from the histories it's given:
- In the chosen states, nobody has received a message that its sender hasn't sent.
- No compatible choice is later for any worker, and a plan is found whenever the saves include a
  compatible set.
- Each dependency that it gives as a reason is real.
- Whatever the workers do next, and whichever of them crash, the next recovery needs none of the
  saves that the plan leaves out.

Proved about one worker:
- It never takes back a message without starting a new incarnation.
- It accepts a message just if it doesn't have it yet, and the message is from the sender's latest
  incarnation that it knows of. Any other message changes nothing.
- The messages that it finds in flight to a receiver are just those that it has sent and that the
  receiver's inbox lacks.
- It keeps every save that it's told to keep.

Only tested: the rounds that gather the histories, carry out the plan and spread the incarnations and
inboxes; that recovery finishes; that discarding stays safe over several recoveries; and reading
scripts and wording the explanation. Clusters of one to five nodes are compared with a model that
never discards a save and tries every combination, under lost, repeated and late packets and
overlapping crashes (src/model.tests).

Checked at run time, in each round: every reported history has a save and only grows, and a plan
exists.
