# Reviews

## 2027-01-07, of 0281fe4

I found no wrong answer, and two bugs of cost.

**Tried.** A model of my own, which knows messages by name and never discards a save, agreed with the
built command on 380,000 random scripts. They had 1 to 7 workers, each policy, prunes, up to six
overlapping crashes and tidies, and up to 90% loss. It checked every rollback, resend, discard, prune,
kept save, forced save, skip and total, and that each reason is true. I also tried the edges of
`prunes to N` and `after N`, workers named like keywords, odd text and line ends, bad options and
files, a full disk, piping the command into itself, README.md's examples, and large scripts.

### Bugs

**1. When all the workers crash at once, memory grows with the cube of their number.** This is a power
cut, in which 1,000 workers each save once and then crash on one line:

    awk 'BEGIN { n = 1000; printf "workers"; for (i = 0; i < n; i++) printf " w" i; print ""
      for (i = 0; i < n; i++) print "w" i " saves s"
      for (i = 0; i < n; i++) printf "%sw%d crashes", (i ? ", " : ""), i; print "" }' | tmp/main

It should take about 550 MB. README.md says that memory grows with the square of the cluster's size,
and that a thousand workers need about 400 MB, and 150 KB for each save. It took **8.9 GB**. With the
same crashes listed in the opposite order, it took 500 MB.

| Workers | Saves each, after `start` | All crash, w0 first | All crash, w0 last |
|-|-|-|-|
| 250 | 0 | 94 MB | 27 MB |
| 500 | 0 | 634 MB | 120 MB |
| 1,000 | 0 | 4.6 GB | 409 MB |
| 1,000 | 3 | I stopped it at 14 GB | 743 MB |
| 200 | 100 | 4.2 GB | 628 MB |

**2. One worker that prunes regularly makes a run take minutes, if the others don't prune.** Here 100
workers save 1,000 times each, and w0 prunes after each of its saves. Nobody sends or crashes.

    awk 'BEGIN { printf "workers"; for (i = 0; i < 100; i++) printf " w" i; print ""
      for (j = 0; j < 1000; j++) {
        for (i = 0; i < 100; i++) print "w" i " saves s" j
        print "w0 prunes to 2" } }' | tmp/main

It should take seconds, since each prune removes at most one save. The script takes 1.3 s without the
prunes, and 0.6 s with `w0 tidies` in their place. It took **184 s**. With just two workers, 20,000
saves each and a prune after each of ann's took 19 s, and I stopped 50,000 after 220 s. README.md
warns of this, but one machine that keeps filling up is the case that TICKET.md describes.

### For the owner to decide

These are as README.md, NOTES.md or a closing note says, but could hurt a user.
- **A prune may free nothing.** After `bob sends m1 to ann`, `ann receives m1` and `ann saves a1`, the
  line `ann prunes to 1` prints `ann has nothing to prune.` and `ann keeps start, in case bob crashes.`
  The ticket says that `start` goes. I agree with keeping it, since bob's crash does then need it. This
  is the open question in NOTES.md.
- **Each crash resends and lists every message in flight.** With `ann sends mN to bob`, `ann saves aN`
  and `ann crashes` 8,000 times over, and no receives, it prints 442 MB and needs 3.6 GB. Twice the
  script takes four times as much.
- **A script with lone CRs for line ends can be passed over in silence.** If it's
  `workers ann bob # demo<CR>ann saves a1<CR>ann crashes<CR>`, all but the first line is a comment. The
  command reports no crash, and exits with 0.
- **A `#` inside a word begins a comment.** `ann saves try#1` makes a save called `try`, with no
  warning, although the command's own names look like that, as in `forced#12`.

## 2027-01-07, a second review, of c25be8a

The code is as it was, so the two bugs above still stand. I looked where that review didn't, and found
no wrong answer, and one more bug of cost.

**Tried.** I ran 9,000 random scripts under the three policies, with up to 40 workers, 1,000 lines and
40 crashes and tidies on a line. A tenth were small ones at 91% to 99% loss.
- A new model agreed on every rollback, resend, accepted message, forced save and skip.
- Another loss, or another order of the `workers` line, changed no rollback, resend or total.
- Without their prunes, they printed just what the build from before pruning (d1135dc) prints. Two
  large scripts ran as fast as they did there.
- At up to 60% loss, `--packets` changed no other line, and showed no reply before its request and no
  stage before all the replies to the last. Prunes changed no later packet but for its round's number.

I also tried the given cases, a script cut short at each byte, two scripts joined, UTF-16, a link, a
named pipe, closed and non-blocking streams, a writer and a reader that stall for two minutes, 2.5 GB
of output, and long rings and all-to-all exchanges of up to 1,000 and 300 workers.

### Bugs

**1. A large cluster takes minutes if each worker prunes once, or crashes once.** No saves pile up
here, unlike in bug 2 above. Each of 1,000 workers saves once and prunes once:

    awk 'BEGIN { n = 1000; printf "workers"; for (i = 0; i < n; i++) printf " w" i; print ""
      for (i = 0; i < n; i++) print "w" i " saves s\nw" i " prunes to 1" }' | tmp/main

It should take seconds, since nobody sends or crashes, and each prune removes one save. Without the
prunes it takes 0.5 s. README.md offers a thousand workers, and says that a prune takes time for each
save that's held, so that 5,000 prunes beside 5,000 saves take about 3 seconds. These 1,000 prunes
beside 1,001 saves took **109 s**. With 500 workers it took 12 s, and with 250, 1 s. A rolling restart
is as slow: `w0 crashes` to `w999 crashes`, each on its own line and with no other work, took 129 s.

### For the owner to decide

- **`--loss 99` is costly in a large cluster.** With 1,000 workers and the one line `w0 crashes`, it
  took 180 s and 2.9 GB without `--packets`, where README.md gives about 400 MB. At `--loss 95` it took
  8 s and 420 MB. I don't count it as a bug, since so bad a network does need millions of packets.
- **When crashes overlap, the network also changes what later lines print.** It decides how many
  copies of a message are resent, though the `resends` line names it once. So a later `receives` may
  print `ignores another copy` with one loss or seed, and nothing with another. The workers end up the
  same, but NOTES.md's "steps that are shown on the way" could be read as just the crash's own line.
- **A no-break space is part of a name,** as it may be in a script pasted from a web page.
  `workers ann<NBSP>bob cy` makes two workers, and `ann saves a1<NBSP>` and `ann saves a1` make two
  saves that look alike, with no warning.
