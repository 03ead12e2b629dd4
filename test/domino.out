3: ann sends m1 to bob
4: ann saves a1
5: bob saves b1
6: bob receives m1
7: bob sends m2 to ann
8: ann receives m2
9: ann saves a2
10: ann sends m3 to bob
11: bob receives m3
12: bob saves b2
13: cy sends m4 to bob
14: ann sends m5 to cy
15: ann crashes
    ann restarts on another machine, from a2.
    ann traces the dependencies:
      bob can't use b2: it remembers m3, which ann sent after a2.
      ann can't use a2: it remembers m2, which bob sent after b1.
    ann goes back to a1, and undoes: received m2, saved a2, sent m3, sent m5.
    bob goes back to b1, and undoes: received m1, sent m2, received m3, saved b2.
    cy keeps all its work.
    ann resends m1 to bob.
    cy resends m4 to bob.
    ann discards start, which no recovery can need.
    bob discards start, which no recovery can need.
16: cy receives m5
    cy ignores m5: it comes from abandoned work.
17: bob receives m1
18: bob receives m4
    bob accepts m4.
    bob ignores another copy of m4.
19: bob saves b3
At the end, ann tidies
    ann keeps a1, in case ann crashes.
    bob keeps b1, in case cy crashes.
    bob keeps b3, in case bob crashes.
    cy keeps start, in case cy crashes.
