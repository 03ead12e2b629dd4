// What the command prints for crashes and tidies, and for the messages that arrive after them.
import server/scenarios
import ../main { expect_output }

test "receiving a message again says why no copy is left" with scenarios {
  lines = """
    workers ann bob
    ann sends m1 to bob
    bob crashes
    bob receives m1
    bob receives m1
    ann crashes
    bob receives m1
    """

  expect_output("", lines, """
    2: ann sends m1 to bob
    3: bob crashes
        bob restarts on another machine, from start.
        ann keeps all its work.
        bob goes back to start, and loses nothing.
        ann resends m1 to bob.
    4: bob receives m1
        bob accepts m1.
        bob ignores another copy of m1.
    5: bob receives m1
        No copy of m1 is on its way: bob has it already.
    6: ann crashes
        ann restarts on another machine, from start.
        ann traces the dependencies:
          bob can't keep its unsaved work: it remembers m1, which ann sent after start.
        ann goes back to start, and undoes: sent m1.
        bob goes back to start, and undoes: received m1.
    7: bob receives m1
        No copy of m1 is on its way: its sender abandoned it.
    At the end, ann tidies
        ann keeps start, in case ann crashes.
        bob keeps start, in case bob crashes.
    """)
}

test "a tidy may discard a worker's newest save, and a crash then restarts it from an older one"
    with scenarios {
  lines = """
    workers ann bob
    bob sends m1 to ann
    ann receives m1
    ann saves a1
    ann sends m2 to bob
    bob receives m2
    bob tidies
    ann crashes
    """

  expect_output("", lines, """
    2: bob sends m1 to ann
    3: ann receives m1
    4: ann saves a1
    5: ann sends m2 to bob
    6: bob receives m2
    7: bob tidies
        ann discards a1, which no recovery can need.
        ann keeps start, in case ann or bob crashes.
        bob keeps start, in case ann or bob crashes.
    8: ann crashes
        ann restarts on another machine, from start.
        ann traces the dependencies:
          bob can't keep its unsaved work: it remembers m2, which ann sent after start.
        ann goes back to start, and undoes: received m1, saved a1, sent m2.
        bob goes back to start, and undoes: sent m1, received m2.
    At the end, ann tidies
        ann keeps start, in case ann crashes.
        bob keeps start, in case bob crashes.
    """)
}

test "a crash long after a tidy on the same line lists the discards of both once" with scenarios {
  lines = """
    workers ann bob
    ann saves a1
    bob saves b1
    ann sends m1 to bob
    bob tidies, ann crashes after 4294967295
    """

  expect_output("", lines, """
    2: ann saves a1
    3: bob saves b1
    4: ann sends m1 to bob
    5: bob tidies, ann crashes after 4294967295
        ann restarts on another machine, from a1.
        ann goes back to a1, and undoes: sent m1.
        bob keeps all its work.
        ann discards start, which no recovery can need.
        ann keeps a1, in case ann crashes.
        bob discards start, which no recovery can need.
        bob keeps b1, in case bob crashes.
    At the end, ann tidies
        ann keeps a1, in case ann crashes.
        bob keeps b1, in case bob crashes.
    """)
}
