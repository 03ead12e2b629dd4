// What the command prints under each policy, and with `--totals`.
import server/scenarios { run_command }
import ../main { expect_output, with_tool }

const rally: [u8] = embed "../../examples/rally.txt"

test "--totals counts the saves, and the sends and receives that a domino effect undoes"
    with scenarios {
  expect_output("--totals", rally, """
    2: bob sends m1 to ann
    3: ann receives m1
    4: ann saves a1
    5: ann sends m2 to bob
    6: bob receives m2
    7: bob saves b1
    8: bob sends m3 to ann
    9: ann receives m3
    10: ann saves a2
    11: ann sends m4 to bob
    12: bob receives m4
    13: ann crashes
        ann restarts on another machine, from a2.
        ann traces the dependencies:
          bob can't keep its unsaved work: it remembers m4, which ann sent after a2.
          ann can't use a2: it remembers m3, which bob sent after b1.
          bob can't use b1: it remembers m2, which ann sent after a1.
          ann can't use a1: it remembers m1, which bob sent after start.
        ann goes back to start, and undoes: received m1, saved a1, sent m2, received m3, saved a2, sent m4.
        bob goes back to start, and undoes: sent m1, received m2, saved b1, sent m3, received m4.
    At the end, ann tidies
        ann keeps start, in case ann crashes.
        bob keeps start, in case bob crashes.
    In all: saved 3, forced 0, skipped 0, undone 8.
        ann: saved 2, forced 0, skipped 0, undone 4.
        bob: saved 1, forced 0, skipped 0, undone 4.
    """)
}

test "forced saves stop a domino effect" with scenarios {
  expect_output("--policy forced --totals", rally, """
    2: bob sends m1 to ann
    3: ann receives m1
    4: ann saves a1
    5: ann sends m2 to bob
    6: bob receives m2
        bob first saves forced#6: m2 has level 1, and bob had 0.
    7: bob saves b1
    8: bob sends m3 to ann
    9: ann receives m3
        ann first saves forced#9: m3 has level 2, and ann had 1.
    10: ann saves a2
    11: ann sends m4 to bob
    12: bob receives m4
        bob first saves forced#12: m4 has level 3, and bob had 2.
    13: ann crashes
        ann restarts on another machine, from a2.
        ann traces the dependencies:
          bob can't keep its unsaved work: it remembers m4, which ann sent after a2.
        ann goes back to a2, and undoes: sent m4.
        bob goes back to forced#12, and undoes: received m4.
        ann discards start, a1, forced#9, which no recovery can need.
        bob discards start, forced#6, b1, which no recovery can need.
    At the end, ann tidies
        ann keeps a2, in case ann crashes.
        bob keeps forced#12, in case bob crashes.
    In all: saved 3, forced 3, skipped 0, undone 2.
        ann: saved 2, forced 1, skipped 0, undone 1.
        bob: saved 1, forced 2, skipped 0, undone 1.
    """)
}

test "the README's comparison of the policies" with scenarios {
  (policy, ann, bob, sums) = each(
    ("free", "start", "start", "saved 3, forced 0, skipped 0, undone 8"),
    ("forced", "a2", "forced#12", "saved 3, forced 3, skipped 0, undone 2"),
    ("lean", "a2", "forced#12", "saved 2, forced 2, skipped 1, undone 2"),
  )

  with_tool(() => {
    output = run_command("--policy {policy} --totals", input: rally.utf8_lossy()).stdout
    expect output.contains("ann goes back to {ann},") and output.contains("bob goes back to {bob},")
    expect output.contains("\nIn all: {sums}.\n")
  })
}

test "only an accepted message of a higher level forces a save, and only after a send"
    with scenarios {
  lines = """
    workers ann bob cy
    ann saves a1
    ann sends m1 to bob
    bob receives m1
    bob sends m2 to cy
    cy sends m3 to cy
    cy receives m2
    ann saves a2
    ann sends m4 to bob
    ann crashes
    bob receives m4
    bob sends m5 to cy
    cy sends m6 to ann
    cy receives m5
    """

  expect_output("--policy forced", lines, """
    2: ann saves a1
    3: ann sends m1 to bob
    4: bob receives m1
    5: bob sends m2 to cy
    6: cy sends m3 to cy
    7: cy receives m2
        cy first saves forced#7: m2 has level 1, and cy had 0.
    8: ann saves a2
    9: ann sends m4 to bob
    10: ann crashes
        ann restarts on another machine, from a2.
        ann goes back to a2, and undoes: sent m4.
        bob keeps all its work.
        cy keeps all its work.
        cy resends m3 to cy.
        ann discards start, a1, which no recovery can need.
        cy discards start, which no recovery can need.
    11: bob receives m4
        bob ignores m4: it comes from abandoned work.
    12: bob sends m5 to cy
    13: cy sends m6 to ann
    14: cy receives m5
    At the end, ann tidies
        ann keeps a2, in case ann crashes.
        bob keeps start, in case bob crashes.
        cy keeps forced#7, in case bob or cy crashes.
    """)
}

test "a resent copy keeps its level, and so does a forced save" with scenarios {
  lines = """
    workers ann bob cy
    ann saves a1
    ann sends m1 to bob
    ann saves a2
    ann saves a3
    bob sends m2 to cy
    ann crashes
    bob receives m1
    bob sends m3 to cy
    bob crashes
    bob sends m4 to cy
    bob receives m1
    cy sends m5 to ann
    cy receives m4
    """

  expect_output("--policy forced --totals", lines, """
    2: ann saves a1
    3: ann sends m1 to bob
    4: ann saves a2
    5: ann saves a3
    6: bob sends m2 to cy
    7: ann crashes
        ann restarts on another machine, from a3.
        ann goes back to a3, and loses nothing.
        bob keeps all its work.
        cy keeps all its work.
        ann resends m1 to bob.
        bob resends m2 to cy.
        ann discards start, a1, a2, which no recovery can need.
    8: bob receives m1
        bob first saves forced#8: m1 has level 1, and bob had 0.
        bob ignores a copy of m1 from before its sender rolled back.
        bob accepts m1.
    9: bob sends m3 to cy
    10: bob crashes
        bob restarts on another machine, from forced#8.
        ann keeps all its work.
        bob goes back to forced#8, and undoes: received m1, sent m3.
        cy keeps all its work.
        ann resends m1 to bob.
        bob resends m2 to cy.
        bob discards start, which no recovery can need.
    11: bob sends m4 to cy
    12: bob receives m1
    13: cy sends m5 to ann
    14: cy receives m4
        cy first saves forced#14: m4 has level 1, and cy had 0.
    At the end, ann tidies
        ann keeps a3, in case ann crashes.
        bob keeps forced#8, in case bob crashes.
        cy discards start, which no recovery can need.
        cy keeps forced#14, in case bob or cy crashes.
    In all: saved 3, forced 2, skipped 0, undone 2.
        ann: saved 3, forced 0, skipped 0, undone 0.
        bob: saved 0, forced 1, skipped 0, undone 2.
        cy: saved 0, forced 1, skipped 0, undone 0.
    """)
}

test "two forced saves stand in for one line, even after a tidy and another's crash"
    with scenarios {
  lines = """
    workers ann bob cy
    ann saves a1
    ann sends m1 to bob
    ann saves a2
    ann sends m2 to bob
    bob sends m3 to cy
    bob receives m1
    bob sends m4 to cy
    bob receives m2
    bob tidies
    cy crashes
    bob saves b1
    bob saves b2
    bob sends m5 to ann
    ann receives m5
    """

  expect_output("--policy lean --totals", lines, """
    2: ann saves a1
    3: ann sends m1 to bob
    4: ann saves a2
    5: ann sends m2 to bob
    6: bob sends m3 to cy
    7: bob receives m1
        bob first saves forced#7: m1 has level 1, and bob had 0.
    8: bob sends m4 to cy
    9: bob receives m2
        bob first saves forced#9: m2 has level 2, and bob had 1.
    10: bob tidies
        ann discards start, a1, which no recovery can need.
        ann keeps a2, in case ann crashes.
        bob discards start, forced#7, which no recovery can need.
        bob keeps forced#9, in case ann or bob crashes.
        cy keeps start, in case cy crashes.
    11: cy crashes
        cy restarts on another machine, from start.
        ann keeps all its work.
        bob keeps all its work.
        cy goes back to start, and loses nothing.
        bob resends m3 to cy, m4 to cy.
    12: bob saves b1
        bob skips b1: forced#9 stands in for it.
    13: bob saves b2
    14: bob sends m5 to ann
    15: ann receives m5
        ann first saves forced#15: m5 has level 3, and ann had 2.
    At the end, ann tidies
        ann discards a2, which no recovery can need.
        ann keeps forced#15, in case ann or bob crashes.
        bob discards forced#9, which no recovery can need.
        bob keeps b2, in case bob crashes.
        cy keeps start, in case cy crashes.
    In all: saved 3, forced 3, skipped 1, undone 0.
        ann: saved 2, forced 1, skipped 0, undone 0.
        bob: saved 1, forced 2, skipped 1, undone 0.
        cy: saved 0, forced 0, skipped 0, undone 0.
    """)
}

test "going back to a save cancels a skip, and so does a crash" with scenarios {
  lines = """
    workers ann bob
    ann saves a1
    ann sends m1 to bob
    bob sends m2 to ann
    bob receives m1
    ann crashes
    bob saves b1
    bob sends m3 to ann
    ann sends m4 to bob
    ann receives m3
    ann crashes, ann crashes after 2
    ann saves a2
    """

  expect_output("--policy lean --totals", lines, """
    2: ann saves a1
    3: ann sends m1 to bob
    4: bob sends m2 to ann
    5: bob receives m1
        bob first saves forced#5: m1 has level 1, and bob had 0.
    6: ann crashes
        ann restarts on another machine, from a1.
        ann traces the dependencies:
          bob can't keep its unsaved work: it remembers m1, which ann sent after a1.
        ann goes back to a1, and undoes: sent m1.
        bob goes back to forced#5, and undoes: received m1.
        bob resends m2 to ann.
        ann discards start, which no recovery can need.
        bob discards start, which no recovery can need.
    7: bob saves b1
    8: bob sends m3 to ann
    9: ann sends m4 to bob
    10: ann receives m3
        ann first saves forced#10: m3 has level 2, and ann had 1.
    11: ann crashes, ann crashes after 2
        ann restarts on another machine, from forced#10.
        ann restarts on another machine, from forced#10.
        ann goes back to forced#10, and undoes: received m3.
        bob keeps all its work.
        ann resends m4 to bob.
        bob resends m2 to ann, m3 to ann.
        ann discards a1, which no recovery can need.
        bob discards forced#5, which no recovery can need.
    12: ann saves a2
    At the end, ann tidies
        ann discards forced#10, which no recovery can need.
        ann keeps a2, in case ann crashes.
        bob keeps b1, in case bob crashes.
    In all: saved 3, forced 2, skipped 0, undone 3.
        ann: saved 2, forced 1, skipped 0, undone 2.
        bob: saved 1, forced 1, skipped 0, undone 1.
    """)
}

test "a worker that goes back loses a level that it took without saving" with scenarios {
  lines = """
    workers ann bob
    ann saves a1
    ann sends m1 to bob
    ann saves a2
    bob receives m1
    bob crashes
    bob sends m2 to ann
    bob receives m1
    bob saves b1
    bob crashes
    """

  expect_output("--policy lean --totals", lines, """
    2: ann saves a1
    3: ann sends m1 to bob
    4: ann saves a2
    5: bob receives m1
    6: bob crashes
        bob restarts on another machine, from start.
        ann keeps all its work.
        bob goes back to start, and undoes: received m1.
        ann resends m1 to bob.
        ann discards start, a1, which no recovery can need.
    7: bob sends m2 to ann
    8: bob receives m1
        bob first saves forced#8: m1 has level 1, and bob had 0.
    9: bob saves b1
        bob skips b1: forced#8 stands in for it.
    10: bob crashes
        bob restarts on another machine, from forced#8.
        ann keeps all its work.
        bob goes back to forced#8, and undoes: received m1.
        ann resends m1 to bob.
        bob resends m2 to ann.
        bob discards start, which no recovery can need.
    At the end, ann tidies
        ann keeps a2, in case ann crashes.
        bob keeps forced#8, in case bob crashes.
    In all: saved 2, forced 1, skipped 1, undone 2.
        ann: saved 2, forced 0, skipped 0, undone 0.
        bob: saved 0, forced 1, skipped 1, undone 2.
    """)
}
