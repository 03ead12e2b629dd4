// What the command prints for a prune, and after one.
import server/scenarios { run_command }
import ../main { expect_output, with_tool }

test "a prune keeps the newest saves, and leaves other workers' alone" with scenarios {
  lines = """
    workers ann bob
    ann saves a1
    ann saves a2
    ann saves a3
    bob saves b1
    ann prunes to 2
    """

  expect_output("", lines, """
    2: ann saves a1
    3: ann saves a2
    4: ann saves a3
    5: bob saves b1
    6: ann prunes to 2
        ann prunes start, a1.
    At the end, ann tidies
        ann discards a2, which no recovery can need.
        ann keeps a3, in case ann crashes.
        bob discards start, which no recovery can need.
        bob keeps b1, in case bob crashes.
    """)
}

test "a prune acts once, and may find nothing" with scenarios {
  lines = """
    workers ann
    ann prunes to 1
    ann saves a1
    ann prunes to 4294967295
    ann prunes to 1
    ann prunes to 1
    ann saves a2
    ann saves a3
    """

  expect_output("", lines, """
    2: ann prunes to 1
        ann has nothing to prune.
    3: ann saves a1
    4: ann prunes to 4294967295
        ann has nothing to prune.
    5: ann prunes to 1
        ann prunes start.
    6: ann prunes to 1
        ann has nothing to prune.
    7: ann saves a2
    8: ann saves a3
    At the end, ann tidies
        ann discards a1, a2, which no recovery can need.
        ann keeps a3, in case ann crashes.
    """)
}

test "a prune counts forced saves, and changes no level, skip or total" with scenarios {
  lines = """
    workers ann bob
    bob sends m1 to ann
    ann saves a1
    ann sends m2 to bob
    bob receives m2
    bob prunes to 1
    bob saves b1
    ann saves a2
    bob saves b2
    bob prunes to 2
    bob saves b3
    bob prunes to 1
    ann sends m3 to bob
    bob sends m4 to ann
    ann receives m4
    """

  expect_output("--policy lean --totals", lines, """
    2: bob sends m1 to ann
    3: ann saves a1
    4: ann sends m2 to bob
    5: bob receives m2
        bob first saves forced#5: m2 has level 1, and bob had 0.
    6: bob prunes to 1
        bob prunes start.
    7: bob saves b1
        bob skips b1: forced#5 stands in for it.
    8: ann saves a2
    9: bob saves b2
    10: bob prunes to 2
        bob has nothing to prune.
    11: bob saves b3
    12: bob prunes to 1
        bob prunes forced#5, b2.
    13: ann sends m3 to bob
    14: bob sends m4 to ann
    15: ann receives m4
        ann first saves forced#15: m4 has level 3, and ann had 2.
    At the end, ann tidies
        ann discards start, a1, a2, which no recovery can need.
        ann keeps forced#15, in case ann or bob crashes.
        bob keeps b3, in case bob crashes.
    In all: saved 4, forced 2, skipped 1, undone 0.
        ann: saved 2, forced 1, skipped 0, undone 0.
        bob: saved 2, forced 1, skipped 1, undone 0.
    """)
}

test "a prune doesn't count saves that were undone or discarded" with scenarios {
  lines = """
    workers ann bob
    bob saves b1
    ann sends m1 to bob
    bob receives m1
    bob saves b2
    ann crashes
    bob saves b3
    bob prunes to 2
    bob saves b4
    bob prunes to 2
    """

  expect_output("", lines, """
    2: bob saves b1
    3: ann sends m1 to bob
    4: bob receives m1
    5: bob saves b2
    6: ann crashes
        ann restarts on another machine, from start.
        ann traces the dependencies:
          bob can't use b2: it remembers m1, which ann sent after start.
        ann goes back to start, and undoes: sent m1.
        bob goes back to b1, and undoes: received m1, saved b2.
        bob discards start, which no recovery can need.
    7: bob saves b3
    8: bob prunes to 2
        bob has nothing to prune.
    9: bob saves b4
    10: bob prunes to 2
        bob prunes b1.
    At the end, ann tidies
        ann keeps start, in case ann crashes.
        bob discards b3, which no recovery can need.
        bob keeps b4, in case bob crashes.
    """)
}

test "a crash after a prune still recovers, on a bad network" with scenarios {
  lines = """
    workers ann bob
    ann sends m1 to bob
    ann saves a1
    bob receives m1
    bob saves b1
    bob sends m2 to ann
    bob prunes to 1
    ann receives m2
    bob crashes
    """

  expect_output("--loss 60 --seed 7", lines, """
    2: ann sends m1 to bob
    3: ann saves a1
    4: bob receives m1
    5: bob saves b1
    6: bob sends m2 to ann
    7: bob prunes to 1
        bob prunes start.
    8: ann receives m2
    9: bob crashes
        bob restarts on another machine, from b1.
        bob traces the dependencies:
          ann can't keep its unsaved work: it remembers m2, which bob sent after b1.
        ann goes back to a1, and undoes: received m2.
        bob goes back to b1, and undoes: sent m2.
        ann discards start, which no recovery can need.
    At the end, ann tidies
        ann keeps a1, in case ann crashes.
        bob keeps b1, in case bob crashes.
    """)
}

test "a pruned save gets no reason, but is listed as undone if a rollback goes past it"
    with scenarios {
  lines = """
    workers ann bob
    bob sends m1 to ann
    ann receives m1
    ann saves a1
    ann prunes to 1
    ann saves a2
    ann prunes to 1
    bob crashes
    """

  expect_output("", lines, """
    2: bob sends m1 to ann
    3: ann receives m1
    4: ann saves a1
    5: ann prunes to 1
        ann has nothing to prune.
        ann keeps start, in case bob crashes.
    6: ann saves a2
    7: ann prunes to 1
        ann prunes a1.
        ann keeps start, in case bob crashes.
    8: bob crashes
        bob restarts on another machine, from start.
        bob traces the dependencies:
          ann can't use a2: it remembers m1, which bob sent after start.
        ann goes back to start, and undoes: received m1, saved a1, saved a2.
        bob goes back to start, and undoes: sent m1.
    At the end, ann tidies
        ann keeps start, in case ann crashes.
        bob keeps start, in case bob crashes.
    """)
}

test "a lone worker loses no packets, and a prune with no older saves sends none" with scenarios {
  lines = """
    workers ann
    ann prunes to 1
    ann saves a1
    ann prunes to 1
    ann crashes
    """

  expect_output("--packets --loss 99", lines, """
    2: ann prunes to 1
        ann has nothing to prune.
    3: ann saves a1
    4: ann prunes to 1
        [tick 0, ann's round 1] ann -> ann: pause
        [tick 1, ann's round 1] ann -> ann: paused
        [tick 2, ann's round 1] ann -> ann: restore
        [tick 3, ann's round 1] ann -> ann: restored
        [tick 4, ann's round 1] ann -> ann: resume
        [tick 5, ann's round 1] ann -> ann: resumed
        ann prunes start.
    5: ann crashes
        ann restarts on another machine, from a1.
        [tick 0, ann's round 2] ann -> ann: pause
        [tick 1, ann's round 2] ann -> ann: paused
        [tick 2, ann's round 2] ann -> ann: restore
        [tick 3, ann's round 2] ann -> ann: restored
        [tick 4, ann's round 2] ann -> ann: resume
        [tick 5, ann's round 2] ann -> ann: resumed
        ann goes back to a1, and loses nothing.
    At the end, ann tidies
        [tick 0, ann's round 3] ann -> ann: pause
        [tick 1, ann's round 3] ann -> ann: paused
        [tick 2, ann's round 3] ann -> ann: restore
        [tick 3, ann's round 3] ann -> ann: restored
        [tick 4, ann's round 3] ann -> ann: resume
        [tick 5, ann's round 3] ann -> ann: resumed
        ann keeps a1, in case ann crashes.
    """)
}

test "a bad prune is a mistake, and so is using a pruned save's name again" with scenarios {
  (lines, place) = each(
    ("workers ann\nann saves a1\nann prunes to 0\n", "line 3"),
    ("workers ann bob\nann saves a1\nann prunes to 1, bob crashes\n", "line 3"),
    ("workers ann\nann saves a1\nann saves a2\nann prunes to 1\nann saves a1\n", "line 5"),
  )

  with_tool(() => {
    outcome = run_command("", input: lines)
    expect outcome.exit_code == 1 and outcome.stdout == "" and outcome.stderr.contains(place)
  })
}
