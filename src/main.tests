// These tests run the real main on a simulated machine.
import tasks
import server/scenarios { CommandResult, run_command, start_command }

const domino: [u8] = embed "../examples/domino.txt"
const domino_output: [u8] = embed "../test/domino.out"
const rally: [u8] = embed "../examples/rally.txt"
const overlap: [u8] = embed "../examples/overlap.txt"

fn with_tool(scene: fn()) {
  scenarios.run(main, autostart: false, files: [("domino", domino), ("overlap", overlap)], scene)
}

test "the README's example, from a file or from standard input" with scenarios {
  expected = CommandResult { stdout: domino_output.utf8_lossy() }
  with_tool(() => {
    expect run_command("domino") == expected
    expect run_command("", input: domino.utf8_lossy()) == expected
    expect run_command("-", input: domino.utf8_lossy()) == expected
  })
}

test "the network doesn't change the result" (seed: Int, loss: LossPercent) {
  expect story.tell(script.parse(domino), Network.new(seed, loss), false).bytes == domino_output
}

test "--packets shows one round overtaking another" with scenarios {
  with_tool(() => {
    output = run_command("overlap --packets").stdout
    expect output.contains("[tick 0, ann's round 1] ann -> bob: pause")
    expect output.contains("[tick 6, bob's round 2] bob -> ann: pause")
    expect output.contains(", lost\n")
    expect not run_command("overlap --packets --loss 0").stdout.contains(", lost\n")
    expect run_command("overlap --packets --seed 2").stdout != output
  })
}

test "each kind of failure has its message and exit code" with scenarios {
  with_tool(() => {
    expect run_command("", input: "workers a\na saves s\nb crashes\n")
      == CommandResult { exit_code: 1, stderr: "rollback: line 3: there's no worker called b\n" }
    for name in ["x", "missing.txt"] {
      expect run_command(name)
        == CommandResult { exit_code: 2, stderr: "rollback: \"{name}\": no such file or folder\n" }
    }

    expect run_command("domino --loss 100") == CommandResult {
      exit_code: 2,
      stderr: "rollback: --loss: must be from 0 to 99 (see --help)\n",
    }

    expect run_command("--policy eager", input: "workers ann\n") == CommandResult {
      exit_code: 2,
      stderr: "rollback: --policy has to be one of free, forced, lean (see --help)\n",
    }
  })
}

test "a reader that goes away ends the tool with 141" with scenarios {
  with_tool(() => {
    process = start_command("domino")
    process.close_output()
    expect process.wait_for_exit(1m) == 141
  })
}

// Changes one byte of a script, or cuts it off there.
test "a damaged script is refused, or else runs to its end" (position: u16, new_byte: u8?) {
  var input = copy overlap
  index = Int(position) % input.size
  if new_byte is some(byte) { input[index] = byte } else { input.truncate(index) }
  plot = script.parse(input) catch _ { return }
  _ = tasks.isolated(
    limits: tasks.Limits { cpu: :total(1s), memory: 1 << 28 },
    () => story.tell(plot, Network.new(1, 10), true).size,
  )
}

fn expect_output(args: Str, lines: [u8], output: Str) {
  with_tool(() => {
    expect run_command(args, input: lines.utf8_lossy()) == CommandResult { stdout: "{output}\n" }
  })
}

test "--totals counts the saves, and the sends and receives that a domino effect undoes"
    with scenarios {
  expect_output("--totals", rally, """
    2: bob sends m1 to ann
    3: ann receives m1
    4: ann saves a1
    5: ann sends m2 to bob
    6: bob receives m2
    7: bob saves b1
    8: bob sends m3 to ann
    9: ann receives m3
    10: ann saves a2
    11: ann sends m4 to bob
    12: bob receives m4
    13: ann crashes
        ann restarts on another machine, from a2.
        ann traces the dependencies:
          bob can't keep its unsaved work: it remembers m4, which ann sent after a2.
          ann can't use a2: it remembers m3, which bob sent after b1.
          bob can't use b1: it remembers m2, which ann sent after a1.
          ann can't use a1: it remembers m1, which bob sent after start.
        ann goes back to start, and undoes: received m1, saved a1, sent m2, received m3, saved a2, sent m4.
        bob goes back to start, and undoes: sent m1, received m2, saved b1, sent m3, received m4.
    At the end, ann tidies
        ann keeps start, in case ann crashes.
        bob keeps start, in case bob crashes.
    In all: saved 3, forced 0, skipped 0, undone 8.
        ann: saved 2, forced 0, skipped 0, undone 4.
        bob: saved 1, forced 0, skipped 0, undone 4.
    """)
}

test "forced saves stop that domino effect" with scenarios {
  expect_output("--policy forced --totals", rally, """
    2: bob sends m1 to ann
    3: ann receives m1
    4: ann saves a1
    5: ann sends m2 to bob
    6: bob receives m2
        bob first saves forced#6: m2 has level 1, and bob had 0.
    7: bob saves b1
    8: bob sends m3 to ann
    9: ann receives m3
        ann first saves forced#9: m3 has level 2, and ann had 1.
    10: ann saves a2
    11: ann sends m4 to bob
    12: bob receives m4
        bob first saves forced#12: m4 has level 3, and bob had 2.
    13: ann crashes
        ann restarts on another machine, from a2.
        ann traces the dependencies:
          bob can't keep its unsaved work: it remembers m4, which ann sent after a2.
        ann goes back to a2, and undoes: sent m4.
        bob goes back to forced#12, and undoes: received m4.
        ann discards start, a1, forced#9, which no recovery can need.
        bob discards start, forced#6, b1, which no recovery can need.
    At the end, ann tidies
        ann keeps a2, in case ann crashes.
        bob keeps forced#12, in case bob crashes.
    In all: saved 3, forced 3, skipped 0, undone 2.
        ann: saved 2, forced 1, skipped 0, undone 1.
        bob: saved 1, forced 2, skipped 0, undone 1.
    """)
}

test "only an accepted message of a higher level forces a save, and only after a send"
    with scenarios {
  lines = """
    workers ann bob cy
    ann saves a1
    ann sends m1 to bob
    bob receives m1
    bob sends m2 to cy
    cy sends m3 to cy
    cy receives m2
    ann saves a2
    ann sends m4 to bob
    ann crashes
    bob receives m4
    bob sends m5 to cy
    cy sends m6 to ann
    cy receives m5
    """

  expect_output("--policy forced", lines, """
    2: ann saves a1
    3: ann sends m1 to bob
    4: bob receives m1
    5: bob sends m2 to cy
    6: cy sends m3 to cy
    7: cy receives m2
        cy first saves forced#7: m2 has level 1, and cy had 0.
    8: ann saves a2
    9: ann sends m4 to bob
    10: ann crashes
        ann restarts on another machine, from a2.
        ann goes back to a2, and undoes: sent m4.
        bob keeps all its work.
        cy keeps all its work.
        cy resends m3 to cy.
        ann discards start, a1, which no recovery can need.
        cy discards start, which no recovery can need.
    11: bob receives m4
        bob ignores m4: it comes from abandoned work.
    12: bob sends m5 to cy
    13: cy sends m6 to ann
    14: cy receives m5
    At the end, ann tidies
        ann keeps a2, in case ann crashes.
        bob keeps start, in case bob crashes.
        cy keeps forced#7, in case bob or cy crashes.
    """)
}

test "a resent copy keeps its level, and so does a forced save" with scenarios {
  lines = """
    workers ann bob cy
    ann saves a1
    ann sends m1 to bob
    ann saves a2
    ann saves a3
    bob sends m2 to cy
    ann crashes
    bob receives m1
    bob sends m3 to cy
    bob crashes
    bob sends m4 to cy
    bob receives m1
    cy sends m5 to ann
    cy receives m4
    """

  expect_output("--policy forced --totals", lines, """
    2: ann saves a1
    3: ann sends m1 to bob
    4: ann saves a2
    5: ann saves a3
    6: bob sends m2 to cy
    7: ann crashes
        ann restarts on another machine, from a3.
        ann goes back to a3, and loses nothing.
        bob keeps all its work.
        cy keeps all its work.
        ann resends m1 to bob.
        bob resends m2 to cy.
        ann discards start, a1, a2, which no recovery can need.
    8: bob receives m1
        bob first saves forced#8: m1 has level 1, and bob had 0.
        bob ignores a copy of m1 from before its sender rolled back.
        bob accepts m1.
    9: bob sends m3 to cy
    10: bob crashes
        bob restarts on another machine, from forced#8.
        ann keeps all its work.
        bob goes back to forced#8, and undoes: received m1, sent m3.
        cy keeps all its work.
        ann resends m1 to bob.
        bob resends m2 to cy.
        bob discards start, which no recovery can need.
    11: bob sends m4 to cy
    12: bob receives m1
    13: cy sends m5 to ann
    14: cy receives m4
        cy first saves forced#14: m4 has level 1, and cy had 0.
    At the end, ann tidies
        ann keeps a3, in case ann crashes.
        bob keeps forced#8, in case bob crashes.
        cy discards start, which no recovery can need.
        cy keeps forced#14, in case bob or cy crashes.
    In all: saved 3, forced 2, skipped 0, undone 2.
        ann: saved 3, forced 0, skipped 0, undone 0.
        bob: saved 0, forced 1, skipped 0, undone 2.
        cy: saved 0, forced 1, skipped 0, undone 0.
    """)
}

test "two forced saves stand in for one line, even after a tidy and another's crash"
    with scenarios {
  lines = """
    workers ann bob cy
    ann saves a1
    ann sends m1 to bob
    ann saves a2
    ann sends m2 to bob
    bob sends m3 to cy
    bob receives m1
    bob sends m4 to cy
    bob receives m2
    bob tidies
    cy crashes
    bob saves b1
    bob saves b2
    bob sends m5 to ann
    ann receives m5
    """

  expect_output("--policy lean --totals", lines, """
    2: ann saves a1
    3: ann sends m1 to bob
    4: ann saves a2
    5: ann sends m2 to bob
    6: bob sends m3 to cy
    7: bob receives m1
        bob first saves forced#7: m1 has level 1, and bob had 0.
    8: bob sends m4 to cy
    9: bob receives m2
        bob first saves forced#9: m2 has level 2, and bob had 1.
    10: bob tidies
        ann discards start, a1, which no recovery can need.
        ann keeps a2, in case ann crashes.
        bob discards start, forced#7, which no recovery can need.
        bob keeps forced#9, in case ann or bob crashes.
        cy keeps start, in case cy crashes.
    11: cy crashes
        cy restarts on another machine, from start.
        ann keeps all its work.
        bob keeps all its work.
        cy goes back to start, and loses nothing.
        bob resends m3 to cy, m4 to cy.
    12: bob saves b1
        bob skips b1: forced#9 stands in for it.
    13: bob saves b2
    14: bob sends m5 to ann
    15: ann receives m5
        ann first saves forced#15: m5 has level 3, and ann had 2.
    At the end, ann tidies
        ann discards a2, which no recovery can need.
        ann keeps forced#15, in case ann or bob crashes.
        bob discards forced#9, which no recovery can need.
        bob keeps b2, in case bob crashes.
        cy keeps start, in case cy crashes.
    In all: saved 3, forced 3, skipped 1, undone 0.
        ann: saved 2, forced 1, skipped 0, undone 0.
        bob: saved 1, forced 2, skipped 1, undone 0.
        cy: saved 0, forced 0, skipped 0, undone 0.
    """)
}

test "going back to a save cancels a skip, and so does a crash" with scenarios {
  lines = """
    workers ann bob
    ann saves a1
    ann sends m1 to bob
    bob sends m2 to ann
    bob receives m1
    ann crashes
    bob saves b1
    bob sends m3 to ann
    ann sends m4 to bob
    ann receives m3
    ann crashes, ann crashes after 2
    ann saves a2
    """

  expect_output("--policy lean --totals", lines, """
    2: ann saves a1
    3: ann sends m1 to bob
    4: bob sends m2 to ann
    5: bob receives m1
        bob first saves forced#5: m1 has level 1, and bob had 0.
    6: ann crashes
        ann restarts on another machine, from a1.
        ann traces the dependencies:
          bob can't keep its unsaved work: it remembers m1, which ann sent after a1.
        ann goes back to a1, and undoes: sent m1.
        bob goes back to forced#5, and undoes: received m1.
        bob resends m2 to ann.
        ann discards start, which no recovery can need.
        bob discards start, which no recovery can need.
    7: bob saves b1
    8: bob sends m3 to ann
    9: ann sends m4 to bob
    10: ann receives m3
        ann first saves forced#10: m3 has level 2, and ann had 1.
    11: ann crashes, ann crashes after 2
        ann restarts on another machine, from forced#10.
        ann restarts on another machine, from forced#10.
        ann goes back to forced#10, and undoes: received m3.
        bob keeps all its work.
        ann resends m4 to bob.
        bob resends m2 to ann, m3 to ann.
        ann discards a1, which no recovery can need.
        bob discards forced#5, which no recovery can need.
    12: ann saves a2
    At the end, ann tidies
        ann discards forced#10, which no recovery can need.
        ann keeps a2, in case ann crashes.
        bob keeps b1, in case bob crashes.
    In all: saved 3, forced 2, skipped 0, undone 3.
        ann: saved 2, forced 1, skipped 0, undone 2.
        bob: saved 1, forced 1, skipped 0, undone 1.
    """)
}

test "a worker that goes back loses a level that it took without saving" with scenarios {
  lines = """
    workers ann bob
    ann saves a1
    ann sends m1 to bob
    ann saves a2
    bob receives m1
    bob crashes
    bob sends m2 to ann
    bob receives m1
    bob saves b1
    bob crashes
    """

  expect_output("--policy lean --totals", lines, """
    2: ann saves a1
    3: ann sends m1 to bob
    4: ann saves a2
    5: bob receives m1
    6: bob crashes
        bob restarts on another machine, from start.
        ann keeps all its work.
        bob goes back to start, and undoes: received m1.
        ann resends m1 to bob.
        ann discards start, a1, which no recovery can need.
    7: bob sends m2 to ann
    8: bob receives m1
        bob first saves forced#8: m1 has level 1, and bob had 0.
    9: bob saves b1
        bob skips b1: forced#8 stands in for it.
    10: bob crashes
        bob restarts on another machine, from forced#8.
        ann keeps all its work.
        bob goes back to forced#8, and undoes: received m1.
        ann resends m1 to bob.
        bob resends m2 to ann.
        bob discards start, which no recovery can need.
    At the end, ann tidies
        ann keeps a2, in case ann crashes.
        bob keeps forced#8, in case bob crashes.
    In all: saved 2, forced 1, skipped 1, undone 2.
        ann: saved 2, forced 0, skipped 0, undone 0.
        bob: saved 0, forced 1, skipped 1, undone 2.
    """)
}

test "the README's comparison of the policies" with scenarios {
  (policy, ann, bob, sums) = each(
    ("free", "start", "start", "saved 3, forced 0, skipped 0, undone 8"),
    ("forced", "a2", "forced#12", "saved 3, forced 3, skipped 0, undone 2"),
    ("lean", "a2", "forced#12", "saved 2, forced 2, skipped 1, undone 2"),
  )

  with_tool(() => {
    output = run_command("--policy {policy} --totals", input: rally.utf8_lossy()).stdout
    expect output.contains("ann goes back to {ann},") and output.contains("bob goes back to {bob},")
    expect output.contains("\nIn all: {sums}.\n")
  })
}

test "a prune keeps the newest saves, and leaves other workers' alone" with scenarios {
  lines = """
    workers ann bob
    ann saves a1
    ann saves a2
    ann saves a3
    bob saves b1
    ann prunes to 2
    """

  expect_output("", lines, """
    2: ann saves a1
    3: ann saves a2
    4: ann saves a3
    5: bob saves b1
    6: ann prunes to 2
        ann prunes start, a1.
    At the end, ann tidies
        ann discards a2, which no recovery can need.
        ann keeps a3, in case ann crashes.
        bob discards start, which no recovery can need.
        bob keeps b1, in case bob crashes.
    """)
}

test "a prune acts once, and may find nothing" with scenarios {
  lines = """
    workers ann
    ann prunes to 1
    ann saves a1
    ann prunes to 4294967295
    ann prunes to 1
    ann prunes to 1
    ann saves a2
    ann saves a3
    """

  expect_output("", lines, """
    2: ann prunes to 1
        ann has nothing to prune.
    3: ann saves a1
    4: ann prunes to 4294967295
        ann has nothing to prune.
    5: ann prunes to 1
        ann prunes start.
    6: ann prunes to 1
        ann has nothing to prune.
    7: ann saves a2
    8: ann saves a3
    At the end, ann tidies
        ann discards a1, a2, which no recovery can need.
        ann keeps a3, in case ann crashes.
    """)
}

test "a crash after a prune still recovers, on a bad network" with scenarios {
  lines = """
    workers ann bob
    ann sends m1 to bob
    ann saves a1
    bob receives m1
    bob saves b1
    bob sends m2 to ann
    bob prunes to 1
    ann receives m2
    bob crashes
    """

  expect_output("--loss 60 --seed 7", lines, """
    2: ann sends m1 to bob
    3: ann saves a1
    4: bob receives m1
    5: bob saves b1
    6: bob sends m2 to ann
    7: bob prunes to 1
        bob prunes start.
    8: ann receives m2
    9: bob crashes
        bob restarts on another machine, from b1.
        bob traces the dependencies:
          ann can't keep its unsaved work: it remembers m2, which bob sent after b1.
        ann goes back to a1, and undoes: received m2.
        bob goes back to b1, and undoes: sent m2.
        ann discards start, which no recovery can need.
    At the end, ann tidies
        ann keeps a1, in case ann crashes.
        bob keeps b1, in case bob crashes.
    """)
}

test "a prune counts forced saves, and changes no level, skip or total" with scenarios {
  lines = """
    workers ann bob
    bob sends m1 to ann
    ann saves a1
    ann sends m2 to bob
    bob receives m2
    bob prunes to 1
    bob saves b1
    ann saves a2
    bob saves b2
    bob prunes to 2
    bob saves b3
    bob prunes to 1
    ann sends m3 to bob
    bob sends m4 to ann
    ann receives m4
    """

  expect_output("--policy lean --totals", lines, """
    2: bob sends m1 to ann
    3: ann saves a1
    4: ann sends m2 to bob
    5: bob receives m2
        bob first saves forced#5: m2 has level 1, and bob had 0.
    6: bob prunes to 1
        bob prunes start.
    7: bob saves b1
        bob skips b1: forced#5 stands in for it.
    8: ann saves a2
    9: bob saves b2
    10: bob prunes to 2
        bob has nothing to prune.
    11: bob saves b3
    12: bob prunes to 1
        bob prunes forced#5, b2.
    13: ann sends m3 to bob
    14: bob sends m4 to ann
    15: ann receives m4
        ann first saves forced#15: m4 has level 3, and ann had 2.
    At the end, ann tidies
        ann discards start, a1, a2, which no recovery can need.
        ann keeps forced#15, in case ann or bob crashes.
        bob keeps b3, in case bob crashes.
    In all: saved 4, forced 2, skipped 1, undone 0.
        ann: saved 2, forced 1, skipped 0, undone 0.
        bob: saved 2, forced 1, skipped 1, undone 0.
    """)
}

test "a prune doesn't count saves that were undone or discarded" with scenarios {
  lines = """
    workers ann bob
    bob saves b1
    ann sends m1 to bob
    bob receives m1
    bob saves b2
    ann crashes
    bob saves b3
    bob prunes to 2
    bob saves b4
    bob prunes to 2
    """

  expect_output("", lines, """
    2: bob saves b1
    3: ann sends m1 to bob
    4: bob receives m1
    5: bob saves b2
    6: ann crashes
        ann restarts on another machine, from start.
        ann traces the dependencies:
          bob can't use b2: it remembers m1, which ann sent after start.
        ann goes back to start, and undoes: sent m1.
        bob goes back to b1, and undoes: received m1, saved b2.
        bob discards start, which no recovery can need.
    7: bob saves b3
    8: bob prunes to 2
        bob has nothing to prune.
    9: bob saves b4
    10: bob prunes to 2
        bob prunes b1.
    At the end, ann tidies
        ann keeps start, in case ann crashes.
        bob discards b3, which no recovery can need.
        bob keeps b4, in case bob crashes.
    """)
}

test "a bad prune is a mistake, and so is using a pruned save's name again" with scenarios {
  (lines, place) = each(
    ("workers ann\nann saves a1\nann prunes to 0\n", "line 3"),
    ("workers ann bob\nann saves a1\nann prunes to 1, bob crashes\n", "line 3"),
    ("workers ann\nann saves a1\nann saves a2\nann prunes to 1\nann saves a1\n", "line 5"),
  )

  with_tool(() => {
    outcome = run_command("", input: lines)
    expect outcome.exit_code == 1 and outcome.stdout == "" and outcome.stderr.contains(place)
  })
}

test "a # inside a word is a mistake" with scenarios {
  (lines, line_number) = each(
    ("workers node#1 node#2\n", 1),
    ("workers ann bob\nann saves a1 # fine\nann saves try#1\nann crashes\n", 3),
    ("workers ann bob\nann saves a1# why\n", 2),
  )

  problem = "a name can't contain #, and a comment needs a space before it"
  with_tool(() => {
    expect run_command("", input: lines)
      == CommandResult { exit_code: 1, stderr: "rollback: line {line_number}: {problem}\n" }
  })
}

test "a no-break space is an ordinary one" with scenarios {
  lines = "#see forced#12\nworkers\u{a0}ann\u{a0}bob\t#two#workers\n\u{a0}\u{3000}\n"
    + "\u{a0}\u{a0}ann\u{2003}saves \u{202f}a1\u{a0}# try#1\nann crashes\u{2009}\n"
  expect_output("", lines, """
    4: ann saves a1
    5: ann crashes
        ann restarts on another machine, from a1.
        ann goes back to a1, and loses nothing.
        bob keeps all its work.
        ann discards start, which no recovery can need.
    At the end, ann tidies
        ann keeps a1, in case ann crashes.
        bob keeps start, in case bob crashes.
    """)
}

test "a no-break space after a name doesn't make it a new one" with scenarios {
  with_tool(() => {
    expect run_command("", input: "workers ann bob\nann saves a1\u{a0}\nann saves a1\n")
      == CommandResult {
        exit_code: 1,
        stderr: "rollback: line 3: ann already has a save called a1\n",
      }
  })
}

test "receiving a message again says why no copy is left" with scenarios {
  lines = """
    workers ann bob
    ann sends m1 to bob
    bob crashes
    bob receives m1
    bob receives m1
    ann crashes
    bob receives m1
    """

  expect_output("", lines, """
    2: ann sends m1 to bob
    3: bob crashes
        bob restarts on another machine, from start.
        ann keeps all its work.
        bob goes back to start, and loses nothing.
        ann resends m1 to bob.
    4: bob receives m1
        bob accepts m1.
        bob ignores another copy of m1.
    5: bob receives m1
        No copy of m1 is on its way: bob has it already.
    6: ann crashes
        ann restarts on another machine, from start.
        ann traces the dependencies:
          bob can't keep its unsaved work: it remembers m1, which ann sent after start.
        ann goes back to start, and undoes: sent m1.
        bob goes back to start, and undoes: received m1.
    7: bob receives m1
        No copy of m1 is on its way: its sender abandoned it.
    At the end, ann tidies
        ann keeps start, in case ann crashes.
        bob keeps start, in case bob crashes.
    """)
}

test "a tidy may discard a worker's newest save, and a crash then restarts it from an older one"
    with scenarios {
  lines = """
    workers ann bob
    bob sends m1 to ann
    ann receives m1
    ann saves a1
    ann sends m2 to bob
    bob receives m2
    bob tidies
    ann crashes
    """

  expect_output("", lines, """
    2: bob sends m1 to ann
    3: ann receives m1
    4: ann saves a1
    5: ann sends m2 to bob
    6: bob receives m2
    7: bob tidies
        ann discards a1, which no recovery can need.
        ann keeps start, in case ann or bob crashes.
        bob keeps start, in case ann or bob crashes.
    8: ann crashes
        ann restarts on another machine, from start.
        ann traces the dependencies:
          bob can't keep its unsaved work: it remembers m2, which ann sent after start.
        ann goes back to start, and undoes: received m1, saved a1, sent m2.
        bob goes back to start, and undoes: sent m1, received m2.
    At the end, ann tidies
        ann keeps start, in case ann crashes.
        bob keeps start, in case bob crashes.
    """)
}

test "a pruned save gets no reason, but is listed as undone if a rollback goes past it"
    with scenarios {
  lines = """
    workers ann bob
    bob sends m1 to ann
    ann receives m1
    ann saves a1
    ann prunes to 1
    ann saves a2
    ann prunes to 1
    bob crashes
    """

  expect_output("", lines, """
    2: bob sends m1 to ann
    3: ann receives m1
    4: ann saves a1
    5: ann prunes to 1
        ann has nothing to prune.
        ann keeps start, in case bob crashes.
    6: ann saves a2
    7: ann prunes to 1
        ann prunes a1.
        ann keeps start, in case bob crashes.
    8: bob crashes
        bob restarts on another machine, from start.
        bob traces the dependencies:
          ann can't use a2: it remembers m1, which bob sent after start.
        ann goes back to start, and undoes: received m1, saved a1, saved a2.
        bob goes back to start, and undoes: sent m1.
    At the end, ann tidies
        ann keeps start, in case ann crashes.
        bob keeps start, in case bob crashes.
    """)
}

test "a crash long after a tidy on the same line lists the discards of both once" with scenarios {
  lines = """
    workers ann bob
    ann saves a1
    bob saves b1
    ann sends m1 to bob
    bob tidies, ann crashes after 4294967295
    """

  expect_output("", lines, """
    2: ann saves a1
    3: bob saves b1
    4: ann sends m1 to bob
    5: bob tidies, ann crashes after 4294967295
        ann restarts on another machine, from a1.
        ann goes back to a1, and undoes: sent m1.
        bob keeps all its work.
        ann discards start, which no recovery can need.
        ann keeps a1, in case ann crashes.
        bob discards start, which no recovery can need.
        bob keeps b1, in case bob crashes.
    At the end, ann tidies
        ann keeps a1, in case ann crashes.
        bob keeps b1, in case bob crashes.
    """)
}

test "a lone worker loses no packets, and a prune with no older saves sends none" with scenarios {
  lines = """
    workers ann
    ann prunes to 1
    ann saves a1
    ann prunes to 1
    ann crashes
    """

  expect_output("--packets --loss 99", lines, """
    2: ann prunes to 1
        ann has nothing to prune.
    3: ann saves a1
    4: ann prunes to 1
        [tick 0, ann's round 1] ann -> ann: pause
        [tick 1, ann's round 1] ann -> ann: paused
        [tick 2, ann's round 1] ann -> ann: restore
        [tick 3, ann's round 1] ann -> ann: restored
        [tick 4, ann's round 1] ann -> ann: resume
        [tick 5, ann's round 1] ann -> ann: resumed
        ann prunes start.
    5: ann crashes
        ann restarts on another machine, from a1.
        [tick 0, ann's round 2] ann -> ann: pause
        [tick 1, ann's round 2] ann -> ann: paused
        [tick 2, ann's round 2] ann -> ann: restore
        [tick 3, ann's round 2] ann -> ann: restored
        [tick 4, ann's round 2] ann -> ann: resume
        [tick 5, ann's round 2] ann -> ann: resumed
        ann goes back to a1, and loses nothing.
    At the end, ann tidies
        [tick 0, ann's round 3] ann -> ann: pause
        [tick 1, ann's round 3] ann -> ann: paused
        [tick 2, ann's round 3] ann -> ann: restore
        [tick 3, ann's round 3] ann -> ann: restored
        [tick 4, ann's round 3] ann -> ann: resume
        [tick 5, ann's round 3] ann -> ann: resumed
        ann keeps a1, in case ann crashes.
    """)
}

test "a file may have a byte-order mark, CR LF line ends and lone CRs" with scenarios {
  with_tool(() => {
    scenarios.write_file(
      "job.txt",
      "\u{feff}# a job\r\nworkers zoë\r\n\r\nzoë\rsaves z1 # why\rzoë crashes\r\n",
    )
    output = """
      4: zoë saves z1
      At the end, zoë tidies
          zoë discards start, which no recovery can need.
          zoë keeps z1, in case zoë crashes.
      """

    expect run_command("job.txt") == CommandResult { stdout: "{output}\n" }
  })
}

test "a control character before a comment is refused, even if Unicode calls it a space"
    with scenarios {
  with_tool(() => {
    expect run_command("", input: "workers ann\nann saves a1\u{85}# why\n")
      == CommandResult { exit_code: 1, stderr: "rollback: line 2: this has a control character\n" }
  })
}
