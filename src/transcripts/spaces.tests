// What the command makes of spaces, comments and line ends.
import server/scenarios { CommandResult, run_command }
import ../main { expect_output, with_tool }

test "a no-break space is an ordinary one" with scenarios {
  lines = "#see forced#12\nworkers\u{a0}ann\u{a0}bob\t#two#workers\n\u{a0}\u{3000}\n"
    + "\u{a0}\u{a0}ann\u{2003}saves \u{202f}a1\u{a0}# try#1\nann crashes\u{2009}\n"
  expect_output("", lines, """
    4: ann saves a1
    5: ann crashes
        ann restarts on another machine, from a1.
        ann goes back to a1, and loses nothing.
        bob keeps all its work.
        ann discards start, which no recovery can need.
    At the end, ann tidies
        ann keeps a1, in case ann crashes.
        bob keeps start, in case bob crashes.
    """)
}

test "a no-break space after a name doesn't make it a new one" with scenarios {
  with_tool(() => {
    expect run_command("", input: "workers ann bob\nann saves a1\u{a0}\nann saves a1\n")
      == CommandResult {
        exit_code: 1,
        stderr: "rollback: line 3: ann already has a save called a1\n",
      }
  })
}

test "a file may have a byte-order mark, CR LF line ends and lone CRs" with scenarios {
  with_tool(() => {
    scenarios.write_file(
      "job.txt",
      "\u{feff}# a job\r\nworkers zoë\r\n\r\nzoë\rsaves z1 # why\rzoë crashes\r\n",
    )
    output = """
      4: zoë saves z1
      At the end, zoë tidies
          zoë discards start, which no recovery can need.
          zoë keeps z1, in case zoë crashes.
      """

    expect run_command("job.txt") == CommandResult { stdout: "{output}\n" }
  })
}

test "a # inside a word is a mistake" with scenarios {
  (lines, line_number) = each(
    ("workers node#1 node#2\n", 1),
    ("workers ann bob\nann saves a1 # fine\nann saves try#1\nann crashes\n", 3),
    ("workers ann bob\nann saves a1# why\n", 2),
  )

  problem = "a name can't contain #, and a comment needs a space before it"
  with_tool(() => {
    expect run_command("", input: lines)
      == CommandResult { exit_code: 1, stderr: "rollback: line {line_number}: {problem}\n" }
  })
}

test "a control character before a comment is refused, even if Unicode calls it a space"
    with scenarios {
  with_tool(() => {
    expect run_command("", input: "workers ann\nann saves a1\u{85}# why\n")
      == CommandResult { exit_code: 1, stderr: "rollback: line 2: this has a control character\n" }
  })
}
