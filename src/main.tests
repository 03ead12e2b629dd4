// These tests run the real main on a simulated machine.
import tasks
import server/scenarios { CommandResult, run_command, start_command }

const domino: [u8] = embed "../examples/domino.txt"
const domino_output: [u8] = embed "../test/domino.out"
const rally: [u8] = embed "../examples/rally.txt"
const overlap: [u8] = embed "../examples/overlap.txt"

fn with_tool(scene: fn()) {
  scenarios.run(main, autostart: false, files: [("domino", domino), ("overlap", overlap)], scene)
}

test "the README's example, from a file or from standard input" with scenarios {
  expected = CommandResult { stdout: domino_output.utf8_lossy() }
  with_tool(() => {
    expect run_command("domino") == expected
    expect run_command("", input: domino.utf8_lossy()) == expected
    expect run_command("-", input: domino.utf8_lossy()) == expected
  })
}

test "the network doesn't change the result" (seed: Int, loss: LossPercent) {
  expect story.tell(script.parse(domino), Network.new(seed, loss), false).bytes == domino_output
}

test "--packets shows one round overtaking another" with scenarios {
  with_tool(() => {
    output = run_command("overlap --packets").stdout
    expect output.contains("[tick 0, ann's round 1] ann -> bob: pause")
    expect output.contains("[tick 6, bob's round 2] bob -> ann: pause")
    expect output.contains(", lost\n")
    expect not run_command("overlap --packets --loss 0").stdout.contains(", lost\n")
    expect run_command("overlap --packets --seed 2").stdout != output
  })
}

test "each kind of failure has its message and exit code" with scenarios {
  with_tool(() => {
    expect run_command("", input: "workers a\na saves s\nb crashes\n")
      == CommandResult { exit_code: 1, stderr: "rollback: line 3: there's no worker called b\n" }
    expect run_command("x")
      == CommandResult { exit_code: 2, stderr: "rollback: \"x\": no such file or folder\n" }
    expect run_command("domino --loss 100") == CommandResult {
      exit_code: 2,
      stderr: "rollback: --loss: must be from 0 to 99 (see --help)\n",
    }
  })
}

test "a reader that goes away ends the tool with 141" with scenarios {
  with_tool(() => {
    process = start_command("domino")
    process.close_output()
    expect process.wait_for_exit(1m) == 141
  })
}

// Changes one byte of a script, or cuts it off there.
test "a damaged script is refused, or else runs to its end" (position: u16, new_byte: u8?) {
  var input = copy overlap
  index = Int(position) % input.size
  if new_byte is some(byte) { input[index] = byte } else { input.truncate(index) }
  plot = script.parse(input) catch _ { return }
  _ = tasks.isolated(
    limits: tasks.Limits { cpu: :total(1s), memory: 1 << 28 },
    () => story.tell(plot, Network.new(1, 10), true).size,
  )
}

fn expect_output(args: Str, lines: [u8], output: Str) {
  with_tool(() => {
    expect run_command(args, input: lines.utf8_lossy()) == CommandResult { stdout: "{output}\n" }
  })
}

test "--totals counts the saves, and the sends and receives that a domino effect undoes"
    with scenarios {
  expect_output("--totals", rally, """
    2: bob sends m1 to ann
    3: ann receives m1
    4: ann saves a1
    5: ann sends m2 to bob
    6: bob receives m2
    7: bob saves b1
    8: bob sends m3 to ann
    9: ann receives m3
    10: ann saves a2
    11: ann sends m4 to bob
    12: bob receives m4
    13: ann crashes
        ann restarts on another machine, from a2.
        ann traces the dependencies:
          bob can't keep its unsaved work: it remembers m4, which ann sent after a2.
          ann can't use a2: it remembers m3, which bob sent after b1.
          bob can't use b1: it remembers m2, which ann sent after a1.
          ann can't use a1: it remembers m1, which bob sent after start.
        ann goes back to start, and undoes: received m1, saved a1, sent m2, received m3, saved a2, sent m4.
        bob goes back to start, and undoes: sent m1, received m2, saved b1, sent m3, received m4.
    At the end, ann tidies
        ann keeps start, in case ann crashes.
        bob keeps start, in case bob crashes.
    In all: saved 3, forced 0, skipped 0, undone 8.
        ann: saved 2, forced 0, skipped 0, undone 4.
        bob: saved 1, forced 0, skipped 0, undone 4.
    """)
}
