// The command's input, options and exit codes, mostly by running the real main on a simulated
// machine. What it prints for each kind of script is tested in transcripts/.
import tasks
import server/scenarios { CommandResult, run_command, start_command }

const domino: [u8] = embed "../examples/domino.txt"
const domino_output: [u8] = embed "../test/domino.out"
const overlap: [u8] = embed "../examples/overlap.txt"

pub fn with_tool(scene: fn()) {
  scenarios.run(main, autostart: false, files: [("domino", domino), ("overlap", overlap)], scene)
}

pub fn expect_output(args: Str, lines: [u8], output: Str) {
  with_tool(() => {
    expect run_command(args, input: lines.utf8_lossy()) == CommandResult { stdout: "{output}\n" }
  })
}

test "the README's first example" with scenarios {
  lines = """
    workers ann bob
    ann saves a1
    bob saves b1
    ann sends m1 to bob
    bob receives m1
    bob saves b2
    ann crashes
    """

  expect_output("", lines, """
    2: ann saves a1
    3: bob saves b1
    4: ann sends m1 to bob
    5: bob receives m1
    6: bob saves b2
    7: ann crashes
        ann restarts on another machine, from a1.
        ann traces the dependencies:
          bob can't use b2: it remembers m1, which ann sent after a1.
        ann goes back to a1, and undoes: sent m1.
        bob goes back to b1, and undoes: received m1, saved b2.
        ann discards start, which no recovery can need.
        bob discards start, which no recovery can need.
    At the end, ann tidies
        ann keeps a1, in case ann crashes.
        bob keeps b1, in case bob crashes.
    """)
}

test "examples/domino.txt gives its whole output, from a file or from standard input"
    with scenarios {
  expected = CommandResult { stdout: domino_output.utf8_lossy() }
  with_tool(() => {
    expect run_command("domino") == expected
    expect run_command("", input: domino.utf8_lossy()) == expected
    expect run_command("-", input: domino.utf8_lossy()) == expected
  })
}

test "the network doesn't change the result" (seed: Int, loss: LossPercent) {
  expect story.tell(script.parse(domino), Network.new(seed, loss)).bytes == domino_output
}

test "--packets shows one round overtaking another" with scenarios {
  with_tool(() => {
    output = run_command("overlap --packets").stdout
    expect output.contains("[tick 0, ann's round 1] ann -> bob: pause")
    expect output.contains("[tick 6, bob's round 2] bob -> ann: pause")
    expect output.contains(", lost\n")
    expect not run_command("overlap --packets --loss 0").stdout.contains(", lost\n")
    expect run_command("overlap --packets --seed 2").stdout != output
  })
}

test "each kind of failure has its message and exit code" with scenarios {
  with_tool(() => {
    expect run_command("", input: "workers a\na saves s\nb crashes\n")
      == CommandResult { exit_code: 1, stderr: "rollback: line 3: there's no worker called b\n" }
    for name in ["x", "missing.txt"] {
      expect run_command(name)
        == CommandResult { exit_code: 2, stderr: "rollback: \"{name}\": no such file or folder\n" }
    }

    expect run_command("domino --loss 100") == CommandResult {
      exit_code: 2,
      stderr: "rollback: --loss: must be from 0 to 99 (see --help)\n",
    }

    expect run_command("--policy eager", input: "workers ann\n") == CommandResult {
      exit_code: 2,
      stderr: "rollback: --policy has to be one of free, forced, lean (see --help)\n",
    }
  })
}

test "a reader that goes away ends the tool with 141" with scenarios {
  with_tool(() => {
    process = start_command("domino")
    process.close_output()
    expect process.wait_for_exit(1m) == 141
  })
}

// Changes one byte of a script, or cuts it off there.
test "a damaged script is refused, or else runs to its end" (position: u16, new_byte: u8?) {
  var input = copy overlap
  index = Int(position) % input.size
  if new_byte is some(byte) { input[index] = byte } else { input.truncate(index) }
  plot = script.parse(input) catch _ { return }
  _ = tasks.isolated(
    limits: tasks.Limits { cpu: :total(1s), memory: 1 << 28 },
    () => story.tell(plot, Network.new(1, 10), Settings { shows_packets: true }).size,
  )
}
