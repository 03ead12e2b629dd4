// rollback [SCRIPT] [--policy POLICY] [--seed N] [--loss PERCENT] [--packets] [--totals]
import cli
import io
import system
import ./network { LossPercent, Network }
import ./script
import ./story { Settings }
import ./worker { Policy }

// Runs a script of messages, saves and crashes, and explains how far each worker rolls back.
data Options {
  file: cli.FileOrDash?,   // the script, which is read from standard input if it's left out
  policy: Policy = :free,  // when the workers save
  seed: Int = 1,           // decides what the network does to recovery's packets
  loss: LossPercent = 10,  // how many of those packets are lost
  packets: Bool,           // show each packet
  totals: Bool,            // end by counting the saves and the work that was undone
}

Options is cli.Cli {
  file as "SCRIPT", policy as "--policy", seed as "--seed N", loss as "--loss PERCENT"
}

fn report(exit_code: u8, message: Str) -> u8 {
  io.report(exit_code, "rollback: {system.unquoted_line(message)}")
}

fn main() -> u8 {
  options = cli.read<Options>("rollback") catch e { return cli.report(e) }
  input = io.reader_or_stdin(options.file?.path()).read_all() catch e { return report(2, "{e}") }
  plot = script.parse(input) catch e { return report(1, "line {e.line_number}: {e.problem}") }
  settings = Settings {
    policy: options.policy,
    shows_packets: options.packets,
    shows_totals: options.totals,
  }

  text = story.tell(plot, Network.new(options.seed, options.loss), settings)
  io.with_stdout(add => add(text)) catch e { return report(3, "the output is incomplete: {e}") }

  0
}
