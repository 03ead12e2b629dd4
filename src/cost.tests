// Long scripts have to run in memory and time that are in proportion to them.
import tasks
import ./network { Network }
import ./script
import ./story

// Runs a script, and fails the test if that goes over a limit.
fn tell_within(limits: tasks.Limits, lines: [Text]) -> Text {
  plot = script.parse(lines.join("\n"))
  tasks.isolated(limits, () => story.tell(plot, Network.new(1, 10), false))
}

test "saves stay small while many messages are overdue" {
  var lines: List<Text> = ["workers ann bob"]
  for number in 0..5000 {
    lines.push("ann sends m{number} to bob")
    if number % 10 != 0 { lines.push("bob receives m{number}") }
    lines.push("bob saves b{number}")
  }

  lines.push("bob crashes")
  text = tell_within(tasks.Limits { memory: 32 << 20 }, lines)
  expect text.contains("ann resends m0 to bob, m10 to bob, m20 to bob,")
}
