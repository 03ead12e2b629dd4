// What's said under the script's last line.
fn last_reply(lines: [Str]) -> List<Text> {
  text = tell(script.parse("workers ann bob\n{lines.join("\n")}"), Network.new(1, 20), false)
  before_end = text.cut_text("At the end").0
  reply = before_end.cut_text("{lines.size + 1}: ").1 else panic("every line is echoed")
  reply.lines()[1..].map(line => "{line.trim()}")
}

test "each step of a rollback is explained" {
  expect last_reply(["ann sends m1 to bob", "bob receives m1", "bob saves b1", "ann crashes"]) == [
    "ann restarts on another machine, from start.",
    "ann traces the dependencies:",
    "bob can't use b1: it remembers m1, which ann sent after start.",
    "ann goes back to start, and undoes: sent m1.",
    "bob goes back to start, and undoes: received m1, saved b1.",
  ]
}

test "a crash that forces nobody back" {
  expect last_reply(["ann sends m1 to bob", "bob saves b1", "bob crashes"]) == [
    "bob restarts on another machine, from b1.",
    "ann keeps all its work.",
    "bob goes back to b1, and loses nothing.",
    "ann resends m1 to bob.",
    "bob discards start, which no recovery can need.",
  ]
}

test "each fate of a message" {
  (send, receive) = ("ann sends m to bob", "bob receives m")
  expect last_reply([send, receive]).is_empty()
  expect last_reply([send, "ann tidies", receive]).is_empty()
  expect last_reply([send, "ann crashes", receive])
    == ["bob ignores m: it comes from abandoned work."]
  expect last_reply([send, "bob crashes", receive])
    == ["bob accepts m.", "bob ignores another copy of m."]
  expect last_reply([send, "ann saves a1", "ann crashes", receive])
    == ["bob ignores a copy of m from before its sender rolled back.", "bob accepts m."]
  expect last_reply([send, receive, receive]) == ["No copy of m is on its way: bob has it already."]
  expect last_reply([send, receive, "ann crashes", receive])
    == ["No copy of m is on its way: its sender abandoned it."]
}

test "tidying says why each save is kept" {
  expect last_reply([
    "ann sends m1 to bob",
    "bob receives m1",
    "bob saves b1",
    "bob saves b2",
    "bob tidies",
  ])
    == [
      "ann keeps start, in case ann crashes.",
      "bob discards b1, which no recovery can need.",
      "bob keeps start, in case ann crashes.",
      "bob keeps b2, in case bob crashes.",
    ]
}
