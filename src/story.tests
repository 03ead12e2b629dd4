import random
import ./network { LossPercent }

// What's said under the script's last line.
fn last_reply(lines: [Str]) -> List<Text> {
  text = tell(script.parse("workers ann bob\n{lines.join("\n")}"), Network.new(1, 20))
  before_end = text.cut_text("At the end").0
  reply = before_end.cut_text("{lines.size + 1}: ").1 else panic("every line is echoed")
  reply.lines()[1..].map(line => "{line.trim()}")
}

test "each step of a rollback is explained" {
  expect last_reply(["ann sends m1 to bob", "bob receives m1", "bob saves b1", "ann crashes"]) == [
    "ann restarts on another machine, from start.",
    "ann traces the dependencies:",
    "bob can't use b1: it remembers m1, which ann sent after start.",
    "ann goes back to start, and undoes: sent m1.",
    "bob goes back to start, and undoes: received m1, saved b1.",
  ]
}

test "a crash that forces nobody back gives no reasons" {
  expect last_reply(["ann sends m1 to bob", "bob saves b1", "bob crashes"]) == [
    "bob restarts on another machine, from b1.",
    "ann keeps all its work.",
    "bob goes back to b1, and loses nothing.",
    "ann resends m1 to bob.",
    "bob discards start, which no recovery can need.",
  ]
}

test "a receive says what became of each copy of its message" {
  (send, receive) = ("ann sends m to bob", "bob receives m")
  expect last_reply([send, receive]).is_empty()
  expect last_reply([send, "ann tidies", receive]).is_empty()
  expect last_reply([send, "ann crashes", receive])
    == ["bob ignores m: it comes from abandoned work."]
  expect last_reply([send, "bob crashes", receive])
    == ["bob accepts m.", "bob ignores another copy of m."]
  expect last_reply([send, "ann saves a1", "ann crashes", receive])
    == ["bob ignores a copy of m from before its sender rolled back.", "bob accepts m."]
  expect last_reply([send, receive, receive]) == ["No copy of m is on its way: bob has it already."]
  expect last_reply([send, receive, "ann crashes", receive])
    == ["No copy of m is on its way: its sender abandoned it."]
}

test "tidying says why each save is kept" {
  expect last_reply([
    "ann sends m1 to bob",
    "bob receives m1",
    "bob saves b1",
    "bob saves b2",
    "bob tidies",
  ])
    == [
      "ann keeps start, in case ann crashes.",
      "bob discards b1, which no recovery can need.",
      "bob keeps start, in case ann crashes.",
      "bob keeps b2, in case bob crashes.",
    ]
}

test "a prune keeps an older save that a crash could need, says why, and takes it once it's safe" {
  lines: List<Str> = [
    "bob sends m1 to ann",
    "ann receives m1",
    "ann saves a1",
    "ann saves a2",
    "ann prunes to 1",
  ]
  why = "ann keeps start, in case bob crashes."
  expect last_reply(lines) == ["ann prunes a1.", why]
  expect last_reply(lines + ["ann prunes to 1"]) == ["ann has nothing to prune.", why]
  expect last_reply(lines + ["bob saves b1", "ann prunes to 1"]) == ["ann prunes start."]
  expect last_reply(lines + ["bob crashes"]) == [
    "bob restarts on another machine, from start.",
    "bob traces the dependencies:",
    "ann can't use a2: it remembers m1, which bob sent after start.",
    "ann goes back to start, and undoes: received m1, saved a1, saved a2.",
    "bob goes back to start, and undoes: sent m1.",
  ]
}

test "a prune resends nothing, and a message in flight stays good" {
  expect last_reply(["ann sends m to bob", "ann saves a1", "ann prunes to 1", "bob receives m"])
    .is_empty()
}

test "a prune's round is shown with the other packets" {
  plot = script.parse("workers ann bob\nann saves a1\nann prunes to 1")
  text = tell(plot, Network.new(1, 0), Settings { shows_packets: true })
  expect text.contains("3: ann prunes to 1\n    [tick 0, ann's round 1] ann -> ann: pause\n")
}

// Three workers, whose crashes and tidies often overlap.
fn random_script(seed: Int) -> Script {
  var rng = random.new(seed), lines: List<Text> = ["workers w0 w1 w2"], arrivals = List<Text>()
  for number in 0..80 {
    (id, other) = (rng.below(3), rng.below(3))
    lines.push(match rng.below(100) {
      0..=39 if not arrivals.is_empty() =>
        arrivals[arrivals.size - 1 - rng.below(min(arrivals.size, 4))]
      40..=59 => "w{id} saves s{number}"
      60..=63 => "w{id} crashes, w{other} crashes after {rng.below(40)}"
      64..=66 => "w{id} tidies, w{other} crashes after {rng.below(40)}"
      else => {
        arrivals.push("w{other} receives m{number}")
        "w{id} sends m{number} to w{other}"
      }
    })
  }

  script.parse(lines.join("\n"))
}

// The script's own lines, and those about forced saves, skips and totals.
fn costs(plot: Script, policy: Policy, take network: Network) -> List<Text> {
  text = tell(plot, network, Settings { policy, shows_totals: true })
  text.lines()
    .filter(
      line => [": w", " first saves ", " skips ", ", skipped "].any(mark => line.contains(mark))
    )
    .map(line => "{line}")
}

test "the network never changes which saves are forced or skipped, or the totals" (
  script_seed: Int,
  seed: Int,
  loss: LossPercent,
) {
  set_time_limit(120s)
  (plot, policy) = (random_script(script_seed), each(Policy.all))
  expect costs(plot, policy, Network.new(seed, loss)) == costs(plot, policy, Network.new(1, 0))
}

// Counts what the explanation says of the workers whose names begin so.
fn recount(text: Str, who: Str) -> Text {
  var saves = 0, forced = 0, skipped = 0, undone = 0
  for line in text.lines() {
    match line.words().list() {
      [_, name, "saves", _] if name.starts_with(who) => saves += 1
      [name, "first", "saves", ..] if name.starts_with(who) => forced += 1
      [name, "skips", ..] if name.starts_with(who) => skipped += 1
      [name, "goes", "back", ..] if name.starts_with(who) =>
        undone += line.count(" sent ") + line.count(" received ")
      else => {}
    }
  }

  "saved {saves - skipped}, forced {forced}, skipped {skipped}, undone {undone}.\n"
}

test "the totals add up what was explained, and change nothing before them" (seed: Int) {
  (plot, policy) = (random_script(seed), each(Policy.all))
  text = tell(plot, Network.new(seed, 20), Settings { policy })
  shares = plot.workers.map(name => "    {name}: {recount(text, name)}")
  expect tell(plot, Network.new(seed, 20), Settings { policy, shows_totals: true })
    == "{text}In all: {recount(text, "w")}{shares.join("")}"
}

// All that's said, apart from the prunes, and the discards and reasons that name the saves held.
fn outcomes(plot: Script, policy: Policy, seed: Int) -> List<Text> {
  marks = [" discards ", " can't ", " traces "]
  var found = List<Text>(), is_prune = false
  text = tell(plot, Network.new(seed, 20), Settings { policy, shows_totals: true })
  for line in text.lines() {
    if not line.starts_with(" ") { is_prune = line.contains("prunes") }
    if not is_prune and not marks.any(mark => line.contains(mark)) { found.push(line) }
  }

  found
}

fn check_pruning_is_harmless(seed: Int, policy: Policy) {
  plot = random_script(seed)
  var rng = random.new(seed), pruning = Script { ..plot, statements: [] }
  for statement in plot.statements {
    prune = script.Statement { ..statement, text: "prunes", action: :prune(rng.below(3), 1) }
    pruning.statements += [statement, prune]
  }

  expect outcomes(pruning, policy, seed) == outcomes(plot, policy, seed)
}

test "pruning after every line changes no rollback, resend, skip or total" (seed: Int) {
  set_time_limit(120s)
  check_pruning_is_harmless(seed, each(Policy.all))
}

test "a prune doesn't change how later crashes overlap, and so how many copies they resend" {
  check_pruning_is_harmless(22, :free)
}
