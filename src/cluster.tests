fn crash_at(id: Size, tick: u32) -> Trigger { Trigger { worker: id, cause: :crash, tick } }

// Workers 0 and 1 pass messages to and fro, and each saves after it sends.
fn rally(seed: Int) -> Cluster {
  var cluster = Cluster.new(3, Network.new(seed, 30))
  for turn in 0..4 {
    (from, to) = (turn % 2, 1 - turn % 2)
    cluster.send(from, "m{turn}", to)
    _ = cluster.save(from, "s{turn}")
    _ = cluster.deliver("m{turn}", 1)
  }

  cluster
}

test "a crash with everything saved undoes nothing" (seed: Int) {
  var cluster = rally(seed)
  fates = cluster.run_incident([crash_at(1, 0)]).fates
  expect fates.map(fate => fate.restored) == [none, "s3", none]
  expect fates.all(fate => fate.undone.is_empty() and fate.resent.is_empty())
}

test "a second crash may come at any time in a recovery" (seed: Int, tick: u8) {
  var cluster = rally(seed)
  cluster.send(1, "late", 2)
  _ = cluster.deliver("late", 1)
  fates = cluster.run_incident([crash_at(0, 0), crash_at(1, tick)]).fates
  expect fates.map(fate => fate.restored) == ["s2", "s3", "start"]
  expect fates.map(fate => fate.undone) == [[:received("m3")], [:sent("late")], [:received("late")]]
  expect fates[1].resent.map(message => message.name) == ["m3"]
  expect cluster.is_abandoned("late")
  expect cluster.deliver("m3", 1).receipts.count(receipt => receipt is :accepted) == 1
}

test "the quiet time before a late crash is skipped" {
  var cluster = rally(1)
  events = cluster.run_incident([crash_at(0, u32.max_value())]).events
  expect events[0] == Event { tick: 4_294_967_295, worker: 0, what: :restarted("s2") }
}
