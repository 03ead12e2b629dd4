// A World in which nothing ever happened would keep its claims too, so these run some recoveries.

// Delivers each packet once, in order, from this one on.
fn World.finish(edit self, first: Size) {
  var next = first
  while next < @packets.size {
    @deliver_packet(next)
    next += 1
  }
}

test "an abandoned message is ignored once the round has reached its receiver" {
  var world = World.new(2)
  world.send(0, "m1", 1)
  world.crash(0)
  world.deliver_packet(1)
  expect world.deliver_message(0) is none
  world.finish(0)
  expect world.deliver_message(0) == :outdated

  // It stays ignored while its sender is ahead again, in another round.
  world.crash(0)
  expect world.deliver_message(0) == :outdated
}

test "an abandoned message that's accepted before the round arrives is forgotten again" {
  var world = World.new(2)
  world.send(0, "m1", 1)
  world.crash(0)
  expect world.deliver_message(0) == :accepted
  world.finish(0)
  expect world.nodes.all(each => each.is_idle() and each.worker.present.steps == 0)
}

test "an old round's briefing doesn't put a node back to work" {
  var world = World.new(2)
  world.tidy(0)
  world.finish(0)
  old_count = world.packets.size
  world.crash(1)
  for at in 0..old_count { world.deliver_packet(at) }
  expect world.nodes[1].phase is :paused
  world.finish(old_count)
  expect world.nodes.all(each => each.is_idle() and each.worker.known_incarnations.value == [0, 1])
}

test "a prune that overtakes a crash's round finishes that recovery" {
  var world = World.new(2)
  for name in ["b1", "b2"] { world.save(1, name) }
  world.send(0, "m1", 1)
  expect world.deliver_message(0) == :accepted
  world.crash(0)
  world.prune(1, 2)
  world.finish(0)
  expect world.nodes.all(each => each.is_idle() and each.worker.present.steps == 0)
  expect world.nodes[1].worker.saves.map(save => save.name) == ["b1", "b2"]
}
