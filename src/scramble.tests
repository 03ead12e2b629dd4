// Compares nodes with the slow model in a harsher world than the command's. They work whenever they
// aren't paused, even in the middle of someone else's recovery, and anything that was ever sent may
// arrive again at any time.
import random
import ./model { Model, WorkerCount, is_compatible, newest_save }
import ./node { Effect, Node }
import ./protocol { KeepCount, Packet }
import ./worker { Message, Policy }

type Scramble {
  nodes: List<Node>,
  model: Model,
  packets: List<Packet> = [],
  messages: List<Message> = [],
  delivered: Set<Int> = Set(),  // These copies have reached a node that was at work.
  finished_rounds: Size = 0,
  arrivals: Int = 0,  // This stands for a line's number, in the name of a forced save.
}

// Has a node act, and checks that it doesn't go back further than the model would.
fn Scramble.act(edit self, id: Size, is_crash: Bool, action: fn(edit Node) -> List<Effect>) {
  incarnation = @nodes[id].worker.incarnation
  for effect in action(edit @nodes[id]) {
    if effect is :transmit(packet) { @packets.push(packet) }
    if effect is :resend(message) { @messages.push(message) }
  }

  after = @nodes[id].worker
  if after.incarnation == incarnation { return }
  required = @model.recovered(if is_crash { [id] } else { [] })
  at = @model.pasts[id].find(:saved(after.saves[after.saves.size - 1].name))
    else panic("no such save")
  expect at + 1 >= required[id].size
  @model.pasts[id].truncate(at + 1)
  _ = @model.stand_ins.swap_remove(id)
}

fn Scramble.deliver_packet(edit self, at: Int) {
  packet = @packets[at]
  was_busy = not @nodes[packet.to].is_idle()
  @act(packet.to, false, (edit each) => each.handle(packet))
  if was_busy and packet.body is :reply(:resumed) and @nodes[packet.to].is_idle() {
    @finished_rounds += 1
  }
}

fn Scramble.deliver_message(edit self, at: Int) {
  message = @messages[at]
  @arrivals += 1
  receipt = @nodes[message.to].receive(message, @arrivals) else return
  @delivered.add(at)
  if receipt != :accepted { return }
  expect not @model.pasts[message.to].has(:received(message.name))
  _ = @model.accept(message.to, message.name, @arrivals)
  if @model.policy is not :free {
    expect @nodes[message.to].worker.saves.last()?.name == newest_save(@model.pasts[message.to])
  }
}

// This is usually one of the last few, so that rounds get somewhere.
fn Scramble.recent(self, edit rng: random.Rng, count: Size) -> Int {
  count - 1 - rng.below(if rng.chance(0.9) { min(count, 2 * @nodes.size) } else { count })
}

fn Scramble.take_turn(edit self, edit rng: random.Rng, name: Str) {
  id = rng.below(@nodes.size)
  is_working = @nodes[id].phase is :working

  // A larger cluster's rounds take longer, so it gets more turns that just deliver a packet.
  match rng.below(200 * max(@nodes.size - 2, 1)) {
    0 | 1 => @act(id, true, (edit each) => each.restart())
    2 => @act(id, false, (edit each) => each.tidy())
    3..=18 if is_working => {
      @messages.push(@nodes[id].send(name, rng.below(@nodes.size)))
      @model.send(id, name)
    }
    19..=26 if is_working => { expect @nodes[id].save(name) == @model.save(id, name) }
    27..=59 if @messages.size > 0 => @deliver_message(@recent(edit rng, @messages.size))
    60..=79 => for _ in 0..6 { @act(id, false, (edit each) => each.tick()) }
    80 => @act(id, false, (edit each) => each.prune(KeepCount(1 + rng.below(2))))
    else => if @packets.size > 0 { @deliver_packet(@recent(edit rng, @packets.size)) }
  }
}

// Returns how many rounds finished in the thick of it.
fn check_scramble(policy: Policy, count: WorkerCount, seed: Int) -> Size {
  var rng = random.new(seed)
  var world = Scramble {
    nodes: List.filled_by(count, id => Node.new(id, count, policy)),
    model: Model(count, policy),
  }

  for turn in 0..800 * max(count - 2, 1) {
    world.take_turn(edit rng, "n{turn}")
    if world.nodes.all(each => each.phase is :working) { expect is_compatible(world.model.pasts) }
  }

  finished_rounds = world.finished_rounds

  // Once the network behaves, one retry finishes the recovery.
  var next = world.packets.size
  for id in 0..count {
    for _ in 0..node.retry_ticks { world.act(id, false, (edit each) => each.tick()) }
  }

  while next < world.packets.size {
    world.deliver_packet(next)
    next += 1
  }

  expect world.nodes.all(each => each.is_idle())

  // Nothing in flight depends on the network repeating a copy that has arrived already.
  for at in 0..world.messages.size {
    if not world.delivered.has(at) { world.deliver_message(at) }
  }

  expect not world.messages.any(message => world.model.is_in_flight(message.name))

  // Every message that still stands can then be received, and no other can.
  for at in 0..world.messages.size { world.deliver_message(at) }
  expect is_compatible(world.model.pasts)
  expect not world.messages.any(message => world.model.is_in_flight(message.name))
  world.model.check_no_save_is_useless()
  finished_rounds
}

test "the rules hold while work, crashes and recoveries all overlap" {
  set_time_limit(120s)
  (policy, count) = (each(Policy.all), each(1..=5))
  var finished_rounds = 0
  for seed in 0..150 { finished_rounds += check_scramble(policy, count, seed) }

  // If crashes overtook nearly every round, this would test very little.
  expect finished_rounds >= 150
}
