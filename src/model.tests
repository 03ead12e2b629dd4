// Compares the cluster with a slow model that's written from the spec's words. The model sees
// everything, never discards a save, and tries every combination of saves.
import random
import ./cluster { Cluster, Step, Trigger }
import ./network { Network }
import ./node { Effect, Node }
import ./protocol { Packet }
import ./worker { Message }

type Id = Int where 0 <= it <= 2
type Loss = Int where 0 <= it <= 60

type Action = send(from: Id, to: Id) | save(Id) | deliver(which: u8) | incident(Upset, List<Upset>)

data Upset { worker: Id, is_crash: Bool, tick: u8 }

// All that each worker has done and not undone.
type Model { pasts: List<List<Step>> = [[:saved("start")], [:saved("start")], [:saved("start")]] }

fn is_compatible(pasts: [List<Step>]) -> Bool {
  pasts.all(past => past.all(step => {
    :received(name) = step else return true
    pasts.any(other => other.has(:sent(name)))
  }))
}

// The latest compatible pasts. A worker can go back to any save, or stay put if it hasn't crashed.
fn Model.recovered(self, crashed: [Int]) -> List<List<Step>> {
  var choices = List<List<List<Step>>>(), compatible = List<List<List<Step>>>()
  for id, past in @pasts {
    var mine = List<List<Step>>()
    for at, step in past {
      if step is :saved(_) or (at == past.size - 1 and not crashed.has(id)) {
        mine.push(past[..at + 1])
      }
    }

    choices.push(mine)
  }

  for a in choices[0] {
    for b in choices[1] {
      for c in choices[2] {
        if is_compatible([a, b, c]) { compatible.push([a, b, c]) }
      }
    }
  }

  best = compatible.last() else panic("the start is always compatible")
  expect compatible.all(other => [0, 1, 2].all(id => other[id].size <= best[id].size))
  best
}

// The saves that some set of crashes would lead a worker back to.
fn Model.needed_saves(self) -> List<Set<Text>> {
  var needed = List.filled(3, Set<Text>())
  crash_sets: List<List<Int>> = [[0], [1], [2], [0, 1], [0, 2], [1, 2], [0, 1, 2]]
  for crashed in crash_sets {
    for id, past in @recovered(crashed) {
      if past.last() is some(:saved(name)) { needed[id].add(name) }
    }
  }

  needed
}

fn Model.is_in_flight(self, name: Str) -> Bool {
  @pasts.any(past => past.has(:sent(name))) and not @pasts.any(past => past.has(:received(name)))
}

data Sent { name: Text, from: Size, to: Size }

fn check_incident(edit real: Cluster, edit model: Model, upsets: [Upset], sent: [Sent]) {
  triggers = upsets.map(upset => Trigger {
    worker: upset.worker,
    cause: if upset.is_crash { :crash } else { :tidy },
    tick: upset.tick,
  })

  fates = real.run_incident(triggers).fates
  crashed: List<Int> = upsets.filter(upset => upset.is_crash).map(upset => Int(upset.worker))
  before = model.pasts
  model.pasts = model.recovered(crashed)
  needed = model.needed_saves()
  for id, past in model.pasts {
    expect fates[id].undone == before[id][past.size..]
    expect (fates[id].restored is not none) == (crashed.has(id) or past != before[id])
    expect Set.of(real.nodes[id].worker.saves.map(save => save.name)) == needed[id]
    expect Set.of(fates[id].kept.map(save => save.name)) == needed[id]
    in_flight = sent.filter(each => each.from == id and model.is_in_flight(each.name))
    expect fates[id].resent.map(message => message.name).sorted()
      == if crashed.is_empty() { [] } else { in_flight.map(each => each.name).sorted() }
  }
}

// The nodes' own memories, and not just the observer's notes, have to match.
fn check_memories(real: Cluster, model: Model, sent: [Sent]) {
  for from in 0..3 {
    for to in 0..3 {
      standing = sent.filter(
        each => each.from == from and each.to == to and model.pasts[from].has(:sent(each.name))
      )
      inbox = real.nodes[to].worker.present.inboxes[from]
      expect real.nodes[from].worker.present.sent[to] == standing.size
      expect inbox.highest <= standing.size
      for at, each in standing {
        expect inbox.has(at + 1) == model.pasts[to].has(:received(each.name))
      }
    }
  }
}

fn check_against_model(actions: [Action], seed: Int, loss: Loss) {
  var real = Cluster.new(3, Network.new(seed, loss)), model = Model {}, sent = List<Sent>()
  for at, action in actions {
    match action {
      :send(from, to) => {
        real.send(from, "m{at}", to)
        model.pasts[from].push(:sent("m{at}"))
        sent.push(Sent { name: "m{at}", from, to })
      }
      :save(id) => {
        real.save(id, "s{at}")
        model.pasts[id].push(:saved("s{at}"))
      }
      :deliver(which) => {
        if sent.is_empty() { continue }
        Sent { name, from, to } = sent[sent.size - 1 - Int(which) % sent.size]
        accepted = real.deliver(name).count(receipt => receipt is :accepted)
        expect accepted == if model.is_in_flight(name) { 1 } else { 0 }
        expect real.is_abandoned(name) == not model.pasts[from].has(:sent(name))
        if model.is_in_flight(name) { model.pasts[to].push(:received(name)) }
      }
      :incident(first, others) => check_incident(edit real, edit model, others + [first], sent)
    }

    check_memories(real, model, sent)
  }
}

test "the cluster agrees with the model" (actions: List<Action>, seed: Int, loss: Loss) {
  set_time_limit(120s)
  check_against_model(actions, seed, loss)
}

fn random_upset(edit rng: random.Rng) -> Upset {
  Upset { worker: rng.below(3), is_crash: rng.chance(0.6), tick: u8(rng.below(60)) }
}

// Generated lists crash too often for long chains of dependencies to form.
test "the cluster agrees with the model on long scripts with few crashes" {
  set_time_limit(120s)
  for seed in 0..200 {
    var rng = random.new(seed), actions = List<Action>()
    for _ in 0..70 {
      actions.push(match rng.below(100) {
        0..=31 => :send(rng.below(3), rng.below(3))
        32..=74 => :deliver(u8(rng.below(4)))
        75..=93 => :save(rng.below(3))
        else => {
          others = List.filled_by(rng.below(3), _ => random_upset(edit rng))
          :incident(random_upset(edit rng), others)
        }
      })
    }

    check_against_model(actions, seed, 20)
  }
}

// A harsher world than the command's. Nodes work whenever they aren't paused, even in the middle of
// someone else's recovery, and anything that was ever sent may arrive again at any time.
type Scramble {
  nodes: List<Node>,
  model: Model = Model {},
  packets: List<Packet> = [],
  messages: List<Message> = [],
}

// Has a node act, and checks that it doesn't go back further than the model would.
fn Scramble.act(edit self, id: Size, is_crash: Bool, action: fn(edit Node) -> List<Effect>) {
  incarnation = @nodes[id].worker.incarnation
  for effect in action(edit @nodes[id]) {
    if effect is :transmit(packet) { @packets.push(packet) }
    if effect is :resend(message) { @messages.push(message) }
  }

  after = @nodes[id].worker
  if after.incarnation == incarnation { return }
  required = @model.recovered(if is_crash { [id] } else { [] })
  at = @model.pasts[id].find(:saved(after.saves[after.saves.size - 1].name))
    else panic("no such save")
  expect at + 1 >= required[id].size
  @model.pasts[id].truncate(at + 1)
}

fn Scramble.deliver_packet(edit self, at: Int) {
  packet = @packets[at]
  @act(packet.to, false, (edit each) => each.handle(packet))
}

fn Scramble.deliver_message(edit self, at: Int) {
  message = @messages[at]
  if @nodes[message.to].receive(message) != :accepted { return }
  expect not @model.pasts[message.to].has(:received(message.name))
  @model.pasts[message.to].push(:received(message.name))
}

// This is usually one of the last few, so that rounds get somewhere.
fn recent(edit rng: random.Rng, count: Size) -> Int {
  count - 1 - rng.below(if rng.chance(0.9) { min(count, 6) } else { count })
}

fn Scramble.take_turn(edit self, edit rng: random.Rng, name: Str) {
  id = rng.below(3)
  is_working = @nodes[id].phase is :working
  match rng.below(200) {
    0 | 1 => @act(id, true, (edit each) => each.restart())
    2 => @act(id, false, (edit each) => each.start_round())
    3..=18 if is_working => {
      @messages.push(@nodes[id].send(name, rng.below(3)))
      @model.pasts[id].push(:sent(name))
    }
    19..=26 if is_working => {
      @nodes[id].save(name)
      @model.pasts[id].push(:saved(name))
    }
    27..=59 if @messages.size > 0 => @deliver_message(recent(edit rng, @messages.size))
    60..=79 => for _ in 0..6 { @act(id, false, (edit each) => each.tick()) }
    else => if @packets.size > 0 { @deliver_packet(recent(edit rng, @packets.size)) }
  }
}

test "the rules hold while work, crashes and recoveries all overlap" {
  set_time_limit(120s)
  for seed in 0..150 {
    var rng = random.new(seed)
    var world = Scramble { nodes: List.filled_by(3, id => Node.new(id, 3)) }
    for turn in 0..800 {
      world.take_turn(edit rng, "n{turn}")
      if world.nodes.all(each => each.phase is :working) { expect is_compatible(world.model.pasts) }
    }

    // Once the network behaves, one retry finishes the recovery.
    var next = world.packets.size
    for id in 0..3 {
      for _ in 0..node.retry_ticks { world.act(id, false, (edit each) => each.tick()) }
    }

    while next < world.packets.size {
      world.deliver_packet(next)
      next += 1
    }

    expect world.nodes.all(each => each.is_idle())

    // Every message that still stands can then be received, and no other can.
    for at in 0..world.messages.size { world.deliver_message(at) }
    expect is_compatible(world.model.pasts)
    expect not world.messages.any(message => world.model.is_in_flight(message.name))
  }
}
