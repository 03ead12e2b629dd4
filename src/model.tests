// Compares the cluster with a slow model that's written from the spec's words. The model sees
// everything, never discards a save, and tries every combination of saves.
import random
import ./cluster { Cluster, Fate, ForcedSave, Step, Trigger }
import ./network { Network }
import ./node { Effect, Node }
import ./protocol { Packet, Reason }
import ./worker { Message, Policy }

type WorkerCount = Int where 1 <= it <= 5
type Id = Int where 0 <= it <= 4  // In a smaller cluster, this wraps around.
type Loss = Int where 0 <= it <= 60
type FewSaves = u32 where 1 <= it <= 3

type Action =
  | send(from: Id, to: Id)
  | save(Id)
  | prune(Id, FewSaves)
  | deliver(which: u8)
  | incident(Upset, List<Upset>)

data Upset { worker: Id, is_crash: Bool, tick: u8 }

// All that each worker has done and not undone.
type Pasts = List<List<Step>>

type Model {
  policy: Policy,
  pasts: Pasts,
  stamps: Map<Text, Int> = Map(),     // The level of each message and save, whose names all differ.
  stand_ins: Map<Int, Text> = Map(),  // The key is a worker that's due to skip a save.
}

fn Model.new(worker_count: Size, policy: Policy) -> Model {
  var model = Model { policy, pasts: List.filled_by(worker_count, _ => [Step.saved("start")]) }
  model.stamps["start"] = 0
  model
}

// A worker has the highest level that's in its past, so going back needs no rule of its own.
fn Model.level(self, id: Int) -> Int {
  levels = @pasts[id].map(step => match step {
    :sent(name) | :received(name) | :saved(name) => @stamps[name]
  })

  levels.max() else panic("every past has a start")
}

fn Model.send(edit self, id: Int, name: Str) {
  @stamps[name] = @level(id)
  @pasts[id].push(:sent(name))
}

fn Model.save(edit self, id: Int, name: Str) -> Text? {
  if @stand_ins.swap_remove(id) is some(stand_in) { return stand_in }
  @stamps[name] = @level(id) + 1
  @pasts[id].push(:saved(name))
  none
}

fn Model.accept(edit self, id: Int, message: Str, line_number: Int) -> ForcedSave? {
  (level, level_before) = (@stamps[message], @level(id))
  has_sent = @pasts[id].last_where(step => step is not :received(_)) is some(:sent(_))
  var forced: ForcedSave? = none
  if @policy is not :free and level > level_before and has_sent {
    name = "forced#{line_number}"
    @stamps[name] = level
    @pasts[id].push(:saved(name))
    forced = ForcedSave { name, level, level_before }
    if @policy is :lean { @stand_ins[id] = name }
  }

  @pasts[id].push(:received(message))
  forced
}

fn newest_save(past: [Step]) -> Text {
  some(:saved(name)) = past.last_where(step => step is :saved(_)) else panic("there's no start")
  name
}

fn is_compatible(pasts: [List<Step>]) -> Bool {
  pasts.all(past => past.all(step => {
    :received(name) = step else return true
    pasts.any(other => other.has(:sent(name)))
  }))
}

// Every compatible way for each worker to go back to a save or stay put.
fn Model.compatible_choices(self) -> List<Pasts> {
  var choices: List<Pasts> = [[]]
  for past in @pasts {
    var longer = List<Pasts>()
    for at, step in past {
      if step is not :saved(_) and at < past.size - 1 { continue }
      for choice in choices {
        var extended = copy choice
        extended.push(past[..at + 1])
        longer.push(extended)
      }
    }

    choices = longer
  }

  choices.filter(choice => is_compatible(choice))
}

// The latest of the choices in which everyone who has crashed is at a save.
fn latest(choices: [Pasts], crashed: [Int]) -> Pasts {
  var best: Pasts? = none
  for choice in reverse choices {
    if not crashed.all(id => choice[id].last() is some(:saved(_))) { continue }
    if best is some(pasts) {
      for id, past in pasts { expect choice[id].size <= past.size }
    } else {
      best = choice
    }
  }

  best else panic("the start is always compatible")
}

fn Model.recovered(self, crashed: [Int]) -> Pasts { latest(@compatible_choices(), crashed) }

// The saves that some set of crashes would lead a worker back to.
fn Model.needed_saves(self) -> List<Set<Text>> {
  var needed = List.filled(@pasts.size, Set<Text>()), crash_sets: List<List<Int>> = [[]]
  for id in 0..@pasts.size { crash_sets += crash_sets.map(others => others + [id]) }
  choices = @compatible_choices()
  for crashed in crash_sets[1..] {
    for id, past in latest(choices, crashed) {
      if past.last() is some(:saved(name)) { needed[id].add(name) }
    }
  }

  needed
}

// For each worker, the saves that a single crash would send it back to, and whose crash that is.
fn Model.culprits(self) -> List<Map<Text, List<Size>>> {
  var culprits = List.filled(@pasts.size, Map<Text, List<Size>>())
  choices = @compatible_choices()
  for crashed in 0..@pasts.size {
    for id, past in latest(choices, [crashed]) {
      if (id == crashed or past != @pasts[id]) and past.last() is some(:saved(name)) {
        culprits[id].get_or_insert(name, []).push(crashed)
      }
    }
  }

  culprits
}

fn Model.is_in_flight(self, name: Str) -> Bool {
  @pasts.any(past => past.has(:sent(name))) and not @pasts.any(past => past.has(:received(name)))
}

// Whoever crashes alone would go back to its newest save, and each older save has its use too.
fn Model.check_no_save_is_useless(self) {
  if @policy is :free { return }
  choices = @compatible_choices()
  for id, past in @pasts {
    expect newest_save(latest(choices, [id])[id]) == newest_save(past)
    for at, step in past {
      if step is :saved(_) { expect choices.any(choice => choice[id].size == at + 1) }
    }
  }
}

data Sent { name: Text, from: Size, to: Size }

// The receiver did have the message, the sender did send it after that save, and both were undone.
fn check_reason(reason: Reason, before: Pasts, after: Pasts) {
  Reason { receiver, ruled_out, message, sender, sender_save } = reason
  unusable = if ruled_out is some(name) {
    position(before[receiver], :saved(name))
  } else {
    before[receiver].size - 1
  }

  expect after[receiver].size <= position(before[receiver], :received(message)) <= unusable
  save = position(before[sender], :saved(sender_save))
  expect after[sender].size - 1 <= save < position(before[sender], :sent(message))
}

fn position(past: [Step], step: Step) -> Size {
  past.find(step) else panic("the worker never did that")
}

// Each save that a worker gave up has a reason, and so has unsaved work that no crash explains.
fn check_all_explained(fate: Fate, held: [Text], has_crashed: Bool, ruled_out: [Text?]) {
  for name in held {
    if fate.undone.has(:saved(name)) { expect ruled_out.has(name) or fate.discarded.has(name) }
  }

  if fate.restored is none { expect ruled_out.is_empty() }
  if fate.undone.last() is some(step) and not has_crashed {
    expect not ruled_out.is_empty()
    if step is not :saved(_) { expect ruled_out.has(none) }
  }
}

fn check_incident(edit real: Cluster, edit model: Model, upsets: [Upset], sent: [Sent]) {
  triggers = upsets.map(upset => Trigger {
    worker: upset.worker % model.pasts.size,
    cause: if upset.is_crash { :crash } else { :tidy },
    tick: upset.tick,
  })

  held = real.nodes.map(each => each.worker.saves.map(save => save.name))
  cluster.Incident { events, fates } = real.run_incident(triggers)
  crashed: List<Int> = triggers.filter(each => each.cause is :crash).map(each => Int(each.worker))
  before = model.pasts
  if model.policy is not :free and not crashed.is_empty() {
    expect crashed.any(id => fates[id].restored == newest_save(before[id]))
  }

  model.pasts = model.recovered(crashed)
  model.stand_ins.retain((id, _) => not crashed.has(id) and model.pasts[id] == before[id])
  (needed, culprits) = (model.needed_saves(), model.culprits())
  var reasons = List<Reason>()
  for event in events {
    if event.what is :traced(traced) { reasons += traced }
  }

  for reason in reasons { check_reason(reason, before, model.pasts) }
  for id, past in model.pasts {
    ruled_out = reasons.filter(reason => reason.receiver == id).map(reason => reason.ruled_out)
    check_all_explained(fates[id], held[id], crashed.has(id), ruled_out)

    // One round may discard a save, and a later one go back past it.
    discarded =
      fates[id].discarded.filter(name => upsets.size == 1 or not fates[id].undone.has(:saved(name)))
    expect discarded.sorted()
      == held[id].filter(name => past.has(:saved(name)) and not needed[id].has(name)).sorted()
    expect fates[id].undone == before[id][past.size..]
    expect (fates[id].restored is not none) == (crashed.has(id) or past != before[id])
    expect Set.of(real.nodes[id].worker.saves.map(save => save.name)) == needed[id]
    expect Set.of(fates[id].kept.map(save => save.name)) == needed[id]
    expect Map.of(fates[id].kept, save => (save.name, save.needed_for)) == culprits[id]
    in_flight = sent.filter(each => each.from == id and model.is_in_flight(each.name))
    expect fates[id].resent.map(message => message.name).sorted()
      == if crashed.is_empty() { [] } else { in_flight.map(each => each.name).sorted() }
  }
}

// Just the older saves that no set of crashes needs go, and nothing else about any worker changes.
fn check_prune(edit real: Cluster, model: Model, owner: Size, keep_count: FewSaves) {
  before = real.nodes.map(each => each.worker)
  held = before[owner].saves.map(save => save.name)
  older = held[..max(held.size - keep_count, 0)]
  (needed, culprits) = (model.needed_saves()[owner], model.culprits()[owner])
  fates = real.prune(owner, keep_count).fates
  var expected = List.filled(before.size, Fate {})
  for name in older {
    if needed.has(name) {
      expected[owner].kept.push(node.KeptSave { name, needed_for: culprits[name] })
    } else {
      expected[owner].discarded.push(name)
    }
  }

  expect fates == expected
  for id, was in before {
    now = real.nodes[id].worker
    expect now.saves.value == was.saves.filter(save => not expected[id].discarded.has(save.name))
    expect (now.present, now.level, now.stand_in, now.incarnation)
      == (was.present, was.level, was.stand_in, was.incarnation)
  }
}

// The nodes' own memories, and not just the observer's notes, have to match.
fn check_memories(real: Cluster, model: Model, sent: [Sent]) {
  for from in 0..model.pasts.size {
    if model.policy is not :free { expect real.nodes[from].worker.level == model.level(from) }
    for to in 0..model.pasts.size {
      standing = sent.filter(
        each => each.from == from and each.to == to and model.pasts[from].has(:sent(each.name))
      )
      inbox = real.nodes[to].worker.present.inboxes[from]
      expect real.nodes[from].worker.present.sent[to] == standing.size
      expect inbox.highest <= standing.size
      for at, each in standing {
        expect inbox.has(at + 1) == model.pasts[to].has(:received(each.name))
      }
    }
  }
}

fn check_against_model(
  policy: Policy,
  count: WorkerCount,
  actions: [Action],
  seed: Int,
  loss: Loss,
) {
  var real = Cluster.new(count, Network.new(seed, loss), policy)
  var model = Model(count, policy), sent = List<Sent>()
  for at, action in actions {
    match action {
      :send(sender, receiver) => {
        (from, to) = (sender % count, receiver % count)
        real.send(from, "m{at}", to)
        model.send(from, "m{at}")
        sent.push(Sent { name: "m{at}", from, to })
      }
      :save(owner) => {
        id = owner % count
        expect real.save(id, "s{at}") == model.save(id, "s{at}")
      }
      :prune(owner, keep_count) => check_prune(edit real, model, owner % count, keep_count)
      :deliver(which) => {
        if sent.is_empty() { continue }
        Sent { name, from, to } = sent[sent.size - 1 - Int(which) % sent.size]
        delivery = real.deliver(name, at)
        accepted = delivery.receipts.count(receipt => receipt is :accepted)
        expect accepted == if model.is_in_flight(name) { 1 } else { 0 }
        expect real.is_abandoned(name) == not model.pasts[from].has(:sent(name))
        forced = if model.is_in_flight(name) { model.accept(to, name, at) } else { none }
        expect delivery.forced == forced
      }
      :incident(first, others) => check_incident(edit real, edit model, others + [first], sent)
    }

    check_memories(real, model, sent)
  }

  model.check_no_save_is_useless()
}

test "the cluster agrees with the model" (
  count: WorkerCount,
  actions: List<Action>,
  seed: Int,
  loss: Loss,
) {
  set_time_limit(120s)
  check_against_model(each(Policy.all), count, actions, seed, loss)
}

fn random_upset(edit rng: random.Rng, count: WorkerCount) -> Upset {
  Upset { worker: rng.below(count), is_crash: rng.chance(0.6), tick: u8(rng.below(60)) }
}

fn check_long_script(policy: Policy, count: WorkerCount, seed: Int) {
  var rng = random.new(seed), actions = List<Action>()
  for _ in 0..70 {
    actions.push(match rng.below(100) {
      0..=31 => :send(rng.below(count), rng.below(count))
      32..=74 => :deliver(u8(rng.below(4)))
      75..=93 => :save(rng.below(count))
      else => {
        others = List.filled_by(rng.below(3), _ => random_upset(edit rng, count))
        :incident(random_upset(edit rng, count), others)
      }
    })

    if rng.chance(0.04) {
      actions.push(:prune(rng.below(count), FewSaves(1 + rng.below(3))))
    }
  }

  check_against_model(policy, count, actions, seed, 20)
}

// Generated lists crash too often for long chains of dependencies to form.
test "the cluster agrees with the model on long scripts with few crashes" {
  set_time_limit(120s)
  (policy, count) = (each(Policy.all), each(1..=5))
  for seed in 0..200 { check_long_script(policy, count, seed) }
}

// A harsher world than the command's. Nodes work whenever they aren't paused, even in the middle of
// someone else's recovery, and anything that was ever sent may arrive again at any time.
type Scramble {
  nodes: List<Node>,
  model: Model,
  packets: List<Packet> = [],
  messages: List<Message> = [],
  delivered: Set<Int> = Set(),  // These copies have reached a node that was at work.
  finished_rounds: Size = 0,
  arrivals: Int = 0,  // This stands for a line's number, in the name of a forced save.
}

// Has a node act, and checks that it doesn't go back further than the model would.
fn Scramble.act(edit self, id: Size, is_crash: Bool, action: fn(edit Node) -> List<Effect>) {
  incarnation = @nodes[id].worker.incarnation
  for effect in action(edit @nodes[id]) {
    if effect is :transmit(packet) { @packets.push(packet) }
    if effect is :resend(message) { @messages.push(message) }
  }

  after = @nodes[id].worker
  if after.incarnation == incarnation { return }
  required = @model.recovered(if is_crash { [id] } else { [] })
  at = @model.pasts[id].find(:saved(after.saves[after.saves.size - 1].name))
    else panic("no such save")
  expect at + 1 >= required[id].size
  @model.pasts[id].truncate(at + 1)
  _ = @model.stand_ins.swap_remove(id)
}

fn Scramble.deliver_packet(edit self, at: Int) {
  packet = @packets[at]
  was_busy = not @nodes[packet.to].is_idle()
  @act(packet.to, false, (edit each) => each.handle(packet))
  if was_busy and packet.body is :reply(:resumed) and @nodes[packet.to].is_idle() {
    @finished_rounds += 1
  }
}

fn Scramble.deliver_message(edit self, at: Int) {
  message = @messages[at]
  @arrivals += 1
  receipt = @nodes[message.to].receive(message, @arrivals) else return
  @delivered.add(at)
  if receipt != :accepted { return }
  expect not @model.pasts[message.to].has(:received(message.name))
  _ = @model.accept(message.to, message.name, @arrivals)
  if @model.policy is not :free {
    expect @nodes[message.to].worker.saves.last()?.name == newest_save(@model.pasts[message.to])
  }
}

// This is usually one of the last few, so that rounds get somewhere.
fn Scramble.recent(self, edit rng: random.Rng, count: Size) -> Int {
  count - 1 - rng.below(if rng.chance(0.9) { min(count, 2 * @nodes.size) } else { count })
}

fn Scramble.take_turn(edit self, edit rng: random.Rng, name: Str) {
  id = rng.below(@nodes.size)
  is_working = @nodes[id].phase is :working

  // A larger cluster's rounds take longer, so it gets more turns that just deliver a packet.
  match rng.below(200 * max(@nodes.size - 2, 1)) {
    0 | 1 => @act(id, true, (edit each) => each.restart())
    2 => @act(id, false, (edit each) => each.tidy())
    3..=18 if is_working => {
      @messages.push(@nodes[id].send(name, rng.below(@nodes.size)))
      @model.send(id, name)
    }
    19..=26 if is_working => { expect @nodes[id].save(name) == @model.save(id, name) }
    27..=59 if @messages.size > 0 => @deliver_message(@recent(edit rng, @messages.size))
    60..=79 => for _ in 0..6 { @act(id, false, (edit each) => each.tick()) }
    80 => @act(id, false, (edit each) => each.prune(FewSaves(1 + rng.below(2))))
    else => if @packets.size > 0 { @deliver_packet(@recent(edit rng, @packets.size)) }
  }
}

// Returns how many rounds finished in the thick of it.
fn check_scramble(policy: Policy, count: WorkerCount, seed: Int) -> Size {
  var rng = random.new(seed)
  var world = Scramble {
    nodes: List.filled_by(count, id => Node.new(id, count, policy)),
    model: Model(count, policy),
  }

  for turn in 0..800 * max(count - 2, 1) {
    world.take_turn(edit rng, "n{turn}")
    if world.nodes.all(each => each.phase is :working) { expect is_compatible(world.model.pasts) }
  }

  finished_rounds = world.finished_rounds

  // Once the network behaves, one retry finishes the recovery.
  var next = world.packets.size
  for id in 0..count {
    for _ in 0..node.retry_ticks { world.act(id, false, (edit each) => each.tick()) }
  }

  while next < world.packets.size {
    world.deliver_packet(next)
    next += 1
  }

  expect world.nodes.all(each => each.is_idle())

  // Nothing in flight depends on the network repeating a copy that has arrived already.
  for at in 0..world.messages.size {
    if not world.delivered.has(at) { world.deliver_message(at) }
  }

  expect not world.messages.any(message => world.model.is_in_flight(message.name))

  // Every message that still stands can then be received, and no other can.
  for at in 0..world.messages.size { world.deliver_message(at) }
  expect is_compatible(world.model.pasts)
  expect not world.messages.any(message => world.model.is_in_flight(message.name))
  world.model.check_no_save_is_useless()
  finished_rounds
}

test "the rules hold while work, crashes and recoveries all overlap" {
  set_time_limit(120s)
  (policy, count) = (each(Policy.all), each(1..=5))
  var finished_rounds = 0
  for seed in 0..150 { finished_rounds += check_scramble(policy, count, seed) }

  // If crashes overtook nearly every round, this would test very little.
  expect finished_rounds >= 150
}
