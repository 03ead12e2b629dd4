// Runs the same actions on a cluster and on the slow model, and compares them after each one.
import random
import ./cluster { Cluster, Fate, Step, Trigger }
import ./model { Model, Pasts, WorkerCount, newest_save }
import ./network { Network }
import ./node { KeptSave }
import ./protocol { Reason }
import ./worker { Policy }

type Id = Int where 0 <= it <= 4  // In a smaller cluster, this wraps around.
type Loss = Int where 0 <= it <= 60
type FewSaves = u32 where 1 <= it <= 3

type Action =
  | send(from: Id, to: Id)
  | save(Id)
  | prune(Id, FewSaves)
  | deliver(which: u8)
  | incident(Upset, List<Upset>)

data Upset { worker: Id, is_crash: Bool, tick: u8 }

data Sent { name: Text, from: Size, to: Size }

// The receiver did have the message, the sender did send it after that save, and both were undone.
fn check_reason(reason: Reason, before: Pasts, after: Pasts) {
  Reason { receiver, ruled_out, message, sender, sender_save } = reason
  unusable = if ruled_out is some(name) {
    position(before[receiver], :saved(name))
  } else {
    before[receiver].size - 1
  }

  expect after[receiver].size <= position(before[receiver], :received(message)) <= unusable
  save = position(before[sender], :saved(sender_save))
  expect after[sender].size - 1 <= save < position(before[sender], :sent(message))
}

fn position(past: [Step], step: Step) -> Size {
  past.find(step) else panic("the worker never did that")
}

// Each save that a worker gave up has a reason, and so has unsaved work that no crash explains.
fn check_all_explained(fate: Fate, held: [Text], has_crashed: Bool, ruled_out: [Text?]) {
  for name in held {
    if fate.undone.has(:saved(name)) { expect ruled_out.has(name) or fate.discarded.has(name) }
  }

  if fate.restored is none { expect ruled_out.is_empty() }
  if fate.undone.last() is some(step) and not has_crashed {
    expect not ruled_out.is_empty()
    if step is not :saved(_) { expect ruled_out.has(none) }
  }
}

fn check_incident(edit real: Cluster, edit model: Model, upsets: [Upset], sent: [Sent]) {
  triggers = upsets.map(upset => Trigger {
    worker: upset.worker % model.pasts.size,
    cause: if upset.is_crash { :crash } else { :tidy },
    tick: upset.tick,
  })

  held = real.nodes.map(each => each.worker.saves.map(save => save.name))
  cluster.Incident { events, fates } = real.run_incident(triggers)
  crashed: List<Int> = triggers.filter(each => each.cause is :crash).map(each => Int(each.worker))
  before = model.pasts
  if model.policy is not :free and not crashed.is_empty() {
    expect crashed.any(id => fates[id].restored == newest_save(before[id]))
  }

  model.pasts = model.recovered(crashed)
  model.stand_ins.retain((id, _) => not crashed.has(id) and model.pasts[id] == before[id])
  (needed, culprits) = (model.needed_saves(), model.culprits())
  var reasons = List<Reason>()
  for event in events {
    if event.what is :traced(traced) { reasons += traced }
  }

  for reason in reasons { check_reason(reason, before, model.pasts) }
  for id, past in model.pasts {
    ruled_out = reasons.filter(reason => reason.receiver == id).map(reason => reason.ruled_out)
    check_all_explained(fates[id], held[id], crashed.has(id), ruled_out)

    // One round may discard a save, and a later one go back past it.
    discarded =
      fates[id].discarded.filter(name => upsets.size == 1 or not fates[id].undone.has(:saved(name)))
    expect discarded.sorted()
      == held[id].filter(name => past.has(:saved(name)) and not needed[id].has(name)).sorted()
    expect fates[id].undone == before[id][past.size..]
    expect (fates[id].restored is not none) == (crashed.has(id) or past != before[id])
    expect Set.of(real.nodes[id].worker.saves.map(save => save.name)) == needed[id]
    expect Set.of(fates[id].kept.map(save => save.name)) == needed[id]
    expect Map.of(fates[id].kept, save => (save.name, save.needed_for)) == culprits[id]
    in_flight = sent.filter(each => each.from == id and model.is_in_flight(each.name))
    expect fates[id].resent.map(message => message.name).sorted()
      == if crashed.is_empty() { [] } else { in_flight.map(each => each.name).sorted() }
  }
}

// Just the older saves that no set of crashes needs go, and nothing else about any worker changes.
fn check_prune(edit real: Cluster, model: Model, owner: Size, keep_count: FewSaves) {
  before = real.nodes.map(each => each.worker)
  held = before[owner].saves.map(save => save.name)
  older = held[..max(held.size - keep_count, 0)]
  (needed, culprits) = (model.needed_saves()[owner], model.culprits()[owner])
  fates = real.prune(owner, keep_count).fates
  var expected = List.filled(before.size, Fate {})
  for name in older {
    if needed.has(name) {
      expected[owner].kept.push(KeptSave { name, needed_for: culprits[name] })
    } else {
      expected[owner].discarded.push(name)
    }
  }

  expect fates == expected
  for id, was in before {
    now = real.nodes[id].worker
    expect now.saves.value == was.saves.filter(save => not expected[id].discarded.has(save.name))
    expect (now.present, now.level, now.stand_in, now.incarnation)
      == (was.present, was.level, was.stand_in, was.incarnation)
  }
}

// The nodes' own memories, and not just the observer's notes, have to match.
fn check_memories(real: Cluster, model: Model, sent: [Sent]) {
  for from in 0..model.pasts.size {
    if model.policy is not :free { expect real.nodes[from].worker.level == model.level(from) }
    for to in 0..model.pasts.size {
      standing = sent.filter(
        each => each.from == from and each.to == to and model.pasts[from].has(:sent(each.name))
      )
      inbox = real.nodes[to].worker.present.inboxes[from]
      expect real.nodes[from].worker.present.sent[to] == standing.size
      expect inbox.highest <= standing.size
      for at, each in standing {
        expect inbox.has(at + 1) == model.pasts[to].has(:received(each.name))
      }
    }
  }
}

fn check_against_model(
  policy: Policy,
  count: WorkerCount,
  actions: [Action],
  seed: Int,
  loss: Loss,
) {
  var real = Cluster.new(count, Network.new(seed, loss), policy)
  var model = Model(count, policy), sent = List<Sent>()
  for at, action in actions {
    match action {
      :send(sender, receiver) => {
        (from, to) = (sender % count, receiver % count)
        real.send(from, "m{at}", to)
        model.send(from, "m{at}")
        sent.push(Sent { name: "m{at}", from, to })
      }
      :save(owner) => {
        id = owner % count
        expect real.save(id, "s{at}") == model.save(id, "s{at}")
      }
      :prune(owner, keep_count) => check_prune(edit real, model, owner % count, keep_count)
      :deliver(which) => {
        if sent.is_empty() { continue }
        Sent { name, from, to } = sent[sent.size - 1 - Int(which) % sent.size]
        delivery = real.deliver(name, at)
        accepted = delivery.receipts.count(receipt => receipt is :accepted)
        expect accepted == if model.is_in_flight(name) { 1 } else { 0 }
        expect real.is_abandoned(name) == not model.pasts[from].has(:sent(name))
        forced = if model.is_in_flight(name) { model.accept(to, name, at) } else { none }
        expect delivery.forced == forced
      }
      :incident(first, others) => check_incident(edit real, edit model, others + [first], sent)
    }

    check_memories(real, model, sent)
  }

  model.check_no_save_is_useless()
}

test "the cluster agrees with the model" (
  count: WorkerCount,
  actions: List<Action>,
  seed: Int,
  loss: Loss,
) {
  set_time_limit(120s)
  check_against_model(each(Policy.all), count, actions, seed, loss)
}

fn random_upset(edit rng: random.Rng, count: WorkerCount) -> Upset {
  Upset { worker: rng.below(count), is_crash: rng.chance(0.6), tick: u8(rng.below(60)) }
}

fn check_long_script(policy: Policy, count: WorkerCount, seed: Int) {
  var rng = random.new(seed), actions = List<Action>()
  for _ in 0..70 {
    actions.push(match rng.below(100) {
      0..=31 => :send(rng.below(count), rng.below(count))
      32..=74 => :deliver(u8(rng.below(4)))
      75..=93 => :save(rng.below(count))
      else => {
        others = List.filled_by(rng.below(3), _ => random_upset(edit rng, count))
        :incident(random_upset(edit rng, count), others)
      }
    })

    if rng.chance(0.04) {
      actions.push(:prune(rng.below(count), FewSaves(1 + rng.below(3))))
    }
  }

  check_against_model(policy, count, actions, seed, 20)
}

// Generated lists crash too often for long chains of dependencies to form.
test "the cluster agrees with the model on long scripts with few crashes" {
  set_time_limit(120s)
  (policy, count) = (each(Policy.all), each(1..=5))
  for seed in 0..200 { check_long_script(policy, count, seed) }
}
