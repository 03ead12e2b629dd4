// Compares the cluster with a slow model that's written from the spec's words. The model sees
// everything, never discards a save, and tries every combination of saves.
import random
import ./cluster { Cluster, Step, Trigger }
import ./network { Network }

type Id = Int where 0 <= it <= 2
type Loss = Int where 0 <= it <= 60

type Action = send(from: Id, to: Id) | save(Id) | deliver(which: u8) | incident(Upset, List<Upset>)

data Upset { worker: Id, is_crash: Bool, tick: u8 }

// All that each worker has done and not undone.
type Model { pasts: List<List<Step>> = [[:saved("start")], [:saved("start")], [:saved("start")]] }

fn is_compatible(pasts: [List<Step>]) -> Bool {
  pasts.all(past => past.all(step => {
    :received(name) = step else return true
    pasts.any(other => other.has(:sent(name)))
  }))
}

// The latest compatible pasts. A worker can go back to any save, or stay put if it hasn't crashed.
fn Model.recovered(self, crashed: [Int]) -> List<List<Step>> {
  var choices = List<List<List<Step>>>(), compatible = List<List<List<Step>>>()
  for id, past in @pasts {
    var mine = List<List<Step>>()
    for at, step in past {
      if step is :saved(_) or (at == past.size - 1 and not crashed.has(id)) {
        mine.push(past[..at + 1])
      }
    }

    choices.push(mine)
  }

  for a in choices[0] {
    for b in choices[1] {
      for c in choices[2] {
        if is_compatible([a, b, c]) { compatible.push([a, b, c]) }
      }
    }
  }

  best = compatible.last() else panic("the start is always compatible")
  expect compatible.all(other => [0, 1, 2].all(id => other[id].size <= best[id].size))
  best
}

// The saves that some set of crashes would lead a worker back to.
fn Model.needed_saves(self) -> List<Set<Text>> {
  var needed = List.filled(3, Set<Text>())
  crash_sets: List<List<Int>> = [[0], [1], [2], [0, 1], [0, 2], [1, 2], [0, 1, 2]]
  for crashed in crash_sets {
    for id, past in @recovered(crashed) {
      if past.last() is some(:saved(name)) { needed[id].add(name) }
    }
  }

  needed
}

fn Model.is_in_flight(self, name: Str) -> Bool {
  @pasts.any(past => past.has(:sent(name))) and not @pasts.any(past => past.has(:received(name)))
}

data Sent { name: Text, from: Size, to: Size }

fn check_incident(edit real: Cluster, edit model: Model, upsets: [Upset], sent: [Sent]) {
  triggers = upsets.map(upset => Trigger {
    worker: upset.worker,
    cause: if upset.is_crash { :crash } else { :tidy },
    tick: upset.tick,
  })

  fates = real.run_incident(triggers).fates
  crashed: List<Int> = upsets.filter(upset => upset.is_crash).map(upset => Int(upset.worker))
  before = model.pasts
  model.pasts = model.recovered(crashed)
  needed = model.needed_saves()
  for id, past in model.pasts {
    expect fates[id].undone == before[id][past.size..]
    expect (fates[id].restored is not none) == (crashed.has(id) or past != before[id])
    expect Set.of(real.nodes[id].worker.saves.map(save => save.name)) == needed[id]
    expect Set.of(fates[id].kept.map(save => save.name)) == needed[id]
    in_flight = sent.filter(each => each.from == id and model.is_in_flight(each.name))
    expect fates[id].resent.map(message => message.name).sorted()
      == if crashed.is_empty() { [] } else { in_flight.map(each => each.name).sorted() }
  }
}

// The nodes' own memories, and not just the observer's notes, have to match.
fn check_memories(real: Cluster, model: Model, sent: [Sent]) {
  for from in 0..3 {
    for to in 0..3 {
      standing = sent.filter(
        each => each.from == from and each.to == to and model.pasts[from].has(:sent(each.name))
      )
      inbox = real.nodes[to].worker.present.inboxes[from]
      expect real.nodes[from].worker.present.sent[to] == standing.size
      expect inbox.highest <= standing.size
      for at, each in standing {
        expect inbox.has(at + 1) == model.pasts[to].has(:received(each.name))
      }
    }
  }
}

fn check_against_model(actions: [Action], seed: Int, loss: Loss) {
  var real = Cluster.new(3, Network.new(seed, loss)), model = Model {}, sent = List<Sent>()
  for at, action in actions {
    match action {
      :send(from, to) => {
        real.send(from, "m{at}", to)
        model.pasts[from].push(:sent("m{at}"))
        sent.push(Sent { name: "m{at}", from, to })
      }
      :save(id) => {
        real.save(id, "s{at}")
        model.pasts[id].push(:saved("s{at}"))
      }
      :deliver(which) => {
        if sent.is_empty() { continue }
        Sent { name, from, to } = sent[sent.size - 1 - Int(which) % sent.size]
        accepted = real.deliver(name).count(receipt => receipt is :accepted)
        expect accepted == if model.is_in_flight(name) { 1 } else { 0 }
        expect real.is_abandoned(name) == not model.pasts[from].has(:sent(name))
        if model.is_in_flight(name) { model.pasts[to].push(:received(name)) }
      }
      :incident(first, others) => check_incident(edit real, edit model, others + [first], sent)
    }

    check_memories(real, model, sent)
  }
}

test "the cluster agrees with the model" (actions: List<Action>, seed: Int, loss: Loss) {
  set_time_limit(120s)
  check_against_model(actions, seed, loss)
}

fn random_upset(edit rng: random.Rng) -> Upset {
  Upset { worker: rng.below(3), is_crash: rng.chance(0.6), tick: u8(rng.below(60)) }
}

// Generated lists crash too often for long chains of dependencies to form.
test "the cluster agrees with the model on long scripts with few crashes" {
  set_time_limit(120s)
  for seed in 0..200 {
    var rng = random.new(seed), actions = List<Action>()
    for _ in 0..70 {
      actions.push(match rng.below(100) {
        0..=31 => :send(rng.below(3), rng.below(3))
        32..=74 => :deliver(u8(rng.below(4)))
        75..=93 => :save(rng.below(3))
        else => {
          others = List.filled_by(rng.below(3), _ => random_upset(edit rng))
          :incident(random_upset(edit rng), others)
        }
      })
    }

    check_against_model(actions, seed, 20)
  }
}
