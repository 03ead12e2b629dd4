// A slow model that's written from the spec's words. It sees everything, never discards a save, and
// tries every combination of saves. comparison.tests and scramble.tests hold the real code to it.
import ./cluster { ForcedSave, Step }
import ./worker { Policy }

// With more workers, there would be too many combinations to try.
pub type WorkerCount = Int where 1 <= it <= 5

// All that each worker has done and not undone.
pub type Pasts = List<List<Step>>

pub data Model {
  policy: Policy,
  pasts: Pasts,
  stamps: Map<Text, Int> = Map(),     // The level of each message and save, whose names all differ.
  stand_ins: Map<Int, Text> = Map(),  // The key is a worker that's due to skip a save.
}

pub fn Model.new(worker_count: Size, policy: Policy) -> Model {
  var model = Model { policy, pasts: List.filled_by(worker_count, _ => [Step.saved("start")]) }
  model.stamps["start"] = 0
  model
}

// A worker has the highest level that's in its past, so going back needs no rule of its own.
pub fn Model.level(self, id: Int) -> Int {
  levels = @pasts[id].map(step => match step {
    :sent(name) | :received(name) | :saved(name) => @stamps[name]
  })

  levels.max() else panic("every past has a start")
}

pub fn Model.send(edit self, id: Int, name: Str) {
  @stamps[name] = @level(id)
  @pasts[id].push(:sent(name))
}

pub fn Model.save(edit self, id: Int, name: Str) -> Text? {
  if @stand_ins.swap_remove(id) is some(stand_in) { return stand_in }
  @stamps[name] = @level(id) + 1
  @pasts[id].push(:saved(name))
  none
}

pub fn Model.accept(edit self, id: Int, message: Str, line_number: Int) -> ForcedSave? {
  (level, level_before) = (@stamps[message], @level(id))
  has_sent = @pasts[id].last_where(step => step is not :received(_)) is some(:sent(_))
  var forced: ForcedSave? = none
  if @policy is not :free and level > level_before and has_sent {
    name = "forced#{line_number}"
    @stamps[name] = level
    @pasts[id].push(:saved(name))
    forced = ForcedSave { name, level, level_before }
    if @policy is :lean { @stand_ins[id] = name }
  }

  @pasts[id].push(:received(message))
  forced
}

pub fn newest_save(past: [Step]) -> Text {
  some(:saved(name)) = past.last_where(step => step is :saved(_)) else panic("there's no start")
  name
}

pub fn is_compatible(pasts: [List<Step>]) -> Bool {
  pasts.all(past => past.all(step => {
    :received(name) = step else return true
    pasts.any(other => other.has(:sent(name)))
  }))
}

// Every compatible way for each worker to go back to a save or stay put.
fn Model.compatible_choices(self) -> List<Pasts> {
  var choices: List<Pasts> = [[]]
  for past in @pasts {
    var longer = List<Pasts>()
    for at, step in past {
      if step is not :saved(_) and at < past.size - 1 { continue }
      for choice in choices {
        var extended = copy choice
        extended.push(past[..at + 1])
        longer.push(extended)
      }
    }

    choices = longer
  }

  choices.filter(choice => is_compatible(choice))
}

// The latest of the choices in which everyone who has crashed is at a save.
fn latest(choices: [Pasts], crashed: [Int]) -> Pasts {
  var best: Pasts? = none
  for choice in reverse choices {
    if not crashed.all(id => choice[id].last() is some(:saved(_))) { continue }
    if best is some(pasts) {
      for id, past in pasts { expect choice[id].size <= past.size }
    } else {
      best = choice
    }
  }

  best else panic("the start is always compatible")
}

pub fn Model.recovered(self, crashed: [Int]) -> Pasts { latest(@compatible_choices(), crashed) }

// The saves that some set of crashes would lead a worker back to.
pub fn Model.needed_saves(self) -> List<Set<Text>> {
  var needed = List.filled(@pasts.size, Set<Text>()), crash_sets: List<List<Int>> = [[]]
  for id in 0..@pasts.size { crash_sets += crash_sets.map(others => others + [id]) }
  choices = @compatible_choices()
  for crashed in crash_sets[1..] {
    for id, past in latest(choices, crashed) {
      if past.last() is some(:saved(name)) { needed[id].add(name) }
    }
  }

  needed
}

// For each worker, the saves that a single crash would send it back to, and whose crash that is.
pub fn Model.culprits(self) -> List<Map<Text, List<Size>>> {
  var culprits = List.filled(@pasts.size, Map<Text, List<Size>>())
  choices = @compatible_choices()
  for crashed in 0..@pasts.size {
    for id, past in latest(choices, [crashed]) {
      if (id == crashed or past != @pasts[id]) and past.last() is some(:saved(name)) {
        culprits[id].get_or_insert(name, []).push(crashed)
      }
    }
  }

  culprits
}

pub fn Model.is_in_flight(self, name: Str) -> Bool {
  @pasts.any(past => past.has(:sent(name))) and not @pasts.any(past => past.has(:received(name)))
}

// Whoever crashes alone would go back to its newest save, and each older save has its use too.
pub fn Model.check_no_save_is_useless(self) {
  if @policy is :free { return }
  choices = @compatible_choices()
  for id, past in @pasts {
    expect newest_save(latest(choices, [id])[id]) == newest_save(past)
    for at, step in past {
      if step is :saved(_) { expect choices.any(choice => choice[id].size == at + 1) }
    }
  }
}
