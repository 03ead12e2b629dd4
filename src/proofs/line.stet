part of line

spec fn grows_between(histories: [History], worker: Int, other: Int, from: Int, to: Int) -> Bool {
  heard(histories, worker, from, other) <= heard(histories, worker, to, other)
    and sent(histories, worker, from, other) <= sent(histories, worker, to, other)
}

// Counts that grow from each state to the next grow along the whole history.
proof fn growth_adds_up(histories: [History]) {
  require every worker in 0..histories.size {
    every other in 0..histories.size {
      every at in 1..histories[worker].states.size {
        grows_between(histories, worker, other, at - 1, at)
      }
    }
  }

  claim only_grows(histories)

  prove every worker in 0..histories.size {
    every other in 0..histories.size {
      every later in 0..histories[worker].states.size {
        every earlier in 0..later { grows_between(histories, worker, other, earlier, later) }
      }
    }
  } by {
    growth_up_to(histories, worker, other, earlier, later)
  }
}

proof fn growth_up_to(histories: [History], worker: Int, other: Int, from: Int, to: Int) {
  require every at in from + 1..to + 1 { grows_between(histories, worker, other, at - 1, at) }
  require from <= to
  claim grows_between(histories, worker, other, from, to)
  decreases to - from

  if from < to { growth_up_to(histories, worker, other, from, to - 1) }
}
