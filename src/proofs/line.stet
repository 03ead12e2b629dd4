part of line

spec fn grows_between(histories: [History], worker: Int, other: Int, from: Int, to: Int) -> Bool {
  heard(histories, worker, from, other) <= heard(histories, worker, to, other)
    and sent(histories, worker, from, other) <= sent(histories, worker, to, other)
}

// Counts that grow from each state to the next grow along the whole history.
proof fn growth_adds_up(histories: [History]) {
  require every worker in 0..histories.size {
    every other in 0..histories.size {
      every at in 1..histories[worker].size() {
        grows_between(histories, worker, other, at - 1, at)
      }
    }
  }

  claim only_grows(histories)
}
