// Why a prune's outlook is part of a plan, although the prune never works out the rest of it.
part of line

// Within any limit that has a compatible line, one of those is the latest. If the limit isn't
// compatible itself, someone has an orphan there, and so is earlier on all of them.
proof fn has_latest_line(histories: [History], limit: [Size], floor: [Size]) {
  require only_grows(histories), is_line(histories, limit)
  require is_compatible(histories, floor), is_no_later(floor, limit)
  decreases limit.sum()
  claim any latest: Line { is_latest_within(histories, limit, latest) }

  if is_compatible(histories, limit) { return }

  prove every sender in 0..limit.size {
    every receiver in 0..limit.size {
      if heard(histories, receiver, limit[receiver], sender)
          > sent(histories, sender, limit[sender], receiver) {
        any latest: Line { is_latest_within(histories, limit, latest) }
      }
    }
  } by {
    if heard(histories, receiver, limit[receiver], sender)
        > sent(histories, sender, limit[sender], receiver) {
      spec lower = limit.with_item_at(receiver, limit[receiver] - 1)
      prove is_forced(histories, limit, lower)
      has_latest_line(histories, lower, floor)
    }
  }
}

spec fn is_latest_within(histories: [History], limit: [Size], line: [Size]) -> Bool {
  is_compatible(histories, line) and is_no_later(line, limit) and is_forced(histories, limit, line)
}

spec fn are_fallbacks(histories: [History], line: [Size], count: Int, fallbacks: [Line]) -> Bool {
  fallbacks.size == count
    and every crashed, fallback in fallbacks { is_fallback(histories, line, crashed, fallback) }
}

// If some saves are compatible, each of the first `count` workers' crashes has a fallback.
proof fn has_fallbacks(histories: [History], line: [Size], floor: [Size], count: Size) {
  require only_grows(histories), is_line(histories, line), count <= line.size <= 1 << 48
  require is_compatible(histories, floor)
  require every crashed in 0..line.size { survives_crash(histories, line, crashed, floor) }
  decreases count
  claim any fallbacks: List<Line> { are_fallbacks(histories, line, count, fallbacks) }

  if count == 0 {
    prove are_fallbacks(histories, line, 0, [])
    return
  }

  spec crashed = count - 1
  spec limit = line.with_item_at(crashed, saves_left(histories, line, crashed) - 1)
  has_fallbacks(histories, line, floor, crashed)
  has_latest_line(histories, limit, floor)
  prove every earlier: List<Line> {
    every latest: Line {
      if are_fallbacks(histories, line, crashed, earlier)
          and is_latest_within(histories, limit, latest) {
        any fallbacks: List<Line> { are_fallbacks(histories, line, count, fallbacks) }
      }
    }
  } by {
    prove are_fallbacks(histories, line, count, earlier + [latest])
  }
}
