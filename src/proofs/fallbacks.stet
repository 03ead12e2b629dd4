// Why the fallbacks cover every later recovery.
//
// Say that a worker is *thrown back* if the later line puts it on one of today's saves. Move each
// such worker to the earliest save that it has on the fallback of any thrown-back worker. That's no
// earlier than it was, and the result is compatible. But the later line is *settled*, so nobody
// moved, and each was on a fallback already.
part of line

spec fn is_thrown_back(histories: [History], line: [Size], later: [Size], worker: Int) -> Bool {
  0 <= worker < later.size and later[worker] < saves_left(histories, line, worker)
}

// The later line is compatible, and nobody who's thrown back could use a later save of today's. A
// later recovery's line is settled, since it's the latest compatible one, and so are its fallbacks.
spec fn is_settled(histories: [History], line: [Size], future: [History], later: [Size]) -> Bool {
  is_compatible(future, later) and every other: Line {
    if is_compatible(future, other) and every worker in 0..later.size {
      other[worker] == later[worker] or is_thrown_back(histories, line, other, worker)
    } {
      is_no_later(other, later)
    }
  }
}

spec fn position_on(fallbacks: [Line], crashed: Int, worker: Int) -> Size {
  fallback = fallbacks.get(crashed) else return 0
  fallback.get(worker) else 0
}

// Of the worker and the first `count` that are thrown back, whose crash sends the worker furthest.
spec fn worst_crash(
  histories: [History],
  line: [Size],
  fallbacks: [Line],
  later: [Size],
  worker: Int,
  count: Int,
) -> Int {
  claim result == worker or is_thrown_back(histories, line, later, result)
  claim every crashed in 0..count {
    if is_thrown_back(histories, line, later, crashed) {
      position_on(fallbacks, result, worker) <= position_on(fallbacks, crashed, worker)
    }
  }

  if count <= 0 { return worker }
  worst = worst_crash(histories, line, fallbacks, later, worker, count - 1)
  is_worse = is_thrown_back(histories, line, later, count - 1)
    and position_on(fallbacks, count - 1, worker) < position_on(fallbacks, worst, worker)
  if is_worse { count - 1 } else { worst }
}

// The later line, with everyone who isn't thrown back put on today's line, is compatible today.
proof fn today_is_compatible(
  histories: [History],
  line: [Size],
  future: [History],
  later: [Size],
  today: [Size],
) {
  require only_grows(histories), is_compatible(histories, line)
  require is_future(histories, line, future), is_compatible(future, later)
  require today.size == line.size
  require every worker in 0..line.size {
    today[worker]
      == if is_thrown_back(histories, line, later, worker) { later[worker] } else { line[worker] }
  }

  claim is_compatible(histories, today) and is_no_later(today, line)
}

// The later line stays compatible if each thrown-back worker moves up to its worst fallback.
proof fn moved_is_compatible(
  histories: [History],
  line: [Size],
  fallbacks: [Line],
  future: [History],
  later: [Size],
  moved: [Size],
) {
  require only_grows(histories), is_compatible(histories, line)
  require is_future(histories, line, future), is_compatible(future, later)
  require moved.size == line.size, fallbacks.size == line.size
  require every fallback in fallbacks { is_compatible(histories, fallback) }
  require every worker in 0..line.size {
    if is_thrown_back(histories, line, later, worker) {
      spec worst = worst_crash(histories, line, fallbacks, later, worker, line.size)
      later[worker] <= moved[worker] < saves_left(histories, line, worker)
        and moved[worker] == position_on(fallbacks, worst, worker)
    } else {
      moved[worker] == later[worker]
    }
  }

  claim is_compatible(future, moved)

  prove every sender in 0..line.size {
    every receiver in 0..line.size {
      heard(future, receiver, moved[receiver], sender)
        <= sent(future, sender, moved[sender], receiver)
    }
  } by {
    prove has_no_orphans_from(histories, line, sender)
    if not is_thrown_back(histories, line, later, receiver) {
      prove sent(future, sender, later[sender], receiver)
        <= sent(future, sender, moved[sender], receiver)
    } else if is_thrown_back(histories, line, later, sender) {
      spec worst = worst_crash(histories, line, fallbacks, later, sender, line.size)
      prove moved[receiver] <= position_on(fallbacks, worst, receiver)
    }
  }
}

proof fn fallbacks_cover(
  histories: [History],
  line: [Size],
  fallbacks: [Line],
  future: [History],
  later: [Size],
) {
  require only_grows(histories), is_compatible(histories, line)
  require line.size <= 1 << 48, fallbacks.size == line.size
  require every crashed, fallback in fallbacks { is_fallback(histories, line, crashed, fallback) }
  require is_future(histories, line, future), is_settled(histories, line, future, later)
  claim is_covered(histories, line, fallbacks, later)

  spec today = range_list(0, line.size)
    .map(worker => if is_thrown_back(histories, line, later, worker) {
      later[worker]
    } else {
      line[worker]
    })

  today_is_compatible(histories, line, future, later, today)

  // That line survives the crash of each thrown-back worker, so it's no later than their fallbacks.
  prove every crashed in 0..line.size {
    if is_thrown_back(histories, line, later, crashed) { is_no_later(today, fallbacks[crashed]) }
  }

  spec moved = range_list(0, line.size)
    .map(worker => if is_thrown_back(histories, line, later, worker) {
      position_on(
        fallbacks,
        worst_crash(histories, line, fallbacks, later, worker, line.size),
        worker,
      )
    } else {
      later[worker]
    })

  moved_is_compatible(histories, line, fallbacks, future, later, moved)

  // The later line is settled, so nobody moved.
  prove is_no_later(moved, later)
}

// `moved` is compatible, and lies between `other` and the plan's line. Each worker that `other`
// has at a save is at one that the plan keeps.
pub spec fn is_kept_version(
  histories: [History],
  plan: Plan,
  other: [Size],
  moved: [Size],
) -> Bool {
  is_compatible(histories, moved)
    and is_no_later(other, moved)
    and is_no_later(moved, plan.line)
    and every worker in 0..other.size {
      if is_thrown_back(histories, plan.line, other, worker) {
        is_thrown_back(histories, plan.line, moved, worker)
          and any fallback in plan.fallbacks { fallback.get(worker) == moved[worker] }
      }
    }
}

pub proof fn kept_saves_will_do(histories: [History], plan: Plan, other: [Size]) {
  require only_grows(histories), is_plan(histories, plan)
  require is_compatible(histories, other), is_no_later(other, plan.line)
  claim any moved: Line { is_kept_version(histories, plan, other, moved) }

  spec (line, fallbacks) = (plan.line, plan.fallbacks)
  prove every crashed in 0..line.size {
    if is_thrown_back(histories, line, other, crashed) { is_no_later(other, fallbacks[crashed]) }
  }

  spec moved = range_list(0, line.size)
    .map(worker => if is_thrown_back(histories, line, other, worker) {
      position_on(
        fallbacks,
        worst_crash(histories, line, fallbacks, other, worker, line.size),
        worker,
      )
    } else {
      other[worker]
    })

  prove is_no_later(other, moved)
  prove is_no_later(moved, line)
  prove every sender in 0..line.size {
    every receiver in 0..line.size {
      heard(histories, receiver, moved[receiver], sender)
        <= sent(histories, sender, moved[sender], receiver)
    }
  } by {
    if not is_thrown_back(histories, line, other, receiver) {
      prove sent(histories, sender, other[sender], receiver)
        <= sent(histories, sender, moved[sender], receiver)
    } else if is_thrown_back(histories, line, other, sender) {
      spec worst = worst_crash(histories, line, fallbacks, other, sender, line.size)
      prove moved[receiver] <= position_on(fallbacks, worst, receiver)
    }
  }

  prove is_kept_version(histories, plan, other, moved)
}
