// Why a Team's crashed worker never has to go past its newest save.
//
// Each level has a *cut*, which is a compatible set of states, one for each worker. A worker that
// has reached the level is marked at a save, and has sent nothing of a lower level since. The
// others are marked where they are now. A newest save is on the cut for its own level.
part of team

spec fn heard_from(then: State, sender: Int) -> Int { then.inboxes.get(sender)?.highest else 0 }
spec fn sent_to(then: State, receiver: Int) -> Int { then.sent.get(receiver) else 0 }

spec fn has_no_orphans(states: [State]) -> Bool {
  every receiver in 0..states.size {
    every sender in 0..states.size {
      heard_from(states[receiver], sender) <= sent_to(states[sender], receiver)
    }
  }
}

spec fn is_mark(each: Worker, level: Int, mark: State) -> Bool {
  (if each.level < level {
    identical(mark, each.present)
  } else {
    any save in each.saves { identical(save.state, mark) }
  })
    and every save in each.saves { save.level > level or save.state.steps <= mark.steps }
    and every to, count in each.present.sent {
      every number in sent_to(mark, to) + 1..count + 1 { each.level_of(to, number) >= level }
    }
}

spec fn is_cut(workers: [Worker], level: Int, cut: [State]) -> Bool {
  cut.size == workers.size
    and has_no_orphans(cut)
    and every id, each in workers { is_mark(each, level, cut[id]) }
}

spec fn has_cut(workers: [Worker], level: Size) -> Bool {
  any cut: List<State> { is_cut(workers, level, cut) }
}

spec fn has_cuts(workers: [Worker]) -> Bool {
  every level: Size { has_cut(workers, level) }
}

proof fn start_has_cuts(workers: List<Worker>) {
  require every each in workers {
    each.level == 0
      and each.saves.size == 1
      and identical(each.saves[0].state, each.present)
      and every inbox in each.present.inboxes { inbox.highest == 0 }
  }

  claim has_cuts(workers)

  spec cut = workers.map(each => each.present)
  prove every level: Size { has_cut(workers, level) } by { prove is_cut(workers, level, cut) }
}

// The worker has only sent messages, at its own level.
spec fn has_only_sent(before: Worker, after: Worker) -> Bool {
  after.level == before.level
    and identical(after.saves, before.saves)
    and identical(after.present.inboxes, before.present.inboxes)
    and after.present.sent.size == before.present.sent.size
    and every to, count in before.present.sent {
      count <= after.present.sent[to] and every number in 1..after.present.sent[to] + 1 {
        after.level_of(to, number)
          == if number <= count { before.level_of(to, number) } else { before.level }
      }
    }
}

proof fn sending_keeps_cuts(workers: List<Worker>, id: Size, after: Worker) {
  require has_cuts(workers), id < workers.size, has_only_sent(workers[id], after)
  claim has_cuts(workers.with_item_at(id, after))

  spec next = workers.with_item_at(id, after)
  prove every level: Size {
    every cut: List<State> {
      if is_cut(workers, level, cut) { has_cut(next, level) }
    }
  } by {
    spec mark = if after.level < level { after.present } else { cut[id] }
    prove is_cut(next, level, cut.with_item_at(id, mark))
  }
}

spec fn has_same_log(before: Worker, after: Worker) -> Bool {
  identical(after.present.sent, before.present.sent) and has_same_levels(before, after)
}

// Each message that the worker still remembers sending has the level that it had.
spec fn has_same_levels(before: Worker, after: Worker) -> Bool {
  every to, count in after.present.sent {
    every number in 1..count + 1 { after.level_of(to, number) == before.level_of(to, number) }
  }
}

proof fn accepting_keeps_cuts(
  workers: List<Worker>,
  after: Worker,
  message: Message,
  line_number: Int,
) {
  require has_cuts(workers), message.from < workers.size, message.to < workers.size
  require workers[message.from].stands_by(message)

  spec before = workers[message.to]

  require before.policy is not :free, before.saves.size > 0
  require after.has_caught_up(before, message, line_number), has_same_log(before, after)
  require every sender in 0..workers.size {
    heard_from(after.present, sender) <= heard_from(before.present, sender)
      or sender == message.from and heard_from(after.present, sender) == message.number
  }

  claim has_cuts(workers.with_item_at(message.to, after))

  spec next = workers.with_item_at(message.to, after)
  prove every level: Size {
    every cut: List<State> {
      if is_cut(workers, level, cut) { has_cut(next, level) }
    }
  } by {
    if before.level >= level {
      // The receiver is marked at a save already, so the cut stays as it is.
      prove is_cut(next, level, cut)
    } else if message.level < level {
      // A message of a lower level was sent before its sender's mark.
      prove workers[message.from].level_of(message.to, message.number) == message.level
      prove is_cut(next, level, cut.with_item_at(message.to, after.present))
    } else {
      // Forced or not, the newest save has all that the worker has sent, and lacks the message.
      spec mark = after.saves[after.saves.size - 1].state
      prove is_mark(after, level, mark)
      prove is_cut(next, level, cut.with_item_at(message.to, mark))
    }
  }
}

spec fn is_back_at(before: Worker, position: Int, after: Worker) -> Bool {
  save = before.saves.get(position) else return false
  identical(after.present, save.state)
    and after.level == save.level
    and identical(after.saves, before.saves[..position + 1])
    and has_same_levels(before, after)
}

spec fn has_gone_back(before: Worker, position: Int, after: Worker) -> Bool {
  identical(after.present, before.state_at(position))
    and identical(after.saves, before.saves.first_items(position + 1))
    and (identical(after, before) or is_back_at(before, position, after))
}

// Each history has the worker's saves, and ends with its present unless it has crashed.
spec fn are_histories(workers: [Worker], has_crashed: [Bool], histories: [History]) -> Bool {
  histories.size == workers.size
    and has_crashed.size == workers.size
    and every id, each in workers {
      ends_at(each, histories[id], histories[id].size() - 1, has_crashed[id])
        and (not has_crashed[id] or histories[id].size() == each.saves.size)
    }
}

// The history has the worker's saves, and its present at this position unless that's lost.
spec fn ends_at(each: Worker, history: History, position: Int, is_lost: Bool) -> Bool {
  0 <= position < history.size()
    and each.saves.size == min(history.saves.size, position + 1)
    and each.saves.size > 0
    and every at, save in each.saves { identical(history.at(at), save.state) }
    and (is_lost or identical(history.at(position), each.present))
}

spec fn are_on_line(workers: [Worker], histories: [History], line: [Size]) -> Bool {
  histories.size == workers.size
    and line.size == workers.size
    and every id, each in workers { ends_at(each, histories[id], line[id], false) }
}

// The latest save that holds the mark, or else the limit if the worker is below the level.
spec fn position_of(each: Worker, level: Int, mark: State, limit: Size) -> Size {
  if each.level < level { return limit }
  each.saves.find_last_where(save => save.state.steps == mark.steps) else 0
}

proof fn mark_is_in_history(
  each: Worker,
  level: Int,
  mark: State,
  history: History,
  limit: Size,
  is_lost: Bool,
) {
  require is_mark(each, level, mark), ends_at(each, history, limit, is_lost)
  require not is_lost or each.level >= level

  spec position = position_of(each, level, mark, limit)
  claim position <= limit and identical(history.at(position), mark)
  claim if each.level >= level { position < each.saves.size }
  claim if each.saves[each.saves.size - 1].level == level { position == each.saves.size - 1 }
}

spec fn newest_level(workers: [Worker], id: Int) -> Size {
  workers.get(id)?.saves.last()?.level else 0
}

// Of the first `count` workers that crashed, this has the newest save of the lowest level.
spec fn lowest_crashed(workers: [Worker], has_crashed: [Bool], count: Int) -> Int {
  claim every id in 0..count {
    if has_crashed.get(id) == true {
      has_crashed.get(result) == true and newest_level(workers, result) <= newest_level(workers, id)
    }
  }

  if count <= 0 { return -1 }
  lowest = lowest_crashed(workers, has_crashed, count - 1)
  is_lower = has_crashed.get(lowest) != true
    or newest_level(workers, count - 1) < newest_level(workers, lowest)
  if has_crashed.get(count - 1) == true and is_lower { count - 1 } else { lowest }
}

// At the lowest of the crashed workers' newest levels, the cut needs none of the work that they
// lost.
proof fn one_crash_stops_at_once(
  workers: List<Worker>,
  has_crashed: [Bool],
  histories: List<History>,
  plan: Plan,
) {
  require has_cuts(workers),
    are_histories(workers, has_crashed, histories),
    is_plan(histories, plan)
  claim if has_crashed.has(true) {
    any id, each in workers { has_crashed[id] and plan.line[id] == each.saves.size - 1 }
  }

  if not has_crashed.has(true) { return }
  spec lowest = lowest_crashed(workers, has_crashed, workers.size)
  spec level = newest_level(workers, lowest)
  prove every cut: List<State> {
    if is_cut(workers, level, cut) { plan.line[lowest] >= workers[lowest].saves.size - 1 }
  } by {
    spec marks = range_list(0, workers.size)
      .map(id => position_of(workers[id], level, cut[id], histories[id].size() - 1))
    prove every id in 0..workers.size {
      marks[id] < histories[id].size()
        and identical(histories[id].at(marks[id]), cut[id])
        and (id != lowest or marks[id] == workers[id].saves.size - 1)
    } by {
      mark_is_in_history(
        workers[id],
        level,
        cut[id],
        histories[id],
        histories[id].size() - 1,
        has_crashed[id],
      )
    }

    prove is_compatible(histories, marks)

    // The plan's line is the latest compatible one, so it's no earlier than the cut.
    prove is_no_later(marks, plan.line)
  }
}

spec fn earlier_of(one: State, other: State) -> State {
  if one.steps <= other.steps { one } else { other }
}

spec fn is_within(earlier: State, later: State) -> Bool {
  every other: Int {
    heard_from(earlier, other) <= heard_from(later, other)
      and sent_to(earlier, other) <= sent_to(later, other)
  }
}

proof fn going_back_keeps_mark(
  before: Worker,
  position: Size,
  after: Worker,
  level: Int,
  mark: State,
) {
  require is_mark(before, level, mark), has_gone_back(before, position, after)

  spec moved = earlier_of(mark, after.present)
  claim is_mark(after, level, moved)
  claim is_within(moved, mark) and is_within(moved, after.present)
}

// Each worker's new mark is the earlier of its old one and where it has gone back to.
proof fn going_back_keeps_cuts(
  workers: List<Worker>,
  restored: List<Worker>,
  histories: List<History>,
  plan: Plan,
) {
  require has_cuts(workers), restored.size == workers.size
  require are_on_line(restored, histories, plan.line), is_compatible(histories, plan.line)
  require every id, each in restored { has_gone_back(workers[id], plan.line[id], each) }
  claim has_cuts(restored)

  prove has_no_orphans(restored.map(each => each.present))
  prove every level: Size {
    every cut: List<State> {
      if is_cut(workers, level, cut) { has_cut(restored, level) }
    }
  } by {
    spec moved = range_list(0, workers.size).map(id => earlier_of(cut[id], restored[id].present))
    prove every id in 0..workers.size {
      is_mark(restored[id], level, moved[id])
        and is_within(moved[id], cut[id])
        and is_within(moved[id], restored[id].present)
    } by {
      going_back_keeps_mark(workers[id], plan.line[id], restored[id], level, cut[id])
    }

    prove has_no_orphans(moved)
  }
}

spec fn has_only_discarded(before: Worker, after: Worker) -> Bool {
  identical(after.present, before.present)
    and after.level == before.level
    and has_same_levels(before, after)
    and every kept in after.saves {
      any save in before.saves { identical(save, kept) }
    }
}

spec fn has_kept(before: Worker, position: Int, after: Worker) -> Bool {
  save = before.saves.get(position) else return true
  (any kept in after.saves { identical(kept, save) })
    and (position < before.saves.size - 1 or identical(after.saves.last(), before.saves.last()))
}

spec fn has_kept_fallbacks(before: Worker, plan: Plan, id: Int, after: Worker) -> Bool {
  has_only_discarded(before, after) and every fallback in plan.fallbacks {
    if fallback.get(id) is some(position) { has_kept(before, position, after) }
  }
}

spec fn positions_of(workers: [Worker], level: Int, cut: [State], line: [Size]) -> [Size] {
  range_list(0, min(workers.size, min(cut.size, line.size)))
    .map(id => position_of(workers[id], level, cut[id], line[id]))
}

proof fn cut_is_a_line(
  workers: List<Worker>,
  level: Int,
  cut: List<State>,
  histories: List<History>,
  line: Line,
) {
  require is_cut(workers, level, cut), are_on_line(workers, histories, line)

  spec marks = positions_of(workers, level, cut, line)
  claim is_compatible(histories, marks) and is_no_later(marks, line)
  claim every id in 0..workers.size {
    identical(histories[id].at(marks[id]), cut[id])
      and (if workers[id].level < level {
        marks[id] == line[id]
      } else {
        marks[id] < workers[id].saves.size
      })
      and (newest_level(workers, id) != level or marks[id] == workers[id].saves.size - 1)
  } by {
    mark_is_in_history(workers[id], level, cut[id], histories[id], line[id], false)
  }
}

proof fn discarding_keeps_mark(before: Worker, after: Worker, level: Int, from: Size, to: Size) {
  require from <= to < before.saves.size, before.level >= level
  require is_mark(before, level, before.saves[from].state)
  require has_only_discarded(before, after), has_kept(before, to, after)
  claim is_mark(after, level, before.saves[to].state)
}

// A mark may be discarded, but then the cut can move up to saves that are kept.
proof fn discarding_keeps_cuts(
  workers: List<Worker>,
  after: List<Worker>,
  histories: List<History>,
  plan: Plan,
) {
  require has_cuts(workers), after.size == workers.size
  require only_grows(histories),
    is_plan(histories, plan),
    are_on_line(workers, histories, plan.line)
  require every id, each in after { has_kept_fallbacks(workers[id], plan, id, each) }
  claim has_cuts(after)

  prove every level: Size {
    every cut: List<State> {
      if is_cut(workers, level, cut) { has_cut(after, level) }
    }
  } by {
    spec marks = positions_of(workers, level, cut, plan.line)
    cut_is_a_line(workers, level, cut, histories, plan.line)
    kept_saves_will_do(histories, plan, marks)
    prove every moved: Line {
      if is_kept_version(histories, plan, marks, moved) { has_cut(after, level) }
    } by {
      spec states = range_list(0, workers.size).map(id => histories[id].at(moved[id]))
      prove every id in 0..workers.size { is_mark(after[id], level, states[id]) } by {
        if workers[id].level >= level {
          discarding_keeps_mark(workers[id], after[id], level, marks[id], moved[id])
        } else {
          prove identical(states[id], cut[id])
        }
      }

      prove has_no_orphans(states)
      prove is_cut(after, level, states)
    }
  }
}

proof fn discarding_keeps_newest(
  workers: List<Worker>,
  after: List<Worker>,
  histories: List<History>,
  plan: Plan,
) {
  require has_cuts(workers), after.size == workers.size
  require is_plan(histories, plan), are_on_line(workers, histories, plan.line)
  require every id, each in after { has_kept_fallbacks(workers[id], plan, id, each) }
  claim every id, each in after { identical(each.saves.last(), workers[id].saves.last()) } by {
    spec level = newest_level(workers, id)
    prove every cut: List<State> {
      if is_cut(workers, level, cut) { plan.fallbacks[id][id] == workers[id].saves.size - 1 }
    } by {
      cut_is_a_line(workers, level, cut, histories, plan.line)

      // The cut would survive this worker's crash, so its fallback is no earlier.
      prove is_no_later(positions_of(workers, level, cut, plan.line), plan.fallbacks[id])
    }
  }
}
