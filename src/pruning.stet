// Finds the saves that a recovery could need of just one worker, which is all that a prune asks.
//
// Following each crash back could take a step for every save that anyone holds. So this goes
// forward from each of the worker's own states, to the earliest compatible line that has the worker
// there or later. That state survives a crash just if the line has the crashed worker at a save.
part of line

// What a plan says about one worker.
pub data Outlook {
  line: Line,
  dependencies: List<Dependency>,
  positions: List<Size>,  // Where this worker is on each of the plan's fallbacks.
}

pub spec fn is_outlook(plan: Plan, worker: Int, outlook: Outlook) -> Bool {
  identical(outlook.line, plan.line)
    and identical(outlook.dependencies, plan.dependencies)
    and outlook.positions.size == plan.fallbacks.size
    and every crashed, fallback in plan.fallbacks {
      fallback.get(worker) == outlook.positions[crashed]
    }
}

// Returns none if the saves couldn't recover from some crash.
pub fn Survey.outlook(self, worker: Size) -> Outlook? {
  require worker < @histories.size

  // It's just what the whole plan would say.
  claim if result is some(outlook) {
    any plan: Plan {
      is_plan(@histories, plan) and is_outlook(plan, worker, outlook)
    }
  }

  claim if result is none { has_no_compatible_saves(@histories) }

  Trace { line, dependencies } = try @recovery_line()
  everyone: List<Size> = List.filled_by(line.size, id => id)
  var earliest = try @step_forward(List.filled(line.size, 0), everyone)
  if everyone.any(id => earliest[id] >= @histories[id].saves.size) { return none }
  proof has_fallbacks(@histories, line, earliest, line.size)
  var positions = List.filled(line.size, Size(0))
  for position in 1..line[worker] + 1 {
    // Each search goes on from where the last one ended.
    invariant is_earliest_with(@histories, worker, position - 1, earliest)
    invariant positions.size == line.size and every crashed in 0..line.size {
      every fallback: Line {
        if is_fallback(@histories, line, crashed, fallback) {
          positions[crashed] == min(fallback[worker], position - 1)
        }
      }
    }

    earliest[worker] = max(earliest[worker], position)
    earliest = try @step_forward(earliest, [worker])
    prove is_earliest_with(@histories, worker, position, earliest)
    for crashed, history in @histories {
      if earliest[crashed] < history.saves.size { positions[crashed] = position }
    }
  }

  spec outlook = Outlook { line, dependencies, positions }
  prove every all: List<Line> {
    if are_fallbacks(@histories, line, line.size, all) {
      any plan: Plan {
        is_plan(@histories, plan) and is_outlook(plan, worker, outlook)
      }
    }
  } by {
    spec plan = Plan { line, dependencies, fallbacks: all }
    prove is_plan(@histories, plan) and is_outlook(plan, worker, outlook)
  }

  Outlook { line, dependencies, positions }
}

// Of the compatible lines that have the worker at this position or later, this is the earliest.
spec fn is_earliest_with(histories: [History], worker: Size, position: Int, line: [Size]) -> Bool {
  is_compatible(histories, line)
    and worker < line.size
    and line[worker] >= position
    and every other: Line {
      if is_compatible(histories, other) and other[worker] >= position { is_no_later(line, other) }
    }
}

// The receiver has no message that its sender hasn't sent.
spec fn has_no_orphans_at(histories: [History], line: [Size], receiver: Int) -> Bool {
  0 <= receiver < line.size and every sender in 0..line.size {
    heard(histories, receiver, line[receiver], sender)
      <= sent(histories, sender, line[sender], receiver)
  }
}

// Every compatible line that's no earlier than the start is no earlier than this one either.
spec fn is_required(histories: [History], start: [Size], line: [Size]) -> Bool {
  is_line(histories, line) and is_no_later(start, line) and every other: Line {
    if is_compatible(histories, other) and is_no_later(start, other) { is_no_later(line, other) }
  }
}

// Moves senders forward until they've sent all that has been received. Only the suspects may have
// received more than that, and a worker that moves becomes a suspect itself.
fn Survey.step_forward(self, start: [Size], suspects: [Size]) -> Line? {
  proved require is_line(@histories, start)
  proved require every receiver in 0..start.size {
    suspects.has(receiver) or has_no_orphans_at(@histories, start, receiver)
  }

  claim if result is some(line) {
    is_compatible(@histories, line) and is_required(@histories, start, line)
  }

  claim if result is none {
    every line: Line {
      not (is_compatible(@histories, line) and is_no_later(start, line))
    }
  }

  var line = copy start, queue = copy suspects
  var next: Size = 0
  while next < queue.size {
    invariant is_required(@histories, start, line)
    invariant every worker in 0..line.size {
      queue[next..].has(worker) or has_no_orphans_at(@histories, line, worker)
    }

    receiver = queue[next]
    position = line[receiver]
    then = @histories[receiver].at(position)
    next += 1
    for at, sender in then.senders {
      invariant is_required(@histories, start, line)
        and position <= line[receiver]
        and next <= queue.size
      invariant every worker in 0..line.size {
        queue[next..].has(worker)
          or worker == receiver and line[receiver] == position
          or has_no_orphans_at(@histories, line, worker)
      }

      invariant every done in then.senders[..at] {
        done < line.size
          and heard(@histories, receiver, position, done)
            <= sent(@histories, done, line[done], receiver)
      }

      number = then.inboxes[sender].highest
      if number <= @histories[sender].at(line[sender]).sent[receiver] { continue }
      line[sender] = try @histories[sender].first_with_sent(receiver, number)
      queue.push(sender)
    }
  }

  line
}
