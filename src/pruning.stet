// Finds the saves that a recovery could need of just one worker, which is all that a prune asks.
//
// Following each crash back could take a step for every save that anyone holds. So this goes
// forward from each of the worker's own states, to the earliest compatible line that has the worker
// there or later. That state survives a crash just if the line has the crashed worker at a save.
part of line

// What a plan says about one worker.
pub data Outlook {
  line: Line,
  dependencies: List<Dependency>,
  fallbacks: List<Size>,  // For each worker, where this one would go if that one crashed next.
}

pub spec fn is_outlook(plan: Plan, worker: Int, outlook: Outlook) -> Bool {
  identical(outlook.line, plan.line)
    and identical(outlook.dependencies, plan.dependencies)
    and outlook.fallbacks.size == plan.fallbacks.size
    and every crashed, fallback in plan.fallbacks {
      fallback.get(worker) == outlook.fallbacks[crashed]
    }
}

// Returns none if the saves couldn't recover from some crash.
pub fn Survey.outlook(self, worker: Size) -> Outlook? {
  require worker < @histories.size

  // It's just what the whole plan would say.
  claim if result is some(outlook) {
    any plan: Plan {
      is_plan(@histories, plan) and is_outlook(plan, worker, outlook)
    }
  }

  claim if result is none { has_no_compatible_saves(@histories) }

  Trace { line, dependencies } = try @recovery_line()
  everyone: List<Size> = List.filled_by(line.size, id => id)
  var earliest = try @catch_up(List.filled(line.size, 0), everyone)
  if everyone.any(id => earliest[id] >= @histories[id].saves.size) { return none }
  var fallbacks = List.filled(line.size, Size(0))
  for position in 1..line[worker] + 1 {
    earliest[worker] = max(earliest[worker], position)
    earliest = try @catch_up(earliest, [worker])
    for crashed, history in @histories {
      if earliest[crashed] < history.saves.size { fallbacks[crashed] = position }
    }
  }

  Outlook { line, dependencies, fallbacks }
}

// Moves senders forward until they've sent all that has been received. Only the suspects may have
// received more than that, and a worker that moves becomes a suspect itself.
fn Survey.catch_up(self, start: [Size], suspects: [Size]) -> Line? {
  var line = copy start, queue = copy suspects
  var next: Size = 0
  while next < queue.size {
    receiver = queue[next]
    then = @histories[receiver].at(line[receiver])
    for sender in then.senders {
      number = then.inboxes[sender].highest
      if number <= @histories[sender].at(line[sender]).sent[receiver] { continue }
      line[sender] = try @histories[sender].first_with_sent(receiver, number)
      queue.push(sender)
    }

    next += 1
  }

  line
}
