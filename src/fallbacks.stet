// Finds the saves that a later recovery could need.
//
// It's enough to ask, for each worker, where everyone would go if just that one crashed now. That
// line is its *fallback*. Any set of crashes, after any further work, leads each worker to one of
// those saves or to a newer one. This is Wang, Chung, Lin and Fuchs's rule (1995), and unlike
// keeping everything from the oldest possible line on, it also finds the useless saves in between.
part of line

// How many of a worker's saves are left once it's on the line.
pub spec fn saves_left(histories: [History], line: [Size], worker: Int) -> Int {
  min(histories.get(worker)?.saves.size else 0, (line.get(worker) else 0) + 1)
}

// What a later survey may find. Each worker has its saves, and then any number of states that have
// sent and received at least as much as it has on the line. One that has crashed may have none.
spec fn is_future(histories: [History], line: [Size], future: [History]) -> Bool {
  future.size == line.size and every worker in 0..line.size {
    future[worker].size() >= saves_left(histories, line, worker)
      and every at in 0..future[worker].size() {
        every other in 0..line.size {
          if at < saves_left(histories, line, worker) {
            heard(future, worker, at, other) == heard(histories, worker, at, other)
              and sent(future, worker, at, other) == sent(histories, worker, at, other)
          } else {
            heard(future, worker, at, other) >= heard(histories, worker, line[worker], other)
              and sent(future, worker, at, other) >= sent(histories, worker, line[worker], other)
          }
        }
      }
  }
}

// Each of today's saves that the later line uses is on one of the fallbacks.
spec fn is_covered(histories: [History], line: [Size], fallbacks: [Line], later: [Size]) -> Bool {
  every worker in 0..later.size {
    if later[worker] < saves_left(histories, line, worker) {
      any fallback in fallbacks { fallback.get(worker) == later[worker] }
    }
  }
}

// The fallback is the recovery line for the crash of this one worker.
spec fn is_fallback(histories: [History], line: [Size], crashed: Int, fallback: [Size]) -> Bool {
  is_compatible(histories, fallback)
    and survives_crash(histories, line, crashed, fallback)
    and every other: Line {
      if is_compatible(histories, other) and survives_crash(histories, line, crashed, other) {
        is_no_later(other, fallback)
      }
    }
}

spec fn survives_crash(histories: [History], line: [Size], crashed: Int, other: [Size]) -> Bool {
  0 <= crashed < line.size
    and is_no_later(other, line)
    and other[crashed] < saves_left(histories, line, crashed)
}

pub data Plan {
  line: Line,
  dependencies: List<Dependency>,
  fallbacks: List<Line>,  // For each worker, where everyone would go next if it crashed.
}

// The line is the latest compatible one, and each step back to it has a true reason. Each fallback
// really is where one crash would lead, so no save is kept without need.
pub spec fn is_plan(histories: [History], plan: Plan) -> Bool {
  is_recovery_line(histories, plan.line)
    and is_truthful(histories, plan.line, plan.dependencies)
    and is_explained(latest_line(histories), plan.line, plan.dependencies)
    and plan.fallbacks.size == plan.line.size
    and every crashed, fallback in plan.fallbacks {
      is_fallback(histories, plan.line, crashed, fallback)
    }
}

spec fn has_no_compatible_saves(histories: [History]) -> Bool {
  every saved: Line {
    if is_compatible(histories, saved) {
      any worker in 0..saved.size { saved[worker] >= histories[worker].saves.size }
    }
  }
}

// Returns none if the saves couldn't recover from some crash.
pub fn Survey.plan(self) -> Plan? {
  claim if result is some(plan) { is_plan(@histories, plan) }

  // Whatever the workers do next, and whichever of them crash, the next recovery uses no save of
  // today's that isn't on a fallback.
  claim if result is some(plan) {
    every future: List<History> {
      every later: Line {
        if is_future(@histories, plan.line, future) and is_recovery_line(future, later) {
          is_covered(@histories, plan.line, plan.fallbacks, later)
        }
      }
    }
  }

  // There's a plan whenever the saves alone include a compatible set.
  claim if result is none { has_no_compatible_saves(@histories) }

  Trace { line, dependencies } = try @recovery_line()
  var fallbacks = List<Line>()
  for crashed in 0..line.size { fallbacks.push(try @fallback(line, crashed)) }

  prove every future: List<History> {
    every later: Line {
      if is_future(@histories, line, future) and is_recovery_line(future, later) {
        is_covered(@histories, line, fallbacks, later)
      }
    }
  } by {
    fallbacks_cover(@histories, line, fallbacks, future, later)
  }

  Plan { line, dependencies, fallbacks }
}

fn Survey.fallback(self, line: [Size], crashed: Size) -> Line? {
  proved require is_compatible(@histories, line) and crashed < line.size
  claim if result is some(fallback) { is_fallback(@histories, line, crashed, fallback) }
  claim if result is none {
    every other: Line {
      not (is_compatible(@histories, other) and survives_crash(@histories, line, crashed, other))
    }
  }

  newest_save = @histories[crashed].saves.size - 1
  var limit = copy line
  if line[crashed] <= newest_save { return limit }
  limit[crashed] = newest_save
  (try @settle(limit, [crashed])).line
}
