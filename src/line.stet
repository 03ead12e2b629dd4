// Finds the recovery line: the latest state for each worker in which nobody has received a message
// that hasn't been sent.
import ./history { History }

part fallbacks, pruning, discards, proofs/fallbacks, proofs/pruning, proofs/discards

// For each worker, a position in its history.
pub type Line = List<Size>

// One step back. The receiver can't use a state, because that has received a message which the
// sender hasn't sent in the latest state that's left to it.
pub data Dependency { receiver: Size, ruled_out: Size, sender: Size, sender_at: Size }

pub data Trace { line: Line, dependencies: List<Dependency> }

// The highest number that a worker has received from a sender, at a position in its history.
spec fn heard(histories: [History], receiver: Int, at: Int, sender: Int) -> Int {
  history = histories.get(receiver) else return 0
  if not 0 <= at < history.size() { return 0 }
  inbox = history.at(at).inboxes.get(sender) else return 0
  inbox.highest
}

spec fn sent(histories: [History], sender: Int, at: Int, receiver: Int) -> Int {
  history = histories.get(sender) else return 0
  if not 0 <= at < history.size() { return 0 }
  history.at(at).sent.get(receiver) else 0
}

// A worker's counts only grow along its history.
pub spec fn only_grows(histories: [History]) -> Bool {
  every worker in 0..histories.size {
    every other in 0..histories.size {
      every later in 0..histories[worker].size() {
        every earlier in 0..later {
          heard(histories, worker, earlier, other) <= heard(histories, worker, later, other)
            and sent(histories, worker, earlier, other) <= sent(histories, worker, later, other)
        }
      }
    }
  }
}

spec fn is_line(histories: [History], line: [Size]) -> Bool {
  line.size == histories.size
    and every worker in 0..line.size { line[worker] < histories[worker].size() }
}

// Nobody on the line has received more from this sender than it has sent.
spec fn has_no_orphans_from(histories: [History], line: [Size], sender: Int) -> Bool {
  0 <= sender < line.size and every receiver in 0..line.size {
    heard(histories, receiver, line[receiver], sender)
      <= sent(histories, sender, line[sender], receiver)
  }
}

pub spec fn is_compatible(histories: [History], line: [Size]) -> Bool {
  is_line(histories, line)
    and every sender in 0..line.size { has_no_orphans_from(histories, line, sender) }
}

pub spec fn is_no_later(line: [Size], limit: [Size]) -> Bool {
  line.size == limit.size and every worker in 0..line.size { line[worker] <= limit[worker] }
}

// No compatible line is later for any worker.
spec fn is_recovery_line(histories: [History], line: [Size]) -> Bool {
  is_compatible(histories, line) and every other: Line {
    if is_compatible(histories, other) { is_no_later(other, line) }
  }
}

// Every compatible line that's within the limit is within this one too.
spec fn is_forced(histories: [History], limit: [Size], line: [Size]) -> Bool {
  every other: Line {
    if is_compatible(histories, other) and is_no_later(other, limit) { is_no_later(other, line) }
  }
}

// The dependency is real: the receiver has a message there that the sender hasn't sent.
spec fn is_orphan(histories: [History], step: Dependency) -> Bool {
  heard(histories, step.receiver, step.ruled_out, step.sender)
    > sent(histories, step.sender, step.sender_at, step.receiver)
}

// Each reason is true, and names a state of the sender's that's no earlier than the line.
spec fn is_truthful(histories: [History], line: [Size], steps: [Dependency]) -> Bool {
  every step in steps {
    is_orphan(histories, step) and step.sender < line.size and line[step.sender] <= step.sender_at
  }
}

// One of the first `count` reasons is about this state.
spec fn is_ruled_out(steps: [Dependency], count: Int, worker: Int, at: Int) -> Bool {
  any index, step in steps {
    index < count and step.receiver == worker and step.ruled_out == at
  }
}

// There's a reason for each state that's given up between the limit and the line, and for no other.
// Reasons never go in a circle: the sender's later states were all ruled out by earlier ones.
spec fn is_explained(limit: [Size], line: [Size], steps: [Dependency]) -> Bool {
  line.size == limit.size
    and every worker in 0..line.size {
      every at in line[worker] + 1..limit[worker] + 1 {
        is_ruled_out(steps, steps.size, worker, at)
      }
    }
    and every index, step in steps {
      step.receiver < line.size
        and step.sender < line.size
        and line[step.receiver] < step.ruled_out <= limit[step.receiver]
        and every at in step.sender_at + 1..limit[step.sender] + 1 {
          is_ruled_out(steps, index, step.sender, at)
        }
    }
}

pub spec fn latest_line(histories: [History]) -> [Size] {
  histories.map(history => max(history.size() - 1, 0))
}

// Everyone's history, as gathered while all the workers are paused.
pub type Survey {
  pub readonly histories: List<History>,
  listeners: List<List<Size>>,  // For each worker, those that have received anything from it.
}
  claim only_grows(@histories)
  claim @listeners.size == @histories.size
  claim every sender, listeners in @listeners { are_listeners(@histories, sender, listeners) }

// Nobody else has received anything from the sender, so its rollback can't affect them directly.
spec fn are_listeners(histories: [History], sender: Int, listeners: [Size]) -> Bool {
  every listener in listeners { listener < histories.size }
    and every receiver, history in histories {
      listeners.has(receiver) or heard(histories, receiver, history.size() - 1, sender) == 0
    }
}

pub fn Survey.new(take histories: List<History>) -> Survey {
  claim identical(result.histories, old histories)

  listeners = listeners_in(histories)
  Survey { histories, listeners }
}

fn listeners_in(histories: [History]) -> List<List<Size>> {
  claim result.size == histories.size
  claim every sender, listeners in result { are_listeners(histories, sender, listeners) }

  var listeners = List.filled(histories.size, List<Size>())
  for receiver, history in histories {
    invariant every sender, known in listeners {
      are_listeners(histories[..receiver], sender, known)
    }

    senders = history.at(history.size() - 1).senders
    for at, sender in senders {
      invariant every other, known in listeners {
        (every listener in known { listener <= receiver })
          and (every earlier in 0..receiver {
            known.has(earlier)
              or heard(histories, earlier, histories[earlier].size() - 1, other) == 0
          })
          and (known.has(receiver) or not senders[..at].has(other))
      }

      listeners[sender].push(receiver)
    }
  }

  listeners
}

// Starts from everyone's latest state, and steps back until the states are compatible.
pub fn Survey.recovery_line(self) -> Trace? {
  // The states are compatible, and nobody could be any later.
  claim if result is some(trace) { is_recovery_line(@histories, trace.line) }

  // Every reason that it gives for a rollback is true.
  claim if result is some(trace) { is_truthful(@histories, trace.line, trace.dependencies) }

  // Every step back has its reason.
  claim if result is some(trace) {
    is_explained(latest_line(@histories), trace.line, trace.dependencies)
  }

  // It only gives up if no states are compatible.
  claim if result is none {
    every line: Line { not is_compatible(@histories, line) }
  }

  latest: Line = @histories.map(history => history.size() - 1)
  @settle(latest, List.filled_by(latest.size, worker => worker))
}

// Steps back from the limit. Only the suspects may have had a message received that they haven't
// sent, and a worker that steps back becomes a suspect itself.
fn Survey.settle(self, limit: [Size], suspects: [Size]) -> Trace? {
  proved require is_line(@histories, limit)
  proved require every sender in 0..limit.size {
    suspects.has(sender) or has_no_orphans_from(@histories, limit, sender)
  }

  claim if result is some(trace) {
    is_compatible(@histories, trace.line)
      and is_no_later(trace.line, limit)
      and is_forced(@histories, limit, trace.line)
      and is_truthful(@histories, trace.line, trace.dependencies)
      and is_explained(limit, trace.line, trace.dependencies)
  }

  claim if result is none {
    every line: Line {
      not (is_compatible(@histories, line) and is_no_later(line, limit))
    }
  }

  var line = copy limit, queue = copy suspects, dependencies = List<Dependency>()
  var next: Size = 0

  // For each sender, how many of its listeners have been cleared since it last stepped back.
  var cleared = List.filled(limit.size, Size(0))
  while next < queue.size {
    invariant is_forced(@histories, limit, line)

    // Each step so far has its reason.
    invariant is_no_later(line, limit) and is_explained(limit, line, dependencies)
    invariant every worker in 0..line.size {
      queue[next..].has(worker) or has_no_orphans_from(@histories, line, worker)
    }

    invariant every worker, listeners in @listeners {
      every at, listener in listeners {
        at >= cleared[worker]
          or heard(@histories, listener, line[listener], worker)
            <= sent(@histories, worker, line[worker], listener)
      }
    }

    sender = queue[next]
    cleared[sender] = @next_orphan(line, sender, cleared[sender])
    receiver = @listeners[sender].get(cleared[sender]) else {
      next += 1
      continue
    }

    if line[receiver] == 0 { return none }
    dependencies.push(Dependency {
      receiver,
      ruled_out: line[receiver],
      sender,
      sender_at: line[sender],
    })

    line[receiver] -= 1
    queue.push(receiver)
    cleared[receiver] = 0
  }

  Trace { line, dependencies }
}

// The place among the sender's listeners of the next one that has a message which it hasn't sent.
// If none has, this is their number.
fn Survey.next_orphan(self, line: [Size], sender: Size, first: Size) -> Size {
  require sender < line.size, line.size == @histories.size

  claim every at, listener in @listeners[sender] {
    if first <= at <= result {
      (at == result)
        == (heard(@histories, listener, line[listener], sender)
          > sent(@histories, sender, line[sender], listener))
    }
  }

  claim min(first, @listeners[sender].size) <= result

  listeners = @listeners[sender]
  counts = @histories[sender].at(line[sender]).sent.value
  for at in first..listeners.size {
    receiver = listeners[at]
    if @histories[receiver].at(line[receiver]).inboxes[sender].highest > counts[receiver] {
      return at
    }
  }

  listeners.size
}
