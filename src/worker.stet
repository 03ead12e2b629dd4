// One worker's own data, and what always holds of it. Each of its jobs has a part in worker/.
import ./history { History, Save, are_in_order, comes_before }
import ./state { Inbox, Inboxes, State }

part worker/messages, worker/policies, worker/rollback, worker/discarding, worker/resending
part proofs/worker

data LogEntry { name: Text, level: Size }

pub const first_save = "start"

pub type Worker {
  pub readonly id: Size,
  pub readonly policy: Policy,
  // These are on storage, and survive a crash.
  pub readonly saves: Frozen<List<Save>>,
  pub readonly incarnation: Size,  // This counts the worker's rollbacks.
  log: List<List<LogEntry>>,  // What was sent to each worker. Only what's before a save survives.
  // These are in memory.
  pub readonly present: State,
  pub readonly level: Size,             // Under `free`, nothing depends on this.
  pub readonly stand_in: Text? = none,  // This forced save stands in for the next `saves` line.
  // This is empty from a crash until it resumes.
  pub readonly known_incarnations: Frozen<List<Size>>,
}
  // The saves are in order, and the present comes after them all.
  claim every save in @saves { comes_before(save.state, @present) }
  claim are_in_order(@saves)
  claim every save in @saves { save.level <= @level }

  // No other policy skips a save.
  claim @policy is :lean or @stand_in is none

  // The log has the name of each message that the worker remembers sending, and of no other.
  claim @log.size == @present.sent.size
  claim every to, entries in @log { entries.size == @present.sent[to] }

  // A worker never takes back a message without starting a new incarnation, and never returns to
  // an old one. So a message from abandoned work always carries an old incarnation. The messages
  // that survive a rollback keep their names, numbers and levels.
  claim every method { @is_successor_of(old self) }

// It's the same worker. Its log has only grown, or else it was cut back in a new incarnation.
pub spec fn Worker.is_successor_of(self, before: Worker) -> Bool {
  @id == before.id
    and @policy == before.policy
    and (@incarnation > before.incarnation and extends(@log, before.log)
      or @incarnation == before.incarnation and extends(before.log, @log))
}

spec fn extends(before: [List<LogEntry>], after: [List<LogEntry>]) -> Bool {
  before.size == after.size and every to in 0..before.size { before[to].is_prefix_of(after[to]) }
}

// The history is the worker's real one: each of its saves, and then its present if that differs.
pub spec fn Worker.has_history(self, history: History) -> Bool {
  newest = @saves.last() else return false
  identical(history.saves, @saves)
    and identical(history.unsaved, if identical(newest.state, @present) { none } else { @present })
}

pub spec fn Worker.state_at(self, position: Int) -> State {
  @saves.get(position)?.state else @present
}

pub fn Worker.new(id: Size, worker_count: Size, policy: Policy = :free) -> Worker {
  claim result.policy == policy and result.stand_in is none
  claim result.level == 0 and result.saves.all(save => save.level == 0)

  present = State.new(worker_count)
  Worker {
    id,
    policy,
    saves: Frozen.of([Save { name: first_save, state: present, level: 0 }]),
    incarnation: 0,
    log: List.filled(worker_count, List<LogEntry>()),
    present,
    level: 0,
    known_incarnations: Frozen.of(List.filled(worker_count, Size(0))),
  }
}

pub fn Worker.newest_save(self) -> read Save {
  @saves.last() else panic("a worker always has a save")
}

pub fn Worker.history(self) -> History {
  claim @has_history(result)

  History.new(@saves, @present)
}
