// Proves that under `forced` and `lean`, no save is useless. The command doesn't run this module.
//
// A Team is real workers with no network. They work in any order, and any of them may crash, but
// each recovery happens all at once. It's world.stet that shows that the nodes carry out its plan.
import ./history { History }
import ./line {
  Line, Plan, Survey, is_compatible, is_kept_version, is_no_later, is_plan, kept_saves_will_do,
  only_grows,
}
import ./protocol { Round }
import ./state { Inboxes, State }
import ./worker { Message, Policy, Receipt, Worker }

part proofs/cuts

pub type Team { pub readonly workers: List<Worker> }
  claim every each in @workers { each.policy is not :free and each.saves.size > 0 }
  claim has_cuts(@workers)

pub fn Team.new(worker_count: Size, policy: Policy) -> Team {
  require policy is not :free

  workers = List.filled_by(worker_count, id => Worker.new(id, worker_count, policy))
  proof start_has_cuts(workers)
  Team { workers }
}

pub fn Team.send(edit self, id: Size, name: Str, to: Size) -> Message {
  var after = copy @workers[id]
  message = after.send(name, to)
  proof sending_keeps_cuts(@workers, id, after)
  @workers[id] = after
  message
}

pub fn Team.save(edit self, id: Size, name: Str) { _ = @workers[id].save(name) }

// world.stet shows that once a recovery has reached everyone, a node ignores any other message.
pub fn Team.deliver(edit self, message: Message, line_number: Int) {
  proved require @workers.get(message.from) is some(sender) and sender.stands_by(message)

  var after = copy @workers[message.to]
  if after.receive(message, line_number) is not :accepted { return }
  proof accepting_keeps_cuts(@workers, after, message, line_number)
  @workers[message.to] = after
}

// Restarts those that have crashed, and has every worker carry out its part of the plan. Returns
// the position in its saves that each went to, where one past the last means unsaved work. The
// round says whether this is a prune, and whose.
pub fn Team.recover(edit self, has_crashed: [Bool], round: Round) -> Line {
  require has_crashed.size == @workers.size
  spec before = old @workers
  claim result.size == before.size and @workers.size == before.size
  claim every id, each in @workers { identical(each.present, before[id].state_at(result[id])) }

  // At least one of those that crashed goes back to its newest save and no further. So one that
  // crashes alone does.
  claim if has_crashed.has(true) {
    any id, each in before { has_crashed[id] and result[id] == each.saves.size - 1 }
  }

  // Nobody discards the newest save that the rollback has left it.
  claim every id, each in @workers {
    identical(each.saves.last(), before[id].saves.first_items(result[id] + 1).last())
  }

  paused = List.filled_by(@workers.size, id => pause(@workers[id], has_crashed[id]))
  survey = Survey.new(List.filled_by(paused.size, id => paused[id].history()))
  plan = survey.plan() else panic("the saves that are kept always include a compatible set")
  spec histories = survey.histories
  prove are_histories(@workers, has_crashed, histories)
  proof one_crash_stops_at_once(@workers, has_crashed, histories, plan)
  restored = List.filled_by(paused.size, id => restore(paused[id], plan.line[id]))
  prove every id, each in restored { has_gone_back(@workers[id], plan.line[id], each) }
  prove are_on_line(restored, histories, plan.line)
  proof going_back_keeps_cuts(@workers, restored, histories, plan)
  incarnations = Frozen.of(restored.map(each => each.incarnation))
  inboxes = restored.map(each => each.present.inboxes)
  resumed = List.filled_by(restored.size, id => {
    discard_and_resume(
      restored[id],
      plan.fallbacks.map(fallback => fallback[id]),
      round,
      incarnations,
      inboxes,
    )
  })

  prove every id, each in resumed { has_kept_fallbacks(restored[id], plan, id, each) }
  proof discarding_keeps_cuts(restored, resumed, histories, plan)
  proof discarding_keeps_newest(restored, resumed, histories, plan)
  @workers = resumed
  plan.line
}

fn pause(before: Worker, has_crashed: Bool) -> Worker {
  claim identical(result.saves, before.saves) and result.policy == before.policy
  claim if has_crashed {
    is_back_at(before, before.saves.size - 1, result)
  } else {
    identical(result, before)
  }

  var after = copy before
  if has_crashed { after.restart() }
  after
}

fn restore(before: Worker, position: Size) -> Worker {
  claim has_gone_back(before, position, result) and result.policy == before.policy

  var after = copy before
  after.go_to(position)
  after
}

fn discard_and_resume(
  before: Worker,
  kept: [Size],
  round: Round,
  incarnations: Frozen<List<Size>>,
  inboxes: [Inboxes],
) -> Worker {
  claim has_only_discarded(before, result) and result.policy == before.policy
  claim every position in kept { has_kept(before, position, result) }

  var after = copy before
  _ = after.keep_only(kept, round.first_protected(after.id, after.saves.size))
  _ = after.resume(incarnations, inboxes)
  after
}
