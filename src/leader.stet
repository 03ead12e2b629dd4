// The leader's side of a round. None of this survives a crash, which starts a higher round.
import ./decision { Decision }
import ./history { History }
import ./line { Dependency, Plan, Survey, is_plan }
import ./protocol { Briefing, Order, Reason, Reply, Request, Round, Standing, is_part_of }

pub type Leader {
  pub readonly worker_count: Size,
  pub readonly unanswered: Map<Size, Request>,
  pub readonly reports: Map<Size, History> = Map(),
  pub readonly standings: Map<Size, Standing> = Map(),
}
  claim every worker, _ in @unanswered { worker < @worker_count }

// What a reply has led to. After `traced` and `all_restored`, there are new requests to send.
pub type Progress = waiting | traced(List<Reason>) | all_restored | finished

// These are the histories that the workers reported.
pub spec fn are_reported(reports: Map<Size, History>, count: Int, histories: [History]) -> Bool {
  histories.size == count and every worker, history in histories {
    reports.get(worker) is some(report) and identical(report, history)
  }
}

// The reason names the receiver's save, the last message from the sender that this remembers, and
// a save in which the sender hasn't sent that message.
spec fn puts_into_words(reports: Map<Size, History>, step: Dependency, reason: Reason) -> Bool {
  receiver = reports.get(step.receiver) else return false
  sender = reports.get(step.sender) else return false
  if step.ruled_out >= receiver.size() { return false }
  inbox = receiver.at(step.ruled_out).inboxes.get(step.sender) else return false
  reason.receiver == step.receiver
    and reason.sender == step.sender
    and reason.ruled_out == receiver.saves.get(step.ruled_out)?.name
    and reason.message == inbox.highest_name
    and sender.saves.get(step.sender_at)?.name == reason.sender_save
}

// Every worker is being asked to carry out its part of one plan, which these reasons explain.
pub spec fn Leader.is_ordering(self, round: Round, plan: Plan, reasons: [Reason]) -> Bool {
  reasons.size == plan.dependencies.size
    and every at, reason in reasons { puts_into_words(@reports, plan.dependencies[at], reason) }
    and every worker in 0..@worker_count {
      @unanswered.get(worker) is some(:restore(order)) and is_part_of(order, plan, worker, round)
    }
}

// The plan is the right one for the histories that were reported.
pub spec fn Leader.has_planned(self, round: Round, reasons: [Reason]) -> Bool {
  any histories: List<History> {
    any plan: Plan {
      are_reported(@reports, @worker_count, histories)
        and is_plan(histories, plan)
        and @is_ordering(round, plan, reasons)
    }
  }
}

// Every worker is being told each one's incarnation, and what each has received.
pub spec fn Leader.is_briefing(self) -> Bool {
  every sender in 0..@worker_count {
    @unanswered.get(sender) is some(:resume(briefing))
      and briefing.incarnations.size == @worker_count
      and briefing.inboxes.size == @worker_count
      and every worker in 0..@worker_count {
        @standings.get(worker) is some(standing)
          and briefing.incarnations[worker] == standing.incarnation
          and identical(briefing.inboxes[worker], standing.inboxes)
      }
  }
}

// The leader has noted at most this one reply, and each request that's new follows from its notes.
pub spec fn Leader.has_heard(self, before: Leader, round: Round, from: Int, reply: Reply) -> Bool {
  @worker_count == before.worker_count
    and every worker, report in @reports {
      before.reports.get(worker) is some(known) and identical(known, report)
        or worker == from and reply is :paused(heard) and identical(heard, report)
    }
    and every worker, standing in @standings {
      before.standings.get(worker) is some(known) and identical(known, standing)
        or worker == from and reply is :restored(heard) and identical(heard, standing)
    }
    and every worker, request in @unanswered {
      before.unanswered.get(worker) is some(asked) and identical(asked, request)
        or @calls_for(round, worker, request)
    }
}

pub spec fn Leader.calls_for(self, round: Round, to: Int, request: Request) -> Bool {
  match request {
    :pause => false
    :restore(order) => any histories: List<History> {
      any plan: Plan {
        are_reported(@reports, @worker_count, histories)
          and is_plan(histories, plan)
          and is_part_of(order, plan, to, round)
      }
    }
    :resume(_) => @calls_for_resume(request)
  }
}

// The request is to resume, with the incarnations that the workers reported.
pub spec fn Leader.calls_for_resume(self, request: Request) -> Bool {
  request is :resume(briefing)
    and briefing.incarnations.size == @worker_count
    and every worker, incarnation in briefing.incarnations {
      @standings.get(worker)?.incarnation == incarnation
    }
}

// The leader has heard nothing yet, and is asking everyone to pause.
pub spec fn Leader.is_starting(self, worker_count: Int) -> Bool {
  @worker_count == worker_count
    and @reports.is_empty()
    and @standings.is_empty()
    and every worker in 0..worker_count { @unanswered.has(worker) }
    and every _, request in @unanswered { request is :pause }
}

pub fn Leader.new(worker_count: Size) -> Leader {
  claim result.is_starting(worker_count)

  var leader = Leader { worker_count, unanswered: Map() }
  for worker in 0..worker_count { leader.unanswered[worker] = :pause }
  leader
}

pub fn Leader.hear(edit self, round: Round, from: Size, take reply: Reply) -> Progress {
  spec awaited = (old @unanswered).get(from) is some(request) and answers(old reply, request)
  claim @has_heard(old self, round, from, reply)
  claim if not awaited { identical(self, old self) }

  // It moves on just when the last reply that it's waiting for comes.
  claim (result is not :waiting) == (awaited and (old @unanswered).size == 1)
  claim if result is not :waiting {
    match reply {
      :paused(_) => result is :traced(_)
      :restored(_) => result is :all_restored
      :resumed => result is :finished
    }
  }

  // It notes each reply under the worker that it came from.
  claim every worker: Size {
    if awaited and worker == from and reply is :paused(report) {
      @reports.get(worker) is some(noted) and identical(noted, report)
    } else {
      identical(@reports.get(worker), (old @reports).get(worker))
    }
  }

  claim every worker: Size {
    if awaited and worker == from and reply is :restored(standing) {
      @standings.get(worker) is some(noted) and identical(noted, standing)
    } else {
      identical(@standings.get(worker), (old @standings).get(worker))
    }
  }

  claim match result {
    :traced(reasons) => @has_planned(round, reasons)
    :all_restored => @is_briefing()
    :waiting | :finished => every worker: Size {
      if awaited and worker == from {
        not @unanswered.has(worker)
      } else {
        identical(@unanswered.get(worker), (old @unanswered).get(worker))
      }
    }
  }

  // The network may repeat a reply, or deliver one after its stage is over.
  if not (@unanswered.get(from) is some(request) and answers(reply, request)) { return :waiting }
  _ = @unanswered.swap_remove(from)
  is_last = @unanswered.is_empty()
  match take reply {
    :paused(report) => {
      @reports[from] = report
      if is_last { return :traced(@order_restores(round)) }
    }
    :restored(standing) => {
      @standings[from] = standing
      if is_last {
        @order_resumes()
        return :all_restored
      }
    }
    :resumed => if is_last { return :finished }
  }

  :waiting
}

table answers(reply: Reply, request: Request) -> Bool {
  :paused(_)   | :pause      => true
  :restored(_) | :restore(_) => true
  :resumed     | :resume(_)  => true
  _            | _           => false
}

fn Leader.order_restores(edit self, round: Round) -> List<Reason> {
  claim @has_planned(round, result)
  claim every worker, request in @unanswered { @calls_for(round, worker, request) }
  claim identical(self, Leader { ..old self, unanswered: @unanswered })

  survey = Survey.new(List.filled_by(@worker_count, worker => @reports[worker]))
  Decision { orders, dependencies } = decision.decide(survey, round)
    else panic("the saves that are kept always include a compatible set")
  spec all = orders

  // The survey's histories are the ones that the claims ask for.
  prove are_reported(@reports, @worker_count, survey.histories)
  for worker, order in take orders {
    // Without these, the proof takes a long search.
    invariant every to, request in @unanswered {
      to < @worker_count and (to >= worker or @calls_for(round, to, request))
    }

    invariant every to in 0..worker {
      @unanswered.get(to) is some(:restore(given)) and identical(given, all[to])
    }

    @unanswered[worker] = :restore(order)
  }

  dependencies.map(dependency => @reason_for(dependency))
}

fn Leader.reason_for(self, dependency: Dependency) -> Reason {
  claim puts_into_words(@reports, dependency, result)

  Dependency { receiver, ruled_out, sender, sender_at } = dependency
  report = @reports[receiver]
  Reason {
    receiver,
    ruled_out: report.saves.get(ruled_out)?.name,
    message: report.at(ruled_out).inboxes[sender].highest_name,
    sender,
    // Only a worker that has gone back to a save can have taken a message back.
    sender_save: @reports[sender].saves[sender_at].name,
  }
}

fn Leader.order_resumes(edit self) {
  claim @is_briefing()
  claim every _, request in @unanswered { @calls_for_resume(request) }
  claim identical(self, Leader { ..old self, unanswered: @unanswered })

  briefing = Briefing {
    incarnations: Frozen.of(
      List.filled_by(@worker_count, worker => @standings[worker].incarnation)
    ),
    inboxes: Frozen.of(List.filled_by(@worker_count, worker => @standings[worker].inboxes)),
  }

  for worker in 0..@worker_count {
    invariant every to, request in @unanswered {
      to < @worker_count and (to >= worker or @calls_for_resume(request))
    }

    @unanswered[worker] = :resume(briefing)
  }
}
