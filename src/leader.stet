// The leader's side of a round. None of this survives a crash, which starts a higher round.
import ./line { Dependency, Survey }
import ./protocol { Briefing, Order, Reason, Reply, Report, Request, Standing }

pub type Leader {
  worker_count: Size,
  pub readonly unanswered: Map<Size, Request>,
  reports: Map<Size, Report> = Map(),
  standings: Map<Size, Standing> = Map(),
}

// What a reply has led to. After `traced` and `all_restored`, there are new requests to send.
pub type Progress = waiting | traced(List<Reason>) | all_restored | finished

pub fn Leader.new(worker_count: Size) -> Leader {
  var leader = Leader { worker_count, unanswered: Map() }
  for worker in 0..worker_count { leader.unanswered[worker] = :pause }
  leader
}

pub fn Leader.hear(edit self, from: Size, take reply: Reply) -> Progress {
  // The network may repeat a reply, or deliver one after its stage is over.
  if not (@unanswered.get(from) is some(request) and answers(reply, request)) { return :waiting }
  _ = @unanswered.swap_remove(from)
  is_last = @unanswered.is_empty()
  match take reply {
    :paused(report) => {
      @reports[from] = report
      if is_last { return :traced(@order_restores()) }
    }
    :restored(standing) => {
      @standings[from] = standing
      if is_last {
        @order_resumes()
        return :all_restored
      }
    }
    :resumed => if is_last { return :finished }
  }

  :waiting
}

table answers(reply: Reply, request: Request) -> Bool {
  :paused(_)   | :pause      => true
  :restored(_) | :restore(_) => true
  :resumed     | :resume(_)  => true
  _            | _           => false
}

fn Leader.order_restores(edit self) -> List<Reason> {
  histories = List.filled_by(@worker_count, worker => @reports[worker].history)
  survey = Survey.of(histories) else panic("a worker has a save, and its counts only grow")
  plan = survey.plan() else panic("the saves that are kept always include a compatible set")
  for worker, position in plan.line {
    fallbacks = plan.fallbacks.map(fallback => fallback[worker])
    @unanswered[worker] = :restore(Order { position, fallbacks })
  }

  plan.dependencies.map(dependency => @reason_for(dependency))
}

fn Leader.reason_for(self, dependency: Dependency) -> Reason {
  Dependency { receiver, ruled_out, sender, sender_at } = dependency
  report = @reports[receiver]
  Reason {
    receiver,
    ruled_out: report.save_names.get(ruled_out),
    message: report.history.states[ruled_out].inboxes[sender].highest_name,
    sender,
    // Only a worker that has gone back to a save can have taken a message back.
    sender_save: @reports[sender].save_names[sender_at],
  }
}

fn Leader.order_resumes(edit self) {
  incarnations = List.filled_by(@worker_count, worker => @standings[worker].incarnation)
  for sender in 0..@worker_count {
    inboxes = List.filled_by(@worker_count, worker => @standings[worker].inboxes[sender])
    @unanswered[sender] = :resume(Briefing { incarnations, inboxes })
  }
}
