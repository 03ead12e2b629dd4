// What the nodes say to each other during a round of recovery.
//
// A round's leader asks everyone, itself included, to pause, then to restore, and then to resume.
// It waits for all the replies to each request before it makes the next. So nobody does new work
// until everyone is on the recovery line.
import ./history { History }
import ./line { Plan }
import ./state { Inboxes }

// How many of its newest saves a worker keeps when it prunes.
pub type KeepCount = u32 where it >= 1

// What the leader did to begin a round.
pub type Cause = crash | tidy | prune(KeepCount)

pub data Round { number: Size, leader: Size, cause: Cause }

// If rounds overlap, every node joins the highest. No two have the same number and leader.
pub fn Round.is_above(self, other: Round) -> Bool {
  @number > other.number or @number == other.number and @leader > other.leader
}

pub spec fn Round.is_at_least(self, other: Round) -> Bool { self == other or @is_above(other) }

pub proof fn one_of_two_rounds_is_higher(one: Round, other: Round) {
  require (one.number, one.leader) != (other.number, other.leader)
  claim one.is_above(other) != other.is_above(one)
}

// A worker's saves from this position on are *protected*: they stay even if no recovery needs them.
pub fn Round.first_protected(self, worker: Size, save_count: Size) -> Size {
  match @cause {
    :crash | :tidy => save_count
    :prune(count) => if worker == @leader and save_count > count { save_count - count } else { 0 }
  }
}

pub data Packet { from: Size, to: Size, round: Round, body: Body }

pub type Body = request(Request) | reply(Reply)
pub type Request = pause | restore(Order) | resume(Briefing)
pub type Reply = paused(History) | restored(Standing) | resumed

pub type PacketKind = pause | restore | resume | paused | restored | resumed

pub fn Body.kind(self) -> PacketKind {
  match self {
    :request(:pause) => :pause
    :request(:restore(_)) => :restore
    :request(:resume(_)) => :resume
    :reply(:paused(_)) => :paused
    :reply(:restored(_)) => :restored
    :reply(:resumed) => :resumed
  }
}

// The position of the save that a worker would go back to, if this one crashed next.
pub data Need { crashed: Size, position: Size }

// These are positions in the history that the node reported.
pub data Order { position: Size, needs: List<Need> }

// Notes where a crash would send this order's worker. Another worker's crash is left out if it
// wouldn't move this one.
pub fn Order.note_crash(edit self, worker: Size, crashed: Size, position: Size) {
  if crashed == worker or position != @position { @needs.push(Need { crashed, position }) }
}

pub fn Order.needed_saves(self) -> List<Size> { @needs.map(need => need.position) }

// The crash would send the worker back to this position.
pub spec fn sends_back(plan: Plan, worker: Int, need: Need) -> Bool {
  plan.fallbacks.get(need.crashed)?.get(worker) == need.position
    and (need.crashed == worker or plan.line.get(worker) != need.position)
}

// The order is this worker's part of the plan. While another prunes, a worker keeps all its saves,
// so it isn't told which of them are needed.
pub spec fn is_part_of(order: Order, plan: Plan, worker: Int, round: Round) -> Bool {
  plan.line.get(worker) == order.position
    and if round.cause is not :prune(_) or worker == round.leader {
      every need: Need { order.needs.has(need) == sends_back(plan, worker, need) }
    }
}

pub data Standing { incarnation: Size, inboxes: Inboxes }

// Each worker's incarnation and inboxes. All the nodes share one copy.
pub data Briefing { incarnations: Frozen<List<Size>>, inboxes: Frozen<List<Inboxes>> }

// Why a worker has to go further back: it has received a message that the sender hasn't sent.
pub data Reason {
  receiver: Size,
  ruled_out: Text?,  // This is a save's name, or none for the receiver's unsaved work.
  message: Text,
  sender: Size,
  sender_save: Text,
}
