// The rules that each node follows. A node knows only its own worker and the packets that reach it,
// and it acts by returning effects for its surroundings to carry out.
import ./leader { Leader }
import ./protocol {
  Briefing, Cause, KeepCount, Order, Packet, Reason, Reply, Request, Round, Standing,
}
import ./worker { Message, Policy, Receipt, Worker, names_not_at, saves_at }

// How long a leader waits for a reply before it asks again.
pub const retry_ticks = 12

pub type Phase = working | paused | restored

pub type Effect =
  | transmit(Packet)
  | resend(Message)
  // The rest only say what happened.
  | restarted(save: Text)
  | traced(List<Reason>)
  | reviewed_saves(kept: List<KeptSave>, discarded: List<Text>)  // Neither has protected saves.

// A save, and the workers whose crash would bring its owner back to it.
pub data KeptSave { name: Text, needed_for: List<Size> }

pub type Node {
  pub readonly worker: Worker,
  // The round is on storage, and survives a crash. At first, it's as if a tidy had just ended.
  pub readonly round: Round = Round { number: 0, leader: 0, cause: :tidy },
  pub readonly phase: Phase = :working,
  pub readonly leader: Leader? = none,
  ticks_waited: Size = 0,
}
  claim every pub method { @worker.is_successor_of(old @worker) }

  // Only a packet can put a node to work. Otherwise it's at work only if it was already, in the
  // same round and knowing the same incarnations.
  claim every pub method except [handle] {
    if @phase is :working {
      old @phase is :working
        and @round == old @round
        and @worker.known_incarnations == old @worker.known_incarnations
    }
  }

// The packet tells the truth about the node that sends it.
pub spec fn Node.vouches_for(self, packet: Packet) -> Bool {
  packet.from == @worker.id and packet.round == @round and match packet.body {
    :request(request) =>
      @leader?.unanswered.get(packet.to) is some(asked) and identical(asked, request)
    :reply(reply) => packet.to == @round.leader and @is_described_by(reply)
  }
}

pub spec fn Node.is_described_by(self, reply: Reply) -> Bool {
  match reply {
    :paused(history) => @phase is :paused and @worker.has_history(history)
    :restored(standing) => @phase is :restored
      and standing.incarnation == @worker.incarnation
      and identical(standing.inboxes, @worker.present.inboxes)
    :resumed => @phase is :working
  }
}

// All that the node sends, resends or gives as a reason is true.
pub spec fn Node.vouches_for_all(self, effects: [Effect]) -> Bool {
  every effect in effects {
    match effect {
      :transmit(packet) => @vouches_for(packet)
      :resend(message) => @worker.stands_by(message)
      :traced(reasons) => @leader is some(leading) and leading.has_planned(@round, reasons)
      else => true
    }
  }
}

spec fn is_past(request: Request, phase: Phase) -> Bool {
  request is :pause and phase is not :paused or request is :restore(_) and phase is :working
}

// The worker is in the state that the order chose, and has just the saves that are needed and any
// that the round protects.
pub spec fn has_carried_out(before: Worker, round: Round, order: Order, after: Worker) -> Bool {
  left = before.saves.first_items(order.position + 1)
  identical(after.present, before.state_at(order.position))
    and identical(
      after.saves,
      saves_at(left, order.needed_saves(), round.first_protected(before.id, left.size)),
    )
}

// A pruning round takes none of its leader's newest saves, and no save of any other worker. Any
// other round protects none. `left` is all the worker's saves, unless a crash has undone some.
pub proof fn pruning_keeps_the_rest(before: Worker, round: Round, order: Order, after: Worker) {
  require has_carried_out(before, round, order, after)

  spec left = before.saves.first_items(order.position + 1)
  claim match round.cause {
    :crash | :tidy => identical(after.saves, saves_at(left, order.needed_saves(), left.size))
    :prune(count) if before.id == round.leader => identical(
      after.saves.last_items(count),
      left.last_items(count),
    ) and identical(after.saves, saves_at(left, order.needed_saves(), max(left.size - count, 0)))
    :prune(_) => identical(after.saves, left)
  }
}

// The worker knows the briefing's incarnations. If they're new to it, it resends what's in flight.
pub spec fn has_resumed(
  before: Worker,
  briefing: Briefing,
  after: Worker,
  effects: [Effect],
) -> Bool {
  after.known_incarnations == briefing.incarnations
    and after.incarnation == before.incarnation
    and identical(after.present, before.present)
    and identical(after.saves, before.saves)
    and every message: Message {
      effects.has(:resend(message))
        == (before.known_incarnations != briefing.incarnations
          and after.is_in_flight(briefing.inboxes, message))
    }
}

pub fn Node.new(id: Size, worker_count: Size, policy: Policy = :free) -> Node {
  Node { worker: Worker.new(id, worker_count, policy) }
}

pub fn Node.send(edit self, name: Str, to: Size) -> Message {
  require @phase is :working
  claim @worker.stands_by(result) and result.name == name and result.to == to
  claim result.number == (old @worker).present.sent[to] + 1 and result.level == old @worker.level

  @worker.send(name, to)
}

// If this save is skipped, returns the name of the forced save that stands in for it.
pub fn Node.save(edit self, name: Str) -> Text? {
  require @phase is :working
  claim result == old @worker.stand_in and @worker.has_saved_or_skipped(old @worker, name)

  @worker.save(name)
}

// Returns none during a round, when the message has to wait in the network.
pub fn Node.receive(edit self, message: Message, line_number: Int) -> Receipt? {
  claim (result is none) == (old @phase is not :working)
  claim if result != :accepted { identical(self, old self) }
  claim if result == :accepted { @worker.has_caught_up(old @worker, message, line_number) }

  // It only accepts a message that it lacks, and then remembers that one as well as all it had.
  claim if result == :accepted {
    not (old @worker).present.inboxes[message.from].has(message.number)
      and @worker.present.inboxes.size == (old @worker).present.inboxes.size
      and every from, inbox in @worker.present.inboxes {
        every number: Int {
          inbox.has(number)
            == ((old @worker).present.inboxes[from].has(number)
              or from == message.from and number == message.number)
        }
      }
  }

  if @phase is :working { @worker.receive(message, line_number) } else { none }
}

// Starts again on another machine, with only what's on storage.
pub fn Node.restart(edit self) -> List<Effect> {
  claim @round.is_above(old @round) and @phase is :paused and @vouches_for_all(result)
  claim @leader is some(leading) and leading.is_starting(@worker.present.sent.size)
  claim identical(@worker.saves, old @worker.saves) and @round.cause is :crash
  claim @worker.saves.last() is some(newest) and identical(@worker.present, newest.state)

  @worker.restart()
  var effects: List<Effect> = [:restarted(@worker.newest_save().name)]
  effects + @start_round(:crash)
}

// If nobody has crashed, this rolls nobody back, and just discards the saves that aren't needed.
pub fn Node.tidy(edit self) -> List<Effect> {
  claim @round.is_above(old @round) and @round.leader == @worker.id and @round.cause is :tidy
  claim identical(@worker, old @worker) and @vouches_for_all(result)

  @start_round(:tidy)
}

// A node can't tell by itself which of its older saves a recovery could need, so it leads a round.
pub fn Node.prune(edit self, count: KeepCount) -> List<Effect> {
  claim identical(@worker, old @worker) and @vouches_for_all(result)
  claim if @worker.saves.size <= count {
    identical(self, old self) and result.is_empty()
  } else {
    @round.is_above(old @round) and @round.leader == @worker.id and @round.cause == :prune(count)
  }

  if @worker.saves.size <= count { [] } else { @start_round(:prune(count)) }
}

fn Node.start_round(edit self, cause: Cause) -> List<Effect> {
  claim @round.is_above(old @round) and @phase is :paused and @vouches_for_all(result)
  claim @leader is some(leading) and leading.is_starting(@worker.present.sent.size)
  claim identical(@worker, old @worker)
  claim @round.leader == @worker.id and @round.cause == cause

  @join(Round { number: @round.number + 1, leader: @worker.id, cause })
  @leader = Leader.new(@worker.present.sent.size)
  @ask()
}

fn Node.join(edit self, round: Round) {
  @round = round
  @phase = :paused
  @leader = none
}

pub fn Node.is_idle(self) -> Bool { @phase is :working and @leader is none }

pub fn Node.tick(edit self) -> List<Effect> {
  claim identical(self, Node { ..old self, ticks_waited: @ticks_waited })
  claim @vouches_for_all(result)

  if @leader is none { return [] }
  @ticks_waited += 1
  if @ticks_waited < retry_ticks { [] } else { @ask() }
}

// Sends each request that hasn't been answered.
fn Node.ask(edit self) -> List<Effect> {
  claim identical(self, Node { ..old self, ticks_waited: 0 })
  claim @vouches_for_all(result)

  @ticks_waited = 0
  leading = @leader else panic("only a leader asks")
  leading.unanswered.map((to, request) => @transmit(to, :request(request)))
}

fn Node.transmit(self, to: Size, take body: protocol.Body) -> Effect {
  :transmit(Packet { from: @worker.id, to, round: @round, body })
}

pub fn Node.handle(edit self, take packet: Packet) -> List<Effect> {
  // A packet from a round that has been overtaken changes nothing.
  claim if not (old packet).round.is_at_least(old @round) {
    result.is_empty() and identical(self, old self)
  }

  claim @vouches_for_all(result)

  // A packet from a higher round pauses the node first. After that, only the round's own order
  // restores it, only the round's own briefing puts it back to work, and each does so once.
  claim if packet.round.is_at_least(old @round) {
    spec before: Phase = if packet.round.is_above(old @round) { :paused } else { old @phase }
    @round == packet.round and match (before, packet.body) {
      (:paused, :request(:restore(order))) =>
        @phase is :restored and has_carried_out(old @worker, @round, order, @worker)
      (:restored, :request(:resume(briefing))) =>
        @phase is :working and has_resumed(old @worker, briefing, @worker, result)
      else => @phase == before and identical(@worker, old @worker)
    }
  }

  // A leader only hears the replies of its own round.
  claim if @leader is some(leading) {
    @round == old @round
      and old @leader is some(before)
      and (identical(leading, before)
        or packet.round == @round
          and packet.body is :reply(reply)
          and leading.has_heard(before, @round, packet.from, reply))
  }

  // A request is answered, unless the node has gone past it.
  claim if packet.round == @round
      and packet.body is :request(request)
      and not is_past(request, @phase) {
    any effect in result { effect is :transmit(answer) and answer.body is :reply(_) }
  }

  // A leader that goes on from gathering histories to giving orders also gives its reasons.
  claim if (old @leader)?.unanswered.get(packet.from) is some(:pause)
      and @leader?.unanswered.get(packet.from) is some(:restore(_)) {
    any effect in result { effect is :traced(_) }
  }

  if packet.round.is_above(@round) { @join(packet.round) }
  if packet.round != @round { return [] }
  match take packet.body {
    :request(request) => @obey(request)
    :reply(reply) => @hear(packet.from, reply)
  }
}

// Acts on a request once, but replies to each repeat, since the last reply may have been lost.
fn Node.obey(edit self, request: Request) -> List<Effect> {
  var effects = List<Effect>()
  reply: Reply = match request {
    :pause => {
      if @phase is not :paused { return [] }
      :paused(@worker.history())
    }
    :restore(order) => {
      if @phase is :working { return [] }
      if @phase is :paused { effects.push(@restore(order)) }
      :restored(Standing { incarnation: @worker.incarnation, inboxes: @worker.present.inboxes })
    }
    :resume(briefing) => {
      if @phase is :paused { panic("a leader only resumes once everyone has restored") }
      if @phase is :restored {
        @phase = :working
        for message in @worker.resume(briefing.incarnations, briefing.inboxes) {
          effects.push(:resend(message))
        }
      }

      :resumed
    }
  }

  effects.push(@transmit(@round.leader, :reply(reply)))
  effects
}

fn Node.restore(edit self, order: Order) -> Effect {
  spec left = (old @worker.saves).first_items(order.position + 1)
  claim has_carried_out(old @worker, @round, order, @worker)
  claim result is :reviewed_saves(_, discarded)
    and discarded
      == names_not_at(left, order.needed_saves(), @round.first_protected(@worker.id, left.size))

  @phase = :restored
  @worker.go_to(order.position)
  first_protected = @round.first_protected(@worker.id, @worker.saves.size)
  var kept = List<KeptSave>()
  for position, save in @worker.saves[..first_protected] {
    var needed_for = List<Size>()
    for need in order.needs {
      if need.position == position { needed_for.push(need.crashed) }
    }

    if not needed_for.is_empty() { kept.push(KeptSave { name: save.name, needed_for }) }
  }

  :reviewed_saves(kept, @worker.keep_only(order.needed_saves(), first_protected))
}

fn Node.hear(edit self, from: Size, take reply: Reply) -> List<Effect> {
  edit leading = @leader else return []
  match leading.hear(@round, from, reply) {
    :waiting => []
    :traced(reasons) => {
      var effects: List<Effect> = [:traced(reasons)]
      effects + @ask()
    }
    :all_restored => @ask()
    :finished => {
      @leader = none
      []
    }
  }
}
