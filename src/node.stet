// The rules that each node follows. A node knows only its own worker and the packets that reach it,
// and it acts by returning effects for its surroundings to carry out.
import ./leader { Leader }
import ./protocol { Order, Packet, Reason, Reply, Report, Request, Round, Standing }
import ./worker { Message, Receipt, Worker }

// How long a leader waits for a reply before it asks again.
pub const retry_ticks = 12

pub type Phase = working | paused | restored

pub type Effect =
  | transmit(Packet)
  | resend(Message)
  // The rest only say what happened.
  | restarted(save: Text)
  | traced(List<Reason>)
  | sorted_saves(kept: List<KeptSave>, discarded: List<Text>)

// A save, and the workers whose crash would bring its owner back to it.
pub data KeptSave { name: Text, needed_for: List<Size> }

pub type Node {
  pub readonly worker: Worker,
  round: Round = Round { number: 0, leader: 0 },  // This is on storage, and survives a crash.
  pub readonly phase: Phase = :working,
  leader: Leader? = none,
  ticks_waited: Size = 0,
}

pub fn Node.new(id: Size, worker_count: Size) -> Node {
  Node { worker: Worker.new(id, worker_count) }
}

pub fn Node.send(edit self, name: Str, to: Size) -> Message {
  require @phase is :working

  @worker.send(name, to)
}

pub fn Node.save(edit self, name: Str) {
  require @phase is :working

  @worker.save(name)
}

// Returns none during a round, when the message has to wait in the network.
pub fn Node.receive(edit self, message: Message) -> Receipt? {
  if @phase is :working { @worker.receive(message) } else { none }
}

// Starts again on another machine, with only what's on storage.
pub fn Node.restart(edit self) -> List<Effect> {
  @worker.restart()
  var effects: List<Effect> = [:restarted(@worker.saves[@worker.saves.size - 1].name)]
  effects + @start_round()
}

// If nobody has crashed, a round rolls nobody back, and just discards the saves that aren't needed.
pub fn Node.start_round(edit self) -> List<Effect> {
  @join(Round { number: @round.number + 1, leader: @worker.id })
  @leader = Leader.new(@worker.present.sent.size)
  @ask()
}

fn Node.join(edit self, round: Round) {
  @round = round
  @phase = :paused
  @leader = none
}

pub fn Node.is_idle(self) -> Bool { @phase is :working and @leader is none }

pub fn Node.tick(edit self) -> List<Effect> {
  if @leader is none { return [] }
  @ticks_waited += 1
  if @ticks_waited < retry_ticks { [] } else { @ask() }
}

// Sends each request that hasn't been answered.
fn Node.ask(edit self) -> List<Effect> {
  @ticks_waited = 0
  leading = @leader else panic("only a leader asks")
  leading.unanswered.map((to, request) => @transmit(to, :request(request)))
}

fn Node.transmit(self, to: Size, take body: protocol.Body) -> Effect {
  :transmit(Packet { from: @worker.id, to, round: @round, body })
}

pub fn Node.handle(edit self, take packet: Packet) -> List<Effect> {
  // A packet from a round that has been overtaken changes nothing.
  claim if (old packet).round < old @round { result.is_empty() and identical(self, old self) }

  if packet.round < @round { return [] }
  if packet.round > @round { @join(packet.round) }
  match take packet.body {
    :request(request) => @obey(request)
    :reply(reply) => @hear(packet.from, reply)
  }
}

// Acts on a request once, but replies to each repeat, since the last reply may have been lost.
fn Node.obey(edit self, request: Request) -> List<Effect> {
  var effects = List<Effect>()
  reply: Reply = match request {
    :pause => {
      if @phase is not :paused { return [] }
      :paused(Report {
        history: @worker.history(),
        save_names: @worker.saves.map(save => save.name),
      })
    }
    :restore(order) => {
      if @phase is :working { return [] }
      if @phase is :paused { effects.push(@restore(order)) }
      :restored(Standing { incarnation: @worker.incarnation, inboxes: @worker.present.inboxes })
    }
    :resume(briefing) => {
      if @phase is :paused { panic("a leader only resumes once everyone has restored") }
      if @phase is :restored {
        @phase = :working
        for message in @worker.resume(briefing.incarnations, briefing.inboxes) {
          effects.push(:resend(message))
        }
      }

      :resumed
    }
  }

  effects.push(@transmit(@round.leader, :reply(reply)))
  effects
}

fn Node.restore(edit self, order: Order) -> Effect {
  @phase = :restored
  @worker.go_to(order.position)
  var kept = List<KeptSave>()
  for position, save in @worker.saves {
    var needed_for = List<Size>()
    for crashed, fallback in order.fallbacks {
      stays_put = fallback == order.position and crashed != @worker.id
      if fallback == position and not stays_put { needed_for.push(crashed) }
    }

    if not needed_for.is_empty() { kept.push(KeptSave { name: save.name, needed_for }) }
  }

  :sorted_saves(kept, @worker.keep_only(order.fallbacks))
}

fn Node.hear(edit self, from: Size, take reply: Reply) -> List<Effect> {
  edit leading = @leader else return []
  match leading.hear(from, reply) {
    :waiting => []
    :traced(reasons) => {
      var effects: List<Effect> = [:traced(reasons)]
      effects + @ask()
    }
    :all_restored => @ask()
    :finished => {
      @leader = none
      []
    }
  }
}
