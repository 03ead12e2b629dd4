// Runs the nodes on the simulated network, and watches what they do. It decides nothing for them.
import ./network { Network }
import ./node { Effect, KeptSave, Node }
import ./protocol { Cause, KeepCount, Packet, PacketKind, Reason, Round }
import ./worker { Message, Policy, Receipt }

// Something that starts a round, at a number of ticks into an incident.
pub data Trigger { worker: Size, cause: Cause, tick: u32 }

pub type Step = sent(Text) | received(Text) | saved(Text)

// What became of each copy of a message, and any save that the receiver had to make first.
pub data Delivery { receipts: List<Receipt> = [], forced: ForcedSave? = none }
pub data ForcedSave { name: Text, level: Size, level_before: Size }

pub data Event { tick: Int, worker: Size, what: Happening }

pub type Happening =
  | restarted(save: Text)
  | traced(List<Reason>)
  | transmitted(kind: PacketKind, to: Size, round: Round, is_lost: Bool)

// Where an incident left one worker.
pub data Fate {
  restored: Text? = none,  // This is the save that it went back to, if it did.
  undone: List<Step> = [],
  resent: List<Message> = [],
  kept: List<KeptSave> = [],
  discarded: List<Text> = [],
}

pub data Incident { events: List<Event>, fates: List<Fate> }

fn Incident.note(edit self, tick: Int, id: Size, take what: Happening) {
  @events.push(Event { tick, worker: id, what })
}

pub type Cluster {
  pub readonly nodes: List<Node>,
  network: Network,
  // An incident can have millions of packets, so they're only noted if someone will look at them.
  notes_packets: Bool,
  // The script says when the workers' own messages arrive. Until then, each copy waits here.
  waiting: Map<Text, List<Message>> = Map(),
  // These are the observer's notes, for the explanation. No node reads them.
  diaries: List<List<Step>>,
  abandoned: Set<Text> = Set(),
}

pub fn Cluster.new(
  worker_count: Size,
  take network: Network,
  policy: Policy = :free,
  notes_packets: Bool = false,
) -> Cluster {
  Cluster {
    nodes: List.filled_by(worker_count, id => Node.new(id, worker_count, policy)),
    network,
    notes_packets,
    diaries: List.filled_by(worker_count, _ => [Step.saved(worker.first_save)]),
  }
}

pub fn Cluster.send(edit self, from: Size, name: Str, to: Size) {
  @waiting[name] = [@nodes[from].send(name, to)]
  @diaries[from].push(:sent(name))
}

// If this save is skipped, returns the name of the forced save that stands in for it.
pub fn Cluster.save(edit self, owner: Size, name: Str) -> Text? {
  stand_in = @nodes[owner].save(name)
  if stand_in is none { @diaries[owner].push(:saved(name)) }
  stand_in
}

// Delivers each waiting copy of a message, oldest first.
pub fn Cluster.deliver(edit self, name: Str, line_number: Int) -> Delivery {
  var delivery = Delivery {}
  for message in @waiting.swap_remove(name) else [] {
    edit receiver = @nodes[message.to]
    (save_count, level_before) = (receiver.worker.saves.size, receiver.worker.level)
    receipt = receiver.receive(message, line_number) else panic("an incident ends with all at work")
    if receiver.worker.saves.get(save_count) is some(save) {
      delivery.forced = ForcedSave { name: save.name, level: save.level, level_before }
      @diaries[message.to].push(:saved(save.name))
    }

    if receipt is :accepted { @diaries[message.to].push(:received(name)) }
    delivery.receipts.push(receipt)
  }

  delivery
}

pub fn Cluster.is_abandoned(self, name: Str) -> Bool { @abandoned.has(name) }

// The network's luck is put back afterward, so that with the same seed, later recoveries go just as
// they would have without this prune. It holds no packets before an incident or after one.
pub fn Cluster.prune(edit self, owner: Size, count: KeepCount) -> Incident {
  undisturbed = @network
  incident = @run_incident([Trigger { worker: owner, cause: :prune(count), tick: 0 }])
  @network = undisturbed
  incident
}

// Fires each trigger at its tick, and runs until the nodes are at work and the network is quiet.
pub fn Cluster.run_incident(edit self, triggers: [Trigger]) -> Incident {
  incarnations = @nodes.map(each => each.worker.incarnation)
  var incident = Incident { events: [], fates: List.filled(@nodes.size, Fate {}) }
  var now = 0
  for trigger in triggers.sorted_by(each => each.tick) {
    while now < trigger.tick and not @is_quiet() { @advance(edit now, edit incident) }
    now = trigger.tick
    effects = match trigger.cause {
      :crash => @nodes[trigger.worker].restart()
      :tidy => @nodes[trigger.worker].tidy()
      :prune(count) => @nodes[trigger.worker].prune(count)
    }

    @carry_out(now, trigger.worker, effects, edit incident)
  }

  while not @is_quiet() { @advance(edit now, edit incident) }
  for id, incarnation in incarnations { @sum_up(id, incarnation, edit incident.fates[id]) }
  incident
}

fn Cluster.is_quiet(self) -> Bool { @network.is_empty() and @nodes.all(each => each.is_idle()) }

fn Cluster.advance(edit self, edit now: Int, edit incident: Incident) {
  now += 1
  for id in 0..@nodes.size {
    effects = @nodes[id].tick()

    // Nearly every tick has no effects, and it's quicker to skip those here.
    if not effects.is_empty() { @carry_out(now, id, effects, edit incident) }
  }

  for packet in @network.arriving(now) {
    @carry_out(now, packet.to, @nodes[packet.to].handle(packet), edit incident)
  }
}

fn Cluster.carry_out(
  edit self,
  now: Int,
  id: Size,
  take effects: List<Effect>,
  edit incident: Incident,
) {
  for effect in take effects {
    match take effect {
      :transmit(packet) => @post(now, packet, edit incident)
      :resend(message) => {
        @waiting.get_or_insert(message.name, []).push(message)
        incident.fates[id].resent.push(message)
      }
      :restarted(save) => incident.note(now, id, :restarted(save))
      :traced(reasons) => incident.note(now, id, :traced(reasons))
      :reviewed_saves(kept, discarded) => {
        incident.fates[id].kept = kept
        incident.fates[id].discarded.append(discarded)
      }
    }
  }
}

fn Cluster.post(edit self, now: Int, take packet: Packet, edit incident: Incident) {
  (kind, from, to, round) = (packet.body.kind(), packet.from, packet.to, packet.round)
  is_lost = not @network.post(now, packet)
  if @notes_packets {
    incident.note(now, from, :transmitted(kind, to, round, is_lost))
  }
}

// Works out the net effect on one worker, since an incident may have had several rounds.
fn Cluster.sum_up(edit self, id: Size, incarnation_before: Size, edit fate: Fate) {
  after = @nodes[id].worker
  fate.resent.retain(message => message.incarnation == after.incarnation)
  fate.resent.sort_by(message => (message.to, message.number))
  fate.resent.dedup()
  if after.incarnation == incarnation_before { return }

  save = after.newest_save().name
  at = @diaries[id].find_last_where(step => step is :saved(name) and name == save)
    else panic("every save is in the diary")
  fate.restored = save
  fate.undone = @diaries[id].split_off(at + 1)
  for step in fate.undone {
    if step is :sent(name) { @abandoned.add(name) }
  }
}
