// Proves the rules for all the nodes together. The command doesn't run this module.
//
// A World is real nodes on the worst network: anything that was ever sent may arrive at any time,
// any number of times, or never. Any node may crash or begin a round at any moment, and may work
// whenever it isn't in one. Each of those is a method, and World's claims hold after all of them.
import ./leader { Leader }
import ./node { Effect, Node }
import ./protocol { Packet, Reply, Request, Round }
import ./worker { Message, Receipt }

part proofs/world

pub type World {
  pub readonly nodes: List<Node>,
  pub readonly packets: List<Packet> = [],
  pub readonly messages: List<Message> = [],
}
  claim is_sound(@nodes, @packets, @messages)

  // A node is only at work once everyone has restored in its round, and it knows the incarnation
  // that each of them has. The exception is one that has since gone on to a higher round.
  claim every each in @nodes {
    if each.phase is :working {
      are_current(@nodes, each.round, each.worker.known_incarnations)
    }
  }

spec fn are_current(nodes: [Node], round: Round, incarnations: [Size]) -> Bool {
  incarnations.size == nodes.size
    and every id, each in nodes { has_restored(each, round, incarnations[id]) }
}

spec fn has_restored(each: Node, round: Round, incarnation: Int) -> Bool {
  each.round > round
    or each.round == round and each.phase is not :paused and each.worker.incarnation == incarnation
}

pub fn World.new(worker_count: Size) -> World {
  World { nodes: List.filled_by(worker_count, id => Node.new(id, worker_count)) }
}

pub fn World.send(edit self, id: Size, name: Str, to: Size) {
  var after = copy @nodes[id]
  message = after.send(name, to)
  @record(id, after, [:resend(message)])
}

pub fn World.save(edit self, id: Size, name: Str) {
  var after = copy @nodes[id]
  after.save(name)
  @record(id, after, [])
}

pub fn World.crash(edit self, id: Size) {
  var after = copy @nodes[id]
  effects = after.restart()
  @record(id, after, effects)
}

pub fn World.tidy(edit self, id: Size) {
  var after = copy @nodes[id]
  effects = after.start_round()
  @record(id, after, effects)
}

pub fn World.tick(edit self, id: Size) {
  var after = copy @nodes[id]
  effects = after.tick()
  @record(id, after, effects)
}

pub fn World.deliver_packet(edit self, at: Size) {
  packet = @packets[at]
  var after = copy @nodes[packet.to]
  effects = after.handle(packet)
  proof if @nodes[packet.to].leader is some(before) and after.leader is some(leading) {
    if packet.round == after.round
        and packet.body is :reply(reply)
        and not identical(leading, before) {
      notes_stay_true(@nodes, after.round, before, leading, packet.from, reply)
    }
  }

  @record(packet.to, after, effects)
}

pub fn World.deliver_message(edit self, at: Size) -> Receipt? {
  spec message = (old @messages)[at]
  spec sender = (old @nodes)[message.from]
  spec receiver = (old @nodes)[message.to]

  // A message that its sender has taken back is ignored, unless the round in which that happened
  // has yet to reach the receiver.
  claim if result == :accepted {
    sender.worker.stands_by(message) or sender.round > receiver.round
  }

  // Otherwise a node that's at work accepts just the messages that stand and that it doesn't have.
  claim if receiver.phase is :working and sender.round == receiver.round {
    (result == :accepted)
      == (sender.worker.stands_by(message)
        and not receiver.worker.present.inboxes[message.from].has(message.number))
  }

  arrival = @messages[at]
  var after = copy @nodes[arrival.to]
  receipt = after.receive(arrival)
  @record(arrival.to, after, [])
  receipt
}

// Notes what a node has become, and adds what it has sent to the network.
fn World.record(edit self, id: Size, after: Node, effects: [Effect]) {
  proved require id < @nodes.size and is_step(@nodes[id], after) and after.vouches_for_all(effects)
  proved require is_well_informed(@nodes, after)

  proof step_is_sound(@nodes, @packets, @messages, id, after, effects)
  @nodes[id] = after
  for effect in effects {
    invariant is_sound(@nodes, @packets, @messages)

    if effect is :transmit(packet) { @packets.push(packet) }
    if effect is :resend(message) { @messages.push(message) }
  }
}
