// Proves the rules for all the nodes together. The command doesn't run this module.
//
// A World is real nodes on the worst network: anything that was ever sent may arrive at any time,
// any number of times, or never. Any node may crash or begin a round at any moment, and may work
// whenever it isn't in one. Each of those is a method, and World's claims hold after all of them.
import ./history { History }
import ./leader { Leader }
import ./line { Plan, is_compatible, is_no_later, is_plan, latest_line }
import ./node { Effect, Node, has_carried_out }
import ./protocol { KeepCount, Order, Packet, Reply, Request, Round, is_part_of }
import ./worker { Message, Policy, Receipt, Worker }

part proofs/world, proofs/orders

// Each worker as it really was when it paused for a round. The key is the round and the worker.
type Pauses = Map<(Round, Size), Worker>

// The round in which each incarnation ended. The key is the worker and the incarnation.
type Endings = Map<(Size, Size), Round>

pub type World {
  pub readonly nodes: List<Node>,
  pub readonly packets: List<Packet> = [],
  pub readonly messages: List<Message> = [],
  pauses: Pauses = Map(),
  endings: Endings = Map(),
}
  claim is_sound(@nodes, @endings, @packets, @messages)
  claim is_orderly(@nodes, @pauses, @packets)

  // A node is only at work once everyone has restored in its round, and it knows the incarnation
  // that each of them had then. Only a higher round can have ended one of those.
  claim every each in @nodes {
    if each.phase is :working {
      are_current(@nodes, @endings, each.round, each.worker.known_incarnations)
    }
  }

  // A node that has restored has carried out its part of the plan for everyone's real histories.
  // So it's on the recovery line, and has just the saves that are on a fallback or are protected.
  claim every id, each in @nodes {
    if each.phase is :restored {
      is_on_plan(@pauses, @nodes.size, each.round, id, each.worker)
    }
  }

  // Of the nodes that have restored in a round, or gone back to work after it, none remembers a
  // message that another hasn't sent.
  claim are_compatible(@nodes)

  // So whenever all the nodes are at work, nobody does.
  claim if every each in @nodes { each.phase is :working } {
    every receiver in @nodes {
      every sender in @nodes { not has_orphan(receiver.worker, sender.worker) }
    }
  }

spec fn has_orphan(receiver: Worker, sender: Worker) -> Bool {
  inbox = receiver.present.inboxes.get(sender.id) else return false
  inbox.highest > (sender.present.sent.get(receiver.id) else 0)
}

spec fn are_compatible(nodes: [Node]) -> Bool {
  every receiver in nodes {
    every sender in nodes {
      if receiver.round == sender.round
          and receiver.phase is not :paused
          and sender.phase is not :paused {
        not has_orphan(receiver.worker, sender.worker)
      }
    }
  }
}

spec fn is_on_plan(pauses: Pauses, count: Int, round: Round, id: Size, after: Worker) -> Bool {
  before = pauses.get((round, id)) else return false
  any order: Order {
    is_ordered(pauses, count, round, id, order) and has_carried_out(before, round, order, after)
  }
}

spec fn is_ordered(pauses: Pauses, count: Int, round: Round, id: Int, order: Order) -> Bool {
  opaque
  any histories: List<History> {
    any plan: Plan {
      are_real(pauses, count, round, histories)
        and is_plan(histories, plan)
        and is_part_of(order, plan, id, round)
    }
  }
}

spec fn are_real(pauses: Pauses, count: Int, round: Round, histories: [History]) -> Bool {
  histories.size == count and every id, history in histories { is_real(pauses, round, id, history) }
}

spec fn is_real(pauses: Pauses, round: Round, id: Size, history: History) -> Bool {
  pauses.get((round, id)) is some(paused) and paused.has_history(history)
}

spec fn are_current(nodes: [Node], endings: Endings, round: Round, incarnations: [Size]) -> Bool {
  incarnations.size == nodes.size
    and every id, each in nodes { has_restored(each, endings, round, incarnations[id]) }
}

spec fn has_restored(each: Node, endings: Endings, round: Round, incarnation: Size) -> Bool {
  (each.round.is_above(round)
      or each.round == round
        and each.phase is not :paused
        and each.worker.incarnation == incarnation)
    and if endings.get((each.worker.id, incarnation)) is some(ending) {
      ending.is_above(round)
    } else {
      true
    }
}

// If all the nodes were at work, and each then paused just as it was, the round undoes nothing.
// That's how a prune goes, since nobody crashes during one.
pub proof fn only_a_crash_undoes_work(earlier: World, later: World, id: Size) {
  require id < later.nodes.size, earlier.nodes.size == later.nodes.size
  require later.nodes[id].phase is :restored

  spec round = later.nodes[id].round

  require every other, each in earlier.nodes {
    each.phase is :working
      and later.pauses.get((round, other)) is some(paused)
      and identical(paused, each.worker)
  }

  spec (before, after) = (earlier.nodes[id].worker, later.nodes[id].worker)
  claim identical(after.present, before.present)
  claim if round.cause is :prune(count) {
    identical(after.saves.last_items(count), before.saves.last_items(count))
      and (id == round.leader or identical(after.saves, before.saves))
  }

  prove every order: Order {
    if is_ordered(later.pauses, later.nodes.size, round, id, order)
        and has_carried_out(before, round, order, after) {
      identical(after.present, before.present)
        and if round.cause is :prune(count) {
          identical(after.saves.last_items(count), before.saves.last_items(count))
            and (id == round.leader or identical(after.saves, before.saves))
        }
    }
  } by {
    order_is_to_stay(earlier, later.pauses, round, id, order)
  }
}

pub fn World.new(worker_count: Size, policy: Policy = :free) -> World {
  World { nodes: List.filled_by(worker_count, id => Node.new(id, worker_count, policy)) }
}

pub fn World.send(edit self, id: Size, name: Str, to: Size) {
  var after = copy @nodes[id]
  message = after.send(name, to)
  @record(id, after, [])
  @messages.push(message)
}

pub fn World.save(edit self, id: Size, name: Str) {
  var after = copy @nodes[id]
  _ = after.save(name)
  @record(id, after, [])
}

pub fn World.crash(edit self, id: Size) {
  var after = copy @nodes[id]
  effects = after.restart()
  @record(id, after, effects)
}

pub fn World.tidy(edit self, id: Size) {
  var after = copy @nodes[id]
  effects = after.tidy()
  @record(id, after, effects)
}

pub fn World.prune(edit self, id: Size, count: KeepCount) {
  var after = copy @nodes[id]
  effects = after.prune(count)
  @record(id, after, effects)
}

pub fn World.tick(edit self, id: Size) {
  var after = copy @nodes[id]
  effects = after.tick()
  @record(id, after, effects)
}

pub fn World.deliver_packet(edit self, at: Size) {
  packet = @packets[at]
  var after = copy @nodes[packet.to]
  effects = after.handle(packet)
  proof if @nodes[packet.to].leader is some(before) and after.leader is some(leading) {
    if packet.round == after.round
        and packet.body is :reply(reply)
        and not identical(leading, before) {
      notes_stay_true(@nodes, @endings, after.round, before, leading, packet.from, reply)
      notes_stay_real(@pauses, @nodes.size, after.round, before, leading, packet.from, reply)
    }
  }

  proof if @nodes[packet.to].phase is :paused and after.phase is :restored {
    restoring_is_compatible(@nodes, @pauses, packet.to, after)
  }

  @record(packet.to, after, effects)
}

pub fn World.deliver_message(edit self, at: Size, line_number: Int = 0) -> Receipt? {
  spec message = (old @messages)[at]
  spec sender = (old @nodes)[message.from]
  spec receiver = (old @nodes)[message.to]

  // A message that its sender has taken back is ignored, unless the round in which that happened
  // has yet to reach the receiver.
  claim if result == :accepted {
    sender.worker.stands_by(message)
      or (old @endings).get((message.from, message.incarnation)) is some(ending)
        and ending.is_above(receiver.round)
        and sender.round.is_at_least(ending)
  }

  // A node that's at work in the sender's round accepts just the messages that stand and are new.
  claim if receiver.phase is :working and sender.round == receiver.round {
    (result == :accepted)
      == (sender.worker.stands_by(message)
        and not receiver.worker.present.inboxes[message.from].has(message.number))
  }

  arrival = @messages[at]
  var after = copy @nodes[arrival.to]
  receipt = after.receive(arrival, line_number)
  @record(arrival.to, after, [])
  receipt
}

// Notes what a node has become, and adds what it has sent to the network.
fn World.record(edit self, id: Size, after: Node, effects: [Effect]) {
  proved require id < @nodes.size and is_step(@nodes[id], after) and after.vouches_for_all(effects)
  proved require is_well_informed(@nodes, @endings, after)
  proved require is_orderly_step(@nodes, @pauses, id, after)

  spec (nodes, pauses, endings) = (@nodes, @pauses, @endings)
  incarnation = @nodes[id].worker.incarnation
  if after.worker.incarnation > incarnation { @endings[(id, incarnation)] = after.round }
  proof step_is_sound(nodes, endings, @endings, @packets, @messages, id, after, effects)
  if after.round.is_above(@nodes[id].round) { @pauses[(after.round, id)] = after.worker }
  proof step_is_orderly(nodes, pauses, @pauses, @packets, id, after, effects)
  @nodes[id] = after
  for effect in effects {
    invariant is_sound(@nodes, @endings, @packets, @messages)

    if effect is :transmit(packet) { @packets.push(packet) }
    if effect is :resend(message) { @messages.push(message) }
  }
}
