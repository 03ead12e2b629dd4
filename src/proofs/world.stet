// Why a World keeps its rules.
//
// Whatever is in the network, or in a leader's notes, says something about a node in some round.
// Each such statement is worded so that it stays true: either the node is still like that, or it
// has gone on to a higher round. So it doesn't matter how late or how often a packet arrives.
part of world

spec fn is_true_request(nodes: [Node], endings: Endings, round: Round, request: Request) -> Bool {
  match request {
    :pause | :restore(_) => true
    :resume(briefing) => are_current(nodes, endings, round, briefing.incarnations)
  }
}

spec fn is_true_reply(
  nodes: [Node],
  endings: Endings,
  round: Round,
  from: Int,
  reply: Reply,
) -> Bool {
  0 <= from < nodes.size and match reply {
    :paused(_) | :resumed => true
    :restored(standing) => has_restored(nodes[from], endings, round, standing.incarnation)
  }
}

spec fn is_true_packet(nodes: [Node], endings: Endings, packet: Packet) -> Bool {
  match packet.body {
    :request(request) => is_true_request(nodes, endings, packet.round, request)
    :reply(reply) => is_true_reply(nodes, endings, packet.round, packet.from, reply)
  }
}

spec fn has_true_notes(nodes: [Node], endings: Endings, round: Round, leading: Leader) -> Bool {
  leading.worker_count == nodes.size
    and every from, standing in leading.standings {
      from < nodes.size and has_restored(nodes[from], endings, round, standing.incarnation)
    }
    and every _, request in leading.unanswered { is_true_request(nodes, endings, round, request) }
}

// All that this node believes about the nodes is true.
spec fn is_well_informed(nodes: [Node], endings: Endings, each: Node) -> Bool {
  (each.phase is not :working
      or are_current(nodes, endings, each.round, each.worker.known_incarnations))
    and (if each.leader is some(leading) {
      has_true_notes(nodes, endings, each.round, leading)
    } else {
      true
    })
}

spec fn has_sent(each: Node, endings: Endings, message: Message) -> Bool {
  endings.has((message.from, message.incarnation)) or each.worker.stands_by(message)
}

spec fn is_sound(nodes: [Node], endings: Endings, packets: [Packet], messages: [Message]) -> Bool {
  every id, each in nodes {
    each.worker.id == id
      and each.worker.present.sent.size == nodes.size
      and is_well_informed(nodes, endings, each)
  }
    and every packet in packets { is_true_packet(nodes, endings, packet) }
    and every message in messages {
      message.from < nodes.size and has_sent(nodes[message.from], endings, message)
    }
    and every key, ending in endings {
      key.0 < nodes.size
        and key.1 < nodes[key.0].worker.incarnation
        and nodes[key.0].round.is_at_least(ending)
    }
}

// What every action of a node keeps to. It takes back nothing that the node has said.
spec fn is_step(before: Node, after: Node) -> Bool {
  after.worker.id == before.worker.id
    and after.worker.present.sent.size == before.worker.present.sent.size
    and after.round.is_at_least(before.round)
    and after.worker.is_successor_of(before.worker)
    and (before.phase is :paused
      or after.round.is_above(before.round)
      or after.phase is not :paused and after.worker.incarnation == before.worker.incarnation)
}

proof fn step_is_sound(
  nodes: [Node],
  endings: Endings,
  later: Endings,
  packets: [Packet],
  messages: [Message],
  id: Size,
  after: Node,
  effects: [Effect],
) {
  require is_sound(nodes, endings, packets, messages)
  require id < nodes.size and is_step(nodes[id], after), after.vouches_for_all(effects)
  require is_well_informed(nodes, endings, after)
  require every worker: Size {
    every incarnation: Size {
      spec has_ended = worker == id
        and incarnation == nodes[id].worker.incarnation
        and incarnation < after.worker.incarnation
      later.get((worker, incarnation))
        == if has_ended { after.round } else { endings.get((worker, incarnation)) }
    }
  }

  spec next = nodes.with_item_at(id, after)
  claim is_sound(next, later, packets, messages)
  claim every effect in effects {
    if effect is :transmit(packet) { is_true_packet(next, later, packet) }
  }
}

proof fn notes_stay_true(
  nodes: [Node],
  endings: Endings,
  round: Round,
  before: Leader,
  after: Leader,
  from: Size,
  reply: Reply,
) {
  require has_true_notes(nodes, endings, round, before),
    is_true_reply(nodes, endings, round, from, reply)
  require after.has_heard(before, round, from, reply)
  claim has_true_notes(nodes, endings, round, after)
}
