// Why the nodes of a World end up on the recovery line.
//
// A node pauses once for each round, and its worker doesn't change until it restores. So a round
// has just one set of histories, and so one recovery line, which every order of that round is on.
part of world

spec fn is_real_packet(pauses: Pauses, count: Int, packet: Packet) -> Bool {
  match packet.body {
    :request(:restore(order)) => is_ordered(pauses, count, packet.round, packet.to, order)
    :reply(:paused(report)) => is_real(pauses, packet.round, packet.from, report)
    else => true
  }
}

spec fn has_real_notes(pauses: Pauses, count: Int, round: Round, leading: Leader) -> Bool {
  every id, report in leading.reports { is_real(pauses, round, id, report) }
    and every id, request in leading.unanswered {
      if request is :restore(order) { is_ordered(pauses, count, round, id, order) }
    }
}

spec fn is_in_step(pauses: Pauses, count: Int, id: Size, each: Node) -> Bool {
  (each.phase is not :restored or is_on_plan(pauses, count, each.round, id, each.worker))
    and (each.leader is not some(_)
      or each.leader is some(leading) and has_real_notes(pauses, count, each.round, leading))
}

spec fn is_orderly(nodes: [Node], pauses: Pauses, packets: [Packet]) -> Bool {
  every key, _ in pauses { key.1 < nodes.size and nodes[key.1].round.is_at_least(key.0) }
    and every id, each in nodes {
      is_in_step(pauses, nodes.size, id, each)
        and (each.phase is not :paused
          or pauses.get((each.round, id)) is some(paused) and identical(paused, each.worker))
    }
    and every packet in packets { is_real_packet(pauses, nodes.size, packet) }
}

// A node enters a round paused, and its worker stays as it is for as long as it's paused.
spec fn is_orderly_step(nodes: [Node], pauses: Pauses, id: Size, after: Node) -> Bool {
  id < nodes.size
    and is_in_step(pauses, nodes.size, id, after)
    and are_compatible(nodes.with_item_at(id, after))
    and if after.round.is_above(nodes[id].round) {
      after.phase is :paused
    } else {
      after.round == nodes[id].round
        and (after.phase is not :paused
          or nodes[id].phase is :paused and identical(after.worker, nodes[id].worker))
    }
}

spec fn keeps_all(pauses: Pauses, later: Pauses) -> Bool {
  every key, paused in pauses { later.get(key) is some(kept) and identical(kept, paused) }
}

proof fn orders_last(pauses: Pauses, later: Pauses, count: Int) {
  require keeps_all(pauses, later)
  claim every round: Round {
    every id: Size {
      every order: Order {
        if is_ordered(pauses, count, round, id, order) {
          is_ordered(later, count, round, id, order)
        }
      }
    }
  }
}

proof fn step_is_orderly(
  nodes: [Node],
  pauses: Pauses,
  later: Pauses,
  packets: [Packet],
  id: Size,
  after: Node,
  effects: [Effect],
) {
  require is_orderly(nodes, pauses, packets), is_orderly_step(nodes, pauses, id, after)
  require after.worker.id == id, after.vouches_for_all(effects), keeps_all(pauses, later)
  require every key, _ in later { pauses.has(key) or key == (after.round, id) }
  require if after.round.is_above(nodes[id].round) {
    later.get((after.round, id)) is some(paused) and identical(paused, after.worker)
  }

  claim is_orderly(nodes.with_item_at(id, after), later, packets)
  claim every effect in effects {
    if effect is :transmit(packet) { is_real_packet(later, nodes.size, packet) }
  }

  orders_last(pauses, later, nodes.size)
}

proof fn notes_stay_real(
  pauses: Pauses,
  count: Int,
  round: Round,
  before: Leader,
  after: Leader,
  from: Size,
  reply: Reply,
) {
  require has_real_notes(pauses, count, round, before), before.worker_count == count
  require if reply is :paused(report) { is_real(pauses, round, from, report) }
  require after.has_heard(before, round, from, reply)
  claim has_real_notes(pauses, count, round, after)
}

proof fn restoring_is_compatible(nodes: [Node], pauses: Pauses, id: Size, after: Node) {
  require id < nodes.size, after.worker.id == id, are_compatible(nodes)
  require is_on_plan(pauses, nodes.size, after.round, id, after.worker)
  require every other, each in nodes {
    each.worker.id == other
      and (each.round != after.round
        or each.phase is :paused
        or is_on_plan(pauses, nodes.size, after.round, other, each.worker))
  }

  claim are_compatible(nodes.with_item_at(id, after))

  prove every each in nodes {
    if each.round == after.round and each.phase is not :paused {
      not has_orphan(each.worker, after.worker) and not has_orphan(after.worker, each.worker)
    }
  } by {
    plan_has_no_orphan(pauses, nodes.size, after.round, each.worker, after.worker)
  }
}

proof fn plan_has_no_orphan(
  pauses: Pauses,
  count: Int,
  round: Round,
  receiver: Worker,
  sender: Worker,
) {
  require is_on_plan(pauses, count, round, receiver.id, receiver)
  require is_on_plan(pauses, count, round, sender.id, sender)
  claim not has_orphan(receiver, sender)

  prove every histories: List<History> {
    every plan: Plan {
      if are_real(pauses, count, round, histories) and is_plan(histories, plan) {
        not has_orphan(receiver, sender)
      }
    }
  } by {
    is_on_its_line(pauses, count, round, histories, plan, receiver)
    is_on_its_line(pauses, count, round, histories, plan, sender)
  }
}

proof fn is_on_its_line(
  pauses: Pauses,
  count: Int,
  round: Round,
  histories: [History],
  plan: Plan,
  after: Worker,
) {
  require are_real(pauses, count, round, histories), is_plan(histories, plan)
  require is_on_plan(pauses, count, round, after.id, after)
  claim after.id < count and identical(after.present, histories[after.id].at(plan.line[after.id]))

  // The worker's own order came from the same histories, and so from the same line.
  prove every other: List<History> {
    every other_plan: Plan {
      if are_real(pauses, count, round, other) and is_plan(other, other_plan) {
        other_plan.line == plan.line
      }
    }
  } by {
    has_one_survey(pauses, count, round, histories, other)
  }
}

proof fn has_one_survey(
  pauses: Pauses,
  count: Int,
  round: Round,
  one: [History],
  other: [History],
) {
  require are_real(pauses, count, round, one), are_real(pauses, count, round, other)
  claim identical(one, other)
}

// Nodes that are all at work are compatible as they are, so that's the recovery line.
proof fn order_is_to_stay(world: World, pauses: Pauses, round: Round, id: Size, order: Order) {
  require id < world.nodes.size, is_ordered(pauses, world.nodes.size, round, id, order)
  require every other, each in world.nodes {
    each.phase is :working
      and pauses.get((round, other)) is some(paused)
      and identical(paused, each.worker)
  }

  spec before = world.nodes[id].worker
  claim order.position >= before.saves.size - 1
    and identical(before.state_at(order.position), before.present)

  prove every histories: List<History> {
    every plan: Plan {
      if are_real(pauses, world.nodes.size, round, histories) and is_plan(histories, plan) {
        plan.line[id] == histories[id].size() - 1
      }
    }
  } by {
    prove every other, each in world.nodes {
      identical(histories[other].at(latest_line(histories)[other]), each.worker.present)
    }

    prove is_compatible(histories, latest_line(histories))

    // The plan's line is the latest compatible one, so it's no earlier.
    prove is_no_later(latest_line(histories), plan.line)
  }
}
