// Turns a round's survey into an order for each worker.
import ./history { History }
import ./line { Dependency, Outlook, Plan, Survey, is_outlook, is_plan, saves_left }
import ./protocol { Need, Order, Round, is_part_of, sends_back }

pub data Decision { orders: List<Order>, dependencies: List<Dependency> }

pub spec fn Decision.matches(self, plan: Plan, round: Round) -> Bool {
  identical(@dependencies, plan.dependencies)
    and @orders.size == plan.line.size
    and every worker, order in @orders { is_part_of(order, plan, worker, round) }
}

// Returns none if the saves couldn't recover from some crash.
pub fn decide(survey: Survey, round: Round) -> Decision? {
  claim if result is some(decision) {
    any plan: Plan {
      is_plan(survey.histories, plan) and decision.matches(plan, round)
    }
  }

  match round.cause {
    :crash | :tidy => for_all(try survey.plan())
    :prune(_) => for_prune(try survey.outlook(round.leader), round)
  }
}

// An order leaves out the crashes that wouldn't move its worker, but it still names just the saves
// that are on one of the plan's fallbacks.
pub proof fn order_keeps_what_the_plan_does(
  histories: [History],
  plan: Plan,
  worker: Size,
  round: Round,
  order: Order,
) {
  require round.cause is not :prune(_)
  require is_plan(histories, plan), is_part_of(order, plan, worker, round)
  claim every position in 0..saves_left(histories, plan.line, worker) {
    order.needed_saves().has(position)
      == any fallback in plan.fallbacks { fallback.get(worker) == position }
  }

  prove every crashed, fallback in plan.fallbacks {
    if fallback[worker] < saves_left(histories, plan.line, worker) {
      order.needed_saves().has(fallback[worker])
    }
  } by {
    // If the worker stays where it is, that's a save, and its own crash would leave it there too.
    spec culprit = if fallback[worker] == plan.line[worker] { worker } else { crashed }
    prove order.needs.has(Need { crashed: culprit, position: fallback[worker] })
  }
}

fn for_all(plan: Plan) -> Decision {
  claim every round: Round { result.matches(plan, round) }

  var orders = plan.line.map(position => Order { position, needs: [] })
  for crashed, fallback in plan.fallbacks {
    // Most crashes move nobody, and it's much quicker to compare whole lines than each position.
    if fallback == plan.line {
      orders[crashed].note_crash(crashed, crashed, fallback[crashed])
    } else {
      for worker, position in fallback { orders[worker].note_crash(worker, crashed, position) }
    }
  }

  Decision { orders, dependencies: plan.dependencies }
}

fn for_prune(outlook: Outlook, round: Round) -> Decision {
  require round.cause is :prune(_), round.leader < outlook.line.size
  claim every plan: Plan {
    if is_outlook(plan, round.leader, outlook) { result.matches(plan, round) }
  }

  pruner = round.leader
  var orders = outlook.line.map(position => Order { position, needs: [] })
  for crashed, position in outlook.positions {
    invariant every plan: Plan {
      if is_outlook(plan, pruner, outlook) {
        every need: Need {
          orders[pruner].needs.has(need)
            == (need.crashed < crashed and sends_back(plan, pruner, need))
        }
      }
    }

    orders[pruner].note_crash(pruner, crashed, position)
  }

  Decision { orders, dependencies: outlook.dependencies }
}
