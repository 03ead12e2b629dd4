// Turns a round's survey into an order for each worker.
import ./line { Dependency, Outlook, Plan, Survey, is_plan }
import ./protocol { Fallback, Order, is_part_of }

pub data Decision { orders: List<Order>, dependencies: List<Dependency> }

pub spec fn Decision.follows(self, plan: Plan, pruner: Size?) -> Bool {
  identical(@dependencies, plan.dependencies)
    and @orders.size == plan.line.size
    and every worker, order in @orders { is_part_of(order, plan, worker, pruner) }
}

// Returns none if the saves couldn't recover from some crash.
pub fn decide(survey: Survey, pruner: Size?) -> Decision? {
  claim if result is some(decision) {
    any plan: Plan {
      is_plan(survey.histories, plan) and decision.follows(plan, pruner)
    }
  }

  if pruner is some(worker) {
    for_prune(try survey.outlook(worker), worker)
  } else {
    for_all(try survey.plan())
  }
}

fn for_all(plan: Plan) -> Decision {
  var orders = plan.line.map(position => Order { position, fallbacks: [] })
  for crashed, fallback in plan.fallbacks {
    orders[crashed].fallbacks.push(Fallback { crashed, position: fallback[crashed] })

    // Most crashes move nobody, and it's much quicker to compare whole lines than each position.
    if fallback == plan.line { continue }
    for worker, position in fallback {
      if position != plan.line[worker] and worker != crashed {
        orders[worker].fallbacks.push(Fallback { crashed, position })
      }
    }
  }

  Decision { orders, dependencies: plan.dependencies }
}

fn for_prune(outlook: Outlook, pruner: Size) -> Decision {
  var orders = outlook.line.map(position => Order { position, fallbacks: [] })
  for crashed, position in outlook.fallbacks {
    if crashed == pruner or position != outlook.line[pruner] {
      orders[pruner].fallbacks.push(Fallback { crashed, position })
    }
  }

  Decision { orders, dependencies: outlook.dependencies }
}
