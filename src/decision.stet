// Turns a round's survey into an order for each worker.
import ./line { Dependency, Outlook, Plan, Survey, is_plan }
import ./protocol { Order, is_part_of }

pub data Decision { orders: List<Order>, dependencies: List<Dependency> }

pub spec fn Decision.follows(self, plan: Plan, pruner: Size?) -> Bool {
  identical(@dependencies, plan.dependencies)
    and @orders.size == plan.line.size
    and every worker, order in @orders { is_part_of(order, plan, worker, pruner) }
}

// Returns none if the saves couldn't recover from some crash.
pub fn decide(survey: Survey, pruner: Size?) -> Decision? {
  claim if result is some(decision) {
    any plan: Plan {
      is_plan(survey.histories, plan) and decision.follows(plan, pruner)
    }
  }

  if pruner is some(worker) {
    for_prune(try survey.outlook(worker), worker)
  } else {
    for_all(try survey.plan())
  }
}

fn for_all(plan: Plan) -> Decision {
  orders = List.filled_by(plan.line.size, worker => Order {
    position: plan.line[worker],
    fallbacks: plan.fallbacks.map(fallback => fallback[worker]),
  })

  Decision { orders, dependencies: plan.dependencies }
}

fn for_prune(outlook: Outlook, pruner: Size) -> Decision {
  var orders = outlook.line.map(position => Order { position, fallbacks: [] })
  orders[pruner].fallbacks = outlook.fallbacks
  Decision { orders, dependencies: outlook.dependencies }
}
