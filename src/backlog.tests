import ./pick_list { PickList }
import ./plan { StartRule, Van }
import ./random_plans { line_for, random_plan }

// The orders as they start, if all start at 100 s. Each is given as its van and its units.
fn starts(rule: StartRule, orders: [(Size?, Size)]) -> List<OrderId> {
  plan = Plan {
    ..random_plan(1),
    start_orders: rule,
    vans: [200s, 50s, 200s, 1_000_000s].map(leaves => Van { name: "van", leaves }),
    orders: orders.map(((van, units)) => Order {
      name: "order",
      list: PickList([line_for(0, [0], units)]),
      van,
    }),
  }

  var backlog = Backlog(plan)
  backlog.advance_to(100s)
  List.filled_by(orders.size, _ => backlog.start_next())
}

test starts {
  :as_listed, [(none, 9), (0, 5), (1, 1)]        => [0, 1, 2]
  :by_urgency, []                                => []
  :by_urgency, [(0, 1), (1, 9)]                  => [1, 0]  // Its van has left already.
  :by_urgency, [(none, 1), (3, 9)]               => [1, 0]
  :by_urgency, [(none, 2), (none, 1), (none, 1)] => [1, 2, 0]
  :by_urgency, [(0, 2), (2, 1), (0, 1), (2, 2)]  => [1, 2, 0, 3]  // These vans leave together.
}
