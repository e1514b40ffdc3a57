import ../models/worlds { Rush }

test "an order waits for its origin, until the last of its outages ends" {
  var simulation = start(with_outages(two_regions, [outage("shop", 5, 95), outage("shop", 8, 9)]))
  expect simulation.orders_at(99) == "not placed"
  expect simulation.orders_at(none) == "complete at 162"
}

test "an order that's due just as its origin restarts goes behind those that waited" {
  json = with_orders(lone_packer.replace(`"batch_size": 5, `, ""), "packer", [20, 9, 5, 9])
  var simulation = start(with_outages(json, [outage("packer", 0, 20)]))
  expect simulation.orders_at(none)
    == "complete at 61, complete at 41, complete at 31, complete at 51"
}

test "orders that wait for their origin aren't all tried again at each of its restarts" {
  var simulation = stranded(0), step_count = 0
  while simulation.step(none) is not none { step_count += 1 }
  expect simulation.order_names.size == 200

  // An order takes a few steps: it's put off, placed and finished, and the shop restarts.
  expect step_count <= 5 * 200
}

test "each origin places its orders by their time, and ties as listed, as soon as it's up" (
  rush: Rush,
  seed: Int,
) {
  plan = rush.plan()
  var simulation = Simulation(Scenario(plan), seed)
  var unplaced = plan.orders.sorted_by(order => order.at)  // The sort is stable.
  var next_due: Tick? = none
  while simulation.step(none) is some(events) {
    now = simulation.now()
    for event in events {
      :placed(order) = event else continue
      first =
        unplaced.find_where(each => each.origin == "s{order.origin}") else panic("none is left")
      expected = unplaced.remove(first)
      expect simulation.order_names[order] == expected.name and expected.at <= now
    }

    // Time hasn't passed an order by.
    expect next_due is none or next_due is some(tick) and now <= tick
    next_due = unplaced
      .filter(order => not simulation.is_down(simulation.scenario.node_of(order.origin)))
      .map(order => max(Tick(order.at), now))
      .min()
  }

  expect unplaced.is_empty()
}
