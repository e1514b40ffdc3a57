import big

fn start(json: Str, seed: Int = 1) -> Simulation { Simulation(Scenario.read(json), seed) }

// Runs on to the end of a tick, or to the very end, and describes each order.
fn Simulation.orders_at(edit self, until: Size?) -> Text {
  while @step(until) is not none {}
  List
    .filled_by(@order_ids.size, index => match @status(index) {
      :not_placed => "not placed"
      :complete(at) => "done at {at}"
      :outstanding(rest) => "{rest}"
    })
    .join(", ")
}

const two_regions = `
  {
    "services": [
      {"name": "shop", "region": "eu", "sends": [{"to": "bank"}, {"to": "stock"}, {"to": "mail"}]},
      {"name": "bank", "region": "eu", "work_ticks": 5},
      {"name": "stock", "region": "us"},
      {"name": "mail", "region": "eu"}
    ],
    "orders": [{"name": "A", "origin": "shop", "at": 10}],
    "network": {"local_delay": {"min": 2, "max": 2}, "remote_delay": {"min": 30, "max": 30}}
  }
  `

test "credit comes back as each branch ends" {
  var simulation = start(two_regions)
  expect simulation.orders_at(9) == "not placed"
  expect simulation.orders_at(15) == "1"
  expect simulation.orders_at(16) == "3/4"
  expect simulation.orders_at(20) == "1/4"
  expect simulation.orders_at(71) == "1/4"
  expect simulation.orders_at(none) == "done at 72"
}

test "a service works on one job at a time" {
  var simulation = start(`
    {
      "services": [{"name": "shop", "work_ticks": 10}],
      "orders": [{"name": "A", "origin": "shop"}, {"name": "B", "origin": "shop", "at": 3}],
      "network": {"local_delay": {"min": 0, "max": 0}}
    }
    `)
  expect simulation.orders_at(none) == "done at 10, done at 20"
}

test "a chain of 500 splits ends exactly when its last link does" {
  var simulation = start(`
    {
      "services": [
        {"name": "link", "sends": [{"to": "link", "max_hops": 500}, {"to": "leaf", "max_hops": 500}]},
        {"name": "leaf", "work_ticks": 0}
      ],
      "orders": [{"name": "A", "origin": "link"}],
      "network": {"local_delay": {"min": 1, "max": 1}}
    }
    `)
  expect simulation.orders_at(1001) == "1/{big.Nat.from_u64(2).pow(500)}"
  expect simulation.orders_at(none) == "done at 1002"
}

// Europe sends the packer half of an order's credit, and America sends it a quarter.
const packing = `
  {
    "services": [
      {"name": "europe", "sends": [{"to": "packer"}, {"to": "mail"}]},
      {"name": "america", "sends": [{"to": "mail"}, {"to": "mail"}, {"to": "packer"}]},
      {"name": "packer", "batch_size": 2, "batch_wait": 100, "sends": [{"to": "van"}, {"to": "mail"}]},
      {"name": "van", "work_ticks": 50},
      {"name": "mail", "work_ticks": 0}
    ],
    "orders": [
      {"name": "A", "origin": "europe"},
      {"name": "B", "origin": "america", "at": 20},
      {"name": "C", "origin": "europe", "at": 30}
    ],
    "network": {"local_delay": {"min": 1, "max": 1}}
  }
  `

test "orders that share a batch keep their own shares" {
  var simulation = start(packing)
  expect simulation.orders_at(24) == "1/2, 1/4, not placed"
  expect simulation.orders_at(74) == "1/4, 1/8, 1/2"
  expect simulation.orders_at(75) == "done at 75, done at 75, 1/2"
}

test "a batch that doesn't fill goes when its own wait is over" {
  var simulation = start(packing)
  expect simulation.orders_at(none) == "done at 75, done at 75, done at 185"
}

test "a long queue is taken one full batch at a time" {
  var simulation = start(`
    {
      "services": [{"name": "shop", "batch_size": 2, "work_ticks": 10}],
      "orders": [
        {"name": "A", "origin": "shop"},
        {"name": "B", "origin": "shop", "at": 1},
        {"name": "C", "origin": "shop", "at": 2},
        {"name": "D", "origin": "shop", "at": 3}
      ],
      "network": {"local_delay": {"min": 0, "max": 0}}
    }
    `)
  expect simulation.orders_at(none) == "done at 10, done at 20, done at 20, done at 30"
}
