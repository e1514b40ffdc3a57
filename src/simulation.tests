// What the tests in simulation/ share, and then the tests of a run as a whole and of its limit. The
// models that generated runs are compared with are in models/.
import big
import ./models/worlds { Soon, World }

// Running a scenario

fn start(json: Str, seed: Int = 1) -> Simulation { Simulation(Scenario.read(json), seed) }

// Runs on to the end of a tick, or to the very end, and describes each order.
fn Simulation.orders_at(edit self, until: Size?) -> Text {
  while @step(until) is not none {}
  List
    .filled_by(@order_ids.size, index => match @status(index) {
      :not_placed => "not placed"
      :complete(at) => "complete at {at}"
      :cancelled(at) => "cancelled at {at}"
      :cancelling(rest) => "cancelling {rest}"
      :outstanding(rest) => "{rest}"
    })
    .join(", ")
}

// Runs to the end, and returns the tick of each event of one kind.
fn Simulation.ticks_of(edit self, is_wanted: fn(Event) -> Bool) -> List<Tick> {
  var ticks = List<Tick>()
  while @step(none) is some(events) { ticks.grow_by(events.count(is_wanted), @now()) }
  ticks
}

fn Simulation.count_events(edit self, is_wanted: fn(Event) -> Bool) -> Int {
  @ticks_of(is_wanted).size
}

// Runs to the end, and names the recipient of each piece of work that one node sends.
fn Simulation.work_sent_by(edit self, sender: NodeId) -> Text {
  var names = List<Text>()
  while @step(none) is some(events) {
    for event in events {
      if event is :sent(message)
          and message.id.sender == sender
          and message.body is :work(to, _, _) {
        names.push(@scenario.name_of(to))
      }
    }
  }

  names.join(" ")
}

// Changing a scenario

// Orders at one origin, which are due at these ticks.
fn with_orders(json: Str, origin: Str, ticks: [Int]) -> Text {
  orders = List.filled_by(ticks.size, i => {
    "\{\"name\": \"o{i}\", \"origin\": \"{origin}\", \"at\": {ticks[i]}}"
  })

  json.replace("ORDERS", orders.join(", "))
}

// Gives the order with this name a cancel_at.
fn with_cancel(json: Str, name: Str, tick: Int) -> Text {
  json.replace("\"name\": \"{name}\"", "\"name\": \"{name}\", \"cancel_at\": {tick}")
}

fn with_faults(json: Str, faults: Str) -> Text {
  json.replace(`"network": {`, `"network": {` + faults + ",")
}

fn outage(service: Str, at: Int, down_for: Int? = none) -> Text {
  ending = if down_for is some(ticks) { ", \"down_for\": {ticks}" } else { "" }
  "\{\"service\": \"{service}\", \"at\": {at}{ending}}"
}

fn with_outages(json: Str, outages: [Text]) -> Text {
  json.replace(`"network":`, `"crashes": [` + outages.join(", ") + `], "network":`)
}

// Scenarios

const two_regions = `
  {
    "services": [
      {"name": "shop", "region": "eu", "sends": [{"to": "bank"}, {"to": "stock"}, {"to": "mail"}]},
      {"name": "bank", "region": "eu", "work_ticks": 5},
      {"name": "stock", "region": "us"},
      {"name": "mail", "region": "eu"}
    ],
    "orders": [{"name": "A", "origin": "shop", "at": 10}],
    "network": {"local_delay": {"min": 2, "max": 2}, "remote_delay": {"min": 30, "max": 30}}
  }
  `

// Europe sends the packer half of an order's credit, and America sends it a quarter.
const packing = `
  {
    "services": [
      {"name": "europe", "sends": [{"to": "packer"}, {"to": "mail"}]},
      {"name": "america", "sends": [{"to": "mail"}, {"to": "mail"}, {"to": "packer"}]},
      {"name": "packer", "batch_size": 2, "batch_wait": 100, "sends": [{"to": "van"}, {"to": "mail"}]},
      {"name": "van", "work_ticks": 50},
      {"name": "mail", "work_ticks": 0}
    ],
    "orders": [
      {"name": "A", "origin": "europe"},
      {"name": "B", "origin": "america", "at": 20},
      {"name": "C", "origin": "europe", "at": 30}
    ],
    "network": {"local_delay": {"min": 1, "max": 1}}
  }
  `

const lone_packer = `
  {
    "services": [{"name": "packer", "batch_size": 5, "work_ticks": 10}],
    "orders": [ORDERS],
    "network": {"local_delay": {"min": 1, "max": 1}}
  }
  `

// One order sends a message across regions at tick 1, and its credit comes back much later.
const one_hop = `
  {
    "services": [
      {"name": "shop", "region": "eu", "sends": [{"to": "stock"}]},
      {"name": "stock", "region": "us", "work_ticks": 1000}
    ],
    "orders": [{"name": "A", "origin": "shop"}],
    "network": {"remote_delay": {"min": 27, "max": 30}}
  }
  `

// The work is sent at tick 1, arrives at 11, and is due to be sent again at 22.
const two_couriers = `
  {
    "services": [
      {"name": "shop", "sends": [{"to": "courier", "standby": "van"}]},
      {"name": "courier", "work_ticks": 100},
      {"name": "van"}
    ],
    "orders": [{"name": "A", "origin": "shop"}],
    "network": {"local_delay": {"min": 10, "max": 10}}
  }
  `

// A shop takes 200 orders at once, and crashes after every step. Its van never comes back.
fn stranded(work_ticks: Int) -> Simulation {
  json = `
    {
      "services": [{"name": "shop", "work_ticks": TICKS, "sends": [{"to": "van"}]}, {"name": "van"}],
      "orders": [ORDERS],
      "crashes": [{"service": "van", "at": 0}],
      "network": {"crash_percent": 100}
    }
    `
  start(with_orders(json.replace("TICKS", "{work_ticks}"), "shop", List.filled(200, 0)))
}

// A run as a whole

test "credit comes back as each branch ends" {
  var simulation = start(two_regions)
  expect simulation.orders_at(9) == "not placed"
  expect simulation.orders_at(15) == "1"
  expect simulation.orders_at(16) == "3/4"
  expect simulation.orders_at(20) == "1/4"
  expect simulation.orders_at(71) == "1/4"
  expect simulation.orders_at(none) == "complete at 72"
}

test "a chain of 500 splits ends exactly when its last link does" {
  var simulation = start(`
    {
      "services": [
        {"name": "link", "sends": [{"to": "link", "max_hops": 500}, {"to": "leaf", "max_hops": 500}]},
        {"name": "leaf", "work_ticks": 0}
      ],
      "orders": [{"name": "A", "origin": "link"}],
      "network": {"local_delay": {"min": 1, "max": 1}}
    }
    `)
  expect simulation.orders_at(1001) == "1/{big.Nat.from_u64(2).pow(500)}"
  expect simulation.orders_at(none) == "complete at 1002"
}

// Some steps print nothing, such as a timer that's no longer needed. An event can set up two.
test "the work of a run is in proportion to its scenario and its trace" (
  world: World,
  copies: Soon,
  has_routes: Bool,
  seed: Int,
) {
  var plan = world.plan()
  for i in 0..copies {
    plan.orders.push(scenario.Order { ..plan.orders[0], name: "copy{i}" })
  }

  for edit service in plan.services {
    service.sends.retain(_ => has_routes)
    for edit route in service.sends { route.max_hops = 1 }
  }

  var allowance = plan.orders.size + 2 * plan.crashes.size
  var simulation = Simulation(Scenario(plan), seed)
  while simulation.step(none) is some(events) {
    allowance += if events.is_empty() { -1 } else { 2 * events.size }
    expect allowance >= 0
  }
}

// The limit

test "orders are placed whatever the limit, and the run stops when a batch would leave too many" {
  json = with_orders(lone_packer, "packer", List.filled(7, 0))
  var simulation = Simulation(Scenario.read(json), 1, limit: 6)
  expect simulation.orders_at(9) == "1, 1, 1, 1, 1, 1, 1" and simulation.stopped_by is none
  expect simulation.orders_at(none) == "1, 1, 1, 1, 1, 1, 1"
  expect simulation.stopped_by == 0 and simulation.now() == 10
}

test "a batch counts one return for each order, however many jobs it has for it" {
  // The packer's five jobs become one return, while B's job is still unfinished.
  json = `
    {
      "services": [
        {"name": "shop", "sends": [{"to": "packer", "count": {"min": 5, "max": 5}}]},
        {"name": "packer", "batch_size": 5, "work_ticks": 10},
        {"name": "slow", "work_ticks": 100}
      ],
      "orders": [{"name": "A", "origin": "shop"}, {"name": "B", "origin": "slow", "at": 5}],
      "network": {"local_delay": {"min": 1, "max": 1}}
    }
    `
  var simulation = Simulation(Scenario.read(json), 1, limit: 5)
  expect simulation.orders_at(none) == "complete at 13, complete at 106"
}

test "notices count towards the limit, but only a finish stops the run" {
  // The bank's job ends at tick 18, while three notices and the stock's work are on their way.
  json = with_cancel(two_regions, "A", 17)
  var simulation = Simulation(Scenario.read(json), 1, limit: 4)
  expect simulation.orders_at(17) == "cancelling 3/4" and simulation.network.load == 5
  expect simulation.orders_at(none) == "cancelling 3/4"
  expect simulation.stopped_by == 1 and simulation.now() == 18

  simulation = Simulation(Scenario.read(json), 1, limit: 5)
  expect simulation.orders_at(none) == "complete at 72"
}

test "a route that only a declined order could take adds nothing to the limit, nor its standby" {
  json = `
    {
      "services": [
        {"name": "shop", "sends": [{"to": "packer"}]},
        {
          "name": "packer", "batch_size": 2, "declines": ["new"],
          "sends": [
            {"to": "courier", "standby": "bike", "max_hops": 1, "count": {"min": MANY, "max": MANY}},
            {"to": "courier", "standby": "van"}
          ]
        },
        {"name": "courier"},
        {"name": "bike", "work_ticks": 100},
        {"name": "van"}
      ],
      "orders": [{"name": "old", "origin": "shop"}, {"name": "new", "origin": "packer", "at": 2}],
      "crashes": [{"service": "courier", "at": 0}],
      "network": {"local_delay": {"min": 1, "max": 1}}
    }
    `
  (limit, expected) = each((1, "1, 1"), (2, "complete at 9, cancelled at 4"))
  var simulation = Simulation(Scenario.read(json.replace("MANY", "1000000000000")), 1, limit)
  expect simulation.orders_at(none) == expected
}
