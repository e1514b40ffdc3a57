import big
import ./models/census { run_beside_census }
import ./models/worlds { NodeNumber, Soon, World }
import ./waitlists { postponed_at }

fn start(json: Str, seed: Int = 1) -> Simulation { Simulation(Scenario.read(json), seed) }

// Runs on to the end of a tick, or to the very end, and describes each order.
fn Simulation.orders_at(edit self, until: Size?) -> Text {
  while @step(until) is not none {}
  List
    .filled_by(@order_ids.size, index => match @status(index) {
      :not_placed => "not placed"
      :complete(at) => "complete at {at}"
      :cancelled(at) => "cancelled at {at}"
      :cancelling(rest) => "cancelling {rest}"
      :outstanding(rest) => "{rest}"
    })
    .join(", ")
}

const two_regions = `
  {
    "services": [
      {"name": "shop", "region": "eu", "sends": [{"to": "bank"}, {"to": "stock"}, {"to": "mail"}]},
      {"name": "bank", "region": "eu", "work_ticks": 5},
      {"name": "stock", "region": "us"},
      {"name": "mail", "region": "eu"}
    ],
    "orders": [{"name": "A", "origin": "shop", "at": 10}],
    "network": {"local_delay": {"min": 2, "max": 2}, "remote_delay": {"min": 30, "max": 30}}
  }
  `

test "credit comes back as each branch ends" {
  var simulation = start(two_regions)
  expect simulation.orders_at(9) == "not placed"
  expect simulation.orders_at(15) == "1"
  expect simulation.orders_at(16) == "3/4"
  expect simulation.orders_at(20) == "1/4"
  expect simulation.orders_at(71) == "1/4"
  expect simulation.orders_at(none) == "complete at 72"
}

test "a chain of 500 splits ends exactly when its last link does" {
  var simulation = start(`
    {
      "services": [
        {"name": "link", "sends": [{"to": "link", "max_hops": 500}, {"to": "leaf", "max_hops": 500}]},
        {"name": "leaf", "work_ticks": 0}
      ],
      "orders": [{"name": "A", "origin": "link"}],
      "network": {"local_delay": {"min": 1, "max": 1}}
    }
    `)
  expect simulation.orders_at(1001) == "1/{big.Nat.from_u64(2).pow(500)}"
  expect simulation.orders_at(none) == "complete at 1002"
}

// Europe sends the packer half of an order's credit, and America sends it a quarter.
const packing = `
  {
    "services": [
      {"name": "europe", "sends": [{"to": "packer"}, {"to": "mail"}]},
      {"name": "america", "sends": [{"to": "mail"}, {"to": "mail"}, {"to": "packer"}]},
      {"name": "packer", "batch_size": 2, "batch_wait": 100, "sends": [{"to": "van"}, {"to": "mail"}]},
      {"name": "van", "work_ticks": 50},
      {"name": "mail", "work_ticks": 0}
    ],
    "orders": [
      {"name": "A", "origin": "europe"},
      {"name": "B", "origin": "america", "at": 20},
      {"name": "C", "origin": "europe", "at": 30}
    ],
    "network": {"local_delay": {"min": 1, "max": 1}}
  }
  `

// Runs to the end, and returns the tick of each event of one kind.
fn Simulation.ticks_of(edit self, is_wanted: fn(Event) -> Bool) -> List<Tick> {
  var ticks = List<Tick>()
  while @step(none) is some(events) { ticks.grow_by(events.count(is_wanted), @now()) }
  ticks
}

fn Simulation.count_events(edit self, is_wanted: fn(Event) -> Bool) -> Int {
  @ticks_of(is_wanted).size
}

// Runs to the end, and names the recipient of each piece of work that one node sends.
fn Simulation.work_sent_by(edit self, sender: NodeId) -> Text {
  var names = List<Text>()
  while @step(none) is some(events) {
    for event in events {
      if event is :sent(message)
          and message.id.sender == sender
          and message.body is :work(to, _, _) {
        names.push(@scenario.name_of(to))
      }
    }
  }

  names.join(" ")
}

fn with_outages(json: Str, outages: [Text]) -> Text {
  json.replace(`"network":`, `"crashes": [` + outages.join(", ") + `], "network":`)
}

fn with_faults(json: Str, faults: Str) -> Text {
  json.replace(`"network": {`, `"network": {` + faults + ",")
}

test "repeating every packet changes nothing that the origin knows" {
  json = with_faults(two_regions, `"repeat_percent": 100`)
  var simulation = start(json)
  expect simulation.orders_at(71) == "1/4"
  expect simulation.orders_at(none) == "complete at 72"

  simulation = start(json)
  expect simulation.count_events(event => event is :ignored_repeat(_, _)) == 6
}

test "a reliable network needs no retries" {
  var simulation = start(packing)
  expect simulation.count_events(event => event is :sent_again(_) | :lost(_)) == 0
}

test "an order gets through a network that loses 99 packets in 100" {
  var simulation = start(with_faults(two_regions, `"loss_percent": 99`))
  expect simulation.count_events(event => event is :lost(_)) > 1000
  expect simulation.status(0) is :complete(_)
}

test "work that a crash interrupts is begun again" {
  var simulation = start(with_outages(two_regions, [outage("bank", 16, 100)]))
  expect simulation.orders_at(122) == "1/2"
  expect simulation.orders_at(none) == "complete at 123"
}

test "an origin remembers what came back before it crashed, and gets what it missed" {
  var simulation = start(with_outages(two_regions, [outage("shop", 17, 100)]))
  expect simulation.orders_at(118) == "3/4"
  expect simulation.orders_at(119) == "1/4"
  expect simulation.orders_at(none) == "complete at 147"
}

test "credit stays outstanding at a service that never restarts" {
  var simulation = start(with_outages(packing, [outage("van", 50)]))
  expect simulation.orders_at(none) == "1/4, 1/8, 1/4"
}

test "a service stays down if one outage begins just as another ends" {
  earlier = outage("shop", 12, 8)
  later = outage("shop", 20, 80)
  var simulation = start(with_outages(two_regions, each([earlier, later], [later, earlier])))
  expect simulation.ticks_of(event => event is :restarted(_)) == [100]
}

// Orders at one origin, which are due at these ticks.
fn with_orders(json: Str, origin: Str, ticks: [Int]) -> Text {
  orders = List.filled_by(ticks.size, i => {
    "\{\"name\": \"o{i}\", \"origin\": \"{origin}\", \"at\": {ticks[i]}}"
  })

  json.replace("ORDERS", orders.join(", "))
}

const lone_packer = `
  {
    "services": [{"name": "packer", "batch_size": 5, "work_ticks": 10}],
    "orders": [ORDERS],
    "network": {"local_delay": {"min": 1, "max": 1}}
  }
  `

// One order sends a message across regions at tick 1, and its credit comes back much later.
const one_hop = `
  {
    "services": [
      {"name": "shop", "region": "eu", "sends": [{"to": "stock"}]},
      {"name": "stock", "region": "us", "work_ticks": 1000}
    ],
    "orders": [{"name": "A", "origin": "shop"}],
    "network": {"remote_delay": {"min": 27, "max": 30}}
  }
  `

test "a packet takes any time in its range, and no other" {
  var seen = Set<Tick>()
  for seed in 0..50 {
    var simulation = start(one_hop, seed)
    seen.extend(simulation.ticks_of(event => event is :accepted(1, _)))
  }

  expect seen.keys().sorted() == [28, 29, 30, 31]
}

test "a message is sent again after the slowest round trip, or once its recipient is back" {
  (down_for, again_at) = each((40, 62), (500, 500))
  var simulation = start(with_outages(one_hop, [outage("stock", 0, down_for)]))
  expect simulation.ticks_of(event => event is :sent_again(_)) == [again_at]
}

test "a crash after saving lets no packet out, and lasts for the downtime" {
  faults = `"crash_percent": 100, "downtime": {"min": 7, "max": 7}`
  json = with_faults(one_hop.replace("27", "30"), faults)

  // The message first leaves when the shop restarts, and again since the stock couldn't answer.
  var simulation = start(json)
  expect simulation.ticks_of(event => event is :sent_again(MessageId { sender: 0, .. })) == [8, 69]
}

test "packets are lost and repeated about as often as the scenario says" {
  json = one_hop.replace(`{"to": "stock"}`, `{"to": "stock", "count": {"min": 1000, "max": 1000}}`)

  // Each of 2,000 messages is sent until one copy has got through and been acknowledged.
  var simulation = start(with_faults(json, `"loss_percent": 50`))
  expect 3700 < simulation.count_events(event => event is :lost(:message(_, _))) < 4300

  simulation = start(with_faults(json, `"repeat_percent": 25`))
  expect 430 < simulation.count_events(event => event is :ignored_repeat(_, _)) < 570
}

test "a crash of any service at any tick only delays the orders" {
  service = each("europe", "america", "packer", "van", "mail")
  down_for = each(0, 40)
  for at in 0..190 {
    var simulation = start(with_outages(packing, [outage(service, at, down_for)]))
    run_beside_census(edit simulation)
    for index in 0..3 { expect simulation.status(index) is :complete(_) }
  }
}

test "orders complete even if a crash follows every step" {
  json = with_faults(two_regions, `"crash_percent": 100`)
  var simulation = start(json, each(0..20))
  run_beside_census(edit simulation)
  expect simulation.status(0) is :complete(_)

  // Four jobs are finished, and six messages are accepted.
  simulation = start(json)
  expect simulation.count_events(event => event is :crashed(_)) == 10
}

test "orders are placed whatever the limit, and the run stops when a batch would leave too many" {
  json = with_orders(lone_packer, "packer", List.filled(7, 0))
  var simulation = Simulation(Scenario.read(json), 1, limit: 6)
  expect simulation.orders_at(9) == "1, 1, 1, 1, 1, 1, 1" and simulation.stopped_by is none
  expect simulation.orders_at(none) == "1, 1, 1, 1, 1, 1, 1"
  expect simulation.stopped_by == 0 and simulation.now() == 10
}

test "a batch counts one return for each order, however many jobs it has for it" {
  // The packer's five jobs become one return, while B's job is still unfinished.
  json = `
    {
      "services": [
        {"name": "shop", "sends": [{"to": "packer", "count": {"min": 5, "max": 5}}]},
        {"name": "packer", "batch_size": 5, "work_ticks": 10},
        {"name": "slow", "work_ticks": 100}
      ],
      "orders": [{"name": "A", "origin": "shop"}, {"name": "B", "origin": "slow", "at": 5}],
      "network": {"local_delay": {"min": 1, "max": 1}}
    }
    `
  var simulation = Simulation(Scenario.read(json), 1, limit: 5)
  expect simulation.orders_at(none) == "complete at 13, complete at 106"
}

// A shop takes 200 orders at once, and crashes after every step. Its van never comes back.
fn stranded(work_ticks: Int) -> Simulation {
  json = `
    {
      "services": [{"name": "shop", "work_ticks": TICKS, "sends": [{"to": "van"}]}, {"name": "van"}],
      "orders": [ORDERS],
      "crashes": [{"service": "van", "at": 0}],
      "network": {"crash_percent": 100}
    }
    `
  start(with_orders(json.replace("TICKS", "{work_ticks}"), "shop", List.filled(200, 0)))
}

test "retries for a service that's down don't pile up when their sender keeps restarting" {
  var simulation = stranded(1)
  expect simulation.count_events(event => event is :restarted(_)) == 200
  expect postponed_at(simulation.waitlists, 1).size == 200
}

// Gives the order with this name a cancel_at.
fn with_cancel(json: Str, name: Str, tick: Int) -> Text {
  json.replace("\"name\": \"{name}\"", "\"name\": \"{name}\", \"cancel_at\": {tick}")
}

test "notices count towards the limit, but only a finish stops the run" {
  // The bank's job ends at tick 18, while three notices and the stock's work are on their way.
  json = with_cancel(two_regions, "A", 17)
  var simulation = Simulation(Scenario.read(json), 1, limit: 4)
  expect simulation.orders_at(17) == "cancelling 3/4" and simulation.network.load == 5
  expect simulation.orders_at(none) == "cancelling 3/4"
  expect simulation.stopped_by == 1 and simulation.now() == 18

  simulation = Simulation(Scenario.read(json), 1, limit: 5)
  expect simulation.orders_at(none) == "complete at 72"
}

// The node that has to be running for this to happen.
fn actor(event: Event) -> NodeId? {
  match event {
    :placed(order) | :cancelled(order) | :ended(order) => order.origin
    :finished(node, _) | :accepted(node, _) | :ignored_repeat(node, _) | :restarted(node) => node
    :sent(message) => message.id.sender
    :sent_again(id) | :moved(id, _) => id.sender
    :lost(_) | :crashed(_) => none
  }
}

test "a service does nothing during an outage, or between a crash and its restart" (
  world: World,
  seed: Int,
) {
  var simulation = Simulation(Scenario(world.plan()), seed), is_down = [false; 3]
  while simulation.step(none) is some(events) {
    now = simulation.now()
    for event in events {
      if event is :crashed(node) { is_down[node] = true }
      if event is :restarted(node) { is_down[node] = false }
      node = actor(event) else continue
      expect not is_down[node]
      expect not world.crashes.any(
        ((id, at, down_for)) => id == node and at <= now < Int(at) + down_for
      )
    }
  }
}

test "an order or a message waits for a service only once, however often anything restarts" (
  world: World,
  last_crash: (NodeNumber, u8)?,
  seed: Int,
) {
  var simulation = world.start_with(last_crash, seed)
  while simulation.step(none) is not none {
    for node, process in simulation.processes {
      postponed = postponed_at(simulation.waitlists, node)
      messages = postponed.filter(each => each is :message(_))
      waiting = messages.map(each => "{each}") + process.due_orders.map(index => "{index}")
      expect Set.of(waiting).size == waiting.size == postponed.size
    }
  }
}

// Some steps print nothing, such as a timer that's no longer needed. An event can set up two.
test "the work of a run is in proportion to its scenario and its trace" (
  world: World,
  copies: Soon,
  has_routes: Bool,
  seed: Int,
) {
  var plan = world.plan()
  for i in 0..copies {
    plan.orders.push(scenario.Order { ..plan.orders[0], name: "copy{i}" })
  }

  for edit service in plan.services {
    service.sends.retain(_ => has_routes)
    for edit route in service.sends { route.max_hops = 1 }
  }

  var allowance = plan.orders.size + 2 * plan.crashes.size
  var simulation = Simulation(Scenario(plan), seed)
  while simulation.step(none) is some(events) {
    allowance += if events.is_empty() { -1 } else { 2 * events.size }
    expect allowance >= 0
  }
}

// The work is sent at tick 1, arrives at 11, and is due to be sent again at 22.
const two_couriers = `
  {
    "services": [
      {"name": "shop", "sends": [{"to": "courier", "standby": "van"}]},
      {"name": "courier", "work_ticks": 100},
      {"name": "van"}
    ],
    "orders": [{"name": "A", "origin": "shop"}],
    "network": {"local_delay": {"min": 10, "max": 10}}
  }
  `

fn outage(service: Str, at: Int, down_for: Int? = none) -> Text {
  ending = if down_for is some(ticks) { ", \"down_for\": {ticks}" } else { "" }
  "\{\"service\": \"{service}\", \"at\": {at}{ending}}"
}

test "work that was accepted doesn't move, even if the acknowledgment was lost" {
  (down_for, expected) = each<(Int?, Str)>((none, "1"), (85, "complete at 210"))
  json = with_outages(two_couriers, [outage("shop", 20, 5), outage("courier", 15, down_for)])
  var simulation = start(json)
  expect simulation.count_events(event => event is :moved(_, _)) == 0
  expect simulation.orders_at(none) == expected
}

test "a copy that reaches its service after the work has moved is lost" {
  // The shop restarts at tick 4 and moves the work, and the courier is back before the copy comes.
  var simulation =
    start(with_outages(two_couriers, [outage("shop", 2, 2), outage("courier", 3, 5)]))
  expect simulation.ticks_of(event => event is :lost(_)) == [11]
  expect simulation.orders_at(none) == "complete at 25"
  expect simulation.network.nodes[1].accepted.is_empty()
}

test "each piece of work goes to its own route's standby" {
  routes = `"standby": "van", "count": {"min": 2, "max": 2}}, {"to": "courier"},`
    + `{"to": "courier", "standby": "bike"`
  json = two_couriers
    .replace(`"standby": "van"`, routes)
    .replace(`{"name": "van"}`, `{"name": "van"}, {"name": "bike"}`)
  var simulation = start(with_outages(json, [outage("courier", 0)]))
  expect simulation.orders_at(22) == "1"
  outbox = simulation.network.nodes[0].outbox
  expect List.filled_by(4, number => outbox[number].recipient()) == [2, 2, 1, 3]
}

test "work that moves keeps its place in the chain, and the count for the limit" {
  (max_hops, expected) = each((1, ""), (2, "shop"))
  route = "\"name\": \"van\", \"sends\": [\{\"to\": \"shop\", \"max_hops\": {max_hops}}]"
  json = with_outages(two_couriers.replace(`"name": "van"`, route), [outage("courier", 0)])
  var simulation = Simulation(Scenario.read(json), 1, limit: 1)
  expect simulation.work_sent_by(2) == expected
  expect simulation.status(0) is :complete(_)
}

test "work that waited for two services is sent once when both are back" {
  (courier_back, van_back) = each((50, 51), (51, 50), (50, 50))
  outages = [outage("van", 0, van_back), outage("courier", 0, courier_back)]
  var simulation = start(with_outages(two_couriers, outages))
  expect simulation.ticks_of(event => event is :sent_again(_) | :moved(_, _)) == [50]
}

test "work doesn't move in the tick in which its service restarts, whichever is listed first" {
  shop = outage("shop", 5, 45)
  courier = each(outage("courier", 0, 50), outage("courier", 50, 0))
  var simulation = start(with_outages(two_couriers, each([shop, courier], [courier, shop])))
  expect simulation.count_events(event => event is :moved(_, _)) == 0
}

test "work moves in a tick in which one of its service's outages ends, if another goes on" {
  longer = outage("courier", each(0, 5, 50), each<Int?>(none, 60))
  outages = [outage("shop", 5, 45), outage("courier", 3, 47), longer]
  var simulation = start(with_outages(two_couriers, outages))
  expect simulation.ticks_of(event => event is :moved(_, _)) == [50]
}

test "a route that only a declined order could take adds nothing to the limit, nor its standby" {
  json = `
    {
      "services": [
        {"name": "shop", "sends": [{"to": "packer"}]},
        {
          "name": "packer", "batch_size": 2, "declines": ["new"],
          "sends": [
            {"to": "courier", "standby": "bike", "max_hops": 1, "count": {"min": MANY, "max": MANY}},
            {"to": "courier", "standby": "van"}
          ]
        },
        {"name": "courier"},
        {"name": "bike", "work_ticks": 100},
        {"name": "van"}
      ],
      "orders": [{"name": "old", "origin": "shop"}, {"name": "new", "origin": "packer", "at": 2}],
      "crashes": [{"service": "courier", "at": 0}],
      "network": {"local_delay": {"min": 1, "max": 1}}
    }
    `
  (limit, expected) = each((1, "1, 1"), (2, "complete at 9, cancelled at 4"))
  var simulation = Simulation(Scenario.read(json.replace("MANY", "1000000000000")), 1, limit)
  expect simulation.orders_at(none) == expected
}
