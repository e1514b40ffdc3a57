// The scenario file, which says what to simulate. README.md describes its fields.
import graph { Graph }
import json { Json }
import ./burst { Target, no_max_hops }
import ./names { RawName, is_fit, look_up }
import ./shares { NodeId }

// A number that's drawn at random each time it's needed. Both ends are included.
pub data Range { min: Size, max: Size } where min <= max, "min is above max"

pub data Route {
  to: RawName,
  standby: RawName? = none,  // It takes the work that's due to be sent again while `to` is down.
  count: Range = Range { min: 1, max: 1 },
  max_hops: Size?,  // An order doesn't take the route once its own chain has this many messages.
}

pub type BatchSize = Size where it >= 1

pub data Service {
  name: RawName,
  region: Text = "",
  work_ticks: Size = 1,
  batch_size: BatchSize = 1,
  batch_wait: Size = 0,  // how many ticks to wait for a batch to fill
  sends: List<Route> = [],
  declines: List<RawName> = [],  // the orders that go no further than this service
}

pub data Order { name: RawName, origin: RawName, at: Size = 0, cancel_at: Size? = none }

// Without `down_for`, the service never restarts.
pub data Crash { service: RawName, at: Size, down_for: Size? }

pub type Percent = Int where 0 <= it <= 100

// A network that lost every packet would keep its nodes retrying forever.
pub type LossPercent = Int where 0 <= it <= 99

pub data Conditions {
  loss_percent: LossPercent = 0,
  repeat_percent: Percent = 0,
  // the chance of a crash between saving a step and sending its packets
  crash_percent: Percent = 0,
  downtime: Range = Range { min: 10, max: 100 },  // how long such a crash lasts
  local_delay: Range = Range { min: 1, max: 5 },
  remote_delay: Range = Range { min: 20, max: 60 },
}

pub data Plan {
  services: List<Service>,
  orders: List<Order>,
  crashes: List<Crash> = [],
  network: Conditions = Conditions {},
}

pub Plan is Json

// A plan whose names are all fit to print and refer to something, and whose chains all end.
pub type Scenario {
  pub readonly plan: Plan,
  ids: Map<Text, NodeId>,
  pub readonly targets: List<List<Target>>,    // for each service, where each of its routes leads
  pub readonly decliners: List<List<NodeId>>,  // for each order, the services that decline it
}
  claim has_fit_names(@plan)

// None of the names that the report prints can pass for another part of it.
spec fn has_fit_names(plan: Plan) -> Bool {
  (every service in plan.services { is_fit(service.name, :service) })
    and every order in plan.orders { is_fit(order.name, :order) }
}

pub type Mistake =
  | repeated_service(Text)
  | repeated_order(Text)
  | early_cancel(Text)
  | own_standby(Text)
  | endless_loop(List<Text>)

pub Mistake is Shown {
  fn text(self) -> Text {
    match self {
      :repeated_service(name) => "two services are named {name}"
      :repeated_order(name) => "two orders are named {name}"
      :early_cancel(name) => "the order {name} has a cancel_at before its at"
      :own_standby(name) => "a route to {name} can't have {name} as its standby"
      :endless_loop(services) =>
        "the loop through {services.join(", ")} needs a route with max_hops"
    }
  }
}

pub fn Scenario.read(input: [u8]) -> Scenario { Scenario(json.decode_strict<Plan>(input)) }

pub fn Scenario.new(take plan: Plan) -> Scenario {
  check_names(plan)

  var ids = Map<Text, NodeId>()
  for id, service in plan.services {
    if ids.has(service.name) { fail Mistake.repeated_service(service.name) }
    ids[service.name] = id
  }

  var order_indexes = Map<Text, Size>()
  for index, order in plan.orders {
    if order_indexes.has(order.name) { fail Mistake.repeated_order(order.name) }
    order_indexes[order.name] = index
    _ = look_up(ids, order.origin, :service)
    if order.cancel_at is some(tick) and tick < order.at { fail Mistake.early_cancel(order.name) }
  }

  for crash in plan.crashes { _ = look_up(ids, crash.service, :service) }
  targets = plan.services.map(service => service.sends.map(route => target_of(route, ids)))
  check_loops(plan.services, targets)

  var decliners = List.filled(plan.orders.size, List<NodeId>())
  for id, service in plan.services {
    for name in service.declines { decliners[look_up(order_indexes, name, :order)].push(id) }
  }

  Scenario { plan, ids, targets, decliners }
}

fn check_names(plan: Plan) {
  claim if succeeds { has_fit_names(plan) }

  for service in plan.services { names.check(service.name, :service) }
  for order in plan.orders { names.check(order.name, :order) }
}

fn target_of(route: Route, ids: Map<Text, NodeId>) -> Target {
  var target = Target {
    to: look_up(ids, route.to, :service),
    max_hops: route.max_hops else no_max_hops,
  }

  if route.standby is some(name) {
    target.standby = look_up(ids, name, :service)
    if target.standby == target.to { fail Mistake.own_standby(name) }
  }

  target
}

fn check_loops(services: [Service], targets: [List<Target>]) {
  var unlimited = Graph.new()
  for routes in targets {
    for route in routes {
      if route.max_hops != no_max_hops { continue }
      unlimited.add(route.to)
      if route.standby is some(standby) { unlimited.add(standby) }
    }

    unlimited.end_node()
  }

  _ = unlimited.reverse_toposort() catch cycle {
    fail Mistake.endless_loop(cycle.nodes.map(id => Text(services[id].name)))
  }
}

// The node of a service that the plan names.
pub fn Scenario.node_of(self, name: Str) -> NodeId {
  @ids.get(name) else panic("the plan's names were checked")
}

pub fn Scenario.name_of(self, node: NodeId) -> Str { @plan.services[node].name }
