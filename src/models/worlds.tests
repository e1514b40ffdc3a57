// Small scenarios for tests to generate. Each has three services.
import ../names { RawName }
import ../scenario { Percent, Range, Scenario }
import ../shares { NodeId }
import ../simulation { Simulation }

pub type NodeNumber = Int where 0 <= it <= 2

pub type Few = Int where 0 <= it <= 2

pub type Soon = Int where 0 <= it <= 30

pub type Often = Int where 0 <= it <= 60

pub data Habits {
  is_abroad: Bool,
  work_ticks: Few,
  spare_room: Few,
  wait: Soon,
  sends: [NodeNumber?; 2],
  has_standby: [Bool; 3],  // for its routes to each service
  standby_is_next: Bool,
}

pub fn Habits.standby_for(self, to: NodeId) -> NodeId? {
  if @has_standby[to] {
    (to + if @standby_is_next { 1 } else { 2 }) % 3
  } else {
    none
  }
}

pub data World {
  services: [Habits; 3],
  orders: [(NodeNumber, Soon); 4],
  crashes: List<(NodeNumber, u8, Often)>,
  loss_percent: Often,
  repeat_percent: Percent,
  crash_percent: Percent,
}

pub const world_max_hops = 3

pub fn World.plan(self) -> scenario.Plan {
  services = List.filled_by(3, id => {
    habits = @services[id]
    scenario.Service {
      name: "s{id}",
      region: if habits.is_abroad { "us" } else { "eu" },
      work_ticks: habits.work_ticks,
      batch_size: 1 + habits.spare_room,
      batch_wait: habits.wait,
      sends: habits.sends.filter_map(to => scenario.Route {
        to: "s{try to}",
        standby: habits.standby_for(try to).map(standby => RawName("s{standby}")),
        count: Range { min: 0, max: 2 },
        max_hops: world_max_hops,
      }),
    }
  })

  scenario.Plan {
    services,
    orders: List.filled_by(4, i => scenario.Order {
      name: "o{i}",
      origin: "s{@orders[i].0}",
      at: @orders[i].1,
    }),
    crashes: @crashes.map(((id, at, down_for)) => scenario.Crash {
      service: "s{id}",
      at,
      down_for,
    }),
    network: scenario.Conditions {
      loss_percent: @loss_percent,
      repeat_percent: @repeat_percent,
      crash_percent: @crash_percent,
    },
  }
}

// Starts a world in which one service may also go down for good.
pub fn World.start_with(self, last_crash: (NodeNumber, u8)?, seed: Int) -> Simulation {
  var plan = @plan()
  if last_crash is some((id, at)) {
    plan.crashes.push(scenario.Crash { service: "s{id}", at, down_for: none })
  }

  Simulation(Scenario(plan), seed)
}

pub type Early = Int where 0 <= it <= 6

// A world in which much happens within each tick: its times are all short, and many are 0.
pub data Rush {
  world: World,
  orders: [(NodeNumber, Early); 10],
  outages: [(NodeNumber, Early, Early)?; 3],
  least_delay: Few,
  has_random_crashes: Bool,
}

pub fn Rush.plan(self) -> scenario.Plan {
  var plan = @world.plan()
  plan.crashes = @outages.filter_map(outage => {
    (id, at, down_for) = try outage
    scenario.Crash { service: "s{id}", at, down_for }
  })

  for i, (id, at) in @orders {
    plan.orders.push(scenario.Order { name: "rush{i}", origin: "s{id}", at })
  }

  for edit service in plan.services {
    service.batch_size = 2 * service.batch_size - 1
    service.batch_wait %= 4
    for edit route in service.sends { route.max_hops = 2 }
  }

  plan.network.local_delay = Range { min: @least_delay, max: 2 }
  plan.network.remote_delay = Range { min: @least_delay, max: 3 }
  plan.network.downtime = Range { min: 0, max: 3 }
  if not @has_random_crashes { plan.network.crash_percent = 0 }
  plan
}

// What goes wrong with a plan's orders, in turn: how soon each is cancelled, and who declines it.
pub data Regrets { cancels: [Soon?; 7], decliners: [NodeNumber?; 5] }

pub fn Regrets.added_to(self, take plan: scenario.Plan, spread: Size) -> scenario.Plan {
  for i in 0..plan.orders.size {
    plan.orders[i].cancel_at =
      @cancels[i % 7].map(delay => Size(plan.orders[i].at + delay % spread))
    if @decliners[i % 5] is some(id) and i % 2 == 1 {
      plan.services[id].declines.push(plan.orders[i].name)
    }
  }

  plan
}
