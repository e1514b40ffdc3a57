// Plays a scenario out in time. This module decides when things happen, but it can only move credit
// by the Network's methods, so none of its choices can break the Network's claims.
import random
import ./agenda { Agenda, Tick }
import ./credit { Credit }
import ./message { Message, MessageId }
import ./network { Network, Packet, Ticket }
import ./outages { Outages }
import ./scenario { Percent, Range, Scenario }
import ./shares { NodeId, OrderId }
import ./waitlists { Waitlists }

part simulation/orders
part simulation/cancels
part simulation/batches
part simulation/retries
part simulation/packets
part simulation/crashes

type Action =
  | line_up(order_index: Size)
  | cancel(order_index: Size)
  | wake(NodeId)
  | end_wait(NodeId)
  | arrive(Ticket)
  | retry(RetryTimer)
  | crash(NodeId, down_for: Size?)
  | restart(NodeId)
  | catch_up(NodeId)

type Activity = idle | gathering(until: Tick) | working(until: Tick)

// The running side of a node. All that it has saved is in the Network.
type Process {
  activity: Activity = :idle,
  outages: Outages = Outages(),
  due_orders: Deque<Size> = Deque(),        // the orders that it has yet to place, earliest first
  cancel_times: Heap<CancelTime> = Heap(),  // those of its orders that no restart has passed yet
  declined: Set<OrderId> = Set(),           // the placed orders that its service declines
}

pub type Event =
  | placed(OrderId)
  | cancelled(OrderId)
  | finished(NodeId, job_count: Size)
  | sent(Message)  // It's now in its sender's outbox.
  | sent_again(MessageId)
  | moved(MessageId, standby: NodeId)
  | lost(Packet)
  | accepted(NodeId, MessageId)
  | ignored_repeat(NodeId, MessageId)
  | ended(OrderId)  // Its whole unit is back, so it's now complete or cancelled.
  | crashed(NodeId)
  | restarted(NodeId)

// The largest load that finishing a job or batch may leave in the network.
pub type Limit = i128 where it >= 1, "must be 1 or more"

pub const default_limit: Limit = 1_000_000

type OverLimit { node: NodeId }

// This is a spec type so that the count can't overflow.
spec data MessageCount { count: Int }

pub type Simulation {
  pub readonly scenario: Scenario,
  pub readonly limit: Limit,
  pub readonly stopped_by: NodeId?,  // the node that would have passed the limit
  pub readonly network: Network,
  pub readonly order_ids: List<OrderId?>,  // for each of the scenario's orders, once it's placed
  pub readonly order_names: Map<OrderId, Text>,
  ended_at: Map<OrderId, Tick>,
  processes: List<Process>,
  waitlists: Waitlists,
  agenda: Agenda<Action>,
  dice: random.Rng,
  events: List<Event>,                          // what has happened in the current step
  sent_by_cancelling: ProofOnly<MessageCount>,  // notices, and returns that no finish sent
}
  // Nothing, not even a crash, takes the network back to an earlier state, or gives one of the
  // scenario's orders a second unit.
  claim every method { carries_on(old self, self) }

  // Only the orders themselves, with one job each, and cancelling them can take a run past its
  // limit.
  claim @network.load <= @limit + @order_ids.count(id => id is not none) + @sent_by_cancelling.count
  claim @sent_by_cancelling.count >= 0
  claim every method { @limit == old @limit }

// Each order that was placed keeps its id, and has no more outstanding than it had.
spec fn carries_on(before: Simulation, after: Simulation) -> Bool {
  after.order_ids.size == before.order_ids.size
    and (every index, id in before.order_ids { id is none or after.order_ids[index] == id })
    and every order: OrderId {
      if before.network.is_placed(order) {
        after.network.is_placed(order)
          and after.network.unfinished_grains(order) <= before.network.unfinished_grains(order)
      }
    }
}

pub fn Simulation.new(
  take scenario: Scenario,
  seed: Int,
  limit: Limit = default_limit,
) -> Simulation {
  agenda = agenda_for(scenario)
  processes = processes_for(scenario)
  node_count = scenario.plan.services.size
  order_ids = List.filled<OrderId?>(scenario.plan.orders.size, none)
  Simulation {
    scenario,
    limit,
    stopped_by: none,
    network: Network(node_count),
    order_ids,
    order_names: Map(),
    ended_at: Map(),
    processes,
    waitlists: Waitlists(node_count),
    agenda,
    dice: random.new(seed),
    events: [],
    sent_by_cancelling: proof_only(MessageCount { count: 0 }),
  }
}

// A tick begins with what the scenario lists for it: its crashes, restarts, orders and cancels, in
// that sequence. So a node can't act between two outages that meet.
fn agenda_for(scenario: Scenario) -> Agenda<Action> {
  var agenda = Agenda<Action>()
  for crash in scenario.plan.crashes {
    agenda.after(crash.at, :crash(scenario.node_of(crash.service), crash.down_for))
  }

  for crash in scenario.plan.crashes {
    ticks = crash.down_for else continue
    agenda.after(crash.at + ticks, :restart(scenario.node_of(crash.service)))
  }

  for index, order in scenario.plan.orders { agenda.after(order.at, :line_up(index)) }
  for index, order in scenario.plan.orders {
    if order.cancel_at is some(tick) { agenda.after(tick, :cancel(index)) }
  }

  agenda
}

fn processes_for(scenario: Scenario) -> List<Process> {
  var processes = scenario.plan.services.map(_ => Process {})
  for order_index, order in scenario.plan.orders {
    at = order.cancel_at else continue
    edit origin = processes[scenario.node_of(order.origin)]
    origin.cancel_times.push(CancelTime { at, order_index }, comes_first)
  }

  processes
}

pub fn Simulation.now(self) -> Tick { @agenda.now }

pub fn Simulation.is_down(self, node: NodeId) -> Bool { @processes[node].outages.is_down() }

// Does the next thing that's due, and returns what came of it. Returns none once nothing more can
// happen by the end of the tick `until`, or the limit has stopped the run.
pub fn Simulation.step(edit self, until: Size?) -> List<Event>? {
  if @stopped_by is not none { return none }
  action = try @agenda.next(until)

  // What the step did before it met the limit, such as placing an order, stays done.
  @perform(action) catch OverLimit { node } { @stopped_by = node }
  replace(edit @events, [])
}

fn Simulation.perform(edit self, action: Action) {
  match action {
    :line_up(index) => @line_up(index)
    :cancel(index) => if @order_ids[index] is some(order) and not @is_down(order.origin) {
      @cancel(order)
    }
    :wake(node) => @advance(node)
    :end_wait(node) => @end_wait(node)
    :arrive(ticket) => @arrive(ticket)
    :retry(timer) => if @has_survived(timer) { @retry(timer.id) }
    :crash(node, down_for) => @crash(node, down_for)
    :restart(node) => @restart(node)
    :catch_up(node) => @catch_up(node)
  }
}

fn draw(edit dice: random.Rng, range: Range) -> Size { dice.between(range.min, range.max) }

fn happens(edit dice: random.Rng, chance: Percent) -> Bool { dice.below(100) < chance }
