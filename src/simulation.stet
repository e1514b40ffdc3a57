// Plays a scenario out in time. This module decides when things happen, but it can only move credit
// by the Network's methods, so none of its choices can break the Network's claims.
import random
import ./agenda { Agenda, Tick }
import ./burst { Burst, Target, no_max_hops }
import ./credit { Credit }
import ./message { Message, MessageId }
import ./network { Network, Packet, Ticket }
import ./scenario { Percent, Range, Scenario }
import ./shares { NodeId, OrderId }

type Action =
  | line_up(order_index: Size)
  | cancel(order_index: Size)
  | cancel_at_restart(order_index: Size)
  | wake(NodeId)
  | end_wait(NodeId)
  | arrive(Ticket)
  | retry(MessageId, crash_count: Size)
  | crash(NodeId, down_for: Size?)
  | restart(NodeId)
  | catch_up(NodeId)

// What has to wait for a node that's down.
type Postponed = next_order | message(MessageId)

type Activity = idle | gathering(until: Tick) | working(until: Tick)

// The running side of a node. All that it has saved is in the Network.
type Process {
  activity: Activity = :idle,
  crash_count: Size = 0,  // A timer only goes off if this hasn't changed since it was set.
  outages: Size = 0,  // Outages may overlap, and the node is down until the last has ended.
  back_at: Tick? = 0,  // when the last of those that have begun ends, if it ever does
  postponed: Deque<Postponed> = Deque(),  // what waits for this node to be back, oldest first
  awaited_by: Set<MessageId> = Set(),  // the work in `postponed` whose route has a standby
  due_orders: Deque<Size> = Deque(),  // the orders that it has yet to place, earliest first
  due_cancels: List<OrderId> = [],  // the placed orders that it has yet to cancel
  declined: Set<OrderId> = Set(),  // the placed orders that its service declines
  standbys: Map<Size, NodeId> = Map(),  // for the work in its outbox whose route has one, by number

  // The numbers of the messages that it has yet to retry. Each one in its outbox is either here or
  // postponed at its recipient, so a restart spends nothing on those that still can't be sent.
  to_retry: Set<Size> = Set(),
}

pub type Event =
  | placed(OrderId)
  | cancelled(OrderId)
  | finished(NodeId, job_count: Size)
  | sent(Message)  // It's now in its sender's outbox.
  | sent_again(MessageId)
  | moved(MessageId, standby: NodeId)
  | lost(Packet)
  | accepted(NodeId, MessageId)
  | ignored_repeat(NodeId, MessageId)
  | completed(OrderId)
  | crashed(NodeId)
  | restarted(NodeId)

// The largest load that finishing a job or batch may leave in the network.
pub type Limit = i128 where it >= 1, "must be 1 or more"

pub const default_limit: Limit = 1_000_000

type OverLimit { node: NodeId }

spec data Tally { count: Int }

pub type Simulation {
  pub readonly scenario: Scenario,
  pub readonly limit: Limit,
  pub readonly stopped_by: NodeId?,  // the node that would have passed the limit
  pub readonly network: Network,
  pub readonly order_ids: List<OrderId?>,  // for each of the scenario's orders, once it's placed
  pub readonly order_names: Map<OrderId, Text>,
  completed_at: Map<OrderId, Tick>,
  processes: List<Process>,
  agenda: Agenda<Action>,
  dice: random.Rng,
  events: List<Event>,          // what has happened in the current step
  unchecked: ProofOnly<Tally>,  // the notices, and the returns that no finish sent
}
  // Nothing, not even a crash, takes the network back to an earlier state, or gives one of the
  // scenario's orders a second unit.
  claim every method { carries_on(old self, self) }

  // Only the orders themselves, with one job each, and cancelling them can take a run past its
  // limit.
  claim @network.load <= @limit + @order_ids.count(id => id is not none) + @unchecked.count
  claim @unchecked.count >= 0
  claim every method { @limit == old @limit }

// Each order that was placed keeps its id, and has no more outstanding than it had.
spec fn carries_on(before: Simulation, after: Simulation) -> Bool {
  after.order_ids.size == before.order_ids.size
    and (every index, id in before.order_ids { id is none or after.order_ids[index] == id })
    and every order: OrderId {
      if before.network.is_placed(order) {
        after.network.is_placed(order)
          and after.network.unfinished_grains(order) <= before.network.unfinished_grains(order)
      }
    }
}

pub fn Simulation.new(
  take scenario: Scenario,
  seed: Int,
  limit: Limit = default_limit,
) -> Simulation {
  var agenda = Agenda<Action>()
  for crash in scenario.plan.crashes {
    agenda.after(crash.at, :crash(scenario.node_of(crash.service), crash.down_for))
  }

  // An origin that's down learns of a tick's cancels before it can restart in that tick.
  for index, order in scenario.plan.orders {
    if order.cancel_at is some(tick) { agenda.after(tick, :cancel_at_restart(index)) }
  }

  // Within a tick, restarts come after crashes, so a node can't act between two outages that meet.
  for crash in scenario.plan.crashes {
    ticks = crash.down_for else continue
    agenda.after(crash.at + ticks, :restart(scenario.node_of(crash.service)))
  }

  for index, order in scenario.plan.orders { agenda.after(order.at, :line_up(index)) }
  for index, order in scenario.plan.orders {
    if order.cancel_at is some(tick) { agenda.after(tick, :cancel(index)) }
  }

  node_count = scenario.plan.services.size
  order_ids = List.filled<OrderId?>(scenario.plan.orders.size, none)
  Simulation {
    scenario,
    limit,
    stopped_by: none,
    network: Network(node_count),
    order_ids,
    order_names: Map(),
    completed_at: Map(),
    processes: List.filled(node_count, Process {}),
    agenda,
    dice: random.new(seed),
    events: [],
    unchecked: proof_only(Tally { count: 0 }),
  }
}

pub fn Simulation.now(self) -> Tick { @agenda.now }

pub fn Simulation.is_down(self, node: NodeId) -> Bool { @processes[node].outages > 0 }

// Does the next thing that's due, and returns what came of it. Returns none once nothing more can
// happen by the end of the tick `until`, or the limit has stopped the run.
pub fn Simulation.step(edit self, until: Size?) -> List<Event>? {
  if @stopped_by is not none { return none }
  action = try @agenda.next(until)

  // What the step did before it met the limit, such as placing an order, stays done.
  @perform(action) catch OverLimit { node } { @stopped_by = node }
  replace(edit @events, [])
}

fn Simulation.perform(edit self, action: Action) {
  match action {
    :line_up(index) => @line_up(index)
    :cancel(index) => if @order_ids[index] is some(order) { @cancel_when_up(order) }
    :cancel_at_restart(index) => if @order_ids[index] is some(order) and @is_down(order.origin) {
      @processes[order.origin].due_cancels.push(order)
    }
    :wake(node) => @advance(node)
    :end_wait(node) => @end_wait(node)
    :arrive(ticket) => @arrive(ticket)
    :retry(id, crash_count) => if crash_count == @processes[id.sender].crash_count { @retry(id) }
    :crash(node, down_for) => @crash(node, down_for)
    :restart(node) => @restart(node)
    :catch_up(node) => @catch_up(node)
  }
}

// Every order goes through its origin's line, even if that's empty, so none can pass another.
fn Simulation.line_up(edit self, index: Size) {
  origin = @scenario.node_of(@scenario.plan.orders[index].origin)
  @processes[origin].due_orders.push_back(index)
  @place_next(origin)
}

fn Simulation.place_next(edit self, origin: NodeId) {
  if @is_down(origin) { return @processes[origin].postponed.push_back(:next_order) }
  index = @processes[origin].due_orders.pop_front() else panic("each order has one turn")
  @place(index, origin)
}

fn Simulation.place(edit self, index: Size, origin: NodeId) {
  require index < @order_ids.size, @order_ids[index] is none

  order = @network.place_order(origin)
  @order_ids[index] = order
  @order_names[order] = @scenario.plan.orders[index].name
  for node in @scenario.decliners[index] { @processes[node].declined.add(order) }
  @events.push(:placed(order))
  if @scenario.plan.orders[index].cancel_at is some(tick) and tick <= @agenda.now {
    return @cancel_when_up(order)
  }

  @advance(origin)
}

fn Simulation.cancel_when_up(edit self, order: OrderId) {
  @processes[order.origin].due_cancels.push(order)
  if @is_down(order.origin) { return }
  @send_saved(order.origin, @cancel_and_drop(order.origin))
  @advance(order.origin)
}

// Has a node cancel the orders that are due, and drop the waiting work of all that it has heard of.
// Returns the messages that this saves.
fn Simulation.cancel_and_drop(edit self, node: NodeId) -> List<Message> {
  if @processes[node].due_cancels.is_empty() and @network.nodes[node].to_drop.is_empty() {
    return []
  }

  var messages = List<Message>()
  for order in replace(edit @processes[node].due_cancels, []) {
    notices = @network.cancel(order) else continue
    @unchecked = proof_only(Tally { count: @unchecked.count + notices.size })
    @events.push(:cancelled(order))
    @note_saved(node, notices)
    messages.append(notices)
  }

  dropped = @network.drop_cancelled(node)
  @unchecked = proof_only(Tally { count: @unchecked.count + dropped.size })
  @note_saved(node, dropped)
  messages + dropped
}

// Finishes the node's work if that's due, and starts on whatever is next.
fn Simulation.advance(edit self, node: NodeId) {
  if @processes[node].activity is :working(until) {
    if until > @agenda.now { return }
    @processes[node].activity = :idle
    @finish(node)
  }

  waiting = @network.nodes[node].jobs.size
  if waiting == 0 or @is_down(node) {
    // If the jobs that it was gathering are all gone, the wait starts over with the next.
    @processes[node].activity = :idle
    return
  }

  // A full batch starts at once. Any other waits until the very end of its last tick, so that it
  // takes every job which arrives in that tick.
  service = @scenario.plan.services[node]
  if waiting >= service.batch_size {
    @start_batch(node, service.batch_size)
  } else if @processes[node].activity is :idle {
    until = @agenda.after(service.batch_wait, :end_wait(node), is_at_end: true)
    @processes[node].activity = :gathering(until)
  }
}

// Starts a batch that didn't fill, so that a quiet day can't strand an order.
fn Simulation.end_wait(edit self, node: NodeId) {
  if @processes[node].activity is :gathering(until) and until <= @agenda.now {
    @start_batch(node, @network.nodes[node].jobs.size)
  }
}

fn Simulation.start_batch(edit self, node: NodeId, job_count: Size) {
  @network.start(node, job_count)
  done_at = @agenda.after(@scenario.plan.services[node].work_ticks, :wake(node))
  @processes[node].activity = :working(done_at)
}

fn Simulation.finish(edit self, node: NodeId) {
  claim if succeeds { @network.load <= @limit }
  claim if fails {
    identical(@network, old @network) and identical(@events, old @events)
  }

  count = @network.nodes[node].jobs.batch_size
  bursts = @choose_bursts(node)
  declined = @processes[node].declined

  // The messages are counted before they're made, since they might not fit in memory.
  outcome = @network.nodes[node].outcome(bursts, declined)
  if @network.load_after(node, outcome) > @limit { fail OverLimit { node } }

  // allow(slow-guard): checking a route costs no more than drawing its count.
  messages = @network.finish(node, bursts, declined)
  note_standbys(edit @processes[node].standbys, outcome.sent, messages)
  @events.push(:finished(node, count))
  @note_saved(node, messages)
  @send_saved(node, messages)
}

fn Simulation.note_saved(edit self, node: NodeId, messages: [Message]) {
  for message in messages {
    @events.push(:sent(message))
    @processes[node].to_retry.add(message.id.number)
  }
}

// Transmits the messages that a step has saved, unless the node crashes first.
fn Simulation.send_saved(edit self, node: NodeId, messages: [Message]) {
  if messages.is_empty() or @crashes_after_saving(node) { return }
  for message in messages { @send(message.id) }
}

// Stands in for a service's own logic. Nobody learns how many messages it sends until it does.
fn Simulation.choose_bursts(edit self, node: NodeId) -> List<Burst> {
  fewest_hops =
    @network.nodes[node].jobs.batch_orders().values().min() else panic("a batch has an order")
  var bursts = List<Burst>()
  for route in @scenario.plan.services[node].sends {
    // No count is drawn for a route that's closed to all of the batch's orders.
    max_hops: Int = route.max_hops else no_max_hops
    if fewest_hops >= max_hops { continue }
    bursts.push(Burst {
      target: Target { to: @scenario.node_of(route.to), max_hops },
      standby: route.standby.map(name => @scenario.node_of(name)),
      count: draw(edit @dice, route.count),
    })
  }

  bursts
}

// A batch's messages begin with its work, one burst after another.
fn note_standbys(edit standbys: Map<Size, NodeId>, bursts: [Burst], messages: [Message]) {
  var first = 0
  for burst in bursts {
    if burst.standby is some(standby) {
      for message in messages[first..first + burst.count] { standbys[message.id.number] = standby }
    }

    first += burst.count
  }
}

fn draw(edit dice: random.Rng, range: Range) -> Size { dice.between(range.min, range.max) }

fn happens(edit dice: random.Rng, chance: Percent) -> Bool { dice.below(100) < chance }

// Transmits a message from an outbox, and sets a timer for just after the slowest round trip.
fn Simulation.send(edit self, id: MessageId) {
  delay = @delay_between(id.sender, @network.nodes[id.sender].outbox[id.number].recipient())
  @launch(@network.transmit(id), delay)
  @agenda.after(2 * delay.max + 1, :retry(id, @processes[id.sender].crash_count))
}

// Sends a message again if it's still unacknowledged, to its standby if its recipient is down. Or
// else leaves it to wait for an end that's down.
fn Simulation.retry(edit self, id: MessageId) {
  _ = @processes[id.sender].to_retry.swap_remove(id.number)
  message = @network.nodes[id.sender].outbox.get(id.number) else {
    _ = @processes[id.sender].standbys.swap_remove(id.number)
    return
  }

  recipient = message.recipient()
  standby = if @is_down(recipient) { @standby_of(id) } else { none }

  // Retries can't reach a node that's down. Pausing them lets a run end if it never comes back.
  if @is_down(standby else recipient) {
    @postpone(id, recipient)
    if standby is some(node) { @postpone(id, node) }
    return
  }

  @processes[id.sender].to_retry.add(id.number)
  if @is_down(id.sender) { return }
  if standby is some(node) {
    // The recipient's restart may only be waiting for its turn in this tick, so let it go first.
    if @processes[recipient].back_at == @agenda.now {
      @agenda.after(0, :retry(id, @processes[id.sender].crash_count))
      return
    }

    @move(id, node)
  } else {
    @events.push(:sent_again(id))
  }

  @send(id)
}

// The node that this message may still move to, if there is one.
fn Simulation.standby_of(self, id: MessageId) -> NodeId? {
  standby = try @processes[id.sender].standbys.get(id.number)
  if @network.can_move(id) { standby } else { none }
}

fn Simulation.move(edit self, id: MessageId, standby: NodeId) {
  // Work only moves while its recipient is down, and its sender and its standby are up.
  proved require @is_down(@network.nodes[id.sender].outbox[id.number].recipient())
  proved require not @is_down(id.sender) and not @is_down(standby)

  @network.move(id, standby)
  @events.push(:moved(id, standby))
}

// Work with a standby may still be listed from an earlier wait, which the other node ended.
fn Simulation.postpone(edit self, id: MessageId, node: NodeId) {
  has_standby = @processes[id.sender].standbys.has(id.number)
  if has_standby and not @processes[node].awaited_by.add(id) { return }
  @processes[node].postponed.push_back(:message(id))
}

fn Simulation.delay_between(self, from: NodeId, to: NodeId) -> Range {
  plan = @scenario.plan
  is_local = plan.services[from].region == plan.services[to].region
  if is_local { plan.network.local_delay } else { plan.network.remote_delay }
}

// Decides what becomes of a packet that has just been put on the wire.
fn Simulation.launch(edit self, ticket: Ticket, delay: Range) {
  conditions = @scenario.plan.network
  if happens(edit @dice, conditions.loss_percent) { return @lose(ticket) }

  travel_ticks = draw(edit @dice, delay)
  @agenda.after(travel_ticks, :arrive(ticket))
  if happens(edit @dice, conditions.repeat_percent) {
    @agenda.after(travel_ticks + draw(edit @dice, delay), :arrive(@network.repeat(ticket)))
  }
}

fn Simulation.lose(edit self, ticket: Ticket) {
  @events.push(:lost(@network.wire[ticket]))
  @network.lose(ticket)
}

fn Simulation.arrive(edit self, ticket: Ticket) {
  match copy @network.wire[ticket] {
    :message(message, _) if @is_down(message.recipient()) => @lose(ticket)
    :message(message, _) if @network.is_withdrawn(message) => @lose(ticket)
    :message(message, _) => @receive(ticket, message)
    :acknowledgment(id) if @is_down(id.sender) => @lose(ticket)
    :acknowledgment(_) => _ = @network.deliver(ticket)
  }
}

fn Simulation.receive(edit self, ticket: Ticket, message: Message) {
  node = message.recipient()
  delay = @delay_between(node, message.id.sender)
  match @network.deliver(ticket) {
    :accepted(reply) => {
      @events.push(:accepted(node, message.id))
      @note_completion(message)
      if message.body is :credit_return(order, _, :declined) {
        @processes[node].due_cancels.push(order)
      }

      messages = @cancel_and_drop(node)
      if @crashes_after_saving(node) { return @lose(reply) }
      @launch(reply, delay)
      for each in messages { @send(each.id) }
      @advance(node)
    }
    :ignored_repeat(reply) => {
      @events.push(:ignored_repeat(node, message.id))
      @launch(reply, delay)
    }
    :acknowledged => panic("the packet was a message")
  }
}

fn Simulation.note_completion(edit self, accepted: Message) {
  if accepted.body is :credit_return(order, _, _) and @network.is_complete(order) {
    @completed_at[order] = @agenda.now
    @events.push(:completed(order))
  }
}

// Takes the chance of a crash at the worst moment, when the node has saved a step and nobody else
// has heard of it.
fn Simulation.crashes_after_saving(edit self, node: NodeId) -> Bool {
  conditions = @scenario.plan.network
  if not happens(edit @dice, conditions.crash_percent) { return false }
  down_for = draw(edit @dice, conditions.downtime)
  @crash(node, down_for)
  @agenda.after(down_for, :restart(node))
  true
}

// The node's timers and its work in progress are lost.
fn Simulation.crash(edit self, node: NodeId, down_for: Size?) {
  if not @is_down(node) { @events.push(:crashed(node)) }
  edit process = @processes[node]
  process.activity = :idle
  process.crash_count += 1
  process.outages += 1
  process.back_at = match (process.back_at, down_for) {
    (some(tick), some(ticks)) => max(tick, @agenda.now + ticks)
    else => none
  }
}

// The node carries on from what it saved. It can't know which of its messages got through, so it
// sends all that aren't acknowledged, and it begins its unfinished jobs again, but for what's
// cancelled.
fn Simulation.restart(edit self, node: NodeId) {
  @processes[node].outages -= 1
  if @is_down(node) { return }

  @events.push(:restarted(node))
  @network.interrupt(node)
  unacknowledged = @processes[node].to_retry.keys().sorted()

  // It cancels first, so that the work that it sends again brings word of that.
  messages = @cancel_and_drop(node)
  for number in unacknowledged { @retry(MessageId { sender: node, number }) }
  @send_saved(node, messages)
  @agenda.after(0, :catch_up(node))
  @advance(node)
}

// Does what was waiting for the node. If it crashes again, the rest stays where it is.
fn Simulation.catch_up(edit self, node: NodeId) {
  while not @is_down(node) {
    match @processes[node].postponed.pop_front() else return {
      :next_order => @place_next(node)
      :message(id) => {
        _ = @processes[node].awaited_by.swap_remove(id)

        // Work that waited for two nodes may have been taken up when the other came back.
        if not @processes[id.sender].to_retry.has(id.number) { @retry(id) }
      }
    }
  }
}

pub type Status =
  | not_placed
  | outstanding(Credit)
  | cancelling(outstanding: Credit)
  | complete(at: Tick)
  | cancelled(at: Tick)

// What the origin knows about one of the scenario's orders.
pub fn Simulation.status(self, index: Size) -> Status {
  require index < @order_ids.size
  claim match @order_ids[index] {
    none => result is :not_placed
    some(order) => if @network.has_work_left(order) {
      result is :outstanding(rest) | :cancelling(rest)
        and rest.grains() == @network.unfinished_grains(order)
        and (result is :cancelling(_)) == @network.nodes[order.origin].cancelled.has(order)
    } else if @network.nodes[order.origin].stops.has(order) {
      result is :cancelled(_)
    } else {
      result is :complete(_)
    }
  }

  order = @order_ids[index] else return :not_placed
  rest = @network.outstanding(order)
  origin = @network.nodes[order.origin]
  if not @network.is_complete(order) {
    return if origin.cancelled.has(order) { :cancelling(rest) } else { :outstanding(rest) }
  }

  at = @completed_at[order]
  if origin.stops.has(order) { :cancelled(at) } else { :complete(at) }
}
