// Checks cancelling, dropping, declining and routing against a model of each service.
import ../agenda { Tick }
import ../message { Fate, Message, MessageId }
import ../network { Packet, Ticket }
import ../scenario { Range, Scenario }
import ../shares { NodeId, OrderId }
import ../simulation { Event, Simulation }
import ./chains { Chains, longest_chains, orders_in }
import ./worlds { Regrets, Rush, World }

// A model of one service, written from the rules for cancelling and for routes. It has orders but
// no credit.
type Clerk {
  service: scenario.Service,
  waiting: List<Chains> = [],
  batch: List<Chains> = [],
  since: Tick? = none,  // when the batch started, or else the wait for it
  heard: Set<OrderId> = Set(),
  to_return: Map<OrderId, Fate> = Map(),  // what it has to send back before this step is over
  work_due: List<(NodeId, Chains)> = [],  // the work that its last batch has yet to send
}

fn Clerk.drop_heard(edit self) {
  for edit job in @waiting {
    for order in @heard {
      if job.swap_remove(order) is not none { @to_return[order] = :dropped }
    }
  }

  @waiting.retain(job => not job.is_empty())
}

fn Clerk.finish(edit self, count: Size, run: Simulation) {
  expect count == @batch.size and @since == run.now() - @service.work_ticks
  expect @work_due.is_empty()
  @work_due = @service.sends.map(route => (run.scenario.node_of(route.to), Chains()))
  for order, hops in longest_chains(replace(edit @batch, [])) {
    is_open = @service.sends.map(route => not (route.max_hops is some(limit) and hops >= limit))
    if @service.declines.any(name => name == run.order_names[order]) {
      @to_return[order] = :declined
    } else if not is_open.has(true) {
      @to_return[order] = :done
    } else if @heard.has(order) {
      @to_return[order] = :dropped
    } else {
      for at, edit work in @work_due {
        if is_open[at] { work.1[order] = hops + 1 }
      }
    }
  }

  @work_due.retain(((_, job)) => not job.is_empty())
  @since = none
}

fn Clerk.start(edit self, count: Size, now: Tick) {
  for _ in 0..count { @batch.push(@waiting.remove(0)) }
  @since = now
}

fn Clerk.start_if_full(edit self, now: Tick) {
  if @batch.is_empty() and @waiting.size >= @service.batch_size { @start(@service.batch_size, now) }
}

// Checks the size of the real service's batch, once a step is over.
fn Clerk.end_step(edit self, batch_size: Size, now: Tick) {
  @start_if_full(now)
  if @batch.is_empty() {
    @since = if @waiting.is_empty() { none } else { @since else now }
    if batch_size > 0 {
      expect @since == now - @service.batch_wait
      @start(@waiting.size, now)
    }
  }

  expect batch_size == @batch.size
}

// The models of all the services, and the messages between them.
type Office {
  clerks: List<Clerk>,
  unaccepted: Map<MessageId, Message> = Map(),
  jobs: Map<MessageId, Chains> = Map(),  // what each piece of work should hold
  to_notify: List<(OrderId, NodeId)> = [],
  declined: Set<OrderId> = Set(),    // the orders whose origin has accepted a declined return
  fell_short: Set<OrderId> = Set(),  // the same, for declined or dropped
  overdue: Set<OrderId> = Set(),     // what an origin that has just restarted has yet to cancel

  // Those of a message's orders that its sender had heard were cancelled: when it last sent it, and
  // when it sent each copy that was on the wire as this step began.
  last_word: Map<MessageId, Set<OrderId>> = Map(),
  word_in: Map<Ticket, Set<OrderId>> = Map(),
}

fn Office.observe(edit self, event: Event, run: Simulation) {
  match event {
    :placed(order) => {
      // One step may place several orders that waited for their origin.
      @clerks[order.origin].start_if_full(run.now())
      @clerks[order.origin].waiting.push(Map.of_pairs([(order, 0)]))
    }
    :cancelled(order) => {
      expect @is_busy_with(order) and @is_due(order, run)
      expect @clerks[order.origin].heard.add(order)
      @overdue.swap_remove(order)
      @clerks[order.origin].drop_heard()
      for to in 0..@clerks.size {
        if to != order.origin { @to_notify.push((order, to)) }
      }
    }
    :finished(node, count) => @clerks[node].finish(count, run)
    :sent(message) => @send(message)
    :sent_again(id) | :moved(id, _) => {
      expect @overdue.is_empty()
      message = @unaccepted.get(id) else return
      @last_word[id] = orders_in(message).intersection(@clerks[id.sender].heard)
    }
    :accepted(node, id) => @accept(node, id, run)
    :restarted(node) => {
      @overdue = Set.of(run.order_names.keys())
        .difference(@clerks[node].heard)
        .filter(order => order.origin == node and @is_due(order, run) and @is_busy_with(order))

      edit clerk = @clerks[node]
      clerk.waiting = replace(edit clerk.batch, []) + clerk.waiting
      clerk.since = none
      clerk.drop_heard()
    }
    else => {}
  }
}

fn Office.send(edit self, message: Message) {
  @unaccepted[message.id] = message
  edit clerk = @clerks[message.id.sender]
  match message.body {
    :work(to, _, _) => {
      (due_to, job) = clerk.work_due.remove(0)
      expect to == due_to and orders_in(message) == Set.of(job.keys())
      @jobs[message.id] = job
    }
    :credit_return(order, _, fate) => expect clerk.to_return.swap_remove(order) == fate
    :notice(to, order) => expect @to_notify.remove(0) == (order, to)
  }
}

fn Office.accept(edit self, node: NodeId, id: MessageId, run: Simulation) {
  message = @unaccepted.swap_remove(id) else panic("a message was accepted twice")
  match message.body {
    :work(_, _, _) => {
      [word] = @word_in.filter((ticket, _) => not run.network.wire.has(ticket)).values() else {
        panic("a step takes one packet off the wire")
      }

      @clerks[node].heard.add_all(word)
      @clerks[node].waiting.push(@jobs[id])
    }
    :credit_return(order, _, fate) => {
      if fate is :declined { @declined.add(order) }
      if fate is not :done { @fell_short.add(order) }
    }
    :notice(_, order) => @clerks[node].heard.add(order)
  }

  @clerks[node].drop_heard()
}

fn Office.watch_wire(edit self, wire: Map<Ticket, Packet>) {
  @word_in.retain((ticket, _) => wire.has(ticket))
  for ticket, packet in wire {
    if packet is :message(message, _) and not @word_in.has(ticket) {
      @word_in[ticket] = @last_word.get(message.id) else Set()
    }
  }
}

fn Office.is_due(self, order: OrderId, run: Simulation) -> Bool {
  index = run.order_ids.find_where(id => id == order) else panic("the order was placed")
  @declined.has(order)
    or run.scenario.plan.orders[index].cancel_at is some(tick) and tick <= run.now()
}

fn Office.is_busy_with(self, order: OrderId) -> Bool {
  @clerks.any(clerk => (clerk.waiting + clerk.batch).any(job => job.has(order)))
    or @unaccepted.any((_, message) => orders_in(message).has(order))
}

// Returns true if an origin that's up still has an order to cancel in this tick.
fn Office.end_step(edit self, run: Simulation) -> Bool {
  for node, edit clerk in @clerks {
    expect clerk.to_return.is_empty() and clerk.work_due.is_empty()
    if not run.is_down(node) {
      clerk.end_step(run.network.nodes[node].jobs.batch_size, run.now())
    }
  }

  expect @to_notify.is_empty() and @overdue.is_empty()
  expect run.network.load
    == @unaccepted.size + @clerks.sum(clerk => clerk.waiting.size + clerk.batch.size)

  var has_cancel_due = false
  for index, placed in run.order_ids {
    order = placed else continue
    is_busy = @is_busy_with(order)
    has_heard = @clerks[order.origin].heard.has(order)
    expect match run.status(index) {
      :not_placed => false
      :outstanding(_) => is_busy and not has_heard and not @declined.has(order)
      :cancelling(_) => is_busy and has_heard
      :complete(_) => not is_busy and not @fell_short.has(order)
      :cancelled(_) => not is_busy and @fell_short.has(order)
    }

    if is_busy and not has_heard and @is_due(order, run) and not run.is_down(order.origin) {
      has_cancel_due = true
    }
  }

  has_cancel_due
}

type HopLimit = Int where 0 <= it <= 3

// The max_hops of each service's routes.
type HopLimits = [[HopLimit?; 2]; 3]

// Runs a plan to its end beside the models. So that they know what a batch calls for, each route
// sends one message. A route with no max_hops has to lead to a later service.
fn run_beside_office(take plan: scenario.Plan, seed: Int, max_hops: HopLimits = [[none; 2]; 3]) {
  for id, edit service in plan.services {
    for at, edit route in service.sends {
      route.count = Range { min: 1, max: 1 }
      route.max_hops = max_hops[id][at].map(limit => Size(limit))
      if route.max_hops is none and route.standby is some(name) and name <= "s{id}" {
        route.standby = none
      }
    }

    service.sends.retain(route => route.max_hops is not none or route.to > "s{id}")
  }

  var office = Office { clerks: plan.services.map(service => Clerk { service }) }
  var run = Simulation(Scenario(plan), seed), cancel_due: Tick? = none
  while run.step(none) is some(events) {
    expect cancel_due is none or cancel_due == run.now()
    for event in events { office.observe(event, run) }
    office.watch_wire(run.network.wire)
    cancel_due = if office.end_step(run) { run.now() } else { none }
  }

  for index in 0..run.order_ids.size { expect run.status(index) is :complete(_) | :cancelled(_) }
  expect run.network.load == 0 and run.network.nodes.all(node => node.outbox.is_empty())
}

test "services cancel, drop and decline just as their models do" (
  world: World,
  regrets: Regrets,
  seed: Int,
) {
  run_beside_office(regrets.added_to(world.plan(), spread: 31), seed)
}

test "services cancel, drop and decline as their models do, even when much happens within each tick" (
  rush: Rush,
  regrets: Regrets,
  seed: Int,
) {
  run_beside_office(regrets.added_to(rush.plan(), spread: 7), seed)
}

test "each order takes the routes that its own chains allow, whatever it's batched with" (
  rush: Rush,
  regrets: Regrets,
  max_hops: HopLimits,
  seed: Int,
) {
  run_beside_office(regrets.added_to(rush.plan(), spread: 15), seed, max_hops)
}
