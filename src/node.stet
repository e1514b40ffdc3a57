// The rules that every node follows. A Node is what a node has saved, and each method is one step,
// which is saved whole before anything is sent. So a crash may lose packets, but not half a step.
import ./burst { Burst, Target, calls_for_work, reach_of, spelled_out, targets_of }
import ./credit { Credit, unit }
import ./message { Body, Fate, Job, Message, MessageId }
import ./queue { Queue, grains_in, hops_in, longest_chain, total_grains }
import ./shares { NodeId, OrderId, Shares }

part proofs/node

must only panic explicitly

// Where and why some of an order's work stopped short.
pub data Stop { node: NodeId, fate: Fate }

pub type Stops = Map<OrderId, Map<Stop, Credit>>

pub type Node {
  pub readonly id: NodeId,
  pub readonly jobs: Queue,
  pub readonly accepted: Set<MessageId>,    // every message that has been counted here
  pub readonly outbox: Map<Size, Message>,  // sent and not yet acknowledged, by number
  pub readonly sent_count: Size,
  pub readonly order_count: Size,        // how many orders started here
  pub readonly returned: Shares,         // the credit that has come back for those orders
  pub readonly stops: Stops,             // the part of it whose work stopped short
  pub readonly cancelled: Set<OrderId>,  // the orders that it has heard are cancelled
  pub readonly to_drop: Set<OrderId>,    // those of them that a waiting job may still be for
}
  claim every number, sent in @outbox {
    number < @sent_count and sent.id == MessageId { sender: @id, number }
  }

  claim every _, sent in @outbox {
    if sent.body is :credit_return(_, amount, _) { amount.grains() > 0 }
  }

  // Whatever it holds of a cancelled order is about to be dropped, or was under way when it heard.
  claim every order: OrderId {
    if @cancelled.has(order) and not @to_drop.has(order) {
      @jobs.waiting_grains(order) == 0
        and (@jobs.batch_grains(order) == 0 or @jobs.has_spared(order))
    }
  }

  // No other order is ever dropped.
  claim every order: OrderId {
    if @to_drop.has(order) or @jobs.has_spared(order) { @cancelled.has(order) }
  }

// The credit that this node's unfinished jobs hold.
pub spec fn Node.held_grains(self, order: OrderId) -> Int {
  claim result >= 0

  total_grains(@jobs.slots.items(), order)
}

pub fn Node.new(id: NodeId) -> Node {
  claim result.id == id and result.order_count == 0
  claim result.accepted.is_empty() and result.outbox.is_empty()
  claim result.jobs.size == 0 and result.stops.is_empty() and result.cancelled.is_empty()
  claim every order: OrderId {
    result.held_grains(order) == 0 and result.returned.grains(order) == 0
  }

  Node {
    id,
    jobs: Queue(),
    accepted: Set(),
    outbox: Map(),
    sent_count: 0,
    order_count: 0,
    returned: Shares.new(),
    stops: Map(),
    cancelled: Set(),
    to_drop: Set(),
  }
}

// Starts a new order, as a job here that holds its whole unit. Nothing else creates credit.
pub fn Node.place_order(edit self) -> OrderId {
  claim result == OrderId { origin: @id, number: old @order_count }
  claim @order_count == old @order_count + 1
  claim every order: OrderId {
    @held_grains(order) == (old self).held_grains(order) + if order == result { unit() } else { 0 }
  }

  // The unit is in a job of its own, at the back of the queue.
  claim @jobs.size == old @jobs.size + 1
  claim identical(@jobs.slots.items()[..old @jobs.slots.size], (old @jobs).slots.items())
  claim @jobs.slots.size == old @jobs.slots.size + 1
  claim identical(self, Node {
    ..old self,
    jobs: @jobs,
    order_count: @order_count,
    to_drop: @to_drop,
  })

  order = OrderId { origin: @id, number: @order_count }
  @order_count += 1
  @enqueue(Job(Shares.whole(order)))
  order
}

fn Node.enqueue(edit self, take job: Job) {
  claim identical(@jobs.slots.items(), (old @jobs).slots.items() + [some(job)])
  claim @jobs.size == old @jobs.size + 1
  claim identical(self, Node { ..old self, jobs: @jobs, to_drop: @to_drop })

  for order, _ in job.shares.by_order {
    invariant every other: OrderId {
      @to_drop.has(other)
        == ((old @to_drop).has(other)
          or @cancelled.has(other) and job.shares.grains(other) > 0 and not _rest.has(other))
    }

    if @cancelled.has(order) { @to_drop.add(order) }
  }

  @jobs.push(job)
}

// The word that goes with a copy of this message: those of its work's orders that this node has
// heard are cancelled.
pub fn Node.word_for(self, message: Message) -> List<OrderId> {
  claim every order: OrderId {
    result.has(order) == (message.body.work_grains(order) > 0 and @cancelled.has(order))
  }

  :work(_, job) = message.body else return []
  if @cancelled.is_empty() { return [] }
  job.shares.by_order.keys().filter(order => @cancelled.has(order))
}

// Takes in a message, and the word of cancelled orders that came with it. Returns false if it's a
// repeat. Either way, it should be acknowledged.
pub fn Node.receive(edit self, message: Message, word: [OrderId] = []) -> Bool {
  require message.recipient() == @id
  claim result == not (old @accepted).has(message.id)
  claim every id: MessageId {
    @accepted.has(id) == (id == message.id or (old @accepted).has(id))
  }

  // A repeat changes nothing.
  claim result or identical(self, old self)

  claim if result {
    every order: OrderId {
      @held_grains(order) == (old self).held_grains(order) + message.body.work_grains(order)
        and @returned.grains(order)
          == (old @returned).grains(order) + message.body.return_grains(order)
    }
  }

  // New work joins the queue as it was sent, so it's still for the same orders.
  claim if result and message.body is :work(_, job) {
    identical(@jobs.slots.items(), (old @jobs).slots.items() + [some(job)])
  } else {
    identical(@jobs.slots.items(), (old @jobs).slots.items())
  }

  claim @jobs.size == old @jobs.size + if result and message.body is :work(_, _) { 1 } else { 0 }
  claim if result { has_noted(old self, self, message, word) }

  claim identical(self, Node {
    ..old self,
    jobs: @jobs,
    accepted: @accepted,
    returned: @returned,
    stops: @stops,
    cancelled: @cancelled,
    to_drop: @to_drop,
  })

  if @accepted.has(message.id) { return false }
  @accepted.add(message.id)
  @hear(word)
  match message.body {
    :work(_, job) => @enqueue(job)
    :notice(_, order) => @hear([order])
    :credit_return(order, amount, fate) => {
      @returned.add(order, amount)
      if fate != :done {
        add_stop(edit @stops, order, Stop { node: message.id.sender, fate }, amount)
      }
    }
  }

  true
}

// The node has heard the word and any notice, and added a share that was declined or dropped to its
// sender's total. Nothing else has changed what it has heard, or any total.
pub spec fn has_noted(before: Node, after: Node, message: Message, word: [OrderId]) -> Bool {
  (every order: OrderId {
    after.cancelled.has(order)
      == (before.cancelled.has(order)
        or word.has(order)
        or message.body is :notice(_, named) and named == order)
  })
    and if message.body is :credit_return(order, amount, fate) and fate != :done {
      adds_stop(before.stops, after.stops, order, Stop { node: message.id.sender, fate }, amount)
    } else {
      identical(after.stops, before.stops)
    }
}

spec fn stopped_grains(stops: Stops, order: OrderId, stop: Stop) -> Int {
  if stops.get(order) is some(totals) and totals.get(stop) is some(total) {
    total.grains()
  } else {
    0
  }
}

spec fn adds_stop(before: Stops, after: Stops, order: OrderId, stop: Stop, amount: Credit) -> Bool {
  every each: OrderId {
    after.has(each) == (before.has(each) or each == order) and every other: Stop {
      stopped_grains(after, each, other)
        == stopped_grains(before, each, other)
          + if each == order and other == stop { amount.grains() } else { 0 }
    }
  }
}

fn add_stop(edit stops: Stops, order: OrderId, stop: Stop, amount: Credit) {
  claim adds_stop(old stops, stops, order, stop, amount)

  edit total = stops.get_or_insert(order, Map()).get_or_insert(stop, Credit.zero())
  total = total.plus(amount)
}

// Starts on the oldest `count` jobs, as one batch.
pub fn Node.start(edit self, count: Size) {
  require @jobs.batch_size == 0, 1 <= count <= @jobs.size, @to_drop.is_empty()
  claim identical(@jobs.slots, old @jobs.slots) and @jobs.batch_size == count
  claim @jobs.size == old @jobs.size and identical(self, Node { ..old self, jobs: @jobs })
  claim every order in @cancelled { @jobs.batch_grains(order) == 0 }

  @jobs.start(count)
}

// A crash cut the batch short, so its jobs have to be begun again.
pub fn Node.interrupt(edit self) {
  claim identical(@jobs.slots, old @jobs.slots) and @jobs.batch_size == 0
  claim @jobs.size == old @jobs.size
  claim identical(self, Node { ..old self, jobs: @jobs, to_drop: @to_drop })

  @to_drop.extend(@jobs.interrupt())
}

// Finishes the batch, and returns the messages that this sends. Each order's share is divided among
// the messages that its own chain allows, or goes back to its origin if there are none or the order
// is declined or cancelled.
pub fn Node.finish(edit self, bursts: [Burst], declined: Set<OrderId> = Set()) -> List<Message> {
  require @jobs.batch_size >= 1
  claim identical(@jobs.slots.items(), (old @jobs).waiting()) and @jobs.batch_size == 0
  claim @jobs.size == old @jobs.size - old @jobs.batch_size

  // The messages carry exactly what the node gave up, order by order.
  claim every order: OrderId {
    @held_grains(order) + result.sum(sent => sent.body.grains(order))
      == (old self).held_grains(order)
  }

  claim every at, sent in result { (old self).may_send(bursts, declined, at, sent.body) }

  claim every sent in result {
    if sent.body is :credit_return(order, _, _) { (old self).held_grains(order) > 0 }
  }

  claim result.size == (old self).outcome(bursts, declined).message_count()
  claim (old self).sends_all_work(bursts, declined, result)

  claim has_posted(old self, self, result)
  claim identical(self, Node { ..old self, jobs: @jobs, outbox: @outbox, sent_count: @sent_count })

  outcome = @outcome(bursts, declined)
  var batch = @jobs.take_batch()
  stopped = batch.split_off(outcome.stopped)
  proof one_share_each(stopped, outcome.stopped)
  targets = targets_of(outcome.sent)

  // What's left of the batch is just the orders that go to some target.
  prove every target in targets {
    every order: OrderId {
      (old self).goes_to(target, order, declined)
        == (batch.grains(order) > 0 and batch.hops(order) < target.max_hops)
    }
  }

  prove every target in targets {
    any order: OrderId { (old self).goes_to(target, order, declined) }
  }

  @post(follow_ups(batch, targets) + returns_of(stopped, bursts, declined))
}

// Cancels an order that started here, and returns a notice for each other node. Returns none if the
// order is cancelled already, or all its credit is back.
pub fn Node.cancel(edit self, order: OrderId, node_count: Size) -> List<Message>? {
  require order.origin == @id, @id < node_count
  claim (result is none) == ((old @cancelled).has(order) or @returned.grains(order) == unit())
  claim result is not none or identical(self, old self)
  claim if result is some(notices) {
    has_posted(old self, self, notices) and notifies_others(notices, order, node_count)
  }

  claim every other: OrderId {
    @cancelled.has(other) == ((old @cancelled).has(other) or other == order and result is not none)
  }

  claim identical(self, Node {
    ..old self,
    outbox: @outbox,
    sent_count: @sent_count,
    cancelled: @cancelled,
    to_drop: @to_drop,
  })

  if @cancelled.has(order) or @is_complete(order) { return none }
  @hear([order])

  var notices = List<Body>()
  for to in 0..node_count {
    invariant notices.size == if to > @id { to - 1 } else { to }
    invariant every at, body in notices { is_notice(body, at, order) }

    if to != @id { notices.push(:notice(to, order)) }
  }

  @post(notices)
}

// There's one notice for each node but the origin, in the sequence of the nodes.
pub spec fn notifies_others(notices: [Message], order: OrderId, node_count: Int) -> Bool {
  notices.size == node_count - 1 and every at, sent in notices { is_notice(sent.body, at, order) }
}

spec fn is_notice(body: Body, at: Int, order: OrderId) -> Bool {
  body is :notice(to, named)
    and named == order
    and to == if at < order.origin { at } else { at + 1 }
}

fn Node.hear(edit self, orders: [OrderId]) {
  @cancelled.extend(orders)
  @to_drop.extend(orders)
}

// Takes the cancelled orders out of the waiting jobs, and returns each one's share in one message.
// This belongs to the same saved step as the cancel, message or interruption that called for it.
pub fn Node.drop_cancelled(edit self) -> List<Message> {
  claim @to_drop.is_empty() and has_posted(old self, self, result)
  claim only_loses(old @jobs, @jobs, @cancelled) and @jobs.size <= old @jobs.size
  claim every order in @cancelled { @jobs.waiting_grains(order) == 0 }
  claim every sent in result { is_dropped(sent.body, old @jobs, @cancelled) }
  claim every order: OrderId {
    @held_grains(order) + result.sum(sent => sent.body.grains(order))
      == (old self).held_grains(order)
  }

  claim identical(self, Node {
    ..old self,
    jobs: @jobs,
    outbox: @outbox,
    sent_count: @sent_count,
    to_drop: @to_drop,
  })

  bodies = drops_of(edit @jobs, replace(edit @to_drop, Set()))
  @post(bodies)
}

fn drops_of(edit jobs: Queue, orders: Set<OrderId>) -> List<Body> {
  claim only_loses(old jobs, jobs, orders) and jobs.size <= old jobs.size
  claim every body in result { is_dropped(body, old jobs, orders) }
  claim every order: OrderId {
    has_dropped(old jobs, jobs, result, order, orders.has(order))
  }

  var bodies = List<Body>()
  for order in orders {
    invariant only_loses(old jobs, jobs, orders) and jobs.size <= old jobs.size
    invariant every body in bodies { is_dropped(body, old jobs, orders) }
    invariant every other: OrderId {
      has_dropped(old jobs, jobs, bodies, other, orders.has(other) and not _rest.has(other))
    }

    share = jobs.remove(order)
    if not share.is_zero() { bodies.push(:credit_return(order, share, :dropped)) }
  }

  bodies
}

spec fn has_dropped(
  before: Queue,
  after: Queue,
  bodies: [Body],
  order: OrderId,
  is_done: Bool,
) -> Bool {
  after.waiting_grains(order) + bodies.sum(body => body.grains(order))
      == before.waiting_grains(order)
    and if is_done {
      after.waiting_grains(order) == 0
        and (after.batch_grains(order) == 0 or after.has_spared(order))
    } else {
      after.waiting_grains(order) == before.waiting_grains(order)
        and after.has_spared(order) == before.has_spared(order)
    }
}

// This returns all that the waiting jobs held of one of these orders.
pub spec fn is_dropped(body: Body, jobs: Queue, orders: Set<OrderId>) -> Bool {
  body is :credit_return(order, amount, :dropped)
    and orders.has(order)
    and amount.grains() == jobs.waiting_grains(order)
    and amount.grains() > 0
}

// The batch is as it was, and each order but these has the same share in the same place in the
// queue.
pub spec fn only_loses(before: Queue, after: Queue, orders: Set<OrderId>) -> Bool {
  after.slots.size == before.slots.size
    and after.batch_size == before.batch_size
    and after.batch_end == before.batch_end
    and identical(after.batch(), before.batch())
    and every at in after.batch_end..after.slots.size {
      every order: OrderId {
        orders.has(order)
          or grains_in(after.slots[at], order) == grains_in(before.slots[at], order)
            and hops_in(after.slots[at], order) == hops_in(before.slots[at], order)
      }
    }
}

// The outbox has gained these messages, under the next numbers, and is otherwise as it was.
pub spec fn has_posted(before: Node, after: Node, messages: [Message]) -> Bool {
  after.sent_count == before.sent_count + messages.size
    and (every at, sent in messages {
      sent.id.sender == before.id and sent.id.number == before.sent_count + at
    })
    and every number: Size {
      if before.sent_count <= number < after.sent_count {
        after.outbox.has(number)
          and identical(after.outbox[number], messages[number - before.sent_count])
      } else {
        identical(after.outbox.get(number), before.outbox.get(number))
      }
    }
}

// Numbers these messages, and puts them in the outbox.
fn Node.post(edit self, bodies: [Body]) -> List<Message> {
  proved require every body in bodies {
    if body is :credit_return(_, amount, _) { amount.grains() > 0 }
  }

  claim has_posted(old self, self, result) and result.size == bodies.size
  claim every at, sent in result { identical(sent.body, bodies[at]) }
  claim every order: OrderId {
    result.sum(sent => sent.body.grains(order)) == bodies.sum(body => body.grains(order))
  }

  claim identical(self, Node { ..old self, outbox: @outbox, sent_count: @sent_count })

  var messages = List<Message>()
  for at, body in bodies {
    invariant messages.size == at and @sent_count == old @sent_count + at

    // Each body so far has become a message, under the next number.
    invariant every i, sent in messages {
      sent.id.sender == @id
        and sent.id.number == old @sent_count + i
        and identical(sent.body, bodies[i])
    }

    // The outbox has gained those messages, and is otherwise as it was.
    invariant every number: Size {
      if old @sent_count <= number < @sent_count {
        @outbox.has(number) and identical(@outbox[number], messages[number - old @sent_count])
      } else {
        identical(@outbox.get(number), (old @outbox).get(number))
      }
    }

    message = Message { id: MessageId { sender: @id, number: @sent_count }, body }
    @outbox[@sent_count] = message
    @sent_count += 1
    messages.push(message)
  }

  messages
}

// What finishing a batch would do: the bursts that are sent, and the orders whose shares go back.
pub data Outcome { sent: List<Burst>, stopped: Set<OrderId> }

pub fn Outcome.message_count(self) -> i128 { @sent.sum(burst => i128(burst.count)) + @stopped.size }

pub fn Node.outcome(self, bursts: [Burst], declined: Set<OrderId>) -> Outcome {
  claim identical(result.sent, @bursts_taken(bursts, declined))
  claim every order: OrderId {
    result.stopped.has(order)
      == (@jobs.batch_grains(order) > 0
        and not (@goes_on(order, declined) and calls_for_work(bursts, @jobs.batch_hops(order))))
  }

  reach = reach_of(bursts)
  var stopped = Set<OrderId>(), fewest_hops = reach
  chains = @jobs.batch_orders()
  for order, hops in chains {
    invariant every other: OrderId {
      stopped.has(other)
        == (@jobs.batch_grains(other) > 0
          and not _rest.has(other)
          and not (@goes_on(other, declined) and @jobs.batch_hops(other) < reach))
    }

    invariant fewest_hops <= reach and every other: OrderId {
      if @goes_on(other, declined) and not _rest.has(other) {
        fewest_hops <= @jobs.batch_hops(other)
      }
    }

    invariant fewest_hops == reach or any other: OrderId {
      @goes_on(other, declined) and @jobs.batch_hops(other) == fewest_hops
    }

    if hops >= reach or declined.has(order) or @cancelled.has(order) {
      stopped.add(order)
    } else {
      fewest_hops = min(fewest_hops, hops)
    }
  }

  proof filter_same(
    bursts,
    burst => burst.is_open_to(fewest_hops),
    burst => @is_taken(burst, declined),
  )
  Outcome { sent: bursts.filter(burst => burst.is_open_to(fewest_hops)), stopped }
}

pub spec fn Node.goes_on(self, order: OrderId, declined: Set<OrderId>) -> Bool {
  @jobs.batch_grains(order) > 0 and not declined.has(order) and not @cancelled.has(order)
}

// No other order in the batch has a say in this.
spec fn Node.goes_to(self, target: Target, order: OrderId, declined: Set<OrderId>) -> Bool {
  @goes_on(order, declined) and @jobs.batch_hops(order) < target.max_hops
}

spec fn Node.is_taken(self, burst: Burst, declined: Set<OrderId>) -> Bool {
  burst.count > 0 and any order: OrderId { @goes_to(burst.target, order, declined) }
}

spec fn Node.bursts_taken(self, bursts: [Burst], declined: Set<OrderId>) -> [Burst] {
  bursts.filter(burst => @is_taken(burst, declined))
}

// The messages begin with a piece of work for each that's called for and has an order to carry.
pub spec fn Node.sends_all_work(
  self,
  bursts: [Burst],
  declined: Set<OrderId>,
  messages: [Message],
) -> Bool {
  targets = spelled_out(@bursts_taken(bursts, declined))
  messages.size >= targets.size
    and every at, target in targets { messages[at].body is :work(to, _) and to == target.to }
}

// What a batch may send as its message number `at`. Work goes to its target, and holds some credit
// of every order in the batch that goes there and of no other, so none of them can end before it
// does. All that the batch holds of an order that goes nowhere goes back.
pub spec fn Node.may_send(
  self,
  bursts: [Burst],
  declined: Set<OrderId>,
  at: Int,
  body: Body,
) -> Bool {
  match body {
    :work(to, job) => spelled_out(@bursts_taken(bursts, declined)).get(at) is some(target)
      and to == target.to
      and every order: OrderId {
        if @goes_to(target, order, declined) {
          job.shares.grains(order) > 0 and job.shares.hops(order) == @jobs.batch_hops(order) + 1
        } else {
          job.shares.grains(order) == 0
        }
      }
    :credit_return(order, amount, fate) => amount.grains() == @jobs.batch_grains(order)
      and amount.grains() > 0
      and match fate {
        :done => not calls_for_work(bursts, @jobs.batch_hops(order)) and not declined.has(order)
        :declined => declined.has(order)
        :dropped => calls_for_work(bursts, @jobs.batch_hops(order))
          and not declined.has(order)
          and @cancelled.has(order)
      }
    :notice(_, _) => false
  }
}

fn follow_ups(batch: Shares, targets: [Target]) -> List<Body> {
  // Each order has somewhere to go, and each target has an order.
  proved require every order: OrderId {
    batch.grains(order) == 0 or any target in targets { batch.hops(order) < target.max_hops }
  }

  proved require every target in targets {
    any order: OrderId {
      batch.grains(order) > 0 and batch.hops(order) < target.max_hops
    }
  }

  claim result.size == targets.size
  claim every at, body in result {
    body is :work(to, job)
      and to == targets[at].to
      and every order: OrderId { batch.passes_to(job.shares, order, targets[at].max_hops) }
  }

  claim every order: OrderId {
    result.sum(body => body.grains(order)) == batch.grains(order)
  }

  parts = batch.split(targets.map(target => target.max_hops))
  var bodies = List<Body>()
  for at, shares in parts {
    invariant every order: OrderId {
      bodies.sum(body => body.grains(order)) == parts[..at].sum(part => part.grains(order))
    }

    bodies.push(:work(targets[at].to, Job(shares)))
  }

  bodies
}

table fate_of(is_declined: Bool, had_work_to_send: Bool) -> Fate {
  true  | _     => :declined
  false | true  => :dropped
  false | false => :done
}

fn returns_of(batch: Shares, bursts: [Burst], declined: Set<OrderId>) -> List<Body> {
  claim result.size == batch.by_order.size
  claim every body in result {
    body is :credit_return(order, amount, fate)
      and fate == fate_of(declined.has(order), calls_for_work(bursts, batch.hops(order)))
      and amount.grains() == batch.grains(order)
      and amount.grains() > 0
  }

  claim every order: OrderId {
    result.sum(body => body.grains(order)) == batch.grains(order)
  }

  reach = reach_of(bursts)
  var bodies = List<Body>()
  for order, share in batch.by_order {
    fate = fate_of(declined.has(order), share.hops < reach)
    bodies.push(:credit_return(order, share.amount, fate))
  }

  bodies
}

// Gives a piece of work in the outbox another recipient. It keeps its number and its job.
pub fn Node.readdress(edit self, number: Size, to: NodeId) {
  require @outbox.has(number)
  claim has_readdressed(old self, self, number, to)

  :work(_, job) = @outbox[number].body else panic("only work moves")
  @outbox[number].body = :work(to, job)
}

// This work has the same shares and the same place in its chain, but another recipient. The node is
// otherwise as it was.
pub spec fn has_readdressed(before: Node, after: Node, number: Size, to: NodeId) -> Bool {
  before.outbox.get(number) is some(was)
    and after.outbox.get(number) is some(now)
    and now.id == was.id
    and was.body is :work(_, job)
    and identical(now.body, :work(to, job))
    and identical(after, Node { ..before, outbox: after.outbox })
    and every other: Size {
      other == number or identical(after.outbox.get(other), before.outbox.get(other))
    }
}

// The recipient has saved this message, so it needn't be sent again.
pub fn Node.acknowledge(edit self, number: Size) {
  claim not @outbox.has(number)
  claim every other: Size {
    other == number or identical(@outbox.get(other), (old @outbox).get(other))
  }

  claim identical(self, Node { ..old self, outbox: @outbox })

  _ = @outbox.swap_remove(number)
}

pub fn Node.is_complete(self, order: OrderId) -> Bool {
  claim result == (@returned.grains(order) == unit())

  @returned.share_of(order).is_whole()
}

// The part of the order's unit that hasn't come back.
pub fn Node.outstanding(self, order: OrderId) -> Credit {
  proved require @returned.grains(order) <= unit()
  claim result.grains() == unit() - @returned.grains(order)

  Credit.whole().minus(@returned.share_of(order)) else panic("more than one unit came back")
}
