// The rules that every node follows. A Node is what a node has saved, and each method is one step,
// which is saved whole before anything is sent. So a crash may lose packets, but not half a step.
import ./credit { Credit, unit }
import ./message { Body, Fate, Job, Message, MessageId }
import ./queue { Queue, is_longest_chain, total_grains }
import ./shares { NodeId, OrderId, Shares }

part proofs/node

must only panic explicitly

// Where and why some of an order's work stopped short.
pub data Stop { node: NodeId, fate: Fate }

pub type Node {
  pub readonly id: NodeId,
  pub readonly jobs: Queue,
  pub readonly accepted: Set<MessageId>,    // every message that has been counted here
  pub readonly outbox: Map<Size, Message>,  // sent and not yet acknowledged, by number
  pub readonly sent_count: Size,
  pub readonly order_count: Size,  // how many orders started here
  pub readonly returned: Shares,  // the credit that has come back for those orders
  pub readonly stops: Map<OrderId, Map<Stop, Credit>>,  // the part of it whose work stopped short
  pub readonly cancelled: Set<OrderId>,  // the orders that it has heard are cancelled
  pub readonly to_drop: Set<OrderId>,  // those of them that a waiting job may still be for
}
  claim every number, sent in @outbox {
    number < @sent_count and sent.id == MessageId { sender: @id, number }
  }

  claim every _, sent in @outbox {
    if sent.body is :credit_return(_, amount, _) { amount.grains() > 0 }
  }

// The credit that this node's unfinished jobs hold.
pub spec fn Node.held_grains(self, order: OrderId) -> Int {
  claim result >= 0

  total_grains(@jobs.slots.items(), order)
}

pub fn Node.new(id: NodeId) -> Node {
  claim result.id == id and result.order_count == 0
  claim result.accepted.is_empty() and result.outbox.is_empty()
  claim every order: OrderId {
    result.held_grains(order) == 0 and result.returned.grains(order) == 0
  }

  Node {
    id,
    jobs: Queue(),
    accepted: Set(),
    outbox: Map(),
    sent_count: 0,
    order_count: 0,
    returned: Shares.new(),
    stops: Map(),
    cancelled: Set(),
    to_drop: Set(),
  }
}

// Starts a new order, as a job here that holds its whole unit. Nothing else creates credit.
pub fn Node.place_order(edit self) -> OrderId {
  claim result == OrderId { origin: @id, number: old @order_count }
  claim @order_count == old @order_count + 1
  claim every order: OrderId {
    @held_grains(order) == (old self).held_grains(order) + if order == result { unit() } else { 0 }
  }

  // The unit is in a job of its own, at the back of the queue.
  claim @jobs.size == old @jobs.size + 1
  claim identical(@jobs.slots.items()[..old @jobs.size], (old @jobs).slots.items())
  claim identical(self, Node { ..old self, jobs: @jobs, order_count: @order_count })

  order = OrderId { origin: @id, number: @order_count }
  @order_count += 1
  @jobs.push(Job(Shares.whole(order), 0))
  order
}

// Takes in a message, and returns false if it's a repeat. Either way, it should be acknowledged.
pub fn Node.receive(edit self, message: Message) -> Bool {
  require message.recipient() == @id
  claim result == not (old @accepted).has(message.id)
  claim every id: MessageId {
    @accepted.has(id) == (id == message.id or (old @accepted).has(id))
  }

  // A repeat changes nothing.
  claim result or identical(self, old self)

  claim if result {
    every order: OrderId {
      @held_grains(order) == (old self).held_grains(order) + message.body.work_grains(order)
        and @returned.grains(order)
          == (old @returned).grains(order) + message.body.return_grains(order)
    }
  }

  // New work joins the queue as it was sent, so it's still for the same orders.
  claim if result and message.body is :work(_, job) {
    identical(@jobs.slots.items(), (old @jobs).slots.items() + [some(job)])
  } else {
    identical(@jobs.slots.items(), (old @jobs).slots.items())
  }

  claim identical(self, Node {
    ..old self,
    jobs: @jobs,
    accepted: @accepted,
    returned: @returned,
    stops: @stops,
    cancelled: @cancelled,
    to_drop: @to_drop,
  })

  if @accepted.has(message.id) { return false }
  @accepted.add(message.id)
  match message.body {
    :work(_, job) => {
      for order, _ in job.shares.by_order {
        if @cancelled.has(order) { @to_drop.add(order) }
      }

      @jobs.push(job)
    }
    :notice(_, order) => @hear(order)
    :credit_return(order, amount, fate) => {
      @returned.add(order, amount)
      if fate != :done {
        add_stop(edit @stops, order, Stop { node: message.id.sender, fate }, amount)
      }
    }
  }

  true
}

fn add_stop(
  edit stops: Map<OrderId, Map<Stop, Credit>>,
  order: OrderId,
  stop: Stop,
  amount: Credit,
) {
  edit total = stops.get_or_insert(order, Map()).get_or_insert(stop, Credit.zero())
  total = total.plus(amount)
}

// Starts on the oldest `count` jobs, as one batch.
pub fn Node.start(edit self, count: Size) {
  require @jobs.batch_size == 0, 1 <= count <= @jobs.size, @to_drop.is_empty()
  claim identical(@jobs.slots, old @jobs.slots) and @jobs.batch_size == count
  claim identical(self, Node { ..old self, jobs: @jobs })

  @jobs.start(count)
}

// A crash cut the batch short, so its jobs have to be begun again.
pub fn Node.interrupt(edit self) {
  claim identical(@jobs.slots, old @jobs.slots) and @jobs.batch_size == 0
  claim identical(self, Node { ..old self, jobs: @jobs, to_drop: @to_drop })

  @to_drop.extend(@jobs.interrupt())
}

// Finishes the batch, and returns the messages that this sends. Each order's share is divided among
// the targets, or goes back to its origin if there are none or the order is declined or
// cancelled.
pub fn Node.finish(edit self, targets: [NodeId], declined: Set<OrderId> = Set()) -> List<Message> {
  require @jobs.batch_size >= 1
  claim identical(@jobs.slots.items(), (old @jobs).waiting()) and @jobs.batch_size == 0

  // The messages carry exactly what the node gave up, order by order.
  claim every order: OrderId {
    @held_grains(order) + result.sum(sent => sent.body.grains(order))
      == (old self).held_grains(order)
  }

  claim every at, sent in result { (old self).may_send(targets, declined, at, sent.body) }

  claim every sent in result {
    if sent.body is :credit_return(order, _, _) { (old self).held_grains(order) > 0 }
  }

  claim result.size == (old self).message_count(targets.size, declined)
  claim @sent_count == old @sent_count + result.size
  claim every at, sent in result {
    sent.id.sender == @id and sent.id.number == old @sent_count + at
  }

  claim every number: Size {
    if old @sent_count <= number < @sent_count {
      @outbox.has(number) and identical(@outbox[number], result[number - old @sent_count])
    } else {
      identical(@outbox.get(number), (old @outbox).get(number))
    }
  }

  claim identical(self, Node { ..old self, jobs: @jobs, outbox: @outbox, sent_count: @sent_count })

  hops = Size.of(@jobs.batch_hops() + 1) else panic("no run has a chain of 2^56 messages")
  stopped = @stopped_orders(declined)
  var batch = @jobs.take_batch()
  proof one_share_each(batch, (old @jobs).batch_orders())
  bodies = if targets.is_empty() {
    returns_of(batch, declined, otherwise: :done)
  } else if stopped.size == batch.by_order.size {
    returns_of(batch, declined, otherwise: :dropped)
  } else {
    going_back = returns_of(batch.split_off(stopped), declined, otherwise: :dropped)
    follow_ups(batch, hops, targets) + going_back
  }

  @post(bodies)
}

// Cancels an order that started here, and returns a notice for each other node. Returns none if the
// order is cancelled already, or all its credit is back.
pub fn Node.cancel(edit self, order: OrderId, node_count: Size) -> List<Message>? {
  require order.origin == @id, @id < node_count

  if @cancelled.has(order) or @is_complete(order) { return none }
  @hear(order)

  var notices = List<Body>()
  for to in 0..node_count {
    if to != @id { notices.push(:notice(to, order)) }
  }

  @post(notices)
}

fn Node.hear(edit self, order: OrderId) {
  @cancelled.add(order)
  @to_drop.add(order)
}

// Takes the cancelled orders out of the waiting jobs, and returns each one's share in one message.
// This belongs to the same saved step as the cancel, message or interruption that called for it.
pub fn Node.drop_cancelled(edit self) -> List<Message> {
  var bodies = List<Body>()
  for order in replace(edit @to_drop, Set()) {
    share = @jobs.remove(order)
    if not share.is_zero() { bodies.push(:credit_return(order, share, :dropped)) }
  }

  @post(bodies)
}

// Numbers these messages, and puts them in the outbox.
fn Node.post(edit self, bodies: [Body]) -> List<Message> {
  var messages = List<Message>()
  for at, body in bodies {
    invariant messages.size == at and @sent_count == old @sent_count + at

    // Each body so far has become a message, under the next number.
    invariant every i, sent in messages {
      sent.id.sender == @id
        and sent.id.number == old @sent_count + i
        and identical(sent.body, bodies[i])
    }

    invariant every order: OrderId {
      messages.sum(sent => sent.body.grains(order)) == bodies[..at].sum(each => each.grains(order))
    }

    // The outbox has gained those messages, and is otherwise as it was.
    invariant every number: Size {
      if old @sent_count <= number < @sent_count {
        @outbox.has(number) and identical(@outbox[number], messages[number - old @sent_count])
      } else {
        identical(@outbox.get(number), (old @outbox).get(number))
      }
    }

    message = Message { id: MessageId { sender: @id, number: @sent_count }, body }
    @outbox[@sent_count] = message
    @sent_count += 1
    messages.push(message)
  }

  messages
}

// The orders in the batch that go no further, whatever its routes.
fn Node.stopped_orders(self, declined: Set<OrderId>) -> Set<OrderId> {
  if declined.is_empty() and @cancelled.is_empty() { return Set() }
  @jobs.batch_orders().filter(order => declined.has(order) or @cancelled.has(order))
}

// True if the batch has an order that its routes would send work for.
pub fn Node.can_go_on(self, declined: Set<OrderId>) -> Bool {
  stopped = @stopped_orders(declined)
  stopped.is_empty() or stopped.size < @jobs.batch_orders().size
}

// How many messages finishing the batch would send: its work, and a return for each other order.
pub fn Node.message_count(self, target_count: i128, declined: Set<OrderId>) -> i128 {
  if target_count > 0 and @can_go_on(declined) {
    target_count + @stopped_orders(declined).size
  } else {
    @jobs.batch_orders().size
  }
}

// What a batch may send as its message number `at`. Work goes to its target, and holds some credit
// of every order in the batch that goes on and of no other, so none of them can end before it does.
// All that the batch holds of any other order goes back.
pub spec fn Node.may_send(
  self,
  targets: [NodeId],
  declined: Set<OrderId>,
  at: Int,
  body: Body,
) -> Bool {
  batch = @jobs.batch()
  match body {
    :work(to, job) => targets.get(at) == to
      and is_longest_chain(job.hops - 1, batch)
      and every order: OrderId {
        (job.shares.grains(order) > 0)
          == (total_grains(batch, order) > 0
            and not declined.has(order)
            and not @cancelled.has(order))
      }
    :credit_return(order, amount, fate) => amount.grains() == total_grains(batch, order)
      and amount.grains() > 0
      and match fate {
        :done => targets.size == 0 and not declined.has(order)
        :declined => declined.has(order)
        :dropped => targets.size > 0 and not declined.has(order) and @cancelled.has(order)
      }
    :notice(_, _) => false
  }
}

fn follow_ups(batch: Shares, hops: Size, targets: [NodeId]) -> List<Body> {
  require targets.size >= 1
  proved require any order: OrderId { batch.grains(order) > 0 }
  claim result.size == targets.size
  claim every at, body in result {
    body is :work(to, job)
      and to == targets[at]
      and job.hops == hops
      and every order: OrderId { (job.shares.grains(order) > 0) == (batch.grains(order) > 0) }
  }

  claim every order: OrderId {
    result.sum(body => body.grains(order)) == batch.grains(order)
  }

  parts = batch.split(targets.size)
  var bodies = List<Body>()
  for at, shares in parts {
    invariant every order: OrderId {
      bodies.sum(body => body.grains(order)) == parts[..at].sum(part => part.grains(order))
    }

    bodies.push(:work(targets[at], Job(shares, hops)))
  }

  bodies
}

fn returns_of(batch: Shares, declined: Set<OrderId>, otherwise: Fate) -> List<Body> {
  claim result.size == batch.by_order.size
  claim every body in result {
    body is :credit_return(order, amount, fate)
      and fate == (if declined.has(order) { :declined } else { otherwise })
      and amount.grains() == batch.grains(order)
      and amount.grains() > 0
  }

  claim every order: OrderId {
    result.sum(body => body.grains(order)) == batch.grains(order)
  }

  var bodies = List<Body>()
  for order, share in batch.by_order {
    bodies.push(
      :credit_return(order, share, if declined.has(order) { :declined } else { otherwise })
    )
  }

  bodies
}

// The recipient has saved this message, so it needn't be sent again.
pub fn Node.acknowledge(edit self, number: Size) {
  claim not @outbox.has(number)
  claim every other: Size {
    other == number or identical(@outbox.get(other), (old @outbox).get(other))
  }

  claim identical(self, Node { ..old self, outbox: @outbox })

  _ = @outbox.swap_remove(number)
}

pub fn Node.is_complete(self, order: OrderId) -> Bool {
  claim result == (@returned.grains(order) == unit())

  @returned.share_of(order).is_whole()
}

// The part of the order's unit that hasn't come back.
pub fn Node.outstanding(self, order: OrderId) -> Credit {
  proved require @returned.grains(order) <= unit()
  claim result.grains() == unit() - @returned.grains(order)

  Credit.whole().minus(@returned.share_of(order)) else panic("more than one unit came back")
}
