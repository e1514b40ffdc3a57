// The rules that every node follows. A Node is what a node has saved, and each method is one step,
// which is saved whole before anything is sent. So a crash may lose packets, but not half a step.
import ./burst {
  Burst, Target, calls_for_work, draw_bursts, no_max_hops, reach_of, spelled_out, targets_of,
}
import ./credit { Credit, unit }
import ./message { Body, Fate, Job, Message, MessageId }
import ./queue { Chains, Queue, grains_in, hops_in, longest_chain, total_grains }
import ./shares { NodeId, OrderId, Shares }

part node/batches
part node/cancels
part node/outbox
part proofs/node

must only panic explicitly

// Which node declined or dropped some of an order's credit, and which of the two it did.
pub data Shortfall { node: NodeId, fate: Fate }

// Each order's total for each such node and fate.
pub type Shortfalls = Map<OrderId, Map<Shortfall, Credit>>

pub type Node {
  pub readonly id: NodeId,
  pub readonly jobs: Queue,
  pub readonly accepted: Set<MessageId>,    // every message that has been counted here
  pub readonly outbox: Map<Size, Message>,  // sent and not yet acknowledged, by number
  pub readonly sent_count: Size,
  pub readonly order_count: Size,        // how many orders started here
  pub readonly returned: Shares,         // the credit that has come back for those orders
  pub readonly shortfalls: Shortfalls,   // the part of it that was declined or dropped
  pub readonly cancelled: Set<OrderId>,  // the orders that it has heard are cancelled
  pub readonly to_drop: Set<OrderId>,    // those of them that a waiting job may still be for
}
  claim every number, sent in @outbox {
    number < @sent_count and sent.id == MessageId { sender: @id, number }
  }

  claim every _, sent in @outbox {
    if sent.body is :credit_return(_, amount, _) { amount.grains() > 0 }
  }

  // Whatever it holds of a cancelled order is about to be dropped, or was under way when it heard.
  claim every order: OrderId {
    if @cancelled.has(order) and not @to_drop.has(order) {
      @jobs.waiting_grains(order) == 0
        and (@jobs.batch_grains(order) == 0 or @jobs.has_spared(order))
    }
  }

  // No other order is ever dropped.
  claim every order: OrderId {
    if @to_drop.has(order) or @jobs.has_spared(order) { @cancelled.has(order) }
  }

// The credit that this node's unfinished jobs hold.
pub spec fn Node.held_grains(self, order: OrderId) -> Int {
  claim result >= 0

  total_grains(@jobs.slots.items(), order)
}

pub fn Node.new(id: NodeId) -> Node {
  claim result.id == id and result.order_count == 0
  claim result.accepted.is_empty() and result.outbox.is_empty()
  claim result.jobs.size == 0 and result.shortfalls.is_empty() and result.cancelled.is_empty()
  claim every order: OrderId {
    result.held_grains(order) == 0 and result.returned.grains(order) == 0
  }

  Node {
    id,
    jobs: Queue(),
    accepted: Set(),
    outbox: Map(),
    sent_count: 0,
    order_count: 0,
    returned: Shares.new(),
    shortfalls: Map(),
    cancelled: Set(),
    to_drop: Set(),
  }
}

// Starts a new order, as a job here that holds its whole unit. Nothing else creates credit.
pub fn Node.place_order(edit self) -> OrderId {
  claim result == OrderId { origin: @id, number: old @order_count }
  claim @order_count == old @order_count + 1
  claim every order: OrderId {
    @held_grains(order) == (old self).held_grains(order) + if order == result { unit() } else { 0 }
  }

  // The unit is in a job of its own, at the back of the queue.
  claim @jobs.size == old @jobs.size + 1
  claim identical(@jobs.slots.items()[..old @jobs.slots.size], (old @jobs).slots.items())
  claim @jobs.slots.size == old @jobs.slots.size + 1
  claim identical(self, Node {
    ..old self,
    jobs: @jobs,
    order_count: @order_count,
    to_drop: @to_drop,
  })

  order = OrderId { origin: @id, number: @order_count }
  @order_count += 1
  @enqueue(Job(Shares.whole(order)))
  order
}

fn Node.enqueue(edit self, take job: Job) {
  claim identical(@jobs.slots.items(), (old @jobs).slots.items() + [some(job)])
  claim @jobs.size == old @jobs.size + 1
  claim identical(self, Node { ..old self, jobs: @jobs, to_drop: @to_drop })

  for order, _ in job.shares.by_order {
    invariant every other: OrderId {
      @to_drop.has(other)
        == ((old @to_drop).has(other)
          or @cancelled.has(other) and job.shares.grains(other) > 0 and not _rest.has(other))
    }

    if @cancelled.has(order) { @to_drop.add(order) }
  }

  @jobs.push(job)
}

// Takes in a message, and the word of cancelled orders that came with it. Returns false if it's a
// repeat. Either way, it should be acknowledged.
pub fn Node.receive(edit self, message: Message, word: [OrderId] = []) -> Bool {
  require message.recipient() == @id
  claim result == not (old @accepted).has(message.id)
  claim every id: MessageId {
    @accepted.has(id) == (id == message.id or (old @accepted).has(id))
  }

  // A repeat changes nothing.
  claim result or identical(self, old self)

  claim if result {
    every order: OrderId {
      @held_grains(order) == (old self).held_grains(order) + message.body.work_grains(order)
        and @returned.grains(order)
          == (old @returned).grains(order) + message.body.return_grains(order)
    }
  }

  // New work joins the queue as it was sent, so it's still for the same orders.
  claim if result and message.body is :work(_, job, _) {
    identical(@jobs.slots.items(), (old @jobs).slots.items() + [some(job)])
  } else {
    identical(@jobs.slots.items(), (old @jobs).slots.items())
  }

  claim @jobs.size == old @jobs.size + if result and message.body is :work(_, _, _) { 1 } else { 0 }
  claim if result { has_noted(old self, self, message, word) }

  claim identical(self, Node {
    ..old self,
    jobs: @jobs,
    accepted: @accepted,
    returned: @returned,
    shortfalls: @shortfalls,
    cancelled: @cancelled,
    to_drop: @to_drop,
  })

  if @accepted.has(message.id) { return false }
  @accepted.add(message.id)
  @hear(word)
  match message.body {
    :work(_, job, _) => @enqueue(job)
    :notice(_, order) => @hear([order])
    :credit_return(order, amount, fate) => {
      @returned.add(order, amount)
      if fate != :done {
        add_shortfall(edit @shortfalls, order, Shortfall { node: message.id.sender, fate }, amount)
      }
    }
  }

  true
}

// The node has heard the word and any notice, and added a share that was declined or dropped to its
// sender's total. Nothing else has changed what it has heard, or any total.
pub spec fn has_noted(before: Node, after: Node, message: Message, word: [OrderId]) -> Bool {
  (every order: OrderId {
    after.cancelled.has(order)
      == (before.cancelled.has(order)
        or word.has(order)
        or message.body is :notice(_, named) and named == order)
  })
    and if message.body is :credit_return(order, amount, fate) and fate != :done {
      adds_shortfall(
        before.shortfalls,
        after.shortfalls,
        order,
        Shortfall { node: message.id.sender, fate },
        amount,
      )
    } else {
      identical(after.shortfalls, before.shortfalls)
    }
}

spec fn shortfall_grains(shortfalls: Shortfalls, order: OrderId, shortfall: Shortfall) -> Int {
  if shortfalls.get(order) is some(totals) and totals.get(shortfall) is some(total) {
    total.grains()
  } else {
    0
  }
}

spec fn adds_shortfall(
  before: Shortfalls,
  after: Shortfalls,
  order: OrderId,
  shortfall: Shortfall,
  amount: Credit,
) -> Bool {
  every each: OrderId {
    after.has(each) == (before.has(each) or each == order) and every other: Shortfall {
      shortfall_grains(after, each, other)
        == shortfall_grains(before, each, other)
          + if each == order and other == shortfall { amount.grains() } else { 0 }
    }
  }
}

fn add_shortfall(
  edit shortfalls: Shortfalls,
  order: OrderId,
  shortfall: Shortfall,
  amount: Credit,
) {
  claim adds_shortfall(old shortfalls, shortfalls, order, shortfall, amount)

  edit total = shortfalls.get_or_insert(order, Map()).get_or_insert(shortfall, Credit.zero())
  total = total.plus(amount)
}

// True once the whole unit is back, whether the order is complete or cancelled.
pub fn Node.has_ended(self, order: OrderId) -> Bool {
  claim result == (@returned.grains(order) == unit())

  @returned.share_of(order).is_whole()
}

// The part of the order's unit that hasn't come back.
pub fn Node.outstanding(self, order: OrderId) -> Credit {
  proved require @returned.grains(order) <= unit()
  claim result.grains() == unit() - @returned.grains(order)

  Credit.whole().minus(@returned.share_of(order)) else panic("more than one unit came back")
}
