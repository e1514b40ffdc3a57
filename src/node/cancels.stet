// How a node cancels an order, passes word of that on and drops its waiting shares.
part of node

// Cancels an order that started here, and returns a notice for each other node. Returns none if the
// order is cancelled already, or all its credit is back.
pub fn Node.cancel(edit self, order: OrderId, node_count: Size) -> List<Message>? {
  require order.origin == @id, @id < node_count
  claim (result is none) == ((old @cancelled).has(order) or @returned.grains(order) == unit())
  claim result is not none or identical(self, old self)
  claim if result is some(notices) {
    has_posted(old self, self, notices) and notifies_others(notices, order, node_count)
  }

  claim every other: OrderId {
    @cancelled.has(other) == ((old @cancelled).has(other) or other == order and result is not none)
  }

  claim identical(self, Node {
    ..old self,
    outbox: @outbox,
    sent_count: @sent_count,
    cancelled: @cancelled,
    to_drop: @to_drop,
  })

  if @cancelled.has(order) or @has_ended(order) { return none }
  @hear([order])

  var notices = List<Body>()
  for to in 0..node_count {
    invariant notices.size == if to > @id { to - 1 } else { to }
    invariant every at, body in notices { is_notice(body, at, order) }

    if to != @id { notices.push(:notice(to, order)) }
  }

  @post(notices)
}

// There's one notice for each node but the origin, in the sequence of the nodes.
pub spec fn notifies_others(notices: [Message], order: OrderId, node_count: Int) -> Bool {
  notices.size == node_count - 1 and every at, sent in notices { is_notice(sent.body, at, order) }
}

spec fn is_notice(body: Body, at: Int, order: OrderId) -> Bool {
  body is :notice(to, named)
    and named == order
    and to == if at < order.origin { at } else { at + 1 }
}

fn Node.hear(edit self, orders: [OrderId]) {
  @cancelled.extend(orders)
  @to_drop.extend(orders)
}

// The word that goes with a copy of this message: those of its work's orders that this node has
// heard are cancelled.
pub fn Node.word_for(self, message: Message) -> List<OrderId> {
  claim every order: OrderId {
    result.has(order) == (message.body.work_grains(order) > 0 and @cancelled.has(order))
  }

  :work(_, job, _) = message.body else return []
  if @cancelled.is_empty() { return [] }
  job.shares.by_order.keys().filter(order => @cancelled.has(order))
}

// Takes the cancelled orders out of the waiting jobs, and returns each one's share in one message.
// This belongs to the same saved step as the cancel, message or interruption that called for it.
pub fn Node.drop_cancelled(edit self) -> List<Message> {
  claim @to_drop.is_empty() and has_posted(old self, self, result)
  claim only_loses(old @jobs, @jobs, @cancelled) and @jobs.size <= old @jobs.size
  claim every order in @cancelled { @jobs.waiting_grains(order) == 0 }
  claim every sent in result { is_dropped(sent.body, old @jobs, @cancelled) }
  claim every order: OrderId {
    @held_grains(order) + result.sum(sent => sent.body.grains(order))
      == (old self).held_grains(order)
  }

  claim identical(self, Node {
    ..old self,
    jobs: @jobs,
    outbox: @outbox,
    sent_count: @sent_count,
    to_drop: @to_drop,
  })

  bodies = drops_of(edit @jobs, replace(edit @to_drop, Set()))
  @post(bodies)
}

fn drops_of(edit jobs: Queue, orders: Set<OrderId>) -> List<Body> {
  claim only_loses(old jobs, jobs, orders) and jobs.size <= old jobs.size
  claim every body in result { is_dropped(body, old jobs, orders) }
  claim every order: OrderId {
    has_dropped(old jobs, jobs, result, order, orders.has(order))
  }

  var bodies = List<Body>()
  for order in orders {
    invariant only_loses(old jobs, jobs, orders) and jobs.size <= old jobs.size
    invariant every body in bodies { is_dropped(body, old jobs, orders) }
    invariant every other: OrderId {
      has_dropped(old jobs, jobs, bodies, other, orders.has(other) and not _rest.has(other))
    }

    share = jobs.remove(order)
    if not share.is_zero() { bodies.push(:credit_return(order, share, :dropped)) }
  }

  bodies
}

spec fn has_dropped(
  before: Queue,
  after: Queue,
  bodies: [Body],
  order: OrderId,
  is_done: Bool,
) -> Bool {
  after.waiting_grains(order) + bodies.sum(body => body.grains(order))
      == before.waiting_grains(order)
    and if is_done {
      after.waiting_grains(order) == 0
        and (after.batch_grains(order) == 0 or after.has_spared(order))
    } else {
      after.waiting_grains(order) == before.waiting_grains(order)
        and after.has_spared(order) == before.has_spared(order)
    }
}

// This returns all that the waiting jobs held of one of these orders.
pub spec fn is_dropped(body: Body, jobs: Queue, orders: Set<OrderId>) -> Bool {
  body is :credit_return(order, amount, :dropped)
    and orders.has(order)
    and amount.grains() == jobs.waiting_grains(order)
    and amount.grains() > 0
}

// The batch is as it was, and each order but these has the same share in the same place in the
// queue.
pub spec fn only_loses(before: Queue, after: Queue, orders: Set<OrderId>) -> Bool {
  after.slots.size == before.slots.size
    and after.batch_size == before.batch_size
    and after.batch_end == before.batch_end
    and identical(after.batch(), before.batch())
    and every at in after.batch_end..after.slots.size {
      every order: OrderId {
        orders.has(order)
          or grains_in(after.slots[at], order) == grains_in(before.slots[at], order)
            and hops_in(after.slots[at], order) == hops_in(before.slots[at], order)
      }
    }
}
