// When an order is cancelled. Its origin does that in the tick of its `cancel_at` if it can, or
// else as it places the order or restarts. It also does so on accepting a declined return. Asking
// twice is harmless, since the Network ignores an order that's already cancelled or has ended.
part of simulation

type CancelTime { at: Size, order_index: Size }

fn comes_first(a: CancelTime, b: CancelTime) -> Bool {
  (a.at, a.order_index) < (b.at, b.order_index)
}

// What a node that restarts has to cancel: the orders that it has placed, and whose `cancel_at` has
// come since its last restart. That includes this tick's.
fn Simulation.take_due_cancels(edit self, node: NodeId) -> List<OrderId> {
  edit times = @processes[node].cancel_times
  var orders = List<OrderId>()
  while times.peek() is some(next) and next.at <= @agenda.now {
    due = times.pop(comes_first) else panic("a time was just seen")
    if @order_ids[due.order_index] is some(order) { orders.push(order) }
  }

  orders
}

// Has an origin that's up cancel one order, as a step of its own.
fn Simulation.cancel(edit self, order: OrderId) {
  @send_saved(order.origin, @cancel_and_drop(order.origin, [order]))
  @advance(order.origin)
}

// Has a node cancel these orders of its own, and drop the waiting work of all that it has heard are
// cancelled. Returns the messages that this saves.
fn Simulation.cancel_and_drop(edit self, node: NodeId, orders: [OrderId]) -> List<Message> {
  if orders.is_empty() and @network.nodes[node].to_drop.is_empty() { return [] }

  var messages = List<Message>()
  for order in orders {
    notices = @network.cancel(order) else continue
    @sent_by_cancelling =
      proof_only(MessageCount { count: @sent_by_cancelling.count + notices.size })
    @events.push(:cancelled(order))
    @note_saved(notices)
    messages.append(notices)
  }

  dropped = @network.drop_cancelled(node)
  @sent_by_cancelling = proof_only(MessageCount { count: @sent_by_cancelling.count + dropped.size })
  @note_saved(dropped)
  messages + dropped
}
