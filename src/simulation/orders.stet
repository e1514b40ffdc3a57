// When orders are placed, and what their origins know of them.
part of simulation

// Every order goes through its origin's line, even if that's empty, so none can pass another.
fn Simulation.line_up(edit self, index: Size) {
  origin = @scenario.node_of(@scenario.plan.orders[index].origin)
  @processes[origin].due_orders.push_back(index)
  @place_next(origin)
}

fn Simulation.place_next(edit self, origin: NodeId) {
  if @is_down(origin) { return @waitlists.postpone_order(origin) }
  index = @processes[origin].due_orders.pop_front() else panic("each order has one turn")
  @place(index, origin)
}

fn Simulation.place(edit self, index: Size, origin: NodeId) {
  require index < @order_ids.size, @order_ids[index] is none

  order = @network.place_order(origin)
  @order_ids[index] = order
  @order_names[order] = @scenario.plan.orders[index].name
  for node in @scenario.decliners[index] { @processes[node].declined.add(order) }
  @events.push(:placed(order))
  if @scenario.plan.orders[index].cancel_at is some(tick) and tick <= @agenda.now {
    return @cancel(order)
  }

  @advance(origin)
}

fn Simulation.note_ending(edit self, accepted: Message) {
  if accepted.body is :credit_return(order, _, _) and @network.has_ended(order) {
    @ended_at[order] = @agenda.now
    @events.push(:ended(order))
  }
}

pub type Status =
  | not_placed
  | outstanding(Credit)
  | cancelling(outstanding: Credit)
  | complete(at: Tick)
  | cancelled(at: Tick)

// What the origin knows about one of the scenario's orders.
pub fn Simulation.status(self, index: Size) -> Status {
  require index < @order_ids.size
  claim match @order_ids[index] {
    none => result is :not_placed
    some(order) => if @network.has_work_left(order) {
      result is :outstanding(rest) | :cancelling(rest)
        and rest.grains() == @network.unfinished_grains(order)
        and (result is :cancelling(_)) == @network.nodes[order.origin].cancelled.has(order)
    } else if @network.nodes[order.origin].shortfalls.has(order) {
      result is :cancelled(_)
    } else {
      result is :complete(_)
    }
  }

  order = @order_ids[index] else return :not_placed
  rest = @network.outstanding(order)
  origin = @network.nodes[order.origin]
  if not @network.has_ended(order) {
    return if origin.cancelled.has(order) { :cancelling(rest) } else { :outstanding(rest) }
  }

  at = @ended_at[order]
  if origin.shortfalls.has(order) { :cancelled(at) } else { :complete(at) }
}
