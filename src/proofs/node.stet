part of node

// A batch has as many shares as it has orders.
proof fn one_share_each(batch: Shares, orders: Map<OrderId, Fate>) {
  require every order: OrderId { orders.has(order) == (batch.grains(order) > 0) }
  claim batch.by_order.size == orders.size

  pigeonhole(batch.by_order.keys(), order => order, orders.keys())
  pigeonhole(orders.keys(), order => order, batch.by_order.keys())
}
