// The credit of several orders, kept apart. A batch carries one share for each order in it.
import ./credit { Credit, unit }

must only panic explicitly

// A node's position among the nodes of its network.
pub type NodeId = Size

// Each origin numbers its own orders, so an id also says where to return the order's credit.
pub data OrderId { origin: NodeId, number: Size }

pub type Shares { pub readonly by_order: Map<OrderId, Credit> }
  // Work can't go on for an order without holding some of its credit.
  claim every _, share in @by_order { share.grains() > 0 }

pub spec fn Shares.grains(self, order: OrderId) -> Int {
  claim result >= 0
  claim (result > 0) == @by_order.has(order)

  if @by_order.get(order) is some(share) { share.grains() } else { 0 }
}

pub fn Shares.new() -> Shares {
  claim every order: OrderId { result.grains(order) == 0 }

  Shares { by_order: Map() }
}

// The one unit that an order starts with.
pub fn Shares.whole(order: OrderId) -> Shares {
  claim every other: OrderId {
    result.grains(other) == if other == order { unit() } else { 0 }
  }

  var shares = Shares.new()
  shares.add(order, Credit.whole())
  shares
}

pub fn Shares.share_of(self, order: OrderId) -> Credit {
  claim result.grains() == @grains(order)

  @by_order.get(order) else Credit.zero()
}

pub fn Shares.add(edit self, order: OrderId, amount: Credit) {
  claim every other: OrderId {
    @grains(other) == (old self).grains(other) + if other == order { amount.grains() } else { 0 }
  }

  if not amount.is_zero() { @by_order[order] = @share_of(order).plus(amount) }
}

// Combines two batches. Only shares of the same order are added together.
pub fn Shares.add_all(edit self, more: Shares) {
  claim every order: OrderId {
    @grains(order) == (old self).grains(order) + more.grains(order)
  }

  for order, share in more.by_order {
    invariant every other: OrderId {
      @grains(other)
        == (old self).grains(other) + if _rest.has(other) { 0 } else { more.grains(other) }
    }

    @add(order, share)
  }
}

// Takes out one order's share. The last share that's listed moves into its place.
pub fn Shares.remove(edit self, order: OrderId) -> ignorable Credit {
  claim result.grains() == (old self).grains(order)
  claim every other: OrderId {
    @grains(other) == if other == order { 0 } else { (old self).grains(other) }
  }

  @by_order.swap_remove(order) else Credit.zero()
}

// The same shares, with these orders listed first and in this sequence.
pub fn Shares.listed_as(take self, orders: [OrderId]) -> Shares {
  claim every order: OrderId { result.grains(order) == (old self).grains(order) }

  var listed = Shares.new()
  for order in orders { listed.add(order, @remove(order)) }
  listed.add_all(self)
  listed
}

// Takes out the shares of these orders. Both parts list their orders as the whole did.
pub fn Shares.split_off(edit self, orders: Set<OrderId>) -> Shares {
  claim every order: OrderId {
    result.grains(order) == (if orders.has(order) { (old self).grains(order) } else { 0 })
      and @grains(order) + result.grains(order) == (old self).grains(order)
  }

  if orders.is_empty() { return Shares.new() }
  taken = @by_order.filter((order, _) => orders.has(order))
  @by_order.retain((order, _) => not orders.has(order))
  Shares { by_order: taken }
}

// Divides each order's share among `count` messages.
pub fn Shares.split(self, count: Size) -> List<Shares> {
  require count >= 1
  claim result.size == count
  claim every order: OrderId { result.sum(part => part.grains(order)) == @grains(order) }

  // Every message carries credit for every order that it's sent for, and for no other.
  claim every part in result {
    every order: OrderId { (part.grains(order) > 0) == (@grains(order) > 0) }
  }

  var parts = List.filled(count, Shares.new())
  for order, share in @by_order {
    invariant parts.size == count
    invariant every other: OrderId {
      parts.sum(part => part.grains(other)) == if _rest.has(other) { 0 } else { @grains(other) }
    }

    invariant every part in parts {
      every other: OrderId {
        (part.grains(other) > 0) == (@grains(other) > 0 and not _rest.has(other))
      }
    }

    deal(edit parts, order, share.split(count))
  }

  parts
}

// Gives each part its piece of one order's share.
fn deal(edit parts: List<Shares>, order: OrderId, pieces: [Credit]) {
  require pieces.size == parts.size
  claim parts.size == pieces.size
  claim every at in 0..parts.size {
    every other: OrderId {
      parts[at].grains(other)
        == (old parts)[at].grains(other) + if other == order { pieces[at].grains() } else { 0 }
    }
  }

  claim every other: OrderId {
    parts.sum(part => part.grains(other))
      == (old parts).sum(part => part.grains(other))
        + if other == order { pieces.sum(piece => piece.grains()) } else { 0 }
  }

  for at, piece in pieces { parts[at].add(order, piece) }
}
