// The credit of several orders, kept apart. A batch carries one share for each order in it.
import ./credit { Credit, unit }

must only panic explicitly

// A node's position among the nodes of its network.
pub type NodeId = Size

// Each origin numbers its own orders, so an id also says where to return the order's credit.
pub data OrderId { origin: NodeId, number: Size }

// `hops` counts the messages in the longest chain that any of this credit came by.
pub data Share { amount: Credit, hops: Size }

pub type Shares { pub readonly by_order: Map<OrderId, Share> }
  // Work can't go on for an order without holding some of its credit.
  claim every _, share in @by_order { share.amount.grains() > 0 }

pub spec fn Shares.grains(self, order: OrderId) -> Int {
  claim result >= 0
  claim (result > 0) == @by_order.has(order)

  if @by_order.get(order) is some(share) { share.amount.grains() } else { 0 }
}

pub spec fn Shares.hops(self, order: OrderId) -> Int {
  claim result >= 0 and (result == 0 or @grains(order) > 0)

  if @by_order.get(order) is some(share) { share.hops } else { 0 }
}

pub fn Shares.new() -> Shares {
  claim every order: OrderId { result.grains(order) == 0 }

  Shares { by_order: Map() }
}

// The one unit that an order starts with.
pub fn Shares.whole(order: OrderId) -> Shares {
  claim every other: OrderId {
    result.grains(other) == if other == order { unit() } else { 0 }
  }

  claim result.hops(order) == 0

  var shares = Shares.new()
  shares.add(order, Credit.whole())
  shares
}

pub fn Shares.share_of(self, order: OrderId) -> Credit {
  claim result.grains() == @grains(order)

  @by_order.get(order)?.amount else Credit.zero()
}

pub fn Shares.add(edit self, order: OrderId, amount: Credit, hops: Size = 0) {
  claim every other: OrderId {
    @grains(other) == (old self).grains(other) + if other == order { amount.grains() } else { 0 }
  }

  claim every other: OrderId {
    @hops(other)
      == max((old self).hops(other), if other == order and amount.grains() > 0 { hops } else { 0 })
  }

  if amount.is_zero() { return }
  @by_order[order] = match @by_order.get(order) {
    some(held) => Share { amount: held.amount.plus(amount), hops: max(held.hops, hops) }
    none => Share { amount, hops }
  }
}

// Combines two batches. Only shares of the same order are added together.
pub fn Shares.add_all(edit self, more: Shares) {
  claim every order: OrderId {
    @grains(order) == (old self).grains(order) + more.grains(order)
      and @hops(order) == max((old self).hops(order), more.hops(order))
  }

  for order, share in more.by_order { @add(order, share.amount, share.hops) }
}

// Takes out one order's share. The last share that's listed moves into its place.
pub fn Shares.remove(edit self, order: OrderId) -> ignorable Share {
  claim result.amount.grains() == (old self).grains(order) and result.hops == (old self).hops(order)
  claim every other: OrderId {
    @grains(other) == (if other == order { 0 } else { (old self).grains(other) })
      and @hops(other) == if other == order { 0 } else { (old self).hops(other) }
  }

  @by_order.swap_remove(order) else Share { amount: Credit.zero(), hops: 0 }
}

// The same shares, with these orders listed first and in this sequence.
pub fn Shares.listed_as(take self, orders: [OrderId]) -> Shares {
  claim every order: OrderId {
    result.grains(order) == (old self).grains(order)
      and result.hops(order) == (old self).hops(order)
  }

  var listed = Shares.new()
  for order in orders {
    invariant every other: OrderId {
      listed.grains(other) + @grains(other) == (old self).grains(other)
        and max(listed.hops(other), @hops(other)) == (old self).hops(other)
    }

    share = @remove(order)
    listed.add(order, share.amount, share.hops)
  }

  listed.add_all(self)
  listed
}

// Takes out the shares of the orders that are this map's keys. Both parts list their orders as the
// whole did.
pub fn Shares.split_off<V>(edit self, orders: Map<OrderId, V>) -> Shares {
  claim every order: OrderId {
    result.grains(order) == (if orders.has(order) { (old self).grains(order) } else { 0 })
      and @grains(order) + result.grains(order) == (old self).grains(order)
  }

  claim every order: OrderId {
    (old self).hops(order) == if orders.has(order) { result.hops(order) } else { @hops(order) }
  }

  if orders.is_empty() { return Shares.new() }
  taken = @by_order.filter((order, _) => orders.has(order))
  @by_order.retain((order, _) => not orders.has(order))
  Shares { by_order: taken }
}

// Makes a part for each of these limits. Each order's share is divided among the parts whose limit
// its own chain is below, and is then one hop further.
pub fn Shares.split(self, max_hops: [Int]) -> List<Shares> {
  proved require every order: OrderId {
    @grains(order) == 0 or any limit in max_hops { @hops(order) < limit }
  }

  claim result.size == max_hops.size
  claim every order: OrderId { result.sum(part => part.grains(order)) == @grains(order) }
  claim every at, part in result {
    every order: OrderId { @passes_to(part, order, max_hops[at]) }
  }

  var parts = List.filled(max_hops.size, Shares.new())

  // Many orders may skip many parts, so those with the same hops share one search.
  var open_by_hops = Map<Size, List<Size>>()
  for order, share in @by_order {
    invariant parts.size == max_hops.size
    invariant every hops, open in open_by_hops { lists_open(open, max_hops, hops) }
    invariant every other: OrderId {
      parts.sum(part => part.grains(other)) == if _rest.has(other) { 0 } else { @grains(other) }
    }

    invariant every at, part in parts {
      every other: OrderId {
        if _rest.has(other) {
          part.grains(other) == 0
        } else {
          @passes_to(part, other, max_hops[at])
        }
      }
    }

    open = open_by_hops.get_or_insert_by(share.hops, () => open_parts(max_hops, share.hops))
    hops = Size.of(share.hops + 1) else panic("no run has a chain of 2^56 messages")
    deal(edit parts, open, order, share.amount, hops)
  }

  parts
}

// The part holds some of the order's credit, one hop further, just if its chain is below the limit.
pub spec fn Shares.passes_to(self, part: Shares, order: OrderId, max_hops: Int) -> Bool {
  if @grains(order) > 0 and @hops(order) < max_hops {
    part.grains(order) > 0 and part.hops(order) == @hops(order) + 1
  } else {
    part.grains(order) == 0
  }
}

spec fn lists_open(open: [Size], max_hops: [Int], hops: Int) -> Bool {
  (every at in open { at < max_hops.size })
    and every at in 0..max_hops.size { open.has(at) == (hops < max_hops[at]) }
}

// The positions of the limits that a chain is below.
fn open_parts(max_hops: [Int], hops: Size) -> List<Size> {
  claim lists_open(result, max_hops, hops)

  var open = List<Size>()
  for at, limit in max_hops {
    if hops < limit { open.push(at) }
  }

  open
}

// Gives each of the open parts its piece of one order's share.
fn deal(edit parts: List<Shares>, open: [Size], order: OrderId, amount: Credit, hops: Size) {
  proved require open.size >= 1, amount.grains() > 0, every at in open { at < parts.size }
  claim parts.size == old parts.size
  claim every at in 0..parts.size {
    is_dealt((old parts)[at], parts[at], open.has(at), order, hops)
  }

  claim every other: OrderId {
    parts.sum(part => part.grains(other))
      == (old parts).sum(part => part.grains(other))
        + if other == order { amount.grains() } else { 0 }
  }

  pieces = amount.split(open.size)
  for i, piece in pieces {
    invariant every other: OrderId {
      parts.sum(part => part.grains(other))
        == (old parts).sum(part => part.grains(other))
          + if other == order { pieces[..i].sum(each => each.grains()) } else { 0 }
    }

    parts[open[i]].add(order, piece, hops)
  }
}

spec fn is_dealt(before: Shares, after: Shares, is_open: Bool, order: OrderId, hops: Int) -> Bool {
  every other: OrderId {
    if is_open and other == order {
      after.grains(other) > 0 and after.hops(other) == max(before.hops(other), hops)
    } else {
      after.grains(other) == before.grains(other) and after.hops(other) == before.hops(other)
    }
  }
}
