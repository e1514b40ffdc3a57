// What nodes send each other.
import ./credit { Credit }
import ./shares { NodeId, OrderId, Shares }

must only panic explicitly

// Each node numbers the messages that it sends. A repeat has the same id as the original.
pub data MessageId { sender: NodeId, number: Size }

// Work to do for one or more orders.
pub type Job { pub readonly shares: Shares }
  // No origin would wait for a job that held no credit.
  claim not @shares.by_order.is_empty()

pub fn Job.new(take shares: Shares) -> Job {
  proved require any order: OrderId { shares.grains(order) > 0 }
  claim identical(result.shares, shares)

  Job { shares }
}

// What's left of this job without one order's share, if anything is.
pub fn Job.without(take self, order: OrderId) -> Job? {
  claim if result is some(rest) {
    every other: OrderId {
      other == order or rest.shares.hops(other) == (old @shares).hops(other)
    }
  }

  claim every other: OrderId {
    (if result is some(rest) { rest.shares.grains(other) } else { 0 })
      == if other == order { 0 } else { (old @shares).grains(other) }
  }

  var shares = take @shares
  shares.remove(order)
  if shares.by_order.is_empty() { none } else { Job { shares } }
}

// One of the orders that this job is for.
pub spec fn Job.first_order(self) -> OrderId {
  claim @shares.grains(result) > 0

  @shares.by_order.entry_list()[0].key
}

// Why a share goes back. It's `done` if nothing was left undone.
pub type Fate = done | declined | dropped

pub type Body =
  | work(to: NodeId, job: Job, standby: NodeId?)  // The standby is that of its route.
  | credit_return(order: OrderId, amount: Credit, Fate)
  | notice(to: NodeId, cancelled: OrderId)  // It holds no credit.

pub data Message { id: MessageId, body: Body }

// A return has no address of its own, so it can only go to its order's origin.
pub fn Message.recipient(self) -> NodeId {
  match @body {
    :work(to, _, _) | :notice(to, _) => to
    :credit_return(order, _, _) => order.origin
  }
}

// Only work has one. It keeps it even once it has moved there.
pub fn Message.standby(self) -> NodeId? {
  if @body is :work(_, _, standby) { standby } else { none }
}

// The credit that this message passes on for more work.
pub spec fn Body.work_grains(self, order: OrderId) -> Int {
  claim result >= 0

  if self is :work(_, job, _) { job.shares.grains(order) } else { 0 }
}

// The credit that this message takes back to the origin.
pub spec fn Body.return_grains(self, order: OrderId) -> Int {
  claim result >= 0

  if self is :credit_return(returned, amount, _) and returned == order {
    amount.grains()
  } else {
    0
  }
}

pub spec fn Body.grains(self, order: OrderId) -> Int {
  claim result >= 0

  @work_grains(order) + @return_grains(order)
}
