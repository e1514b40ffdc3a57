// A node's unfinished jobs. The oldest of them may be under way as a batch, and the rest wait.
import ./credit { Credit }
import ./message { Job }
import ./shares { OrderId, Shares }

must only panic explicitly

// A job that's gone leaves a gap, so that no other job has to move.
pub type Slot = Job?

// The numbers of the slots that each order has been seen in. It may have left some of them since.
type Index = Map<OrderId, Set<Size>>

pub type Queue {
  pub readonly slots: Deque<Slot>,  // oldest first
  pub readonly size: Size,  // how many jobs there are, without the gaps
  pub readonly batch_size: Size,  // how many of those are under way
  pub readonly batch_end: Size,  // the slot where the waiting ones begin
  first_number: Size,  // Slots are numbered as they're added, and this is the oldest one's number.

  // The index is only brought up to date when an order is removed, so it costs other runs nothing.
  index: Index,
  indexed_end: Size,
  spared: Index,  // the entries that a removal passed over, since they're in the batch

  // Removing a share shuffles a job's other shares. This is how each such job first listed them.
  listings: Map<Size, List<OrderId>>,
}
  claim @batch_end <= @slots.size and @indexed_end <= @slots.size
  claim @size == job_count(@slots.items()) and @batch_size == job_count(@batch())
  claim @batch_size > 0 or @batch_end == 0
  claim every at in 0..@indexed_end {
    every order: OrderId {
      if grains_in(@slots[at], order) > 0 {
        has_entry(@index, order, @first_number + at)
          or at < @batch_end and has_entry(@spared, order, @first_number + at)
      }
    }
  }

pub spec fn Queue.batch(self) -> [Slot] { @slots.items()[..@batch_end] }

pub spec fn Queue.waiting(self) -> [Slot] { @slots.items()[@batch_end..] }

pub spec fn job_count(slots: [Slot]) -> Int { slots.count(slot => slot is not none) }

pub spec fn grains_in(slot: Slot, order: OrderId) -> Int {
  claim result >= 0

  if slot is some(job) { job.shares.grains(order) } else { 0 }
}

pub spec fn total_grains(slots: [Slot], order: OrderId) -> Int {
  claim result >= 0

  slots.sum(slot => grains_in(slot, order))
}

pub spec fn hops_in(slot: Slot) -> Int {
  if slot is some(job) { job.hops } else { 0 }
}

pub spec fn is_longest_chain(hops: Int, batch: [Slot]) -> Bool {
  (every slot in batch { hops_in(slot) <= hops }) and any slot in batch { hops_in(slot) == hops }
}

spec fn has_entry(index: Index, order: OrderId, number: Int) -> Bool {
  index.get(order) is some(numbers) and 0 <= number <= Size.largest() and numbers.has(number)
}

pub fn Queue.new() -> Queue {
  Queue {
    slots: Deque(),
    size: 0,
    batch_size: 0,
    batch_end: 0,
    first_number: 0,
    index: Map(),
    indexed_end: 0,
    spared: Map(),
    listings: Map(),
  }
}

pub fn Queue.is_empty(self) -> Bool { @size == 0 }

pub fn Queue.push(edit self, take job: Job) {
  @slots.push_back(job)
  @size += 1
}

// Makes the oldest `count` jobs the batch that's under way.
pub fn Queue.start(edit self, count: Size) {
  require @batch_size == 0, 1 <= count <= @size

  @batch_end = if @size == @slots.size { count } else { end_of_oldest(@slots, count) }
  @batch_size = count
}

fn end_of_oldest(slots: Deque<Slot>, count: Size) -> Size {
  var end: Size = 0, found: Size = 0
  while found < count {
    if slots[end] is not none { found += 1 }
    end += 1
  }

  end
}

// The batch's jobs go back to waiting, in the places that they had. Returns the orders that were
// removed while the batch kept its share of them.
pub fn Queue.interrupt(edit self) -> List<OrderId> {
  spared = replace(edit @spared, Map())
  for order, numbers in spared { @index.get_or_insert(order, Set()).add_all(numbers) }
  @batch_size = 0
  @batch_end = 0
  spared.keys()
}

fn add_entry(edit index: Index, order: OrderId, number: Size) {
  index.get_or_insert(order, Set()).add(number)
}

fn add_to_index(edit index: Index, slots: Deque<Slot>, first_number: Size, from: Size) {
  for at in from..slots.size {
    job = slots[at] else continue
    for order, _ in job.shares.by_order { add_entry(edit index, order, first_number + at) }
  }
}

// Takes an order's share out of the waiting jobs, and returns it. A job with no shares left is
// gone.
pub fn Queue.remove(edit self, order: OrderId) -> Credit {
  add_to_index(edit @index, @slots, @first_number, from: @indexed_end)
  @indexed_end = @slots.size

  var total = Credit.zero()
  numbers = @index.swap_remove(order) else return total
  for number in numbers {
    at = number - @first_number
    if 0 <= at < @batch_end { add_entry(edit @spared, order, number) }
    if at < @batch_end { continue }
    job = @slots[at].take() else continue
    total = total.plus(job.shares.share_of(order))
    _ = @listings.get_or_insert_by(number, () => job.shares.by_order.keys())
    @slots[at] = job.without(order)
    if @slots[at] is none {
      @size -= 1
      _ = @listings.swap_remove(number)
    }
  }

  total
}

// The length of the longest chain that led to one of the batch's jobs.
pub fn Queue.batch_hops(self) -> Size {
  claim if @batch_size > 0 { is_longest_chain(result, @batch()) }

  var longest: Size = 0
  for at in 0..@batch_end {
    invariant if at == 0 { longest == 0 } else { is_longest_chain(longest, @slots.items()[..at]) }

    if @slots[at] is some(job) { longest = max(longest, job.hops) }
  }

  longest
}

// The orders that the batch's jobs are for.
pub fn Queue.batch_orders(self) -> Set<OrderId> {
  claim every order: OrderId { result.has(order) == (total_grains(@batch(), order) > 0) }

  var orders = Set<OrderId>()
  for at in 0..@batch_end {
    invariant every order: OrderId {
      orders.has(order) == (total_grains(@slots.items()[..at], order) > 0)
    }

    job = @slots[at] else continue
    shares = job.shares.by_order
    for order, _ in shares {
      invariant every other: OrderId {
        orders.has(other)
          == (total_grains(@slots.items()[..at], other) > 0
            or shares.has(other) and not _rest.has(other))
      }

      orders.add(order)
    }
  }

  orders
}

// Removes the batch's jobs, and returns all that they held.
pub fn Queue.take_batch(edit self) -> Shares {
  claim identical(@slots.items(), (old self).waiting()) and @batch_size == 0
  claim @size == old @size - old @batch_size
  claim every order: OrderId {
    result.grains(order) == total_grains((old self).batch(), order)
  }

  claim every order: OrderId {
    total_grains(@slots.items(), order) + result.grains(order)
      == total_grains((old @slots).items(), order)
  }

  var batch = Shares.new()
  for taken in 0..@batch_end {
    invariant identical(@slots.items(), (old @slots).items()[taken..])

    oldest = @slots.pop_front() else panic("the batch is no larger than the queue")
    job = oldest else continue
    match @listings.swap_remove(@first_number + taken) {
      some(orders) => batch.add_all(job.shares.listed_as(orders))
      none => batch.add_all(job.shares)
    }
  }

  @spared = Map()
  @first_number += @batch_end
  @indexed_end = max(@indexed_end - @batch_end, 0)
  @size -= @batch_size
  @batch_size = 0
  @batch_end = 0
  batch
}
