// A node's unfinished jobs. The oldest of them may be under way as a batch, and the rest wait.
import ./credit { Credit }
import ./message { Job }
import ./shares { OrderId, Shares }

part proofs/queue

must only panic explicitly

// A job that's gone leaves a gap, so that no other job has to move.
pub type Slot = Job?

// The numbers of the slots that each order has been seen in. It may have left some of them since.
type Index = Map<OrderId, Set<Size>>

pub type Queue {
  pub readonly slots: Deque<Slot>,  // oldest first
  pub readonly size: Size,          // how many jobs there are, without the gaps
  pub readonly batch_size: Size,    // how many of those are under way
  pub readonly batch_end: Size,     // the slot where the waiting ones begin
  next_number: Size,                // Slots are numbered as they're added.

  // The index is only brought up to date when an order is removed, so it costs other runs nothing.
  index: Index,
  indexed_end: Size,
  spared: Index,  // the entries that a removal passed over, since they're in the batch

  // Removing a share shuffles a job's other shares. This is how each such job first listed them.
  listings: Map<Size, List<OrderId>>,
}
  claim @batch_end <= @slots.size and @indexed_end <= @slots.size <= @next_number
  claim @size == job_count(@slots.items())
    and @batch_size == job_count(@slots.items()[..@batch_end])
  claim @batch_size <= @size and (@batch_size > 0 or @batch_end == 0)
  claim @batch_size > 0 or @spared.is_empty()
  claim every at in 0..@indexed_end {
    every order: OrderId {
      if grains_in(@slots[at], order) > 0 {
        has_entry(@index, order, @next_number - @slots.size + at)
          or at < @batch_end and has_entry(@spared, order, @next_number - @slots.size + at)
      }
    }
  }

pub spec fn Queue.batch(self) -> [Slot] { @slots.items()[..@batch_end] }

pub spec fn Queue.waiting(self) -> [Slot] { @slots.items()[@batch_end..] }

pub spec fn Queue.batch_grains(self, order: OrderId) -> Int { total_grains(@batch(), order) }

pub spec fn Queue.batch_hops(self, order: OrderId) -> Int { longest_chain(@batch(), order) }

pub spec fn Queue.waiting_grains(self, order: OrderId) -> Int { total_grains(@waiting(), order) }

pub spec fn Queue.has_spared(self, order: OrderId) -> Bool { @spared.has(order) }

pub spec fn job_count(slots: [Slot]) -> Int { slots.count(slot => slot is not none) }

pub spec fn grains_in(slot: Slot, order: OrderId) -> Int {
  claim result >= 0

  if slot is some(job) { job.shares.grains(order) } else { 0 }
}

pub spec fn total_grains(slots: [Slot], order: OrderId) -> Int {
  claim result >= 0

  slots.sum(slot => grains_in(slot, order))
}

pub spec fn hops_in(slot: Slot, order: OrderId) -> Int {
  if slot is some(job) { job.shares.hops(order) } else { 0 }
}

// The longest chain among an order's own shares in these jobs.
pub spec fn longest_chain(slots: [Slot], order: OrderId) -> Int {
  claim result >= 0 and every slot in slots { hops_in(slot, order) <= result }
  claim result == 0 or any slot in slots { hops_in(slot, order) == result }
  claim result == 0 or total_grains(slots, order) > 0

  if slots.size == 0 { return 0 }
  max(longest_chain(slots[..slots.size - 1], order), hops_in(slots[slots.size - 1], order))
}

spec fn has_entry(index: Index, order: OrderId, number: Int) -> Bool {
  index.get(order) is some(numbers) and 0 <= number <= Size.largest() and numbers.has(number)
}

spec fn includes(larger: Index, smaller: Index) -> Bool {
  every order: OrderId {
    every number: Int {
      if has_entry(smaller, order, number) { has_entry(larger, order, number) }
    }
  }
}

pub fn Queue.new() -> Queue {
  claim result.slots.size == 0 and result.size == 0 and result.batch_size == 0

  Queue {
    slots: Deque(),
    size: 0,
    batch_size: 0,
    batch_end: 0,
    next_number: 0,
    index: Map(),
    indexed_end: 0,
    spared: Map(),
    listings: Map(),
  }
}

pub fn Queue.is_empty(self) -> Bool { @size == 0 }

pub fn Queue.push(edit self, take job: Job) {
  claim identical(@slots.items(), (old @slots).items() + [some(job)]) and @size == old @size + 1
  claim @batch_size == old @batch_size and identical(@batch(), (old self).batch())
  claim every order: OrderId {
    @waiting_grains(order) == (old self).waiting_grains(order) + job.shares.grains(order)
      and @has_spared(order) == (old self).has_spared(order)
  }

  @next_number += 1
  @slots.push_back(job)
  @size += 1
}

// Makes the oldest `count` jobs the batch that's under way.
pub fn Queue.start(edit self, count: Size) {
  require @batch_size == 0, 1 <= count <= @size
  claim identical(@slots, old @slots) and @size == old @size and @batch_size == count
  claim every order: OrderId {
    @batch_grains(order) + @waiting_grains(order) == (old self).waiting_grains(order)
      and not @has_spared(order)
  }

  @batch_end = if @size == @slots.size { count } else { end_of_oldest(@slots, count) }
  @batch_size = count
}

fn end_of_oldest(slots: Deque<Slot>, count: Size) -> Size {
  proved require count <= job_count(slots.items())
  claim result <= slots.size and job_count(slots.items()[..result]) == count

  var end: Size = 0, found: Size = 0
  while found < count {
    if slots[end] is not none { found += 1 }
    end += 1
  }

  end
}

// The batch's jobs go back to waiting, in the places that they had. Returns the orders that were
// removed while the batch kept its share of them.
pub fn Queue.interrupt(edit self) -> List<OrderId> {
  claim identical(@slots, old @slots) and @size == old @size and @batch_size == 0
  claim every order: OrderId {
    @waiting_grains(order) == (old self).batch_grains(order) + (old self).waiting_grains(order)
      and result.has(order) == (old self).has_spared(order)
  }

  spared = replace(edit @spared, Map())
  add_entries(edit @index, spared)
  @batch_size = 0
  @batch_end = 0
  spared.keys()
}

fn add_entry(edit index: Index, order: OrderId, number: Size) {
  claim includes(index, old index) and has_entry(index, order, number)
  claim every other: OrderId {
    index.has(other) == (other == order or (old index).has(other))
  }

  index.get_or_insert(order, Set()).add(number)
}

fn add_entries(edit index: Index, more: Index) {
  claim includes(index, old index) and includes(index, more)

  for order, numbers in more {
    invariant includes(index, old index)
    invariant every other: OrderId {
      every number: Int {
        if has_entry(more, other, number) and not _rest.has(other) {
          has_entry(index, other, number)
        }
      }
    }

    index.get_or_insert(order, Set()).add_all(numbers)
  }
}

fn add_to_index(edit index: Index, slots: Deque<Slot>, first_number: Size, from: Size) {
  proved require first_number + slots.size <= Size.largest()
  claim includes(index, old index)
  claim every at in from..slots.size { is_indexed(index, slots[at], first_number + at) }

  for at in from..slots.size {
    if slots[at] is some(job) { add_job(edit index, job, first_number + at) }
  }
}

fn add_job(edit index: Index, job: Job, number: Size) {
  claim includes(index, old index) and is_indexed(index, job, number)

  for order, _ in job.shares.by_order {
    invariant every other: OrderId {
      if job.shares.grains(other) > 0 and not _rest.has(other) { has_entry(index, other, number) }
    }

    add_entry(edit index, order, number)
  }
}

spec fn is_indexed(index: Index, slot: Slot, number: Int) -> Bool {
  every order: OrderId {
    if grains_in(slot, order) > 0 { has_entry(index, order, number) }
  }
}

// The slot has lost this order's share, and nothing else.
pub spec fn is_without(before: Slot, after: Slot, order: OrderId) -> Bool {
  every other: OrderId {
    grains_in(after, other) == (if other == order { 0 } else { grains_in(before, other) })
      and (other == order or hops_in(after, other) == hops_in(before, other))
  }
}

// Takes an order's share out of the waiting jobs, and returns it. A job with no shares left is
// gone.
pub fn Queue.remove(edit self, order: OrderId) -> Credit {
  claim result.grains() == (old self).waiting_grains(order)
  claim every other: OrderId {
    @waiting_grains(other) == if other == order { 0 } else { (old self).waiting_grains(other) }
  }

  // The batch is untouched, and every other order keeps its shares and its places.
  claim @batch_size == old @batch_size and @batch_end == old @batch_end
  claim @slots.size == old @slots.size and identical(@batch(), (old self).batch())
  claim every at in @batch_end..@slots.size { is_without((old @slots)[at], @slots[at], order) }
  claim @size <= old @size

  claim if @batch_grains(order) > 0 { @has_spared(order) }
  claim every other: OrderId {
    other == order or @has_spared(other) == (old self).has_spared(other)
  }

  first_number = @next_number - @slots.size
  add_to_index(edit @index, @slots, first_number, from: @indexed_end)
  @indexed_end = @slots.size

  var total = Credit.zero()
  numbers = @index.swap_remove(order) else Set()

  // Every share in the queue has an entry: this order's are in `numbers`, unless they're spared.
  prove every at in 0..@slots.size {
    if grains_in(@slots[at], order) > 0 {
      numbers.has(first_number + at)
        or at < @batch_end and has_entry(@spared, order, first_number + at)
    }
  }

  prove every at in 0..@slots.size {
    every other: OrderId {
      if other != order and grains_in(@slots[at], other) > 0 {
        has_entry(@index, other, first_number + at)
          or at < @batch_end and has_entry(@spared, other, first_number + at)
      }
    }
  }

  for number in numbers {
    invariant @slots.size == old @slots.size
      and identical(@slots.items()[..@batch_end], (old self).batch())
    invariant @size == job_count(@slots.items()) and @size <= old @size
    invariant includes(@spared, old @spared) and (@batch_size > 0 or @spared.is_empty())
    invariant every other: OrderId {
      other == order or @spared.has(other) == (old @spared).has(other)
    }

    invariant every at in 0..@batch_end {
      if numbers.has(first_number + at) and not _rest.has(first_number + at) {
        has_entry(@spared, order, first_number + at)
      }
    }

    invariant every at in @batch_end..@slots.size {
      if numbers.has(first_number + at) and not _rest.has(first_number + at) {
        is_without((old @slots)[at], @slots[at], order)
      } else {
        identical(@slots[at], (old @slots)[at])
      }
    }

    invariant total.grains() + total_grains(@slots.items(), order)
      == total_grains((old @slots).items(), order)
    invariant every other: OrderId {
      other == order
        or total_grains(@slots.items(), other) == total_grains((old @slots).items(), other)
    }

    at = number - first_number
    if 0 <= at < @batch_end { add_entry(edit @spared, order, number) }
    if not (@batch_end <= at < @slots.size) { continue }
    job = @slots[at] else continue
    _ = @listings.get_or_insert_by(number, () => job.shares.by_order.keys())
    total = total.plus(take_share(edit @slots, at, order))
    if @slots[at] is none {
      @size -= 1
      _ = @listings.swap_remove(number)
    }
  }

  // So none of the order is left waiting, and the shares that remain still have their entries.
  prove every at in @batch_end..@slots.size { grains_in(@slots[at], order) == 0 }
  prove every at in @batch_end..@slots.size { is_without((old @slots)[at], @slots[at], order) }
  prove every at in 0..@batch_end { identical(@slots[at], (old @slots)[at]) }
  prove every at in 0..@batch_end {
    if grains_in(@slots[at], order) > 0 { has_entry(@spared, order, first_number + at) }
  }

  prove every at in 0..@slots.size {
    every other: OrderId {
      if other != order and grains_in(@slots[at], other) > 0 {
        has_entry(@index, other, first_number + at)
          or at < @batch_end and has_entry(@spared, other, first_number + at)
      }
    }
  }

  proof holds_none(@slots, @batch_end, @slots.size, order)
  proof holds_none(@slots, 0, @batch_end, order)
  total
}

fn take_share(edit slots: Deque<Slot>, at: Size, order: OrderId) -> Credit {
  require at < slots.size, slots[at] is not none
  claim result.grains() == grains_in((old slots)[at], order)
  claim slots.size == old slots.size and is_without((old slots)[at], slots[at], order)
  claim identical(slots.items(), (old slots).items().with_item_at(at, slots[at]))
  claim job_count(slots.items())
    == job_count((old slots).items()) - if slots[at] is none { 1 } else { 0 }
  claim every other: OrderId {
    total_grains(slots.items(), other)
      == total_grains((old slots).items(), other) - if other == order { result.grains() } else { 0 }
  }

  job = slots[at].take() else panic("the slot has a job")
  share = job.shares.share_of(order)
  slots[at] = job.without(order)
  share
}

// The orders in some jobs, each with its own longest chain.
pub type Chains = Map<OrderId, Size>

// The orders that the batch's jobs are for.
pub fn Queue.batch_orders(self) -> Chains {
  claim every order: OrderId {
    result.has(order) == (total_grains(@batch(), order) > 0)
      and (result.get(order) else 0) == longest_chain(@batch(), order)
  }

  var chains = Chains()
  for at in 0..@batch_end {
    invariant every order: OrderId {
      chains.has(order) == (total_grains(@slots.items()[..at], order) > 0)
        and (chains.get(order) else 0) == longest_chain(@slots.items()[..at], order)
    }

    if @slots[at] is some(job) { add_chains(edit chains, job.shares) }
  }

  chains
}

fn add_chains(edit chains: Chains, shares: Shares) {
  claim every order: OrderId { has_added(old chains, chains, shares, order) }

  for order, share in shares.by_order {
    invariant every other: OrderId {
      if _rest.has(other) {
        chains.get(other) == (old chains).get(other)
      } else {
        has_added(old chains, chains, shares, other)
      }
    }

    edit longest = chains.get_or_insert(order, 0)
    longest = max(longest, share.hops)
  }
}

spec fn has_added(before: Chains, after: Chains, shares: Shares, order: OrderId) -> Bool {
  after.has(order) == (before.has(order) or shares.grains(order) > 0)
    and (after.get(order) else 0) == max(before.get(order) else 0, shares.hops(order))
}

// Removes the batch's jobs, and returns all that they held.
pub fn Queue.take_batch(edit self) -> Shares {
  claim identical(@slots.items(), (old self).waiting()) and @batch_size == 0
  claim @size == old @size - old @batch_size
  claim every order: OrderId { @waiting_grains(order) == (old self).waiting_grains(order) }
  claim if old @batch_size > 0 {
    any order: OrderId { result.grains(order) > 0 }
  }

  claim every order: OrderId {
    result.grains(order) == total_grains((old self).batch(), order)
      and result.hops(order) == longest_chain((old self).batch(), order)
  }

  claim every order: OrderId {
    total_grains(@slots.items(), order) + result.grains(order)
      == total_grains((old @slots).items(), order)
  }

  proof jobs_hold_credit(@batch())
  first_number = @next_number - @slots.size
  var batch = Shares.new()
  for taken in 0..@batch_end {
    invariant identical(@slots.items(), (old @slots).items()[taken..])
    invariant every order: OrderId {
      batch.grains(order) == total_grains((old @slots).items()[..taken], order)
        and batch.hops(order) == longest_chain((old @slots).items()[..taken], order)
    }

    oldest = @slots.pop_front() else panic("the batch is no larger than the queue")
    job = oldest else continue
    match @listings.swap_remove(first_number + taken) {
      some(orders) => batch.add_all(job.shares.listed_as(orders))
      none => batch.add_all(job.shares)
    }
  }

  @spared = Map()
  @indexed_end = max(@indexed_end - @batch_end, 0)
  @size -= @batch_size
  @batch_size = 0
  @batch_end = 0
  batch
}
