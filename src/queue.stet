// A node's unfinished jobs. The oldest of them may be under way as a batch, and the rest wait.
import ./message { Job }
import ./shares { OrderId, Shares }

must only panic explicitly

pub type Queue {
  pub readonly slots: Deque<Job>,  // oldest first
  pub readonly size: Size,
  pub readonly batch_size: Size,  // how many of the jobs are under way
}
  claim @batch_size <= @size == @slots.size

pub spec fn Queue.batch(self) -> [Job] { @slots.items()[..@batch_size] }

pub spec fn Queue.waiting(self) -> [Job] { @slots.items()[@batch_size..] }

pub spec fn total_grains(jobs: [Job], order: OrderId) -> Int {
  claim result >= 0

  jobs.sum(job => job.shares.grains(order))
}

pub spec fn is_longest_chain(hops: Int, batch: [Job]) -> Bool {
  (every job in batch { job.hops <= hops }) and any job in batch { job.hops == hops }
}

pub fn Queue.new() -> Queue { Queue { slots: Deque(), size: 0, batch_size: 0 } }

pub fn Queue.is_empty(self) -> Bool { @size == 0 }

pub fn Queue.push(edit self, take job: Job) {
  @slots.push_back(job)
  @size += 1
}

// Makes the oldest `count` jobs the batch that's under way.
pub fn Queue.start(edit self, count: Size) {
  require @batch_size == 0, 1 <= count <= @size

  @batch_size = count
}

// The batch's jobs go back to waiting, in the places that they had.
pub fn Queue.interrupt(edit self) { @batch_size = 0 }

// The length of the longest chain that led to one of the batch's jobs.
pub fn Queue.batch_hops(self) -> Size {
  claim if @batch_size > 0 { is_longest_chain(result, @batch()) }

  var longest: Size = 0
  for at in 0..@batch_size {
    invariant if at == 0 { longest == 0 } else { is_longest_chain(longest, @slots.items()[..at]) }

    longest = max(longest, @slots[at].hops)
  }

  longest
}

// The orders that the batch's jobs are for.
pub fn Queue.batch_orders(self) -> Set<OrderId> {
  claim every order: OrderId { result.has(order) == (total_grains(@batch(), order) > 0) }

  var orders = Set<OrderId>()
  for at in 0..@batch_size {
    invariant every order: OrderId {
      orders.has(order) == (total_grains(@slots.items()[..at], order) > 0)
    }

    shares = @slots[at].shares.by_order
    for order, _ in shares {
      invariant every other: OrderId {
        orders.has(other)
          == (total_grains(@slots.items()[..at], other) > 0
            or shares.has(other) and not _rest.has(other))
      }

      orders.add(order)
    }
  }

  orders
}

// Removes the batch's jobs, and returns all that they held.
pub fn Queue.take_batch(edit self) -> Shares {
  claim identical(@slots.items(), (old self).waiting()) and @batch_size == 0
  claim @size == old @size - old @batch_size
  claim every order: OrderId {
    result.grains(order) == total_grains((old self).batch(), order)
  }

  claim every order: OrderId {
    total_grains(@slots.items(), order) + result.grains(order)
      == total_grains((old @slots).items(), order)
  }

  var batch = Shares.new()
  for taken in 0..@batch_size {
    invariant identical(@slots.items(), (old @slots).items()[taken..])

    oldest = @slots.pop_front() else panic("the batch is no larger than the queue")
    batch.add_all(oldest.shares)
  }

  @size -= @batch_size
  @batch_size = 0
  batch
}
