// How a node works on a batch, and where each order's share goes when that's finished.
part of node

// Starts on the oldest `count` jobs, as one batch.
pub fn Node.start(edit self, count: Size) {
  require @jobs.batch_size == 0, 1 <= count <= @jobs.size, @to_drop.is_empty()
  claim identical(@jobs.slots, old @jobs.slots) and @jobs.batch_size == count
  claim @jobs.size == old @jobs.size and identical(self, Node { ..old self, jobs: @jobs })
  claim every order in @cancelled { @jobs.batch_grains(order) == 0 }

  @jobs.start(count)
}

// A crash cut the batch short, so its jobs have to be begun again.
pub fn Node.interrupt(edit self) {
  claim identical(@jobs.slots, old @jobs.slots) and @jobs.batch_size == 0
  claim @jobs.size == old @jobs.size
  claim identical(self, Node { ..old self, jobs: @jobs, to_drop: @to_drop })

  @to_drop.extend(@jobs.interrupt())
}

// What finishing a batch would do: the bursts that are sent, and the orders whose shares go back.
pub data Outcome { sent: List<Burst>, stopped: Set<OrderId> }

pub fn Outcome.message_count(self) -> i128 { @sent.sum(burst => i128(burst.count)) + @stopped.size }

pub fn Node.outcome(self, bursts: [Burst], declined: Set<OrderId>) -> Outcome {
  claim identical(result.sent, @bursts_taken(bursts, declined))
  claim every order: OrderId {
    result.stopped.has(order)
      == (@jobs.batch_grains(order) > 0
        and not (@goes_on(order, declined) and calls_for_work(bursts, @jobs.batch_hops(order))))
  }

  reach = reach_of(bursts)
  var stopped = Set<OrderId>(), fewest_hops = reach
  chains = @jobs.batch_orders()
  for order, hops in chains {
    invariant every other: OrderId {
      stopped.has(other)
        == (@jobs.batch_grains(other) > 0
          and not _rest.has(other)
          and not (@goes_on(other, declined) and @jobs.batch_hops(other) < reach))
    }

    invariant fewest_hops <= reach and every other: OrderId {
      if @goes_on(other, declined) and not _rest.has(other) {
        fewest_hops <= @jobs.batch_hops(other)
      }
    }

    invariant fewest_hops == reach or any other: OrderId {
      @goes_on(other, declined) and @jobs.batch_hops(other) == fewest_hops
    }

    if hops >= reach or declined.has(order) or @cancelled.has(order) {
      stopped.add(order)
    } else {
      fewest_hops = min(fewest_hops, hops)
    }
  }

  proof filter_same(
    bursts,
    burst => burst.is_open_to(fewest_hops),
    burst => @is_taken(burst, declined),
  )
  Outcome { sent: bursts.filter(burst => burst.is_open_to(fewest_hops)), stopped }
}

table fate_of(is_declined: Bool, had_work_to_send: Bool) -> Fate {
  true  | _     => :declined
  false | true  => :dropped
  false | false => :done
}

// Finishes the batch, and returns the messages that this sends. Each order's share is divided among
// the messages that its own chain allows, or goes back to its origin if there are none or the order
// is declined or cancelled.
pub fn Node.finish(edit self, bursts: [Burst], declined: Set<OrderId> = Set()) -> List<Message> {
  require @jobs.batch_size >= 1
  claim identical(@jobs.slots.items(), (old @jobs).waiting()) and @jobs.batch_size == 0
  claim @jobs.size == old @jobs.size - old @jobs.batch_size

  // The messages carry exactly what the node gave up, order by order.
  claim every order: OrderId {
    @held_grains(order) + result.sum(sent => sent.body.grains(order))
      == (old self).held_grains(order)
  }

  claim every at, sent in result { (old self).may_send(bursts, declined, at, sent.body) }

  claim every sent in result {
    if sent.body is :credit_return(order, _, _) { (old self).held_grains(order) > 0 }
  }

  claim result.size == (old self).outcome(bursts, declined).message_count()
  claim (old self).sends_all_work(bursts, declined, result)

  claim has_posted(old self, self, result)
  claim identical(self, Node { ..old self, jobs: @jobs, outbox: @outbox, sent_count: @sent_count })

  outcome = @outcome(bursts, declined)
  var batch = @jobs.take_batch()
  stopped = batch.split_off(outcome.stopped)
  proof one_share_each(stopped, outcome.stopped)
  targets = targets_of(outcome.sent)

  // What's left of the batch is just the orders that go to some target.
  prove every target in targets {
    every order: OrderId {
      (old self).goes_to(target, order, declined)
        == (batch.grains(order) > 0 and batch.hops(order) < target.max_hops)
    }
  }

  prove every target in targets {
    any order: OrderId { (old self).goes_to(target, order, declined) }
  }

  @post(follow_ups(batch, targets) + returns_of(stopped, bursts, declined))
}

fn follow_ups(batch: Shares, targets: [Target]) -> List<Body> {
  // Each order has somewhere to go, and each target has an order.
  proved require every order: OrderId {
    batch.grains(order) == 0 or any target in targets { batch.hops(order) < target.max_hops }
  }

  proved require every target in targets {
    any order: OrderId {
      batch.grains(order) > 0 and batch.hops(order) < target.max_hops
    }
  }

  claim result.size == targets.size
  claim every at, body in result {
    body is :work(to, job, standby)
      and to == targets[at].to
      and standby == targets[at].standby
      and every order: OrderId { batch.passes_to(job.shares, order, targets[at].max_hops) }
  }

  claim every order: OrderId {
    result.sum(body => body.grains(order)) == batch.grains(order)
  }

  parts = batch.split(targets.map(target => target.max_hops))
  var bodies = List<Body>()
  for at, shares in parts {
    invariant every order: OrderId {
      bodies.sum(body => body.grains(order)) == parts[..at].sum(part => part.grains(order))
    }

    bodies.push(:work(targets[at].to, Job(shares), targets[at].standby))
  }

  bodies
}

fn returns_of(batch: Shares, bursts: [Burst], declined: Set<OrderId>) -> List<Body> {
  claim result.size == batch.by_order.size
  claim every body in result {
    body is :credit_return(order, amount, fate)
      and fate == fate_of(declined.has(order), calls_for_work(bursts, batch.hops(order)))
      and amount.grains() == batch.grains(order)
      and amount.grains() > 0
  }

  claim every order: OrderId {
    result.sum(body => body.grains(order)) == batch.grains(order)
  }

  reach = reach_of(bursts)
  var bodies = List<Body>()
  for order, share in batch.by_order {
    fate = fate_of(declined.has(order), share.hops < reach)
    bodies.push(:credit_return(order, share.amount, fate))
  }

  bodies
}

pub spec fn Node.goes_on(self, order: OrderId, declined: Set<OrderId>) -> Bool {
  @jobs.batch_grains(order) > 0 and not declined.has(order) and not @cancelled.has(order)
}

// No other order in the batch has a say in this.
spec fn Node.goes_to(self, target: Target, order: OrderId, declined: Set<OrderId>) -> Bool {
  @goes_on(order, declined) and @jobs.batch_hops(order) < target.max_hops
}

spec fn Node.is_taken(self, burst: Burst, declined: Set<OrderId>) -> Bool {
  burst.count > 0 and any order: OrderId { @goes_to(burst.target, order, declined) }
}

spec fn Node.bursts_taken(self, bursts: [Burst], declined: Set<OrderId>) -> [Burst] {
  bursts.filter(burst => @is_taken(burst, declined))
}

// The messages begin with a piece of work for each that's called for and has an order to carry.
pub spec fn Node.sends_all_work(
  self,
  bursts: [Burst],
  declined: Set<OrderId>,
  messages: [Message],
) -> Bool {
  targets = spelled_out(@bursts_taken(bursts, declined))
  messages.size >= targets.size
    and every at, target in targets { messages[at].body is :work(to, _, _) and to == target.to }
}

// What a batch may send as its message number `at`. Work goes to its target, and holds some credit
// of every order in the batch that goes there and of no other, so none of them can end before it
// does. All that the batch holds of an order that goes nowhere goes back.
pub spec fn Node.may_send(
  self,
  bursts: [Burst],
  declined: Set<OrderId>,
  at: Int,
  body: Body,
) -> Bool {
  match body {
    :work(to, job, standby) => spelled_out(@bursts_taken(bursts, declined)).get(at) is some(target)
      and to == target.to
      and standby == target.standby
      and every order: OrderId {
        if @goes_to(target, order, declined) {
          job.shares.grains(order) > 0 and job.shares.hops(order) == @jobs.batch_hops(order) + 1
        } else {
          job.shares.grains(order) == 0
        }
      }
    :credit_return(order, amount, fate) => amount.grains() == @jobs.batch_grains(order)
      and amount.grains() > 0
      and match fate {
        :done => not calls_for_work(bursts, @jobs.batch_hops(order)) and not declined.has(order)
        :declined => declined.has(order)
        :dropped => calls_for_work(bursts, @jobs.batch_hops(order))
          and not declined.has(order)
          and @cancelled.has(order)
      }
    :notice(_, _) => false
  }
}
