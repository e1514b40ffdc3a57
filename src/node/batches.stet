// How a node works on a batch, and where each order's share goes when that's finished.
part of node

// Starts on the oldest `count` jobs, as one batch.
pub fn Node.start(edit self, count: Size) {
  require @jobs.batch_size == 0, 1 <= count <= @jobs.size, @to_drop.is_empty()
  claim identical(@jobs.slots, old @jobs.slots) and @jobs.batch_size == count
  claim @jobs.size == old @jobs.size and identical(self, Node { ..old self, jobs: @jobs })
  claim every order in @cancelled { @jobs.batch_grains(order) == 0 }

  @jobs.start(count)
}

// A crash cut the batch short, so its jobs have to be begun again.
pub fn Node.interrupt(edit self) {
  claim identical(@jobs.slots, old @jobs.slots) and @jobs.batch_size == 0
  claim @jobs.size == old @jobs.size
  claim identical(self, Node { ..old self, jobs: @jobs, to_drop: @to_drop })

  @to_drop.extend(@jobs.interrupt())
}

// What finishing a batch will do. It's worked out first, so that its messages can be counted before
// they're made.
pub data Outcome {
  sent: List<Burst>,
  returns: Map<OrderId, Fate>,  // the orders whose shares go back to their origins, and why

  // What it was worked out from: all the work that the routes called for, and the declined orders.
  bursts: ProofOnly<List<Burst>>,
  declined: ProofOnly<Set<OrderId>>,
}

pub fn Outcome.message_count(self) -> i128 { @sent.sum(burst => i128(burst.count)) + @returns.size }

// Decides where the batch's orders go. `draw_count` says how many messages a route calls for, given
// the route's position.
pub fn Node.route_batch(
  self,
  routes: [Target],
  declined: Set<OrderId>,
  draw_count: fn(Size) -> Size,
) -> Outcome {
  claim @is_outcome(result) and identical(result.declined, declined)

  // A route's count is drawn if any order may take it, even one that's declined or cancelled.
  var chains = @jobs.batch_orders()
  bursts = draw_bursts(routes, fewest_hops(chains), draw_count)

  reach = reach_of(bursts)
  var returns = Map<OrderId, Fate>()
  for order, hops in chains {
    invariant every other: OrderId {
      returns.get(other) == if _rest.has(other) { none } else { @fate_due(other, bursts, declined) }
    }

    if fate_of(declined.has(order), hops < reach, @cancelled.has(order)) is some(fate) {
      returns[order] = fate
    }
  }

  // Its messages are only sent if one of the orders that are left may take it.
  chains.retain((order, _) => not returns.has(order))
  hops = fewest_hops(chains)
  proof filter_same(bursts, burst => burst.is_open_to(hops), burst => @is_taken(burst, declined))
  Outcome {
    sent: bursts.filter(burst => burst.is_open_to(hops)),
    returns,
    bursts: proof_only(bursts),
    declined: proof_only(declined),
  }
}

// The shortest of these chains. Some order may take a route just if that one may.
fn fewest_hops(chains: Chains) -> Int {
  claim every _, hops in chains { result <= hops }
  claim result == no_max_hops or any _, hops in chains { hops == result }

  var fewest = no_max_hops
  for _, hops in chains { fewest = min(fewest, hops) }

  fewest
}

// Why an order's share goes back, or none if it's passed on.
table fate_of(is_declined: Bool, has_work_to_send: Bool, is_cancelled: Bool) -> Fate? {
  true  | _     | _     => :declined
  false | false | _     => :done
  false | true  | true  => :dropped
  false | true  | false => none
}

// Finishes the batch as `route_batch` decided, and returns the messages that this sends. Each
// order's share is divided among the messages that its own chain allows, or else goes back to its
// origin.
pub fn Node.finish(edit self, outcome: Outcome) -> List<Message> {
  require @jobs.batch_size >= 1
  proved require @is_outcome(outcome)
  claim identical(@jobs.slots.items(), (old @jobs).waiting()) and @jobs.batch_size == 0
  claim @jobs.size == old @jobs.size - old @jobs.batch_size

  // The messages carry exactly what the node gave up, order by order.
  claim every order: OrderId {
    @held_grains(order) + result.sum(sent => sent.body.grains(order))
      == (old self).held_grains(order)
  }

  claim every at, sent in result {
    (old self).may_send(outcome.bursts, outcome.declined, at, sent.body)
  }

  claim every sent in result {
    if sent.body is :credit_return(order, _, _) { (old self).held_grains(order) > 0 }
  }

  claim result.size == outcome.message_count()
  claim (old self).sends_all_work(outcome.bursts, outcome.declined, result)

  claim has_posted(old self, self, result)
  claim identical(self, Node { ..old self, jobs: @jobs, outbox: @outbox, sent_count: @sent_count })

  var batch = @jobs.take_batch()
  returned = batch.split_off(outcome.returns)
  proof one_share_each(returned, outcome.returns)
  targets = targets_of(outcome.sent)

  // What's left of the batch is just the orders that go to some target.
  prove every target in targets {
    every order: OrderId {
      (old self).goes_to(target, order, outcome.declined)
        == (batch.grains(order) > 0 and batch.hops(order) < target.max_hops)
    }
  }

  prove every target in targets {
    any order: OrderId { (old self).goes_to(target, order, outcome.declined) }
  }

  @post(follow_ups(batch, targets) + returns_of(returned, outcome.returns))
}

fn follow_ups(batch: Shares, targets: [Target]) -> List<Body> {
  // Each order has somewhere to go, and each target has an order.
  proved require every order: OrderId {
    batch.grains(order) == 0 or any target in targets { batch.hops(order) < target.max_hops }
  }

  proved require every target in targets {
    any order: OrderId {
      batch.grains(order) > 0 and batch.hops(order) < target.max_hops
    }
  }

  claim result.size == targets.size
  claim every at, body in result {
    body is :work(to, job, standby)
      and to == targets[at].to
      and standby == targets[at].standby
      and every order: OrderId { batch.passes_to(job.shares, order, targets[at].max_hops) }
  }

  claim every order: OrderId {
    result.sum(body => body.grains(order)) == batch.grains(order)
  }

  parts = batch.split(targets.map(target => target.max_hops))
  var bodies = List<Body>()
  for at, shares in parts {
    invariant every order: OrderId {
      bodies.sum(body => body.grains(order)) == parts[..at].sum(part => part.grains(order))
    }

    bodies.push(:work(targets[at].to, Job(shares), targets[at].standby))
  }

  bodies
}

fn returns_of(batch: Shares, fates: Map<OrderId, Fate>) -> List<Body> {
  proved require every order, _ in batch.by_order { fates.has(order) }
  claim result.size == batch.by_order.size
  claim every body in result {
    body is :credit_return(order, amount, fate)
      and fates.get(order) == fate
      and amount.grains() == batch.grains(order)
      and amount.grains() > 0
  }

  claim every order: OrderId {
    result.sum(body => body.grains(order)) == batch.grains(order)
  }

  var bodies = List<Body>()
  for order, share in batch.by_order {
    bodies.push(:credit_return(order, share.amount, fates[order]))
  }

  bodies
}

// The outcome is the one that the rules give for this batch.
pub spec fn Node.is_outcome(self, outcome: Outcome) -> Bool {
  identical(outcome.sent, @bursts_taken(outcome.bursts, outcome.declined))
    and every order: OrderId {
      outcome.returns.get(order) == @fate_due(order, outcome.bursts, outcome.declined)
    }
}

// An order in the batch goes back, unless it goes on and its own routes call for work.
spec fn Node.fate_due(self, order: OrderId, bursts: [Burst], declined: Set<OrderId>) -> Fate? {
  has_work = calls_for_work(bursts, @jobs.batch_hops(order))
  if @jobs.batch_grains(order) == 0 or @goes_on(order, declined) and has_work { return none }
  if declined.has(order) { :declined } else if has_work { :dropped } else { :done }
}

pub spec fn Node.goes_on(self, order: OrderId, declined: Set<OrderId>) -> Bool {
  @jobs.batch_grains(order) > 0 and not declined.has(order) and not @cancelled.has(order)
}

// No other order in the batch has a say in this.
spec fn Node.goes_to(self, target: Target, order: OrderId, declined: Set<OrderId>) -> Bool {
  @goes_on(order, declined) and @jobs.batch_hops(order) < target.max_hops
}

spec fn Node.is_taken(self, burst: Burst, declined: Set<OrderId>) -> Bool {
  burst.count > 0 and any order: OrderId { @goes_to(burst.target, order, declined) }
}

spec fn Node.bursts_taken(self, bursts: [Burst], declined: Set<OrderId>) -> [Burst] {
  bursts.filter(burst => @is_taken(burst, declined))
}

// The messages begin with a piece of work for each that's called for and has an order to carry.
pub spec fn Node.sends_all_work(
  self,
  bursts: [Burst],
  declined: Set<OrderId>,
  messages: [Message],
) -> Bool {
  targets = spelled_out(@bursts_taken(bursts, declined))
  messages.size >= targets.size
    and every at, target in targets { messages[at].body is :work(to, _, _) and to == target.to }
}

// What a batch may send as its message number `at`. Work goes to its target, and holds some credit
// of every order in the batch that goes there and of no other, so none of them can end before it
// does. All that the batch holds of an order that goes nowhere goes back.
pub spec fn Node.may_send(
  self,
  bursts: [Burst],
  declined: Set<OrderId>,
  at: Int,
  body: Body,
) -> Bool {
  match body {
    :work(to, job, standby) => spelled_out(@bursts_taken(bursts, declined)).get(at) is some(target)
      and to == target.to
      and standby == target.standby
      and every order: OrderId {
        if @goes_to(target, order, declined) {
          job.shares.grains(order) > 0 and job.shares.hops(order) == @jobs.batch_hops(order) + 1
        } else {
          job.shares.grains(order) == 0
        }
      }
    :credit_return(order, amount, fate) => amount.grains() == @jobs.batch_grains(order)
      and amount.grains() > 0
      and match fate {
        :done => not calls_for_work(bursts, @jobs.batch_hops(order)) and not declined.has(order)
        :declined => declined.has(order)
        :dropped => calls_for_work(bursts, @jobs.batch_hops(order))
          and not declined.has(order)
          and @cancelled.has(order)
      }
    :notice(_, _) => false
  }
}
