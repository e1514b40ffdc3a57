// Checks that an order is complete just when its last piece of work ends.
import ../burst { no_max_hops }
import ../message { MessageId }
import ../shares { OrderId }
import ../scenario { Scenario }
import ../simulation { Event, Simulation }
import ./chains { Chains, longest_chains, orders_in }
import ./worlds { World, world_max_hops }

// An observer that follows each order by counting its jobs and messages, without any credit. Work
// is for every order below `max_hops` in the batch that sent it, whatever shares it carries.
type Census {
  max_hops: Int,               // It's the same for every route.
  queues: List<List<Chains>>,  // the orders in each job at each node
  unaccepted: Map<MessageId, Errand> = Map(),
  batch: Chains = Map(),  // the orders in the batch that finished last
  ended: Set<OrderId> = Set(),
}

type Errand { is_work: Bool, orders: Chains }

fn Census.observe(edit self, event: Event) {
  match event {
    :placed(order) => @queues[order.origin].push(Map.of_pairs([(order, 0)]))
    :finished(node, count) => {
      @batch = longest_chains(@queues[node][..count])
      @queues[node].remove_range(0, count)
    }
    :sent(message) => {
      carried = orders_in(message)
      expect carried.all(order => @batch.has(order))
      is_work = message.body is :work(_, _, _)
      var orders =
        @batch.filter((order, hops) => if is_work { hops < @max_hops } else { carried.has(order) })
      for _, edit hops in orders { hops += 1 }
      @unaccepted[message.id] = Errand { is_work, orders }
    }
    :accepted(node, id) => {
      errand = @unaccepted.swap_remove(id) else panic("a message was accepted twice")
      if errand.is_work { @queues[node].push(errand.orders) }
    }
    :ignored_repeat(_, id) => expect not @unaccepted.has(id)
    :ended(order) => {
      expect not @ended.has(order)
      @ended.add(order)
    }
    else => {}
  }
}

fn Census.is_busy_with(self, order: OrderId) -> Bool {
  @queues.any(queue => queue.any(job => job.has(order)))
    or @unaccepted.any((_, errand) => errand.orders.has(order))
}

// Runs to the end, and compares what each origin says with the census after every step.
pub fn run_beside_census(edit run: Simulation, max_hops: Int = no_max_hops) {
  var census = Census { max_hops, queues: List.filled(run.network.nodes.size, List<Chains>()) }
  while run.step(none) is some(events) {
    for event in events { census.observe(event) }
    for index, placed in run.order_ids {
      order = placed else continue
      expect (run.status(index) is :complete(_)) == not census.is_busy_with(order)
      expect (run.status(index) is :complete(_)) == census.ended.has(order)
    }
  }
}

test "every order completes, and just when its last piece of work ends" (world: World, seed: Int) {
  var simulation = Simulation(Scenario(world.plan()), seed)
  run_beside_census(edit simulation, world_max_hops)
  for index in 0..4 { expect simulation.status(index) is :complete(_) }
  expect simulation.network.wire.is_empty()
  expect simulation.network.nodes.all(node => node.outbox.is_empty() and node.jobs.is_empty())
}
