// How the models see a job: as orders and hops, without any credit.
import ../message { Message }
import ../shares { OrderId }

// The orders in a job, each with the number of messages in its own chain.
pub type Chains = Map<OrderId, Int>

pub fn longest_chains(jobs: [Chains]) -> Chains {
  var longest = Chains()
  for job in jobs {
    for order, hops in job { longest[order] = max(hops, longest.get(order) else 0) }
  }

  longest
}

pub fn orders_in(message: Message) -> Set<OrderId> {
  match message.body {
    :work(_, job, _) => Set.of(job.shares.by_order.keys())
    :credit_return(order, _, _) => Set.of([order])
    :notice(_, _) => Set()
  }
}
