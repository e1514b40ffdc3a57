// Where the outstanding credit is. No node could know this, but the simulation sees them all.
import ./credit { Credit }
import ./network { Network }
import ./shares { NodeId, OrderId }

pub type Place = held_by(NodeId) | going_to(from: NodeId, to: NodeId) | returning_from(NodeId)

pub type Whereabouts = Map<OrderId, Map<Place, Credit>>

pub fn whereabouts(network: Network) -> Whereabouts {
  var found = Whereabouts()
  for node in network.nodes {
    for job in node.jobs {
      for order, share in job.shares.by_order { add(edit found, order, :held_by(node.id), share) }
    }

    for _, message in node.outbox {
      // Once a message is accepted its credit has moved on, even if the sender hasn't heard.
      if network.nodes[message.recipient()].accepted.has(message.id) { continue }
      match message.body {
        :work(to, job) => for order, share in job.shares.by_order {
          add(edit found, order, :going_to(node.id, to), share)
        }
        :credit_return(order, amount) => add(edit found, order, :returning_from(node.id), amount)
      }
    }
  }

  found
}

fn add(edit found: Whereabouts, order: OrderId, place: Place, amount: Credit) {
  edit total = found.get_or_insert(order, Map()).get_or_insert(place, Credit.zero())
  total = total.plus(amount)
}
