// Where the outstanding credit is. No node could know this, but the simulation sees them all.
import ./credit { Credit }
import ./message { Message }
import ./network { Network }
import ./queue { total_grains }
import ./shares { NodeId, OrderId, Shares }

must only panic explicitly

pub type Place = held_by(NodeId) | going_to(from: NodeId, to: NodeId) | returning_from(NodeId)

pub type Whereabouts = Map<OrderId, Map<Place, Credit>>

spec fn listed_grains(found: Whereabouts, order: OrderId, place: Place) -> Int {
  if found.get(order) is some(places) and places.get(place) is some(amount) {
    amount.grains()
  } else {
    0
  }
}

// The order's credit that's really at this place.
spec fn grains_at(network: Network, order: OrderId, place: Place) -> Int {
  at = node_of(place)
  node = network.nodes.get(at) else return 0
  if place is :held_by(_) { return node.held_grains(order) }
  node.outbox.entry_list().sum(entry => on_its_way(network, entry.value, order, place))
}

// The node whose queue or outbox holds the credit.
spec fn node_of(place: Place) -> NodeId {
  match place {
    :held_by(node) | :going_to(node, _) | :returning_from(node) => node
  }
}

// What a message in the outbox of the place's node adds to that place.
spec fn on_its_way(network: Network, message: Message, order: OrderId, place: Place) -> Int {
  if network.has_accepted(message) { return 0 }
  match place {
    :going_to(_, to) if to == message.recipient() => message.body.work_grains(order)
    :returning_from(_) => message.body.return_grains(order)
    else => 0
  }
}

pub fn whereabouts(network: Network) -> Whereabouts {
  claim every order: OrderId {
    every place: Place {
      listed_grains(result, order, place) == grains_at(network, order, place)
    }
  }

  var found = Whereabouts()
  for at in 0..network.nodes.size {
    invariant every order: OrderId {
      every place: Place {
        listed_grains(found, order, place)
          == if node_of(place) < at { grains_at(network, order, place) } else { 0 }
      }
    }

    add_jobs(edit found, network, at)
    add_messages(edit found, network, at)
  }

  found
}

fn add_jobs(edit found: Whereabouts, network: Network, at: NodeId) {
  require at < network.nodes.size
  claim every order: OrderId {
    every place: Place {
      listed_grains(found, order, place)
        == listed_grains(old found, order, place)
          + if place == :held_by(at) { network.nodes[at].held_grains(order) } else { 0 }
    }
  }

  jobs = network.nodes[at].jobs.slots
  for i in 0..jobs.size {
    invariant every order: OrderId {
      every place: Place {
        listed_grains(found, order, place)
          == listed_grains(old found, order, place)
            + if place == :held_by(at) { total_grains(jobs.items()[..i], order) } else { 0 }
      }
    }

    if jobs[i] is some(job) { add_all(edit found, :held_by(at), job.shares) }
  }
}

fn add_messages(edit found: Whereabouts, network: Network, at: NodeId) {
  require at < network.nodes.size
  claim every order: OrderId {
    every place: Place {
      listed_grains(found, order, place)
        == listed_grains(old found, order, place)
          + if node_of(place) == at {
            network.nodes[at].outbox.entry_list()
              .sum(entry => on_its_way(network, entry.value, order, place))
          } else {
            0
          }
    }
  }

  outbox = network.nodes[at].outbox
  for _, message in outbox {
    invariant every order: OrderId {
      every place: Place {
        listed_grains(found, order, place)
          == listed_grains(old found, order, place)
            + if node_of(place) == at {
              outbox.entry_list()[..outbox.size - _rest.size()]
                .sum(entry => on_its_way(network, entry.value, order, place))
            } else {
              0
            }
      }
    }

    // Once a message is accepted its credit has moved on, even if the sender hasn't heard.
    if network.nodes[message.recipient()].accepted.has(message.id) { continue }
    match message.body {
      :work(to, job, _) => add_all(edit found, :going_to(at, to), job.shares)
      :credit_return(order, amount, _) => add(edit found, order, :returning_from(at), amount)
      :notice(_, _) => {}
    }
  }
}

fn add_all(edit found: Whereabouts, place: Place, shares: Shares) {
  claim every order: OrderId {
    every other: Place {
      listed_grains(found, order, other)
        == listed_grains(old found, order, other)
          + if other == place { shares.grains(order) } else { 0 }
    }
  }

  for order, share in shares.by_order {
    invariant every each: OrderId {
      every other: Place {
        listed_grains(found, each, other)
          == listed_grains(old found, each, other)
            + if other == place and not _rest.has(each) { shares.grains(each) } else { 0 }
      }
    }

    add(edit found, order, place, share.amount)
  }
}

fn add(edit found: Whereabouts, order: OrderId, place: Place, amount: Credit) {
  claim every each: OrderId {
    every other: Place {
      listed_grains(found, each, other)
        == listed_grains(old found, each, other)
          + if each == order and other == place { amount.grains() } else { 0 }
    }
  }

  edit total = found.get_or_insert(order, Map()).get_or_insert(place, Credit.zero())
  total = total.plus(amount)
}
