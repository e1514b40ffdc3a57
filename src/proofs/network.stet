part of network

// Messages with fresh, consecutive numbers replace nothing that's in transit.
proof fn adds_new_messages(
  transit: SpecMap<MessageId, Message>,
  messages: [Message],
  sender: NodeId,
  first: Size,
) {
  require every at, sent in messages { sent.id.sender == sender and sent.id.number == first + at }
  require every id: MessageId {
    not (transit.has(id) and id.sender == sender and id.number >= first)
  }

  claim every id: MessageId {
    if id.sender == sender and first <= id.number < first + messages.size {
      identical(with_messages(transit, messages).get(id), some(messages[id.number - first]))
    } else {
      identical(with_messages(transit, messages).get(id), transit.get(id))
    }
  }

  claim with_messages(transit, messages).size() == transit.size() + messages.size
  claim every order: OrderId {
    carried_grains(with_messages(transit, messages), order)
      == carried_grains(transit, order) + messages.sum(sent => sent.body.grains(order))
  }

  if messages.last() is some(last) {
    earlier = messages[..messages.size - 1]
    adds_new_messages(transit, earlier, sender, first)
    before = with_messages(transit, earlier)
    prove every order: OrderId {
      carried_grains(before.with_entry(last.id, last), order)
        == carried_grains(before, order) + last.body.grains(order)
    }
  }
}

// Credit that hasn't come back is always in some job, or in some outbox.
proof fn credit_means_work(network: Network, order: OrderId) {
  claim if network.unfinished_grains(order) > 0 { network.has_work_left(order) }
}

proof fn work_holds_credit(network: Network, order: OrderId) {
  claim if network.has_work_left(order) { network.unfinished_grains(order) > 0 }

  prove every node in network.nodes {
    every slot in node.jobs.slots.items() { grains_in(slot, order) <= node.held_grains(order) }
  }
}

// So a return always has an origin to go to.
proof fn only_placed_orders_are_held(network: Network, at: NodeId) {
  require at < network.nodes.size
  claim every order: OrderId {
    if network.nodes[at].held_grains(order) > 0 { network.is_placed(order) }
  }
}

proof fn idle_without_credit(network: Network, node: Node) {
  require any each in network.nodes { identical(each, node) }
  require every order: OrderId { network.unfinished_grains(order) == 0 }
  claim node.jobs.is_empty()

  prove every slot in node.jobs.slots.items() { slot is none } by {
    if slot is some(job) { prove node.held_grains(job.first_order()) > 0 }
  }
}

proof fn carries_credit(network: Network, id: MessageId) {
  require network.in_transit.has(id)
  claim if network.in_transit.get(id) is some(message) and message.body is not :notice(_, _) {
    any order: OrderId { network.unfinished_grains(order) > 0 }
  }

  if network.in_transit.get(id) is some(message) and message.body is not :notice(_, _) {
    order = match message.body {
      :work(_, job, _) => job.first_order()
      :credit_return(named, _, _) | :notice(_, named) => named
    }

    prove message.body.grains(order) > 0
  }
}
