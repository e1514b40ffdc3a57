part of network

// Messages with fresh, consecutive numbers replace nothing that's in transit.
proof fn adds_new_messages(
  transit: SpecMap<MessageId, Message>,
  messages: [Message],
  sender: NodeId,
  first: Size,
) {
  require every at, sent in messages { sent.id.sender == sender and sent.id.number == first + at }
  require every id: MessageId {
    not (transit.has(id) and id.sender == sender and id.number >= first)
  }

  claim every id: MessageId {
    if id.sender == sender and first <= id.number < first + messages.size {
      identical(with_messages(transit, messages).get(id), some(messages[id.number - first]))
    } else {
      identical(with_messages(transit, messages).get(id), transit.get(id))
    }
  }

  claim every order: OrderId {
    carried_grains(with_messages(transit, messages), order)
      == carried_grains(transit, order) + messages.sum(sent => sent.body.grains(order))
  }

  if messages.last() is some(last) {
    earlier = messages[..messages.size - 1]
    adds_new_messages(transit, earlier, sender, first)
    before = with_messages(transit, earlier)
    prove not before.has(last.id)
    prove identical(with_messages(transit, messages), before.with_entry(last.id, last))
    prove every order: OrderId {
      carried_grains(before.with_entry(last.id, last), order)
        == carried_grains(before, order) + last.body.grains(order)
    }

    prove every order: OrderId {
      messages.sum(sent => sent.body.grains(order))
        == earlier.sum(sent => sent.body.grains(order)) + last.body.grains(order)
    }
  }
}

proof fn credit_means_work(network: Network, order: OrderId) {
  claim if network.unfinished_grains(order) > 0 { network.has_work_left(order) }

  entries = network.in_transit.entry_list()
  if network.nodes.find_where(node => node.held_grains(order) > 0) is some(at) {
    prove any job in network.nodes[at].jobs.items() { job.shares.grains(order) > 0 }
  } else if entries.find_where(entry => entry.value.body.grains(order) > 0) is some(at) {
    message = entries[at].value
    prove identical(network.in_transit.get(entries[at].key), some(message))
    prove identical(network.nodes[message.id.sender].outbox.get(message.id.number), some(message))
    prove network.has_work_left(order)
  } else {
    prove network.nodes.sum(node => node.held_grains(order)) == 0
    prove carried_grains(network.in_transit, order) == 0
  }
}

proof fn work_holds_credit(network: Network, order: OrderId) {
  claim network.unfinished_grains(order) >= 0
  claim if network.has_work_left(order) { network.unfinished_grains(order) > 0 }
}

proof fn only_placed_orders_are_held(network: Network, at: NodeId) {
  require at < network.nodes.size
  claim every order: OrderId {
    if network.nodes[at].held_grains(order) > 0 { network.is_placed(order) }
  }
}
