// The nodes, and the packets on the wire between them. The caller decides which packets are lost,
// repeated or delivered, and when each node works, so the claims here hold under any schedule.
import ./credit { Credit, unit }
import ./message { Message, MessageId }
import ./node { Node, Outcome, has_noted, has_readdressed, is_dropped, notifies_others, only_loses }
import ./queue { grains_in, total_grains }
import ./shares { NodeId, OrderId }

part proofs/network

must only panic explicitly

// Each copy of a message has its own word of cancelled orders, as of when it set out.
pub type Packet = message(Message, word: List<OrderId>) | acknowledgment(MessageId)

// Names one copy of a packet on the wire.
pub type Ticket = Size

pub type Network {
  pub readonly nodes: List<Node>,
  pub readonly wire: Map<Ticket, Packet>,
  pub readonly load: Size,  // the unfinished jobs, and the messages that are still to be accepted
  next_ticket: Ticket,
  moved_from: Map<MessageId, NodeId>,  // the first recipient of each piece of work that has moved

  // The messages that have been sent and not yet accepted. A message's credit is counted here once,
  // however many copies of it there are.
  in_transit: ProofOnly<SpecMap<MessageId, Message>>,
}
  // Every order's credit adds up to exactly one unit, and there's none for any other id.
  claim every order: OrderId {
    @unfinished_grains(order) + @returned_grains(order)
      == if @is_placed(order) { unit() } else { 0 }
  }

  // A message stays in its sender's outbox until it's accepted, so no loss or crash destroys it.
  claim every id, message in @in_transit {
    message.id == id
      and @is_genuine(message)
      and not @nodes[message.recipient()].accepted.has(id)
      and identical(@nodes[id.sender].outbox.get(id.number), some(message))
  }

  // Wherever work moves, no message is accepted by two nodes, or by one while it's still in
  // transit.
  claim every at, node in @nodes {
    every id in node.accepted {
      not @in_transit.has(id)
        and every other in 0..@nodes.size { other == at or not @nodes[other].accepted.has(id) }
    }
  }

  // Only old copies are withdrawn, so what's in an outbox can always be delivered.
  claim every node in @nodes {
    every _, message in node.outbox { not @is_withdrawn(message) }
  }
  claim every id, _ in @moved_from { @was_sent(id) }

  // The load counts each job and each message in transit once, and no copy or acknowledgment.
  claim @load == @nodes.sum(node => node.jobs.size) + @in_transit.size()

  claim every at, node in @nodes { node.id == at }
  claim every node in @nodes {
    every _, message in node.outbox { @is_genuine(message) }
  }
  claim every node in @nodes {
    every id in node.accepted { @was_sent(id) }
  }
  claim every _, packet in @wire {
    match packet {
      :message(message, _) => @is_genuine(message) or @is_withdrawn(message)
      :acknowledgment(id) => @was_sent(id) and not @in_transit.has(id)
    }
  }

  // A node only hears of an order that its origin has cancelled.
  claim every node in @nodes {
    every order in node.cancelled { @is_cancelled(order) }
  }
  claim every _, message in @in_transit {
    if message.body is :notice(_, order) { @is_cancelled(order) }
  }
  claim every _, packet in @wire {
    if packet is :message(_, word) {
      every order in word { @is_cancelled(order) }
    }
  }

  claim every ticket, _ in @wire { ticket < @next_ticket }

  // No step forgets a message, so a copy is known for a repeat however late it comes.
  claim every method {
    every message: Message {
      if (old self).has_accepted(message) { @has_accepted(message) }
    }
  }

  // No step forgets a move, so no work moves twice.
  claim every method {
    every id, from in old @moved_from { @moved_from.get(id) == from }
  }

  // No step forgets a cancel, so no order is cancelled twice.
  claim every method {
    @nodes.size == old @nodes.size and every at, node in old @nodes {
      every order in node.cancelled { @nodes[at].cancelled.has(order) }
    }
  }

  // What's outstanding never grows, and an order that has ended stays ended.
  claim every method {
    every order: OrderId {
      if (old self).is_placed(order) {
        @is_placed(order) and @unfinished_grains(order) <= (old self).unfinished_grains(order)
      }
    }
  }
  claim every method {
    every order: OrderId {
      if (old self).returned_grains(order) == unit() { @returned_grains(order) == unit() }
    }
  }

pub spec fn Network.is_cancelled(self, order: OrderId) -> Bool {
  order.origin < @nodes.size and @nodes[order.origin].cancelled.has(order)
}

pub spec fn Network.is_placed(self, order: OrderId) -> Bool {
  order.origin < @nodes.size and order.number < @nodes[order.origin].order_count
}

// The order's credit that's in a job at some node, or in a message that hasn't been accepted.
pub spec fn Network.unfinished_grains(self, order: OrderId) -> Int {
  @nodes.sum(node => node.held_grains(order)) + carried_grains(@in_transit, order)
}

spec fn carried_grains(messages: SpecMap<MessageId, Message>, order: OrderId) -> Int {
  claim result >= 0

  messages.entry_list().sum(entry => entry.value.body.grains(order))
}

spec fn Network.returned_grains(self, order: OrderId) -> Int {
  if order.origin < @nodes.size { @nodes[order.origin].returned.grains(order) } else { 0 }
}

pub spec fn Network.has_accepted(self, message: Message) -> Bool {
  message.recipient() < @nodes.size and @nodes[message.recipient()].accepted.has(message.id)
}

// The message can be transmitted from this node, and won't be taken for a repeat.
spec fn Network.is_ready(self, at: NodeId, sent: Message) -> Bool {
  sent.id.sender == at < @nodes.size
    and identical(@nodes[at].outbox.get(sent.id.number), some(sent))
    and not @has_accepted(sent)
}

spec fn Network.was_sent(self, id: MessageId) -> Bool {
  id.sender < @nodes.size and id.number < @nodes[id.sender].sent_count
}

// Either this is a true copy of a message in transit, or its recipient will see that it's a repeat.
spec fn Network.is_genuine(self, message: Message) -> Bool {
  @was_sent(message.id)
    and message.recipient() < @nodes.size
    and if @in_transit.get(message.id) is some(original) {
      identical(original, message)
    } else {
      @nodes[message.recipient()].accepted.has(message.id)
    }
}

pub fn Network.new(node_count: Size) -> Network {
  claim result.nodes.size == node_count and result.wire.is_empty() and result.load == 0
  claim every order: OrderId { not result.is_placed(order) }

  var nodes = List<Node>()
  for id in 0..node_count {
    invariant nodes.size == id
    invariant every at, node in nodes {
      node.id == at
        and node.order_count == 0
        and node.accepted.is_empty()
        and node.outbox.is_empty()
        and node.jobs.size == 0
        and node.cancelled.is_empty()
        and every order: OrderId {
          node.held_grains(order) == 0 and node.returned.grains(order) == 0
        }
    }

    nodes.push(Node(id))
  }

  Network {
    nodes,
    wire: Map(),
    load: 0,
    next_ticket: 0,
    moved_from: Map(),
    in_transit: proof_only(SpecMap<MessageId, Message>()),
  }
}

spec fn differs_only_at(before: Network, after: Network, at: NodeId) -> Bool {
  after.nodes.size == before.nodes.size and every other in 0..before.nodes.size {
    other == at or identical(after.nodes[other], before.nodes[other])
  }
}

pub fn Network.place_order(edit self, origin: NodeId) -> OrderId {
  require origin < @nodes.size
  claim not (old self).is_placed(result) and @is_placed(result)
  claim result.origin == origin and differs_only_at(old self, self, origin)
  claim identical(@wire, old @wire) and @load == old @load + 1

  // All of the new order's unit is outstanding, and no other order is touched.
  claim every order: OrderId {
    @unfinished_grains(order)
      == if order == result { unit() } else { (old self).unfinished_grains(order) }
  }

  @load += 1
  @nodes[origin].place_order()
}

// Has a node start on its oldest jobs, as one batch.
pub fn Network.start(edit self, at: NodeId, count: Size) {
  require at < @nodes.size, @nodes[at].jobs.batch_size == 0, 1 <= count <= @nodes[at].jobs.size
  require @nodes[at].to_drop.is_empty()
  claim moves_nothing(old self, self, at) and @nodes[at].jobs.batch_size == count
  claim every order in @nodes[at].cancelled { @nodes[at].jobs.batch_grains(order) == 0 }

  @nodes[at].start(count)
}

// Has a node give up any batch that it was working on when it crashed.
pub fn Network.interrupt(edit self, at: NodeId) {
  require at < @nodes.size
  claim moves_nothing(old self, self, at) and @nodes[at].jobs.batch_size == 0

  @nodes[at].interrupt()
}

spec fn moves_nothing(before: Network, after: Network, at: NodeId) -> Bool {
  at < before.nodes.size
    and differs_only_at(before, after, at)
    and identical(after.nodes[at].jobs.slots, before.nodes[at].jobs.slots)
    and identical(after.nodes[at].outbox, before.nodes[at].outbox)
    and identical(after.wire, before.wire)
    and after.load == before.load
}

// The load that finishing a node's batch would leave.
pub fn Network.load_after(self, at: NodeId, outcome: Outcome) -> i128 {
  require at < @nodes.size, @nodes[at].jobs.batch_size >= 1

  @load - @nodes[at].jobs.batch_size + outcome.message_count()
}

// Has a node finish its batch. The new messages wait in its outbox until they're transmitted.
pub fn Network.finish(edit self, at: NodeId, outcome: Outcome) -> List<Message> {
  require at < @nodes.size, @nodes[at].jobs.batch_size >= 1
  require outcome.sent.all(burst => burst.target.to < @nodes.size)
  proved require @nodes[at].is_outcome(outcome)
  claim differs_only_at(old self, self, at) and identical(@wire, old @wire)
  claim identical(@nodes[at].jobs.slots.items(), (old @nodes)[at].jobs.waiting())
  claim @load == (old self).load_after(at, outcome)
  claim (old @nodes)[at].sends_all_work(outcome.bursts, outcome.declined, result)
  claim every i, sent in result {
    (old @nodes)[at].may_send(outcome.bursts, outcome.declined, i, sent.body)
  }

  // The caller is told of every message, since one that it didn't transmit would strand its credit.
  claim every order: OrderId {
    result.sum(sent => sent.body.grains(order))
      == total_grains((old @nodes)[at].jobs.batch(), order)
  }

  claim every sent in result { @is_ready(at, sent) }

  // Credit that's sent back doesn't count until it arrives.
  claim every order: OrderId {
    @unfinished_grains(order) == (old self).unfinished_grains(order)
  }

  proof only_placed_orders_are_held(self, at)
  @load -= @nodes[at].jobs.batch_size
  messages = @nodes[at].finish(outcome)

  // So nothing new in transit tells of a cancel.
  prove every sent in messages { sent.body is not :notice(_, _) }
  prove every sent in messages { sent.recipient() < @nodes.size }
  proof adds_new_messages(@in_transit, messages, at, (old @nodes)[at].sent_count)
  @in_transit = proof_only(with_messages(@in_transit, messages))
  @load = plus_messages(@load, messages)
  prove every sent in messages { @is_genuine(sent) }
  prove every _, sent in @nodes[at].outbox { @is_genuine(sent) }
  messages
}

// Has an order's origin cancel it, and returns the notices. Returns none if it's too late for that.
pub fn Network.cancel(edit self, order: OrderId) -> List<Message>? {
  require order.origin < @nodes.size
  claim (result is none)
    == ((old self).is_cancelled(order) or (old self).returned_grains(order) == unit())
  claim differs_only_at(old self, self, order.origin) and identical(@wire, old @wire)
  claim identical(@nodes[order.origin].jobs, (old @nodes)[order.origin].jobs)
  claim if result is some(notices) {
    every sent in notices { @is_ready(order.origin, sent) }
  }

  claim match result {
    none => identical(@nodes, old @nodes) and @load == old @load
    some(notices) =>
      notifies_others(notices, order, @nodes.size) and @load == old @load + notices.size
  }

  claim every other: OrderId {
    @is_cancelled(other)
      == ((old self).is_cancelled(other) or other == order and result is not none)
  }

  claim every other: OrderId {
    @unfinished_grains(other) == (old self).unfinished_grains(other)
  }

  notices = try @nodes[order.origin].cancel(order, @nodes.size)
  prove every sent in notices { sent.recipient() < @nodes.size }
  prove every other: OrderId { notices.sum(sent => sent.body.grains(other)) == 0 }
  proof adds_new_messages(@in_transit, notices, order.origin, (old @nodes)[order.origin].sent_count)
  @in_transit = proof_only(with_messages(@in_transit, notices))
  prove every sent in notices { @is_genuine(sent) }
  prove every _, sent in @nodes[order.origin].outbox { @is_genuine(sent) }
  @load = plus_messages(@load, notices)
  notices
}

// Has a node take the orders that it knows to be cancelled out of its waiting jobs.
pub fn Network.drop_cancelled(edit self, at: NodeId) -> List<Message> {
  require at < @nodes.size
  claim differs_only_at(old self, self, at) and identical(@wire, old @wire)
  claim @nodes[at].to_drop.is_empty() and @load <= old @load + result.size
  claim every order in @nodes[at].cancelled { @nodes[at].jobs.waiting_grains(order) == 0 }
  claim every sent in result { @is_ready(at, sent) }
  claim only_loses((old @nodes)[at].jobs, @nodes[at].jobs, @nodes[at].cancelled)
  claim every sent in result {
    is_dropped(sent.body, (old @nodes)[at].jobs, @nodes[at].cancelled)
  }

  claim every order: OrderId {
    @unfinished_grains(order) == (old self).unfinished_grains(order)
  }

  proof only_placed_orders_are_held(self, at)
  @load -= @nodes[at].jobs.size
  messages = @nodes[at].drop_cancelled()
  prove every sent in messages { sent.recipient() < @nodes.size }
  proof adds_new_messages(@in_transit, messages, at, (old @nodes)[at].sent_count)
  @in_transit = proof_only(with_messages(@in_transit, messages))
  @load = plus_messages(@load + @nodes[at].jobs.size, messages)
  prove every sent in messages { @is_genuine(sent) }
  prove every _, sent in @nodes[at].outbox { @is_genuine(sent) }
  messages
}

fn plus_messages(load: Size, messages: [Message]) -> Size {
  Size.of(load + messages.size) else panic("no run holds 2^56 jobs and messages")
}

spec fn with_messages(
  transit: SpecMap<MessageId, Message>,
  messages: [Message],
) -> SpecMap<MessageId, Message> {
  last = messages.last() else return transit
  with_messages(transit, messages[..messages.size - 1]).with_entry(last.id, last)
}

// True for work that has never moved, and that its recipient hasn't accepted. It's not enough that
// no acknowledgment came, since that may have been lost, and the work would then be done twice.
pub fn Network.can_move(self, id: MessageId) -> Bool {
  require id.sender < @nodes.size
  claim result
    == (@in_transit.get(id) is some(sent)
      and sent.body is :work(_, _, _)
      and not @moved_from.has(id))

  @nodes[id.sender].outbox.get(id.number) is some(message)
    and message.body is :work(to, _, _)
    and not @nodes[to].accepted.has(id)
    and not @moved_from.has(id)
}

// Takes a piece of work away from its recipient, and addresses it to another node. It waits in its
// sender's outbox until it's transmitted.
pub fn Network.move(edit self, id: MessageId, to: NodeId) {
  require id.sender < @nodes.size, to < @nodes.size, @can_move(id)
  require to != @nodes[id.sender].outbox[id.number].recipient()
  claim has_readdressed((old @nodes)[id.sender], @nodes[id.sender], id.number, to)
  claim @is_ready(id.sender, @nodes[id.sender].outbox[id.number]) and @moved_from.has(id)
  claim differs_only_at(old self, self, id.sender) and identical(@wire, old @wire)
  claim @load == old @load
  claim every order: OrderId {
    @unfinished_grains(order) == (old self).unfinished_grains(order)
  }

  @moved_from[id] = @nodes[id.sender].outbox[id.number].recipient()
  @nodes[id.sender].readdress(id.number, to)
  @in_transit = proof_only(@in_transit.with_entry(id, @nodes[id.sender].outbox[id.number]))
}

// True for a copy that set out before its work moved. It can only be lost, or two nodes would have
// the same credit.
pub fn Network.is_withdrawn(self, message: Message) -> Bool {
  @moved_from.get(message.id) == message.recipient()
}

// Puts a copy of a message from its sender's outbox on the wire.
pub fn Network.transmit(edit self, id: MessageId) -> Ticket {
  require id.sender < @nodes.size, @nodes[id.sender].outbox.has(id.number)
  claim identical(@nodes, old @nodes) and adds_only(old @wire, @wire, result)
  claim @wire[result] is :message(sent, _) and identical(sent, @nodes[id.sender].outbox[id.number])

  // Work never sets out for an order that its sender knows is cancelled, without word of that.
  claim @wire[result] is :message(sent, word) and every order: OrderId {
    word.has(order) == (sent.body.work_grains(order) > 0 and @nodes[id.sender].cancelled.has(order))
  }

  message = @nodes[id.sender].outbox[id.number]
  put(edit @wire, edit @next_ticket, :message(message, @nodes[id.sender].word_for(message)))
}

// The wire has one new packet, and keeps all that it had.
spec fn adds_only(before: Map<Ticket, Packet>, after: Map<Ticket, Packet>, added: Ticket) -> Bool {
  not before.has(added) and after.has(added) and every other: Ticket {
    other == added or identical(after.get(other), before.get(other))
  }
}

fn put(edit wire: Map<Ticket, Packet>, edit next_ticket: Ticket, take packet: Packet) -> Ticket {
  ticket = next_ticket
  next_ticket += 1
  wire[ticket] = packet
  ticket
}

// Puts a second copy of a packet on the wire.
pub fn Network.repeat(edit self, ticket: Ticket) -> Ticket {
  require @wire.has(ticket)
  claim identical(@nodes, old @nodes) and adds_only(old @wire, @wire, result)
  claim identical(@wire[result], @wire[ticket])

  put(edit @wire, edit @next_ticket, @wire[ticket])
}

// Takes a packet off the wire, and returns it.
pub fn Network.lose(edit self, ticket: Ticket) -> ignorable Packet? {
  claim identical(@nodes, old @nodes) and not @wire.has(ticket)
  claim every other: Ticket {
    other == ticket or identical(@wire.get(other), (old @wire).get(other))
  }

  @wire.swap_remove(ticket)
}

pub type Delivery =
  | accepted(acknowledgment: Ticket)
  | ignored_repeat(acknowledgment: Ticket)
  | acknowledged

// Hands a packet to the node that it's for. That node answers a message with an acknowledgment.
pub fn Network.deliver(edit self, ticket: Ticket) -> Delivery {
  require @wire.has(ticket)
  require not (@wire[ticket] is :message(message, _) and @is_withdrawn(message))
  claim not @wire.has(ticket) and @load <= old @load

  // A message is accepted the first time that it arrives, and after that it changes no node.
  claim if (old @wire)[ticket] is :message(message, word) {
    if (old self).has_accepted(message) {
      result is :ignored_repeat(_) and identical(@nodes, old @nodes)
    } else {
      result is :accepted(_) and takes_in(old self, self, message, word)
    }
  }

  // Even a repeat is acknowledged, or its sender might retry for ever.
  claim if (old @wire)[ticket] is :message(message, _) {
    result is :accepted(reply) | :ignored_repeat(reply)
      and @wire.get(reply) is some(:acknowledgment(id))
      and id == message.id
  }

  claim if (old @wire)[ticket] is :acknowledgment(id) {
    result is :acknowledged and clears(old self, self, id)
  }

  claim every other, packet in old @wire {
    other == ticket or identical(@wire.get(other), some(packet))
  }

  packet = @wire.swap_remove(ticket) else panic("the packet is on the wire")
  prove every _, other in @wire {
    if other is :acknowledgment(id) { not @in_transit.has(id) }
  }

  match packet {
    :message(message, word) => {
      is_new = @nodes[message.recipient()].receive(message, word)
      @in_transit = proof_only(@in_transit.without(message.id))
      if is_new and message.body is not :work(_, _, _) { @load -= 1 }
      reply = put(edit @wire, edit @next_ticket, :acknowledgment(message.id))
      prove every _, other in @wire {
        if other is :acknowledgment(id) { not @in_transit.has(id) }
      }

      if is_new { :accepted(reply) } else { :ignored_repeat(reply) }
    }
    :acknowledgment(id) => {
      @nodes[id.sender].acknowledge(id.number)
      :acknowledged
    }
  }
}

// Work joins its recipient's queue, and a return is counted in full, for its own order alone.
spec fn takes_in(before: Network, after: Network, message: Message, word: [OrderId]) -> Bool {
  at = message.recipient()
  after.has_accepted(message)
    and differs_only_at(before, after, at)
    and identical(after.nodes[at].outbox, before.nodes[at].outbox)
    and has_noted(before.nodes[at], after.nodes[at], message, word)
    and match message.body {
      :work(_, job, _) => identical(
        after.nodes[at].jobs.slots.items(),
        before.nodes[at].jobs.slots.items() + [some(job)],
      )
      :credit_return(_, _, _) | :notice(_, _) =>
        identical(after.nodes[at].jobs.slots.items(), before.nodes[at].jobs.slots.items())
    }
    and every order: OrderId {
      after.returned_grains(order)
        == before.returned_grains(order) + message.body.return_grains(order)
    }
}

// An acknowledgment takes its message out of the sender's outbox, and moves no credit.
spec fn clears(before: Network, after: Network, id: MessageId) -> Bool {
  if id.sender >= before.nodes.size or not differs_only_at(before, after, id.sender) {
    return false
  }

  was = before.nodes[id.sender]
  now = after.nodes[id.sender]
  not now.outbox.has(id.number)
    and identical(now.jobs, was.jobs)
    and identical(now.returned, was.returned)
}

// True if some job, or some message that hasn't been accepted yet, is for this order.
pub spec fn Network.has_work_left(self, order: OrderId) -> Bool {
  any node in @nodes {
    (any slot in node.jobs.slots.items() { grains_in(slot, order) > 0 })
      or any _, message in node.outbox {
        message.body.grains(order) > 0 and not @nodes[message.recipient()].accepted.has(message.id)
      }
  }
}

// The origin answers from its own records alone, and yet it's right about the whole network.
pub fn Network.has_ended(self, order: OrderId) -> Bool {
  require order.origin < @nodes.size
  claim result == (@is_placed(order) and not @has_work_left(order))

  proof credit_means_work(self, order)
  proof work_holds_credit(self, order)
  @nodes[order.origin].has_ended(order)
}

pub fn Network.outstanding(self, order: OrderId) -> Credit {
  require order.origin < @nodes.size, order.number < @nodes[order.origin].order_count
  claim result.grains() == @unfinished_grains(order)

  @nodes[order.origin].outstanding(order)
}

// The harm that credit is there to prevent, stated without it: once every order has ended, no
// node has a job of any kind, and no message but a notice is still to be accepted.
pub proof fn nothing_outlives_the_orders(network: Network) {
  require every order: OrderId {
    if network.is_placed(order) { network.nodes[order.origin].has_ended(order) }
  }

  claim every node in network.nodes { node.jobs.is_empty() }
  claim every node in network.nodes {
    every _, message in node.outbox {
      message.body is :notice(_, _) or network.nodes[message.recipient()].accepted.has(message.id)
    }
  }

  prove every node in network.nodes { node.jobs.is_empty() } by {
    idle_without_credit(network, node)
  }

  prove every id, message in network.in_transit { message.body is :notice(_, _) } by {
    carries_credit(network, id)
  }
}
