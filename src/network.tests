import ./burst { Target }

fn Network.do_batch(edit self, at: NodeId, count: Size, targets: [NodeId]) -> List<Message> {
  @start(at, count)
  @finish(at, @nodes[at].route_batch(targets.map(to => Target { to }), Set(), _ => 1))
}

// Carries a message to its recipient, and the acknowledgment back.
fn Network.carry(edit self, id: MessageId) {
  match @deliver(@transmit(id)) {
    :accepted(reply) | :ignored_repeat(reply) => expect @deliver(reply) == :acknowledged
    :acknowledged => panic("a message was sent")
  }
}

test "a message whose acknowledgment was lost is sent again, and counts once" {
  var network = Network(2)
  order = network.place_order(0)
  network.carry(network.do_batch(0, 1, [1, 1])[0].id)
  half = network.do_batch(1, 1, [])[0].id

  :accepted(reply) = network.deliver(network.transmit(half)) else panic("the return is new")
  network.lose(reply)
  expect network.deliver(network.transmit(half)) is :ignored_repeat(_)
  expect "{network.outstanding(order)}" == "1/2" and not network.has_ended(order)
}

test "copies that arrive after an order has ended start nothing and count for nothing" {
  var network = Network(2)
  order = network.place_order(0)
  work = network.do_batch(0, 1, [1])[0].id
  late_work = network.transmit(work)
  network.carry(work)
  credit_return = network.do_batch(1, 1, [])[0].id
  late_return = network.transmit(credit_return)
  network.carry(credit_return)
  expect network.has_ended(order)

  for late in [network.repeat(late_return), late_return, late_work] {
    expect network.deliver(late) is :ignored_repeat(_)
    expect network.has_ended(order) and network.nodes.all(node => node.jobs.is_empty())
  }
}

test "work that moves keeps its number and its job, and the copies that had set out are withdrawn" {
  var network = Network(3)
  order = network.place_order(0)
  work = network.do_batch(0, 1, [1, 1])[1]
  :work(_, job, _) = work.body else panic("the batch has targets")

  network.move(work.id, 2)
  moved = network.nodes[0].outbox[work.id.number]
  expect moved == Message { id: work.id, body: :work(2, job, none) }
  expect network.is_withdrawn(work) and not network.is_withdrawn(moved)
  expect network.load == 2 and not network.can_move(work.id)

  network.carry(work.id)
  network.carry(network.do_batch(2, 1, [])[0].id)
  expect "{network.outstanding(order)}" == "1/2" and network.is_withdrawn(work)
}

test "work can't move once it's accepted, even with no acknowledgment, and no other message can" {
  var network = Network(3)
  order = network.place_order(0)
  work = network.do_batch(0, 1, [1])[0].id
  expect network.can_move(work)

  :accepted(reply) = network.deliver(network.transmit(work)) else panic("the work is new")
  network.lose(reply)
  expect not network.can_move(work)

  notices = network.cancel(order) else panic("the order is under way")
  expect not network.can_move(notices[0].id)
  expect not network.can_move(network.do_batch(1, 1, [])[0].id)
}

test "a service only hears the word in the copy that it accepts" {
  var network = Network(2)
  orders = List.filled_by(3, _ => network.place_order(0))
  work = network.do_batch(0, 2, [1])[0].id
  before = network.transmit(work)
  for order in orders[1..] { expect network.cancel(order) is not none }
  after = network.repeat(network.transmit(work))

  is_overtaken = each(false, true)
  expect network.deliver(if is_overtaken { after } else { before }) is :accepted(_)
  expect network.deliver(if is_overtaken { before } else { after }) is :ignored_repeat(_)
  expect orders.map(order => network.nodes[1].cancelled.has(order)) == [false, is_overtaken, false]
}

type Three = Int where 0 <= it <= 2

type Move =
  | place(Three)
  | finish(at: Three, count: u8, targets: List<Three>)
  | cancel(choice: u8)
  | transmit(at: Three, choice: u8)
  | move_work(at: Three, choice: u8, to: Three)
  | repeat(u8)
  | lose(u8)
  | deliver(u8)

fn pick(keys: [Size], choice: u8) -> Size? {
  if keys.is_empty() { none } else { keys[Int(choice) % keys.size] }
}

fn Network.land(edit self, ticket: Ticket) {
  if @wire[ticket] is :message(message, _) and @is_withdrawn(message) { return @lose(ticket) }
  _ = @deliver(ticket)
}

// A move that isn't possible yet does nothing.
fn Network.play(edit self, move: Move, edit orders: List<OrderId>) {
  match move {
    :place(at) => orders.push(@place_order(at))
    :finish(at, count, targets) => if not @nodes[at].jobs.is_empty() {
      _ = @do_batch(
        at,
        1 + Int(count) % @nodes[at].jobs.size,
        targets.map(target => NodeId(target)),
      )
    }
    :cancel(choice) => _ = @cancel(orders[Int(choice) % orders.size])
    :transmit(sender, choice) => if pick(@nodes[sender].outbox.keys(), choice) is some(number) {
      _ = @transmit(MessageId { sender, number })
    }
    :move_work(sender, choice, to) => if pick(@nodes[sender].outbox.keys(), choice)
        is some(number) {
      id = MessageId { sender, number }
      if @can_move(id) and to != @nodes[sender].outbox[number].recipient() { @move(id, to) }
    }
    :repeat(choice) => if pick(@wire.keys(), choice) is some(ticket) { _ = @repeat(ticket) }
    :lose(choice) => if pick(@wire.keys(), choice) is some(ticket) { @lose(ticket) }
    :deliver(choice) => if pick(@wire.keys(), choice) is some(ticket) { @land(ticket) }
  }

  for at in 0..@nodes.size { _ = @drop_cancelled(at) }
}

fn Network.carry_everything(edit self) {
  for sender in 0..@nodes.size {
    for number in @nodes[sender].outbox.keys() { @carry(MessageId { sender, number }) }
  }
}

test "whatever the nodes and the wire have done, every order can still end" (moves: List<Move>) {
  var network = Network(3), orders = List<OrderId>()
  for origin in 0..3 { network.play(:place(origin), edit orders) }
  for move in moves { network.play(move, edit orders) }

  network.carry_everything()
  for order in orders {
    has_job = network.nodes.any(
      node => node.jobs.slots.any(slot => slot is some(job) and job.shares.by_order.has(order))
    )
    expect network.has_ended(order) == not has_job
  }

  for at in 0..3 {
    _ = network.drop_cancelled(at)
    if not network.nodes[at].jobs.is_empty() {
      _ = network.do_batch(at, network.nodes[at].jobs.size, [])
    }
  }

  network.carry_everything()
  for stale in network.wire.keys() { network.land(stale) }
  expect orders.all(order => network.has_ended(order))
}
