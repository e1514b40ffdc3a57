// Finishes the batch, with one message for each of these nodes.
fn Node.finish_to(edit self, targets: [NodeId], declined: [OrderId] = []) -> List<Message> {
  @finish(@route_batch(targets.map(to => Target { to }), Set.of(declined), _ => 1))
}

fn Node.do_batch(edit self, count: Size, targets: [NodeId]) -> List<Message> {
  @start(count)
  @finish_to(targets)
}

// Places an order at the origin, and sends `count` messages for it to node 1.
fn fan_out(edit origin: Node, count: Size) -> (OrderId, List<Message>) {
  order = origin.place_order()
  (order, origin.do_batch(1, List.filled(count, NodeId(1))))
}

// Has a service do one message's work, and returns the message that gives its credit back.
fn work_on(edit service: Node, message: Message) -> Message {
  expect service.receive(message)
  [credit_return] = service.do_batch(1, []) else panic("one order has one return")
  credit_return
}

test "an order ends when its last share comes back" {
  var origin = Node(0), service = Node(1)
  (order, messages) = fan_out(edit origin, 3)
  for at, outstanding in ["1", "1/2", "1/4"] {
    expect "{origin.outstanding(order)}" == outstanding and not origin.has_ended(order)
    expect origin.receive(work_on(edit service, messages[at]))
  }

  expect origin.has_ended(order) and origin.outstanding(order).is_zero()
}

test "a repeated return counts once" {
  var origin = Node(0), service = Node(1)
  (order, messages) = fan_out(edit origin, 2)
  half = work_on(edit service, messages[0])
  expect origin.receive(half)
  expect not origin.receive(half)
  expect "{origin.outstanding(order)}" == "1/2" and not origin.has_ended(order)
}

test "a repeated message is worked on once, even after its job is finished" {
  var origin = Node(0), service = Node(1)
  (_, messages) = fan_out(edit origin, 1)
  _ = work_on(edit service, messages[0])
  expect not service.receive(messages[0])
  expect service.jobs.is_empty()
}

test "a batch returns each share to its own order" {
  var europe = Node(0), batcher = Node(1), america = Node(2)
  (first, first_messages) = fan_out(edit europe, 2)
  (second, second_messages) = fan_out(edit america, 4)
  expect batcher.receive(first_messages[0]) and batcher.receive(second_messages[0])

  returns = batcher.do_batch(2, [])
  expect returns.map(message => message.recipient()) == [0, 2]
  expect europe.receive(returns[0]) and america.receive(returns[1])
  expect "{europe.outstanding(first)}" == "1/2" and "{america.outstanding(second)}" == "3/4"
}

test "each target of a batch gets a part of each order's share, and the first get the most" {
  var origin = Node(0)
  first = origin.place_order()
  second = origin.place_order()
  left_out = origin.place_order()

  sent = origin.do_batch(2, [3, 1, 2]).map(message => {
    :work(to, job, _) = message.body else panic("the batch has targets")
    "{to}: {[first, second, left_out].map(order => "{job.shares.share_of(order)}").join(" ")}"
  })

  expect sent == ["3: 1/2 1/2 0", "1: 1/4 1/4 0", "2: 1/4 1/4 0"]
}

test "a message stays in the outbox until it's acknowledged" {
  var origin = Node(0)
  _ = fan_out(edit origin, 2)
  origin.acknowledge(0)
  origin.acknowledge(0)
  expect origin.outbox.keys() == [1]
}

test "a batch that's interrupted is begun again, and may then take more jobs" {
  var origin = Node(0)
  first = origin.place_order()
  origin.start(1)
  second = origin.place_order()
  expect origin.jobs.batch_orders().keys() == [first]

  origin.interrupt()
  origin.start(2)
  expect origin.jobs.batch_orders().keys() == [first, second]
  expect origin.finish_to([]).size == 2 and origin.jobs.is_empty()
}

// Describes what each message returns, with the order's number.
fn returns_in(messages: [Message]) -> List<Text> {
  messages.filter_map(message => {
    :credit_return(order, amount, fate) = message.body else return none
    "{amount} of {order.number} {fate.name}"
  })
}

test "an origin sends a notice to each other node, once, and only while credit is out" {
  var origin = Node(1)
  order = origin.place_order()
  expect origin.cancel(order, 4)?.map(notice => notice.recipient()) == [0, 2, 3]
  expect origin.cancel(order, 4) is none

  origin = Node(0)
  finished = origin.place_order()
  expect origin.receive(origin.do_batch(1, [])[0])
  expect origin.cancel(finished, 4) is none and origin.cancelled.is_empty()
}

test "a node that has heard drops what waits in one return, and then what arrives later" {
  var origin = Node(0), service = Node(1)
  (order, messages) = fan_out(edit origin, 4)
  for message in messages[..3] { expect service.receive(message) }
  service.start(1)

  notices = origin.cancel(order, 2) else panic("the order is under way")
  expect service.receive(notices[0])
  expect returns_in(service.drop_cancelled()) == ["1/2 of 0 dropped"]
  expect service.receive(messages[3])
  expect returns_in(service.drop_cancelled()) == ["1/4 of 0 dropped"]

  service.interrupt()
  expect returns_in(service.drop_cancelled()) == ["1/4 of 0 dropped"]
  expect service.jobs.is_empty() and service.drop_cancelled().is_empty()
}

test "a cancelled share in a batch is only dropped if there was more to do, and not if it's declined" {
  var origin = Node(0)
  orders = List.filled_by(3, _ => origin.place_order())
  origin.start(3)
  for order in orders[..2] { expect origin.cancel(order, 1) is some([]) }
  expect origin.drop_cancelled().is_empty()

  var at_the_end = copy origin
  expect returns_in(at_the_end.finish_to([], declined: [orders[1]]))
    == ["1 of 0 done", "1 of 1 declined", "1 of 2 done"]

  sent = origin.finish_to([0], declined: [orders[1]])
  expect returns_in(sent) == ["1 of 0 dropped", "1 of 1 declined"]
  expect sent[0].body is :work(_, job, _) and job.shares.by_order.keys() == [orders[2]]
}
