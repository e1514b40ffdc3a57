test "an order that's cancelled before its origin is back is placed, and no work is done for it" {
  json = with_cancel(with_orders(lone_packer, "packer", [5, 6]), "o0", each(5, 9, 20))
  var simulation = start(with_outages(json, [outage("packer", 0, 20)]))
  expect simulation.orders_at(19) == "not placed, not placed"
  expect simulation.orders_at(20) == "cancelling 1, 1"
  expect simulation.orders_at(none) == "cancelled at 21, complete at 31"
}

test "an origin that restarts cancels before it begins its batch again" {
  json = with_cancel(with_orders(lone_packer, "packer", [0, 0, 0, 0, 0]), "o0", 7)
  var simulation = start(with_outages(json, [outage("packer", 5, 15)]))
  expect simulation.orders_at(19) == "1, 1, 1, 1, 1"
  expect simulation.orders_at(none) == "cancelled at 21{", complete at 31".repeat(4)}"
}

test "an origin that restarts cancels before it sends work again or moves it" {
  outages = [outage("shop", 5, 15), outage("courier", 0, each<Int?>(15, none))]
  var simulation = start(with_outages(with_cancel(two_couriers, "A", each(10, 20)), outages))
  expect simulation.orders_at(none) == "cancelled at 40"
}

test "a job that's gone doesn't fill a batch, and the wait goes on while another is left" {
  json = lone_packer.replace(`"batch_size": 5`, `"batch_size": 3, "batch_wait": 50`)
  var simulation = start(with_cancel(with_orders(json, "packer", [0, 10, 30]), "o0", 20))
  expect simulation.orders_at(none) == "cancelled at 21, complete at 61, complete at 61"
}

test "a cancel and a crash at any ticks end the cancelled order, and only delay the others" {
  service = each("europe", "packer", "van")
  for cancel_at in 0..32 by 3 {
    for at in 0..32 by 2 {
      json = with_cancel(packing, "A", cancel_at)
      var simulation = start(with_outages(json, [outage(service, at, 4)]))
      while simulation.step(none) is not none {}
      expect simulation.status(0) is :complete(_) | :cancelled(_)
      expect simulation.status(1) is :complete(_) and simulation.status(2) is :complete(_)
    }
  }
}
