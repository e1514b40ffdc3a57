test "a packet takes any time in its range, and no other" {
  var seen = Set<Tick>()
  for seed in 0..50 {
    var simulation = start(one_hop, seed)
    seen.extend(simulation.ticks_of(event => event is :accepted(1, _)))
  }

  expect seen.keys().sorted() == [28, 29, 30, 31]
}

test "repeating every packet changes nothing that the origin knows" {
  json = with_faults(two_regions, `"repeat_percent": 100`)
  var simulation = start(json)
  expect simulation.orders_at(71) == "1/4"
  expect simulation.orders_at(none) == "complete at 72"

  simulation = start(json)
  expect simulation.count_events(event => event is :ignored_repeat(_, _)) == 6
}

test "an order gets through a network that loses 99 packets in 100" {
  var simulation = start(with_faults(two_regions, `"loss_percent": 99`))
  expect simulation.count_events(event => event is :lost(_)) > 1000
  expect simulation.status(0) is :complete(_)
}

test "packets are lost and repeated about as often as the scenario says" {
  json = one_hop.replace(`{"to": "stock"}`, `{"to": "stock", "count": {"min": 1000, "max": 1000}}`)

  // Each of 2,000 messages is sent until one copy has got through and been acknowledged.
  var simulation = start(with_faults(json, `"loss_percent": 50`))
  expect 3700 < simulation.count_events(event => event is :lost(:message(_, _))) < 4300

  simulation = start(with_faults(json, `"repeat_percent": 25`))
  expect 430 < simulation.count_events(event => event is :ignored_repeat(_, _)) < 570
}
