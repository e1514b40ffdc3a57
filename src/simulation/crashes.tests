import ../models/census { run_beside_census }
import ../models/worlds { World }

test "work that a crash interrupts is begun again" {
  var simulation = start(with_outages(two_regions, [outage("bank", 16, 100)]))
  expect simulation.orders_at(122) == "1/2"
  expect simulation.orders_at(none) == "complete at 123"
}

test "an origin remembers what came back before it crashed, and gets what it missed" {
  var simulation = start(with_outages(two_regions, [outage("shop", 17, 100)]))
  expect simulation.orders_at(118) == "3/4"
  expect simulation.orders_at(119) == "1/4"
  expect simulation.orders_at(none) == "complete at 147"
}

test "credit stays outstanding at a service that never restarts" {
  var simulation = start(with_outages(packing, [outage("van", 50)]))
  expect simulation.orders_at(none) == "1/4, 1/8, 1/4"
}

test "a service stays down if one outage begins just as another ends" {
  earlier = outage("shop", 12, 8)
  later = outage("shop", 20, 80)
  var simulation = start(with_outages(two_regions, each([earlier, later], [later, earlier])))
  expect simulation.ticks_of(event => event is :restarted(_)) == [100]
}

test "a crash after saving lets no packet out, and lasts for the downtime" {
  faults = `"crash_percent": 100, "downtime": {"min": 7, "max": 7}`
  json = with_faults(one_hop.replace("27", "30"), faults)

  // The message first leaves when the shop restarts, and again since the stock couldn't answer.
  var simulation = start(json)
  expect simulation.ticks_of(event => event is :sent_again(MessageId { sender: 0, .. })) == [8, 69]
}

test "a crash of any service at any tick only delays the orders" {
  service = each("europe", "america", "packer", "van", "mail")
  down_for = each(0, 40)
  for at in 0..190 {
    var simulation = start(with_outages(packing, [outage(service, at, down_for)]))
    run_beside_census(edit simulation)
    for index in 0..3 { expect simulation.status(index) is :complete(_) }
  }
}

test "orders complete even if a crash follows every step" {
  json = with_faults(two_regions, `"crash_percent": 100`)
  var simulation = start(json, each(0..20))
  run_beside_census(edit simulation)
  expect simulation.status(0) is :complete(_)

  // Four jobs are finished, and six messages are accepted.
  simulation = start(json)
  expect simulation.count_events(event => event is :crashed(_)) == 10
}

// The node that has to be running for this to happen.
fn actor(event: Event) -> NodeId? {
  match event {
    :placed(order) | :cancelled(order) | :ended(order) => order.origin
    :finished(node, _) | :accepted(node, _) | :ignored_repeat(node, _) | :restarted(node) => node
    :sent(message) => message.id.sender
    :sent_again(id) | :moved(id, _) => id.sender
    :lost(_) | :crashed(_) => none
  }
}

test "a service does nothing during an outage, or between a crash and its restart" (
  world: World,
  seed: Int,
) {
  var simulation = Simulation(Scenario(world.plan()), seed), is_down = [false; 3]
  while simulation.step(none) is some(events) {
    now = simulation.now()
    for event in events {
      if event is :crashed(node) { is_down[node] = true }
      if event is :restarted(node) { is_down[node] = false }
      node = actor(event) else continue
      expect not is_down[node]
      expect not world.crashes.any(
        ((id, at, down_for)) => id == node and at <= now < Int(at) + down_for
      )
    }
  }
}
