import ../models/worlds { NodeNumber, World }
import ../waitlists { postponed_at }

test "a reliable network needs no retries" {
  var simulation = start(packing)
  expect simulation.count_events(event => event is :sent_again(_) | :lost(_)) == 0
}

test "a message is sent again after the slowest round trip, or once its recipient is back" {
  (down_for, again_at) = each((40, 62), (500, 500))
  var simulation = start(with_outages(one_hop, [outage("stock", 0, down_for)]))
  expect simulation.ticks_of(event => event is :sent_again(_)) == [again_at]
}

test "retries for a service that's down don't pile up when their sender keeps restarting" {
  var simulation = stranded(1)
  expect simulation.count_events(event => event is :restarted(_)) == 200
  expect postponed_at(simulation.waitlists, 1).size == 200
}

test "an order or a message waits for a service only once, however often anything restarts" (
  world: World,
  last_crash: (NodeNumber, u8)?,
  seed: Int,
) {
  var simulation = world.start_with(last_crash, seed)
  while simulation.step(none) is not none {
    for node, process in simulation.processes {
      postponed = postponed_at(simulation.waitlists, node)
      messages = postponed.filter(each => each is :message(_))
      waiting = messages.map(each => "{each}") + process.due_orders.map(index => "{index}")
      expect Set.of(waiting).size == waiting.size == postponed.size
    }
  }
}

test "work that was accepted doesn't move, even if the acknowledgment was lost" {
  (down_for, expected) = each<(Int?, Str)>((none, "1"), (85, "complete at 210"))
  json = with_outages(two_couriers, [outage("shop", 20, 5), outage("courier", 15, down_for)])
  var simulation = start(json)
  expect simulation.count_events(event => event is :moved(_, _)) == 0
  expect simulation.orders_at(none) == expected
}

test "a copy that reaches its service after the work has moved is lost" {
  // The shop restarts at tick 4 and moves the work, and the courier is back before the copy comes.
  var simulation =
    start(with_outages(two_couriers, [outage("shop", 2, 2), outage("courier", 3, 5)]))
  expect simulation.ticks_of(event => event is :lost(_)) == [11]
  expect simulation.orders_at(none) == "complete at 25"
  expect simulation.network.nodes[1].accepted.is_empty()
}

test "each piece of work goes to its own route's standby" {
  routes = `"standby": "van", "count": {"min": 2, "max": 2}}, {"to": "courier"},`
    + `{"to": "courier", "standby": "bike"`
  json = two_couriers
    .replace(`"standby": "van"`, routes)
    .replace(`{"name": "van"}`, `{"name": "van"}, {"name": "bike"}`)
  var simulation = start(with_outages(json, [outage("courier", 0)]))
  expect simulation.orders_at(22) == "1"
  outbox = simulation.network.nodes[0].outbox
  expect List.filled_by(4, number => outbox[number].recipient()) == [2, 2, 1, 3]
}

test "work that moves keeps its place in the chain, and the count for the limit" {
  (max_hops, expected) = each((1, ""), (2, "shop"))
  route = "\"name\": \"van\", \"sends\": [\{\"to\": \"shop\", \"max_hops\": {max_hops}}]"
  json = with_outages(two_couriers.replace(`"name": "van"`, route), [outage("courier", 0)])
  var simulation = Simulation(Scenario.read(json), 1, limit: 1)
  expect simulation.work_sent_by(2) == expected
  expect simulation.status(0) is :complete(_)
}

test "work that waited for two services is sent once when both are back" {
  (courier_back, van_back) = each((50, 51), (51, 50), (50, 50))
  outages = [outage("van", 0, van_back), outage("courier", 0, courier_back)]
  var simulation = start(with_outages(two_couriers, outages))
  expect simulation.ticks_of(event => event is :sent_again(_) | :moved(_, _)) == [50]
}

test "work doesn't move in the tick in which its service restarts, whichever is listed first" {
  shop = outage("shop", 5, 45)
  courier = each(outage("courier", 0, 50), outage("courier", 50, 0))
  var simulation = start(with_outages(two_couriers, each([shop, courier], [courier, shop])))
  expect simulation.count_events(event => event is :moved(_, _)) == 0
}

test "work moves in a tick in which one of its service's outages ends, if another goes on" {
  longer = outage("courier", each(0, 5, 50), each<Int?>(none, 60))
  outages = [outage("shop", 5, 45), outage("courier", 3, 47), longer]
  var simulation = start(with_outages(two_couriers, outages))
  expect simulation.ticks_of(event => event is :moved(_, _)) == [50]
}
