import ../models/census { run_beside_census }

test "a service works on one job at a time" {
  var simulation = start(`
    {
      "services": [{"name": "shop", "work_ticks": 10}],
      "orders": [{"name": "A", "origin": "shop"}, {"name": "B", "origin": "shop", "at": 3}],
      "network": {"local_delay": {"min": 0, "max": 0}}
    }
    `)
  expect simulation.orders_at(none) == "complete at 10, complete at 20"
}

test "orders that share a batch keep their own shares" {
  var simulation = start(packing)
  expect simulation.orders_at(24) == "1/2, 1/4, not placed"
  expect simulation.orders_at(74) == "1/4, 1/8, 1/2"
  expect simulation.orders_at(75) == "complete at 75, complete at 75, 1/2"
}

test "a batch that doesn't fill goes when its own wait is over" {
  var simulation = start(packing)
  expect simulation.orders_at(none) == "complete at 75, complete at 75, complete at 185"
}

test "a long queue is taken one full batch at a time" {
  var simulation = start(`
    {
      "services": [{"name": "shop", "batch_size": 2, "work_ticks": 10}],
      "orders": [
        {"name": "A", "origin": "shop"},
        {"name": "B", "origin": "shop", "at": 1},
        {"name": "C", "origin": "shop", "at": 2},
        {"name": "D", "origin": "shop", "at": 3}
      ],
      "network": {"local_delay": {"min": 0, "max": 0}}
    }
    `)
  expect simulation.orders_at(none)
    == "complete at 10, complete at 20, complete at 20, complete at 30"
}

test "orders that are placed together go as one batch, even if it takes no time" {
  (work_ticks, complete_at) = each((10, 11), (0, 1))
  count = each(3, 5)
  json = with_orders(lone_packer.replace("10", "{work_ticks}"), "packer", List.filled(count, 0))
  var simulation = start(json)
  expect simulation.ticks_of(event => event is :finished(_, _)) == [work_ticks]
  expect simulation.orders_at(none) == List.filled(count, "complete at {complete_at}").join(", ")
}

test "a batch takes the messages that arrive just as its wait ends, and no later one" {
  var simulation = start(`
    {
      "services": [
        {"name": "east", "sends": [{"to": "packer"}]},
        {"name": "west", "sends": [{"to": "packer"}]},
        {"name": "packer", "batch_size": 5, "work_ticks": 10, "batch_wait": 10}
      ],
      "orders": [
        {"name": "a", "origin": "packer"},
        {"name": "b", "origin": "east", "at": 7},
        {"name": "c", "origin": "west", "at": 7},
        {"name": "d", "origin": "east", "at": 8}
      ],
      "network": {"local_delay": {"min": 2, "max": 2}}
    }
    `)
  expect simulation.orders_at(none)
    == "complete at 22, complete at 22, complete at 22, complete at 42"
}

test "a batch takes what's left over, and what arrives just as its service becomes free" {
  var simulation = start(with_orders(lone_packer, "packer", [0, 0, 0, 0, 0, 0, 0, 10, 11]))
  expect simulation.orders_at(none)
    == "{"complete at 11, ".repeat(5)}{"complete at 21, ".repeat(3)}complete at 31"
}

test "a batch after a restart takes the saved job, the order that waited and the new one" {
  json = with_orders(lone_packer, "packer", [0, 10, 20])
  var simulation = start(with_outages(json, [outage("packer", 5, 15)]))
  expect simulation.orders_at(none) == "complete at 31, complete at 31, complete at 31"
}

test "a batch's wait isn't extended by later jobs, but starts over after a crash" {
  json = `
    {
      "services": [{"name": "shop", "batch_size": 3, "batch_wait": 50}],
      "orders": [{"name": "A", "origin": "shop"}, {"name": "B", "origin": "shop", "at": 10}],
      "network": {}
    }
    `
  (outages, finished_at) = each<(List<Text>, Tick)>(([], 51), ([outage("shop", 20, 5)], 76))
  var simulation = start(with_outages(json, outages))
  expect simulation.ticks_of(event => event is :finished(_, _)) == [finished_at]
}

test "a route sends any number of messages in its range, and no other" {
  json = `
    {
      "services": [
        {"name": "shop", "sends": [{"to": "a", "count": {"min": 1, "max": 3}}, {"to": "b"}]},
        {"name": "a"},
        {"name": "b"}
      ],
      "orders": [{"name": "A", "origin": "shop"}]
    }
    `
  var seen = Set<Text>()
  for seed in 0..50 {
    var simulation = start(json, seed)
    seen.add(simulation.work_sent_by(0))
  }

  expect seen.keys().sorted() == ["a a a b", "a a b", "a b"]
}

test "a batch skips only the routes whose limit all its orders have reached" {
  // A reaches the packer at tick 2, after one hop. B starts there, with none.
  json = `
    {
      "services": [
        {
          "name": "packer", "batch_size": 2, "batch_wait": 9,
          "sends": [{"to": "van", "max_hops": 1}, {"to": "mail", "max_hops": 2}]
        },
        {"name": "shop", "sends": [{"to": "packer"}]},
        {"name": "van"},
        {"name": "mail"}
      ],
      "orders": [{"name": "A", "origin": "shop"}, {"name": "B", "origin": "packer", "at": TICK}],
      "network": {"local_delay": {"min": 1, "max": 1}}
    }
    `
  (tick, expected) = each(("0", "van mail"), ("5", "van mail"), ("50", "mail van mail"))
  var simulation = start(json.replace("TICK", tick))
  expect simulation.work_sent_by(0) == expected
}

test "an order that has reached max_hops ends, while the rest of its batch goes on" {
  json =
    lone_packer.replace(`"batch_size"`, `"sends": [{"to": "packer", "max_hops": 1}], "batch_size"`)
  var simulation = start(with_orders(json, "packer", [0, 11]))
  run_beside_census(edit simulation, max_hops: 1)
  expect simulation.orders_at(none) == "complete at 22, complete at 33"
}
