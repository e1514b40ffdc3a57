// These tests run the real main on a simulated machine.
import server/scenarios { CommandResult, run_command }

const shop = `
  {
    "services": [
      {"name": "shop", "region": "eu", "sends": [{"to": "bank"}, {"to": "stock"}, {"to": "bank"}]},
      {"name": "bank", "region": "eu"},
      {"name": "stock", "region": "us"}
    ],
    "orders": [
      {"name": "A", "origin": "shop"},
      {"name": "B", "origin": "shop", "at": 50},
      {"name": "C", "origin": "bank", "at": 200}
    ],
    "network": {"local_delay": {"min": 1, "max": 1}, "remote_delay": {"min": 30, "max": 30}}
  }
  `

fn with_tool(scene: fn()) {
  scenarios.run(main, autostart: false, files: [("shop.json", shop)], scene)
}

test "each order is reported as complete, outstanding or not placed" with scenarios {
  with_tool(() => {
    expect run_command("shop.json --until 100") == CommandResult {
      stdout: "A: complete at tick 62\nB: 1/4 outstanding\n  1/4 returning from stock to shop\nC: not placed\n",
    }

    expect run_command("", input: shop) == CommandResult {
      stdout: "A: complete at tick 62\nB: complete at tick 112\nC: complete at tick 202\n",
    }
  })
}

test "the report shows credit that's stuck behind a service that's down" with scenarios {
  input = shop.replace(`"network"`, `"crashes": [{"service": "bank", "at": 40}], "network"`)
  expected = """
    A: complete at tick 62
    B: 3/4 outstanding
      3/4 going from shop to bank (down)
    C: not placed

    """
  with_tool(() => {
    expect run_command("", input: input) == CommandResult { stdout: expected }
  })
}

test "the seed decides the run" with scenarios {
  input = shop.replace(`"max": 30`, `"max": 3000`)
  with_tool(() => {
    expect run_command("--seed 7", input: input) == run_command("--seed 7", input: input)
    expect run_command("--seed 7", input: input) != run_command("--seed 8", input: input)
  })
}

test "bad input exits with 2" with scenarios {
  with_tool(() => {
    expect run_command("x")
      == CommandResult { exit_code: 2, stderr: "accounted: \"x\": no such file or folder\n" }
    expect run_command("", input: shop.replace(`"to": "stock"`, `"to": "stok"`))
      == CommandResult { exit_code: 2, stderr: "accounted: no service is named stok\n" }
    expect run_command("", input: "[").exit_code == 2
    expect run_command("shop.json --until -1").exit_code == 2
    for limit in ["0", "-1", "1.5", "many", ""] {
      expect run_command("shop.json --limit {limit}").exit_code == 2
    }
  })
}

test "the trace shows each order's share of a batch" with scenarios {
  input = `
    {
      "services": [
        {"name": "shop", "batch_size": 2, "batch_wait": 9, "sends": [{"to": "van"}, {"to": "mail"}]},
        {"name": "van", "work_ticks": 99},
        {"name": "mail"}
      ],
      "orders": [{"name": "A", "origin": "shop"}, {"name": "B", "origin": "shop", "at": 3}],
      "network": {"local_delay": {"min": 1, "max": 1}}
    }
    `
  expected = """
    [0] shop starts A
    [3] shop starts B
    [4] shop finishes 2 jobs
    [4] shop#0 goes to van: work with 1/2 of A, 1/2 of B
    [4] shop#1 goes to mail: work with 1/2 of A, 1/2 of B
    [5] van accepts shop#0
    [5] mail accepts shop#1
    [6] mail finishes 1 job
    [6] mail#0 goes to shop: return of 1/2 of A
    [6] mail#1 goes to shop: return of 1/2 of B
    [7] shop accepts mail#0
    [7] shop accepts mail#1
    A: 1/2 outstanding
      1/2 held by van
    B: 1/2 outstanding
      1/2 held by van

    """
  with_tool(() => {
    expect run_command("--trace --until 50", input: input) == CommandResult { stdout: expected }
  })
}

test "the trace shows what each outage loses, and when that's sent again" with scenarios {
  input = `
    {
      "services": [
        {"name": "shop", "region": "eu", "sends": [{"to": "stock"}]},
        {"name": "stock", "region": "us", "work_ticks": 100}
      ],
      "orders": [{"name": "A", "origin": "shop"}],
      "crashes": [
        {"service": "shop", "at": 55, "down_for": 10},
        {"service": "shop", "at": 160, "down_for": 5}
      ],
      "network": {"remote_delay": {"min": 30, "max": 30}}
    }
    `
  expected = """
    [0] shop starts A
    [1] shop finishes 1 job
    [1] shop#0 goes to stock: work with 1 of A
    [31] stock accepts shop#0
    [55] shop crashes
    [61] the acknowledgment of shop#0 is lost
    [65] shop restarts
    [65] shop#0 is sent again
    [95] stock ignores a repeat of shop#0
    [131] stock finishes 1 job
    [131] stock#0 goes to shop: return of 1 of A
    [160] shop crashes
    [161] stock#0 is lost
    [165] shop restarts
    [192] stock#0 is sent again
    [222] shop accepts stock#0
    [222] shop has all of A back
    A: complete at tick 222

    """
  with_tool(() => {
    expect run_command("--trace", input: input) == CommandResult { stdout: expected }
  })
}

// One job sends as many messages as COUNT says.
const burst = `
  {
    "services": [
      {"name": "a", "sends": [{"to": "b", "count": {"min": COUNT, "max": COUNT}}]},
      {"name": "b"}
    ],
    "orders": [{"name": "o", "origin": "a"}],
    "network": {"local_delay": {"min": 1, "max": 1}}
  }
  `

test "a run may reach its limit, but not pass it" with scenarios {
  input = burst.replace("COUNT", "3")
  with_tool(() => {
    expect run_command("--limit 3", input: input)
      == CommandResult { stdout: "o: complete at tick 6\n" }
    expect run_command("--limit 2 --trace", input: input) == CommandResult {
      exit_code: 4,
      stdout: "[0] a starts o\no: 1 outstanding\n  1 held by a\n",
      stderr: "accounted: stopped at tick 1: a would pass --limit 2\n",
    }
  })
}

test "a service that runs away is named, and the report shows how things stood" with scenarios {
  input = `
    {
      "services": [
        {"name": "shop", "sends": [{"to": "mail"}, {"to": "fan"}]},
        {"name": "mail"},
        {
          "name": "fan", "work_ticks": 10,
          "sends": [{"to": "fan", "count": {"min": 2, "max": 2}, "max_hops": 50}]
        }
      ],
      "orders": [
        {"name": "small", "origin": "mail"},
        {"name": "big", "origin": "shop"},
        {"name": "later", "origin": "mail", "at": 100}
      ],
      "network": {"local_delay": {"min": 1, "max": 1}}
    }
    `
  with_tool(() => {
    expect run_command("--limit 4", input: input) == CommandResult {
      exit_code: 4,
      stdout: "small: complete at tick 2\nbig: 1/2 outstanding\n  1/2 held by fan\nlater: not placed\n",
      stderr: "accounted: stopped at tick 43: fan would pass --limit 4\n",
    }
  })
}

test "a count that's far too large for memory stops at the default limit" with scenarios {
  with_tool(() => {
    expect run_command("", input: burst.replace("COUNT", "1000000000000")) == CommandResult {
      exit_code: 4,
      stdout: "o: 1 outstanding\n  1 held by a\n",
      stderr: "accounted: stopped at tick 1: a would pass --limit 1000000\n",
    }
  })
}

test "a declined share goes back, and the rest of its batch goes on" with scenarios {
  input = `
    {
      "services": [
        {"name": "shop", "batch_size": 3, "declines": ["A"], "sends": [{"to": "van"}, {"to": "van"}]},
        {"name": "van", "batch_size": 2, "declines": ["C"]}
      ],
      "orders": [
        {"name": "A", "origin": "shop"}, {"name": "B", "origin": "shop"}, {"name": "C", "origin": "shop"}
      ],
      "network": {"local_delay": {"min": 1, "max": 1}}
    }
    `
  expected = """
    [0] shop starts A
    [0] shop starts B
    [0] shop starts C
    [1] shop finishes 3 jobs
    [1] shop#0 goes to van: work with 1/2 of B, 1/2 of C
    [1] shop#1 goes to van: work with 1/2 of B, 1/2 of C
    [1] shop#2 goes to shop: return of 1 of A, declined
    [2] van accepts shop#0
    [2] van accepts shop#1
    [2] shop accepts shop#2
    [2] shop has all of A back
    [3] van finishes 2 jobs
    [3] van#0 goes to shop: return of 1 of B
    [3] van#1 goes to shop: return of 1 of C, declined
    [4] shop accepts van#0
    [4] shop has all of B back
    [4] shop accepts van#1
    [4] shop has all of C back
    A: cancelled at tick 2
      1 declined by shop
    B: complete at tick 4
    C: cancelled at tick 4
      1 declined by van

    """
  with_tool(() => {
    expect run_command("--trace", input: input) == CommandResult { stdout: expected }
  })
}

test "work that no order goes on to doesn't count towards the limit" with scenarios {
  input = burst.replace("COUNT", "1000000000000").replace(`"sends"`, `"declines": ["o"], "sends"`)
  with_tool(() => {
    expect run_command("--limit 1", input: input)
      == CommandResult { stdout: "o: cancelled at tick 2\n  1 declined by a\n" }
  })
}

test "a cancel stops an order that's still going, and comes too late for one that has ended"
    with scenarios {
  input = `
    {
      "services": [
        {"name": "shop", "sends": [{"to": "warehouse"}, {"to": "mail"}]},
        {"name": "warehouse", "work_ticks": 20, "sends": [{"to": "courier"}]},
        {"name": "courier"},
        {"name": "mail"}
      ],
      "orders": [
        {"name": "boots", "origin": "shop", "cancel_at": 40},
        {"name": "lamp", "origin": "shop", "at": 2, "cancel_at": 10}
      ],
      "network": {"local_delay": {"min": 2, "max": 2}}
    }
    `
  expected = """
    boots: complete at tick 28
    lamp: cancelled at tick 14
      1/2 dropped by warehouse

    """
  with_tool(() => {
    expect run_command("", input: input) == CommandResult { stdout: expected }
  })
}

test "the other order in a cancelled one's job goes on" with scenarios {
  input = `
    {
      "services": [
        {"name": "shop", "sends": [{"to": "packer"}]},
        {
          "name": "packer", "batch_size": 2, "batch_wait": 10, "work_ticks": 5,
          "sends": [{"to": "courier"}, {"to": "mail"}]
        },
        {"name": "courier", "work_ticks": 30},
        {"name": "mail"}
      ],
      "orders": [
        {"name": "a", "origin": "shop"},
        {"name": "b", "origin": "shop", "at": 2},
        {"name": "c", "origin": "shop", "at": 4, "cancel_at": 25},
        {"name": "d", "origin": "shop", "at": 6}
      ],
      "network": {"local_delay": {"min": 2, "max": 2}}
    }
    `
  expected = """
    a: complete at tick 44
    b: complete at tick 44
    c: cancelled at tick 29
      1/2 dropped by courier
    d: complete at tick 74

    """
  with_tool(() => {
    expect run_command("", input: input) == CommandResult { stdout: expected }
  })
}

test "a batch that's under way runs to its end, and a declined share stays declined"
    with scenarios {
  input = `
    {
      "services": [
        {"name": "shop", "sends": [{"to": "packer"}]},
        {
          "name": "packer", "batch_size": 3, "batch_wait": 10, "work_ticks": 20, "declines": ["c"],
          "sends": [{"to": "courier"}]
        },
        {"name": "courier", "work_ticks": 20}
      ],
      "orders": [
        {"name": "a", "origin": "shop", "cancel_at": 35},
        {"name": "b", "origin": "shop", "at": 2, "cancel_at": 10},
        {"name": "c", "origin": "shop", "at": 4, "cancel_at": 15}
      ],
      "network": {"local_delay": {"min": 2, "max": 2}}
    }
    `
  expected = """
    a: complete at tick 51
    b: cancelled at tick 29
      1 dropped by packer
    c: cancelled at tick 29
      1 declined by packer

    """
  with_tool(() => {
    expect run_command("", input: input) == CommandResult { stdout: expected }
  })
}

test "the trace shows a decline, the cancel that it causes and the dropped share" with scenarios {
  input = `
    {
      "services": [
        {"name": "shop", "region": "eu", "sends": [{"to": "payment"}, {"to": "warehouse"}]},
        {"name": "payment", "region": "eu", "work_ticks": 3, "declines": ["boots"]},
        {"name": "warehouse", "region": "asia", "batch_size": 2, "batch_wait": 50}
      ],
      "orders": [{"name": "boots", "origin": "shop"}],
      "network": {"local_delay": {"min": 2, "max": 2}, "remote_delay": {"min": 10, "max": 10}}
    }
    `
  expected = """
    [0] shop starts boots
    [1] shop finishes 1 job
    [1] shop#0 goes to payment: work with 1/2 of boots
    [1] shop#1 goes to warehouse: work with 1/2 of boots
    [3] payment accepts shop#0
    [6] payment finishes 1 job
    [6] payment#0 goes to shop: return of 1/2 of boots, declined
    [8] shop accepts payment#0
    [8] shop cancels boots
    [8] shop#2 goes to payment: notice that boots is cancelled
    [8] shop#3 goes to warehouse: notice that boots is cancelled
    [10] payment accepts shop#2
    [11] warehouse accepts shop#1
    [18] warehouse accepts shop#3
    [18] warehouse#0 goes to shop: return of 1/2 of boots, dropped
    [28] shop accepts warehouse#0
    [28] shop has all of boots back
    boots: cancelled at tick 28
      1/2 declined by payment
      1/2 dropped by warehouse

    """
  with_tool(() => {
    expect run_command("--trace", input: input) == CommandResult { stdout: expected }
  })
}

test "work that arrives after the notice is dropped, whatever repeats or crashes" with scenarios {
  input = `
    {
      "services": [
        {"name": "shop", "region": "eu", "sends": [{"to": "warehouse"}]},
        {
          "name": "warehouse", "region": "asia",
          "sends": [{"to": "courier", "count": {"min": 3, "max": 3}}, {"to": "mail"}]
        },
        {"name": "mail", "region": "eu"},
        {"name": "courier", "region": "eu"}
      ],
      "orders": [{"name": "boots", "origin": "shop", "cancel_at": 5}],
      "crashes": [{"service": "courier", "at": 12, "down_for": 5}],
      "network": {
        "local_delay": {"min": 2, "max": 2},
        "remote_delay": {"min": 10, "max": 10},
        "repeat_percent": 100
      }
    }
    `
  expected = """
    boots: cancelled at tick 24
      1/4 dropped by mail
      3/4 dropped by courier

    """
  with_tool(() => {
    expect run_command("", input: input) == CommandResult { stdout: expected }
  })
}

test "a share is dropped when its batch is cut short, and an origin cancels once it's back"
    with scenarios {
  input = `
    {
      "services": [
        {"name": "shop", "sends": [{"to": "courier"}]},
        {"name": "courier", "work_ticks": 20}
      ],
      "orders": [
        {"name": "a", "origin": "shop", "cancel_at": 5},
        {"name": "b", "origin": "shop", "at": 30},
        {"name": "c", "origin": "shop", "at": 32, "cancel_at": 39}
      ],
      "crashes": [
        {"service": "courier", "at": 10, "down_for": 5},
        {"service": "shop", "at": 38, "down_for": 6}
      ],
      "network": {"local_delay": {"min": 2, "max": 2}}
    }
    `
  expected = """
    a: cancelled at tick 17
      1 dropped by courier
    b: complete at tick 55
    c: cancelled at tick 48
      1 dropped by courier

    """
  with_tool(() => {
    expect run_command("", input: input) == CommandResult { stdout: expected }
  })
}

test "an order is cancelling while its credit is stuck, and a wait starts over when no job is left"
    with scenarios {
  input = `
    {
      "services": [
        {"name": "shop", "sends": [{"to": "packer"}, {"to": "courier"}]},
        {"name": "packer", "batch_size": 2, "batch_wait": 20},
        {"name": "courier"}
      ],
      "orders": [
        {"name": "lamp", "origin": "shop", "cancel_at": 10},
        {"name": "kettle", "origin": "packer", "at": 16},
        {"name": "atlas", "origin": "packer", "at": 50, "cancel_at": 55}
      ],
      "crashes": [{"service": "courier", "at": 0}],
      "network": {"local_delay": {"min": 2, "max": 2}}
    }
    `
  expected = """
    lamp: cancelling, 1/2 outstanding
      1/2 going from shop to courier (down)
      1/2 dropped by packer
    kettle: complete at tick 39
    atlas: cancelled at tick 57
      1 dropped by packer

    """
  with_tool(() => {
    expect run_command("", input: input) == CommandResult { stdout: expected }
  })
}

test "a cancel_at before the order's at is a bad scenario" with scenarios {
  input = `
    {
      "services": [{"name": "shop"}],
      "orders": [
        {"name": "boots", "origin": "shop", "at": 5, "cancel_at": 5},
        {"name": "lamp", "origin": "shop", "at": 10, "cancel_at": 9}
      ]
    }
    `
  with_tool(() => {
    expect run_command("", input: input) == CommandResult {
      exit_code: 2,
      stderr: "accounted: the order lamp has a cancel_at before its at\n",
    }
  })
}

test "work goes to the standby when it's due again and its service is down" with scenarios {
  input = `
    {
      "services": [
        {"name": "shop", "sends": [{"to": "courier", "standby": "van"}]},
        {"name": "courier"},
        {"name": "van"}
      ],
      "orders": [{"name": "boots", "origin": "shop", "at": 2}],
      "crashes": [{"service": "courier", "at": 0}],
      "network": {"local_delay": {"min": 2, "max": 2}}
    }
    `
  expected = """
    [0] courier crashes
    [2] shop starts boots
    [3] shop finishes 1 job
    [3] shop#0 goes to courier: work with 1 of boots
    [5] shop#0 is lost
    [8] shop#0 goes to van instead
    [10] van accepts shop#0
    [11] van finishes 1 job
    [11] van#0 goes to shop: return of 1 of boots
    [13] shop accepts van#0
    [13] shop has all of boots back
    boots: complete at tick 13

    """
  with_tool(() => {
    expect run_command("--trace", input: input) == CommandResult { stdout: expected }
  })
}

test "work stays with a service that's back by the time that it's due again" with scenarios {
  input = `
    {
      "services": [
        {"name": "shop", "sends": [{"to": "courier", "standby": "van"}]},
        {"name": "courier", "work_ticks": 10},
        {"name": "van"}
      ],
      "orders": [
        {"name": "a", "origin": "shop"},
        {"name": "b", "origin": "shop", "at": 30},
        {"name": "c", "origin": "shop", "at": 60}
      ],
      "crashes": [{"service": "courier", "at": 0, "down_for": 5}, {"service": "courier", "at": 50}],
      "network": {"local_delay": {"min": 2, "max": 2}}
    }
    `
  expected = """
    a: complete at tick 20
    b: complete at tick 45
    c: complete at tick 71

    """
  with_tool(() => {
    expect run_command("", input: input) == CommandResult { stdout: expected }
  })
}

test "work that was acknowledged doesn't move, and other work has the standby's delays"
    with scenarios {
  input = `
    {
      "services": [
        {"name": "shop", "sends": [{"to": "courier", "standby": "van"}]},
        {"name": "courier", "work_ticks": 20},
        {"name": "van", "region": "asia"}
      ],
      "orders": [{"name": "a", "origin": "shop"}, {"name": "b", "origin": "shop", "at": 12}],
      "crashes": [{"service": "courier", "at": 10}],
      "network": {"local_delay": {"min": 2, "max": 2}, "remote_delay": {"min": 10, "max": 10}}
    }
    `
  expected = """
    a: 1 outstanding
      1 held by courier (down)
    b: complete at tick 39

    """
  with_tool(() => {
    expect run_command("", input: input) == CommandResult { stdout: expected }
  })
}

test "work moves with all its shares, even one whose order has been cancelled since"
    with scenarios {
  input = `
    {
      "services": [
        {
          "name": "shop", "batch_size": 2, "batch_wait": 10,
          "sends": [{"to": "courier", "standby": "van"}, {"to": "mail"}]
        },
        {"name": "courier"},
        {"name": "van", "work_ticks": 5},
        {"name": "mail"}
      ],
      "orders": [
        {"name": "a", "origin": "shop"},
        {"name": "b", "origin": "shop", "at": 2, "cancel_at": 6}
      ],
      "crashes": [{"service": "courier", "at": 0}],
      "network": {"local_delay": {"min": 2, "max": 2}}
    }
    `
  expected = """
    a: complete at tick 17
    b: cancelled at tick 12
      1/2 dropped by van

    """
  with_tool(() => {
    expect run_command("", input: input) == CommandResult { stdout: expected }
  })
}

test "work waits for whichever of its service and its standby is back first" with scenarios {
  input = `
    {
      "services": [
        {"name": "shop", "sends": [{"to": "courier", "standby": "van"}]},
        {"name": "courier", "work_ticks": 10},
        {"name": "van"}
      ],
      "orders": [{"name": "a", "origin": "shop"}, {"name": "b", "origin": "shop", "at": 35}],
      "crashes": [
        {"service": "courier", "at": 0, "down_for": 60},
        {"service": "van", "at": 0, "down_for": 20},
        {"service": "van", "at": 30, "down_for": 70}
      ],
      "network": {"local_delay": {"min": 2, "max": 2}}
    }
    `
  expected = """
    a: complete at tick 25
    b: complete at tick 74

    """
  with_tool(() => {
    expect run_command("", input: input) == CommandResult { stdout: expected }
  })
}

test "a sender that's down moves nothing until it restarts, and work never moves back"
    with scenarios {
  input = `
    {
      "services": [
        {"name": "shop", "sends": [{"to": "courier", "standby": "van"}]},
        {"name": "courier"},
        {"name": "van"}
      ],
      "orders": [{"name": "a", "origin": "shop"}, {"name": "b", "origin": "shop", "at": 30}],
      "crashes": [
        {"service": "courier", "at": 0, "down_for": 50},
        {"service": "shop", "at": 4, "down_for": 10},
        {"service": "van", "at": 37}
      ],
      "network": {"local_delay": {"min": 2, "max": 2}}
    }
    `
  expected = """
    a: complete at tick 19
    b: 1 outstanding
      1 going from shop to van (down)

    """
  with_tool(() => {
    expect run_command("", input: input) == CommandResult { stdout: expected }
  })
}

test "a standby that isn't a service is a bad scenario" with scenarios {
  input = `
    {
      "services": [
        {"name": "shop", "sends": [{"to": "courier", "standby": "van"}]},
        {"name": "courier"}
      ],
      "orders": [{"name": "a", "origin": "shop"}]
    }
    `
  with_tool(() => {
    expect run_command("", input: input)
      == CommandResult { exit_code: 2, stderr: "accounted: no service is named van\n" }
  })
}

test "a loop through a standby is a bad scenario without max_hops" with scenarios {
  input = `
    {
      "services": [
        {"name": "shop", "sends": [{"to": "courier", "standby": "van"}]},
        {"name": "courier"},
        {"name": "van", "sends": [{"to": "shop"}]}
      ],
      "orders": [{"name": "a", "origin": "shop"}]
    }
    `
  with_tool(() => {
    expect run_command("", input: input) == CommandResult {
      exit_code: 2,
      stderr: "accounted: the loop through shop, van needs a route with max_hops\n",
    }
  })
}

test "work that's sent again after an outage brings word of its cancel" with scenarios {
  input = `
    {
      "services": [{"name": "shop", "sends": [{"to": "courier"}]}, {"name": "courier"}],
      "orders": [{"name": "a", "origin": "shop", "cancel_at": 10}],
      "crashes": [{"service": "courier", "at": 0, "down_for": 1000}],
      "network": {"local_delay": {"min": 1, "max": 1}}
    }
    `
  with_tool(() => {
    expect run_command("", input: input)
      == CommandResult { stdout: "a: cancelled at tick 1002\n  1 dropped by courier\n" }
  })
}

test "work that moves brings word of one order's cancel, and its other order goes on"
    with scenarios {
  input = `
    {
      "services": [
        {"name": "shop", "region": "eu", "sends": [{"to": "packer"}]},
        {
          "name": "packer", "region": "asia", "batch_size": 2, "batch_wait": 10,
          "sends": [{"to": "courier", "standby": "van"}]
        },
        {"name": "courier", "region": "asia"},
        {"name": "van", "region": "asia"}
      ],
      "orders": [
        {"name": "a", "origin": "shop", "cancel_at": 30},
        {"name": "b", "origin": "shop", "at": 2}
      ],
      "crashes": [{"service": "courier", "at": 0}, {"service": "van", "at": 0, "down_for": 100}],
      "network": {"local_delay": {"min": 2, "max": 2}, "remote_delay": {"min": 10, "max": 10}}
    }
    `
  expected = """
    a: cancelled at tick 112
      1 dropped by van
    b: complete at tick 113

    """
  with_tool(() => {
    expect run_command("", input: input) == CommandResult { stdout: expected }
  })
}

test "an order doesn't skip a route because of another order in its batch" with scenarios {
  input = `
    {
      "services": [
        {"name": "shop", "sends": [{"to": "packer"}]},
        {"name": "packer", "batch_size": 2, "sends": [{"to": "courier", "max_hops": 1}]},
        {"name": "courier"}
      ],
      "orders": [{"name": "old", "origin": "shop"}, {"name": "new", "origin": "packer", "at": 2}],
      "network": {"local_delay": {"min": 1, "max": 1}}
    }
    `
  with_tool(() => {
    expect run_command("", input: input)
      == CommandResult { stdout: "old: complete at tick 4\nnew: complete at tick 6\n" }
  })
}

test "each order's share is halved among its own messages, and its hops stay its own"
    with scenarios {
  input = `
    {
      "services": [
        {"name": "shop", "sends": [{"to": "packer"}]},
        {
          "name": "packer", "batch_size": 2,
          "sends": [{"to": "courier", "count": {"min": 2, "max": 2}, "max_hops": 1}, {"to": "mail"}]
        },
        {"name": "courier"},
        {"name": "mail", "sends": [{"to": "archive", "max_hops": 2}]},
        {"name": "archive"}
      ],
      "orders": [{"name": "old", "origin": "shop"}, {"name": "new", "origin": "packer", "at": 2}],
      "crashes": [{"service": "courier", "at": 0}, {"service": "archive", "at": 0}],
      "network": {"local_delay": {"min": 1, "max": 1}}
    }
    `
  expected = """
    old: complete at tick 6
    new: 1 outstanding
      3/4 going from packer to courier (down)
      1/4 going from mail to archive (down)

    """
  with_tool(() => {
    expect run_command("", input: input) == CommandResult { stdout: expected }
  })
}

test "a cancelled order is only dropped if its own routes call for work" with scenarios {
  input = `
    {
      "services": [
        {"name": "shop", "sends": [{"to": "packer"}]},
        {
          "name": "packer", "batch_size": 3, "batch_wait": 5, "work_ticks": 10,
          "sends": [{"to": "courier", "max_hops": 1}]
        },
        {"name": "courier"}
      ],
      "orders": [
        {"name": "kept", "origin": "shop"},
        {"name": "old", "origin": "shop", "at": 1, "cancel_at": 5},
        {"name": "new", "origin": "packer", "at": 3, "cancel_at": 8}
      ],
      "network": {"local_delay": {"min": 1, "max": 1}}
    }
    `
  expected = """
    kept: complete at tick 14
    old: complete at tick 14
    new: cancelled at tick 14
      1 dropped by packer

    """
  with_tool(() => {
    expect run_command("", input: input) == CommandResult { stdout: expected }
  })
}

test "an order that's still cancelling shows that it was declined" with scenarios {
  input = `
    {
      "services": [
        {"name": "shop", "sends": [{"to": "pay"}, {"to": "courier"}]},
        {"name": "pay", "declines": ["a"]},
        {"name": "courier"}
      ],
      "orders": [
        {"name": "a", "origin": "shop"},
        {"name": "b", "origin": "shop", "at": 10, "cancel_at": 30}
      ],
      "crashes": [{"service": "courier", "at": 0}],
      "network": {"local_delay": {"min": 1, "max": 1}}
    }
    `
  expected = """
    a: cancelling, 1/2 outstanding
      1/2 going from shop to courier (down)
      1/2 declined by pay
    b: cancelling, 1/2 outstanding
      1/2 going from shop to courier (down)

    """
  with_tool(() => {
    expect run_command("", input: input) == CommandResult { stdout: expected }
  })
}

test "an origin that restarts in the tick of a cancel_at doesn't do the order" with scenarios {
  input = `
    {
      "services": [{"name": "shop", "work_ticks": 10}],
      "orders": [{"name": "a", "origin": "shop", "cancel_at": 20}],
      "crashes": [{"service": "shop", "at": 5, "down_for": 15}],
      "network": {"local_delay": {"min": 1, "max": 1}}
    }
    `
  with_tool(() => {
    expect run_command("", input: input)
      == CommandResult { stdout: "a: cancelled at tick 21\n  1 dropped by shop\n" }
  })
}

test "a name that could pass for part of the report is a bad scenario" with scenarios {
  marked = `
    {
      "services": [{"name": "shop", "sends": [{"to": "van (down)"}]}, {"name": "van (down)"}],
      "orders": [{"name": "a", "origin": "shop"}]
    }
    `
  indented = `{"services": [{"name": "a"}], "orders": [{"name": "  1/2 held by a", "origin": "a"}]}`
  (input, message) = each(
    (marked, `the service name "van (down)" can't contain "(down)"`),
    (indented, `the name "  1/2 held by a" can't begin with a space`),
  )
  with_tool(() => {
    expect run_command("", input: input)
      == CommandResult { exit_code: 2, stderr: "accounted: {message}\n" }
  })
}

test "the report lists each place that an order's credit is in" with scenarios {
  input = `
    {
      "services": [
        {"name": "shop", "sends": [{"to": "pay"}, {"to": "packer"}, {"to": "stock"}, {"to": "mail"}]},
        {"name": "pay", "work_ticks": 8},
        {"name": "packer", "work_ticks": 100},
        {"name": "stock", "region": "asia"},
        {"name": "mail"}
      ],
      "orders": [{"name": "a", "origin": "shop"}, {"name": "b", "origin": "shop", "at": 13}],
      "network": {"local_delay": {"min": 2, "max": 2}, "remote_delay": {"min": 20, "max": 20}}
    }
    `
  expected = """
    a: 3/4 outstanding
      1/4 going from shop to stock
      1/4 returning from pay to shop
      1/4 held by packer
    b: not placed

    """
  with_tool(() => {
    expect run_command("--until 12", input: input) == CommandResult { stdout: expected }
  })
}

// The shop's work reaches the courier at tick 11, and has a standby.
const slow_courier = `
  {
    "services": [
      {"name": "shop", "sends": [{"to": "courier", "standby": "van"}]},
      {"name": "courier", "work_ticks": 100},
      {"name": "van"}
    ],
    "orders": [{"name": "a", "origin": "shop"}],
    "crashes": [CRASHES],
    "network": {"local_delay": {"min": 10, "max": 10}}
  }
  `

test "accepted work stays with a service that's down, though its acknowledgment was lost"
    with scenarios {
  input = slow_courier.replace(
    "CRASHES",
    `{"service": "courier", "at": 15}, {"service": "shop", "at": 20, "down_for": 5}`,
  )
  expected = """
    [0] shop starts a
    [1] shop finishes 1 job
    [1] shop#0 goes to courier: work with 1 of a
    [11] courier accepts shop#0
    [15] courier crashes
    [20] shop crashes
    [21] the acknowledgment of shop#0 is lost
    [25] shop restarts
    a: 1 outstanding
      1 held by courier (down)

    """
  with_tool(() => {
    expect run_command("--trace", input: input) == CommandResult { stdout: expected }
  })
}

test "the trace shows that an old copy is lost once its work has moved" with scenarios {
  input = slow_courier.replace(
    "CRASHES",
    `{"service": "shop", "at": 2, "down_for": 2}, {"service": "courier", "at": 3, "down_for": 5}`,
  )
  expected = """
    [0] shop starts a
    [1] shop finishes 1 job
    [1] shop#0 goes to courier: work with 1 of a
    [2] shop crashes
    [3] courier crashes
    [4] shop restarts
    [4] shop#0 goes to van instead
    [8] courier restarts
    [11] shop#0 is lost
    [14] van accepts shop#0
    [15] van finishes 1 job
    [15] van#0 goes to shop: return of 1 of a
    [25] shop accepts van#0
    [25] shop has all of a back
    a: complete at tick 25

    """
  with_tool(() => {
    expect run_command("--trace", input: input) == CommandResult { stdout: expected }
  })
}

test "an origin that restarts cancels first, but its notice sets out after the work that it resends"
    with scenarios {
  input = `
    {
      "services": [{"name": "shop", "sends": [{"to": "courier"}]}, {"name": "courier"}],
      "orders": [{"name": "a", "origin": "shop", "cancel_at": 20}],
      "crashes": [
        {"service": "courier", "at": 0, "down_for": 10},
        {"service": "shop", "at": 4, "down_for": 16}
      ],
      "network": {"local_delay": {"min": 2, "max": 2}}
    }
    `
  expected = """
    [0] courier crashes
    [0] shop starts a
    [1] shop finishes 1 job
    [1] shop#0 goes to courier: work with 1 of a
    [3] shop#0 is lost
    [4] shop crashes
    [10] courier restarts
    [20] shop restarts
    [20] shop cancels a
    [20] shop#1 goes to courier: notice that a is cancelled
    [20] shop#0 is sent again
    [22] courier accepts shop#0
    [22] courier#0 goes to shop: return of 1 of a, dropped
    [22] courier accepts shop#1
    [24] shop accepts courier#0
    [24] shop has all of a back
    a: cancelled at tick 24
      1 dropped by courier

    """
  with_tool(() => {
    expect run_command("--trace", input: input) == CommandResult { stdout: expected }
  })
}

test "a standby needs its own declines, and a crash can turn a decline into a drop" with scenarios {
  input = `
    {
      "services": [
        {"name": "shop", "sends": [{"to": "pay", "standby": "pay2"}]},
        {"name": "pay", "work_ticks": 20, "declines": ["a", "b", "c"]},
        {"name": "pay2"}
      ],
      "orders": [
        {"name": "a", "origin": "shop"},
        {"name": "b", "origin": "shop", "at": 20, "cancel_at": 25},
        {"name": "c", "origin": "shop", "at": 50}
      ],
      "crashes": [
        {"service": "pay", "at": 0, "down_for": 10},
        {"service": "pay", "at": 30, "down_for": 5}
      ],
      "network": {"local_delay": {"min": 1, "max": 1}}
    }
    `
  expected = """
    a: complete at tick 7
    b: cancelled at tick 36
      1 dropped by pay
    c: cancelled at tick 73
      1 declined by pay

    """
  with_tool(() => {
    expect run_command("", input: input) == CommandResult { stdout: expected }
  })
}

test "a service that crashes after every step still gets its own return, once" with scenarios {
  input = `
    {
      "services": [{"name": "shop"}],
      "orders": [{"name": "a", "origin": "shop"}],
      "network": {
        "local_delay": {"min": 1, "max": 1},
        "crash_percent": 100,
        "downtime": {"min": 7, "max": 7}
      }
    }
    `
  expected = """
    [0] shop starts a
    [1] shop finishes 1 job
    [1] shop#0 goes to shop: return of 1 of a
    [1] shop crashes
    [8] shop restarts
    [8] shop#0 is sent again
    [9] shop accepts shop#0
    [9] shop has all of a back
    [9] shop crashes
    [9] the acknowledgment of shop#0 is lost
    [16] shop restarts
    [16] shop#0 is sent again
    [17] shop ignores a repeat of shop#0
    a: complete at tick 9

    """
  with_tool(() => {
    expect run_command("--trace", input: input) == CommandResult { stdout: expected }
  })
}

test "a job that loses a cancelled share returns the rest as it listed them" with scenarios {
  input = `
    {
      "services": [
        {"name": "shop", "batch_size": 3, "sends": [{"to": "packer"}]},
        {"name": "packer", "batch_size": 2, "batch_wait": 20}
      ],
      "orders": [
        {"name": "a", "origin": "shop", "cancel_at": 5},
        {"name": "b", "origin": "shop"},
        {"name": "c", "origin": "shop"}
      ],
      "network": {"local_delay": {"min": 1, "max": 1}}
    }
    `
  expected = """
    [0] shop starts a
    [0] shop starts b
    [0] shop starts c
    [1] shop finishes 3 jobs
    [1] shop#0 goes to packer: work with 1 of a, 1 of b, 1 of c
    [2] packer accepts shop#0
    [5] shop cancels a
    [5] shop#1 goes to packer: notice that a is cancelled
    [6] packer accepts shop#1
    [6] packer#0 goes to shop: return of 1 of a, dropped
    [7] shop accepts packer#0
    [7] shop has all of a back
    [23] packer finishes 1 job
    [23] packer#1 goes to shop: return of 1 of b
    [23] packer#2 goes to shop: return of 1 of c
    [24] shop accepts packer#1
    [24] shop has all of b back
    [24] shop accepts packer#2
    [24] shop has all of c back
    a: cancelled at tick 7
      1 dropped by packer
    b: complete at tick 24
    c: complete at tick 24

    """
  with_tool(() => {
    expect run_command("--trace", input: input) == CommandResult { stdout: expected }
  })
}

test "a declined name that begins with a tab is refused for that, and not as unknown"
    with scenarios {
  input = `{"services": [{"name": "shop", "declines": ["\ta"]}], "orders": [{"name": "a", "origin": "shop"}]}`
  with_tool(() => {
    expect run_command("", input: input) == CommandResult {
      exit_code: 2,
      stderr: "accounted: the name \"\ta\" can't begin with a space\n",
    }
  })
}
