#!/usr/bin/env python3
"""Audits what the built program prints, with Python's own fractions, and runs large scenarios."""
import json
import re
import sys
import time
from itertools import accumulate
from random import Random

from ledger import Ledger
from program import example, run

if hasattr(sys, "set_int_max_str_digits"):
    sys.set_int_max_str_digits(0)

forms_seen = set()  # the kinds of line on where credit is that the audits have met
endings_seen = set()  # the same for what's said of an order, without its numbers


def audit(scenario, *options, stop=None):
    """Compares the whole report with what the trace says has happened, and returns the trace."""
    ledger, trace, report = Ledger(scenario), [], []
    for line in run(scenario, "--trace", *options, stop=stop):
        if line.startswith("["):
            trace.append(line)
            try:
                ledger.read(line)
            except Exception as error:
                raise AssertionError(f"{line}, with {options} and {scenario}") from error
        elif re.match(r"  \S+ (declined|dropped) by ", line):
            report[-1][2].append(line)
        elif line.startswith("  "):
            assert not report[-1][2], f"the declined and dropped totals should come after: {line}"
            report[-1][1].append(line)
            forms_seen.add(tuple(re.findall(r"held|going|returning| to |\(down\)", line)))
        else:
            report.append((line, [], []))

    assert not any(ledger.unsent.values()) and ledger.announced == ledger.ended_at.keys()
    reported = [(status, sorted(places), shortfalls) for status, places, shortfalls in report]
    expected = [
        (f"{name}: {ledger.status(name)}", ledger.places(name), ledger.shortfall_lines(name))
        for name in ledger.origins
    ]
    endings_seen.update(re.sub(r"[^a-z]", "", status.split(":")[1]) for status, _, _ in report)
    endings_seen.update(line.split()[1] for _, _, shortfalls in report for line in shortfalls)
    assert reported == expected, (reported, expected, options, scenario)
    return trace


def audit_limits(scenario, *options):
    """Tries the limits on both sides of each new peak in a run. Each should only cut it short."""
    trace, ledger = audit(scenario, *options), Ledger(scenario)
    loads = {}  # what each job or batch leaves, by the position of the line where it finishes
    finished_at = None
    for at, line in enumerate(trace):
        ledger.read(line)
        if " finishes " in line:
            finished_at = at
        elif " goes to " not in line:
            finished_at = None
        elif finished_at is not None:
            loads[finished_at] = ledger.load()

    peaks = set(accumulate(loads.values(), max))
    for limit in sorted((peaks | {peak - 1 for peak in peaks}) - {0}):
        cut, stop = next((at for at, load in loads.items() if load > limit), None), None
        if cut is not None:
            tick, service = re.match(r"\[(\d+)\] (\S+)", trace[cut]).groups()
            stop = f"stopped at tick {tick}: {service} would pass --limit {limit}"
        limited = audit(scenario, *options, "--limit", limit, stop=stop)
        assert limited == trace[:cut], (limit, options, scenario)


shop = example("shop.json")
stormy = {**shop, "network": {"loss_percent": 50, "repeat_percent": 80, "crash_percent": 20}}
# Two services that are often down together, and whose batches mix orders from both origins.
frail = {
    "services": [
        {"name": name, "batch_size": 3, "sends": [{"to": other, "max_hops": 2}] * 2}
        for name, other in (("east", "west"), ("west", "east"))
    ],
    "orders": [{"name": f"o{n}", "origin": ("east", "west")[n % 2], "at": 9 * n} for n in range(6)],
    "network": {"repeat_percent": 20, "crash_percent": 30, "downtime": {"min": 5, "max": 20}},
}
for seed in range(40):
    for scenario in (shop, stormy, frail):
        audit(scenario, "--seed", seed)
        audit(scenario, "--seed", seed, "--until", 30 * seed)
        audit(scenario, "--seed", seed, "--until", 100 + 5 * seed)

# Steps that take no time, so that a job often finishes amid other events. Orders pile up behind an
# outage, and a batch may hold several jobs of one order, or send nothing on.
routes = [{"to": "hub", "count": {"min": 0, "max": 3}, "max_hops": 3}]
hasty = {
    "services": [
        {"name": "gate", "work_ticks": 0, "sends": routes},
        {"name": "hub", "work_ticks": 0, "batch_size": 3, "sends": routes},
    ],
    "orders": [{"name": f"o{n}", "origin": ("gate", "hub")[n % 2], "at": n // 2} for n in range(10)],
    "crashes": [{"service": "gate", "at": 1, "down_for": 3}],
    "network": {
        "loss_percent": 20,
        "repeat_percent": 30,
        "crash_percent": 10,
        "downtime": {"min": 0, "max": 2},
        "local_delay": {"min": 0, "max": 1},
    },
}
for seed in range(12):
    for scenario in (shop, stormy, frail, hasty):
        audit_limits(scenario, "--seed", seed)


def regretted(scenario, seed, within):
    """The same scenario, with some orders cancelled `within` so many ticks, and some declined."""
    dice, scenario = Random(seed), json.loads(json.dumps(scenario))
    for order in scenario["orders"]:
        if dice.random() < 0.5:
            order["cancel_at"] = order.get("at", 0) + dice.randrange(within)
        if dice.random() < 0.4:
            dice.choice(scenario["services"]).setdefault("declines", []).append(order["name"])
    return scenario


for seed in range(40):
    for scenario, within in ((shop, 200), (stormy, 500), (frail, 30), (hasty, 4)):
        scenario = regretted(scenario, seed, within)
        audit(scenario, "--seed", seed)
        audit(scenario, "--seed", seed, "--until", within * seed // 20)
        if seed < 6:
            audit_limits(scenario, "--seed", seed)


def covered(scenario, seed):
    """The same scenario, with standbys on most routes. Each has max_hops, in case it makes a loop."""
    dice, scenario = Random(seed), json.loads(json.dumps(scenario))
    names = [service["name"] for service in scenario["services"]]
    for service in scenario["services"]:
        for route in service.get("sends", []):
            if dice.random() < 0.8:
                route["standby"] = dice.choice([name for name in names if name != route["to"]])
                route.setdefault("max_hops", 4)
    return scenario


move_count = 0
for seed in range(40):
    for scenario, within in ((shop, 200), (stormy, 500), (frail, 30), (hasty, 4)):
        scenario = covered(regretted(scenario, seed, within) if seed % 2 else scenario, seed)
        move_count += sum(line.endswith(" instead") for line in audit(scenario, "--seed", seed))
        audit(scenario, "--seed", seed, "--until", within * seed // 20)
        if seed < 4:
            audit_limits(scenario, "--seed", seed)

assert move_count > 200, move_count
assert endings_seen >= {"cancellingoutstanding", "cancelledattick", "declined", "dropped"}

# Each kind of place was met, with every choice of its services being down.
assert len(forms_seen) == 2 + 4 + 4, forms_seen

# README.md shows this run.
assert run(shop) == [
    "boots: complete at tick 148",
    "kettle: complete at tick 226",
    "lamp: 5/16 outstanding",
    "  5/16 going from packer to courier (down)",
    "atlas: 1/8 outstanding",
    "  1/8 going from packer to courier (down)",
]

faults = {"loss_percent": 10, "repeat_percent": 20}
one_order = [{"name": "A", "origin": "first"}]

# A chain that halves its share 100,000 times. Its last link starts at tick 200,000.
depth = 100_000
routes = [{"to": "first", "max_hops": depth}, {"to": "leaf", "max_hops": depth}]
deep = {
    "services": [{"name": "first", "sends": routes}, {"name": "leaf", "work_ticks": 0}],
    "orders": one_order,
    "network": {"local_delay": {"min": 1, "max": 1}},
}
assert run(deep, "--until", 2 * depth + 1)[0] == f"A: 1/{2**depth} outstanding"
assert run({**deep, "network": faults})[0].startswith("A: complete")

# One job that sends 100,000 messages.
routes = [{"to": "leaf", "count": {"min": 100_000, "max": 100_000}}]
wide = {"services": [{"name": "first", "sends": routes}, {"name": "leaf"}], "orders": one_order}
assert run({**wide, "network": faults})[0].startswith("A: complete")

# The default limit lets a job send exactly a million.
routes = [{"to": "leaf", "count": {"min": 10**6, "max": 10**6}}]
widest = {**wide, "services": [{"name": "first", "sends": routes}, {"name": "leaf"}]}
assert run(widest, "--until", 1) == ["A: 1 outstanding", "  1 going from first to leaf"]

# Counts that add up to more than 64 bits.
routes = [{"to": "leaf", "count": {"min": 2**56, "max": 2**56}}] * 257
endless = {**wide, "services": [{"name": "first", "sends": routes}, {"name": "leaf"}]}
stop = f"stopped at tick 1: first would pass --limit {2**64}"
assert run(endless, "--limit", 2**64, stop=stop) == ["A: 1 outstanding", "  1 held by first"]

# A service that doubles its work at each hop. Its nth job ends at tick n, and leaves n + 1.
routes = [{"to": "first", "count": {"min": 2, "max": 2}, "max_hops": 50}]
runaway = {
    "services": [{"name": "first", "sends": routes}],
    "orders": one_order,
    "network": {"local_delay": {"min": 0, "max": 0}},
}
stop = "stopped at tick 1000000: first would pass --limit 1000000"
assert run(runaway, stop=stop)[0] == "A: 1 outstanding"

# 20,000 orders, with only the crash that ends.
orders = [{"name": f"o{n}", "origin": "shop-eu", "at": 40 * n} for n in range(20_000)]
lines = run({**shop, "orders": orders, "crashes": shop["crashes"][:1]})
assert len(lines) == len(orders) and all(": complete at" in line for line in lines)

# 50,000 orders wait for their origin, which crashes after every step, and whose van is gone.
orders = [{"name": f"o{n}", "origin": "first"} for n in range(50_000)]
stranded = {
    "services": [{"name": "first", "work_ticks": 0, "sends": [{"to": "van"}]}, {"name": "van"}],
    "orders": orders,
    "crashes": [{"service": "van", "at": 0}],
    "network": {"crash_percent": 100},
}
assert run(stranded)[1::2] == ["  1 going from first to van (down)"] * len(orders)

# The same orders wait for a standby too, and all move when that's back.
services = [
    {"name": "first", "work_ticks": 0, "sends": [{"to": "van", "standby": "bike"}]},
    {"name": "van"},
    {"name": "bike"},
]
crashes = [{"service": "van", "at": 0}, {"service": "bike", "at": 0}]
stranded = {**stranded, "services": services, "crashes": crashes}
assert run(stranded)[1::2] == ["  1 going from first to van (down)"] * len(orders)
crashes[1]["down_for"] = 1000
lines = run({**stranded, "network": faults}, "--trace")
assert sum(line.endswith(" goes to bike instead") for line in lines) == len(orders)
assert sum(": complete at" in line for line in lines) == len(orders)

# 10,000 of 100,000 orders are cancelled as they wait, in no particular sequence. They're in a job
# each, or else all in one job, which keeps the rest as they were listed.
orders = [{"name": f"o{n}", "origin": "first"} for n in range(100_000)]
for n in range(5, len(orders), 10):
    orders[n]["cancel_at"] = 200_000 + n * 7919 % 100_000
kept = [order["name"] for order in orders if "cancel_at" not in order]
for batch_size in (1, len(orders)):
    services = [
        {"name": "first", "batch_size": batch_size, "sends": [{"to": "leaf"}]},
        {"name": "leaf", "batch_size": 10**6, "batch_wait": 10**6},
    ]
    began = time.monotonic()
    lines = run({"services": services, "orders": orders}, "--trace")
    assert time.monotonic() - began < 60
    assert lines.count("  1 dropped by leaf") == 10_000
    assert sum(": complete at" in line for line in lines) == len(kept)

assert re.findall(r"return of 1 of (\w+)$", "\n".join(lines), re.MULTILINE) == kept

# The same cancels, at an origin that's working on half of the orders and keeps crashing. They're far
# enough apart that its retries don't pile up. A last crash frees the shares that the batch still has.
for order in orders[5::10]:
    order["cancel_at"] *= 100
services = [{"name": "first", "batch_size": 50_000, "work_ticks": 10**9}]
crashes = [{"service": "first", "at": 5 * 10**7, "down_for": 1}]
shaky = {"services": services, "orders": orders, "crashes": crashes, "network": {"crash_percent": 30}}
began = time.monotonic()
assert run(shaky, "--until", 10**8).count("  1 dropped by first") == 10_000
assert time.monotonic() - began < 60

# 100,000 orders skip the 100,000 messages that one newer order in their batch is sent in.
orders = [{"name": f"o{n}", "origin": "first"} for n in range(100_000)]
routes = [{"to": "van", "max_hops": 1, "count": {"min": 100_000, "max": 100_000}}, {"to": "leaf"}]
uneven = {
    "services": [
        {"name": "first", "batch_size": len(orders), "sends": [{"to": "hub"}]},
        {"name": "hub", "batch_size": 2, "sends": routes},
        {"name": "van"},
        {"name": "leaf"},
    ],
    "orders": orders + [{"name": "new", "origin": "hub", "at": 2}],
    "network": {"local_delay": {"min": 1, "max": 1}},
}
expected = [f"{order['name']}: complete at tick 6" for order in orders]
assert run(uneven) == expected + ["new: complete at tick 100005"]

# One copy brings word of 100,000 cancels, which are all due in the tick when its sender restarts.
orders = [{**order, "cancel_at": 20} for order in orders]
services = [uneven["services"][0], {"name": "hub"}]
crashes = [{"service": "hub", "at": 0, "down_for": 15}, {"service": "first", "at": 3, "down_for": 17}]
lines = run({**uneven, "services": services, "orders": orders, "crashes": crashes})
assert lines[1::2] == ["  1 dropped by hub"] * len(orders)

# The longest times that a scenario can give add up to more than 64 bits.
longest = 2**56
routes = [{"to": "first", "max_hops": 199}]
slow = {
    "services": [{"name": "first", "work_ticks": longest, "sends": routes}],
    "orders": [{"name": "A", "origin": "first", "at": longest}],
    "crashes": [{"service": "first", "at": longest, "down_for": longest}],
    "network": {"local_delay": {"min": longest, "max": longest}},
}
assert run(slow) == [f"A: complete at tick {402 * longest}"]
