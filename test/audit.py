#!/usr/bin/env python3
"""Audits what the built program prints, with Python's own fractions."""
import json
import re
from itertools import accumulate
from random import Random

from ledger import Ledger
from program import example, run

forms_seen = set()  # the kinds of line on where credit is that the audits have met
endings_seen = set()  # the same for what's said of an order, without its numbers


def audit(scenario, *options, stop=None):
    """Compares the whole report with what the trace says has happened, and returns the trace."""
    ledger, trace, report = Ledger(scenario), [], []
    for line in run(scenario, "--trace", *options, stop=stop):
        if line.startswith("["):
            trace.append(line)
            try:
                ledger.read(line)
            except Exception as error:
                raise AssertionError(f"{line}, with {options} and {scenario}") from error
        elif re.match(r"  \S+ (declined|dropped) by ", line):
            report[-1][2].append(line)
        elif line.startswith("  "):
            assert not report[-1][2], f"the declined and dropped totals should come after: {line}"
            report[-1][1].append(line)
            forms_seen.add(tuple(re.findall(r"held|going|returning| to |\(down\)", line)))
        else:
            report.append((line, [], []))

    assert not any(ledger.unsent.values()) and ledger.announced == ledger.ended_at.keys()
    reported = [(status, sorted(places), shortfalls) for status, places, shortfalls in report]
    expected = [
        (f"{name}: {ledger.status(name)}", ledger.places(name), ledger.shortfall_lines(name))
        for name in ledger.origins
    ]
    endings_seen.update(re.sub(r"[^a-z]", "", status.split(":")[1]) for status, _, _ in report)
    endings_seen.update(line.split()[1] for _, _, shortfalls in report for line in shortfalls)
    assert reported == expected, (reported, expected, options, scenario)
    return trace


def audit_limits(scenario, *options):
    """Tries the limits on both sides of each new peak in a run. Each should only cut it short."""
    trace, ledger = audit(scenario, *options), Ledger(scenario)
    loads = {}  # what each job or batch leaves, by the position of the line where it finishes
    finished_at = None
    for at, line in enumerate(trace):
        ledger.read(line)
        if " finishes " in line:
            finished_at = at
        elif " goes to " not in line:
            finished_at = None
        elif finished_at is not None:
            loads[finished_at] = ledger.load()

    peaks = set(accumulate(loads.values(), max))
    for limit in sorted((peaks | {peak - 1 for peak in peaks}) - {0}):
        cut, stop = next((at for at, load in loads.items() if load > limit), None), None
        if cut is not None:
            tick, service = re.match(r"\[(\d+)\] (\S+)", trace[cut]).groups()
            stop = f"stopped at tick {tick}: {service} would pass --limit {limit}"
        limited = audit(scenario, *options, "--limit", limit, stop=stop)
        assert limited == trace[:cut], (limit, options, scenario)


shop = example("shop.json")
stormy = {**shop, "network": {"loss_percent": 50, "repeat_percent": 80, "crash_percent": 20}}
# Two services that are often down together, and whose batches mix orders from both origins.
frail = {
    "services": [
        {"name": name, "batch_size": 3, "sends": [{"to": other, "max_hops": 2}] * 2}
        for name, other in (("east", "west"), ("west", "east"))
    ],
    "orders": [{"name": f"o{n}", "origin": ("east", "west")[n % 2], "at": 9 * n} for n in range(6)],
    "network": {"repeat_percent": 20, "crash_percent": 30, "downtime": {"min": 5, "max": 20}},
}
for seed in range(40):
    for scenario in (shop, stormy, frail):
        audit(scenario, "--seed", seed)
        audit(scenario, "--seed", seed, "--until", 30 * seed)
        audit(scenario, "--seed", seed, "--until", 100 + 5 * seed)

# Steps that take no time, so that a job often finishes amid other events. Orders pile up behind an
# outage, and a batch may hold several jobs of one order, or send nothing on.
routes = [{"to": "hub", "count": {"min": 0, "max": 3}, "max_hops": 3}]
hasty = {
    "services": [
        {"name": "gate", "work_ticks": 0, "sends": routes},
        {"name": "hub", "work_ticks": 0, "batch_size": 3, "sends": routes},
    ],
    "orders": [{"name": f"o{n}", "origin": ("gate", "hub")[n % 2], "at": n // 2} for n in range(10)],
    "crashes": [{"service": "gate", "at": 1, "down_for": 3}],
    "network": {
        "loss_percent": 20,
        "repeat_percent": 30,
        "crash_percent": 10,
        "downtime": {"min": 0, "max": 2},
        "local_delay": {"min": 0, "max": 1},
    },
}
for seed in range(12):
    for scenario in (shop, stormy, frail, hasty):
        audit_limits(scenario, "--seed", seed)


def regretted(scenario, seed, within):
    """The same scenario, with some orders cancelled `within` so many ticks, and some declined."""
    dice, scenario = Random(seed), json.loads(json.dumps(scenario))
    for order in scenario["orders"]:
        if dice.random() < 0.5:
            order["cancel_at"] = order.get("at", 0) + dice.randrange(within)
        if dice.random() < 0.4:
            dice.choice(scenario["services"]).setdefault("declines", []).append(order["name"])
    return scenario


for seed in range(40):
    for scenario, within in ((shop, 200), (stormy, 500), (frail, 30), (hasty, 4)):
        scenario = regretted(scenario, seed, within)
        audit(scenario, "--seed", seed)
        audit(scenario, "--seed", seed, "--until", within * seed // 20)
        if seed < 6:
            audit_limits(scenario, "--seed", seed)


def covered(scenario, seed):
    """The same scenario, with standbys on most routes. Each has max_hops, in case it makes a loop."""
    dice, scenario = Random(seed), json.loads(json.dumps(scenario))
    names = [service["name"] for service in scenario["services"]]
    for service in scenario["services"]:
        for route in service.get("sends", []):
            if dice.random() < 0.8:
                route["standby"] = dice.choice([name for name in names if name != route["to"]])
                route.setdefault("max_hops", 4)
    return scenario


move_count = 0
for seed in range(40):
    for scenario, within in ((shop, 200), (stormy, 500), (frail, 30), (hasty, 4)):
        scenario = covered(regretted(scenario, seed, within) if seed % 2 else scenario, seed)
        move_count += sum(line.endswith(" instead") for line in audit(scenario, "--seed", seed))
        audit(scenario, "--seed", seed, "--until", within * seed // 20)
        if seed < 4:
            audit_limits(scenario, "--seed", seed)

assert move_count > 200, move_count
assert endings_seen >= {"cancellingoutstanding", "cancelledattick", "declined", "dropped"}

# Each kind of place was met, with every choice of its services being down.
assert len(forms_seen) == 2 + 4 + 4, forms_seen

# README.md shows this run.
assert run(shop) == [
    "boots: complete at tick 148",
    "kettle: complete at tick 226",
    "lamp: 5/16 outstanding",
    "  5/16 going from packer to courier (down)",
    "atlas: 1/8 outstanding",
    "  1/8 going from packer to courier (down)",
]
