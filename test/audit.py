#!/usr/bin/env python3
"""Compares the reports of drawn runs with what the ledger finds in their traces.

To run one: PROGRAM=tmp/main test/audit.py -k WORD
"""
import json
import re
import unittest
from collections import namedtuple
from itertools import accumulate
from random import Random

from ledger import Ledger
from program import example, run

# The report has a status, the lines on where credit is, and the shortfalls for each order.
Audited = namedtuple("Audited", "trace report")


def audit(scenario, *options, stop=None):
    """Compares the whole report with what the trace says has happened."""
    ledger, trace, report = Ledger(scenario), [], []
    for line in run(scenario, "--trace", *options, stop=stop):
        if line.startswith("["):
            trace.append(line)
            try:
                ledger.read(line)
            except Exception as error:
                raise AssertionError(f"{line}, with {options} and {scenario}") from error
        elif re.match(r"  \S+ (declined|dropped) by ", line):
            report[-1][2].append(line)
        elif line.startswith("  "):
            assert not report[-1][2], f"the declined and dropped totals should come after: {line}"
            report[-1][1].append(line)
        else:
            report.append((line, [], []))

    assert not any(ledger.unsent.values()) and ledger.announced == ledger.ended_at.keys()
    reported = [(status, sorted(places), shortfalls) for status, places, shortfalls in report]
    expected = [
        (f"{name}: {ledger.status(name)}", ledger.places(name), ledger.shortfall_lines(name))
        for name in ledger.origins
    ]
    assert reported == expected, (reported, expected, options, scenario)
    return Audited(trace, report)


def audit_limits(scenario, *options):
    """Tries the limits on both sides of each new peak in a run. Each should only cut it short."""
    trace, ledger = audit(scenario, *options).trace, Ledger(scenario)
    loads = {}  # what each job or batch leaves, by the position of the line where it finishes
    finished_at = None
    for at, line in enumerate(trace):
        ledger.read(line)
        if " finishes " in line:
            finished_at = at
        elif " goes to " not in line:
            finished_at = None
        elif finished_at is not None:
            loads[finished_at] = ledger.load()

    peaks = set(accumulate(loads.values(), max))
    for limit in sorted((peaks | {peak - 1 for peak in peaks}) - {0}):
        cut, stop = next((at for at, load in loads.items() if load > limit), None), None
        if cut is not None:
            tick, service = re.match(r"\[(\d+)\] (\S+)", trace[cut]).groups()
            stop = f"stopped at tick {tick}: {service} would pass --limit {limit}"
        limited = audit(scenario, *options, "--limit", limit, stop=stop)
        assert limited.trace == trace[:cut], (limit, options, scenario)


SHOP = example("shop.json")
STORMY = {**SHOP, "network": {"loss_percent": 50, "repeat_percent": 80, "crash_percent": 20}}

# Two services that are often down together, and whose batches mix orders from both origins.
FRAIL = {
    "services": [
        {"name": name, "batch_size": 3, "sends": [{"to": other, "max_hops": 2}] * 2}
        for name, other in (("east", "west"), ("west", "east"))
    ],
    "orders": [{"name": f"o{n}", "origin": ("east", "west")[n % 2], "at": 9 * n} for n in range(6)],
    "network": {"repeat_percent": 20, "crash_percent": 30, "downtime": {"min": 5, "max": 20}},
}

# Steps that take no time, so that a job often finishes amid other events. Orders pile up behind an
# outage, and a batch may hold several jobs of one order, or send nothing on.
TO_HUB = [{"to": "hub", "count": {"min": 0, "max": 3}, "max_hops": 3}]
HASTY = {
    "services": [
        {"name": "gate", "work_ticks": 0, "sends": TO_HUB},
        {"name": "hub", "work_ticks": 0, "batch_size": 3, "sends": TO_HUB},
    ],
    "orders": [{"name": f"o{n}", "origin": ("gate", "hub")[n % 2], "at": n // 2} for n in range(10)],
    "crashes": [{"service": "gate", "at": 1, "down_for": 3}],
    "network": {
        "loss_percent": 20,
        "repeat_percent": 30,
        "crash_percent": 10,
        "downtime": {"min": 0, "max": 2},
        "local_delay": {"min": 0, "max": 1},
    },
}

# Each scenario, with a span of ticks in which a cancel may still find work to drop.
SPANS = ((SHOP, 200), (STORMY, 500), (FRAIL, 30), (HASTY, 4))


def regretted(scenario, seed, within):
    """The same scenario, with some orders cancelled `within` so many ticks, and some declined."""
    dice, scenario = Random(seed), json.loads(json.dumps(scenario))
    for order in scenario["orders"]:
        if dice.random() < 0.5:
            order["cancel_at"] = order.get("at", 0) + dice.randrange(within)
        if dice.random() < 0.4:
            dice.choice(scenario["services"]).setdefault("declines", []).append(order["name"])
    return scenario


def covered(scenario, seed):
    """The same scenario, with standbys on most routes. Each has max_hops, in case it makes a loop."""
    dice, scenario = Random(seed), json.loads(json.dumps(scenario))
    names = [service["name"] for service in scenario["services"]]
    for service in scenario["services"]:
        for route in service.get("sends", []):
            if dice.random() < 0.8:
                route["standby"] = dice.choice([name for name in names if name != route["to"]])
                route.setdefault("max_hops", 4)
    return scenario


def forms_of_place(runs):
    """The kinds of line on where credit is that these runs' reports have."""
    return {
        tuple(re.findall(r"held|going|returning| to |\(down\)", line))
        for each in runs
        for _, places, _ in each.report
        for line in places
    }


def forms_of_status(runs):
    """What these runs' reports say of their orders, without the numbers or names."""
    orders = [order for each in runs for order in each.report]
    statuses = {re.sub(r"[^a-z]", "", status.split(":")[1]) for status, _, _ in orders}
    return statuses | {line.split()[1] for _, _, shortfalls in orders for line in shortfalls}


class DrawnRuns(unittest.TestCase):
    def test_reports_account_for_all_credit_wherever_it_is(self):
        runs = []
        for seed in range(40):
            for scenario in (SHOP, STORMY, FRAIL):
                runs.append(audit(scenario, "--seed", seed))
                runs.append(audit(scenario, "--seed", seed, "--until", 30 * seed))
                runs.append(audit(scenario, "--seed", seed, "--until", 100 + 5 * seed))

        # Each kind of place was met, with every choice of its services being down.
        assert len(forms_of_place(runs)) == 2 + 4 + 4, forms_of_place(runs)

    def test_a_limit_only_cuts_a_run_short(self):
        for seed in range(12):
            for scenario in (SHOP, STORMY, FRAIL, HASTY):
                audit_limits(scenario, "--seed", seed)

    def test_reports_account_for_cancelled_and_declined_orders(self):
        runs = []
        for seed in range(40):
            for scenario, within in SPANS:
                scenario = regretted(scenario, seed, within)
                runs.append(audit(scenario, "--seed", seed))
                runs.append(audit(scenario, "--seed", seed, "--until", within * seed // 20))
                if seed < 6:
                    audit_limits(scenario, "--seed", seed)

        wanted = {"cancellingoutstanding", "cancelledattick", "declined", "dropped"}
        assert forms_of_status(runs) >= wanted, forms_of_status(runs)

    def test_reports_account_for_work_that_moves_to_a_standby(self):
        move_count = 0
        for seed in range(40):
            for scenario, within in SPANS:
                scenario = covered(regretted(scenario, seed, within) if seed % 2 else scenario, seed)
                trace = audit(scenario, "--seed", seed).trace
                move_count += sum(line.endswith(" instead") for line in trace)
                audit(scenario, "--seed", seed, "--until", within * seed // 20)
                if seed < 4:
                    audit_limits(scenario, "--seed", seed)

        assert move_count > 200, move_count


if __name__ == "__main__":
    unittest.main()
