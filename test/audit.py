#!/usr/bin/env python3
"""Audits what the built program prints, with Python's own fractions, and runs large scenarios."""
import json
import os
import re
import subprocess
import sys
from collections import Counter, defaultdict, deque
from fractions import Fraction
from pathlib import Path

if hasattr(sys, "set_int_max_str_digits"):
    sys.set_int_max_str_digits(0)


def run(scenario, *options):
    command = [os.environ["PROGRAM"], *map(str, options)]
    done = subprocess.run(
        command, input=json.dumps(scenario), capture_output=True, text=True, check=True
    )
    return done.stdout.splitlines()


def audit(lines):
    """Follows every share through a trace, and compares the report with what came back."""
    queues, unaccepted = defaultdict(deque), {}
    returned, completed_at = {}, {}
    unsent = Counter()  # what the batch that finished last has yet to pass on
    reported, located = {}, Counter()
    for line in lines:
        if sent := re.fullmatch(r"\[\d+\] (\S+) goes to \S+: (work with|return of) (.*)", line):
            pairs = (share.split(" of ") for share in sent[3].split(", "))
            shares = {order: Fraction(amount) for amount, order in pairs}
            assert all(amount > 0 for amount in shares.values()), line
            unsent.subtract(shares)
            unaccepted[sent[1]] = (sent[2], shares)
            continue

        assert not any(unsent.values()), f"credit was created or lost before: {line}"
        if found := re.fullmatch(r"\[\d+\] (\S+) starts (\S+)", line):
            queues[found[1]].append({found[2]: 1})
            returned[found[2]] = 0
        elif found := re.fullmatch(r"\[\d+\] (\S+) finishes (\d+) jobs?", line):
            for _ in range(int(found[2])):
                unsent.update(queues[found[1]].popleft())
        elif found := re.fullmatch(r"\[(\d+)\] (\S+) accepts (\S+)", line):
            kind, shares = unaccepted.pop(found[3])
            if kind == "work with":
                queues[found[2]].append(shares)
                continue
            for order, amount in shares.items():
                returned[order] += amount
                if returned[order] == 1:
                    completed_at[order] = found[1]
        elif found := re.fullmatch(r"(\S+): (.*)", line):
            last_reported = found[1]
            reported[last_reported] = found[2]
        elif line.startswith("  "):
            located[last_reported] += Fraction(line.split()[0])

    assert returned.keys() <= reported.keys()
    for order, status in reported.items():
        if order not in returned:
            assert status == "not placed", (order, status)
        elif returned[order] == 1:
            assert status == f"complete at tick {completed_at[order]}", (order, status)
        else:
            assert status == f"{1 - returned[order]} outstanding", (order, status)
        assert located[order] == 1 - returned.get(order, 1), order


shop = json.loads((Path(__file__).parent.parent / "examples/shop.json").read_text())
stormy = {**shop, "network": {"loss_percent": 50, "repeat_percent": 80, "crash_percent": 20}}
for seed in range(40):
    for scenario in (shop, stormy):
        audit(run(scenario, "--trace", "--seed", seed))
        audit(run(scenario, "--trace", "--seed", seed, "--until", 30 * seed))

faults = {"loss_percent": 10, "repeat_percent": 20}
one_order = [{"name": "A", "origin": "first"}]

# A chain that halves its share 100,000 times. Its last link starts at tick 200,000.
depth = 100_000
routes = [{"to": "first", "max_hops": depth}, {"to": "leaf", "max_hops": depth}]
deep = {
    "services": [{"name": "first", "sends": routes}, {"name": "leaf", "work_ticks": 0}],
    "orders": one_order,
    "network": {"local_delay": {"min": 1, "max": 1}},
}
assert run(deep, "--until", 2 * depth + 1)[0] == f"A: 1/{2**depth} outstanding"
assert run({**deep, "network": faults})[0].startswith("A: complete")

# One job that sends 100,000 messages.
routes = [{"to": "leaf", "count": {"min": 100_000, "max": 100_000}}]
wide = {"services": [{"name": "first", "sends": routes}, {"name": "leaf"}], "orders": one_order}
assert run({**wide, "network": faults})[0].startswith("A: complete")

# 20,000 orders, with only the crash that ends.
orders = [{"name": f"o{n}", "origin": "shop-eu", "at": 40 * n} for n in range(20_000)]
lines = run({**shop, "orders": orders, "crashes": shop["crashes"][:1]})
assert len(lines) == len(orders) and all(": complete at" in line for line in lines)

# The longest times that a scenario can give add up to more than 64 bits.
longest = 2**56
routes = [{"to": "first", "max_hops": 199}]
slow = {
    "services": [{"name": "first", "work_ticks": longest, "sends": routes}],
    "orders": [{"name": "A", "origin": "first", "at": longest}],
    "crashes": [{"service": "first", "at": longest, "down_for": longest}],
    "network": {"local_delay": {"min": longest, "max": longest}},
}
assert run(slow) == [f"A: complete at tick {402 * longest}"]
