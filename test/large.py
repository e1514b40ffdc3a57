#!/usr/bin/env python3
"""Runs the largest scenarios through the built program.

To run one: PROGRAM=tmp/main test/large.py -k WORD
"""
import re
import sys
import time
import unittest

from program import example, run

if hasattr(sys, "set_int_max_str_digits"):
    sys.set_int_max_str_digits(0)

FAULTS = {"loss_percent": 10, "repeat_percent": 20}
ONE_ORDER = [{"name": "A", "origin": "first"}]


def exactly(number):
    return {"min": number, "max": number}


def many_orders(count, **fields):
    return [{"name": f"o{n}", "origin": "first", **fields} for n in range(count)]


def fan_out(*counts):
    """One job that sends to a leaf, along a route for each of these counts."""
    routes = [{"to": "leaf", "count": exactly(count)} for count in counts]
    return {"services": [{"name": "first", "sends": routes}, {"name": "leaf"}], "orders": ONE_ORDER}


def halving_chain(depth):
    """A chain that halves its share `depth` times. Its last link starts at tick 2 * depth."""
    routes = [{"to": "first", "max_hops": depth}, {"to": "leaf", "max_hops": depth}]
    return {
        "services": [{"name": "first", "sends": routes}, {"name": "leaf", "work_ticks": 0}],
        "orders": ONE_ORDER,
        "network": {"local_delay": exactly(1)},
    }


class OneOrder(unittest.TestCase):
    def test_a_chain_of_100_000_splits_keeps_its_exact_share(self):
        lines = run(halving_chain(100_000), "--until", 200_001)
        assert lines[0] == f"A: 1/{2**100_000} outstanding"

    def test_a_chain_of_100_000_splits_completes_despite_faults(self):
        assert run({**halving_chain(100_000), "network": FAULTS})[0].startswith("A: complete")

    def test_a_job_that_sends_100_000_messages_completes_despite_faults(self):
        assert run({**fan_out(100_000), "network": FAULTS})[0].startswith("A: complete")

    def test_the_default_limit_lets_a_job_send_exactly_a_million(self):
        lines = run(fan_out(10**6), "--until", 1)
        assert lines == ["A: 1 outstanding", "  1 going from first to leaf"]

    def test_counts_may_add_up_to_more_than_64_bits(self):
        stop = f"stopped at tick 1: first would pass --limit {2**64}"
        lines = run(fan_out(*[2**56] * 257), "--limit", 2**64, stop=stop)
        assert lines == ["A: 1 outstanding", "  1 held by first"]

    def test_a_service_that_doubles_its_work_at_each_hop_is_stopped(self):
        # Its nth job ends at tick n, and leaves n + 1.
        routes = [{"to": "first", "count": exactly(2), "max_hops": 50}]
        scenario = {
            "services": [{"name": "first", "sends": routes}],
            "orders": ONE_ORDER,
            "network": {"local_delay": exactly(0)},
        }
        stop = "stopped at tick 1000000: first would pass --limit 1000000"
        assert run(scenario, stop=stop)[0] == "A: 1 outstanding"

    def test_times_may_add_up_to_more_than_64_bits(self):
        longest = 2**56
        routes = [{"to": "first", "max_hops": 199}]
        scenario = {
            "services": [{"name": "first", "work_ticks": longest, "sends": routes}],
            "orders": [{"name": "A", "origin": "first", "at": longest}],
            "crashes": [{"service": "first", "at": longest, "down_for": longest}],
            "network": {"local_delay": exactly(longest)},
        }
        assert run(scenario) == [f"A: complete at tick {402 * longest}"]


def stranded(route, crashes):
    """50,000 orders wait for an origin that crashes after every step. Each takes one route."""
    others = [{"name": crash["service"]} for crash in crashes]
    return {
        "services": [{"name": "first", "work_ticks": 0, "sends": [route]}, *others],
        "orders": many_orders(50_000),
        "crashes": crashes,
        "network": {"crash_percent": 100},
    }


class ManyOrders(unittest.TestCase):
    def test_20_000_orders_complete_in_the_example_shop(self):
        shop = example("shop.json")
        orders = [{"name": f"o{n}", "origin": "shop-eu", "at": 40 * n} for n in range(20_000)]
        crashes = [crash for crash in shop["crashes"] if "down_for" in crash]
        lines = run({**shop, "orders": orders, "crashes": crashes})
        assert len(lines) == len(orders) and all(": complete at" in line for line in lines)

    def test_50_000_orders_wait_for_a_service_that_is_gone(self):
        lines = run(stranded({"to": "van"}, [{"service": "van", "at": 0}]))
        assert lines[1::2] == ["  1 going from first to van (down)"] * 50_000

    def test_50_000_orders_wait_for_a_standby_that_is_gone_too(self):
        crashes = [{"service": "van", "at": 0}, {"service": "bike", "at": 0}]
        lines = run(stranded({"to": "van", "standby": "bike"}, crashes))
        assert lines[1::2] == ["  1 going from first to van (down)"] * 50_000

    def test_50_000_orders_all_move_when_their_standby_is_back(self):
        crashes = [{"service": "van", "at": 0}, {"service": "bike", "at": 0, "down_for": 1000}]
        scenario = stranded({"to": "van", "standby": "bike"}, crashes)
        lines = run({**scenario, "network": FAULTS}, "--trace")
        assert sum(line.endswith(" goes to bike instead") for line in lines) == 50_000
        assert sum(": complete at" in line for line in lines) == 50_000

    def test_100_000_orders_skip_the_100_000_messages_of_a_newer_order_in_their_batch(self):
        orders = many_orders(100_000)
        routes = [{"to": "van", "max_hops": 1, "count": exactly(100_000)}, {"to": "leaf"}]
        scenario = {
            "services": [
                {"name": "first", "batch_size": len(orders), "sends": [{"to": "hub"}]},
                {"name": "hub", "batch_size": 2, "sends": routes},
                {"name": "van"},
                {"name": "leaf"},
            ],
            "orders": orders + [{"name": "new", "origin": "hub", "at": 2}],
            "network": {"local_delay": exactly(1)},
        }
        expected = [f"{order['name']}: complete at tick 6" for order in orders]
        assert run(scenario) == expected + ["new: complete at tick 100005"]


def a_tenth_cancelled(spacing=1):
    """100,000 orders, of which 10,000 are cancelled, in no particular sequence."""
    orders = many_orders(100_000)
    for n in range(5, len(orders), 10):
        orders[n]["cancel_at"] = spacing * (200_000 + n * 7919 % 100_000)
    return orders


def run_within_a_minute(scenario, *options):
    began = time.monotonic()
    lines = run(scenario, *options)
    assert time.monotonic() - began < 60
    return lines


def cancel_while_waiting(orders, batch_size):
    """Checks that a tenth of the orders are dropped as they wait at a leaf. Returns the output."""
    services = [
        {"name": "first", "batch_size": batch_size, "sends": [{"to": "leaf"}]},
        {"name": "leaf", "batch_size": 10**6, "batch_wait": 10**6},
    ]
    lines = run_within_a_minute({"services": services, "orders": orders}, "--trace")
    assert lines.count("  1 dropped by leaf") == 10_000
    assert sum(": complete at" in line for line in lines) == 90_000
    return lines


class ManyCancels(unittest.TestCase):
    def test_10_000_orders_are_cancelled_among_100_000_jobs(self):
        cancel_while_waiting(a_tenth_cancelled(), batch_size=1)

    def test_10_000_orders_are_cancelled_in_one_job_which_keeps_the_rest_as_listed(self):
        orders = a_tenth_cancelled()
        lines = cancel_while_waiting(orders, batch_size=len(orders))
        kept = [order["name"] for order in orders if "cancel_at" not in order]
        assert re.findall(r"return of 1 of (\w+)$", "\n".join(lines), re.MULTILINE) == kept

    def test_10_000_orders_are_cancelled_at_a_busy_origin_that_keeps_crashing(self):
        # It's working on half of the orders. The cancels are far enough apart that its retries don't
        # pile up. A last crash frees the shares that the batch still has.
        scenario = {
            "services": [{"name": "first", "batch_size": 50_000, "work_ticks": 10**9}],
            "orders": a_tenth_cancelled(spacing=100),
            "crashes": [{"service": "first", "at": 5 * 10**7, "down_for": 1}],
            "network": {"crash_percent": 30},
        }
        lines = run_within_a_minute(scenario, "--until", 10**8)
        assert lines.count("  1 dropped by first") == 10_000

    def test_one_copy_brings_word_of_100_000_cancels_that_are_due_as_its_sender_restarts(self):
        scenario = {
            "services": [
                {"name": "first", "batch_size": 100_000, "sends": [{"to": "hub"}]},
                {"name": "hub"},
            ],
            "orders": many_orders(100_000, cancel_at=20),
            "crashes": [
                {"service": "hub", "at": 0, "down_for": 15},
                {"service": "first", "at": 3, "down_for": 17},
            ],
            "network": {"local_delay": exactly(1)},
        }
        assert run(scenario)[1::2] == ["  1 dropped by hub"] * 100_000


if __name__ == "__main__":
    unittest.main()
