#!/usr/bin/env python3
"""Sends a shop's reports at the same moment, as a phone does when it finds a signal.

Only the built program shows how long they wait for each other. Each deadlock costs a second.
"""
import time
from concurrent.futures import ThreadPoolExecutor

from client import add, call, each_part, running_server

AT_ONCE, ROUNDS = 20, 10


def sell_in_rounds(name, orders):
    """Returns how many seconds a round took, on average."""
    shop = add("/shops", name=name)
    add(f"/shops/{shop}/deliveries", note="1", parts=each_part(orders[0], 1000))

    def sell(receipt):
        sold = each_part(orders[receipt % len(orders)], 1)
        add(f"/shops/{shop}/sales", receipt=str(receipt), parts=sold)

    start = time.monotonic()
    for first in range(0, ROUNDS * AT_ONCE, AT_ONCE):
        with ThreadPoolExecutor(AT_ONCE) as pool:
            list(pool.map(sell, range(first, first + AT_ONCE)))
    seconds = (time.monotonic() - start) / ROUNDS

    print(f"{name}: {seconds:.2f} s a round", flush=True)
    assert [line["quantity"] for line in call("GET", f"/shops/{shop}/stock")["parts"]] == [800] * 3
    return seconds


with running_server():
    parts = [add("/parts", name=f"Part {n}") for n in range(3)]
    alike = sell_in_rounds("One order", [parts])
    mixed = sell_in_rounds("Both orders", [parts, parts[::-1]])
    assert mixed < 3 * alike + 1
