#!/usr/bin/env python3
"""Sends the longest reports, with a sale that bears on far more parts than it can list.

Only the built program shows whether that fits in a request's limits.
"""
from client import add, call, lines, running_server, timed

MOST = 1_000_000


def stock(shop):
    return {line["part_id"]: line["quantity"] for line in call("GET", f"/shops/{shop}/stock")["parts"]}


with running_server():
    lists = [{add("/parts", name=f"Part {n}-{at}"): MOST for at in range(500)} for n in range(10)]
    shop, model = add("/shops", name="Mpale"), add("/models", name="Afridev")
    home = add("/communities", name="Mpale", people=300, travel_times=[{"shop_id": shop, "minutes": 5}])
    pump = add("/pumps", name="Borehole", community_id=home, model_id=model)

    for day, parts in enumerate(lists, 10):
        add(f"/shops/{shop}/deliveries", note=str(day), parts=lines(parts))
        job = {"shop_id": shop, "receipt": "R-17", "fitted_on": f"2020-01-{day}"}
        add(f"/pumps/{pump}/fittings", **job, parts=lines(parts))
    assert stock(shop) == {}

    sale = timed("sale", lambda: add(f"/shops/{shop}/sales", receipt="R-17", parts=lines(lists[0])))
    assert stock(shop) == {part: MOST for parts in lists[1:] for part in parts}
    timed("withdrawal", lambda: call("DELETE", f"/reports/{sale}"))
    assert stock(shop) == {}
