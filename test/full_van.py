#!/usr/bin/env python3
"""Shares the largest load, a million each of 500 parts, among shops with the largest targets.

Only the built program shows whether that fits in a request's limits. SHOPS sets the size.
"""
import os

from client import add, at_once, call, each_part, running_server, timed

SHOPS = int(os.environ.get("SHOPS", 40))
MOST = 1_000_000

with running_server():
    parts = [add("/parts", name=f"Part {n}") for n in range(500)]
    model = add("/models", name="Afridev")
    for at in range(0, 500, 100):
        needed = each_part(parts[at:at + 100], MOST)
        add(f"/models/{model}/repairs", name=f"Repair {at}", parts=needed, per_100_pumps=10_000)

    for n in range(SHOPS):
        shop = add("/shops", name=f"Shop {n}")
        times = [{"shop_id": shop, "minutes": 30}]
        village = add("/communities", name="Village", people=0, travel_times=times)
        add("/pumps", name="Borehole", community_id=village, model_id=model)

    # With nobody to gain a repair, the whole load goes to top-ups.
    needs = timed("needs", lambda: call("GET", "/needs?days=365"))
    assert needs["load"] == each_part(parts, SHOPS * 100 * MOST)
    load = each_part(parts, MOST)
    trip = timed("plan", lambda: call("POST", "/trips", {"load": load, "days": 365}))
    assert trip["forecast"]["still_short"] == each_part(parts, SHOPS * 100 * MOST - MOST)
    assert len(trip["stops"]) == SHOPS
    assert timed("show", lambda: call("GET", f"/trips/{trip['id']}")) == trip

    stops = f"/trips/{trip['id']}/stops"
    made = timed("stop", lambda: call("POST", f"{stops}/{SHOPS}", {}))
    assert [part["moved"] for part in made["parts"]] == [MOST // SHOPS] * 500

    before = call("GET", f"/trips/{trip['id']}")
    for number in [1, 2]:
        call("POST", f"{stops}/{number}", {})
    timed("withdrawal", lambda: call("DELETE", f"{stops}/1"))
    timed("ten withdrawals", lambda: at_once(lambda _: call("DELETE", f"{stops}/2"), range(10)))
    assert call("GET", f"/trips/{trip['id']}") == before
    timed("close", lambda: call("POST", f"/trips/{trip['id']}/close"))
