#!/usr/bin/env python3
"""Makes a trip from a crowded town, where a stop has the most to check before it moves a part.

Only the built program shows whether that fits in a request's limits. COLLECTIONS sets how many of
the last trip's collections are made and withdrawn.
"""
import os

from client import add, at_once, call, each_part, lines, running_server, timed

COLLECTIONS = int(os.environ.get("COLLECTIONS", 3))


def add_village(model, shops):
    times = [{"shop_id": shop, "minutes": 30} for shop in shops]
    id = add("/communities", name="Village", people=100, travel_times=times)
    add("/pumps", name="Borehole", community_id=id, model_id=model)


def serve_outpost(parts, town, communities, shops, repairs, list_size):
    """Each community of the town reaches all of its shops, which have plenty. An outpost has none."""
    model = add("/models", name=town)
    for n in range(repairs):
        needed = {parts[(n + at) % len(parts)]: 1 for at in range(list_size)}
        add(f"/models/{model}/repairs", name=f"Repair {n}", parts=lines(needed))

    stocked = [add("/shops", name=f"{town} {n}") for n in range(shops)]
    for shop in stocked:
        add(f"/shops/{shop}/deliveries", note="1", parts=each_part(parts, 5))
    at_once(lambda _: add_village(model, stocked), range(communities))
    add_village(model, [add("/shops", name=f"{town} outpost")])

    trip = timed(f"{town}: plan", lambda: call("POST", "/trips", {"load": []}))
    assert trip["forecast"]["people_gaining"] == 100
    for stop in trip["stops"]:
        path = f"/trips/{trip['id']}/stops/{stop['number']}"
        made = timed(f"{town}: {stop['action']}", lambda: call("POST", path, {}))
        assert [part["moved"] for part in made["parts"]] == [1] * len(parts)

    overview = timed(f"{town}: coverage", lambda: call("GET", "/coverage"))
    assert overview["people_with_every_repair"] == overview["people"]
    call("POST", f"/trips/{trip['id']}/close")


with running_server():
    parts = [add("/parts", name=f"Part {n}") for n in range(100)]
    serve_outpost(parts, "Long lists", communities=1000, shops=12, repairs=10, list_size=100)
    serve_outpost(parts, "Many repairs", communities=1000, shops=4, repairs=600, list_size=20)
    serve_outpost(parts, "Many shops", communities=1500, shops=100, repairs=1, list_size=100)

    # Each town's first shop has all of its targets, so the others' parts are to top that one up.
    trip = timed("Top-ups: plan", lambda: call("POST", "/trips", {"load": [], "days": 365}))
    last = [stop for stop in trip["stops"] if stop["action"] == "collect"][-COLLECTIONS:]
    paths = [f"/trips/{trip['id']}/stops/{stop['number']}" for stop in last]
    for path in paths:
        made = timed("Top-ups: collect", lambda: call("POST", path, {}))
        assert all(part["moved"] == part["planned"] for part in made["parts"])

    # The earliest goes first, since it's checked against all the others.
    for path in paths:
        timed("Top-ups: withdraw", lambda: call("DELETE", path))
    assert call("GET", f"/trips/{trip['id']}") == trip
