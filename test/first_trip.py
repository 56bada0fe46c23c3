#!/usr/bin/env python3
"""Plans a country's first trip, from 400 empty shops that are close together.

That's the most that the planner has to place, and only the built program shows whether it's done in
time. COMMUNITIES sets the size. SIDE is the country's width in minutes, and at 340 a community has
about 34 shops in reach.
"""
import os
import time

from client import call, each_part, running_server, timed
from district import District

COMMUNITIES = int(os.environ.get("COMMUNITIES", 4000))
SIDE = int(os.environ.get("SIDE", 340))
MOST_SECONDS = 60  # Half of what the server allows.


def plan(label, **request):
    start = time.monotonic()
    trip = timed(label, lambda: call("POST", "/trips", request))
    assert time.monotonic() - start < MOST_SECONDS
    call("POST", f"/trips/{trip['id']}/close")
    return trip["forecast"]


with running_server():
    district = timed("set up", lambda: District(400, COMMUNITIES, SIDE))
    in_reach = [sum(m <= 60 for m in each["minutes"].values()) for each in district.communities]
    print(f"{sum(in_reach) / COMMUNITIES:.0f} shops in reach", flush=True)

    load = timed("needs", lambda: call("GET", "/needs?days=90"))["load"]
    forecast = plan("what's needed", load=load, days=90)
    assert forecast["still_short"] == []
    assert forecast["people_gaining_first_repair"] == district.people(in_reach)

    for count in [100, 1_000_000]:
        forecast = plan(f"{count} of each", load=each_part(district.parts, count))
        assert forecast["people_gaining_first_repair"] == district.people(in_reach)
