#!/usr/bin/env python3
"""Runs the built program on a made-up district, from empty shelves until every shop has its targets.

Coverage and needs are worked out again here, from the shops' stock, and compared with the server's.
SHOPS and COMMUNITIES set the size.
"""
import math
import os
import random
from collections import Counter

from client import add, at_once, call, each_part, lines, running_server, timed

SHOPS = int(os.environ.get("SHOPS", 40))
COMMUNITIES = int(os.environ.get("COMMUNITIES", 1000))
RATES = range(0, 100, 10)  # For each model's ten repairs.
rng = random.Random(1)


class District:
    """Distances are in minutes. By default, a community has about two shops within the hour."""

    def __init__(self, shops=SHOPS, communities=COMMUNITIES, side=75 * math.sqrt(SHOPS)):
        self.parts = [add("/parts", name=f"Part {n}") for n in range(40)]
        self.repairs = {}
        for n in range(3):
            model = add("/models", name=f"Model {n}")
            self.repairs[model] = [self.some_parts(rng.randint(1, 4), 4) for _ in range(10)]
            for number, parts in enumerate(self.repairs[model]):
                repair = {"parts": lines(parts), "per_100_pumps": RATES[number]}
                add(f"/models/{model}/repairs", name=f"Repair {number}", **repair)

        place = lambda: (rng.uniform(0, side), rng.uniform(0, side))
        self.shops = {add("/shops", name=f"Shop {n}"): place() for n in range(shops)}
        self.communities = []
        for _ in range(communities):
            home = place()
            minutes = {shop: round(math.dist(home, at)) for shop, at in self.shops.items()}
            self.communities.append({
                "people": rng.randint(50, 1500),
                "minutes": {shop: m for shop, m in minutes.items() if m <= 120},
                "models": rng.choices(list(self.repairs), [8, 1, 1], k=rng.randint(1, 2)),
            })
        at_once(self.save, self.communities)

    def some_parts(self, kinds, most):
        return {part: rng.randint(1, most) for part in rng.sample(self.parts, kinds)}

    def save(self, community):
        times = [{"shop_id": shop, "minutes": m} for shop, m in community["minutes"].items()]
        id = add("/communities", name="Village", people=community["people"], travel_times=times)
        for model in community["models"]:
            community["pump"] = add("/pumps", name="Borehole", community_id=id, model_id=model)

    def stock(self):
        shown = {shop: call("GET", f"/shops/{shop}/stock")["parts"] for shop in self.shops}
        return {(shop, line["part_id"]): line["quantity"] for shop in shown for line in shown[shop]}

    def covered(self):
        """Returns each community's set of covered repairs."""
        stock, found = self.stock(), []
        for community in self.communities:
            near = [shop for shop, m in community["minutes"].items() if m <= 60]
            found.append({
                (model, number)
                for model in community["models"]
                for number, parts in enumerate(self.repairs[model])
                if all(sum(stock.get((s, part), 0) for s in near) >= n for part, n in parts.items())
            })
        return found

    def shortfall(self, days):
        pumps, targets, short = Counter(), Counter(), Counter()
        for community in self.communities:
            near = [(m, shop) for shop, m in community["minutes"].items() if m <= 60]
            pumps.update((min(near)[1], model) for model in community["models"] if near)
        for (shop, model), count in pumps.items():
            for rate, parts in zip(RATES, self.repairs[model]):
                jobs = max(math.ceil(count * rate * days / 36_500), 1)
                targets.update({(shop, part): jobs * n for part, n in parts.items()})
        for (_, part), count in (targets - Counter(self.stock())).items():
            short[part] += count
        return lines(dict(sorted(short.items())))

    def people(self, flags):
        return sum(each["people"] for each, flag in zip(self.communities, flags) if flag)


def trade(district):
    """Each shop gets odds and ends, and then sales race with their fittings and their repeats."""
    pump, expected, reports = district.communities[0]["pump"], {}, []
    for shop in district.shops:
        parts = district.some_parts(8, 6)
        add(f"/shops/{shop}/deliveries", note="1", parts=lines(parts))
        expected.update({(shop, part): count for part, count in parts.items()})
        for part in list(parts)[:2]:
            sale = {"receipt": str(part), "parts": lines({part: 1})}
            fitting = {**sale, "shop_id": shop, "fitted_on": "2020-01-08"}
            reports += [(f"/shops/{shop}/sales", sale), (f"/pumps/{pump}/fittings", fitting)] * 2
            expected[shop, part] -= 1

    at_once(lambda report: call("POST", *report), reports)
    assert district.stock() == {shelf: count for shelf, count in expected.items() if count}


def make_trip(district, **request):
    before = district.covered()
    trip = timed("plan", lambda: call("POST", "/trips", request))
    visit = lambda stop: call("POST", f"/trips/{trip['id']}/stops/{stop['number']}", {})
    for action in ["collect", "deliver"]:
        stops = [stop for stop in trip["stops"] if stop["action"] == action]
        made = timed(f"{len(stops)} stops to {action}", lambda: [visit(stop) for stop in stops])
        assert all(part["moved"] == part["planned"] for stop in made for part in stop["parts"])
        after = district.covered()
        assert all(had <= has for had, has in zip(before, after)), "a pump lost coverage"

    forecast = trip["forecast"]
    gaining = district.people(has > had for had, has in zip(before, after))
    assert forecast["people_gaining"] == gaining
    first = district.people(after) - district.people(before)
    assert forecast["people_gaining_first_repair"] == first
    overview = timed("coverage", lambda: call("GET", "/coverage"))
    assert overview["people_with_a_repair"] == district.people(after)
    if "days" in request:
        assert forecast["still_short"] == district.shortfall(request["days"])
    print(f"{gaining} of {overview['people']} people gained, {first} of them a first repair")
    call("POST", f"/trips/{trip['id']}/close")
    return trip


def main():
    district = timed("set up", District)
    timed("trade", lambda: trade(district))
    few, plenty = each_part(district.parts, 10), each_part(district.parts, 1_000_000)
    assert make_trip(district, load=few, max_shops=12)["forecast"]["people_gaining"] > 0
    assert make_trip(district, load=plenty)["forecast"]["people_gaining"] > 0

    # Some shops are overstocked, so that top-ups have idle parts to move.
    for shop in list(district.shops)[::4]:
        add(f"/shops/{shop}/deliveries", note="2", parts=lines(district.some_parts(20, 200)))
    limited = make_trip(district, load=few, days=90, max_shops=SHOPS // 2)
    assert len({stop["shop_id"] for stop in limited["stops"]}) == SHOPS // 2
    assert make_trip(district, load=few, days=90)["stops"]

    load = timed("needs", lambda: call("GET", "/needs?days=365"))["load"]
    assert load == district.shortfall(365) != []
    assert make_trip(district, load=load, days=365)["forecast"]["still_short"] == []


if __name__ == "__main__":
    with running_server():
        main()
