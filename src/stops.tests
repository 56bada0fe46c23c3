// Making stops. promise.tests has those that top a shop up, and withdrawals.tests undoes them.
import keys
import random
import tasks
import server/scenarios
import ./model { Model, villages_of }
import ./samples { afridev, bearing, seal }
import ./scene {
  add, add_district, add_mechanic, add_shopkeeper, admin, chisi, close_trip, community, deliver,
  fit, in_van, mpale, on_hand, people_with_a_repair, plan_trip, pump, race, repair, sell, shop_a,
  stop_at, tsoka, with_server,
}
import ./trip_scenes { add_mixed_district, drive, moved_at, planned_seals, with_trip }

with scenarios, Keys, keys.KeyChecks = scene.fake_keys()

test "a trip that goes as planned gains the people that it said, and a stop counts once" {
  with_trip(() => {
    for _ in 0..2 { expect stop_at(admin(), 1).int_at("parts.0.moved") == 2 }
    expect admin().get("/trips/1").json_at("in_van") == `[{"part_id":3,"quantity":2}]`
    expect people_with_a_repair() == 200

    for _ in 0..2 { expect stop_at(admin(), 2).int_at("parts.0.moved") == 2 }
    expect on_hand(tsoka, bearing) == 2 and on_hand(mpale, bearing) == 2
    expect people_with_a_repair() == 1000
    expect close_trip().int_at("in_van.size") == 0
  })
}

test "an empty list of limits is the same as none" {
  with_trip(() => {
    expect admin().post("/trips/1/stops/1", `{"at_most":[]}`).int_at("parts.0.moved") == 2
  })
}

test "parts that stopped being idle after the planning are left where they are" {
  with_trip(() => {
    _ = sell(admin(), tsoka, "1", [(bearing, 1)])
    expect stop_at(admin(), 1).int_at("parts.0.moved") == 1
    expect stop_at(admin(), 2).int_at("parts.0.moved") == 1
    expect on_hand(tsoka, bearing) == 2 and people_with_a_repair() == 200
  })
}

test "a pump that was added after the planning keeps its coverage" {
  with_server(() => {
    add_district()
    _ = deliver(admin(), tsoka, "1", [(bearing, 1)])
    expect plan_trip([(bearing, 1)]).int_at("stops.0.shop_id") == tsoka

    // The new community's repair is made up from two shops.
    _ = deliver(admin(), chisi, "1", [(bearing, 1)])
    _ = add(
      "/pumps",
      pump(add("/communities", community("Hill", 9, [(tsoka, 60), (chisi, 60)])), 1),
    )
    expect stop_at(admin(), 1).int_at("parts.0.moved") == 0
    expect people_with_a_repair() == 9
  })
}

test "a parts list that grew after the planning keeps its parts" {
  with_trip(() => {
    expect admin().put("/repairs/2", repair("Handle", [(bearing, 3)])).status() == 204
    expect stop_at(admin(), 1).int_at("parts.0.moved") == 1
    expect on_hand(tsoka, bearing) == 3 and people_with_a_repair() == 200
  })
}

test "a repair that was added after the planning stays covered, though the pump has another" {
  with_trip(() => {
    _ = add("/models/1/repairs", repair("Handle and hanger", [(bearing, 4)]))
    expect stop_at(admin(), 1).int_at("parts.0.moved") == 0
  })
}

// Chisi's shop has two bearings. Stop 1 is to collect them, since its people can also reach the two
// at Mpale, which report 1 delivered.
fn with_backed_up_shop(steps: fn()) {
  with_server(() => {
    add_district()
    for shop in [mpale, chisi] { _ = deliver(admin(), shop, "1", [(bearing, 2)]) }
    expect plan_trip([]).json_at("stops.0")
      == `{"number":1,"shop_id":2,"action":"collect","parts":[{"part_id":3,"planned":2}]}`
    steps()
  })
}

test "a shop keeps its parts if the one that backed it up no longer does" {
  with_backed_up_shop(() => {
    reply = match each(0..5) {
      0 => admin().delete("/reports/1")
      1 => sell(admin(), mpale, "1", [(bearing, 2)])
      2 => fit(admin(), mpale, mpale, "1", [(bearing, 2)])
      3 => admin().put("/travel-limit", `{"minutes":59}`)
      else =>
        admin().put("/communities/{chisi}", community("Chisi", 500, [(chisi, 5), (mpale, 61)]))
    }

    expect reply.status() < 300
    expect stop_at(admin(), 1).int_at("parts.0.moved") == 0 and on_hand(chisi, bearing) == 2
  })
}

test "a repair that a longer travel limit brought within reach stays covered" {
  with_server(() => {
    add_district()
    for shop in [mpale, tsoka] { _ = deliver(admin(), shop, "1", [(bearing, 1)]) }
    expect plan_trip([]).json_at("stops.0")
      == `{"number":1,"shop_id":3,"action":"collect","parts":[{"part_id":3,"planned":1}]}`

    _ = admin().put("/travel-limit", `{"minutes":61}`)
    expect people_with_a_repair() == 200
    expect stop_at(admin(), 1).int_at("parts.0.moved") == 0 and people_with_a_repair() == 200
  })
}

test "a shop keeps its parts for a community that has just come within reach of it" {
  with_backed_up_shop(() => {
    _ = add("/pumps", pump(add("/communities", community("Hill", each(0, 9), [(chisi, 90)])), 1))
    _ = admin().put("/travel-limit", `{"minutes":90}`)
    expect stop_at(admin(), 1).int_at("parts.0.moved") == 0
  })
}

test "only a trip without days plans to take a shop below its target" {
  with_server(() => {
    scene.add_seals_district()
    _ = deliver(admin(), shop_a, "1", [(seal, 8)])
    expect plan_trip([], days: 365).int_at("stops.size") == 0
    _ = close_trip()
    expect plan_trip([]).json_at("stops.1")
      == `{"number":2,"shop_id":2,"action":"deliver","parts":[{"part_id":1,"planned":2}]}`
  })
}

// Shop A has two seals more than its target of eight, and stop 1 is to collect them.
fn with_surplus(steps: fn()) {
  with_server(() => {
    scene.add_seals_district()
    _ = deliver(admin(), shop_a, "1", [(seal, 10)])
    expect plan_trip([], days: 365).int_at("stops.0.parts.0.planned") == 2
    steps()
  })
}

test "a collection goes by the stock and the target as they are at the stop" {
  with_surplus(() => {
    (reply, left) = match each(0..6) {
      0 => (sell(admin(), shop_a, "1", [(seal, 1)]), 8)
      1 => (sell(admin(), shop_a, "1", [(seal, 5)]), 5)
      2 => (admin().post("/pumps", pump(mpale, afridev)), 10)
      3 => (admin().post("/models/1/repairs", repair("Valve", [(seal, 1)])), 9)
      4 => (admin().put("/repairs/1", scene.rated_repair("New seals", [(seal, 2)], 101)), 10)
      else => (admin().put("/communities/2", community("Chiwe", 500, [(shop_a, 60)])), 10)
    }

    expect reply.status() < 300 and stop_at(admin(), 1).status() == 200
    expect on_hand(shop_a, seal) == left
  })
}

test "a collection that races a sale takes only what's above the target when its turn comes" {
  set_time_limit(3m)
  with_surplus(() => {
    replies = race(() => sell(admin(), shop_a, "1", [(seal, 1)]), () => stop_at(admin(), 1))
    outcome = (replies.1.int_at("parts.0.moved"), on_hand(shop_a, seal))
    expect outcome == (1, 8) or outcome == (2, 7)
  })
}

test "what's idle goes by the records, even if the driver sees fewer on the shelf" {
  with_server(() => {
    scene.add_seals_district(mpale_pumps: 1, chiwe_pumps: 1)
    _ = deliver(admin(), shop_a, "1", [(seal, 4)])
    expect planned_seals(plan_trip([])) == [(shop_a, -2), (scene.shop_b, 2)]
    expect moved_at(1, at_most: [(seal, 3)]) == 2 and on_hand(shop_a, seal) == 2
  })
}

test "a delivery waits for its collection, and a short shelf can be recorded" {
  with_trip(() => {
    expect stop_at(admin(), 2).text_at("code") == "collect_first"
    expect stop_at(admin(), 1, at_most: [(9, 1)]).status() == 400
    expect stop_at(admin(), 1, at_most: [(bearing, 0)]).int_at("parts.0.moved") == 0
    expect stop_at(admin(), 2, at_most: [(bearing, 7)]).int_at("parts.0.moved") == 0
    expect on_hand(tsoka, bearing) == 4 and on_hand(mpale, bearing) == 0
  })
}

// Chisi's odd bearing is meant for Tsoka. With the one for Mpale, it would be a repair for Chisi.
test "a delivery waits for a collection whose parts it would stop being idle" {
  with_server(() => {
    add_mixed_district()
    for shop in [chisi, tsoka] { _ = deliver(admin(), shop, "1", [(bearing, 1)]) }
    trip = plan_trip([(bearing, 1)])
    expect trip.int_at("forecast.people_gaining") == 1200
    expect List.filled_by(3, at => trip.int_at("stops.{at}.shop_id")) == [chisi, mpale, tsoka]

    early = stop_at(admin(), 2)
    expect early.status() == 409 and early.text_at("code") == "collect_first"
    expect early.text_at("error") == "Collect part 3 at stop 1 first."
    expect on_hand(mpale, bearing) == 0

    for number in 1..=3 { expect stop_at(admin(), number).int_at("parts.0.moved") == 1 }
    expect people_with_a_repair() == 1200
  })
}

test "a delivery needn't wait for a collection that it makes no difference to" {
  with_server(() => {
    add_district()
    _ = deliver(admin(), tsoka, "1", [(bearing, 4)])
    _ = admin().put("/communities/{chisi}", community("Chisi", 500, [(chisi, 5), (tsoka, 61)]))
    expect plan_trip([(bearing, 2)]).int_at("stops.size") == 3
    for number in [3, 1, 2] { expect stop_at(admin(), number).int_at("parts.0.moved") == 2 }
  })
}

test "a forecast comes true however early the deliveries are made" {
  set_time_limit(5m)
  with_server(() => {
    add_mixed_district()
    for shop in [mpale, chisi, tsoka] {
      if each(false, true) { _ = deliver(admin(), shop, "1", [(bearing, 1)]) }
    }

    had = people_with_a_repair()
    trip = json.decode<model.Trip>(plan_trip([(bearing, each(1, 2))]).body)
    drive(trip.stops.sorted_by(stop => stop.action == :collect))
    expect people_with_a_repair() == had + trip.forecast.people_gaining_first_repair
  })
}

test "a forecast comes true in whatever order the stops are made" (seed: u32) {
  set_time_limit(5m)
  with_server(() => {
    var district = Model.set_up(seed), rng = random.new(seed)
    had = people_with_a_repair()
    var trip = district.plan_trip()
    rng.shuffle(edit trip.stops)
    drive(trip.stops)
    expect people_with_a_repair() == had + trip.forecast.people_gaining_first_repair
  })
}

test "what's still short comes true in whatever order the stops are made" (seed: u32) {
  set_time_limit(5m)
  with_server(() => {
    var district = Model.set_up(seed), rng = random.new(seed)
    district.overstock()
    (had, days) = (people_with_a_repair(), 1 + rng.below(365))
    var trip = district.plan_trip(days)
    rng.shuffle(edit trip.stops)
    drive(trip.stops)
    expect people_with_a_repair() == had + trip.forecast.people_gaining_first_repair
    expect admin().get("/needs?days={days}").json_at("load")
      == admin().get("/trips/1").json_at("forecast.still_short")
  })
}

test "a closed trip makes no more stops, and says what it brought back" {
  with_trip(() => {
    _ = stop_at(admin(), 1)
    expect close_trip().int_at("in_van.0.quantity") == 2
    expect stop_at(admin(), 2).text_at("code") == "trip_closed"
    expect stop_at(admin(), 3).status() == 404
  })
}

test "a shopkeeper records only the stops at their own shop" {
  with_trip(() => {
    expect stop_at(add_mechanic("mphatso"), 1).status() == 403
    expect stop_at(add_shopkeeper("grace", mpale), 1).status() == 403
    expect stop_at(add_shopkeeper("yamikani", tsoka), 1).status() == 200
  })
}

test "the driver and the shopkeeper can record a stop at once" {
  with_trip(() => {
    clients = [admin(), add_shopkeeper("grace", mpale)]
    _ = stop_at(admin(), 1)
    expect tasks.map_index(2, i => stop_at(clients[i], 2).int_at("parts.0.moved")) == [2, 2]
    expect on_hand(mpale, bearing) == 2
  })
}

test "two shops that back each other up aren't both emptied by stops made at once" {
  with_server(() => {
    add_district()
    _ = deliver(admin(), chisi, "1", [(bearing, 1)])
    _ = deliver(admin(), tsoka, "1", [(bearing, 1)])
    _ = admin().put("/communities/{chisi}", community("Chisi", 500, []))
    expect plan_trip([]).int_at("stops.size") == 3

    // Hill can reach three bearings, so only one of the two that were planned is still idle.
    fourth = add("/shops", scene.named("Hill"))
    _ = deliver(admin(), fourth, "1", [(bearing, 1)])
    hill = add("/communities", community("Hill", 9, [(chisi, 1), (tsoka, 1), (fourth, 1)]))
    _ = add("/pumps", pump(hill, 1))

    moved = tasks.map_index(2, i => stop_at(admin(), 1 + i).int_at("parts.0.moved"))
    expect moved.sorted() == [0, 1] and people_with_a_repair() == 9
  })
}

test "a sale and a collection at the same moment end as if one came first" {
  set_time_limit(3m)
  with_trip(() => {
    sold = each(1, 2, 3)
    replies = race(() => sell(admin(), tsoka, "1", [(bearing, sold)]), () => stop_at(admin(), 1))

    // Each is the sale's status, how many were collected and how many are left.
    (sale_first, stop_first) = match sold {
      1 => ((201, 1, 2), (201, 2, 1))
      2 => ((201, 0, 2), (201, 2, 0))
      else => ((201, 1, 0), (409, 2, 2))
    }

    outcome = (replies.0.status(), replies.1.int_at("parts.0.moved"), on_hand(tsoka, bearing))
    expect outcome == sale_first or outcome == stop_first
  })
}

test "a delivery can't be both withdrawn and collected from" {
  set_time_limit(3m)
  with_trip(() => {
    replies = race(() => admin().delete("/reports/1"), () => stop_at(admin(), 1))
    outcome = (replies.0.status(), replies.1.int_at("parts.0.moved"), on_hand(tsoka, bearing))
    expect outcome == (204, 0, 0) or outcome == (409, 2, 2)
  })
}

test "whatever fails, stops that are sent again move their parts once" {
  set_time_limit(5m)
  with_trip(() => {
    simulate(() => for number in 1..=2 { _ = stop_at(admin(), number) })
    for number in 1..=2 { expect stop_at(admin(), number).int_at("parts.0.moved") == 2 }
    expect on_hand(tsoka, bearing) == 2 and on_hand(mpale, bearing) == 2
  })
}

test "whatever changes on the way, a stop takes all that's still idle and no more" (seed: u32) {
  set_time_limit(5m)
  with_server(() => {
    var district = Model.set_up(seed)
    for _ in 0..2 {
      trip = district.plan_trip()
      for stop in trip.stops {
        changes = if stop.action == :collect { 4 } else { 1 }
        for _ in 0..changes { district.change(stop.parts[0].part_id) }
        _ = district.make_stop(trip, stop)
        if stop.action == :collect { district.check_coverage() }
      }

      district.close_trip(trip)
    }

    district.check_stock()
  })
}

test "whatever changes on the way, a trip with days takes just what's idle and above the target" (
  seed: u32,
) {
  set_time_limit(5m)
  with_server(() => {
    var district = Model.set_up(seed), rng = random.new(seed)
    district.overstock()
    days = 1 + rng.below(365)
    trip = district.plan_trip(days)
    for stop in trip.stops {
      for _ in 0..3 { district.change(stop.parts[0].part_id) }
      _ = district.make_stop(trip, stop)
      district.check_needs(days)
    }
  })
}

test "if nothing else changes, each stop moves what was planned and the forecast comes true" (
  seed: u32,
) {
  set_time_limit(5m)
  with_server(() => {
    var district = Model.set_up(seed)
    had = district.covered()
    trip = district.plan_trip()
    for stop in trip.stops {
      expect district.make_stop(trip, stop).parts.all(part => part.moved == part.planned)
    }

    district.check_coverage()
    gaining = villages_of(district.covered().difference(had))
    newcomers = gaining.filter(village => not villages_of(had).has(village))
    expect trip.forecast.communities_gaining == gaining
    expect trip.forecast.people_gaining == district.people_in(gaining)
    expect trip.forecast.people_gaining_first_repair == district.people_in(newcomers)
  })
}

test "a note is refused just if it lists what its shop was last left, or is about to be" (
  seed: u32,
) {
  set_time_limit(5m)
  with_server(() => {
    var district = Model.set_up(seed), rng = random.new(seed), earlier = List<Stop>()
    for _ in 0..3 {
      var trip = district.plan_trip()
      for at, planned in copy trip.stops {
        district.send_note_like(planned)
        if planned.action == :deliver and district.one_in(4) { continue }

        caps = planned.parts.map(line => (line.part_id, rng.below(4)))
        trip.stops[at] = district.make_stop(trip, planned, at_most: caps)
        district.send_note_like(trip.stops[at])
      }

      for stop in earlier { district.send_note_like(stop) }
      district.close_trip(trip)
      for stop in trip.stops { district.send_note_like(stop) }
      district.check_stock()

      for stop in trip.stops { district.sell_out(stop.shop_id) }
      earlier = trip.stops
    }
  })
}
