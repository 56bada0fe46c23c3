import keys
import tasks
import server/scenarios
import ./samples { bearing }
import ./scene {
  add, add_district, add_mechanic, add_shopkeeper, admin, chisi, community, deliver, stop_at, mpale,
  on_hand, people_with_a_repair, plan_trip, pump, sell, tsoka, with_server,
}

with scenarios, Keys, keys.KeyChecks = scene.fake_keys()

// Tsoka has four bearings and needs two. Stop 1 collects the others, and stop 2 is at Mpale.
fn with_trip(steps: fn()) {
  with_server(() => {
    add_district()
    _ = deliver(admin(), tsoka, "1", [(bearing, 4)])
    expect plan_trip([]).int_at("forecast.people_gaining") == 800
    steps()
  })
}

test "a trip that goes as planned gains the people that it said, and a stop counts once" {
  with_trip(() => {
    for _ in 0..2 { expect stop_at(admin(), 1).int_at("parts.0.moved") == 2 }
    expect admin().get("/trips/1").json_at("in_van") == `[{"part_id":3,"quantity":2}]`
    expect people_with_a_repair() == 200

    for _ in 0..2 { expect stop_at(admin(), 2).int_at("parts.0.moved") == 2 }
    expect on_hand(tsoka, bearing) == 2 and on_hand(mpale, bearing) == 2
    expect people_with_a_repair() == 1000
    expect admin().post("/trips/1/close", "").int_at("in_van.size") == 0
  })
}

test "parts that stopped being idle after the planning are left where they are" {
  with_trip(() => {
    _ = sell(admin(), tsoka, "1", [(bearing, 1)])
    expect stop_at(admin(), 1).int_at("parts.0.moved") == 1
    expect stop_at(admin(), 2).int_at("parts.0.moved") == 1
    expect on_hand(tsoka, bearing) == 2 and people_with_a_repair() == 200
  })
}

test "a pump that was added after the planning keeps its coverage" {
  with_server(() => {
    add_district()
    _ = deliver(admin(), tsoka, "1", [(bearing, 1)])
    expect plan_trip([(bearing, 1)]).int_at("stops.0.shop_id") == tsoka

    // The new community's repair is made up from two shops.
    _ = deliver(admin(), chisi, "1", [(bearing, 1)])
    _ = add(
      "/pumps",
      pump(add("/communities", community("Hill", 9, [(tsoka, 60), (chisi, 60)])), 1),
    )
    expect stop_at(admin(), 1).int_at("parts.0.moved") == 0
    expect people_with_a_repair() == 9
  })
}

test "a delivery waits for its collection, and a short shelf can be recorded" {
  with_trip(() => {
    expect stop_at(admin(), 2).text_at("code") == "collect_first"
    expect stop_at(admin(), 1, at_most: [(9, 1)]).status() == 400
    expect stop_at(admin(), 1, at_most: [(bearing, 0)]).int_at("parts.0.moved") == 0
    expect stop_at(admin(), 2, at_most: [(bearing, 7)]).int_at("parts.0.moved") == 0
    expect on_hand(tsoka, bearing) == 4 and on_hand(mpale, bearing) == 0
  })
}

test "a closed trip makes no more stops, and says what it brought back" {
  with_trip(() => {
    _ = stop_at(admin(), 1)
    expect admin().post("/trips/1/close", "").int_at("in_van.0.quantity") == 2
    expect stop_at(admin(), 2).text_at("code") == "trip_closed"
    expect stop_at(admin(), 3).status() == 404
  })
}

test "a shopkeeper records only the stops at their own shop" {
  with_trip(() => {
    expect stop_at(add_mechanic("mphatso"), 1).status() == 403
    expect stop_at(add_shopkeeper("grace", mpale), 1).status() == 403
    expect stop_at(add_shopkeeper("yamikani", tsoka), 1).status() == 200
  })
}

test "the driver and the shopkeeper can record a stop at once" {
  with_trip(() => {
    clients = [admin(), add_shopkeeper("grace", mpale)]
    _ = stop_at(admin(), 1)
    expect tasks.map_index(2, i => stop_at(clients[i], 2).int_at("parts.0.moved")) == [2, 2]
    expect on_hand(mpale, bearing) == 2
  })
}

test "two shops that back each other up aren't both emptied by stops made at once" {
  with_server(() => {
    add_district()
    _ = deliver(admin(), chisi, "1", [(bearing, 1)])
    _ = deliver(admin(), tsoka, "1", [(bearing, 1)])
    _ = admin().put("/communities/{chisi}", community("Chisi", 500, []))
    expect plan_trip([]).int_at("stops.size") == 3

    // Hill can reach three bearings, so only one of the two that were planned is still idle.
    fourth = add("/shops", scene.named("Hill"))
    _ = deliver(admin(), fourth, "1", [(bearing, 1)])
    hill = add("/communities", community("Hill", 9, [(chisi, 1), (tsoka, 1), (fourth, 1)]))
    _ = add("/pumps", pump(hill, 1))

    moved = tasks.map_index(2, i => stop_at(admin(), 1 + i).int_at("parts.0.moved"))
    expect moved.sorted() == [0, 1] and people_with_a_repair() == 9
  })
}
