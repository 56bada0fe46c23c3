import keys
import tasks
import server/scenarios
import ./samples { bearing, rod, seal }
import ./scene {
  add_district, admin, close_trip, deliver, mpale, on_hand, plan_trip, tsoka, with_server,
}

with scenarios, Keys, keys.KeyChecks = scene.fake_keys()

test "a trip collects idle parts, adds new stock, and says who gains" {
  with_server(() => {
    add_district()
    _ = deliver(admin(), tsoka, "1", [(seal, 2)])

    trip = plan_trip([(rod, 1)])
    expect trip.json_at("forecast")
      == `{"people_gaining":800,"people_gaining_first_repair":800,"communities_gaining":[1,2]}`
    expect trip.json_at("stops.0")
      == `{"number":1,"shop_id":3,"action":"collect","parts":[{"part_id":1,"planned":2}]}`
    expect trip.int_at("stops.1.shop_id") == mpale and trip.int_at("stops.1.parts.size") == 2
    expect admin().get("/trips/{trip.int_at("id")}").body == trip.body

    // Planning moves nothing.
    expect on_hand(tsoka, seal) == 2 and on_hand(mpale, rod) == 0
  })
}

test "a trip can be limited to a few shops" {
  with_server(() => {
    add_district()
    trip = plan_trip([(bearing, 9)], max_shops: 1)
    expect trip.int_at("stops.size") == 1 and trip.int_at("forecast.people_gaining") == 800
  })
}

test "the limit on shops is from 1 to 100,000" {
  with_server(() => {
    scene.add_seals_district()
    for count in [0, 100_001] { expect plan_trip([], max_shops: count).status() == 400 }
    expect plan_trip([], max_shops: 100_000).status() == 201
  })
}

test "a trip shows its days and what will still be short, but only if it was given days" {
  with_server(() => {
    scene.add_seals_district()
    for days in [0, 366] { expect plan_trip([], days).status() == 400 }

    trip = plan_trip([(seal, 2)], days: 365)
    expect trip.int_at("days") == 365
    expect trip.json_at("forecast.still_short") == scene.lines([(seal, 10)])
    expect admin().get("/trips/1").body == trip.body
    listed = admin().get("/trips")
    expect listed.int_at("items.0.days") == 365
    expect listed.json_at("items.0.forecast") == trip.json_at("forecast")

    // The needs go by the stock as it stands.
    expect admin().get("/needs?days=365").json_at("load") == scene.lines([(seal, 12)])

    _ = close_trip()
    plain = plan_trip([(seal, 2)])
    expect plain.status() == 201
      and not plain.contains("days")
      and not plain.contains("still_short")
  })
}

test "only one trip is open, even if two are planned at once" {
  with_server(() => {
    add_district()
    expect tasks.map_index(2, _ => plan_trip([(bearing, 2)]).status()).sorted() == [201, 409]
    expect plan_trip([]).text_at("code") == "trip_open"

    id = admin().get("/trips").int_at("items.0.id")
    expect close_trip(id).json_at("is_open") == "false"
    expect plan_trip([]).int_at("stops.size") == 0
  })
}

test "a load has to be of known parts, and a trip has to exist" {
  with_server(() => {
    expect plan_trip([(9, 1)]).text_at("code") == "unknown_part"
    expect close_trip(9).status() == 404
    expect plan_trip([]).int_at("forecast.people_gaining") == 0
  })
}

test "a shop that's both collected from and delivered to gets a stop for each" {
  planned = Plan {
    collections: [
      Move { shop_id: 7, part_id: seal, quantity: 1 },
      Move { shop_id: 7, part_id: rod, quantity: 1 },
    ],
    deliveries: [
      Move { shop_id: 7, part_id: bearing, quantity: 2 },
      Move { shop_id: 8, part_id: rod, quantity: 1 },
    ],
    forecast: Forecast {},
  }

  expect into_stops(1, planned).map(line => line.stop) == [1, 1, 2, 3]
}
