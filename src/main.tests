// Tests that find each route by themselves, and so also cover routes that are added later.
import keys
import server/access_test { Customer }
import server/request_search
import server/scenarios
import server/test_db
import ./scene {
  add, add_mechanic, add_shopkeeper, admin, community, deliver, fit, named, plan_trip, pump, repair,
  sell, with_server,
}

with scenarios, Keys, keys.KeyChecks = scene.fake_keys()

// A village with its own shop, mechanic and pump, and a trip that has made a delivery there.
fn set_up_village(name: Str) -> Customer {
  (shop, part, model) =
    (add("/shops", named(name)), add("/parts", named(name)), add("/models", named(name)))
  _ = add("/models/{model}/repairs", repair(name, [(part, 2)]))
  borehole = add("/pumps", pump(add("/communities", community(name, 300, [(shop, 10)])), model))
  (keeper, mechanic) = (add_shopkeeper("{name} keeper", shop), add_mechanic("{name} mechanic"))

  _ = deliver(keeper, shop, "1", [(part, 4)])
  _ = sell(keeper, shop, "1", [(part, 1)])
  _ = fit(mechanic, borehole, shop, "2", [(part, 2)])
  trip = plan_trip([(part, 2)]).int_at("id")
  _ = keeper.post("/trips/{trip}/stops/1", "\{}")
  _ = admin().post("/trips/{trip}/close", "")

  Customer {
    people: [keeper, mechanic],
    staff: [admin()],
    staff_only: [
      "/accounts/*",
      "POST PUT DELETE /* except /shops/:id/* /pumps/:id/fittings /reports/* /trips/:id/stops/*",
    ],
    refused: [
      (keeper, "POST PUT DELETE /* except /shops/:id/* /reports/* /trips/:id/stops/*"),
      (mechanic, "POST PUT DELETE /* except /pumps/:id/fittings /reports/*"),
    ],
    never_changes: [
      ([keeper], "select * from report where kind = 'fitting'"),
      ([mechanic], "select * from report where kind <> 'fitting'"),
    ],
  }
}

test "each route keeps to its roles, and keeps one shop's reports from another" {
  set_time_limit(10m)
  access_test.run(with_server, set_up_village, read_rows: test_db.rows, [
    :shared("/parts"),
    :shared("/models/*"),
    :shared("/shops"),
    :shared("/shops/:id/stock"),
    :shared("/communities/*"),
    :shared("/pumps/*"),
    :shared("/coverage"),
    :shared("/travel-limit"),
    :shared_reply("GET /trips"),
    :shared("/trips/:id"),
    :shared_input("POST /shops/:id/deliveries", "part_id"),
  ])
}

test "no request breaks a rule of the database, or gets a 500" (seed: request_search.Seed) {
  set_time_limit(10m)
  request_search.run(with_server, seed, name => {
    village = set_up_village(name)
    Customer { people: [admin()] + village.people }
  })
}
