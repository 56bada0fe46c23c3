// Tests that find each route by themselves, and so also cover routes that are added later.
import json
import keys
import sql
import server/access_test { Customer }
import server/request_search
import server/scenarios { TestClient }
import server/test_db
import ./scene {
  add, add_mechanic, add_shopkeeper, admin, close_trip, community, deliver, deliver_separately, fit,
  named, plan_trip, pump, rated_repair, sell, stop_at, with_server, withdraw_at,
}

with scenarios, Keys, keys.KeyChecks = scene.fake_keys()

// What only a coordinator may change. A trip's stops are made by shopkeepers too.
const coordinators_rows: List<Sql> = [
  "select id, name, role, shop_id, token_hash::text from account",
  "select * from part",
  "select * from model",
  "select * from repair",
  "select * from repair_part",
  "select * from shop",
  "select * from community",
  "select * from travel_time",
  "select * from travel_limit",
  "select * from pump",
  "select trip::text from trip",
  "select * from trip_load",
  "select trip_id, stop, shop_id, action, part_id, planned from trip_line",
]

// All but `is_withdrawn`, which a keeper may set for their own shop.
const fittings_as_reported: Sql = """
  select id, shop_id, reference, pump_id, fitted_on, account_id, reported_at from report
  where kind = 'fitting'
  """

const shelves_with_no_keeper: Sql = """
  select stock::text, report::text from stock join report using (shop_id)
  where not exists (select 1 from account where account.shop_id = stock.shop_id) order by 1, 2
  """

fn read_second_page(client: TestClient, path: Str) {
  next = client.get("{path}?limit=1").text_at("next")
  expect client.get("{path}?limit=1&after={next}").int_at("items.size") == 1
}

// A village with its own shop, mechanic and pumps, and trips that have made deliveries there. It
// has two of each thing, so that every list has a second page and a second line.
fn set_up_village(name: Str) -> Customer {
  names = ["{name} one", "{name} two"]
  shops = names.map(each => add("/shops", named(each)))
  parts = names.map(each => add("/parts", named(each)))
  models = names.map(each => add("/models", named(each)))
  (shop, kit) = (shops[0], parts.map(part => (part, 2)))

  job = add("/models/{models[0]}/repairs", rated_repair(name, kit, 50))
  _ = admin().put("/repairs/{job}", rated_repair(name, kit, 100))
  village = community(name, 300, [(shop, 10), (shops[1], 90)])
  homes = names.map(_ => add("/communities", village))
  _ = admin().put("/communities/{homes[0]}", village)
  pumps = models.map(model => add("/pumps", pump(homes[0], model)))

  _ = add("/accounts", json.object().put("name", name).put("role", "coordinator").finish())
  (keeper, mechanic) = (add_shopkeeper("{name} keeper", shop), add_mechanic("{name} mechanic"))
  _ = deliver(keeper, shop, "1", parts.map(part => (part, 2)))
  for is_separate in [false, true] {
    _ = deliver_separately(keeper, shop, "{is_separate}", parts.map(part => (part, 1)), is_separate)
  }

  _ = sell(keeper, shop, "1", parts.map(part => (part, 1)))
  for receipt in ["2", "3"] {
    _ = fit(mechanic, pumps[0], shop, receipt, kit)
    trip = plan_trip(kit, days: 90).int_at("id")
    expect stop_at(keeper, 1, trip: trip).status() == 200
    expect withdraw_at(keeper, 1, trip).status() == 204
    expect stop_at(keeper, 1, at_most: kit, trip).status() == 200
    _ = close_trip(trip)
  }

  _ = deliver(admin(), shops[1], "1", kit)
  _ = fit(mechanic, pumps[0], shops[1], "1", kit)
  expect mechanic.get("/needs?days=90").status() == 200

  for list in [
    "parts",
    "models",
    "shops",
    "communities",
    "pumps",
    "trips",
    "reports",
    "shops/{shop}/unmatched",
  ] {
    read_second_page(keeper, "/{list}")
  }

  Customer {
    people: [keeper, mechanic],
    staff: [admin()],
    staff_only: [
      "/accounts/*",
      "POST PUT DELETE /* except /shops/:id/* /pumps/:id/fittings /reports/* /trips/:id/stops/*",
    ],
    refused: [
      (keeper, "POST PUT DELETE /* except /shops/:id/* /reports/* /trips/:id/stops/*"),
      (mechanic, "POST PUT DELETE /* except /pumps/:id/fittings /reports/*"),
    ],
    never_changes: [
      ([keeper], fittings_as_reported),
      ([keeper], shelves_with_no_keeper),
      ([mechanic], "select * from report where kind <> 'fitting'"),
      ([mechanic], "select * from trip_line"),
    ] + coordinators_rows.map(query => ([keeper, mechanic], query)),
  }
}

test "each route keeps to its roles, and keeps one shop's reports from another" {
  set_time_limit(10m)
  access_test.run(with_server, set_up_village, read_rows: test_db.rows, [
    :shared("/parts"),
    :shared("/models/*"),
    :shared("/shops"),
    :shared("/shops/:id/stock"),
    :shared("/communities/*"),
    :shared("/pumps/*"),
    :shared("/coverage"),
    :shared("/needs"),
    :shared("/travel-limit"),
    :shared_reply("GET /trips"),
    :shared("/trips/:id"),
    // All shops share one catalog of parts.
    :shared_input("POST /shops/:id/deliveries", "part_id"),
    :shared_input("POST /trips/:id/stops/:number", "part_id"),
  ])
}

// The test above can't try this against `never_changes`, since a second trip can't be opened.
test "only a coordinator plans a trip" {
  with_server(() => {
    village = set_up_village("avocet")
    before = coordinators_rows.map(query => test_db.rows(query))
    for person in village.people { expect person.post("/trips", `{"load":[]}`).status() == 403 }
    expect coordinators_rows.map(query => test_db.rows(query)) == before
    expect plan_trip([]).status() == 201
  })
}

// Nor can it try this, since the set-up closes its trips.
test "another village can't withdraw a stop, and its keeper's withdrawal changes nothing else" {
  with_server(() => {
    (ours, theirs) = (set_up_village("avocet"), set_up_village("bittern"))
    expect sell(admin(), 1, "4", [(1, 2)]).status() == 201
    trip = plan_trip([(1, 2)]).int_at("id")
    queries = coordinators_rows + [fittings_as_reported, shelves_with_no_keeper]
    expect stop_at(admin(), 1, trip: trip).status() == 200

    before = queries.map(query => test_db.rows(query))
    for person in theirs.people { expect withdraw_at(person, 1, trip).status() == 403 }
    expect withdraw_at(ours.people[0], 1, trip).status() == 204
    expect queries.map(query => test_db.rows(query)) == before
  })
}

test "no request breaks a rule of the database, or gets a 500" (seed: request_search.Seed) {
  set_time_limit(10m)
  request_search.run(with_server, seed, name => {
    village = set_up_village(name)
    Customer { people: [admin()] + village.people }
  })
}
