// Helpers for tests that run the real server beside an empty database, on a simulated network.
import json
import keys { FakeKeys }
import tasks
import server/db { Schema }
import server/scenarios { Reply, TestClient, as_user }
import server/test_db
import ./database
import ./main
import ./samples { bearing, rod, seal }

const admin_token: Str = "the admin's token for tests"

// The test database accepts any client, so its password is empty.
pub fn fake_keys() -> FakeKeys {
  FakeKeys.with_keys([("DATABASE_URL", "".bytes), ("ADMIN_TOKEN", admin_token.bytes)])
}

pub fn with_server(scene: fn()) { test_db.run(main.main, database.Migrations.steps, scene) }

fn with_token(name: Str, token: Str) -> TestClient {
  as_user(name).with_header("authorization", "Bearer {token}")
}

pub fn admin() -> TestClient { with_token("admin", admin_token) }

pub fn with_key(client: TestClient, key: Str) -> TestClient {
  client.with_header("idempotency-key", key)
}

// Has the coordinator add something, and returns its id.
pub fn add(path: Str, body: Str) -> Int {
  reply = admin().post(path, body)
  expect reply.status() == 201
  reply.int_at("id")
}

// Sends two requests at the same moment. The whole test is run again for each order that's tried.
pub fn race(first: fn() -> Reply, second: fn() -> Reply) -> (Reply, Reply) {
  replies = simulate(only: [], () => tasks.map_index(2, at => {
    if at == 0 { first() } else { second() }
  }))

  (replies[0], replies[1])
}

pub fn statuses(replies: (Reply, Reply)) -> (Int, Int) { (replies.0.status(), replies.1.status()) }

pub fn named(name: Str) -> Text { json.object().put("name", name).finish() }

fn sign_in(name: Str, account: Int) -> TestClient {
  with_token(name, admin().post("/accounts/{account}/token", "").text_at("token"))
}

pub fn add_mechanic(name: Str) -> TestClient {
  sign_in(name, add("/accounts", json.object().put("name", name).put("role", "mechanic").finish()))
}

pub fn add_coordinator(name: Str) -> TestClient {
  account = json.object().put("name", name).put("role", "coordinator")
  sign_in(name, add("/accounts", account.finish()))
}

pub fn add_shopkeeper(name: Str, shop_id: Int) -> TestClient {
  account = json.object().put("name", name).put("role", "shopkeeper").put("shop_id", shop_id)
  sign_in(name, add("/accounts", account.finish()))
}

// The JSON for a list of (part, quantity).
pub fn lines(parts: [(Int, Int)]) -> Text {
  items =
    parts.map(((part, count)) => json.object().put("part_id", part).put("quantity", count).finish())
  "[{items.join(",")}]"
}

pub fn repair(name: Str, parts: [(Int, Int)]) -> Text {
  "\{\"name\":{json.quote(name)},\"parts\":{lines(parts)}}"
}

pub fn rated_repair(name: Str, parts: [(Int, Int)], rate: Int) -> Text {
  "\{\"name\":{json.quote(name)},\"parts\":{lines(parts)},\"per_100_pumps\":{rate}}"
}

// The JSON for a community, whose travel times are (shop, minutes).
pub fn community(name: Str, people: Int, travel_times: [(Int, Int)]) -> Text {
  times = travel_times.map(((shop, minutes)) => "\{\"shop_id\":{shop},\"minutes\":{minutes}}")
  "\{\"name\":{json.quote(name)},\"people\":{people},\"travel_times\":[{times.join(",")}]}"
}

pub fn pump(community_id: Int, model_id: Int, is_retired: Bool = false) -> Text {
  json.object()
    .put("name", "Borehole")
    .put("community_id", community_id)
    .put("model_id", model_id)
    .put("is_retired", is_retired)
    .finish()
}

pub fn deliver(client: TestClient, shop: Int, note: Str, parts: [(Int, Int)]) -> Reply {
  client.post("/shops/{shop}/deliveries", "\{\"note\":\"{note}\",\"parts\":{lines(parts)}}")
}

pub fn deliver_separately(
  client: TestClient,
  shop: Int,
  note: Str,
  parts: [(Int, Int)],
  is_separate: Bool = true,
) -> Reply {
  heading = "\"note\":\"{note}\",\"is_separate\":{is_separate}"
  client.post("/shops/{shop}/deliveries", "\{{heading},\"parts\":{lines(parts)}}")
}

pub fn sell(client: TestClient, shop: Int, receipt: Str, parts: [(Int, Int)]) -> Reply {
  client.post("/shops/{shop}/sales", "\{\"receipt\":\"{receipt}\",\"parts\":{lines(parts)}}")
}

pub fn fit(
  client: TestClient,
  pump_id: Int,
  shop: Int,
  receipt: Str,
  parts: [(Int, Int)],
  on: Str = "2027-03-01",
) -> Reply {
  heading = "\"shop_id\":{shop},\"receipt\":\"{receipt}\",\"fitted_on\":\"{on}\""
  client.post("/pumps/{pump_id}/fittings", "\{{heading},\"parts\":{lines(parts)}}")
}

pub fn on_hand(shop: Int, part: Int) -> Int {
  reply = admin().get("/shops/{shop}/stock")
  for at in 0..reply.int_at("parts.size") {
    if reply.int_at("parts.{at}.part_id") == part { return reply.int_at("parts.{at}.quantity") }
  }

  0
}

pub fn people_with_a_repair() -> Int { admin().get("/coverage").int_at("people_with_a_repair") }

// ## Trips

pub fn plan_trip(load: [(Int, Int)], days: Int? = none, max_shops: Int? = none) -> Reply {
  var fields = "\"load\":{lines(load)}"
  if days is some(count) { fields += ",\"days\":{count}" }
  if max_shops is some(count) { fields += ",\"max_shops\":{count}" }
  admin().post("/trips", "\{{fields}}")
}

pub fn stop_at(
  client: TestClient,
  number: Int,
  at_most: [(Int, Int)] = [],
  trip: Int = 1,
) -> Reply {
  body = if at_most.is_empty() { "\{}" } else { "\{\"at_most\":{lines(at_most)}}" }
  client.post("/trips/{trip}/stops/{number}", body)
}

pub fn withdraw_at(client: TestClient, number: Int, trip: Int = 1) -> Reply {
  client.delete("/trips/{trip}/stops/{number}")
}

pub fn close_trip(trip: Int = 1) -> Reply { admin().post("/trips/{trip}/close", "") }

pub fn in_van(part: Int) -> Int {
  trip = json.parse(admin().get("/trips/1").body)
  trip.at("in_van").items().list().sum(line => {
    if line.at("part_id").int() == part { line.at("quantity").int() } else { 0 }
  })
}

// ## A small district
// There are three shops, and a community with an Afridev pump beside each. Its plunger takes two
// seals and a rod, and its handle takes two bearings. These are the ids, for shops, communities and
// pumps alike.

pub const mpale = 1  // 300 people
pub const chisi = 2  // 500 people, who are also exactly an hour from Mpale's shop
pub const tsoka = 3  // 200 people, who are 61 minutes from Mpale's shop

pub fn add_district() {
  for name in ["Mpale", "Chisi", "Tsoka"] { _ = add("/shops", named(name)) }
  for name in ["U-seal", "Rod", "Bearing"] { _ = add("/parts", named(name)) }
  model = add("/models", named("Afridev"))
  _ = add("/models/{model}/repairs", repair("Plunger", [(seal, 2), (rod, 1)]))
  _ = add("/models/{model}/repairs", repair("Handle", [(bearing, 2)]))

  communities = [
    community("Mpale", 300, [(mpale, 10)]),
    community("Chisi", 500, [(chisi, 5), (mpale, 60)]),
    community("Tsoka", 200, [(tsoka, 20), (mpale, 61)]),
  ]

  for body in communities { _ = add("/pumps", pump(add("/communities", body), model)) }
}

// ## Districts with just seals
// There are three empty shops and one repair. It takes two seals, and each pump needs it once a
// year.

pub const shop_a = 1
pub const shop_b = 2
pub const shop_c = 3
pub const shop_d = 4  // A test that needs a fourth shop adds it.
pub const chiwe = 2

// It has no communities yet.
pub fn add_seals_catalog() {
  for name in ["A", "B", "C"] { _ = add("/shops", named(name)) }
  _ = add("/parts", named("seal"))
  model = add("/models", named("Afridev"))
  _ = add("/models/{model}/repairs", rated_repair("New seals", [(seal, 2)], 100))
}

// Mpale has 300 people near shop A, and Chiwe has 500 near shop B.
pub fn add_seals_district(mpale_pumps: Int = 4, chiwe_pumps: Int = 2) {
  add_seals_catalog()
  add_village("Mpale", 300, [(shop_a, 20)], mpale_pumps)
  add_village("Chiwe", 500, [(shop_b, 20)], chiwe_pumps)
}

pub fn add_village(name: Str, people: Int, times: [(Int, Int)], pumps: Int) {
  home = add("/communities", community(name, people, times))
  for _ in 0..pumps { _ = add("/pumps", pump(home, samples.afridev)) }
}

pub fn move_mpale(times: [(Int, Int)]) {
  expect admin().put("/communities/{mpale}", community("Mpale", 300, times)).status() == 204
}

pub fn move_chiwe(times: [(Int, Int)]) {
  expect admin().put("/communities/{chiwe}", community("Chiwe", 500, times)).status() == 204
}

// How many each shop has, in order of shop.
pub fn seals_in_shops() -> List<Int> {
  List.filled_by(admin().get("/shops").int_at("items.size"), at => on_hand(at + 1, seal))
}
