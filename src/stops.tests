import keys
import random
import sql
import tasks
import server/scenarios { Reply }
import server/test_db
import ./model { Model, villages_of }
import ./samples { afridev, bearing, rod, seal }
import ./scene {
  add, add_district, add_mechanic, add_shopkeeper, admin, chisi, close_trip, community, deliver,
  fit, in_van, mpale, on_hand, people_with_a_repair, plan_trip, pump, race, repair, seals_in_shops,
  sell, shop_a, shop_b, shop_c, shop_d, statuses, stop_at, tsoka, with_server, withdraw_at,
}

with scenarios, Keys, keys.KeyChecks = scene.fake_keys()

// Tsoka has four bearings and needs two. Stop 1 collects the others, and stop 2 is at Mpale.
fn with_trip(steps: fn()) {
  with_server(() => {
    add_district()
    _ = deliver(admin(), tsoka, "1", [(bearing, 4)])
    expect plan_trip([]).int_at("forecast.people_gaining") == 800
    steps()
  })
}

test "a trip that goes as planned gains the people that it said, and a stop counts once" {
  with_trip(() => {
    for _ in 0..2 { expect stop_at(admin(), 1).int_at("parts.0.moved") == 2 }
    expect admin().get("/trips/1").json_at("in_van") == `[{"part_id":3,"quantity":2}]`
    expect people_with_a_repair() == 200

    for _ in 0..2 { expect stop_at(admin(), 2).int_at("parts.0.moved") == 2 }
    expect on_hand(tsoka, bearing) == 2 and on_hand(mpale, bearing) == 2
    expect people_with_a_repair() == 1000
    expect close_trip().int_at("in_van.size") == 0
  })
}

test "an empty list of limits is the same as none" {
  with_trip(() => {
    expect admin().post("/trips/1/stops/1", `{"at_most":[]}`).int_at("parts.0.moved") == 2
  })
}

test "parts that stopped being idle after the planning are left where they are" {
  with_trip(() => {
    _ = sell(admin(), tsoka, "1", [(bearing, 1)])
    expect stop_at(admin(), 1).int_at("parts.0.moved") == 1
    expect stop_at(admin(), 2).int_at("parts.0.moved") == 1
    expect on_hand(tsoka, bearing) == 2 and people_with_a_repair() == 200
  })
}

test "a pump that was added after the planning keeps its coverage" {
  with_server(() => {
    add_district()
    _ = deliver(admin(), tsoka, "1", [(bearing, 1)])
    expect plan_trip([(bearing, 1)]).int_at("stops.0.shop_id") == tsoka

    // The new community's repair is made up from two shops.
    _ = deliver(admin(), chisi, "1", [(bearing, 1)])
    _ = add(
      "/pumps",
      pump(add("/communities", community("Hill", 9, [(tsoka, 60), (chisi, 60)])), 1),
    )
    expect stop_at(admin(), 1).int_at("parts.0.moved") == 0
    expect people_with_a_repair() == 9
  })
}

test "a parts list that grew after the planning keeps its parts" {
  with_trip(() => {
    expect admin().put("/repairs/2", repair("Handle", [(bearing, 3)])).status() == 204
    expect stop_at(admin(), 1).int_at("parts.0.moved") == 1
    expect on_hand(tsoka, bearing) == 3 and people_with_a_repair() == 200
  })
}

test "a repair that was added after the planning stays covered, though the pump has another" {
  with_trip(() => {
    _ = add("/models/1/repairs", repair("Handle and hanger", [(bearing, 4)]))
    expect stop_at(admin(), 1).int_at("parts.0.moved") == 0
  })
}

// Chisi's shop has two bearings. Stop 1 is to collect them, since its people can also reach the two
// at Mpale, which report 1 delivered.
fn with_backed_up_shop(steps: fn()) {
  with_server(() => {
    add_district()
    for shop in [mpale, chisi] { _ = deliver(admin(), shop, "1", [(bearing, 2)]) }
    expect plan_trip([]).json_at("stops.0")
      == `{"number":1,"shop_id":2,"action":"collect","parts":[{"part_id":3,"planned":2}]}`
    steps()
  })
}

test "a shop keeps its parts if the one that backed it up no longer does" {
  with_backed_up_shop(() => {
    reply = match each(0..5) {
      0 => admin().delete("/reports/1")
      1 => sell(admin(), mpale, "1", [(bearing, 2)])
      2 => fit(admin(), mpale, mpale, "1", [(bearing, 2)])
      3 => admin().put("/travel-limit", `{"minutes":59}`)
      else =>
        admin().put("/communities/{chisi}", community("Chisi", 500, [(chisi, 5), (mpale, 61)]))
    }

    expect reply.status() < 300
    expect stop_at(admin(), 1).int_at("parts.0.moved") == 0 and on_hand(chisi, bearing) == 2
  })
}

test "a repair that a longer travel limit brought within reach stays covered" {
  with_server(() => {
    add_district()
    for shop in [mpale, tsoka] { _ = deliver(admin(), shop, "1", [(bearing, 1)]) }
    expect plan_trip([]).json_at("stops.0")
      == `{"number":1,"shop_id":3,"action":"collect","parts":[{"part_id":3,"planned":1}]}`

    _ = admin().put("/travel-limit", `{"minutes":61}`)
    expect people_with_a_repair() == 200
    expect stop_at(admin(), 1).int_at("parts.0.moved") == 0 and people_with_a_repair() == 200
  })
}

test "a shop keeps its parts for a community that has just come within reach of it" {
  with_backed_up_shop(() => {
    _ = add("/pumps", pump(add("/communities", community("Hill", each(0, 9), [(chisi, 90)])), 1))
    _ = admin().put("/travel-limit", `{"minutes":90}`)
    expect stop_at(admin(), 1).int_at("parts.0.moved") == 0
  })
}

test "only a trip without days plans to take a shop below its target" {
  with_server(() => {
    scene.add_seals_district()
    _ = deliver(admin(), shop_a, "1", [(seal, 8)])
    expect plan_trip([], days: 365).int_at("stops.size") == 0
    _ = close_trip()
    expect plan_trip([]).json_at("stops.1")
      == `{"number":2,"shop_id":2,"action":"deliver","parts":[{"part_id":1,"planned":2}]}`
  })
}

// Shop A has two seals more than its target of eight, and stop 1 is to collect them.
fn with_surplus(steps: fn()) {
  with_server(() => {
    scene.add_seals_district()
    _ = deliver(admin(), shop_a, "1", [(seal, 10)])
    expect plan_trip([], days: 365).int_at("stops.0.parts.0.planned") == 2
    steps()
  })
}

test "a collection goes by the stock and the target as they are at the stop" {
  with_surplus(() => {
    (reply, left) = match each(0..6) {
      0 => (sell(admin(), shop_a, "1", [(seal, 1)]), 8)
      1 => (sell(admin(), shop_a, "1", [(seal, 5)]), 5)
      2 => (admin().post("/pumps", pump(mpale, afridev)), 10)
      3 => (admin().post("/models/1/repairs", repair("Valve", [(seal, 1)])), 9)
      4 => (admin().put("/repairs/1", scene.rated_repair("New seals", [(seal, 2)], 101)), 10)
      else => (admin().put("/communities/2", community("Chiwe", 500, [(shop_a, 60)])), 10)
    }

    expect reply.status() < 300 and stop_at(admin(), 1).status() == 200
    expect on_hand(shop_a, seal) == left
  })
}

test "a collection that races a sale takes only what's above the target when its turn comes" {
  set_time_limit(3m)
  with_surplus(() => {
    replies = race(() => sell(admin(), shop_a, "1", [(seal, 1)]), () => stop_at(admin(), 1))
    outcome = (replies.1.int_at("parts.0.moved"), on_hand(shop_a, seal))
    expect outcome == (1, 8) or outcome == (2, 7)
  })
}

test "a delivery waits for its collection, and a short shelf can be recorded" {
  with_trip(() => {
    expect stop_at(admin(), 2).text_at("code") == "collect_first"
    expect stop_at(admin(), 1, at_most: [(9, 1)]).status() == 400
    expect stop_at(admin(), 1, at_most: [(bearing, 0)]).int_at("parts.0.moved") == 0
    expect stop_at(admin(), 2, at_most: [(bearing, 7)]).int_at("parts.0.moved") == 0
    expect on_hand(tsoka, bearing) == 4 and on_hand(mpale, bearing) == 0
  })
}

// Mpale's pump becomes one that a single bearing mends, and Tsoka grows to 900 people.
fn add_mixed_district() {
  add_district()
  malda = add("/models", scene.named("Malda"))
  _ = add("/models/{malda}/repairs", repair("Handle", [(bearing, 1)]))
  _ = admin().put("/pumps/{mpale}", pump(mpale, malda))
  _ = admin().put("/communities/{tsoka}", community("Tsoka", 900, [(tsoka, 20)]))
}

// Chisi's odd bearing is meant for Tsoka. With the one for Mpale, it would be a repair for Chisi.
test "a delivery waits for a collection whose parts it would stop being idle" {
  with_server(() => {
    add_mixed_district()
    for shop in [chisi, tsoka] { _ = deliver(admin(), shop, "1", [(bearing, 1)]) }
    trip = plan_trip([(bearing, 1)])
    expect trip.int_at("forecast.people_gaining") == 1200
    expect List.filled_by(3, at => trip.int_at("stops.{at}.shop_id")) == [chisi, mpale, tsoka]

    early = stop_at(admin(), 2)
    expect early.status() == 409 and early.text_at("code") == "collect_first"
    expect early.text_at("error") == "Collect part 3 at stop 1 first."
    expect on_hand(mpale, bearing) == 0

    for number in 1..=3 { expect stop_at(admin(), number).int_at("parts.0.moved") == 1 }
    expect people_with_a_repair() == 1200
  })
}

test "a delivery needn't wait for a collection that it makes no difference to" {
  with_server(() => {
    add_district()
    _ = deliver(admin(), tsoka, "1", [(bearing, 4)])
    _ = admin().put("/communities/{chisi}", community("Chisi", 500, [(chisi, 5), (tsoka, 61)]))
    expect plan_trip([(bearing, 2)]).int_at("stops.size") == 3
    for number in [3, 1, 2] { expect stop_at(admin(), number).int_at("parts.0.moved") == 2 }
  })
}

// The driver makes the first stop in `order` that the server allows, until none is left.
fn drive(take order: List<Stop>) {
  var at = 0
  while not order.is_empty() {
    reply = stop_at(admin(), order[at].number)
    if reply.status() == 409 and reply.text_at("code") == "collect_first" {
      at += 1
      continue
    }

    expect json.decode<Stop>(reply.body).parts.all(part => part.moved == part.planned)
    _ = order.remove(at)
    at = 0
  }
}

test "a forecast comes true however early the deliveries are made" {
  set_time_limit(5m)
  with_server(() => {
    add_mixed_district()
    for shop in [mpale, chisi, tsoka] {
      if each(false, true) { _ = deliver(admin(), shop, "1", [(bearing, 1)]) }
    }

    had = people_with_a_repair()
    trip = json.decode<model.Trip>(plan_trip([(bearing, each(1, 2))]).body)
    drive(trip.stops.sorted_by(stop => stop.action == :collect))
    expect people_with_a_repair() == had + trip.forecast.people_gaining_first_repair
  })
}

test "a forecast comes true in whatever order the stops are made" (seed: u32) {
  set_time_limit(5m)
  with_server(() => {
    var district = Model.set_up(seed), rng = random.new(seed)
    had = people_with_a_repair()
    var trip = district.plan_trip()
    rng.shuffle(edit trip.stops)
    drive(trip.stops)
    expect people_with_a_repair() == had + trip.forecast.people_gaining_first_repair
  })
}

test "what's still short comes true in whatever order the stops are made" (seed: u32) {
  set_time_limit(5m)
  with_server(() => {
    var district = Model.set_up(seed), rng = random.new(seed)
    district.overstock()
    (had, days) = (people_with_a_repair(), 1 + rng.below(365))
    var trip = district.plan_trip(days)
    rng.shuffle(edit trip.stops)
    drive(trip.stops)
    expect people_with_a_repair() == had + trip.forecast.people_gaining_first_repair
    expect admin().get("/needs?days={days}").json_at("load")
      == admin().get("/trips/1").json_at("forecast.still_short")
  })
}

test "a closed trip makes no more stops, and says what it brought back" {
  with_trip(() => {
    _ = stop_at(admin(), 1)
    expect close_trip().int_at("in_van.0.quantity") == 2
    expect stop_at(admin(), 2).text_at("code") == "trip_closed"
    expect stop_at(admin(), 3).status() == 404
  })
}

test "a shopkeeper records only the stops at their own shop" {
  with_trip(() => {
    expect stop_at(add_mechanic("mphatso"), 1).status() == 403
    expect stop_at(add_shopkeeper("grace", mpale), 1).status() == 403
    expect stop_at(add_shopkeeper("yamikani", tsoka), 1).status() == 200
  })
}

test "the driver and the shopkeeper can record a stop at once" {
  with_trip(() => {
    clients = [admin(), add_shopkeeper("grace", mpale)]
    _ = stop_at(admin(), 1)
    expect tasks.map_index(2, i => stop_at(clients[i], 2).int_at("parts.0.moved")) == [2, 2]
    expect on_hand(mpale, bearing) == 2
  })
}

test "two shops that back each other up aren't both emptied by stops made at once" {
  with_server(() => {
    add_district()
    _ = deliver(admin(), chisi, "1", [(bearing, 1)])
    _ = deliver(admin(), tsoka, "1", [(bearing, 1)])
    _ = admin().put("/communities/{chisi}", community("Chisi", 500, []))
    expect plan_trip([]).int_at("stops.size") == 3

    // Hill can reach three bearings, so only one of the two that were planned is still idle.
    fourth = add("/shops", scene.named("Hill"))
    _ = deliver(admin(), fourth, "1", [(bearing, 1)])
    hill = add("/communities", community("Hill", 9, [(chisi, 1), (tsoka, 1), (fourth, 1)]))
    _ = add("/pumps", pump(hill, 1))

    moved = tasks.map_index(2, i => stop_at(admin(), 1 + i).int_at("parts.0.moved"))
    expect moved.sorted() == [0, 1] and people_with_a_repair() == 9
  })
}

test "a sale and a collection at the same moment end as if one came first" {
  set_time_limit(3m)
  with_trip(() => {
    sold = each(1, 2, 3)
    replies = race(() => sell(admin(), tsoka, "1", [(bearing, sold)]), () => stop_at(admin(), 1))

    // Each is the sale's status, how many were collected and how many are left.
    (sale_first, stop_first) = match sold {
      1 => ((201, 1, 2), (201, 2, 1))
      2 => ((201, 0, 2), (201, 2, 0))
      else => ((201, 1, 0), (409, 2, 2))
    }

    outcome = (replies.0.status(), replies.1.int_at("parts.0.moved"), on_hand(tsoka, bearing))
    expect outcome == sale_first or outcome == stop_first
  })
}

test "a delivery can't be both withdrawn and collected from" {
  set_time_limit(3m)
  with_trip(() => {
    replies = race(() => admin().delete("/reports/1"), () => stop_at(admin(), 1))
    outcome = (replies.0.status(), replies.1.int_at("parts.0.moved"), on_hand(tsoka, bearing))
    expect outcome == (204, 0, 0) or outcome == (409, 2, 2)
  })
}

test "whatever fails, stops that are sent again move their parts once" {
  set_time_limit(5m)
  with_trip(() => {
    simulate(() => for number in 1..=2 { _ = stop_at(admin(), number) })
    for number in 1..=2 { expect stop_at(admin(), number).int_at("parts.0.moved") == 2 }
    expect on_hand(tsoka, bearing) == 2 and on_hand(mpale, bearing) == 2
  })
}

test "whatever changes on the way, a stop takes all that's still idle and no more" (seed: u32) {
  set_time_limit(5m)
  with_server(() => {
    var district = Model.set_up(seed)
    for _ in 0..2 {
      trip = district.plan_trip()
      for stop in trip.stops {
        changes = if stop.action == :collect { 4 } else { 1 }
        for _ in 0..changes { district.change(stop.parts[0].part_id) }
        _ = district.make_stop(trip, stop)
        if stop.action == :collect { district.check_coverage() }
      }

      district.close_trip(trip)
    }

    district.check_stock()
  })
}

test "whatever changes on the way, a trip with days takes just what's idle and above the target" (
  seed: u32,
) {
  set_time_limit(5m)
  with_server(() => {
    var district = Model.set_up(seed), rng = random.new(seed)
    district.overstock()
    days = 1 + rng.below(365)
    trip = district.plan_trip(days)
    for stop in trip.stops {
      for _ in 0..3 { district.change(stop.parts[0].part_id) }
      _ = district.make_stop(trip, stop)
      district.check_needs(days)
    }
  })
}

test "if nothing else changes, each stop moves what was planned and the forecast comes true" (
  seed: u32,
) {
  set_time_limit(5m)
  with_server(() => {
    var district = Model.set_up(seed)
    had = district.covered()
    trip = district.plan_trip()
    for stop in trip.stops {
      expect district.make_stop(trip, stop).parts.all(part => part.moved == part.planned)
    }

    district.check_coverage()
    gaining = villages_of(district.covered().difference(had))
    newcomers = gaining.filter(village => not villages_of(had).has(village))
    expect trip.forecast.communities_gaining == gaining
    expect trip.forecast.people_gaining == district.people_in(gaining)
    expect trip.forecast.people_gaining_first_repair == district.people_in(newcomers)
  })
}

test "a note is refused just if it lists what its shop was last left, or is about to be" (
  seed: u32,
) {
  set_time_limit(5m)
  with_server(() => {
    var district = Model.set_up(seed), rng = random.new(seed), earlier = List<Stop>()
    for _ in 0..3 {
      var trip = district.plan_trip()
      for at, planned in copy trip.stops {
        district.send_note_like(planned)
        if planned.action == :deliver and district.one_in(4) { continue }

        caps = planned.parts.map(line => (line.part_id, rng.below(4)))
        trip.stops[at] = district.make_stop(trip, planned, at_most: caps)
        district.send_note_like(trip.stops[at])
      }

      for stop in earlier { district.send_note_like(stop) }
      district.close_trip(trip)
      for stop in trip.stops { district.send_note_like(stop) }
      district.check_stock()

      for stop in trip.stops { district.sell_out(stop.shop_id) }
      earlier = trip.stops
    }
  })
}

// ## Promised repairs and top-ups

// Each stop's shop, and how many it's to leave there. That's negative to collect.
fn planned_seals(trip: Reply) -> List<(Int, Int)> {
  json.decode<model.Trip>(trip.body).stops.map(stop => {
    (stop.shop_id, stop.parts[0].planned * if stop.action == :collect { -1 } else { 1 })
  })
}

// Mpale has four pumps near shop A, and Chiwe is near B. `held` is by shop.
fn with_seals(chiwe_pumps: Int, held: [(Int, Int)], steps: fn()) {
  with_server(() => {
    scene.add_seals_district(chiwe_pumps: chiwe_pumps)
    for (shop, count) in held { _ = deliver(admin(), shop, "1", [(seal, count)]) }
    steps()
  })
}

fn moved_at(number: Int, at_most: [(Int, Int)] = []) -> Int {
  stop_at(admin(), number, at_most).int_at("parts.0.moved")
}

test "when a collection comes up short, a top-up goes without before a promised repair does" {
  with_seals(chiwe_pumps: 1, held: [(shop_a, 2), (shop_c, 8)], () => {
    expect planned_seals(plan_trip([], days: 365)) == [(shop_c, -8), (shop_a, 6), (shop_b, 2)]
    (sold, most, moves) =
      each((1, 8, [7, 5, 2]), (0, 7, [7, 5, 2]), (6, 8, [2, 0, 2]), (0, 8, [8, 6, 2]))
    if sold > 0 { _ = sell(admin(), shop_c, "1", [(seal, sold)]) }
    expect [moved_at(1, at_most: [(seal, most)]), moved_at(2), moved_at(3)] == moves
    expect people_with_a_repair() == 800
  })
}

test "a delivery leaves its own repair's parts, even if the van then lacks another's" {
  with_seals(chiwe_pumps: 2, held: [(shop_c, 12)], () => {
    trip = plan_trip([], days: 365)
    expect planned_seals(trip) == [(shop_c, -12), (shop_a, 8), (shop_b, 4)]
    expect trip.int_at("forecast.people_gaining_first_repair") == 800
    (sold, moves, people) = each((7, [5, 3, 2], 800), (9, [3, 2, 1], 300))
    _ = sell(admin(), shop_c, "1", [(seal, sold)])
    expect [moved_at(1), moved_at(2), moved_at(3)] == moves and people_with_a_repair() == people
  })
}

// The van has Chiwe's two seals, for stop 3. Stop 1 is to collect the two that top A up at stop 2.
fn with_promised_load(steps: fn()) {
  with_seals(chiwe_pumps: 1, held: [(shop_a, 6), (shop_c, 2)], () => {
    trip = plan_trip([(seal, 2)], days: 365)
    expect planned_seals(trip) == [(shop_c, -2), (shop_a, 2), (shop_b, 2)]
    steps()
  })
}

test "a top-up waits for its collection while the van has only a promised repair's parts" {
  with_promised_load(() => {
    before = records()
    early = stop_at(admin(), 2)
    expect early.status() == 409 and early.text_at("code") == "collect_first"
    expect records() == before and moved_at(3) == 2

    _ = sell(admin(), shop_c, "1", [(seal, 1)])
    expect [moved_at(1), moved_at(2)] == [1, 1]
    expect seals_in_shops() == [7, 2, 0] and people_with_a_repair() == 800
  })
}

test "a top-up that races a promised delivery and a short collection leaves the repair its parts" {
  set_time_limit(3m)
  with_seals(chiwe_pumps: 1, held: [(shop_a, 2), (shop_c, 8)], () => {
    _ = plan_trip([], days: 365)
    _ = simulate(only: [], () => tasks.map_index(3, at => {
      stop_at(admin(), at + 1, at_most: [(seal, 7)]).status()
    }))

    expect [moved_at(1), moved_at(2), moved_at(3)] == [7, 5, 2]
  })
}

// Shops A, B and C each have a village of their own, so a shop's first two seals are a repair and
// any more are a top-up. D has seals to spare.
test "whatever is made, cut short or withdrawn, no top-up has the seals of a promised repair" (
  seed: u32,
) {
  set_time_limit(5m)
  with_server(() => {
    var rng = random.new(seed)
    scene.add_seals_catalog()
    _ = add("/shops", scene.named("D"))
    shops = [shop_a, shop_b, shop_c]
    for shop in shops {
      scene.add_village("Village", 100, [(shop, 20)], pumps: 1 + rng.below(3))
    }

    for shop in shops.filter(_ => rng.below(2) == 0) + [shop_d] {
      _ = deliver(admin(), shop, "1", [(seal, 1 + rng.below(if shop == shop_d { 9 } else { 3 }))])
    }

    held = seals_in_shops()
    trip = json.decode<model.Trip>(plan_trip([(seal, 1 + rng.below(6))], days: 365).body)
    for _ in 0..6 * trip.stops.size {
      number = 1 + rng.below(trip.stops.size)
      _ = match rng.below(4) {
        0 => withdraw_at(admin(), number)
        1 => stop_at(admin(), number, at_most: [(seal, rng.below(3))])
        else => stop_at(admin(), number)
      }

      var owed = 0, has_topped_up = false
      for stop in json.decode<model.Trip>(admin().get("/trips/1").body).stops {
        if stop.action == :collect { continue }
        is_promised = trip.forecast.communities_gaining.has(stop.shop_id)
        for_repair = if is_promised { 2 - held[stop.shop_id - 1] } else { 0 }
        match stop.parts[0].moved {
          none => owed += for_repair
          some(moved) => if moved > for_repair { has_topped_up = true }
        }
      }

      if has_topped_up { expect in_van(seal) >= owed }
    }
  })
}

// ## Withdrawing

// The van has 20 seals. Stop 1 is to leave eight at shop A, and stop 2 four at B.
fn with_top_ups(steps: fn()) {
  with_server(() => {
    scene.add_seals_district()
    expect plan_trip([(seal, 20)], days: 365).int_at("stops.size") == 2
    steps()
  })
}

// The trip, the reports and each shop's stock.
fn records() -> List<Text> {
  ["/trips/1", "/reports", "/shops/1/stock", "/shops/2/stock", "/shops/3/stock"].map(
    path => admin().get(path).body
  )
}

fn make_all(numbers: [Int]) {
  for number in numbers { expect stop_at(admin(), number).status() == 200 }
}

fn withdraw_all(numbers: [Int]) {
  for number in numbers { expect withdraw_at(admin(), number).status() == 204 }
}

// Expects a withdrawal to be refused and to change nothing, and returns the message.
fn refusal(number: Int, code: Str) -> Text {
  before = records()
  reply = withdraw_at(admin(), number)
  expect reply.status() == 409 and reply.text_at("code") == code
  expect records() == before
  reply.text_at("error")
}

test "a withdrawn delivery goes back to the van, once, and coverage and needs follow" {
  with_top_ups(() => {
    planned = records()
    make_all([1])
    expect seals_in_shops() == [8, 0, 0] and in_van(seal) == 12 and people_with_a_repair() == 300

    for number in [1, 1, 2] {
      withdraw_all([number])
      expect seals_in_shops() == [0, 0, 0] and in_van(seal) == 20 and people_with_a_repair() == 0
      expect admin().get("/needs?days=365").json_at("load") == scene.lines([(seal, 12)])
      expect records() == planned
    }
  })
}

test "a withdrawn stop can be made again with any limit, and withdrawn again" {
  with_top_ups(() => {
    make_all([1])
    withdraw_all([1])
    for most in [5, 0] {
      expect stop_at(admin(), 1, at_most: [(seal, most)]).int_at("parts.0.moved") == most
      expect seals_in_shops() == [most, 0, 0] and in_van(seal) == 20 - most
      withdraw_all([1])
      expect seals_in_shops() == [0, 0, 0] and in_van(seal) == 20
    }

    make_all([1])
    expect seals_in_shops() == [8, 0, 0] and in_van(seal) == 12
  })
}

test "ten withdrawals at once put an earlier stop's parts back once, and leave the other stop" {
  with_top_ups(() => {
    make_all([1, 2])
    expect tasks.map_index(10, _ => withdraw_at(admin(), 1).status()).all(status => status == 204)
    expect seals_in_shops() == [0, 4, 0] and in_van(seal) == 16
    expect admin().get("/trips/1").int_at("stops.1.parts.0.moved") == 4
  })
}

test "a withdrawn collection goes back to its shop, and is made again by the stock as it is then" {
  with_server(() => {
    scene.add_seals_district()
    _ = deliver(admin(), shop_a, "1", [(seal, 11)])
    _ = plan_trip([], days: 365)
    make_all([1])
    expect seals_in_shops() == [8, 0, 0] and in_van(seal) == 3
    withdraw_all([1])
    expect seals_in_shops() == [11, 0, 0]
      and in_van(seal) == 0
      and stop_at(admin(), 2).text_at("code") == "collect_first"

    _ = sell(admin(), shop_a, "1", [(seal, 2)])
    make_all([1, 2])
    expect seals_in_shops() == [8, 1, 0] and in_van(seal) == 0
  })
}

test "a note is compared with what a withdrawn stop plans to leave, and not with what it left" {
  with_top_ups(() => {
    _ = stop_at(admin(), 1, at_most: [(seal, 5)])
    expect deliver(admin(), shop_a, "5", [(seal, 5)]).text_at("code") == "left_by_trip"
    withdraw_all([1])
    expect deliver(admin(), shop_a, "8", [(seal, 8)]).text_at("code") == "left_by_trip"
    expect deliver(admin(), shop_a, "5", [(seal, 5)]).status() == 201

    _ = close_trip()
    expect deliver(admin(), shop_a, "8", [(seal, 8)]).status() == 201
    expect on_hand(shop_a, seal) == 13
  })
}

test "a stop is withdrawn only by those who may make it, and only while its trip is open" {
  with_top_ups(() => {
    make_all([1])
    others = [add_shopkeeper("yamikani", shop_b), add_mechanic("mphatso")]
    for other in others { expect withdraw_at(other, 1).status() == 403 }
    expect seals_in_shops() == [8, 0, 0] and in_van(seal) == 12
    expect withdraw_at(add_shopkeeper("grace", shop_a), 1).status() == 204
    for other in others { expect withdraw_at(other, 1).status() == 403 }
    expect withdraw_at(admin(), 9).status() == 404
    expect withdraw_at(admin(), 1, trip: 99).status() == 404

    make_all([1])
    _ = close_trip()
    for number in 1..=2 {
      expect refusal(number, "trip_closed") == "This trip is closed."
    }

    expect on_hand(shop_a, seal) == 8
  })
}

test "no part of a delivery goes back while the shop lacks any of it" {
  with_server(() => {
    add_district()
    _ = plan_trip([(seal, 2), (rod, 1)])
    make_all([1])
    _ = sell(admin(), mpale, "1", [(rod, 1)])
    expect refusal(1, "not_in_stock")
      == "The shop has only 0 of part 2 on record, and this stop left 1."

    _ = admin().delete("/reports/1")
    withdraw_all([1])
    expect in_van(seal) == 2 and in_van(rod) == 1
  })
}

test "a collection can't go back while its parts are at another shop" {
  with_trip(() => {
    planned = records()
    make_all([1])
    _ = stop_at(admin(), 2, at_most: [(bearing, 1)])
    expect refusal(1, "not_in_van")
      == "The van has only 1 of part 3, and this stop took 2. The rest have been delivered."

    withdraw_all([2, 1])
    expect records() == planned
  })
}

test "a stop that's made again comes after the others, and a repeat keeps its place" {
  with_top_ups(() => {
    order: Sql = "select stop from trip_line where turn > 0 order by turn, stop"
    make_all([2, 1, 2])
    expect test_db.rows(order) == [["2"], ["1"]]
    withdraw_all([2])
    expect test_db.rows(order) == [["1"]]
    make_all([2])
    withdraw_all([1])
    make_all([1])
    expect test_db.rows(order) == [["2"], ["1"]]
  })
}

test "a stop's parts can't be both sold and put back in the van" {
  set_time_limit(3m)
  with_top_ups(() => {
    make_all([1])
    replies = race(() => withdraw_at(admin(), 1), () => sell(admin(), shop_a, "1", [(seal, 1)]))
    outcome = (statuses(replies), seals_in_shops(), in_van(seal))
    expect outcome == ((204, 409), [0, 0, 0], 20) or outcome == ((409, 201), [7, 0, 0], 12)
  })
}

test "collected parts can't be both delivered and put back in their shop" {
  set_time_limit(3m)
  with_trip(() => {
    make_all([1])
    replies = race(() => withdraw_at(admin(), 1), () => stop_at(admin(), 2))
    outcome = (statuses(replies), on_hand(tsoka, bearing), on_hand(mpale, bearing))
    expect outcome == ((204, 409), 4, 0) or outcome == ((409, 200), 2, 2)
  })
}

test "a trip that's closed during a withdrawal stays as its closing showed it" {
  set_time_limit(3m)
  with_top_ups(() => {
    make_all([1])
    replies = race(() => withdraw_at(admin(), 1), () => close_trip())
    outcome = (replies.0.status(), seals_in_shops(), in_van(seal))
    expect outcome == (204, [0, 0, 0], 20) or outcome == (409, [8, 0, 0], 12)
    expect replies.1.body == admin().get("/trips/1").body
  })
}

test "whatever fails, a withdrawal that's sent again puts the parts back once" {
  set_time_limit(5m)
  with_top_ups(() => {
    make_all([1])
    _ = deliver(admin(), shop_a, "1", [(seal, 10)])  // So that there's enough to go back twice.
    simulate(() => { _ = withdraw_at(admin(), 1) })
    withdraw_all([1])
    expect seals_in_shops() == [10, 0, 0] and in_van(seal) == 20
  })
}

// ## Withdrawing a stop that another relies on

// Stop 1 is to collect two seals at shop A, and stop 2 to leave four at B. But Mpale has since come
// nearer to B, and A's two are its last.
fn with_last_seals(steps: fn()) {
  with_server(() => {
    scene.add_seals_district()
    _ = deliver(admin(), shop_a, "1", [(seal, 10)])
    expect plan_trip([(seal, 2)], days: 365).int_at("stops.size") == 2
    scene.move_mpale([(shop_a, 20), (shop_b, 10)])
    _ = sell(admin(), shop_a, "1", [(seal, 8)])
    steps()
  })
}

test "a delivery stays while a collection has taken the parts that it made idle" {
  with_last_seals(() => {
    _ = stop_at(admin(), 2, at_most: [(seal, 2)])
    make_all([1])
    expect seals_in_shops() == [0, 2, 0] and in_van(seal) == 2
    expect refusal(2, "withdraw_first").starts_with("Withdraw stop 1 first.")

    if each(false, true) {
      withdraw_all([1])
    } else {
      _ = deliver(admin(), shop_a, "2", [(seal, 2)])
    }

    withdraw_all([2])
    expect people_with_a_repair() == 300
  })
}

test "a collection that came first doesn't hold a delivery back, whatever has been sold" {
  with_last_seals(() => {
    _ = deliver(admin(), shop_a, "2", [(seal, 2)])
    make_all([1, 2])
    _ = sell(admin(), shop_a, "2", [(seal, 2)])
    withdraw_all([2])
    expect seals_in_shops() == [0, 0, 0] and in_van(seal) == 4
  })
}

test "a collection that races the withdrawal of a delivery leaves a pump its repair" {
  set_time_limit(3m)
  with_last_seals(() => {
    _ = stop_at(admin(), 2, at_most: [(seal, 2)])
    replies = race(() => withdraw_at(admin(), 2), () => stop_at(admin(), 1))
    outcome = (statuses(replies), seals_in_shops(), in_van(seal))
    expect outcome == ((204, 200), [2, 0, 0], 2) or outcome == ((409, 200), [0, 2, 0], 2)
  })
}

test "a collection stays while a delivery that had to wait for it stands" {
  with_server(() => {
    add_mixed_district()
    for shop in [chisi, tsoka] { _ = deliver(admin(), shop, "1", [(bearing, 1)]) }
    expect plan_trip([(bearing, 1)]).int_at("forecast.people_gaining") == 1200
    make_all([1, 2])
    expect refusal(1, "withdraw_first").starts_with("Withdraw stop 2 first.")

    withdraw_all([2, 1])
    make_all([1, 2, 3])
    expect people_with_a_repair() == 1200
  })
}

// Stops 1 and 2 are to collect two seals each at shops A and B, and stops 3 and 4 to leave them at
// C and D. Mpale reaches B and C.
fn with_two_hauls(steps: fn()) {
  with_server(() => {
    scene.add_seals_catalog()
    _ = add("/shops", scene.named("D"))
    scene.add_village("Mpale", 300, [(shop_b, 20), (shop_c, 40)], pumps: 1)
    scene.add_village("Chiwe", 500, [(shop_c, 20)], pumps: 1)
    scene.add_village("Tsoka", 200, [(shop_d, 20)], pumps: 1)
    for (shop, count) in [(shop_a, 2), (shop_b, 4)] {
      _ = deliver(admin(), shop, "1", [(seal, count)])
    }

    expect planned_seals(plan_trip([])) == [(shop_a, -2), (shop_b, -2), (shop_c, 2), (shop_d, 2)]
    steps()
  })
}

test "a delivery isn't held back by the collection whose parts it left" {
  with_two_hauls(() => {
    make_all([1, 3, 2])
    withdraw_all([1])
    for (shop, count) in [(shop_a, 2), (shop_b, 1)] {
      expect sell(admin(), shop, "1", [(seal, count)]).status() == 201
    }

    _ = refusal(2, "not_in_van")
    withdraw_all([3, 2])
    expect seals_in_shops() == [0, 3, 0, 0] and in_van(seal) == 0
    expect people_with_a_repair() == 300
  })
}

test "a stop stays while a top-up has parts that would then be needed for a promised repair" {
  with_promised_load(() => {
    planned = records()
    (first, count) = each((1, 2), (3, 0))
    expect moved_at(first, at_most: [(seal, count)]) == count and moved_at(2) == 2
    expect refusal(first, "withdraw_first").starts_with("Withdraw stop 2 first.")
    withdraw_all([2, first])
    expect records() == planned
  })
}

test "a top-up doesn't hold a collection back once no delivery is still to be made" {
  with_promised_load(() => {
    make_all([1, 2])
    expect moved_at(3, at_most: [(seal, 0)]) == 0
    withdraw_all([1])
    expect seals_in_shops() == [8, 0, 2]
    expect refusal(3, "withdraw_first").starts_with("Withdraw stop 2 first.")
  })
}

// Without stop 1, stop 3 would have had to wait for stop 2, which would then have taken nothing.
test "a collection stays while its parts back up a later one" {
  with_two_hauls(() => {
    _ = sell(admin(), shop_b, "1", [(seal, 2)])
    make_all([1, 3, 2])
    expect refusal(1, "withdraw_first").starts_with("Withdraw stop 2 first.")
    for number in [2, 3, 1] {
      withdraw_all([number])
      expect people_with_a_repair() >= 300
    }

    expect seals_in_shops() == [2, 2, 0, 0]
  })
}

// ## Withdrawing on random districts

test "whatever changes on the way, stops are withdrawn and made again as the model says" (
  seed: u32,
) {
  set_time_limit(5m)
  with_server(() => {
    var district = Model.set_up(seed), rng = random.new(seed)
    district.overstock()
    for days in [none, some(90)] {
      trip = district.plan_trip(days)
      for _ in 0..3 * trip.stops.size {
        stop = trip.stops[rng.below(trip.stops.size)]
        for next in trip.stops {
          if district.has_made(next) or (next.action == :deliver and district.one_in(2)) {
            continue
          }

          caps = next.parts.map(line => (line.part_id, rng.below(5)))
          _ = district.make_stop(trip, next, at_most: caps)
        }

        district.change(stop.parts[0].part_id)
        if district.one_in(8) { district.sell_out(stop.shop_id) }
        district.withdraw_stop(trip, stop.number)
        district.send_note_like(stop)
      }

      district.check_stock()
      district.check_coverage()
      district.check_needs(90)
      district.close_trip(trip)
    }
  })
}

test "whatever came before, a stop that's withdrawn straight away leaves no trace" (seed: u32) {
  set_time_limit(5m)
  with_server(() => {
    var district = Model.set_up(seed), rng = random.new(seed)
    district.overstock()
    var trip = district.plan_trip(if district.one_in(2) { 90 } else { none })
    rng.shuffle(edit trip.stops)
    for stop in trip.stops {
      district.change(stop.parts[0].part_id)
      before = records()
      reply = stop_at(admin(), stop.number)
      if reply.status() == 409 and reply.text_at("code") == "collect_first" { continue }

      withdraw_all([stop.number])
      expect records() == before
      district.check_stock()
      expect district.make_stop(trip, stop) == json.decode<Stop>(reply.body)
    }
  })
}

test "a forecast comes true whichever stops are withdrawn and made again" (seed: u32) {
  set_time_limit(5m)
  with_server(() => {
    var district = Model.set_up(seed), rng = random.new(seed)
    district.overstock()
    had = people_with_a_repair()
    var trip = district.plan_trip(90)
    for _ in 0..2 {
      rng.shuffle(edit trip.stops)
      drive(trip.stops)
      rng.shuffle(edit trip.stops)
      for stop in trip.stops {
        _ = withdraw_at(admin(), stop.number)
        expect people_with_a_repair() >= had
      }
    }

    drive(trip.stops)
    expect people_with_a_repair() == had + trip.forecast.people_gaining_first_repair
    expect admin().get("/needs?days=90").json_at("load")
      == admin().get("/trips/1").json_at("forecast.still_short")
  })
}
