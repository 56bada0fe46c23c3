// When the van turns out short, top-ups go without before any promised repair does.
import json
import keys
import random
import tasks
import server/scenarios
import ./model
import ./samples { seal }
import ./scene {
  add, admin, deliver, in_van, people_with_a_repair, plan_trip, seals_in_shops, sell, shop_a,
  shop_b, shop_c, shop_d, stop_at, with_server, withdraw_at,
}
import ./trip_scenes { moved_at, planned_seals, records, with_promised_load, with_seals }

with scenarios, Keys, keys.KeyChecks = scene.fake_keys()

test "when a collection comes up short, a top-up goes without before a promised repair does" {
  with_seals(chiwe_pumps: 1, held: [(shop_a, 2), (shop_c, 8)], () => {
    expect planned_seals(plan_trip([], days: 365)) == [(shop_c, -8), (shop_a, 6), (shop_b, 2)]
    (sold, most, moves) =
      each((1, 8, [7, 5, 2]), (0, 7, [7, 5, 2]), (6, 8, [2, 0, 2]), (0, 8, [8, 6, 2]))
    if sold > 0 { _ = sell(admin(), shop_c, "1", [(seal, sold)]) }
    expect [moved_at(1, at_most: [(seal, most)]), moved_at(2), moved_at(3)] == moves
    expect people_with_a_repair() == 800
  })
}

test "a further repair is promised too, and comes before a top-up" {
  with_seals(chiwe_pumps: 1, held: [(shop_a, 2), (shop_c, 8)], () => {
    rod = add("/parts", scene.named("rod"))
    _ = add("/models/1/repairs", scene.repair("New rod", [(rod, 1)]))
    for shop in [shop_a, shop_b] { _ = deliver(admin(), shop, "2", [(rod, 1)]) }

    trip = plan_trip([], days: 365)
    expect planned_seals(trip) == [(shop_c, -8), (shop_a, 6), (shop_b, 2)]
    expect trip.int_at("forecast.people_gaining") == 500
    expect trip.int_at("forecast.people_gaining_first_repair") == 0

    _ = sell(admin(), shop_c, "1", [(seal, 1)])
    expect [moved_at(1), moved_at(2), moved_at(3)] == [7, 5, 2]
    expect admin().get("/coverage").int_at("people_with_every_repair") == 800
  })
}

test "a delivery leaves its own repair's parts, even if the van then lacks another's" {
  with_seals(chiwe_pumps: 2, held: [(shop_c, 12)], () => {
    trip = plan_trip([], days: 365)
    expect planned_seals(trip) == [(shop_c, -12), (shop_a, 8), (shop_b, 4)]
    expect trip.int_at("forecast.people_gaining_first_repair") == 800
    (sold, moves, people) = each((7, [5, 3, 2], 800), (9, [3, 2, 1], 300))
    _ = sell(admin(), shop_c, "1", [(seal, sold)])
    expect [moved_at(1), moved_at(2), moved_at(3)] == moves and people_with_a_repair() == people
  })
}

test "a top-up waits for its collection while the van has only a promised repair's parts" {
  with_promised_load(() => {
    before = records()
    early = stop_at(admin(), 2)
    expect early.status() == 409 and early.text_at("code") == "collect_first"
    expect records() == before and moved_at(3) == 2

    _ = sell(admin(), shop_c, "1", [(seal, 1)])
    expect [moved_at(1), moved_at(2)] == [1, 1]
    expect seals_in_shops() == [7, 2, 0] and people_with_a_repair() == 800
  })
}

test "a top-up that races a promised delivery and a short collection leaves the repair its parts" {
  set_time_limit(3m)
  with_seals(chiwe_pumps: 1, held: [(shop_a, 2), (shop_c, 8)], () => {
    _ = plan_trip([], days: 365)
    _ = simulate(only: [], () => tasks.map_index(3, at => {
      stop_at(admin(), at + 1, at_most: [(seal, 7)]).status()
    }))

    expect [moved_at(1), moved_at(2), moved_at(3)] == [7, 5, 2]
  })
}

// Shops A, B and C each have a village of their own, so a shop's first two seals are a repair and
// any more are a top-up. D has seals to spare.
test "whatever is made, cut short or withdrawn, no top-up has the seals of a promised repair" (
  seed: u32,
) {
  set_time_limit(5m)
  with_server(() => {
    var rng = random.new(seed)
    scene.add_seals_catalog()
    _ = add("/shops", scene.named("D"))
    shops = [shop_a, shop_b, shop_c]
    for shop in shops {
      scene.add_village("Village", 100, [(shop, 20)], pumps: 1 + rng.below(3))
    }

    for shop in shops.filter(_ => rng.below(2) == 0) + [shop_d] {
      _ = deliver(admin(), shop, "1", [(seal, 1 + rng.below(if shop == shop_d { 9 } else { 3 }))])
    }

    held = seals_in_shops()
    trip = json.decode<model.Trip>(plan_trip([(seal, 1 + rng.below(6))], days: 365).body)
    for _ in 0..6 * trip.stops.size {
      number = 1 + rng.below(trip.stops.size)
      _ = match rng.below(4) {
        0 => withdraw_at(admin(), number)
        1 => stop_at(admin(), number, at_most: [(seal, rng.below(3))])
        else => stop_at(admin(), number)
      }

      var owed = 0, has_topped_up = false
      for stop in json.decode<model.Trip>(admin().get("/trips/1").body).stops {
        if stop.action == :collect { continue }
        is_promised = trip.forecast.communities_gaining.has(stop.shop_id)
        for_repair = if is_promised { 2 - held[stop.shop_id - 1] } else { 0 }
        match stop.parts[0].moved {
          none => owed += for_repair
          some(moved) => if moved > for_repair { has_topped_up = true }
        }
      }

      if has_topped_up { expect in_van(seal) >= owed }
    }
  })
}
