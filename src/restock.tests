import json
import keys
import server/scenarios
import ./api
import ./model { Trip }
import ./samples { afridev, bearing, load_of, network_of, rod, seal, stock_of, village }
import ./scene {
  add_seals_district, admin, deliver, move_chiwe, on_hand, plan_to_last, shop_a, shop_b, shop_c,
  stop_at, with_server,
}

with scenarios, Keys, keys.KeyChecks = scene.fake_keys()

fn seals_held() -> List<Int> { [shop_a, shop_b, shop_c].map(shop => on_hand(shop, seal)) }

// Makes every stop of a trip with 365 days. Returns how many people gain a first repair, and how
// many parts are still short.
fn make(planned: scenarios.Reply) -> (Int, Int) {
  trip = json.decode<Trip>(planned.body)
  for stop in trip.stops {
    expect stop_at(admin(), stop.number).int_at("parts.0.moved") == stop.parts[0].planned
  }

  load = admin().get("/needs?days=365").json_at("load")
  expect planned.json_at("forecast.still_short") == load
  expect trip.forecast.people_gaining == trip.forecast.people_gaining_first_repair
  (trip.forecast.people_gaining, json.decode<List<api.Line>>(load).sum(line => line.quantity))
}

fn plan_for_shops(max_shops: Int, seals: Int) -> scenarios.Reply {
  load = scene.lines([(seal, seals)])
  admin().post("/trips", "\{\"load\":{load},\"days\":365,\"max_shops\":{max_shops}}")
}

test "a trip tops each shop up in one stop, which needs no note, and keeps the rest" {
  with_server(() => {
    add_seals_district()
    trip = plan_to_last(365, [(seal, 20)])
    expect trip.int_at("stops.size") == 2
    expect make(trip) == (800, 0) and seals_held() == [8, 4, 0]
    expect admin().get("/trips/1").json_at("in_van") == scene.lines([(seal, 8)])

    note = deliver(admin(), shop_a, "1", [(seal, 8)])
    expect note.status() == 409 and note.text_at("code") == "left_by_trip"
  })
}

test "a trip without days tops nobody up" {
  with_server(() => {
    add_seals_district()
    expect scene.plan_trip([(seal, 20)]).int_at("stops.size") == 2
    for number in 1..=2 { _ = stop_at(admin(), number) }
    expect seals_held() == [2, 2, 0]
  })
}

test "a scarce load completes repairs, and the rest is shared" {
  with_server(() => {
    add_seals_district()
    (load, held, people) = each((7, [5, 2, 0], 800), (9, [6, 3, 0], 800), (2, [0, 2, 0], 500))
    expect make(plan_to_last(365, [(seal, load)])) == (people, 12 - load) and seals_held() == held
  })
}

test "top-ups count toward the limit on shops" {
  with_server(() => {
    add_seals_district()
    expect make(plan_for_shops(1, seals: 20)) == (500, 8) and seals_held() == [0, 4, 0]
  })
}

test "a shop's surplus completes a repair elsewhere, and tops that shop up" {
  with_server(() => {
    add_seals_district()
    _ = deliver(admin(), shop_a, "1", [(seal, 11)])
    expect make(plan_to_last(365, [])) == (500, 1) and seals_held() == [8, 3, 0]
  })
}

test "a top-up is only what's left of a surplus after a sale or a new pump" {
  with_server(() => {
    add_seals_district()
    _ = deliver(admin(), shop_a, "1", [(seal, 11)])
    _ = plan_to_last(365, [])
    _ = if each(false, true) {
      scene.sell(admin(), shop_a, "1", [(seal, 2)])
    } else {
      admin().post("/pumps", scene.pump(scene.mpale, afridev))
    }

    for number in 1..=2 { expect stop_at(admin(), number).int_at("parts.0.moved") == 1 }
  })
}

test "a shop with no target keeps the parts that a community relies on" {
  with_server(() => {
    add_seals_district()
    move_chiwe([(shop_b, 20), (shop_c, 40)])
    _ = deliver(admin(), shop_a, "1", [(seal, 2)])
    _ = deliver(admin(), shop_c, "1", [(seal, 5)])
    expect make(plan_to_last(365, [])) == (0, 7) and seals_held() == [3, 2, 2]
  })
}

fn add_district_around_c() {
  add_seals_district()
  scene.move_mpale([(shop_a, 20), (shop_c, 40)])
  move_chiwe([(shop_b, 20), (shop_c, 40)])
}

test "the whole shortfall fills every target, though one shop could serve everyone" {
  with_server(() => {
    add_district_around_c()
    trip = if each(false, true) {
      plan_for_shops(2, seals: 12)
    } else {
      plan_to_last(365, [(seal, 12)])
    }

    expect make(trip) == (800, 0) and seals_held() == [8, 4, 0]
  })
}

test "with one kit or one stop, the shop that serves everyone gets it, though it has no target" {
  with_server(() => {
    add_district_around_c()
    trip = if each(false, true) {
      plan_for_shops(1, seals: 12)
    } else {
      plan_to_last(365, [(seal, 2)])
    }

    expect make(trip) == (800, 12) and seals_held() == [0, 0, 2]
  })
}

// Shop 1's seals would make a second repair of the rod at shop 3.
test "filling a target doesn't tie up an idle part that's someone's first repair" {
  district = network_of([village(1, 5000, [1, 3]), village(2, 40, [2])])
  stock = stock_of([(1, bearing, 2), (3, rod, 1)])
  expect propose(district, stock, targets.to_last(district, 90), load_of([(seal, 4)]), 9)
    == Map.of_pairs([((1, seal), 2), ((2, seal), 2), ((3, rod), -1), ((2, rod), 1)])
}

// Shop 1 is to have the seals, and the one rod does most good at shop 2.
test "repairs come before targets if there isn't room for both" {
  district = network_of([village(1, 300, [1, 2]), village(2, 200, [2])])
  stock = stock_of([(2, seal, 2)])
  (wanted, load) = (targets.to_last(district, 90), load_of([(seal, 2), (rod, 1)]))
  expect propose(district, stock, wanted, load, 1) == Map.of_pairs([((2, rod), 1)])
}

test "of shops that serve the same people, a kit goes to the one with the target" {
  var home = village(1, 300, [1, 2, 3], pumps: 4)
  own = each(1, 2, 3)
  home.minutes_to[own] = 10
  district = samples.seals_only([home])
  expect propose(district, Stock(), targets.to_last(district, 365), load_of([(seal, 7)]), 9)
    == Map.of_pairs([((own, seal), 7)])
}
