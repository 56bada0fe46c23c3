// Withdrawing stops, by the route in stops.stet. reliance.tests tries its pure rules directly.
import json
import keys
import random
import sql
import tasks
import server/scenarios
import server/test_db
import ./model { Model }
import ./samples { bearing, rod, seal }
import ./scene {
  add, add_district, add_mechanic, add_shopkeeper, admin, chisi, close_trip, deliver, in_van, mpale,
  on_hand, people_with_a_repair, plan_trip, race, seals_in_shops, sell, shop_a, shop_b, shop_c,
  shop_d, statuses, stop_at, tsoka, with_server, withdraw_at,
}
import ./trip_scenes {
  add_mixed_district, drive, moved_at, planned_seals, records, with_promised_load, with_trip,
}
import ./trips { Stop }

with scenarios, Keys, keys.KeyChecks = scene.fake_keys()

// The van has 20 seals. Stop 1 is to leave eight at shop A, and stop 2 four at B.
fn with_top_ups(steps: fn()) {
  with_server(() => {
    scene.add_seals_district()
    expect plan_trip([(seal, 20)], days: 365).int_at("stops.size") == 2
    steps()
  })
}

fn make_all(numbers: [Int]) {
  for number in numbers { expect stop_at(admin(), number).status() == 200 }
}

fn withdraw_all(numbers: [Int]) {
  for number in numbers { expect withdraw_at(admin(), number).status() == 204 }
}

// Expects a withdrawal to be refused and to change nothing, and returns the message.
fn refusal(number: Int, code: Str) -> Text {
  before = records()
  reply = withdraw_at(admin(), number)
  expect reply.status() == 409 and reply.text_at("code") == code
  expect records() == before
  reply.text_at("error")
}

test "a withdrawn delivery goes back to the van, once, and coverage and needs follow" {
  with_top_ups(() => {
    planned = records()
    make_all([1])
    expect seals_in_shops() == [8, 0, 0] and in_van(seal) == 12 and people_with_a_repair() == 300

    for number in [1, 1, 2] {
      withdraw_all([number])
      expect seals_in_shops() == [0, 0, 0] and in_van(seal) == 20 and people_with_a_repair() == 0
      expect admin().get("/needs?days=365").json_at("load") == scene.lines([(seal, 12)])
      expect records() == planned
    }
  })
}

test "a withdrawn stop can be made again with any limit, and withdrawn again" {
  with_top_ups(() => {
    make_all([1])
    withdraw_all([1])
    for most in [5, 0] {
      expect stop_at(admin(), 1, at_most: [(seal, most)]).int_at("parts.0.moved") == most
      expect seals_in_shops() == [most, 0, 0] and in_van(seal) == 20 - most
      withdraw_all([1])
      expect seals_in_shops() == [0, 0, 0] and in_van(seal) == 20
    }

    make_all([1])
    expect seals_in_shops() == [8, 0, 0] and in_van(seal) == 12
  })
}

test "a late repeat of a withdrawal undoes the correction, unless it has the first one's key" {
  with_top_ups(() => {
    keyed = scene.with_key(admin(), "withdraw-1")
    expect moved_at(1) == 8 and withdraw_at(keyed, 1).status() == 204
    expect moved_at(1, at_most: [(seal, 5)]) == 5
    expect withdraw_at(keyed, 1).status() == 204 and on_hand(shop_a, seal) == 5
    expect withdraw_at(admin(), 1).status() == 204 and on_hand(shop_a, seal) == 0
  })
}

test "ten withdrawals at once put an earlier stop's parts back once, and leave the other stop" {
  with_top_ups(() => {
    make_all([1, 2])
    expect tasks.map_index(10, _ => withdraw_at(admin(), 1).status()).all(status => status == 204)
    expect seals_in_shops() == [0, 4, 0] and in_van(seal) == 16
    expect admin().get("/trips/1").int_at("stops.1.parts.0.moved") == 4
  })
}

test "a withdrawn collection goes back to its shop, and is made again by the stock as it is then" {
  with_server(() => {
    scene.add_seals_district()
    _ = deliver(admin(), shop_a, "1", [(seal, 11)])
    _ = plan_trip([], days: 365)
    make_all([1])
    expect seals_in_shops() == [8, 0, 0] and in_van(seal) == 3
    withdraw_all([1])
    expect seals_in_shops() == [11, 0, 0]
      and in_van(seal) == 0
      and stop_at(admin(), 2).text_at("code") == "collect_first"

    _ = sell(admin(), shop_a, "1", [(seal, 2)])
    make_all([1, 2])
    expect seals_in_shops() == [8, 1, 0] and in_van(seal) == 0
  })
}

test "a note is compared with what a withdrawn stop plans to leave, and not with what it left" {
  with_top_ups(() => {
    _ = stop_at(admin(), 1, at_most: [(seal, 5)])
    expect deliver(admin(), shop_a, "5", [(seal, 5)]).text_at("code") == "left_by_trip"
    withdraw_all([1])
    expect deliver(admin(), shop_a, "8", [(seal, 8)]).text_at("code") == "left_by_trip"
    expect deliver(admin(), shop_a, "5", [(seal, 5)]).status() == 201

    _ = close_trip()
    expect deliver(admin(), shop_a, "8", [(seal, 8)]).status() == 201
    expect on_hand(shop_a, seal) == 13
  })
}

test "a stop is withdrawn only by those who may make it, and only while its trip is open" {
  with_top_ups(() => {
    make_all([1])
    others = [add_shopkeeper("yamikani", shop_b), add_mechanic("mphatso")]
    for other in others { expect withdraw_at(other, 1).status() == 403 }
    expect seals_in_shops() == [8, 0, 0] and in_van(seal) == 12
    expect withdraw_at(add_shopkeeper("grace", shop_a), 1).status() == 204
    for other in others { expect withdraw_at(other, 1).status() == 403 }
    expect withdraw_at(admin(), 9).status() == 404
    expect withdraw_at(admin(), 1, trip: 99).status() == 404

    make_all([1])
    _ = close_trip()
    for number in 1..=2 {
      expect refusal(number, "trip_closed") == "This trip is closed."
    }

    expect on_hand(shop_a, seal) == 8
  })
}

test "no part of a delivery goes back while the shop lacks any of it" {
  with_server(() => {
    add_district()
    _ = plan_trip([(seal, 2), (rod, 1)])
    make_all([1])
    _ = sell(admin(), mpale, "1", [(rod, 1)])
    expect refusal(1, "not_in_stock")
      == "The shop has only 0 of part 2 on record, and this stop left 1."

    _ = admin().delete("/reports/1")
    withdraw_all([1])
    expect in_van(seal) == 2 and in_van(rod) == 1
  })
}

test "a collection can't go back while its parts are at another shop" {
  with_trip(() => {
    planned = records()
    make_all([1])
    _ = stop_at(admin(), 2, at_most: [(bearing, 1)])
    expect refusal(1, "not_in_van")
      == "The van has only 1 of part 3, and this stop took 2. The rest have been delivered."

    withdraw_all([2, 1])
    expect records() == planned
  })
}

test "a stop that's made again comes after the others, and a repeat keeps its place" {
  with_top_ups(() => {
    order: Sql = "select stop from trip_line where turn > 0 order by turn, stop"
    make_all([2, 1, 2])
    expect test_db.rows(order) == [["2"], ["1"]]
    withdraw_all([2])
    expect test_db.rows(order) == [["1"]]
    make_all([2])
    withdraw_all([1])
    make_all([1])
    expect test_db.rows(order) == [["2"], ["1"]]
  })
}

test "a stop's parts can't be both sold and put back in the van" {
  set_time_limit(3m)
  with_top_ups(() => {
    make_all([1])
    replies = race(() => withdraw_at(admin(), 1), () => sell(admin(), shop_a, "1", [(seal, 1)]))
    outcome = (statuses(replies), seals_in_shops(), in_van(seal))
    expect outcome == ((204, 409), [0, 0, 0], 20) or outcome == ((409, 201), [7, 0, 0], 12)
  })
}

test "collected parts can't be both delivered and put back in their shop" {
  set_time_limit(3m)
  with_trip(() => {
    make_all([1])
    replies = race(() => withdraw_at(admin(), 1), () => stop_at(admin(), 2))
    outcome = (statuses(replies), on_hand(tsoka, bearing), on_hand(mpale, bearing))
    expect outcome == ((204, 409), 4, 0) or outcome == ((409, 200), 2, 2)
  })
}

test "a trip that's closed during a withdrawal stays as its closing showed it" {
  set_time_limit(3m)
  with_top_ups(() => {
    make_all([1])
    replies = race(() => withdraw_at(admin(), 1), () => close_trip())
    outcome = (replies.0.status(), seals_in_shops(), in_van(seal))
    expect outcome == (204, [0, 0, 0], 20) or outcome == (409, [8, 0, 0], 12)
    expect replies.1.body == admin().get("/trips/1").body
  })
}

test "whatever fails, a withdrawal that's sent again puts the parts back once" {
  set_time_limit(5m)
  with_top_ups(() => {
    make_all([1])
    _ = deliver(admin(), shop_a, "1", [(seal, 10)])  // So that there's enough to go back twice.
    simulate(() => { _ = withdraw_at(admin(), 1) })
    withdraw_all([1])
    expect seals_in_shops() == [10, 0, 0] and in_van(seal) == 20
  })
}

// ## Withdrawing a stop that another relies on

// Stop 1 is to collect two seals at shop A, and stop 2 to leave four at B. But Mpale has since come
// nearer to B, and A's two are its last.
fn with_last_seals(steps: fn()) {
  with_server(() => {
    scene.add_seals_district()
    _ = deliver(admin(), shop_a, "1", [(seal, 10)])
    expect plan_trip([(seal, 2)], days: 365).int_at("stops.size") == 2
    scene.move_mpale([(shop_a, 20), (shop_b, 10)])
    _ = sell(admin(), shop_a, "1", [(seal, 8)])
    steps()
  })
}

test "a delivery stays while a collection has taken the parts that it made idle" {
  with_last_seals(() => {
    _ = stop_at(admin(), 2, at_most: [(seal, 2)])
    make_all([1])
    expect seals_in_shops() == [0, 2, 0] and in_van(seal) == 2
    expect refusal(2, "withdraw_first").starts_with("Withdraw stop 1 first.")

    if each(false, true) {
      withdraw_all([1])
    } else {
      _ = deliver(admin(), shop_a, "2", [(seal, 2)])
    }

    withdraw_all([2])
    expect people_with_a_repair() == 300
  })
}

test "a collection that came first doesn't hold a delivery back, whatever has been sold" {
  with_last_seals(() => {
    _ = deliver(admin(), shop_a, "2", [(seal, 2)])
    make_all([1, 2])
    _ = sell(admin(), shop_a, "2", [(seal, 2)])
    withdraw_all([2])
    expect seals_in_shops() == [0, 0, 0] and in_van(seal) == 4
  })
}

test "a collection that races the withdrawal of a delivery leaves a pump its repair" {
  set_time_limit(3m)
  with_last_seals(() => {
    _ = stop_at(admin(), 2, at_most: [(seal, 2)])
    replies = race(() => withdraw_at(admin(), 2), () => stop_at(admin(), 1))
    outcome = (statuses(replies), seals_in_shops(), in_van(seal))
    expect outcome == ((204, 200), [2, 0, 0], 2) or outcome == ((409, 200), [0, 2, 0], 2)
  })
}

test "a collection stays while a delivery that had to wait for it stands" {
  with_server(() => {
    add_mixed_district()
    for shop in [chisi, tsoka] { _ = deliver(admin(), shop, "1", [(bearing, 1)]) }
    expect plan_trip([(bearing, 1)]).int_at("forecast.people_gaining") == 1200
    make_all([1, 2])
    expect refusal(1, "withdraw_first").starts_with("Withdraw stop 2 first.")

    withdraw_all([2, 1])
    make_all([1, 2, 3])
    expect people_with_a_repair() == 1200
  })
}

// Stops 1 and 2 are to collect two seals each at shops A and B, and stops 3 and 4 to leave them at
// C and D. Mpale reaches B and C.
fn with_two_hauls(steps: fn()) {
  with_server(() => {
    scene.add_seals_catalog()
    _ = add("/shops", scene.named("D"))
    scene.add_village("Mpale", 300, [(shop_b, 20), (shop_c, 40)], pumps: 1)
    scene.add_village("Chiwe", 500, [(shop_c, 20)], pumps: 1)
    scene.add_village("Tsoka", 200, [(shop_d, 20)], pumps: 1)
    for (shop, count) in [(shop_a, 2), (shop_b, 4)] {
      _ = deliver(admin(), shop, "1", [(seal, count)])
    }

    expect planned_seals(plan_trip([])) == [(shop_a, -2), (shop_b, -2), (shop_c, 2), (shop_d, 2)]
    steps()
  })
}

test "a delivery isn't held back by the collection whose parts it left" {
  with_two_hauls(() => {
    make_all([1, 3, 2])
    withdraw_all([1])
    for (shop, count) in [(shop_a, 2), (shop_b, 1)] {
      expect sell(admin(), shop, "1", [(seal, count)]).status() == 201
    }

    _ = refusal(2, "not_in_van")
    withdraw_all([3, 2])
    expect seals_in_shops() == [0, 3, 0, 0] and in_van(seal) == 0
    expect people_with_a_repair() == 300
  })
}

test "a stop stays while a top-up has parts that would then be needed for a promised repair" {
  with_promised_load(() => {
    planned = records()
    (first, count) = each((1, 2), (3, 0))
    expect moved_at(first, at_most: [(seal, count)]) == count and moved_at(2) == 2
    expect refusal(first, "withdraw_first").starts_with("Withdraw stop 2 first.")
    withdraw_all([2, first])
    expect records() == planned
  })
}

test "a top-up doesn't hold a collection back once no delivery is still to be made" {
  with_promised_load(() => {
    make_all([1, 2])
    expect moved_at(3, at_most: [(seal, 0)]) == 0
    withdraw_all([1])
    expect seals_in_shops() == [8, 0, 2]
    expect refusal(3, "withdraw_first").starts_with("Withdraw stop 2 first.")
  })
}

// Without stop 1, stop 3 would have had to wait for stop 2, which would then have taken nothing.
test "a collection stays while its parts back up a later one" {
  with_two_hauls(() => {
    _ = sell(admin(), shop_b, "1", [(seal, 2)])
    make_all([1, 3, 2])
    expect refusal(1, "withdraw_first").starts_with("Withdraw stop 2 first.")
    for number in [2, 3, 1] {
      withdraw_all([number])
      expect people_with_a_repair() >= 300
    }

    expect seals_in_shops() == [2, 2, 0, 0]
  })
}

// ## Withdrawing on random districts

test "whatever changes on the way, stops are withdrawn and made again as the model says" (
  seed: u32,
) {
  set_time_limit(5m)
  with_server(() => {
    var district = Model.set_up(seed), rng = random.new(seed)
    district.overstock()
    for days in [none, some(90)] {
      trip = district.plan_trip(days)
      for _ in 0..3 * trip.stops.size {
        stop = trip.stops[rng.below(trip.stops.size)]
        for next in trip.stops {
          if district.has_made(next) or (next.action == :deliver and district.one_in(2)) {
            continue
          }

          caps = next.parts.map(line => (line.part_id, rng.below(5)))
          _ = district.make_stop(trip, next, at_most: caps)
        }

        district.change(stop.parts[0].part_id)
        if district.one_in(8) { district.sell_out(stop.shop_id) }
        district.withdraw_stop(trip, stop.number)
        district.send_note_like(stop)
      }

      district.check_stock()
      district.check_coverage()
      district.check_needs(90)
      district.close_trip(trip)
    }
  })
}

test "whatever came before, a stop that's withdrawn straight away leaves no trace" (seed: u32) {
  set_time_limit(5m)
  with_server(() => {
    var district = Model.set_up(seed), rng = random.new(seed)
    district.overstock()
    var trip = district.plan_trip(if district.one_in(2) { 90 } else { none })
    rng.shuffle(edit trip.stops)
    for stop in trip.stops {
      district.change(stop.parts[0].part_id)
      before = records()
      reply = stop_at(admin(), stop.number)
      if reply.status() == 409 and reply.text_at("code") == "collect_first" { continue }

      withdraw_all([stop.number])
      expect records() == before
      district.check_stock()
      expect district.make_stop(trip, stop) == json.decode<Stop>(reply.body)
    }
  })
}

test "a forecast comes true whichever stops are withdrawn and made again" (seed: u32) {
  set_time_limit(5m)
  with_server(() => {
    var district = Model.set_up(seed), rng = random.new(seed)
    district.overstock()
    had = people_with_a_repair()
    var trip = district.plan_trip(90)
    for _ in 0..2 {
      rng.shuffle(edit trip.stops)
      drive(trip.stops)
      rng.shuffle(edit trip.stops)
      for stop in trip.stops {
        _ = withdraw_at(admin(), stop.number)
        expect people_with_a_repair() >= had
      }
    }

    drive(trip.stops)
    expect people_with_a_repair() == had + trip.forecast.people_gaining_first_repair
    expect admin().get("/needs?days=90").json_at("load")
      == admin().get("/trips/1").json_at("forecast.still_short")
  })
}
