import json
import keys
import random
import server/scenarios
import ./api
import ./model { Trip }
import ./network { Network, Stock, on_shelf }
import ./plan
import ./samples { afridev, bearing, covered, load_of, network_of, rod, seal, stock_of, village }
import ./scene {
  add_seals_district, admin, deliver, move_chiwe, plan_trip, seals_in_shops, shop_a, shop_b, shop_c,
  stop_at, with_server,
}

with scenarios, Keys, keys.KeyChecks = scene.fake_keys()

// Makes every stop of a trip with 365 days. Returns how many people gain a first repair, and how
// many parts are still short.
fn make(planned: scenarios.Reply) -> (Int, Int) {
  trip = json.decode<Trip>(planned.body)
  for stop in trip.stops {
    expect stop_at(admin(), stop.number).int_at("parts.0.moved") == stop.parts[0].planned
  }

  load = admin().get("/needs?days=365").json_at("load")
  expect planned.json_at("forecast.still_short") == load
  expect trip.forecast.people_gaining == trip.forecast.people_gaining_first_repair
  (trip.forecast.people_gaining, json.decode<List<api.Line>>(load).sum(line => line.quantity))
}

test "a trip tops each shop up in one stop, which needs no note, and keeps the rest" {
  with_server(() => {
    add_seals_district()
    trip = plan_trip([(seal, 20)], days: 365)
    expect trip.int_at("stops.size") == 2
    expect make(trip) == (800, 0) and seals_in_shops() == [8, 4, 0]
    expect admin().get("/trips/1").json_at("in_van") == scene.lines([(seal, 8)])

    note = deliver(admin(), shop_a, "1", [(seal, 8)])
    expect note.status() == 409 and note.text_at("code") == "left_by_trip"
  })
}

test "a trip without days tops nobody up" {
  with_server(() => {
    add_seals_district()
    expect plan_trip([(seal, 20)]).int_at("stops.size") == 2
    for number in 1..=2 { _ = stop_at(admin(), number) }
    expect seals_in_shops() == [2, 2, 0]
  })
}

test "a scarce load completes repairs, and the rest is shared" {
  with_server(() => {
    add_seals_district()
    (load, held, people) = each((7, [5, 2, 0], 800), (9, [6, 3, 0], 800), (2, [0, 2, 0], 500))
    expect make(plan_trip([(seal, load)], days: 365)) == (people, 12 - load)
      and seals_in_shops() == held
  })
}

test "top-ups count toward the limit on shops" {
  with_server(() => {
    add_seals_district()
    expect make(plan_trip([(seal, 20)], days: 365, max_shops: 1)) == (500, 8)
      and seals_in_shops() == [0, 4, 0]
  })
}

test "a shop's surplus completes a repair elsewhere, and tops that shop up" {
  with_server(() => {
    add_seals_district()
    _ = deliver(admin(), shop_a, "1", [(seal, 11)])
    expect make(plan_trip([], days: 365)) == (500, 1) and seals_in_shops() == [8, 3, 0]
  })
}

test "a top-up is only what's left of a surplus after a sale or a new pump" {
  with_server(() => {
    add_seals_district()
    _ = deliver(admin(), shop_a, "1", [(seal, 11)])
    _ = plan_trip([], days: 365)
    _ = if each(false, true) {
      scene.sell(admin(), shop_a, "1", [(seal, 2)])
    } else {
      admin().post("/pumps", scene.pump(scene.mpale, afridev))
    }

    for number in 1..=2 { expect stop_at(admin(), number).int_at("parts.0.moved") == 1 }
  })
}

test "a shop with no target keeps the parts that a community relies on" {
  with_server(() => {
    add_seals_district()
    move_chiwe([(shop_b, 20), (shop_c, 40)])
    _ = deliver(admin(), shop_a, "1", [(seal, 2)])
    _ = deliver(admin(), shop_c, "1", [(seal, 5)])
    expect make(plan_trip([], days: 365)) == (0, 7) and seals_in_shops() == [3, 2, 2]
  })
}

fn add_district_around_c() {
  add_seals_district()
  scene.move_mpale([(shop_a, 20), (shop_c, 40)])
  move_chiwe([(shop_b, 20), (shop_c, 40)])
}

test "the whole shortfall fills every target, though one shop could serve everyone" {
  with_server(() => {
    add_district_around_c()
    trip = plan_trip([(seal, 12)], days: 365, max_shops: each(none, some(2)))
    expect make(trip) == (800, 0) and seals_in_shops() == [8, 4, 0]
  })
}

test "with one kit or one stop, the shop that serves everyone gets it, though it has no target" {
  with_server(() => {
    add_district_around_c()
    trip = if each(false, true) {
      plan_trip([(seal, 12)], days: 365, max_shops: 1)
    } else {
      plan_trip([(seal, 2)], days: 365)
    }

    expect make(trip) == (800, 12) and seals_in_shops() == [0, 0, 2]
  })
}

// Shop 1's seals would make a second repair of the rod at shop 3.
test "filling a target doesn't tie up an idle part that's someone's first repair" {
  district = network_of([village(1, 5000, [1, 3]), village(2, 40, [2])])
  stock = stock_of([(1, bearing, 2), (3, rod, 1)])
  (wanted, load) = (targets.to_last(district, 90), load_of([(seal, 4)]))
  expect propose(Brief { district, stock, wanted, load, max_shops: 9 }).changes
    == Map.of_pairs([((1, seal), 2), ((2, seal), 2), ((3, rod), -1), ((2, rod), 1)])
}

// Shop 1 is to have the seals, and the one rod does most good at shop 2.
test "repairs come before targets if there isn't room for both" {
  district = network_of([village(1, 300, [1, 2]), village(2, 200, [2])])
  stock = stock_of([(2, seal, 2)])
  (wanted, load) = (targets.to_last(district, 90), load_of([(seal, 2), (rod, 1)]))
  expect propose(Brief { district, stock, wanted, load, max_shops: 1 }).changes
    == Map.of_pairs([((2, rod), 1)])
}

test "of shops that serve the same people, a kit goes to the one with the target" {
  var home = village(1, 300, [1, 2, 3], pumps: 4)
  own = each(1, 2, 3)
  home.minutes_to[own] = 10
  district = samples.seals_only([home])
  (stock, wanted, load) = (Stock(), targets.to_last(district, 365), load_of([(seal, 7)]))
  expect propose(Brief { district, stock, wanted, load, max_shops: 9 }).changes
    == Map.of_pairs([((own, seal), 7)])
}

// ## Random trips

data Outing {
  district: Network,
  before: Stock,
  wanted: Stock,
  load: Map<Int, Size>,
  max_shops: Int,
  changes: Changes,
  top_ups: Changes,
}

const no_limit = 100_000

fn random_outing(seed: Int) -> Outing {
  var rng = random.new(seed)
  (sample, odds_and_ends) = samples.random_district(edit rng, shops: 5)
  var district = copy sample, before = copy odds_and_ends
  for edit repair in district.repairs { repair.per_100_pumps = 100 * rng.below(4) }
  before[(1 + rng.below(6), 1 + rng.below(3))] = rng.below(20)

  load = load_of([seal, rod, bearing].map(part => (part, rng.below(3) * rng.below(8))))
  (days, max_shops) =
    (1 + rng.below(365), if rng.below(2) == 0 { no_limit } else { 1 + rng.below(4) })
  planned = plan.plan_trip(district, before, load, max_shops, days)
  var changes = Changes()
  for move in planned.collections { changes[(move.shop_id, move.part_id)] = -move.quantity }
  for move in planned.deliveries { changes[(move.shop_id, move.part_id)] = move.quantity }
  expect changes.size == planned.collections.size + planned.deliveries.size

  top_ups = Map.of(planned.deliveries, move => ((move.shop_id, move.part_id), Int(move.top_up)))
  wanted = samples.targets_of(district, days)
  Outing { district, before, wanted, load, max_shops, changes, top_ups }
}

fn Outing.stock_after(self, changes: Changes) -> Stock {
  var stock = copy @before
  for shelf, change in changes { stock.get_or_insert(shelf, 0) += change }
  stock
}

fn Outing.check_coverage(self) {
  collected = @stock_after(@changes.filter((_, change) => change < 0))
  expect covered(@district, collected) == covered(@district, @before)
  expect covered(@district, @stock_after(@changes))
    .has_all(covered(@district, @stock_after(@placed())))
}

fn Outing.brief(self) -> Brief {
  Brief { district: @district, stock: @before, wanted: @wanted, load: @load, max_shops: @max_shops }
}

// The moves before the top-ups are shared.
fn Outing.placed(self) -> Changes { fill_and_place(@brief()) else place_repairs(@brief()) }

fn Outing.check_part(self, part: Int) {
  (placed, after, visited) = (@stock_after(@placed()), @stock_after(@changes), shops_in(@changes))
  left_over = @load[part] - @changes.filter((shelf, _) => shelf.1 == part).values().sum()
  shortfall = Map.of_pairs(samples.load_for(@wanted, @before)).get(part) else 0
  for shop in 1..=6 {
    (held, target) = (on_shelf(after, shop, part), on_shelf(@wanted, shop, part))
    if held < on_shelf(@before, shop, part) { expect held >= target and left_over == 0 }
    if held > on_shelf(placed, shop, part) { expect held <= target }
    if held >= target or (visited.size == @max_shops and not visited.has(shop)) { continue }

    // This shop is still short, and the limit on shops isn't why.
    expect left_over == 0 and (@load[part] < shortfall or @max_shops != no_limit)
    for other in 1..=6 {
      last = on_shelf(after, other, part) - 1
      if last >= on_shelf(placed, other, part) {
        expect (last * target, other) < (held * @wanted[(other, part)], shop)
      }
    }
  }
}

test "top-ups keep every repair and limit, and share all that the van has by the rule" {
  set_time_limit(120s)
  for seed in 0..5000 {
    outing = random_outing(seed)
    expect shops_in(outing.changes).size <= outing.max_shops
    outing.check_coverage()
    for part in [seal, rod, bearing] { outing.check_part(part) }
  }
}

test "the promised repairs need all of a plan's parts but its top-ups, and no more than were placed" {
  set_time_limit(120s)
  for seed in 0..5000 {
    outing = random_outing(seed)
    var kept = copy outing.changes
    for shelf, count in outing.top_ups { kept[shelf] -= count }

    promised = covered(outing.district, outing.stock_after(outing.changes))
    expect covered(outing.district, outing.stock_after(kept)) == promised

    // What was placed is enough, unless the top-ups add a repair or collect a part.
    placed = outing.placed()
    is_enough = covered(outing.district, outing.stock_after(placed)) == promised
      and outing.changes.all((shelf, change) => change >= (placed.get(shelf) else 0))

    for shelf, _ in outing.top_ups {
      expect 0 <= kept[shelf] <= outing.changes[shelf]
      if kept[shelf] == 0 { continue }
      if is_enough { expect kept[shelf] <= (placed.get(shelf) else 0) }
      var fewer = copy kept
      fewer[shelf] -= 1
      expect covered(outing.district, outing.stock_after(fewer)) != promised
    }
  }
}

// Whether the trip passes up a part that's still short, and that no repair before or after it
// needs.
fn Outing.leaves_idle(self) -> Bool {
  (collected, after) =
    (@stock_after(@changes.filter((_, change) => change < 0)), @stock_after(@changes))
  short = Map.of_pairs(samples.load_for(@wanted, after))
  collected.any((shelf, held) => {
    short.has(shelf.1)
      and held == after[shelf]
      and held > (@wanted.get(shelf) else 0)
      and [collected, after].all(stock => {
        var less = copy stock
        less[shelf] -= 1
        covered(@district, less) == covered(@district, stock)
      })
  })
}

fn Outing.people_served_by(self, changes: Changes) -> Int {
  served = model.villages_of(covered(@district, @stock_after(changes)))
  @district.communities.sum(community => if served.has(community.id) {
    community.people
  } else {
    0
  })
}

// The search isn't exact, so this holds it to fixed districts.
test "a trip uses every idle part that's short, and serves as many as it would with no top-ups" {
  set_time_limit(120s)
  var wasteful = List<Int>(), worse = List<Int>()
  for seed in 0..5000 {
    outing = random_outing(seed)
    if outing.max_shops == no_limit and outing.leaves_idle() { wasteful.push(seed) }
    plain = place_repairs(outing.brief())
    if outing.people_served_by(outing.changes) < outing.people_served_by(plain) { worse.push(seed) }
  }

  expect (wasteful, worse) == ([], [])
}
