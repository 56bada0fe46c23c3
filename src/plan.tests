import random
import ./samples {
  bearing, covered, load_of, network_of, random_district, rod, seal, stock_of, village,
}

fn moves(list: [(Int, Int, Int)]) -> List<Move> {
  list.map(((shop_id, part_id, quantity)) => Move { shop_id, part_id, quantity })
}

test "a kit goes whole to the shop that the most people can reach" {
  district = network_of([village(1, 400, [1]), village(2, 300, [2]), village(3, 200, [2, 3])])
  planned = plan_trip(district, Stock(), load_of([(seal, 3), (rod, 2)]), 9)
  expect planned.deliveries == moves([(2, seal, 2), (2, rod, 1)])
  expect planned.forecast.people_gaining == 500 and planned.forecast.communities_gaining == [2, 3]
}

test "a first repair for a few comes before a second for many" {
  district = network_of([village(1, 5000, [1]), village(2, 40, [2])])
  stock = stock_of([(1, seal, 2), (1, rod, 1)])
  expect plan_trip(district, stock, load_of([(bearing, 2)]), 9).deliveries
    == moves([(2, bearing, 2)])

  both = plan_trip(district, stock, load_of([(bearing, 4)]), 9).forecast
  expect both.people_gaining == 5040 and both.people_gaining_first_repair == 40
}

test "odd parts are brought together, with no new stock" {
  district = network_of([village(1, 100, [1]), village(2, 900, [2])])
  planned = plan_trip(district, stock_of([(1, rod, 1), (2, seal, 2)]), Map(), 9)
  expect planned.collections == moves([(1, rod, 1)]) and planned.deliveries == moves([(2, rod, 1)])
}

test "a small village keeps its only kit, however many people want it" {
  district = network_of([village(1, 5, [1]), village(2, 90_000, [2])])
  planned = plan_trip(district, stock_of([(1, bearing, 3)]), Map(), 9)
  expect planned == Plan { collections: [], deliveries: [], forecast: Forecast {} }
}

test "the busiest shop is passed over if two others reach more people between them" {
  district = network_of([
    village(1, 200, [1]),
    village(2, 300, [1, 2]),
    village(3, 300, [2, 3]),
    village(4, 200, [3]),
  ])

  planned = plan_trip(district, Stock(), load_of([(bearing, 4)]), 9)
  expect planned.deliveries == moves([(1, bearing, 2), (3, bearing, 2)])
}

test "a shop that's only collected from counts toward the limit on shops" {
  (district, stock) = (network_of([village(1, 100, [1])]), stock_of([(2, bearing, 2)]))
  expect plan_trip(district, stock, Map(), 1).forecast.people_gaining == 0
  expect plan_trip(district, stock, Map(), 2).forecast.people_gaining == 100
}

test "a kit is collected where it's whole, though another shop has more of one part" {
  district = network_of([village(1, 230, [1])])
  planned = plan_trip(district, stock_of([(2, seal, 9), (3, seal, 2), (3, rod, 1)]), Map(), 2)
  expect planned.collections == moves([(3, seal, 2), (3, rod, 1)])
  expect planned.forecast.people_gaining == 230
}

test "nothing is planned where there's nobody, or no shop in reach" {
  for communities in [List<Community>(), [village(1, 100, [])], [village(1, 0, [1])]] {
    expect plan_trip(network_of(communities), Stock(), load_of([(bearing, 2)]), 9).deliveries == []
  }
}

test "a community that gains two repairs is listed once, and one that gains none isn't listed" {
  district = network_of([village(1, 100, [1]), village(2, 70, [2]), village(3, 0, [1])])
  load = load_of([(seal, 2), (rod, 1), (bearing, 2)])
  expect plan_trip(district, stock_of([(2, bearing, 2)]), load, 1).forecast == Forecast {
    people_gaining: 100,
    people_gaining_first_repair: 100,
    communities_gaining: [1, 3],
  }
}

fn people_in(district: Network, repairs: Set<(Int, Int)>) -> Int {
  district.communities.sum(community => {
    if repairs.any(((id, _)) => id == community.id) { community.people } else { 0 }
  })
}

fn random_load(edit rng: random.Rng) -> Map<Int, Size> {
  load_of([(seal, rng.below(5)), (rod, rng.below(3)), (bearing, rng.below(4))])
}

test "a plan loses no coverage, makes up no parts, and gains what it says" (seed: u32) {
  var rng = random.new(seed)
  (district, before) = random_district(edit rng, shops: 4)
  (load, max_shops) = (random_load(edit rng), 1 + rng.below(4))
  planned = plan_trip(district, before, load, max_shops)
  had = covered(district, before)

  var stock = copy before, van = copy load
  for move in planned.collections {
    stock[(move.shop_id, move.part_id)] -= move.quantity
    van[move.part_id] += move.quantity
  }

  expect covered(district, stock) == had
  for move in planned.deliveries {
    expect van[move.part_id] >= move.quantity
    van[move.part_id] -= move.quantity
    stock.get_or_insert((move.shop_id, move.part_id), 0) += move.quantity
  }

  has = covered(district, stock)
  gaining = Set.of(has.difference(had).map(((community, _)) => community))
  expect planned.forecast.communities_gaining == gaining.keys().sorted()
  expect planned.forecast.people_gaining == people_in(district, has.difference(had))
  expect planned.forecast.people_gaining_first_repair
    == people_in(district, has) - people_in(district, had)
  expect Set.of((planned.collections + planned.deliveries).map(move => move.shop_id)).size
    <= max_shops
}

// The most people that can have a repair, found by trying every way to share `loose` among shops 1
// to 3. Each item is one part.
fn most_people(district: Network, edit stock: Stock, loose: [Int], first_shop: Int = 1) -> Int {
  part = loose.first() else return people_in(district, covered(district, stock))
  var most = 0
  for shop in first_shop..=3 {
    stock.get_or_insert((shop, part), 0) += 1
    most = max(
      most,
      most_people(district, edit stock, loose[1..], if loose.get(1) == part { shop } else { 1 }),
    )
    stock[(shop, part)] -= 1
  }

  most
}

// The search isn't exact, so this holds it to the best on fixed districts.
test "small districts are served at least as well as by the best sharing of the new stock" {
  set_time_limit(120s)
  var worse = List<Int>()
  for seed in 0..300 {
    var rng = random.new(seed)
    (district, before) = random_district(edit rng, shops: 3)
    load = random_load(edit rng)
    gained = plan_trip(district, before, load, 3).forecast.people_gaining_first_repair

    var stock = copy before
    best = most_people(
      district,
      edit stock,
      load.entry_list().flat_map(entry => List.filled(entry.value, entry.key)),
    )
    if people_in(district, covered(district, before)) + gained < best { worse.push(seed) }
  }

  expect worse == []
}

// How many people get a first repair if all that's idle at one shop is taken to another.
fn gain_from_haul(district: Network, before: Stock, from: Int, to: Int) -> Int {
  had = covered(district, before)
  var stock = copy before, van = List<Int>()
  for part in [seal, rod, bearing] {
    while on_shelf(stock, from, part) > 0 {
      var less = copy stock
      less[(from, part)] -= 1
      if covered(district, less) != had { break }
      stock = less
      van.push(part)
    }
  }

  for part in van { stock.get_or_insert((to, part), 0) += 1 }
  people_in(district, covered(district, stock)) - people_in(district, had)
}

// Shops 4 to 6 are out of everyone's reach, so all that they hold is idle.
test "a trip to two shops gives someone a first repair if any such haul would" {
  set_time_limit(120s)
  var missed = List<Int>()
  for seed in 0..2000 {
    var rng = random.new(seed)
    (district, odds_and_ends) = random_district(edit rng, shops: 3)
    var before = copy odds_and_ends
    for shop in 4..=6 {
      for part in [seal, rod, bearing] { before[(shop, part)] = max(rng.below(7) - 3, 0) }
    }

    if plan_trip(district, before, Map(), 2).forecast.people_gaining_first_repair > 0 { continue }
    for from in 1..=6 {
      for to in 1..=3 {
        if gain_from_haul(district, before, from, to) > 0 { missed.push_unique(seed) }
      }
    }
  }

  expect missed == []
}
