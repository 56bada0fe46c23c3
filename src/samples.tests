// Small networks for tests, with a travel limit of an hour.
import random
import ./api { Line }
import ./network { Community, Network, Repair, Stock }
import ./places { Minutes, People }

pub const seal = 1
pub const rod = 2
pub const bearing = 3

pub const afridev = 1
pub const malda = 2

pub fn parts(counts: [(Int, Int)]) -> List<Line> {
  counts.map(((part_id, quantity)) => Line { part_id, quantity })
}

pub const plunger = Repair { id: 1, model_id: afridev, parts: parts([(seal, 2), (rod, 1)]) }
pub const handle = Repair { id: 2, model_id: afridev, parts: parts([(bearing, 2)]) }
pub const foot_valve = Repair { id: 3, model_id: malda, parts: parts([(seal, 1)]) }

// A community that's half an hour from each of `shops`.
pub fn village(
  id: Int,
  people: People,
  shops: [Int],
  model: Int = afridev,
  pumps: Size = 1,
) -> Community {
  Community {
    id,
    people,
    models: Map.of_pairs([(model, pumps)]),
    minutes_to: Map.of(shops, shop => (shop, Minutes(30))),
  }
}

pub fn network_of(communities: [Community]) -> Network {
  Network {
    travel_limit: 60,
    repairs: [plunger, handle, foot_valve],
    communities: copy communities,
  }
}

// Its one repair takes two seals, and each pump needs that once a year.
pub fn seals_only(communities: [Community]) -> Network {
  new_seals = Repair { id: 1, model_id: afridev, parts: parts([(seal, 2)]), per_100_pumps: 100 }
  Network { ..network_of(communities), repairs: [new_seals] }
}

// Each is (shop, part, quantity).
pub fn stock_of(shelves: [(Int, Int, Int)]) -> Stock {
  Map.of(shelves, ((shop, part, quantity)) => ((shop, part), Size(quantity)))
}

// Each is (part, quantity).
pub fn load_of(counts: [(Int, Int)]) -> Map<Int, Size> {
  Map.of(counts, ((part, count)) => (part, Size(count)))
}

// A few communities around shops 1 to `shops`, which hold odds and ends.
pub fn random_district(edit rng: random.Rng, shops: Int) -> (Network, Stock) {
  var communities = List<Community>(), stock = Stock()
  for id in 1..=2 + rng.below(6) {
    var community =
      village(id, 10 * rng.below(50), [], if rng.below(4) == 0 { malda } else { afridev })
    if rng.below(4) == 0 { community.models[malda] = 1 }
    for shop in 1..=shops { community.minutes_to[shop] = 30 + 30 * rng.below(5) }
    communities.push(community)
  }

  for shop in 1..=shops {
    for part in [seal, rod, bearing] {
      if rng.below(3) == 0 { stock[(shop, part)] = rng.below(5) }
    }
  }

  (network_of(communities), stock)
}

// A plain model of coverage. Returns each (community, repair) that's covered.
pub fn covered(district: Network, stock: Stock) -> Set<(Int, Int)> {
  var found = Set<(Int, Int)>()
  for community in district.communities {
    var bag = Map<Int, Int>()
    for (shop, part), quantity in stock {
      if community.minutes_to.get(shop) is some(minutes) and minutes <= district.travel_limit {
        bag.get_or_insert(part, 0) += quantity
      }
    }

    for repair in district.repairs {
      is_complete = repair.parts.all(line => (bag.get(line.part_id) else 0) >= line.quantity)
      if is_complete and community.models.has(repair.model_id) {
        found.add((community.id, repair.id))
      }
    }
  }

  found
}

// A plain model of targets.
pub fn targets_of(district: Network, days: Int) -> Stock {
  var wanted = Stock()
  for repair in district.repairs {
    var pumps_at = Map<Int, Int>()
    for community in district.communities {
      (minutes, shop) = community.minutes_to.map((id, time) => (time, id)).min() else continue
      pumps = community.models.get(repair.model_id) else continue
      if minutes <= district.travel_limit { pumps_at.get_or_insert(shop, 0) += pumps }
    }

    for shop, pumps in pumps_at {
      var jobs = 1
      while jobs * 36_500 < pumps * repair.per_100_pumps * days { jobs += 1 }
      for line in repair.parts {
        wanted.get_or_insert((shop, line.part_id), 0) += jobs * line.quantity
      }
    }
  }

  wanted
}

// Each (part, quantity) that would bring every shop to its targets.
pub fn load_for(wanted: Stock, stock: Stock) -> List<(Int, Int)> {
  totals = [seal, rod, bearing].map(part => {
    shelves = wanted.keys().filter(shelf => shelf.1 == part)
    (part, shelves.sum(shelf => max(wanted[shelf] - (stock.get(shelf) else 0), 0)))
  })

  totals.filter(total => total.1 > 0)
}
