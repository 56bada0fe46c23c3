// How many of each part a shop should hold, to last for a number of days.
import json { Json }
import ./api { Line }
import ./catalog { Rate }
import ./network { Community, Network, Repair, Stock, on_shelf }

pub type Days = Int where 1 <= it <= 365

// The shop is the community's nearest within the travel limit, with ties to the lower id.
pub spec fn is_own_shop(limit: Int, community: Community, shop: Int) -> Bool {
  community.minutes_to.get(shop) is some(minutes)
    and minutes <= limit
    and every other, time in community.minutes_to {
      minutes < time or (minutes == time and shop <= other)
    }
}

pub fn own_shop(limit: Int, community: Community) -> Int? {
  claim every shop: Int { (result == shop) == is_own_shop(limit, community, shop) }
  claim (result is none) == every _, minutes in community.minutes_to { minutes > limit }

  ways = community.minutes_to.entry_list()
  nearest = try ways.min_by(way => (way.value, way.key))
  if nearest.value <= limit { nearest.key } else { none }
}

spec fn pumps_served(limit: Int, communities: [Community], shop: Int, model: Int) -> Int {
  communities.sum(community => {
    if is_own_shop(limit, community, shop) { community.models.get(model) else 0 } else { 0 }
  })
}

// How many pumps are in use in each shop's own communities, by (shop, model).
type Served = Map<(Int, Int), Size>

fn count_pumps(limit: Int, communities: [Community]) -> Served {
  claim every key: (Int, Int) {
    (result.get(key) else 0) == pumps_served(limit, communities, key.0, key.1)
  }

  var served = Served()
  for community in communities {
    shop = own_shop(limit, community) else continue
    spec before = served
    for model, pumps in community.models {
      invariant every key: (Int, Int) {
        (served.get(key) else 0) - (before.get(key) else 0)
          == if key.0 == shop and not _rest.has(key.1) {
            community.models.get(key.1) else 0
          } else {
            0
          }
      }

      served.get_or_insert((shop, model), 0) += pumps
    }
  }

  served
}

spec fn jobs_due(pumps: Int, rate: Int, days: Int) -> Int {
  if pumps > 0 { max((pumps * rate * days + 36_499) / 36_500, 1) } else { 0 }
}

fn expected_jobs(pumps: Size, rate: Rate, days: Days) -> Int {
  claim result == jobs_due(pumps, rate, days)

  if pumps == 0 { 0 } else { max((pumps * rate * days).ceil_div(100 * 365), 1) }
}

spec fn needed_for(jobs: Int, lines: [Line], part: Int) -> Int {
  claim if jobs >= 0 { result >= 0 }
  claim every line in lines {
    if jobs > 0 and line.part_id == part { result >= line.quantity }
  }

  lines.sum(line => if line.part_id == part { jobs * line.quantity } else { 0 })
}

pub spec fn target(district: Network, days: Int, shop: Int, part: Int) -> Int {
  district.repairs.sum(repair => {
    pumps = pumps_served(district.travel_limit, district.communities, shop, repair.model_id)
    needed_for(jobs_due(pumps, repair.per_100_pumps, days), repair.parts, part)
  })
}

// Returns the targets, which are right for any shop whose communities are all in the district.
pub fn to_last(district: Network, days: Days) -> Stock {
  claim every shop: Int {
    every part: Int {
      on_shelf(result, shop, part) == target(district, days, shop, part)
    }
  }

  served = count_pumps(district.travel_limit, district.communities)
  var wanted = Stock()
  for at, repair in district.repairs {
    invariant every key: (Int, Int) {
      (wanted.get(key) else 0) == district.repairs[..at].sum(done => {
        pumps = pumps_served(district.travel_limit, district.communities, key.0, done.model_id)
        needed_for(jobs_due(pumps, done.per_100_pumps, days), done.parts, key.1)
      })
    }

    add_repair(edit wanted, served, repair, days)
  }

  wanted
}

fn add_repair(edit wanted: Stock, served: Served, repair: Repair, days: Days) {
  claim every key: (Int, Int) {
    jobs = jobs_due(served.get((key.0, repair.model_id)) else 0, repair.per_100_pumps, days)
    (wanted.get(key) else 0) - ((old wanted).get(key) else 0)
      == needed_for(jobs, repair.parts, key.1)
  }

  for (shop, model), pumps in served {
    invariant every key: (Int, Int) {
      jobs = jobs_due(served.get((key.0, repair.model_id)) else 0, repair.per_100_pumps, days)
      (wanted.get(key) else 0) - ((old wanted).get(key) else 0)
        == if _rest.has((key.0, repair.model_id)) {
          0
        } else {
          needed_for(jobs, repair.parts, key.1)
        }
    }

    if model == repair.model_id {
      add_jobs(edit wanted, shop, expected_jobs(pumps, repair.per_100_pumps, days), repair.parts)
    }
  }
}

fn add_jobs(edit wanted: Stock, shop: Int, jobs: Int, lines: [Line]) {
  claim every key: (Int, Int) {
    (wanted.get(key) else 0) - ((old wanted).get(key) else 0)
      == if key.0 == shop { needed_for(jobs, lines, key.1) } else { 0 }
  }

  for line in lines {
    wanted.get_or_insert((shop, line.part_id), 0) += jobs * line.quantity
  }
}

// However low the rates or few the days, a shop at its targets has any repair for its own
// communities.
pub proof fn target_is_enough(
  district: Network,
  days: Days,
  shop: Int,
  community: Community,
  repair: Repair,
) {
  require (any each in district.communities { identical(each, community) })
    and district.repairs.has(repair)
  require is_own_shop(district.travel_limit, community, shop)
  require (community.models.get(repair.model_id) else 0) > 0
  claim every line in repair.parts { target(district, days, shop, line.part_id) >= line.quantity }
}

// A trip without `days` has no targets.
pub fn for_trip(district: Network, days: Days?) -> Stock {
  if days is some(count) { to_last(district, count) } else { Stock() }
}

// How many of a part a shop has beyond its target.
pub fn excess(wanted: Stock, stock: Stock, shop: Int, part: Int) -> Size {
  max(on_shelf(stock, shop, part) - on_shelf(wanted, shop, part), 0)
}

// This has the form of an `api.Line`, but it can be more than a trip may load.
pub data Shortfall is Json { part_id: Int, quantity: Size }

// One shop's surplus doesn't make up for another's lack.
spec fn lacking(wanted: Stock, stock: Stock, part: Int) -> Int {
  wanted.entry_list().sum(shelf => {
    if shelf.key.1 == part { max(shelf.value - (stock.get(shelf.key) else 0), 0) } else { 0 }
  })
}

// It lists each part that's lacking, in order, with how many, and lists no other.
pub spec fn is_shortfall(listed: [Shortfall], wanted: Stock, stock: Stock) -> Bool {
  (every at in 1..listed.size { listed[at - 1].part_id < listed[at].part_id })
    and (every line in listed {
      0 < line.quantity and line.quantity == lacking(wanted, stock, line.part_id)
    })
    and every part: Int {
      if lacking(wanted, stock, part) > 0 {
        any line in listed { line.part_id == part }
      }
    }
}

pub fn shortfall(wanted: Stock, stock: Stock) -> List<Shortfall> {
  claim is_shortfall(result, wanted, stock)

  totals = add_up_shortages(wanted, stock)
  parts = totals.keys().sorted()
  proof permutation_distinct(parts, totals.keys(), part => part)
  parts.map(part_id => Shortfall { part_id, quantity: totals[part_id] })
}

fn add_up_shortages(wanted: Stock, stock: Stock) -> Map<Int, Size> {
  claim every part: Int { (result.get(part) else 0) == lacking(wanted, stock, part) }
  claim every _, total in result { total > 0 }

  var totals = Map<Int, Size>()
  for (shop, part), count in wanted {
    short = count - on_shelf(stock, shop, part)
    if short > 0 { totals.get_or_insert(part, 0) += short }
  }

  totals
}

pub proof fn same_shelves_same_shortfall(
  listed: [Shortfall],
  wanted: Stock,
  one: Stock,
  other: Stock,
) {
  require network.has_at_least(one, other) and network.has_at_least(other, one)
  require is_shortfall(listed, wanted, one)
  claim is_shortfall(listed, wanted, other)

  prove every key: (Int, Int) { (one.get(key) else 0) == (other.get(key) else 0) } by {
    prove on_shelf(one, key.0, key.1) == on_shelf(other, key.0, key.1)
  }
}
