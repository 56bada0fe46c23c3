// Plans a restocking trip. restock.stet proposes it, and the rules themselves then check it.
import json { Json }
import sql { Row }
import ./brief { Brief }
import ./idle { keeps_coverage }
import ./network { Community, Network, Stock, has_a_repair, is_in_reach, on_shelf }
import ./restock
import ./targets { Days, Shortfall }

// `top_up` is how many of a delivery's parts no promised repair needs.
pub data Move { shop_id: Int, part_id: Int, quantity: Size, top_up: Size = 0 }

pub data Forecast is Json, Row {
  people_gaining: Int = 0,
  people_gaining_first_repair: Int = 0,
  communities_gaining: List<Int> = [],
  still_short: json.AsText<List<Shortfall>>? = none,  // Only for a trip with `days`.
}

// Both lists are in order of shop and part. A trip makes all of its collections first.
pub data Plan { collections: List<Move>, deliveries: List<Move>, forecast: Forecast }

pub spec fn moved_at(moves: [Move], shop: Int, part: Int) -> Int {
  moves.sum(move => if move.shop_id == shop and move.part_id == part { move.quantity } else { 0 })
}

spec fn moved_in_all(moves: [Move], part: Int) -> Int {
  moves.sum(move => if move.part_id == part { move.quantity } else { 0 })
}

// Making these moves turns the stock `before` into the stock `after`.
spec fn leads_to(before: Stock, collections: [Move], deliveries: [Move], after: Stock) -> Bool {
  every shop: Int {
    every part: Int {
      on_shelf(after, shop, part)
        == on_shelf(before, shop, part)
          - moved_at(collections, shop, part)
          + moved_at(deliveries, shop, part)
    }
  }
}

// No pump loses a repair, whichever of the collections have been made, in full or in part, and
// whatever has been delivered.
spec fn are_idle(district: Network, before: Stock, collections: [Move]) -> Bool {
  every partway: Stock {
    if every shop: Int {
      every part: Int {
        on_shelf(partway, shop, part)
          >= on_shelf(before, shop, part) - moved_at(collections, shop, part)
      }
    } {
      keeps_coverage(district, before, partway)
    }
  }
}

spec fn are_in_van(load: Map<Int, Size>, collections: [Move], deliveries: [Move]) -> Bool {
  every part: Int {
    moved_in_all(deliveries, part) <= (load.get(part) else 0) + moved_in_all(collections, part)
  }
}

// `load` is the new stock in the van, by part.
pub fn plan_trip(
  district: Network,
  stock: Stock,
  load: Map<Int, Size>,
  max_shops: Int,
  days: Days? = none,
) -> Plan {
  // The forecast is true of the stock that the plan's own moves lead to.
  claim every after: Stock {
    if leads_to(stock, result.collections, result.deliveries, after) {
      is_true(result.forecast, district, stock, after)
    }
  }

  claim if days is some(count) {
    result.forecast.still_short is some(listed) and every after: Stock {
      if leads_to(stock, result.collections, result.deliveries, after) {
        targets.is_shortfall(listed.value, targets.to_last(district, count), after)
      }
    }
  }

  // These three hold because the rehearsal panics otherwise. The first says that no shelf is asked
  // for more than it has.
  claim any after: Stock {
    leads_to(stock, result.collections, result.deliveries, after)
  }

  claim are_idle(district, stock, result.collections)
  claim are_in_van(load, result.collections, result.deliveries)

  wanted = targets.for_trip(district, days)
  proposed = restock.propose(Brief { district, stock, wanted, load, max_shops })

  var collections = List<Move>(), deliveries = List<Move>()
  for entry in proposed.changes.entry_list().sorted_by(entry => entry.key) {
    (shop_id, part_id) = entry.key
    if entry.value < 0 {
      collections.push(Move { shop_id, part_id, quantity: -entry.value })
    }

    if entry.value > 0 {
      top_up = Size(proposed.top_ups.get(entry.key) else 0)
      deliveries.push(Move { shop_id, part_id, quantity: entry.value, top_up })
    }
  }

  rehearsed = rehearse(district, stock, load, collections, deliveries)
  var expected = forecast(district, stock, rehearsed)
  if days is not none {
    short = targets.shortfall(wanted, rehearsed)
    prove every after: Stock {
      if leads_to(stock, collections, deliveries, after) {
        targets.is_shortfall(short, wanted, after)
      }
    } by {
      targets.same_shelves_same_shortfall(short, wanted, rehearsed, after)
    }

    expected.still_short = json.AsText(short)
  }

  prove every after: Stock {
    if leads_to(stock, collections, deliveries, after) { is_true(expected, district, stock, after) }
  } by {
    same_shelves_same_forecast(expected, district, stock, rehearsed, after)
  }

  Plan { collections, deliveries, forecast: expected }
}

// Returns the stock after the trip. It panics on a move that the trip itself would be refused.
fn rehearse(
  district: Network,
  stock: Stock,
  load: Map<Int, Size>,
  collections: [Move],
  deliveries: [Move],
) -> Stock {
  claim leads_to(stock, collections, deliveries, result)
  claim are_idle(district, stock, collections)
  claim are_in_van(load, collections, deliveries)

  var after = copy stock, van = copy load
  for at, move in collections {
    invariant leads_to(stock, collections[..at], [], after)
    invariant every part: Int {
      (van.get(part) else 0) == (load.get(part) else 0) + moved_in_all(collections[..at], part)
    }

    edit on_hand = after.get_or_insert((move.shop_id, move.part_id), 0)
    if on_hand < move.quantity { panic("a plan collects only what's on the shelf") }
    on_hand -= move.quantity
    van.get_or_insert(move.part_id, 0) += move.quantity
  }

  // Top-ups can collect from thousands of shelves, so they're all checked together.
  if not collections.is_empty() and not idle.costs_no_repair(district, stock, after) {
    panic("a plan collects only idle parts")
  }

  prove every partway: Stock {
    if network.has_at_least(partway, after) { keeps_coverage(district, stock, partway) }
  } by {
    idle.more_stock_keeps_coverage(district, after, partway)
  }

  prove are_idle(district, stock, collections)

  for at, move in deliveries {
    invariant leads_to(stock, collections, deliveries[..at], after)
    invariant every part: Int {
      (van.get(part) else 0)
        == (load.get(part) else 0)
          + moved_in_all(collections, part)
          - moved_in_all(deliveries[..at], part)
    }

    edit aboard = van.get_or_insert(move.part_id, 0)
    if aboard < move.quantity { panic("a plan delivers only what's in the van") }
    aboard -= move.quantity
    after.get_or_insert((move.shop_id, move.part_id), 0) += move.quantity
  }

  after
}

spec fn gains(district: Network, community: Community, before: Stock, after: Stock) -> Bool {
  any repair in district.repairs {
    community.models.has(repair.model_id)
      and is_in_reach(district.travel_limit, community, after, repair)
      and not is_in_reach(district.travel_limit, community, before, repair)
  }
}

spec fn gainers(district: Network, before: Stock, after: Stock) -> [Community] {
  district.communities.filter(community => gains(district, community, before, after))
}

// The forecast lists just these communities, and counts their people.
spec fn Forecast.counts(self, gaining: [Community], district: Network, before: Stock) -> Bool {
  @communities_gaining == gaining.map(community => community.id)
    and @people_gaining == gaining.sum(community => community.people)
    and @people_gaining_first_repair == gaining.sum(community => {
      if has_a_repair(district, community, before) { 0 } else { community.people }
    })
}

spec fn is_true(said: Forecast, district: Network, before: Stock, after: Stock) -> Bool {
  said.counts(gainers(district, before, after), district, before)
}

// Counts the people who have a repair within reach `after` that they didn't have `before`.
fn forecast(district: Network, before: Stock, after: Stock) -> Forecast {
  claim is_true(result, district, before, after)

  // Nobody is counted twice.
  claim result.people_gaining_first_repair
    <= result.people_gaining
    <= district.communities.sum(community => community.people)

  var totals = Forecast {}
  for at, community in district.communities {
    invariant totals.counts(
      district.communities[..at].filter(done => gains(district, done, before, after)),
      district,
      before,
    )

    is_gaining = district.repairs.any(repair => {
      district.covers(community, after, repair) and not district.covers(community, before, repair)
    })

    if not is_gaining { continue }
    totals.people_gaining += community.people
    totals.communities_gaining.push(community.id)
    if district.cover(community, before) == :no_repair {
      totals.people_gaining_first_repair += community.people
    }
  }

  totals
}

// Two stocks may list their shelves in different orders, or leave out different empty ones.
proof fn same_shelves_same_forecast(
  said: Forecast,
  district: Network,
  before: Stock,
  one: Stock,
  other: Stock,
) {
  require network.has_at_least(one, other) and network.has_at_least(other, one)
  require is_true(said, district, before, one)
  claim is_true(said, district, before, other)

  idle.more_stock_keeps_coverage(district, one, other)
  idle.more_stock_keeps_coverage(district, other, one)

  filter_same(
    district.communities,
    community => gains(district, community, before, one),
    community => gains(district, community, before, other),
  )
}
