// Plans a restocking trip. The search proposes it, and the rules themselves then check it.
import json { Json }
import sql { Row }
import ./draft { Draft }
import ./idle
import ./network { Community, Network, Stock, is_in_reach }
import ./search

pub data Move { shop_id: Int, part_id: Int, quantity: Size }

pub data Forecast is Json, Row {
  people_gaining: Int = 0,
  people_gaining_first_repair: Int = 0,
  communities_gaining: List<Int> = [],
}

// Both lists are in order of shop and part. A trip makes all of its collections first.
pub data Plan { collections: List<Move>, deliveries: List<Move>, forecast: Forecast }

// `load` is the new stock in the van, by part.
pub fn plan_trip(district: Network, stock: Stock, load: Map<Int, Size>, max_shops: Int) -> Plan {
  parts = Set.of(district.repairs.flat_map(repair => repair.parts.map(line => line.part_id)))
  best = search.best_draft(Draft(district, stock, load, max_shops), parts)

  var collections = List<Move>(), deliveries = List<Move>()
  for entry in best.changes.entry_list().sorted_by(entry => entry.key) {
    (shop_id, part_id) = entry.key
    if entry.value < 0 {
      collections.push(Move { shop_id, part_id, quantity: -entry.value })
    }

    if entry.value > 0 {
      deliveries.push(Move { shop_id, part_id, quantity: entry.value })
    }
  }

  after = rehearse(district, stock, load, collections, deliveries)
  Plan { collections, deliveries, forecast: forecast(district, stock, after) }
}

// Returns the stock after the trip. It panics on a move that the trip itself would be refused.
fn rehearse(
  district: Network,
  stock: Stock,
  load: Map<Int, Size>,
  collections: [Move],
  deliveries: [Move],
) -> Stock {
  var after = copy stock, van = copy load
  for move in collections {
    taken = idle.take_from(edit after, district, move.shop_id, move.part_id, move.quantity)
    if taken < move.quantity { panic("a plan collects only idle parts") }
    van.get_or_insert(move.part_id, 0) += taken
  }

  for move in deliveries {
    edit aboard = van.get_or_insert(move.part_id, 0)
    if aboard < move.quantity { panic("a plan delivers only what's in the van") }
    aboard -= move.quantity
    after.get_or_insert((move.shop_id, move.part_id), 0) += move.quantity
  }

  after
}

spec fn gains(district: Network, community: Community, before: Stock, after: Stock) -> Bool {
  any repair in district.repairs {
    community.models.has(repair.model_id)
      and is_in_reach(district.travel_limit, community, after, repair)
      and not is_in_reach(district.travel_limit, community, before, repair)
  }
}

spec fn had_none(district: Network, community: Community, before: Stock) -> Bool {
  every repair in district.repairs {
    not (community.models.has(repair.model_id)
      and is_in_reach(district.travel_limit, community, before, repair))
  }
}

// Counts the people who have a repair within reach `after` that they didn't have `before`.
fn forecast(district: Network, before: Stock, after: Stock) -> Forecast {
  claim result.people_gaining == district.communities.sum(community => {
    if gains(district, community, before, after) { community.people } else { 0 }
  })

  claim result.people_gaining_first_repair == district.communities.sum(community => {
    if gains(district, community, before, after) and had_none(district, community, before) {
      community.people
    } else {
      0
    }
  })

  // Nobody is counted twice.
  claim result.people_gaining_first_repair
    <= result.people_gaining
    <= district.communities.sum(community => community.people)

  var totals = Forecast {}
  for community in district.communities {
    is_gaining = district.repairs.any(repair => {
      district.covers(community, after, repair) and not district.covers(community, before, repair)
    })

    if not is_gaining { continue }
    totals.people_gaining += community.people
    totals.communities_gaining.push(community.id)
    if district.cover(community, before) == :no_repair {
      totals.people_gaining_first_repair += community.people
    }
  }

  totals
}
