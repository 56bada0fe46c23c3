// Which parts can be taken from a shop without any pump losing a repair.
import ./network {
  Community, Network, Repair, Stock, has_at_least, is_in_reach, on_shelf, stock_within,
}

// Every repair that's covered with the stock `before` is still covered with the stock `after`.
pub spec fn keeps_coverage(network: Network, before: Stock, after: Stock) -> Bool {
  every community in network.communities {
    every repair in network.repairs {
      if community.models.has(repair.model_id)
          and is_in_reach(network.travel_limit, community, before, repair) {
        is_in_reach(network.travel_limit, community, after, repair)
      }
    }
  }
}

pub fn costs_no_repair(network: Network, before: Stock, after: Stock) -> Bool {
  claim result == keeps_coverage(network, before, after)

  network.communities.all(community => network.repairs.all(repair => {
    not network.covers(community, before, repair) or network.covers(community, after, repair)
  }))
}

// A delivery never costs a pump a repair.
pub proof fn more_stock_keeps_coverage(network: Network, less: Stock, more: Stock) {
  require has_at_least(more, less)
  claim keeps_coverage(network, less, more)

  prove every community in network.communities {
    every part: Int {
      stock_within(network.travel_limit, community, more, part)
        >= stock_within(network.travel_limit, community, less, part)
    }
  }
}

// Takes up to `wanted` of a part from a shop, as far as they're idle, and returns how many it took.
pub fn take_from(edit stock: Stock, network: Network, shop: Int, part: Int, wanted: Size) -> Size {
  claim keeps_coverage(network, old stock, stock)
  claim result <= wanted and on_shelf(stock, shop, part) == on_shelf(old stock, shop, part) - result
  claim every other: (Int, Int) {
    other == (shop, part) or stock.get(other) == (old stock).get(other)
  }

  // It only stops short if some community can't spare one more.
  claim result == min(wanted, on_shelf(old stock, shop, part))
    or any community in network.communities {
      not can_spare(network, community, old stock, shop, part, result + 1)
    }

  on_hand = on_shelf(stock, shop, part)
  var taken: Size = min(wanted, on_hand)
  for at, community in network.communities {
    invariant every done in network.communities[..at] {
      can_spare(network, done, stock, shop, part, taken)
    }

    if network.reaches(community, shop) { taken = surplus(network, community, stock, part, taken) }
  }

  spec before = stock
  stock[(shop, part)] = on_hand - taken
  prove every community in network.communities {
    every repair in network.repairs {
      if community.models.has(repair.model_id)
          and is_in_reach(network.travel_limit, community, before, repair) {
        is_in_reach(network.travel_limit, community, stock, repair)
      }
    }
  } by {
    sparing_keeps_coverage(network, community, before, stock, shop, part, taken)
  }

  taken
}

// A community needs more of this part than will be left in the shops that it reaches.
pub data Shortage { part: Int, shops: List<Int> }

// Looks for a repair that a delivery would complete with parts that are still to be collected,
// which would then no longer be idle. The stocks are as now, after the delivery, and after both.
pub fn find_shortage(
  network: Network,
  now: Stock,
  delivered: Stock,
  collected: Stock,
) -> Shortage? {
  // If the collections were idle, one is found exactly when they'd stop being so.
  claim if keeps_coverage(network, now, collected) {
    (result is none) == keeps_coverage(network, delivered, collected)
  }

  for community in network.communities {
    for repair in network.repairs {
      if network.covers(community, now, repair) { continue }
      if not network.covers(community, delivered, repair) { continue }
      for line in repair.parts {
        if network.nearby(community, collected, line.part_id) < line.quantity {
          return Shortage { part: line.part_id, shops: network.shops_in_reach(community) }
        }
      }
    }
  }

  none
}

// The community's covered repairs don't depend on `count` of the part that's near it.
spec fn has_surplus(
  network: Network,
  community: Community,
  stock: Stock,
  part: Int,
  count: Int,
) -> Bool {
  every repair in network.repairs {
    if community.models.has(repair.model_id)
        and is_in_reach(network.travel_limit, community, stock, repair) {
      every line in repair.parts {
        if line.part_id == part {
          stock_within(network.travel_limit, community, stock, part) - count >= line.quantity
        }
      }
    }
  }
}

spec fn can_spare(
  network: Network,
  community: Community,
  stock: Stock,
  shop: Int,
  part: Int,
  count: Int,
) -> Bool {
  not is_near(network.travel_limit, community, shop)
    or has_surplus(network, community, stock, part, count)
}

spec fn is_near(limit: Int, community: Community, shop: Int) -> Bool {
  community.minutes_to.get(shop) is some(minutes) and minutes <= limit
}

// How many of the part near a community are beyond what its covered repairs need, up to `wanted`.
fn surplus(network: Network, community: Community, stock: Stock, part: Int, wanted: Size) -> Size {
  claim result <= wanted and has_surplus(network, community, stock, part, result)
  claim result == wanted or not has_surplus(network, community, stock, part, result + 1)

  nearby = network.nearby(community, stock, part)
  var count = wanted
  for repair in network.repairs {
    if not community.models.has(repair.model_id) { continue }
    for line in repair.parts {
      // `covers` is slow, so it's only asked about a repair that would be left short.
      is_short = line.part_id == part and nearby - count < line.quantity
      if is_short and network.covers(community, stock, repair) { count = nearby - line.quantity }
    }
  }

  count
}

// Taking parts lowers just one of a community's totals, and only if the shop is near it.
proof fn sparing_keeps_coverage(
  network: Network,
  community: Community,
  before: Stock,
  after: Stock,
  shop: Int,
  part: Int,
  count: Int,
) {
  require (after.get((shop, part)) else 0) == (before.get((shop, part)) else 0) - count
  require every other: (Int, Int) {
    other == (shop, part) or after.get(other) == before.get(other)
  }

  require can_spare(network, community, before, shop, part, count)
  claim every repair in network.repairs {
    if community.models.has(repair.model_id)
        and is_in_reach(network.travel_limit, community, before, repair) {
      is_in_reach(network.travel_limit, community, after, repair)
    }
  }
}
