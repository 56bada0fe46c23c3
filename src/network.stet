// What decides coverage, as plain values, and the rule for when a repair is covered.
import ./api { Line }
import ./catalog { Rate }
import ./places { Minutes, People }

pub data Repair { id: Int, model_id: Int, parts: List<Line>, per_100_pumps: Rate = 0 }

pub data Community {
  id: Int,
  people: People,
  models: Map<Int, Size>,         // Those of its pumps that are in use, and how many of each.
  minutes_to: Map<Int, Minutes>,  // By shop. A shop that isn't here is out of reach.
}

pub data Network { travel_limit: Minutes, repairs: List<Repair>, communities: List<Community> }

// How many of each part each shop has, by (shop, part).
pub type Stock = Map<(Int, Int), Size>

pub fn on_shelf(stock: Stock, shop: Int, part: Int) -> Size { stock.get((shop, part)) else 0 }

pub spec fn has_at_least(more: Stock, less: Stock) -> Bool {
  every shop: Int {
    every part: Int { on_shelf(more, shop, part) >= on_shelf(less, shop, part) }
  }
}

pub fn Network.reaches(self, community: Community, shop: Int) -> Bool {
  community.minutes_to.get(shop) is some(minutes) and minutes <= @travel_limit
}

pub fn Network.shops_in_reach(self, community: Community) -> List<Int> {
  community.minutes_to.filter_map((shop, minutes) => {
    if minutes <= @travel_limit { some(shop) } else { none }
  })
}

// For each shop, the communities that reach it, by their places in `communities`.
pub fn Network.communities_by_shop(self) -> Map<Int, List<Size>> {
  var near = Map<Int, List<Size>>()
  for at, community in @communities {
    for shop in @shops_in_reach(community) { near.get_or_insert(shop, []).push(at) }
  }

  near
}

pub spec fn stock_within(limit: Int, community: Community, stock: Stock, part: Int) -> Int {
  community.minutes_to.entry_list().sum(way => {
    if way.value <= limit { stock.get((way.key, part)) else 0 } else { 0 }
  })
}

// Every part that the repair requires is in stock within the travel limit.
pub spec fn is_in_reach(limit: Int, community: Community, stock: Stock, repair: Repair) -> Bool {
  every line in repair.parts {
    stock_within(limit, community, stock, line.part_id) >= line.quantity
  }
}

pub fn Network.nearby(self, community: Community, stock: Stock, part: Int) -> Int {
  claim result == stock_within(@travel_limit, community, stock, part)

  var total = 0
  for shop, minutes in community.minutes_to {
    if minutes <= @travel_limit { total += on_shelf(stock, shop, part) }
  }

  total
}

pub fn Network.covers(self, community: Community, stock: Stock, repair: Repair) -> Bool {
  claim result
    == (community.models.has(repair.model_id)
      and is_in_reach(@travel_limit, community, stock, repair))

  community.models.has(repair.model_id)
    and repair.parts.all(line => @nearby(community, stock, line.part_id) >= line.quantity)
}

// How many of the repairs that a community's pumps can need are covered.
pub type Cover = no_repair | some_repairs | every_repair

pub spec fn has_a_repair(network: Network, community: Community, stock: Stock) -> Bool {
  any repair in network.repairs {
    community.models.has(repair.model_id)
      and is_in_reach(network.travel_limit, community, stock, repair)
  }
}

// A community whose models have no parts lists doesn't count as having them all.
pub spec fn has_every_repair(network: Network, community: Community, stock: Stock) -> Bool {
  has_a_repair(network, community, stock) and every repair in network.repairs {
    if community.models.has(repair.model_id) {
      is_in_reach(network.travel_limit, community, stock, repair)
    }
  }
}

pub fn Network.cover(self, community: Community, stock: Stock) -> Cover {
  claim (result == :no_repair) == not has_a_repair(self, community, stock)
  claim (result == :every_repair) == has_every_repair(self, community, stock)

  if not @repairs.any(repair => @covers(community, stock, repair)) { return :no_repair }
  is_short = @repairs.any(repair => {
    community.models.has(repair.model_id) and not @covers(community, stock, repair)
  })

  if is_short { :some_repairs } else { :every_repair }
}
