// A trip while it's being worked out: what's been placed so far, and what could be placed next.
//
// This keeps running totals for speed. Nothing here is trusted, since plan.stet checks the outcome
// against the rules themselves.
import ./api { Line }
import ./brief { Brief }
import ./changes { Changes }
import ./network
import ./targets

// What a placement achieves. A first repair for someone outranks any number of further ones.
pub data Gain {
  first_repairs: Int = 0,  // People who had no complete repair nearby, and get one.
  repairs: Int = 0,        // Each newly covered repair, times the people that it reaches.
}

// What an area lacks for one of its repairs, in order of part.
pub type Gap = List<Line>

// Parts to leave at a shop. They're just the gap of some area that reaches it.
pub data Offer { shop: Int, parts: Gap, gain: Gain }

// Communities that reach the same shops and have the same models, and so fare alike.
type Area {
  people: Int,
  shops: List<Int>,
  open_repairs: List<Size>,  // Those not yet covered, by their place in `Draft.repairs`.
  has_repair: Bool = false,
  levels: Map<Int, Level> = Map(),  // By part, for each part that its repairs need.
}

// How many of a part an area's shops have, and how many of those they can give up. `spare` falls
// with each pickup, but `nearby` changes only once the whole offer is placed. Deliveries don't add
// to `spare`, so coverage holds while the parts are in the van.
type Level { nearby: Int, spare: Int }

type Shop {
  areas: List<Size> = [],
  unserved: List<Size> = [],     // Those of its areas that may still have no repair.
  shelf: Map<Int, Int> = Map(),  // By part, only what's above the shop's targets.
  demand: Map<Gap, Demand> = Map(),
}

// The open repairs in a shop's areas that have one gap. A placement changes few of these, though
// it can bear on a hundred shops with thousands of areas each.
type Demand { repairs: Int = 0, people: Int = 0 }

fn Shop.add_demand(edit self, gap: Gap, repairs: Int, people: Int) {
  if gap.is_empty() or people == 0 { return }
  edit demand = @demand.get_or_insert(gap, Demand {})
  demand.repairs += repairs
  demand.people += repairs * people
  if demand.repairs == 0 { @demand.swap_remove(gap) }
}

// The prices that add up to `Draft.work`, by which search.stet decides when to stop. They're a
// tariff, and only roughly follow the time that's taken. What's charged decides how many choices
// are tried, so changing a price, or what it's charged for, changes plans.
const price_of_pair = 1     // Comparing two of a shop's offers.
const price_of_lookup = 10  // One open repair of an area, or one shop's idle stock of a part.
const price_of_copy = 20    // Copying an area or a shop.

pub type Draft {
  repairs: List<List<Line>>,
  areas: List<Area> = [],
  shops: Map<Int, Shop> = Map(),
  van: Map<Int, Int>,
  short: Frozen<Map<(Int, Int), Int>>,   // By (shop, part), its target less its stock at the start.
  holders: Map<Int, List<Int>> = Map(),  // By part, the shops that may still have some idle.
  pub readonly max_shops: Int,
  pub readonly visited: Set<Int> = Set(),
  pub readonly changes: Changes = Changes(),
  pub readonly gain: Gain = Gain {},
  pub readonly work: Int = 0,  // What has been spent on it, at the prices above.
}

pub fn Draft.new(brief: Brief) -> Draft {
  Brief { district, stock, wanted, load, max_shops } = brief
  short = wanted.map((shelf, target) => (shelf, target - (stock.get(shelf) else 0)))
  var draft = Draft {
    repairs: district.repairs.map(repair => repair.parts.sorted_by(line => line.part_id)),
    van: Map.of(load.entry_list(), entry => (entry.key, Int(entry.value))),
    short: Frozen.of(Map.of_pairs(short)),
    max_shops,
  }

  for (shop, part), _ in stock {
    draft.shops.get_or_insert(shop, Shop {}).shelf[part] = targets.excess(wanted, stock, shop, part)
    draft.holders.get_or_insert(part, []).push(shop)
  }

  var alike = Map<(List<Int>, List<Int>), Int>()
  for community in district.communities {
    near = district.shops_in_reach(community)
    alike.get_or_insert((near.sorted(), community.models.keys().sorted()), 0) += community.people
  }

  for (shops, models), people in alike {
    var area = Area { people, shops, open_repairs: [] }
    for at, repair in district.repairs {
      if not models.has(repair.model_id) { continue }
      area.open_repairs.push(at)
      for line in repair.parts {
        nearby = shops.sum(shop => network.on_shelf(stock, shop, line.part_id))
        area.levels[line.part_id] = Level { nearby, spare: nearby }
      }
    }

    _ = area.close_covered(draft.repairs)
    gaps = area.open_repairs.map(at => area.lacks(draft.repairs[at]))
    for id in shops {
      edit shop = draft.shops.get_or_insert(id, Shop {})
      shop.areas.push(draft.areas.size)
      shop.unserved.push(draft.areas.size)
      for gap in gaps { shop.add_demand(gap, 1, people) }
    }

    draft.areas.push(area)
  }

  draft
}

fn Area.lacks(self, parts: [Line]) -> Gap {
  parts.filter_map(line => {
    short = line.quantity - @levels[line.part_id].nearby
    if short > 0 { Line { part_id: line.part_id, quantity: short } } else { none }
  })
}

// Closes the repairs that are now covered, and sets their parts aside.
fn Area.close_covered(edit self, repairs: [List<Line>]) -> Gain {
  covered = @open_repairs.filter(at => {
    repairs[at].all(line => @levels[line.part_id].nearby >= line.quantity)
  })

  if covered.is_empty() { return Gain {} }
  @open_repairs.retain(at => not covered.has(at))
  for at in covered {
    for line in repairs[at] {
      edit level = @levels[line.part_id]
      level.spare = min(level.spare, level.nearby - line.quantity)
    }
  }

  had_repair = replace(edit @has_repair, true)
  Gain { first_repairs: if had_repair { 0 } else { @people }, repairs: @people * covered.size }
}

// ## What could be placed

// The shops that have stock come first, and the rest as the district's communities reach them.
pub fn Draft.shop_ids(self) -> List<Int> { @shops.keys() }

pub fn Draft.work_to_copy(self) -> Int { price_of_copy * (@areas.size + @shops.size) }

pub fn Draft.may_visit(self, shop: Int) -> Bool { @visited.size < @max_shops or @visited.has(shop) }

// At most this many of a part can be had, from the van and from shelves.
pub fn Draft.supply(self, part: Int) -> Int {
  (@van.get(part) else 0) + @shops.keys().sum(shop => @idle(shop, part))
}

fn Draft.idle(self, shop: Int, part: Int) -> Int {
  found = @shops[shop]
  var count = found.shelf.get(part) else 0
  for at in found.areas {
    if count == 0 { break }
    if @areas[at].levels.get(part) is some(level) { count = min(count, level.spare) }
  }

  count
}

// How many of an offer's parts its shop still lacks for its targets.
pub fn Draft.toward_targets(self, offer: Offer) -> Int {
  offer.parts.sum(line => {
    shelf = (offer.shop, line.part_id)
    short = @short.get(shelf) else return 0
    min(line.quantity, max(short - (@changes.get(shelf) else 0), 0))
  })
}

fn Draft.may_find(self, line: Line) -> Bool {
  (@van.get(line.part_id) else 0) >= line.quantity
    or (@holders.get(line.part_id) is some(shops) and not shops.is_empty())
}

// Both lists are in order of part.
fn includes(parts: [Line], wanted: [Line]) -> Bool {
  var at = 0
  for want in wanted {
    while at < parts.size and parts[at].part_id < want.part_id { at += 1 }
    line = parts.get(at) else return false
    if line.part_id != want.part_id or line.quantity < want.quantity { return false }
  }

  true
}

// Each set of parts that would complete a repair for someone, if it were left at this shop. They're
// in no particular order.
pub fn Draft.offers_at(edit self, shop: Int) -> List<Offer> {
  var offers = List<Offer>(), people = List<Int>()
  for gap, demand in @shops[shop].demand {
    @work += price_of_lookup * demand.repairs
    if not gap.all(line => @may_find(line)) { continue }
    offers.push(Offer { shop, parts: gap, gain: Gain {} })
    people.push(demand.people)
  }

  @work += price_of_pair * offers.size * offers.size
  fillers = list_fillers(offers)
  for gap, filling in fillers {
    for at in filling { offers[at].gain.repairs += people[gap] }
  }

  @shops[shop].unserved.retain(at => not @areas[at].has_repair)
  @count_first_repairs(edit offers, fillers, @shops[shop].unserved)
  offers
}

// For each offer's gap, the offers that would fill it.
fn list_fillers(offers: [Offer]) -> List<List<Size>> {
  // Most pairs have different parts, which a bit for each part shows at once.
  masks = offers.map(offer => {
    var mask: u64 = 0
    for line in offer.parts { mask |= u64(1) << (line.part_id & 63) }
    mask
  })

  List.filled_by(offers.size, gap => {
    var filling = List<Size>()
    for at, mask in masks {
      if (masks[gap] & ~mask) == 0 and includes(offers[at].parts, offers[gap].parts) {
        filling.push(at)
      }
    }

    filling
  })
}

// An area gains one first repair, however many of its gaps an offer fills.
fn Draft.count_first_repairs(self, edit offers: [Offer], fillers: [List<Size>], unserved: [Size]) {
  if unserved.is_empty() { return }

  places = Map.of_pairs(List.filled_by(offers.size, at => (copy offers[at].parts, at)))
  var last_served = offers.map(_ => -1)
  for id in unserved {
    for repair in @areas[id].open_repairs {
      gap = places.get(@areas[id].lacks(@repairs[repair])) else continue
      for at in fillers[gap] {
        if replace(edit last_served[at], id) != id {
          offers[at].gain.first_repairs += @areas[id].people
        }
      }
    }
  }
}

// Numbers a shop's gaps as they first come up, going through its areas and each one's open repairs
// in the district's order. The order of `offers_at` won't do for breaking ties, since it depends on
// how the running totals came about.
pub fn Draft.gap_order(self, shop: Int) -> Map<Gap, Size> {
  var places = Map<Gap, Size>()
  for at in @shops[shop].areas {
    area = @areas[at]
    if area.people == 0 { continue }
    for repair in area.open_repairs {
      _ = places.get_or_insert(area.lacks(@repairs[repair]), places.size)
    }
  }

  places
}

// The areas that lack just an offer's parts for one of their repairs.
fn Draft.areas_for(self, offer: Offer) -> List<Size> {
  could_match = @repairs.map(parts => includes(parts, offer.parts))
  @shops[offer.shop].areas.filter(at => {
    area = @areas[at]
    area.people > 0 and area.open_repairs.any(repair => {
      could_match[repair] and area.lacks(@repairs[repair]) == offer.parts
    })
  })
}

// ## Placing

data Pickup { shop: Int, part: Int, count: Int }

// Places an offer's parts, and returns the shops whose offers that changes. If the parts can't be
// had, it returns none and places nothing.
pub fn Draft.accept(edit self, offer: Offer) -> Set<Int>? {
  if not @may_visit(offer.shop) { return none }
  for line in offer.parts { @forget_empty_holders(line.part_id) }
  if not offer.parts.all(line => @may_find(line)) { return none }

  for at in @areas_for(offer) {
    pickups = @gather(offer, copy @areas[at].shops) else continue
    return @deliver(offer, pickups)
  }

  none
}

fn Draft.forget_empty_holders(edit self, part: Int) {
  shops = @holders.get(part) else return
  @work += price_of_lookup * shops.size
  @holders[part] = shops.filter(shop => @idle(shop, part) > 0)
}

// Takes from shelves whatever the van lacks for an offer. Parts in the shops `off_limits` are
// within reach of the people that it's for, so moving those would gain them nothing.
fn Draft.gather(edit self, offer: Offer, off_limits: [Int]) -> List<Pickup>? {
  var pickups = List<Pickup>(), visiting = copy @visited
  visiting.add(offer.shop)

  for line in offer.parts {
    while @van_lacks(line) > 0 {
      pickup = @best_pickup(line, offer, visiting, off_limits) else {
        for made in pickups { @collect(Pickup { ..made, count: -made.count }) }
        return none
      }

      @collect(pickup)
      visiting.add(pickup.shop)
      pickups.push(pickup)
    }
  }

  @visited = visiting
  pickups
}

fn Draft.van_lacks(self, line: Line) -> Int {
  max(line.quantity - (@van.get(line.part_id) else 0), 0)
}

// How many of the parts that the van lacks for an offer are idle at this shop.
fn Draft.could_fill(self, shop: Int, offer: Offer) -> Int {
  offer.parts.sum(line => min(@van_lacks(line), @idle(shop, line.part_id)))
}

// Prefers a shop that's already on the trip. Any other may be the last that the trip can visit, so
// it's chosen by how much of the whole offer it can fill. Ties go to the one with the most idle.
fn Draft.best_pickup(
  edit self,
  line: Line,
  offer: Offer,
  visiting: Set<Int>,
  off_limits: [Int],
) -> Pickup? {
  part = line.part_id
  holders = try @holders.get(part)
  choices = holders.filter_map(shop => {
    if off_limits.has(shop) or (visiting.size >= @max_shops and not visiting.has(shop)) {
      return none
    }

    count = @idle(shop, part)
    if count > 0 { Pickup { shop, part, count } } else { none }
  })

  @work += price_of_lookup * holders.size
  var found = choices.filter(choice => visiting.has(choice.shop)).max_by(choice => choice.count)
  if found is none {
    @work += price_of_lookup * choices.size * offer.parts.size
    found = choices.max_by(choice => (@could_fill(choice.shop, offer), choice.count))
  }

  best = try found
  Pickup { ..best, count: min(best.count, @van_lacks(line)) }
}

// Moves parts from a shelf to the van, or back if the count is negative.
fn Draft.collect(edit self, pickup: Pickup) {
  Pickup { shop, part, count } = pickup
  @shops[shop].shelf[part] -= count
  @van.get_or_insert(part, 0) += count
  @changes.get_or_insert((shop, part), 0) -= count
  for at in @shops[shop].areas {
    if edit @areas[at].levels.get(part) is some(level) { level.spare -= count }
  }
}

// Leaves an offer's parts, once its pickups are in the van. Returns the shops whose offers that
// changes.
fn Draft.deliver(edit self, offer: Offer, pickups: [Pickup]) -> Set<Int> {
  var added = Map<Size, List<(Int, Int)>>()  // By area, each (part, count) that comes or goes.
  for Pickup { shop, part, count } in pickups {
    for at in @shops[shop].areas { added.get_or_insert(at, []).push((part, -count)) }
  }

  delivered = offer.parts.map(line => (line.part_id, Int(line.quantity)))
  for at in @shops[offer.shop].areas { added.get_or_insert(at, []).extend(delivered) }
  for (part, count) in delivered {
    @van[part] -= count
    @changes.get_or_insert((offer.shop, part), 0) += count
  }

  parts = offer.parts.map(line => line.part_id)
  may_differ = @repairs.map(lines => lines.any(line => parts.has(line.part_id)))
  var affected = Set<Int>()
  for at, counts in added {
    @add_nearby(at, counts, may_differ)
    affected.extend(@areas[at].shops)
  }

  affected
}

// Adds each (part, count) to an area's levels, and brings its shops' demand and the gain up to
// date. `may_differ` says which repairs need any of these parts.
fn Draft.add_nearby(edit self, at: Size, counts: [(Int, Int)], may_differ: [Bool]) {
  edit area = @areas[at]
  old_gaps = area.open_repairs.filter_map(repair => {
    if may_differ[repair] { some((repair, area.lacks(@repairs[repair]))) } else { none }
  })

  for (part, count) in counts {
    if edit area.levels.get(part) is some(level) { level.nearby += count }
  }

  var is_any_covered = false
  for (repair, was) in old_gaps {
    gap = area.lacks(@repairs[repair])
    if gap == was { continue }
    if gap.is_empty() { is_any_covered = true }
    for id in area.shops {
      edit shop = @shops[id]
      shop.add_demand(was, -1, area.people)
      shop.add_demand(gap, 1, area.people)
    }
  }

  if not is_any_covered { return }
  gain = area.close_covered(@repairs)
  @gain.first_repairs += gain.first_repairs
  @gain.repairs += gain.repairs
}
