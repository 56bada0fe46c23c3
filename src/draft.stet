// A trip while it's being worked out: what's been placed so far, and what could be placed next.
//
// This keeps running totals for speed. Nothing here is trusted, since plan.stet checks the outcome
// against the rules themselves.
import ./api { Line }
import ./network { Network, Stock }
import ./targets

// What a placement achieves. A first repair for someone outranks any number of further ones.
pub data Gain {
  first_repairs: Int = 0,  // People who had no complete repair nearby, and get one.
  repairs: Int = 0,        // Each newly covered repair, times the people that it reaches.
}

// Parts to leave at a shop. They're just what each of `areas` lacks for one of its repairs.
pub data Offer { shop: Int, parts: List<Line>, areas: List<Size>, gain: Gain }

// Communities that reach the same shops and have the same models, and so fare alike.
type Area {
  people: Int,
  shops: List<Int>,
  open_repairs: List<Size>,  // Those not yet covered, by their place in `Draft.repairs`.
  has_repair: Bool = false,
  levels: Map<Int, Level> = Map(),  // By part, for each part that its repairs need.
}

// How many of a part an area's shops have, and how many of those they can give up. Deliveries don't
// add to `spare`, so coverage holds while the parts are in the van.
type Level { nearby: Int, spare: Int }

// `shelf` has only what's above the shop's targets, by part.
type Shop { areas: List<Size> = [], shelf: Map<Int, Int> = Map() }

pub type Draft {
  repairs: List<List<Line>>,
  areas: List<Area> = [],
  shops: Map<Int, Shop> = Map(),
  van: Map<Int, Int>,
  short: Frozen<Map<(Int, Int), Int>>,   // By (shop, part), its target less its stock at the start.
  holders: Map<Int, List<Int>> = Map(),  // By part, the shops that may still have some idle.
  pub readonly max_shops: Int,
  pub readonly visited: Set<Int> = Set(),
  pub readonly changes: Map<(Int, Int), Int> = Map(),  // By (shop, part), and negative to collect.
  pub readonly gain: Gain = Gain {},
  pub readonly work: Int = 0,  // Roughly how many steps it has taken.
}

// `wanted` has the shops' targets.
pub fn Draft.new(
  district: Network,
  stock: Stock,
  load: Map<Int, Size>,
  max_shops: Int,
  wanted: Stock = Stock(),
) -> Draft {
  short = wanted.map((shelf, target) => (shelf, target - (stock.get(shelf) else 0)))
  var draft = Draft {
    repairs: district.repairs.map(repair => repair.parts.sorted_by(line => line.part_id)),
    van: Map.of(load.entry_list(), entry => (entry.key, Int(entry.value))),
    short: Frozen.of(Map.of_pairs(short)),
    max_shops,
  }

  for (shop, part), _ in stock {
    draft.shops.get_or_insert(shop, Shop {}).shelf[part] = targets.excess(wanted, stock, shop, part)
    draft.holders.get_or_insert(part, []).push(shop)
  }

  var alike = Map<(List<Int>, List<Int>), Int>()
  for community in district.communities {
    near = community.minutes_to.filter_map((shop, minutes) => {
      if minutes <= district.travel_limit { some(shop) } else { none }
    })

    alike.get_or_insert((near.sorted(), community.models.keys().sorted()), 0) += community.people
  }

  for (shops, models), people in alike {
    var area = Area { people, shops, open_repairs: [] }
    for at, repair in district.repairs {
      if not models.has(repair.model_id) { continue }
      area.open_repairs.push(at)
      for line in repair.parts {
        nearby = shops.sum(shop => network.on_shelf(stock, shop, line.part_id))
        area.levels[line.part_id] = Level { nearby, spare: nearby }
      }
    }

    _ = area.close_covered(draft.repairs)
    for shop in shops {
      draft.shops.get_or_insert(shop, Shop {}).areas.push(draft.areas.size)
    }

    draft.areas.push(area)
  }

  draft
}

fn Area.lacks(self, parts: [Line]) -> List<Line> {
  parts.filter_map(line => {
    short = line.quantity - @levels[line.part_id].nearby
    if short > 0 { Line { part_id: line.part_id, quantity: short } } else { none }
  })
}

// Closes the repairs that are now covered, and sets their parts aside.
fn Area.close_covered(edit self, repairs: [List<Line>]) -> Gain {
  covered = @open_repairs.filter(at => {
    repairs[at].all(line => @levels[line.part_id].nearby >= line.quantity)
  })

  if covered.is_empty() { return Gain {} }
  @open_repairs.retain(at => not covered.has(at))
  for at in covered {
    for line in repairs[at] {
      edit level = @levels[line.part_id]
      level.spare = min(level.spare, level.nearby - line.quantity)
    }
  }

  had_repair = replace(edit @has_repair, true)
  Gain { first_repairs: if had_repair { 0 } else { @people }, repairs: @people * covered.size }
}

// ## What could be placed

pub fn Draft.shop_ids(self) -> List<Int> { @shops.keys() }

// Roughly how many steps it takes to copy.
pub fn Draft.size(self) -> Int { 20 * (@areas.size + @shops.size) }

pub fn Draft.may_visit(self, shop: Int) -> Bool { @visited.size < @max_shops or @visited.has(shop) }

// At most this many of a part can be had, from the van and from shelves.
pub fn Draft.supply(self, part: Int) -> Int {
  (@van.get(part) else 0) + @shops.keys().sum(shop => @idle(shop, part))
}

fn Draft.idle(self, shop: Int, part: Int) -> Int {
  found = @shops[shop]
  var count = found.shelf.get(part) else 0
  for at in found.areas {
    if count == 0 { break }
    if @areas[at].levels.get(part) is some(level) { count = min(count, level.spare) }
  }

  count
}

// How many of an offer's parts its shop still lacks for its targets.
pub fn Draft.toward_targets(self, offer: Offer) -> Int {
  offer.parts.sum(line => {
    shelf = (offer.shop, line.part_id)
    short = @short.get(shelf) else return 0
    min(line.quantity, max(short - (@changes.get(shelf) else 0), 0))
  })
}

fn Draft.may_find(self, line: Line) -> Bool {
  (@van.get(line.part_id) else 0) >= line.quantity
    or (@holders.get(line.part_id) is some(shops) and not shops.is_empty())
}

// Both lists are in order of part.
fn includes(parts: [Line], wanted: [Line]) -> Bool {
  var at = 0
  for want in wanted {
    while at < parts.size and parts[at].part_id < want.part_id { at += 1 }
    line = parts.get(at) else return false
    if line.part_id != want.part_id or line.quantity < want.quantity { return false }
  }

  true
}

// Each set of parts that would complete a repair for someone, if it were left at this shop.
pub fn Draft.offers_at(edit self, shop: Int) -> List<Offer> {
  var gaps = Map<List<Line>, List<Size>>(), steps = 0
  for at in @shops[shop].areas {
    area = @areas[at]
    if area.people == 0 { continue }
    steps += 10 * area.open_repairs.size
    for repair in area.open_repairs {
      lacking = area.lacks(@repairs[repair])
      if lacking.all(line => @may_find(line)) { gaps.get_or_insert(lacking, []).push(at) }
    }
  }

  @work += steps + gaps.size * gaps.size
  gaps.map((parts, areas) => Offer { shop, parts, areas, gain: @gain_from(parts, gaps) })
}

fn Draft.gain_from(self, parts: [Line], gaps: Map<List<Line>, List<Size>>) -> Gain {
  var gain = Gain {}, served = Set<Size>()
  for lacking, areas in gaps {
    if not includes(parts, lacking) { continue }
    for at in areas {
      area = @areas[at]
      gain.repairs += area.people
      if not area.has_repair and served.add(at) { gain.first_repairs += area.people }
    }
  }

  gain
}

// ## Placing

data Pickup { shop: Int, part: Int, count: Int }

// Places an offer's parts, and returns the shops whose offers that changes. If the parts can't be
// had, it returns none and places nothing.
pub fn Draft.accept(edit self, offer: Offer) -> Set<Int>? {
  if not @may_visit(offer.shop) { return none }
  for line in offer.parts { @forget_empty_holders(line.part_id) }

  for at in offer.areas {
    pickups = @gather(offer, copy @areas[at].shops) else continue
    return @deliver(offer, pickups)
  }

  none
}

fn Draft.forget_empty_holders(edit self, part: Int) {
  shops = @holders.get(part) else return
  steps = shops.size
  @holders[part] = shops.filter(shop => @idle(shop, part) > 0)
  @work += 10 * steps
}

// Takes from shelves whatever the van lacks for an offer. Parts in the shops `off_limits` are
// within reach of the people that it's for, so moving those would gain them nothing.
fn Draft.gather(edit self, offer: Offer, off_limits: [Int]) -> List<Pickup>? {
  var pickups = List<Pickup>(), route = copy @visited
  route.add(offer.shop)

  for line in offer.parts {
    while @van_lacks(line) > 0 {
      pickup = @best_pickup(line, offer, route, off_limits) else {
        for made in pickups { @collect(Pickup { ..made, count: -made.count }) }
        return none
      }

      @collect(pickup)
      route.add(pickup.shop)
      pickups.push(pickup)
    }
  }

  @visited = route
  pickups
}

fn Draft.van_lacks(self, line: Line) -> Int {
  max(line.quantity - (@van.get(line.part_id) else 0), 0)
}

// How many of the parts that the van lacks for an offer are idle at this shop.
fn Draft.could_fill(self, shop: Int, offer: Offer) -> Int {
  offer.parts.sum(line => min(@van_lacks(line), @idle(shop, line.part_id)))
}

// Prefers a shop that's already on the route. Any other may be the last that the trip can visit, so
// it's chosen by how much of the whole offer it can fill. Ties go to the one with the most idle.
fn Draft.best_pickup(
  edit self,
  line: Line,
  offer: Offer,
  route: Set<Int>,
  off_limits: [Int],
) -> Pickup? {
  part = line.part_id
  holders = try @holders.get(part)
  choices = holders.filter_map(shop => {
    if off_limits.has(shop) or (route.size >= @max_shops and not route.has(shop)) { return none }
    count = @idle(shop, part)
    if count > 0 { Pickup { shop, part, count } } else { none }
  })

  @work += 10 * holders.size
  var found = choices.filter(choice => route.has(choice.shop)).max_by(choice => choice.count)
  if found is none {
    @work += 10 * choices.size * offer.parts.size
    found = choices.max_by(choice => (@could_fill(choice.shop, offer), choice.count))
  }

  best = try found
  Pickup { ..best, count: min(best.count, @van_lacks(line)) }
}

// Moves parts from a shelf to the van, or back if the count is negative.
fn Draft.collect(edit self, pickup: Pickup) {
  Pickup { shop, part, count } = pickup
  @shops[shop].shelf[part] -= count
  @van.get_or_insert(part, 0) += count
  @changes.get_or_insert((shop, part), 0) -= count
  for at in @shops[shop].areas {
    edit level = @areas[at].levels.get(part) else continue
    level.nearby -= count
    level.spare -= count
  }
}

fn Draft.deliver(edit self, offer: Offer, pickups: [Pickup]) -> Set<Int> {
  for line in offer.parts {
    @van[line.part_id] -= line.quantity
    @changes.get_or_insert((offer.shop, line.part_id), 0) += line.quantity
  }

  for at in @shops[offer.shop].areas {
    edit area = @areas[at]
    for line in offer.parts {
      if edit area.levels.get(line.part_id) is some(level) { level.nearby += line.quantity }
    }

    gain = area.close_covered(@repairs)
    @gain.first_repairs += gain.first_repairs
    @gain.repairs += gain.repairs
  }

  var affected = Set<Int>()
  for shop in pickups.map(pickup => pickup.shop) + [offer.shop] {
    for at in @shops[shop].areas { affected.extend(@areas[at].shops) }
  }

  affected
}
