// What a trip has of each part for top-ups, once its repairs are placed, and which shops lack it.
import ./brief { Brief }
import ./changes { Changes, changed, shops_in }
import ./network { Community, Network, Stock, on_shelf }
import ./share { LowShelf }
import ./targets

pub type Supply {
  pub readonly in_van: Int,
  pub readonly low_shelves: List<LowShelf> = [],
  pub readonly sources: Map<Int, Int> = Map(),  // Each shop's excess, in the order to take it.
  margins: Map<Int, Margin> = Map(),            // By community, for those that rely on the part.
  near: Frozen<Map<Int, List<Size>>>,           // The communities that reach each shop.
}

// How many of a part a community can do without.
data Margin {
  on_the_way: Int,  // For the repairs that it has, before anything is delivered.
  in_the_end: Int,  // For those that it's promised too, before any top-ups.
}

// Has each part that some shop is still short of once `placed` is done.
pub fn by_part(brief: Brief, placed: Changes) -> Map<Int, Supply> {
  Brief { district, stock, wanted, load, .. } = brief
  (after, near) = (changed(stock, placed), Frozen.of(district.communities_by_shop()))
  var supplies = Map<Int, Supply>()
  for (shop, part), target in wanted {
    held = on_shelf(after, shop, part)
    if held >= target { continue }
    edit supply = supplies.get_or_insert(part, Supply { in_van: load.get(part) else 0, near })
    supply.low_shelves.push(LowShelf { shop, held, target })
  }

  for (_, part), change in placed {
    if edit supplies.get(part) is some(supply) { supply.in_van -= change }
  }

  add_sources(edit supplies, wanted, after, placed)
  collected = changed(stock, placed.filter((_, change) => change < 0))
  for at, community in district.communities {
    for part, need in relied_on(district, community, stock, after, supplies) {
      supplies[part].margins[at] = Margin {
        on_the_way: district.nearby(community, collected, part) - need.now,
        in_the_end: district.nearby(community, after, part) - need.promised,
      }
    }
  }

  supplies
}

// Lists where to get each part that the van has too few of. To save stops, the shops that are on
// the trip come first, and then those with the most.
fn add_sources(edit supplies: Map<Int, Supply>, wanted: Stock, after: Stock, placed: Changes) {
  visited = shops_in(placed)
  scarce = Set.of(supplies.filter_map((part, supply) => {
    if supply.in_van < share.total_short(supply.low_shelves) { some(part) } else { none }
  }))

  shelves =
    after.keys().map(((shop, part)) => (shop, part, targets.excess(wanted, after, shop, part)))
  for (shop, part, count) in shelves.sorted_by(
    ((shop, _, count)) => (not visited.has(shop), -count)
  ) {
    is_delivered = (placed.get((shop, part)) else 0) > 0
    if scarce.has(part) and count > 0 and not is_delivered { supplies[part].sources[shop] = count }
  }
}

// The most of a part that one of a community's covered repairs takes.
data Need { now: Int = 0, promised: Int = 0 }

// Has just the parts that may be collected.
fn relied_on(
  district: Network,
  community: Community,
  stock: Stock,
  after: Stock,
  supplies: Map<Int, Supply>,
) -> Map<Int, Need> {
  var needs = Map<Int, Need>()
  for repair in district.repairs {
    at_risk = repair.parts.filter(line => {
      supplies.get(line.part_id) is some(supply) and not supply.sources.is_empty()
    })

    if at_risk.is_empty() or not district.covers(community, after, repair) { continue }
    is_covered_now = district.covers(community, stock, repair)
    for line in at_risk {
      edit need = needs.get_or_insert(line.part_id, Need {})
      need.promised = max(need.promised, line.quantity)
      if is_covered_now { need.now = max(need.now, line.quantity) }
    }
  }

  needs
}

// ## Sharing

// By community, how many more may be collected from the shops that it reaches.
pub type Limits = Map<Int, Int>

// These keep every repair, wherever the parts go.
pub fn Supply.safe_limits(self) -> Limits {
  Map.of_pairs(@margins.map((at, margin) => (at, min(margin.on_the_way, margin.in_the_end))))
}

// A try may lower a limit by just one, and a repair can take a million of a part.
const max_tries = 20

// Returns what to leave at each shop, or to collect if it's negative, using just these shops.
pub fn Supply.share_among(self, shops: Set<Int>) -> Map<Int, Int> {
  // A promised repair can give up idle parts if top-ups replace them. That's only known after the
  // sharing, so this starts by supposing that they will.
  var limits = Map.of_pairs(@margins.map((at, margin) => (at, margin.on_the_way)))
  for _ in 0..max_tries {
    changes = @share_within(shops, limits)
    tighter = @limits_to_keep_promises(changes)
    if tighter.is_empty() { return changes }
    for community, limit in tighter { limits[community] = limit }
  }

  @share_within(shops, @safe_limits())
}

fn Supply.share_within(self, shops: Set<Int>, take limits: Limits) -> Map<Int, Int> {
  low = @low_shelves.filter(shelf => shops.has(shelf.shop))
  short = share.total_short(low)
  var changes = Map<Int, Int>(), aboard = @in_van
  for shop, _ in @sources {
    if aboard >= short or not shops.has(shop) { continue }
    count = min(@idle_at(shop, limits), short - aboard)
    if count == 0 { continue }
    @collect(shop, count, edit limits)
    changes[shop] = -count
    aboard += count
  }

  for at, count in share.evenly(low, aboard) {
    if count > 0 { changes[low[at].shop] = count }
  }

  changes
}

fn Supply.around(self, shop: Int) -> [Size] {
  communities = @near.get(shop) else return []
  communities
}

pub fn Supply.idle_at(self, shop: Int, limits: Limits) -> Int {
  var count = @sources.get(shop) else return 0
  for community in @around(shop) {
    if count == 0 { break }
    if limits.get(community) is some(limit) { count = min(count, limit) }
  }

  count
}

pub fn Supply.collect(self, shop: Int, count: Int, edit limits: Limits) {
  for community in @around(shop) {
    if edit limits.get(community) is some(limit) { limit -= count }
  }
}

// Has a lower limit for each community that these changes would cost a promised repair.
fn Supply.limits_to_keep_promises(self, changes: Map<Int, Int>) -> Limits {
  var taken = Map<Int, Int>(), left = Map<Int, Int>()
  for shop, change in changes {
    edit totals = if change < 0 { taken } else { left }
    for community in @around(shop) {
      if @margins.has(community) { totals.get_or_insert(community, 0) += change.abs() }
    }
  }

  Map.of_pairs(taken.filter_map((community, count) => {
    allowed = @margins[community].in_the_end + (left.get(community) else 0)
    if count > allowed { some((community, allowed)) } else { none }
  }))
}
