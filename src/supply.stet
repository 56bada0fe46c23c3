// What a trip has of each part for top-ups, once its repairs are placed, and which shops lack it.
import ./network { Stock, on_shelf }
import ./share { Gap }

// What a trip leaves, by (shop, part). It's negative to collect.
pub type Changes = Map<(Int, Int), Int>

pub type Supply { pub readonly in_van: Int, pub readonly gaps: List<Gap> = [] }

// Has each part that some shop is still short of once `placed` is done. `wanted` has the targets.
pub fn by_part(
  stock: Stock,
  wanted: Stock,
  load: Map<Int, Size>,
  placed: Changes,
) -> Map<Int, Supply> {
  after = changed(stock, placed)
  var supplies = Map<Int, Supply>()
  for (shop, part), target in wanted {
    held = on_shelf(after, shop, part)
    if held >= target { continue }
    edit supply = supplies.get_or_insert(part, Supply { in_van: load.get(part) else 0 })
    supply.gaps.push(Gap { shop, held, target })
  }

  for (_, part), change in placed {
    if edit supplies.get(part) is some(supply) { supply.in_van -= change }
  }

  supplies
}

fn changed(take stock: Stock, changes: Changes) -> Stock {
  for shelf, change in changes { stock.get_or_insert(shelf, 0) += change }
  stock
}

// Returns what to leave at each shop, if the trip may visit just those on the route.
pub fn Supply.share_along(self, route: Set<Int>) -> Map<Int, Int> {
  gaps = @gaps.filter(gap => route.has(gap.shop))
  var changes = Map<Int, Int>()
  for at, count in share.evenly(gaps, @in_van) {
    if count > 0 { changes[gaps[at].shop] = count }
  }

  changes
}
