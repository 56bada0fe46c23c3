// Proposes a trip's moves, which complete repairs first and then top shops up to their targets.
// Nothing here is trusted, since plan.stet checks the outcome against the rules themselves.
import ./draft { Draft }
import ./network { Network, Stock }
import ./route
import ./search
import ./supply { Changes, Supply, shops_in }

// `wanted` has the shops' targets, and `load` is by part.
pub fn propose(
  district: Network,
  stock: Stock,
  wanted: Stock,
  load: Map<Int, Size>,
  max_shops: Int,
) -> Changes {
  parts = Set.of(district.repairs.flat_map(repair => repair.parts.map(line => line.part_id)))
  placed = search.best_draft(Draft(district, stock, load, max_shops, wanted), parts).changes
  if wanted.is_empty() { return placed }

  supplies = supply.by_part(district, stock, wanted, load, placed)
  everywhere = Set.of((stock.keys() + wanted.keys()).map(((shop, _)) => shop))
  unlimited = top_up(placed, supplies, everywhere)
  if shops_in(unlimited).size <= max_shops { return unlimited }

  // A shop that's chosen may end up with nothing to move, which leaves room for another.
  takers = route.list_takers(supplies, placed, unlimited)
  var changes = top_up(placed, supplies, shops_in(placed)), tried = shops_in(placed)
  loop {
    visited = shops_in(changes)
    added = route.more_shops(supplies, takers, visited, tried, max_shops - visited.size)
    if added.is_empty() { return changes }
    tried.add_all(added)
    changes = top_up(placed, supplies, visited.union(added))
  }
}

fn top_up(take changes: Changes, supplies: Map<Int, Supply>, shops: Set<Int>) -> Changes {
  for part, available in supplies {
    for shop, change in available.share_along(shops) {
      changes.get_or_insert((shop, part), 0) += change
    }
  }

  changes
}
