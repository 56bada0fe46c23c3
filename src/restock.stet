// Proposes a trip's moves, which complete repairs first and then top shops up to their targets.
// plan.stet checks that they cost no pump a repair, and each stop checks its shop's targets.
import ./brief { Brief }
import ./changes { Changes, shops_in }
import ./draft { Draft }
import ./network
import ./promise
import ./search
import ./shop_choice
import ./supply { Supply }
import ./targets

// `top_ups` has how many of each delivery's parts no promised repair needs.
pub data Proposal { changes: Changes, top_ups: Changes = Changes() }

pub fn propose(brief: Brief) -> Proposal {
  placed = fill_and_place(brief) else place_repairs(brief)
  if brief.wanted.is_empty() { return Proposal { changes: placed } }

  supplies = supply.by_part(brief, placed)
  everywhere = Set.of((brief.stock.keys() + brief.wanted.keys()).map(((shop, _)) => shop))
  changes = top_up_within(placed, supplies, everywhere, brief.max_shops)
  Proposal { changes, top_ups: promise.find_top_ups(brief.district, brief.stock, placed, changes) }
}

fn top_up_within(
  placed: Changes,
  supplies: Map<Int, Supply>,
  everywhere: Set<Int>,
  max_shops: Int,
) -> Changes {
  unlimited = top_up(placed, supplies, everywhere)
  if shops_in(unlimited).size <= max_shops { return unlimited }

  // A shop that's chosen may end up with nothing to move, which leaves room for another.
  takers = shop_choice.list_takers(supplies, placed, unlimited)
  var changes = top_up(placed, supplies, shops_in(placed)), tried = shops_in(placed)
  loop {
    visited = shops_in(changes)
    added = shop_choice.more_shops(supplies, takers, visited, edit tried, max_shops - visited.size)
    if added.is_empty() { return changes }
    changes = top_up(placed, supplies, visited.union(added))
  }
}

fn place_repairs(brief: Brief) -> Changes {
  lines = brief.district.repairs.flat_map(repair => repair.parts)
  search.best_draft(Draft(brief), Set.of(lines.map(line => line.part_id))).changes
}

// Brings every shop to its target for each part whose whole shortfall is loaded, and completes
// repairs with the other parts. Returns none if there's no such part, or that takes too many shops.
//
// A shop at its target has enough of a part for any repair in its own communities. So the search
// may place as many of those parts as it likes, and wherever it puts them, they aren't needed.
fn fill_and_place(brief: Brief) -> Changes? {
  Brief { district, stock, wanted, load, max_shops } = brief
  in_full = Set.of(targets.shortfall(wanted, stock).filter_map(short => {
    if (load.get(short.part_id) else 0) >= short.quantity { some(short.part_id) } else { none }
  }))

  var changes = Changes()
  for (shop, part), target in wanted {
    short = target - network.on_shelf(stock, shop, part)
    if short > 0 and in_full.has(part) { changes[(shop, part)] = short }
  }

  if changes.is_empty() or shops_in(changes).size > max_shops { return none }

  // This is enough for each community to be left its own, for each repair.
  var plenty = copy load
  for line in district.repairs.flat_map(repair => repair.parts) {
    if in_full.has(line.part_id) {
      plenty[line.part_id] += line.quantity * district.communities.size
    }
  }

  for (shop, part), change in place_repairs(Brief { ..brief, load: plenty }) {
    if not in_full.has(part) { changes[(shop, part)] = change }
  }

  if shops_in(changes).size <= max_shops { changes } else { none }
}

fn top_up(take changes: Changes, supplies: Map<Int, Supply>, shops: Set<Int>) -> Changes {
  for part, available in supplies {
    for shop, change in available.share_among(shops) {
      changes.get_or_insert((shop, part), 0) += change
    }
  }

  changes
}
