// Chooses the shops for top-ups, when a trip can't visit all that it has a use for.
import ./changes { Changes }
import ./supply { Limits, Supply }

// By part.
type Counts = Map<Int, Int>

// How many of the parts that are wanted could be had from those that are offered.
fn overlap(wanted: Counts, offered: Counts) -> Int {
  wanted.map((part, count) => min(count, offered.get(part) else 0)).sum()
}

// What `counts` has beyond `others`.
fn beyond(counts: Counts, others: Counts) -> Counts {
  Map.of_pairs(counts.map((part, count) => (part, max(count - (others.get(part) else 0), 0))))
}

// A shop that's short. It's due if it would be topped up, were there no limit on shops.
pub data Taker { shop: Int, short: Counts = Map(), is_due: Bool = false }

// Lists them in the order that settles ties, which is by how much they could be given with no
// limit.
pub fn list_takers(supplies: Map<Int, Supply>, placed: Changes, unlimited: Changes) -> List<Taker> {
  var takers = Map<Int, Taker>(), shared_out = Counts()
  for part, supply in supplies {
    for shelf in supply.low_shelves {
      given = (unlimited.get((shelf.shop, part)) else 0) - (placed.get((shelf.shop, part)) else 0)
      shared_out.get_or_insert(part, 0) += given
      edit taker = takers.get_or_insert(shelf.shop, Taker { shop: shelf.shop })
      taker.short[part] = shelf.short()
      if given > 0 { taker.is_due = true }
    }
  }

  takers.values()
    .sorted_by(taker => (not taker.is_due, -overlap(taker.short, shared_out), taker.shop))
}

// Returns up to `room` shops to add to those that are `visited`. It passes over any that were
// `tried` before, and adds these to them.
pub fn more_shops(
  supplies: Map<Int, Supply>,
  takers: [Taker],
  visited: Set<Int>,
  edit tried: Set<Int>,
  room: Int,
) -> Set<Int> {
  var chosen = Chosen(supplies), added = Set<Int>()
  for shop in visited { chosen.add(shop, supplies) }
  while added.size < room {
    shop = chosen.best_addition(supplies, takers, tried, room - added.size) else break
    chosen.add(shop, supplies)
    added.add(shop)
    tried.add(shop)
  }

  added
}

// The totals for the shops that have been chosen so far.
type Chosen {
  available: Counts,  // In the van, or idle at those shops.
  short: Counts = Map(),
  limits: Map<Int, Limits>,  // By part.
}

fn Chosen.new(supplies: Map<Int, Supply>) -> Chosen {
  Chosen {
    available: Map.of_pairs(supplies.map((part, supply) => (part, supply.in_van))),
    limits: Map.of_pairs(supplies.map((part, supply) => (part, supply.safe_limits()))),
  }
}

fn Chosen.add(edit self, shop: Int, supplies: Map<Int, Supply>) {
  for part, supply in supplies {
    count = supply.idle_at(shop, @limits[part])
    if count > 0 { supply.collect(shop, count, edit @limits[part]) }
    @available[part] += count
    if supply.low_shelves.first_where(shelf => shelf.shop == shop) is some(shelf) {
      @short.get_or_insert(part, 0) += shelf.short()
    }
  }
}

fn Chosen.best_addition(
  self,
  supplies: Map<Int, Supply>,
  takers: [Taker],
  tried: Set<Int>,
  room: Int,
) -> Int? {
  // Parts that would otherwise be left over come first.
  left_over = beyond(@available, @short)
  if best_taker(takers, tried, taker => overlap(taker.short, left_over)) is some(shop) {
    return shop
  }

  // Then idle parts, for the shops that have been chosen.
  (givers, unmet) = (@idle_elsewhere(supplies, tried), beyond(@short, @available))
  best = givers.max_by(giver => (overlap(giver.parts, unmet), giver.parts.values().sum()))
  if best is some(giver) and overlap(giver.parts, unmet) > 0 { return giver.shop }

  // Then a shop that another could supply, if there's room for both.
  if room >= 2 {
    found = best_taker(takers, tried, taker => {
      givers.map(giver => overlap(giver.parts, taker.short)).max() else 0
    })

    if found is not none { return found }
  }

  // The chosen shops could take all that there is, but a scarce part is still to be shared.
  best_taker(takers, tried, taker => if taker.is_due {
    overlap(taker.short, @available)
  } else {
    0
  })
}

// The first of those that could be given the most, if that's anything.
fn best_taker(takers: [Taker], tried: Set<Int>, could_get: fn(Taker) -> Int) -> Int? {
  counts = takers.map(taker => if tried.has(taker.shop) { 0 } else { could_get(taker) })
  at = try counts.find_max_by(count => count)
  if counts[at] > 0 { takers[at].shop } else { none }
}

// A shop with idle parts that could be collected.
data Giver { shop: Int, parts: Counts = Map() }

fn Chosen.idle_elsewhere(self, supplies: Map<Int, Supply>, tried: Set<Int>) -> List<Giver> {
  var givers = Map<Int, Giver>()
  for part, supply in supplies {
    for shop, _ in supply.sources {
      if tried.has(shop) { continue }
      count = supply.idle_at(shop, @limits[part])
      if count > 0 {
        givers.get_or_insert(shop, Giver { shop }).parts[part] = count
      }
    }
  }

  givers.values()
}
