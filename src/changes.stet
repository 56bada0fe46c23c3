// What a planned trip does to the shelves.
import ./network { Stock }

// What a trip leaves, by (shop, part). It's negative to collect.
pub type Changes = Map<(Int, Int), Int>

pub fn shops_in(changes: Changes) -> Set<Int> {
  Set.of(changes.filter_map(((shop, _), change) => if change != 0 { some(shop) } else { none }))
}

pub fn changed(take stock: Stock, changes: Changes) -> Stock {
  for shelf, change in changes { stock.get_or_insert(shelf, 0) += change }
  stock
}
