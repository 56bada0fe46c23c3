import ./brief { Brief }
import ./restock
import ./samples { load_of, network_of, rod, seal, stock_of }

// There are no repairs to complete. Each of the first two lists and the result has (shop, part,
// quantity), and what's collected is negative.
fn top_ups(
  wanted: [(Int, Int, Int)],
  held: [(Int, Int, Int)],
  load: [(Int, Int)],
  max_shops: Int,
) -> List<(Int, Int, Int)> {
  changes = restock.propose(Brief {
    district: network_of([]),
    stock: stock_of(held),
    wanted: stock_of(wanted),
    load: load_of(load),
    max_shops,
  }).changes

  changes.map(((shop, part), change) => (shop, part, change)).sorted()
}

test "the shop that could be given the most is chosen, and not the one that lacks the most" {
  wanted = [(1, seal, 3), (1, rod, 50), (2, seal, 5), (3, seal, 5)]
  expect top_ups(wanted, [], [(seal, 20)], 1) == [(2, seal, 5)]
  expect top_ups(wanted, [], [(seal, 20), (rod, 3)], 1) == [(1, seal, 3), (1, rod, 3)]
}

test "a limit that forces no choice changes nothing" {
  wanted = [(1, seal, 100), (2, seal, 2)]
  expect top_ups(wanted, [(1, seal, 90)], [(seal, 2)], each(1, 2)) == [(2, seal, 2)]
}

test "a second shop is chosen for the parts that the first can't use" {
  wanted = [(1, seal, 5), (2, seal, 5), (3, rod, 3)]
  expect top_ups(wanted, [], [(seal, 5), (rod, 3)], 2) == [(1, seal, 5), (3, rod, 3)]
}

test "a scarce part is shared among as many shops as there's room for" {
  wanted = [(1, seal, 4), (2, seal, 8), (3, seal, 8)]
  expect top_ups(wanted, [], [(seal, 6)], 2) == [(2, seal, 3), (3, seal, 3)]
}

test "a shop whose share comes to nothing gives up its place" {
  wanted = [(1, seal, 100), (2, seal, 3), (3, seal, 3), (4, seal, 3), (5, seal, 3)]
  expect top_ups(wanted, [(1, seal, 90)], [(seal, 4)], 3)
    == [(2, seal, 2), (3, seal, 1), (4, seal, 1)]
}

test "idle parts need room for the shop that has them" {
  wanted = [(1, rod, 10), (2, seal, 5)]
  held = [(3, rod, 3), (4, rod, 4), (5, seal, 9)]
  expect top_ups(wanted, held, [], 1) == []
  expect top_ups(wanted, held, [], each(2, 3)) == [(2, seal, 5), (5, seal, -5)]
  expect top_ups(wanted, held, [], 4) == [(1, rod, 4), (2, seal, 5), (4, rod, -4), (5, seal, -5)]
}

test "a shop that's collected from is topped up before another is added" {
  wanted = [(1, seal, 5), (2, rod, 2), (3, rod, 4)]
  expect top_ups(wanted, [(2, seal, 9)], [(seal, 4), (rod, 2)], 2)
    == [(1, seal, 5), (2, seal, -1), (2, rod, 2)]
}
