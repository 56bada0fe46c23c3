import random

// Each is (held, target), for shops 1, 2 and so on.
fn shelves_of(counts: [(Int, Int)]) -> List<LowShelf> {
  List.filled_by(counts.size, at => LowShelf {
    shop: at + 1,
    held: counts[at].0,
    target: counts[at].1,
  })
}

test "the smallest fraction is served first, a tie goes to the lower id, and no target is passed" {
  shelves = shelves_of([(2, 8), (2, 4)])
  expect evenly(shelves, 0) == [0, 0]
    and evenly(shelves, 3) == [3, 0]
    and evenly(shelves, 5) == [4, 1]
  expect evenly(shelves, each(8, 99)) == [6, 2]
  expect evenly([], 5) == []
}

test "huge targets are shared exactly" {
  huge = 10_000_000_000_000_000
  expect evenly(shelves_of([(0, 2 * huge), (0, huge)]), 3_000_001) == [2_000_001, 1_000_000]
  expect evenly(shelves_of([(huge, huge + 1), (huge - 1, huge)]), 1) == [0, 1]
}

test "every count is shared as it would be one at a time" (seed: u32) {
  var rng = random.new(seed)
  var shelves = List.filled_by(1 + rng.below(6), shop => {
    target = 1 + rng.below(30)
    LowShelf { shop, held: rng.below(2) * rng.below(target), target }
  })

  rng.shuffle(edit shelves)
  var shares = List.filled(shelves.size, 0)
  for count in 1..=shelves.sum(shelf => shelf.short()) {
    fractions = List.filled_by(shelves.size, at => {
      (F64(shelves[at].held + shares[at]) / F64(shelves[at].target), shelves[at].shop)
    })

    shares[fractions.find_min_by(fraction => fraction) else panic("there's a shelf")] += 1
    expect evenly(shelves, count) == shares
  }
}
