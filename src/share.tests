import random

// Each is (held, target), for shops 1, 2 and so on.
fn gaps_of(shelves: [(Int, Int)]) -> List<Gap> {
  List.filled_by(shelves.size, at => Gap {
    shop: at + 1,
    held: shelves[at].0,
    target: shelves[at].1,
  })
}

test "the smallest fraction is served first, a tie goes to the lower id, and no target is passed" {
  gaps = gaps_of([(2, 8), (2, 4)])
  expect evenly(gaps, 0) == [0, 0] and evenly(gaps, 3) == [3, 0] and evenly(gaps, 5) == [4, 1]
  expect evenly(gaps, each(8, 99)) == [6, 2]
  expect evenly([], 5) == []
}

test "huge targets are shared exactly" {
  huge = 10_000_000_000_000_000
  expect evenly(gaps_of([(0, 2 * huge), (0, huge)]), 3_000_001) == [2_000_001, 1_000_000]
  expect evenly(gaps_of([(huge, huge + 1), (huge - 1, huge)]), 1) == [0, 1]
}

test "every count is shared as it would be one at a time" (seed: u32) {
  var rng = random.new(seed)
  var gaps = List.filled_by(1 + rng.below(6), shop => {
    target = 1 + rng.below(30)
    Gap { shop, held: rng.below(2) * rng.below(target), target }
  })

  rng.shuffle(edit gaps)
  var shares = List.filled(gaps.size, 0)
  for count in 1..=gaps.sum(gap => gap.short()) {
    fractions = List.filled_by(gaps.size, at => {
      (F64(gaps[at].held + shares[at]) / F64(gaps[at].target), gaps[at].shop)
    })

    shares[fractions.find_min_by(fraction => fraction) else panic("there's a gap")] += 1
    expect evenly(gaps, count) == shares
  }
}
