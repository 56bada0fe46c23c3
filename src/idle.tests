import random
import ./samples { bearing, covered, network_of, random_district, rod, seal, stock_of, village }

test "only what's beyond a covered repair is idle" {
  district = network_of([village(1, 300, [1])])
  var stock = stock_of([(1, seal, 5), (1, rod, 1), (1, bearing, 1)])
  expect take_from(edit stock, district, 1, seal, 9) == 3
  expect take_from(edit stock, district, 1, rod, 9) == 0
  expect take_from(edit stock, district, 1, bearing, 9) == 1  // One bearing repairs nothing.
}

test "of two shops that back each other up, only one can be emptied" {
  district = network_of([village(1, 300, [1, 2])])
  var stock = stock_of([(1, bearing, 2), (2, bearing, 2)])
  expect take_from(edit stock, district, 1, bearing, 2) == 2
  expect take_from(edit stock, district, 2, bearing, 2) == 0
}

test "a community with nobody counted in it keeps its coverage too" {
  var stock = stock_of([(1, bearing, 2)])
  expect take_from(edit stock, network_of([village(1, 0, [1])]), 1, bearing, 2) == 0
}

test "all that's idle can be taken, and one more would cost a repair" (seed: u32) {
  var rng = random.new(seed)
  (district, before) = random_district(edit rng, shops: 3)
  var stock = copy before
  for (shop, part), _ in before {
    _ = take_from(edit stock, district, shop, part, 99)
    expect covered(district, stock) == covered(district, before)

    if stock[(shop, part)] > 0 {
      var short = copy stock
      short[(shop, part)] -= 1
      expect covered(district, short) != covered(district, before)
    }
  }
}
