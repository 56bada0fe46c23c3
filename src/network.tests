import ./samples { bearing, malda, network_of, plunger, rod, seal, stock_of, village }

const home = village(1, 300, [1, 2])
const district = network_of([home])

test "a repair needs every part, in the number required" {
  expect district.covers(home, stock_of([(1, seal, 2), (1, rod, 1)]), plunger)
  expect not district.covers(home, stock_of([(1, seal, 1), (1, rod, 9)]), plunger)
  expect not district.covers(home, stock_of([(1, seal, 9)]), plunger)
}

test "the shops within reach are added together, and no others" {
  expect district.covers(home, stock_of([(1, seal, 1), (2, seal, 1), (2, rod, 1)]), plunger)
  expect not district.covers(home, stock_of([(1, seal, 2), (3, rod, 1)]), plunger)
}

test "a shop that's exactly at the limit is within it" {
  stock = stock_of([(1, seal, 2), (1, rod, 1)])
  expect Network { ..district, travel_limit: 30 }.covers(home, stock, plunger)
  expect not Network { ..district, travel_limit: 29 }.covers(home, stock, plunger)
}

test "only the repairs for a community's own pumps count" {
  expect district.cover(home, stock_of([(1, seal, 1)])) == :no_repair
  expect district.cover(village(2, 50, [1], malda), stock_of([(1, seal, 1)])) == :every_repair
  expect district.cover(home, stock_of([(1, bearing, 2)])) == :some_repairs
}

test "a model with no parts lists has no repair" {
  expect district.cover(village(2, 50, [1], model: 9), stock_of([(1, seal, 9)])) == :no_repair
}

test "a shop at the travel limit is in reach, and one that's further or has no time isn't" {
  var far = village(7, 100, [2])
  (far.minutes_to[1], far.minutes_to[3]) = (61, 60)
  valley = network_of([far, village(8, 100, [1, 2])])
  expect [1, 2, 3, 4].filter(shop => valley.reaches(far, shop)) == [2, 3]
  expect valley.shops_in_reach(far) == [2, 3]
  expect valley.communities_by_shop() == Map.of_pairs([(1, [1]), (2, [0, 1]), (3, [0])])
}
