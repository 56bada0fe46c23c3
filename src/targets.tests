import ./network { Repair }
import ./samples { afridev, malda, parts, rod, seal, seals_only, stock_of, village }

const two_villages = seals_only([village(1, 300, [1], pumps: 4), village(2, 500, [2], pumps: 2)])

test "a shop's jobs are rounded up, and it expects at least one" {
  expect to_last(two_villages, 365) == stock_of([(1, seal, 8), (2, seal, 4)])
  expect to_last(two_villages, 92) == stock_of([(1, seal, 4), (2, seal, 2)])
  expect to_last(two_villages, each(1, 91)) == stock_of([(1, seal, 2), (2, seal, 2)])
}

test "a target adds up all of a shop's repairs, even one with no rate, but only for its models" {
  var district = copy two_villages
  district.repairs.push(Repair { id: 2, model_id: afridev, parts: parts([(rod, 1), (seal, 1)]) })
  district.repairs.push(Repair { id: 3, model_id: malda, parts: parts([(seal, 50)]) })
  expect to_last(district, 365) == stock_of([(1, seal, 9), (1, rod, 1), (2, seal, 5), (2, rod, 1)])
}

test "a shop's pumps are added up before its jobs are rounded" {
  district = seals_only([village(1, 300, [1]), village(2, 0, [1]), village(3, 9, [1])])
  expect to_last(district, 200) == stock_of([(1, seal, 4)])
}

test "a community's own shop is the nearest in reach, and a tie goes to the lower id" {
  var community = village(1, 300, [3, 2, 4])
  expect own_shop(30, community) == 2 and own_shop(29, community) is none
  community.minutes_to[4] = 29
  expect own_shop(30, community) == 4
  expect own_shop(30, village(1, 300, [])) is none
}

test "a shortfall is in order of part, has no zeros, and isn't lowered by a surplus" {
  wanted = stock_of([(1, 3, 1), (1, 2, 1), (1, 1, 8), (2, 1, 4)])
  expect shortfall(wanted, stock_of([(1, 1, 10), (2, 1, 1), (1, 2, 1)]))
    == [Shortfall { part_id: 1, quantity: 3 }, Shortfall { part_id: 3, quantity: 1 }]
}
