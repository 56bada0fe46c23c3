import ./restock
import ./samples { load_of, seal, seals_only, stock_of, village }

// Shops 1 and 2 have targets of eight and four seals. Shop 2's community also reaches shop 3.
const district = seals_only([village(1, 300, [1], pumps: 4), village(2, 500, [2, 3], pumps: 2)])

// `held` and the result have the seals at shops 1, 2 and so on.
fn after_trip(held: [Int], load: Int = 0, place: Network = district) -> List<Int> {
  stock = stock_of(List.filled_by(held.size, at => (at + 1, seal, held[at])))
  (wanted, seals) = (targets.to_last(place, 365), load_of([(seal, load)]))
  changes =
    restock.propose(Brief { district: place, stock, wanted, load: seals, max_shops: 9 }).changes
  List.filled_by(held.size, at => Int(on_shelf(changed(stock, changes), at + 1, seal)))
}

test "the load is used before idle parts, and only what's needed is collected" {
  expect after_trip([0, 0, 0, 50], load: 12) == [8, 4, 0, 50]
  expect after_trip([0, 0, 0, 50], load: 7) == [8, 4, 0, 45]
}

test "idle parts come from as few shops as will do" {
  expect after_trip([2, 2, 0, 3, 9, 1]) == [8, 4, 0, 3, 1, 1]
}

test "parts that a promised repair relies on stay, unless top-ups take their place" {
  expect after_trip([2, 0, 1], load: 1) == [2, 1, 1]
  expect after_trip([8, 0, 1], load: 1) == [8, 2, 0]
  expect after_trip([8, 0, 1, 3]) == [8, 4, 0, 0]
}

test "of two shops that back each other up, only one is emptied" {
  backed_up = seals_only([village(1, 300, [1], pumps: 4), village(2, 500, [2, 3, 4], pumps: 2)])
  expect after_trip([2, 0, 2, 2], place: backed_up) == [3, 1, 0, 2]
}

test "a promise is kept even if the tries run out" {
  var bulky = seals_only([village(1, 0, [1]), village(2, 500, [2, 3], pumps: 1000)])
  bulky.repairs[0].parts[0].quantity = 1_000_000
  expect after_trip([0, 0, 999_999], load: 1, place: bulky) == [0, 1, 999_999]
}
