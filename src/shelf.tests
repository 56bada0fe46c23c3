const five = Shelf { on_hand: 5, sold: 0, fitted: 0 }

expect five.after(:delivery, 2)?.on_hand == 7
expect five.after(:sale, 5)?.on_hand == 0
expect five.after(:sale, 6) is none
expect five.after(:delivery, -6) is none

test "a fitting takes only what its sale didn't" {
  sold = Shelf { on_hand: 3, sold: 2, fitted: 0 }
  expect sold.after(:fitting, 1)?.on_hand == 3
  expect sold.after(:fitting, 3)?.on_hand == 2
}

test "withdrawing a sale doesn't bring back what was fitted" {
  expect Shelf { on_hand: 2, sold: 3, fitted: 2 }.after(:sale, -3)?.on_hand == 3
}
