const five = Shelf { on_hand: 5, sold: none, fitted: 0 }

fn report(kind: Kind, quantity: Size) -> Change { Change { kind, quantity } }

fn withdrawal(kind: Kind, quantity: Size) -> Change {
  Change { kind, quantity, is_withdrawal: true }
}

expect five.after(report(:delivery, 2))?.on_hand == 7
expect five.after(report(:sale, 5))?.on_hand == 0
expect five.after(report(:sale, 6)) is none
expect five.after(withdrawal(:delivery, 6)) is none

test "a fitting takes its parts only if there's no sale" {
  sold = Shelf { on_hand: 3, sold: 2, fitted: 0 }
  expect sold.after(report(:fitting, 1))?.on_hand == 3
  expect sold.after(report(:fitting, 3))?.on_hand == 3
  expect five.after(report(:fitting, 3))?.on_hand == 2
}

test "withdrawing a sale doesn't bring back what was fitted" {
  expect Shelf { on_hand: 2, sold: 3, fitted: 2 }.after(withdrawal(:sale, 3))?.on_hand == 3
}
