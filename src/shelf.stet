// How a report changes a shop's stock of one part.
import json { Json }
import sql { Row }

pub type Kind = delivery | sale | fitting
pub Kind is Json
pub Kind is Row

// A shop's stock of one part, and how many of it have been reported sold and fitted under one
// receipt.
pub data Shelf { on_hand: Size, sold: Size, fitted: Size }

// Returns the shelf after a report of `quantity` parts, or none if a count would fall below zero.
// A negative quantity withdraws an earlier report.
//
// A receipt's sale and its fittings describe the same parts, so the larger of the two has left.
pub fn Shelf.after(self, kind: Kind, quantity: Int) -> Shelf? {
  spec delivered_now = if kind == :delivery { quantity } else { 0 }
  spec sold_in_all = @sold + if kind == :sale { quantity } else { 0 }
  spec fitted_in_all = @fitted + if kind == :fitting { quantity } else { 0 }
  spec left = @on_hand + max(@sold, @fitted) + delivered_now - max(sold_in_all, fitted_in_all)
  claim (result is none) == (left < 0 or sold_in_all < 0 or fitted_in_all < 0)
  claim if result is some(next) {
    next.on_hand == left and next.sold == sold_in_all and next.fitted == fitted_in_all
  }

  var on_hand: Int = @on_hand, sold: Int = @sold, fitted: Int = @fitted
  match kind {
    :delivery => on_hand += quantity
    :sale => sold += quantity
    :fitting => fitted += quantity
  }

  on_hand -= max(sold, fitted) - max(@sold, @fitted)
  if on_hand < 0 or sold < 0 or fitted < 0 { return none }
  Shelf { on_hand, sold, fitted }
}

// Parts that are sold and then fitted, or fitted and then sold, leave once. The second report is
// accepted even if the first took the shop's last part.
pub proof fn sold_and_fitted_leave_once(on_hand: Size, quantity: Size) {
  require quantity <= on_hand

  spec start = Shelf { on_hand, sold: 0, fitted: 0 }
  spec end = Shelf { on_hand: on_hand - quantity, sold: quantity, fitted: quantity }
  claim start.after(:sale, quantity) is some(half) and half.after(:fitting, quantity) == end
  claim start.after(:fitting, quantity) is some(half) and half.after(:sale, quantity) == end
}

// Once a receipt has a sale, no fitting under it changes the stock or is refused.
pub proof fn fitting_under_a_sale_takes_nothing(shelf: Shelf, quantity: Size) {
  require shelf.sold > 0

  claim shelf.after(:fitting, quantity) is some(next) and next.on_hand == shelf.on_hand
}

// Withdrawing a report leaves the shelf as if it had never been made.
pub proof fn withdrawing_undoes(shelf: Shelf, kind: Kind, quantity: Size) {
  claim if shelf.after(kind, quantity) is some(next) { next.after(kind, -quantity) == shelf }
}
