// How a report changes a shop's stock of one part.
import json { Json }
import sql { Row }

pub type Kind = delivery | sale | fitting
pub Kind is Json
pub Kind is Row

// A report, or its withdrawal, as it bears on one part. A sale bears on every part that's fitted
// under its receipt, with a quantity of 0 if it doesn't list it.
pub data Change { kind: Kind, quantity: Size, is_withdrawal: Bool = false }

// A shop's stock of one part, and how many of it have been reported sold and fitted under one
// receipt. `sold` is none unless the receipt has a sale standing, and it never has two.
pub data Shelf { on_hand: Size, sold: Size?, fitted: Size }

// Returns the shelf after a change, or none if a count would fall below zero.
//
// A receipt's sale and its fittings describe the same parts, so the fittings only count while
// there's no sale.
pub fn Shelf.after(self, change: Change) -> Shelf? {
  spec signed = if change.is_withdrawal { -change.quantity } else { change.quantity }
  spec delivered_now = if change.kind == :delivery { signed } else { 0 }
  spec fitted_in_all = @fitted + if change.kind == :fitting { signed } else { 0 }
  spec has_sale = if change.kind == :sale { not change.is_withdrawal } else { @sold is not none }
  spec on_sale = if change.kind == :sale { change.quantity } else { @sold else 0 }
  spec gone = if has_sale { on_sale } else { fitted_in_all }
  spec left = @on_hand + (@sold else @fitted) + delivered_now - gone
  claim (result is none) == (left < 0 or fitted_in_all < 0)
  claim if result is some(next) {
    next.on_hand == left
      and next.fitted == fitted_in_all
      and if has_sale { next.sold is some(count) and count == on_sale } else { next.sold is none }
  }

  var on_hand: Int = @on_hand, sold = @sold, fitted: Int = @fitted
  added: Int = if change.is_withdrawal { -change.quantity } else { change.quantity }
  match change.kind {
    :delivery => on_hand += added
    :sale => sold = if change.is_withdrawal { none } else { change.quantity }
    :fitting => fitted += added
  }

  on_hand -= (sold else fitted) - (@sold else @fitted)
  if on_hand < 0 or fitted < 0 { return none }
  Shelf { on_hand, sold, fitted }
}

// Parts that are sold and then fitted, or fitted and then sold, leave once. The second report is
// accepted even if the first took the shop's last part.
pub proof fn sold_and_fitted_leave_once(on_hand: Size, quantity: Size) {
  require quantity <= on_hand

  spec sale = Change { kind: :sale, quantity }
  spec fitting = Change { kind: :fitting, quantity }
  spec start = Shelf { on_hand, sold: none, fitted: 0 }
  spec end = Shelf { on_hand: on_hand - quantity, sold: quantity, fitted: quantity }
  claim start.after(sale) is some(half) and half.after(fitting) == end
  claim start.after(fitting) is some(half) and half.after(sale) == end
}

// Once a receipt has a sale, no fitting under it changes the stock or is refused.
pub proof fn fitting_under_a_sale_takes_nothing(shelf: Shelf, quantity: Size) {
  require shelf.sold is not none
  require shelf.fitted + quantity <= 1 << 56  // The total has to fit in a Size.

  claim shelf.after(Change { kind: :fitting, quantity }) is some(next)
    and next.on_hand == shelf.on_hand
}

// While a receipt has a sale, just what it sold has left, whichever sales and fittings were
// reported or withdrawn on the way. `history` is the shelf before those changes and after each.
pub proof fn just_what_was_sold_has_left(on_hand: Size, changes: [Change], history: [Shelf]) {
  require history.size == changes.size + 1
  require history[0] == Shelf { on_hand, sold: none, fitted: 0 }
  require every at, change in changes {
    change.kind != :delivery and history[at].after(change) == history[at + 1]
  }

  spec end = history[changes.size]
  claim end.on_hand == on_hand - (end.sold else end.fitted)

  if not changes.is_empty() {
    just_what_was_sold_has_left(on_hand, changes[..changes.size - 1], history[..changes.size])
  }
}

// Withdrawing a report leaves the shelf as if it had never been made.
pub proof fn withdrawing_undoes(shelf: Shelf, kind: Kind, quantity: Size) {
  require kind != :sale or shelf.sold is none

  claim if shelf.after(Change { kind, quantity }) is some(next) {
    next.after(Change { kind, quantity, is_withdrawal: true }) == shelf
  }
}
