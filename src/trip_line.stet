// A trip's stops as plain values, with a line for each part, and what those do to the stock.
import json { Json }
import sql { Row }
import ./network { Stock }

pub type Action = collect | deliver
pub Action is Json
pub Action is Row

// One part at one stop. `moved` is none until the stop has been made.
pub data TripLine is Row {
  trip_id: Int,
  stop: Int,
  shop_id: Int,
  action: Action,
  part_id: Int,
  planned: Size,
  moved: Size? = none,

  // How many of a delivery's planned parts no promised repair needs. It's 0 on a trip without
  // `days`, or one that an earlier build planned.
  top_up: Size = 0,

  // Stops that were made later have higher turns. It's 0 for a stop that's still to be made, or
  // that an earlier build made.
  turn: Size = 0,
}

// What the line has moved from the van to its shop. It's negative for a collection, and 0 until the
// stop has been made.
pub fn TripLine.added_to_shop(self) -> Int {
  moved = @moved else 0
  if @action == :deliver { moved } else { -moved }
}

// The stock once the collections among these lines have taken all that was planned, or all there
// is.
pub fn after_collections(stock: Stock, lines: [TripLine]) -> Stock {
  var left = copy stock
  for line in lines.filter(each => each.action == :collect) {
    edit on_hand = left.get_or_insert((line.shop_id, line.part_id), 0)
    on_hand -= min(line.planned - (line.moved else 0), on_hand)
  }

  left
}
