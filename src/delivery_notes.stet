// Recognizes a delivery note for the parts that a trip leaves. A stop adds its own parts to the
// stock, so such a note would add them again.
import error
import sql { Row }
import server/db { Tx }
import ./access
import ./api { Line }

pub fn check_not_from_trip(edit tx: Tx, shop_id: Int, parts: [Line]) {
  stop = find_stop_leaving(edit tx, shop_id, parts) else return
  fail error.conflict(
    "These parts are added by stop {stop.number} of trip {stop.trip_id}. A different delivery can be sent with \"is_separate\": true.",
    code: "left_by_trip",
  )
}

data StopId { trip_id: Int, number: Int }
data Unloaded is Row { trip_id: Int, stop: Int, line: Line }

// Returns the last stop that left anything at the shop, or else the one that's still to deliver
// there, if that's exactly these parts. A trip makes at most one delivery to a shop.
fn find_stop_leaving(edit tx: Tx, shop_id: Int, parts: [Line]) -> StopId? {
  deliveries = access.trip_lines().where("shop_id = {shop_id} and action = 'deliver'")
  last = tx.all<Unloaded>("""
    select trip_id, stop, part_id, moved as quantity from {deliveries}
    where moved > 0 and trip_id = (select max(trip_id) from {deliveries} where moved > 0)
    order by part_id
    """)

  coming = tx.all<Unloaded>("""
    select trip_id, stop, part_id, planned as quantity from {deliveries}
    where moved is null and trip_id = (select id from {access.trips()} where is_open)
    order by part_id
    """)

  listed = parts.sorted_by(line => line.part_id)
  for rows in [last, coming] {
    if rows.first() is some(first) and rows.map(each => each.line) == listed {
      return StopId { trip_id: first.trip_id, number: first.stop }
    }
  }

  none
}
