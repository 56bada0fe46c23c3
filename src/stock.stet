// What each shop has on its shelves.
import error
import json { Json }
import sql { Row }
import server/db { Tx }
import server/http { SignedIn }
import server/verbs { Verbs }
import ./access { Bearer, Permit }
import ./api { Named }

pub fn add_routes(edit router: http.Router<Bearer>) {
  router.query("GET /shops/:id/stock", show_stock)
}

pub fn on_hand(edit tx: Tx, shop_id: Int, part_id: Int) -> Size {
  tx.one<Size>(
    "select quantity from {access.stock()} where shop_id = {shop_id} and part_id = {part_id}"
  ) else 0
}

// Takes all of a transaction's new counts at once, by part. Each write locks its shelf until the
// commit, so two transactions that wrote in different orders could each wait for the other.
pub fn set_on_hand(edit tx: Tx, permit: Permit, counts: Map<Int, Size>) {
  for part_id in counts.keys().sorted() {
    tx.execute("""
      insert into {access.stock_at(permit)} (shop_id, part_id, quantity)
      values ({permit.shop_id}, {part_id}, {counts[part_id]})
      on conflict (shop_id, part_id) do update set quantity = excluded.quantity
      """)
  }
}

data StockLine is Json, Row { part_id: Int, name: Text, quantity: Size }
data StockView is Json { parts: List<StockLine> }

fn show_stock(_: SignedIn<Bearer>, edit tx: Tx, id: Int) -> StockView {
  shop = error.found(tx.find<Named>(access.shops(), id))
  parts = tx.all<StockLine>("""
    select part_id, name, quantity from {access.stock()} join {access.parts()} on part.id = part_id
    where shop_id = {shop.id} and quantity > 0 order by part_id
    """)

  StockView { parts }
}
