// What each shop has on its shelves.
import error
import json { Json }
import sql { Row }
import server/db { Tx }
import server/http { SignedIn }
import server/verbs { Verbs }
import ./access { Bearer, Permit }
import ./api { Named }

pub fn add_routes(edit router: http.Router<Bearer>) {
  router.query("GET /shops/:id/stock", show_stock)
}

pub fn on_hand(edit tx: Tx, shop_id: Int, part_id: Int) -> Size {
  tx.one<Size>(
    "select quantity from {access.stock()} where shop_id = {shop_id} and part_id = {part_id}"
  ) else 0
}

pub fn set_on_hand(edit tx: Tx, permit: Permit, part_id: Int, quantity: Size) {
  tx.execute("""
    insert into {access.stock_at(permit)} (shop_id, part_id, quantity)
    values ({permit.shop_id}, {part_id}, {quantity})
    on conflict (shop_id, part_id) do update set quantity = excluded.quantity
    """)
}

data StockLine is Json, Row { part_id: Int, name: Text, quantity: Size }
data StockView is Json { parts: List<StockLine> }

fn show_stock(_: SignedIn<Bearer>, edit tx: Tx, id: Int) -> StockView {
  shop = error.found(tx.find<Named>(access.shops(), id))
  parts = tx.all<StockLine>("""
    select part_id, name, quantity from {access.stock()} join {access.parts()} on part.id = part_id
    where shop_id = {shop.id} and quantity > 0 order by part_id
    """)

  StockView { parts }
}
