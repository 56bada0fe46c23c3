// What each shop lacks of its targets, and so what the next trip should load.
import json { Json }
import server/db
import server/http { SignedIn }
import server/verbs { Verbs }
import ./access { Bearer }
import ./api { Named }
import ./network
import ./survey { Survey }
import ./targets { Days, Shortfall }

pub fn add_routes(edit router: http.Router<Bearer>) {
  // Reading a country's travel times can take more than the usual limit.
  router.with(http.Options { cpu: 10s }, slow => { slow.read("GET /needs", show_needs) })
}

data Period is http.Query { days: Days }

pub data PartNeed is Json { part_id: Int, name: Text, target: Size, in_stock: Size, short: Size }
pub data ShopNeeds is Json { shop_id: Int, name: Text, parts: List<PartNeed> }
pub data Needs is Json { shops: List<ShopNeeds>, load: List<Shortfall>, people_with_no_shop: Int }

fn show_needs(_: SignedIn<Bearer>, request: http.Request, period: Period) -> Needs {
  (found, shops, parts) = db.snapshot(tx => {
    (
      survey.everywhere(edit tx),
      tx.all<Named>("select * from {access.shops()}"),
      tx.all<Named>("select * from {access.parts()}"),
    )
  })

  request.compute(() => describe(found, period.days, by_id(shops), by_id(parts)))
}

type Names = Map<Int, Text>

fn by_id(rows: [Named]) -> Names { Map.of(rows, row => (row.id, row.name)) }

fn describe(found: Survey, days: Days, shop_names: Names, part_names: Names) -> Needs {
  claim targets.is_shortfall(result.load, targets.to_last(found.network, days), found.stock)

  wanted = targets.to_last(found.network, days)
  var parts_at = Map<Int, List<PartNeed>>()
  for (shop, part_id) in wanted.keys().sorted() {
    (target, in_stock) = (wanted[(shop, part_id)], network.on_shelf(found.stock, shop, part_id))
    short = max(target - in_stock, 0)
    need = PartNeed { part_id, name: part_names[part_id], target, in_stock, short }
    parts_at.get_or_insert(shop, []).push(need)
  }

  shops = parts_at.map((shop_id, parts) => ShopNeeds { shop_id, name: shop_names[shop_id], parts })
  people_with_no_shop = found.network.communities.sum(community => {
    has_shop = targets.own_shop(found.network.travel_limit, community) is not none
    if has_shop { 0 } else { community.people }
  })

  Needs { shops, load: targets.shortfall(wanted, found.stock), people_with_no_shop }
}
