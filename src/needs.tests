import keys
import server/scenarios
import ./samples { afridev, rod, seal }
import ./scene {
  add, add_seals_district, admin, deliver, lines, move_chiwe, move_mpale, pump, shop_a, shop_b,
  with_server,
}

with scenarios, Keys, keys.KeyChecks = scene.fake_keys()

// Each is (shop, part, target).
fn targets_for(days: Int) -> List<(Int, Int, Int)> {
  shown = json.decode<Needs>(admin().get("/needs?days={days}").body)
  shown.shops.flat_map(
    shop => shop.parts.map(part => (shop.shop_id, part.part_id, Int(part.target)))
  )
}

test "needs list the shops that have targets, and the load that would meet them" {
  with_server(() => {
    add_seals_district()
    expect targets_for(365) == [(shop_a, seal, 8), (shop_b, seal, 4)]
    expect targets_for(91) == [(shop_a, seal, 2), (shop_b, seal, 2)]
    expect targets_for(92) == [(shop_a, seal, 4), (shop_b, seal, 2)]
    expect admin().get("/needs?days=365").json_at("load") == lines([(seal, 12)])

    _ = deliver(admin(), shop_a, "1", [(seal, 10)])
    _ = deliver(admin(), shop_b, "1", [(seal, 1)])
    shown = admin().get("/needs?days=365")
    expect shown.json_at("shops.0")
      == `{"shop_id":1,"name":"A","parts":[{"part_id":1,"name":"seal","target":8,"in_stock":10,"short":0}]}`
    expect shown.int_at("shops.1.parts.0.short") == 3
    expect shown.json_at("load") == lines([(seal, 3)]) and shown.int_at("people_with_no_shop") == 0

    _ = add("/parts", scene.named("Rod"))
    _ = add("/models/{afridev}/repairs", scene.repair("New rod", [(rod, 1), (seal, 1)]))
    expect targets_for(365)
      == [(shop_a, seal, 9), (shop_a, rod, 1), (shop_b, seal, 5), (shop_b, rod, 1)]
  })
}

test "targets follow each community's nearest shop and its pumps in use" {
  with_server(() => {
    add_seals_district()
    move_chiwe([(shop_b, 20), (shop_a, 20)])
    expect targets_for(365) == [(shop_a, seal, 12)]
    move_chiwe([(shop_b, 20), (shop_a, 21)])
    expect targets_for(365) == [(shop_a, seal, 8), (shop_b, seal, 4)]
    _ = admin().put("/pumps/1", pump(scene.mpale, afridev, is_retired: true))
    expect targets_for(365) == [(shop_a, seal, 6), (shop_b, seal, 4)]

    move_mpale([(shop_a, 61)])
    _ = add("/communities", scene.community("No pump", 70, []))
    expect targets_for(365) == [(shop_b, seal, 4)]
    expect admin().get("/needs?days=365").int_at("people_with_no_shop") == 300
  })
}

test "anyone who's signed in can read the needs for 1 to 365 days" {
  with_server(() => {
    for query in ["", "?days=", "?days=0", "?days=366", "?days=1.5"] {
      expect admin().get("/needs{query}").status() == 400
    }

    expect scenarios.anonymous().get("/needs?days=1").status() == 401
    expect scene.add_mechanic("mphatso").get("/needs?days=1").body
      == `{"shops":[],"load":[],"people_with_no_shop":0}`
  })
}

test "a load is shown in full, even if it's more than one trip may take" {
  with_server(() => {
    add_seals_district()
    _ = admin().put("/repairs/1", scene.rated_repair("New seals", [(seal, 1_000_000)], 10_000))
    expect admin().get("/needs?days=365").json_at("load") == lines([(seal, 600_000_000)])
    expect scene.plan_trip([(seal, 600_000_000)]).status() == 400
  })
}
