import keys
import server/scenarios
import ./model { Model }
import ./samples { bearing, rod, seal }
import ./scene {
  add, add_district, admin, chisi, community, deliver, mpale, people_with_a_repair, pump, sell,
  tsoka, with_server,
}

with scenarios, Keys, keys.KeyChecks = scene.fake_keys()

test "coverage follows the stock and the travel limit" {
  with_server(() => {
    add_district()
    empty = admin().get("/coverage")
    expect empty.int_at("people") == 1000 and empty.int_at("people_with_a_repair") == 0
    expect empty.text_at("communities_with_no_repair.0.name") == "Chisi"

    _ = deliver(admin(), mpale, "1", [(seal, 2), (rod, 1)])
    _ = deliver(admin(), chisi, "1", [(bearing, 2)])
    stocked = admin().get("/coverage")
    expect stocked.int_at("people_with_a_repair") == 800
    expect stocked.int_at("people_with_every_repair") == 500
    expect stocked.json_at("communities_with_no_repair") == `[{"id":3,"name":"Tsoka","people":200}]`

    _ = admin().put("/travel-limit", `{"minutes":61}`)
    expect people_with_a_repair() == 1000
    _ = sell(admin(), mpale, "1", [(seal, 1)])
    expect people_with_a_repair() == 500
  })
}

test "people count once however many pumps they have, and not at all with none in use" {
  with_server(() => {
    add_district()
    _ = add("/pumps", pump(mpale, 1))
    pumpless = add("/communities", community("Lake", 70, [(mpale, 1)]))
    _ = admin().put("/pumps/{tsoka}", pump(tsoka, 1, is_retired: true))

    expect admin().get("/coverage").int_at("people") == 800
    expect admin().get("/communities/{pumpless}/coverage").int_at("pumps.size") == 0
    expect admin().get("/communities/{mpale}/coverage").int_at("pumps.size") == 2
  })
}

test "a retired pump is back in use after a PUT that doesn't say that it's retired" {
  with_server(() => {
    scene.add_seals_district(mpale_pumps: 1, chiwe_pumps: 1)
    _ = admin().put("/pumps/1", pump(mpale, samples.afridev, is_retired: true))
    expect admin().get("/coverage").int_at("people") == 500
    _ = admin().put("/pumps/1", `{"name":"Borehole","community_id":1,"model_id":1}`)
    expect admin().get("/coverage").int_at("people") == 800
  })
}

test "a community is shown what's missing, and where the rest is" {
  with_server(() => {
    add_district()
    _ = deliver(admin(), mpale, "1", [(seal, 1)])
    _ = deliver(admin(), chisi, "1", [(seal, 1), (bearing, 2)])
    _ = deliver(admin(), tsoka, "1", [(rod, 1)])

    shown = admin().get("/communities/{chisi}/coverage")
    plunger = "pumps.0.repairs.0"
    expect shown.json_at("{plunger}.is_covered") == "false"
    expect shown.json_at("{plunger}.parts.0.shops")
      == `[{"shop_id":2,"minutes":5,"quantity":1},{"shop_id":1,"minutes":60,"quantity":1}]`
    expect shown.json_at("{plunger}.parts.1") == `{"part_id":2,"needed":1,"missing":1,"shops":[]}`
    expect shown.json_at("pumps.0.repairs.1.is_covered") == "true"
    expect admin().get("/communities/99/coverage").status() == 404
  })
}

test "communities of the same size are listed by id, and one with nobody counted comes last" {
  with_server(() => {
    add_district()
    for people in [0, 300] {
      _ = add("/pumps", pump(add("/communities", community("Lake", people, [])), 1))
    }

    shown = admin().get("/coverage")
    expect List.filled_by(5, at => shown.int_at("communities_with_no_repair.{at}.id"))
      == [chisi, mpale, 5, tsoka, 4]
  })
}

test "after any mix of changes, stock and coverage agree with a plain model" (seed: u32) {
  set_time_limit(5m)
  with_server(() => {
    var district = Model.set_up(seed)
    for part in [seal, rod, bearing] {
      for _ in 0..4 { district.change(part) }
      district.check_coverage()
    }

    district.check_stock()
  })
}
