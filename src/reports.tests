import keys
import random
import tasks
import server/scenarios { TestClient, day, wait }
import server/two_worlds
import ./samples { rod, seal }
import ./scene {
  add, add_mechanic, add_shopkeeper, admin, close_trip, deliver, deliver_separately, fit, named,
  on_hand, people_with_a_repair, plan_trip, race, repair, sell, statuses, stop_at, with_server,
}

with scenarios, Keys, keys.KeyChecks = scene.fake_keys()

// The ids that `with_shop` gets.
const shop = scene.shop_a
const other_shop = scene.shop_b
const borehole = 1
const well = 2

// Runs a scene with a shopkeeper and a mechanic. The shop has what's `held`, and is in reach of 300
// people whose two pumps take two seals.
fn with_shop(held: [(Int, Int)] = [(seal, 10)], steps: fn(TestClient, TestClient)) {
  with_server(() => {
    scene.add_seals_catalog()
    _ = add("/parts", named("Rod"))
    scene.add_village("Mpale", 300, [(shop, 25)], pumps: 2)

    keeper = add_shopkeeper("grace", shop)
    if not held.is_empty() { expect deliver(keeper, shop, "1", held).status() == 201 }
    steps(keeper, add_mechanic("mphatso"))
  })
}

test "a part that's sold and fitted leaves once, whichever is reported first" {
  with_shop((keeper, mechanic) => {
    expect sell(keeper, shop, "R-1", [(seal, 2)]).status() == 201 and on_hand(shop, seal) == 8
    expect fit(mechanic, borehole, shop, "r 001", [(seal, 2)]).status() == 201
    expect on_hand(shop, seal) == 8

    expect fit(mechanic, borehole, shop, "R-2", [(seal, 8)]).status() == 201
    expect on_hand(shop, seal) == 0
    expect sell(keeper, shop, "R-2", [(seal, 8)]).status() == 201 and on_hand(shop, seal) == 0
  })
}

test "a receipt is matched, and its repeats are noticed, however each person spells it" {
  with_shop((keeper, mechanic) => {
    for at, spelling in ["MG42", "M.G. 42", "mg-0042", "#m/g/42."] {
      is_repeat = "{at > 0}"
      expect deliver(keeper, shop, spelling, [(rod, 1)]).json_at("is_repeat") == is_repeat
      expect sell(keeper, shop, spelling, [(seal, 2)]).json_at("is_repeat") == is_repeat
    }

    _ = fit(mechanic, borehole, shop, "m g 042", [(seal, 2)])
    expect fit(mechanic, borehole, shop, "Mg 42", [(seal, 2)]).json_at("is_repeat") == "true"
    expect on_hand(shop, seal) == 8 and on_hand(shop, rod) == 1
    expect keeper.get("/reports?reference=m-g-42").int_at("items.size") == 3
  })
}

test "receipts that only look alike are separate sales" {
  with_shop((keeper, _) => {
    for receipt in ["1-23", "12-3", "123", "1230", "A123", "123A"] {
      expect sell(keeper, shop, receipt, [(seal, 1)]).json_at("is_repeat") == "false"
    }

    expect on_hand(shop, seal) == 4
  })
}

test "one receipt's parts can go to several pumps, on several days" {
  with_shop((keeper, mechanic) => {
    _ = fit(mechanic, borehole, shop, "7", [(seal, 1)])
    _ = fit(mechanic, well, shop, "7", [(seal, 1)])
    expect on_hand(shop, seal) == 8
    _ = sell(keeper, shop, "7", [(seal, 3)])
    expect fit(mechanic, well, shop, "7", [(seal, 1)], on: "2027-03-02").json_at("is_repeat")
      == "false"
    expect on_hand(shop, seal) == 7
  })
}

test "the same number on another shop's receipt is another sale" {
  with_shop((keeper, mechanic) => {
    _ = deliver(admin(), other_shop, "1", [(seal, 5)])
    _ = sell(keeper, shop, "1", [(seal, 2)])
    _ = fit(mechanic, borehole, other_shop, "1", [(seal, 2)])
    expect on_hand(shop, seal) == 8 and on_hand(other_shop, seal) == 3
  })
}

test "a report that's sent again changes nothing, even days later or by someone else" {
  with_shop((keeper, mechanic) => {
    _ = deliver(keeper, shop, "2", [(seal, 1), (rod, 4)])
    sale = sell(keeper, shop, "1", [(seal, 2)]).int_at("id")
    _ = fit(mechanic, borehole, shop, "2", [(rod, 1)])
    wait(day * 2)

    expect deliver(keeper, shop, "2", [(rod, 4), (seal, 1)]).json_at("is_repeat") == "true"
    expect sell(admin(), shop, "1", [(seal, 2)]).int_at("id") == sale
    expect fit(add_mechanic("bo"), borehole, shop, "2", [(rod, 1)]).json_at("is_repeat") == "true"
    expect sell(keeper, shop, "1", [(seal, 3)]).text_at("code") == "reported_differently"
    expect on_hand(shop, seal) == 9 and on_hand(shop, rod) == 3
  })
}

test "a late repeat brings a withdrawn report back, unless it has the first one's key" {
  with_server(() => {
    scene.add_seals_district()
    keyed = scene.with_key(admin(), "note-7")
    first = deliver(keyed, shop, "7", [(seal, 50)])
    expect admin().delete("/reports/{first.int_at("id")}").status() == 204

    repeat = deliver(keyed, shop, "7", [(seal, 50)])
    expect repeat.status() == 201 and repeat.body == first.body and on_hand(shop, seal) == 0

    unkeyed = deliver(admin(), shop, "7", [(seal, 50)])
    expect unkeyed.status() == 201 and unkeyed.int_at("id") != first.int_at("id")
    expect on_hand(shop, seal) == 50
  })
}

test "a key stands for one account's one request, for a day" {
  with_shop(held: [], (keeper, _) => {
    keyed = scene.with_key(keeper, "key")
    first = deliver(keyed, shop, "7", [(seal, 50)])
    expect deliver(keyed, shop, "8", [(seal, 50)]).text_at("code") == "key_reused"
    expect deliver(scene.with_key(admin(), "key"), other_shop, "8", [(seal, 1)]).status() == 201
    _ = keeper.delete("/reports/{first.int_at("id")}")

    for (hours, seals) in [(23, 0), (2, 50)] {
      wait(1h * hours)
      expect deliver(keyed, shop, "7", [(seal, 50)]).status() == 201
        and on_hand(shop, seal) == seals
    }
  })
}

test "a note lists up to 500 parts, and up to a million of each" {
  set_time_limit(3m)
  with_server(() => {
    scene.add_seals_district()
    parts = [seal] + List.filled_by(500, n => add("/parts", named("Part {n}")))
    expect deliver(admin(), shop, "1", parts.map(part => (part, 1))).status() == 400
    expect deliver(admin(), shop, "1", [(seal, 1_000_001)]).status() == 400
    expect deliver(admin(), shop, "1", parts[..500].map(part => (part, 1_000_000))).status() == 201
  })
}

test "a report of more than the shop has is refused whole" {
  with_shop((keeper, mechanic) => {
    expect sell(keeper, shop, "1", [(seal, 1), (rod, 1)]).text_at("code") == "not_in_stock"
    expect fit(mechanic, borehole, shop, "1", [(seal, 11)]).text_at("code") == "not_in_stock"
    expect on_hand(shop, seal) == 10
  })
}

test "each role reports only its own work" {
  with_shop((keeper, mechanic) => {
    expect deliver(keeper, other_shop, "1", [(seal, 1)]).status() == 403
    expect sell(keeper, other_shop, "1", [(seal, 1)]).status() == 403
    expect fit(keeper, borehole, shop, "1", [(seal, 1)]).status() == 403
    expect deliver(mechanic, shop, "2", [(seal, 1)]).status() == 403
    expect sell(mechanic, shop, "1", [(seal, 1)]).status() == 403
  })
}

test "a sale, its fitting and their repeats can all arrive at once" {
  with_shop((keeper, mechanic) => {
    statuses = tasks.map_index(4, i => {
      if i % 2 == 0 { return sell(keeper, shop, "1", [(seal, 2)]).status() }
      fit(mechanic, borehole, shop, "1", [(seal, 2)]).status()
    })

    expect statuses == [201, 201, 201, 201] and on_hand(shop, seal) == 8
  })
}

test "two sales at once can't both take the last parts" {
  with_shop((keeper, _) => {
    statuses = tasks.map_index(2, i => sell(keeper, shop, "{i}", [(seal, 6)]).status())
    expect statuses.sorted() == [201, 409] and on_hand(shop, seal) == 4
  })
}

test "a part leaves once even if replies are lost and the reports are sent again" {
  set_time_limit(3m)
  with_shop((keeper, mechanic) => {
    simulate(only: [:lost_reply], () => {
      _ = sell(keeper, shop, "1", [(seal, 2)])
      _ = fit(mechanic, borehole, shop, "1", [(seal, 2)])
    })

    expect sell(keeper, shop, "1", [(seal, 2)]).status() == 201
    expect fit(mechanic, borehole, shop, "1", [(seal, 2)]).status() == 201
    expect on_hand(shop, seal) == 8
  })
}

test "a mistyped receipt shows as unmatched, and can be put right" {
  with_shop((keeper, mechanic) => {
    _ = sell(keeper, shop, "17", [(seal, 2)])
    mistake = fit(mechanic, borehole, shop, "71", [(seal, 2)]).int_at("id")
    unmatched = `[{"receipt":"71","part_id":1,"sold":0,"fitted":2}]`
    expect keeper.get("/shops/{shop}/unmatched").json_at("items") == unmatched
    expect on_hand(shop, seal) == 6

    for _ in 0..2 { expect mechanic.delete("/reports/{mistake}").status() == 204 }
    _ = fit(mechanic, borehole, shop, "17", [(seal, 2)])
    expect keeper.get("/shops/{shop}/unmatched").int_at("items.size") == 0
    expect on_hand(shop, seal) == 8
    expect mechanic.get("/reports/{mistake}").json_at("report.is_withdrawn") == "true"
  })
}

test "a withdrawn sale leaves its fitted parts gone, and its number free" {
  with_shop((keeper, mechanic) => {
    sale = sell(keeper, shop, "1", [(seal, 5)]).int_at("id")
    _ = fit(mechanic, borehole, shop, "1", [(seal, 2)])
    expect keeper.delete("/reports/{sale}").status() == 204 and on_hand(shop, seal) == 8
    expect sell(keeper, shop, "1", [(seal, 3)]).status() == 201 and on_hand(shop, seal) == 7
  })
}

test "a sale that's withdrawn twice while its fitting arrives gives back only what wasn't fitted" {
  set_time_limit(3m)
  with_shop((keeper, mechanic) => {
    sale = sell(keeper, shop, "1", [(seal, 5)]).int_at("id")
    statuses = simulate(only: [], () => tasks.map_index(3, i => {
      if i == 1 {
        return fit(mechanic, borehole, shop, "1", [(seal, 2)]).status()
      }

      keeper.delete("/reports/{sale}").status()
    }))

    expect statuses == [204, 201, 204] and on_hand(shop, seal) == 8
  })
}

test "a delivery can't be withdrawn once its parts have gone" {
  with_shop((keeper, _) => {
    _ = sell(keeper, shop, "1", [(seal, 1)])
    expect keeper.delete("/reports/1").text_at("code") == "not_in_stock"
    expect on_hand(shop, seal) == 9
  })
}

test "a report is seen by its shop and its mechanic, and nobody else can withdraw it" {
  with_shop((keeper, mechanic) => {
    fitting = "/reports/{fit(mechanic, borehole, shop, "1", [(seal, 1)]).int_at("id")}"
    expect keeper.get("/reports").int_at("items.size") == 2
    expect mechanic.get("/reports").int_at("items.size") == 1
    expect admin().get("/reports?shop_id={shop}&reference=01").int_at("items.size") == 2
    expect mechanic.delete("/reports/1").status() == 404

    for stranger in [add_mechanic("bo"), add_shopkeeper("cy", other_shop)] {
      expect stranger.get("/reports").int_at("items.size") == 0
      expect stranger.get(fitting).status() == 404 and stranger.delete(fitting).status() == 404
      expect stranger.get("/shops/{shop}/unmatched").status() == 403
    }
  })
}

test "each kind of report can be withdrawn by its shop's keeper, its author or a coordinator" {
  with_shop((keeper, mechanic) => {
    kind = each(Kind.all)
    people = [
      (admin(), true),
      (keeper, true),
      (mechanic, kind == :fitting),
      (add_mechanic("bo"), false),
      (add_shopkeeper("cy", other_shop), false),
    ]

    for at, (person, may) in people {
      before = on_hand(shop, seal)
      report = match kind {
        :delivery => deliver(keeper, shop, "N-{at}", [(seal, 1)])
        :sale => sell(keeper, shop, "N-{at}", [(seal, 1)])
        :fitting => fit(mechanic, borehole, shop, "N-{at}", [(seal, 1)])
      }

      after = on_hand(shop, seal)
      status = person.delete("/reports/{report.int_at("id")}").status()
      expect (status, on_hand(shop, seal)) == if may { (204, before) } else { (404, after) }
    }
  })
}

test "someone else's place in the list of reports shows none of theirs" {
  with_shop((keeper, mechanic) => {
    _ = sell(keeper, shop, "1", [(seal, 1)])
    second_page = "/reports?after={keeper.get("/reports?limit=1").text_at("next")}"
    expect keeper.get(second_page).text_at("items.0.kind") == "delivery"
    for stranger in [mechanic, add_shopkeeper("cy", other_shop)] {
      expect stranger.get(second_page).json_at("items") == "[]"
    }
  })
}

// Anyone can see that the stock fell. A mechanic can also try a number by reporting a fitting under
// it, since that has to be matched with the shop's other reports.
test "others can't tell what kind of report took a shop's parts, or under which number" {
  set_time_limit(5m)
  is_mechanic = each(false, true)
  except: List<Str> = if is_mechanic { ["POST /pumps/:id/fittings"] } else { [] }
  two_worlds.run(
    steps => with_shop((_, _) => steps()),
    worlds => {
      outsider = if is_mechanic { add_mechanic("bo") } else { add_shopkeeper("cy", other_shop) }
      _ = worlds.secretly_either(
        owner: admin(),
        outsiders: [outsider],
        () => sell(admin(), shop, "4711", [(seal, 2)]),
        () => fit(admin(), borehole, shop, "815", [(seal, 2)]),
      )

      _ = sell(outsider, shop, "4711", [(seal, 1)])
      if not is_mechanic { _ = fit(outsider, borehole, shop, "815", [(seal, 1)]) }
      worlds.also_get(["/reports?reference=4711", "/reports?shop_id={shop}", "/reports/2"])
    },
    except,
  )
}

data Step { kind: Kind, receipt: Bool, at_well: Bool, extra: Bool, withdraws: Bool }

// The model gives each part a tag, made of its receipt and its place on it. The shop has lost one
// part for each tag that a standing sale names, or a fitting whose receipt has no sale.
fn stock_in_model(standing: Map<Int, Step>) -> Int {
  var delivered = 10, tags = Set<(Bool, Int)>(), named_so_far = Map<(Kind, Bool), Int>()
  for _, step in standing {
    is_sold = standing.any((_, other) => other.kind == :sale and other.receipt == step.receipt)
    if step.kind == :fitting and is_sold { continue }

    for _ in 0..step.quantity() {
      named_so_far.increment((step.kind, step.receipt))
      if step.kind == :delivery {
        delivered += 1
        continue
      }

      tags.add((step.receipt, named_so_far[(step.kind, step.receipt)]))
    }
  }

  delivered - tags.size
}

fn Step.quantity(self) -> Int {
  if @extra { 2 } else { 1 }
}

test "any mix of reports, repeats and withdrawals agrees with a model" (steps: [Step; 12]) {
  set_time_limit(5m)
  with_shop((keeper, mechanic) => {
    var standing = Map<Int, Step>()
    for step in steps {
      (number, parts) = ("{step.receipt}", [(seal, step.quantity())])
      reply = match step.kind {
        :delivery => deliver(keeper, shop, number, parts)
        :sale => sell(keeper, shop, number, parts)
        :fitting => fit(mechanic, if step.at_well { well } else { borehole }, shop, number, parts)
      }

      if reply.status() != 201 {
        expect reply.text_at("code") == "reported_differently"
      } else if step.withdraws {
        expect admin().delete("/reports/{reply.int_at("id")}").status() == 204
        _ = standing.swap_remove(reply.int_at("id"))
      } else {
        standing[reply.int_at("id")] = step
      }

      expect on_hand(shop, seal) == stock_in_model(standing)
    }
  })
}

// ## Delivery notes for what a trip leaves

test "a note for what a closed trip left is refused, unless it's said to be separate" {
  with_shop(held: [], (keeper, _) => {
    _ = plan_trip([(seal, 10)])
    _ = stop_at(keeper, 1)
    _ = close_trip()
    refused = deliver(keeper, shop, "D-9", [(seal, 2)])
    expect refused.status() == 409 and refused.text_at("code") == "left_by_trip"
    expect refused.text_at("error").contains("trip 1")
      and refused.text_at("error").contains("stop 1")
    expect refused.text_at("error").contains(`"is_separate": true`)
    expect on_hand(shop, seal) == 2 and keeper.get("/reports").int_at("items.size") == 0

    _ = sell(keeper, shop, "R-17", [(seal, 2)])
    expect people_with_a_repair() == 0
    expect deliver_separately(keeper, shop, "D-9", [(seal, 2)]).status() == 201
    expect on_hand(shop, seal) == 2

    expect deliver(keeper, shop, "D-9", [(seal, 2)]).json_at("is_repeat") == "true"
    expect deliver_separately(keeper, shop, "D-9", [(seal, 2)]).json_at("is_repeat") == "true"
    expect on_hand(shop, seal) == 2
  })
}

test "a note is compared with a stop's plan until it's made, and then with what it left" {
  with_shop(held: [], (keeper, _) => {
    _ = plan_trip([(seal, 10)])
    expect deliver(keeper, shop, "D-9", [(seal, 2)]).text_at("code") == "left_by_trip"
    _ = stop_at(keeper, 1, at_most: [(seal, 1)])
    expect deliver(keeper, shop, "D-10", [(seal, 1)]).text_at("code") == "left_by_trip"
    expect deliver(keeper, shop, "D-11", [(seal, 2)]).status() == 201 and on_hand(shop, seal) == 3
  })
}

test "a stop that its trip never made is no reason to refuse a note" {
  with_shop(held: [], (keeper, _) => {
    _ = plan_trip([(seal, 10)])
    _ = close_trip()
    expect deliver(keeper, shop, "D-9", [(seal, 2)]).status() == 201 and on_hand(shop, seal) == 2
  })
}

test "a shop's last stop gives way only to a later one that leaves something" {
  set_time_limit(3m)
  with_shop(held: [], (keeper, _) => {
    kit = [(seal, 2), (rod, 1)]
    _ = admin().put("/repairs/1", repair("Plunger", kit))
    _ = plan_trip(kit)
    _ = stop_at(keeper, 1, at_most: [(seal, 1)])
    _ = close_trip()
    _ = sell(keeper, shop, "1", [(seal, 1), (rod, 1)])

    // Each pair is a count of seals and of rods.
    (is_made, is_closed) = (each(false, true), each(false, true))
    left = if is_made { each((0, 0), (2, 0), (2, 1)) } else { (0, 0) }
    _ = plan_trip(kit)
    if is_made {
      _ = stop_at(keeper, 1, at_most: [(seal, left.0), (rod, left.1)], trip: 2)
    }

    if is_closed { _ = close_trip(2) }

    var trip_of = Map.of_pairs([if left == (0, 0) { ((1, 1), 1) } else { (left, 2) }])
    if not is_made and not is_closed { trip_of[(2, 1)] = 2 }
    for at, (seals, rods) in [(0, 1), (1, 0), (1, 1), (1, 2), (2, 0), (2, 1)] {
      parts = [(rod, rods), (seal, seals)].filter(((_, count)) => count > 0)
      reply = deliver(keeper, shop, "{at}", parts)
      match trip_of.get((seals, rods)) {
        some(trip) => expect reply.status() == 409 and reply.contains("stop 1 of trip {trip}")
        none => expect reply.status() == 201
      }

      expect deliver(admin(), other_shop, "{at}", parts).status() == 201
    }
  })
}

test "a note that stands is a repeat or a clash, whatever a trip is to leave" {
  with_shop(held: [], (keeper, _) => {
    _ = deliver(keeper, shop, "D-8", [(rod, 1)])
    note = deliver(keeper, shop, "D-9", [(seal, 1)]).int_at("id")
    expect plan_trip([(seal, 10)]).int_at("stops.0.parts.0.planned") == 1
    expect deliver(keeper, shop, "D-9", [(seal, 1)]).json_at("is_repeat") == "true"
    expect deliver(keeper, shop, "D-8", [(seal, 1)]).text_at("code") == "reported_differently"
    expect deliver_separately(keeper, shop, "D-8", [(seal, 1)]).text_at("code")
      == "reported_differently"

    expect keeper.delete("/reports/{note}").status() == 204
    expect deliver(keeper, shop, "D-9", [(seal, 1)]).text_at("code") == "left_by_trip"
  })
}

test "a note that's sent as its stop is made adds nothing" {
  set_time_limit(3m)
  with_shop(held: [], (keeper, _) => {
    _ = plan_trip([(seal, 10)])
    replies = race(() => stop_at(admin(), 1), () => deliver(keeper, shop, "D-9", [(seal, 2)]))
    expect statuses(replies) == (200, 409) and on_hand(shop, seal) == 2
  })
}

// ## Fittings that differ from their sale

const four_seals_and_a_rod = [(seal, 4), (rod, 1)]

fn seals_and_rods() -> (Int, Int) { (on_hand(shop, seal), on_hand(shop, rod)) }

test "a sold part leaves once, though its job is reported under two dates" {
  with_shop(held: four_seals_and_a_rod, (keeper, mechanic) => {
    _ = sell(keeper, shop, "R-17", [(seal, 2)])
    for on in ["2027-01-05", "2027-01-06"] {
      expect fit(mechanic, borehole, shop, "R-17", [(seal, 2)], on).status() == 201
    }

    expect seals_and_rods() == (2, 1) and people_with_a_repair() == 300
    expect keeper.get("/shops/{shop}/unmatched").json_at("items")
      == `[{"receipt":"R-17","part_id":1,"sold":2,"fitted":4}]`
  })
}

test "a late sale gives back whatever it hadn't sold, until it's withdrawn" {
  with_shop(held: four_seals_and_a_rod, (keeper, mechanic) => {
    _ = fit(mechanic, borehole, shop, "R-17", [(seal, 2)], on: "2027-01-05")
    _ = fit(mechanic, borehole, shop, "R-17", [(seal, 2), (rod, 1)], on: "2027-01-06")
    expect seals_and_rods() == (0, 0)
    sale = sell(keeper, shop, "R-17", [(seal, 2)]).int_at("id")
    expect seals_and_rods() == (2, 1)
    expect keeper.delete("/reports/{sale}").status() == 204 and seals_and_rods() == (0, 0)
  })
}

test "a fitting of more than was sold is accepted, and can then keep its sale from being withdrawn" {
  with_shop(held: four_seals_and_a_rod, (keeper, mechanic) => {
    sale = "/reports/{sell(keeper, shop, "R-17", [(seal, 2)]).int_at("id")}"
    fitting = fit(mechanic, borehole, shop, "R-17", [(seal, 20)])
    expect fitting.status() == 201 and seals_and_rods() == (2, 1)

    refused = keeper.delete(sale)
    expect refused.status() == 409 and refused.text_at("code") == "not_in_stock"
    expect seals_and_rods() == (2, 1) and keeper.get(sale).json_at("report.is_withdrawn") == "false"

    expect keeper.delete("/reports/{fitting.int_at("id")}").status() == 204
    expect keeper.delete(sale).status() == 204 and seals_and_rods() == (4, 1)
  })
}

test "a shopkeeper can withdraw a fitting that emptied their shop, but can't report one" {
  with_shop(held: four_seals_and_a_rod, (keeper, mechanic) => {
    _ = sell(keeper, shop, "R-17", [(seal, 2)])
    mistake = "/reports/{fit(mechanic, borehole, shop, "17", [(seal, 2)]).int_at("id")}"
    expect add_shopkeeper("cy", other_shop).delete(mistake).status() == 404
    expect on_hand(shop, seal) == 0
    expect keeper.delete(mistake).status() == 204 and on_hand(shop, seal) == 2
    expect fit(keeper, borehole, shop, "R-17", [(seal, 2)]).status() == 403
  })
}

test "a part that the shop never had or sold can be fitted under a sale" {
  with_shop((keeper, mechanic) => {
    sale = sell(keeper, shop, "1", [(seal, 2)]).int_at("id")
    expect fit(mechanic, borehole, shop, "1", [(rod, 1)]).status() == 201
    expect keeper.delete("/reports/{sale}").text_at("code") == "not_in_stock"
    expect seals_and_rods() == (8, 0)
  })
}

// One of a receipt's reports. `id` is none unless it stands.
data Paper { seals: Int, rods: Int, id: Int? = none }

// What's left of four seals and a rod. The first paper is the sale, and the rest are fittings.
fn left_by(papers: [Paper]) -> (Int, Int) {
  counted = if papers[0].id is none {
    papers.filter(paper => paper.id is not none)
  } else {
    copy papers[..1]
  }

  (4 - counted.sum(paper => paper.seals), 1 - counted.sum(paper => paper.rods))
}

test "just what was sold has left, whatever is reported or withdrawn around it" (seed: u32) {
  set_time_limit(5m)
  with_shop(held: four_seals_and_a_rod, (keeper, mechanic) => {
    var rng = random.new(seed), choices = [(1, 0), (2, 0), (3, 0), (0, 1), (2, 1), (1, 2), (5, 0)]
    rng.shuffle(edit choices)
    var papers = choices[..4].map(((seals, rods)) => Paper { seals, rods })
    for _ in 0..25 {
      at = rng.below(papers.size)
      Paper { seals, rods, id } = papers[at]
      parts = [(seal, seals), (rod, rods)].filter(((_, count)) => count > 0)
      reply = match id {
        some(standing) => admin().delete("/reports/{standing}")
        none if at == 0 => sell(keeper, shop, "R-17", parts)
        none => fit(mechanic, borehole, shop, "R-17", parts, on: "2027-01-0{at}")
      }

      var tried = copy papers
      tried[at].id = if id is none { 0 } else { none }
      if left_by(tried).0 < 0 or left_by(tried).1 < 0 {
        expect reply.status() == 409 and reply.text_at("code") == "not_in_stock"
      } else {
        expect reply.status() == if id is none { 201 } else { 204 }
        papers[at].id = if id is none { reply.int_at("id") } else { none }
      }

      expect seals_and_rods() == left_by(papers)
    }
  })
}

test "a sale and a fitting of a part that wasn't sold can arrive at once" {
  set_time_limit(3m)
  with_shop(held: four_seals_and_a_rod, (keeper, mechanic) => {
    replies = race(
      () => sell(keeper, shop, "R-17", [(seal, 2)]),
      () => fit(mechanic, borehole, shop, "R-17", [(rod, 1)]),
    )
    expect statuses(replies) == (201, 201) and seals_and_rods() == (2, 1)
  })
}

test "a sale can't be withdrawn just as more is fitted under it than the shop could have sold" {
  set_time_limit(3m)
  with_shop(held: four_seals_and_a_rod, (keeper, mechanic) => {
    sale = sell(keeper, shop, "R-17", [(seal, 2)]).int_at("id")
    replies = race(
      () => keeper.delete("/reports/{sale}"),
      () => fit(mechanic, borehole, shop, "R-17", [(rod, 2)]),
    )
    outcome = (replies.0.status(), replies.1.status(), seals_and_rods())
    expect outcome == (204, 409, (4, 1)) or outcome == (409, 201, (2, 1))
  })
}

// ## A fitting's date
// A scene begins on 2027-03-01.

test "a new fitting is dated from 2000 until tomorrow" {
  with_shop((_, mechanic) => {
    for on in ["9999-12-31", "2072-03-01", "2027-03-03", "1999-12-31", "0001-01-01"] {
      reply = fit(mechanic, borehole, shop, on, [(seal, 1)], on)
      expect reply.status() == 400 and reply.text_at("field") == "fitted_on"
    }

    expect on_hand(shop, seal) == 10
    for on in ["2027-03-02", "2000-01-01"] {
      expect fit(mechanic, borehole, shop, on, [(seal, 1)], on).status() == 201
    }

    expect on_hand(shop, seal) == 8
  })
}

test "at any hour of any day, a fitting is saved just if its date could be true" (seed: u32) {
  with_shop((_, mechanic) => {
    var rng = random.new(seed), saved = 0
    (start, earliest) =
      (Date { year: 2027, month: 3, day: 1 }, Date { year: 2000, month: 1, day: 1 })
    hours = rng.below(24 * 800)
    scenarios.move_clock(1h * hours)
    today = start.day_number() + (9 + hours) / 24
    for receipt in 1..=10 {
      near = if rng.below(3) == 0 { earliest.day_number() } else { today }
      on = near + (rng.below(7) - 3) * if rng.below(4) == 0 { rng.below(100_000) } else { 1 }
      could_be_true = earliest.day_number() <= on <= today + 1
      reply = fit(mechanic, borehole, shop, "{receipt}", [(seal, 1)], "{Date.from_day_number(on)}")
      expect reply.status() == if could_be_true { 201 } else { 400 }
      if could_be_true { saved += 1 }
    }

    expect on_hand(shop, seal) == 10 - saved
  })
}
