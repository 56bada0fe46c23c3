import keys
import random
import tasks
import server/scenarios { Reply }
import ./samples
import ./scene { add, add_mechanic, admin, lines, named, rated_repair, repair, with_server }

with scenarios, Keys, keys.KeyChecks = scene.fake_keys()

test "only a coordinator adds a part, and its name is its own" {
  with_server(() => {
    expect add_mechanic("mphatso").post("/parts", named("U-seal")).status() == 403
    _ = add("/parts", named("U-seal"))
    expect admin().post("/parts", named("U-seal")).text_at("code") == "name_taken"
    expect admin().post("/parts", named(" ")).status() == 400
  })
}

test "a part can't be added again in another case, or with spaces at its ends" {
  with_server(() => {
    _ = add("/parts", named("seal"))
    for name in ["Seal", "seal ", " SEAL"] {
      reply = admin().post("/parts", named(name))
      expect reply.status() == 409 and reply.text_at("code") == "name_taken"
    }

    expect add("/parts", named("seals")) > 1
  })
}

test "only parts' names are alike in another case, and a name is saved as it's sent" {
  with_server(() => {
    scene.add_seals_district()
    _ = add("/shops", named("a"))
    _ = add("/models", named("afridev"))
    _ = add("/parts", named(" Rod "))
    expect admin().get("/parts").text_at("items.1.name") == " Rod "

    for reply in [admin().post("/shops", named("A")), admin().post("/parts", named("rod"))] {
      expect reply.status() == 409 and reply.text_at("code") == "name_taken"
    }
  })
}

test "of a name's spellings that are sent at once, just one becomes a part" (seed: u32) {
  with_server(() => {
    var rng = random.new(seed)
    names = ["u seal", "u  seal", "useal", "u seal\t", "u séal", "u sÉal", "u_seal", "u%"]
    for name in names {
      spellings = List.filled_by(3, _ => {
        var spelling = " ".repeat(rng.below(3))
        for letter in name.chars {
          spelling += if rng.below(2) == 0 { "{letter}".upper_ascii() } else { "{letter}" }
        }

        spelling + " ".repeat(rng.below(3))
      })

      statuses = tasks.map_index(3, at => admin().post("/parts", named(spellings[at])).status())
      expect statuses.sorted() == [201, 409, 409]
    }
  })
}

test "a repair's parts list can be read, replaced and removed" {
  with_server(() => {
    (seal, rod) = (add("/parts", named("U-seal")), add("/parts", named("Rod")))
    model = "/models/{add("/models", named("Afridev"))}"
    id = add("{model}/repairs", repair("Plunger", [(rod, 1), (seal, 2)]))
    expect admin().get(model).json_at("repairs.0.parts") == lines([(seal, 2), (rod, 1)])

    expect admin().put("/repairs/{id}", repair("Seals", [(seal, 3)])).status() == 204
    expect admin().get(model).text_at("repairs.0.name") == "Seals"
    expect admin().get(model).json_at("repairs.0.parts") == lines([(seal, 3)])

    expect admin().delete("/repairs/{id}").status() == 204
    expect admin().get(model).int_at("repairs.size") == 0
    expect admin().put("/repairs/{id}", repair("Seals", [(seal, 3)])).status() == 404
  })
}

test "a repair's rate starts at 0, and is kept until another is given" {
  with_server(() => {
    kit = [(add("/parts", named("U-seal")), 2)]
    model = "/models/{add("/models", named("Afridev"))}"
    path = "/repairs/{add("{model}/repairs", rated_repair("New seals", kit, 100))}"
    _ = add("{model}/repairs", repair("Overhaul", kit))
    expect admin().put(path, repair("Seals", kit)).status() == 204
    expect admin().get(model).int_at("repairs.0.per_100_pumps") == 100

    for rate in [0, 10_000] {
      expect admin().put(path, rated_repair("Seals", kit, rate)).status() == 204
      expect admin().get(model).int_at("repairs.0.per_100_pumps") == rate
    }

    expect admin().get(model).int_at("repairs.1.per_100_pumps") == 0
  })
}

test "a rate of null keeps the one that the repair has" {
  with_server(() => {
    scene.add_seals_district(mpale_pumps: 1, chiwe_pumps: 1)
    body = `{"name":"New seals","parts":[{"part_id":1,"quantity":2}],"per_100_pumps":null}`
    expect admin().put("/repairs/1", body).status() == 204
    expect admin().get("/models/1").int_at("repairs.0.per_100_pumps") == 100
  })
}

test "a rate is a whole number from 0 to 10,000" {
  with_server(() => {
    kit = [(add("/parts", named("U-seal")), 2)]
    repairs = "/models/{add("/models", named("Afridev"))}/repairs"
    id = add(repairs, repair("New seals", kit))
    for rate in ["-1", "10001", "1.5"] {
      body = rated_repair("Seals", kit, 77).replace("77", rate)
      expect admin().post(repairs, body).status() == 400
      expect admin().put("/repairs/{id}", body).status() == 400
    }
  })
}

test "a repair has up to 100 parts" {
  with_server(() => {
    parts = List.filled_by(101, n => (add("/parts", named("Part {n}")), 1))
    path = "/models/{add("/models", named("Afridev"))}/repairs"
    expect admin().post(path, repair("Overhaul", parts)).status() == 400
    expect admin().post(path, repair("Overhaul", parts[..100])).status() == 201
  })
}

test "a repair needs known parts, each listed once, and at least one" {
  with_server(() => {
    seal = add("/parts", named("U-seal"))
    model = "/models/{add("/models", named("Afridev"))}"
    bad: List<List<(Int, Int)>> = [[], [(seal, 0)], [(seal, 1), (seal, 1)], [(99, 1)]]
    for parts in bad {
      expect admin().post("{model}/repairs", repair("Seals", parts)).status() == 400
    }

    expect admin().get(model).int_at("repairs.size") == 0
  })
}

test "a repair can't be renamed to a name that its model has" {
  with_server(() => {
    (seal, rod) = (add("/parts", named("U-seal")), add("/parts", named("Rod")))
    model = "/models/{add("/models", named("Afridev"))}"
    _ = add("{model}/repairs", repair("New seals", [(seal, 2)]))
    second = "/repairs/{add("{model}/repairs", repair("New rod", [(rod, 1)]))}"
    before = admin().get(model).body

    refused = admin().put(second, repair("New seals", [(seal, 3)]))
    expect refused.status() == 409 and refused.text_at("code") == "name_taken"
    expect admin().get(model).body == before
    expect admin().put(second, repair("New rod", [(rod, 2)])).status() == 204

    _ = add("/models/{add("/models", named("Malda"))}/repairs", repair("Valve", [(seal, 1)]))
    expect admin().put(second, repair("Valve", [(rod, 2)])).status() == 204
  })
}

// Adds something that's called "Same", or renames a repair to that.
fn ask_for_same_name(path: Str) -> Reply {
  body = if path.contains("repairs") { repair("Same", [(samples.seal, 1)]) } else { named("Same") }
  if path.starts_with("/repairs") { admin().put(path, body) } else { admin().post(path, body) }
}

test "of any two requests for one name, even at once, the loser is told that it's taken" {
  set_time_limit(3m)
  with_server(() => {
    kit = [(add("/parts", named("U-seal")), 1)]
    repairs = "/models/{add("/models", named("Afridev"))}/repairs"
    for name in ["One", "Two"] { _ = add(repairs, repair(name, kit)) }

    paths = each(
      ["/parts", "/parts"],
      ["/models", "/models"],
      ["/shops", "/shops"],
      ["/models/1/repairs", "/models/1/repairs"],
      ["/models/1/repairs", "/repairs/1"],
      ["/repairs/1", "/repairs/2"],
    )

    (first, second) =
      scene.race(() => ask_for_same_name(paths[0]), () => ask_for_same_name(paths[1]))
    refused = [first, second].filter(reply => reply.status() >= 300)
    expect refused.map(reply => (reply.status(), reply.text_at("code"))) == [(409, "name_taken")]
  })
}
