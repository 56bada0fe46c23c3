import keys
import server/scenarios
import ./scene { add, admin, community, named, pump, with_server }

with scenarios, Keys, keys.KeyChecks = scene.fake_keys()

test "a community's travel times are replaced together, or not at all" {
  with_server(() => {
    (near, far) = (add("/shops", named("Near")), add("/shops", named("Far")))
    path = "/communities/{add("/communities", community("Mpale", 300, [(far, 90), (near, 10)]))}"
    expect admin().get(path).int_at("travel_times.0.shop_id") == near

    bad: List<List<(Int, Int)>> = [[(99, 5)], [(near, 5), (near, 6)], [(near, -1)]]
    for times in bad {
      expect admin().put(path, community("Mpale", 1, times)).status() == 400
    }

    expect admin().get(path).int_at("travel_times.size") == 2
    expect admin().get(path).int_at("people") == 300

    expect admin().put(path, community("Mpale", 350, [(far, 45)])).status() == 204
    expect admin().get(path).json_at("travel_times") == `[{"shop_id":2,"minutes":45}]`
    expect admin().put("/communities/99", community("Mpale", 1, [(far, 45)])).status() == 404
  })
}

test "a pump has a known community and model, and can be retired" {
  with_server(() => {
    (home, model) =
      (add("/communities", community("Mpale", 300, [])), add("/models", named("Afridev")))
    expect admin().post("/pumps", pump(99, model)).text_at("code") == "unknown_community"
    expect admin().post("/pumps", pump(home, 99)).text_at("code") == "unknown_model"

    id = add("/pumps", pump(home, model))
    expect admin().put("/pumps/{id}", pump(home, model, is_retired: true)).status() == 204
    expect admin().get("/pumps").json_at("items.0.is_retired") == "true"
  })
}

test "the travel limit is an hour until it's changed" {
  with_server(() => {
    expect admin().get("/travel-limit").int_at("minutes") == 60
    expect admin().put("/travel-limit", `{"minutes":90}`).status() == 204
    expect admin().get("/travel-limit").int_at("minutes") == 90
  })
}
