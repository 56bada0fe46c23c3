import keys
import server/scenarios
import ./scene { add, add_mechanic, admin, named, with_server }

with scenarios, Keys, keys.KeyChecks = scene.fake_keys()

test "only a coordinator adds a part, and its name is its own" {
  with_server(() => {
    expect add_mechanic("mphatso").post("/parts", named("U-seal")).status() == 403
    _ = add("/parts", named("U-seal"))
    expect admin().post("/parts", named("U-seal")).text_at("code") == "name_taken"
    expect admin().post("/parts", named(" ")).status() == 400
  })
}
