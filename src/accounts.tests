import keys
import server/scenarios { anonymous }
import ./scene { add_mechanic, admin, named, with_server }

with scenarios, Keys, keys.KeyChecks = scene.fake_keys()

test "only a coordinator hands out tokens, and a new token ends the last one" {
  with_server(() => {
    mphatso = add_mechanic("mphatso")
    expect anonymous().post("/accounts/2/token", "").status() == 401
    expect mphatso.post("/accounts/2/token", "").status() == 403
    expect admin().post("/accounts/2/token", "").status() == 201
    expect mphatso.post("/accounts/2/token", "").status() == 401
  })
}
