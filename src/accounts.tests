import keys
import tasks
import server/scenarios { Reply, TestClient, anonymous }
import server/test_db
import ./scene { add, add_mechanic, add_shopkeeper, admin, named, with_server }

with scenarios, Keys, keys.KeyChecks = scene.fake_keys()

test "only a coordinator hands out tokens, and a new token ends the last one" {
  with_server(() => {
    mphatso = add_mechanic("mphatso")
    expect anonymous().post("/accounts/2/token", "").status() == 401
    expect mphatso.post("/accounts/2/token", "").status() == 403
    expect admin().post("/accounts/2/token", "").status() == 201
    expect mphatso.post("/accounts/2/token", "").status() == 401
  })
}

test "a shopkeeper has a shop, and nobody else does" {
  with_server(() => {
    shop = add("/shops", named("Mpale"))
    expect add_shopkeeper("grace", shop).get("/me").int_at("shop_id") == shop

    expect admin().post("/accounts", `{"name":"a","role":"shopkeeper"}`).status() == 400
    expect admin().post("/accounts", `{"name":"a","role":"shopkeeper","shop_id":9}`).status() == 400
    expect admin().post("/accounts", `{"name":"a","role":"mechanic","shop_id":1}`).status() == 400
    expect admin().get("/accounts").int_at("items.size") == 2
  })
}

test "someone whose token was ended can't sign in" {
  with_server(() => {
    mphatso = add_mechanic("mphatso")
    expect mphatso.get("/me").text_at("role") == "mechanic"
    expect admin().delete("/accounts/2/token").status() == 204
    expect mphatso.get("/me").status() == 401
  })
}

test "a coordinator isn't told that ADMIN_TOKEN has been ended or replaced" {
  with_server(() => {
    for reply in [admin().delete("/accounts/1/token"), admin().post("/accounts/1/token", "")] {
      expect reply.status() == 409 and reply.text_at("code") == "token_is_a_setting"
    }

    expect admin().get("/me").int_at("id") == 1
  })
}

fn add_person(role: Role) -> TestClient {
  match role {
    :mechanic => add_mechanic("mphatso")
    :shopkeeper => add_shopkeeper("grace", add("/shops", named("Her shop")))
    :coordinator => scene.add_coordinator("thoko")
  }
}

test "anyone's token stops working exactly when a route says that it was ended or replaced" {
  with_server(() => {
    person = if each(false, true) { admin() } else { add_person(each(Role.all)) }
    id = person.get("/me").int_at("id")
    reply = admin().call(each("DELETE", "POST"), "/accounts/{id}/token", "")
    expect person.get("/me").status() == if reply.status() < 300 { 401 } else { 200 }
  })
}

// Sends a request whose body takes a second to arrive, and has the admin act in the meantime.
fn send_during(person: TestClient, path: Str, body: Str, meanwhile: fn()) -> Reply {
  (reply, _) = tasks.all(
    () => person.with_slow_body(1s).post(path, body),
    () => {
      _ = tasks.sleep(200ms)
      meanwhile()
    },
  )

  reply
}

test "a dismissed coordinator can't get a new token by a request that was on its way" {
  with_server(() => {
    reply = send_during(scene.add_coordinator("thoko"), "/accounts/2/token", `{"wait":1}`, () => {
      expect admin().delete("/accounts/2/token").status() == 204
    })

    expect reply.status() == 401
    expect test_db.rows("select name from account where token_hash is not null") == []
  })
}

test "nothing is saved under a token once it has been ended or replaced" {
  set_time_limit(3m)
  with_server(() => {
    scene.add_district()
    _ = scene.deliver(admin(), 1, "1", [(1, 5)])
    parts = `"parts":[{"part_id":1,"quantity":1}]`
    writes: List<(Role, Text, Text)> = [
      (:coordinator, "/parts", named("Pipe")),
      (:coordinator, "/trips", `{"load":[]}`),
      (:shopkeeper, "/shops/4/deliveries", "\{\"note\":\"2\",{parts}}"),
      (
        :mechanic,
        "/pumps/1/fittings",
        "\{\"shop_id\":1,\"receipt\":\"2\",\"fitted_on\":\"2027-03-01\",{parts}}",
      ),
    ]

    (role, path, body) = each(writes)
    (method, account) = (each("DELETE", "POST"), each(2, 3))
    (person, _) = (add_person(role), add_mechanic("someone else"))
    reply = send_during(person, path, body, () => {
      expect admin().call(method, "/accounts/{account}/token", "").status() < 300
    })

    is_saved = test_db.rows("""
      select 1 from part where id > 3 union select 1 from trip union select 1 from report where id > 1
      """).size
      > 0
    expect (reply.status(), is_saved) == if account == 2 { (401, false) } else { (201, true) }
  })
}

test "a good token isn't called a bad one while the database is down" {
  with_server(() => {
    mphatso = add_mechanic("mphatso")
    scenarios.set_peer("sql", :down)
    expect mphatso.get("/me").status() == 503
    scenarios.set_peer("sql", :ok)
    expect scenarios.becomes_true(1m, () => mphatso.get("/me").status() == 200)
  })
}
