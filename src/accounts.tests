import keys
import server/scenarios
import ./scenes { new_ship, new_user, admin, with_server, with_token }

with scenarios, Keys, keys.KeyChecks = scenes.test_keys()

test "only the admin manages accounts, and a token ends when it's replaced or revoked" {
  with_server(() => {
    (bea, bob) = (new_user("bea", "buyer"), new_user("bob", "buyer"))
    expect admin().get("/accounts").text_at("items.1.name") == "bea"
    expect bea.get("/ships").status() == 200 and bea.get("/accounts").status() == 403
    expect bea.post("/accounts", `{"name":"eve","role":"admin"}`).status() == 403
    expect bea.post("/accounts/1/token", "").status() == 403
    expect bea.delete("/accounts/3/token").status() == 403
    expect admin().post("/accounts/2/token", "").status() == 201
    expect admin().delete("/accounts/3/token").status() == 204
    expect bea.get("/ships").status() == 401 and bob.get("/ships").status() == 401
  })
}

test "the admin's account can have a stored token, and revoking that leaves ADMIN_TOKEN working" {
  with_server(() => {
    stored = with_token("stored", admin().post("/accounts/1/token", "").text_at("token"))
    expect stored.get("/accounts").status() == 200
    expect admin().delete("/accounts/1/token").status() == 204
    expect stored.get("/accounts").status() == 401 and admin().get("/accounts").status() == 200
  })
}

test "those aboard need a ship, and those ashore have none" {
  with_server(() => {
    _ = new_ship("Aurora")
    expect admin().post("/accounts", `{"name":"a","role":"crew"}`).status() == 400
    expect admin().post("/accounts", `{"name":"a","role":"buyer","ship_id":1}`).status() == 400
    expect admin().post("/accounts", `{"name":"a","role":"crew","ship_id":2}`).status() == 404
    expect admin().post("/accounts", `{"name":"a","role":"crew","ship_id":1}`).status() == 201
  })
}
