import keys
import server/scenarios { anonymous }
import ./scenes { new_ship, new_user, admin, refusal, with_server }

with scenarios, Keys, keys.KeyChecks = scenes.test_keys()

test "the admin adds ships, each with its own name" {
  with_server(() => {
    expect anonymous().post("/ships", `{"name":"Aurora"}`).status() == 401
    expect new_user("bea", "buyer").post("/ships", `{"name":"Aurora"}`).status() == 403
    expect admin().post("/ships", `{"name":"Aurora"}`).status() == 201
    expect refusal(admin().post("/ships", `{"name":"Aurora"}`)) == "409 name_taken"
    expect admin().post("/ships", `{"name":""}`).status() == 400
  })
}

test "a buyer sees the fleet, and the crew only their own ship" {
  with_server(() => {
    (_, borealis) = (new_ship("Aurora"), new_ship("Borealis"))
    expect new_user("bea", "buyer").get("/ships").int_at("items.size") == 2
    seen = new_user("cal", "crew", borealis).get("/ships")
    expect seen.int_at("items.size") == 1 and seen.text_at("items.0.name") == "Borealis"
  })
}
