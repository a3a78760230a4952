import keys { KeyChecks }
import server/scenarios
import ./scenes { new_ship, new_user, refusal, stock_catalog, with_server }

with scenarios, Keys, KeyChecks = scenes.test_keys()

test "a buyer keeps the catalog, and a ship can only read it" {
  with_server(() => {
    (buyer, keeper) = (new_user("bea", "buyer"), new_user("sam", "storekeeper", new_ship("Aurora")))
    stock_catalog(buyer)
    expect keeper.get("/ports").text_at("items.2.name") == "Genoa"
    expect keeper.get("/items").int_at("items.0.units_per_pallet") == 10
    expect keeper.get("/suppliers").int_at("items.1.port_id") == 2
    expect keeper.post("/ports", `{"name":"Nice"}`).status() == 403
    expect keeper.delete("/lanes/1/3").status() == 403
    expect refusal(buyer.post("/ports", `{"name":"Genoa"}`)) == "409 name_taken"
    expect buyer.post("/suppliers", `{"name":"Lost","port_id":9}`).status() == 404
    expect buyer.post("/items", `{"name":"Air","units_per_pallet":0}`).status() == 400
  })
}

test "offers and lanes can be changed and removed" {
  with_server(() => {
    buyer = new_user("bea", "buyer")
    stock_catalog(buyer)
    expect buyer.put("/suppliers/1/offers/1", `{"lead_hours":5,"shelf_life_days":3}`).status()
      == 204
    expect buyer.put("/suppliers/1/offers/9", `{"lead_hours":5,"shelf_life_days":3}`).status()
      == 404
    expect buyer.delete("/suppliers/2/offers/1").status() == 204
    expect buyer.get("/offers").int_at("items.0.lead_hours") == 5
    expect buyer.get("/offers").int_at("items.1.supplier_id") == 3

    expect buyer.put("/lanes/1/3", `{"transit_hours":7}`).status() == 204
    expect buyer.put("/lanes/1/1", `{"transit_hours":7}`).status() == 400
    expect buyer.put("/lanes/1/2", `{"transit_hours":-1}`).status() == 400
    expect buyer.get("/lanes").int_at("items.0.transit_hours") == 7
    expect buyer.delete("/lanes/1/3").status() == 204 and buyer.delete("/lanes/1/3").status() == 404
  })
}
