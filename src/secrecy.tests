// A ship's supplies could leak through a count, an order or a refusal. So a scene is played in two
// worlds, and someone on another ship has to be sent the very same replies in both.
import keys { KeyChecks }
import server/scenarios { TestClient }
import server/two_worlds
import ./scenes { Voyage, call_json, new_ship, new_user, stock_catalog, with_server }

with scenarios, Keys, KeyChecks = scenes.test_keys()

// Both ships call at port 1 on the 3rd and at port 3 on the 7th, and have bought milk in port 1.
fn set_up_ships() -> (Voyage, TestClient) {
  buyer = new_user("bea", "buyer")
  stock_catalog(buyer)
  [aurora, borealis] = ["Aurora", "Borealis"].map(name => {
    id = new_ship(name)
    keeper = new_user("{name} storekeeper", "storekeeper", id)
    for (port, day) in [(1, 3), (3, 7)] {
      expect keeper.post("/ships/{id}/calls", call_json(port, day)).status() == 201
    }

    ship = Voyage { buyer, keeper, crew: new_user("{name} crew", "crew", id) }
    order = `{"item_id":1,"quantity":30,"runs_out_on":"2027-03-09"}`
    expect ship.buy(keeper.post("/ships/{id}/orders", order).int_at("new_lines.0.id")).status()
      == 200
    ship
  }) else panic("there are two ships")

  (aurora, borealis.keeper)
}

// In one world Aurora fills a call and skips another. In the other it cancels an order, and has a
// shortage. Ids count up across the fleet, so the two add as many rows as each other.
test "another ship's storekeeper can't tell what became of a ship's orders and calls" {
  set_time_limit(10m)
  two_worlds.run(with_server, worlds => {
    (ship, outsider) = set_up_ships()
    _ = worlds.secretly_either(
      owner: ship.keeper,
      outsiders: [outsider],
      () => {
        expect ship.keeper.post("/calls/2/skip", "").status() == 200
        ship.order(70)
      },
      () => {
        expect ship.keeper.post("/orders/1/cancel", "").status() == 200
        ship.order(5, by_day: 2)
      },
    )

    for line_id in [1, 3] {
      _ = outsider.post("/lines/{line_id}/receipt", `{"quantity":5}`)
      _ = outsider.patch("/lines/{line_id}/receipt", `{"quantity":5}`)
    }

    worlds.also_get(["/lines?status=shortage", "/lines?limit=1", "/loading-lists?limit=1"])
  })
}
