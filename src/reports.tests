import keys { KeyChecks }
import server/scenarios
import ./march { at }
import ./scenes { lines_at, skip_to, with_voyage }

with scenarios, Keys, KeyChecks = scenes.test_keys()

test "both offices see what each coming call must load" {
  with_voyage(ship => {
    _ = (ship.order(125), ship.keeper.post("/calls/2/skip", ""))
    lists = ship.crew.get("/loading-lists")
    expect lists.body == ship.buyer.get("/loading-lists?ship_id=1").body
    expect lists.int_at("items.size") == 2 and lists.text_at("items.0.port") == "Palma"
    expect lists.int_at("items.0.planned_pallets") == 10
    expect lists.json_at("items.1") == ship.keeper.get("/calls/3").body
    expect lists.text_at("items.1.to_load.0.item") == "Milk"
    expect lists.text_at("items.1.to_load.0.supplier") == "Genoa Dairy"
    expect lists.int_at("items.1.to_load.0.line.quantity") == 25

    after = ship.buyer.get("/loading-lists?limit=1").text_at("next")
    expect ship.buyer.get("/loading-lists?after={after}").text_at("items.0.port") == "Genoa"
    expect ship.buyer.get("/loading-lists?ship_id=2").int_at("items.size") == 0
  })
}

test "a call that's over stays listed until the crew has reported on it" {
  with_voyage(ship => {
    _ = (ship.order(30), ship.buy(1))
    skip_to(at(4, 0))
    expect ship.buyer.get("/loading-lists").int_at("items.0.call.id") == 1
    _ = ship.receive(1, 30)
    expect ship.buyer.get("/loading-lists").int_at("items.0.call.id") == 2

    done = ship.buyer.get("/calls/1")
    expect done.int_at("loaded_pallets") == 3 and done.int_at("planned_pallets") == 0
    expect done.int_at("to_load.size") == 0
  })
}

test "lines are listed by order, call and status" {
  with_voyage(ship => {
    _ = (ship.order(30), ship.order(20, by_day: 4), ship.keeper.post("/calls/1/skip", ""))
    expect lines_at(ship.crew.get("/lines?order_id=1"), "items")
      == "replaced 30 at 1, to_buy 30 at 2"
    expect lines_at(ship.crew.get("/lines?call_id=2"), "items") == "to_buy 30 at 2"
    expect lines_at(ship.buyer.get("/lines?status=shortage&status=to_buy&ship_id=1"), "items")
      == "shortage 20, to_buy 30 at 2"
    expect ship.crew.get("/lines/3").int_at("replaces") == 2
    expect ship.crew.get("/lines?status=sunk").status() == 400
  })
}
