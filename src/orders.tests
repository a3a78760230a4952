import keys { KeyChecks }
import server/scenarios
import ./march { at, on }
import ./palma { Setting, with_placed_line }
import ./scenes { new_lines, refusal, set_offer, skip_to, with_voyage }

with scenarios, Keys, KeyChecks = scenes.test_keys()

test "an order is assigned to a call, with a supplier and a deadline for the buyer" {
  with_voyage(ship => {
    reply = ship.order(95)
    expect reply.status() == 201 and new_lines(reply) == "to_buy 95 at 1"
    expect reply.int_at("new_lines.0.pallets") == 10
    expect reply.int_at("new_lines.0.goods.supplier_id") == 1
    expect reply.text_at("new_lines.0.act_by") == "2027-03-02T18:00:00.000Z"
    expect ship.buyer.get("/orders?ship_id=1").int_at("items.0.planned") == 95
    expect ship.buyer.get("/orders?ship_id=2").int_at("items.size") == 0
  })
}

test "orders fill the calls before their run-out date, and the rest is short" {
  with_voyage(ship => {
    expect new_lines(ship.order(61)) == "to_buy 61 at 1" and ship.hold(1).status() == 200
    expect new_lines(ship.order(150, by_day: 6)) == "to_buy 30 at 1, to_buy 100 at 2, shortage 20"
    order = ship.crew.get("/orders/2")
    expect order.int_at("planned") == 130 and order.int_at("short") == 20
  })
}

test "goods that keep for a day aren't short just because the ship stays overnight" {
  with_voyage(ship => {
    _ = ship.buyer.put("/suppliers/1/offers/1", `{"lead_hours":24,"shelf_life_days":0}`)
    _ = ship.buyer.patch("/calls/1", `{"departs_at":"2027-03-04T06:00:00Z"}`)
    reply = ship.order(30, by_day: 4)
    expect new_lines(reply) == "to_buy 30 at 1"
    expect reply.text_at("new_lines.0.goods.ready_at") == "2027-03-04T00:00:00.000Z"
  })
}

test "only a storekeeper orders, and only what makes sense" {
  with_voyage(ship => {
    body = `{"item_id":1,"quantity":5,"runs_out_on":"2027-03-01"}`
    expect ship.buyer.post("/ships/1/orders", body).status() == 403
    expect ship.crew.post("/ships/1/orders", body).status() == 403
    expect ship.keeper.post("/ships/1/orders", body.replace(":1,", ":2,")).status() == 404
    expect ship.keeper.post("/ships/1/orders", body.replace("03-01", "02-28")).status() == 400
    expect ship.order(0).status() == 400 and ship.order(1_000_001).status() == 400
    expect new_lines(ship.keeper.post("/ships/1/orders", body)) == "shortage 5"

    far_off = body.replace("2027-03-01", "9999-12-31")
    expect new_lines(ship.keeper.post("/ships/1/orders", far_off)) == "to_buy 5 at 3"
  })
}

test "moving the run-out date lets late goods be loaded, without buying them again" {
  with_voyage(ship => {
    _ = (ship.order(30, by_day: 3), ship.buy(1))
    day_late = `{"arrives_at":"2027-03-04T08:00:00Z","departs_at":"2027-03-04T18:00:00Z"}`
    expect new_lines(ship.buyer.patch("/calls/1", day_late)) == "shortage 30"

    later = `{"runs_out_on":"2027-03-04"}`
    expect ship.buyer.patch("/orders/1", later).status() == 403
    expect ship.keeper.patch("/orders/1", `{"runs_out_on":"2027-02-28"}`).status() == 400
    expect new_lines(ship.keeper.patch("/orders/1", later)) == "placed 30 at 1"
  })
}

test "canceling an order gives its room to a shortage" {
  with_voyage(ship => {
    _ = (ship.order(100), ship.hold(1), ship.order(20, by_day: 4))
    expect ship.crew.post("/orders/1/cancel", "").status() == 403
    canceled = ship.keeper.post("/orders/1/cancel", "")
    expect canceled.int_at("order.canceled") == 100 and new_lines(canceled) == "to_buy 20 at 1"
    expect refusal(ship.buy(1)) == "409 line_closed"
  })
}

test "goods that may be aboard can't be canceled until they have a receipt" {
  with_voyage(ship => {
    _ = (ship.order(30), ship.buy(1))
    skip_to(at(3, 9))
    expect refusal(ship.keeper.post("/orders/1/cancel", "")) == "409 receipt_due"
    _ = ship.receive(1, 10, "lost")
    canceled = ship.keeper.post("/orders/1/cancel", "")
    expect canceled.int_at("order.received") == 10 and canceled.int_at("order.canceled") == 20
  })
}

test "each order can use any port that the ship first reaches by its own run-out date" {
  with_voyage(ship => {
    _ = (ship.buyer.delete("/suppliers/1/offers/1"), ship.buyer.delete("/suppliers/2/offers/1"))
    _ = ship.keeper.patch(
      "/calls/3",
      `{"arrives_at":"2027-03-07T23:59:59Z","departs_at":"2027-03-08T09:00:00Z"}`,
    )

    _ = ship.add_call(3, 20)
    for by_day in [6, 7, 5] { _ = ship.order(by_day, by_day) }
    expect ship.open_lines() == "shortage 6, to_buy 7 at 3, shortage 5"

    last_date = `{"runs_out_on":"9999-12-31"}`
    expect new_lines(ship.keeper.patch("/orders/1", last_date)) == "to_buy 6 at 4"
  })
}

test "two lines never share a pallet" {
  with_placed_line(Setting {}, ship => {
    expect ship.set_limit(1, 6).status() == 200
    expect new_lines(ship.order(5, by_day: 21)) == "to_buy 5 at 1"
    expect new_lines(ship.order(5, by_day: 21)) == "to_buy 5 at 2"
    expect ship.buyer.get("/calls/1").int_at("planned_pallets") == 6
  })
}

test "a longer shelf life only counts up to the run-out date" {
  with_placed_line(Setting {}, ship => {
    expect ship.set_limit(1, 5).status() == 200
    second = ship.buyer.post("/suppliers", `{"name":"Creamery","port_id":2}`).int_at("id")
    set_offer(ship.buyer, second, lead_hours: 0, shelf_life_days: 60)
    for (by_day, supplier_id, expiry_day) in [(21, 2, 37), (51, second, 67)] {
      reply = ship.order(10, by_day)
      expect new_lines(reply) == "to_buy 10 at 2"
      expect reply.int_at("new_lines.0.goods.supplier_id") == supplier_id
      expect reply.text_at("new_lines.0.goods.expires_on") == "{on(expiry_day)}"
    }
  })
}
