import keys { KeyChecks }
import server/scenarios
import ./march { at }
import ./scenes { new_lines, refusal, skip_to, with_voyage }

with scenarios, Keys, KeyChecks = scenes.test_keys()

test "a placed line is received once, and only after the ship has docked" {
  with_voyage(ship => {
    _ = (ship.order(30), ship.order(5))
    expect refusal(ship.receive(1, 30)) == "409 not_placed"
    _ = (ship.buy(1), ship.buy(2))
    expect refusal(ship.receive(1, 30)) == "409 not_docked"

    skip_to(at(3, 8))
    expect ship.buyer.post("/lines/1/receipt", `{"quantity":30}`).status() == 403
    expect ship.receive(1, 31).status() == 400 and ship.receive(1, -1).status() == 400
    expect ship.receive(1, 29).status() == 400
    expect ship.receive(1, 30).text_at("line.status") == "loaded"
    expect refusal(ship.receive(1, 30)) == "409 line_closed"
    expect ship.buyer.get("/orders/1").int_at("received") == 30

    skip_to(at(4, 12))
    expect ship.receive(2, 5).text_at("line.status") == "loaded"
  })
}

test "the rest of a short delivery is forwarded, bought again or flagged" {
  with_voyage(ship => {
    _ = (ship.order(30), ship.order(30), ship.order(30, by_day: 4))
    for line_id in 1..=3 { _ = ship.buy(line_id) }
    skip_to(at(3, 9))

    left_behind = ship.receive(1, 12, "ashore")
    expect left_behind.text_at("line.status") == "replaced"
      and left_behind.int_at("line.pallets") == 2
    expect new_lines(left_behind) == "to_forward 18 at 3"
    expect left_behind.int_at("new_lines.0.replaces") == 1
    expect left_behind.text_at("new_lines.0.cause") == "short_delivery"
    expect new_lines(ship.receive(2, 0, "lost")) == "to_buy 30 at 2"
    expect new_lines(ship.receive(3, 29, "ashore")) == "shortage 1"

    // The ship is still docked, but the call that came up short isn't tried again.
    expect new_lines(ship.set_limit(1, 20)) == ""
    order = ship.buyer.get("/orders/3")
    expect order.int_at("received") == 29 and order.int_at("short") == 1
  })
}

test "what's aboard uses up a call's limit, and the call can't be undone" {
  with_voyage(ship => {
    _ = (ship.order(61), ship.buy(1))
    _ = ship.buyer.put("/suppliers/1/offers/1", `{"lead_hours":1,"shelf_life_days":20}`)
    skip_to(at(3, 9))
    _ = ship.receive(1, 61)
    expect new_lines(ship.order(50)) == "to_buy 30 at 1, to_buy 20 at 2"

    expect refusal(ship.keeper.post("/calls/1/skip", "")) == "409 already_loaded"
    for change in [`{"pallet_limit":6}`, `{"arrives_at":"2027-03-03T12:00:00Z"}`] {
      expect refusal(ship.keeper.patch("/calls/1", change)) == "409 already_loaded"
    }

    expect new_lines(ship.set_limit(1, 7)) == "to_buy 30 at 2"
  })
}
