import json
import keys { KeyChecks }
import server/scenarios
import ./march { at, on }
import ./palma { Setting, with_placed_line }
import ./scenes { Lane, add_lane, new_lines, refusal, skip_to, with_voyage }

with scenarios, Keys, KeyChecks = scenes.test_keys()

fn ready(moment: Moment) -> Text { json.object().put("ready_at", moment).finish() }

test "a buyer places a line once" {
  with_voyage(ship => {
    _ = ship.order(30)
    body = `{"supplier_id":1,"ready_at":"2027-03-03T08:00:00Z","expires_on":"2027-03-03"}`
    expect ship.keeper.post("/lines/1/purchase", body).status() == 403
    placed = ship.buyer.post("/lines/1/purchase", body)
    expect placed.text_at("line.status") == "placed" and placed.json_at("line.act_by") == "null"
    expect placed.text_at("line.goods.expires_on") == "2027-03-03" and new_lines(placed) == ""
    expect refusal(ship.buy(1)) == "409 already_placed"
  })
}

test "terms that break a rule are refused" {
  with_voyage(ship => {
    _ = (ship.order(30, by_day: 6), ship.order(170))
    expect refusal(ship.buy(1, call_id: 1, at(3, 18))) == "409 cannot_reach"
    expect refusal(ship.buy(1, supplier_id: 2)) == "409 cannot_reach"
    expect refusal(ship.buy(1, call_id: 1, at(3, 8), expiry_day: 2)) == "409 expires_first"
    expect refusal(ship.buy(1, call_id: 2, at(5, 8))) == "409 over_limit"
    expect refusal(ship.buy(1, call_id: 3, at(7, 8))) == "409 after_run_out"
    expect refusal(ship.buyer.post("/lines/1/freight", ready(at(3, 8)))) == "409 nothing_ashore"
    expect ship.buy(1).status() == 200
  })
}

test "a buyer can't place a line on a call that the ship has left" {
  with_voyage(ship => {
    skip_to(at(3, 18))
    expect new_lines(ship.order(30)) == "to_buy 30 at 2"
    expect refusal(ship.buy(1, call_id: 1, at(3, 8))) == "409 call_over"
    expect ship.open_lines() == "to_buy 30 at 2"
  })
}

test "a buyer can find goods for a shortage, or move a line and so free its room" {
  with_voyage(ship => {
    _ = (ship.order(100), ship.hold(1), ship.order(20, by_day: 4))
    expect ship.buy(2).status() == 400
    expect new_lines(ship.buy(1, call_id: 2, at(5, 8))) == "to_buy 20 at 1"

    expect ship.buyer.delete("/suppliers/1/offers/1").status() == 204
    line_id = ship.order(10, by_day: 4).int_at("new_lines.1.id")
    expect ship.buy(line_id, call_id: 1, at(3, 8)).text_at("line.status") == "placed"
  })
}

test "bought goods chase the ship when it skips their port" {
  with_voyage(ship => {
    _ = (ship.order(30), ship.buy(1))
    skipped = ship.keeper.post("/calls/1/skip", "")
    expect new_lines(skipped) == "to_forward 30 at 3"
    expect skipped.int_at("new_lines.0.ashore.port_id") == 1
    expect refusal(ship.buy(1)) == "409 line_closed"
    expect refusal(ship.buy(2, call_id: 1, at(3, 8))) == "409 call_skipped"

    expect ship.buyer.post("/lines/2/freight", ready(at(3, 7))).status() == 400
    expect refusal(ship.buyer.post("/lines/2/freight", ready(at(7, 18)))) == "409 cannot_reach"
    sent = ship.buyer.post("/lines/2/freight", ready(at(6, 0)))
    expect sent.text_at("line.status") == "placed" and sent.int_at("line.goods.port_id") == 3

    // They're on their way to port 3 now, and no lane leads on from there.
    again = ship.keeper.post("/calls/3/skip", "")
    expect new_lines(again) == "to_buy 30 at 2" and again.int_at("new_lines.0.ashore.port_id") == 3
  })
}

test "goods that would expire on the way are bought again" {
  with_voyage(ship => {
    _ = (ship.order(30), ship.buy(1, call_id: 1, at(3, 8), expiry_day: 6))
    expect new_lines(ship.keeper.post("/calls/1/skip", "")) == "to_buy 30 at 2"
  })
}

test "a delay replans a line only if it would miss the ship" {
  with_voyage(ship => {
    _ = ship.order(30)
    expect refusal(ship.buyer.post("/lines/1/delay", ready(at(3, 17)))) == "409 not_placed"
    _ = ship.buy(1)
    expect ship.buyer.post("/lines/1/delay", ready(at(3, 7))).status() == 400
    expect new_lines(ship.buyer.post("/lines/1/delay", ready(at(3, 17)))) == ""

    missed = ship.buyer.post("/lines/1/delay", ready(at(4, 0)))
    expect missed.text_at("line.status") == "replaced" and new_lines(missed) == "to_forward 30 at 3"
  })
}

test "lanes aren't chained, but a buyer may book freight where there's no lane" {
  with_placed_line(Setting {}, ship => {
    expect ship.buyer.delete("/suppliers/2/offers/1").status() == 204
    nice = ship.buyer.post("/ports", `{"name":"Nice"}`).int_at("id")
    add_lane(ship.buyer, Lane { from: 1, to: nice, hours: 1 })
    add_lane(ship.buyer, Lane { from: nice, to: 2, hours: 1 })
    expect new_lines(ship.receive(1, 30, "ashore")) == "shortage 20"

    freight = json.object().put("call_id", 2).put("ready_at", at(6, 8)).finish()
    sent = ship.buyer.post("/lines/2/freight", freight)
    expect sent.status() == 200 and ship.open_lines() == "placed 20 at 2"
    expect sent.text_at("line.goods.expires_on") == "{on(31)}"
  })
}
