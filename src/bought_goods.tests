// What becomes of goods that a buyer has placed, when the plan changes under them. The scene is
// that of palma.tests.
import json
import keys { KeyChecks }
import server/scenarios { Reply, wait }
import ./march { at, on }
import ./palma { Setting, at_sea, lane_to_genoa, with_placed_line }
import ./scenes { Voyage, add_lane, new_lines, refusal, skip_to }

with scenarios, Keys, KeyChecks = scenes.test_keys()

fn stay(arrives_at: Moment) -> json.Writer {
  json.object().put("arrives_at", arrives_at).put("departs_at", arrives_at + 10h)
}

fn Voyage.skip_palma(self) -> Reply { @keeper.post("/calls/1/skip", "") }

fn Voyage.calls_and_lines(self) -> (Text, Text) {
  (@buyer.get("/ships/1/calls").json_at("items"), @buyer.get("/lines").json_at("items"))
}

// ## Goods that may be aboard

test "a stay isn't extended past the expiry of goods that may be aboard, until their receipt" {
  with_placed_line(Setting { expiry_day: 2 }, ship => {
    before = ship.calls_and_lines()
    longer = json.object().put("departs_at", at(3, 6)).finish()
    refused = ship.keeper.patch("/calls/1", longer)
    expect refused.status() == 409 and refused.text_at("code") == "receipt_due"
    expect refused.contains("Line 1 ") and refused.contains("not_aboard")
    expect ship.calls_and_lines() == before

    expect ship.receive(1, 50).text_at("line.status") == "loaded"
    accepted = ship.keeper.patch("/calls/1", longer)
    expect accepted.status() == 200 and new_lines(accepted) == ""
  })
}

test "goods that may be aboard only leave their call if a revision says that they aren't" {
  with_placed_line(Setting { has_lane: true }, ship => {
    expect refusal(ship.skip_palma()) == "409 receipt_due"
    expect refusal(ship.set_limit(1, 3)) == "409 receipt_due"
    expect new_lines(ship.set_limit(1, 5)) == ""

    before = ship.calls_and_lines()
    changes = `"skip":[1],"change":[{"id":2,"to":{"pallet_limit":12}}]`
    expect refusal(ship.keeper.post("/ships/1/itinerary", "\{{changes}\}")) == "409 receipt_due"
    expect ship.calls_and_lines() == before

    revised = ship.keeper.post("/ships/1/itinerary", "\{{changes},\"not_aboard\":true\}")
    expect new_lines(revised) == "to_forward 50 at 2"
    expect revised.text_at("new_lines.0.cause") == "call_skipped"
  })
}

test "it's the arrival before the change that says whether goods may be aboard" {
  with_placed_line(Setting {}, ship => {
    expect refusal(ship.keeper.patch("/calls/1", stay(at(26, 8)).finish())) == "409 receipt_due"
  })
}

test "a call that wasn't due yet may turn out to have been earlier" {
  with_placed_line(at_sea, ship => {
    expect new_lines(ship.keeper.patch("/calls/1", stay(at(1, 8)).finish())) == "to_buy 50 at 2"
  })
}

test "goods that may be aboard need their receipt even after the ship has left" {
  with_placed_line(at_sea, ship => {
    skip_to(at(5, 9))
    expect refusal(ship.skip_palma()) == "409 receipt_due"
  })
}

test "while the ship is in, proposals may still move, and so may goods that aren't aboard" {
  with_placed_line(Setting {}, ship => {
    expect new_lines(ship.order(20)) == "to_buy 20 at 1"
    expect new_lines(ship.set_limit(1, 5)) == "to_buy 20 at 2"

    news = json.object().put("ready_at", at(2, 0)).put("not_aboard", true)
    missed = ship.buyer.post("/lines/1/delay", news.finish())
    expect new_lines(missed) == "to_buy 50 at 1"
  })
}

// ## Which way is chosen

test "stranded goods that expire before they're needed aren't forwarded, if others would last" {
  with_placed_line(Setting { ..at_sea, has_lane: true, expiry_day: 7 }, ship => {
    skipped = ship.skip_palma()
    expect new_lines(skipped) == "to_buy 50 at 2"
    expect skipped.text_at("new_lines.0.goods.expires_on") == "{on(37)}"
    expect skipped.text_at("new_lines.0.ashore.expires_on") == "{on(7)}"
    expect new_lines(ship.set_limit(2, 20)) == ""
  })
}

test "stranded goods are forwarded if they last, or if nothing else does" {
  (expiry_day, genoa_shelf_life) = each((21, 30), (7, 10))
  with_placed_line(Setting { ..at_sea, has_lane: true, expiry_day, genoa_shelf_life }, ship => {
    expect new_lines(ship.skip_palma()) == "to_forward 50 at 2"
  })
}

test "stranded goods wait for a later call in their own port, rather than being forwarded" {
  with_placed_line(Setting { ..at_sea, has_lane: true }, ship => {
    _ = ship.add_call(1, 10)
    expect new_lines(ship.skip_palma()) == "placed 50 at 3"
  })
}

// ## Proposals that give way

test "goods are loaded after all if their call is moved too early, and then back" {
  has_lane = each(true, false)
  with_placed_line(Setting { ..at_sea, has_lane }, ship => {
    first_lot = ship.buyer.get("/lines/1").json_at("goods")
    early = ship.keeper.patch("/calls/1", stay(at(3, 8)).finish())
    expect new_lines(early) == if has_lane { "to_forward 50 at 2" } else { "to_buy 50 at 1" }

    back = ship.keeper.patch("/calls/1", stay(at(4, 8)).finish())
    expect new_lines(back) == "placed 50 at 1" and ship.open_lines() == "placed 50 at 1"
    expect back.text_at("new_lines.0.cause") == "goods_recovered"
    expect back.json_at("new_lines.0.goods") == first_lot
    expect back.json_at("new_lines.0.ashore") == "null"
  })
}

test "a proposal gives way to its stranded goods once there's room for all of them" {
  with_placed_line(at_sea, ship => {
    expect new_lines(ship.set_limit(1, 0)) == "to_buy 50 at 2"
    expect new_lines(ship.set_limit(1, 4)) == ""
    raised = ship.set_limit(1, 5)
    expect new_lines(raised) == "placed 50 at 1"
    expect raised.text_at("new_lines.0.cause") == "goods_recovered"
  })
}

test "a shortage gets free room ahead of a proposal that would give way" {
  with_placed_line(at_sea, ship => {
    _ = ship.set_limit(1, 0)
    expect new_lines(ship.order(50, by_day: 5)) == "shortage 50"
    raised = ship.set_limit(1, 5)
    expect new_lines(raised) == "to_buy 50 at 1" and raised.int_at("new_lines.0.order_id") == 2
    expect ship.open_lines() == "to_buy 50 at 2, to_buy 50 at 1"
  })
}

test "a new lane turns a purchase into freight, unless a buyer has placed it" {
  is_placed = each(false, true)
  with_placed_line(at_sea, ship => {
    expect new_lines(ship.skip_palma()) == "to_buy 50 at 2"
    if is_placed {
      expect ship.buy(2, call_id: 2, at(7, 8), expiry_day: 37).status() == 200
    }

    add_lane(ship.buyer, lane_to_genoa)
    wait(3s)
    if is_placed {
      expect ship.open_lines() == "placed 50 at 2"
    } else {
      expect ship.open_lines() == "to_forward 50 at 2"
      expect ship.buyer.get("/lines/3").text_at("cause") == "goods_recovered"
    }
  })
}

// ## Writing goods off

fn Voyage.write_off(self, line_id: Int) -> Reply { @buyer.post("/lines/{line_id}/write-off", "") }

fn expect_written_off(reply: Reply, planned: Str) {
  expect reply.status() == 200 and reply.text_at("line.status") == "replaced"
  expect new_lines(reply) == planned and reply.text_at("new_lines.0.cause") == "written_off"
  expect reply.json_at("new_lines.0.ashore") == "null"
}

test "stranded goods that are written off don't come back when the ship calls at their port" {
  with_placed_line(Setting { ..at_sea, run_out_day: 6 }, ship => {
    skipped = ship.skip_palma()
    expect new_lines(skipped) == "shortage 50" and skipped.int_at("new_lines.0.ashore.port_id") == 1
    expect_written_off(ship.write_off(2), "shortage 50")
    expect new_lines(ship.add_call(1, 5)) == "to_buy 50 at 3"
  })
}

test "a buyer can write off a placed line, once" {
  with_placed_line(at_sea, ship => {
    expect ship.keeper.post("/lines/1/write-off", "").status() == 403
    expect_written_off(ship.write_off(1), "to_buy 50 at 1")
    expect refusal(ship.write_off(2)) == "409 nothing_bought"
    expect refusal(ship.write_off(1)) == "409 line_closed"
  })
}

test "goods that may be aboard can't be written off" {
  with_placed_line(Setting {}, ship => { expect refusal(ship.write_off(1)) == "409 receipt_due" })
}

test "writing off one of an order's lines leaves the others their goods" {
  with_placed_line(Setting { ..at_sea, has_lane: true }, ship => {
    expect new_lines(ship.set_limit(1, 3)) == "placed 30 at 1, to_forward 20 at 2"
    expect_written_off(ship.write_off(3), "to_buy 20 at 2")
    expect new_lines(ship.set_limit(1, 10)) == ""
    expect ship.open_lines() == "placed 30 at 1, to_buy 20 at 2"
  })
}

test "the rest of a short delivery still isn't proposed for the same call once it's written off" {
  with_placed_line(Setting { has_lane: true }, ship => {
    rest = ship.receive(1, 30, "ashore")
    expect new_lines(rest) == "to_forward 20 at 2"
    expect_written_off(ship.write_off(rest.int_at("new_lines.0.id")), "to_buy 20 at 2")
  })
}
