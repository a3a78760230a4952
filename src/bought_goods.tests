// What becomes of goods that a buyer has placed, when the plan changes under them.
import json
import keys { KeyChecks }
import server/scenarios { Reply, wait }
import ./march { at, on }
import ./scenes { Voyage, new_lines, new_ship, new_user, refusal, skip_to, with_server }

with scenarios, Keys, KeyChecks = scenes.test_keys()

// ## The scene

fn stay(arrives_at: Moment) -> json.Writer {
  json.object().put("arrives_at", arrives_at).put("departs_at", arrives_at + 10h)
}

fn Voyage.add_call(self, port_id: Int, arrives_at: Moment) -> Reply {
  body = stay(arrives_at).put("port_id", port_id).put("pallet_limit", 10)
  @buyer.post("/ships/1/calls", body.finish())
}

fn Voyage.set_limit(self, call_id: Int, limit: Int) -> Reply {
  @keeper.patch("/calls/{call_id}", json.object().put("pallet_limit", limit).finish())
}

fn Voyage.skip_palma(self) -> Reply { @keeper.post("/calls/1/skip", "") }

fn Voyage.add_lane(self) {
  expect @buyer.put("/lanes/1/2", `{"transit_hours":24}`).status() == 204
}

fn Voyage.calls_and_lines(self) -> (Text, Text) {
  (@buyer.get("/ships/1/calls").json_at("items"), @buyer.get("/lines").json_at("items"))
}

// If the ship `is_in`, it reached Palma an hour ago.
data Setting {
  is_in: Bool = false,
  has_lane: Bool = false,
  expiry_day: Int = 31,
  run_out_day: Int = 21,
  genoa_shelf_life: Int = 30,
}

// The ship calls at Palma (1) on the 4th and at Genoa (2) on the 7th. Line 1 is 50 units, which
// take five pallets, and it's placed in Palma.
fn with_goods_in_palma(setting: Setting, scene: fn(Voyage)) {
  with_server(() => {
    ship_id = new_ship("Aurora")
    buyer = new_user("bea", "buyer")
    keeper = new_user("sam", "storekeeper", ship_id)
    ship = Voyage { buyer, keeper, crew: new_user("cal", "crew", ship_id) }

    expect buyer.post("/items", `{"name":"Milk","units_per_pallet":10}`).status() == 201
    for (name, shelf_life_days) in [("Palma", 30), ("Genoa", setting.genoa_shelf_life)] {
      named = json.object().put("name", name)
      id = buyer.post("/ports", named.finish()).int_at("id")
      expect buyer.post("/suppliers", named.put("port_id", id).finish()).int_at("id") == id
      terms = json.object().put("lead_hours", 24).put("shelf_life_days", shelf_life_days)
      expect buyer.put("/suppliers/{id}/offers/1", terms.finish()).status() == 204
    }

    if setting.has_lane { ship.add_lane() }

    arrives_at = if setting.is_in { Clock.now() - 1h } else { at(4, 8) }
    _ = (ship.add_call(1, arrives_at), ship.add_call(2, at(7, 8)))
    _ = ship.order(50, by_day: setting.run_out_day)
    purchase = json.object()
      .put("call_id", 1)
      .put("supplier_id", 1)
      .put("ready_at", arrives_at - 1h)
      .put("expires_on", on(setting.expiry_day))

    expect buyer.post("/lines/1/purchase", purchase.finish()).status() == 200
    scene(ship)
  })
}

// ## Goods that may be aboard

test "a stay isn't extended past the expiry of goods that may be aboard, until their receipt" {
  with_goods_in_palma(Setting { is_in: true, expiry_day: 2 }, ship => {
    before = ship.calls_and_lines()
    longer = json.object().put("departs_at", at(3, 6)).finish()
    refused = ship.keeper.patch("/calls/1", longer)
    expect refused.status() == 409 and refused.text_at("code") == "receipt_due"
    expect refused.contains("Line 1 ") and refused.contains("not_aboard")
    expect ship.calls_and_lines() == before

    expect ship.receive(1, 50).text_at("line.status") == "loaded"
    accepted = ship.keeper.patch("/calls/1", longer)
    expect accepted.status() == 200 and new_lines(accepted) == ""
  })
}

test "goods that may be aboard only leave their call if a revision says that they aren't" {
  with_goods_in_palma(Setting { is_in: true, has_lane: true }, ship => {
    expect refusal(ship.skip_palma()) == "409 receipt_due"
    expect refusal(ship.set_limit(1, 3)) == "409 receipt_due"
    expect new_lines(ship.set_limit(1, 5)) == ""

    before = ship.calls_and_lines()
    changes = `"skip":[1],"change":[{"id":2,"to":{"pallet_limit":12}}]`
    expect refusal(ship.keeper.post("/ships/1/itinerary", "\{{changes}\}")) == "409 receipt_due"
    expect ship.calls_and_lines() == before

    revised = ship.keeper.post("/ships/1/itinerary", "\{{changes},\"not_aboard\":true\}")
    expect new_lines(revised) == "to_forward 50 at 2"
    expect revised.text_at("new_lines.0.cause") == "call_skipped"
  })
}

test "it's the arrival before the change that says whether goods may be aboard" {
  with_goods_in_palma(Setting { is_in: true }, ship => {
    expect refusal(ship.keeper.patch("/calls/1", stay(at(26, 8)).finish())) == "409 receipt_due"
  })
}

test "a call that wasn't due yet may turn out to have been earlier" {
  with_goods_in_palma(Setting {}, ship => {
    expect new_lines(ship.keeper.patch("/calls/1", stay(at(1, 8)).finish())) == "to_buy 50 at 2"
  })
}

test "goods that may be aboard need their receipt even after the ship has left" {
  with_goods_in_palma(Setting {}, ship => {
    skip_to(at(5, 9))
    expect refusal(ship.skip_palma()) == "409 receipt_due"
  })
}

test "while the ship is in, proposals may still move, and so may goods that aren't aboard" {
  with_goods_in_palma(Setting { is_in: true }, ship => {
    _ = ship.buyer.put("/suppliers/1/offers/1", `{"lead_hours":1,"shelf_life_days":30}`)
    expect new_lines(ship.order(20)) == "to_buy 20 at 1"
    expect new_lines(ship.set_limit(1, 5)) == "to_buy 20 at 2"

    news = json.object().put("ready_at", at(2, 0)).put("not_aboard", true)
    missed = ship.buyer.post("/lines/1/delay", news.finish())
    expect new_lines(missed) == "to_buy 50 at 1"
  })
}

// ## Which way is chosen

test "stranded goods that expire before they're needed aren't forwarded, if others would last" {
  with_goods_in_palma(Setting { has_lane: true, expiry_day: 7 }, ship => {
    skipped = ship.skip_palma()
    expect new_lines(skipped) == "to_buy 50 at 2"
    expect skipped.text_at("new_lines.0.goods.expires_on") == "{on(37)}"
    expect skipped.text_at("new_lines.0.ashore.expires_on") == "{on(7)}"
    expect new_lines(ship.set_limit(2, 20)) == ""
  })
}

test "stranded goods are forwarded if they last, or if nothing else does" {
  setting = each(Setting { expiry_day: 21 }, Setting { expiry_day: 7, genoa_shelf_life: 10 })
  with_goods_in_palma(Setting { ..setting, has_lane: true }, ship => {
    expect new_lines(ship.skip_palma()) == "to_forward 50 at 2"
  })
}

test "stranded goods wait for a later call in their own port, rather than being forwarded" {
  with_goods_in_palma(Setting { has_lane: true }, ship => {
    _ = ship.add_call(1, at(10, 8))
    expect new_lines(ship.skip_palma()) == "placed 50 at 3"
  })
}

// ## Proposals that give way

test "goods are loaded after all if their call is moved too early, and then back" {
  has_lane = each(true, false)
  with_goods_in_palma(Setting { has_lane }, ship => {
    first_lot = ship.buyer.get("/lines/1").json_at("goods")
    early = ship.keeper.patch("/calls/1", stay(at(3, 8)).finish())
    expect new_lines(early) == if has_lane { "to_forward 50 at 2" } else { "to_buy 50 at 1" }

    back = ship.keeper.patch("/calls/1", stay(at(4, 8)).finish())
    expect new_lines(back) == "placed 50 at 1" and ship.open_lines() == "placed 50 at 1"
    expect back.text_at("new_lines.0.cause") == "goods_recovered"
    expect back.json_at("new_lines.0.goods") == first_lot
    expect back.json_at("new_lines.0.ashore") == "null"
  })
}

test "a proposal gives way to its stranded goods once there's room for all of them" {
  with_goods_in_palma(Setting {}, ship => {
    expect new_lines(ship.set_limit(1, 0)) == "to_buy 50 at 2"
    expect new_lines(ship.set_limit(1, 4)) == ""
    raised = ship.set_limit(1, 5)
    expect new_lines(raised) == "placed 50 at 1"
    expect raised.text_at("new_lines.0.cause") == "goods_recovered"
  })
}

test "a shortage gets free room ahead of a proposal that would give way" {
  with_goods_in_palma(Setting {}, ship => {
    _ = ship.set_limit(1, 0)
    expect new_lines(ship.order(50, by_day: 5)) == "shortage 50"
    raised = ship.set_limit(1, 5)
    expect new_lines(raised) == "to_buy 50 at 1" and raised.int_at("new_lines.0.order_id") == 2
    expect ship.open_lines() == "to_buy 50 at 2, to_buy 50 at 1"
  })
}

test "a new lane turns a purchase into freight, unless a buyer has placed it" {
  is_placed = each(false, true)
  with_goods_in_palma(Setting {}, ship => {
    expect new_lines(ship.skip_palma()) == "to_buy 50 at 2"
    if is_placed {
      terms =
        json.object().put("supplier_id", 2).put("ready_at", at(7, 8)).put("expires_on", on(37))
      expect ship.buyer.post("/lines/2/purchase", terms.finish()).status() == 200
    }

    ship.add_lane()
    wait(3s)
    if is_placed {
      expect ship.open_lines() == "placed 50 at 2"
    } else {
      expect ship.open_lines() == "to_forward 50 at 2"
      expect ship.buyer.get("/lines/3").text_at("cause") == "goods_recovered"
    }
  })
}

// ## Writing goods off

fn Voyage.write_off(self, line_id: Int) -> Reply { @buyer.post("/lines/{line_id}/write-off", "") }

fn expect_written_off(reply: Reply, planned: Str) {
  expect reply.status() == 200 and reply.text_at("line.status") == "replaced"
  expect new_lines(reply) == planned and reply.text_at("new_lines.0.cause") == "written_off"
  expect reply.json_at("new_lines.0.ashore") == "null"
}

test "stranded goods that are written off don't come back when the ship calls at their port" {
  with_goods_in_palma(Setting { run_out_day: 6 }, ship => {
    skipped = ship.skip_palma()
    expect new_lines(skipped) == "shortage 50" and skipped.int_at("new_lines.0.ashore.port_id") == 1
    expect_written_off(ship.write_off(2), "shortage 50")
    expect new_lines(ship.add_call(1, at(5, 8))) == "to_buy 50 at 3"
  })
}

test "a buyer can write off a placed line, once" {
  with_goods_in_palma(Setting {}, ship => {
    expect ship.keeper.post("/lines/1/write-off", "").status() == 403
    expect_written_off(ship.write_off(1), "to_buy 50 at 1")
    expect refusal(ship.write_off(2)) == "409 nothing_bought"
    expect refusal(ship.write_off(1)) == "409 line_closed"
  })
}

test "goods that may be aboard can't be written off" {
  with_goods_in_palma(Setting { is_in: true }, ship => {
    expect refusal(ship.write_off(1)) == "409 receipt_due"
  })
}

test "writing off one of an order's lines leaves the others their goods" {
  with_goods_in_palma(Setting { has_lane: true }, ship => {
    expect new_lines(ship.set_limit(1, 3)) == "placed 30 at 1, to_forward 20 at 2"
    expect_written_off(ship.write_off(3), "to_buy 20 at 2")
    expect new_lines(ship.set_limit(1, 10)) == ""
    expect ship.open_lines() == "placed 30 at 1, to_buy 20 at 2"
  })
}

test "the rest of a short delivery still isn't proposed for the same call once it's written off" {
  with_goods_in_palma(Setting { is_in: true, has_lane: true }, ship => {
    _ = ship.buyer.put("/suppliers/1/offers/1", `{"lead_hours":1,"shelf_life_days":30}`)
    rest = ship.receive(1, 30, "ashore")
    expect new_lines(rest) == "to_forward 20 at 2"
    expect_written_off(ship.write_off(rest.int_at("new_lines.0.id")), "to_buy 20 at 2")
  })
}
