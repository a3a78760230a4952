// Making room for an order that would run short, and holding a line so that it isn't moved.
import json
import keys { KeyChecks }
import server/scenarios { Reply, wait }
import ./march { at, on }
import ./scenes { Cruise, Stop, Voyage, new_lines, refusal, with_cruise }

with scenarios, Keys, KeyChecks = scenes.test_keys()

// ## The scene

// The ship calls at Palma (1) on the 4th, at Genoa (2) on the 7th and at Naples (3) on the 10th.
fn to_naples(limits: [Int; 3] = [10, 10, 10], shelf_lives: [Int; 3] = [30, 30, 30]) -> Cruise {
  var stops = List<Stop>()
  for index, (port, day) in [("Palma", 4), ("Genoa", 7), ("Naples", 10)] {
    stops.push(Stop { port, day, pallet_limit: limits[index], shelf_life_days: shelf_lives[index] })
  }

  Cruise { stops }
}

// The distant order fills a call, and could go to any of the three. Only Palma is in time for the
// urgent one.
fn Voyage.order_distant(self) -> Reply { @order(100, by_day: 26) }
fn Voyage.order_urgent(self) -> Reply { @order(50, by_day: 5) }

// The lines that a change opened, as in "order 1: to_buy 50 at 2, made_room", in order of that
// text.
fn opened(reply: Reply) -> List<Text> {
  List
    .filled_by(reply.int_at("new_lines.size"), index => {
      line = json.parse(reply.json_at("new_lines.{index}"))
      place = if line.at("call_id").opt_int() is some(call_id) { " at {call_id}" } else { "" }
      "{line.at("order_id").int()}: {line.at("status").text()} {line.at("quantity").int()}{place}, {line.at("cause").text()}"
    })
    .sorted()
}

// A field of the line that a change opened for an order on a call.
fn opened_field(reply: Reply, order_id: Int, call_id: Int, field: Str) -> Text {
  for index in 0..reply.int_at("new_lines.size") {
    line = "new_lines.{index}"
    if reply.int_at("{line}.order_id") == order_id
        and reply.json_at("{line}.call_id") == "{call_id}" {
      return reply.json_at("{line}.{field}")
    }
  }

  panic("the change opened no such line")
}

// ## Making room

test "an urgent order moves as much of a proposal as it needs, and that doesn't move back" {
  with_cruise(to_naples(), ship => {
    distant = ship.order_distant()
    expect new_lines(distant) == "to_buy 100 at 1"
    urgent = ship.order_urgent()
    expect opened(urgent) == [
      "1: to_buy 50 at 1, made_room",
      "1: to_buy 50 at 2, made_room",
      "2: to_buy 50 at 1, ordered",
    ]
    for field in ["goods", "act_by"] {
      expect opened_field(urgent, 1, 1, field) == opened_field(distant, 1, 1, field)
    }

    for call_id in [1, 2] { expect opened_field(urgent, 1, call_id, "replaces") == "1" }
    expect opened_field(urgent, 1, 2, "goods.expires_on") == "\"{on(37)}\""
    expect new_lines(ship.keeper.post("/orders/2/cancel", "")) == ""
  })
}

test "the part that stays is whole pallets" {
  with_cruise(to_naples(), ship => {
    _ = ship.order(95, by_day: 26)
    expect opened(ship.order(21, by_day: 5)) == [
      "1: to_buy 25 at 2, made_room",
      "1: to_buy 70 at 1, made_room",
      "2: to_buy 21 at 1, ordered",
    ]
  })
}

test "a chain of moves eases as much of a shortage as its last call has room for" {
  room = each(10, 2, 0)
  with_cruise(to_naples(limits: [10, 10, room]), ship => {
    _ = (ship.order(100, by_day: 8), ship.order_distant())
    expect ship.open_lines() == "to_buy 100 at 1, to_buy 100 at 2"
    expected: List<Text> = match room {
      10 => [
        "1: to_buy 50 at 1, made_room",
        "1: to_buy 50 at 2, made_room",
        "2: to_buy 50 at 2, made_room",
        "2: to_buy 50 at 3, made_room",
        "3: to_buy 50 at 1, ordered",
      ]
      2 => [
        "1: to_buy 20 at 2, made_room",
        "1: to_buy 80 at 1, made_room",
        "2: to_buy 20 at 3, made_room",
        "2: to_buy 80 at 2, made_room",
        "3: shortage 30, ordered",
        "3: to_buy 20 at 1, ordered",
      ]
      else => ["3: shortage 50, ordered"]
    }

    expect opened(ship.order_urgent()) == expected
  })
}

test "free room and made room are one line, and the last to run out or else the newest moves" {
  (run_out_day, moved) = each((13, 1), (26, 2))
  with_cruise(to_naples(), ship => {
    _ = (ship.order(40, by_day: 26), ship.order(40, run_out_day))
    expect opened(ship.order_urgent()) == [
      "{moved}: to_buy 10 at 1, made_room",
      "{moved}: to_buy 30 at 2, made_room",
      "3: to_buy 50 at 1, ordered",
    ]
  })
}

test "free room takes a line's full pallets, even if room is then made on a better call" {
  with_cruise(to_naples(limits: [10, 2, 10]), ship => {
    _ = ship.order_distant()
    expect opened(ship.order(45, by_day: 8)) == [
      "1: to_buy 30 at 3, made_room",
      "1: to_buy 70 at 1, made_room",
      "2: to_buy 20 at 2, ordered",
      "2: to_buy 25 at 1, ordered",
    ]
  })
}

test "no room is made just to give a line a better way" {
  with_cruise(to_naples(shelf_lives: [30, 0, 30]), ship => {
    _ = ship.order_distant()
    expect opened(ship.order(50, by_day: 8)) == ["2: to_buy 50 at 2, ordered"]
  })
}

test "a proposal passes over a call whose goods would expire sooner" {
  with_cruise(to_naples(shelf_lives: [30, 10, 30]), ship => {
    _ = ship.order_distant()
    urgent = ship.order_urgent()
    expect opened(urgent) == [
      "1: to_buy 50 at 1, made_room",
      "1: to_buy 50 at 3, made_room",
      "2: to_buy 50 at 1, ordered",
    ]
    expect opened_field(urgent, 1, 3, "goods.expires_on") == "\"{on(40)}\""
  })
}

test "nothing moves if its goods would expire sooner at every other call, or if it's placed" {
  is_placed = each(false, true)
  with_cruise(if is_placed { to_naples() } else { to_naples(shelf_lives: [30, 10, 10]) }, ship => {
    _ = ship.order_distant()
    if is_placed {
      expect ship.buy(1, call_id: 1, at(4, 8), expiry_day: 34).status() == 200
    }

    before = ship.buyer.get("/lines/1").body
    expect opened(ship.order_urgent()) == ["2: shortage 50, ordered"]
    expect ship.buyer.get("/lines/1").body == before
  })
}

test "a skip makes room for the goods that it strands, whether they're bought again or forwarded" {
  has_lane = each(false, true)
  with_cruise(to_naples(limits: [5, 10, 10]), ship => {
    if has_lane { _ = ship.buyer.put("/lanes/1/2", `{"transit_hours":24}`) }
    wait(2s)
    _ = (
      ship.order(50, by_day: 8),
      ship.buy(1, call_id: 1, at(4, 7), expiry_day: 31),
      ship.order_distant(),
    )
    expect ship.open_lines() == "placed 50 at 1, to_buy 100 at 2"

    skipped = ship.keeper.post("/calls/1/skip", "")
    status = if has_lane { "to_forward" } else { "to_buy" }
    expect opened(skipped) == [
      "1: {status} 50 at 2, call_skipped",
      "2: to_buy 50 at 2, made_room",
      "2: to_buy 50 at 3, made_room",
    ]
    expect opened_field(skipped, 1, 2, "ashore.port_id") == "1"
  })
}

test "the most urgent shortage makes room first, even with room that another could have taken" {
  with_cruise(to_naples(limits: [10, 0, 10]), ship => {
    _ = (ship.order(100, by_day: 8), ship.order(50, by_day: 8), ship.order_urgent())
    expect ship.open_lines() == "to_buy 100 at 1, shortage 50, shortage 50"
    expect opened(ship.set_limit(2, 5)) == [
      "1: to_buy 50 at 1, made_room",
      "1: to_buy 50 at 2, made_room",
      "3: to_buy 50 at 1, shortage_eased",
    ]
  })
}

test "a proposal that one change moves away and back again isn't replaced" {
  with_cruise(to_naples(limits: [10, 0, 0], shelf_lives: [30, 30, 10]), ship => {
    _ = ship.buyer.post("/items", `{"name":"Fish","units_per_pallet":10}`)
    _ = ship.buyer.put("/suppliers/2/offers/2", `{"lead_hours":24,"shelf_life_days":30}`)
    wait(2s)
    _ = (ship.order(50, by_day: 26), ship.order(50, by_day: 13), ship.order_urgent())
    fish = json.object().put("item_id", 2).put("quantity", 50).put("runs_out_on", on(8))
    expect new_lines(ship.keeper.post("/ships/1/orders", fish.finish())) == "shortage 50"

    // The first order goes to Genoa for the urgent one, and comes back so that the fish can be
    // loaded.
    limits = `{"change":[{"id":2,"to":{"pallet_limit":5}},{"id":3,"to":{"pallet_limit":5}}]}`
    expect opened(ship.keeper.post("/ships/1/itinerary", limits)) == [
      "2: to_buy 50 at 3, made_room",
      "3: to_buy 50 at 1, shortage_eased",
      "4: to_buy 50 at 2, shortage_eased",
    ]
    expect ship.buyer.get("/lines/1").text_at("status") == "to_buy"
  })
}

test "a review makes room once the catalog lets a proposal move" {
  with_cruise(to_naples(shelf_lives: [30, 10, 10]), ship => {
    _ = (ship.order_distant(), ship.order_urgent())
    _ = ship.buyer.put("/suppliers/3/offers/1", `{"lead_hours":24,"shelf_life_days":16}`)
    wait(3s)
    expect ship.open_lines() == "to_buy 50 at 1, to_buy 50 at 3, to_buy 50 at 1"
  })
}

test "a review makes room once time has put off a delivery, so that its goods would last" {
  with_cruise(to_naples(limits: [10, 10, 0]), ship => {
    _ = ship.buyer.put("/suppliers/2/offers/1", `{"lead_hours":150,"shelf_life_days":18}`)
    _ = ship.keeper.patch("/calls/2", json.object().put("departs_at", at(9, 18)).finish())
    _ = (ship.order_distant(), ship.order_urgent())

    // Goods that are ordered from then on come to Genoa on the 8th, and last until the 26th.
    scenes.skip_to(at(1, 18) - 5s)
    expect ship.open_lines() == "to_buy 100 at 1, shortage 50"
    wait(8s)
    expect ship.open_lines() == "to_buy 50 at 1, to_buy 50 at 2, to_buy 50 at 1"
  })
}

// ## Holding

fn expect_only_hold_is(reply: Reply, held: Bool) {
  expect reply.status() == 200 and new_lines(reply) == ""
  expect reply.text_at("line.status") == "to_buy" and reply.json_at("line.held") == "{held}"
}

test "a buyer holds and releases a proposal, and doing either twice changes nothing" {
  with_cruise(to_naples(), ship => {
    expect ship.order_distant().json_at("new_lines.0.held") == "false"
    before = ship.buyer.get("/lines/1").body
    expect ship.keeper.post("/lines/1/hold", "").status() == 403
    for _ in 0..2 { expect_only_hold_is(ship.hold(1), true) }
    expect ship.crew.get("/calls/1").json_at("to_load.0.line.held") == "true"

    expect ship.keeper.delete("/lines/1/hold").status() == 403
    for _ in 0..2 { expect_only_hold_is(ship.release(1), false) }
    expect ship.buyer.get("/lines/1").body == before
  })
}

test "only an open proposal to buy can be held or released" {
  with_cruise(to_naples(), ship => {
    _ = ship.buyer.put("/lanes/1/2", `{"transit_hours":24}`)
    wait(2s)
    _ = (
      ship.order_distant(),
      ship.buy(1, call_id: 1, at(4, 8), expiry_day: 34),
      ship.order_urgent(),
    )
    _ = ship.set_limit(1, 5)
    expect ship.open_lines() == "shortage 50, placed 50 at 1, to_forward 50 at 2"
    for id in 1..=4 {
      expected = if id == 1 { "409 line_closed" } else { "409 not_to_buy" }
      expect refusal(ship.hold(id)) == expected and refusal(ship.release(id)) == expected
    }
  })
}

test "a held line is still replaced, and a hold ends when its line is placed or closed" {
  with_cruise(to_naples(), ship => {
    _ = (ship.order_distant(), ship.hold(1))
    skipped = ship.keeper.post("/calls/1/skip", "")
    expect new_lines(skipped) == "to_buy 100 at 2"
    expect skipped.text_at("new_lines.0.cause") == "call_skipped"
    expect skipped.json_at("new_lines.0.held") == "false"
    expect ship.buyer.get("/lines/1").json_at("held") == "false"

    expect_only_hold_is(ship.hold(2), true)
    placed = ship.buy(2, call_id: 2, at(7, 8), expiry_day: 37)
    expect placed.status() == 200 and placed.text_at("line.status") == "placed"
    expect placed.json_at("line.held") == "false"

    _ = (ship.order_distant(), ship.hold(3), ship.keeper.post("/orders/2/cancel", ""))
    canceled = ship.buyer.get("/lines/3")
    expect canceled.text_at("status") == "canceled" and canceled.json_at("held") == "false"
  })
}

test "a held line isn't moved, and its release makes room at once" {
  with_cruise(to_naples(), ship => {
    _ = (ship.order_distant(), ship.hold(1))
    expect opened(ship.order_urgent()) == ["2: shortage 50, ordered"]
    expect refusal(ship.hold(2)) == "409 not_to_buy"

    released = ship.release(1)
    expect opened(released) == [
      "1: to_buy 50 at 1, made_room",
      "1: to_buy 50 at 2, made_room",
      "2: to_buy 50 at 1, shortage_eased",
    ]
    expect released.text_at("line.status") == "replaced" and not released.contains(`"held":true`)
    expect refusal(ship.hold(1)) == "409 line_closed"
  })
}

test "what's left of a held line on a lower limit may move in the same change" {
  with_cruise(to_naples(), ship => {
    _ = (ship.order_distant(), ship.hold(1), ship.order_urgent())
    expect opened(ship.set_limit(1, 8)) == [
      "1: to_buy 20 at 2, over_limit",
      "1: to_buy 30 at 1, over_limit",
      "1: to_buy 50 at 2, over_limit",
      "2: to_buy 50 at 1, shortage_eased",
    ]
  })
}
