// Correcting the count on a receipt. The scene is that of palma.tests.
import json
import keys { KeyChecks }
import server/scenarios { Reply, wait }
import ./march { at, on }
import ./palma { Setting, place, with_placed_line }
import ./scenes { Voyage, new_lines, new_ship, new_user, refusal, skip_to }

with scenarios, Keys, KeyChecks = scenes.test_keys()

// ## The scene

// Line 1 has a receipt for this many of its 50 units.
fn with_receipt(
  received: Int,
  remainder: Str = "lost",
  setting: Setting = Setting {},
  scene: fn(Voyage),
) {
  with_placed_line(setting, ship => {
    expect ship.receive(1, received, remainder).status() == 200
    scene(ship)
  })
}

// Where order 1's units are, as in "40 received, 10 planned".
fn Voyage.totals(self) -> Text {
  order = @crew.get("/orders/1")
  ["received", "planned", "short", "canceled"]
    .filter(field => order.int_at(field) != 0)
    .map(field => "{order.int_at(field)} {field}")
    .join(", ")
}

fn Voyage.loaded_in_palma(self) -> Int { @crew.get("/calls/1").int_at("loaded_pallets") }
fn Voyage.all_lines(self) -> Text { @crew.get("/lines").json_at("items") }

// The corrected line, as in "replaced with 40".
fn outcome(reply: Reply) -> Text {
  expect reply.status() == 200
  "{reply.text_at("line.status")} with {reply.int_at("line.received")}"
}

// A field of each line that a change opened, as JSON without its quotes.
fn of_new_lines(reply: Reply, field: Str) -> List<Text> {
  List.filled_by(
    reply.int_at("new_lines.size"),
    index => reply.json_at("new_lines.{index}.{field}").replace("\"", ""),
  )
}

// ## A lower count

test "units that turn out to be lost are bought again" {
  with_receipt(50, ship => {
    reply = ship.correct(1, 40, "lost")
    expect outcome(reply) == "replaced with 40" and new_lines(reply) == "to_buy 10 at 2"
    expect of_new_lines(reply, "replaces") == ["1"] and of_new_lines(reply, "ashore") == ["null"]
    expect of_new_lines(reply, "cause") == ["short_delivery"]
    expect ship.totals() == "40 received, 10 planned" and ship.loaded_in_palma() == 4
  })
}

test "units that turn out to be ashore are forwarded" {
  with_receipt(50, setting: Setting { has_lane: true }, ship => {
    reply = ship.keeper.patch("/lines/1/receipt", `{"quantity":35,"remainder":"ashore"}`)
    expect new_lines(reply) == "to_forward 15 at 2"
    expect of_new_lines(reply, "goods.expires_on") == ["{on(31)}"]
    expect ship.loaded_in_palma() == 4
  })
}

test "a count that's lowered again plans only what's newly missing, and only once" {
  received = each(50, 40)
  with_receipt(received, ship => {
    if received == 50 { _ = ship.correct(1, 40, "lost") }
    earlier = ship.crew.get("/lines/2").body
    reply = ship.correct(1, 25, "lost")
    expect new_lines(reply) == "to_buy 15 at 2" and of_new_lines(reply, "replaces") == ["1"]
    expect ship.crew.get("/lines/2").body == earlier
    expect ship.totals() == "25 received, 25 planned" and ship.loaded_in_palma() == 3

    before = ship.all_lines()
    again = ship.correct(1, 25, "lost")
    expect outcome(again) == "replaced with 25" and new_lines(again) == ""
    expect ship.all_lines() == before
  })
}

test "the same count changes nothing, and a bad one is refused" {
  with_receipt(50, ship => {
    before = ship.all_lines()
    for reply in [ship.correct(1, 50), ship.correct(1, 50, "ashore")] {
      expect outcome(reply) == "loaded with 50" and new_lines(reply) == ""
    }

    for reply in [ship.correct(1, 51, "lost"), ship.correct(1, -1, "lost"), ship.correct(1, 40)] {
      expect reply.status() == 400
    }

    expect ship.all_lines() == before
  })
}

test "only the ship's own people correct a receipt, and only where there is one" {
  with_receipt(50, ship => {
    stranger = new_user("cy", "crew", new_ship("Borealis"))
    expect Voyage { ..ship, crew: ship.buyer }.correct(1, 40, "lost").status() == 403
    expect Voyage { ..ship, crew: stranger }.correct(1, 40, "lost").status() == 404

    expect new_lines(ship.order(20, by_day: 21)) == "to_buy 20 at 1"
    expect refusal(ship.correct(2, 10, "lost")) == "409 no_receipt"
    place(ship, 2, call_id: 1)
    expect refusal(ship.correct(2, 10, "lost")) == "409 no_receipt"
    expect refusal(ship.receive(1, 50)) == "409 line_closed"
  })
}

test "a line that was closed without a receipt isn't taken for one with a receipt of 0" {
  with_receipt(0, ship => {
    place(ship, 2, call_id: 2)
    expect new_lines(ship.keeper.post("/calls/2/skip", "")) == "shortage 50"
    _ = ship.keeper.post("/orders/1/cancel", "")
    for line_id in [2, 3] {
      for count in [0, 10] {
        expect refusal(ship.correct(line_id, count)) == "409 no_receipt"
      }
    }

    expect outcome(ship.correct(1, 0)) == "replaced with 0"
  })
}

test "the room that a lower count frees is used at once" {
  with_receipt(50, setting: Setting { palma_limit: 5 }, ship => {
    expect new_lines(ship.order(20, by_day: 3)) == "shortage 20"
    reply = ship.correct(1, 30, "lost")
    expect new_lines(reply) == "to_buy 20 at 1, to_buy 20 at 2"
    expect of_new_lines(reply, "order_id") == ["2", "1"]
    expect of_new_lines(reply, "cause") == ["shortage_eased", "short_delivery"]
  })
}

test "a count is corrected to 0 after the ship has left" {
  with_receipt(50, setting: Setting { genoa_limit: 3 }, ship => {
    skip_to(at(1, 18) + 30m)
    reply = ship.correct(1, 0, "lost")
    expect new_lines(reply) == "to_buy 30 at 2, shortage 20"
    expect of_new_lines(reply, "cause") == ["short_delivery", "short_delivery"]
    expect ship.loaded_in_palma() == 0

    again = ship.correct(1, 0)
    expect outcome(again) == "replaced with 0" and new_lines(again) == ""
  })
}

test "missing units are planned even if the rest of the order was canceled" {
  with_receipt(40, ship => {
    _ = ship.keeper.post("/orders/1/cancel", "")
    expect new_lines(ship.correct(1, 25, "lost")) == "to_buy 15 at 2"
    expect ship.totals() == "25 received, 15 planned, 10 canceled"
  })
}

test "a remainder is believed after a write-off, and has to be valid even where it isn't used" {
  with_receipt(40, "ashore", Setting { has_lane: true }, ship => {
    expect new_lines(ship.buyer.post("/lines/2/write-off", "")) == "to_buy 10 at 2"
    to_buy = ship.crew.get("/lines/3").body
    expect new_lines(ship.correct(1, 30, "ashore")) == "to_forward 10 at 2"
    expect ship.crew.get("/lines/3").body == to_buy
    expect ship.correct(1, 50, "").status() == 400
  })
}

// ## A higher count

// The correction is refused, and nothing changes.
fn Voyage.refusal_of(self, line_id: Int, count: Int) -> Text {
  before = @all_lines()
  reply = @correct(line_id, count)
  expect @all_lines() == before
  refusal(reply)
}

test "units that turn out to be aboard are no longer planned, and may go missing again" {
  with_receipt(each(0, 40), ship => {
    for remainder in ["lost", "ashore"] {
      reply = ship.correct(1, 50, remainder)
      expect outcome(reply) == "loaded with 50" and new_lines(reply) == ""
      expect ship.totals() == "50 received" and ship.loaded_in_palma() == 5
      expect ship.open_lines() == "" and ship.crew.get("/lines/2").text_at("status") == "replaced"
    }

    expect new_lines(ship.correct(1, 30, "lost")) == "to_buy 20 at 2"
    expect outcome(ship.correct(1, 50)) == "loaded with 50" and ship.totals() == "50 received"
  })
}

test "what's still missing keeps its call and its terms" {
  remainder = each("lost", "ashore")
  with_receipt(20, remainder, Setting { has_lane: true }, ship => {
    skip_to(at(2, 9))
    proposal = ship.crew.get("/lines/2")
    reply = ship.correct(1, 35)
    expect outcome(reply) == "replaced with 35"
    expect new_lines(reply) == "{proposal.text_at("status")} 15 at 2"
    expect of_new_lines(reply, "replaces") == ["2"]
    expect of_new_lines(reply, "cause") == ["count_corrected"]
    for field in ["goods", "ashore", "act_by"] {
      expect reply.json_at("new_lines.0.{field}") == proposal.json_at(field)
    }

    expect new_lines(ship.correct(1, 35)) == ""
    expect ship.totals() == "35 received, 15 planned" and ship.loaded_in_palma() == 4
    expect refusal(ship.correct(2, 0)) == "409 no_receipt"
  })
}

test "a shortage is taken back first, and the rest isn't proposed for the call that was short" {
  with_receipt(0, setting: Setting { genoa_limit: 3 }, ship => {
    expect new_lines(ship.correct(1, 5)) == "shortage 15"
    expect ship.open_lines() == "to_buy 30 at 2, shortage 15"
    expect new_lines(ship.correct(1, 30)) == "to_buy 20 at 2"
    expect ship.totals() == "30 received, 20 planned"
  })
}

test "the newest proposal is taken back first, unless it's held" {
  is_held = each(false, true)
  with_receipt(40, setting: Setting { has_lane: true }, ship => {
    expect new_lines(ship.correct(1, 30, "ashore")) == "to_forward 10 at 2"
    expect new_lines(ship.correct(1, 20, "lost")) == "to_buy 10 at 2"
    if is_held { _ = ship.hold(4) }
    expect new_lines(ship.correct(1, 40)) == ""
    left = ship.crew.get("/lines?status=to_buy&status=to_forward")
    expect left.int_at("items.size") == 1
    expect left.int_at("items.0.id") == if is_held { 4 } else { 2 }
  })
}

test "the room that a higher count frees on a later call is used at once" {
  with_receipt(30, setting: Setting { genoa_limit: 2 }, ship => {
    skip_to(at(2, 9))
    expect new_lines(ship.order(20, by_day: 21)) == "shortage 20"
    reply = ship.correct(1, 50)
    expect new_lines(reply) == "to_buy 20 at 2"
    expect of_new_lines(reply, "cause") == ["shortage_eased"]
  })
}

test "a placed replacement has to be written off first, if the count reaches it" {
  with_receipt(40, ship => {
    _ = ship.correct(1, 30, "lost")
    place(ship, 3, call_id: 2)
    expect ship.refusal_of(1, 41) == "409 replacement_placed"
    expect ship.correct(1, 41).contains("Line 3 ")
    expect outcome(ship.correct(1, 40)) == "replaced with 40"
    expect ship.open_lines() == "placed 10 at 2"

    expect new_lines(ship.buyer.post("/lines/3/write-off", "")) == "to_buy 10 at 2"
    expect outcome(ship.correct(1, 50)) == "loaded with 50" and ship.totals() == "50 received"
  })
}

test "a replacement that may be aboard needs its receipt, and what it brought isn't taken back" {
  with_receipt(40, ship => {
    place(ship, 2, call_id: 2)
    skip_to(at(7, 9))
    expect ship.refusal_of(1, 45) == "409 receipt_due"
    expect new_lines(ship.receive(2, 7, "lost")) == "shortage 3"
    expect ship.refusal_of(1, 44) == "409 over_order"
    expect outcome(ship.correct(1, 43)) == "replaced with 43" and ship.totals() == "50 received"

    // Either receipt can be lowered to let the other go up.
    expect ship.refusal_of(2, 10) == "409 over_order"
    expect new_lines(ship.correct(1, 40, "lost")) == "to_buy 3 at 2"
    expect outcome(ship.correct(2, 10)) == "loaded with 10" and ship.totals() == "50 received"
  })
}

test "an order's other lines are left alone until the line's own replacements are aboard" {
  with_receipt(50, setting: Setting { palma_limit: 7 }, ship => {
    expect new_lines(ship.order(60, by_day: 21)) == "to_buy 20 at 1, to_buy 40 at 2"
    place(ship, 2, call_id: 1)
    _ = (ship.receive(2, 10, "lost"), ship.hold(4))
    expect new_lines(ship.correct(2, 12)) == "to_buy 8 at 2"
    expect ship.open_lines() == "to_buy 40 at 2, to_buy 8 at 2"

    place(ship, 5, call_id: 2)
    expect ship.refusal_of(2, 20) == "409 replacement_placed"
    skip_to(at(7, 9))
    _ = ship.receive(5, 8)
    expect new_lines(ship.correct(2, 20)) == "to_buy 32 at 2"
    expect ship.crew.get("/orders/2").int_at("received") == 28
  })
}

test "canceled units that turn out to be aboard are received, and the rest stay canceled" {
  is_placed = each(false, true)
  with_receipt(30, "ashore", Setting { has_lane: true }, ship => {
    if is_placed { place(ship, 2, call_id: 2) }
    _ = ship.keeper.post("/orders/1/cancel", "")
    expect new_lines(ship.correct(1, 35)) == "" and ship.totals() == "35 received, 15 canceled"
    for field in ["call_id", "goods", "ashore"] {
      expect ship.crew.get("/lines/3").json_at(field) == ship.crew.get("/lines/2").json_at(field)
    }

    // What's planned goes before what's canceled.
    expect new_lines(ship.correct(1, 25, "lost")) == "to_buy 10 at 2"
    expect new_lines(ship.correct(1, 38)) == "" and ship.totals() == "38 received, 12 canceled"
    expect outcome(ship.correct(1, 50)) == "loaded with 50" and ship.totals() == "50 received"
    expect refusal(ship.correct(2, 0)) == "409 no_receipt"
  })
}

// ## What its call allows

test "a higher count takes its room from a proposal, but not from goods that may be aboard" {
  with_receipt(20, setting: Setting { palma_limit: 5 }, ship => {
    expect new_lines(ship.order(20, by_day: 21)) == "to_buy 20 at 1"
    expect new_lines(ship.order(10, by_day: 21)) == "to_buy 10 at 1"
    place(ship, 3, call_id: 1)
    expect ship.refusal_of(1, 31) == "409 over_limit"
    expect ship.correct(1, 31).contains("6 pallets")

    reply = ship.correct(1, 30)
    expect new_lines(reply) == "to_buy 20 at 2, to_buy 10 at 2"
    expect of_new_lines(reply, "cause") == ["count_corrected", "over_limit"]
    expect ship.crew.get("/lines/3").text_at("status") == "placed"
  })
}

test "a higher count can't load more than the limit, which may be raised after the ship has left" {
  with_receipt(35, ship => {
    expect ship.set_limit(1, 4).status() == 200
    skip_to(at(26, 9))
    wait(2s)  // for the review of the proposal that has lapsed
    expect ship.refusal_of(1, 41) == "409 over_limit"
    expect outcome(ship.correct(1, 40)) == "replaced with 40"
    expect ship.set_limit(1, 5).status() == 200
    expect outcome(ship.correct(1, 50)) == "loaded with 50" and ship.loaded_in_palma() == 5
  })
}

test "nothing comes aboard at a call that has since been put off or skipped" {
  with_receipt(0, ship => {
    put_off = json.object().put("arrives_at", at(1, 12)).finish()
    expect ship.keeper.patch("/calls/1", put_off).status() == 200
    expect ship.refusal_of(1, 10) == "409 not_docked"
    expect outcome(ship.correct(1, 0)) == "replaced with 0"

    skip_to(at(1, 13))
    expect outcome(ship.correct(1, 10)) == "replaced with 10"
    expect refusal(ship.keeper.post("/calls/1/skip", "")) == "409 already_loaded"
    _ = ship.correct(1, 0, "lost")
    expect ship.keeper.post("/calls/1/skip", "").status() == 200
    expect ship.refusal_of(1, 10) == "409 call_skipped"
    expect outcome(ship.correct(1, 0)) == "replaced with 0"
  })
}

// ## Goods that were left on the quay

// The ship comes back to Palma on the 8th, as call 3. Line 1 left 40 ashore, which line 2 has
// there.
fn with_return_to_palma(scene: fn(Voyage)) {
  with_placed_line(Setting {}, ship => {
    _ = ship.add_call(1, 8)
    expect new_lines(ship.receive(1, 10, "ashore")) == "placed 40 at 3"
    scene(ship)
  })
}

test "a higher count takes back the goods that the service placed on a later call" {
  with_return_to_palma(ship => {
    goods = ship.crew.get("/lines/2").json_at("goods")
    reply = ship.correct(1, 11)
    expect outcome(reply) == "replaced with 11" and new_lines(reply) == "placed 39 at 3"
    expect reply.json_at("new_lines.0.goods") == goods
    expect of_new_lines(reply, "goods.expires_on") == ["{on(31)}"]
    expect of_new_lines(reply, "cause") == ["count_corrected"]
    expect ship.totals() == "11 received, 39 planned"

    all = ship.correct(1, 50)
    expect outcome(all) == "loaded with 50" and new_lines(all) == "" and ship.open_lines() == ""
  })
}

test "those goods need their receipt once the ship is back" {
  with_return_to_palma(ship => {
    for (id, arrives_at, departs_at) in [(1, at(0, 3), at(0, 13)), (3, at(1, 8), at(1, 18))] {
      times = json.object().put("arrives_at", arrives_at).put("departs_at", departs_at)
      expect new_lines(ship.keeper.patch("/calls/{id}", times.finish())) == ""
    }

    expect ship.refusal_of(1, 11) == "409 receipt_due"
  })
}

test "goods that a buyer bought again aren't taken back, even once the service has moved them" {
  with_receipt(10, ship => {
    _ = ship.add_call(2, 9)
    place(ship, 2, call_id: 2)
    expect ship.refusal_of(1, 11) == "409 replacement_placed"
    expect new_lines(ship.keeper.post("/calls/2/skip", "")) == "placed 40 at 3"
    expect ship.refusal_of(1, 11) == "409 replacement_placed"
  })
}

test "nor are those that a buyer booked freight for, or bought on the very same terms" {
  is_freight = each(false, true)
  with_receipt(10, "ashore", ship => {
    if is_freight {
      freight = json.object().put("call_id", 1).put("ready_at", at(1, 10))
      expect ship.buyer.post("/lines/2/freight", freight.finish()).status() == 200
    } else {
      place(ship, 2, call_id: 1)
    }

    _ = ship.add_call(1, 8)
    change = `{"change":[{"id":1,"to":{"pallet_limit":2}}],"not_aboard":true}`
    moved = ship.keeper.post("/ships/1/itinerary", change)
    expect new_lines(moved) == "placed 10 at 1, placed 30 at 3"
    expect ship.refusal_of(1, 11) == "409 replacement_placed"
  })
}

test "the quay's goods are still taken back after a delay, a skip and another short delivery" {
  with_return_to_palma(ship => {
    _ = (ship.add_call(1, 10), ship.add_call(1, 12))
    delay = json.object().put("ready_at", at(2, 0)).finish()
    expect ship.buyer.post("/lines/2/delay", delay).status() == 200
    expect new_lines(ship.keeper.post("/calls/3/skip", "")) == "placed 40 at 4"
    expect new_lines(ship.correct(1, 15)) == "placed 35 at 4"

    skip_to(at(10, 9))
    expect new_lines(ship.receive(4, 5, "ashore")) == "placed 30 at 5"
    expect new_lines(ship.correct(1, 20)) == "placed 25 at 5"
    expect new_lines(ship.correct(4, 10)) == "placed 20 at 5"
  })
}

test "the quay's goods give after every other kind, newest first, and before a buyer's refuse" {
  with_placed_line(Setting {}, ship => {
    _ = (ship.add_call(1, 8), ship.receive(1, 45, "lost"), ship.keeper.post("/orders/1/cancel", ""))
    expect new_lines(ship.correct(1, 40, "lost")) == "to_buy 5 at 2"
    expect new_lines(ship.correct(1, 30, "ashore")) == "placed 10 at 3"
    expect new_lines(ship.correct(1, 22, "ashore")) == "placed 8 at 3"
    expect new_lines(ship.correct(1, 15, "lost")) == "to_buy 7 at 2"
    place(ship, 6, call_id: 2)

    expect new_lines(ship.correct(1, 25)) == "" and ship.totals() == "25 received, 25 planned"
    expect new_lines(ship.correct(1, 26)) == "placed 7 at 3"
    expect of_new_lines(ship.correct(1, 34), "replaces") == ["4"]
    expect ship.refusal_of(1, 44) == "409 replacement_placed"
    expect new_lines(ship.correct(1, 43)) == "" and ship.open_lines() == "placed 7 at 2"
  })
}

test "one delivery's count doesn't take back what another left on the quay" {
  with_placed_line(Setting {}, ship => {
    _ = ship.receive(1, 10, "lost")
    place(ship, 2, call_id: 1)
    _ = ship.add_call(1, 8)
    expect new_lines(ship.receive(2, 10, "ashore")) == "placed 30 at 3"
    expect ship.refusal_of(1, 11) == "409 replacement_placed"
    expect new_lines(ship.correct(2, 11)) == "placed 29 at 3"
  })
}
