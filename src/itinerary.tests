import json
import keys { KeyChecks }
import server/scenarios { Reply, TestClient }
import ./march { at }
import ./scenes { Voyage, call_json, new_lines, refusal, skip_to, with_voyage }

with scenarios, Keys, KeyChecks = scenes.test_keys()

test "either office sets the itinerary, and the crew reads it" {
  with_voyage(ship => {
    expect ship.buyer.post("/ships/1/calls", call_json(2, 2)).int_at("call.id") == 4
    expect ship.set_limit(1, 4).int_at("call.pallet_limit") == 4
    expect ship.crew.post("/calls/1/skip", "").status() == 403
    expect ship.keeper.post("/calls/1/skip", "").status() == 200

    calls = ship.crew.get("/ships/1/calls")
    expect calls.int_at("items.0.id") == 4 and calls.json_at("items.1.is_skipped") == "true"
    expect refusal(ship.set_limit(1, 5)) == "409 call_skipped"
  })
}

test "a call's times have to make sense" {
  with_voyage(ship => {
    expect ship.buyer.patch("/calls/1", `{"departs_at":"2027-03-03T08:00:00Z"}`).status() == 400
    expect ship.buyer.patch("/calls/3", `{"departs_at":"9999-12-31T00:00:00Z"}`).status() == 400
    over = call_json(1, 2).replace("2027", "2026")
    expect ship.buyer.post("/ships/1/calls", over).status() == 400
    expect ship.buyer.post("/ships/1/calls", call_json(9, 2)).status() == 404
  })
}

test "a ship is in one port at a time" {
  with_voyage(ship => {
    expect ship.buyer.post("/ships/1/calls", call_json(2, 3)).status() == 409
    expect ship.buyer.patch("/calls/1", `{"departs_at":"2027-03-05T09:00:00Z"}`).status() == 409
    expect ship.buyer.patch("/calls/1", `{"departs_at":"2027-03-05T08:00:00Z"}`).status() == 200
    expect ship.buyer.post("/calls/1/skip", "").status() == 200
    expect ship.buyer.post("/ships/1/calls", call_json(2, 3)).status() == 201
  })
}

test "skipping a call moves its lines to a later port, or flags them" {
  with_voyage(ship => {
    _ = (ship.order(30), ship.order(20, by_day: 4))
    reply = ship.keeper.post("/calls/1/skip", "")
    expect new_lines(reply) == "shortage 20, to_buy 30 at 2"
    expect reply.int_at("new_lines.1.replaces") == 1
    expect reply.text_at("new_lines.1.cause") == "call_skipped"
    expect new_lines(ship.keeper.post("/calls/1/skip", "")) == ""
    expect new_lines(ship.add_call(2, 4)) == "to_buy 20 at 4"
  })
}

test "a lower limit moves what no longer fits, and a higher one eases a shortage" {
  with_voyage(ship => {
    _ = ship.order(100, by_day: 4)
    expect new_lines(ship.buyer.patch("/calls/1", `{"pallet_limit":7}`))
      == "to_buy 70 at 1, shortage 30"
    expect new_lines(ship.buyer.patch("/calls/1", `{"pallet_limit":9}`))
      == "to_buy 20 at 1, shortage 10"
  })
}

test "a lower limit keeps goods that are to be forwarded, ahead of those that aren't bought" {
  with_voyage(ship => {
    _ = (ship.order(30, by_day: 12), ship.buy(1), ship.keeper.post("/calls/1/skip", ""))
    _ = (ship.keeper.post("/calls/2/skip", ""), ship.order(30))
    _ = ship.add_call(2, 8)
    expect ship.open_lines() == "to_forward 30 at 3, to_buy 30 at 3"

    _ = ship.buyer.patch("/calls/3", `{"pallet_limit":3}`)
    expect ship.open_lines() == "to_forward 30 at 3, to_buy 30 at 4"
  })
}

test "a call that moves loses the lines that it can't serve" {
  with_voyage(ship => {
    _ = ship.order(30)
    expect new_lines(ship.buyer.patch("/calls/1", `{"departs_at":"2027-03-03T22:00:00Z"}`)) == ""

    too_soon = `{"arrives_at":"2027-03-01T20:00:00Z","departs_at":"2027-03-02T06:00:00Z"}`
    reply = ship.buyer.patch("/calls/1", too_soon)
    expect new_lines(reply) == "to_buy 30 at 2"
    expect reply.text_at("new_lines.0.cause") == "cannot_reach"

    too_late = `{"arrives_at":"2027-03-10T08:00:00Z","departs_at":"2027-03-10T18:00:00Z"}`
    expect ship.buyer.patch("/calls/2", too_late).text_at("new_lines.0.cause") == "after_run_out"
  })
}

test "a diversion is planned as one change, so goods are forwarded to the new port" {
  with_voyage(ship => {
    _ = (ship.order(30, by_day: 6), ship.buy(1))
    diversion = `{"skip":[1],"add":[NEW]}`.replace("NEW", call_json(3, 6))
    reply = ship.keeper.post("/ships/1/itinerary", diversion)
    expect new_lines(reply) == "to_forward 30 at 4" and reply.int_at("calls.size") == 2
  })
}

test "a revision can swap two calls, and is made whole or not at all" {
  with_voyage(ship => {
    swap = `
      {"change":[
        {"id":1,"to":{"arrives_at":"2027-03-05T08:00:00Z","departs_at":"2027-03-05T18:00:00Z"}},
        {"id":2,"to":{"arrives_at":"2027-03-03T08:00:00Z","departs_at":"2027-03-03T18:00:00Z"}}]}
      `

    expect ship.buyer.post("/ships/1/itinerary", swap).status() == 200
    expect ship.crew.get("/ships/1/calls").int_at("items.0.id") == 2

    expect ship.buyer.post("/ships/1/itinerary", `{"skip":[1,1]}`).status() == 400
    expect ship.buyer.post("/ships/1/itinerary", `{"skip":[1,9]}`).status() == 404
    expect ship.crew.get("/calls/1").json_at("call.is_skipped") == "false"
  })
}

// It's the 4th, so call 1 is over, and the ship has 500 others to come.
fn with_full_itinerary(scene: fn(Voyage)) {
  with_voyage(ship => {
    skip_to(at(4, 0))
    calls = List.filled_by(498, index => {
      json.object()
        .put("port_id", 1)
        .put("arrives_at", at(10, index))
        .put("departs_at", at(10, index + 1))
        .put("pallet_limit", 1)
        .finish()
    })

    revision = `{"add":[CALLS]}`.replace("CALLS", calls.join(","))
    expect ship.buyer.post("/ships/1/itinerary", revision).status() == 200
    scene(ship)
  })
}

const on_the_8th: Str = `{"arrives_at":"2027-03-08T08:00:00Z","departs_at":"2027-03-08T18:00:00Z"}`

// Each way to give the ship another coming call.
type Gain = add | add_in_revision | move | move_in_revision

fn gain_call(buyer: TestClient, gain: Gain) -> Reply {
  match gain {
    :add => buyer.post("/ships/1/calls", call_json(1, 8))
    :add_in_revision =>
      buyer.post("/ships/1/itinerary", `{"add":[NEW]}`.replace("NEW", call_json(1, 8)))
    :move => buyer.patch("/calls/1", on_the_8th)
    :move_in_revision =>
      buyer.post("/ships/1/itinerary", `{"change":[{"id":1,"to":NEW}]}`.replace("NEW", on_the_8th))
  }
}

test "a ship can have 500 coming calls and no more, however it comes by them" {
  with_full_itinerary(ship => {
    gain = each(Gain.all)
    refused = gain_call(ship.buyer, gain)
    expect refused.status() == 409 and refused.text_at("code") == "too_many_calls"

    // Any call can still be changed, if that adds none.
    expect ship.buyer.patch("/calls/1", `{"departs_at":"2027-03-03T19:00:00Z"}`).status() == 200
    expect ship.buyer.patch("/calls/2", `{"departs_at":"2027-03-05T19:00:00Z"}`).status() == 200
    expect ship.buyer.post("/calls/3/skip", "").status() == 200
    expect gain_call(ship.buyer, gain).status() is 200 | 201
  })
}
