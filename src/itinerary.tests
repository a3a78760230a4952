import keys { KeyChecks }
import server/scenarios
import ./scenes { call_json, refusal, with_voyage }

with scenarios, Keys, KeyChecks = scenes.test_keys()

test "either office sets the itinerary, and the crew reads it" {
  with_voyage(ship => {
    expect ship.buyer.post("/ships/1/calls", call_json(2, 2)).int_at("call.id") == 4
    expect ship.keeper.patch("/calls/1", `{"pallet_limit":4}`).int_at("call.pallet_limit") == 4
    expect ship.crew.post("/calls/1/skip", "").status() == 403
    expect ship.keeper.post("/calls/1/skip", "").status() == 200

    calls = ship.crew.get("/ships/1/calls")
    expect calls.int_at("items.0.id") == 4 and calls.json_at("items.1.is_skipped") == "true"
    expect refusal(ship.keeper.patch("/calls/1", `{"pallet_limit":5}`)) == "409 call_skipped"
  })
}

test "a call's times have to make sense" {
  with_voyage(ship => {
    expect ship.buyer.patch("/calls/1", `{"departs_at":"2027-03-03T08:00:00Z"}`).status() == 400
    expect ship.buyer.patch("/calls/3", `{"departs_at":"9999-12-31T00:00:00Z"}`).status() == 400
    over = call_json(1, 2).replace("2027", "2026")
    expect ship.buyer.post("/ships/1/calls", over).status() == 400
    expect ship.buyer.post("/ships/1/calls", call_json(9, 2)).status() == 404
  })
}

test "a ship is in one port at a time" {
  with_voyage(ship => {
    expect ship.buyer.post("/ships/1/calls", call_json(2, 3)).status() == 409
    expect ship.buyer.patch("/calls/1", `{"departs_at":"2027-03-05T09:00:00Z"}`).status() == 409
    expect ship.buyer.patch("/calls/1", `{"departs_at":"2027-03-05T08:00:00Z"}`).status() == 200
    expect ship.buyer.post("/calls/1/skip", "").status() == 200
    expect ship.buyer.post("/ships/1/calls", call_json(2, 3)).status() == 201
  })
}
