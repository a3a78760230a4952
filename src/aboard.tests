// How each kind of change is refused while goods may be aboard. The scene is that of palma.tests.
import json
import keys { KeyChecks }
import server/scenarios { Reply }
import ./march { at }
import ./palma { Setting, place, with_placed_line }
import ./scenes { new_lines, refusal, skip_to }

with scenarios, Keys, KeyChecks = scenes.test_keys()

fn expect_receipt_due(reply: Reply, message: Str) {
  expect refusal(reply) == "409 receipt_due" and reply.text_at("error") == message
}

test "each refusal names the line that may be aboard, and says what to do" {
  with_placed_line(Setting {}, ship => {
    expect_receipt_due(
      ship.keeper.post("/calls/1/skip", ""),
      "Line 1 may be aboard. Enter its receipt first, or if it isn't aboard, send this change as a revision with not_aboard set to true.",
    )

    expect_receipt_due(
      ship.buyer.post("/lines/1/delay", json.object().put("ready_at", Clock.now() + 20h).finish()),
      "Line 1 may be aboard. Have its receipt entered first, or if it isn't aboard, send this delay with not_aboard set to true.",
    )

    for reply in [
      ship.buyer.post("/lines/1/write-off", ""),
      ship.keeper.post("/orders/1/cancel", ""),
    ] {
      expect_receipt_due(reply, "Line 1 may be aboard, so it needs a receipt.")
    }

    expect ship.open_lines() == "placed 50 at 1"
  })
}

test "goods that may be aboard don't keep another order from being canceled" {
  with_placed_line(Setting {}, ship => {
    _ = ship.order(20, by_day: 21)
    place(ship, 2, call_id: 2)
    expect ship.keeper.post("/orders/2/cancel", "").status() == 200
    expect ship.open_lines() == "placed 50 at 1"
  })
}

test "of several lines that may be aboard, a skip names the most urgent, and a cancel the oldest" {
  with_placed_line(Setting {}, ship => {
    expect new_lines(ship.order(70, by_day: 10)) == "to_buy 50 at 1, to_buy 20 at 2"
    place(ship, 3, call_id: 2)
    place(ship, 2, call_id: 1)
    expect ship.keeper.post("/calls/1/skip", "").contains("Line 2 may be aboard")

    skip_to(at(7, 9))
    expect ship.keeper.post("/orders/2/cancel", "").contains("Line 2 may be aboard")
  })
}

test "moving the arrival into the future says that nothing is aboard yet" {
  with_placed_line(Setting {}, ship => {
    later = json.object().put("arrives_at", Clock.now() + 1h).finish()
    expect ship.keeper.patch("/calls/1", later).status() == 200
    expect ship.open_lines() == "placed 50 at 1"

    skipped = ship.keeper.post("/calls/1/skip", "")
    expect skipped.status() == 200 and new_lines(skipped) == "to_buy 50 at 2"
    expect skipped.text_at("new_lines.0.cause") == "call_skipped"
    expect skipped.json_at("new_lines.0.ashore") == ship.buyer.get("/lines/1").json_at("goods")
  })
}
