// A delay that's reported once the ship is in. The scene is that of palma.tests.
import json
import keys { KeyChecks }
import server/scenarios { Reply }
import ./march { at, on }
import ./palma { Setting, with_placed_line }
import ./scenes { Voyage, new_lines, refusal }

with scenarios, Keys, KeyChecks = scenes.test_keys()

fn delay(ship: Voyage, ready_at: Moment, not_aboard: Bool? = none) -> Reply {
  var body = json.object().put("ready_at", ready_at)
  if not_aboard is some(said) { body = body.put("not_aboard", said) }
  ship.buyer.post("/lines/1/delay", body.finish())
}

fn with_ship_gone(scene: fn(Voyage)) {
  with_placed_line(Setting {}, ship => {
    times = json.object().put("arrives_at", at(0, 23)).put("departs_at", at(1, 8))
    expect new_lines(ship.keeper.patch("/calls/1", times.finish())) == ""
    scene(ship)
  })
}

test "a delay that's reported after the ship has left waits for the receipt" {
  with_ship_gone(ship => {
    before = ship.crew.get("/lines").body
    for not_aboard in [none, some(false)] {
      expect refusal(delay(ship, at(1, 14), not_aboard)) == "409 receipt_due"
    }

    expect ship.crew.get("/lines").body == before
    expect ship.receive(1, 50).status() == 200
  })
}

test "a delay replaces goods that it says aren't aboard" {
  with_ship_gone(ship => {
    reply = delay(ship, at(1, 14), not_aboard: true)
    expect reply.text_at("line.status") == "replaced" and new_lines(reply) == "to_buy 50 at 2"
    expect reply.text_at("new_lines.0.cause") == "cannot_reach"
    expect reply.int_at("new_lines.0.ashore.port_id") == 1
  })
}

test "while the ship is in, a delay is refused only if it would miss the ship" {
  with_placed_line(Setting {}, ship => {
    expect refusal(delay(ship, at(2, 5))) == "409 receipt_due"
    for not_aboard in [none, some(true)] {
      reply = delay(ship, at(1, 11), not_aboard)
      expect reply.text_at("line.status") == "placed" and new_lines(reply) == ""
    }
  })
}

test "once the ship is in, a placed line ignores its run-out date, even if it's delayed past that" {
  with_placed_line(Setting {}, ship => {
    for reply in [
      ship.keeper.patch("/calls/1", json.object().put("departs_at", at(4, 18)).finish()),
      ship.keeper.patch("/orders/1", json.object().put("runs_out_on", on(1)).finish()),
      delay(ship, at(3, 8)),
    ] {
      expect reply.status() == 200 and new_lines(reply) == ""
    }

    expect ship.open_lines() == "placed 50 at 1"
  })
}
