// Writes that take no fields. The scene is that of palma.tests.
import keys { KeyChecks }
import server/scenarios
import ./palma { Setting, place, with_placed_line }
import ./scenes { new_lines, refusal }

with scenarios, Keys, KeyChecks = scenes.test_keys()

test "a field isn't ignored by a cancel, a hold, a skip or a write-off" {
  with_placed_line(Setting {}, ship => {
    expect new_lines(ship.order(50, by_day: 21)) == "to_buy 50 at 1"
    before = (ship.buyer.get("/lines").body, ship.buyer.get("/ships/1/calls").body)
    for reply in [
      ship.keeper.post("/orders/2/cancel", `{"quantity":10}`),
      ship.buyer.post("/lines/2/hold", `{"held":false}`),
      ship.keeper.post("/calls/2/skip", `{"pallets":1}`),
    ] {
      expect refusal(reply) == "400 unknown_name"
    }

    expect (ship.buyer.get("/lines").body, ship.buyer.get("/ships/1/calls").body) == before

    place(ship, 2, call_id: 2)
    expect refusal(ship.buyer.post("/lines/2/write-off", `{"quantity":10}`)) == "400 unknown_name"
    expect ship.open_lines() == "placed 50 at 1, placed 50 at 2"
    expect ship.keeper.post("/orders/2/cancel", "\{\}").int_at("order.canceled") == 50
  })
}

// This finds each route by itself, including any that are added later.
test "no write ignores its body" {
  with_placed_line(Setting {}, _ => {
    writes = scenarios.served_routes().filter(((method, _)) => method != "GET")
    expect writes.size > 20

    var ignoring = List<Text>()
    for (method, pattern) in writes {
      [path] = scenarios.fill_in_path(pattern, ["1"]) else panic("one value makes one path")
      unknown = scenes.admin().call(method, path, `{"no_such_field":1}`)
      others = ["[]", "null", "10", " ", "quantity=10", "\{\} \{\}"].map(
        body => scenes.admin().call(method, path, body)
      )
      if not unknown.contains("unknown_name")
          or (others + [unknown]).any(reply => reply.status() != 400) {
        ignoring.push("{method} {pattern}")
      }
    }

    expect ignoring == []
  })
}
