// Making room for an order that would run short, and holding a line so that it isn't moved. Days
// count from today, which is day 0.
import json
import keys { KeyChecks }
import time { Date }
import server/scenarios { Reply, wait }
import ./march
import ./scenes { Voyage, new_lines, new_ship, new_user, refusal, with_server }

with scenarios, Keys, KeyChecks = scenes.test_keys()

// ## The scene

fn at(day: Int, hour: Int) -> Moment { march.at(1, hour) + 24h * day }
fn on(day: Int) -> Date { time.date(at(day, 0)) }

// These are for Palma, Genoa and Naples.
data Setting { limits: [Int; 3] = [10, 10, 10], shelf_lives: [Int; 3] = [30, 30, 30] }

// The ship calls at Palma (1) on day 3, at Genoa (2) on day 6 and at Naples (3) on day 9. A pallet
// takes 10 units.
fn with_cruise(setting: Setting, scene: fn(Voyage)) {
  with_server(() => {
    ship_id = new_ship("Aurora")
    buyer = new_user("bea", "buyer")
    expect buyer.post("/items", `{"name":"Rice","units_per_pallet":10}`).status() == 201
    for index, name in ["Palma", "Genoa", "Naples"] {
      named = json.object().put("name", name)
      id = buyer.post("/ports", named.finish()).int_at("id")
      expect buyer.post("/suppliers", named.put("port_id", id).finish()).int_at("id") == id
      terms = json.object().put("lead_hours", 24).put("shelf_life_days", setting.shelf_lives[index])
      expect buyer.put("/suppliers/{id}/offers/1", terms.finish()).status() == 204
    }

    wait(2s)  // A write that conflicted with the review would run again, and skip an id.
    for index, limit in setting.limits {
      call = scenes.call_json(index + 1, on(3 + 3 * index).day, limit)
      expect buyer.post("/ships/1/calls", call).status() == 201
    }

    keeper = new_user("sam", "storekeeper", ship_id)
    scene(Voyage { buyer, keeper, crew: new_user("cal", "crew", ship_id) })
  })
}

fn Voyage.enter(self, quantity: Int, run_out_day: Int) -> Reply {
  @order(quantity, on(run_out_day).day)
}

// The ticket's orders A and U.
fn Voyage.enter_distant(self) -> Reply { @enter(100, 25) }
fn Voyage.enter_urgent(self) -> Reply { @enter(50, 4) }

fn Voyage.hold(self, line_id: Int) -> Reply { @buyer.post("/lines/{line_id}/hold", "") }
fn Voyage.release(self, line_id: Int) -> Reply { @buyer.delete("/lines/{line_id}/hold") }

fn Voyage.place(self, line_id: Int, supplier_id: Int, ready_at: Moment, expiry_day: Int) -> Reply {
  terms = json.object().put("supplier_id", supplier_id).put("ready_at", ready_at)
  @buyer.post("/lines/{line_id}/purchase", terms.put("expires_on", on(expiry_day)).finish())
}

// ## Holding

fn expect_only_hold_is(reply: Reply, held: Bool) {
  expect reply.status() == 200 and new_lines(reply) == ""
  expect reply.text_at("line.status") == "to_buy" and reply.json_at("line.held") == "{held}"
}

test "a buyer holds and releases a proposal, and doing either twice changes nothing" {
  with_cruise(Setting {}, ship => {
    expect ship.enter_distant().json_at("new_lines.0.held") == "false"
    before = ship.buyer.get("/lines/1").body
    expect ship.keeper.post("/lines/1/hold", "").status() == 403
    for _ in 0..2 { expect_only_hold_is(ship.hold(1), true) }
    expect ship.crew.get("/calls/1").json_at("to_load.0.line.held") == "true"

    expect ship.keeper.delete("/lines/1/hold").status() == 403
    for _ in 0..2 { expect_only_hold_is(ship.release(1), false) }
    expect ship.buyer.get("/lines/1").body == before
  })
}

test "only an open proposal to buy can be held or released" {
  with_cruise(Setting {}, ship => {
    _ = ship.buyer.put("/lanes/1/2", `{"transit_hours":24}`)
    wait(2s)
    _ = (ship.enter_distant(), ship.place(1, 1, at(3, 8), 33), ship.enter_urgent())
    _ = ship.keeper.patch("/calls/1", `{"pallet_limit":5}`)
    expect ship.open_lines() == "shortage 50, placed 50 at 1, to_forward 50 at 2"
    for id in 1..=4 {
      expected = if id == 1 { "409 line_closed" } else { "409 not_to_buy" }
      expect refusal(ship.hold(id)) == expected and refusal(ship.release(id)) == expected
    }
  })
}

test "a held line is still replaced, and a hold ends when its line is placed or closed" {
  with_cruise(Setting {}, ship => {
    _ = (ship.enter_distant(), ship.hold(1))
    skipped = ship.keeper.post("/calls/1/skip", "")
    expect new_lines(skipped) == "to_buy 100 at 2"
    expect skipped.text_at("new_lines.0.cause") == "call_skipped"
    expect skipped.json_at("new_lines.0.held") == "false"
    expect ship.buyer.get("/lines/1").json_at("held") == "false"

    expect_only_hold_is(ship.hold(2), true)
    placed = ship.place(2, 2, at(6, 8), 36)
    expect placed.status() == 200 and placed.text_at("line.status") == "placed"
    expect placed.json_at("line.held") == "false"

    _ = (ship.enter_distant(), ship.hold(3), ship.keeper.post("/orders/2/cancel", ""))
    canceled = ship.buyer.get("/lines/3")
    expect canceled.text_at("status") == "canceled" and canceled.json_at("held") == "false"
  })
}
