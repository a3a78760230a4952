// What the tests of the routes share. They run the real server beside an empty database, on a
// simulated network, and on a clock that starts just after 09:00 on 2027-03-01.
import json
import keys { FakeKeys }
import server/db { Schema }
import server/scenarios { Reply, TestClient, as_user, kill, start, wait }
import server/test_db
import ./database
import ./main
import ./march { at, on }

// ## The server and its users

const admin_token: Str = "the admin's token for tests"

// The test database accepts any client, so its password is empty.
pub fn test_keys() -> FakeKeys {
  FakeKeys.with_keys([("DATABASE_URL", "".bytes), ("ADMIN_TOKEN", admin_token.bytes)])
}

pub fn with_server(scene: fn()) { test_db.run(main.main, database.Migrations.steps, scene) }

// Time passes quickest while the server is off.
pub fn skip_to(moment: Moment) {
  kill()
  wait(moment - Clock.now())
  start([])
}

pub fn with_token(name: Str, token: Str) -> TestClient {
  as_user(name).with_header("authorization", "Bearer {token}")
}

pub fn admin() -> TestClient { with_token("admin", admin_token) }

pub fn new_ship(name: Str) -> Int {
  admin().post("/ships", json.object().put("name", name).finish()).int_at("id")
}

pub fn new_user(name: Str, role: Str, ship_id: Int? = none) -> TestClient {
  body = json.object().put("name", name).put("role", role).put("ship_id", ship_id).finish()
  id = admin().post("/accounts", body).int_at("id")
  with_token(name, admin().post("/accounts/{id}/token", "").text_at("token"))
}

// ## The cruise

// A port, with one supplier of milk and one call. In a cruise, the three have the same number.
pub data Stop {
  port: Text,
  day: Int,
  pallet_limit: Int = 10,
  lead_hours: Int = 24,
  shelf_life_days: Int = 30,
}

pub data Lane { from: Int, to: Int, hours: Int }
pub data Cruise { stops: List<Stop>, lanes: List<Lane> = [] }

// Most tests use this one.
pub fn usual_cruise() -> Cruise {
  Cruise {
    stops: [
      Stop { port: "Palma", day: 3, shelf_life_days: 20 },
      Stop { port: "Marseille", day: 5, shelf_life_days: 20 },
      Stop { port: "Genoa", day: 7, shelf_life_days: 20 },
    ],
    lanes: [Lane { from: 1, to: 3, hours: 48 }],
  }
}

pub fn set_offer(buyer: TestClient, supplier_id: Int, lead_hours: Int, shelf_life_days: Int) {
  terms = json.object().put("lead_hours", lead_hours).put("shelf_life_days", shelf_life_days)
  expect buyer.put("/suppliers/{supplier_id}/offers/1", terms.finish()).status() == 204
}

pub fn add_lane(buyer: TestClient, lane: Lane) {
  transit = json.object().put("transit_hours", lane.hours)
  expect buyer.put("/lanes/{lane.from}/{lane.to}", transit.finish()).status() == 204
}

// Adds item 1, which is milk at 10 units a pallet, and the cruise's ports, offers and lanes.
pub fn stock_catalog(buyer: TestClient, cruise: Cruise = usual_cruise()) {
  expect buyer.post("/items", `{"name":"Milk","units_per_pallet":10}`).status() == 201
  for stop in cruise.stops {
    id = buyer.post("/ports", json.object().put("name", stop.port).finish()).int_at("id")
    supplier = json.object().put("name", "{stop.port} Dairy").put("port_id", id).finish()
    expect buyer.post("/suppliers", supplier).int_at("id") == id
    set_offer(buyer, id, stop.lead_hours, stop.shelf_life_days)
  }

  for lane in cruise.lanes { add_lane(buyer, lane) }
}

// A call from 08:00 to 18:00 on a day in March.
pub fn call_json(port_id: Int, day: Int, pallet_limit: Int = 10) -> Text {
  json.object()
    .put("port_id", port_id)
    .put("arrives_at", at(day, 8))
    .put("departs_at", at(day, 18))
    .put("pallet_limit", pallet_limit)
    .finish()
}

pub data Voyage { buyer: TestClient, keeper: TestClient, crew: TestClient }

// Ship 1 has a call at each of the cruise's stops, and no orders yet.
pub fn with_cruise(cruise: Cruise, scene: fn(Voyage)) {
  with_server(() => {
    ship_id = new_ship("Aurora")
    buyer = new_user("bea", "buyer")
    stock_catalog(buyer, cruise)
    for index, stop in cruise.stops {
      call = call_json(index + 1, stop.day, stop.pallet_limit)
      expect buyer.post("/ships/1/calls", call).status() == 201
    }

    keeper = new_user("sam", "storekeeper", ship_id)
    scene(Voyage { buyer, keeper, crew: new_user("cal", "crew", ship_id) })
  })
}

pub fn with_voyage(scene: fn(Voyage)) { with_cruise(usual_cruise(), scene) }

// ## Reading replies

// A reply's status and error code, such as "409 name_taken".
pub fn refusal(reply: Reply) -> Text { "{reply.status()} {reply.text_at("code")}" }

// A list of lines in a reply, as in "to_buy 30 at 1, shortage 20".
pub fn lines_at(reply: Reply, list: Str) -> Text {
  List
    .filled_by(reply.int_at("{list}.size"), index => {
      line = "{list}.{index}"
      call_id = reply.json_at("{line}.call_id")
      place = if call_id == "null" { "" } else { " at {call_id}" }
      "{reply.text_at("{line}.status")} {reply.int_at("{line}.quantity")}{place}"
    })
    .join(", ")
}

pub fn new_lines(reply: Reply) -> Text { lines_at(reply, "new_lines") }

pub fn Voyage.open_lines(self) -> Text {
  open = "status=to_buy&status=to_forward&status=placed&status=shortage"
  lines_at(@keeper.get("/lines?{open}"), "items")
}

// ## What the ship's people and its buyer do

pub fn Voyage.add_call(self, port_id: Int, day: Int) -> Reply {
  @keeper.post("/ships/1/calls", call_json(port_id, day))
}

pub fn Voyage.set_limit(self, call_id: Int, limit: Int) -> Reply {
  @keeper.patch("/calls/{call_id}", json.object().put("pallet_limit", limit).finish())
}

// Orders milk that runs out on a day in March.
pub fn Voyage.order(self, quantity: Int, by_day: Int = 9) -> Reply {
  body = json.object().put("item_id", 1).put("quantity", quantity).put("runs_out_on", on(by_day))
  @keeper.post("/ships/1/orders", body.finish())
}

// With no `call_id`, the line stays on the call that's proposed. The supplier is the one that has
// the call's number, or else supplier 1, unless `supplier_id` names another.
pub fn Voyage.buy(
  self,
  line_id: Int,
  call_id: Int? = none,
  ready_at: Moment = at(3, 8),
  expiry_day: Int = 20,
  supplier_id: Int? = none,
) -> Reply {
  var terms = json.object().put("supplier_id", supplier_id else call_id else 1)
  if call_id is some(id) { terms = terms.put("call_id", id) }
  body = terms.put("ready_at", ready_at).put("expires_on", on(expiry_day)).finish()
  @buyer.post("/lines/{line_id}/purchase", body)
}

pub fn Voyage.hold(self, line_id: Int) -> Reply { @buyer.post("/lines/{line_id}/hold", "") }
pub fn Voyage.release(self, line_id: Int) -> Reply { @buyer.delete("/lines/{line_id}/hold") }

pub fn Voyage.receive(self, line_id: Int, quantity: Int, remainder: Str? = none) -> Reply {
  body = json.object().put("quantity", quantity).put("remainder", remainder).finish()
  @crew.post("/lines/{line_id}/receipt", body)
}

pub fn Voyage.correct(self, line_id: Int, quantity: Int, remainder: Str? = none) -> Reply {
  body = json.object().put("quantity", quantity).put("remainder", remainder).finish()
  @crew.patch("/lines/{line_id}/receipt", body)
}
