import json
import keys { KeyChecks }
import server/access_test { Customer }
import server/scenarios { TestClient }
import server/test_db
import ./march { at }
import ./scenes { call_json, new_ship, new_user, stock_catalog, with_server, with_voyage }

with scenarios, Keys, KeyChecks = scenes.test_keys()

test "another ship's people can't see or change this one's supplies" {
  with_voyage(ship => {
    _ = (ship.order(30), ship.buy(1))
    stranger = new_user("sid", "storekeeper", new_ship("Borealis"))
    for list in ["/orders", "/lines", "/lines?ship_id=1", "/loading-lists"] {
      expect stranger.get(list).int_at("items.size") == 0
    }

    for path in ["/orders/1", "/lines/1", "/calls/1", "/ships/1/calls"] {
      expect stranger.get(path).status() == 404 and ship.keeper.get(path).status() == 200
    }

    for (method, path, body) in [
      ("POST", "/ships/1/orders", `{"item_id":1,"quantity":5,"runs_out_on":"2027-03-09"}`),
      ("PATCH", "/orders/1", `{"runs_out_on":"2027-03-02"}`),
      ("POST", "/orders/1/cancel", ""),
      ("POST", "/lines/1/receipt", `{"quantity":30}`),
      ("PATCH", "/lines/1/receipt", `{"quantity":30}`),
      ("PATCH", "/calls/1", `{"pallet_limit":0}`),
      ("POST", "/calls/1/skip", ""),
      ("POST", "/ships/1/itinerary", `{"skip":[1]}`),
      ("POST", "/ships/2/itinerary", `{"skip":[1]}`),
    ] {
      expect stranger.call(method, path, body).status() == 404
    }

    expect ship.open_lines() == "placed 30 at 1"
  })
}

fn itineraries(buyer: TestClient) -> List<Text> {
  [1, 2].map(id => buyer.get("/ships/{id}/calls").json_at("items"))
}

test "a revision can't slip another ship's call in among its own" {
  with_voyage(ship => {
    stranger = new_user("sid", "storekeeper", new_ship("Borealis"))
    expect stranger.post("/ships/2/calls", call_json(1, 3)).int_at("call.id") == 4
    before = itineraries(ship.buyer)
    for body in [
      `{"skip":[4,1]}`,
      `{"skip":[4],"change":[{"id":1,"to":{"pallet_limit":0}}]}`,
      `{"change":[{"id":4,"to":{"pallet_limit":0}},{"id":1,"to":{"pallet_limit":0}}]}`,
    ] {
      for sender in [stranger, ship.buyer] {
        expect sender.post("/ships/2/itinerary", body).status() == 404
      }
    }

    expect itineraries(ship.buyer) == before
  })
}

test "a buyer can't put a line on another ship's call" {
  with_voyage(ship => {
    _ = (ship.order(30), new_ship("Borealis"), ship.buyer.post("/ships/2/calls", call_json(1, 3)))
    body =
      `{"call_id":4,"supplier_id":1,"ready_at":"2027-03-03T08:00:00Z","expires_on":"2027-03-20"}`
    expect ship.buyer.post("/lines/1/purchase", body).status() == 404
  })
}

test "the crew can't change the itinerary, and nobody aboard does a buyer's job" {
  with_voyage(ship => {
    _ = (ship.order(30), ship.buy(1))
    expect ship.crew.post("/ships/1/calls", call_json(1, 20)).status() == 403
    expect ship.crew.post("/ships/1/itinerary", `{"skip":[1]}`).status() == 403
    for path in ["/lines/1/freight", "/lines/1/delay"] {
      expect ship.keeper.post(path, `{"ready_at":"2027-03-03T09:00:00Z"}`).status() == 403
    }
  })
}

// Otherwise the access test takes another ship's call 6 for this ship's order 6.
fn spread_ids() {
  statement: Sql = """
    do $$ begin
      perform setval('port_call_id_seq', 1000), setval('supply_order_id_seq', 2000),
        setval('line_id_seq', 3000);
    end $$
    """

  with db.Pool = db.new_pool(), db.Db = test_db.of_scene() {
    db.transaction(tx => tx.execute(db.unchecked(copy statement)))
  }
}

fn with_catalog(scene: fn()) {
  with_server(() => {
    spread_ids()
    stock_catalog(scenes.admin())
    scene()
  })
}

// The access test can't make up a revision whose times agree, so this shows it each part of one.
// Skipping the new calls frees their times, so that it can send all three again.
fn revise_itinerary(keeper: TestClient, ship_id: Int) {
  path = "/ships/{ship_id}/itinerary"
  added = keeper.post(path, "\{\"add\":[{call_json(2, 11)},{call_json(3, 13)}]\}")
  ids = [added.int_at("calls.0.id"), added.int_at("calls.1.id")]
  changes = [(ids[0], 11), (ids[1], 13)].map(((id, day)) => {
    to = json.object().put("arrives_at", at(day, 9)).put("departs_at", at(day, 17))
    "\{\"id\":{id},\"to\":{to.put("pallet_limit", 5).finish()}\}"
  })

  expect keeper.post(path, "\{\"change\":[{changes.join(",")}]\}").status() == 200
  skips = json.object().put("skip", ids).put("not_aboard", false)
  expect keeper.post(path, skips.finish()).status() == 200
}

// A ship that's docked now, with a line that's ready for its receipt, and has more calls to come.
fn set_up_ship(name: Str) -> Customer {
  ship_id = new_ship(name)
  keeper = new_user("{name} storekeeper", "storekeeper", ship_id)
  crew = new_user("{name} crew", "crew", ship_id)
  buyer = new_user("shore buyer", "buyer")
  calls = [1, 3, 5].map(day => keeper.post("/ships/{ship_id}/calls", call_json(1, day)))
  order = `{"item_id":1,"quantity":20,"runs_out_on":"2027-03-09"}`
  lines = [1, 2, 3].map(_ => keeper.post("/ships/{ship_id}/orders", order).int_at("new_lines.0.id"))

  purchase = json.object()
    .put("call_id", calls[0].int_at("call.id"))
    .put("supplier_id", 1)
    .put("ready_at", "2027-03-01T08:00:00Z")
    .put("expires_on", "2027-03-20")
    .finish()

  for line_id in lines[..2] {
    expect buyer.post("/lines/{line_id}/purchase", purchase).status() == 200
  }

  // The crew sends nothing here, so that it can try each request that only works once.
  receipt = keeper.post("/lines/{lines[0]}/receipt", `{"quantity":5,"remainder":"ashore"}`)

  // A higher count closes the rest of that delivery, so the access test can't rely on it for these.
  for (path, body) in [
    ("/lines/{lines[1]}/delay", `{"ready_at":"2027-03-01T08:30:00Z","not_aboard":false}`),
    ("/lines/{lines[2]}/hold", ""),
    ("/lines/{receipt.int_at("new_lines.0.id")}/write-off", ""),
  ] {
    expect buyer.post(path, body).status() == 200
  }

  revise_itinerary(keeper, ship_id)

  Customer {
    people: [keeper, crew],
    staff: [scenes.admin(), buyer],
    staff_only: [
      "/accounts/*", "POST /ships", "POST /ports", "POST /items", "POST /suppliers",
      "/suppliers/:supplier_id/*", "/lanes/:from_port_id/*",
      "/lines/:id/purchase", "/lines/:id/freight", "/lines/:id/delay", "/lines/:id/write-off",
      "/lines/:id/hold",
    ],
    refused: [
      (crew, "POST PUT PATCH DELETE /* except /lines/:id/receipt"),
      (buyer, "POST PATCH /ships/:ship_id/orders /orders/* /lines/:id/receipt /ships"),
      (buyer, "/accounts/*"),
    ],
  }
}

// This finds each route by itself, including any that are added later.
test "each route keeps ships apart" {
  set_time_limit(5m)
  access_test.run(with_catalog, set_up_ship, [
    :shared("GET /ports"),
    :shared("GET /items"),
    :shared("GET /suppliers"),
    :shared("GET /offers"),
    :shared("GET /lanes"),
    :shared_input("POST /ships/:ship_id/orders", "item_id"),
    :shared_input("POST /ships/:ship_id/calls", "port_id"),
  ])
}
