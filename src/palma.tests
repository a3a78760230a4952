// A scene that begins with the ship in port. It's just after 09:00 on the 1st.
import json
import ./march { at, on }
import ./scenes { Voyage, new_lines, new_ship, new_user, with_server }

pub data Ports { palma_limit: Int = 10, genoa_limit: Int = 10, has_lane: Bool = false }

// The ship is in Palma (1) from 08:00 to 18:00, and calls at Genoa (2) on the 7th. A pallet takes
// 10 units. Order 1 is for 50, and its line 1 is placed in Palma, where it's been ready since
// 07:00.
pub fn with_placed_line(ports: Ports, scene: fn(Voyage)) {
  with_server(() => {
    ship_id = new_ship("Aurora")
    buyer = new_user("bea", "buyer")
    expect buyer.post("/items", `{"name":"Rice","units_per_pallet":10}`).status() == 201
    for name in ["Palma", "Genoa"] {
      named = json.object().put("name", name)
      id = buyer.post("/ports", named.finish()).int_at("id")
      expect buyer.post("/suppliers", named.put("port_id", id).finish()).int_at("id") == id
      terms = `{"lead_hours":0,"shelf_life_days":30}`
      expect buyer.put("/suppliers/{id}/offers/1", terms).status() == 204
    }

    if ports.has_lane {
      expect buyer.put("/lanes/1/2", `{"transit_hours":24}`).status() == 204
    }

    for (port_id, day, limit) in [(1, 1, ports.palma_limit), (2, 7, ports.genoa_limit)] {
      call = scenes.call_json(port_id, day, limit)
      expect buyer.post("/ships/1/calls", call).status() == 201
    }

    keeper = new_user("sam", "storekeeper", ship_id)
    ship = Voyage { buyer, keeper, crew: new_user("cal", "crew", ship_id) }
    expect new_lines(ship.order(50, by_day: 21)) == "to_buy 50 at 1"
    place(ship, 1, call_id: 1)
    scene(ship)
  })
}

// A call's supplier has the same number.
pub fn place(ship: Voyage, line_id: Int, call_id: Int) {
  terms = json.object().put("call_id", call_id).put("supplier_id", call_id)
  body = terms.put("ready_at", at(1, 7)).put("expires_on", on(31)).finish()
  expect ship.buyer.post("/lines/{line_id}/purchase", body).status() == 200
}
