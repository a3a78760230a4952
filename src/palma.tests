// A cruise from Palma to Genoa, on which a buyer has already placed one line.
import ./march { at }
import ./scenes { Cruise, Lane, Stop, Voyage, new_lines, with_cruise }

// By default the ship is in Palma now. It arrived an hour ago, and stays for nine more.
pub data Setting {
  palma_day: Int = 1,
  lead_hours: Int = 0,
  palma_limit: Int = 10,
  genoa_limit: Int = 10,
  genoa_shelf_life: Int = 30,
  has_lane: Bool = false,
  run_out_day: Int = 21,
  expiry_day: Int = 31,
}

// The ship is still three days from Palma, and a purchase takes a day.
pub const at_sea = Setting { palma_day: 4, lead_hours: 24 }

pub const lane_to_genoa = Lane { from: 1, to: 2, hours: 24 }

// The ship calls at Palma (1), and at Genoa (2) on the 7th. Order 1 is for 50 units, which take
// five pallets. Its line 1 is placed in Palma, and is ready an hour before the ship arrives.
pub fn with_placed_line(setting: Setting, scene: fn(Voyage)) {
  Setting { palma_day, lead_hours, palma_limit, genoa_limit, genoa_shelf_life, .. } = setting
  palma = Stop { port: "Palma", day: palma_day, pallet_limit: palma_limit, lead_hours }
  genoa = Stop {
    port: "Genoa",
    day: 7,
    pallet_limit: genoa_limit,
    lead_hours,
    shelf_life_days: genoa_shelf_life,
  }

  lanes: List<Lane> = if setting.has_lane { [lane_to_genoa] } else { [] }
  with_cruise(Cruise { stops: [palma, genoa], lanes }, ship => {
    expect new_lines(ship.order(50, setting.run_out_day)) == "to_buy 50 at 1"
    expect ship.buy(1, call_id: 1, at(palma_day, 7), setting.expiry_day).status() == 200
    scene(ship)
  })
}

// Places another line on the terms that line 1 has by default, which the service has to accept.
pub fn place(ship: Voyage, line_id: Int, call_id: Int) {
  expect ship.buy(line_id, call_id, at(1, 7), expiry_day: 31).status() == 200
}
