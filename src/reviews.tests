import keys { KeyChecks }
import server/scenarios { wait }
import ./march { at }
import ./scenes { skip_to, with_voyage }

with scenarios, Keys, KeyChecks = scenes.test_keys()

test "a line that no buyer places in time moves on by itself" {
  with_voyage(ship => {
    _ = (ship.order(30), ship.order(20), ship.buy(2))
    skip_to(at(2, 18) - 5s)
    expect ship.open_lines() == "to_buy 30 at 1, placed 20 at 1"
    wait(8s)
    expect ship.open_lines() == "placed 20 at 1, to_buy 30 at 2"
    expect ship.buyer.get("/lines/3").text_at("cause") == "not_placed"

    // The server is down for the next two deadlines.
    skip_to(at(8, 0))
    wait(3s)
    expect ship.open_lines() == "placed 20 at 1, shortage 30"
  })
}

test "a change to an offer replans the lines that it bears on" {
  with_voyage(ship => {
    _ = ship.order(30, by_day: 4)
    _ = ship.buyer.delete("/suppliers/1/offers/1")
    wait(3s)
    expect ship.open_lines() == "shortage 30"

    _ = ship.buyer.put("/suppliers/1/offers/1", `{"lead_hours":2,"shelf_life_days":9}`)
    wait(3s)
    expect ship.open_lines() == "to_buy 30 at 1"
  })
}

test "a shortage keeps its stranded goods, which a new lane lets through" {
  with_voyage(ship => {
    _ = (ship.order(30, by_day: 6), ship.buy(1), ship.buyer.delete("/suppliers/2/offers/1"))
    _ = ship.keeper.post("/calls/1/skip", "")
    wait(3s)
    expect ship.open_lines() == "shortage 30"

    _ = ship.buyer.put("/lanes/1/2", `{"transit_hours":20}`)
    wait(3s)
    expect ship.open_lines() == "to_forward 30 at 2"

    _ = ship.buyer.delete("/lanes/1/2")
    wait(3s)
    expect ship.open_lines() == "shortage 30"
  })
}
