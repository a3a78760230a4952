#!/usr/bin/env python3
"""A buyer goes on changing the catalog while a ship is being reviewed, and no change is missed."""
from concurrent.futures import ThreadPoolExecutor
from fleet import Ship, add_item, add_ports, offer
from served import lines_locked, ok, wait_until, wait_until_held_up, with_server


def expiry_dates():
    return [line["goods"]["expires_on"] for line in ok("GET", "/lines?status=to_buy")["items"]]


def change_everything(milk, palma):
    [genoa], fish = add_ports(1), add_item(25)
    offer(fish, [genoa], lead_hours=24, shelf_life_days=1)
    ok("DELETE", f"/suppliers/2/offers/{fish}")
    ok("PUT", f"/lanes/{palma}/{genoa}", {"transit_hours": 48})
    ok("DELETE", f"/lanes/{palma}/{genoa}")
    offer(milk, [palma], lead_hours=24, shelf_life_days=9)


def run():
    [palma], milk = add_ports(1), add_item()
    ship = Ship([palma])
    ship.add_calls([0], pallet_limit=10)
    [shortage] = ship.order(milk, 10, run_out_day=5)
    assert shortage["status"] == "shortage"

    with ThreadPoolExecutor(1) as buyer, lines_locked(ship):
        # The first offer sets off a review, which is held up where it replaces the shortage.
        offer(milk, [palma], lead_hours=24, shelf_life_days=30)
        wait_until_held_up()
        buyer.submit(change_everything, milk, palma).result(timeout=15)

    wait_until(lambda: expiry_dates() == [ship.date(9)])


with_server(run)
