#!/usr/bin/env python3
"""Races changes to one ship through two copies of the server, where only its lock orders them."""
from concurrent.futures import ThreadPoolExecutor
from fleet import AN_HOUR_AGO, Ship, add_item, add_ports, offer
from served import ok, send, with_server


def race(method, path, *bodies):
    """Sends a body to each copy at once, and returns the statuses in order of size."""
    with ThreadPoolExecutor(2) as pool:
        return sorted(pool.map(lambda body, copy: send(method, path, body, copy)[0], bodies, [0, 1]))


def run():
    item, ship = add_item(), Ship(add_ports(1), AN_HOUR_AGO)
    offer(item, ship.ports, lead_hours=0, shelf_life_days=30)
    ship.add_calls([0, 2], pallet_limit=1000)

    for _ in range(30):
        [line] = ship.order(item, 50, run_out_day=20)
        path = f"/lines/{line['id']}"
        terms = {"supplier_id": 1, "ready_at": ship.at(0), "expires_on": ship.date(20)}
        assert race("POST", f"{path}/purchase", terms, terms) == [200, 409]
        receipts = [{"quantity": count, "remainder": "ashore"} for count in (10, 20)]
        assert race("POST", f"{path}/receipt", *receipts) == [200, 409]
        assert race("PATCH", f"{path}/receipt", {"quantity": 30}, {"quantity": 30}) == [200, 200]
        order = ok("GET", f"/orders/{line['order_id']}")
        assert (order["received"], order["planned"]) == (30, 20)

        assert race("PATCH", "/calls/2", {"arrives_at": ship.at(2, 7)}, {"departs_at": ship.at(2, 4)}) == [200, 400]
        ok("PATCH", "/calls/2", {"arrives_at": ship.at(2), "departs_at": ship.at(2, 10)})


with_server(lambda: with_server(run, copy=1))
