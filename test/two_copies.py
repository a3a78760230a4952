#!/usr/bin/env python3
"""Races changes to one ship through two copies of the server, where only its lock orders them."""
import os
from concurrent.futures import ThreadPoolExecutor
from datetime import datetime, timedelta, timezone
from served import ok, send, with_server

PORTS = [int(os.environ["PORT"]), int(os.environ["PORT"]) + 1]
START = datetime.now(timezone.utc) - timedelta(hours=1)
RUNS_OUT = str((START + timedelta(days=20)).date())


def at(hours):
    return (START + timedelta(hours=hours)).isoformat()


def race(method, path, *bodies):
    """Sends a body to each copy at once, and returns the statuses in order of size."""
    with ThreadPoolExecutor(2) as pool:
        return sorted(pool.map(lambda body, port: send(method, path, body, port)[0], bodies, PORTS))


def run():
    ok("POST", "/ships", {"name": "Aurora"})
    ok("POST", "/ports", {"name": "Palma"})
    ok("POST", "/items", {"name": "Flour", "units_per_pallet": 10})
    ok("POST", "/suppliers", {"name": "Mill", "port_id": 1})
    ok("PUT", "/suppliers/1/offers/1", {"lead_hours": 0, "shelf_life_days": 30})
    for start in (0, 48):
        ok("POST", "/ships/1/calls", {"port_id": 1, "arrives_at": at(start), "departs_at": at(start + 10), "pallet_limit": 1000})

    for _ in range(30):
        [line] = ok("POST", "/ships/1/orders", {"item_id": 1, "quantity": 50, "runs_out_on": RUNS_OUT})["new_lines"]
        path = f"/lines/{line['id']}"
        terms = {"supplier_id": 1, "ready_at": at(0), "expires_on": RUNS_OUT}
        assert race("POST", f"{path}/purchase", terms, terms) == [200, 409]
        receipts = [{"quantity": count, "remainder": "ashore"} for count in (10, 20)]
        assert race("POST", f"{path}/receipt", *receipts) == [200, 409]
        assert race("PATCH", f"{path}/receipt", {"quantity": 30}, {"quantity": 30}) == [200, 200]
        order = ok("GET", f"/orders/{line['order_id']}")
        assert (order["received"], order["planned"]) == (30, 20)

        assert race("PATCH", "/calls/2", {"arrives_at": at(55)}, {"departs_at": at(52)}) == [200, 400]
        ok("PATCH", "/calls/2", {"arrives_at": at(48), "departs_at": at(58)})


with_server(lambda: with_server(run, PORTS[1]))
