#!/usr/bin/env python3
"""A buyer goes on changing the catalog while a ship is being reviewed, and no change is missed."""
import contextlib, subprocess
from concurrent.futures import ThreadPoolExecutor
from datetime import datetime, timedelta, timezone
from served import PSQL, ok, sql, wait_until, with_server

ARRIVES = datetime.now(timezone.utc) + timedelta(days=3)


def terms(shelf_life_days):
    return {"lead_hours": 24, "shelf_life_days": shelf_life_days}


def set_up():
    ok("POST", "/ships", {"name": "Aurora"})
    ok("POST", "/ports", {"name": "Palma"})
    ok("POST", "/items", {"name": "Milk", "units_per_pallet": 10})
    ok("POST", "/suppliers", {"name": "Dairy", "port_id": 1})
    times = {"arrives_at": ARRIVES.isoformat(), "departs_at": (ARRIVES + timedelta(hours=10)).isoformat()}
    ok("POST", "/ships/1/calls", {"port_id": 1, "pallet_limit": 10, **times})
    runs_out_on = str((ARRIVES + timedelta(days=5)).date())
    ok("POST", "/ships/1/orders", {"item_id": 1, "quantity": 10, "runs_out_on": runs_out_on})


@contextlib.contextmanager
def review_under_way():
    """Sets off a review, and holds it up where it replaces the ship's shortage."""
    waiting = """select count(*) from pg_stat_activity
        where datname = current_database() and wait_event_type = 'Lock'"""
    with subprocess.Popen(PSQL, stdin=subprocess.PIPE, stdout=subprocess.PIPE, text=True) as holder:
        print("begin; select id from line for update;", file=holder.stdin, flush=True)
        assert holder.stdout.readline() == "1\n"
        ok("PUT", "/suppliers/1/offers/1", terms(30))
        wait_until(lambda: sql(waiting) != "0")
        yield


def expires_on():
    return [line["goods"]["expires_on"] for line in ok("GET", "/lines?status=to_buy")["items"]]


def change_everything():
    ok("POST", "/ports", {"name": "Genoa"})
    ok("POST", "/items", {"name": "Fish", "units_per_pallet": 25})
    ok("POST", "/suppliers", {"name": "Market", "port_id": 2})
    for path, body in [("/suppliers/2/offers/2", terms(1)), ("/lanes/1/2", {"transit_hours": 48})]:
        ok("PUT", path, body)
        ok("DELETE", path)
    ok("PUT", "/suppliers/1/offers/1", terms(9))


def run():
    set_up()
    with ThreadPoolExecutor(1) as buyer, review_under_way():
        buyer.submit(change_everything).result(timeout=15)

    wait_until(lambda: expires_on() == [str((ARRIVES + timedelta(days=9)).date())])


with_server(run)
