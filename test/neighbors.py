#!/usr/bin/env python3
"""Holds up each kind of replan on one ship, while another does all that a ship can do.

The second ship mustn't have to wait, and the first mustn't have to start again. They share their
port, supplier and item, which is the worst case.
"""
import contextlib, subprocess
from concurrent.futures import ThreadPoolExecutor
from datetime import datetime, timedelta, timezone
from served import PSQL, ok, sql, wait_until, with_server

START = datetime.now(timezone.utc) - timedelta(hours=1)
RUNS_OUT = str((START + timedelta(days=20)).date())
WAITING = "from pg_stat_activity where datname = current_database() and wait_event_type = 'Lock'"


def at(hours):
    return (START + timedelta(hours=hours)).isoformat()


def call(day):
    return {"port_id": 1, "arrives_at": at(24 * day), "departs_at": at(24 * day + 10), "pallet_limit": 100}


def offer(item_id):
    ok("PUT", f"/suppliers/1/offers/{item_id}", {"lead_hours": 0, "shelf_life_days": 30})


class Ship:
    """A ship that's in port, and has one proposal. It has a second item, which nobody else orders."""

    def __init__(self):
        name = {"name": sql("select gen_random_uuid()")}
        self.id = ok("POST", "/ships", name)["id"]
        self.own_item = ok("POST", "/items", {**name, "units_per_pallet": 10})["id"]
        self.calls = [ok("POST", f"/ships/{self.id}/calls", call(day))["call"]["id"] for day in range(3)]
        self.line = self.order()

    def order(self, item_id=1):
        body = {"item_id": item_id, "quantity": 50, "runs_out_on": RUNS_OUT}
        return ok("POST", f"/ships/{self.id}/orders", body)["new_lines"][-1]

    def be_reviewed(self, shortage):
        offer(self.own_item)
        wait_until(lambda: ok("GET", f"/lines/{shortage['id']}")["status"] == "replaced")

    def do_everything(self):
        path = f"/lines/{self.line['id']}"
        ok("POST", f"{path}/hold")
        ok("DELETE", f"{path}/hold")
        ok("POST", f"{path}/purchase", {"supplier_id": 1, "ready_at": at(0), "expires_on": RUNS_OUT})
        ok("POST", f"{path}/delay", {"ready_at": at(0.5)})
        ok("POST", f"{path}/receipt", {"quantity": 50})
        [rest] = ok("PATCH", f"{path}/receipt", {"quantity": 10, "remainder": "ashore"})["new_lines"]
        ok("POST", f"/lines/{rest['id']}/write-off")
        ok("POST", f"/ships/{self.id}/calls", call(3))
        ok("PATCH", f"/calls/{self.calls[1]}", {"pallet_limit": 1})
        ok("POST", f"/calls/{self.calls[2]}/skip")
        ok("POST", f"/ships/{self.id}/itinerary", {"add": [call(4)]})
        ok("PATCH", f"/orders/{self.line['order_id']}", {"runs_out_on": at(48)[:10]})
        ok("POST", f"/orders/{self.line['order_id']}/cancel")
        self.be_reviewed(self.order(self.own_item))


@contextlib.contextmanager
def lines_locked(ship):
    """A replan of the ship then reads and plans, and waits where it would replace a line."""
    with subprocess.Popen(PSQL, stdin=subprocess.PIPE, stdout=subprocess.PIPE, text=True) as holder:
        print(f"begin; select count(*) from (select from line where ship_id = {ship.id} for update) l;", file=holder.stdin, flush=True)
        holder.stdout.readline()
        yield


def expect_no_interference(ship, replan, queued=()):
    other = Ship()
    with ThreadPoolExecutor(2 + len(queued)) as pool:
        with lines_locked(ship):
            held_up = pool.submit(replan)
            wait_until(lambda: sql(f"select count(*) {WAITING}") != "0")
            transaction = sql(f"select backend_xid {WAITING}")
            behind = [pool.submit(change) for change in queued]
            pool.submit(other.do_everything).result(timeout=15)
        for change in [held_up, *behind]:
            change.result()

    wait_until(lambda: sql(f"select count(*) from pg_stat_activity where backend_xid::text = '{transaction}'") == "0")
    assert sql(f"select pg_xact_status('{transaction}')") == "committed"


def run():
    ok("POST", "/ports", {"name": "Palma"})
    ok("POST", "/items", {"name": "Flour", "units_per_pallet": 10})
    ok("POST", "/suppliers", {"name": "Mill", "port_id": 1})
    offer(1)

    ship = Ship()
    expect_no_interference(ship, lambda: ok("POST", f"/calls/{ship.calls[0]}/skip"))

    ship = Ship()
    expect_no_interference(ship, lambda: ok("POST", f"/orders/{ship.line['order_id']}/cancel"))

    ship = Ship()
    shortage = ship.order(ship.own_item)
    expect_no_interference(ship, lambda: ship.be_reviewed(shortage))

    # Each of these queues is longer than the server has connections to the database.
    ship = Ship()
    order, line = f"/orders/{ship.line['order_id']}", f"/lines/{ship.line['id']}"
    queued = 20 * [
        ship.order,
        lambda: ok("PATCH", order, {"runs_out_on": RUNS_OUT}),
        lambda: ok("PATCH", f"/calls/{ship.calls[1]}", {"pallet_limit": 200}),
        lambda: ok("POST", f"{line}/hold"),
    ]
    expect_no_interference(ship, lambda: ok("POST", f"{line}/hold"), queued)


with_server(run)
