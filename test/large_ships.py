#!/usr/bin/env python3
"""Replans ships that have 4,900 lines, one while another ship orders, and one near its limits."""
import contextlib, threading, time
from concurrent.futures import ThreadPoolExecutor
from datetime import datetime, timedelta, timezone
from served import ok, sql, wait_until, with_server

LINES = 4900
TODAY = datetime.now(timezone.utc).replace(hour=8, minute=0, second=0, microsecond=0)


def day(number):
    return TODAY + timedelta(days=number)


class Ship:
    """A ship with a call each day. It has an item, ports and suppliers of its own."""

    def __init__(self, name, days, ports, suppliers_per_port=1, lead_hours=0, shelf_life_days=30):
        self.id = ok("POST", "/ships", {"name": name})["id"]
        self.item = ok("POST", "/items", {"name": name, "units_per_pallet": 10})["id"]
        port_ids = [ok("POST", "/ports", {"name": f"{name} {n}"})["id"] for n in range(ports)]
        terms = {"lead_hours": lead_hours, "shelf_life_days": shelf_life_days}
        for port in port_ids:
            for n in range(suppliers_per_port):
                supplier = ok("POST", "/suppliers", {"name": f"Mill {n}", "port_id": port})["id"]
                ok("PUT", f"/suppliers/{supplier}/offers/{self.item}", terms)

        calls = [
            {
                "port_id": port_ids[n % ports],
                "arrives_at": day(number).isoformat(),
                "departs_at": (day(number) + timedelta(hours=10)).isoformat(),
                "pallet_limit": 100_000,
            }
            for n, number in enumerate(days)
        ]
        for start in range(0, len(calls), 250):
            ok("POST", f"/ships/{self.id}/itinerary", {"add": calls[start : start + 250]})

    def order(self, quantity, run_out_day):
        body = {"item_id": self.item, "quantity": quantity, "runs_out_on": str(day(run_out_day).date())}
        return ok("POST", f"/ships/{self.id}/orders", body)["new_lines"]

    def fill(self, quantity, run_out_day):
        """Orders once, and copies that proposal in the database, since ordering each takes minutes."""
        [line] = self.order(quantity, run_out_day)
        columns = """ship_id, item_id, units_per_pallet, quantity, cause, status,
            call_id, supplier_id, port_id, ready_at, expires_on, act_by"""
        sql(f"""
            with added as (
              insert into supply_order (ship_id, item_id, quantity, runs_out_on)
              select ship_id, item_id, quantity, runs_out_on from supply_order, generate_series(2, {LINES})
              where id = {line['order_id']} returning id)
            insert into line (order_id, {columns})
            select added.id, {columns} from added, line where line.id = {line['id']}""")

    def proposals(self, condition="true"):
        return int(sql(f"select count(*) from line where ship_id = {self.id} and status = 'to_buy' and {condition}"))

    def first_proposal(self):
        return ok("GET", f"/lines?ship_id={self.id}&status=to_buy&limit=1")["items"][0]

    def skip_call(self, label):
        """Skips the call that has every proposal."""
        call_id = self.first_proposal()["call_id"]
        assert len(ok("POST", f"/calls/{call_id}/skip", label=f"skip a call {label}")["new_lines"]) == LINES

    def withdraw_offer(self, label):
        """Withdraws the offer that every proposal uses, and waits until none does."""
        supplier = self.first_proposal()["goods"]["supplier_id"]
        assert self.proposals(f"supplier_id = {supplier}") == LINES
        began = time.monotonic()
        ok("DELETE", f"/suppliers/{supplier}/offers/{self.item}")
        wait_until(lambda: self.proposals(f"supplier_id = {supplier}") == 0)
        print(f"{time.monotonic() - began:6.2f} s  withdraw an offer {label}", flush=True)
        assert self.proposals() == LINES


@contextlib.contextmanager
def ordering(ship):
    """The ship orders once a second, and every order has to be accepted."""
    is_over = threading.Event()

    def keep_ordering():
        while not is_over.wait(1):
            ship.order(10, 5)

    with ThreadPoolExecutor(1) as pool:
        orders = pool.submit(keep_ordering)
        try:
            yield
        finally:
            is_over.set()
        orders.result()


def beside_another_ship():
    large, other = Ship("Aurora", range(1, 29), ports=4), Ship("Borealis", range(1, 4), ports=1)
    large.fill(25, 29)
    for replan in (large.skip_call, large.withdraw_offer):
        with ordering(other):
            replan("while another ship orders")
        replan("while that ship is idle")

    # Times vary with the machine's load. But a replan that had to start again has used up ids.
    assert sql("select max(id) = count(*) from line") == "t"


def near_its_limits():
    """Each line has 27,000 offers to choose from. With 50 to a port, a fast machine needs under 5 s."""
    ship = Ship("Corona", range(3, 503), ports=7, suppliers_per_port=75, lead_hours=24, shelf_life_days=365)
    ship.fill(10, 360)
    ship.withdraw_offer("on a ship near its limits")


def run():
    beside_another_ship()
    near_its_limits()


with_server(run)
