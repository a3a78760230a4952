"""Ships of any size, for the scripts that time their replans."""
import time
from datetime import datetime, timedelta, timezone
from served import ok, sql, wait_until

LINES = 4900
TODAY = datetime.now(timezone.utc).replace(hour=8, minute=0, second=0, microsecond=0)


def day(number):
    return TODAY + timedelta(days=number)


class Ship:
    """A ship with a call each day. It has an item, ports and suppliers of its own."""

    def __init__(self, name, days, ports, suppliers_per_port=1, lead_hours=0, shelf_life_days=30):
        self.id = ok("POST", "/ships", {"name": name})["id"]
        self.item = ok("POST", "/items", {"name": name, "units_per_pallet": 10})["id"]
        port_ids = [ok("POST", "/ports", {"name": f"{name} {n}"})["id"] for n in range(ports)]
        terms = {"lead_hours": lead_hours, "shelf_life_days": shelf_life_days}
        for port in port_ids:
            for n in range(suppliers_per_port):
                supplier = ok("POST", "/suppliers", {"name": f"Mill {n}", "port_id": port})["id"]
                ok("PUT", f"/suppliers/{supplier}/offers/{self.item}", terms)

        calls = [
            {
                "port_id": port_ids[n % ports],
                "arrives_at": day(number).isoformat(),
                "departs_at": (day(number) + timedelta(hours=10)).isoformat(),
                "pallet_limit": 100_000,
            }
            for n, number in enumerate(days)
        ]
        for start in range(0, len(calls), 250):
            ok("POST", f"/ships/{self.id}/itinerary", {"add": calls[start : start + 250]})

    def order(self, quantity, run_out_day):
        body = {"item_id": self.item, "quantity": quantity, "runs_out_on": str(day(run_out_day).date())}
        return ok("POST", f"/ships/{self.id}/orders", body)["new_lines"]

    def fill(self, quantity, run_out_day):
        """Orders once, and copies that proposal in the database, since ordering each takes minutes."""
        [line] = self.order(quantity, run_out_day)
        columns = """ship_id, item_id, units_per_pallet, quantity, cause, status,
            call_id, supplier_id, port_id, ready_at, expires_on, act_by"""
        sql(f"""
            with added as (
              insert into supply_order (ship_id, item_id, quantity, runs_out_on)
              select ship_id, item_id, quantity, runs_out_on from supply_order, generate_series(2, {LINES})
              where id = {line['order_id']} returning id)
            insert into line (order_id, {columns})
            select added.id, {columns} from added, line where line.id = {line['id']}""")

    def proposals(self, condition="true"):
        return int(sql(f"select count(*) from line where ship_id = {self.id} and status = 'to_buy' and {condition}"))

    def first_proposal(self):
        return ok("GET", f"/lines?ship_id={self.id}&status=to_buy&limit=1")["items"][0]

    def skip_call(self, label):
        """Skips the call that has every proposal, and returns how long that took."""
        call_id, began = self.first_proposal()["call_id"], time.monotonic()
        assert len(ok("POST", f"/calls/{call_id}/skip", label=f"skip a call {label}")["new_lines"]) == LINES
        return time.monotonic() - began

    def withdraw_offer(self, label):
        """Withdraws the offer that every proposal uses, and returns how long they went on using it."""
        supplier = self.first_proposal()["goods"]["supplier_id"]
        assert self.proposals(f"supplier_id = {supplier}") == LINES
        began = time.monotonic()
        ok("DELETE", f"/suppliers/{supplier}/offers/{self.item}")
        wait_until(lambda: self.proposals(f"supplier_id = {supplier}") == 0)
        took = time.monotonic() - began
        print(f"{took:6.2f} s  withdraw an offer {label}", flush=True)
        assert self.proposals() == LINES
        return took
