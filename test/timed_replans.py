"""Times a request and a review that replan the same lines, for large_ships.py and slow/."""
import time
from fleet import MOST_PALLETS, NOW, Ship, add_item, add_ports, offer
from served import ok, sql, time_since, wait_until

PROPOSALS = 4900


class SeparateShip(Ship):
    """It has an item, ports and suppliers of its own. Its days count from today."""

    def __init__(self, days, port_count, suppliers_per_port=1, lead_hours=0, shelf_life_days=30):
        super().__init__(add_ports(port_count, suppliers_per_port), NOW.replace(hour=8, minute=0, second=0, microsecond=0))
        self.item = add_item()
        offer(self.item, self.ports, lead_hours, shelf_life_days)
        self.add_calls(days, MOST_PALLETS)

    def fill(self, quantity, run_out_day):
        """Orders once, and makes every other line a proposal on the same terms."""
        [line] = self.order(self.item, quantity, run_out_day)
        proposal = {"call_id": line["call_id"], "supplier_id": line["goods"]["supplier_id"]}
        self.insert_orders(PROPOSALS - 1, self.item, quantity, run_out_day, **proposal)

    def proposals(self, condition="true"):
        return int(sql(f"select count(*) from line where ship_id = {self.id} and status = 'to_buy' and {condition}"))

    def skip_call(self, label):
        """Skips the call that has every proposal, and returns how long that took."""
        call_id, began = self.first_proposal()["call_id"], time.monotonic()
        assert len(ok("POST", f"/calls/{call_id}/skip")["new_lines"]) == PROPOSALS
        return time_since(began, f"skip a call {label}")

    def withdraw_offer(self, label):
        """Withdraws the offer that every proposal uses, and returns how long they went on using it."""
        supplier = self.first_proposal()["goods"]["supplier_id"]
        assert self.proposals(f"supplier_id = {supplier}") == PROPOSALS
        began = time.monotonic()
        ok("DELETE", f"/suppliers/{supplier}/offers/{self.item}")
        wait_until(lambda: self.proposals(f"supplier_id = {supplier}") == 0)
        took = time_since(began, f"withdraw an offer {label}")
        assert self.proposals() == PROPOSALS
        return took
