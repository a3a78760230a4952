"""The set-up that the scripts share, which is a catalog, and ships of any size."""
import itertools
from datetime import datetime, timedelta, timezone
from served import ok, sql

CALLS, LINES = 500, 5000  # A ship at its limits has this many coming calls and open lines.
MOST_PALLETS = 100_000  # the highest limit that a call may have

NOW = datetime.now(timezone.utc)
AN_HOUR_AGO = NOW - timedelta(hours=1)
IN_THREE_DAYS = NOW + timedelta(days=3)

numbers = itertools.count(1)


def add(path, **fields):
    """Adds a ship, a port, an item or a supplier under a new name, and returns its id."""
    return ok("POST", path, {"name": f"Number {next(numbers)}", **fields})["id"]


def add_item(units_per_pallet=10):
    return add("/items", units_per_pallet=units_per_pallet)


def add_ports(count, suppliers_per_port=1):
    ports = [add("/ports") for _ in range(count)]
    for port in ports:
        for _ in range(suppliers_per_port):
            add("/suppliers", port_id=port)
    return ports


def offer(item, ports, lead_hours, shelf_life_days):
    """Every supplier in these ports offers the item."""
    terms = {"lead_hours": lead_hours, "shelf_life_days": shelf_life_days}
    for supplier in sql(f"select id from supplier where port_id = any(array{ports}) order by id").split():
        ok("PUT", f"/suppliers/{supplier}/offers/{item}", terms)


def insert_lines(
    count, order_id, quantity, call_id="null", supplier_id="null", cause="ordered", replaces="null", missed_call_id="null"
):
    """Returns SQL that adds shortages, or proposals if they have a call and a supplier.

    Each id, and the quantity, may be SQL in terms of n, which counts the lines from 0.
    """
    return f"""
        insert into line (
          ship_id, order_id, item_id, units_per_pallet, quantity, cause, replaces, missed_call_id, status,
          call_id, port_id, supplier_id, ready_at, expires_on, act_by)
        select supply_order.ship_id, supply_order.id, item.id, units_per_pallet, {quantity},
          '{cause}', {replaces}, {missed_call_id}, case when port_call.id is null then 'shortage' else 'to_buy' end,
          port_call.id, port_id, supplier_id, arrives_at,
          (arrives_at at time zone 'UTC')::date + shelf_life_days::int, departs_at - lead_hours * interval '1 hour'
        from generate_series(0, {count - 1}) n
          join supply_order on supply_order.id = {order_id}
          join item on item.id = supply_order.item_id
          left join port_call on port_call.id = {call_id}
          left join offer on offer.item_id = item.id and offer.supplier_id = {supplier_id}
        order by n;"""


class Ship:
    """A ship that goes round its ports, with a call of ten hours each day. Day 0 begins at `start`."""

    def __init__(self, ports, start=IN_THREE_DAYS):
        self.id, self.ports, self.start = add("/ships"), ports, start
        self.calls = {}  # their ids, by day

    def at(self, day, hours=0):
        return (self.start + timedelta(days=day, hours=hours)).isoformat()

    def date(self, day):
        return str((self.start + timedelta(days=day)).date())

    def call(self, day, pallet_limit):
        port = self.ports[day % len(self.ports)]
        return {"port_id": port, "arrives_at": self.at(day), "departs_at": self.at(day, 10), "pallet_limit": pallet_limit}

    def add_calls(self, days, pallet_limit, label=None):
        """The limit is a number, or a function of the day. A request has room for 250 calls."""
        limit_on = pallet_limit if callable(pallet_limit) else lambda _: pallet_limit
        for first in range(0, len(days), 250):
            some = days[first : first + 250]
            revision = {"add": [self.call(day, limit_on(day)) for day in some]}
            added = ok("POST", f"/ships/{self.id}/itinerary", revision, label)["calls"]
            self.calls.update((day, call["id"]) for day, call in zip(some, added))

    def set_limit(self, day, limit, label=None):
        return ok("PATCH", f"/calls/{self.calls[day]}", {"pallet_limit": limit}, label)["new_lines"]

    def skip(self, day, label=None):
        return ok("POST", f"/calls/{self.calls[day]}/skip", label=label)["new_lines"]

    def order(self, item, quantity, run_out_day, label=None):
        body = {"item_id": item, "quantity": quantity, "runs_out_on": self.date(run_out_day)}
        return ok("POST", f"/ships/{self.id}/orders", body, label)["new_lines"]

    def insert_orders(self, count, item, quantity, run_out_day, **proposal):
        """Writes orders of one line each straight to the database, since ordering them takes minutes.

        The arguments are as for `insert_lines`, and so the item and the day may be SQL too.
        """
        last_id = int(sql(f"select setval('supply_order_id_seq', nextval('supply_order_id_seq') + {count - 1})"))
        order_id = f"{last_id - count + 1} + n"
        sql(f"""
            insert into supply_order (id, ship_id, item_id, quantity, runs_out_on)
            select {order_id}, {self.id}, {item}, {quantity}, date '{self.date(0)}' + ({run_out_day})
            from generate_series(0, {count - 1}) n;
            {insert_lines(count, order_id, quantity, **proposal)}""")

    def first_proposal(self):
        return ok("GET", f"/lines?ship_id={self.id}&status=to_buy&limit=1")["items"][0]
