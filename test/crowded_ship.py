#!/usr/bin/env python3
"""Makes room on a ship at its limits, with 500 coming calls and 5,000 open lines."""
import time
from datetime import datetime, timedelta, timezone
from served import ok, sql, wait_until, with_server

PORTS, MILLS_PER_PORT, CALLS, LINES, SHORTAGES, MOST_PALLETS = 10, 5, 500, 5000, 500, 100_000
START = (datetime.now(timezone.utc) + timedelta(days=3)).replace(hour=8, minute=0, second=0, microsecond=0)

# Each item has a pallet to the unit. Flour outlasts the cruise, and milk keeps for a day. Fish keeps
# in the first port, and nowhere else.
FLOUR, MILK, FISH = 1, 2, 3


def set_up():
    for name in ("Flour", "Milk", "Fish"):
        ok("POST", "/items", {"name": name, "units_per_pallet": 1})
    for port in range(1, PORTS + 1):
        ok("POST", "/ports", {"name": f"Port {port}"})
        for number in range(MILLS_PER_PORT):
            mill = ok("POST", "/suppliers", {"name": f"Mill {number}", "port_id": port})["id"]
            for item, days in ((FLOUR, 2000), (MILK, 1), (FISH, 2000 if port == 1 else 1)):
                ok("PUT", f"/suppliers/{mill}/offers/{item}", {"lead_hours": 24, "shelf_life_days": days})


class Ship:
    """A ship with a call each day. Lines go straight into the database, since ordering takes minutes."""

    def __init__(self, name, limit_on):
        self.id = ok("POST", "/ships", {"name": name})["id"]
        calls = [
            {
                "port_id": day % PORTS + 1,
                "arrives_at": (START + timedelta(days=day)).isoformat(),
                "departs_at": (START + timedelta(days=day, hours=10)).isoformat(),
                "pallet_limit": limit_on(day),
            }
            for day in range(CALLS)
        ]
        path = f"/ships/{self.id}/itinerary"
        self.calls = [call["id"] for half in (calls[:250], calls[250:]) for call in ok("POST", path, {"add": half})["calls"]]

    def add(self, count, item, run_out_day, day=None, quantity=1):
        """Adds shortages, or proposals for the call on `day`. Both days are SQL, in terms of n from 0 up."""
        first_id = int(sql(f"select setval('supply_order_id_seq', nextval('supply_order_id_seq') + {count})")) - count
        sql(f"""
            insert into supply_order (id, ship_id, item_id, quantity, runs_out_on)
            select {first_id} + n, {self.id}, {item}, {quantity}, date '{START.date()}' + ({run_out_day})
            from generate_series(0, {count - 1}) n;
            insert into line (
              ship_id, order_id, item_id, units_per_pallet, quantity, cause, status,
              call_id, port_id, supplier_id, ready_at, expires_on, act_by)
            select {self.id}, {first_id} + n, {item}, 1, {quantity}, 'ordered', '{"to_buy" if day else "shortage"}',
              port_call.id, port_id, supplier_id, arrives_at,
              (arrives_at at time zone 'UTC')::date + shelf_life_days::int, departs_at - interval '24 hours'
            from generate_series(0, {count - 1}) n
              left join port_call on port_call.id = {self.calls[0]} + ({day or "null"})
              left join offer on offer.item_id = {item} and supplier_id = port_id * {MILLS_PER_PORT};
            analyze line, supply_order""")

    def set_limit(self, day, limit, label=None):
        return ok("PATCH", f"/calls/{self.calls[day]}", {"pallet_limit": limit}, label)["new_lines"]

    def units_short(self):
        return int(sql(f"select coalesce(sum(quantity), 0) from line where ship_id = {self.id} and status = 'shortage'"))

    def expect_quick_change(self, day, limit, label):
        """Other scripts run beside this one, so it takes the best of a few tries."""
        times = []
        for _ in range(5):
            began = time.monotonic()
            assert self.set_limit(day, limit) == []
            times.append(time.monotonic() - began)
        print(f"{min(times):6.2f} s  {label}", flush=True)
        assert min(times) < 1


def every_call_is_full():
    """Each proposal may move to hundreds of calls, and no two have the same run-out date."""
    per_call = (LINES - SHORTAGES) // CALLS
    ship = Ship("Aurora", lambda day: per_call)
    ship.add(LINES - SHORTAGES, FLOUR, f"{CALLS} + n", day=f"n % {CALLS}")
    ship.add(SHORTAGES, FLOUR, "n")
    ship.expect_quick_change(0, per_call, "change a ship whose calls are all full")


def free_room_is_no_use():
    """Every other call has room and five offers, but their goods would expire sooner."""
    ship = Ship("Borealis", lambda day: LINES - SHORTAGES if day == 0 else 0 if day % PORTS == 0 else 10)
    ship.add(LINES - SHORTAGES, FISH, f"{CALLS} + 2 + n", day="0")
    ship.add(SHORTAGES, FISH, "0")
    ship.expect_quick_change(1, 10, "change a ship whose proposals can't use its free room")


def longest_chain():
    """Milk can only move to the next day's call, so each shortage moves a line on every call."""
    per_call = (LINES - SHORTAGES) // CALLS
    ship = Ship("Corona", lambda day: 0 if day == CALLS - 1 else per_call * 100)
    ship.add(per_call * (CALLS - 1), MILK, f"n % {CALLS - 1} + 1", day=f"n % {CALLS - 1}", quantity=100)
    ship.add(SHORTAGES, MILK, "0")
    ship.expect_quick_change(0, per_call * 100, "change a ship whose chains all end at a full call")
    assert len(ship.set_limit(CALLS - 1, 1, "ease a shortage by a chain through every call")) == 2 * (CALLS - 1) + 1
    ship.set_limit(CALLS - 1, SHORTAGES, "ease every shortage by such a chain")
    assert ship.units_short() == 0


def uneven_chains(name, per_call, open_last_call):
    """No two lines are the same size, so it takes thousands of those chains to empty the first call."""
    ship = Ship(name, lambda day: 0 if day == CALLS - 1 else MOST_PALLETS)
    sizes = "5000 + n * 7919 % 5003"
    ship.add(per_call * (CALLS - 1), MILK, f"n % {CALLS - 1} + 1", day=f"n % {CALLS - 1}", quantity=sizes)
    planned = "select coalesce(sum(pallets), 0) from line where call_id = port_call.id"
    sql(f"update port_call set pallet_limit = ({planned}) where ship_id = {ship.id}")
    narrowest = int(sql(f"select min(pallet_limit) from port_call where ship_id = {ship.id} and pallet_limit > 0"))
    ship.add(1, MILK, "0", quantity=MOST_PALLETS)
    open_last_call(ship)
    assert ship.units_short() == MOST_PALLETS - narrowest


def by_request(ship):
    ship.set_limit(CALLS - 1, MOST_PALLETS, "move nearly every line along such chains")


def by_review(ship):
    """The last call has room, in a port whose first offer then sets off the review."""
    port = ok("POST", "/ports", {"name": "New port"})["id"]
    dairy = ok("POST", "/suppliers", {"name": "Dairy", "port_id": port})["id"]
    sql(f"update port_call set port_id = {port}, pallet_limit = {MOST_PALLETS} where id = {ship.calls[-1]}")
    began = time.monotonic()
    ok("PUT", f"/suppliers/{dairy}/offers/{MILK}", {"lead_hours": 24, "shelf_life_days": 1})
    wait_until(lambda: ship.units_short() < MOST_PALLETS)
    print(f"{time.monotonic() - began:6.2f} s  have the review move nearly every line along such chains", flush=True)


def most_moves():
    """One order takes all of a call that has every other line, and each has hundreds of calls to go to."""
    ship = Ship("Delphin", lambda day: LINES - 1 if day == 0 else LINES)
    ship.add(LINES - 1, FLOUR, f"{CALLS} + n", day="0")
    order = {"item_id": FLOUR, "quantity": LINES, "runs_out_on": str(START.date())}
    moved = ok("POST", f"/ships/{ship.id}/orders", order, "move every line for one order")["new_lines"]
    assert len(moved) == LINES + 1 and ship.units_short() == 1


def run():
    set_up()
    every_call_is_full()
    free_room_is_no_use()
    longest_chain()
    uneven_chains("Eclipse", 3, by_request)  # The most is 10, which takes half of a request's CPU time.
    most_moves()
    uneven_chains("Fortuna", 10, by_review)


with_server(run)
