#!/usr/bin/env python3
"""Makes room on a ship at its limits, with 500 coming calls and 5,000 open lines."""
import time
from fleet import CALLS, IN_THREE_DAYS, LINES, MOST_PALLETS, Ship, add_item, add_ports, offer
from served import report, sql, time_since, wait_until, with_server

PORT_COUNT, SUPPLIERS_PER_PORT, SHORTAGES = 10, 5, 500

# Each item has a pallet to the unit. Flour outlasts the cruise, and milk keeps for a day. Fish keeps
# in the first port, and nowhere else.
FLOUR, MILK, FISH = 1, 2, 3


def set_up():
    assert [add_item(units_per_pallet=1) for _ in range(3)] == [FLOUR, MILK, FISH]
    ports = add_ports(PORT_COUNT, SUPPLIERS_PER_PORT)
    for item, where, days in [(FLOUR, ports, 2000), (MILK, ports, 1), (FISH, ports[:1], 2000), (FISH, ports[1:], 1)]:
        offer(item, where, lead_hours=24, shelf_life_days=days)


def new_ship(limit_on):
    """None of its calls runs past midnight."""
    ship = Ship(range(1, PORT_COUNT + 1), IN_THREE_DAYS.replace(hour=8, minute=0, second=0, microsecond=0))
    ship.add_calls(range(CALLS), limit_on)
    return ship


def add_lines(ship, count, item, run_out_day, day=None, quantity=1):
    """Adds shortages, or proposals for the call on `day`. Both days are SQL, in terms of n from 0 up."""
    proposal = {"call_id": f"{ship.calls[0]} + ({day})", "supplier_id": f"port_id * {SUPPLIERS_PER_PORT}"} if day else {}
    ship.insert_orders(count, item, quantity, run_out_day, **proposal)
    sql("analyze line, supply_order")


def units_short(ship):
    return int(sql(f"select coalesce(sum(quantity), 0) from line where ship_id = {ship.id} and status = 'shortage'"))


def expect_quick_change(ship, day, limit, label):
    """Other scripts run beside this one, so it takes the best of a few tries."""
    times = []
    for _ in range(5):
        began = time.monotonic()
        assert ship.set_limit(day, limit) == []
        times.append(time_since(began))
    report(min(times), label)
    assert min(times) < 1


def every_call_is_full():
    """Each proposal may move to hundreds of calls, and no two have the same run-out date."""
    per_call = (LINES - SHORTAGES) // CALLS
    ship = new_ship(lambda day: per_call)
    add_lines(ship, LINES - SHORTAGES, FLOUR, f"{CALLS} + n", day=f"n % {CALLS}")
    add_lines(ship, SHORTAGES, FLOUR, "n")
    expect_quick_change(ship, 0, per_call, "change a ship whose calls are all full")


def free_room_is_no_use():
    """Every other call has room and five offers, but their goods would expire sooner."""
    ship = new_ship(lambda day: LINES - SHORTAGES if day == 0 else 0 if day % PORT_COUNT == 0 else 10)
    add_lines(ship, LINES - SHORTAGES, FISH, f"{CALLS} + 2 + n", day="0")
    add_lines(ship, SHORTAGES, FISH, "0")
    expect_quick_change(ship, 1, 10, "change a ship whose proposals can't use its free room")


def longest_chain():
    """Milk can only move to the next day's call, so each shortage moves a line on every call."""
    per_call = (LINES - SHORTAGES) // CALLS
    ship = new_ship(lambda day: 0 if day == CALLS - 1 else per_call * 100)
    add_lines(ship, per_call * (CALLS - 1), MILK, f"n % {CALLS - 1} + 1", day=f"n % {CALLS - 1}", quantity=100)
    add_lines(ship, SHORTAGES, MILK, "0")
    expect_quick_change(ship, 0, per_call * 100, "change a ship whose chains all end at a full call")
    assert len(ship.set_limit(CALLS - 1, 1, "ease a shortage by a chain through every call")) == 2 * (CALLS - 1) + 1
    ship.set_limit(CALLS - 1, SHORTAGES, "ease every shortage by such a chain")
    assert units_short(ship) == 0


def uneven_chains(per_call, open_last_call):
    """No two lines are the same size, so it takes thousands of those chains to empty the first call."""
    ship = new_ship(lambda day: 0 if day == CALLS - 1 else MOST_PALLETS)
    sizes = "5000 + n * 7919 % 5003"
    add_lines(ship, per_call * (CALLS - 1), MILK, f"n % {CALLS - 1} + 1", day=f"n % {CALLS - 1}", quantity=sizes)
    planned = "select coalesce(sum(pallets), 0) from line where call_id = port_call.id"
    sql(f"update port_call set pallet_limit = ({planned}) where ship_id = {ship.id}")
    narrowest = int(sql(f"select min(pallet_limit) from port_call where ship_id = {ship.id} and pallet_limit > 0"))
    add_lines(ship, 1, MILK, "0", quantity=MOST_PALLETS)
    open_last_call(ship)
    assert units_short(ship) == MOST_PALLETS - narrowest


def by_request(ship):
    ship.set_limit(CALLS - 1, MOST_PALLETS, "move nearly every line along such chains")


def by_review(ship):
    """The last call has room, in a port whose first offer then sets off the review."""
    [port] = add_ports(1)
    sql(f"update port_call set port_id = {port}, pallet_limit = {MOST_PALLETS} where id = {ship.calls[CALLS - 1]}")
    began = time.monotonic()
    offer(MILK, [port], lead_hours=24, shelf_life_days=1)
    wait_until(lambda: units_short(ship) < MOST_PALLETS)
    time_since(began, "have the review move nearly every line along such chains")


def most_moves():
    """One order takes all of a call that has every other line, and each has hundreds of calls to go to."""
    ship = new_ship(lambda day: LINES - 1 if day == 0 else LINES)
    add_lines(ship, LINES - 1, FLOUR, f"{CALLS} + n", day="0")
    moved = ship.order(FLOUR, LINES, run_out_day=0, label="move every line for one order")
    assert len(moved) == LINES + 1 and units_short(ship) == 1


def run():
    set_up()
    every_call_is_full()
    free_room_is_no_use()
    longest_chain()
    uneven_chains(3, by_request)  # The most is 10, which takes half of a request's CPU time.
    most_moves()
    uneven_chains(10, by_review)


with_server(run)
