#!/usr/bin/env python3
"""Holds up each kind of replan on one ship, while another does all that a ship can do.

The second ship mustn't have to wait, and the first mustn't have to start again. They share their
port, supplier and item, which is the worst case.
"""
from concurrent.futures import ThreadPoolExecutor
from fleet import AN_HOUR_AGO, Ship, add_item, add_ports, offer
from served import lines_locked, ok, sql, wait_until, wait_until_held_up, with_server

PALMA, FLOUR, RUN_OUT_DAY = 1, 1, 20


def sell(item):
    offer(item, [PALMA], lead_hours=0, shelf_life_days=30)


def order(ship, item=FLOUR):
    return ship.order(item, 50, RUN_OUT_DAY)[-1]


def ship_in_port():
    """Returns a ship and its one proposal."""
    ship = Ship([PALMA], AN_HOUR_AGO)
    ship.add_calls(range(3), pallet_limit=100)
    return ship, order(ship)


def new_shortage(ship):
    """Orders a new item, which nobody sells yet."""
    return order(ship, add_item())


def have_reviewed(shortage):
    sell(shortage["item_id"])
    wait_until(lambda: ok("GET", f"/lines/{shortage['id']}")["status"] == "replaced")


def do_everything(ship, line):
    path = f"/lines/{line['id']}"
    ok("POST", f"{path}/hold")
    ok("DELETE", f"{path}/hold")
    ok("POST", f"{path}/purchase", {"supplier_id": 1, "ready_at": ship.at(0), "expires_on": ship.date(RUN_OUT_DAY)})
    ok("POST", f"{path}/delay", {"ready_at": ship.at(0, 0.5)})
    ok("POST", f"{path}/receipt", {"quantity": 50})
    [rest] = ok("PATCH", f"{path}/receipt", {"quantity": 10, "remainder": "ashore"})["new_lines"]
    ok("POST", f"/lines/{rest['id']}/write-off")
    ok("POST", f"/ships/{ship.id}/calls", ship.call(3, 100))
    ship.set_limit(1, 1)
    ship.skip(2)
    ok("POST", f"/ships/{ship.id}/itinerary", {"add": [ship.call(4, 100)]})
    ok("PATCH", f"/orders/{line['order_id']}", {"runs_out_on": ship.date(2)})
    ok("POST", f"/orders/{line['order_id']}/cancel")
    have_reviewed(new_shortage(ship))


def expect_no_interference(ship, replan, queued=()):
    other, its_line = ship_in_port()
    with ThreadPoolExecutor(2 + len(queued)) as pool:
        with lines_locked(ship):
            held_up = pool.submit(replan)
            transaction = wait_until_held_up()
            behind = [pool.submit(change) for change in queued]
            pool.submit(do_everything, other, its_line).result(timeout=15)
        for change in [held_up, *behind]:
            change.result()

    wait_until(lambda: sql(f"select count(*) from pg_stat_activity where backend_xid::text = '{transaction}'") == "0")
    assert sql(f"select pg_xact_status('{transaction}')") == "committed"


def run():
    assert (add_ports(1), add_item()) == ([PALMA], FLOUR)
    sell(FLOUR)

    ship, _ = ship_in_port()
    expect_no_interference(ship, lambda: ship.skip(0))

    ship, line = ship_in_port()
    expect_no_interference(ship, lambda: ok("POST", f"/orders/{line['order_id']}/cancel"))

    ship, _ = ship_in_port()
    shortage = new_shortage(ship)
    expect_no_interference(ship, lambda: have_reviewed(shortage))

    # Each of these queues is longer than the server has connections to the database.
    ship, line = ship_in_port()
    hold = lambda: ok("POST", f"/lines/{line['id']}/hold")
    queued = 20 * [
        lambda: order(ship),
        lambda: ok("PATCH", f"/orders/{line['order_id']}", {"runs_out_on": ship.date(RUN_OUT_DAY)}),
        lambda: ship.set_limit(1, 200),
        hold,
    ]
    expect_no_interference(ship, hold, queued)


with_server(run)
