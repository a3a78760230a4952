#!/usr/bin/env python3
"""Replans ships that have 4,900 lines, one while another ship orders, and one near its limits."""
import contextlib, threading, time
from concurrent.futures import ThreadPoolExecutor
from served import ok, sql, wait_until, with_server
from timed_replans import PROPOSALS, SeparateShip


@contextlib.contextmanager
def ordering(ship):
    """The ship orders once a second, and every order has to be accepted."""
    is_over = threading.Event()

    def keep_ordering():
        while not is_over.wait(1):
            ship.order(ship.item, 10, 5)

    with ThreadPoolExecutor(1) as pool:
        orders = pool.submit(keep_ordering)
        try:
            yield
        finally:
            is_over.set()
        orders.result()


def beside_another_ship():
    large, other = SeparateShip(range(1, 29), port_count=4), SeparateShip(range(1, 4), port_count=1)
    large.fill(25, 29)
    for replan in (large.skip_call, large.withdraw_offer):
        with ordering(other):
            replan("while another ship orders")
        replan("while that ship is idle")

    # Times vary with the machine's load. But a replan that had to start again has used up ids.
    assert sql("select max(id) = count(*) from line") == "t"


def near_its_limits():
    """Each line has 27,000 offers to choose from. With 50 to a port, a fast machine needs under 5 s."""
    ship = SeparateShip(range(3, 503), port_count=7, suppliers_per_port=75, lead_hours=24, shelf_life_days=365)
    ship.fill(10, 360)
    other = SeparateShip(range(1, 4), port_count=1)
    [line] = other.order(other.item, 10, 5)
    with ThreadPoolExecutor(1) as pool:
        long_review = pool.submit(ship.withdraw_offer, "on a ship near its limits")

        # Another ship's review begins later, and doesn't have to wait.
        time.sleep(1.5)
        ok("DELETE", f"/suppliers/{line['goods']['supplier_id']}/offers/{other.item}")
        wait_until(lambda: other.proposals() == 0)
        assert sql(f"select count(*) from line where ship_id = {ship.id}") == str(PROPOSALS)
        long_review.result()


def run():
    beside_another_ship()
    near_its_limits()


with_server(run)
