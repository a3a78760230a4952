#!/usr/bin/env python3
"""Whatever a request can replan, the review can, in about the same time.

Ships get harder to plan until a request is stopped, so this finds the limit on any machine. Run it
on an idle one, from the project's top, after `stet build`:

    PROGRAM=tmp/main PORT=8099 PYTHONPATH=test DATA=$(mktemp -d) \\
        kit/bin/with-database slow/review_keeps_up.py
"""
import itertools
from served import with_server
from timed_replans import SeparateShip


def run():
    for suppliers in itertools.count(30, 40):
        ship = SeparateShip(range(3, 503), 7, suppliers, lead_hours=24, shelf_life_days=365)
        ship.fill(10, 360)
        label = f"with {suppliers} suppliers to a port"
        try:
            by_request = ship.skip_call(label)
        except AssertionError as refusal:
            assert suppliers > 30 and refusal.args[0][2] >= 500, refusal
            return
        assert ship.withdraw_offer(label) < 1.25 * by_request + 2


with_server(run)
