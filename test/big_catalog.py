#!/usr/bin/env python3
"""Plans a ship's orders for the coming weeks, when its later calls have 1.5 million offers for them."""
from datetime import datetime, timedelta, timezone
from served import ok, sql, wait_until, with_server

PORTS, SUPPLIERS_PER_PORT, ITEMS = 150, 5, 2100
START = datetime.now(timezone.utc) + timedelta(days=3)
RUNS_OUT = str((START + timedelta(days=30)).date())


def call(day):
    arrives = START + timedelta(days=day)
    return {
        "port_id": day + 1,
        "arrives_at": arrives.isoformat(),
        "departs_at": (arrives + timedelta(hours=10)).isoformat(),
        "pallet_limit": 500,
    }


def set_up():
    """Writes the catalog and an order of each item straight to the database, which is quicker."""
    ok("POST", "/ships", {"name": "Aurora"})
    sql(f"""
        insert into port (name) select 'Port ' || n from generate_series(1, {PORTS}) n;
        insert into item (name, units_per_pallet) select 'Item ' || n, 10 from generate_series(1, {ITEMS}) n;
        insert into supplier (port_id, name)
          select port.id, 'Chandler ' || n from port, generate_series(1, {SUPPLIERS_PER_PORT}) n;
        insert into offer (item_id, supplier_id, lead_hours, shelf_life_days)
          select item.id, supplier.id, 24, 400 from item, supplier order by 1, 2""")
    ok("POST", "/ships/1/itinerary", {"add": [call(day) for day in range(PORTS)]})
    sql(f"""
        with added as (
          insert into supply_order (ship_id, item_id, quantity, runs_out_on)
          select 1, id, 10, '{RUNS_OUT}' from item returning id, item_id)
        insert into line (ship_id, order_id, item_id, units_per_pallet, quantity, cause, status)
        select 1, id, item_id, 10, 10, 'ordered', 'shortage' from added;
        analyze""")


def run():
    set_up()
    planned = ok("POST", "/calls/1/skip", label="skip a call, and plan every line")["new_lines"]
    assert len(planned) == ITEMS and all(line["status"] == "to_buy" for line in planned)

    # One order that any call could serve mustn't bring in every port's offers for the other items.
    next_year = str((START + timedelta(days=365)).date())
    ok("PATCH", "/orders/1", {"runs_out_on": next_year}, "move a run-out date past the last call")
    ok("POST", "/orders/2/cancel", label="cancel an order")

    # The background review reads the same catalog.
    first_to_buy = lambda: ok("GET", "/lines?status=to_buy&limit=1")["items"][0]
    line = first_to_buy()
    ok("DELETE", f"/suppliers/{line['goods']['supplier_id']}/offers/{line['item_id']}")
    wait_until(lambda: first_to_buy()["id"] != line["id"])


with_server(run)
