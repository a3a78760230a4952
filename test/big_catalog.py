#!/usr/bin/env python3
"""Plans a ship's orders for the coming weeks, when its later calls have 1.5 million offers for them."""
from fleet import Ship
from served import ok, sql, wait_until, with_server

PORT_COUNT, SUPPLIERS_PER_PORT, ITEMS = 150, 5, 2100


def set_up():
    """Writes the catalog and an order of each item straight to the database, which is quicker."""
    sql(f"""
        insert into port (name) select 'Port ' || n from generate_series(1, {PORT_COUNT}) n;
        insert into item (name, units_per_pallet) select 'Item ' || n, 10 from generate_series(1, {ITEMS}) n;
        insert into supplier (port_id, name)
          select port.id, 'Chandler ' || n from port, generate_series(1, {SUPPLIERS_PER_PORT}) n;
        insert into offer (item_id, supplier_id, lead_hours, shelf_life_days)
          select item.id, supplier.id, 24, 400 from item, supplier order by 1, 2""")
    ship = Ship(ports=range(1, PORT_COUNT + 1))
    ship.add_calls(range(PORT_COUNT), pallet_limit=500)
    ship.insert_orders(ITEMS, item="n + 1", quantity=10, run_out_day=30)
    sql("analyze")
    return ship


def run():
    ship = set_up()
    planned = ship.skip(0, "skip a call, and plan every line")
    assert len(planned) == ITEMS and all(line["status"] == "to_buy" for line in planned)

    # One order that any call could serve mustn't bring in every port's offers for the other items.
    ok("PATCH", "/orders/1", {"runs_out_on": ship.date(365)}, "move a run-out date past the last call")
    ok("POST", "/orders/2/cancel", label="cancel an order")

    # The background review reads the same catalog.
    line = ship.first_proposal()
    ok("DELETE", f"/suppliers/{line['goods']['supplier_id']}/offers/{line['item_id']}")
    wait_until(lambda: ship.first_proposal()["id"] != line["id"])


with_server(run)
