#!/usr/bin/env python3
"""Corrects the largest receipt, on a ship with 500 coming calls and 5,000 lines that replace it."""
from fleet import AN_HOUR_AGO, CALLS, LINES, MOST_PALLETS, Ship, add_item, add_ports, insert_lines, offer
from served import ok, sql, with_server

UNITS = 1_000_000


def set_up():
    """Returns the ship, and a line that has all come aboard."""
    item, ship = add_item(), Ship(add_ports(1), AN_HOUR_AGO)
    offer(item, ship.ports, lead_hours=0, shelf_life_days=1000)
    ship.add_calls(range(CALLS), MOST_PALLETS)
    [line] = ship.order(item, UNITS, run_out_day=CALLS + 1)
    terms = {"supplier_id": 1, "ready_at": ship.at(0), "expires_on": ship.date(CALLS + 1)}
    ok("POST", f"/lines/{line['id']}/purchase", terms)
    ok("POST", f"/lines/{line['id']}/receipt", {"quantity": UNITS})
    return ship, line


def lose_in_small_lots(line):
    """Writes 5,000 corrections straight to the database, since sending each in turn takes minutes."""
    lots = insert_lines(
        LINES, line["order_id"], UNITS // LINES, cause="short_delivery", replaces=line["id"], missed_call_id=line["call_id"]
    )
    sql(f"update line set status = 'replaced', received = 0 where id = {line['id']}; {lots}")


def run():
    ship, line = set_up()

    def correct(count, label):
        reply = ok("PATCH", f"/lines/{line['id']}/receipt", {"quantity": count, "remainder": "lost"}, label)
        order = ok("GET", f"/orders/{line['order_id']}")
        assert (reply["line"]["received"], order["received"], order["planned"]) == (count, count, UNITS - count)
        assert ok("GET", f"/calls/{line['call_id']}")["loaded_pallets"] == -(-count // 10)
        return len(reply["new_lines"])

    lose_in_small_lots(line)
    assert correct(1, "raise the count by one, and plan every line") == LINES
    assert len(ship.skip(1)) == LINES
    assert correct(2, "raise it by one again") == 1
    assert correct(1, "lower it by one") == 1
    assert correct(UNITS, "take every line back") == 0
    assert correct(0, "lose all of it") == 1


with_server(run)
