#!/usr/bin/env python3
"""Corrects the largest receipt, on a ship with 500 coming calls and 5,000 lines that replace it."""
from datetime import datetime, timedelta, timezone
from served import ok, sql, with_server

CALLS, LINES, UNITS, MOST_PALLETS = 500, 5000, 1_000_000, 100_000
START = datetime.now(timezone.utc) - timedelta(hours=1)
RUNS_OUT = str((START + timedelta(days=CALLS + 1)).date())


def set_up():
    ok("POST", "/ships", {"name": "Aurora"})
    ok("POST", "/items", {"name": "Flour", "units_per_pallet": 10})
    ok("POST", "/ports", {"name": "Palma"})
    ok("POST", "/suppliers", {"name": "Mill", "port_id": 1})
    ok("PUT", "/suppliers/1/offers/1", {"lead_hours": 0, "shelf_life_days": 1000})
    calls = [
        {
            "port_id": 1,
            "arrives_at": (START + timedelta(days=day)).isoformat(),
            "departs_at": (START + timedelta(days=day, hours=10)).isoformat(),
            "pallet_limit": MOST_PALLETS,
        }
        for day in range(CALLS)
    ]
    added = [ok("POST", "/ships/1/itinerary", {"add": half})["calls"] for half in (calls[:250], calls[250:])]

    [line] = ok("POST", "/ships/1/orders", {"item_id": 1, "quantity": UNITS, "runs_out_on": RUNS_OUT})["new_lines"]
    ok("POST", f"/lines/{line['id']}/purchase", {"supplier_id": 1, "ready_at": START.isoformat(), "expires_on": RUNS_OUT})
    ok("POST", f"/lines/{line['id']}/receipt", {"quantity": UNITS})
    return line, added[0][1]["id"]


def lose_in_small_lots(line):
    """Writes 5,000 corrections straight to the database, since sending each in turn takes minutes."""
    sql(f"""
        update line set status = 'replaced', received = 0 where id = {line['id']};
        insert into line (
          ship_id, order_id, item_id, units_per_pallet, quantity, cause, replaces, status, missed_call_id)
        select 1, {line['order_id']}, 1, 10, {UNITS // LINES}, 'short_delivery', {line['id']}, 'shortage', {line['call_id']}
        from generate_series(1, {LINES})""")


def run():
    line, next_call_id = set_up()

    def correct(count, label):
        reply = ok("PATCH", f"/lines/{line['id']}/receipt", {"quantity": count, "remainder": "lost"}, label)
        order = ok("GET", f"/orders/{line['order_id']}")
        assert (reply["line"]["received"], order["received"], order["planned"]) == (count, count, UNITS - count)
        assert ok("GET", f"/calls/{line['call_id']}")["loaded_pallets"] == -(-count // 10)
        return len(reply["new_lines"])

    lose_in_small_lots(line)
    assert correct(1, "raise the count by one, and plan every line") == LINES
    assert len(ok("POST", f"/calls/{next_call_id}/skip")["new_lines"]) == LINES
    assert correct(2, "raise it by one again") == 1
    assert correct(1, "lower it by one") == 1
    assert correct(UNITS, "take every line back") == 0
    assert correct(0, "lose all of it") == 1


with_server(run)
