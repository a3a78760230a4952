#!/usr/bin/env python3
"""Runs the built server at its limits, with 500 coming calls and 5,000 open lines on one ship."""
import json, time
from concurrent.futures import ThreadPoolExecutor
from datetime import datetime, timedelta, timezone
from served import ok, send, sql, wait_until, with_server

PORTS, MILLS_PER_PORT, CALLS, LINES, RACERS = 10, 5, 500, 5000, 16
START = datetime.now(timezone.utc) + timedelta(days=3)
RUNS_OUT = str((START + timedelta(days=CALLS + 1)).date())


def call(day, pallet_limit):
    arrives = START + timedelta(days=day)
    return {
        "port_id": day % PORTS + 1,
        "arrives_at": arrives.isoformat(),
        "departs_at": (arrives + timedelta(hours=10)).isoformat(),
        "pallet_limit": pallet_limit,
    }


def set_up():
    ok("POST", "/ships", {"name": "Aurora"})
    ok("POST", "/items", {"name": "Flour", "units_per_pallet": 10})
    for port in range(1, PORTS + 1):
        ok("POST", "/ports", {"name": f"Port {port}"})
        for number in range(MILLS_PER_PORT):
            mill = ok("POST", "/suppliers", {"name": f"Mill {number}", "port_id": port})["id"]
            ok("PUT", f"/suppliers/{mill}/offers/1", {"lead_hours": 24, "shelf_life_days": 1000})

    calls = [call(day, LINES) for day in range(CALLS)]
    for half in (calls[:250], calls[250:]):
        ok("POST", "/ships/1/itinerary", {"add": half}, "add 250 calls")
    assert send("POST", "/ships/1/calls", call(CALLS, 1))[1]["code"] == "too_many_calls"


def add_unplanned_orders(count):
    """Writes shortages straight to the database, since ordering each in turn takes minutes."""
    sql(f"""
        with added as (
          insert into supply_order (ship_id, item_id, quantity, runs_out_on)
          select 1, 1, 10, '{RUNS_OUT}' from generate_series(1, {count}) returning id)
        insert into line (ship_id, order_id, item_id, units_per_pallet, quantity, cause, status)
        select 1, id, 1, 10, 10, 'ordered', 'shortage' from added""")


def rebuy(which, call_id, stranded_in):
    """Makes open lines into proposals to buy at a call, each with a first lot that's stranded."""
    ready_at = f"{START.date()}T00:00:00.000Z"  # The database compares this as the server writes it.
    ashore = {"supplier_id": 1, "port_id": stranded_in, "ready_at": ready_at, "expires_on": RUNS_OUT}
    return f"""
        update line set
          status = 'to_buy', call_id = {call_id}, port_id = port_call.port_id,
          supplier_id = port_call.port_id * {MILLS_PER_PORT}, ready_at = arrives_at,
          expires_on = '{RUNS_OUT}', act_by = departs_at - interval '24 hours', ashore = '{json.dumps(ashore)}'
        from port_call where port_call.id = {call_id} and is_open and {which};"""


def give_way_in_a_chain():
    """Two full calls each hold lines whose goods are at the other, so each move allows one more."""
    half = LINES // 2
    sql(f"""
        {rebuy(f"order_id <= {half}", 2, stranded_in=3)}
        {rebuy(f"order_id > {half}", 3, stranded_in=2)}
        update port_call set pallet_limit = case when id in (2, 3) then {half} else 0 end where port_id <= 3""")
    moved = ok("PATCH", "/calls/2", {"pallet_limit": half + 1}, "every line gives way, in a chain")["new_lines"]
    assert len(moved) == LINES
    assert all((line["status"], line["cause"]) == ("placed", "goods_recovered") for line in moved)


def give_way_to_freight():
    """Lanes open from the stranded goods to every port, so each line has hundreds of better ways."""
    sql(f"""
        {rebuy("true", 10, stranded_in=1)}
        insert into lane select 1, id, 1 from port where id > 1""")
    moved = ok("PATCH", "/calls/3", {"pallet_limit": LINES}, "every line gives way to freight")["new_lines"]
    assert len(moved) == LINES and all(line["status"] == "to_forward" for line in moved)
    assert ok("PATCH", "/calls/4", {"pallet_limit": LINES + 1}, "find that none has a better way")["new_lines"] == []
    [rebought] = ok("POST", f"/lines/{moved[0]['id']}/write-off", label="write off a line")["new_lines"]
    assert (rebought["status"], rebought["ashore"]) == ("to_buy", None)


def run():
    set_up()
    add_unplanned_orders(LINES - RACERS - 1)
    order = {"item_id": 1, "quantity": 10, "runs_out_on": RUNS_OUT}
    reply = ok("POST", "/ships/1/orders", order, "plan every line")
    assert len(reply["new_lines"]) == LINES - RACERS

    began = time.monotonic()
    with ThreadPoolExecutor(RACERS) as pool:
        list(pool.map(lambda _: ok("POST", "/ships/1/orders", order), range(RACERS)))
    print(f"{time.monotonic() - began:6.2f} s  {RACERS} orders at once", flush=True)
    assert send("POST", "/ships/1/orders", order)[1]["code"] == "too_many_lines"

    lists = ok("GET", "/loading-lists", label="read the loading lists")["items"]
    assert lists[0]["planned_pallets"] == len(lists[0]["to_load"]) == LINES
    ok("GET", "/orders", label="list orders")

    line = lists[0]["to_load"][0]["line"]
    terms = {name: line["goods"][name] for name in ("supplier_id", "ready_at", "expires_on")}
    ok("POST", f"/lines/{line['id']}/purchase", terms, "place one line")

    moved = ok("POST", "/calls/1/skip", label="skip the call that has every line")["new_lines"]
    assert len(moved) == LINES and sum(line["call_id"] == 2 for line in moved) == LINES - 1

    # The background review has the same work to do when the chosen offer is withdrawn.
    mill = moved[-1]["goods"]["supplier_id"]
    ok("DELETE", f"/suppliers/{mill}/offers/1")
    first_to_buy = lambda: ok("GET", "/lines?status=to_buy&limit=1")["items"][0]
    wait_until(lambda: first_to_buy()["goods"]["supplier_id"] != mill)
    assert ok("GET", "/calls/2")["planned_pallets"] == LINES - 1

    give_way_in_a_chain()
    give_way_to_freight()


with_server(run)
