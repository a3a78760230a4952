#!/usr/bin/env python3
"""Runs the built server at its limits, with 500 coming calls and 5,000 open lines on one ship."""
import json, time
from concurrent.futures import ThreadPoolExecutor
from fleet import CALLS, LINES, Ship, add_item, add_ports, offer
from served import ok, send, sql, time_since, wait_until, with_server

PORT_COUNT, SUPPLIERS_PER_PORT, RACERS = 10, 5, 16
RUN_OUT_DAY = CALLS + 1


def set_up():
    item, ship = add_item(), Ship(add_ports(PORT_COUNT, SUPPLIERS_PER_PORT))
    offer(item, ship.ports, lead_hours=24, shelf_life_days=1000)
    ship.add_calls(range(CALLS), pallet_limit=LINES, label="add 250 calls")
    assert send("POST", "/ships/1/calls", ship.call(CALLS, 1))[1]["code"] == "too_many_calls"
    ship.insert_orders(LINES - RACERS - 1, item, quantity=10, run_out_day=RUN_OUT_DAY)
    return item, ship


def rebuy(ship, which, call_id, stranded_in):
    """Makes open lines into proposals to buy at a call, each with a first lot that's stranded."""
    ready_at = f"{ship.date(0)}T00:00:00.000Z"  # The database compares this as the server writes it.
    expires_on = ship.date(RUN_OUT_DAY)
    ashore = {"supplier_id": 1, "port_id": stranded_in, "ready_at": ready_at, "expires_on": expires_on}
    return f"""
        update line set
          status = 'to_buy', call_id = {call_id}, port_id = port_call.port_id,
          supplier_id = port_call.port_id * {SUPPLIERS_PER_PORT}, ready_at = arrives_at,
          expires_on = '{expires_on}', act_by = departs_at - interval '24 hours', ashore = '{json.dumps(ashore)}'
        from port_call where port_call.id = {call_id} and is_open and {which};"""


def give_way_in_a_chain(ship):
    """Two full calls each hold lines whose goods are at the other, so each move allows one more."""
    half = LINES // 2
    sql(f"""
        {rebuy(ship, f"order_id <= {half}", 2, stranded_in=3)}
        {rebuy(ship, f"order_id > {half}", 3, stranded_in=2)}
        update port_call set pallet_limit = case when id in (2, 3) then {half} else 0 end where port_id <= 3""")
    moved = ok("PATCH", "/calls/2", {"pallet_limit": half + 1}, "every line gives way, in a chain")["new_lines"]
    assert len(moved) == LINES
    assert all((line["status"], line["cause"]) == ("placed", "goods_recovered") for line in moved)


def give_way_to_freight(ship):
    """Lanes open from the stranded goods to every port, so each line has hundreds of better ways."""
    sql(f"""
        {rebuy(ship, "true", 10, stranded_in=1)}
        insert into lane select 1, id, 1 from port where id > 1""")
    moved = ok("PATCH", "/calls/3", {"pallet_limit": LINES}, "every line gives way to freight")["new_lines"]
    assert len(moved) == LINES and all(line["status"] == "to_forward" for line in moved)
    assert ok("PATCH", "/calls/4", {"pallet_limit": LINES + 1}, "find that none has a better way")["new_lines"] == []
    [rebought] = ok("POST", f"/lines/{moved[0]['id']}/write-off", label="write off a line")["new_lines"]
    assert (rebought["status"], rebought["ashore"]) == ("to_buy", None)


def run():
    item, ship = set_up()
    order = {"item_id": item, "quantity": 10, "runs_out_on": ship.date(RUN_OUT_DAY)}
    reply = ok("POST", "/ships/1/orders", order, "plan every line")
    assert len(reply["new_lines"]) == LINES - RACERS

    began = time.monotonic()
    with ThreadPoolExecutor(RACERS) as pool:
        list(pool.map(lambda _: ok("POST", "/ships/1/orders", order), range(RACERS)))
    time_since(began, f"{RACERS} orders at once")
    assert send("POST", "/ships/1/orders", order)[1]["code"] == "too_many_lines"

    lists = ok("GET", "/loading-lists", label="read the loading lists")["items"]
    assert lists[0]["planned_pallets"] == len(lists[0]["to_load"]) == LINES
    ok("GET", "/orders", label="list orders")

    line = lists[0]["to_load"][0]["line"]
    terms = {name: line["goods"][name] for name in ("supplier_id", "ready_at", "expires_on")}
    ok("POST", f"/lines/{line['id']}/purchase", terms, "place one line")

    moved = ok("POST", "/calls/1/skip", label="skip the call that has every line")["new_lines"]
    assert len(moved) == LINES and sum(line["call_id"] == 2 for line in moved) == LINES - 1

    # The background review has the same work to do when the chosen offer is withdrawn.
    supplier = moved[-1]["goods"]["supplier_id"]
    ok("DELETE", f"/suppliers/{supplier}/offers/{item}")
    wait_until(lambda: ship.first_proposal()["goods"]["supplier_id"] != supplier)
    assert ok("GET", "/calls/2")["planned_pallets"] == LINES - 1

    give_way_in_a_chain(ship)
    give_way_to_freight(ship)


with_server(run)
