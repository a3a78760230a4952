# Provisions Chasing the Ship

An HTTP service on Postgres that assigns cruise ships' orders to port calls. When a call is skipped or a delivery is short, it decides whether to forward the goods, buy them again at a later port or flag a shortage.

## Running it
    stet build
    export ADMIN_TOKEN=choose-a-long-secret
    kit/bin/with-database tmp/main

That serves http://127.0.0.1:8080 on a development database, for which Postgres 14 or later has to be installed. To use your own, set `DATABASE_URL` and run `tmp/main`. `HOST` and `PORT` say where it listens, and `HOSTS` lists the names that it answers to.

In another shell, with the same `ADMIN_TOKEN`, buy milk in Palma and then skip Palma:

    api() { curl -s -X "$1" "127.0.0.1:8080$2" -H "Authorization: Bearer $ADMIN_TOKEN" --json "${3:-}"; echo; }
    day() { date -u -d "+$1 days" +%F; }
    api POST /ships '{"name":"Aurora"}'
    api POST /ports '{"name":"Palma"}'
    api POST /ports '{"name":"Genoa"}'
    api POST /items '{"name":"Milk","units_per_pallet":60}'
    api POST /suppliers '{"name":"Palma Dairy","port_id":1}'
    api PUT /suppliers/1/offers/1 '{"lead_hours":24,"shelf_life_days":14}'
    api PUT /lanes/1/2 '{"transit_hours":48}'
    api POST /ships/1/calls '{"port_id":1,"arrives_at":"'$(day 3)'T08:00:00Z","departs_at":"'$(day 3)'T18:00:00Z","pallet_limit":20}'
    api POST /ships/1/calls '{"port_id":2,"arrives_at":"'$(day 6)'T08:00:00Z","departs_at":"'$(day 6)'T18:00:00Z","pallet_limit":20}'
    api POST /ships/1/orders '{"item_id":1,"quantity":300,"runs_out_on":"'$(day 8)'"}'
    api POST /lines/1/purchase '{"supplier_id":1,"ready_at":"'$(day 3)'T07:00:00Z","expires_on":"'$(day 17)'"}'
    api POST /calls/1/skip
    api GET /loading-lists

The skip replaces line 1 with line 2, which is `to_forward` to Genoa.

## How it plans
An order is carried out by *lines*. Each is some of its units, on one call or flagged as short.

| A line's `status` | Meaning |
|-|-|
| `to_buy`, `to_forward` | The service proposes a call. A buyer has until `act_by` to place the purchase or book the freight |
| `placed` | The goods will be at the call's port, and the crew owes a receipt |
| `shortage` | No call can load it by the run-out date. It's tried again whenever the ship's plan or the catalog changes |
| `loaded`, `replaced`, `canceled` | Closed. A replaced line is named in the `replaces` of its successors, whose `cause` says why |

A line's `goods` are as they'll be at its call, and `ashore` is any that were bought for it and are stranded in a port. The service forwards stranded goods if it can, and otherwise buys from a supplier in a call's port. It prefers goods that last until the run-out date, and then the earliest call. The order that runs out first gets the first pick of free room.

## Routes
Send `Authorization: Bearer TOKEN`. Storekeepers and crew see only their own ship, buyers see the fleet, and the admin may do anything. A change to a ship's supplies replies with the `new_lines` that it opened. A write can be retried safely under an `Idempotency-Key` header. A list has `items` and `next`, and takes `?after=` and `?limit=`. A refusal has an `error`, and often a `code`.

| Who | Route | Body |
|-|-|-|
| Admin | `POST /ships` | `name` |
| | `GET`, `POST /accounts` | `name`, `role` (`admin`, `buyer`, `storekeeper` or `crew`), and `ship_id` for the last two |
| | `POST`, `DELETE /accounts/:id/token` | |
| Buyer | `POST /ports` | `name` |
| | `POST /items` | `name`, `units_per_pallet` |
| | `POST /suppliers` | `name`, `port_id` |
| | `PUT`, `DELETE /suppliers/:id/offers/:item_id` | `lead_hours`, `shelf_life_days` |
| | `PUT`, `DELETE /lanes/:from_port_id/:to_port_id` | `transit_hours` |
| | `POST /lines/:id/purchase` | `supplier_id`, `ready_at`, `expires_on`, and `call_id` to choose the call |
| | `POST /lines/:id/freight` | `ready_at`, and `call_id` to choose the call |
| | `POST /lines/:id/delay` | `ready_at` |
| Buyer or storekeeper | `POST /ships/:id/calls` | `port_id`, `arrives_at`, `departs_at`, `pallet_limit` |
| | `PATCH /calls/:id` | Any of the last three |
| | `POST /calls/:id/skip` | |
| | `POST /ships/:id/itinerary` | Lists to `skip` (ids), `change` (`id` and `to`) and `add`, which are replanned as one |
| Storekeeper | `POST /ships/:id/orders` | `item_id`, `quantity`, `runs_out_on` |
| | `PATCH /orders/:id` | `runs_out_on` |
| | `POST /orders/:id/cancel` | |
| Crew or storekeeper | `POST /lines/:id/receipt` | `quantity`, and if that's short, `remainder` (`ashore` or `lost`) |
| Everyone | `GET /loading-lists?ship_id=`, `/calls/:id` | What each coming call, or one call, must load |
| | `GET /lines?ship_id=&order_id=&call_id=&status=`, `/lines/:id` | `status` may be repeated |
| | `GET /orders?ship_id=`, `/orders/:id` | |
| | `GET /ships`, `/ships/:id/calls`, `/ports`, `/items`, `/suppliers`, `/offers`, `/lanes` | |

## What's proved, checked and tested
**Proved** of the planner, for any lines, calls and catalog that it's given:
- Each line that it leaves on a call has its goods in that port before departure, and good until then. None is on a skipped call.
- The pallets that it plans never exceed a call's room.
- Each order has as many units in its lines afterward as before.
- It leaves a shortage only if every call that could be supplied in time is full, apart from one that has just delivered those goods short.

It's also proved that a proposed purchase allows for its lead time, that proposed freight allows for its transit time and keeps its expiry date, and that a short delivery leaves exactly the missing units to plan.

**Checked by the database at every commit:** goods reach their call and outlast it, a replacement and the line that it replaces are never both open, a call is within its limit, and an order's lines add up to it.

**Only tested:** loading and saving the plan, which of the possible ways is chosen, keeping track of stranded goods, deadlines, who may do what, and races, retries and crashes. test/full_ship.py runs the built server with the most calls and lines that a ship may have.
