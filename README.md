# Provisions Chasing the Ship

A cruise ship can take on supplies only while it's docked, and its itinerary changes with the weather. This service assigns each ship's orders to its port calls. When a call is skipped or a delivery is short, it decides whether to forward the goods, buy them again at a later port or flag a shortage. It's an HTTP service that keeps its data in Postgres.

Four kinds of people use it:
- A ship's **storekeepers** order goods, and say on what date the ship will run out of them.
- **Buyers** ashore keep the catalog of suppliers and freight lanes, and place the purchases and freight that the service proposes.
- The ship's **crew** records what came aboard.
- The **admin** adds ships and accounts, and may do anyone's job.

Storekeepers and buyers both keep the itinerary, and everyone can see what each coming call must load.

## Try it
You need Stet, Postgres 14 or later, curl 7.82 or later and GNU `date`. From the project's top, build the server and start it:

    stet build
    export ADMIN_TOKEN=choose-a-long-secret
    DATA=$(mktemp -d) kit/bin/with-database tmp/main

That serves http://127.0.0.1:8080 on a new, empty database. The example below only works on an empty one, because it expects every id to begin at 1. If you leave out `DATA`, you get the project's development database, which keeps its data between runs.

In another shell, order milk for the Aurora, buy it in Palma, and then skip Palma:

    export ADMIN_TOKEN=choose-a-long-secret
    api() { curl -s -X "$1" "127.0.0.1:8080$2" -H "Authorization: Bearer $ADMIN_TOKEN" --json "${3:-}"; echo; }
    day() { date -u -d "+$1 days" +%F; }
    api POST /ships '{"name":"Aurora"}'
    api POST /ports '{"name":"Palma"}'
    api POST /ports '{"name":"Genoa"}'
    api POST /items '{"name":"Milk","units_per_pallet":60}'
    api POST /suppliers '{"name":"Palma Dairy","port_id":1}'
    api PUT /suppliers/1/offers/1 '{"lead_hours":24,"shelf_life_days":14}'
    api PUT /lanes/1/2 '{"transit_hours":48}'
    api POST /ships/1/calls '{"port_id":1,"arrives_at":"'$(day 3)'T08:00:00Z","departs_at":"'$(day 3)'T18:00:00Z","pallet_limit":20}'
    api POST /ships/1/calls '{"port_id":2,"arrives_at":"'$(day 6)'T08:00:00Z","departs_at":"'$(day 6)'T18:00:00Z","pallet_limit":20}'
    api POST /ships/1/orders '{"item_id":1,"quantity":300,"runs_out_on":"'$(day 8)'"}'
    api POST /lines/1/purchase '{"supplier_id":1,"ready_at":"'$(day 3)'T07:00:00Z","expires_on":"'$(day 17)'"}'
    api POST /calls/1/skip

The skip answers with the call, and with the new plan for the milk, which is to forward it to Genoa. This was run on January 7, so your dates will differ.

    {
      "call": {
        "id": 1, "ship_id": 1, "port_id": 1, "arrives_at": "2027-01-10T08:00:00.000Z",
        "departs_at": "2027-01-10T18:00:00.000Z", "pallet_limit": 20, "is_skipped": true
      },
      "new_lines": [{
        "id": 2, "ship_id": 1, "order_id": 1, "item_id": 1,
        "status": "to_forward", "held": false, "cause": "call_skipped", "replaces": 1,
        "quantity": 300, "received": 0, "pallets": 5, "call_id": 2, "act_by": "2027-01-11T18:00:00.000Z",
        "goods": {"supplier_id": 1, "port_id": 2, "ready_at": "2027-01-12T07:00:00.000Z", "expires_on": "2027-01-24"},
        "ashore": {"supplier_id": 1, "port_id": 1, "ready_at": "2027-01-10T07:00:00.000Z", "expires_on": "2027-01-24"}
      }]
    }

`api GET /loading-lists` now shows those five pallets on Genoa's list.

## Orders and their lines
An order is carried out by *lines*. Each line is some of the order's units, either planned for one call or flagged as short. Its `goods` are as they'll be at that call, and `ashore` is any that were bought for it and are stranded in a port.

| A line's `status` | Meaning |
|-|-|
| `to_buy`, `to_forward` | The service proposes a call. A buyer has until `act_by` to place the purchase or book the freight |
| `placed` | The goods will be at the call's port, and the crew owes a receipt |
| `shortage` | No call can load it by the run-out date, even if proposals are moved. It's tried again whenever the ship's plan or the catalog changes |
| `loaded`, `replaced`, `canceled` | Closed. A replaced line is named in the `replaces` of its successors, whose `cause` says why. It has none if a higher count took all of its units back |

## How it plans
Every change to a ship's calls, orders or lines replans that ship. When the catalog changes or a proposal lapses, the service replans the ship by itself, which is called a *review*.

Of the ways to supply a line, the service prefers:
1. Goods that last until the run-out date.
2. Stranded goods that are loaded in the port where they are, then forwarding them, and then buying from a supplier in a call's port.
3. Goods that last longer, up to the run-out date, and then the earliest call, the earliest delivery and the supplier that was added first.

A proposal gives way as soon as its own stranded goods offer a way that's ahead of it by points 1 and 2, on a call that has room for the whole line. Its replacement has the cause `goods_recovered`. Free room goes first to lines that have no call, and then to proposals that give way. Of each kind, the order that runs out first gets the first pick.

If free room would leave a line short, the service makes room by moving `to_buy` proposals to other calls, in a chain if those are full too. It moves only the pallets that are needed, and only to goods that last as long, up to their run-out date. Both parts of a proposal replace it, with the cause `made_room`, unless the same change opened it. NOTES.md says who moves first.

A buyer can hold a `to_buy` line, so that it isn't moved to make room. Every line shows `held`. Holding or releasing any other open line gets 409 `not_to_buy`.

## When goods are late or called off
A placed line may be aboard once its call's arrival has passed. A delay or a change to the itinerary that would replace it gets 409 `receipt_due`. Enter the receipt first, or if the ship never loaded it, send the delay, or the change as a revision, with `"not_aboard": true`. Its order can't be canceled until it has a receipt.

The service tells no supplier or carrier anything. If a line's placed or stranded goods are canceled or disposed of, or its terms were mistyped, a buyer has to write it off, or those goods may be planned again. Its units are planned afresh, with the cause `written_off` and nothing `ashore`. That gets 409 `nothing_bought` if it has no such goods, and `receipt_due` if they may be aboard.

## Correcting a receipt
`PATCH /lines/:id/receipt` sets the count of any line that has a receipt, from 0 up to its quantity. The line is then `loaded` if all of it came aboard, and `replaced` if not. The count that it has already changes nothing.

A lower count needs a `remainder`. The units that are newly missing are planned like the rest of a short delivery, even if the order was canceled.

A higher count takes its extra units back from the shortages, proposals and canceled lines that stood for them, in the order that NOTES.md gives. After those come placed lines that hold the same delivery's missing goods, as when the ship comes back to that port, unless a buyer has placed a purchase or freight for those units since. The lines that give are `replaced`. If only part of one is taken, the rest is a new line on the same terms, with the cause `count_corrected`.

A line with no receipt gets 409 `no_receipt`. Only a higher count can get these other 409s:

| `code` | Why | What to do |
|-|-|-|
| `replacement_placed` | The units would come from any other placed line | Have a buyer call off its purchase or freight, if it has any, and write it off |
| `receipt_due` | They would come from a line that may be aboard already | Enter its receipt |
| `over_order` | The order would have received more than its quantity | Lower whichever of its receipts is too high. If none is, report the extra units to a storekeeper |
| `over_limit` | The call's loaded and placed pallets would exceed its limit | Have the limit raised, which works after the ship has left, or put the call's other receipts right |
| `not_docked` | The call was put off after a receipt of 0 | Have its arrival corrected |
| `call_skipped` | The call was skipped after a receipt of 0 | Count the goods at the call that loaded them, or have the order canceled |

## Routes
Send each request with `Authorization: Bearer TOKEN`. The admin's token is `ADMIN_TOKEN`, and the admin makes one for each other account. Storekeepers and crew see only their own ship, and buyers see the fleet. Ids count up across the fleet, so their gaps do show a ship's people how busy other ships are.

A change to a ship's supplies replies with the `new_lines` that it opened. A write can be retried safely under an `Idempotency-Key` header. It gets 400 `unknown_name` for a field that it doesn't take, and one that takes none needs a body that's empty or `{}`. A list has `items` and `next`, and takes `?after=` and `?limit=`. A refusal has an `error`, and often a `code`.

| Who | Route | Body |
|-|-|-|
| Admin | `POST /ships` | `name` |
| | `GET`, `POST /accounts` | `name`, `role` (`admin`, `buyer`, `storekeeper` or `crew`), and `ship_id` for the last two |
| | `POST`, `DELETE /accounts/:id/token` | |
| Buyer | `POST /ports` | `name` |
| | `POST /items` | `name`, `units_per_pallet` |
| | `POST /suppliers` | `name`, `port_id` |
| | `PUT`, `DELETE /suppliers/:id/offers/:item_id` | `lead_hours`, `shelf_life_days` |
| | `PUT`, `DELETE /lanes/:from_port_id/:to_port_id` | `transit_hours` |
| | `POST /lines/:id/purchase` | `supplier_id`, `ready_at`, `expires_on`, and `call_id` to choose the call |
| | `POST /lines/:id/freight` | `ready_at`, and `call_id` to choose the call |
| | `POST /lines/:id/delay` | `ready_at`, and `not_aboard` |
| | `POST /lines/:id/write-off` | |
| | `POST`, `DELETE /lines/:id/hold` | |
| Buyer or storekeeper | `POST /ships/:id/calls` | `port_id`, `arrives_at`, `departs_at`, `pallet_limit` |
| | `PATCH /calls/:id` | Any of the last three |
| | `POST /calls/:id/skip` | |
| | `POST /ships/:id/itinerary` | Lists to `skip` (ids), `change` (`id` and `to`) and `add`, which are replanned as one, and `not_aboard` |
| Storekeeper | `POST /ships/:id/orders` | `item_id`, `quantity`, `runs_out_on` |
| | `PATCH /orders/:id` | `runs_out_on` |
| | `POST /orders/:id/cancel` | |
| Crew or storekeeper | `POST /lines/:id/receipt` | `quantity`, and if that's short, `remainder` (`ashore` or `lost`) |
| | `PATCH /lines/:id/receipt` | `quantity`, and if that's lower than before, `remainder` |
| Everyone | `GET /loading-lists?ship_id=`, `/calls/:id` | What each coming call, or one call, must load |
| | `GET /lines?ship_id=&order_id=&call_id=&status=`, `/lines/:id` | `status` may be repeated |
| | `GET /orders?ship_id=`, `/orders/:id` | |
| | `GET /ships`, `/ships/:id/calls`, `/ports`, `/items`, `/suppliers`, `/offers`, `/lanes` | |

## Running it on your own database
Set `DATABASE_URL`, and an `ADMIN_TOKEN` of at least 16 bytes, and run `tmp/main`. It makes its own tables. `HOST` and `PORT` say where it listens, and `HOSTS` lists the names that it answers to.
- Several copies can share a database, but stop those of an older build before you start a newer one.
- Account 1 is the admin's. A token that was made for it still works after `ADMIN_TOKEN` is changed, until it's revoked by `DELETE /accounts/1/token`.
- `/healthz` doesn't look at the database, so it answers 200 even while that can't be reached.

## Limits and timings
**A ship's limits.** A ship may have 500 coming calls, and takes no new order while it has 5,000 open lines. An order is for up to 1,000,000 units.

**The catalog's ceiling.** Nothing limits the catalog's size, but a replan has memory for about a million offers. That counts the offers for one ship's open items, in the ports that it reaches by their run-out dates. Past that, every change to that ship gets a 500.

**The cost of making room.** While a shortage stands, each replan tries the movable proposals on full calls against every call's offers. At a ship's limits, with five offers in each port, that takes up to 0.2 s. Moving all 5,000 lines takes about 5 s, or 11 s if each is part of a chain through all 500 calls. A request is stopped at 20 s.

**How long a review takes.** A review begins within about a second of when it's due, and takes as long as a request would, which is usually milliseconds. Replacing 4,900 proposals takes 2 to 5 s, or 7 to 18 s with 500 calls and 50 offers in each port, depending on the machine. Making room takes as long as above. Meanwhile the old plan is shown, and changes to that ship wait. Each copy of the server reviews eight ships at once. A review is stopped after 60 s of planning, and is then logged and tried again. One that a crash cuts short begins again about 20 s later.

**What ships share.** Each ship has its own lock and its own queue, so its changes never conflict with another's. They take turns with each other and with its reviews, and one that hasn't had its turn in 30 s gets a 503. But a commit of thousands of lines holds up other commits for a second or so, while the database checks its rules. And a request that plans for seconds keeps one of the server's cores, so what else is on that core waits.

## What's proved and what's only tested
`stet prove --thorough` checks the proofs, and `stet test --thorough --scripts` runs the tests. The rules' numbers are those of NOTES.md.

**These are proved of the planner** (src/planner.stet), for any lines, calls and catalog that it's given:
- It plans goods only for a call that isn't skipped, that they reach before the ship leaves, and that they outlast (rules 1 and 2). They come by the run-out date, unless they're placed and the ship is already in.
- A buyer who acts before its `act_by` can meet any proposal on the catalog's terms. The planner never invents bought goods, or loses track of stranded ones.
- It never leaves both a line and its replacement open, if it was given no such pair and no id twice (rule 3).
- It never plans more pallets than a call has room for (rule 4). For a proposal that it moves to make room, that's checked on every move instead.
- Each order has as many units afterward as before (rule 5).
- It leaves no shortage that free room or any chain of moves could ease, apart from on the call that delivered those goods short (rule 6).
- Its moves leave each order with as many units booked, which last as long up to its run-out date, and take only `to_buy` lines that aren't held (rule 11). A moved proposal may still give way afterward, to stranded goods that expire sooner.
- A line that has no call gets the best way that has room at that moment, by points 1 and 2 of "How it plans", and no proposal is left that should give way. Again, the call that delivered short doesn't count.
- A line whose terms still hold and whose call has room never becomes short. Placed lines keep their room first, then those to forward, and then those to buy.

**These are proved of the routes:**
- Each one that changes a ship's calls, orders or lines ends by replanning that ship, if it succeeds. A correction either does that or writes nothing.
- The rest of a short delivery is exactly the units that didn't come, and a higher count picks exactly as many units to take back as were found.

**The database checks** rules 1 to 5, and parts of 10, 11 and 13, at every commit (src/rules.stet). That's a check at run time, and not a proof.

**Everything else is only tested.** That includes:
- Reading the planner's input from the database, working out a call's room, saving the plan, and that a ship's changes take turns.
- That a replan finishes, without failing one of its own checks. One that fails changes nothing.
- The planner's finer choices, such as point 3, who gets room first, which proposals move, and that `act_by` is as late as it can be. src/turns.tests compares who gets room, and who moves, with a slow model.
- The refusals of a buyer's terms, the guard on goods that may be aboard, and the rest of a correction. src/voyages.tests checks rules 1 to 6 and 8 to 13 on the whole service, after each event of generated voyages.
- Who may see and do what (rule 7), which src/access.tests tries on every route.
- That reviews come and how soon, that ships don't hold each other up (rules 14 and 15), and that a ship at its limits works. The scripts in test/ try those on the built server, and slow/review_keeps_up.py is run by hand.
- Races, retries and crashes.
