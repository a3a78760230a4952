# Provisions Chasing the Ship

An HTTP service on Postgres that assigns cruise ships' orders to port calls. When a call is skipped or a delivery is short, it decides whether to forward the goods, buy them again at a later port or flag a shortage.

## Running it
    stet build
    export ADMIN_TOKEN=choose-a-long-secret
    kit/bin/with-database tmp/main

That serves http://127.0.0.1:8080 on a development database, for which Postgres 14 or later has to be installed. To use your own, set `DATABASE_URL` and run `tmp/main`. `HOST` and `PORT` say where it listens, and `HOSTS` lists the names that it answers to. Several copies can share a database, but stop those of an older build before you start a newer one.

In another shell, with the same `ADMIN_TOKEN`, buy milk in Palma and then skip Palma:

    api() { curl -s -X "$1" "127.0.0.1:8080$2" -H "Authorization: Bearer $ADMIN_TOKEN" --json "${3:-}"; echo; }
    day() { date -u -d "+$1 days" +%F; }
    api POST /ships '{"name":"Aurora"}'
    api POST /ports '{"name":"Palma"}'
    api POST /ports '{"name":"Genoa"}'
    api POST /items '{"name":"Milk","units_per_pallet":60}'
    api POST /suppliers '{"name":"Palma Dairy","port_id":1}'
    api PUT /suppliers/1/offers/1 '{"lead_hours":24,"shelf_life_days":14}'
    api PUT /lanes/1/2 '{"transit_hours":48}'
    api POST /ships/1/calls '{"port_id":1,"arrives_at":"'$(day 3)'T08:00:00Z","departs_at":"'$(day 3)'T18:00:00Z","pallet_limit":20}'
    api POST /ships/1/calls '{"port_id":2,"arrives_at":"'$(day 6)'T08:00:00Z","departs_at":"'$(day 6)'T18:00:00Z","pallet_limit":20}'
    api POST /ships/1/orders '{"item_id":1,"quantity":300,"runs_out_on":"'$(day 8)'"}'
    api POST /lines/1/purchase '{"supplier_id":1,"ready_at":"'$(day 3)'T07:00:00Z","expires_on":"'$(day 17)'"}'
    api POST /calls/1/skip
    api GET /loading-lists

The skip replaces line 1 with line 2, which is `to_forward` to Genoa.

**A ship's limits.** A ship may have 500 coming calls, and takes no new order while it has 5,000 open lines. An order is for up to 1,000,000 units.

**The catalog's ceiling.** Nothing limits the catalog's size, but a replan has memory for about a million offers. That counts the offers for one ship's open items, in the ports that it reaches by their run-out dates. Past that, every change to that ship gets a 500.

**The cost of making room.** While a shortage stands, each replan tries the movable proposals on full calls against every call's offers. At a ship's limits, with five offers in each port, that takes up to 0.2 s. Moving all 5,000 lines takes about 5 s, or 11 s if each is part of a chain through all 500 calls. A request is stopped at 20 s.

**How long a review takes.** After a change to the catalog, or when a proposal lapses, the service replans the ship by itself. That review begins within about a second, and takes as long as a request would, which is usually milliseconds. Replacing 4,900 proposals takes 2 to 5 s, or 7 to 18 s with 500 calls and 50 offers in each port, depending on the machine. Making room takes as long as above. Meanwhile the old plan is shown, and changes to that ship wait. Each copy of the server reviews eight ships at once. A review is stopped after 60 s of planning, and is then logged and tried again. One that a crash cuts short begins again about 20 s later.

**What ships share.** Each ship has its own lock and its own queue, so its changes never conflict with another's. They take turns with each other and with its reviews, and one that hasn't had its turn in 30 s gets a 503. But a commit of thousands of lines holds up other commits for a second or so, while the database checks its rules. And a request that plans for seconds keeps one of the server's cores, so what else is on that core waits.

## How it plans
An order is carried out by *lines*. Each is some of its units, on one call or flagged as short.

| A line's `status` | Meaning |
|-|-|
| `to_buy`, `to_forward` | The service proposes a call. A buyer has until `act_by` to place the purchase or book the freight |
| `placed` | The goods will be at the call's port, and the crew owes a receipt |
| `shortage` | No call can load it by the run-out date, even if proposals are moved. It's tried again whenever the ship's plan or the catalog changes |
| `loaded`, `replaced`, `canceled` | Closed. A replaced line is named in the `replaces` of its successors, whose `cause` says why. It has none if a higher count took all of its units back |

A line's `goods` are as they'll be at its call, and `ashore` is any that were bought for it and are stranded in a port. Of the ways to supply a line, the service prefers:
1. Goods that last until the run-out date.
2. Stranded goods that are loaded in the port where they are, then forwarding them, and then buying from a supplier in a call's port.
3. Goods that last longer, up to the run-out date, and then the earliest call.

A proposal gives way as soon as its own stranded goods offer a way that's ahead of it by points 1 and 2, on a call that has room for the whole line. Its replacement has the cause `goods_recovered`. Free room goes first to lines that have no call, and then to proposals that give way. Of each kind, the order that runs out first gets the first pick.

If free room would leave a line short, the service makes room by moving `to_buy` proposals to other calls, in a chain if those are full too. It moves only the pallets that are needed, and only to goods that last as long, up to their run-out date. Both parts of a proposal replace it, with the cause `made_room`, unless the same change opened it. NOTES.md says who moves first.

A buyer can hold a `to_buy` line, so that it isn't moved to make room. Every line shows `held`. Holding or releasing any other open line gets 409 `not_to_buy`.

A placed line may be aboard once its call's arrival has passed. A delay or a change to the itinerary that would replace it gets 409 `receipt_due`. Enter the receipt first, or if the ship never loaded it, send the delay, or the change as a revision, with `"not_aboard": true`.

The service tells no supplier or carrier anything. If a line's placed or stranded goods are canceled or disposed of, or its terms were mistyped, a buyer has to write it off, or those goods may be planned again. Its units are planned afresh, with the cause `written_off` and nothing `ashore`. That gets 409 `nothing_bought` if it has no such goods, and `receipt_due` if they may be aboard.

## Correcting a receipt
`PATCH /lines/:id/receipt` sets the count of any line that has a receipt, from 0 up to its quantity. The line is then `loaded` if all of it came aboard, and `replaced` if not. The count that it has already changes nothing.

A lower count needs a `remainder`. The units that are newly missing are planned like the rest of a short delivery, even if the order was canceled.

A higher count takes its extra units back from the shortages, proposals and canceled lines that stood for them, in the order that NOTES.md gives. After those come placed lines that hold the same delivery's missing goods, as when the ship comes back to that port, unless a buyer has placed a purchase or freight for those units since. The lines that give are `replaced`. If only part of one is taken, the rest is a new line on the same terms, with the cause `count_corrected`.

A line with no receipt gets 409 `no_receipt`. Only a higher count can get these other 409s:

| `code` | Why | What to do |
|-|-|-|
| `replacement_placed` | The units would come from any other placed line | Have a buyer call off its purchase or freight, if it has any, and write it off |
| `receipt_due` | They would come from a line that may be aboard already | Enter its receipt |
| `over_order` | The order would have received more than its quantity | Lower whichever of its receipts is too high. If none is, report the extra units to a storekeeper |
| `over_limit` | The call's loaded and placed pallets would exceed its limit | Have the limit raised, which works after the ship has left, or put the call's other receipts right |
| `not_docked` | The call was put off after a receipt of 0 | Have its arrival corrected |
| `call_skipped` | The call was skipped after a receipt of 0 | Count the goods at the call that loaded them, or have the order canceled |

## Routes
Send `Authorization: Bearer TOKEN`. Storekeepers and crew see only their own ship, buyers see the fleet, and the admin may do anything. A change to a ship's supplies replies with the `new_lines` that it opened. A write can be retried safely under an `Idempotency-Key` header. A write gets 400 `unknown_name` for a field that it doesn't take, and one that takes none needs a body that's empty or `{}`. A list has `items` and `next`, and takes `?after=` and `?limit=`. A refusal has an `error`, and often a `code`.

| Who | Route | Body |
|-|-|-|
| Admin | `POST /ships` | `name` |
| | `GET`, `POST /accounts` | `name`, `role` (`admin`, `buyer`, `storekeeper` or `crew`), and `ship_id` for the last two |
| | `POST`, `DELETE /accounts/:id/token` | |
| Buyer | `POST /ports` | `name` |
| | `POST /items` | `name`, `units_per_pallet` |
| | `POST /suppliers` | `name`, `port_id` |
| | `PUT`, `DELETE /suppliers/:id/offers/:item_id` | `lead_hours`, `shelf_life_days` |
| | `PUT`, `DELETE /lanes/:from_port_id/:to_port_id` | `transit_hours` |
| | `POST /lines/:id/purchase` | `supplier_id`, `ready_at`, `expires_on`, and `call_id` to choose the call |
| | `POST /lines/:id/freight` | `ready_at`, and `call_id` to choose the call |
| | `POST /lines/:id/delay` | `ready_at`, and `not_aboard` |
| | `POST /lines/:id/write-off` | |
| | `POST`, `DELETE /lines/:id/hold` | |
| Buyer or storekeeper | `POST /ships/:id/calls` | `port_id`, `arrives_at`, `departs_at`, `pallet_limit` |
| | `PATCH /calls/:id` | Any of the last three |
| | `POST /calls/:id/skip` | |
| | `POST /ships/:id/itinerary` | Lists to `skip` (ids), `change` (`id` and `to`) and `add`, which are replanned as one, and `not_aboard` |
| Storekeeper | `POST /ships/:id/orders` | `item_id`, `quantity`, `runs_out_on` |
| | `PATCH /orders/:id` | `runs_out_on` |
| | `POST /orders/:id/cancel` | |
| Crew or storekeeper | `POST /lines/:id/receipt` | `quantity`, and if that's short, `remainder` (`ashore` or `lost`) |
| | `PATCH /lines/:id/receipt` | `quantity`, and if that's lower than before, `remainder` |
| Everyone | `GET /loading-lists?ship_id=`, `/calls/:id` | What each coming call, or one call, must load |
| | `GET /lines?ship_id=&order_id=&call_id=&status=`, `/lines/:id` | `status` may be repeated |
| | `GET /orders?ship_id=`, `/orders/:id` | |
| | `GET /ships`, `/ships/:id/calls`, `/ports`, `/items`, `/suppliers`, `/offers`, `/lanes` | |

## What's proved, checked and tested
The rules' numbers are those of NOTES.md.

**Proved** of the planner (`replan` in src/planner.stet), for any lines, calls and catalog that it's given:
- Each line that it leaves on a call has its goods in that port before departure, and good until then. None is on a skipped call (rules 1 and 2).
- Those goods are in time for the run-out date, unless they're placed and the ship is already in.
- A new proposal allows for a real offer's lead time and shelf life, or for a real lane's transit time. Forwarded goods keep their expiry date.
- Every proposal, new or left standing, can be met in time on the catalog's terms by a buyer who acts before its `act_by`, which hasn't passed.
- A line that it adds is for the same order as the one that it replaces, and names it. It isn't held. It's `placed` only with goods that were bought for that line. Otherwise it keeps any such goods as `ashore`.
- It never returns both a line and its replacement, if it was given no such pair and no id twice (rule 3).
- The pallets that it plans never exceed a call's room (rule 4). For a proposal that it moves to make room, that's checked on every move instead, and the replan fails if it wouldn't fit.
- Each order has as many units in its lines afterward as before, and a line's replacements have as many as it had (rule 5).
- It leaves a shortage only if every call that could be supplied in time is full, apart from the last one that delivered those goods short (rule 6). Time passing never opens a new way to supply a call.
- It leaves no shortage that moving proposals could ease, however long the chain of moves (rule 6).
- Making room leaves each order with at least as many units booked, and as many that last until any day up to its run-out date. It takes nothing from a line that's placed, waits for freight or is held (rule 11). That's proved of the moves alone (`make_room` in src/moves.stet). A proposal may still give way afterward, to stranded goods that expire sooner.
- A line that has no call gets the best way that has room at that moment, by points 1 and 2 of "How it plans". The call that delivered it short doesn't count. An offer's shelf life is judged from its first possible delivery during the call.
- It leaves no proposal whose own stranded goods have a better way, by those points, on a call with room for the whole line. Again, the call that delivered them short doesn't count.
- A line whose terms still hold and whose call has room never becomes short. It's left alone, except that:
  - A proposal may give way, whole, to its own stranded goods.
  - A `to_buy` line that isn't held may be moved, but only while some line is short or may lose its call.
- If a call hasn't room for all of its lines, placed ones stay first, then those to forward, and then those to buy. Of each kind, those that run out sooner stay first.

**Proved** of the routes:
- Each one that changes a ship's calls, orders or lines ends by replanning that ship, if it succeeds. A correction either does that or writes nothing.
- The rest of a short delivery is exactly the units that were expected, less those that came.
- A higher count picks exactly as many units to take back as were found, and splits at most one line. The pick fails only if the lines have too few.

The rest of a correction is only tested. That includes comparing the new count with the old one, finding and ordering the lines to take from, the refusals, and saving the result.

**Where the proofs stop:**
- They take the planner's input as given. The SQL that loads a ship's lines, calls and catalog, works out a call's room, and saves the answer isn't proved. Nor is the step that keeps a proposal that was moved away and back, or that a ship's changes take turns.
- A change to the catalog, a proposal's lapse, or a later delivery that lets one move, is left to a background review. That it comes, and how soon, is only tested.
- A buyer's own `ready_at` and `expires_on` are believed. The refusals of a buyer's terms are only tested.
- They're about a replan that finishes. That it does, without looping forever or failing one of its own checks, is only tested. One that fails changes nothing.
- Some of the planner's choices are only tested. Those are point 3 of the choice among ways, who gets free room first, which proposals move and where to, that no more moves than is needed, and that `act_by` is as late as it can be.

**Checked by the database at every commit,** which is at run time:
- An open line's goods reach its call and outlast it, and a call is within its limit.
- A replacement names a line of its own order, which is closed for good. A replaced line's successors add up to what it didn't deliver, allowing for the units that corrections found or took back. An order's lines add up to the order.
- A closed line keeps its terms. Only the count and status of one with a receipt can change, or a canceled one be replaced as its units are taken back. No units are taken back from a line that a buyer placed (part of rule 13).
- A new line has its item's pallet size. A new proposal has an offer or a lane, its `act_by` leaves that lead or transit time before departure, and its expiry date is no later than the offer or the stranded goods allow. If the catalog changed during its replan, the proposal is left to the review that follows.
- A new line's placed or stranded goods have the port and the expiry date of those that were bought for the line that it replaces, and are ready no sooner. A line with the cause `written_off` starts with none (rule 10).
- A `made_room` line isn't short, and replaces a proposal that wasn't held. If it's `to_buy`, its goods last as long, up to the run-out date.

The database doesn't check rules 6 to 9, 12, 14 or 15, that goods come by the run-out date, or anything that depends on the present time.

**Only tested:**
- Rules 1 to 6 and 8 to 13 for the whole service. src/voyages.tests generates runs of events on two ships with two pallet sizes, and checks the rules after each event, on what a buyer sees. It also expects each proposed purchase or freight that it follows to be accepted, and works out whether each correction should be.
- Rule 7. src/access.tests tries every route as another ship's people and in the wrong role. src/secrecy.tests checks that another ship's storekeeper gets the same replies whatever became of a ship's orders and calls. Ids count up across the fleet, so their gaps do show how many calls, orders and lines other ships have added.
- Who gets room first, and who moves to make it. src/turns.tests compares the planner with a slow model, on small generated plans.
- That no write ignores its body. src/fields.tests tries every route.
- Races, retries and crashes. test/two_copies.py races one ship's changes through two copies of the server.
- Rule 14. test/neighbors.py holds up one ship's replans while another makes every kind of change. test/large_ships.py replans 4,900 lines while another ship orders.
- The limits. test/full_ship.py runs the built server with the most calls and lines that a ship may have, and has all of them give way at once. test/crowded_ship.py makes room on such a ship, and checks that an ordinary change takes under a second while 500 shortages stand. test/recounted_ship.py corrects a receipt that 5,000 lines replace. test/big_catalog.py runs it with 1.5 million offers. test/price_list.py checks that a change to the catalog doesn't wait for a review.
- Rule 15. test/large_ships.py and test/crowded_ship.py have the review replan ships near their limits. slow/review_keeps_up.py, which is run by hand, compares it with a request at each size up to the largest that works.
