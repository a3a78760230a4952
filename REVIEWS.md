# Reviews

## 2027-01-07, of 1d30e5d
The server ran under `stet run`, on Postgres 15 and four cores. The database held about 400 ships, and 140,000 lines or more by the end.

### Bugs
**1. A large ship's plan stays out of date for as long as another ship keeps ordering, and nobody is told.**
- *Input.* Ship A has 20 coming calls, a day apart, in three ports. Each takes 100,000 pallets, and each port has a supplier who offers the item (10 to a pallet) with no lead time and 30 days' shelf life. A has 4,900 orders of 25 that run out on day 25, all proposed for one call. (To save time I inserted them by SQL as shortages, and the service planned them.) Ship B shares no port, supplier or item with A, and posts one order a second. A buyer sends `DELETE /suppliers/:id/offers/:item_id` for the supplier of A's proposals.
- *Right answer.* Those proposals are replanned within seconds. NOTES.md says "about a second", and A is within its limits. With B idle, it took 7 s.
- *What it did.* The `DELETE` succeeded, but three minutes later all 4,900 lines were still proposed from the withdrawn offer. They were replanned 5 s after B stopped. Only the server's log showed a problem: `ship.review_at is stuck at a row`.
- It delays other ships too. In a second run, a third ship's proposal for a call that had left stayed open for 12 to 25 s after its `act_by`, in each of four tries.

**2. A large ship can't skip a call while another ship is ordering.**
- *Input.* The same two ships, but A has 28 calls, and its orders run out on day 29. Everything was entered through the API. B posts an order at a steady interval, and A sends `POST /calls/:id/skip` for the call that has all its lines, several times in turn.
- *Right answer.* 200, with the lines replanned, as when B is idle. Replanning after a skip is the service's main job, and B's orders have nothing to do with A.
- *What it did.* It answered 503 `it can't be done now` after 10 to 21 s, and the call stayed on the plan. Retrying didn't help the largest ship until B stopped. All of B's orders succeeded.

| A's open lines | B is idle | B orders every 2 s | Every second | Every 0.5 s |
|-|-|-|-|-|
| 1,000 | 1 s | 1 to 2 s | not tried | 3 to 6 s |
| 2,000 | 2 s | 2 s | not tried | 4 to 10 s |
| 3,000 | 3 s | 2 to 9 s | **3 of 5 got 503** | **4 of 5 got 503** |
| 4,900 | 5 s | **5 of 5 got 503** | **5 of 5 got 503** | **5 of 5 got 503** |

### For the owner to decide
Each of these follows NOTES.md or the ticket, but could hurt a user. L is a placed line of 50, in a port where the ship has arrived.
1. **Undoing a mistyped correction can hide a real shortage.** No later port sells the item, but there's a lane to one. L's receipt is 40, `lost`, so 10 are short. The crew corrects it to 30, `ashore`, by mistake, and then back to 40. The shortage is taken back, and the line to forward stays. The order now shows none short, and a buyer is told to forward 10 units that aren't ashore. Should a higher count undo the latest lower one first?
2. **A late report of a delay can close a line whose goods are aboard.** The ship has left, and L has no receipt yet. A buyer reports a delay to a time after the departure. L is replaced and planned again, and the crew can neither enter its receipt (`line_closed`) nor correct it (`no_receipt`). A skip or a write-off would get `receipt_due` here. Should a delay too?
3. **Two steps get around `not_aboard`.** Skipping L's call gets `receipt_due`. Moving its arrival an hour into the future and then skipping it works, with the same result for the crew as in 2.
4. **Undoing a mistyped higher count brings back what was called off.** L's receipt is 40. If the other 10 were canceled, correcting it to 50 and back to 40 proposes to buy them. If they were written off, going back to 40, `ashore`, proposes to forward them.
5. **A wrong `remainder` can't be corrected directly.** After 40, `lost`, a correction to 40, `ashore`, gets 200, but the 10 are still to be bought again.
6. **The rest of a short delivery is a shortage even while the ship is still there.** With four days left in its only port, correcting L to 40, `ashore`, flags 10 as short, though they're on the quay. A buyer has to place them.
7. **A buyer's dates are believed, however far off.** A purchase that expires in 2072 is accepted for goods that keep for 30 days.
8. **A `remainder` that isn't needed is still checked.** `{"quantity":50,"remainder":""}` gets 400, though the ticket says that it's ignored.

The three open questions in NOTES.md still stand, and the program refuses each case as they say.

### Tried, with nothing found
- About 400 random voyages of up to 70 steps through the API, mixing corrections with the other changes to a ship. After each step I checked rules 1, 2, 4, 5, 9 and 14 to 16, and on 38 of the voyages, rule 3. None broke, and none got a 500.
- Odd names, counts, cursors and times, including nanoseconds, time zones and the years 1970, 2999 and 9999.
- No valid token, a revoked one, the wrong role, another ship's people, and another caller's `Idempotency-Key`.
- Sixteen callers at once, with the same correction, different ones, new orders or one key. A higher count racing the purchase of its replacement.
- Killing the server while it replanned 4,900 lines. Nothing had changed after the restart, and the retry worked.

I didn't try the catalog's ceiling, an upgrade from an older build, or two copies of the server.

## 2027-01-07, of 9b96f6c
The code is the same as in the review above, so its two bugs stand. This one looked elsewhere. The built server ran on Postgres 15 and four cores.

### Bugs
**3. The background review never finishes for a ship that takes over 5 s to plan, even when nothing else is happening.** Unlike bug 1, this needs no second ship, and waiting doesn't end it. I only saw it on ships near their limits.
- *Input,* all through the API. One ship has 500 coming calls, a day apart from day 3, going round seven ports. Each takes 100,000 pallets. Each port has 50 suppliers who offer the item (10 to a pallet), with 24 hours' lead time and 365 days' shelf life. The ship has 4,900 orders of 10 that run out on day 360, all proposed from one supplier. A buyer sends `DELETE /suppliers/:id/offers/:item_id` for that supplier.
- *Right answer.* The proposals move to another supplier within seconds, as NOTES.md says. The ship is within its limits, and 350 offers are far below the catalog's ceiling.
- *What it did.* The `DELETE` got 204, but three minutes later all 4,900 lines were still proposed from the withdrawn offer, and the loading list showed them. They still were a minute after a restart. Only the log showed a problem, at each of 14 tries: `ship.review_at is stuck at a row … it used more CPU time than limits in its jobs.Options allows`. An empty revision (`POST /ships/:id/itinerary` with `{}`) then replanned them all, in 18 s.
- With the lines inserted by SQL, it also stuck at 40 suppliers to a port. At 30 it finished, in 7 s.
- *It can leave a shortage standing too (rule 13),* with only five suppliers to a port. Take `uneven_chains(per_call=10)` of test/crowded_ship.py, which is README.md's 11 s case. Give the last call room from the start, but put it in a port with no offer, and then `PUT` an offer there. After 40 s and five tries, no proposal had moved. A `PATCH` of that call with `{}` made the room in 10 s.

### For the owner to decide
These go on from the eight above.

9. **A cancel or a write-off ignores its body.** `POST /orders/:id/cancel` with `{"quantity":10}` gets 200 and cancels all 50, which can't be undone. The same body writes off a whole line. `PATCH /orders/:id` refuses a field that it doesn't know. Should these too?
10. **Goods that came aboard can't be recorded if the buyer's paperwork is late.** A buyer buys a proposed line by phone, and hasn't entered it when the ship leaves. The line lapses, even if it's held, and is proposed again for the next port. The crew's receipt gets `line_closed`, and entering the purchase gets `call_over`. A receipt may be late, so may a purchase?
11. **Booked freight counts as delivered, even before it has left.** Goods that will be ready in Palma on day 10 are booked on to Genoa, because Palma is skipped. Genoa is then skipped too, still on day 0. The line becomes a shortage, with its goods taken to be in Genoa, though a 24-hour lane from Palma would reach the next call, on day 16.
12. **Nothing flags goods that will spoil long before they're needed.** An order of 50 runs out on day 60, and the only offers keep for a day. It's proposed with goods that expire on day 7, and shows 50 planned and none short.
13. **Changing `ADMIN_TOKEN` doesn't lock out whoever had it.** They can get a stored token from `POST /accounts/1/token`, which still works afterward, and `GET /accounts` doesn't show that it exists. And `DELETE /accounts/1/token` gets 204 while `ADMIN_TOKEN` goes on working.
14. **The build before corrections can't share a database with this one.** It starts without complaint. But once a ship has an open line with the cause `count_corrected`, that build answers 500 to the ship's new orders and to `GET /loading-lists`. That matters in a gradual upgrade or a rollback, and README.md doesn't warn of it.
15. **`/healthz` says `ok` while the database can't be reached,** and other requests get 503.

### Tried, with nothing found
- Upgrades from 5b9aa4d, 90912e4, bbcffec and 91b4b58. Each had 60 random voyages on the old build, which then went on across two copies of this one, started at the same moment.
- 64 more voyages on two copies, with calls a few seconds long, so that ships arrived and left and proposals lapsed along the way. In both sets I checked that nothing got a 500 and that `no_receipt` was right. At the end, each order added up, and an empty revision found nothing that the background review had missed.
- Cutting database connections at random while 300 orders were retried under their keys, on two copies. Each was saved once. A proposal that lapsed during a 40 s outage was replanned within a second of its end.
- A retry of a skip whose reply is over 1 MiB, which is about 3,200 new lines. It gets 409 `already_done`, and nothing is done twice.
- The catalog's ceiling, which is as README.md says. 980,000 offers work, in the background too, and 1,200,000 get a 500.
- A fleet of 25 ships with 300 open lines each, ordering, skipping calls and changing offers at once. Nothing was refused, so bug 2 didn't show at that size. With 25,000 past calls and 1.5 million closed lines, no request took over 0.6 s.
- A new lane that has up to 4,000 proposals give way, and frees room for up to 2,450 shortages. The review took under 5 s.
