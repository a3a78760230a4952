# Notes

## Open questions
There are none.

## Rules that must always hold
The code, the tests and README.md cite these by number.
1. Goods are never planned for a port that they can't reach before the ship leaves, or for a call that's skipped.
2. Goods are never planned for loading after they expire.
3. A replacement and the line that it replaces are never both open.
4. A call's planned and loaded pallets never exceed its loading limit.
5. Nothing that was ordered is forgotten or planned twice. Each unit is aboard, planned, flagged as a shortage or canceled.
6. A shortage stands only if no coming call that can load the goods in time has room, or could be given some by the moves that rule 11 allows. The call that just delivered them short doesn't count.
7. A ship's people see and change only their own ship's supplies, and everyone does only their own job.
8. Goods may be aboard if they're placed on a call whose arrival, as it stood before the change, has passed. Until their receipt, nothing replaces or cancels their line, except a delay or a revision that says that they aren't aboard.
9. If a change is refused, nothing has changed.
10. Goods that were written off are never planned again.
11. Making room moves only `to_buy` lines that aren't held. It never leaves another order shorter, or with goods that expire sooner before its run-out date.
12. After a correction, the line, its order's `received` and its call's `loaded_pallets` all go by the new count, and sending it again changes nothing.
13. A correction never replaces a placed line, unless that holds the same delivery's missing goods, and no buyer has placed a purchase or freight for those units since.
14. One ship's ordering never makes another ship's replanning fail or stall.
15. Whatever a request can replan, the service replans by itself when it's due, in about the same time.

## Other rules

### Dates, pallets and calls
- Run-out and expiry dates last to the end of that day in UTC, and goods have to last until their call's departure. So a ship that leaves at 00:00 UTC needs goods that last through the day that's beginning.
- Goods that would come aboard after the run-out date aren't planned, even if they're bought. A storekeeper accepts a late delivery by moving the date, which can't be set in the past. Once the ship is in, a placed line ignores that date, so a delay replans it only if the goods would miss the ship.
- A line is split over several calls, in whole pallets, rather than flagged as a shortage of all of it. A pallet that's partly full counts as a whole one, and two lines never share a pallet.
- A ship's calls can't overlap. A skipped call stays skipped, and a call's port never changes. One that has loaded goods can't be skipped, moved into the future or limited to less than it has loaded.
- Moving an arrival that has passed into the future says that the ship isn't in yet, so a skip after that needs no `not_aboard`.
- If a call's limit is lowered, goods that aren't bought yet come off first, then those that wait for freight, and then those that are placed. Of each kind, those that run out last come off first. A higher count takes proposals off its call in the same way.

### Proposals and purchases
- A purchase is proposed for delivery when the ship arrives, or later in its stay if the lead time or a short shelf life needs that. A proposal's `ready_at` is for a buyer who acts at once, and one who acts by `act_by` may get a later delivery that's still in time.
- Freight is proposed only along a listed lane, in its direction, and lanes aren't chained.
- A buyer's own `ready_at` and `expires_on` are believed, even if they beat the catalog or there's no lane. A buyer places a whole line, on a call that has free room for it, and can then only report a delay or write it off.
- A proposal stops holding at its `act_by`, or when its offer or lane is removed, becomes too slow for it, or no longer gives the shelf life that it shows. Its replacement has the cause of that, and not `goods_recovered`, even if it uses the stranded goods.
- A line stays where it is while it holds, even if a better way appears, unless it's a proposal that gives way or is moved to make room. It doesn't move back when the room is free again.
- A change plans with the catalog as it was when the planning began. If that has changed by the time it answers, a review follows.

### Making room and giving way
- Room is made only for units that would be short. Each line in its turn takes free room and then makes room, trying its calls in the order of ways. At each call, shorter chains come first, then the proposal that runs out last, then the newest order's, and then that order's newest, which may be one that the same change opened.
- In the middle of a chain, a proposal takes its best way among the calls that keep the chain shortest. Its goods there are those that it would be offered now. On a stay of several days those get fresher as time passes, and a review makes room once that lets it move.
- A line's partly full pallet is the first to move, and the last to be given room. Parts of a proposal that one change moves to the same call, on the same terms, are one line. One that it moves away and back again isn't replaced.
- A hold ends when its line is placed or closed. A held line's replacements aren't held, so they may move in the change that opens them.
- Proposals give way one at a time, and the room that each leaves is offered at once, to shortages first. So one shortage may become several lines on the same call. A line that the same change has already found a call for stays there, unless it gives way too or is moved.
- Shortages make room before any proposal gives way, so one that could have given way whole may be split first. Its parts may still give way. They keep the cause `made_room`, unless their goods then expire sooner, when it's `goods_recovered`.

### Receipts and corrections
- A receipt may be entered at any time after the call's arrival, and the line stays open until then.
- The service doesn't propose the rest of a short delivery for the same call, even if the ship stays for days, the call is put off or the goods are written off. A buyer may place it there.
- A correction's `remainder` is believed, even if other units of the same delivery were written off. If it's sent, it has to be `ashore` or `lost`, even where it isn't used.
- A higher count takes its extra units back from the lines that replaced the corrected one, however many steps away, and then from the order's other lines. Of either set, shortages go first, then proposals, then held ones, then canceled lines, and last the placed lines that rule 13 allows. Of each kind, the newest goes first. The count is refused if it reaches any other placed line, or one that may be aboard.
- What's left of a line that's partly taken back keeps its call, but not its hold. Stranded goods for the units that are taken back are no longer planned.
- For rule 13, goods that a later call leaves ashore again are still the first delivery's, and a reported delay isn't a purchase or freight. A line that was placed before the service recorded who placed it counts as a buyer's.
