# Notes

## Open questions
- **May a higher count take back a line that the service placed before it recorded who places each?** Such a line looks just like one that a buyer bought again on the same terms. So for now it counts as a buyer's, and the count gets `replacement_placed`.

## Rules that must always hold
1. Goods are never planned for a port that they can't reach before the ship leaves, or for a call that's skipped.
2. Goods are never planned for loading after they expire.
3. A replacement and the line that it replaces are never both open.
4. A call's planned and loaded pallets never exceed its loading limit.
5. Nothing that was ordered is forgotten or planned twice. Each unit is aboard, planned, flagged as a shortage or canceled.
6. A shortage is flagged only when no coming call has room and can load the goods in time, apart from the one that just delivered them short.
7. A ship's people see and change only their own ship's supplies, and everyone does only their own job.
8. No delay or change to the itinerary replaces goods that may be aboard, unless it says that they aren't. Goods may be aboard if they're placed on a call whose arrival, as it stood before the change, has passed.
9. If a change is refused, nothing has changed.
10. Goods that were written off are never planned again.
11. Making room never leaves another order shorter, or with goods that expire sooner before its run-out date.
12. Making room never moves a line that's placed, waits for freight or is held.
13. No shortage stands that such moves could ease.
14. After a correction, the line, its order's `received` and its call's `loaded_pallets` all go by the new count.
15. Sending the same correction twice does no more than sending it once.
16. A correction never replaces a line that may be aboard. Nor does it replace any other placed line, unless that holds the same delivery's missing goods, and no buyer has placed a purchase or freight for those units since.
17. One ship's ordering never makes another ship's replanning fail or stall.
18. Whatever a request can replan, the service replans by itself when it's due, in about the same time.

## Other rules
- Run-out and expiry dates last to the end of that day in UTC. So in Sydney, goods that expire on the 3rd can be loaded on the morning of the 4th.
- Goods have to last until their call's departure, since loading may go on till then. A ship that leaves at 00:00 UTC needs goods that last through the day that's beginning.
- Goods that would come aboard after the run-out date aren't planned, even if they're bought and only a day late. The storekeeper accepts a late delivery by moving the date.
- A line is split over several calls, in whole pallets, rather than flagged as a shortage of all of it.
- Room is made only for units that would be short, and only by moving `to_buy` lines that aren't held. A buyer's own purchase or freight on a full call is refused.
- Lines that need a call take turns by run-out date. Each takes free room and then makes room, trying its calls in the order of ways. At each call, shorter chains come first, then the proposal that runs out last, and then the newest order's.
- Of one order's proposals on a call, one that the same change opened moves first, and then the newest. In the middle of a chain, a proposal takes its best way among the calls that keep the chain shortest.
- A line's partly full pallet is the first to move, and the last to be given room. Parts of a proposal that one change moves to the same call, on the same terms, are one line. One that it moves away and back again isn't replaced.
- A hold guards only against making room. It ends when the line is placed or closed. A held line's replacements aren't held, so they may move in the change that opens them.
- A purchase is proposed for delivery when the ship arrives, or later in its stay if the lead time or a short shelf life needs that.
- A pallet that's partly full counts as a whole one, and two lines never share a pallet.
- Freight goes only along a listed lane, in its direction, and lanes aren't chained.
- A buyer's own `ready_at` and `expires_on` are believed, even if they beat the catalog or there's no lane. A buyer places a whole line, and can't change it afterward, except to report a delay or write it off.
- The review of a proposal begins about a second after its `act_by`, or after its offer or lane is removed, becomes too slow for it, or no longer gives the shelf life that it shows.
- A proposal's goods at another call are those that it would be offered there now. On a stay of several days those get fresher as time passes, and room is made about a second after that lets it move.
- A ship's changes take turns, with each other and with its reviews. One that hasn't had its turn in 30 s gets a 503.
- A change to a ship plans with the catalog as it was when the planning began. If that has changed by the time it answers, a review follows.
- A proposal's `ready_at` is for a buyer who acts when it's made. One who acts later, up to `act_by`, may get a later delivery that's still in time.
- A placed line stays where it is while it holds, even if a better way appears. So does a proposal, unless it gives way to its own stranded goods or moves to make room. It doesn't move back when the room is free again.
- Proposals give way one at a time, and the room that each leaves is offered at once, to shortages first. So one shortage may become several lines on the same call. A line that the same change has already found a call for stays there, unless it gives way too or moves to make room.
- Shortages make room before any proposal gives way. So a proposal that could have given way whole may be split first, and both parts then have the cause `made_room`.
- A part of a split proposal may give way to its stranded goods as any proposal does, even if they expire sooner. Rule 11 is about the moves alone. Such a line has the cause `goods_recovered`, so a `made_room` line is never worse off.
- A proposal that stops holding is planned again like any line with no call. Its replacement has the cause of that, and not `goods_recovered`, even if it uses the stranded goods.
- If a call's limit is lowered, goods that aren't bought yet come off first, then those that wait for freight, and then those that are placed. Of each kind, those that run out last come off first.
- A receipt may be entered at any time after the call's arrival. Until it is, a placed line stays open, and its order can't be canceled.
- A higher count takes its extra units back from the lines that replaced the corrected one, however many steps away. Only if those have none left to deliver does it take from the order's other lines.
- Of either set, shortages go first, then proposals, then held ones, then canceled lines, and last the placed lines that rule 16 allows. Of each kind, the newest goes first, and the count is refused if it reaches one that may be aboard. What's left of a line keeps its call and terms, but not its hold. Stranded goods for the units that are taken back are no longer planned.
- Goods that a later call leaves ashore again are still the first delivery's missing goods. A reported delay isn't a purchase or freight.
- A higher count needs room on its call beside what's loaded or placed there. Proposals come off the call for it, as they do for a lower limit.
- A correction's `remainder` is believed, even if other units of the same delivery were written off. It has to be `ashore` or `lost` if it's sent, even where it isn't used.
- Once the ship is in, a placed line ignores its run-out date. A delay replans it only if the goods would miss the ship.
- The service doesn't propose the rest of a short delivery for the same call, even if the ship stays for days, the call is put off or the goods are written off. A buyer may place it there.
- A ship's calls can't overlap. A skipped call stays skipped, and a call's port never changes, so add a new call instead.
- Moving an arrival that has passed into the future says that the ship isn't in yet. It's accepted if it replaces no line that may be aboard, and a skip after that needs no `not_aboard`.
- A call that has loaded goods can't be skipped, moved into the future or limited to less than it has loaded.
- A run-out date can't be set in the past.
- The service tells no supplier or carrier anything. Canceling or disposing of stranded goods is up to a buyer, who then has to write them off, or they may be planned again.
- Ids count up across the fleet, so a ship's people can tell from the gaps how busy other ships are.
- The catalog has no limit, though a replan's memory gives it a ceiling (README.md).
- A ship may have 500 coming calls, and takes no new order while it has 5,000 open lines. An order is for up to 1,000,000 units.
