# Notes

## Open questions
- **Should goods that would come aboard after the run-out date still be loaded?** For now they aren't planned, and a shortage is flagged, even if they're bought and only a day late. The storekeeper accepts a late delivery by moving the date.
- **May a line be split over several calls?** For now it is, in whole pallets, rather than flagging a shortage of all of it.
- **May an urgent order push another off a full call?** For now it may not.
- **Is a date the port's or UTC's?** For now run-out and expiry dates last to the end of that day in UTC.

## Rules that must always hold
1. Goods are never planned for a port that they can't reach before the ship leaves, or for a call that's skipped.
2. Goods are never planned for loading after they expire.
3. A replacement and the line that it replaces are never both open.
4. A call's planned and loaded pallets never exceed its loading limit.
5. Nothing that was ordered is forgotten or planned twice. Each unit is aboard, planned, flagged as a shortage or canceled.
6. A shortage is flagged only when no coming call can load the goods in time.
7. A ship's people see and change only their own ship's supplies, and everyone does only their own job.
