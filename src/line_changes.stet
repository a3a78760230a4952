// How every change to one line begins and ends.
import error
import json { Json }
import time { Date }
import server/db { Tx }
import server/row
import ./access { Duty, ShipScope, User }
import ./lines { Details, LineView, SavedLine, Terms }
import ./planner { Line }
import ./planning
import ./sourcing { Booking }

// A change to one line, by someone who's allowed to make it. It has the line as it was at
// the start, both as it's stored and as the planner sees it.
pub data LineChange { ship: ShipScope, saved: SavedLine, line: Line }

// Refuses a line that's closed.
pub fn begin(edit tx: Tx, user: User, id: Int, duty: Duty) -> LineChange {
  change = begin_even_if_closed(edit tx, user, id, duty)
  if not change.saved.is_open {
    fail error.conflict("That line is {change.saved.details.terms.status}.", code: "line_closed")
  }

  change
}

pub fn begin_even_if_closed(edit tx: Tx, user: User, id: Int, duty: Duty) -> LineChange {
  ship_id = error.found(tx.one<Int>("select ship_id from {user.lines()} where id = {id}"))
  ship = user.working_on(edit tx, ship_id, duty)
  saved = row.required(tx.find<SavedLine>(ship.lines(), id))
  runs_out_on = row.required(
    tx.one<Date>("select runs_out_on from {ship.orders()} where id = {saved.details.order_id}")
  )

  LineChange { ship, line: saved.for_planner(runs_out_on), saved }
}

pub fn LineChange.placed_booking(self) -> Booking {
  if @line.booking is some(booking) and booking.step is :placed { return booking }
  fail error.conflict("No buyer has placed that line.", code: "not_placed")
}

// From here on the line stands for the booking's goods, and not for any that were stranded.
pub fn LineChange.rebook(self, edit tx: Tx, booking: Booking) {
  details = Details { ..@saved.details, terms: Terms.of(booking), ashore: none }
  tx.save(@ship.lines(), @saved, SavedLine { ..@saved, details })
}

pub data Changed { line: LineView, new_lines: List<LineView> }
pub Changed is Json

// Replans the ship, along with any goods that the change left `needed`, and returns the reply.
pub fn LineChange.finish(self, edit tx: Tx, needed: Line? = none) -> Changed {
  new_lines = planning.replan_and_save(edit tx, @ship, needed)
  Changed { line: row.required(tx.find<SavedLine>(@ship.lines(), @saved.id)).view(), new_lines }
}
