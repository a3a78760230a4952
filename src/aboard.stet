// Rule 8 of NOTES.md. Goods may be aboard if they're placed on a call whose arrival has passed.
// Only a receipt can say where they are, and a closed line takes none, so their line has to stay
// open.
//
// A change that may close a placed line without a receipt gets a Guard first, since it may move a
// call's arrival. It then passes each line that it closes to `check_closing`. A refusal rolls the
// whole change back.
import error
import server/db { Tx }
import ./access { ShipScope }

// A change to the itinerary or a delay may say that the goods never came aboard. No other can.
pub type Change = itinerary(not_aboard: Bool) | delay(not_aboard: Bool) | other

pub type Guard { change: Change, line_ids: Set<Int> }

pub fn guard(edit tx: Tx, ship: ShipScope, change: Change = :other) -> Guard {
  if change is :itinerary(true) | :delay(true) { return Guard { change, line_ids: Set() } }

  line_ids = tx.all<Int>("""
    select line.id from {ship.lines()} join {ship.calls()} on port_call.id = line.call_id
    where line.is_open and line.status = 'placed' and port_call.arrives_at <= {Clock.now()}
    """)

  Guard { change, line_ids: Set.of(line_ids) }
}

// Fails if the line's goods may be aboard.
pub fn Guard.check_closing(self, line_id: Int) {
  if not @line_ids.has(line_id) { return }

  fail error.conflict(
    match @change {
      :itinerary(_) => "Line {line_id} may be aboard. Enter its receipt first, or if it isn't aboard, send this change as a revision with not_aboard set to true."
      :delay(_) => "Line {line_id} may be aboard. Have its receipt entered first, or if it isn't aboard, send this delay with not_aboard set to true."
      :other => "Line {line_id} may be aboard, so it needs a receipt."
    },
    code: "receipt_due",
  )
}
