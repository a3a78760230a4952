// The crew records what came aboard.
import error
import json { Json }
import server/db { Tx }
import server/http
import server/verbs { Verbs }
import ./access { User }
import ./itinerary
import ./line_changes { Changed }
import ./lines { Status }
import ./loading { Quantity }
import ./planner { Line }
import ./planning

pub fn add_routes(edit router: http.Router<Text>) {
  router.change("POST /lines/:id/receipt", receive)
}

// What became of the goods that didn't come aboard. Those that are `ashore` are fit to forward, and
// those that are `lost` were never supplied, or are damaged.
type Remainder = ashore | lost

// Returns the goods that the ship still needs, once `received` units of a placed line are aboard.
fn still_needed(line: Line, received: Size, remainder: Remainder) -> Line? {
  require received <= line.quantity
  claim received + (result?.quantity else 0) == line.quantity
  claim if result is some(rest) {
    rest.order == line.order and (remainder == :ashore or rest.ashore is none)
  }

  // The rest names the line that it replaces, and has the goods that stayed ashore.
  claim if result is some(rest) and line.id is some(id) and line.booking is some(booking) {
    (rest.id, rest.replaces, rest.missed_call_id) == (none, id, booking.call_id)
      and rest.booking is none
      and (remainder == :lost or booking.step != :placed or rest.ashore == booking.goods)
  }

  rest = line.successor(try Quantity.of(line.quantity - received), :short_delivery, none)
  Line {
    ..rest,
    ashore: if remainder is :ashore { rest.ashore } else { none },
    missed_call_id: line.booking?.call_id,
  }
}

data Receipt is Json { quantity: Size, remainder: Remainder? = none }

// A receipt may be entered after the ship has left, since the paperwork often is.
fn receive(user: User, edit tx: Tx, id: Int, receipt: Receipt) -> Changed {
  claim if succeeds { planning.ended_with_replan() }

  opened = line_changes.open(edit tx, user, id, :receive)
  call = itinerary.find_call(edit tx, opened.ship, opened.placed_booking().call_id)
  if Clock.now() < call.arrives_at {
    fail error.conflict("The ship hasn't docked there yet.", code: "not_docked")
  }

  expected = opened.line.quantity
  error.check(receipt.quantity <= expected, "The line is for only {expected} units.")

  needed: Line? = if receipt.quantity == expected {
    none
  } else {
    remainder = error.check_field("remainder", receipt.remainder, "is needed for a short delivery")
    still_needed(opened.line, receipt.quantity, remainder)
  }

  status: Status = if needed is none { :loaded } else { :replaced }
  tx.must_change(
    "update {opened.ship.lines()} set status = {status}, received = {receipt.quantity} where id = {id}"
  )

  opened.finish(edit tx, needed)
}
