// The crew records what came aboard, and corrects the count if it was wrong.
import error
import json { Json }
import server/db { Db, Tx }
import server/http
import server/row
import server/verbs { Verbs }
import ./access { User }
import ./line_changes { Changed, LineChange }
import ./lines { Status }
import ./loading { Quantity }
import ./planner { Line }
import ./planning
import ./port_calls { PortCall }
import ./sourcing { Booking }
import ./surplus

pub fn add_routes(edit router: http.Router<Text>) {
  router.change("POST /lines/:id/receipt", receive)
  router.change("PATCH /lines/:id/receipt", correct)
}

// What became of the goods that didn't come aboard. Those that are `ashore` are fit to forward, and
// those that are `lost` were never supplied, or are damaged.
type Remainder = ashore | lost

// Returns the goods that the ship still needs, once `received` units of a placed line are aboard.
fn still_needed(line: Line, received: Size, remainder: Remainder) -> Line? {
  require received <= line.quantity
  claim received + (result?.quantity else 0) == line.quantity
  claim if result is some(rest) {
    rest.order == line.order and (remainder == :ashore or rest.ashore is none)
  }

  // The rest names the line that it replaces, and has the goods that stayed ashore.
  claim if result is some(rest) and line.id is some(id) and line.booking is some(booking) {
    (rest.id, rest.replaces, rest.missed_call_id) == (none, id, booking.call_id)
      and rest.booking is none
      and (remainder == :lost or booking.step != :placed or rest.ashore == booking.goods)
  }

  rest = line.successor(try Quantity.of(line.quantity - received), :short_delivery, none)
  Line {
    ..rest,
    ashore: if remainder is :ashore { rest.ashore } else { none },
    missed_call_id: line.booking?.call_id,
  }
}

data Receipt is Json { quantity: Size, remainder: Remainder? = none }

fn Receipt.check_count(self, line: Line) {
  error.check(@quantity <= line.quantity, "The line is for only {line.quantity} units.")
}

// The units of a placed line that didn't come aboard, if there are any.
fn Receipt.missing_from(self, expected: Line) -> Line? {
  if @quantity == expected.quantity { return none }
  remainder = error.check_field("remainder", @remainder, "is needed for a short delivery")
  still_needed(expected, @quantity, remainder)
}

fn save_count(edit tx: Tx, change: LineChange, received: Size) {
  LineChange { ship, saved, line } = change
  status: Status = if received == line.quantity { :loaded } else { :replaced }
  found = if saved.is_open { 0 } else { max(received - saved.received, 0) }
  tx.must_change("""
    update {ship.lines()} set status = {status}, received = {received}, found = found + {found}
    where id = {saved.id}
    """)
}

// A receipt may be entered after the ship has left, since the paperwork often is.
fn receive(user: User, edit tx: Tx, id: Int, receipt: Receipt) -> Changed {
  claim if succeeds { planning.ended_with_replan() }

  change = line_changes.begin(edit tx, user, id, :receive)
  call = port_calls.find(edit tx, change.ship, change.placed_booking().call_id)
  if Clock.now() < call.arrives_at {
    fail error.conflict("The ship hasn't docked there yet.", code: "not_docked")
  }

  receipt.check_count(change.line)
  needed = receipt.missing_from(change.line)
  save_count(edit tx, change, receipt.quantity)
  change.finish(edit tx, needed)
}

// A receipt of 0 leaves its line like any other that's replaced, apart from its successors' cause.
fn has_receipt(edit tx: Tx, change: LineChange) -> Bool {
  change.saved.received > 0 or row.required(tx.one<Bool>("""
    select exists (
      select 1 from {change.ship.lines()}
      where replaces = {change.saved.id} and cause = 'short_delivery')
    """))
}

// The booking that a line had until its receipt was entered.
fn delivery(change: LineChange) -> Booking {
  terms = change.saved.details.terms
  (some(call_id), some(goods)) =
    (terms.call_id, terms.goods()) else panic("a line that has a receipt was placed")

  Booking { call_id, goods, step: :placed }
}

// Only a call that has loaded nothing can have been skipped or put off since its receipt.
fn require_docked(call: PortCall) {
  if call.is_skipped {
    fail error.conflict(
      "That call is skipped, so nothing came aboard there. Count the goods at the call that loaded them, or ask a storekeeper to cancel the order if they're no longer needed.",
      code: "call_skipped",
    )
  }

  if Clock.now() < call.arrives_at {
    fail error.conflict(
      "The ship hasn't docked there yet. If it has, ask a storekeeper to correct the call's arrival.",
      code: "not_docked",
    )
  }
}

// Proposals can come off the call, but placed goods may be aboard, so those keep their room.
fn require_room(edit tx: Tx, change: LineChange, call: PortCall, received: Quantity) {
  others = port_calls.tally(edit tx, change.ship, call.id, without: change.saved.id)
  own = loading.pallets(received, change.line.order.units_per_pallet)
  pallets = others.loaded_pallets + others.placed_pallets + own
  if pallets > call.pallet_limit {
    fail error.conflict(
      "Call {call.id} would have {pallets} pallets loaded or placed. Ask a storekeeper to raise its limit, or put its other receipts right first.",
      code: "over_limit",
    )
  }
}

// Clears the way for a higher count, and returns what's left of a line that it takes only part of.
fn allow_for_more(edit tx: Tx, change: LineChange, received: Quantity) -> Line? {
  call = port_calls.find(edit tx, change.ship, delivery(change).call_id)
  require_docked(call)
  rest = surplus.take_back(edit tx, change, received - change.saved.received)
  require_room(edit tx, change, call, received)
  rest
}

fn correct(user: User, edit tx: Tx, id: Int, receipt: Receipt) -> Changed {
  claim if succeeds { planning.ended_with_replan() or Db.write never called }

  change = line_changes.begin_even_if_closed(edit tx, user, id, :receive)
  if not has_receipt(edit tx, change) {
    fail error.conflict("That line has no receipt to correct.", code: "no_receipt")
  }

  receipt.check_count(change.line)
  counted = change.saved.received
  if receipt.quantity == counted { return Changed { line: change.saved.view(), new_lines: [] } }

  needed = if receipt.quantity < counted {
    // This is a short delivery of the units that were thought to be aboard.
    receipt.missing_from(Line { ..change.line, quantity: counted, booking: delivery(change) })
  } else {
    allow_for_more(edit tx, change, receipt.quantity)
  }

  save_count(edit tx, change, receipt.quantity)
  change.finish(edit tx, needed)
}
