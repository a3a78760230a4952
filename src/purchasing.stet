// Buyers act on the planner's proposals, by placing a line with a supplier or booking its freight.
// They may hold a purchase's room while they arrange it, and afterward report a delay or write its
// goods off.
import error
import json { Json }
import time { Date }
import server/db { Tx }
import server/http
import server/verbs { Verbs }
import ./aboard
import ./access { ShipScope, User }
import ./catalog
import ./fields { NoFields }
import ./line_changes { Changed, LineChange }
import ./loading { Goods, Time }
import ./planner { Line }
import ./planning
import ./port_calls { PortCall }
import ./sourcing { Booking }

pub fn add_routes(edit router: http.Router<Text>) {
  router.change("POST /lines/:id/purchase", buy)
  router.change("POST /lines/:id/freight", forward)
  router.change("POST /lines/:id/delay", delay)
  router.change("POST /lines/:id/write-off", write_off)
  router.change("POST /lines/:id/hold", hold)
  router.change("DELETE /lines/:id/hold", release)
}

// The buyer may choose another call than the one that's proposed, and has to for a shortage.
fn chosen_call(edit tx: Tx, change: LineChange, call_id: Int?) -> PortCall {
  if change.line.booking?.step == :placed {
    fail error.conflict("That line is already placed.", code: "already_placed")
  }

  id = call_id
    else change.line.booking?.call_id
    else fail error.bad_request("A shortage has no call, so give a call_id.")

  port_calls.find(edit tx, change.ship, id)
}

// Saves the buyer's terms, or refuses them if the call can't load the goods on those.
fn place(edit tx: Tx, change: LineChange, port_call: PortCall, goods: Goods) -> Changed {
  LineChange { ship, line, saved } = change
  others = port_calls.tally(edit tx, ship, port_call.id, without: saved.id)
  call = port_call.with_room(others.loaded_pallets)
  if call.obstacle(goods) is some(cause) {
    fail error.conflict("That call can't load those goods.", code: "{cause}")
  }

  if call.departs_at <= Clock.now() {
    fail error.conflict("The ship has left that port.", code: "call_over")
  }

  if not call.is_in_time(goods, line.order.runs_out_on) {
    fail error.conflict("The ship would have run out by then.", code: "after_run_out")
  }

  if others.planned_pallets + line.pallets() > call.room {
    fail error.conflict("That call has no room for the line.", code: "over_limit")
  }

  change.rebook(edit tx, Booking { call_id: port_call.id, goods, step: :placed })
  change.finish(edit tx)
}

data Purchase is Json { supplier_id: Int, ready_at: Time, expires_on: Date, call_id: Int? = none }

fn buy(user: User, edit tx: Tx, id: Int, purchase: Purchase) -> Changed {
  claim if succeeds { planning.ended_with_replan() }

  change = line_changes.begin(edit tx, user, id, :buy)
  Purchase { supplier_id, ready_at, expires_on, call_id } = purchase
  call = chosen_call(edit tx, change, call_id)
  port_id = catalog.find_supplier(edit tx, supplier_id).port_id
  place(edit tx, change, call, Goods { supplier_id, port_id, ready_at, expires_on })
}

// `ready_at` is when the carrier will have the goods at the call's port.
data Freight is Json { ready_at: Time, call_id: Int? = none }

fn forward(user: User, edit tx: Tx, id: Int, freight: Freight) -> Changed {
  claim if succeeds { planning.ended_with_replan() }

  change = line_changes.begin(edit tx, user, id, :buy)
  call = chosen_call(edit tx, change, freight.call_id)
  ashore = change.line.ashore
    else fail error.conflict("That line has no goods to forward.", code: "nothing_ashore")

  error.check(
    freight.ready_at >= max(ashore.ready_at, Clock.now()),
    "Freight can't arrive in the past, or before the goods are ready to leave.",
  )

  place(edit tx, change, call, Goods {
    ..ashore,
    port_id: call.port_id,
    ready_at: freight.ready_at,
  })
}

data Delay is Json { ready_at: Time, not_aboard: Bool = false }

// A delay is news and not a choice, so it's accepted even if the line then has to be replanned. But
// the news may be stale, so that's refused if the goods may be aboard (rule 8 of NOTES.md).
fn delay(user: User, edit tx: Tx, id: Int, news: Delay) -> Changed {
  claim if succeeds { planning.ended_with_replan() }

  change = line_changes.begin(edit tx, user, id, :buy)
  booking = change.placed_booking()
  error.check(news.ready_at >= booking.goods.ready_at, "A delay can't make goods ready sooner.")
  guard = aboard.guard(edit tx, change.ship, :delay(news.not_aboard))
  change.rebook(edit tx, Booking {
    ..booking,
    goods: Goods { ..booking.goods, ready_at: news.ready_at },
  })

  changed = change.finish(edit tx)
  if changed.line.status is :replaced { guard.check_closing(id) }
  changed
}

// Forgets the goods that were bought for a line, and plans its units afresh.
fn write_off(user: User, edit tx: Tx, id: Int, _: NoFields) -> Changed {
  claim if succeeds { planning.ended_with_replan() }

  change = line_changes.begin(edit tx, user, id, :buy)
  LineChange { ship, line, .. } = change
  if line.booking?.step != :placed and line.ashore is none {
    fail error.conflict("That line has no goods to write off.", code: "nothing_bought")
  }

  aboard.guard(edit tx, ship).check_closing(id)
  tx.must_change("update {ship.lines()} set status = 'replaced' where id = {id}")
  change.finish(edit tx, Line { ..line.successor(line.quantity, :written_off, none), ashore: none })
}

fn set_hold(user: User, edit tx: Tx, id: Int, has_hold: Bool) -> Changed {
  claim if succeeds { planning.ended_with_replan() }

  change = line_changes.begin(edit tx, user, id, :buy)
  if change.saved.details.terms.status is not :to_buy {
    fail error.conflict("Only a proposal to buy can be held.", code: "not_to_buy")
  }

  tx.must_change("update {change.ship.lines()} set has_hold = {has_hold} where id = {id}")
  change.finish(edit tx)
}

fn hold(user: User, edit tx: Tx, id: Int, _: NoFields) -> Changed {
  set_hold(user, edit tx, id, true)
}

fn release(user: User, edit tx: Tx, id: Int, _: NoFields) -> Changed {
  set_hold(user, edit tx, id, false)
}
