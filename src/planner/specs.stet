// The terms that the planner's claims are written in. None of this runs. It stays apart from the
// code that it describes, however alike they look, so that one slip can't change both.
part of planner

// ## What kind of line it is

spec fn is_placed(line: Line) -> Bool { line.booking?.step == :placed }

// The line's call is to load goods that are already bought. That isn't so of a proposal to buy,
// even one that has stranded goods, since it would leave those ashore.
spec fn loads_bought_goods(line: Line) -> Bool {
  line.booking?.step is some(:placed | :to_forward(_))
}

// Part of rule 11 of NOTES.md.
spec fn may_be_moved(line: Line) -> Bool {
  line.booking is not none and not loads_bought_goods(line) and not line.is_held
}

// The goods that have been bought for a line, wherever they are, and whether or not it would load
// them.
spec fn bought_for(line: Line) -> Goods? {
  if line.booking is some(booking) and booking.step is :placed {
    booking.goods
  } else {
    line.ashore
  }
}

// ## Whether its booking holds

spec fn is_loadable(line: Line, calls: Map<Int, Call>) -> Bool {
  booking = line.booking else return true
  calls.get(booking.call_id) is some(call) and can_load(call, booking.goods)
}

// The booking is in time for the run-out date, and if it's a proposal, it can still be placed.
// Bought goods at a call that has begun may be aboard already, so those only have to be loadable.
spec fn booking_holds(
  line: Line,
  booking: Booking,
  call: Call,
  catalog: Catalog,
  now: Moment,
) -> Bool {
  if booking.step is :placed and call.arrives_at <= now { return can_load(call, booking.goods) }

  serves(call, booking.goods, line.order)
    and can_be_met(booking, catalog, line.ashore, call, line.order, now)
}

spec fn holds(line: Line, calls: Map<Int, Call>, catalog: Catalog, now: Moment) -> Bool {
  booking = line.booking else return true
  calls.get(booking.call_id) is some(call) and booking_holds(line, booking, call, catalog, now)
}

// ## Where it came from

// The saved line that this one is, or replaces.
spec fn origin(line: Line) -> Int? { line.id else line.replaces }

// `line` is new, names `earlier` as what it replaces, and is for the same order. It isn't
// held. Unless it's placed, it keeps track of the goods that were bought for `earlier`.
spec fn takes_over(line: Line, earlier: Line) -> Bool {
  line.id is none
    and line.replaces == origin(earlier)
    and line.order == earlier.order
    and not line.is_held
    and line.missed_call_id == earlier.missed_call_id
    and line.ashore == if is_placed(line) { none } else { bought_for(earlier) }
}

// `line` is `earlier`, or takes over from it. A booking that's new is in time, and makes nothing
// up.
spec fn comes_from(
  line: Line,
  earlier: Line,
  calls: Map<Int, Call>,
  catalog: Catalog,
  now: Moment,
) -> Bool {
  if line == earlier { return true }
  if not takes_over(line, earlier) { return false }
  booking = line.booking else return true
  booking == earlier.booking
    or (calls.get(booking.call_id) is some(call)
      and serves(call, booking.goods, line.order)
      and is_sourced(booking, catalog, bought_for(earlier), line.order, now))
}

// The same, where there may have been several steps between them. Those never replace placed goods.
spec fn descends_from(
  line: Line,
  earlier: Line,
  calls: Map<Int, Call>,
  catalog: Catalog,
  now: Moment,
) -> Bool {
  line == earlier or not is_placed(earlier) and comes_from(line, earlier, calls, catalog, now)
}

spec fn all_descend_from(
  lines: [Line],
  before: [Line],
  calls: Map<Int, Call>,
  catalog: Catalog,
  now: Moment,
) -> Bool {
  every line in lines {
    any earlier in before { descends_from(line, earlier, calls, catalog, now) }
  }
}

// `line` is `earlier`. If that isn't saved yet, more of its order may have joined it.
spec fn includes(line: Line, earlier: Line) -> Bool {
  line == earlier
    or (earlier.id is none
      and line.quantity >= earlier.quantity
      and line == Line { ..earlier, quantity: line.quantity })
}

spec fn has_distinct_ids(lines: [Line]) -> Bool {
  every i in 0..lines.size {
    every j in 0..i { lines[i].id is none or lines[i].id != lines[j].id }
  }
}

// Rule 3 of NOTES.md, for a list of open lines.
spec fn has_none_that_is_replaced(lines: [Line]) -> Bool {
  every line in lines {
    line.id is none or every other in lines { other.replaces != line.id }
  }
}

// ## Whether its call has room

spec fn pallets_for(line: Line, call_id: Int) -> Int {
  if line.booking is some(booking) and booking.call_id == call_id {
    line.quantity.ceil_div(line.order.units_per_pallet)
  } else {
    0
  }
}

spec fn pallets_on(lines: [Line], call_id: Int) -> Int {
  lines.sum(line => pallets_for(line, call_id))
}

// If a call has no room for both, `other` is the one to come off it.
spec fn stays_before(line: Line, other: Line) -> Bool {
  if loads_bought_goods(line) != loads_bought_goods(other) { return loads_bought_goods(line) }
  if is_placed(line) != is_placed(other) { return is_placed(line) }
  line.order.runs_out_on.day_number() < other.order.runs_out_on.day_number()
}

// The pallets that `other` might keep ahead of `line` on its call, if there weren't room for both.
spec fn pallets_against(line: Line, other: Line) -> Int {
  booking = line.booking else return 0
  if stays_before(line, other) { 0 } else { pallets_for(other, booking.call_id) }
}

// The line's call has room for it, and for all that it may have to yield to.
spec fn has_room(line: Line, lines: [Line], calls: Map<Int, Call>) -> Bool {
  line.booking is some(booking)
    and calls.get(booking.call_id) is some(call)
    and lines.sum(other => pallets_against(line, other)) <= call.room
}

spec fn can_stay(
  line: Line,
  lines: [Line],
  calls: Map<Int, Call>,
  catalog: Catalog,
  now: Moment,
) -> Bool {
  holds(line, calls, catalog, now) and has_room(line, lines, calls)
}

spec fn all_can_stay(lines: [Line], calls: Map<Int, Call>, catalog: Catalog, now: Moment) -> Bool {
  every line in lines { can_stay(line, lines, calls, catalog, now) }
}

// ## Counting units

// The lines of one order, or one saved line and those that replace it.
spec type Group = order(Int) | line(Int)

spec fn is_in(line: Line, group: Group) -> Bool {
  match group {
    :order(id) => line.order.id == id
    :line(id) => origin(line) == id
  }
}

spec fn units_for(line: Line, group: Group) -> Int {
  if is_in(line, group) { line.quantity } else { 0 }
}

spec fn units_of(lines: [Line], group: Group) -> Int { lines.sum(line => units_for(line, group)) }

// The last day on which a booking's goods are of use to an order.
spec fn useful_until(booking: Booking, order: Order) -> Int {
  min(booking.goods.expires_on.day_number(), order.runs_out_on.day_number())
}

spec fn booked_for(line: Line, group: Group, day: Int?) -> Int {
  booking = line.booking else return 0
  if day is some(needed) and useful_until(booking, line.order) < needed {
    0
  } else {
    units_for(line, group)
  }
}

// The group's units that have a call. If there's a `day`, their goods are of use until then.
spec fn booked_of(lines: [Line], group: Group, day: Int?) -> Int {
  lines.sum(line => booked_for(line, group, day))
}

// ## Where else it could go

spec fn could_take(call_id: Int, call: Call, line: Line, catalog: Catalog, now: Moment) -> Bool {
  line.missed_call_id != call_id and can_supply(catalog, line.ashore, call, line.order, now)
}

// The call could take the line. If it has a booking, its goods there would be of use for as long.
spec fn could_go(line: Line, call_id: Int, call: Call, catalog: Catalog, now: Moment) -> Bool {
  booking = line.booking else return could_take(call_id, call, line, catalog, now)
  line.missed_call_id != call_id
    and can_supply_until(
      useful_until(booking, line.order),
      catalog,
      line.ashore,
      call,
      line.order,
      now,
    )
}

// The call has free room, or would have after a chain of at most this many moves.
spec fn could_have_room(
  call_id: Int,
  moves: Int,
  lines: [Line],
  calls: Map<Int, Call>,
  catalog: Catalog,
  now: Moment,
) -> Bool {
  decreases moves

  if calls.get(call_id) is some(call) and pallets_on(lines, call_id) < call.room { return true }
  moves > 0 and any line in lines {
    line.booking?.call_id == call_id and may_be_moved(line) and any next_id, next in calls {
      could_go(line, next_id, next, catalog, now)
        and could_have_room(next_id, moves - 1, lines, calls, catalog, now)
    }
  }
}

// Rule 6 of NOTES.md.
spec fn has_no_shortage_to_ease(
  lines: [Line],
  calls: Map<Int, Call>,
  catalog: Catalog,
  now: Moment,
) -> Bool {
  every line in lines {
    line.booking is not none or every call_id, call in calls {
      if could_take(call_id, call, line, catalog, now) {
        every moves: Int {
          not could_have_room(call_id, moves, lines, calls, catalog, now)
        }
      }
    }
  }
}

// The line is a proposal, and its own stranded goods offer a better way at this call. The call has
// room for all of it, in its `free` pallets and any that the proposal holds.
spec fn should_give_way(
  line: Line,
  call_id: Int,
  call: Call,
  free: Int,
  catalog: Catalog,
  now: Moment,
) -> Bool {
  proposal = line.booking else return false
  not is_placed(line)
    and line.missed_call_id != call_id
    and stranded_goods_beat(proposal, catalog, line.ashore, call, line.order, now)
    and pallets_for(line, proposal.call_id) <= free + pallets_for(line, call_id)
}
