// The first stage of a replan, in which each line keeps as much of its booking as still holds.
part of planner

// Returns why a booking no longer holds, apart from a lack of room, or none if it still does.
fn lapse(line: Line, booking: Booking, call: Call, catalog: Catalog, now: Moment) -> Cause? {
  claim (result is none) == booking_holds(line, booking, call, catalog, now)

  if call.obstacle(booking.goods) is some(cause) { return cause }

  // Once the ship is in, bought goods may be aboard already, so they wait for the crew's receipt.
  if booking.step is :placed and call.arrives_at <= now { return none }
  if not call.is_in_time(booking.goods, line.order.runs_out_on) { return :after_run_out }
  if not catalog.still_offers(booking, line.ashore, call, line.order, now) { return :not_placed }
  none
}

// Keeps as much of a line's booking as still holds, and returns the goods that need another.
fn Plan.keep(edit self, line: Line, catalog: Catalog, now: Moment) -> Line? {
  claim identical(@calls, old @calls)
  claim every each in old @lines { @lines.has(each) }
  claim every call_id: Int {
    pallets_on(@lines, call_id) <= pallets_on(old @lines, call_id) + pallets_for(line, call_id)
  }

  claim if line.booking is some(booking) and @calls.get(booking.call_id) is some(call) {
    if holds(line, @calls, catalog, now)
        and pallets_on(old @lines, booking.call_id) + pallets_for(line, booking.call_id)
          <= call.room {
      @lines.has(line) and result is none
    }
  }

  claim if result is some(rest) {
    rest.booking is none and (rest == line or takes_over(rest, line))
  }

  claim every each in @lines {
    (old @lines).has(each) or comes_from(each, line, @calls, catalog, now)
  }

  claim every each in @lines {
    (old @lines).has(each) or (each.booking is not none and holds(each, @calls, catalog, now))
  }

  claim every group: Group {
    units_of(@lines, group) + (if result is some(rest) { units_for(rest, group) } else { 0 })
      == units_of(old @lines, group) + units_for(line, group)
  }

  booking = line.booking else return line
  if lapse(line, booking, @call(booking.call_id), catalog, now) is some(cause) {
    return line.successor(line.quantity, cause, none)
  }

  fitting = min(line.quantity, @room_for(line.order, booking.call_id))
  if fitting == line.quantity {
    @add(line)
    return none
  }

  if fitting > 0 { @add(line.successor(fitting, :over_limit, booking)) }
  line.successor(line.quantity - fitting, :over_limit, none)
}
