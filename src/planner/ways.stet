// Ranks the ways to supply a line, and books it in the best of those that have free room.
part of planner

// ## Ranking

// How far a booking is from having its goods at the call's port.
fn distance(step: Step?) -> Int {
  match step {
    some(:placed) => 0
    some(:to_forward(_)) => 1
    some(:to_buy(_)) | none => 2
  }
}

// The lowest is best. Goods that last until they're needed come first, and then the nearest.
fn tier(way: Booking, order: Order) -> (Bool, Int) {
  (way.goods.expires_on.is_before(order.runs_out_on), distance(way.step))
}

// The last day on which a booking's goods are of use. Any life after the run-out date doesn't
// count.
fn lasts_until(way: Booking, order: Order) -> Int {
  min(way.goods.expires_on.day_number(), order.runs_out_on.day_number())
}

// Within a tier come the goods that last longest, up to the run-out date, and then the earliest
// call, which leaves the most calls to fall back on.
fn rank(way: Booking, call: Call, order: Order) -> ((Bool, Int), Int, Moment, Moment, Int) {
  (
    tier(way, order),
    -lasts_until(way, order),
    call.arrives_at,
    way.goods.ready_at,
    way.goods.supplier_id,
  )
}

// The best way to get a line's goods to each call that has room, in order of rank.
fn Plan.options(self, line: Line, catalog: Catalog, now: Moment) -> List<Booking> {
  claim every option in result {
    @calls.get(option.call_id) is some(call)
      and serves(call, option.goods, line.order)
      and can_be_met(option, catalog, line.ashore, call, line.order, now)
      and is_sourced(option, catalog, line.ashore, line.order, now)
  }

  claim every call_id, call in @calls {
    if could_take(call_id, call, line, catalog, now) and @free.get(call_id) != 0 {
      any option in result { option.call_id == call_id }
    }
  }

  // Any way that's ahead of an option is on a call that's full, or that has an earlier option.
  claim every at, option in result {
    every call_id, call in @calls {
      if line.missed_call_id != call_id
          and @free.get(call_id) != 0
          and is_beaten_at(option, catalog, line.ashore, call, line.order, now) {
        any earlier in result[..at] { earlier.call_id == call_id }
      }
    }
  }

  var options = List<Booking>()
  for call_id, call in @calls {
    invariant every option in options {
      @calls.get(option.call_id) is some(its)
        and not is_beaten_at(option, catalog, line.ashore, its, line.order, now)
    }

    if line.missed_call_id == call_id or @free_pallets(call_id) == 0 { continue }
    ways = catalog.ways(line.ashore, call_id, call, line.order, now)
    if ways.min_by(way => rank(way, call, line.order)) is some(best) {
      prove every way in ways { not is_ahead(way, best, line.order) }
      prove not is_beaten_at(best, catalog, line.ashore, call, line.order, now)
      options.push(best)
    }
  }

  ranked = options.sorted_by(option => rank(option, @call(option.call_id), line.order))
  prove every at, option in ranked {
    every later in ranked[at..] { not is_ahead(later, option, line.order) }
  }

  prove every option in ranked {
    @calls.get(option.call_id) is some(call)
      and not is_beaten_at(option, catalog, line.ashore, call, line.order, now)
  }

  ranked
}

// ## Booking

// Every call that could supply the line in a better way than this booking is full.
spec fn Plan.has_no_better_way(
  self,
  line: Line,
  booking: Booking,
  catalog: Catalog,
  now: Moment,
) -> Bool {
  every call_id, call in @calls {
    if line.missed_call_id != call_id
        and is_beaten_at(booking, catalog, line.ashore, call, line.order, now) {
      @free.get(call_id) == 0
    }
  }
}

// Books as much of a line as the calls can take, and flags the rest as a shortage. A pallet that's
// partly full goes on the last call that the line uses, unless `last_call_id` names another.
fn Plan.cover(edit self, line: Line, catalog: Catalog, now: Moment, last_call_id: Int? = none) {
  proved require line.booking is none
  claim @lines.size >= (old @lines).size and @lines[..(old @lines).size] == old @lines
  claim every call_id, _ in @calls { @free[call_id] <= (old @free)[call_id] }
  claim every each in old @lines { @lines.has(each) }
  claim every each in @lines { (old @lines).has(each) or holds(each, @calls, catalog, now) }
  claim every each in @lines {
    (old @lines).has(each) or comes_from(each, line, @calls, catalog, now)
  }

  // Goods that won't last aren't planned in place of some that would, and nothing is bought or sent
  // on needlessly.
  claim every each in @lines {
    if not (old @lines).has(each) and each.booking is some(booking) {
      @has_no_better_way(line, booking, catalog, now)
    }
  }

  claim identical(@calls, old @calls)
  claim every group: Group {
    units_of(@lines, group) == units_of(old @lines, group) + units_for(line, group)
  }

  claim every group: Group {
    booked_of(@lines, group, none) >= booked_of(old @lines, group, none)
  }

  cause: Cause = if line.id is none { line.cause } else { :shortage_eased }
  unfilled = line.pallets() * line.order.units_per_pallet - line.quantity
  var left: Int = line.quantity
  options = @options(line, catalog, now)
  for at, option in options {
    invariant every call_id: Int {
      if (old @free).get(call_id) == 0 { @free.get(call_id) == 0 }
    }

    invariant left == 0 or every tried in options[..at] { @free.get(tried.call_id) == 0 }
    invariant identical(@calls, old @calls) and 0 <= left <= line.quantity
    invariant every group: Group {
      units_of(@lines, group) + (if is_in(line, group) { left } else { 0 })
        == units_of(old @lines, group) + units_for(line, group)
    }

    room = @room_for(line.order, option.call_id)
    quantity = min(left, if option.call_id == last_call_id { room - unfilled } else { room })
    if quantity <= 0 { continue }
    @add(line.successor(quantity, cause, option))
    left -= quantity
  }

  if left == line.quantity {
    @add(line)
  } else if left > 0 {
    @add(line.successor(left, cause, none))
  }
}
