// Decides which call each of a ship's open lines goes to. It works on plain values, and saves
// nothing.
part recovery, chains, moves

import bitset { BitSet }
import ./loading { Call, Cause, Goods, Pallets, Quantity, can_load, midnight_after }
import ./sourcing {
  Booking, Catalog, Order, Step, can_be_met, can_supply, can_supply_until, is_ahead, is_beaten_at,
  is_sourced, serves, stranded_goods_beat,
}

// An open line, which is some of an order's goods that haven't come aboard. If it has no booking,
// it's a shortage.
pub data Line {
  id: Int? = none,  // A line that isn't saved yet has none.
  order: Order,
  quantity: Quantity,
  cause: Cause,
  replaces: Int? = none,
  booking: Booking? = none,
  ashore: Goods? = none,        // Goods that were bought for it, and are stranded in a port.
  missed_call_id: Int? = none,  // The call that delivered short, which isn't tried again.
  is_held: Bool = false,        // A buyer has asked that it not be moved to make room.
}

pub fn Line.pallets(self) -> Int { loading.pallets(@quantity, @order.units_per_pallet) }

// A new line for some of this one's goods. Those that are bought stay with it until it's placed.
pub fn Line.successor(self, quantity: Quantity, cause: Cause, booking: Booking?) -> Line {
  ashore: Goods? = if booking is some(new) and new.step is :placed {
    none
  } else if @booking is some(earlier) and earlier.step is :placed {
    earlier.goods
  } else {
    @ashore
  }

  replaces = @id else @replaces
  Line { ..self, id: none, quantity, cause, replaces, booking, ashore, is_held: false }
}

spec fn is_loadable(line: Line, calls: Map<Int, Call>) -> Bool {
  booking = line.booking else return true
  calls.get(booking.call_id) is some(call) and can_load(call, booking.goods)
}

// The booking is in time for the run-out date, and if it's a proposal, it can still be placed.
// Bought goods at a call that has begun may be aboard already, so those only have to be loadable.
spec fn booking_holds(
  line: Line,
  booking: Booking,
  call: Call,
  catalog: Catalog,
  now: Moment,
) -> Bool {
  if booking.step is :placed and call.arrives_at <= now { return can_load(call, booking.goods) }

  serves(call, booking.goods, line.order)
    and can_be_met(booking, catalog, line.ashore, call, line.order, now)
}

spec fn holds(line: Line, calls: Map<Int, Call>, catalog: Catalog, now: Moment) -> Bool {
  booking = line.booking else return true
  calls.get(booking.call_id) is some(call) and booking_holds(line, booking, call, catalog, now)
}

// The saved line that this one is, or replaces.
spec fn origin(line: Line) -> Int? { line.id else line.replaces }

// The goods that have been bought for a line, wherever they are, and whether or not it would load
// them.
spec fn bought_for(line: Line) -> Goods? {
  if line.booking is some(booking) and booking.step is :placed {
    booking.goods
  } else {
    line.ashore
  }
}

// `line` is new, names `earlier` as what it replaces, and is for the same order. It isn't
// held. Unless it's placed, it keeps track of the goods that were bought for `earlier`.
spec fn takes_over(line: Line, earlier: Line) -> Bool {
  line.id is none
    and line.replaces == origin(earlier)
    and line.order == earlier.order
    and not line.is_held
    and line.missed_call_id == earlier.missed_call_id
    and line.ashore == if is_placed(line) { none } else { bought_for(earlier) }
}

// `line` is `earlier`, or takes over from it. A booking that's new is in time, and makes nothing
// up.
spec fn comes_from(
  line: Line,
  earlier: Line,
  calls: Map<Int, Call>,
  catalog: Catalog,
  now: Moment,
) -> Bool {
  if line == earlier { return true }
  if not takes_over(line, earlier) { return false }
  booking = line.booking else return true
  booking == earlier.booking
    or (calls.get(booking.call_id) is some(call)
      and serves(call, booking.goods, line.order)
      and is_sourced(booking, catalog, bought_for(earlier), line.order, now))
}

// The same, where there may have been several steps between them. Those never replace placed goods.
spec fn descends_from(
  line: Line,
  earlier: Line,
  calls: Map<Int, Call>,
  catalog: Catalog,
  now: Moment,
) -> Bool {
  line == earlier or not is_placed(earlier) and comes_from(line, earlier, calls, catalog, now)
}

spec fn all_descend_from(
  lines: [Line],
  before: [Line],
  calls: Map<Int, Call>,
  catalog: Catalog,
  now: Moment,
) -> Bool {
  every line in lines {
    any earlier in before { descends_from(line, earlier, calls, catalog, now) }
  }
}

// `line` is `earlier`. If that isn't saved yet, more of its order may have joined it.
spec fn includes(line: Line, earlier: Line) -> Bool {
  line == earlier
    or (earlier.id is none
      and line.quantity >= earlier.quantity
      and line == Line { ..earlier, quantity: line.quantity })
}

spec fn pallets_for(line: Line, call_id: Int) -> Int {
  if line.booking is some(booking) and booking.call_id == call_id {
    line.quantity.ceil_div(line.order.units_per_pallet)
  } else {
    0
  }
}

spec fn pallets_on(lines: [Line], call_id: Int) -> Int {
  lines.sum(line => pallets_for(line, call_id))
}

spec fn is_placed(line: Line) -> Bool { line.booking?.step == :placed }

// The line's call is to load goods that are already bought. That isn't so of a proposal to buy,
// even one that has stranded goods, since it would leave those ashore.
spec fn loads_bought_goods(line: Line) -> Bool {
  line.booking?.step is some(:placed | :to_forward(_))
}

// Part of rule 11 of NOTES.md.
spec fn may_be_moved(line: Line) -> Bool {
  line.booking is not none and not loads_bought_goods(line) and not line.is_held
}

// If a call has no room for both, `other` is the one to come off it.
spec fn stays_before(line: Line, other: Line) -> Bool {
  if loads_bought_goods(line) != loads_bought_goods(other) { return loads_bought_goods(line) }
  if is_placed(line) != is_placed(other) { return is_placed(line) }
  line.order.runs_out_on.day_number() < other.order.runs_out_on.day_number()
}

// The pallets that `other` might keep ahead of `line` on its call, if there weren't room for both.
spec fn pallets_against(line: Line, other: Line) -> Int {
  booking = line.booking else return 0
  if stays_before(line, other) { 0 } else { pallets_for(other, booking.call_id) }
}

// The line's call has room for it, and for all that it may have to yield to.
spec fn has_room(line: Line, lines: [Line], calls: Map<Int, Call>) -> Bool {
  line.booking is some(booking)
    and calls.get(booking.call_id) is some(call)
    and lines.sum(other => pallets_against(line, other)) <= call.room
}

spec fn can_stay(
  line: Line,
  lines: [Line],
  calls: Map<Int, Call>,
  catalog: Catalog,
  now: Moment,
) -> Bool {
  holds(line, calls, catalog, now) and has_room(line, lines, calls)
}

spec fn all_can_stay(lines: [Line], calls: Map<Int, Call>, catalog: Catalog, now: Moment) -> Bool {
  every line in lines { can_stay(line, lines, calls, catalog, now) }
}

// The lines of one order, or one saved line and those that replace it.
spec type Group = order(Int) | line(Int)

spec fn is_in(line: Line, group: Group) -> Bool {
  match group {
    :order(id) => line.order.id == id
    :line(id) => origin(line) == id
  }
}

spec fn units_for(line: Line, group: Group) -> Int {
  if is_in(line, group) { line.quantity } else { 0 }
}

spec fn units_of(lines: [Line], group: Group) -> Int { lines.sum(line => units_for(line, group)) }

// The last day on which a booking's goods are of use to an order.
spec fn useful_until(booking: Booking, order: Order) -> Int {
  min(booking.goods.expires_on.day_number(), order.runs_out_on.day_number())
}

spec fn booked_for(line: Line, group: Group, day: Int?) -> Int {
  booking = line.booking else return 0
  if day is some(needed) and useful_until(booking, line.order) < needed {
    0
  } else {
    units_for(line, group)
  }
}

// The group's units that have a call. If there's a `day`, their goods are of use until then.
spec fn booked_of(lines: [Line], group: Group, day: Int?) -> Int {
  lines.sum(line => booked_for(line, group, day))
}

spec fn has_distinct_ids(lines: [Line]) -> Bool {
  every i in 0..lines.size {
    every j in 0..i { lines[i].id is none or lines[i].id != lines[j].id }
  }
}

// Rule 3 of NOTES.md, for a list of open lines.
spec fn has_none_that_is_replaced(lines: [Line]) -> Bool {
  every line in lines {
    line.id is none or every other in lines { other.replaces != line.id }
  }
}

spec fn could_take(call_id: Int, call: Call, line: Line, catalog: Catalog, now: Moment) -> Bool {
  line.missed_call_id != call_id and can_supply(catalog, line.ashore, call, line.order, now)
}

// The call could take the line. If it has a booking, its goods there would be of use for as long.
spec fn could_go(line: Line, call_id: Int, call: Call, catalog: Catalog, now: Moment) -> Bool {
  booking = line.booking else return could_take(call_id, call, line, catalog, now)
  line.missed_call_id != call_id
    and can_supply_until(
      useful_until(booking, line.order),
      catalog,
      line.ashore,
      call,
      line.order,
      now,
    )
}

// The call has free room, or would have after a chain of at most this many moves.
spec fn could_have_room(
  call_id: Int,
  moves: Int,
  lines: [Line],
  calls: Map<Int, Call>,
  catalog: Catalog,
  now: Moment,
) -> Bool {
  decreases moves

  if calls.get(call_id) is some(call) and pallets_on(lines, call_id) < call.room { return true }
  moves > 0 and any line in lines {
    line.booking?.call_id == call_id and may_be_moved(line) and any next_id, next in calls {
      could_go(line, next_id, next, catalog, now)
        and could_have_room(next_id, moves - 1, lines, calls, catalog, now)
    }
  }
}

// Rule 6 of NOTES.md.
spec fn has_no_shortage_to_ease(
  lines: [Line],
  calls: Map<Int, Call>,
  catalog: Catalog,
  now: Moment,
) -> Bool {
  every line in lines {
    line.booking is not none or every call_id, call in calls {
      if could_take(call_id, call, line, catalog, now) {
        every moves: Int {
          not could_have_room(call_id, moves, lines, calls, catalog, now)
        }
      }
    }
  }
}

// The line is a proposal, and its own stranded goods offer a better way at this call. The call has
// room for all of it, in its `free` pallets and any that the proposal holds.
spec fn should_give_way(
  line: Line,
  call_id: Int,
  call: Call,
  free: Int,
  catalog: Catalog,
  now: Moment,
) -> Bool {
  proposal = line.booking else return false
  not is_placed(line)
    and line.missed_call_id != call_id
    and stranded_goods_beat(proposal, catalog, line.ashore, call, line.order, now)
    and pallets_for(line, proposal.call_id) <= free + pallets_for(line, call_id)
}

// A plan in the making. `free` has the pallets that each call can still take.
type Plan { calls: Map<Int, Call>, free: Map<Int, Pallets>, lines: List<Line> }
  claim every line in @lines { is_loadable(line, @calls) }
  claim every call_id, call in @calls {
    @free.get(call_id) is some(free) and pallets_on(@lines, call_id) + free == call.room
  }

// Every call that could supply the line in a better way than this booking is full.
spec fn Plan.has_no_better_way(
  self,
  line: Line,
  booking: Booking,
  catalog: Catalog,
  now: Moment,
) -> Bool {
  every call_id, call in @calls {
    if line.missed_call_id != call_id
        and is_beaten_at(booking, catalog, line.ashore, call, line.order, now) {
      @free.get(call_id) == 0
    }
  }
}

fn Plan.new(calls: Map<Int, Call>) -> Plan {
  claim identical(result.calls, calls) and result.lines.is_empty()

  var free = Map<Int, Pallets>()
  for call_id, call in calls { free[call_id] = call.room }
  Plan { calls, free, lines: [] }
}

fn Plan.free_pallets(self, call_id: Int) -> Pallets {
  @free.get(call_id) else panic("a booking is for one of the plan's calls")
}

// How many of an order's units the call still has room for.
fn Plan.room_for(self, order: Order, call_id: Int) -> Int {
  @free_pallets(call_id) * order.units_per_pallet
}

fn Plan.add(edit self, line: Line) {
  proved require is_loadable(line, @calls)
  proved require if line.booking is some(booking) {
    @free.get(booking.call_id) is some(free) and line.quantity <= free * line.order.units_per_pallet
  }

  claim identical(@calls, old @calls) and @lines == old @lines + [line]
  claim every call_id: Int {
    if (old @free).get(call_id) == 0 { @free.get(call_id) == 0 }
  }

  if line.booking is some(booking) {
    @free[booking.call_id] = @free_pallets(booking.call_id) - line.pallets()
  }

  @lines.push(line)
}

fn Plan.remove(edit self, at: Int) {
  proved require 0 <= at < @lines.size
  claim identical(@calls, old @calls)
  claim @lines == (old @lines)[..at] + (old @lines)[at + 1..]
  claim every call_id, _ in @calls {
    @free[call_id] == (old @free)[call_id] + pallets_for((old @lines)[at], call_id)
  }

  line = @lines[at]
  if line.booking is some(booking) {
    @free[booking.call_id] = @free_pallets(booking.call_id) + line.pallets()
  }

  _ = @lines.remove(at)
}

// Puts a line in the place of another that has the same booking.
fn Plan.replace(edit self, at: Int, line: Line) {
  proved require 0 <= at < @lines.size and line.booking == @lines[at].booking
  claim identical(@calls, old @calls) and @lines == (old @lines).with_item_at(at, line)

  if line.booking?.call_id is some(call_id) {
    @free[call_id] = @free_pallets(call_id) + @lines[at].pallets() - line.pallets()
  }

  @lines[at] = line
}

// How far a booking is from having its goods at the call's port.
fn distance(step: Step?) -> Int {
  match step {
    some(:placed) => 0
    some(:to_forward(_)) => 1
    some(:to_buy(_)) | none => 2
  }
}

// The lowest is best. Goods that last until they're needed come first, and then the nearest.
fn tier(way: Booking, order: Order) -> (Bool, Int) {
  (way.goods.expires_on.is_before(order.runs_out_on), distance(way.step))
}

// The last day on which a booking's goods are of use. Any life after the run-out date doesn't
// count.
fn lasts_until(way: Booking, order: Order) -> Int {
  min(way.goods.expires_on.day_number(), order.runs_out_on.day_number())
}

// Within a tier come the goods that last longest, up to the run-out date, and then the earliest
// call, which leaves the most calls to fall back on.
fn rank(way: Booking, call: Call, order: Order) -> ((Bool, Int), Int, Moment, Moment, Int) {
  (
    tier(way, order),
    -lasts_until(way, order),
    call.arrives_at,
    way.goods.ready_at,
    way.goods.supplier_id,
  )
}

// The best way to get a line's goods to each call that has room, in order of rank.
fn Plan.options(self, line: Line, catalog: Catalog, now: Moment) -> List<Booking> {
  claim every option in result {
    @calls.get(option.call_id) is some(call)
      and serves(call, option.goods, line.order)
      and can_be_met(option, catalog, line.ashore, call, line.order, now)
      and is_sourced(option, catalog, line.ashore, line.order, now)
  }

  claim every call_id, call in @calls {
    if could_take(call_id, call, line, catalog, now) and @free.get(call_id) != 0 {
      any option in result { option.call_id == call_id }
    }
  }

  // Any way that's ahead of an option is on a call that's full, or that has an earlier option.
  claim every at, option in result {
    every call_id, call in @calls {
      if line.missed_call_id != call_id
          and @free.get(call_id) != 0
          and is_beaten_at(option, catalog, line.ashore, call, line.order, now) {
        any earlier in result[..at] { earlier.call_id == call_id }
      }
    }
  }

  var options = List<Booking>()
  for call_id, call in @calls {
    invariant every option in options {
      @calls.get(option.call_id) is some(its)
        and not is_beaten_at(option, catalog, line.ashore, its, line.order, now)
    }

    if line.missed_call_id == call_id or @free_pallets(call_id) == 0 { continue }
    ways = catalog.ways(line.ashore, call_id, call, line.order, now)
    if ways.min_by(way => rank(way, call, line.order)) is some(best) {
      prove every way in ways { not is_ahead(way, best, line.order) }
      prove not is_beaten_at(best, catalog, line.ashore, call, line.order, now)
      options.push(best)
    }
  }

  ranked = options.sorted_by(option => rank(option, @call(option.call_id), line.order))
  prove every at, option in ranked {
    every later in ranked[at..] { not is_ahead(later, option, line.order) }
  }

  prove every option in ranked {
    @calls.get(option.call_id) is some(call)
      and not is_beaten_at(option, catalog, line.ashore, call, line.order, now)
  }

  ranked
}

fn Plan.call(self, call_id: Int) -> Call {
  @calls.get(call_id) else panic("a booking is for one of the plan's calls")
}

// Books as much of a line as the calls can take, and flags the rest as a shortage. A pallet that's
// partly full goes on the last call that the line uses, unless `last_call_id` names another.
fn Plan.cover(edit self, line: Line, catalog: Catalog, now: Moment, last_call_id: Int? = none) {
  proved require line.booking is none
  claim @lines.size >= (old @lines).size and @lines[..(old @lines).size] == old @lines
  claim every call_id, _ in @calls { @free[call_id] <= (old @free)[call_id] }
  claim every each in old @lines { @lines.has(each) }
  claim every each in @lines { (old @lines).has(each) or holds(each, @calls, catalog, now) }
  claim every each in @lines {
    (old @lines).has(each) or comes_from(each, line, @calls, catalog, now)
  }

  // Goods that won't last aren't planned in place of some that would, and nothing is bought or sent
  // on needlessly.
  claim every each in @lines {
    if not (old @lines).has(each) and each.booking is some(booking) {
      @has_no_better_way(line, booking, catalog, now)
    }
  }

  claim identical(@calls, old @calls)
  claim every group: Group {
    units_of(@lines, group) == units_of(old @lines, group) + units_for(line, group)
  }

  claim every group: Group {
    booked_of(@lines, group, none) >= booked_of(old @lines, group, none)
  }

  cause: Cause = if line.id is none { line.cause } else { :shortage_eased }
  unfilled = line.pallets() * line.order.units_per_pallet - line.quantity
  var left: Int = line.quantity
  options = @options(line, catalog, now)
  for at, option in options {
    invariant every call_id: Int {
      if (old @free).get(call_id) == 0 { @free.get(call_id) == 0 }
    }

    invariant left == 0 or every tried in options[..at] { @free.get(tried.call_id) == 0 }
    invariant identical(@calls, old @calls) and 0 <= left <= line.quantity
    invariant every group: Group {
      units_of(@lines, group) + (if is_in(line, group) { left } else { 0 })
        == units_of(old @lines, group) + units_for(line, group)
    }

    room = @room_for(line.order, option.call_id)
    quantity = min(left, if option.call_id == last_call_id { room - unfilled } else { room })
    if quantity <= 0 { continue }
    @add(line.successor(quantity, cause, option))
    left -= quantity
  }

  if left == line.quantity {
    @add(line)
  } else if left > 0 {
    @add(line.successor(left, cause, none))
  }
}

// Returns why a booking no longer holds, apart from a lack of room, or none if it still does.
fn lapse(line: Line, booking: Booking, call: Call, catalog: Catalog, now: Moment) -> Cause? {
  claim (result is none) == booking_holds(line, booking, call, catalog, now)

  if call.obstacle(booking.goods) is some(cause) { return cause }

  // Once the ship is in, bought goods may be aboard already, so they wait for the crew's receipt.
  if booking.step is :placed and call.arrives_at <= now { return none }
  if not call.is_in_time(booking.goods, line.order.runs_out_on) { return :after_run_out }
  if not catalog.still_offers(booking, line.ashore, call, line.order, now) { return :not_placed }
  none
}

// Keeps as much of a line's booking as still holds, and returns the goods that need another.
fn Plan.keep(edit self, line: Line, catalog: Catalog, now: Moment) -> Line? {
  claim identical(@calls, old @calls)
  claim every each in old @lines { @lines.has(each) }
  claim every call_id: Int {
    pallets_on(@lines, call_id) <= pallets_on(old @lines, call_id) + pallets_for(line, call_id)
  }

  claim if line.booking is some(booking) and @calls.get(booking.call_id) is some(call) {
    if holds(line, @calls, catalog, now)
        and pallets_on(old @lines, booking.call_id) + pallets_for(line, booking.call_id)
          <= call.room {
      @lines.has(line) and result is none
    }
  }

  claim if result is some(rest) {
    rest.booking is none and (rest == line or takes_over(rest, line))
  }

  claim every each in @lines {
    (old @lines).has(each) or comes_from(each, line, @calls, catalog, now)
  }

  claim every each in @lines {
    (old @lines).has(each) or (each.booking is not none and holds(each, @calls, catalog, now))
  }

  claim every group: Group {
    units_of(@lines, group) + (if result is some(rest) { units_for(rest, group) } else { 0 })
      == units_of(old @lines, group) + units_for(line, group)
  }

  booking = line.booking else return line
  if lapse(line, booking, @call(booking.call_id), catalog, now) is some(cause) {
    return line.successor(line.quantity, cause, none)
  }

  fitting = min(line.quantity, @room_for(line.order, booking.call_id))
  if fitting == line.quantity {
    @add(line)
    return none
  }

  if fitting > 0 { @add(line.successor(fitting, :over_limit, booking)) }
  line.successor(line.quantity - fitting, :over_limit, none)
}

proof fn units_of_sole_line(lines: [Line], at: Int, group: Group) {
  require 0 <= at < lines.size
  require every i in 0..lines.size { is_in(lines[i], group) == (i == at) }
  claim units_of(lines, group) == lines[at].quantity
}

proof fn units_of_two_lines(lines: [Line], i: Int, j: Int, group: Group) {
  require 0 <= i < lines.size and 0 <= j < lines.size and i != j
  claim units_of(lines, group) >= units_for(lines[i], group) + units_for(lines[j], group)
}

proof fn booked_lines_count(lines: [Line]) {
  claim every line in lines {
    line.booking is none
      or every group: Group { booked_of(lines, group, none) >= units_for(line, group) }
  }
}

// A line that's kept still has all of its units, so there are none left for a replacement to have.
proof fn kept_lines_are_not_replaced(before: [Line], after: [Line]) {
  require every line in after { line.id is none or before.has(line) }
  require every group: Group { units_of(after, group) == units_of(before, group) }
  claim if has_distinct_ids(before) and has_none_that_is_replaced(before) {
    has_none_that_is_replaced(after)
  }

  if not has_distinct_ids(before) or not has_none_that_is_replaced(before) { return }
  prove every i, line in after {
    line.id is none or every other in after { other.replaces != line.id }
  } by {
    if line.id is some(id) and before.find(line) is some(at) {
      // The line had all of its group's units, so a replacement would have added to them.
      units_of_sole_line(before, at, :line(id))
      prove every j, other in after { other.replaces != line.id } by {
        if i != j { units_of_two_lines(after, i, j, :line(id)) }
      }
    }
  }
}

// If a line has room, it still does once the lines that are ranked before it have had theirs.
proof fn room_is_left(lines: [Line], ranked: [Line], at: Int, calls: Map<Int, Call>) {
  require is_permutation(ranked, lines) and 0 <= at < ranked.size
  require every each in ranked[..at] { not stays_before(ranked[at], each) }
  claim if has_room(ranked[at], lines, calls)
      and ranked[at].booking is some(booking)
      and calls.get(booking.call_id) is some(call) {
    pallets_on(ranked[..at], booking.call_id) + pallets_for(ranked[at], booking.call_id)
      <= call.room
  }

  line = ranked[at]
  booking = line.booking else return
  sum_same(
    ranked[..at],
    other => pallets_against(line, other),
    other => pallets_for(other, booking.call_id),
  )
  prove ranked[at + 1..].sum(other => pallets_against(line, other)) >= 0

  // The line and those before it are only some of what `has_room` counted.
  prove ranked[..at].sum(other => pallets_against(line, other)) + pallets_against(line, line)
    <= ranked.sum(other => pallets_against(line, other))
}

fn Line.urgency(self) -> (Int, Int) { (@order.runs_out_on.day_number(), @order.id) }

// Takes all of a ship's open lines, and returns them as they should now be. A line that comes back
// with its id is unchanged. Any other has been replaced, by the new lines that name it.
pub fn replan(lines: [Line], calls: Map<Int, Call>, catalog: Catalog, now: Moment) -> List<Line> {
  claim every line in result { is_loadable(line, calls) }
  claim every line in result { holds(line, calls, catalog, now) }
  claim every line in result {
    any earlier in lines { comes_from(line, earlier, calls, catalog, now) }
  }

  claim every call_id, call in calls { pallets_on(result, call_id) <= call.room }
  claim every group: Group { units_of(result, group) == units_of(lines, group) }
  claim if has_distinct_ids(lines) and has_none_that_is_replaced(lines) {
    has_none_that_is_replaced(result)
  }

  // A booking that still holds is left alone, unless those that go before it need its room, or it's
  // a proposal that gives way, or one that may be moved while some line needs a call.
  claim every line in lines {
    if can_stay(line, lines, calls, catalog, now)
        and (not may_be_moved(line) or all_can_stay(lines, calls, catalog, now)) {
      is_kept_or_recovered(line, result)
    }
  }

  // Even then, none of it becomes short.
  claim every line in lines {
    if can_stay(line, lines, calls, catalog, now) {
      every group: Group { booked_of(result, group, none) >= units_for(line, group) }
    }
  }

  // A line is short only if every call that could have taken it is full.
  claim every line in result {
    line.booking is not none or every call_id, call in calls {
      if could_take(call_id, call, line, catalog, now) { pallets_on(result, call_id) == call.room }
    }
  }

  // Nor could any chain of moves make room on one of those calls.
  claim has_no_shortage_to_ease(result, calls, catalog, now)

  // No buyer is told to buy or forward goods while the line's own could be loaded in a better way.
  claim every line in result {
    every call_id, call in calls {
      not should_give_way(
        line,
        call_id,
        call,
        call.room - pallets_on(result, call_id),
        catalog,
        now,
      )
    }
  }

  var plan = Plan(calls), search = Search(calls), waiting = List<Line>()

  // If a call is over its limit, goods that are already bought are the last to come off it.
  ranked = lines.sorted_by(line => (distance(line.booking?.step), line.urgency()))
  for at, line in ranked {
    invariant every each in plan.lines { each.booking is not none }
    invariant every call_id: Int {
      pallets_on(plan.lines, call_id) <= pallets_on(ranked[..at], call_id)
    }

    invariant every each in ranked[..at] {
      if can_stay(each, lines, calls, catalog, now) { plan.lines.has(each) }
    }

    invariant if all_can_stay(lines, calls, catalog, now) { waiting.is_empty() }

    invariant every each in plan.lines {
      any earlier in lines { comes_from(each, earlier, calls, catalog, now) }
    }

    invariant every rest in waiting {
      any earlier in lines { rest == earlier or takes_over(rest, earlier) }
    }

    invariant every group: Group {
      units_of(plan.lines, group) + units_of(waiting, group) == units_of(ranked[..at], group)
    }

    proof room_is_left(lines, ranked, at, calls)
    if plan.keep(line, catalog, now) is some(rest) { waiting.push(rest) }
  }

  // Without this step, the search for a proof that none of these becomes short takes a minute.
  prove every line in lines {
    if can_stay(line, lines, calls, catalog, now) {
      every group: Group { booked_of(plan.lines, group, none) >= units_for(line, group) }
    }
  } by {
    booked_lines_count(plan.lines)
  }

  waiting.sort_by(line => line.urgency())
  plan.take_turns(waiting, edit search, catalog, now)
  plan.recover(edit search, catalog, now)
  proof kept_lines_are_not_replaced(lines, plan.lines)
  take plan.lines
}
