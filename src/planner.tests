import ./march { at, on }
import ./sourcing { Offer }

// The ship calls at port 1 on the 3rd, at port 2 on the 5th and at port 3 on the 7th. Each call has
// its port's number, as does that port's supplier.
fn itinerary(room: Pallets = 10) -> Map<Int, Call> {
  Map.of([1, 2, 3], port_id => {
    day = 1 + 2 * port_id
    (
      port_id,
      Call { port_id, arrives_at: at(day, 8), departs_at: at(day, 18), is_skipped: false, room },
    )
  })
}

fn sold_in(ports: [Int], shelf_life_days: sourcing.Days = 20) -> Catalog {
  offers = Map.of(ports, port_id => {
    offers: List<Offer> = [Offer { supplier_id: port_id, lead_hours: 24, shelf_life_days }]
    ((1, port_id), offers)
  })

  Catalog { offers, transit_hours: Map.of_pairs([((1, 3), 48)]) }
}

fn ordered(quantity: Quantity, runs_out_day: Int = 9, id: Int = 1) -> Line {
  order = Order { id, item_id: 1, units_per_pallet: 10, runs_out_on: on(runs_out_day) }
  Line { order, quantity, cause: :ordered }
}

fn summary(lines: [Line]) -> Text {
  lines
    .map(line => {
      booking = line.booking else return "{line.quantity} short"
      match booking.step {
        :to_buy(_) => "buy {line.quantity} at {booking.call_id}"
        :to_forward(_) => "forward {line.quantity} to {booking.call_id}"
        :placed => "load {line.quantity} at {booking.call_id}"
      }
    })
    .join(", ")
}

fn covering(line: Line, catalog: Catalog) -> Text {
  var plan = Plan(itinerary())
  plan.cover(line, catalog, at(1, 9))
  summary(plan.lines)
}

test "an order goes to the earliest call that can supply it" {
  expect covering(ordered(95), sold_in([1, 2, 3])) == "buy 95 at 1"
  expect covering(ordered(95), sold_in([2, 3])) == "buy 95 at 2"
  expect covering(ordered(95), sold_in([])) == "95 short"
}

test "goods that would spoil before they're needed are bought at a later call" {
  expect covering(ordered(5), sold_in([1, 2, 3], shelf_life_days: 4)) == "buy 5 at 2"
  expect covering(ordered(5), sold_in([1, 2, 3], shelf_life_days: 1)) == "buy 5 at 3"
}

test "what doesn't fit goes to the next call, and is short once the stock would have run out" {
  expect covering(ordered(205), sold_in([1, 2, 3])) == "buy 100 at 1, buy 100 at 2, buy 5 at 3"
  expect covering(ordered(205, 6), sold_in([1, 2, 3])) == "buy 100 at 1, buy 100 at 2, 5 short"
}

test "stranded goods are forwarded if they last, and otherwise bought again" {
  goods = Goods { supplier_id: 1, port_id: 1, ready_at: at(3, 8), expires_on: on(9) }
  line = Line { ..ordered(30), ashore: goods, missed_call_id: 1 }
  expect covering(line, sold_in([1, 2, 3])) == "forward 30 to 3"

  // These outlast the call, but not the ship's stock.
  short_lived = Line { ..line, ashore: Goods { ..goods, expires_on: on(7) } }
  expect covering(short_lived, sold_in([1, 2, 3])) == "buy 30 at 2"
  expect covering(short_lived, sold_in([1, 2, 3], shelf_life_days: 1)) == "forward 30 to 3"
  expect covering(short_lived, sold_in([1])) == "forward 30 to 3"

  stale = Line { ..line, ashore: Goods { ..goods, expires_on: on(6) } }
  expect covering(stale, sold_in([1, 2, 3])) == "buy 30 at 2"
  expect covering(stale, sold_in([1])) == "30 short"
}

// A saved line that's planned for the first call, as it would be on the 1st.
fn proposed(quantity: Quantity, runs_out_day: Int = 9, id: Int = 1) -> Line {
  [line] = replan([ordered(quantity, runs_out_day, id)], itinerary(), sold_in([1]), at(1, 9))
    else panic("the first call has room")

  Line { ..line, id }
}

fn bought(line: Line) -> Line {
  Line { ..line, booking: line.booking.map(booking => Booking { ..booking, step: :placed }) }
}

fn with_first_call(change: fn(edit Call)) -> Map<Int, Call> {
  var calls = itinerary()
  change(edit calls[1])
  calls
}

test "a line that still holds is left as it is, and so is a shortage that nothing can ease" {
  lines = [bought(proposed(30)), proposed(30, id: 2), Line { ..ordered(5, 2, id: 3), id: 3 }]
  expect replan(lines, itinerary(), sold_in([1, 2, 3]), at(2, 9)) == lines[..]
}

test "when a call is skipped, bought goods are forwarded and the others are bought later" {
  calls = with_first_call(call => call.is_skipped = true)
  lines = replan([bought(proposed(30)), proposed(20, id: 2)], calls, sold_in([2, 3]), at(2, 9))
  expect summary(lines) == "forward 30 to 3, buy 20 at 2"
  expect lines[0].replaces == 1 and lines[1].replaces == 2
  expect lines.all(line => line.id is none and line.cause == :call_skipped)
}

test "a proposal lapses at its deadline, or when its offer is withdrawn" {
  lines = [proposed(30)]
  expect summary(replan(lines, itinerary(), sold_in([1, 2]), at(2, 18) - 1s)) == "buy 30 at 1"
  expect summary(replan(lines, itinerary(), sold_in([1, 2]), at(2, 18))) == "buy 30 at 2"
  expect summary(replan(lines, itinerary(), sold_in([2]), at(1, 9))) == "buy 30 at 2"
}

test "a proposal lapses if its goods would no longer keep for as long as it shows" {
  lines = [proposed(30)]
  expect replan(lines, itinerary(), sold_in([1], shelf_life_days: 21), at(1, 9)) == lines[..]

  [renewed] = replan(lines, itinerary(), sold_in([1], shelf_life_days: 19), at(1, 9))
    else panic("the first call has room")

  expect renewed.replaces == 1 and renewed.booking?.goods.expires_on == on(22)
}

test "bought goods wait for their receipt, however long after the call" {
  lines = [bought(proposed(30))]
  expect replan(lines, itinerary(), sold_in([1, 2, 3]), at(30, 0)) == lines[..]
}

test "a lower limit takes off only what it must, and bought goods last" {
  calls = with_first_call(call => call.room = 4)
  lines = [proposed(20, runs_out_day: 6), bought(proposed(55, id: 2))]
  expect summary(replan(lines, calls, sold_in([1, 2]), at(1, 9)))
    == "load 40 at 1, buy 20 at 2, forward 15 to 3"
}

test "the order that runs out first gets the room, but takes none from a line that can't move" {
  (urgent, other) = (ordered(100, 4, id: 2), ordered(100))
  expect replan([other, urgent], itinerary(), sold_in([1]), at(1, 9))[0].order.id == 2

  lines = replan([proposed(100), urgent], itinerary(), sold_in([1]), at(1, 9))
  expect summary(lines) == "buy 100 at 1, 100 short" and lines[0].id == 1
}

test "a shortage is replaced once a call can take some of it" {
  lines = replan([Line { ..ordered(130), id: 8 }], itinerary(), sold_in([2]), at(1, 9))
  expect summary(lines) == "buy 100 at 2, 30 short"
  expect lines.all(line => line.replaces == 8 and line.cause == :shortage_eased)
}

// ## Giving way

// A saved proposal to buy at a call, for a line whose first lot is stranded in a port.
fn rebuying(
  quantity: Quantity,
  call_id: Int,
  stranded_in: Int,
  runs_out_day: Int = 9,
  id: Int = 1,
) -> Line {
  [line] = replan([ordered(quantity, runs_out_day, id)], itinerary(), sold_in([call_id]), at(1, 9))
    else panic("the call has room")

  ashore = Goods {
    supplier_id: stranded_in,
    port_id: stranded_in,
    ready_at: at(2, 0),
    expires_on: on(20),
  }

  Line { ..line, id, ashore }
}

fn without_lanes(ports: [Int]) -> Catalog { Catalog { ..sold_in(ports), transit_hours: Map() } }

test "a proposal gives way on its own call, even if that's full" {
  lines = replan(
    [rebuying(100, 3, stranded_in: 1)],
    with_first_call(call => call.room = 9),
    sold_in([3]),
    at(1, 9),
  )
  expect summary(lines) == "forward 100 to 3" and lines[0].cause == :goods_recovered
}

test "a proposal doesn't give way at the call that delivered short, or to goods that won't last" {
  line = rebuying(30, 2, stranded_in: 1)
  stale = line.ashore.map(goods => Goods { ..goods, expires_on: on(8) })
  for kept in [Line { ..line, missed_call_id: 1 }, Line { ..line, ashore: stale }] {
    expect replan([kept], itinerary(), without_lanes([2]), at(1, 9)) == [kept]
  }
}

test "the room that a proposal leaves goes to a shortage, and then to the most urgent proposal" {
  lines = [
    rebuying(50, 3, stranded_in: 2, runs_out_day: 12, id: 1),
    Line { ..rebuying(100, 2, stranded_in: 1, runs_out_day: 10, id: 2), is_held: true },
    rebuying(50, 3, stranded_in: 2, runs_out_day: 8, id: 3),
    Line { ..ordered(20, 15, id: 4), id: 4 },
  ]

  after = replan(lines, itinerary(), without_lanes([2, 3]), at(1, 9))
  expect summary(after) == "buy 50 at 3, load 100 at 1, buy 20 at 2, load 50 at 2"
  expect after.map(line => line.order.id) == [1, 2, 4, 3]
  expect after[2].cause == :shortage_eased
}

test "a shortage makes room before any proposal gives way, and the part that stays may then" {
  lines = [rebuying(100, 2, stranded_in: 1), Line { ..ordered(20, id: 2), id: 2 }]
  after = replan(lines, itinerary(), without_lanes([2]), at(1, 9))
  expect summary(after) == "load 20 at 1, buy 20 at 2, load 80 at 1"
  expect after.map(line => line.cause) == [:made_room, :shortage_eased, :made_room]
}

test "a part that gives way to goods that expire sooner isn't said to have made room" {
  lines = [
    rebuying(100, 2, stranded_in: 1, runs_out_day: 30),
    Line { ..ordered(50, 6, id: 2), id: 2 },
  ]

  calls = with_first_call(call => call.room = 5)
  after = replan(lines, calls, without_lanes([2, 3]), at(1, 9))
  expect summary(after) == "buy 50 at 3, buy 50 at 2, load 50 at 1"
  expect after.map(each => each.cause) == [:made_room, :shortage_eased, :goods_recovered]
}

test "the room that a proposal leaves may be the end of a chain" {
  lines = [
    Line { ..rebuying(100, 2, stranded_in: 3), is_held: true },
    proposed(100, 6, id: 2),
    Line { ..ordered(30, 4, id: 3), id: 3 },
  ]

  expect summary(replan(lines, itinerary(), without_lanes([1, 2]), at(1, 9)))
    == "buy 70 at 1, load 100 at 3, buy 30 at 2, buy 30 at 1"
}

// ## Chains of moves

// A saved proposal to buy at a call.
fn proposed_at(call_id: Int, quantity: Quantity, runs_out_day: Int, id: Int) -> Line {
  Line { ..rebuying(quantity, call_id, 1, runs_out_day, id), ashore: none }
}

fn plan_of(lines: [Line], catalog: Catalog) -> Plan {
  var plan = Plan(itinerary())
  for line in lines { expect plan.keep(line, catalog, at(1, 9)) is none }
  plan
}

// The chain that would make room on the first call.
fn Plan.first_chain(self, catalog: Catalog = sold_in([1, 2, 3])) -> List<Move>? {
  var search = Search(@calls)
  survey = @survey(BitSet.new(), edit search, catalog, at(1, 9))
  if not survey.open.has(search.position(1)) { return none }
  @chain_from(1, survey, edit search, catalog, at(1, 9))
}

// The same, as in "order 1 to 2, order 2 to 3".
fn chain_for(lines: [Line], catalog: Catalog = sold_in([1, 2, 3])) -> Text? {
  (try plan_of(lines, catalog).first_chain(catalog))
    .map(move => "order {move.line.order.id} to {move.way.call_id}")
    .join(", ")
}

test "a chain goes through full calls to free room, and a shorter one comes first" {
  (near, far) = (proposed_at(1, 100, 6, id: 1), proposed_at(2, 100, 9, id: 2))
  expect chain_for([far]) == ""
  expect chain_for([near]) == "order 1 to 2"
  expect chain_for([near, far]) == "order 1 to 2, order 2 to 3"
  expect chain_for([near, far, proposed_at(3, 100, 9, id: 3)]) is none

  // The line that runs out last has missed the third call, so it would need two moves.
  last = Line { ..proposed_at(1, 50, 12, id: 3), missed_call_id: 3 }
  expect chain_for([last, proposed_at(1, 50, 9, id: 1), far]) == "order 1 to 3"
}

test "the proposal that runs out last moves first, and then the newest order's" {
  expect chain_for([proposed_at(1, 50, 12, id: 1), proposed_at(1, 50, 9, id: 2)]) == "order 1 to 2"
  expect chain_for([proposed_at(1, 50, 9, id: 2), proposed_at(1, 50, 9, id: 1)]) == "order 2 to 2"
}

test "no chain moves a line that's placed, waits for freight or is held" {
  line = proposed_at(1, 100, 9, id: 1)
  expect chain_for([bought(line)]) is none and chain_for([Line { ..line, is_held: true }]) is none

  catalog = Catalog { ..sold_in([1, 2, 3]), transit_hours: Map.of_pairs([((4, 1), 1)]) }
  [sent] = replan([rebuying(100, 1, stranded_in: 4)], itinerary(), catalog, at(1, 9))
    else panic("the first call has room")

  expect summary([sent]) == "forward 100 to 1" and chain_for([sent], catalog) is none
}

test "no chain gives a proposal goods that expire sooner, up to its run-out date" {
  var catalog = sold_in([1, 2, 3])
  catalog.offers[(1, 2)][0].shelf_life_days = 4
  expect chain_for([proposed_at(1, 100, 9, id: 1)], catalog) == "order 1 to 2"
  expect chain_for([proposed_at(1, 100, 10, id: 1)], catalog) == "order 1 to 3"

  // Its goods expire on the 23rd, so others that do are no worse.
  catalog.offers[(1, 3)][0].shelf_life_days = 16
  expect chain_for([proposed_at(1, 100, 30, id: 1)], catalog) == "order 1 to 3"
  catalog.offers[(1, 3)][0].shelf_life_days = 15
  expect chain_for([proposed_at(1, 100, 30, id: 1)], catalog) is none
}

test "goods that keep for no time can't move to a call that ends at midnight" {
  var calls = itinerary(), catalog = sold_in([1, 2])
  calls[2].departs_at = at(6, 0)
  catalog.offers[(1, 2)][0].shelf_life_days = 0
  lines = [proposed(100, 6), ordered(10, 4, id: 2)]
  expect summary(replan(lines, calls, catalog, at(1, 9))) == "buy 100 at 1, 10 short"
}

fn Plan.free_up(edit self, wanted: Int) -> Int {
  @follow(@first_chain() else panic("room can be made"), wanted)
}

test "a proposal's partly full pallet moves first, and what moves to one call is one line" {
  line = proposed_at(1, 95, 9, id: 1)
  var plan = plan_of([line], sold_in([1]))
  expect plan.free_up(3) == 3 and summary(plan.lines) == "buy 70 at 1, buy 25 at 2"
  expect plan.lines[0].booking == line.booking
  expect plan.keep(bought(proposed_at(1, 30, 4, id: 2)), sold_in([1]), at(1, 9)) is none
  expect plan.free_up(2) == 2 and summary(plan.lines) == "buy 50 at 1, buy 45 at 2, load 30 at 1"
  expect plan.lines[..2].all(part => (part.id, part.replaces, part.cause) == (none, 1, :made_room))
}

test "a chain moves as many pallets as its smallest line, and its free room, allow" {
  near = proposed_at(1, 100, 6, id: 1)
  middle = [proposed_at(2, 60, 6, id: 2), proposed_at(2, 40, 9, id: 3)]
  var plan = plan_of([near, middle[0], middle[1]], sold_in([1, 2, 3]))
  expect plan.free_up(9) == 4
  expect summary(plan.lines) == "buy 60 at 1, buy 60 at 2, buy 40 at 3, buy 40 at 2"

  plan = plan_of([near, proposed_at(2, 80, 6, id: 2)], sold_in([1, 2, 3]))
  expect plan.free_up(9) == 2 and summary(plan.lines) == "buy 80 at 1, buy 80 at 2, buy 20 at 2"
}
