// Compares the planner with a slow model of who gets room, on small plans that are generated. Goods
// are ready at once here, and stranded ones always last.
import random
import ./loading { Call, Cause, Goods }
import ./march { at, on }
import ./planner { Line }
import ./sourcing { Booking, Catalog, Offer, Order }

// Each port has one call, of the same number.
type Port = Int where 1 <= it <= 4
type Few = Int where 0 <= it <= 3
const ports: List<Port> = [1, 2, 3, 4]
const pallet = 2  // units

fn day_of_call(port: Port) -> Int { 1 + 2 * port }

// The nearest comes first.
type Supply = load | forward | buy

// A line, whose order has an item to itself. It runs out on the day of the call at `last_port`.
data Lot {
  order_id: Int,
  units: Int,
  last_port: Port,
  unsold_in: List<Port>,
  stranded_in: Port?,
  way: (Supply, Port)? = none,
  is_held: Bool = false,
  cause: Cause? = none,  // Only a line that the replan opened has one.
}

data World { room: List<Int>, shelf_lives: List<sourcing.Days>, lanes: List<(Port, Port)> }

// ## The model

fn Lot.pallets(self) -> Int { @units.ceil_div(pallet) }

fn Lot.part(self, units: Int, way: (Supply, Port)?, cause: Cause) -> Lot {
  Lot { ..self, units, way, is_held: false, cause: @cause else cause }
}

// How many days before the run-out date the goods would expire.
fn World.days_lost(self, lot: Lot, way: (Supply, Port)) -> Int {
  (supply, port) = way
  if supply is not :buy { return 0 }
  max(0, day_of_call(lot.last_port) - day_of_call(port) - @shelf_lives[port - 1])
}

// The best comes first.
fn World.ways(self, lot: Lot) -> List<(Supply, Port)> {
  var ways = List<(Supply, Port)>()
  for supply in Supply.all {
    for port in ports.filter(port => port <= lot.last_port) {
      is_possible = match supply {
        :load => lot.stranded_in == port
        :forward => lot.stranded_in is some(from) and from != port and @lanes.has((from, port))
        :buy => not lot.unsold_in.has(port)
      }

      if is_possible { ways.push((supply, port)) }
    }
  }

  ways.sorted_by(way => @days_lost(lot, way))
}

fn World.free(self, lots: [Lot], port: Port) -> Int {
  @room[port - 1] - lots.filter(lot => lot.way?.1 == port).sum(lot => lot.pallets())
}

// Moves one pallet off a port's call, by a chain of exactly `length` moves, if there's one. The
// lots that are `taken` fill their room, and don't move.
fn World.with_room(self, lots: [Lot], taken: [Lot], port: Port, length: Int) -> List<Lot>? {
  if length == 0 {
    return if @free(lots + taken, port) > 0 { copy lots } else { none }
  }

  movable = lots.filter(lot => lot.way == (Supply.buy, port) and not lot.is_held)
  for lot in movable.sorted_by(lot => (lot.last_port, lot.order_id)).reversed() {
    for way in @ways(lot) {
      if way.1 == port or @days_lost(lot, way) > @days_lost(lot, (:buy, port)) { continue }
      var after = @with_room(lots, taken, way.1, length - 1) else continue
      _ = after.remove(
        after.find_last_where(each => each == lot) else panic("only later lots have moved")
      )
      staying = (lot.pallets() - 1) * pallet
      if staying > 0 { after.push(lot.part(staying, lot.way, :made_room)) }
      return joined(after, lot.part(lot.units - staying, way, :made_room))
    }
  }

  none
}

// A part that has moved joins the last one like it.
fn joined(take lots: List<Lot>, part: Lot) -> List<Lot> {
  at = lots.find_last_where(lot => lot == Lot { ..part, units: lot.units })
    else return lots + [part]
  units = lots.remove(at).units + part.units
  lots + [Lot { ..part, units }]
}

// A shortage takes one pallet at a time, of free room and then of room that it makes. Returns the
// plan afterward, if it got any.
fn World.after_turn(self, shortage: Lot, take others: List<Lot>) -> List<Lot>? {
  var taken = List<Lot>(), left = shortage.units
  for longest in [0, ports.size - 1] {
    for way in @ways(shortage) {
      while left > 0 and @with_shortest(others, taken, way.1, longest) is some(after) {
        others = after
        units = min(left, pallet)
        left -= units
        if taken.first_where(lot => lot.way == way) is none {
          taken.push(shortage.part(0, way, :shortage_eased))
        }

        for edit lot in taken {
          if lot.way == way { lot.units += units }
        }
      }
    }
  }

  if taken.is_empty() { return none }
  if left > 0 { taken.push(shortage.part(left, none, :shortage_eased)) }
  others + taken
}

fn World.with_shortest(self, lots: [Lot], taken: [Lot], port: Port, longest: Int) -> List<Lot>? {
  for length in 0..=longest {
    if @with_room(lots, taken, port, length) is some(after) { return after }
  }

  none
}

// Returns the plan after the lot has moved, if it does. `others` are the rest of the plan.
fn World.moved(self, lot: Lot, others: [Lot]) -> List<Lot>? {
  (proposed, _) = lot.way else return @after_turn(lot, others)
  way = try @ways(lot).first_where(((supply, port)) => {
    Int(supply) < Int(proposed) and @free(others, port) >= lot.pallets()
  })

  others + [lot.part(lot.units, way, :goods_recovered)]
}

// Moves the first lot that can move, and starts again.
fn World.settled(self, lots: [Lot]) -> List<Lot> {
  turns = lots.sorted_by(lot => (lot.way is not none, lot.last_port, lot.order_id))
  for index, lot in turns {
    if @moved(lot, turns[..index] + turns[index + 1..]) is some(after) { return @settled(after) }
  }

  turns
}

// ## The planner

fn World.replanned(self, lots: [Lot]) -> List<Line> {
  calls = Map.of(ports, port_id => {
    (arrives_at, departs_at) = (at(day_of_call(port_id), 8), at(day_of_call(port_id), 18))
    (
      Int(port_id),
      Call { port_id, arrives_at, departs_at, is_skipped: false, room: @room[port_id - 1] },
    )
  })

  var catalog = Catalog {}
  for lot in lots {
    for port in ports.filter(port => not lot.unsold_in.has(port)) {
      offer = Offer { supplier_id: port, lead_hours: 1, shelf_life_days: @shelf_lives[port - 1] }
      catalog.offers[(lot.order_id, port)] = [offer]
    }
  }

  for (from, to) in @lanes { catalog.transit_hours[(from, to)] = 1 }

  now = at(1, 9)
  lines = lots.map(lot => {
    Lot { order_id, units, is_held, .. } = lot
    runs_out_on = on(day_of_call(lot.last_port))
    order = Order { id: order_id, item_id: order_id, units_per_pallet: pallet, runs_out_on }
    ashore = lot.stranded_in.map(port_id => Goods {
      supplier_id: port_id,
      port_id,
      ready_at: now,
      expires_on: on(20),
    })

    booking: Booking? = if lot.way is some((supply, port)) {
      catalog.ways(ashore, port, calls[port], order, now)
        .first_where(way => supply_of(way) == supply)
    } else {
      none
    }

    Line { id: order_id, order, quantity: units, cause: :call_skipped, booking, ashore, is_held }
  })

  planner.replan(lines, calls, catalog, now)
}

fn supply_of(way: Booking) -> Supply {
  match way.step {
    :placed => :load
    :to_forward(_) => :forward
    :to_buy(_) => :buy
  }
}

// ## The comparison

// `choice` picks one of the lot's possible proposals, or else leaves it short.
data Draft {
  extra_pallets: Few,
  is_partly_full: Bool,
  last_port: Port,
  unsold_in: List<Port>,
  stranded_in: Port?,
  choice: Few,
  is_held: Bool,
}

type Drafts = List<Draft> where it.size <= 8

fn expect_agreement(
  drafts: [Draft],
  spare: [Int],
  shelf_lives: [sourcing.Days],
  lanes: [(Port, Port)],
) {
  var world = World { room: [], shelf_lives, lanes }
  var lots = List<Lot>()
  for order_id, draft in drafts {
    Draft { last_port, unsold_in, stranded_in, .. } = draft
    units = (1 + draft.extra_pallets) * pallet - if draft.is_partly_full { 1 } else { 0 }
    lot = Lot { order_id, units, last_port, unsold_in, stranded_in }
    way = world.ways(lot).filter(((supply, _)) => supply != :load).reversed().get(draft.choice)
    lots.push(Lot { ..lot, way, is_held: draft.is_held and way?.0 == :buy })
  }

  world.room = ports.map(
    port => spare[port - 1] + lots.filter(lot => lot.way?.1 == port).sum(lot => lot.pallets())
  )

  expected = world.settled(lots).map(lot => describe(lot.order_id, lot.units, lot.way, lot.cause))
  planned = world.replanned(lots).map(line => {
    way = line.booking.map(booking => (supply_of(booking), Port(booking.call_id)))
    describe(line.order.id, line.quantity, way, if line.id is none { line.cause } else { none })
  })

  expect planned.sorted() == expected.sorted()
}

fn describe(order_id: Int, units: Int, way: (Supply, Port)?, cause: Cause?) -> Text {
  place = if way is some((supply, port)) { "{supply} at {port}" } else { "short" }
  "{order_id}: {units} {place}, {cause?.name else "unchanged"}"
}

test "room goes to shortages and then to proposals that give way, the most urgent first" (
  drafts: Drafts,
  spare: [Few; 4],
  shelf_lives: [sourcing.Days; 4],
  lanes: List<(Port, Port)>,
) {
  expect_agreement(drafts, spare.map(each => Int(each)), shelf_lives, lanes)
}

// Generated plans seldom need a long chain, so these have more shortages and less free room.
test "the same holds of crowded plans" {
  var rng = random.new(15)
  for _ in 0..5_000 {
    drafts = List.filled_by(4 + rng.below(7), _ => {
      is_short = rng.below(4) == 0
      Draft {
        extra_pallets: rng.below(4),
        is_partly_full: rng.below(2) == 0,
        last_port: if is_short { 1 + rng.below(3) } else { 4 - rng.below(5) / 2 },
        unsold_in: ports.filter(_ => rng.below(3) == 0),
        stranded_in: if rng.below(4) == 0 { 1 + rng.below(4) } else { none },
        choice: if is_short { 3 } else { rng.below(2) },
        is_held: rng.below(8) == 0,
      }
    })

    spare = ports.map(_ => if rng.below(3) == 0 { rng.below(7) } else { 0 })
    shelf_lives: List<sourcing.Days> =
      ports.map(_ => if rng.below(3) == 0 { rng.below(4) } else { 20 })
    expect_agreement(drafts, spare, shelf_lives, [(1 + rng.below(4), 1 + rng.below(4))])
  }
}
