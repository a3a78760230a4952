// Compares the planner with a slow model of who gets free room, on small plans that are generated.
// All goods last and are ready at once here, so only the room, the offers and the lanes matter.
import ./loading { Call, Goods }
import ./march { at, on }
import ./planner { Line }
import ./sourcing { Booking, Catalog, Offer, Order }

// Each port has one call, of the same number.
type Port = Int where 1 <= it <= 3
type Few = Int where 0 <= it <= 3
const ports: List<Port> = [1, 2, 3]

// The best comes first.
type Supply = load | forward | buy

// A line. It runs out on the day of the call at `last_port`.
data Lot { order_id: Int, pallets: Int, last_port: Port, stranded_in: Port?, way: (Supply, Port)? }

data World { room: List<Int>, offers: List<Port>, lanes: List<(Port, Port)> }

// ## The model

fn World.ways(self, lot: Lot) -> List<(Supply, Port)> {
  var ways = List<(Supply, Port)>()
  for supply in Supply.all {
    for port in ports.filter(port => port <= lot.last_port) {
      is_possible = match supply {
        :load => lot.stranded_in == port
        :forward => lot.stranded_in is some(from) and from != port and @lanes.has((from, port))
        :buy => @offers.has(port)
      }

      if is_possible { ways.push((supply, port)) }
    }
  }

  ways
}

fn World.free(self, lots: [Lot], port: Port) -> Int {
  @room[port - 1] - lots.filter(lot => lot.way?.1 == port).sum(lot => lot.pallets)
}

// Returns what the lot becomes, if it moves. `others` are the rest of the plan.
fn World.moved(self, lot: Lot, others: [Lot]) -> List<Lot>? {
  if lot.way is some((proposed, _)) {
    way = try @ways(lot).first_where(((supply, port)) => {
      Int(supply) < Int(proposed) and @free(others, port) >= lot.pallets
    })

    return [Lot { ..lot, way }]
  }

  way = try @ways(lot).first_where(((_, port)) => @free(others, port) > 0)
  pallets = min(lot.pallets, @free(others, way.1))
  rest = Lot { ..lot, pallets: lot.pallets - pallets }
  [Lot { ..lot, way, pallets }, rest].filter(part => part.pallets > 0)
}

// Moves the first lot that can move, and starts again.
fn World.settled(self, lots: [Lot]) -> List<Lot> {
  turns = lots.sorted_by(lot => (lot.way is not none, lot.last_port, lot.order_id))
  for index, lot in turns {
    others = turns[..index] + turns[index + 1..]
    if @moved(lot, others) is some(parts) { return @settled(others + parts) }
  }

  turns
}

// ## The planner

fn day_of_call(port: Port) -> Int { 1 + 2 * port }

fn World.replanned(self, lots: [Lot]) -> List<Line> {
  calls = Map.of(ports, port_id => {
    (arrives_at, departs_at) = (at(day_of_call(port_id), 8), at(day_of_call(port_id), 18))
    (
      Int(port_id),
      Call { port_id, arrives_at, departs_at, is_skipped: false, room: @room[port_id - 1] },
    )
  })

  var catalog = Catalog {}
  for port in @offers {
    catalog.offers[(1, port)] = [Offer { supplier_id: port, lead_hours: 1, shelf_life_days: 20 }]
  }

  for (from, to) in @lanes { catalog.transit_hours[(from, to)] = 1 }

  now = at(1, 9)
  lines = lots.map(lot => {
    runs_out_on = on(day_of_call(lot.last_port))
    order = Order { id: lot.order_id, item_id: 1, units_per_pallet: 1, runs_out_on }
    ashore = lot.stranded_in.map(port_id => Goods {
      supplier_id: port_id,
      port_id,
      ready_at: now,
      expires_on: on(20),
    })

    booking: Booking? = if lot.way is some((supply, port)) {
      catalog.ways(ashore, port, calls[port], order, now)
        .first_where(way => supply_of(way) == supply)
    } else {
      none
    }

    Line { id: lot.order_id, order, quantity: lot.pallets, cause: :call_skipped, booking, ashore }
  })

  planner.replan(lines, calls, catalog, now)
}

fn supply_of(way: Booking) -> Supply {
  match way.step {
    :placed => :load
    :to_forward(_) => :forward
    :to_buy(_) => :buy
  }
}

// ## The comparison

// `choice` picks one of the lot's possible proposals, or else leaves it short.
data Draft { extra_pallets: Few, last_port: Port, stranded_in: Port?, choice: Few }
type Drafts = List<Draft> where it.size <= 8

test "free room goes to shortages and then to proposals that give way, the most urgent first" (
  drafts: Drafts,
  spare: [Few; 3],
  unsold: Port?,
  lanes: List<(Port, Port)>,
) {
  var world = World { room: [], offers: ports.filter(port => port != unsold), lanes }
  var lots = List<Lot>()
  for order_id, draft in drafts {
    Draft { extra_pallets, last_port, stranded_in, choice } = draft
    lot = Lot { order_id, pallets: 1 + extra_pallets, last_port, stranded_in, way: none }
    proposals = world.ways(lot).filter(((supply, _)) => supply != :load)
    lots.push(Lot { ..lot, way: proposals.reversed().get(choice) })
  }

  world.room = ports.map(
    port => spare[port - 1] + lots.filter(lot => lot.way?.1 == port).sum(lot => lot.pallets)
  )

  expected = world.settled(lots).map(lot => "{lot.order_id} {lot.pallets} {describe(lot.way)}")
  planned = world.replanned(lots).map(line => {
    "{line.order.id} {line.quantity} {describe(line.booking.map(way => (supply_of(way), Port(way.call_id))))}"
  })

  expect planned.sorted() == expected.sorted()
}

fn describe(way: (Supply, Port)?) -> Text {
  (supply, port) = way else return "short"
  "{supply} at {port}"
}
