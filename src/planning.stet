// Loads a ship's plan, has the planner revise it, and saves what changed. Every change to a ship's
// supplies ends with this, in the same transaction.
import cores
import error
import sql { Row }
import time { Date }
import server/db { Db, Tx }
import ./access { ShipScope }
import ./lines { Details, LineView, SavedLine }
import ./loading { Call }
import ./planner { Line }
import ./port_calls { tally_columns }
import ./sourcing { Catalog, Days, Hours, Offer }

// Replanning a ship usually takes milliseconds. With every line to move and every call to choose
// from, it takes seconds (test/full_ship.py), and its transaction is idle meanwhile.
pub const longest_request = 20s

// A review has to finish whatever a request can, even while it shares the machine with others.
pub const longest_review = 3 * longest_request

data OpenLine is Row { saved: SavedLine, runs_out_on: Date }
data CallRow is Row { id: Int, call: Call }
data LaneRow is Row { from_port_id: Int, to_port_id: Int, transit_hours: Hours }

data OfferRow is Row {
  item_id: Int,
  port_id: Int,
  supplier_id: Int,
  lead_hours: Hours,
  shelf_life_days: Days,
}

fn read_open_lines(edit tx: Tx, ship: ShipScope) -> List<Line> {
  rows = tx.all<OpenLine>("""
    select line.*, supply_order.runs_out_on
    from {ship.lines()} join {ship.orders()} on supply_order.id = line.order_id
    where line.is_open order by line.id
    """)

  rows.map(row => row.saved.for_planner(row.runs_out_on))
}

// The calls that are still to come, and any others that one of these lines is booked on.
fn read_calls(edit tx: Tx, ship: ShipScope, open: [Line], now: Moment) -> Map<Int, Call> {
  booked = Set.of(open.filter_map(line => line.booking?.call_id)).keys()
  rows = tx.all<CallRow>("""
    select port_call.*, pallet_limit - tally.loaded_pallets as room
    from {ship.calls()},
      lateral (select {tally_columns} from {ship.lines()} where line.call_id = port_call.id) tally
    where (departs_at > {now} and not is_skipped) or id = any({booked}) order by id
    """)

  Map.of(rows, row => (row.id, row.call))
}

// The part of the catalog that bears on these lines and calls. All of an itinerary's offers may not
// fit in memory, so it leaves out those in ports that the ship only reaches after the item runs
// out.
fn read_catalog(edit tx: Tx, open: [Line], calls: Map<Int, Call>) -> Catalog {
  items = open.map(line => line.order.item_id)
  run_outs = open.map(line => line.order.runs_out_on)
  ports = calls.map((_, call) => call.port_id)
  arrivals = calls.map((_, call) => time.date(call.arrives_at))
  offers = tx.all<OfferRow>("""
    select offer.*, supplier.port_id
    from {access.offers()}
      join {access.suppliers()} on supplier.id = offer.supplier_id
      join (
        select item_id, max(runs_out_on) as last_day
        from unnest({items}::bigint[], {run_outs}::date[]) as each (item_id, runs_out_on)
        group by item_id
      ) needed on needed.item_id = offer.item_id
      join (
        select port_id, min(arrives_on) as first_day
        from unnest({ports}::bigint[], {arrivals}::date[]) as each (port_id, arrives_on)
        group by port_id
      ) visit on visit.port_id = supplier.port_id
    where visit.first_day <= needed.last_day
    """)

  var catalog = Catalog {}
  for row in offers {
    OfferRow { item_id, port_id, supplier_id, lead_hours, shelf_life_days } = row
    offer = Offer { supplier_id, lead_hours, shelf_life_days }
    catalog.offers.get_or_insert((item_id, port_id), []).push(offer)
  }

  for lane in tx.all<LaneRow>("select * from {access.lanes()} where to_port_id = any({ports})") {
    catalog.transit_hours[(lane.from_port_id, lane.to_port_id)] = lane.transit_hours
  }

  catalog
}

// One chain may move a proposal away, and a later one move it back. If it's all there again on the
// same terms, this returns the saved line in its place, so that a buyer needn't look for a new one.
fn without_round_trips(before: [Line], after: [Line]) -> List<Line> {
  saved = Map.of(before, line => (line.id, line))
  after.map(line => {
    if line.id is not none or line.cause is not :made_room { return line }
    earlier = saved[line.replaces]
    if (earlier.quantity, earlier.booking) == (line.quantity, line.booking) {
      earlier
    } else {
      line
    }
  })
}

// Closes the lines that the planner dropped, adds those that it made, and returns the added ones.
fn save(edit tx: Tx, ship: ShipScope, before: [Line], after: [Line]) -> List<LineView> {
  added = after.filter(line => line.id is none)
  if added.is_empty() { return [] }

  earlier = before.filter_map(line => line.id)
  kept = Set.of(after.filter_map(line => line.id))
  replaced = earlier.filter(id => not kept.has(id))
  tx.execute("update {ship.lines()} set status = 'replaced' where id = any({replaced})")
  _ = tx.insert_all(ship.lines(), added.map(line => Details.of(line, ship.ship_id)))

  newest = earlier.max() else 0
  tx.all<SavedLine>("select * from {ship.lines()} where is_open and id > {newest} order by id")
    .map(line => line.view())
}

// When a proposal next lapses, or fresher goods might let one move for a shortage.
fn next_review(planned: [Line], calls: Map<Int, Call>, catalog: Catalog, now: Moment) -> Moment? {
  first_lapse = try planned.filter_map(line => (try line.booking).step.act_by()).min()
  if planned.all(line => line.booking is not none) { return first_lapse }
  min(first_lapse, catalog.fresher_at(calls, now) else first_lapse)
}

fn replan_by(
  edit tx: Tx,
  ship: ShipScope,
  needed: Line?,
  plan: fn([Line], Map<Int, Call>, Catalog, Moment) -> List<Line> fails error.Error,
) -> List<LineView> {
  // This comes before the catalog is read, so any change that the plan misses makes a review due.
  // reviews.stet tells one review from the next by `replans`.
  tx.execute("""
    update {ship.ship()}
    set catalog_version = (select version from {access.catalog_version()}), replans = replans + 1
    """)

  now = Clock.now()
  var open = read_open_lines(edit tx, ship)
  if needed is some(line) { open.push(line) }

  calls = read_calls(edit tx, ship, open, now)
  catalog = read_catalog(edit tx, open, calls)
  planned = plan(open, calls, catalog, now)
  tx.execute("update {ship.ship()} set review_at = {next_review(planned, calls, catalog, now)}")
  save(edit tx, ship, open, without_round_trips(open, planned))
}

// Brings the ship's plan up to date, and returns the lines that this opened. `needed` is for goods
// that have no line yet.
pub fn replan_and_save(edit tx: Tx, ship: ShipScope, needed: Line? = none) -> List<LineView> {
  replan_by(edit tx, ship, needed, planner.replan)
}

// The same, on a helper thread, so that this core can go on with other ships. The server library
// doesn't allow that in a request's transaction.
pub fn replan_in_background(edit tx: Tx, ship: ShipScope) {
  _ = replan_by(edit tx, ship, none, (open, calls, catalog, now) => {
    cores.compute(() => planner.replan(open, calls, catalog, now))
      else fail error.unavailable(code: "busy")
  })
}

// The ship that a handler worked on has been replanned, and nothing was written after that.
pub spec fn ended_with_replan() -> Bool {
  replan_and_save returned _
    and after access.User.working_on returned ship {
      any replan_and_save(_, replanned, _) returned _ { replanned.ship_id == ship.ship_id }
    }
    and after replan_and_save returned _ { Db.write never called }
}
