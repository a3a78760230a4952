// The whole service, under generated runs of events. The rules are checked on what a client sees,
// with none of the server's own code.
import json { Json }
import keys { KeyChecks }
import time { Date }
import server/scenarios { Reply, TestClient, wait }
import ./march { at, on }
import ./scenes { Voyage, call_json, new_ship, new_user, refusal, skip_to, with_voyage }

with scenarios, Keys, KeyChecks = scenes.test_keys()

// ## What a buyer sees

data Goods is Json { supplier_id: Int, port_id: Int, ready_at: Moment, expires_on: Date }

data Line is Json {
  id: Int,
  ship_id: Int,
  order_id: Int,
  item_id: Int,
  status: Text,
  held: Bool,
  cause: Text,
  replaces: Int?,
  quantity: Int,
  received: Int,
  call_id: Int?,
  act_by: Moment?,
  goods: Goods?,
  ashore: Goods?,
}

data Call is Json {
  id: Int,
  ship_id: Int,
  port_id: Int,
  arrives_at: Moment,
  departs_at: Moment,
  pallet_limit: Int,
  is_skipped: Bool,
}

data Order is Json { id: Int, ship_id: Int, quantity: Int, runs_out_on: Date }

// A supplier has the number of its port.
data Offer is Json { supplier_id: Int, item_id: Int, lead_hours: Int, shelf_life_days: Int }
data Lane is Json { from_port_id: Int, to_port_id: Int, transit_hours: Int }

data Seen {
  lines: List<Line>,
  calls: List<Call>,
  orders: List<Order>,
  offers: List<Offer>,
  lanes: List<Lane>,
}

fn list<T: Json + Owned>(buyer: TestClient, path: Str) -> List<T> {
  var page = buyer.get(path), items = List<T>()
  loop {
    items.append(json.decode<List<T>>(page.json_at("items")))
    next = json.parse(page.body).at("next").opt_text() else return items
    page = buyer.get("{path}?after={next}")
  }
}

fn look(buyer: TestClient) -> Seen {
  Seen {
    lines: list<Line>(buyer, "/lines"),
    calls: list<Call>(buyer, "/ships/1/calls") + list<Call>(buyer, "/ships/2/calls"),
    orders: list<Order>(buyer, "/orders"),
    offers: list<Offer>(buyer, "/offers"),
    lanes: list<Lane>(buyer, "/lanes"),
  }
}

table Item | id: Int | units_per_pallet: Int {
  milk     | 1       | 10
  fish     | 2       | 25
}

fn Line.is_open(self) -> Bool { @status[..] is not ("loaded" | "replaced" | "canceled") }

fn Line.has_bought_goods(self) -> Bool { @status == "placed" or @ashore is not none }

fn Line.pallets(self) -> Int {
  units = if @is_open() { @quantity } else { @received }
  units.ceil_div(Item.all[@item_id - 1].units_per_pallet)
}

fn Seen.pallets_on(self, call: Call) -> Int {
  @lines.filter(line => line.call_id == call.id).sum(line => line.pallets())
}

fn Seen.order_of(self, line: Line) -> Order {
  @orders.first_where(order => order.id == line.order_id) else panic("a line has an order")
}

fn Seen.offer_for(self, line: Line, port_id: Int) -> Offer? {
  @offers.first_where(offer => (offer.supplier_id, offer.item_id) == (port_id, line.item_id))
}

// The soonest that a buyer who acts now can have a line's goods in a port, from its supplier there.
fn Seen.soonest_purchase(self, line: Line, port_id: Int) -> Moment? {
  Clock.now() + 1h * (try @offer_for(line, port_id)).lead_hours
}

// The same, for its stranded goods.
fn Seen.soonest_freight(self, line: Line, port_id: Int) -> Moment? {
  ashore = try line.ashore
  leaves_at = max(Clock.now(), ashore.ready_at)
  if ashore.port_id == port_id { return leaves_at }
  lane = try @lanes.first_where(
    each => (each.from_port_id, each.to_port_id) == (ashore.port_id, port_id)
  )
  leaves_at + 1h * lane.transit_hours
}

// ## The rules

// Rules 1 to 5 of NOTES.md.
fn Seen.expect_rules_hold(self) {
  open = @lines.filter(line => line.is_open())
  for call in @calls {
    expect @pallets_on(call) <= call.pallet_limit
    for line in open.filter(line => line.call_id == call.id) {
      goods = line.goods else panic("a booked line has goods")
      expect not call.is_skipped and goods.port_id == call.port_id
      expect goods.ready_at < call.departs_at
      expect not goods.expires_on.is_before(time.date(call.departs_at))
    }
  }

  expect not open.any(line => open.any(other => other.replaces == line.id))

  for order in @orders {
    own = @lines.filter(line => line.order_id == order.id)
    expect order.quantity
      == own.sum(line => if line.status == "replaced" { line.received } else { line.quantity })
  }
}

// Goods that are in the call's port from `ready_at` can be loaded there by the run-out date.
fn would_do(call: Call, order: Order, ready_at: Moment, expires_on: Date) -> Bool {
  ready_at < call.departs_at
    and not expires_on.is_before(time.date(call.departs_at))
    and not order.runs_out_on.is_before(time.date(max(ready_at, call.arrives_at)))
}

// Tries the soonest delivery, and then one every hour until the ship leaves.
fn Seen.could_buy(self, line: Line, call: Call) -> Bool {
  offer = @offer_for(line, call.port_id) else return false
  var ready_at = @soonest_purchase(line, call.port_id) else return false
  while ready_at < call.departs_at {
    expires_on = time.date(ready_at + 24h * offer.shelf_life_days)
    if would_do(call, @order_of(line), ready_at, expires_on) { return true }
    ready_at += 1h
  }

  false
}

fn Seen.could_forward(self, line: Line, call: Call) -> Bool {
  line.ashore is some(ashore)
    and @soonest_freight(line, call.port_id) is some(ready_at)
    and would_do(call, @order_of(line), ready_at, ashore.expires_on)
}

// The last call that delivered these goods short.
fn Seen.missed_call_id(self, line: Line) -> Int? {
  earlier = try @lines.first_where(each => each.id == line.replaces)
  if line.cause == "short_delivery" { earlier.call_id } else { @missed_call_id(earlier) }
}

// The line is a proposal, and this call could take all of its stranded goods in a better way.
fn Seen.should_give_way(self, line: Line, call: Call) -> Bool {
  (some(ashore), some(proposed)) = (line.ashore, line.goods) else return false
  own = if line.call_id == call.id { line.pallets() } else { 0 }
  if @pallets_on(call) - own + line.pallets() > call.pallet_limit { return false }
  if call.id == @missed_call_id(line) or not @could_forward(line, call) { return false }

  runs_out_on = @order_of(line).runs_out_on
  spoils = ashore.expires_on.is_before(runs_out_on)
  if spoils != proposed.expires_on.is_before(runs_out_on) { return not spoils }
  line.status == "to_buy" or ashore.port_id == call.port_id
}

// The last day on which goods would be of use to a line.
fn Seen.useful_until(self, line: Line, expires_on: Date) -> Int {
  min(expires_on.day_number(), @order_of(line).runs_out_on.day_number())
}

// The line is a proposal that may move, and this call has goods for it that are of use for as long.
fn Seen.could_move(self, line: Line, call: Call) -> Bool {
  goods = line.goods else return false
  if line.status != "to_buy" or line.held or call.id == @missed_call_id(line) { return false }
  needed = @useful_until(line, goods.expires_on)
  if line.ashore is some(ashore)
      and @could_forward(line, call)
      and ashore.expires_on.day_number() >= needed {
    return true
  }

  if not @could_buy(line, call) { return false }
  (some(offer), some(soonest)) =
    (@offer_for(line, call.port_id), @soonest_purchase(line, call.port_id)) else return false
  expiry = max(max(soonest, call.arrives_at) + 24h * offer.shelf_life_days, call.departs_at)
  time.date(expiry).day_number() >= needed
}

// The call has free room, or would have after at most this many moves.
fn Seen.could_make_room(self, call: Call, moves: Int) -> Bool {
  if @pallets_on(call) < call.pallet_limit { return true }
  others = @calls.filter(
    other => other.ship_id == call.ship_id and other.id != call.id and not other.is_skipped
  )
  moves > 0 and others.any(other => {
    @lines.any(line => line.call_id == call.id and @could_move(line, other))
      and @could_make_room(other, moves - 1)
  })
}

// Rule 6, that each proposal can still be met in time, and that none should have given way.
fn Seen.expect_plan_is_current(self) {
  for line in @lines {
    for call in @calls.filter(call => call.ship_id == line.ship_id and not call.is_skipped) {
      if line.status == "shortage" and call.id != @missed_call_id(line) {
        if @could_buy(line, call) or @could_forward(line, call) {
          expect not @could_make_room(call, @calls.count(each => each.ship_id == line.ship_id) - 1)
        }
      }

      if line.status.starts_with("to_") { expect not @should_give_way(line, call) }
      if line.call_id != call.id { continue }
      if line.status == "to_buy" { expect @could_buy(line, call) }
      if line.status == "to_forward" { expect @could_forward(line, call) }
    }
  }
}

fn Seen.may_be_aboard(self, line: Line) -> Bool {
  line.status == "placed"
    and @calls.any(call => call.id == line.call_id and call.arrives_at <= Clock.now())
}

fn Seen.has_made_room(self, line: Line) -> Bool {
  line.status == "to_buy"
    and @lines.any(new => new.replaces == line.id and new.cause == "made_room")
}

// What an event has to leave as it was, which includes rule 13.
fn Seen.expect_no_needless_change(self, before: Seen, event: Event, by_buyer: Set<Int>) {
  corrected: Line? = if event.action is :correct(which, _, _) {
    pick(before.receipts(event.ship_id), which)
  } else {
    none
  }

  for line in before.lines {
    is_spared = if not line.is_open() {
      line != corrected and (line.status != "canceled" or line.order_id != corrected?.order_id)
    } else if corrected is some(delivery) and line.status == "placed" {
      not before.was_left_by(line, delivery.id, by_buyer)
    } else if event.action.is_fleetwide() {
      line.status == "placed"
    } else {
      line.ship_id != event.ship_id
        or (event.action is :order(_, _, _)
          and line.call_id is not none
          and not @has_made_room(line))
    }

    if is_spared { expect @lines.has(line) }
  }
}

// Rule 8. Unless the event says that they aren't aboard, a line whose goods may be stays as it is.
// It can only get its receipt, or a delay that leaves it placed.
fn Seen.expect_goods_aboard_are_kept(self, before: Seen, action: Action) {
  if action is :delay(_, true) | :divert(_, _, _, true) { return }
  for line in before.lines.filter(line => before.may_be_aboard(line)) {
    expect match action {
      :receive(_, _, _) =>
        @lines.has(line) or @receipts(line.ship_id).any(each => each.id == line.id)
      :delay(_, _) => @lines.any(each => each.id == line.id and each.status == "placed")
      else => @lines.has(line)
    }
  }
}

// Rule 10. A new line has bought goods just when the line that it replaces had some, unless those
// were written off. A short delivery's may have been lost.
fn Seen.expect_no_goods_appear_or_vanish(self, before: Seen) {
  for line in @lines[before.lines.size..].filter(line => line.cause != "short_delivery") {
    had_goods =
      before.lines.any(earlier => earlier.id == line.replaces and earlier.has_bought_goods())
    expect line.has_bought_goods() == (had_goods and line.cause != "written_off")
  }
}

// Rule 11, and that a hold is only on a proposal to buy.
fn Seen.expect_room_is_made_fairly(self, before: Seen, action: Action) {
  for line in @lines[before.lines.size..] {
    expect not line.held
    if line.cause != "made_room" { continue }
    earlier = before.lines.first_where(each => each.id == line.replaces)
      else panic("room is made by replacing a line")
    expect earlier.status == "to_buy" and (not earlier.held or action is :release(_))
    (some(had), some(has)) = (earlier.goods, line.goods) else panic("none of it is short")
    expect @useful_until(line, has.expires_on) >= @useful_until(line, had.expires_on)
  }

  expect @lines.all(line => line.status == "to_buy" or not line.held)
}

// Rule 9. A refusal for want of a receipt also has to name a line that can be given one.
fn Seen.expect_clean_refusal(self, before: Seen, reply: Reply) {
  expect self == before
  if reply.contains("receipt_due") {
    expect @lines.any(line => @may_be_aboard(line) and reply.contains("Line {line.id} "))
  }
}

// ## Events

type Few = Int where 0 <= it <= 3
type Port = Int where 1 <= it <= 3
type Units = Int where 1 <= it <= 150
type ShipId = Int where 1 <= it <= 2

// A `Few` picks one of the ship's lines, calls or orders, or else a number of days or pallets.
type Action =
  | order(Item, Units, Few)
  | move_run_out(Few, Few)
  | cancel(Few)
  | follow_proposal(Few)
  | hold(Few)
  | release(Few)
  | delay(Few, not_aboard: Bool)
  | write_off(Few)
  | receive(Few, Few, Bool)
  | correct(Few, Few, Bool)
  | skip(Few)
  | set_limit(Few, Few)
  | slip(Few)
  | stay_overnight(Few)
  | add_call(Port, Few)
  | divert(Few, Port, Few, not_aboard: Bool)
  | set_offer(Port, Item, lead_days: Few, shelf_life_days: Few)
  | withdraw_offer(Port, Item)
  | set_lane(Port, Port, half_days: Few)
  | close_lane(Port, Port)
  | next_day

data Event { ship_id: ShipId, action: Action }
type Events = List<Event> where it.size <= 14

fn pick<T: Copy>(items: [T], which: Few) -> T? {
  if items.is_empty() { none } else { items[which % items.size] }
}

// Places a proposal as soon as its supplier or its lane allows, which the service has to accept.
fn follow_proposal(buyer: TestClient, seen: Seen, line: Line) -> Reply {
  goods = line.goods else panic("a proposal has goods")
  is_freight = line.status == "to_forward"
  soonest = (if is_freight {
    seen.soonest_freight(line, goods.port_id)
  } else {
    seen.soonest_purchase(line, goods.port_id)
  }) else panic("a proposal has an offer or a lane")

  body = json.object().put("ready_at", max(goods.ready_at, soonest + 1m))
  reply = if is_freight {
    buyer.post("/lines/{line.id}/freight", body.finish())
  } else {
    terms = body.put("supplier_id", goods.supplier_id).put("expires_on", goods.expires_on)
    buyer.post("/lines/{line.id}/purchase", terms.finish())
  }

  expect reply.status() == 200 and reply.text_at("line.status") == "placed"
  reply
}

// Delays a line by a day, which the service has to accept unless it strands what may be aboard.
fn delay(buyer: TestClient, seen: Seen, line: Line, not_aboard: Bool) -> Reply {
  ready_at = (line.goods else panic("a placed line has goods")).ready_at + 24h
  var body = json.object().put("ready_at", ready_at)
  if not_aboard { body = body.put("not_aboard", true) }
  reply = buyer.post("/lines/{line.id}/delay", body.finish())
  misses = seen.calls.any(call => call.id == line.call_id and call.departs_at <= ready_at)
  expect reply.status() == 200 or (misses and seen.may_be_aboard(line) and not not_aboard)
  reply
}

// Writes a line off, which the service has to accept if it has goods that can't be aboard.
fn write_off(buyer: TestClient, seen: Seen, line: Line) -> Reply {
  reply = buyer.post("/lines/{line.id}/write-off", "")
  if seen.may_be_aboard(line) {
    expect refusal(reply) == "409 receipt_due"
  } else if not line.has_bought_goods() {
    expect refusal(reply) == "409 nothing_bought"
  } else {
    successors =
      json.decode<List<Line>>(reply.json_at("new_lines")).filter(new => new.replaces == line.id)
    expect successors.sum(new => new.quantity) == line.quantity
    expect successors.all(new => new.cause == "written_off")
  }

  reply
}

// The ship's lines that have a receipt.
fn Seen.receipts(self, ship_id: Int) -> List<Line> {
  @lines.filter(line => {
    line.ship_id == ship_id
      and (line.status == "loaded"
        or @lines.any(rest => rest.replaces == line.id and rest.cause == "short_delivery"))
  })
}

fn Seen.comes_from(self, line: Line, id: Int) -> Bool {
  earlier = @lines.first_where(each => each.id == line.replaces) else return false
  earlier.id == id or @comes_from(earlier, id)
}

// The line comes from that delivery, and no buyer has placed it or any line in between.
fn Seen.was_left_by(self, line: Line, delivery_id: Int, by_buyer: Set<Int>) -> Bool {
  earlier = @lines.first_where(each => each.id == line.replaces) else return false
  not by_buyer.has(line.id)
    and (earlier.id == delivery_id or @was_left_by(earlier, delivery_id, by_buyer))
}

// The line's call could have loaded this higher count, and its order has the units to spare.
fn Seen.allows_raise(self, line: Line, count: Int, by_buyer: Set<Int>) -> Bool {
  call = @calls.first_where(each => each.id == line.call_id) else panic("a receipt has a call")
  raised = @lines.map(each => if each == line { Line { ..line, received: count } } else { each })
  aboard = raised.filter(each => each.call_id == call.id and not each.status.starts_with("to_"))
  if call.is_skipped or call.arrives_at > Clock.now() { return false }
  if aboard.sum(each => each.pallets()) > call.pallet_limit { return false }

  in_order = @lines.filter(each => each.order_id == line.order_id)
  own = in_order.filter(each => @comes_from(each, line.id))
  own_placed = own.filter(each => each.status == "placed")
  var on_quay = List<Line>()
  for each in reverse own_placed.filter(each => @was_left_by(each, line.id, by_buyer)) {
    if @may_be_aboard(each) { break }
    on_quay.push(each)
  }

  spare = (if on_quay.size < own_placed.size { own } else { in_order }).filter(
    each => each.status[..] is not ("placed" | "loaded" | "replaced")
  )
  (spare + on_quay).sum(each => each.quantity) >= count - line.received
}

// Corrects a count, and checks rule 12.
fn correct(
  ship: Voyage,
  seen: Seen,
  by_buyer: Set<Int>,
  line: Line,
  count: Int,
  remainder: Str,
) -> Reply {
  reply = ship.correct(line.id, count, remainder)
  is_allowed = count <= line.received or seen.allows_raise(line, count, by_buyer)
  expect reply.status() == if is_allowed { 200 } else { 409 }
  if not is_allowed { return reply }

  after = look(ship.buyer)
  status = if count == line.quantity { "loaded" } else { "replaced" }
  expect after.lines.has(Line { ..line, status, received: count })
  if count == line.received { expect after == seen }

  missing = after.lines[seen.lines.size..].filter(new => new.replaces == line.id)
  expect missing.sum(new => new.quantity) == max(line.received - count, 0)
  expect missing.all(new => new.cause == "short_delivery")
  expect missing.all(new => new.has_bought_goods() == (remainder == "ashore"))

  closed = after.lines.filter(each => not each.is_open())
  expect ship.buyer.get("/orders/{line.order_id}").int_at("received")
    == closed.filter(each => each.order_id == line.order_id).sum(each => each.received)
  expect ship.buyer.get("/calls/{line.call_id else 0}").int_at("loaded_pallets")
    == closed.filter(each => each.call_id == line.call_id).sum(each => each.pallets())

  expect ship.correct(line.id, count, remainder).int_at("new_lines.size") == 0
  expect list<Line>(ship.buyer, "/lines") == after.lines
  reply
}

// Returns the reply, if the action sent a request. `by_buyer` has the lines that a buyer placed.
fn act(ship: Voyage, ship_id: Int, seen: Seen, by_buyer: Set<Int>, action: Action) -> Reply? {
  today = time.date(Clock.now()).day
  calls = seen.calls.filter(call => call.ship_id == ship_id)
  orders = seen.orders.filter(order => order.ship_id == ship_id)
  placed = seen.lines.filter(line => line.ship_id == ship_id and line.status == "placed")
  to_buy = seen.lines.filter(line => line.ship_id == ship_id and line.status == "to_buy")
  match action {
    :order(item, units, days) => {
      body = json.object().put("item_id", item.id).put("quantity", units)
      ship.keeper.post(
        "/ships/{ship_id}/orders",
        body.put("runs_out_on", on(today + 2 * days)).finish(),
      )
    }
    :move_run_out(which, days) => {
      body = json.object().put("runs_out_on", on(today + 2 * days))
      ship.keeper.patch("/orders/{(try pick(orders, which)).id}", body.finish())
    }
    :cancel(which) => ship.keeper.post("/orders/{(try pick(orders, which)).id}/cancel", "")
    :follow_proposal(which) => {
      proposals =
        seen.lines.filter(line => line.ship_id == ship_id and line.status.starts_with("to_"))
      follow_proposal(ship.buyer, seen, try pick(proposals, which))
    }
    :hold(which) => ship.hold((try pick(to_buy, which)).id)
    :release(which) => ship.release((try pick(to_buy.filter(line => line.held), which)).id)
    :delay(which, not_aboard) => delay(ship.buyer, seen, try pick(placed, which), not_aboard)
    :write_off(which) => {
      open = seen.lines.filter(line => line.ship_id == ship_id and line.is_open())
      write_off(ship.buyer, seen, try pick(open, which))
    }
    :receive(which, thirds, is_ashore) => {
      line = try pick(placed, which)
      ship.receive(line.id, line.quantity * thirds / 3, if is_ashore { "ashore" } else { "lost" })
    }
    :correct(which, thirds, is_ashore) => {
      line = try pick(seen.receipts(ship_id), which)
      remainder = if is_ashore { "ashore" } else { "lost" }
      correct(ship, seen, by_buyer, line, line.quantity * thirds / 3, remainder)
    }
    :skip(which) => ship.keeper.post("/calls/{(try pick(calls, which)).id}/skip", "")
    :set_limit(which, limit) => {
      body = json.object().put("pallet_limit", 4 * limit)
      ship.keeper.patch("/calls/{(try pick(calls, which)).id}", body.finish())
    }
    :slip(which) => {
      call = try pick(calls, which)
      body = json.object()
        .put("arrives_at", call.arrives_at + 24h)
        .put("departs_at", call.departs_at + 24h)
      ship.keeper.patch("/calls/{call.id}", body.finish())
    }
    :stay_overnight(which) => {
      call = try pick(calls, which)
      ship.keeper.patch(
        "/calls/{call.id}",
        json.object().put("departs_at", call.departs_at + 12h).finish(),
      )
    }
    :add_call(port, days) =>
      ship.buyer.post("/ships/{ship_id}/calls", call_json(port, today + days))
    :divert(which, port, days, not_aboard) => {
      changes = "\"skip\":[{(try pick(calls, which)).id}],\"add\":[{call_json(port, today + days)}]"
      assurance = if not_aboard { `,"not_aboard":true` } else { "" }
      ship.keeper.post("/ships/{ship_id}/itinerary", "\{{changes}{assurance}\}")
    }
    :set_offer(port, item, lead_days, shelf_life_days) =>
      set_offer(ship.buyer, port, item, lead_days, shelf_life_days)
    :withdraw_offer(port, item) => ship.buyer.delete("/suppliers/{port}/offers/{item.id}")
    :set_lane(from, to, half_days) => {
      body = json.object().put("transit_hours", 12 * half_days)
      ship.buyer.put("/lanes/{from}/{to}", body.finish())
    }
    :close_lane(from, to) => ship.buyer.delete("/lanes/{from}/{to}")
    :next_day => {
      skip_to(at(today + 1, 9))
      none
    }
  }
}

fn set_offer(
  buyer: TestClient,
  port: Int,
  item: Item,
  lead_days: Int,
  shelf_life_days: Int,
) -> Reply {
  body = json.object().put("lead_hours", 24 * lead_days).put("shelf_life_days", shelf_life_days)
  buyer.put("/suppliers/{port}/offers/{item.id}", body.finish())
}

fn Action.is_fleetwide(self) -> Bool {
  self is :set_offer(_, _, _, _)
    | :withdraw_offer(_, _)
    | :set_lane(_, _, _)
    | :close_lane(_, _)
    | :next_day
}

// ## Voyages

// Ship 1 has milk bought for its first call. Ship 2 has skipped port 1, so it has milk to forward,
// and it needs more fish than its calls can take.
fn with_fleet(scene: fn([Voyage])) {
  with_voyage(first => {
    buyer = first.buyer
    _ = (first.order(45), first.order(30, by_day: 6), first.buy(1), first.buy(2))
    expect buyer.post("/items", `{"name":"Fish","units_per_pallet":25}`).int_at("id") == 2
    for port in [2, 3] { expect set_offer(buyer, port, :fish, 1, 0).status() == 204 }

    id = new_ship("Borealis")
    second = Voyage {
      buyer,
      keeper: new_user("sue", "storekeeper", id),
      crew: new_user("cy", "crew", id),
    }

    [palma, marseille, genoa] = [(1, 3), (2, 4), (3, 6)].map(((port, day)) => {
      buyer.post("/ships/{id}/calls", call_json(port, day, pallet_limit: 4)).int_at("call.id")
    }) else panic("there are three calls")

    milk = `{"item_id":1,"quantity":25,"runs_out_on":"2027-03-09"}`
    _ = second.buy(second.keeper.post("/ships/2/orders", milk).int_at("new_lines.0.id"))
    _ = second.keeper.post("/calls/{palma}/skip", "")
    _ = second.keeper.post(
      "/ships/2/orders",
      `{"item_id":2,"quantity":160,"runs_out_on":"2027-03-09"}`,
    )
    expect second.open_lines()
      == "to_forward 25 at {genoa}, to_buy 25 at {genoa}, to_buy 100 at {marseille}, shortage 35"

    scene([first, second])
  })
}

// The events begin at ship 1's first call, or else on its eve.
fn expect_rules_hold_throughout(events: [Event], is_docked: Bool) {
  with_fleet(ships => {
    skip_to(at(if is_docked { 3 } else { 2 }, 9))
    wait(2s)  // for the background review
    var seen = look(ships[0].buyer)
    var by_buyer = Set.of(seen.lines.filter(line => line.status == "placed").map(line => line.id))
    for event in events {
      Event { ship_id, action } = event
      answer = act(ships[ship_id - 1], ship_id, seen, by_buyer, action)
      if action.is_fleetwide() { wait(2s) }
      before = seen
      seen = look(ships[0].buyer)
      if answer is some(reply) {
        expect reply.status() < 500
        if action is :follow_proposal(_) { by_buyer.add(reply.int_at("line.id")) }
        if reply.status() >= 400 { seen.expect_clean_refusal(before, reply) }
      }

      seen.expect_rules_hold()
      seen.expect_plan_is_current()
      seen.expect_no_needless_change(before, event, by_buyer)
      seen.expect_goods_aboard_are_kept(before, action)
      seen.expect_no_goods_appear_or_vanish(before)
      seen.expect_room_is_made_fairly(before, action)
    }
  })
}

test "no run of events breaks a rule, or gets a 500" (events: Events, is_docked: Bool) {
  set_time_limit(120s)
  expect_rules_hold_throughout(events, is_docked)
}

// Those runs seldom have a receipt to correct. These begin with two, and then a correction follows
// each action. Buyers may place a proposal in between.
data Round { action: Action, follows: Few?, which: Few, thirds: Few, is_ashore: Bool }
type Rounds = List<Round> where it.size <= 5

test "no run of corrections breaks a rule, or gets a 500" (rounds: Rounds, thirds: Few) {
  set_time_limit(120s)
  expect_corrections_hold([:receive(0, thirds, true), :receive(0, 1, false)], rounds)
}

// The ship comes back to port 1 twice, so the service places what's left there.
test "nor does one that takes goods back from the quay" (rounds: Rounds, is_ashore: Bool) {
  set_time_limit(120s)
  expect_corrections_hold(
    [
      :add_call(1, 1),
      :add_call(1, 3),
      :receive(0, 0, true),
      :receive(0, 1, is_ashore),
      :correct(0, 1, true),
    ],
    rounds,
  )
}

fn expect_corrections_hold(first: [Action], rounds: [Round]) {
  var actions: List<Action> = copy first
  for round in rounds {
    actions.push(round.action)
    if round.follows is some(which) { actions.push(:follow_proposal(which)) }
    actions.push(:correct(round.which, round.thirds, round.is_ashore))
  }

  expect_rules_hold_throughout(actions.map(action => Event { ship_id: 1, action }), is_docked: true)
}

// Generated runs only come upon these now and then.
test "a shortage goes to a call that has already begun" {
  actions: List<Action> = [:move_run_out(0, 0), :add_call(1, 0)]
  expect_rules_hold_throughout(actions.map(action => Event { ship_id: 2, action }), is_docked: true)
}

test "a new offer eases a shortage of an item that no other line is for" {
  actions: List<Action> = [:divert(2, 1, 2, false), :next_day, :set_offer(1, :fish, 0, 0)]
  expect_rules_hold_throughout(actions.map(action => Event { ship_id: 2, action }), is_docked: true)
}

test "a later run-out date lets a proposal give way to goods that were delayed" {
  actions: List<Action> = [:delay(1, false), :next_day, :move_run_out(1, 2)]
  expect_rules_hold_throughout(
    actions.map(action => Event { ship_id: 1, action }),
    is_docked: false,
  )
}

test "delays meet goods that may be aboard" {
  actions: List<Action> = [:delay(0, false), :next_day, :delay(1, false), :delay(1, true)]
  expect_rules_hold_throughout(actions.map(action => Event { ship_id: 1, action }), is_docked: true)
}

test "an urgent order makes room once the line in its way is released" {
  actions: List<Action> = [
    :order(:milk, 95, 3),
    :order(:milk, 100, 3),
    :hold(0),
    :order(:milk, 40, 1),
    :release(0),
    :order(:milk, 30, 1),
    :set_limit(2, 3),
    :next_day,
  ]

  expect_rules_hold_throughout(
    actions.map(action => Event { ship_id: 1, action }),
    is_docked: false,
  )
}

test "a higher count meets a placed replacement, a full call and a canceled order" {
  actions: List<Action> = [
    :receive(0, 1, true),
    :follow_proposal(0),
    :correct(0, 2, false),
    :write_off(1),
    :correct(0, 2, false),
    :receive(0, 1, false),
    :set_limit(0, 1),
    :correct(0, 3, false),
    :set_limit(0, 2),
    :cancel(0),
    :correct(0, 3, false),
    :correct(0, 0, true),
    :correct(0, 3, false),
  ]

  expect_rules_hold_throughout(actions.map(action => Event { ship_id: 1, action }), is_docked: true)
}
