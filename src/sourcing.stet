// The two ways to get goods to a call, which are to buy them in its port, or to forward them there.
import time { Date }
import ./loading { Call, Goods, Quantity, can_load, meet_by, midnight_after }

pub type Hours = Int where 0 <= it <= 8_760  // a year
pub type Days = Int where 0 <= it <= 36_500

// What the planner needs to know of an order.
pub data Order { id: Int, item_id: Int, units_per_pallet: Quantity, runs_out_on: Date }

// A supplier's terms for an item. The shelf life counts from the day of delivery.
pub data Offer { supplier_id: Int, lead_hours: Hours, shelf_life_days: Days }

pub data Catalog {
  offers: Map<(Int, Int), List<Offer>> = Map(),   // by item and port
  transit_hours: Map<(Int, Int), Hours> = Map(),  // by the ports at a lane's start and end
}

// A proposal waits for a buyer, and lapses at the time that it holds.
pub type Step = to_buy(Moment) | to_forward(Moment) | placed

// Goods that are planned for a call, as they'll be at its port.
pub data Booking { call_id: Int, goods: Goods, step: Step }

pub fn Step.act_by(self) -> Moment? {
  match self {
    :to_buy(time) | :to_forward(time) => time
    :placed => none
  }
}

// The call can load the goods before the ship's stock runs out.
pub spec fn serves(call: Call, goods: Goods, order: Order) -> Bool {
  can_load(call, goods) and meet_by(call, goods, order.runs_out_on)
}

spec fn day_of(moment: Moment) -> Int { moment.micros().floor_div(86_400_000_000) }

// Goods that are in the call's port from `ready_at`, and last through `last_day`, would do.
spec fn would_do(call: Call, order: Order, ready_at: Moment, last_day: Int) -> Bool {
  not call.is_skipped
    and ready_at < call.departs_at
    and day_of(call.departs_at) <= last_day
    and day_of(max(ready_at, call.arrives_at)) <= order.runs_out_on.day_number()
}

spec fn can_deliver_at(
  ready_at: Moment,
  offer: Offer,
  call: Call,
  order: Order,
  now: Moment,
) -> Bool {
  ready_at >= now + 1h * offer.lead_hours
    and would_do(call, order, ready_at, day_of(ready_at) + offer.shelf_life_days)
}

// Any time of delivery counts, and not just the one that `purchase` would choose.
spec fn can_buy(offer: Offer, call: Call, order: Order, now: Moment) -> Bool {
  any ready_at: Moment { can_deliver_at(ready_at, offer, call, order, now) }
}

spec fn can_forward(catalog: Catalog, goods: Goods, call: Call, order: Order, now: Moment) -> Bool {
  (leaves_at, last_day) = (max(now, goods.ready_at), goods.expires_on.day_number())
  if goods.port_id == call.port_id { return would_do(call, order, leaves_at, last_day) }

  catalog.transit_hours.get((goods.port_id, call.port_id)) is some(hours)
    and would_do(call, order, leaves_at + 1h * hours, last_day)
}

// There's some way to get an order's goods to this call in time, if it has room.
pub spec fn can_supply(
  catalog: Catalog,
  ashore: Goods?,
  call: Call,
  order: Order,
  now: Moment,
) -> Bool {
  if ashore is some(goods) and can_forward(catalog, goods, call, order, now) { return true }

  catalog.offers.get((order.item_id, call.port_id)) is some(offers)
    and any offer in offers { can_buy(offer, call, order, now) }
}

// The offer's goods would last through `last_day`, from the delivery that a proposal would show.
// That's the first one during the call, unless its goods would expire before the ship leaves.
spec fn keeps_until(last_day: Int, offer: Offer, call: Call, now: Moment) -> Bool {
  delivered_on = day_of(max(call.arrives_at, now + 1h * offer.lead_hours))
  max(delivered_on + offer.shelf_life_days, day_of(call.departs_at)) >= last_day
}

// The call can be supplied with goods that last through `last_day`, if there is one.
pub spec fn can_supply_until(
  last_day: Int?,
  catalog: Catalog,
  ashore: Goods?,
  call: Call,
  order: Order,
  now: Moment,
) -> Bool {
  day = last_day else return can_supply(catalog, ashore, call, order, now)
  if ashore is some(goods)
      and can_forward(catalog, goods, call, order, now)
      and goods.expires_on.day_number() >= day {
    return true
  }

  catalog.offers.get((order.item_id, call.port_id)) is some(offers) and any offer in offers {
    can_buy(offer, call, order, now) and keeps_until(day, offer, call, now)
  }
}

pub spec fn lasts(goods: Goods, order: Order) -> Bool {
  goods.expires_on.day_number() >= order.runs_out_on.day_number()
}

// Goods that last until the run-out date are ahead of those that don't. Next, goods that are in the
// call's port are ahead of those to forward, and those are ahead of a purchase.
pub spec fn is_ahead(way: Booking, other: Booking, order: Order) -> Bool {
  if lasts(way.goods, order) != lasts(other.goods, order) { return lasts(way.goods, order) }
  (way.step, other.step) is (:placed, :to_forward(_)) | (:placed | :to_forward(_), :to_buy(_))
}

// The way brings these stranded goods to the call, with freight only if they need it.
spec fn brings(way: Booking, goods: Goods, call: Call) -> Bool {
  way.goods.expires_on == goods.expires_on
    and if goods.port_id == call.port_id { way.step is :placed } else { way.step is :to_forward(_) }
}

// The stranded goods could be loaded at this call, in a way that's ahead of the booking.
pub spec fn stranded_goods_beat(
  booking: Booking,
  catalog: Catalog,
  ashore: Goods?,
  call: Call,
  order: Order,
  now: Moment,
) -> Bool {
  goods = ashore else return false
  if not can_forward(catalog, goods, call, order, now) { return false }
  if lasts(goods, order) != lasts(booking.goods, order) { return lasts(goods, order) }
  booking.step is :to_buy(_) or (booking.step is :to_forward(_) and goods.port_id == call.port_id)
}

// The offer's goods would last until the run-out date, even from their first delivery to the call.
spec fn can_buy_to_last(offer: Offer, call: Call, order: Order, now: Moment) -> Bool {
  delivered_on = day_of(max(call.arrives_at, now + 1h * offer.lead_hours))
  can_buy(offer, call, order, now)
    and delivered_on + offer.shelf_life_days >= order.runs_out_on.day_number()
}

spec fn sells_to_last(catalog: Catalog, call: Call, order: Order, now: Moment) -> Bool {
  catalog.offers.get((order.item_id, call.port_id)) is some(offers)
    and any offer in offers { can_buy_to_last(offer, call, order, now) }
}

// This call could be supplied in a way that's ahead of the booking, if it has room.
pub spec fn is_beaten_at(
  booking: Booking,
  catalog: Catalog,
  ashore: Goods?,
  call: Call,
  order: Order,
  now: Moment,
) -> Bool {
  stranded_goods_beat(booking, catalog, ashore, call, order, now)
    or (not lasts(booking.goods, order) and sells_to_last(catalog, call, order, now))
}

// Time passing never opens a way, so a shortage needn't be looked at again until something changes,
// or until a proposal in its way could be moved (`fresher_at`).
pub proof fn waiting_never_helps(
  catalog: Catalog,
  ashore: Goods?,
  call: Call,
  order: Order,
  now: Moment,
  later: Moment,
) {
  require now <= later and can_supply(catalog, ashore, call, order, later)
  claim can_supply(catalog, ashore, call, order, now)
}

// The booking's goods are what an offer or a lane would bring if a buyer acted now, or else they're
// the stranded goods, and are in its port already.
pub spec fn is_sourced(
  booking: Booking,
  catalog: Catalog,
  ashore: Goods?,
  order: Order,
  now: Moment,
) -> Bool {
  Goods { supplier_id, port_id, ready_at, expires_on } = booking.goods
  if booking.step is :to_buy(_) {
    return catalog.offers.get((order.item_id, port_id)) is some(offers) and any offer in offers {
      offer.supplier_id == supplier_id
        and ready_at >= now + 1h * offer.lead_hours
        and expires_on.day_number() == day_of(ready_at) + offer.shelf_life_days
    }
  }

  bought = ashore else return false
  leaves_at = max(now, bought.ready_at)
  if (supplier_id, expires_on) != (bought.supplier_id, bought.expires_on) { return false }
  if booking.step is :placed { return port_id == bought.port_id and ready_at >= leaves_at }

  catalog.transit_hours.get((bought.port_id, port_id)) is some(hours)
    and ready_at >= leaves_at + 1h * hours
}

// A buyer who acts at `moment` gets the goods that the booking shows, in time for its call. They
// may come later than it shows, since it was worked out for a buyer who acts at once.
spec fn can_be_placed_at(
  moment: Moment,
  booking: Booking,
  catalog: Catalog,
  ashore: Goods?,
  call: Call,
  order: Order,
) -> Bool {
  Goods { supplier_id, port_id, ready_at, expires_on } = booking.goods
  last_day = expires_on.day_number()
  if booking.step is :to_buy(_) {
    return catalog.offers.get((order.item_id, port_id)) is some(offers) and any offer in offers {
      offer.supplier_id == supplier_id
        and last_day <= day_of(ready_at) + offer.shelf_life_days
        and would_do(call, order, max(ready_at, moment + 1h * offer.lead_hours), last_day)
    }
  }

  ashore is some(bought)
    and catalog.transit_hours.get((bought.port_id, port_id)) is some(hours)
    and (supplier_id, expires_on) == (bought.supplier_id, bought.expires_on)
    and ready_at >= bought.ready_at + 1h * hours
    and would_do(call, order, max(ready_at, moment + 1h * hours), last_day)
}

// If the booking is a proposal, a buyer can place it now, and at any time until it lapses.
pub spec fn can_be_met(
  booking: Booking,
  catalog: Catalog,
  ashore: Goods?,
  call: Call,
  order: Order,
  now: Moment,
) -> Bool {
  opaque
  (:to_buy(act_by) | :to_forward(act_by)) = booking.step else return true
  now < act_by and every moment: Moment {
    if now <= moment < act_by {
      can_be_placed_at(moment, booking, catalog, ashore, call, order)
    }
  }
}

proof fn last_moment_decides(
  booking: Booking,
  catalog: Catalog,
  ashore: Goods?,
  call: Call,
  order: Order,
  now: Moment,
) {
  claim if booking.step.act_by() is some(act_by) {
    can_be_met(booking, catalog, ashore, call, order, now)
      == (now < act_by and can_be_placed_at(act_by - 1us, booking, catalog, ashore, call, order))
  }
}

fn deadline(call: Call, order: Order) -> Moment {
  min(call.departs_at, midnight_after(order.runs_out_on))
}

fn is_usable(call: Call, goods: Goods, order: Order) -> Bool {
  call.obstacle(goods) is none and call.is_in_time(goods, order.runs_out_on)
}

// Proposes to buy from a supplier in the call's port, who delivers once the ship is in. If the
// goods would then expire before it leaves, they're delivered later in its stay.
pub fn purchase(offer: Offer, call_id: Int, call: Call, order: Order, now: Moment) -> Booking? {
  claim (result is not none) == can_buy(offer, call, order, now)
  claim if result is some(booking) {
    booking.call_id == call_id
      and serves(call, booking.goods, order)
      and booking.goods.ready_at >= now + 1h * offer.lead_hours
  }

  lead = 1h * offer.lead_hours
  fresh_from = time.date(call.departs_at).start_of_day() - 24h * offer.shelf_life_days
  ready_at = max(now + lead, max(call.arrives_at, fresh_from))
  expires_on = time.date(ready_at).plus_days(offer.shelf_life_days)
    else panic("calls are before the year 3000")

  goods = Goods { supplier_id: offer.supplier_id, port_id: call.port_id, ready_at, expires_on }
  if not is_usable(call, goods, order) { return none }
  prove can_deliver_at(ready_at, offer, call, order, now)
  Booking { call_id, goods, step: :to_buy(deadline(call, order) - lead) }
}

fn day_number(moment: Moment) -> Int { moment.micros().floor_div(24h.micros()) }

// The day on which a `purchase` would expire, if there is one. A replan may ask that ten million
// times, so this does without the calendar.
fn expiry_day(offer: Offer, call: Call, order: Order, now: Moment) -> Int? {
  claim result == purchase(offer, 0, call, order, now)?.goods.expires_on.day_number()

  soonest = max(now + 1h * offer.lead_hours, call.arrives_at)
  if call.is_skipped or soonest >= call.departs_at { return none }
  delivered_on = max(day_number(soonest), day_number(call.departs_at) - offer.shelf_life_days)

  // A ship that leaves at midnight takes no delivery on the day that's beginning.
  if delivered_on > min(day_number(call.departs_at - 1us), order.runs_out_on.day_number()) {
    return none
  }

  delivered_on + offer.shelf_life_days
}

// Proposes to send bought goods on to the call's port. If they're there already, a buyer has
// nothing to arrange.
pub fn Catalog.freight(
  self,
  ashore: Goods,
  call_id: Int,
  call: Call,
  order: Order,
  now: Moment,
) -> Booking? {
  claim (result is not none) == can_forward(self, ashore, call, order, now)
  claim if result is some(booking) {
    booking.call_id == call_id and serves(call, booking.goods, order)
  }

  // Goods leave neither in the past nor before they're ready, and don't get fresher on the way.
  claim if result is some(booking) {
    booking.goods.expires_on == ashore.expires_on
      and booking.goods.ready_at >= max(now, ashore.ready_at)
  }

  claim if result is some(booking) and ashore.port_id != call.port_id {
    @transit_hours.get((ashore.port_id, call.port_id)) is some(hours)
      and booking.goods.ready_at >= max(now, ashore.ready_at) + 1h * hours
  }

  is_there = ashore.port_id == call.port_id
  transit = if is_there {
    0s
  } else {
    1h * (try @transit_hours.get((ashore.port_id, call.port_id)))
  }

  goods = Goods { ..ashore, port_id: call.port_id, ready_at: max(now, ashore.ready_at) + transit }
  if not is_usable(call, goods, order) { return none }

  step: Step = if is_there { :placed } else { :to_forward(deadline(call, order) - transit) }
  Booking { call_id, goods, step }
}

// Every way to get an order's goods to one call. `ashore` is any that are already bought.
pub fn Catalog.ways(
  self,
  ashore: Goods?,
  call_id: Int,
  call: Call,
  order: Order,
  now: Moment,
) -> List<Booking> {
  claim if can_supply(self, ashore, call, order, now) { not result.is_empty() }
  claim every way in result { way.call_id == call_id and serves(call, way.goods, order) }
  claim every way in result { is_sourced(way, self, ashore, order, now) }
  claim every way in result { can_be_met(way, self, ashore, call, order, now) }
  claim if ashore is some(goods) and can_forward(self, goods, call, order, now) {
    any way in result { brings(way, goods, call) }
  }

  claim if sells_to_last(self, call, order, now) {
    any way in result { lasts(way.goods, order) }
  }

  var ways = List<Booking>()
  if ashore is some(goods) and @freight(goods, call_id, call, order, now) is some(way) {
    proof last_moment_decides(way, self, ashore, call, order, now)
    prove can_be_met(way, self, ashore, call, order, now)
    ways.push(way)
  }

  offers = @offers.get((order.item_id, call.port_id)) else return ways
  for offer in offers {
    invariant every way in ways { can_be_met(way, self, ashore, call, order, now) }

    if purchase(offer, call_id, call, order, now) is some(way) {
      proof last_moment_decides(way, self, ashore, call, order, now)
      prove can_be_met(way, self, ashore, call, order, now)
      ways.push(way)
    }
  }

  ways
}

pub fn Booking.lasts_through(self, last_day: Int?) -> Bool {
  @goods.expires_on.day_number() >= (last_day else return true)
}

// Whether any of the ways to a call lasts through `last_day`. It's much quicker than listing them.
pub fn Catalog.has_way(
  self,
  last_day: Int?,
  ashore: Goods?,
  call_id: Int,
  call: Call,
  order: Order,
  now: Moment,
) -> Bool {
  claim result == can_supply_until(last_day, self, ashore, call, order, now)

  if ashore is some(goods)
      and @freight(goods, call_id, call, order, now) is some(way)
      and way.lasts_through(last_day) {
    return true
  }

  offers = @offers.get((order.item_id, call.port_id)) else return false
  offers.any(
    offer => expiry_day(offer, call, order, now) is some(day) and day >= (last_day else day)
  )
}

// If a ship stays overnight, the soonest delivery there may slip to a later day as time passes, and
// its goods then last longer. Returns when that next happens for any offer.
pub fn Catalog.fresher_at(self, calls: Map<Int, Call>, now: Moment) -> Moment? {
  overnight =
    calls.values().filter(call => day_number(call.arrives_at) < day_number(call.departs_at))
  if overnight.is_empty() { return none }

  var leads_by_port = Map<Int, Set<Hours>>()
  for (_, port_id), offers in @offers {
    leads_by_port.get_or_insert(port_id, Set()).extend(offers.map(offer => offer.lead_hours))
  }

  var moments = List<Moment>()
  for call in overnight {
    for hours in leads_by_port.get(call.port_id) else continue {
      midnight = midnight_after(time.date(max(now + 1h * hours, call.arrives_at)))
      if midnight < call.departs_at { moments.push(midnight - 1h * hours) }
    }
  }

  moments.min()
}

// Whether a booking that was made earlier can still be had on today's terms.
pub fn Catalog.still_offers(
  self,
  booking: Booking,
  ashore: Goods?,
  call: Call,
  order: Order,
  now: Moment,
) -> Bool {
  proved require serves(call, booking.goods, order)
  claim result == can_be_met(booking, self, ashore, call, order, now)

  act_by = booking.step.act_by() else return true
  if now >= act_by { return false }
  proof last_moment_decides(booking, self, ashore, call, order, now)

  Goods { supplier_id, port_id, ready_at, expires_on } = booking.goods
  notice = deadline(call, order) - act_by
  if booking.step is :to_buy(_) {
    offers = @offers.get((order.item_id, port_id)) else return false
    return offers.any(offer => {
      offer.supplier_id == supplier_id
        and 1h * offer.lead_hours <= notice
        and expires_on.start_of_day() <= ready_at + 24h * offer.shelf_life_days
    })
  }

  bought = ashore else return false
  transit = 1h * (@transit_hours.get((bought.port_id, port_id)) else return false)
  (supplier_id, expires_on) == (bought.supplier_id, bought.expires_on)
    and transit <= notice
    and bought.ready_at + transit <= ready_at
}
