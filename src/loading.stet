// What a port call can load.
import json { Json }
import sql { Row }
import time { Date }

pub type Quantity = Int where 1 <= it <= 1_000_000  // in an item's own units, such as cases
pub type Pallets = Int where 0 <= it <= 100_000

// This keeps every time and date that's worked out from one inside the calendar.
pub type Time = Moment where 0 <= it.seconds() < 32_503_680_000, "must be in the years 1970 to 2999"

// `room` is the call's loading limit, less the pallets that have already come aboard.
pub data Call { port_id: Int, arrives_at: Time, departs_at: Time, is_skipped: Bool, room: Pallets }
  where arrives_at < departs_at

pub Call is Row

// Goods that are at a port from `ready_at` on, and are good until the end of `expires_on`.
pub data Goods { supplier_id: Int, port_id: Int, ready_at: Moment, expires_on: Date }
pub Goods is Json { is_saved = true }

// Why goods were planned, or planned again.
pub type Cause =
  | ordered
  | short_delivery
  | call_skipped
  | cannot_reach  // The goods wouldn't be at the port before the ship leaves.
  | expires_first
  | after_run_out
  | over_limit
  | not_placed  // No buyer acted in time, or the terms that were proposed no longer hold.
  | shortage_eased
  | goods_recovered  // A proposal gave way to the goods that were stranded for it.
  | written_off
  | made_room  // Some or all of a proposal moved, so that goods that were short could be loaded.
  | count_corrected  // What's left of a line, after some of its units turned out to be aboard.

pub Cause is Json
pub Cause is Row

spec fn is_by_end_of(moment: Moment, day: Date) -> Bool {
  moment.micros() < (day.day_number() + 1) * 86_400_000_000
}

// Rules 1 and 2 of NOTES.md. Loading may go on until the ship leaves, so goods must last till then.
pub spec fn can_load(call: Call, goods: Goods) -> Bool {
  not call.is_skipped
    and goods.port_id == call.port_id
    and goods.ready_at < call.departs_at
    and is_by_end_of(call.departs_at, goods.expires_on)
}

pub spec fn meet_by(call: Call, goods: Goods, day: Date) -> Bool {
  is_by_end_of(call.arrives_at, day) and is_by_end_of(goods.ready_at, day)
}

pub fn midnight_after(day: Date) -> Moment { day.start_of_day() + 24h }

// Returns why this call can't load the goods, or none if it can.
pub fn Call.obstacle(self, goods: Goods) -> Cause? {
  claim (result is none) == can_load(self, goods)

  if @is_skipped { return :call_skipped }
  if goods.port_id != @port_id or goods.ready_at >= @departs_at { return :cannot_reach }
  if @departs_at >= midnight_after(goods.expires_on) { return :expires_first }
  none
}

// Whether the ship and the goods are both in port before the ship's stock runs out.
pub fn Call.is_in_time(self, goods: Goods, runs_out_on: Date) -> Bool {
  claim result == meet_by(self, goods, runs_out_on)

  max(@arrives_at, goods.ready_at) < midnight_after(runs_out_on)
}

// A pallet that's partly full takes as much room as a full one.
pub fn pallets(quantity: Quantity, units_per_pallet: Quantity) -> Int {
  claim (result - 1) * units_per_pallet < quantity <= result * units_per_pallet

  quantity.ceil_div(units_per_pallet)
}
