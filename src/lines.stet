// Lines as they're stored and shown, and how that form relates to the planner's.
import json { Json }
import sql { Row }
import time { Date }
import ./loading { Cause, Goods, Quantity }
import ./planner { Line }
import ./sourcing { Booking, Order, Step }

// The first four are open. A line that's closed stays so, and only a correction changes it.
pub type Status = to_buy | to_forward | placed | shortage | loaded | replaced | canceled
pub Status is Json
pub Status is Row

// The booking's columns. They're all null for a shortage, and `act_by` is only for a proposal.
pub data Terms {
  status: Status,
  call_id: Int? = none,
  supplier_id: Int? = none,
  port_id: Int? = none,
  ready_at: Moment? = none,
  expires_on: Date? = none,
  act_by: Moment? = none,
}

pub Terms is Row

pub fn Terms.of(booking: Booking?) -> Terms {
  Booking { call_id, goods, step } = booking else return Terms { status: :shortage }
  Terms {
    status: match step {
      :to_buy(_) => :to_buy
      :to_forward(_) => :to_forward
      :placed => :placed
    },
    call_id,
    supplier_id: goods.supplier_id,
    port_id: goods.port_id,
    ready_at: goods.ready_at,
    expires_on: goods.expires_on,
    act_by: step.act_by(),
  }
}

pub fn Terms.goods(self) -> Goods? {
  Goods {
    supplier_id: try @supplier_id,
    port_id: try @port_id,
    ready_at: try @ready_at,
    expires_on: try @expires_on,
  }
}

// Returns none for a shortage, and for a line that's closed.
pub fn Terms.booking(self) -> Booking? {
  claim every booking: Booking? {
    if self == Terms.of(booking) { result == booking }
  }

  step: Step = match @status {
    :to_buy => :to_buy(try @act_by)
    :to_forward => :to_forward(try @act_by)
    :placed => :placed
    :shortage | :loaded | :replaced | :canceled => return none
  }

  Booking { call_id: try @call_id, goods: try @goods(), step }
}

// The columns that a new line is given.
pub data Details {
  ship_id: Int,
  order_id: Int,
  item_id: Int,
  units_per_pallet: Quantity,
  quantity: Quantity,
  cause: Cause,
  replaces: Int?,
  terms: Terms,
  ashore: json.AsText<Goods>?,
  missed_call_id: Int?,
  placed_by_service: Bool,  // It was placed from the start. A buyer only places one that's saved.
}

pub Details is Row

pub fn Details.of(line: Line, ship_id: Int) -> Details {
  Details {
    ship_id,
    order_id: line.order.id,
    item_id: line.order.item_id,
    units_per_pallet: line.order.units_per_pallet,
    quantity: line.quantity,
    cause: line.cause,
    replaces: line.replaces,
    terms: Terms.of(line.booking),
    ashore: line.ashore.map(goods => json.AsText(goods)),
    missed_call_id: line.missed_call_id,
    placed_by_service: line.booking?.step == :placed,
  }
}

// The database works out `is_open` and `pallets`.
pub data SavedLine {
  id: Int,
  details: Details,
  received: Int,
  has_hold: Bool,
  is_open: Bool,
  pallets: Int,
}

pub SavedLine is Row

// A hold ends when its line is placed or closed, so nothing that does those has to clear it.
pub fn SavedLine.is_held(self) -> Bool { @has_hold and @details.terms.status is :to_buy }

pub fn SavedLine.for_planner(self, runs_out_on: Date) -> Line {
  Details { order_id, item_id, units_per_pallet, .. } = @details
  Line {
    id: @id,
    order: Order { id: order_id, item_id, units_per_pallet, runs_out_on },
    quantity: @details.quantity,
    cause: @details.cause,
    replaces: @details.replaces,
    booking: @details.terms.booking(),
    ashore: @details.ashore?.value,
    missed_call_id: @details.missed_call_id,
    is_held: @is_held(),
  }
}

pub data LineView {
  id: Int,
  ship_id: Int,
  order_id: Int,
  item_id: Int,
  status: Status,
  held: Bool,
  cause: Cause,
  replaces: Int?,
  quantity: Int,
  received: Int,
  pallets: Int,
  call_id: Int?,
  act_by: Moment?,
  goods: Goods?,
  ashore: Goods?,
}

pub LineView is Json { writes_null = true }

pub fn SavedLine.view(self) -> LineView {
  LineView {
    id: @id,
    ship_id: @details.ship_id,
    order_id: @details.order_id,
    item_id: @details.item_id,
    status: @details.terms.status,
    held: @is_held(),
    cause: @details.cause,
    replaces: @details.replaces,
    quantity: @details.quantity,
    received: @received,
    pallets: @pallets,
    call_id: @details.terms.call_id,
    act_by: @details.terms.act_by,
    goods: @details.terms.goods(),
    ashore: @details.ashore?.value,
  }
}
