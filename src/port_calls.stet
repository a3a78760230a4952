// Port calls as they're stored, and the pallets that each has.
import error
import json { Json }
import sql { Row }
import server/db { Tx }
import server/row
import ./access { ShipScope }
import ./loading { Call, Pallets, Time }

pub data PortCall {
  id: Int,
  ship_id: Int,
  port_id: Int,
  arrives_at: Time,
  departs_at: Time,
  pallet_limit: Pallets,
  is_skipped: Bool,
}

pub PortCall is Json, Row

pub fn find(edit tx: Tx, ship: ShipScope, id: Int) -> PortCall {
  tx.find<PortCall>(ship.calls(), id) else fail error.not_found("The ship has no such call.")
}

// The call as the planner sees it, once `loaded` pallets have come aboard.
pub fn PortCall.with_room(self, loaded: Int) -> Call {
  PortCall { port_id, arrives_at, departs_at, is_skipped, .. } = self
  Call { port_id, arrives_at, departs_at, is_skipped, room: @pallet_limit - loaded }
}

// ## Counting a call's pallets

// The first two share the call's limit (rule 4 of NOTES.md).
pub data Tally {
  loaded_pallets: Int,   // These came aboard, by the receipts.
  planned_pallets: Int,  // These are for its open lines.
  placed_pallets: Int,   // These are the planned ones that aren't just proposed.
}

pub Tally is Row

// Selects a Tally from one call's lines. A closed line's `pallets` are those that it brought
// aboard, so without a receipt it has none.
pub const tally_columns: Sql = """
  coalesce(sum(line.pallets) filter (where not line.is_open), 0)::bigint as loaded_pallets,
  coalesce(sum(line.pallets) filter (where line.is_open), 0)::bigint as planned_pallets,
  coalesce(sum(line.pallets) filter (where line.status = 'placed'), 0)::bigint as placed_pallets
  """

// To see whether a line would fit on the call, count its pallets `without` that line's.
pub fn tally(edit tx: Tx, ship: ShipScope, call_id: Int, without: Int? = none) -> Tally {
  row.required(tx.one<Tally>("""
    select {tally_columns} from {ship.lines()}
    where call_id = {call_id} and id is distinct from {without}
    """))
}
