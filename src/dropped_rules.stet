// None of these rules is in force. Each is a step that has run, so it has to stay as it is, but a
// later step drops it. Those that took their places are in rules.stet.
import server/db_rules

// Replaced by `closed_line_is_final_but_for_recounts`.
pub const closed_line_is_final = db_rules.on_update(
  "closed_line_is_final",
  "line",
  "old.is_open and new.replaces is not distinct from old.replaces",
)

// Replaced by `replacements_add_up_after_recounts`.
pub const replacements_add_up = db_rules.on_update(
  "replacements_add_up",
  "line",
  """
    new.status <> 'replaced' or new.quantity - new.received = (
      select coalesce(sum(successor.quantity), 0)
      from line successor where successor.replaces = new.id)
    """,
)

// Replaced by `line_agrees_with_catalog_as_read`.
pub const line_agrees_with_catalog = db_rules.on_insert(
  "line_agrees_with_catalog",
  "line",
  """
    exists (
      select 1 from supply_order join item on item.id = supply_order.item_id
      where supply_order.id = new.order_id
        and (item.id, item.units_per_pallet) = (new.item_id, new.units_per_pallet))
    and case new.status
      when 'to_buy' then exists (
        select 1 from offer, supplier, port_call
        where offer.item_id = new.item_id and offer.supplier_id = new.supplier_id
          and supplier.id = new.supplier_id and supplier.port_id = new.port_id
          and port_call.id = new.call_id
          and new.act_by + offer.lead_hours * interval '1 hour' <= port_call.departs_at
          and new.expires_on - (new.ready_at at time zone 'UTC')::date <= offer.shelf_life_days)
      when 'to_forward' then exists (
        select 1 from lane, port_call
        where lane.from_port_id = (new.ashore ->> 'port_id')::bigint
          and lane.to_port_id = new.port_id and port_call.id = new.call_id
          and new.act_by + lane.transit_hours * interval '1 hour' <= port_call.departs_at
          and new.ready_at - lane.transit_hours * interval '1 hour'
            >= (new.ashore ->> 'ready_at')::timestamptz
          and new.expires_on = (new.ashore ->> 'expires_on')::date)
      else true
    end
    """,
)

// Replaced by `buyers_goods_are_not_taken_back`.
pub const placed_goods_are_not_taken_back = db_rules.on_update(
  "placed_goods_are_not_taken_back",
  "line",
  "new.taken_back = old.taken_back or old.status in ('shortage', 'to_buy', 'to_forward', 'canceled')",
)
