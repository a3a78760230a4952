// The rules that the database checks before each commit. All of these are in force, beside the
// tables' own constraints in database.stet. The numbers are those of NOTES.md. No route should be
// able to break a rule that has no message, so that would give a 500.
//
// Each is a step of the migrations, so it mustn't be edited. To change one, move it to
// dropped_rules.stet, and add steps that drop it and add the new one, under another name.
import server/db_rules

// ## Calls

const is_only_call_then: Literal = """
  new.is_skipped or not exists (
    select 1 from port_call other
    where other.ship_id = new.ship_id and other.id <> new.id and not other.is_skipped
      and other.arrives_at < new.departs_at and other.departs_at > new.arrives_at)
  """

const calls_overlap: Literal = "The ship has another call at that time."

pub const new_call_has_no_overlap =
  db_rules.on_insert("new_call_has_no_overlap", "port_call", is_only_call_then, calls_overlap)

pub const moved_call_has_no_overlap =
  db_rules.on_update("moved_call_has_no_overlap", "port_call", is_only_call_then, calls_overlap)

// Rule 4.
pub const call_is_within_its_limit = db_rules.always(
  "call_is_within_its_limit",
  "port_call",
  """
    pallet_limit >= (select coalesce(sum(pallets), 0) from line where call_id = port_call.id)
    """,
)

// ## A line's goods

// Rule 1.
pub const goods_reach_their_call = db_rules.always(
  "goods_reach_their_call",
  "line",
  """
    not is_open or call_id is null or exists (
      select 1 from port_call
      where port_call.id = line.call_id and not port_call.is_skipped
        and port_call.port_id = line.port_id and line.ready_at < port_call.departs_at)
    """,
)

// Rule 2.
pub const goods_outlast_their_call = db_rules.always(
  "goods_outlast_their_call",
  "line",
  """
    not is_open or call_id is null or exists (
      select 1 from port_call
      where port_call.id = line.call_id
        and (port_call.departs_at at time zone 'UTC')::date <= line.expires_on)
    """,
)

// Rules 1, 2 and 4 go by what a line says of its goods, so this and the next one check that where
// it's added. Only a buyer's own terms are believed, and those come in an update. Each rule adds to
// the time that a line takes to save, so they're few and long.
//
// A rule sees the catalog as it is at the commit. If that changed during the replan, a proposal may
// have lost its offer or its lane, and it's left to the review that's then due.
pub const line_agrees_with_catalog_as_read = db_rules.on_insert(
  "line_agrees_with_catalog_as_read",
  "line",
  """
    exists (
      select 1 from supply_order join item on item.id = supply_order.item_id
      where supply_order.id = new.order_id
        and (item.id, item.units_per_pallet) = (new.item_id, new.units_per_pallet))
    and (case new.status
      when 'to_buy' then exists (
        select 1 from offer, supplier, port_call
        where offer.item_id = new.item_id and offer.supplier_id = new.supplier_id
          and supplier.id = new.supplier_id and supplier.port_id = new.port_id
          and port_call.id = new.call_id
          and new.act_by + offer.lead_hours * interval '1 hour' <= port_call.departs_at
          and new.expires_on - (new.ready_at at time zone 'UTC')::date <= offer.shelf_life_days)
      when 'to_forward' then exists (
        select 1 from lane, port_call
        where lane.from_port_id = (new.ashore ->> 'port_id')::bigint
          and lane.to_port_id = new.port_id and port_call.id = new.call_id
          and new.act_by + lane.transit_hours * interval '1 hour' <= port_call.departs_at
          and new.ready_at - lane.transit_hours * interval '1 hour'
            >= (new.ashore ->> 'ready_at')::timestamptz
          and new.expires_on = (new.ashore ->> 'expires_on')::date)
      else true
    end or exists (
      select 1 from ship, catalog
      where ship.id = new.ship_id and ship.catalog_version < catalog.version))
    """,
)

// A line's bought goods are its own if it's placed, and otherwise those that are `ashore`. A
// replaced line was placed if it has a call and no `act_by`.
pub const goods_were_bought = db_rules.on_insert(
  "goods_were_bought",
  "line",
  """
    (new.status <> 'placed' and new.ashore is null) or exists (
      select 1 from line earlier
      where earlier.id = new.replaces and case
        when earlier.call_id is not null and earlier.act_by is null then
          earlier.port_id = coalesce((new.ashore ->> 'port_id')::bigint, new.port_id)
            and earlier.expires_on = coalesce((new.ashore ->> 'expires_on')::date, new.expires_on)
            and earlier.ready_at <= coalesce((new.ashore ->> 'ready_at')::timestamptz, new.ready_at)
        when new.status = 'placed' then
          new.port_id = (earlier.ashore ->> 'port_id')::bigint
            and new.expires_on = (earlier.ashore ->> 'expires_on')::date
            and new.ready_at >= (earlier.ashore ->> 'ready_at')::timestamptz
        else new.ashore = earlier.ashore
      end)
    """,
)

// Rule 10. By `goods_were_bought`, no later line can get those goods back from this one.
pub const written_off_goods_are_gone = db_rules.on_insert(
  "written_off_goods_are_gone",
  "line",
  "new.cause <> 'written_off' or (new.status <> 'placed' and new.ashore is null)",
)

// ## Replacements

// Rule 3, with the next one.
pub const replaced_line_is_closed = db_rules.on_insert(
  "replaced_line_is_closed",
  "line",
  """
    new.replaces is null or exists (
      select 1 from line earlier where earlier.id = new.replaces and earlier.status = 'replaced')
    """,
)

// A closed line stays closed, and keeps its terms. A receipt's count may change, and canceled units
// may be taken back.
pub const closed_line_is_final_but_for_recounts = db_rules.on_update(
  "closed_line_is_final_but_for_recounts",
  "line",
  """
    new.replaces is not distinct from old.replaces and (old.is_open or (
      (new.id, new.ship_id, new.order_id, new.item_id, new.units_per_pallet, new.quantity,
          new.cause, new.call_id, new.supplier_id, new.port_id, new.ready_at, new.expires_on,
          new.act_by, new.ashore, new.missed_call_id, new.has_hold)
        is not distinct from
        (old.id, old.ship_id, old.order_id, old.item_id, old.units_per_pallet, old.quantity,
          old.cause, old.call_id, old.supplier_id, old.port_id, old.ready_at, old.expires_on,
          old.act_by, old.ashore, old.missed_call_id, old.has_hold)
        and case when old.status = 'canceled'
          then new.status = 'replaced' and new.received = 0 and new.taken_back > 0
          else new.status in ('loaded', 'replaced') and (old.received > 0 or exists (
            select 1 from line rest where rest.replaces = old.id and rest.cause = 'short_delivery'))
        end))
    """,
)

// Rule 5, with the next one.
pub const order_adds_up = db_rules.always(
  "order_adds_up",
  "supply_order",
  """
    quantity = (
      select coalesce(sum(case when status = 'replaced' then received else quantity end), 0)
      from line where order_id = supply_order.id)
    """,
)

pub const replacements_add_up_after_recounts = db_rules.on_update(
  "replacements_add_up_after_recounts",
  "line",
  """
    new.found - old.found
        = case when old.is_open then 0 else greatest(new.received - old.received, 0) end
      and (new.status <> 'replaced' or new.quantity - new.received + new.found - new.taken_back = (
        select coalesce(sum(successor.quantity), 0)
        from line successor where successor.replaces = new.id))
    """,
)

// Most of rule 11. A replaced line doesn't show whether it waited for freight.
pub const room_is_made_by_moving_proposals = db_rules.on_insert(
  "room_is_made_by_moving_proposals",
  "line",
  """
    new.cause <> 'made_room' or (new.status <> 'shortage' and exists (
      select 1 from line earlier join supply_order on supply_order.id = earlier.order_id
      where earlier.id = new.replaces and earlier.act_by is not null and not earlier.has_hold
        and (new.status <> 'to_buy'
          or new.expires_on >= least(earlier.expires_on, supply_order.runs_out_on))))
    """,
)

// Part of rule 13.
pub const buyers_goods_are_not_taken_back = db_rules.on_update(
  "buyers_goods_are_not_taken_back",
  "line",
  """
    new.taken_back = old.taken_back or old.status in ('shortage', 'to_buy', 'to_forward', 'canceled')
      or (old.status = 'placed' and old.placed_by_service)
    """,
)
