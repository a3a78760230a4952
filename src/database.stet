// The tables, and the rules that the database checks before each commit.
import server/db
import server/db_rules
import server/idempotency_sql
import server/jobs_sql

const is_only_call_then: Literal = """
  new.is_skipped or not exists (
    select 1 from port_call other
    where other.ship_id = new.ship_id and other.id <> new.id and not other.is_skipped
      and other.arrives_at < new.departs_at and other.departs_at > new.arrives_at)
  """

const calls_overlap: Literal = "The ship has another call at that time."

pub type Migrations {}

// At startup the server runs any of these that it hasn't run before. To change a table, add a step
// at the end, and never edit one that has run.
pub Migrations is db.Schema {
  steps = [
    db.app_id("872b9afc86557696"),
    idempotency_sql.create_table,
    db.step(
      "create_ship",
      "create table ship (id bigserial primary key, name text not null unique)",
    ),
    db.step(
      "create_account",
      """
        create table account (
          id bigserial primary key,
          name text not null,
          role text not null,
          ship_id bigint references ship,
          token_hash bytea unique,
          check ((role in ('storekeeper', 'crew')) = (ship_id is not null)));
        insert into account (name, role) values ('admin', 'admin')
        """,
    ),
    db.step(
      "create_catalog",
      """
        create table port (id bigserial primary key, name text not null unique);
        create table item (
          id bigserial primary key,
          name text not null unique,
          units_per_pallet bigint not null check (units_per_pallet > 0));
        create table supplier (
          id bigserial primary key,
          port_id bigint not null references port,
          name text not null,
          unique (port_id, name));
        create table offer (
          item_id bigint not null references item,
          supplier_id bigint not null references supplier,
          lead_hours bigint not null check (lead_hours >= 0),
          shelf_life_days bigint not null check (shelf_life_days >= 0),
          primary key (item_id, supplier_id));
        create table lane (
          from_port_id bigint not null references port,
          to_port_id bigint not null references port,
          transit_hours bigint not null check (transit_hours >= 0),
          primary key (from_port_id, to_port_id))
        """,
    ),
    db.step(
      "create_port_call",
      """
        create table port_call (
          id bigserial primary key,
          ship_id bigint not null references ship,
          port_id bigint not null references port,
          arrives_at timestamptz not null,
          departs_at timestamptz not null check (departs_at > arrives_at),
          pallet_limit bigint not null check (pallet_limit >= 0),
          is_skipped boolean not null default false,
          unique (ship_id, id));
        create index call_by_departure on port_call (ship_id, departs_at)
        """,
    ),
    db_rules.on_insert("new_call_has_no_overlap", "port_call", is_only_call_then, calls_overlap),
    db_rules.on_update("moved_call_has_no_overlap", "port_call", is_only_call_then, calls_overlap),
    // `pallets` is the room that a line takes on its call. That's what's planned while the line is
    // open, and afterward what came aboard.
    db.step(
      "create_order_and_line",
      """
        create table supply_order (
          id bigserial primary key,
          ship_id bigint not null references ship,
          item_id bigint not null references item,
          quantity bigint not null check (quantity > 0),
          runs_out_on date not null,
          unique (ship_id, id));
        create table line (
          id bigserial primary key,
          ship_id bigint not null,
          order_id bigint not null,
          item_id bigint not null references item,
          units_per_pallet bigint not null check (units_per_pallet > 0),
          quantity bigint not null check (quantity > 0),
          received bigint not null default 0 check (received between 0 and quantity),
          cause text not null,
          replaces bigint references line check (replaces < id),
          status text not null,
          call_id bigint,
          supplier_id bigint references supplier,
          port_id bigint references port,
          ready_at timestamptz,
          expires_on date,
          act_by timestamptz,
          ashore jsonb,
          missed_call_id bigint references port_call,
          is_open boolean not null generated always as
            (status in ('to_buy', 'to_forward', 'placed', 'shortage')) stored,
          pallets bigint not null generated always as (
            (case when status in ('to_buy', 'to_forward', 'placed') then quantity else received end
              + units_per_pallet - 1) / units_per_pallet) stored,
          foreign key (ship_id, order_id) references supply_order (ship_id, id),
          foreign key (ship_id, call_id) references port_call (ship_id, id),
          check (num_nulls(call_id, supplier_id, port_id, ready_at, expires_on) in (0, 5)),
          check (not is_open or (status = 'shortage') = (call_id is null)),
          check (not is_open or (status in ('to_buy', 'to_forward')) = (act_by is not null)),
          check (not is_open or received = 0),
          check ((status = 'loaded') = (received = quantity)));
        create index open_line_by_ship on line (ship_id, id) where is_open;
        create index line_by_order on line (order_id, id);
        create index line_by_call on line (call_id, id);
        create index line_by_replaced on line (replaces)
        """,
    ),
    // Rules 1 to 5 of NOTES.md. No route should be able to break one, so each would give a 500.
    db_rules.always(
      "goods_reach_their_call",
      "line",
      """
        not is_open or call_id is null or exists (
          select 1 from port_call
          where port_call.id = line.call_id and not port_call.is_skipped
            and port_call.port_id = line.port_id and line.ready_at < port_call.departs_at)
        """,
    ),
    db_rules.always(
      "goods_outlast_their_call",
      "line",
      """
        not is_open or call_id is null or exists (
          select 1 from port_call
          where port_call.id = line.call_id
            and (port_call.departs_at at time zone 'UTC')::date <= line.expires_on)
        """,
    ),
    db_rules.on_insert(
      "replaced_line_is_closed",
      "line",
      """
        new.replaces is null or exists (
          select 1 from line earlier where earlier.id = new.replaces and earlier.status = 'replaced')
        """,
    ),
    db_rules.on_update(
      "closed_line_is_final",
      "line",
      "old.is_open and new.replaces is not distinct from old.replaces",
    ),
    db_rules.always(
      "call_is_within_its_limit",
      "port_call",
      """
        pallet_limit >= (select coalesce(sum(pallets), 0) from line where call_id = port_call.id)
        """,
    ),
    db_rules.always(
      "order_adds_up",
      "supply_order",
      """
        quantity = (
          select coalesce(sum(case when status = 'replaced' then received else quantity end), 0)
          from line where order_id = supply_order.id)
        """,
    ),
    jobs_sql.create_calls_table,
    db.step(
      "add_ship_review_at",
      """
        alter table ship add column review_at timestamptz;
        create index ship_by_review on ship (review_at, id) where review_at is not null
        """,
    ),
    // `replaced_line_is_closed` only looks at a line that names another. These make each
    // replacement name one, and the right one.
    db.step(
      "tie_replacement_to_its_order",
      """
        alter table line add constraint line_of_order unique (order_id, id);
        drop index line_by_order;
        alter table line
          add constraint replacement_is_of_same_order
            foreign key (order_id, replaces) references line (order_id, id),
          add constraint replacement_names_a_line check ((cause = 'ordered') = (replaces is null))
        """,
    ),
    db_rules.on_update(
      "replacements_add_up",
      "line",
      """
        new.status <> 'replaced' or new.quantity - new.received = (
          select coalesce(sum(successor.quantity), 0)
          from line successor where successor.replaces = new.id)
        """,
    ),
    // Rules 1, 2 and 4 go by what a line says of its goods, so these check that where it's added.
    // Only a buyer's own terms are believed, and those come in an update. Each rule adds to the
    // time that a line takes to save, so they're few and long.
    db_rules.on_insert(
      "line_agrees_with_catalog",
      "line",
      """
        exists (
          select 1 from supply_order join item on item.id = supply_order.item_id
          where supply_order.id = new.order_id
            and (item.id, item.units_per_pallet) = (new.item_id, new.units_per_pallet))
        and case new.status
          when 'to_buy' then exists (
            select 1 from offer, supplier, port_call
            where offer.item_id = new.item_id and offer.supplier_id = new.supplier_id
              and supplier.id = new.supplier_id and supplier.port_id = new.port_id
              and port_call.id = new.call_id
              and new.act_by + offer.lead_hours * interval '1 hour' <= port_call.departs_at
              and new.expires_on - (new.ready_at at time zone 'UTC')::date <= offer.shelf_life_days)
          when 'to_forward' then exists (
            select 1 from lane, port_call
            where lane.from_port_id = (new.ashore ->> 'port_id')::bigint
              and lane.to_port_id = new.port_id and port_call.id = new.call_id
              and new.act_by + lane.transit_hours * interval '1 hour' <= port_call.departs_at
              and new.ready_at - lane.transit_hours * interval '1 hour'
                >= (new.ashore ->> 'ready_at')::timestamptz
              and new.expires_on = (new.ashore ->> 'expires_on')::date)
          else true
        end
        """,
    ),
    // A line's bought goods are its own if it's placed, and otherwise those that are `ashore`. A
    // replaced line was placed if it has a call and no `act_by`.
    db_rules.on_insert(
      "goods_were_bought",
      "line",
      """
        (new.status <> 'placed' and new.ashore is null) or exists (
          select 1 from line earlier
          where earlier.id = new.replaces and case
            when earlier.call_id is not null and earlier.act_by is null then
              earlier.port_id = coalesce((new.ashore ->> 'port_id')::bigint, new.port_id)
                and earlier.expires_on = coalesce((new.ashore ->> 'expires_on')::date, new.expires_on)
                and earlier.ready_at <= coalesce((new.ashore ->> 'ready_at')::timestamptz, new.ready_at)
            when new.status = 'placed' then
              new.port_id = (earlier.ashore ->> 'port_id')::bigint
                and new.expires_on = (earlier.ashore ->> 'expires_on')::date
                and new.ready_at >= (earlier.ashore ->> 'ready_at')::timestamptz
            else new.ashore = earlier.ashore
          end)
        """,
    ),
    db.step(
      "strand_no_placed_goods",
      """
        alter table line
          add constraint placed_goods_are_not_stranded check (status <> 'placed' or ashore is null)
        """,
    ),
    // Proposals that were saved before they could give way needn't wait for a change to their ship.
    db.step(
      "review_proposals_with_stranded_goods",
      """
        update ship set review_at = to_timestamp(0)
        where id in (select ship_id from line where is_open and call_id is not null and ashore is not null)
        """,
    ),
    // Rule 10. By `goods_were_bought`, no later line can get those goods back from this one.
    db_rules.on_insert(
      "written_off_goods_are_gone",
      "line",
      "new.cause <> 'written_off' or (new.status <> 'placed' and new.ashore is null)",
    ),
    db.step("add_line_hold", "alter table line add column has_hold boolean not null default false"),
    // Most of rule 11. A replaced line doesn't show whether it waited for freight.
    db_rules.on_insert(
      "room_is_made_by_moving_proposals",
      "line",
      """
        new.cause <> 'made_room' or (new.status <> 'shortage' and exists (
          select 1 from line earlier join supply_order on supply_order.id = earlier.order_id
          where earlier.id = new.replaces and earlier.act_by is not null and not earlier.has_hold
            and (new.status <> 'to_buy'
              or new.expires_on >= least(earlier.expires_on, supply_order.runs_out_on))))
        """,
    ),
    // Shortages that were saved before room could be made needn't wait for a change to their ship.
    db.step(
      "review_shortages",
      """
        update ship set review_at = to_timestamp(0)
        where id in (select ship_id from line where status = 'shortage')
        """,
    ),
    // `found` is all that corrections have added to a line's count. Other lines of its order were
    // replaced for those units, and have them as `taken_back`.
    db.step(
      "add_line_recounts",
      """
        alter table line
          add column found bigint not null default 0,
          add column taken_back bigint not null default 0
        """,
    ),
    db_rules.drop("replacements_add_up"),
    db_rules.on_update(
      "replacements_add_up_after_recounts",
      "line",
      """
        new.found - old.found
            = case when old.is_open then 0 else greatest(new.received - old.received, 0) end
          and (new.status <> 'replaced' or new.quantity - new.received + new.found - new.taken_back = (
            select coalesce(sum(successor.quantity), 0)
            from line successor where successor.replaces = new.id))
        """,
    ),
    // Rule 13.
    db_rules.on_update(
      "placed_goods_are_not_taken_back",
      "line",
      "new.taken_back = old.taken_back or old.status in ('shortage', 'to_buy', 'to_forward', 'canceled')",
    ),
    // A closed line stays closed, and keeps its terms. A receipt's count may change, and canceled
    // units may be taken back.
    db_rules.drop("closed_line_is_final"),
    db_rules.on_update(
      "closed_line_is_final_but_for_recounts",
      "line",
      """
        new.replaces is not distinct from old.replaces and (old.is_open or (
          (new.id, new.ship_id, new.order_id, new.item_id, new.units_per_pallet, new.quantity,
              new.cause, new.call_id, new.supplier_id, new.port_id, new.ready_at, new.expires_on,
              new.act_by, new.ashore, new.missed_call_id, new.has_hold)
            is not distinct from
            (old.id, old.ship_id, old.order_id, old.item_id, old.units_per_pallet, old.quantity,
              old.cause, old.call_id, old.supplier_id, old.port_id, old.ready_at, old.expires_on,
              old.act_by, old.ashore, old.missed_call_id, old.has_hold)
            and case when old.status = 'canceled'
              then new.status = 'replaced' and new.received = 0 and new.taken_back > 0
              else new.status in ('loaded', 'replaced') and (old.received > 0 or exists (
                select 1 from line rest where rest.replaces = old.id and rest.cause = 'short_delivery'))
            end))
        """,
    ),
    db.step(
      "create_catalog_version",
      "create table catalog (version bigint not null); insert into catalog values (0)",
    ),
    // `catalog_version` is the one that the ship's last replan began with. `replans` counts them,
    // so that reviews.stet can tell one review from the next.
    db.step(
      "add_ship_catalog_version",
      """
        alter table ship
          add column catalog_version bigint not null default 0,
          add column replans bigint not null default 0
        """,
    ),
    // A rule sees the catalog as it is at the commit. If that changed during the replan, a proposal
    // may have lost its offer or its lane, and it's left to the review that's then due.
    db_rules.drop("line_agrees_with_catalog"),
    db_rules.on_insert(
      "line_agrees_with_catalog_as_read",
      "line",
      """
        exists (
          select 1 from supply_order join item on item.id = supply_order.item_id
          where supply_order.id = new.order_id
            and (item.id, item.units_per_pallet) = (new.item_id, new.units_per_pallet))
        and (case new.status
          when 'to_buy' then exists (
            select 1 from offer, supplier, port_call
            where offer.item_id = new.item_id and offer.supplier_id = new.supplier_id
              and supplier.id = new.supplier_id and supplier.port_id = new.port_id
              and port_call.id = new.call_id
              and new.act_by + offer.lead_hours * interval '1 hour' <= port_call.departs_at
              and new.expires_on - (new.ready_at at time zone 'UTC')::date <= offer.shelf_life_days)
          when 'to_forward' then exists (
            select 1 from lane, port_call
            where lane.from_port_id = (new.ashore ->> 'port_id')::bigint
              and lane.to_port_id = new.port_id and port_call.id = new.call_id
              and new.act_by + lane.transit_hours * interval '1 hour' <= port_call.departs_at
              and new.ready_at - lane.transit_hours * interval '1 hour'
                >= (new.ashore ->> 'ready_at')::timestamptz
              and new.expires_on = (new.ashore ->> 'expires_on')::date)
          else true
        end or exists (
          select 1 from ship, catalog
          where ship.id = new.ship_id and ship.catalog_version < catalog.version))
        """,
    ),
    // Nothing shows who placed the lines that are saved already, so they count as a buyer's.
    db.step(
      "add_line_placed_by_service",
      "alter table line add column placed_by_service boolean not null default false",
    ),
    // Part of rule 13.
    db_rules.drop("placed_goods_are_not_taken_back"),
    db_rules.on_update(
      "buyers_goods_are_not_taken_back",
      "line",
      """
        new.taken_back = old.taken_back or old.status in ('shortage', 'to_buy', 'to_forward', 'canceled')
          or (old.status = 'placed' and old.placed_by_service)
        """,
    ),
  ]
}
