// The migrations, which make the tables and add the rules that the database checks. rules.stet has
// the rules that are in force.
import server/db
import server/db_rules
import server/idempotency_sql
import server/jobs_sql
import ./dropped_rules
import ./rules

pub type Migrations {}

// At startup the server runs any of these that it hasn't run before. To change a table, add a step
// at the end, and never edit one that has run.
pub Migrations is db.Schema {
  steps = [
    db.app_id("872b9afc86557696"),
    idempotency_sql.create_table,
    db.step(
      "create_ship",
      "create table ship (id bigserial primary key, name text not null unique)",
    ),
    db.step(
      "create_account",
      """
        create table account (
          id bigserial primary key,
          name text not null,
          role text not null,
          ship_id bigint references ship,
          token_hash bytea unique,
          check ((role in ('storekeeper', 'crew')) = (ship_id is not null)));
        insert into account (name, role) values ('admin', 'admin')
        """,
    ),
    db.step(
      "create_catalog",
      """
        create table port (id bigserial primary key, name text not null unique);
        create table item (
          id bigserial primary key,
          name text not null unique,
          units_per_pallet bigint not null check (units_per_pallet > 0));
        create table supplier (
          id bigserial primary key,
          port_id bigint not null references port,
          name text not null,
          unique (port_id, name));
        create table offer (
          item_id bigint not null references item,
          supplier_id bigint not null references supplier,
          lead_hours bigint not null check (lead_hours >= 0),
          shelf_life_days bigint not null check (shelf_life_days >= 0),
          primary key (item_id, supplier_id));
        create table lane (
          from_port_id bigint not null references port,
          to_port_id bigint not null references port,
          transit_hours bigint not null check (transit_hours >= 0),
          primary key (from_port_id, to_port_id))
        """,
    ),
    db.step(
      "create_port_call",
      """
        create table port_call (
          id bigserial primary key,
          ship_id bigint not null references ship,
          port_id bigint not null references port,
          arrives_at timestamptz not null,
          departs_at timestamptz not null check (departs_at > arrives_at),
          pallet_limit bigint not null check (pallet_limit >= 0),
          is_skipped boolean not null default false,
          unique (ship_id, id));
        create index call_by_departure on port_call (ship_id, departs_at)
        """,
    ),
    rules.new_call_has_no_overlap,
    rules.moved_call_has_no_overlap,
    // `pallets` is the room that a line takes on its call. That's what's planned while the line is
    // open, and afterward what came aboard.
    db.step(
      "create_order_and_line",
      """
        create table supply_order (
          id bigserial primary key,
          ship_id bigint not null references ship,
          item_id bigint not null references item,
          quantity bigint not null check (quantity > 0),
          runs_out_on date not null,
          unique (ship_id, id));
        create table line (
          id bigserial primary key,
          ship_id bigint not null,
          order_id bigint not null,
          item_id bigint not null references item,
          units_per_pallet bigint not null check (units_per_pallet > 0),
          quantity bigint not null check (quantity > 0),
          received bigint not null default 0 check (received between 0 and quantity),
          cause text not null,
          replaces bigint references line check (replaces < id),
          status text not null,
          call_id bigint,
          supplier_id bigint references supplier,
          port_id bigint references port,
          ready_at timestamptz,
          expires_on date,
          act_by timestamptz,
          ashore jsonb,
          missed_call_id bigint references port_call,
          is_open boolean not null generated always as
            (status in ('to_buy', 'to_forward', 'placed', 'shortage')) stored,
          pallets bigint not null generated always as (
            (case when status in ('to_buy', 'to_forward', 'placed') then quantity else received end
              + units_per_pallet - 1) / units_per_pallet) stored,
          foreign key (ship_id, order_id) references supply_order (ship_id, id),
          foreign key (ship_id, call_id) references port_call (ship_id, id),
          check (num_nulls(call_id, supplier_id, port_id, ready_at, expires_on) in (0, 5)),
          check (not is_open or (status = 'shortage') = (call_id is null)),
          check (not is_open or (status in ('to_buy', 'to_forward')) = (act_by is not null)),
          check (not is_open or received = 0),
          check ((status = 'loaded') = (received = quantity)));
        create index open_line_by_ship on line (ship_id, id) where is_open;
        create index line_by_order on line (order_id, id);
        create index line_by_call on line (call_id, id);
        create index line_by_replaced on line (replaces)
        """,
    ),
    rules.goods_reach_their_call,
    rules.goods_outlast_their_call,
    rules.replaced_line_is_closed,
    dropped_rules.closed_line_is_final,
    rules.call_is_within_its_limit,
    rules.order_adds_up,
    jobs_sql.create_calls_table,
    db.step(
      "add_ship_review_at",
      """
        alter table ship add column review_at timestamptz;
        create index ship_by_review on ship (review_at, id) where review_at is not null
        """,
    ),
    // `replaced_line_is_closed` only looks at a line that names another. These make each
    // replacement name one, and the right one.
    db.step(
      "tie_replacement_to_its_order",
      """
        alter table line add constraint line_of_order unique (order_id, id);
        drop index line_by_order;
        alter table line
          add constraint replacement_is_of_same_order
            foreign key (order_id, replaces) references line (order_id, id),
          add constraint replacement_names_a_line check ((cause = 'ordered') = (replaces is null))
        """,
    ),
    dropped_rules.replacements_add_up,
    dropped_rules.line_agrees_with_catalog,
    rules.goods_were_bought,
    db.step(
      "strand_no_placed_goods",
      """
        alter table line
          add constraint placed_goods_are_not_stranded check (status <> 'placed' or ashore is null)
        """,
    ),
    // Proposals that were saved before they could give way needn't wait for a change to their ship.
    db.step(
      "review_proposals_with_stranded_goods",
      """
        update ship set review_at = to_timestamp(0)
        where id in (select ship_id from line where is_open and call_id is not null and ashore is not null)
        """,
    ),
    rules.written_off_goods_are_gone,
    db.step("add_line_hold", "alter table line add column has_hold boolean not null default false"),
    rules.room_is_made_by_moving_proposals,
    // Shortages that were saved before room could be made needn't wait for a change to their ship.
    db.step(
      "review_shortages",
      """
        update ship set review_at = to_timestamp(0)
        where id in (select ship_id from line where status = 'shortage')
        """,
    ),
    // `found` is all that corrections have added to a line's count. Other lines of its order were
    // replaced for those units, and have them as `taken_back`.
    db.step(
      "add_line_recounts",
      """
        alter table line
          add column found bigint not null default 0,
          add column taken_back bigint not null default 0
        """,
    ),
    db_rules.drop("replacements_add_up"),
    rules.replacements_add_up_after_recounts,
    dropped_rules.placed_goods_are_not_taken_back,
    db_rules.drop("closed_line_is_final"),
    rules.closed_line_is_final_but_for_recounts,
    db.step(
      "create_catalog_version",
      "create table catalog (version bigint not null); insert into catalog values (0)",
    ),
    // `catalog_version` is the one that the ship's last replan began with. `replans` counts them,
    // so that reviews.stet can tell one review from the next.
    db.step(
      "add_ship_catalog_version",
      """
        alter table ship
          add column catalog_version bigint not null default 0,
          add column replans bigint not null default 0
        """,
    ),
    db_rules.drop("line_agrees_with_catalog"),
    rules.line_agrees_with_catalog_as_read,
    // Nothing shows who placed the lines that are saved already, so they count as a buyer's.
    db.step(
      "add_line_placed_by_service",
      "alter table line add column placed_by_service boolean not null default false",
    ),
    db_rules.drop("placed_goods_are_not_taken_back"),
    rules.buyers_goods_are_not_taken_back,
  ]
}
