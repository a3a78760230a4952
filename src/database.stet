// The tables, and the rules that the database checks before each commit.
import server/db
import server/db_rules
import server/idempotency_sql

const is_only_call_then: Literal = """
  new.is_skipped or not exists (
    select 1 from port_call other
    where other.ship_id = new.ship_id and other.id <> new.id and not other.is_skipped
      and other.arrives_at < new.departs_at and other.departs_at > new.arrives_at)
  """

const calls_overlap: Literal = "The ship has another call at that time."

pub type Migrations {}

// At startup the server runs any of these that it hasn't run before. To change a table, add a step
// at the end, and never edit one that has run.
pub Migrations is db.Schema {
  steps = [
    db.app_id("872b9afc86557696"),
    idempotency_sql.create_table,
    db.step(
      "create_ship",
      "create table ship (id bigserial primary key, name text not null unique)",
    ),
    db.step(
      "create_account",
      """
        create table account (
          id bigserial primary key,
          name text not null,
          role text not null,
          ship_id bigint references ship,
          token_hash bytea unique,
          check ((role in ('storekeeper', 'crew')) = (ship_id is not null)));
        insert into account (name, role) values ('admin', 'admin')
        """,
    ),
    db.step(
      "create_catalog",
      """
        create table port (id bigserial primary key, name text not null unique);
        create table item (
          id bigserial primary key,
          name text not null unique,
          units_per_pallet bigint not null check (units_per_pallet > 0));
        create table supplier (
          id bigserial primary key,
          port_id bigint not null references port,
          name text not null,
          unique (port_id, name));
        create table offer (
          item_id bigint not null references item,
          supplier_id bigint not null references supplier,
          lead_hours bigint not null check (lead_hours >= 0),
          shelf_life_days bigint not null check (shelf_life_days >= 0),
          primary key (item_id, supplier_id));
        create table lane (
          from_port_id bigint not null references port,
          to_port_id bigint not null references port,
          transit_hours bigint not null check (transit_hours >= 0),
          primary key (from_port_id, to_port_id))
        """,
    ),
    db.step(
      "create_port_call",
      """
        create table port_call (
          id bigserial primary key,
          ship_id bigint not null references ship,
          port_id bigint not null references port,
          arrives_at timestamptz not null,
          departs_at timestamptz not null check (departs_at > arrives_at),
          pallet_limit bigint not null check (pallet_limit >= 0),
          is_skipped boolean not null default false,
          unique (ship_id, id));
        create index call_by_departure on port_call (ship_id, departs_at)
        """,
    ),
    db_rules.on_insert("new_call_has_no_overlap", "port_call", is_only_call_then, calls_overlap),
    db_rules.on_update("moved_call_has_no_overlap", "port_call", is_only_call_then, calls_overlap),
  ]
}
