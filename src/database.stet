// The tables, and the rules that the database checks before each commit.
import server/db
import server/idempotency_sql

pub type Migrations {}

// At startup the server runs any of these that it hasn't run before. To change a table, add a step
// at the end, and never edit one that has run.
pub Migrations is db.Schema {
  steps = [
    db.app_id("872b9afc86557696"),
    idempotency_sql.create_table,
    db.step(
      "create_ship",
      "create table ship (id bigserial primary key, name text not null unique)",
    ),
    db.step(
      "create_account",
      """
        create table account (
          id bigserial primary key,
          name text not null,
          role text not null,
          ship_id bigint references ship,
          token_hash bytea unique,
          check ((role in ('storekeeper', 'crew')) = (ship_id is not null)));
        insert into account (name, role) values ('admin', 'admin')
        """,
    ),
    db.step(
      "create_catalog",
      """
        create table port (id bigserial primary key, name text not null unique);
        create table item (
          id bigserial primary key,
          name text not null unique,
          units_per_pallet bigint not null check (units_per_pallet > 0));
        create table supplier (
          id bigserial primary key,
          port_id bigint not null references port,
          name text not null,
          unique (port_id, name));
        create table offer (
          item_id bigint not null references item,
          supplier_id bigint not null references supplier,
          lead_hours bigint not null check (lead_hours >= 0),
          shelf_life_days bigint not null check (shelf_life_days >= 0),
          primary key (item_id, supplier_id));
        create table lane (
          from_port_id bigint not null references port,
          to_port_id bigint not null references port,
          transit_hours bigint not null check (transit_hours >= 0),
          primary key (from_port_id, to_port_id))
        """,
    ),
  ]
}
