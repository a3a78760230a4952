// What the shore office knows, which is who sells what in each port, and how long freight takes.
import error
import json { Json }
import sql { Row }
import server/db { Page, Tx }
import server/http { Created }
import server/row_ids { Id }
import server/verbs { Verbs }
import ./access { Items, Ports, Suppliers, User }
import ./fields { Name, NoFields, Paging, name_taken }
import ./loading { Quantity }
import ./sourcing { Days, Hours }

pub fn add_routes(edit router: http.Router<Text>) {
  router.query("GET /ports", list_ports)
  router.change("POST /ports", add_port)
  router.query("GET /items", list_items)
  router.change("POST /items", add_item)
  router.query("GET /suppliers", list_suppliers)
  router.change("POST /suppliers", add_supplier)
  router.query("GET /offers", list_offers)
  router.change("PUT /suppliers/:supplier_id/offers/:item_id", set_offer)
  router.change("DELETE /suppliers/:supplier_id/offers/:item_id", withdraw_offer)
  router.query("GET /lanes", list_lanes)
  router.change("PUT /lanes/:from_port_id/:to_port_id", set_lane)
  router.change("DELETE /lanes/:from_port_id/:to_port_id", close_lane)
}

// ## Ports

data NewPort is Json { name: Name }
data Port is Json, Row { id: Id<Ports>, name: Text }

pub fn require_port(edit tx: Tx, id: Int) {
  if tx.find<Port>(access.ports(), id) is none { fail error.not_found("There's no such port.") }
}

fn list_ports(_: User, edit tx: Tx, paging: Paging) -> Page<Port> {
  tx.page<Port>(access.ports(), "id", paging.page())
}

fn add_port(user: User, edit tx: Tx, new: NewPort) -> Created<Port> {
  added = tx.execute_one<Port>("""
    insert into {user.keeping_catalog().ports()} (name) values ({new.name})
    on conflict (name) do nothing returning *
    """)

  Created(added else fail name_taken())
}

// ## Items

data NewItem is Json { name: Name, units_per_pallet: Quantity }
pub data Item { id: Id<Items>, name: Text, units_per_pallet: Quantity }
Item is Json, Row

pub fn find_item(edit tx: Tx, id: Int) -> Item {
  tx.find<Item>(access.items(), id) else fail error.not_found("There's no such item.")
}

fn list_items(_: User, edit tx: Tx, paging: Paging) -> Page<Item> {
  tx.page<Item>(access.items(), "id", paging.page())
}

fn add_item(user: User, edit tx: Tx, new: NewItem) -> Created<Item> {
  added = tx.execute_one<Item>("""
    insert into {user.keeping_catalog().items()} (name, units_per_pallet)
    values ({new.name}, {new.units_per_pallet})
    on conflict (name) do nothing returning *
    """)

  Created(added else fail name_taken())
}

// ## Suppliers

data NewSupplier is Json { name: Name, port_id: Int }
pub data Supplier { id: Id<Suppliers>, name: Text, port_id: Int }
Supplier is Json, Row

pub fn find_supplier(edit tx: Tx, id: Int) -> Supplier {
  tx.find<Supplier>(access.suppliers(), id) else fail error.not_found("There's no such supplier.")
}

fn list_suppliers(_: User, edit tx: Tx, paging: Paging) -> Page<Supplier> {
  tx.page<Supplier>(access.suppliers(), "id", paging.page())
}

fn add_supplier(user: User, edit tx: Tx, new: NewSupplier) -> Created<Supplier> {
  keeper = user.keeping_catalog()
  require_port(edit tx, new.port_id)
  added = tx.execute_one<Supplier>("""
    insert into {keeper.suppliers()} (name, port_id) values ({new.name}, {new.port_id})
    on conflict (port_id, name) do nothing returning *
    """)

  Created(added else fail name_taken())
}

// ## Offers

data Terms is Json { lead_hours: Hours, shelf_life_days: Days }
data Offer is Json, Row { supplier_id: Int, item_id: Int, lead_hours: Hours, shelf_life_days: Days }

fn list_offers(_: User, edit tx: Tx, paging: Paging) -> Page<Offer> {
  tx.page<Offer>(access.offers(), "item_id, supplier_id", paging.page())
}

fn set_offer(user: User, edit tx: Tx, supplier_id: Int, item_id: Int, terms: Terms) {
  keeper = user.keeping_catalog()
  _ = find_supplier(edit tx, supplier_id)
  _ = find_item(edit tx, item_id)
  tx.execute("""
    insert into {keeper.offers()} (supplier_id, item_id, lead_hours, shelf_life_days)
    values ({supplier_id}, {item_id}, {terms.lead_hours}, {terms.shelf_life_days})
    on conflict (item_id, supplier_id)
    do update set lead_hours = excluded.lead_hours, shelf_life_days = excluded.shelf_life_days
    """)

  keeper.have_fleet_reviewed(edit tx)
}

fn withdraw_offer(user: User, edit tx: Tx, supplier_id: Int, item_id: Int, _: NoFields) {
  keeper = user.keeping_catalog()
  tx.must_change(
    "delete from {keeper.offers()} where supplier_id = {supplier_id} and item_id = {item_id}"
  )

  keeper.have_fleet_reviewed(edit tx)
}

// ## Freight lanes

data Transit is Json { transit_hours: Hours }
data Lane is Json, Row { from_port_id: Int, to_port_id: Int, transit_hours: Hours }

fn list_lanes(_: User, edit tx: Tx, paging: Paging) -> Page<Lane> {
  tx.page<Lane>(access.lanes(), "from_port_id, to_port_id", paging.page())
}

fn set_lane(user: User, edit tx: Tx, from_port_id: Int, to_port_id: Int, transit: Transit) {
  keeper = user.keeping_catalog()
  error.check(from_port_id != to_port_id, "A lane joins two different ports.")
  require_port(edit tx, from_port_id)
  require_port(edit tx, to_port_id)
  tx.execute("""
    insert into {keeper.lanes()} (from_port_id, to_port_id, transit_hours)
    values ({from_port_id}, {to_port_id}, {transit.transit_hours})
    on conflict (from_port_id, to_port_id) do update set transit_hours = excluded.transit_hours
    """)

  keeper.have_fleet_reviewed(edit tx)
}

fn close_lane(user: User, edit tx: Tx, from_port_id: Int, to_port_id: Int, _: NoFields) {
  keeper = user.keeping_catalog()
  tx.must_change(
    "delete from {keeper.lanes()} where from_port_id = {from_port_id} and to_port_id = {to_port_id}"
  )

  keeper.have_fleet_reviewed(edit tx)
}
