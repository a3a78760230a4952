// Who is calling, and which rows they may reach. A statement takes each table from one of these
// functions, so a handler can't forget the rule.
import error
import json { Json }
import keys
import sql { Row }
import server/auth
import server/db { Tx }
import server/http { SignedIn }
import server/row_ids
import server/tables
import server/verbs

pub type Table<T> = sql.Writable<T, sql.Everyone>

// ## Roles

// A storekeeper or a member of the crew belongs to one ship. The others work ashore.
pub table Role | is_aboard: Bool {
  admin        | false
  buyer        | false
  storekeeper  | true
  crew         | true
}

pub Role is Json
pub Role is Row

pub type Duty = manage_fleet | keep_catalog | set_itinerary | order | buy | receive

table has_duty(role: Role, duty: Duty) -> Bool {
  :admin       | _                                       => true
  :buyer       | :keep_catalog or :set_itinerary or :buy => true
  :storekeeper | :set_itinerary or :order or :receive    => true
  :crew        | :receive                                => true
  _            | _                                       => false
}

// ## Callers

// A migration adds this account.
const admin_id = 1

data Account is Row { id: Int, role: Role, ship_id: Int? }

// The admin's token is a setting. Every other is stored, as its hash. The role is left for `admit`
// to read, so the library's own rank is always 0.
pub fn sign_in(request: http.SignInRequest, admin_token: keys.Key) -> auth.SignIn<Text> {
  proof = auth.verify_key("ADMIN_TOKEN", request.bearer(), admin_token) catch e {
    return auth.key_unavailable(e)
  }

  if proof is not none {
    return auth.by_proof_lookup(proof, _ => :found("{admin_id}", 0))
  }

  auth.by_hash(request.bearer(), hash => {
    account = Accounts.whole().find_by_token<Account>("token_hash", hash) else return :unknown
    :found("{account.id}", 0)
  })
}

// Someone who's signed in. Those ashore have no `ship_id`, and see the whole fleet.
pub check User { role: Role, ship_id: Int? }

pub User is verbs.Caller<Text> {
  checks = ["account"]
  fn admit(take by: SignedIn<Text>, _given: (), edit tx: Tx) -> User {
    id = by.id.to_int() else panic("sign_in gives an account's id")
    account = tx.find<Account>(Accounts.rows(), id) else panic("accounts are never deleted")
    User { role: account.role, ship_id: account.ship_id }
  }
}

fn User.must_have(self, duty: Duty) {
  if not has_duty(@role, duty) { fail error.forbidden("That isn't a job for your role.") }
}

// ## Accounts and ships

pub type Accounts {}
Accounts is tables.Shared { name = "account" }

pub type Ships {}
Ships is tables.Shared { name = "ship" }

pub Ships is row_ids.Table {
  Key = Int
  fn column() -> row_ids.Column { Ships.whole().ids_in("id") }
}

pub fn User.accounts_to_manage(self) -> Table<Accounts> {
  @must_have(:manage_fleet)
  Accounts.rows()
}

pub fn User.ships_to_manage(self) -> Table<Ships> {
  @must_have(:manage_fleet)
  Ships.rows()
}

fn User.own_ships(self) -> Table<Ships> {
  own = @ship_id else return Ships.rows()
  Ships.rows().where("id = {own}")
}

pub fn User.ships(self) -> sql.Rows<Ships> { @own_ships().read_only() }

// ## The catalog
// Everyone who's signed in may read it.

pub type Ports {}
Ports is tables.Shared { name = "port" }

pub type Items {}
Items is tables.Shared { name = "item" }

pub type Suppliers {}
Suppliers is tables.Shared { name = "supplier" }

pub type Offers {}
Offers is tables.Shared { name = "offer" }

pub type Lanes {}
Lanes is tables.Shared { name = "lane" }

// It has one row, which counts the changes to offers and lanes.
pub type CatalogVersion {}
CatalogVersion is tables.Shared { name = "catalog" }

pub Ports is row_ids.Table {
  Key = Int
  fn column() -> row_ids.Column { Ports.whole().ids_in("id") }
}

pub Items is row_ids.Table {
  Key = Int
  fn column() -> row_ids.Column { Items.whole().ids_in("id") }
}

pub Suppliers is row_ids.Table {
  Key = Int
  fn column() -> row_ids.Column { Suppliers.whole().ids_in("id") }
}

pub fn ports() -> sql.Rows<Ports> { Ports.rows().read_only() }
pub fn items() -> sql.Rows<Items> { Items.rows().read_only() }
pub fn suppliers() -> sql.Rows<Suppliers> { Suppliers.rows().read_only() }
pub fn offers() -> sql.Rows<Offers> { Offers.rows().read_only() }
pub fn lanes() -> sql.Rows<Lanes> { Lanes.rows().read_only() }
pub fn catalog_version() -> sql.Rows<CatalogVersion> { CatalogVersion.rows().read_only() }

// Permission to change the catalog.
pub check CatalogKeeper {}

pub fn User.keeping_catalog(self) -> CatalogKeeper {
  @must_have(:keep_catalog)
  CatalogKeeper {}
}

pub fn CatalogKeeper.ports(self) -> Table<Ports> { Ports.rows() }
pub fn CatalogKeeper.items(self) -> Table<Items> { Items.rows() }
pub fn CatalogKeeper.suppliers(self) -> Table<Suppliers> { Suppliers.rows() }
pub fn CatalogKeeper.offers(self) -> Table<Offers> { Offers.rows() }
pub fn CatalogKeeper.lanes(self) -> Table<Lanes> { Lanes.rows() }

// A change to an offer or a lane may bear on any ship's plan, so reviews.stet looks at each that
// was made from an earlier version. This touches no ship, so it doesn't wait for a replan.
pub fn CatalogKeeper.have_fleet_reviewed(self, edit tx: Tx) {
  tx.must_change("update {CatalogVersion.rows()} set version = version + 1")
}

// ## A ship's supplies

pub type Calls {}

Calls is tables.Shared {
  name = "port_call"
  fixed = ["ship_id", "port_id"]
}

pub type Orders {}

Orders is tables.Shared {
  name = "supply_order"
  fixed = ["ship_id", "item_id", "quantity"]
}

pub type Lines {}

Lines is tables.Shared {
  name = "line"
  fixed = [
    "ship_id", "order_id", "item_id", "units_per_pallet", "quantity", "cause", "replaces",
    "placed_by_service",
  ]
}

pub fn User.calls(self) -> sql.Rows<Calls> {
  own = @ship_id else return Calls.rows().read_only()
  Calls.rows().where("ship_id = {own}").read_only()
}

pub fn User.orders(self) -> sql.Rows<Orders> {
  own = @ship_id else return Orders.rows().read_only()
  Orders.rows().where("ship_id = {own}").read_only()
}

pub fn User.lines(self) -> sql.Rows<Lines> {
  own = @ship_id else return Lines.rows().read_only()
  Lines.rows().where("ship_id = {own}").read_only()
}

// Permission to change one ship's supplies. The transaction has locked the ship, so what it reads
// through this stays true until it commits. What it read before that may be out of date.
pub check ShipScope { pub readonly ship_id: Int }

fn lock_ship(edit tx: Tx, among: Table<Ships>, ship_id: Int) -> ShipScope {
  locked = tx.one<Int>("select id from {among} where id = {ship_id} for no key update")
  ShipScope { ship_id: error.found(locked) }
}

// Another ship gets 404, as if it didn't exist.
pub fn User.working_on(self, edit tx: Tx, ship_id: Int, duty: Duty) -> ShipScope {
  @must_have(duty)
  lock_ship(edit tx, @own_ships(), ship_id)
}

// The ship that a path such as /lines/7 is about. It only picks a queue, and grants nothing.
pub fn ship_of(collection: Str, id: Int) -> Int? {
  match collection {
    "ships" => id
    "calls" => db.one<Int>("select ship_id from {Calls.rows()} where id = {id}")
    "orders" => db.one<Int>("select ship_id from {Orders.rows()} where id = {id}")
    "lines" => db.one<Int>("select ship_id from {Lines.rows()} where id = {id}")
    else => none
  }
}

// These two have no caller. package.stet lets only reviews.stet use them.
pub fn ships_for_job() -> Table<Ships> { Ships.rows() }

pub fn ship_for_job(edit tx: Tx, ship_id: Int) -> ShipScope {
  lock_ship(edit tx, Ships.rows(), ship_id)
}

pub fn ShipScope.ship(self) -> Table<Ships> { Ships.rows().where("id = {@ship_id}") }
pub fn ShipScope.calls(self) -> Table<Calls> { Calls.rows().restrict_to("ship_id = {@ship_id}") }
pub fn ShipScope.orders(self) -> Table<Orders> { Orders.rows().restrict_to("ship_id = {@ship_id}") }
pub fn ShipScope.lines(self) -> Table<Lines> { Lines.rows().restrict_to("ship_id = {@ship_id}") }
