// What both offices read, which is each coming call's loading list, and any line's history.
import error
import json { Json }
import sql { Row }
import server/db { Page, Tx }
import server/http
import server/owned
import server/verbs { Verbs }
import ./access { User }
import ./fields { Paging }
import ./lines { LineView, SavedLine, Status }
import ./port_calls { PortCall, tally_columns }

pub fn add_routes(edit router: http.Router<Text>) {
  router.query("GET /loading-lists", list_loading_lists)
  router.query("GET /calls/:id", show_loading_list)
  router.query("GET /lines", list_lines)
  router.query("GET /lines/:id", show_line)
}

// ## Loading lists

data Heading is Row {
  call: PortCall,
  ship: Text,
  port: Text,
  planned_pallets: Int,
  loaded_pallets: Int,
}

data NamedLine is Row { saved: SavedLine, item: Text, supplier: Text }
data Entry is Json { item: Text, supplier: Text, line: LineView }

data LoadingList is Json {
  call: PortCall,
  ship: Text,
  port: Text,
  planned_pallets: Int,
  loaded_pallets: Int,
  to_load: List<Entry>,
}

fn headings(user: User) -> sql.Rows<Heading> {
  """
    select port_call.*, ship.name as ship, port.name as port, planned_pallets, loaded_pallets
    from {user.calls()}
      join {user.ships()} on ship.id = port_call.ship_id
      join {access.ports()} on port.id = port_call.port_id,
      lateral (select {tally_columns} from {user.lines()} where line.call_id = port_call.id) tally
    """
}

fn loading_list(edit tx: Tx, user: User, heading: Heading) -> LoadingList {
  Heading { call, ship, port, planned_pallets, loaded_pallets } = heading
  rows = tx.all<NamedLine>("""
    select line.*, item.name as item, supplier.name as supplier
    from {user.lines()}
      join {access.items()} on item.id = line.item_id
      join {access.suppliers()} on supplier.id = line.supplier_id
    where line.call_id = {call.id} and line.is_open order by line.id
    """)

  to_load =
    rows.map(row => Entry { item: row.item, supplier: row.supplier, line: row.saved.view() })
  LoadingList { call, ship, port, planned_pallets, loaded_pallets, to_load }
}

data ShipFilter is http.Query { ship_id: Int? = none }

// A call that's over stays listed until each of its lines has a receipt.
fn list_loading_lists(
  user: User,
  edit tx: Tx,
  filter: ShipFilter,
  paging: owned.Wanted<10>,
) -> Page<LoadingList> {
  var rows = headings(user).where("""
    not is_skipped and (
      departs_at > {Clock.now()} or id in (select line.call_id from {user.lines()} where line.is_open))
    """)

  if filter.ship_id is some(ship_id) { rows = rows.where("ship_id = {ship_id}") }
  page = tx.page<Heading>(rows, "arrives_at, id", paging.page())
  Page { items: page.items.map(heading => loading_list(edit tx, user, heading)), next: page.next }
}

fn show_loading_list(user: User, edit tx: Tx, id: Int) -> LoadingList {
  heading = error.found(tx.find<Heading>(headings(user), id))
  loading_list(edit tx, user, heading)
}

// ## Lines

data LineFilter is http.Query {
  ship_id: Int? = none,
  order_id: Int? = none,
  call_id: Int? = none,
  status: List<Status> = [],
}

fn list_lines(user: User, edit tx: Tx, filter: LineFilter, paging: Paging) -> Page<LineView> {
  var rows = user.lines()
  if filter.ship_id is some(ship_id) { rows = rows.where("ship_id = {ship_id}") }
  if filter.order_id is some(order_id) { rows = rows.where("order_id = {order_id}") }
  if filter.call_id is some(call_id) { rows = rows.where("call_id = {call_id}") }
  if not filter.status.is_empty() { rows = rows.where("status = any({filter.status})") }

  page = tx.page<SavedLine>(rows, "id", paging.page())
  Page { items: page.items.map(line => line.view()), next: page.next }
}

fn show_line(user: User, edit tx: Tx, id: Int) -> LineView {
  error.found(tx.find<SavedLine>(user.lines(), id)).view()
}
