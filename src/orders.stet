// Storekeepers order goods, and both offices follow each order.
import error
import json { Json }
import sql { Row }
import time { Date }
import server/db { Page, Tx }
import server/http { Created }
import server/row
import server/verbs { Verbs }
import ./aboard
import ./access { User }
import ./catalog
import ./fields { NoFields, Paging }
import ./lines { LineView }
import ./loading { Quantity }
import ./planner { Line }
import ./planning
import ./sourcing { Order }

pub fn add_routes(edit router: http.Router<Text>) {
  router.query("GET /orders", list_orders)
  router.query("GET /orders/:id", show_order)
  router.change("POST /ships/:ship_id/orders", add_order)
  router.change("PATCH /orders/:id", move_run_out)
  router.change("POST /orders/:id/cancel", cancel_order)
}

// Each change replans all of a ship's open lines, so this bounds its work.
const max_open_lines = 5_000

// The last four add up to `quantity`.
data OrderView is Json, Row {
  id: Int,
  ship_id: Int,
  item_id: Int,
  runs_out_on: Date,
  quantity: Int,
  received: Int,
  planned: Int,
  short: Int,
  canceled: Int,
}

fn order_views(user: User) -> sql.Rows<OrderView> {
  """
    select supply_order.*, totals.* from {user.orders()}, lateral (
      select
        coalesce(sum(line.received), 0)::bigint as received,
        coalesce(sum(line.quantity) filter (where line.is_open and line.call_id is not null), 0)::bigint
          as planned,
        coalesce(sum(line.quantity) filter (where line.status = 'shortage'), 0)::bigint as short,
        coalesce(sum(line.quantity) filter (where line.status = 'canceled'), 0)::bigint as canceled
      from {user.lines()} where line.order_id = supply_order.id
    ) totals
    """
}

data OrderFilter is http.Query { ship_id: Int? = none }

fn list_orders(user: User, edit tx: Tx, filter: OrderFilter, paging: Paging) -> Page<OrderView> {
  var rows = order_views(user)
  if filter.ship_id is some(ship_id) { rows = rows.where("ship_id = {ship_id}") }
  tx.page<OrderView>(rows, "id", paging.page())
}

fn show_order(user: User, edit tx: Tx, id: Int) -> OrderView {
  error.found(tx.find<OrderView>(order_views(user), id))
}

fn check_run_out(runs_out_on: Date) {
  error.check(
    not runs_out_on.is_before(time.date(Clock.now())),
    "The run-out date has passed. Give the last day on which the goods would help.",
  )
}

data NewOrder is Json { item_id: Int, quantity: Quantity, runs_out_on: Date }
data Changed is Json { order: OrderView, new_lines: List<LineView> }

fn add_order(user: User, edit tx: Tx, ship_id: Int, new: NewOrder) -> Created<Changed> {
  claim if succeeds { planning.ended_with_replan() }

  ship = user.working_on(edit tx, ship_id, :order)
  NewOrder { item_id, quantity, runs_out_on } = new
  check_run_out(runs_out_on)
  units_per_pallet = catalog.find_item(edit tx, item_id).units_per_pallet

  open = row.required(tx.one<Int>("select count(*) from {ship.lines()} where is_open"))
  if open >= max_open_lines {
    fail error.conflict("A ship may have {max_open_lines} open lines.", code: "too_many_lines")
  }

  id = row.required(tx.execute_one<Int>("""
    insert into {ship.orders()} (ship_id, item_id, quantity, runs_out_on)
    values ({ship_id}, {item_id}, {quantity}, {runs_out_on}) returning id
    """))

  order = Order { id, item_id, units_per_pallet, runs_out_on }
  new_lines = planning.replan_and_save(edit tx, ship, Line { order, quantity, cause: :ordered })
  Created(Changed { order: show_order(user, edit tx, id), new_lines })
}

data RunOut is Json { runs_out_on: Date }

fn move_run_out(user: User, edit tx: Tx, id: Int, new: RunOut) -> Changed {
  claim if succeeds { planning.ended_with_replan() }

  ship_id = show_order(user, edit tx, id).ship_id
  ship = user.working_on(edit tx, ship_id, :order)
  check_run_out(new.runs_out_on)
  tx.must_change("update {ship.orders()} set runs_out_on = {new.runs_out_on} where id = {id}")
  new_lines = planning.replan_and_save(edit tx, ship)
  Changed { order: show_order(user, edit tx, id), new_lines }
}

// Cancels whatever hasn't come aboard.
fn cancel_order(user: User, edit tx: Tx, id: Int, _: NoFields) -> Changed {
  claim if succeeds { planning.ended_with_replan() }

  ship_id = show_order(user, edit tx, id).ship_id
  ship = user.working_on(edit tx, ship_id, :order)
  guard = aboard.guard(edit tx, ship)
  canceled = tx.execute_all<Int>(
    "update {ship.lines()} set status = 'canceled' where order_id = {id} and is_open returning id"
  )

  for line_id in canceled.sorted() { guard.check_closing(line_id) }
  new_lines = planning.replan_and_save(edit tx, ship)
  Changed { order: show_order(user, edit tx, id), new_lines }
}
