// No route can break the database's rules, so these tests write to it directly.
import keys { KeyChecks }
import sql
import server/scenarios
import server/test_db
import ./march
import ./scenes { with_voyage }

with scenarios, Keys, KeyChecks = scenes.test_keys()

fn name_in(message: Str) -> Text {
  (_, constraint) = message.cut_text("(violates ")
  if constraint is some(name) {
    name.trim_suffix(")")
  } else {
    message.trim_prefix("it broke the rule ")
  }
}

// Runs the statements in one transaction, and returns the name of the rule or constraint that
// refused it. Compare the whole name, since some begin with that of a rule that was dropped.
fn complaint(statements: [Sql]) -> Text {
  with db.Pool = db.new_pool(), db.Db = test_db.of_scene() {
    db.transaction(
      tx => for statement in statements { tx.execute(db.unchecked(copy statement)) }
    ) catch e {
      return name_in(e.operator_message())
    }
  }

  "saved"
}

fn breaks(rule: Str, statement: Sql) -> Bool { complaint([statement]) == rule }

test "the database refuses goods that can't reach their call, or that expire first" {
  with_voyage(ship => {
    _ = ship.order(50)
    reach = "goods_reach_their_call"
    expect breaks(reach, "update port_call set is_skipped = true where id = 1")
    expect breaks(reach, "update line set ready_at = '2027-03-03T18:00Z'")
    expect breaks(reach, "update line set call_id = 2")
    expect breaks("goods_outlast_their_call", "update line set expires_on = '2027-03-02'")
    expect complaint(["update line set expires_on = '2027-03-03'"]) == "saved"
    expect breaks(
      "goods_outlast_their_call",
      "update port_call set departs_at = '2027-03-04T00:00Z' where id = 1",
    )
  })
}

test "the database refuses too many pallets, and an order that doesn't add up" {
  with_voyage(ship => {
    _ = ship.order(41)
    expect breaks("call_is_within_its_limit", "update port_call set pallet_limit = 4")
    expect breaks("call_is_within_its_limit", "update line set units_per_pallet = 4")
    expect complaint(["update port_call set pallet_limit = 5"]) == "saved"
    expect breaks("order_adds_up", "update line set status = 'replaced'")
    expect breaks("order_adds_up", "delete from line")
  })
}

test "the database never has a line and its replacement both open" {
  with_voyage(ship => {
    _ = ship.order(50)
    add_replacement: Sql = """
      insert into line (ship_id, order_id, item_id, units_per_pallet, quantity, cause, replaces, status)
      values (1, 1, 1, 10, 20, 'over_limit', 1, 'shortage')
      """

    shrink: Sql = "update line set quantity = 30 where id = 1"
    expect complaint([shrink, add_replacement]) == "replaced_line_is_closed"

    close: Sql = "update line set status = 'replaced', received = 30 where id = 1"
    expect complaint([close, add_replacement]) == "saved"
    expect breaks(
      "closed_line_is_final_but_for_recounts",
      """
        update line set status = 'to_buy', received = 0, quantity = 30 where id = 1
        """,
    )
  })
}

// Changes an order's first line, which has its number, and deletes the others so that it adds up.
fn complaint_at_undoing(id: Int, status: Str, received: Int) -> Text {
  complaint([
    "delete from line where order_id = {id} and replaces is not null",
    """
      update line set status = {status}, received = {received}, found = greatest({received} - received, 0)
      where id = {id}
      """,
  ])
}

test "the database lets nothing about a replaced line change but a receipt's count" {
  with_voyage(ship => {
    _ = (ship.order(30), ship.order(30), ship.buy(1), ship.buy(2))
    _ = ship.buyer.post("/lines/2/write-off", "")
    scenes.skip_to(march.at(3, 9))
    _ = ship.receive(1, 20, "lost")
    rule = "closed_line_is_final_but_for_recounts"
    expect breaks(rule, "update line set expires_on = expires_on + 1 where id = 1")
    expect complaint_at_undoing(1, "canceled", 20) == rule
    expect complaint_at_undoing(1, "placed", 0) == rule
    expect complaint_at_undoing(2, "loaded", 30) == rule
  })
}

test "the database takes back only units that were found, and none that a buyer placed" {
  with_voyage(ship => {
    _ = (ship.order(30), ship.buy(1))
    scenes.skip_to(march.at(3, 9))
    _ = ship.receive(1, 20, "lost")
    raise: Sql = "update line set status = 'loaded', received = 30, found = 10 where id = 1"
    take_back: Sql = "update line set status = 'replaced', taken_back = 10 where id = 2"
    expect breaks("order_adds_up", raise) and breaks("order_adds_up", take_back)
    expect complaint([raise, "update line set status = 'replaced' where id = 2"])
      == "replacements_add_up_after_recounts"
    expect complaint(["update line set status = 'loaded', received = 30 where id = 1", take_back])
      == "replacements_add_up_after_recounts"

    place: Sql = "update line set status = 'placed', act_by = null where id = 2"
    expect complaint([place, raise, take_back]) == "buyers_goods_are_not_taken_back"
    expect complaint([raise, take_back]) == "saved"
  })
}

test "the database doesn't let a canceled line be received, or opened again" {
  with_voyage(ship => {
    _ = (ship.order(30), ship.keeper.post("/orders/1/cancel", ""))
    expect complaint_at_undoing(1, "to_buy", 0) == "closed_line_is_final_but_for_recounts"
    expect complaint_at_undoing(1, "loaded", 30) == "closed_line_is_final_but_for_recounts"
  })
}

// Closes line 2, and adds a shortage of its 50 units.
fn complaint_at_replacing(cause: Str, replaces: Int?) -> Text {
  complaint([
    "update line set status = 'replaced' where id = 2",
    """
      insert into line (ship_id, order_id, item_id, units_per_pallet, quantity, cause, replaces, status)
      values (1, 1, 1, 10, 50, {cause}, {replaces}, 'shortage')
      """,
  ])
}

test "the database refuses a replacement that names no line, or the wrong one" {
  with_voyage(ship => {
    // Order 1 has lines 1 and 2, and order 2 has line 3. Line 1 is then replaced.
    _ = (ship.order(150), ship.order(50), ship.keeper.post("/calls/1/skip", ""))
    expect complaint_at_replacing("over_limit", none) == "replacement_names_a_line"
    expect complaint_at_replacing("ordered", none) == "replacements_add_up_after_recounts"
    expect complaint_at_replacing("over_limit", 1) == "replacements_add_up_after_recounts"
    expect complaint_at_replacing("over_limit", 3) == "replacement_is_of_same_order"
    expect complaint_at_replacing("over_limit", 2) == "saved"
  })
}

// Replaces the one open line with a copy of itself, after making this change to the copy.
fn complaint_at_copying(change: Sql, cause: Str = "over_limit") -> Text {
  complaint([
    "create temporary table twin on commit drop as select * from line where is_open",
    change,
    "update line set status = 'replaced' where is_open",
    """
      insert into line (
        ship_id, order_id, item_id, units_per_pallet, quantity, cause, replaces, status,
        call_id, supplier_id, port_id, ready_at, expires_on, act_by, ashore)
      select ship_id, order_id, item_id, units_per_pallet, quantity, {cause}, id, status,
        call_id, supplier_id, port_id, ready_at, expires_on, act_by, ashore
      from twin
      """,
  ])
}

fn expect_copy_breaks(rule: Str, changes: [Sql]) {
  for change in changes { expect complaint_at_copying(copy change) == rule }
}

test "the database refuses a new line that the catalog doesn't bear out" {
  with_voyage(ship => {
    _ = (ship.order(30), ship.buyer.post("/items", `{"name":"Tea","units_per_pallet":10}`))
    expect_copy_breaks("line_agrees_with_catalog_as_read", [
      "update twin set item_id = 2",
      "update twin set units_per_pallet = 30",
      "update twin set supplier_id = 2",
      "update twin set act_by = act_by + interval '1 second'",
      "update twin set expires_on = expires_on + 1",
      "delete from offer where supplier_id = 1",
    ])

    expect_copy_breaks("goods_were_bought", ["update twin set status = 'placed', act_by = null"])

    expect complaint_at_copying("update twin set expires_on = expires_on - 1") == "saved"
  })
}

test "a proposal whose offer went during its replan is saved, and then reviewed" {
  with_voyage(ship => {
    _ = ship.order(30)
    withdraw: Sql = """
      with gone as (delete from offer where supplier_id = 1) update catalog set version = version + 1
      """

    expect complaint_at_copying(withdraw) == "saved"
    scenarios.wait(2s)
    expect ship.open_lines() == "to_buy 30 at 2"
  })
}

test "the database refuses bought goods that move without a lane, or get fresher" {
  with_voyage(ship => {
    _ = (ship.order(30), ship.buy(1))
    expect_copy_breaks("goods_were_bought", [
      "update twin set call_id = 2, port_id = 2",
      "update twin set ready_at = ready_at - interval '1 second'",
      "update twin set expires_on = expires_on + 1",
    ])

    expect_copy_breaks("placed_goods_are_not_stranded", ["update twin set ashore = to_jsonb(1)"])

    expect scenes.new_lines(ship.keeper.post("/calls/1/skip", "")) == "to_forward 30 at 3"
    expect_copy_breaks("line_agrees_with_catalog_as_read", [
      "update twin set call_id = 2, port_id = 2",
      "update twin set act_by = act_by + interval '1 second'",
      "update twin set ready_at = ready_at - interval '1 second'",
      "update twin set expires_on = expires_on + 1",
      "update twin set ashore = null",
    ])

    expect_copy_breaks("goods_were_bought", [
      "update twin set status = 'placed', act_by = null, ashore = null",
    ])

    expect_copy_breaks("goods_were_bought", [
      "update twin set ashore = jsonb_set(ashore, array['ready_at'], to_jsonb(text '2027-03-02T00:00Z'))",
    ])

    expect complaint_at_copying("update twin set ready_at = ready_at + interval '1 hour'")
      == "saved"
  })
}

// Replaces line 1, which is placed, with one that says that its goods were written off.
fn complaint_at_writing_off(status: Str, is_ashore: Bool) -> Text {
  complaint([
    "update line set status = 'replaced' where id = 1",
    """
      insert into line (
        ship_id, order_id, item_id, units_per_pallet, quantity, cause, replaces, status,
        call_id, supplier_id, port_id, ready_at, expires_on, act_by, ashore)
      select ship_id, order_id, item_id, units_per_pallet, quantity, 'written_off', id, {status},
        call_id, supplier_id, port_id, ready_at, expires_on,
        case when {status} = 'to_buy' then ready_at - interval '1 day' end,
        case when {is_ashore} then to_jsonb(line) end
      from line where id = 1
      """,
  ])
}

test "the database refuses a line that keeps goods that were written off" {
  with_voyage(ship => {
    _ = (ship.order(30), ship.buy(1))
    expect complaint_at_writing_off("placed", is_ashore: false) == "written_off_goods_are_gone"
    expect complaint_at_writing_off("to_buy", is_ashore: true) == "written_off_goods_are_gone"
    expect complaint_at_writing_off("to_buy", is_ashore: false) == "saved"
  })
}

fn refuses_as_making_room(change: Sql) -> Bool {
  complaint_at_copying(copy change, "made_room") == "room_is_made_by_moving_proposals"
}

test "the database refuses room that's made from a held or placed line, or at its order's cost" {
  with_voyage(ship => {
    _ = ship.order(30)
    expect refuses_as_making_room("update line set has_hold = true")
    expect refuses_as_making_room("update line set status = 'placed', act_by = null")
    expect refuses_as_making_room("update twin set expires_on = '2027-03-08'")
    expect refuses_as_making_room("""
      update twin set status = 'shortage', call_id = null, supplier_id = null, port_id = null,
        ready_at = null, expires_on = null, act_by = null
      """)

    expect complaint_at_copying("update twin set expires_on = '2027-03-09'", "made_room") == "saved"
  })
}
