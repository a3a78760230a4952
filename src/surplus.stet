// When a count goes up, the units that turned out to be aboard are taken back from the lines that
// stood for them.
import error
import sql { Row }
import server/db { Tx }
import ./aboard
import ./line_changes { Opened }
import ./lines { Details, SavedLine }
import ./loading { Quantity }
import ./planner { Line }

// A line that's open or canceled. It `is_own` if it comes from the corrected line, through any
// number of replacements. It `is_untouched` if, besides, no buyer has placed any of those. If it's
// placed all the same, it can only have the goods that the corrected line left ashore.
data Outstanding { saved: SavedLine, is_own: Bool, is_untouched: Bool }

fn Outstanding.units(self) -> Quantity { @saved.details.quantity }

// The lowest is taken back first. A line that a buyer had a hand in placing never is, but it comes
// before the order's other lines, since its goods may be the very ones that were found aboard.
fn Outstanding.rank(self) -> (Bool, Int, Int) {
  kind = match @saved.details.terms.status {
    :shortage => 0
    :to_buy | :to_forward => if @saved.is_held() { 2 } else { 1 }
    :canceled => 3
    :placed => if @is_untouched { 4 } else { 5 }
    :loaded | :replaced => panic("that line isn't outstanding")
  }

  (not @is_own, kind, -@saved.id)
}

data Link is Row { id: Int, replaces: Int, placed_by_buyer: Bool }

fn outstanding(edit tx: Tx, corrected: Opened) -> List<Outstanding> {
  Opened { ship, saved, line } = corrected

  // Open or closed, a line has been placed if it has a call and no `act_by`.
  links = tx.all<Link>("""
    select id, replaces, call_id is not null and act_by is null and not placed_by_service as placed_by_buyer
    from {ship.lines()}
    where order_id = {line.order.id} and id > {saved.id} and replaces is not null order by id
    """)

  // A line is newer than the one that it replaces, so one pass finds them all.
  var own = Set.of([saved.id]), untouched = Set.of([saved.id])
  for link in links {
    if own.has(link.replaces) { own.add(link.id) }
    if untouched.has(link.replaces) and not link.placed_by_buyer { untouched.add(link.id) }
  }

  rows = tx.all<SavedLine>("""
    select * from {ship.lines()} where order_id = {line.order.id} and (is_open or status = 'canceled')
    """)

  rows.map(row => Outstanding {
    saved: row,
    is_own: own.has(row.id),
    is_untouched: untouched.has(row.id),
  })
}

// The first `count` lines are replaced, and `kept` units of the last of those are still needed.
data Cut { count: Size, kept: Size }

// Returns how to take some units off the front of these lines, or none if they haven't that many.
fn cut(lines: [Outstanding], units: Quantity) -> Cut? {
  claim (result is none) == (lines.sum(line => line.units()) < units)
  claim if result is some(Cut { count, kept }) {
    1 <= count <= lines.size
      and lines[..count].sum(line => line.units()) - kept == units
      and kept < lines[count - 1].units()
  }

  var left: Int = units
  for at, line in lines {
    if line.units() >= left { return Cut { count: at + 1, kept: line.units() - left } }
    left -= line.units()
  }

  none
}

// Rules 8 and 13 of NOTES.md. Nobody would tell a buyer's supplier or carrier, so those goods would
// still come.
fn require_free_to_take(edit tx: Tx, corrected: Opened, lines: [Outstanding]) {
  guard = aboard.guard(edit tx, corrected.ship)
  for line in lines {
    id = line.saved.id
    guard.check_closing(id)
    if line.saved.details.terms.status is :placed and not line.is_untouched {
      fail error.conflict(
        "Line {id} is placed for those units. Ask a buyer to call it off and write it off, and then correct the count again.",
        code: "replacement_placed",
      )
    }
  }
}

// Closes lines for the units that were `found`, and returns what's still needed of the last one.
pub fn take_back(edit tx: Tx, corrected: Opened, found: Quantity) -> Line? {
  ranked = outstanding(edit tx, corrected).sorted_by(line => line.rank())
  Cut { count, kept } = cut(ranked, found) else fail error.conflict(
    "That would put more aboard than was ordered. If another of the order's receipts is too high, correct it first. Otherwise report the extra units to a storekeeper.",
    code: "over_order",
  )

  require_free_to_take(edit tx, corrected, ranked[..count])
  taken = ranked[..count].map(line => line.saved)
  last = taken[count - 1]
  tx.execute("""
    update {corrected.ship.lines()}
    set status = 'replaced', taken_back = quantity - case when id = {last.id} then {kept} else 0 end
    where id = any({taken.map(line => line.id)})
    """)

  quantity = try Quantity.of(kept)
  if not last.is_open {
    // What's left of a canceled line stays canceled, so the planner isn't given it.
    rest = Details { ..last.details, quantity, cause: :count_corrected, replaces: last.id }
    tx.insert(corrected.ship.lines(), rest)
    return none
  }

  line = last.for_planner(corrected.line.order.runs_out_on)
  line.successor(quantity, :count_corrected, line.booking)
}
