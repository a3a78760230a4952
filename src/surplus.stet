// When a count goes up, the units that turned out to be aboard are taken back from the lines that
// stood for them.
import error
import sql { Row }
import server/db { Tx }
import ./aboard
import ./line_changes { LineChange }
import ./lines { Details, SavedLine }
import ./loading { Quantity }
import ./planner { Line }

// ## The lines that could give

// Who has placed a line, or any of those that lead to it from the corrected one. It's the `service`
// until a buyer does, and the service can only place the goods that the corrected line left ashore.
type Placer = service | buyer

// A line and the one that it replaces. `was_placed` stays true once it's closed.
data Link is Row { id: Int, replaces: Int, was_placed: Bool, placed_by_service: Bool }

// The corrected line, and all that come from it through any number of replacements, by their ids.
fn descendants(edit tx: Tx, corrected: LineChange) -> Map<Int, Placer> {
  LineChange { ship, saved, line } = corrected

  // Of the lines that have a call, only a proposal has an `act_by`.
  links = tx.all<Link>("""
    select id, replaces, call_id is not null and act_by is null as was_placed, placed_by_service
    from {ship.lines()}
    where order_id = {line.order.id} and id > {saved.id} and replaces is not null order by id
    """)

  // A line is newer than the one that it replaces, so one pass finds them all.
  var placers = Map.of_pairs([(saved.id, Placer.service)])
  for link in links {
    earlier = placers.get(link.replaces) else continue
    placers[link.id] = if link.was_placed and not link.placed_by_service { :buyer } else { earlier }
  }

  placers
}

// Units are taken back from the kinds of line in this order.
type Kind =
  | shortage
  | proposal
  | held_proposal
  | canceled
  | left_on_quay      // It's placed, with the goods that the corrected line left ashore.
  | placed_otherwise  // The count is refused if it gets this far.

// A line that doesn't come from the corrected one has no `placer`.
fn Kind.of(line: SavedLine, placer: Placer?) -> Kind {
  match line.details.terms.status {
    :shortage => :shortage
    :to_buy | :to_forward => if line.is_held() { :held_proposal } else { :proposal }
    :canceled => :canceled
    :placed => if placer == :service { :left_on_quay } else { :placed_otherwise }
    :loaded | :replaced => panic("that line isn't outstanding")
  }
}

// A line of the order that's open or canceled. It `is_own` if it comes from the corrected line.
data Outstanding { saved: SavedLine, is_own: Bool, kind: Kind }

fn Outstanding.units(self) -> Quantity { @saved.details.quantity }

// The lowest is taken back first. All of the corrected line's own come before the order's others,
// even one that a buyer placed, since its goods may be the very ones that were found aboard.
fn Outstanding.rank(self) -> (Bool, Int, Int) { (not @is_own, Int(@kind), -@saved.id) }

fn outstanding(edit tx: Tx, corrected: LineChange) -> List<Outstanding> {
  own = descendants(edit tx, corrected)
  rows = tx.all<SavedLine>("""
    select * from {corrected.ship.lines()}
    where order_id = {corrected.line.order.id} and (is_open or status = 'canceled')
    """)

  rows.map(row => Outstanding {
    saved: row,
    is_own: own.has(row.id),
    kind: Kind.of(row, own.get(row.id)),
  })
}

// ## Taking units back

// The first `count` lines are replaced, and `kept` units of the last of those are still needed.
data Cut { count: Size, kept: Size }

// Returns how to take some units off the front of these lines, or none if they haven't that many.
fn cut(lines: [Outstanding], units: Quantity) -> Cut? {
  claim (result is none) == (lines.sum(line => line.units()) < units)
  claim if result is some(Cut { count, kept }) {
    1 <= count <= lines.size
      and lines[..count].sum(line => line.units()) - kept == units
      and kept < lines[count - 1].units()
  }

  var left: Int = units
  for at, line in lines {
    if line.units() >= left { return Cut { count: at + 1, kept: line.units() - left } }
    left -= line.units()
  }

  none
}

// Rules 8 and 13 of NOTES.md. Nobody would tell a buyer's supplier or carrier, so those goods would
// still come.
fn require_free_to_take(edit tx: Tx, corrected: LineChange, lines: [Outstanding]) {
  guard = aboard.guard(edit tx, corrected.ship)
  for line in lines {
    id = line.saved.id
    guard.check_closing(id)
    if line.kind is :placed_otherwise {
      fail error.conflict(
        "Line {id} is placed for those units. Ask a buyer to call it off and write it off, and then correct the count again.",
        code: "replacement_placed",
      )
    }
  }
}

// Closes lines for the units that were `found`, and returns what's still needed of the last one.
pub fn take_back(edit tx: Tx, corrected: LineChange, found: Quantity) -> Line? {
  ranked = outstanding(edit tx, corrected).sorted_by(line => line.rank())
  Cut { count, kept } = cut(ranked, found) else fail error.conflict(
    "That would put more aboard than was ordered. If another of the order's receipts is too high, correct it first. Otherwise report the extra units to a storekeeper.",
    code: "over_order",
  )

  require_free_to_take(edit tx, corrected, ranked[..count])
  taken = ranked[..count].map(line => line.saved)
  last = taken[count - 1]
  tx.execute("""
    update {corrected.ship.lines()}
    set status = 'replaced', taken_back = quantity - case when id = {last.id} then {kept} else 0 end
    where id = any({taken.map(line => line.id)})
    """)

  quantity = try Quantity.of(kept)
  if not last.is_open {
    // What's left of a canceled line stays canceled, so the planner isn't given it.
    rest = Details { ..last.details, quantity, cause: :count_corrected, replaces: last.id }
    tx.insert(corrected.ship.lines(), rest)
    return none
  }

  line = last.for_planner(corrected.line.order.runs_out_on)
  line.successor(quantity, :count_corrected, line.booking)
}
