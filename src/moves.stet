// Makes room for goods that would be short, by moving proposals to other calls.
part of planner

fn Plan.find_back_from(self, at: Size, is_it: fn(Line) -> Bool) -> Size? {
  @lines.first_items(at + 1).find_last_where(is_it)
}

// Adds pallets that have moved. If the same change has put others of the line there, on the same
// terms, they join those.
fn Plan.join(edit self, part: Line, sibling_at: Size?) {
  require part.booking is some(way) and part.quantity <= @room_for(part.order, way.call_id)

  if sibling_at is some(last)
      and @find_back_from(last, line => line == Line { ..part, quantity: line.quantity })
        is some(at) {
    @replace(at, Line { ..part, quantity: @lines[at].quantity + part.quantity })
  } else {
    @add(part)
  }
}

// Moves some of a proposal's pallets. Those that stay are full ones, and keep their terms.
fn Plan.move(edit self, move: Move, pallets: Int) {
  require 1 <= pallets <= move.line.pallets()

  Move { line, way, .. } = move
  at = @find_back_from(move.at, each => each == line)
    else panic("a move is of one of the plan's lines")

  // A line that isn't saved yet was never proposed to anyone, so it keeps the cause that it has.
  cause: Cause = if line.id is none { line.cause } else { :made_room }
  staying = (line.pallets() - pallets) * line.order.units_per_pallet
  if staying > 0 { @replace(at, line.successor(staying, cause, line.booking)) } else { @remove(at) }
  @join(line.successor(line.quantity - staying, cause, way), move.sibling_at)
}

// Frees as many as it can of the pallets that are `wanted` on a chain's first call, and returns how
// many that was. The last move is made first, so that each has room.
fn Plan.follow(edit self, chain: [Move], wanted: Int) -> Int {
  last = chain.last() else panic("a chain has a move")
  var pallets = min(wanted, @free_pallets(last.way.call_id))
  for move in chain { pallets = min(pallets, move.line.pallets()) }
  for move in reverse chain { @move(move, pallets) }
  pallets
}

// Makes as much room as it can for the pallets that free room would leave a line short of. The
// line's calls then have that as free room too. If that's enough, returns the call that the last of
// it was made on.
fn Plan.make_room(
  edit self,
  line: Line,
  edit search: Search,
  catalog: Catalog,
  now: Moment,
) -> Int? {
  wanted = @calls_for(line, edit search, catalog, now)
  var lacking =
    line.pallets() - wanted.list().sum(position => @free_pallets(search.call_ids[position]))
  while lacking > 0 and not search.stuck.has_all(wanted) {
    // The line is about to take all the free room on its calls, so no proposal may.
    survey = @survey(wanted, edit search, catalog, now)
    way = @best_way(line, survey.open, edit search, catalog, now) else {
      search.stuck = survey.open.complement(search.call_ids.size)
      break
    }

    lacking -= @follow(@chain_from(way.call_id, survey, edit search, catalog, now), lacking)
    if lacking == 0 { return way.call_id }
  }

  none
}

// A line that has no call gets free room, and then any that can be made.
fn Plan.take_turn(edit self, line: Line, edit search: Search, catalog: Catalog, now: Moment) {
  proved require line.booking is none

  last_call_id = @make_room(line, edit search, catalog, now)
  @cover(line, catalog, now, last_call_id)
}

// Returns where the most urgent shortage is that free room, or making some, would ease.
fn Plan.next_to_ease(self, edit search: Search, catalog: Catalog, now: Moment) -> Int? {
  var wanted = BitSet.new()
  for line in @lines {
    if line.booking is none { wanted.add_all(@calls_for(line, edit search, catalog, now)) }
  }

  if wanted.is_empty() { return none }
  open = @survey(BitSet.new(), edit search, catalog, now).open
  search.stuck = open.complement(search.call_ids.size)
  if not wanted.has_any(open) { return none }

  var first: Int? = none
  for at, line in @lines {
    if line.booking is not none { continue }
    if first is some(best) and @lines[best].urgency() <= line.urgency() { continue }
    if @calls_for(line, edit search, catalog, now).has_any(open) { first = at }
  }

  first
}
