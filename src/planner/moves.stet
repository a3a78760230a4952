// Makes room for goods that would be short, by moving proposals to other calls.
part of planner

spec fn has_all_of(line: Line, lines: [Line]) -> Bool {
  any each in lines { includes(each, line) }
}

// The move is of a line that may be moved, and is to a call that can load goods that are no worse.
spec fn is_fair(move: Move, calls: Map<Int, Call>) -> Bool {
  move.line.booking is some(booking)
    and may_be_moved(move.line)
    and calls.get(move.way.call_id) is some(call)
    and can_load(call, move.way.goods)
    and useful_until(move.way, move.line.order) >= useful_until(booking, move.line.order)
}

// The line is the part that stays, or the part that moves.
spec fn is_part_of(line: Line, move: Move) -> Bool {
  takes_over(line, move.line) and (line.booking == move.line.booking or line.booking == move.way)
}

fn Plan.find_back_from(self, at: Size, is_it: fn(Line) -> Bool) -> Size? {
  @lines.first_items(at + 1).find_last_where(is_it)
}

// Adds pallets that have moved. If the same change has put others of the line there, on the same
// terms, they join those.
fn Plan.join(edit self, part: Line, sibling_at: Size?) {
  require part.booking is some(way) and part.quantity <= @room_for(part.order, way.call_id)
  proved require part.id is none and is_loadable(part, @calls)
  claim identical(@calls, old @calls)
  claim every each in old @lines { has_all_of(each, @lines) }
  claim every each in @lines { (old @lines).has(each) or includes(each, part) }
  claim every group: Group {
    units_of(@lines, group) == units_of(old @lines, group) + units_for(part, group)
  }

  claim every group: Group {
    every day: Int? {
      booked_of(@lines, group, day)
        == booked_of(old @lines, group, day) + booked_for(part, group, day)
    }
  }

  if sibling_at is some(last)
      and @find_back_from(last, line => line == Line { ..part, quantity: line.quantity })
        is some(at) {
    @replace(at, Line { ..part, quantity: @lines[at].quantity + part.quantity })
  } else {
    @add(part)
  }
}

// Moves some of a proposal's pallets. Those that stay are full ones, and keep their terms.
fn Plan.move(edit self, move: Move, pallets: Int) {
  require 1 <= pallets <= move.line.pallets()
  proved require is_fair(move, @calls)
  claim identical(@calls, old @calls)
  claim every each in old @lines { may_be_moved(each) or has_all_of(each, @lines) }
  claim every each in @lines { (old @lines).has(each) or is_part_of(each, move) }
  claim every group: Group { units_of(@lines, group) == units_of(old @lines, group) }
  claim every group: Group {
    every day: Int? {
      booked_of(@lines, group, day) >= booked_of(old @lines, group, day)
    }
  }

  Move { line, way, .. } = move
  at = @find_back_from(move.at, each => each == line)
    else panic("a move is of one of the plan's lines")

  // A line that isn't saved yet was never proposed to anyone, so it keeps the cause that it has.
  cause: Cause = if line.id is none { line.cause } else { :made_room }
  staying = (line.pallets() - pallets) * line.order.units_per_pallet
  if staying > 0 { @replace(at, line.successor(staying, cause, line.booking)) } else { @remove(at) }
  @join(line.successor(line.quantity - staying, cause, way), move.sibling_at)
}

// Frees as many as it can of the pallets that are `wanted` on a chain's first call, and returns how
// many that was. The last move is made first, so that each has room.
fn Plan.follow(edit self, chain: [Move], wanted: Int) -> Int {
  proved require every move in chain { is_fair(move, @calls) }
  claim identical(@calls, old @calls)
  claim every each in old @lines { may_be_moved(each) or has_all_of(each, @lines) }
  claim every each in @lines {
    (old @lines).has(each) or any move in chain { is_part_of(each, move) }
  }

  claim every group: Group { units_of(@lines, group) == units_of(old @lines, group) }
  claim every group: Group {
    every day: Int? {
      booked_of(@lines, group, day) >= booked_of(old @lines, group, day)
    }
  }

  last = chain.last() else panic("a chain has a move")
  var pallets = min(wanted, @free_pallets(last.way.call_id))
  for move in chain { pallets = min(pallets, move.line.pallets()) }
  for move in reverse chain {
    invariant every each in old @lines { may_be_moved(each) or has_all_of(each, @lines) }

    @move(move, pallets)
  }

  pallets
}

// Makes as much room as it can for the pallets that free room would leave a line short of. The
// line's calls then have that as free room too. If that's enough, returns the call that the last of
// it was made on.
fn Plan.make_room(
  edit self,
  line: Line,
  edit search: Search,
  catalog: Catalog,
  now: Moment,
) -> Int? {
  proved require search.is_right(@calls, catalog, now)
  claim search.is_right(@calls, catalog, now)
  proved require every each in @lines { holds(each, @calls, catalog, now) }
  claim identical(@calls, old @calls)
  claim every each in @lines { holds(each, @calls, catalog, now) }
  claim all_descend_from(@lines, old @lines, @calls, catalog, now)
  claim every group: Group { units_of(@lines, group) == units_of(old @lines, group) }

  // Rule 11 of NOTES.md. For each day, no order has fewer units booked that will last until then.
  claim every group: Group {
    every day: Int? {
      booked_of(@lines, group, day) >= booked_of(old @lines, group, day)
    }
  }

  // Nor has any line moved that the rule protects.
  claim every each in old @lines { may_be_moved(each) or has_all_of(each, @lines) }

  wanted = @possible_calls(line, edit search, catalog, now)
  var lacking =
    line.pallets() - wanted.list().sum(position => @free_pallets(search.call_ids[position]))
  while lacking > 0 and not search.stuck.has_all(wanted) {
    invariant every each in @lines { holds(each, @calls, catalog, now) }
    invariant all_descend_from(@lines, old @lines, @calls, catalog, now)

    // The line is about to take all the free room on its calls, so no proposal may.
    survey = @survey(wanted, edit search, catalog, now)
    way = @best_way(line, survey.open, edit search, catalog, now) else {
      search.stuck = survey.open.complement(search.call_ids.size)
      break
    }

    lacking -= @follow(@chain_from(way.call_id, survey, edit search, catalog, now), lacking)
    if lacking == 0 { return way.call_id }
  }

  none
}

// A line that has no call gets free room, and then any that can be made.
fn Plan.take_turn(edit self, line: Line, edit search: Search, catalog: Catalog, now: Moment) {
  proved require line.booking is none
  proved require search.is_right(@calls, catalog, now)
  claim search.is_right(@calls, catalog, now)
  proved require every each in @lines { holds(each, @calls, catalog, now) }
  claim identical(@calls, old @calls)
  claim every each in @lines { holds(each, @calls, catalog, now) }
  claim all_descend_from(@lines, old @lines + [line], @calls, catalog, now)
  claim every each in old @lines { may_be_moved(each) or has_all_of(each, @lines) }
  claim every group: Group {
    units_of(@lines, group) == units_of(old @lines, group) + units_for(line, group)
  }

  claim every group: Group {
    booked_of(@lines, group, none) >= booked_of(old @lines, group, none)
  }

  last_call_id = @make_room(line, edit search, catalog, now)
  @cover(line, catalog, now, last_call_id)
}

fn Plan.take_turns(edit self, waiting: [Line], edit search: Search, catalog: Catalog, now: Moment) {
  proved require every line in waiting { line.booking is none }
  proved require search.is_right(@calls, catalog, now)
  claim search.is_right(@calls, catalog, now)
  proved require every each in @lines { holds(each, @calls, catalog, now) }
  claim identical(@calls, old @calls)
  claim if waiting.is_empty() { @lines == old @lines }
  claim every each in @lines { holds(each, @calls, catalog, now) }
  claim all_descend_from(@lines, old @lines + waiting, @calls, catalog, now)
  claim every each in old @lines { may_be_moved(each) or has_all_of(each, @lines) }
  claim every group: Group {
    units_of(@lines, group) == units_of(old @lines, group) + units_of(waiting, group)
  }

  claim every group: Group {
    booked_of(@lines, group, none) >= booked_of(old @lines, group, none)
  }

  for line in waiting {
    invariant all_descend_from(@lines, old @lines + waiting, @calls, catalog, now)

    @take_turn(line, edit search, catalog, now)
  }
}

// Returns where the most urgent shortage is that free room, or making some, would ease.
fn Plan.next_to_ease(self, edit search: Search, catalog: Catalog, now: Moment) -> Int? {
  proved require search.is_right(@calls, catalog, now)
  claim search.is_right(@calls, catalog, now)
  claim if result is some(at) { 0 <= at < @lines.size and @lines[at].booking is none }
  claim if result is none { has_no_shortage_to_ease(@lines, @calls, catalog, now) }

  var wanted = BitSet.new()
  for at, line in @lines {
    invariant every each in @lines[..at] {
      each.booking is not none or every call_id, call in @calls {
        if could_take(call_id, call, each, catalog, now) { search.has(wanted, call_id) }
      }
    }

    if line.booking is none {
      wanted.add_all(@possible_calls(line, edit search, catalog, now))
    }
  }

  if wanted.is_empty() { return none }
  open = @survey(BitSet.new(), edit search, catalog, now).open
  search.stuck = open.complement(search.call_ids.size)
  prove every moves: Int {
    every call_id, _ in @calls {
      search.has(open, call_id) or not could_have_room(call_id, moves, @lines, @calls, catalog, now)
    }
  } by {
    no_chain_leaves(self, open, search, moves, catalog, now)
  }

  if not wanted.has_any(open) { return none }

  var first: Int? = none
  for at, line in @lines {
    if line.booking is not none { continue }
    if first is some(best) and @lines[best].urgency() <= line.urgency() { continue }
    if @possible_calls(line, edit search, catalog, now).has_any(open) { first = at }
  }

  first else panic("some shortage wants one of the open calls")
}
