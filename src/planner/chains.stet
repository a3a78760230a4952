// Finds the chains of moves that would make room on a full call. It changes nothing in the plan.
part of planner

fn Line.is_movable(self) -> Bool { not @is_held and @booking?.step is some(:to_buy(_)) }

// ## Where a line may go

// All that decides which calls a line may go to. Many lines are alike in this.
data Need { order: Order, ashore: Goods?, missed_call_id: Int?, last_day: Int? }

// A line that has a call may only leave it for goods that last as long.
fn Line.need(self) -> Need {
  last_day = @booking.map(booking => lasts_until(booking, @order))
  Need {
    // An order's id has no bearing on where its lines may go. With the same id, orders that are
    // otherwise alike share one answer in `Search.calls_by_need`.
    order: Order { ..@order, id: 0 },
    ashore: @ashore,
    missed_call_id: @missed_call_id,
    last_day,
  }
}

// What one replan has found out so far. Here a set of calls has their positions in `call_ids`.
type Search {
  call_ids: List<Int>,
  positions: Map<Int, Size>,
  calls_by_need: Map<Need, BitSet> = Map(),

  // No room can be made on these, until a proposal gives way. It saves a survey for each shortage.
  stuck: BitSet,
}
  claim every call_id, position in @positions { @call_ids.get(position) == call_id }

spec fn Search.has(self, calls: BitSet, call_id: Int) -> Bool {
  @positions.get(call_id) is some(position) and calls.has(position)
}

spec fn meets(need: Need, call_id: Int, call: Call, catalog: Catalog, now: Moment) -> Bool {
  need.missed_call_id != call_id
    and can_supply_until(need.last_day, catalog, need.ashore, call, need.order, now)
}

// It knows of all these calls, and no answer that it has kept leaves one out.
spec fn Search.is_right(self, calls: Map<Int, Call>, catalog: Catalog, now: Moment) -> Bool {
  (every call_id, _ in calls { @positions.has(call_id) }) and every need, known in @calls_by_need {
    every call_id, call in calls {
      if meets(need, call_id, call, catalog, now) { @has(known, call_id) }
    }
  }
}

fn Search.new(calls: Map<Int, Call>) -> Search {
  claim result.calls_by_need.is_empty()
    and every call_id, _ in calls { result.positions.has(call_id) }

  call_ids = calls.keys()
  var positions = Map<Int, Size>()
  for position, call_id in call_ids { positions[call_id] = position }
  Search { call_ids, positions, stuck: BitSet.new() }
}

fn Search.position(self, call_id: Int) -> Size {
  @positions.get(call_id) else panic("a booking is for one of the plan's calls")
}

// The calls that a line may go to, whether or not they have room.
fn Plan.possible_calls(
  self,
  line: Line,
  edit search: Search,
  catalog: Catalog,
  now: Moment,
) -> BitSet {
  proved require search.is_right(@calls, catalog, now)
  claim search.is_right(@calls, catalog, now)
  claim identical(search.positions, old search.positions)
  claim every call_id, call in @calls {
    if could_go(line, call_id, call, catalog, now) { search.has(result, call_id) }
  }

  need = line.need()
  if search.calls_by_need.get(need) is some(known) { return known }

  Need { order, ashore, missed_call_id, last_day } = need
  var calls = BitSet.new()
  for position, call_id in search.call_ids {
    invariant every earlier, its_id in search.call_ids[..position] {
      if @calls.get(its_id) is some(call) and meets(need, its_id, call, catalog, now) {
        calls.has(earlier)
      }
    }

    if call_id != missed_call_id
        and catalog.has_way(last_day, ashore, call_id, @call(call_id), order, now) {
      calls.add(position)
    }
  }

  search.calls_by_need[need] = calls
  calls
}

// The way is one that today's rules offer the line. If it has a booking, the way's goods are of use
// for as long.
spec fn is_way_for(
  line: Line,
  way: Booking,
  calls: Map<Int, Call>,
  catalog: Catalog,
  now: Moment,
) -> Bool {
  calls.get(way.call_id) is some(call)
    and serves(call, way.goods, line.order)
    and can_be_met(way, catalog, line.ashore, call, line.order, now)
    and is_sourced(way, catalog, line.ashore, line.order, now)
    and if line.booking is some(booking) {
      useful_until(way, line.order) >= useful_until(booking, line.order)
    }
}

// The best way that a line may take to any of these calls.
fn Plan.best_way(
  self,
  line: Line,
  among: BitSet,
  edit search: Search,
  catalog: Catalog,
  now: Moment,
) -> Booking? {
  proved require search.is_right(@calls, catalog, now)
  claim search.is_right(@calls, catalog, now)
  claim if result is some(way) { is_way_for(line, way, @calls, catalog, now) }

  var calls = @possible_calls(line, edit search, catalog, now)
  calls.retain_all(among)
  last_day = line.need().last_day
  var ways = List<Booking>()
  for position in calls.iter() {
    invariant every way in ways { is_way_for(line, way, @calls, catalog, now) }

    call_id = search.call_ids[position]
    call = @call(call_id)
    lasting = catalog.ways(line.ashore, call_id, call, line.order, now)
      .filter(way => way.lasts_through(last_day))
    if lasting.min_by(way => rank(way, call, line.order)) is some(best) { ways.push(best) }
  }

  ways.min_by(way => rank(way, @call(way.call_id), line.order))
}

// ## Where room can be made

// A call is `open` if it has free room, or if a chain of moves would give it some. `within[n]` has
// those that need no more than n moves, and `lines_on` has where each call's lines are in the plan.
data Survey { open: BitSet, within: List<BitSet>, lines_on: List<List<Size>> }

// Every call that isn't `open` is full, and none of its lines may move to one that is.
spec fn Plan.is_stuck_outside(
  self,
  open: BitSet,
  search: Search,
  catalog: Catalog,
  now: Moment,
) -> Bool {
  (every call_id, _ in @calls { search.has(open, call_id) or @free.get(call_id) == 0 })
    and every line in @lines {
      if line.booking is some(booking)
          and may_be_moved(line)
          and not search.has(open, booking.call_id) {
        every call_id, call in @calls {
          not (search.has(open, call_id) and could_go(line, call_id, call, catalog, now))
        }
      }
    }
}

proof fn no_chain_leaves(
  plan: Plan,
  open: BitSet,
  search: Search,
  moves: Int,
  catalog: Catalog,
  now: Moment,
) {
  require plan.is_stuck_outside(open, search, catalog, now)
  claim every call_id, _ in plan.calls {
    search.has(open, call_id)
      or not could_have_room(call_id, moves, plan.lines, plan.calls, catalog, now)
  }

  decreases moves

  if moves > 0 { no_chain_leaves(plan, open, search, moves - 1, catalog, now) }
}

// The free room on the `reserved` calls doesn't count.
fn Plan.survey(
  self,
  reserved: BitSet,
  edit search: Search,
  catalog: Catalog,
  now: Moment,
) -> Survey {
  proved require search.is_right(@calls, catalog, now)
  claim search.is_right(@calls, catalog, now)
  claim identical(search.positions, old search.positions)
  claim if reserved.is_empty() { @is_stuck_outside(result.open, search, catalog, now) }

  var open = BitSet.new()
  for position, call_id in search.call_ids {
    invariant every earlier, its_id in search.call_ids[..position] {
      open.has(earlier) or reserved.has(earlier) or @free.get(its_id) == 0
    }

    if @free_pallets(call_id) > 0 and not reserved.has(position) { open.add(position) }
  }

  var lines_on = List.filled(search.call_ids.size, List<Size>())
  var exits = List.filled(search.call_ids.size, BitSet.new())
  for at, line in @lines {
    invariant search.is_right(@calls, catalog, now)
      and identical(search.positions, old search.positions)
    invariant every each in @lines[..at] {
      if each.booking is some(booking)
          and may_be_moved(each)
          and not search.has(open, booking.call_id) {
        every call_id, call in @calls {
          if could_go(each, call_id, call, catalog, now) {
            search.positions.get(booking.call_id) is some(from)
              and from < exits.size
              and search.has(exits[from], call_id)
          }
        }
      }
    }

    position = search.position(line.booking?.call_id else continue)
    lines_on[position].push(at)
    if open.has(position) or not line.is_movable() { continue }
    exits[position].add_all(@possible_calls(line, edit search, catalog, now))
  }

  var within = List<BitSet>()
  spec free = open
  loop {
    invariant open.has_all(free)

    within.push(open)
    var next = BitSet.new()
    for position, calls in exits {
      invariant every each in 0..position {
        next.has(each) or open.has(each) or not exits[each].has_any(open)
      }

      if not open.has(position) and calls.has_any(open) { next.add(position) }
    }

    if next.is_empty() { break }
    open.add_all(next)
  }

  Survey { open, within, lines_on }
}

// Some or all of a proposal goes to another call, in this way. It was at `at` in the plan, and its
// order's last line on that call was at `sibling_at`. Other moves can only bring those forward, so
// a search that goes back from there is short.
data Move { line: Line, way: Booking, at: Size, sibling_at: Size? }

spec fn Plan.allows(self, move: Move, catalog: Catalog, now: Moment) -> Bool {
  @lines.has(move.line)
    and may_be_moved(move.line)
    and is_way_for(move.line, move.way, @calls, catalog, now)
}

// The highest moves first. A line that isn't saved yet is the newest of its order's.
fn Line.turn_to_move(self) -> ((Int, Int), Int) { (@urgency(), @id else Int.max_value()) }

// Of the lines at these places in the plan, returns the first in turn that may move to one of
// `calls`.
fn Plan.first_to_move(
  self,
  places: [Size],
  calls: BitSet,
  edit search: Search,
  catalog: Catalog,
  now: Moment,
) -> Size? {
  proved require search.is_right(@calls, catalog, now)
  claim search.is_right(@calls, catalog, now)
  claim if result is some(at) { at < @lines.size and may_be_moved(@lines[at]) }

  var first: Size? = none
  for at in reverse places {
    line = @lines[at]
    if not line.is_movable() { continue }
    if first is some(best) and line.turn_to_move() <= @lines[best].turn_to_move() { continue }
    if @possible_calls(line, edit search, catalog, now).has_any(calls) { first = at }
  }

  first
}

// The first of the shortest chains from an open call. Each move is to the call that the next one
// leaves, and the last is to free room.
fn Plan.chain_from(
  self,
  call_id: Int,
  survey: Survey,
  edit search: Search,
  catalog: Catalog,
  now: Moment,
) -> List<Move> {
  proved require search.is_right(@calls, catalog, now)
  claim search.is_right(@calls, catalog, now)
  claim every move in result { @allows(move, catalog, now) }

  var position = search.position(call_id), chain = List<Move>()
  length = survey.within.find_where(calls => calls.has(position)) else panic("the call is open")
  for nearer in reverse survey.within[..length] {
    at = @first_to_move(survey.lines_on[position], nearer, edit search, catalog, now)
      else panic("a proposal on the call may move nearer to free room")

    line = @lines[at]
    way = @best_way(line, nearer, edit search, catalog, now)
      else panic("the proposal has a way there")
    position = search.position(way.call_id)
    sibling_at =
      survey.lines_on[position].last_where(each => @lines[each].order.id == line.order.id)
    chain.push(Move { line, way, at, sibling_at })
  }

  chain
}
