// Finds the chains of moves that would make room on a full call. It changes nothing in the plan.
part of planner

fn Line.is_movable(self) -> Bool { not @is_held and @booking?.step is some(:to_buy(_)) }

// ## Where a line may go

// All that decides which calls a line may go to. Many lines are alike in this.
data Need { order: Order, ashore: Goods?, missed_call_id: Int?, last_day: Int? }

// A line that has a call may only leave it for goods that last as long.
fn Line.need(self) -> Need {
  last_day = @booking.map(booking => lasts_until(booking, @order))
  Need {
    order: Order { ..@order, id: 0 },
    ashore: @ashore,
    missed_call_id: @missed_call_id,
    last_day,
  }
}

// What one replan has found out so far. Here a set of calls has their positions in `call_ids`.
type Search {
  call_ids: List<Int>,
  positions: Map<Int, Size>,
  calls_by_need: Map<Need, BitSet> = Map(),

  // No room can be made on these, until a proposal gives way. It saves a survey for each shortage.
  stuck: BitSet,
}

fn Search.new(calls: Map<Int, Call>) -> Search {
  call_ids = calls.keys()
  var positions = Map<Int, Size>()
  for position, call_id in call_ids { positions[call_id] = position }
  Search { call_ids, positions, stuck: BitSet.new() }
}

fn Search.position(self, call_id: Int) -> Size {
  @positions.get(call_id) else panic("a booking is for one of the plan's calls")
}

// The calls that a line may go to, whether or not they have room.
fn Plan.calls_for(self, line: Line, edit search: Search, catalog: Catalog, now: Moment) -> BitSet {
  need = line.need()
  if search.calls_by_need.get(need) is some(known) { return known }

  Need { order, ashore, missed_call_id, last_day } = need
  var calls = BitSet.new()
  for position, call_id in search.call_ids {
    if call_id != missed_call_id
        and catalog.has_way(last_day, ashore, call_id, @call(call_id), order, now) {
      calls.add(position)
    }
  }

  search.calls_by_need[need] = calls
  calls
}

// The best way that a line may take to any of these calls.
fn Plan.best_way(
  self,
  line: Line,
  among: BitSet,
  edit search: Search,
  catalog: Catalog,
  now: Moment,
) -> Booking? {
  var calls = @calls_for(line, edit search, catalog, now)
  calls.retain_all(among)
  last_day = line.need().last_day
  var ways = List<Booking>()
  for position in calls.iter() {
    call_id = search.call_ids[position]
    call = @call(call_id)
    lasting = catalog.ways(line.ashore, call_id, call, line.order, now)
      .filter(way => way.lasts_through(last_day))
    if lasting.min_by(way => rank(way, call, line.order)) is some(best) { ways.push(best) }
  }

  ways.min_by(way => rank(way, @call(way.call_id), line.order))
}

// ## Where room can be made

// A call is `open` if it has free room, or if a chain of moves would give it some. `within[n]` has
// those that need no more than n moves, and `lines_on` has where each call's lines are in the plan.
data Survey { open: BitSet, within: List<BitSet>, lines_on: List<List<Size>> }

// The free room on the `reserved` calls doesn't count.
fn Plan.survey(
  self,
  reserved: BitSet,
  edit search: Search,
  catalog: Catalog,
  now: Moment,
) -> Survey {
  var open = BitSet.new()
  for position, call_id in search.call_ids {
    if @free_pallets(call_id) > 0 and not reserved.has(position) { open.add(position) }
  }

  var lines_on = List.filled(search.call_ids.size, List<Size>())
  var exits = List.filled(search.call_ids.size, BitSet.new())
  for at, line in @lines {
    position = search.position(line.booking?.call_id else continue)
    lines_on[position].push(at)
    if open.has(position) or not line.is_movable() { continue }
    exits[position].add_all(@calls_for(line, edit search, catalog, now))
  }

  var within = List<BitSet>()
  loop {
    within.push(open)
    var next = BitSet.new()
    for position, calls in exits {
      if not open.has(position) and calls.has_any(open) { next.add(position) }
    }

    if next.is_empty() { break }
    open.add_all(next)
  }

  Survey { open, within, lines_on }
}

// Some or all of a proposal goes to another call, in this way. It was at `at` in the plan, and its
// order's last line on that call was at `sibling_at`. Other moves can only bring those forward, so
// a search that goes back from there is short.
data Move { line: Line, way: Booking, at: Size, sibling_at: Size? }

// The highest moves first. A line that isn't saved yet is the newest of its order's.
fn Line.turn_to_move(self) -> ((Int, Int), Int) { (@urgency(), @id else Int.max_value()) }

// Of the lines at these places in the plan, returns the first in turn that may move to one of
// `calls`.
fn Plan.first_to_move(
  self,
  places: [Size],
  calls: BitSet,
  edit search: Search,
  catalog: Catalog,
  now: Moment,
) -> Size? {
  var first: Size? = none
  for at in reverse places {
    line = @lines[at]
    if not line.is_movable() { continue }
    if first is some(best) and line.turn_to_move() <= @lines[best].turn_to_move() { continue }
    if @calls_for(line, edit search, catalog, now).has_any(calls) { first = at }
  }

  first
}

// The first of the shortest chains from an open call. Each move is to the call that the next one
// leaves, and the last is to free room.
fn Plan.chain_from(
  self,
  call_id: Int,
  survey: Survey,
  edit search: Search,
  catalog: Catalog,
  now: Moment,
) -> List<Move> {
  var position = search.position(call_id), chain = List<Move>()
  length = survey.within.find_where(calls => calls.has(position)) else panic("the call is open")
  for nearer in reverse survey.within[..length] {
    at = @first_to_move(survey.lines_on[position], nearer, edit search, catalog, now)
      else panic("a proposal on the call may move nearer to free room")

    line = @lines[at]
    way = @best_way(line, nearer, edit search, catalog, now)
      else panic("the proposal has a way there")
    position = search.position(way.call_id)
    sibling_at =
      survey.lines_on[position].last_where(each => @lines[each].order.id == line.order.id)
    chain.push(Move { line, way, at, sibling_at })
  }

  chain
}
