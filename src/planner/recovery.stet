// The last stage of a replan, in which proposals give way to their own stranded goods. Each one
// that does may leave room for a shortage, or for another proposal to give way.
part of planner

// `line` is all of the proposal `earlier`, in a better way that uses its stranded goods.
spec fn recovers(line: Line, earlier: Line) -> Bool {
  line.booking is some(way)
    and earlier.booking is some(proposal)
    and not is_placed(earlier)
    and loads_bought_goods(line)
    and is_ahead(way, proposal, line.order)
    and takes_over(line, earlier)
    and line.quantity >= earlier.quantity
    and (line.cause == if earlier.id is none { earlier.cause } else { Cause.goods_recovered }
      or (earlier.cause, line.cause) == (:made_room, :goods_recovered))
}

spec fn is_kept_or_recovered(line: Line, lines: [Line]) -> Bool {
  any new in lines { includes(new, line) or recovers(new, line) }
}

spec fn has_shortage(lines: [Line]) -> Bool {
  any line in lines { line.booking is none }
}

// The call has room that this proposal should give way to.
spec fn Plan.owes_room(self, line: Line, call_id: Int, catalog: Catalog, now: Moment) -> Bool {
  call = @calls.get(call_id) else return false
  free = @free.get(call_id) else return false
  should_give_way(line, call_id, call, free, catalog, now)
}

// `way` brings a proposal's stranded goods to a call that has room, and is ahead of the proposal.
spec fn Plan.may_give_way(self, line: Line, way: Booking, catalog: Catalog, now: Moment) -> Bool {
  line.booking is some(proposal)
    and is_ahead(way, proposal, line.order)
    and proposal.step != :placed
    and way.step is not :to_buy(_)
    and @calls.get(way.call_id) is some(call)
    and serves(call, way.goods, line.order)
    and is_sourced(way, catalog, line.ashore, line.order, now)
    and can_be_met(way, catalog, line.ashore, call, line.order, now)
    and (way.call_id == proposal.call_id
      or @free.get(way.call_id) is some(free) and pallets_for(line, proposal.call_id) <= free)
}

// The calls that owe a line room are all among the openings that it hasn't passed over.
spec fn Plan.has_missed_nothing(
  self,
  openings: [Int],
  passed: [Size],
  catalog: Catalog,
  now: Moment,
) -> Bool {
  passed.size == @lines.size and every at, line in @lines {
    passed[at] <= openings.size and every call_id, _ in @calls {
      if @owes_room(line, call_id, catalog, now) { openings[passed[at]..].has(call_id) }
    }
  }
}

// Returns the way to bring a proposal's stranded goods to this call, if it should give way to that.
fn Plan.recovery(self, line: Line, call_id: Int, catalog: Catalog, now: Moment) -> Booking? {
  proved require @calls.has(call_id)
  claim if @owes_room(line, call_id, catalog, now) { result is not none }
  claim if result is some(way) { @may_give_way(line, way, catalog, now) }

  (proposal, goods) = (try line.booking, try line.ashore)
  if proposal.step is :placed or line.missed_call_id == call_id { return none }
  if call_id != proposal.call_id and line.pallets() > @free_pallets(call_id) { return none }

  way = try catalog.freight(goods, call_id, @call(call_id), line.order, now)
  if tier(way, line.order) < tier(proposal, line.order) { way } else { none }
}

fn Plan.best_recovery(self, line: Line, catalog: Catalog, now: Moment) -> Booking? {
  claim if result is some(way) { @may_give_way(line, way, catalog, now) }

  var ways = List<Booking>()
  for call_id, _ in @calls {
    invariant every way in ways { @may_give_way(line, way, catalog, now) }

    if @recovery(line, call_id, catalog, now) is some(way) { ways.push(way) }
  }

  ways.min_by(way => rank(way, @call(way.call_id), line.order))
}

// Returns where the most urgent proposal is that should give way to one of the calls in `openings`.
// `passed` has how many of those each line has found no use for.
fn Plan.next_to_give_way(
  self,
  openings: [Int],
  edit passed: List<Size>,
  catalog: Catalog,
  now: Moment,
) -> Int? {
  proved require every call_id in openings { @calls.has(call_id) }
  proved require @has_missed_nothing(openings, passed, catalog, now)
  claim @has_missed_nothing(openings, passed, catalog, now)
  claim if result is some(at) { 0 <= at < @lines.size }
  claim if result is none {
    every line in @lines {
      every call_id, _ in @calls { not @owes_room(line, call_id, catalog, now) }
    }
  }

  var first: Int? = none
  for at, line in @lines {
    invariant if first is none {
      every each in @lines[..at] {
        every call_id, _ in @calls { not @owes_room(each, call_id, catalog, now) }
      }
    }

    if line.booking is none or line.ashore is none { continue }
    if first is some(best) and @lines[best].urgency() <= line.urgency() { continue }
    if openings[passed[at]..].find_where(
      call_id => @recovery(line, call_id, catalog, now) is not none
    ) is some(misses) {
      passed[at] += misses
      first = at
    } else {
      passed[at] = openings.size
    }
  }

  first
}

// Replaces a proposal with the best way that it should give way to.
fn Plan.give_way(edit self, at: Int, catalog: Catalog, now: Moment) {
  proved require 0 <= at < @lines.size
  claim identical(@calls, old @calls)
  claim @lines.last() is some(new)
    and @lines == (old @lines)[..at] + (old @lines)[at + 1..] + [new]
    and recovers(new, (old @lines)[at])
    and comes_from(new, (old @lines)[at], @calls, catalog, now)
    and holds(new, @calls, catalog, now)
  claim every call_id, _ in @calls {
    (old @lines)[at].booking?.call_id == call_id or @free[call_id] <= (old @free)[call_id]
  }

  claim every group: Group { units_of(@lines, group) == units_of(old @lines, group) }

  line = @lines[at]
  best = @best_recovery(line, catalog, now) else panic("the line can use one of the calls")

  // A line that isn't saved yet was never proposed to anyone, so it keeps the cause that it has.
  // But `made_room` promises goods that expire no sooner, which stranded goods may.
  is_worse = line.cause is :made_room and not best.lasts_through(line.need().last_day)
  cause: Cause = if line.id is none and not is_worse { line.cause } else { :goods_recovered }
  @remove(at)
  prove line.pallets() <= @free[best.call_id]
  @add(line.successor(line.quantity, cause, best))
}

// Each line has passed over nothing, or as much as it had before.
spec fn is_carried_over(
  lines: [Line],
  passed: [Size],
  before: [Line],
  passed_before: [Size],
) -> Bool {
  passed.size == lines.size and passed_before.size == before.size and every at, line in lines {
    passed[at] == 0
      or any i, earlier in before { earlier == line and passed_before[i] == passed[at] }
  }
}

// Gives a shortage another turn. That may move any line, so `passed` is put in their new order.
fn Plan.ease(
  edit self,
  at: Int,
  edit passed: List<Size>,
  edit search: Search,
  catalog: Catalog,
  now: Moment,
) {
  proved require 0 <= at < @lines.size and @lines[at].booking is none and passed.size == @lines.size
  proved require search.is_right(@calls, catalog, now)
  claim search.is_right(@calls, catalog, now)
  proved require every each in @lines { holds(each, @calls, catalog, now) }
  claim identical(@calls, old @calls)
  claim every each in @lines { holds(each, @calls, catalog, now) }
  claim all_descend_from(@lines, old @lines, @calls, catalog, now)
  claim every each in old @lines {
    each.booking is none or may_be_moved(each) or has_all_of(each, @lines)
  }

  claim every group: Group { units_of(@lines, group) == units_of(old @lines, group) }
  claim every group: Group {
    booked_of(@lines, group, none) >= booked_of(old @lines, group, none)
  }

  claim is_carried_over(@lines, passed, old @lines, old passed)

  var passed_by = Map<Line, Size>()
  for index, line in @lines {
    invariant every each, count in passed_by {
      any i, earlier in @lines { earlier == each and passed[i] == count }
    }

    if passed[index] > 0 { passed_by[line] = passed[index] }
  }

  shortage = @lines[at]
  @remove(at)
  @take_turn(shortage, edit search, catalog, now)
  passed = @lines.map(line => if line.ashore is none { 0 } else { passed_by.get(line) else 0 })
}

fn Plan.calls_with_more_room(self, free_before: Map<Int, Pallets>) -> List<Int> {
  claim every call_id in result { @calls.has(call_id) }
  claim every call_id, _ in @calls {
    result.has(call_id) or free_before.get(call_id) is some(before) and @free[call_id] <= before
  }

  @calls.keys().filter(call_id => @free_pallets(call_id) > free_before[call_id])
}

// Takes one line at a time, until no shortage can be eased and no proposal should give way.
fn Plan.recover(edit self, edit search: Search, catalog: Catalog, now: Moment) {
  proved require every line in @lines { holds(line, @calls, catalog, now) }
  proved require search.is_right(@calls, catalog, now)
  claim has_no_shortage_to_ease(@lines, @calls, catalog, now)
  claim identical(@calls, old @calls)
  claim every line in @lines {
    every call_id, _ in @calls { not @owes_room(line, call_id, catalog, now) }
  }

  claim every line in @lines { holds(line, @calls, catalog, now) }
  claim all_descend_from(@lines, old @lines, @calls, catalog, now)
  claim every line in old @lines {
    line.booking is none
      or (may_be_moved(line) and has_shortage(old @lines))
      or is_kept_or_recovered(line, @lines)
  }

  claim every group: Group {
    booked_of(@lines, group, none) >= booked_of(old @lines, group, none)
  }

  claim every group: Group { units_of(@lines, group) == units_of(old @lines, group) }

  // A call is listed again whenever it gains room. Only that can make it useful to a proposal that
  // has passed it over, so a long chain of them needn't try every call at each step.
  var openings = @calls.keys()
  var passed = List.filled(@lines.size, Size(0))
  loop {
    invariant every call_id: Int { openings.has(call_id) == @calls.has(call_id) }
    invariant @has_missed_nothing(openings, passed, catalog, now)
    invariant every line in @lines { holds(line, @calls, catalog, now) }
    invariant identical(@calls, old @calls) and search.is_right(@calls, catalog, now)
    invariant all_descend_from(@lines, old @lines, @calls, catalog, now)
    invariant if has_shortage(@lines) { has_shortage(old @lines) }
    invariant every line in old @lines {
      line.booking is none
        or (may_be_moved(line) and has_shortage(old @lines))
        or is_kept_or_recovered(line, @lines)
    }

    invariant every group: Group { units_of(@lines, group) == units_of(old @lines, group) }
    invariant every group: Group {
      booked_of(@lines, group, none) >= booked_of(old @lines, group, none)
    }

    free_before = copy @free
    if @next_to_ease(edit search, catalog, now) is some(at) {
      @ease(at, edit passed, edit search, catalog, now)
    } else {
      at = @next_to_give_way(openings, edit passed, catalog, now) else break
      @give_way(at, catalog, now)

      // The line's successor is at the end of the plan.
      _ = passed.remove(at)
      passed.push(0)
    }

    openings.append(@calls_with_more_room(free_before))
  }
}
