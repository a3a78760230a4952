// Decides which call each of a ship's open lines goes to. It works on plain values, and saves
// nothing. planning.stet reads its input from the database, and saves its answer.
//
// `replan`, below, is the way in, and its claims are what the planner promises. The rest is in the
// folder planner/. A replan builds up a Plan (plan.stet) in three stages:
// 1. Each line keeps as much of its booking as still holds (keeping.stet).
// 2. What's left takes turns, the most urgent first. If free room would leave a line short,
//    proposals move to make more (moves.stet), along the shortest chains (chains.stet). The line is
//    then booked in the best ways that have room (ways.stet).
// 3. Proposals give way to their own stranded goods, and any room that this frees is offered to the
//    shortages (recovery.stet).
//
// specs.stet defines the terms that the claims share, and lemmas.stet has steps of their proofs.
part planner/plan, planner/keeping, planner/ways, planner/chains, planner/moves, planner/recovery
part planner/specs, planner/lemmas

import bitset { BitSet }
import ./loading { Call, Cause, Goods, Pallets, Quantity, can_load, midnight_after }
import ./sourcing {
  Booking, Catalog, Order, Step, can_be_met, can_supply, can_supply_until, is_ahead, is_beaten_at,
  is_sourced, serves, stranded_goods_beat,
}

// ## Lines

// An open line, which is some of an order's goods that haven't come aboard. If it has no booking,
// it's a shortage.
pub data Line {
  id: Int? = none,  // A line that isn't saved yet has none.
  order: Order,
  quantity: Quantity,
  cause: Cause,
  replaces: Int? = none,
  booking: Booking? = none,
  ashore: Goods? = none,        // Goods that were bought for it, and are stranded in a port.
  missed_call_id: Int? = none,  // The call that delivered short, which isn't tried again.
  is_held: Bool = false,        // A buyer has asked that it not be moved to make room.
}

pub fn Line.pallets(self) -> Int { loading.pallets(@quantity, @order.units_per_pallet) }

// The lowest is the most urgent.
fn Line.urgency(self) -> (Int, Int) { (@order.runs_out_on.day_number(), @order.id) }

// A new line for some of this one's goods. Those that are bought stay with it until it's placed.
pub fn Line.successor(self, quantity: Quantity, cause: Cause, booking: Booking?) -> Line {
  ashore: Goods? = if booking is some(new) and new.step is :placed {
    none
  } else if @booking is some(earlier) and earlier.step is :placed {
    earlier.goods
  } else {
    @ashore
  }

  replaces = @id else @replaces
  Line { ..self, id: none, quantity, cause, replaces, booking, ashore, is_held: false }
}

// ## Replanning

// Takes all of a ship's open lines, and returns them as they should now be. A line that comes back
// with its id is unchanged. Any other has been replaced, by the new lines that name it.
pub fn replan(lines: [Line], calls: Map<Int, Call>, catalog: Catalog, now: Moment) -> List<Line> {
  claim every line in result { is_loadable(line, calls) }
  claim every line in result { holds(line, calls, catalog, now) }
  claim every line in result {
    any earlier in lines { comes_from(line, earlier, calls, catalog, now) }
  }

  claim every call_id, call in calls { pallets_on(result, call_id) <= call.room }
  claim every group: Group { units_of(result, group) == units_of(lines, group) }
  claim if has_distinct_ids(lines) and has_none_that_is_replaced(lines) {
    has_none_that_is_replaced(result)
  }

  // A booking that still holds is left alone, unless those that go before it need its room, or it's
  // a proposal that gives way, or one that may be moved while some line needs a call.
  claim every line in lines {
    if can_stay(line, lines, calls, catalog, now)
        and (not may_be_moved(line) or all_can_stay(lines, calls, catalog, now)) {
      is_kept_or_recovered(line, result)
    }
  }

  // Even then, none of it becomes short.
  claim every line in lines {
    if can_stay(line, lines, calls, catalog, now) {
      every group: Group { booked_of(result, group, none) >= units_for(line, group) }
    }
  }

  // A line is short only if every call that could have taken it is full.
  claim every line in result {
    line.booking is not none or every call_id, call in calls {
      if could_take(call_id, call, line, catalog, now) { pallets_on(result, call_id) == call.room }
    }
  }

  // Nor could any chain of moves make room on one of those calls.
  claim has_no_shortage_to_ease(result, calls, catalog, now)

  // No buyer is told to buy or forward goods while the line's own could be loaded in a better way.
  claim every line in result {
    every call_id, call in calls {
      not should_give_way(
        line,
        call_id,
        call,
        call.room - pallets_on(result, call_id),
        catalog,
        now,
      )
    }
  }

  var plan = Plan(calls), search = Search(calls), waiting = List<Line>()

  // If a call is over its limit, goods that are already bought are the last to come off it.
  ranked = lines.sorted_by(line => (distance(line.booking?.step), line.urgency()))
  for at, line in ranked {
    invariant every each in plan.lines { each.booking is not none }
    invariant every call_id: Int {
      pallets_on(plan.lines, call_id) <= pallets_on(ranked[..at], call_id)
    }

    invariant every each in ranked[..at] {
      if can_stay(each, lines, calls, catalog, now) { plan.lines.has(each) }
    }

    invariant if all_can_stay(lines, calls, catalog, now) { waiting.is_empty() }

    invariant every each in plan.lines {
      any earlier in lines { comes_from(each, earlier, calls, catalog, now) }
    }

    invariant every rest in waiting {
      any earlier in lines { rest == earlier or takes_over(rest, earlier) }
    }

    invariant every group: Group {
      units_of(plan.lines, group) + units_of(waiting, group) == units_of(ranked[..at], group)
    }

    proof room_is_left(lines, ranked, at, calls)
    if plan.keep(line, catalog, now) is some(rest) { waiting.push(rest) }
  }

  // Without this step, the search for a proof that none of these becomes short takes a minute.
  prove every line in lines {
    if can_stay(line, lines, calls, catalog, now) {
      every group: Group { booked_of(plan.lines, group, none) >= units_for(line, group) }
    }
  } by {
    booked_lines_count(plan.lines)
  }

  waiting.sort_by(line => line.urgency())
  plan.take_turns(waiting, edit search, catalog, now)
  plan.recover(edit search, catalog, now)
  proof kept_lines_are_not_replaced(lines, plan.lines)
  take plan.lines
}
