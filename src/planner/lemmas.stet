// Facts that the proof of `replan` needs. None of this runs.
part of planner

proof fn units_of_sole_line(lines: [Line], at: Int, group: Group) {
  require 0 <= at < lines.size
  require every i in 0..lines.size { is_in(lines[i], group) == (i == at) }
  claim units_of(lines, group) == lines[at].quantity
}

proof fn units_of_two_lines(lines: [Line], i: Int, j: Int, group: Group) {
  require 0 <= i < lines.size and 0 <= j < lines.size and i != j
  claim units_of(lines, group) >= units_for(lines[i], group) + units_for(lines[j], group)
}

proof fn booked_lines_count(lines: [Line]) {
  claim every line in lines {
    line.booking is none
      or every group: Group { booked_of(lines, group, none) >= units_for(line, group) }
  }
}

// A line that's kept still has all of its units, so there are none left for a replacement to have.
proof fn kept_lines_are_not_replaced(before: [Line], after: [Line]) {
  require every line in after { line.id is none or before.has(line) }
  require every group: Group { units_of(after, group) == units_of(before, group) }
  claim if has_distinct_ids(before) and has_none_that_is_replaced(before) {
    has_none_that_is_replaced(after)
  }

  if not has_distinct_ids(before) or not has_none_that_is_replaced(before) { return }
  prove every i, line in after {
    line.id is none or every other in after { other.replaces != line.id }
  } by {
    if line.id is some(id) and before.find(line) is some(at) {
      // The line had all of its group's units, so a replacement would have added to them.
      units_of_sole_line(before, at, :line(id))
      prove every j, other in after { other.replaces != line.id } by {
        if i != j { units_of_two_lines(after, i, j, :line(id)) }
      }
    }
  }
}

// If a line has room, it still does once the lines that are ranked before it have had theirs.
proof fn room_is_left(lines: [Line], ranked: [Line], at: Int, calls: Map<Int, Call>) {
  require is_permutation(ranked, lines) and 0 <= at < ranked.size
  require every each in ranked[..at] { not stays_before(ranked[at], each) }
  claim if has_room(ranked[at], lines, calls)
      and ranked[at].booking is some(booking)
      and calls.get(booking.call_id) is some(call) {
    pallets_on(ranked[..at], booking.call_id) + pallets_for(ranked[at], booking.call_id)
      <= call.room
  }

  line = ranked[at]
  booking = line.booking else return
  sum_same(
    ranked[..at],
    other => pallets_against(line, other),
    other => pallets_for(other, booking.call_id),
  )
  prove ranked[at + 1..].sum(other => pallets_against(line, other)) >= 0

  // The line and those before it are only some of what `has_room` counted.
  prove ranked[..at].sum(other => pallets_against(line, other)) + pallets_against(line, line)
    <= ranked.sum(other => pallets_against(line, other))
}
