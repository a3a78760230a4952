// The plan that each stage of a replan works on. Its claims keep rules 1, 2 and 4 of NOTES.md true
// throughout.
part of planner

// A plan in the making. `free` has the pallets that each call can still take.
type Plan { calls: Map<Int, Call>, free: Map<Int, Pallets>, lines: List<Line> }
  claim every line in @lines { is_loadable(line, @calls) }
  claim every call_id, call in @calls {
    @free.get(call_id) is some(free) and pallets_on(@lines, call_id) + free == call.room
  }

fn Plan.new(calls: Map<Int, Call>) -> Plan {
  claim identical(result.calls, calls) and result.lines.is_empty()

  var free = Map<Int, Pallets>()
  for call_id, call in calls { free[call_id] = call.room }
  Plan { calls, free, lines: [] }
}

fn Plan.call(self, call_id: Int) -> Call {
  @calls.get(call_id) else panic("a booking is for one of the plan's calls")
}

fn Plan.free_pallets(self, call_id: Int) -> Pallets {
  @free.get(call_id) else panic("a booking is for one of the plan's calls")
}

// How many of an order's units the call still has room for.
fn Plan.room_for(self, order: Order, call_id: Int) -> Int {
  @free_pallets(call_id) * order.units_per_pallet
}

fn Plan.add(edit self, line: Line) {
  proved require is_loadable(line, @calls)
  proved require if line.booking is some(booking) {
    @free.get(booking.call_id) is some(free) and line.quantity <= free * line.order.units_per_pallet
  }

  claim identical(@calls, old @calls) and @lines == old @lines + [line]
  claim every call_id: Int {
    if (old @free).get(call_id) == 0 { @free.get(call_id) == 0 }
  }

  if line.booking is some(booking) {
    @free[booking.call_id] = @free_pallets(booking.call_id) - line.pallets()
  }

  @lines.push(line)
}

fn Plan.remove(edit self, at: Int) {
  proved require 0 <= at < @lines.size
  claim identical(@calls, old @calls)
  claim @lines == (old @lines)[..at] + (old @lines)[at + 1..]
  claim every call_id, _ in @calls {
    @free[call_id] == (old @free)[call_id] + pallets_for((old @lines)[at], call_id)
  }

  line = @lines[at]
  if line.booking is some(booking) {
    @free[booking.call_id] = @free_pallets(booking.call_id) + line.pallets()
  }

  _ = @lines.remove(at)
}

// Puts a line in the place of another that has the same booking.
fn Plan.replace(edit self, at: Int, line: Line) {
  proved require 0 <= at < @lines.size and line.booking == @lines[at].booking
  claim identical(@calls, old @calls) and @lines == (old @lines).with_item_at(at, line)

  if line.booking?.call_id is some(call_id) {
    @free[call_id] = @free_pallets(call_id) + @lines[at].pallets() - line.pallets()
  }

  @lines[at] = line
}
