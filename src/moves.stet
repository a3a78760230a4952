// Makes room for goods that would be short, by moving proposals to other calls.
part of planner

// Adds pallets that have moved. If the same change has moved others of the line in the same way, or
// left them there, they join those.
fn Plan.join(edit self, part: Line) {
  at = @lines.find_last_where(line => line.is_part_with(part)) else return @add(part)
  quantity = @lines[at].quantity + part.quantity
  @remove(at)
  @add(Line { ..part, quantity })
}

// The two differ only in their quantities, and would take as many pallets together as apart.
fn Line.is_part_with(self, other: Line) -> Bool {
  @order.id == other.order.id
    and self == Line { ..other, quantity: @quantity }
    and (@is_movable() or @cause is :made_room)
    and (@quantity % @order.units_per_pallet == 0 or other.quantity % @order.units_per_pallet == 0)
    and Quantity.of(@quantity + other.quantity) is not none
}

// Moves some of a proposal's pallets. Those that stay are full ones, and keep their terms.
fn Plan.move(edit self, move: Move, pallets: Int) {
  require 1 <= pallets <= min(move.line.pallets(), @free_pallets(move.way.call_id))

  Move { line, way } = move

  // A line that isn't saved yet was never proposed to anyone, so it keeps the cause that it has.
  cause: Cause = if line.id is none { line.cause } else { :made_room }
  staying = (line.pallets() - pallets) * line.order.units_per_pallet
  @remove(
    @lines.find_last_where(each => each == line) else panic("a move is of one of the plan's lines")
  )
  if staying > 0 { @add(line.successor(staying, cause, line.booking)) }
  @join(line.successor(line.quantity - staying, cause, way))
}

// Frees as many as it can of the pallets that are `wanted` on a chain's first call, and returns how
// many that was. The last move is made first, so that each has room.
fn Plan.follow(edit self, chain: [Move], wanted: Int) -> Int {
  last = chain.last() else panic("a chain has a move")
  var pallets = min(wanted, @free_pallets(last.way.call_id))
  for move in chain { pallets = min(pallets, move.line.pallets()) }
  for move in reverse chain { @move(move, pallets) }
  pallets
}
