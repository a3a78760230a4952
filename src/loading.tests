import ./march { at, on }

fn overnight() -> Call {
  Call { port_id: 1, arrives_at: at(5, 8), departs_at: at(6, 18), is_skipped: false, room: 10 }
}

fn milk() -> Goods {
  Goods { supplier_id: 1, port_id: 1, ready_at: at(5, 0), expires_on: on(6) }
}

test "goods have to be at the port before the ship leaves" {
  expect overnight().obstacle(Goods { ..milk(), ready_at: at(6, 18) - 1s }) is none
  expect overnight().obstacle(Goods { ..milk(), ready_at: at(6, 18) }) == :cannot_reach
  expect overnight().obstacle(Goods { ..milk(), port_id: 2 }) == :cannot_reach
  expect Call { ..overnight(), is_skipped: true }.obstacle(milk()) == :call_skipped
}

test "goods have to last until the ship leaves" {
  expect overnight().obstacle(milk()) is none
  expect overnight().obstacle(Goods { ..milk(), expires_on: on(5) }) == :expires_first
  expect Call { ..overnight(), departs_at: at(7, 0) }.obstacle(milk()) == :expires_first
}

test "goods are in time if they meet the ship on its run-out date" {
  expect overnight().is_in_time(milk(), on(5))
  expect not overnight().is_in_time(milk(), on(4))
  expect not overnight().is_in_time(Goods { ..milk(), ready_at: at(6, 0) }, on(5))
}

expect pallets(1, 40) == 1 and pallets(40, 40) == 1 and pallets(41, 40) == 2
