import ./march { at, on }

fn call() -> Call {
  Call { port_id: 2, arrives_at: at(5, 8), departs_at: at(5, 18), is_skipped: false, room: 10 }
}

fn order() -> Order {
  Order { id: 1, item_id: 1, units_per_pallet: 10, runs_out_on: on(9) }
}

fn offer() -> Offer {
  Offer { supplier_id: 7, lead_hours: 48, shelf_life_days: 10 }
}

fn stranded() -> Goods {
  Goods { supplier_id: 3, port_id: 1, ready_at: at(3, 8), expires_on: on(8) }
}

fn catalog() -> Catalog { Catalog { transit_hours: Map.of_pairs([((1, 2), 24)]) } }

test "a purchase is delivered when the ship is in, and has to be placed a lead time before it leaves" {
  booking = purchase(offer(), 1, call(), order(), at(1, 9)) else panic("there's time")
  expect booking.goods
    == Goods { supplier_id: 7, port_id: 2, ready_at: at(5, 8), expires_on: on(15) }
  expect booking.step == :to_buy(at(3, 18))
  expect purchase(offer(), 1, call(), order(), at(3, 17))?.goods.ready_at == at(5, 17)
  expect purchase(offer(), 1, call(), order(), at(3, 18)) is none
}

test "the run-out date brings a purchase's deadline forward" {
  long_stay = Call { ..call(), departs_at: at(7, 18) }
  booking = purchase(offer(), 1, long_stay, Order { ..order(), runs_out_on: on(5) }, at(1, 9))
  expect booking?.step == :to_buy(at(4, 0))
  expect purchase(offer(), 1, long_stay, Order { ..order(), runs_out_on: on(4) }, at(1, 9)) is none
}

test "goods that wouldn't outlast a long stay are delivered later in it" {
  long_stay = Call { ..call(), departs_at: at(7, 18) }
  fresh = Offer { ..offer(), shelf_life_days: 1 }
  booking = purchase(fresh, 1, long_stay, order(), at(1, 9))
  expect booking?.goods.ready_at == at(6, 0) and booking?.goods.expires_on == on(7)
  expect purchase(fresh, 1, long_stay, Order { ..order(), runs_out_on: on(5) }, at(1, 9)) is none
}

test "freight leaves when the goods are ready, or now if that's later" {
  early = catalog().freight(stranded(), 1, call(), order(), at(1, 9))
  expect early?.goods.ready_at == at(4, 8) and early?.step == :to_forward(at(4, 18))
  expect catalog().freight(stranded(), 1, call(), order(), at(4, 17))?.goods.ready_at == at(5, 17)
  expect catalog().freight(stranded(), 1, call(), order(), at(4, 18)) is none
}

test "freight needs a lane in its direction, and goods that last" {
  backward = Catalog { transit_hours: Map.of_pairs([((2, 1), 24)]) }
  expect backward.freight(stranded(), 1, call(), order(), at(1, 9)) is none
  stale = Goods { ..stranded(), expires_on: on(4) }
  expect catalog().freight(stale, 1, call(), order(), at(1, 9)) is none
}

test "goods that are in the call's port need no freight" {
  there = Goods { ..stranded(), port_id: 2 }
  expect Catalog {}.freight(there, 1, call(), order(), at(1, 9))?.step == :placed
  expect Catalog {}.freight(there, 1, call(), order(), at(5, 18)) is none
}
