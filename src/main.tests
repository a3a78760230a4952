// The whole service, under races and crashes.
import keys { KeyChecks }
import tasks
import server/scenarios { wait }
import ./march { at }
import ./scenes { Voyage, skip_to, with_voyage }

with scenarios, Keys, KeyChecks = scenes.test_keys()

test "orders that arrive together don't overfill a call" {
  with_voyage(ship => {
    replies = simulate(only: [], () => tasks.map_index(3, _ => ship.order(40, by_day: 4)))
    expect replies.all(reply => reply.status() == 201)
    expect ship.open_lines() == "to_buy 40 at 1, to_buy 40 at 1, to_buy 20 at 1, shortage 20"
  })
}

test "a purchase that races a skip is either forwarded or refused" {
  with_voyage(ship => {
    _ = ship.order(30)
    replies = simulate(only: [], () => tasks.map_index(2, caller => {
      if caller == 0 { ship.buy(1) } else { ship.keeper.post("/calls/1/skip", "") }
    }))

    expect replies[1].status() == 200
    expect (replies[0].status(), ship.open_lines()[..]) is (200, "to_forward 30 at 3")
      | (409, "to_buy 30 at 2")
  })
}

test "an order that races a change to the catalog ends up on the new terms" {
  with_voyage(ship => {
    wait(2s)
    if each(false, true) { _ = ship.buyer.delete("/lanes/1/3") }  // so that a review is due already
    statuses = simulate(only: [], () => tasks.map_index(2, caller => {
      (if caller == 0 {
        ship.order(30)
      } else {
        ship.buyer.delete("/suppliers/1/offers/1")
      }).status()
    }))

    wait(3s)
    expect statuses == [201, 204] and ship.open_lines() == "to_buy 30 at 2"
  })
}

test "of two changes to a call that contradict each other, the second is refused" {
  with_voyage(ship => {
    changes = [`{"arrives_at":"2027-03-03T15:00:00Z"}`, `{"departs_at":"2027-03-03T12:00:00Z"}`]
    statuses = simulate(only: [], () => {
      tasks.map(changes, change => ship.keeper.patch("/calls/1", change).status())
    })

    expect statuses.sorted() == [200, 400]
  })
}

test "two receipts for one line make one replacement" {
  with_voyage(ship => {
    _ = (ship.order(30), ship.buy(1))
    skip_to(at(3, 9))
    statuses =
      simulate(only: [], () => tasks.map_index(2, _ => ship.receive(1, 10, "lost").status()))
    expect statuses.sorted() == [200, 409] and ship.open_lines() == "to_buy 20 at 2"
  })
}

test "corrections that arrive together take turns, and the same one twice counts once" {
  count = each(10, 25)
  with_voyage(ship => {
    _ = (ship.order(30), ship.buy(1))
    skip_to(at(3, 9))
    _ = ship.receive(1, 20, "lost")
    wait(2s)
    replies = simulate(only: [], () => tasks.map_index(2, _ => ship.correct(1, count, "lost")))
    expect replies.map(reply => reply.int_at("new_lines.size")).sorted() == [0, 1]
    expect ship.buyer.get("/orders/1").int_at("planned") == 30 - count

    others = simulate(only: [], () => tasks.map([5, 30], other => ship.correct(1, other, "lost")))
    expect others.all(reply => reply.status() == 200)
    order = ship.buyer.get("/orders/1")
    expect (order.int_at("received"), order.int_at("planned")) is (5, 25) | (30, 0)
  })
}

test "a higher count that races a purchase of the missing units never drops what's placed" {
  with_voyage(ship => {
    _ = (ship.order(30), ship.buy(1))
    skip_to(at(3, 9))
    _ = ship.receive(1, 20, "lost")
    statuses = simulate(only: [], () => tasks.map_index(2, caller => {
      (if caller == 0 { ship.buy(2, supplier_id: 2) } else { ship.correct(1, 30) }).status()
    }))

    expect (statuses[0], statuses[1], ship.open_lines()[..]) is (200, 409, "placed 10 at 2")
      | (409, 200, "")
  })
}

test "goods that are written off as their call comes back aren't placed again" {
  with_voyage(ship => {
    _ = (ship.order(30), ship.buy(1), ship.set_limit(1, 0))
    statuses = simulate(only: [], () => tasks.map_index(2, caller => {
      (if caller == 0 {
        ship.buyer.post("/lines/2/write-off", "")
      } else {
        ship.set_limit(1, 10)
      }).status()
    }))

    // A buyer who comes second is told that the line was replaced.
    expect statuses[1] == 200
    expect (statuses[0], ship.open_lines()[..]) is (200, "to_buy 30 at 2") | (409, "placed 30 at 1")
  })
}

test "a hold that races an urgent order either keeps its room, or is refused" {
  with_voyage(ship => {
    _ = ship.order(100)
    statuses = simulate(only: [], () => tasks.map_index(2, caller => {
      (if caller == 0 { ship.hold(1) } else { ship.order(30, by_day: 4) }).status()
    }))

    expect statuses[1] == 201
    expect (statuses[0], ship.open_lines()[..]) is (200, "to_buy 100 at 1, shortage 30")
      | (409, "to_buy 70 at 1, to_buy 30 at 2, to_buy 30 at 1")
  })
}

test "whatever fails, a retried order is planned once, and a retried skip replaces it once" {
  set_time_limit(120s)
  with_voyage(ship => {
    retrying = Voyage { ..ship, keeper: ship.keeper.with_header("idempotency-key", "milk") }
    _ = simulate(() => retrying.order(30))
    expect retrying.order(30).status() == 201
    _ = simulate(() => ship.keeper.post("/calls/1/skip", ""))
    expect ship.keeper.post("/calls/1/skip", "").status() == 200
    expect scenes.lines_at(ship.keeper.get("/lines"), "items") == "replaced 30 at 1, to_buy 30 at 2"
  })
}
