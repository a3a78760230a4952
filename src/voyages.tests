// The whole service, under generated runs of events.
import json
import keys { KeyChecks }
import time
import server/scenarios { Reply, wait }
import ./march { at }
import ./scenes { Voyage, call_json, skip_to, with_voyage }

with scenarios, Keys, KeyChecks = scenes.test_keys()

type Few = Int where 0 <= it <= 3
type Units = Int where 1 <= it <= 150

// A `Few` picks one of the lines, calls or orders that there are, or else a day or a port.
type Action =
  | order(Units, Few)
  | cancel(Few)
  | follow_proposal(Few)
  | delay(Few)
  | receive(Few, Few, Bool)
  | skip(Few)
  | set_limit(Few, Few)
  | slip(Few)
  | add_call(Few, Few)
  | set_lane(Few, Few)
  | next_day

type Actions = List<Action> where it.size <= 14

data SeenGoods is json.Json {
  supplier_id: Int,
  port_id: Int,
  ready_at: Moment,
  expires_on: time.Date,
}

data SeenLine is json.Json {
  id: Int,
  order_id: Int,
  status: Text,
  replaces: Int?,
  quantity: Int,
  received: Int,
  call_id: Int?,
  goods: SeenGoods?,
}

data SeenCall is json.Json {
  id: Int,
  port_id: Int,
  departs_at: Moment,
  pallet_limit: Int,
  is_skipped: Bool,
}

data SeenOrder is json.Json { id: Int, quantity: Int }

fn list<T: json.Json + Owned>(ship: Voyage, path: Str) -> List<T> {
  json.decode<List<T>>(ship.buyer.get(path).json_at("items"))
}

fn SeenLine.is_open(self) -> Bool { @status[..] is not ("loaded" | "replaced" | "canceled") }

// Checks rules 1 to 5 of NOTES.md on what a client sees, with none of the server's own code.
fn expect_rules_hold(ship: Voyage) {
  lines = list<SeenLine>(ship, "/lines")
  for call in list<SeenCall>(ship, "/ships/1/calls") {
    booked = lines.filter(line => line.call_id == call.id)
    expect booked.sum(
      line => ((if line.is_open() { line.quantity } else { line.received }) + 9) / 10
    ) <= call.pallet_limit

    for line in booked.filter(line => line.is_open()) {
      goods = line.goods else panic("a booked line has goods")
      expect not call.is_skipped and goods.port_id == call.port_id
      expect goods.ready_at < call.departs_at
      expect not goods.expires_on.is_before(time.date(call.departs_at))
    }
  }

  open = lines.filter(line => line.is_open())
  expect not open.any(line => open.any(other => other.replaces == line.id))

  for order in list<SeenOrder>(ship, "/orders") {
    own = lines.filter(line => line.order_id == order.id)
    expect order.quantity
      == own.sum(line => if line.status == "replaced" { line.received } else { line.quantity })
  }
}

fn pick_line(ship: Voyage, statuses: Str, which: Few) -> SeenLine? {
  lines = list<SeenLine>(ship, "/lines?{statuses}")
  if lines.is_empty() { none } else { lines[which % lines.size] }
}

// Returns the reply, if the action sent a request.
fn act(ship: Voyage, action: Action) -> Reply? {
  today = time.date(Clock.now()).day
  match action {
    :order(units, days) => ship.order(units, by_day: today + 2 * days)
    :cancel(which) => ship.keeper.post("/orders/{which + 1}/cancel", "")
    :follow_proposal(which) => {
      line = try pick_line(ship, "status=to_buy&status=to_forward", which)
      goods = try line.goods
      if line.status == "to_forward" {
        body = json.object().put("ready_at", max(goods.ready_at, Clock.now()) + 1m)
        return ship.buyer.post("/lines/{line.id}/freight", body.finish())
      }

      body = json.object().put("supplier_id", goods.supplier_id).put("ready_at", goods.ready_at)
      reply = ship.buyer.post(
        "/lines/{line.id}/purchase",
        body.put("expires_on", goods.expires_on).finish(),
      )

      expect reply.status() == 200  // The service accepts what it proposed.
      reply
    }
    :delay(which) => {
      line = try pick_line(ship, "status=placed", which)
      body = json.object().put("ready_at", (try line.goods).ready_at + 24h)
      ship.buyer.post("/lines/{line.id}/delay", body.finish())
    }
    :receive(which, thirds, is_ashore) => {
      line = try pick_line(ship, "status=placed", which)
      ship.receive(line.id, line.quantity * thirds / 3, if is_ashore { "ashore" } else { "lost" })
    }
    :skip(which) => ship.keeper.post("/calls/{which + 1}/skip", "")
    :set_limit(which, limit) =>
      ship.keeper.patch("/calls/{which + 1}", json.object().put("pallet_limit", 4 * limit).finish())
    :slip(which) => {
      day = 4 + 2 * which
      body = json.object().put("arrives_at", at(day, 8)).put("departs_at", at(day, 18))
      ship.keeper.patch("/calls/{which + 1}", body.finish())
    }
    :add_call(port, days) => ship.buyer.post("/ships/1/calls", call_json(port + 1, today + days))
    :set_lane(from, to) => ship.buyer.put("/lanes/{from + 1}/{to + 1}", `{"transit_hours":12}`)
    :next_day => {
      skip_to(at(today + 1, 9))
      wait(2s)
      none
    }
  }
}

// The voyage starts on the eve of its first call, with goods bought for it.
test "no run of events breaks a rule, or gets a 500" (actions: Actions) {
  set_time_limit(120s)
  with_voyage(ship => {
    _ = (ship.order(45), ship.order(30, by_day: 6), ship.buy(1), ship.buy(2))
    skip_to(at(2, 9))
    for action in actions {
      if act(ship, action) is some(reply) { expect reply.status() < 500 }
      expect_rules_hold(ship)
    }
  })
}
