// A ship's port calls, which either office adds, moves and skips. Each change replans the ship.
import error
import json { Json }
import server/db { Page, Tx }
import server/http { Created }
import server/row
import server/verbs { Verbs }
import ./aboard
import ./access { ShipScope, User }
import ./catalog
import ./fields { NoFields, Paging }
import ./lines { LineView }
import ./loading { Pallets, Time }
import ./planning
import ./port_calls { PortCall }

pub fn add_routes(edit router: http.Router<Text>) {
  router.query("GET /ships/:ship_id/calls", list_calls)
  router.change("POST /ships/:ship_id/calls", add_call)
  router.change("PATCH /calls/:id", change_call)
  router.change("POST /calls/:id/skip", skip_call)
  router.change("POST /ships/:ship_id/itinerary", revise)
}

const max_coming_calls = 500

fn list_calls(user: User, edit tx: Tx, ship_id: Int, paging: Paging) -> Page<PortCall> {
  _ = error.found(tx.one<Int>("select id from {user.ships()} where id = {ship_id}"))
  tx.page<PortCall>(user.calls().where("ship_id = {ship_id}"), "arrives_at, id", paging.page())
}

fn check_times(arrives_at: Time, departs_at: Time) {
  error.check(arrives_at < departs_at, "A ship has to arrive before it departs.")
}

fn require_room_for_call(edit tx: Tx, ship: ShipScope, now: Moment) {
  coming = row.required(
    tx.one<Int>("select count(*) from {ship.calls()} where departs_at > {now} and not is_skipped")
  )

  if coming >= max_coming_calls {
    fail error.conflict("A ship may have {max_coming_calls} coming calls.", code: "too_many_calls")
  }
}

data NewCall is Json { port_id: Int, arrives_at: Time, departs_at: Time, pallet_limit: Pallets }

fn add(edit tx: Tx, ship: ShipScope, new: NewCall) -> PortCall {
  now = Clock.now()
  check_times(new.arrives_at, new.departs_at)
  error.check(now < new.departs_at, "A new call can't be over already.")
  catalog.require_port(edit tx, new.port_id)
  require_room_for_call(edit tx, ship, now)

  row.required(tx.execute_one<PortCall>("""
    insert into {ship.calls()} (ship_id, port_id, arrives_at, departs_at, pallet_limit)
    values ({ship.ship_id}, {new.port_id}, {new.arrives_at}, {new.departs_at}, {new.pallet_limit})
    returning *
    """))
}

// Saves a change to a call, unless it contradicts what has come aboard there.
fn save(edit tx: Tx, ship: ShipScope, call: PortCall, changed: PortCall) -> PortCall {
  loaded = port_calls.tally(edit tx, ship, call.id).loaded_pallets
  is_undone = changed.is_skipped or changed.arrives_at > Clock.now()
  if loaded > changed.pallet_limit or (loaded > 0 and is_undone) {
    fail error.conflict("That call has already loaded {loaded} pallets.", code: "already_loaded")
  }

  tx.save(ship.calls(), call, changed)
  changed
}

// What's left out stays as it is.
data CallChange is Json {
  arrives_at: Time? = none,
  departs_at: Time? = none,
  pallet_limit: Pallets? = none,
}

fn amend(edit tx: Tx, ship: ShipScope, call: PortCall, wanted: CallChange) -> PortCall {
  if call.is_skipped {
    fail error.conflict("That call is skipped.", code: "call_skipped")
  }

  changed = PortCall {
    ..call,
    arrives_at: wanted.arrives_at else call.arrives_at,
    departs_at: wanted.departs_at else call.departs_at,
    pallet_limit: wanted.pallet_limit else call.pallet_limit,
  }

  check_times(changed.arrives_at, changed.departs_at)
  now = Clock.now()
  if call.departs_at <= now < changed.departs_at { require_room_for_call(edit tx, ship, now) }
  save(edit tx, ship, call, changed)
}

fn skip(edit tx: Tx, ship: ShipScope, call: PortCall) -> PortCall {
  save(edit tx, ship, call, PortCall { ..call, is_skipped: true })
}

// How every change to an itinerary begins and ends.
data ItineraryChange { ship: ShipScope, guard: aboard.Guard }

fn begin(edit tx: Tx, user: User, ship_id: Int, not_aboard: Bool = false) -> ItineraryChange {
  ship = user.working_on(edit tx, ship_id, :set_itinerary)
  ItineraryChange { guard: aboard.guard(edit tx, ship, :itinerary(not_aboard)), ship }
}

fn begin_for_call(edit tx: Tx, user: User, call_id: Int) -> ItineraryChange {
  ship_id = error.found(tx.one<Int>("select ship_id from {user.calls()} where id = {call_id}"))
  begin(edit tx, user, ship_id)
}

// Replans the ship, and returns the lines that this opened.
fn ItineraryChange.finish(self, edit tx: Tx) -> List<LineView> {
  new_lines = planning.replan_and_save(edit tx, @ship)
  for line_id in new_lines.filter_map(line => line.replaces) { @guard.check_closing(line_id) }
  new_lines
}

data Changed is Json { call: PortCall, new_lines: List<LineView> }

fn add_call(user: User, edit tx: Tx, ship_id: Int, new: NewCall) -> Created<Changed> {
  claim if succeeds { planning.ended_with_replan() }

  change = begin(edit tx, user, ship_id)
  call = add(edit tx, change.ship, new)
  Created(Changed { call, new_lines: change.finish(edit tx) })
}

fn change_call(user: User, edit tx: Tx, id: Int, wanted: CallChange) -> Changed {
  claim if succeeds { planning.ended_with_replan() }

  change = begin_for_call(edit tx, user, id)
  found = port_calls.find(edit tx, change.ship, id)
  call = amend(edit tx, change.ship, found, wanted)
  Changed { call, new_lines: change.finish(edit tx) }
}

fn skip_call(user: User, edit tx: Tx, id: Int, _: NoFields) -> Changed {
  claim if succeeds { planning.ended_with_replan() }

  change = begin_for_call(edit tx, user, id)
  found = port_calls.find(edit tx, change.ship, id)
  call = skip(edit tx, change.ship, found)
  Changed { call, new_lines: change.finish(edit tx) }
}

data ChangeOfCall is Json { id: Int, to: CallChange }

data Revision is Json {
  skip: List<Int> = [],
  change: List<ChangeOfCall> = [],
  add: List<NewCall> = [],
  not_aboard: Bool = false,  // The lines that this replaces never came aboard.
}

data Revised is Json { calls: List<PortCall>, new_lines: List<LineView> }

// Makes several changes and then replans once. So when a ship is diverted, goods aren't bought
// again just because the call that they could be forwarded to hasn't been entered yet.
fn revise(user: User, edit tx: Tx, ship_id: Int, revision: Revision) -> Revised {
  claim if succeeds { planning.ended_with_replan() }

  change = begin(edit tx, user, ship_id, revision.not_aboard)
  ship = change.ship
  named = revision.skip + revision.change.map(each => each.id)
  error.check(Set.of(named).size == named.size, "A revision may name each call only once.")

  var calls = List<PortCall>()
  for id in revision.skip {
    call = port_calls.find(edit tx, ship, id)
    calls.push(skip(edit tx, ship, call))
  }

  for wanted in revision.change {
    call = port_calls.find(edit tx, ship, wanted.id)
    calls.push(amend(edit tx, ship, call, wanted.to))
  }

  for new in revision.add { calls.push(add(edit tx, ship, new)) }

  Revised { calls, new_lines: change.finish(edit tx) }
}
