// Replans a ship with nobody asking, when a proposal lapses or may move, or the catalog changes.
import server/db { Tx }
import server/jobs_sql
import ./access
import ./planning

// One copy of the server takes each ship, within about a second of its `review_at`.
pub fn run() {
  jobs_sql.times(access.ships_for_job(), "review_at", key: "id").when_due(review)
}

fn review(_: Text, edit tx: Tx, id: Str) {
  ship_id = id.to_int() else panic("a ship's id is an integer")
  _ = planning.replan(edit tx, access.ship_for_job(ship_id))
}
