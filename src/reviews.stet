// Replans a ship with nobody asking, when a proposal lapses or may move, or the catalog changes.
import sql { Row }
import tasks
import server/db { Tx }
import server/jobs
import server/jobs_sql
import ./access { Ships, Table }
import ./planning

data Ship is Row { id: Int }

fn due_ships() -> Table<Ships> {
  access.ships_for_job().where("""
    review_at <= {Clock.now()} or catalog_version < (select version from {access.catalog_version()})
    """)
}

// One copy of the server takes each ship, within about a second of when it's due.
pub fn run() {
  options = jobs.Options {
    waits: jobs.doubling(1s, 1m),
    max_concurrent: 8,  // Each holds a connection, so this leaves half of them for requests.
    limits: tasks.Limits { cpu: :total(planning.longest_review) },
    try_timeout: 2 * planning.longest_review,  // It may have to wait for its ship's lock.
  }

  jobs_sql.run_due(
    "reviews",
    due_ships,
    none,
    once_per: "replans",
    begin,
    job => review(job.value),
    (_, _, _) => {},
    options,
  )
}

// The work is all in the call. After a crash it's simply done again.
fn begin(edit _tx: Tx, ship: Ship, _was_cut_short: Bool) -> Int? { ship.id }

fn review(ship_id: Int) {
  db.transaction_no_retry(tx => {
    ship = access.ship_for_job(edit tx, ship_id)
    planning.replan_in_background(edit tx, ship)
  })
}
