// Replans a ship with nobody asking, when a proposal lapses or may move, or the catalog changes.
import sql { Row }
import tasks
import server/db { Tx }
import server/jobs
import server/jobs_sql
import ./access { Ships, Table }
import ./planning

data Ship is Row { id: Int }

fn due_ships() -> Table<Ships> {
  access.ships_for_job().where("""
    review_at <= {Clock.now()} or catalog_version < (select version from {access.catalog_version()})
    """)
}

// One copy of the server takes each ship, within about a second of when it's due.
pub fn run() {
  options = jobs.Options {
    waits: jobs.doubling(1s, 1m),
    max_concurrent: 8,  // Each holds a connection, so this leaves half of them for requests.
    limits: tasks.Limits { cpu: :total(planning.longest_review) },
    try_timeout: 2 * planning.longest_review,  // It may have to wait for its ship's lock.
  }

  jobs_sql.run_due(
    "reviews",
    due_ships,
    due: none,  // A change to the catalog has no time in a column, so `due_ships` alone decides.

    // The library runs one review for each value of this count, which every replan raises. So a
    // ship that's due again, even before its review has ended, gets another.
    once_per: "replans",
    begin,
    job => review(job.value),
    save_nothing,
    options,
  )
}

// The library has a step before the call and one after it, each in a transaction of its own. A
// review needs neither, since it saves its own work, and after a crash it's simply done again.
fn begin(edit _tx: Tx, ship: Ship, _was_cut_short: Bool) -> Int? { ship.id }
fn save_nothing(edit _tx: Tx, _ship: Ship?, _answer: ()) {}

fn review(ship_id: Int) {
  db.transaction_no_retry(tx => {
    ship = access.ship_for_job(edit tx, ship_id)
    planning.replan_in_background(edit tx, ship)
  })
}
