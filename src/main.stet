// A supply service for cruise ships. It assigns their orders to port calls, and replans what's left
// when a call is skipped or a delivery is short. Any number of copies can share the database.
// NOTES.md lists the rules that must always hold.

import cores
import keys
import settings
import system
import server/config
import server/db { Db }
import server/http
import ./access
import ./accounts
import ./catalog
import ./database
import ./itinerary
import ./orders
import ./planning
import ./purchasing
import ./queues
import ./receipts
import ./reports
import ./reviews
import ./ships

// The database can't tell that a shortage is out of date, so rule 6 rests on every change to a
// ship's supplies replanning it. Each of these claims `planning.ended_with_replan`, unless it
// wrote nothing, and so must a new one.
claim never uses access.User.working_on except [
  itinerary.add_call,
  itinerary.change_call,
  itinerary.skip_call,
  itinerary.revise,
  orders.add_order,
  orders.move_run_out,
  orders.cancel_order,
  purchasing.buy,
  purchasing.forward,
  purchasing.delay,
  purchasing.write_off,
  purchasing.set_hold,
  receipts.receive,
  receipts.correct,
]

fn add_routes(edit router: http.Router<Text>) {
  accounts.add_routes(edit router)
  ships.add_routes(edit router)
  catalog.add_routes(edit router)
  router.with(http.Options { cpu: planning.longest_request }, group => {
    itinerary.add_routes(edit group)
    orders.add_routes(edit group)
    purchasing.add_routes(edit group)
    receipts.add_routes(edit group)
    reports.add_routes(edit group)
  })

  router.background(reviews.run)
  router.health("/healthz", () => true)
}

// HOSTS lists the names that the server answers to, and DATABASE_URL names the database.
fn main() {
  system.private_file_modes()  // so that this machine's other users can't read what it saves
  host = settings.host("HOST") else "127.0.0.1"
  port = settings.port("PORT") else 8080
  admin_token = Keys.get("ADMIN_TOKEN") else fail config.invalid("ADMIN_TOKEN", "it isn't set")
  if not keys.has_min_size(admin_token, 16) {
    fail config.invalid("ADMIN_TOKEN", "it's under 16 bytes, so it could be guessed")
  }

  http_config = http.Config { max_body: 65_536 }

  // Check the settings first, since a migration can't be undone.
  http_config.validate(host)

  // A ship's changes take turns by its lock (`access.ShipScope`), across all copies of the server.
  // Serializable transactions would conflict with those of other ships, and long ones would starve.
  var opened = db.open_from_settings(db.all_read_committed())
  opened.idle_transaction_timeout = planning.longest_review
  opened.migrate<database.Migrations>()

  cores.each(config.core_count(port), _ => {
    with Db = opened {
      http.serve(
        host,
        port,
        http_config,
        request => access.sign_in(request, admin_token),
        http.json_errors,
        add_routes,
        order: queues.ByShip { max_body: http_config.max_body },
      )
    }
  })
}
