// The fleet.
import json { Json }
import sql { Row }
import server/db { Page, Tx }
import server/http { Created }
import server/row_ids { Id }
import server/verbs { Verbs }
import ./access { Ships, User }
import ./fields { Name, Paging, name_taken }

pub fn add_routes(edit router: http.Router<Text>) {
  router.query("GET /ships", list_ships)
  router.change("POST /ships", add_ship)
}

data NewShip is Json { name: Name }
data Ship is Json, Row { id: Id<Ships>, name: Text }

fn list_ships(user: User, edit tx: Tx, paging: Paging) -> Page<Ship> {
  tx.page<Ship>(user.ships(), "id", paging.page())
}

fn add_ship(user: User, edit tx: Tx, new: NewShip) -> Created<Ship> {
  added = tx.execute_one<Ship>("""
    insert into {user.ships_to_manage()} (name) values ({new.name})
    on conflict (name) do nothing returning *
    """)

  Created(added else fail name_taken())
}
