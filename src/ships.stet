// The fleet.
import error
import json { Json }
import sql { Row }
import server/db { Tx }
import server/http { Created, SignedIn }
import server/row_ids { Id }
import server/verbs { Verbs }
import ./access { Ships }

pub fn add_routes(edit router: http.Router<Text>) { router.change("POST /ships", add_ship) }

type Name = Text where 1 <= it.char_count() <= 100

data NewShip is Json { name: Name }
data Ship is Json, Row { id: Id<Ships>, name: Text }

fn add_ship(user: SignedIn<Text>, edit tx: Tx, new: NewShip) -> Created<Ship> {
  added = tx.execute_one<Ship>("""
    insert into {access.ships_to_manage(user)} (name) values ({new.name})
    on conflict (name) do nothing returning *
    """)

  Created(added else fail error.conflict("Another ship has that name.", code: "name_taken"))
}
