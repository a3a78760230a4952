// Who is calling, and which rows they may reach. A statement takes each table from one of these
// functions, so a handler can't forget the rule.
import keys
import sql
import server/auth
import server/http { SignedIn }
import server/row_ids
import server/tables

const admin_id: Str = "1"

// The admin's token is a setting.
pub fn sign_in(request: http.SignInRequest, admin_token: keys.Key) -> auth.SignIn<Text> {
  proof = auth.verify_key("ADMIN_TOKEN", request.bearer(), admin_token) catch e {
    return auth.key_unavailable(e)
  }

  auth.by_proof_lookup(proof, _ => :found(copy admin_id, 0))
}

pub type Ships {}
Ships is tables.Shared { name = "ship" }

pub Ships is row_ids.Table {
  Key = Int
  fn column() -> row_ids.Column { Ships.whole().ids_in("id") }
}

pub fn ships_to_manage(_: SignedIn<Text>) -> sql.Writable<Ships, sql.Everyone> { Ships.rows() }
