// Who is calling, and which rows they may reach. A statement takes each table from one of these
// functions, and the library adds the class's condition, so a handler can't forget it.

import keys
import sql
import server/auth
import server/http { Staff }
import server/row_ids
import server/tables

// ## Callers

// The admin runs the service. They set up classes, and belong to none.
pub const admin_rank = 1

// The admin's token is a setting.
pub fn sign_in(request: http.SignInRequest, admin_token: keys.Key) -> auth.SignIn<Text> {
  proof = auth.verify_key("ADMIN_TOKEN", request.bearer(), admin_token) catch e {
    return auth.key_unavailable(e)
  }

  auth.by_proof_lookup(proof, _ => :found("admin", admin_rank))
}

// ## Classes

pub type ClassKind {}
pub ClassKind is auth.TenantKind { name = "class" }

pub type Classes {}

Classes is tables.OfTenant {
  Tenant = ClassKind
  name = "class"
  tenant_column = "id"
}

pub Classes is row_ids.Table {
  Key = Int
  fn column() -> row_ids.Column { Classes.whole().ids_in("id") }
}

pub fn all_classes(admin: Staff<Text>) -> sql.Writable<Classes, sql.Everyone> {
  Classes.whole().for_staff(admin)
}
