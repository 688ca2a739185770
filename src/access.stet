// Who is calling, and which rows they may reach. A statement can only take a table from one of
// these functions, so a handler can't reach rows that its caller may not.

import keys
import sql
import server/auth
import server/http
import server/row_ids { Id }
import server/tables

// ## Callers

// In order of rank, since the library knows a role by its number.
pub type Role = treasurer | office

// A member of the stipend office, who may see and change everything.
pub type Office = http.Staff<Text>

// The admin's token is a setting, and signs in as the office.
pub fn sign_in(request: http.SignInRequest, admin_token: keys.Key) -> auth.SignIn<Text> {
  proof = auth.verify_key("ADMIN_TOKEN", request.bearer(), admin_token) catch e {
    return auth.key_unavailable(e)
  }

  auth.by_proof_lookup(proof, _ => :found("admin", Int(Role.office)))
}

// ## Tables

pub type Parishes {}
pub type ParishId = Id<Parishes>
Parishes is tables.Shared { name = "parish" }

pub Parishes is row_ids.Table {
  Key = Int
  fn column() -> row_ids.Column { Parishes.whole().ids_in("id") }
}

pub type Churches {}
pub type ChurchId = Id<Churches>
Churches is tables.Shared { name = "church" }

pub Churches is row_ids.Table {
  Key = Int
  fn column() -> row_ids.Column { Churches.whole().ids_in("id") }
}

pub type Houses {}
pub type HouseId = Id<Houses>
Houses is tables.Shared { name = "house" }

pub Houses is row_ids.Table {
  Key = Int
  fn column() -> row_ids.Column { Houses.whole().ids_in("id") }
}

pub type Posts {}
pub type PostId = Id<Posts>
Posts is tables.Shared { name = "post" }

pub Posts is row_ids.Table {
  Key = Int
  fn column() -> row_ids.Column { Posts.whole().ids_in("id") }
}

pub type Contributions {}
Contributions is tables.Shared { name = "contribution" }

// ## What the office reaches

pub fn parishes(office: Office) -> sql.Writable<Parishes, sql.Everyone> {
  Parishes.whole().for_staff(office)
}

pub fn churches(office: Office) -> sql.Writable<Churches, sql.Everyone> {
  Churches.whole().for_staff(office)
}

pub fn houses(office: Office) -> sql.Writable<Houses, sql.Everyone> {
  Houses.whole().for_staff(office)
}

pub fn posts(office: Office) -> sql.Writable<Posts, sql.Everyone> {
  Posts.whole().for_staff(office)
}

pub fn contributions(office: Office) -> sql.Writable<Contributions, sql.Everyone> {
  Contributions.whole().for_staff(office)
}
