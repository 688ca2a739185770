// Who is calling, and which rows they may reach. A statement can only take a table from one of
// these functions, so a handler can't reach rows that its caller may not.

import error
import json { Json }
import keys
import sql { Row }
import server/auth
import server/db { Tx }
import server/http
import server/row_ids { Id }
import server/tables
import server/verbs
import ./funding { Amount }

// ## Callers

// In order of rank, since the library knows a role by its number.
pub type Role = treasurer | office
pub Role is Json
pub Role is Row

// A member of the stipend office, who may see and change everything.
pub type Office = http.Staff<Text>

// The parish comes from the caller's account, and never from the request.
pub check Treasurer { parish_id: ParishId }

pub Treasurer is verbs.Caller<Text> {
  checks = ["treasurer"]

  fn admit(take by: http.SignedIn<Text>, _given: (), edit tx: Tx) -> Treasurer {
    account_id = by.id.to_int() else fail error.forbidden()  // The admin has no account.
    parish_id = tx.one<ParishId>("""
      select parish_id from {Accounts.rows()} where id = {account_id} and parish_id is not null
      """)
      else fail error.forbidden()
    Treasurer { parish_id }
  }
}

data TokenOwner is Row { id: Int, role: Role }

// The admin's token is a setting, and signs in as the office. Every other is stored, as its hash.
pub fn sign_in(request: http.SignInRequest, admin_token: keys.Key) -> auth.SignIn<Text> {
  proof = auth.verify_key("ADMIN_TOKEN", request.bearer(), admin_token) catch e {
    return auth.key_unavailable(e)
  }

  if proof is not none {
    return auth.by_proof_lookup(proof, _ => :found("admin", Int(Role.office)))
  }

  auth.by_hash(request.bearer(), hash => {
    owner = Accounts.whole().find_by_token<TokenOwner>("token_hash", hash) else return :unknown
    :found("{owner.id}", Int(owner.role))
  })
}

// ## Tables

pub type Parishes {}
pub type ParishId = Id<Parishes>
Parishes is tables.Shared { name = "parish" }

pub Parishes is row_ids.Table {
  Key = Int
  fn column() -> row_ids.Column { Parishes.whole().ids_in("id") }
}

pub type Churches {}
pub type ChurchId = Id<Churches>
Churches is tables.Shared { name = "church" }

pub Churches is row_ids.Table {
  Key = Int
  fn column() -> row_ids.Column { Churches.whole().ids_in("id") }
}

pub type Houses {}
pub type HouseId = Id<Houses>
Houses is tables.Shared { name = "house" }

pub Houses is row_ids.Table {
  Key = Int
  fn column() -> row_ids.Column { Houses.whole().ids_in("id") }
}

pub type Posts {}
pub type PostId = Id<Posts>
Posts is tables.Shared { name = "post" }

pub Posts is row_ids.Table {
  Key = Int
  fn column() -> row_ids.Column { Posts.whole().ids_in("id") }
}

pub type Contributions {}
Contributions is tables.Shared { name = "contribution" }

pub type Accounts {}
pub type AccountId = Id<Accounts>
Accounts is tables.Shared { name = "account" }

pub Accounts is row_ids.Table {
  Key = Int
  fn column() -> row_ids.Column { Accounts.whole().ids_in("id") }
}

pub type Schemes {}
pub type SchemeId = Id<Schemes>
Schemes is tables.Shared { name = "scheme" }

pub Schemes is row_ids.Table {
  Key = Int
  fn column() -> row_ids.Column { Schemes.whole().ids_in("id") }
}

// ## What the office reaches

pub fn parishes(office: Office) -> sql.Writable<Parishes, sql.Everyone> {
  Parishes.whole().for_staff(office)
}

pub fn churches(office: Office) -> sql.Writable<Churches, sql.Everyone> {
  Churches.whole().for_staff(office)
}

pub fn houses(office: Office) -> sql.Writable<Houses, sql.Everyone> {
  Houses.whole().for_staff(office)
}

pub fn posts(office: Office) -> sql.Writable<Posts, sql.Everyone> {
  Posts.whole().for_staff(office)
}

pub fn contributions(office: Office) -> sql.Writable<Contributions, sql.Everyone> {
  Contributions.whole().for_staff(office)
}

pub fn accounts(office: Office) -> sql.Writable<Accounts, sql.Everyone> {
  Accounts.whole().for_staff(office)
}

pub fn obligations_for_office(_: Office, parish_id: ParishId) -> sql.Rows<Obligation> {
  obligations_of(parish_id)
}

pub fn schemes(office: Office) -> sql.Writable<Schemes, sql.Everyone> {
  Schemes.whole().for_staff(office)
}

// ## What a treasurer reaches

pub data Obligation is Json, Row { post_id: PostId, title: Text, amount: Amount }

pub fn own_parish(treasurer: Treasurer) -> sql.Rows<Parishes> {
  Parishes.rows().where("id = {treasurer.parish_id}").read_only()
}

pub fn own_obligations(treasurer: Treasurer) -> sql.Rows<Obligation> {
  obligations_of(treasurer.parish_id)
}

fn obligations_of(parish_id: ParishId) -> sql.Rows<Obligation> {
  """
    select contribution.post_id, post.title, contribution.amount
    from {Contributions.rows()} join {Posts.rows()} on post.id = contribution.post_id
    where contribution.parish_id = {parish_id}
    """
}
