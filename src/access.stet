// Who is calling, and which rows they may reach. A statement can only take a table from one of
// these functions, so a handler can't reach rows that its caller may not. Admitting the office to
// a write also waits for its turn, as src/turns.stet explains.

import error
import json { Json }
import keys
import sql { Row }
import server/auth
import server/db { Tx }
import server/http
import server/row_ids { Id }
import server/tables
import server/verbs
import ./money { Amount }
import ./turns

// ## Callers

// In order of rank, since the library knows a role by its number.
pub type Role = treasurer | office
pub Role is Json
pub Role is Row

// What a request signed in with. A token can end while the request is on its way, so each caller's
// `admit` looks it up again.
pub type Credential = admin | token(account_id: Int, hash: [u8; 32])

// Idempotency keys go by this, so an account keeps them when its token is replaced.
fn Credential.owner(self) -> Text {
  match self {
    :admin => "admin"
    :token(account_id, _) => "{account_id}"
  }
}

data TokenOwner is Row { id: Int, role: Role }

// The admin's token is a setting, and signs in as the office. Every other is stored, as its hash.
pub fn sign_in(request: http.SignInRequest, admin_token: keys.Key) -> auth.SignIn<Credential> {
  proof = auth.verify_key("ADMIN_TOKEN", request.bearer(), admin_token) catch e {
    return auth.key_unavailable(e)
  }

  if proof is not none {
    return auth.by_proof_lookup_with_id(
      proof,
      _ => :found(Credential.admin, Int(Role.office)),
      Credential.owner,
    )
  }

  auth.by_hash_with_id(request.bearer(), find_token, Credential.owner)
}

fn find_token(take hash: [u8; 32]) -> auth.LookupResult<Credential> {
  owner = Accounts.whole().find_by_token<TokenOwner>("token_hash", hash) else return :unknown
  :found(:token(owner.id, hash), Int(owner.role))
}

data LiveAccount is Row { parish_id: ParishId? }

// Fails if the token has ended. The admin has no account.
fn live_account(edit tx: Tx, credential: Credential) -> LiveAccount? {
  :token(account_id, hash) = credential else return none
  tx.one<LiveAccount>("""
    select parish_id from {Accounts.rows()} where id = {account_id} and token_hash = {hash}
    """)
    else fail error.new(401, "sign in to do this")
}

data Arriving { request: http.Request }

// A member of the stipend office, who may see and change the whole diocese.
pub check Office { staff: http.Staff<Credential> }

pub Office is verbs.Caller<Credential> {
  checks = ["office"]

  fn admit(take by: http.Staff<Credential>, given: Arriving, edit tx: Tx) -> Office {
    // The turn comes first, since a write that's ahead of this one may end its token.
    if turns.is_write(given.request) { turns.take_alone(edit tx) }
    _ = live_account(edit tx, by.id)
    Office { staff: by }
  }
}

// The same office, for a route whose writes share their turn so that many can be saved at once.
pub check SharedTurn { pub readonly office: Office }

pub SharedTurn is verbs.Caller<Credential> {
  checks = ["office"]

  fn admit(take by: http.Staff<Credential>, _given: (), edit tx: Tx) -> SharedTurn {
    turns.share(edit tx)
    _ = live_account(edit tx, by.id)
    SharedTurn { office: Office { staff: by } }
  }
}

// Removing a clerk ends only their own account's token, so that's the only office account whose
// token they may be handed.
pub fn Office.may_get_token(self, account: AccountId, role: Role) -> Bool {
  match @staff.id {
    :admin => true
    :token(own, _) => role is :treasurer or account.value == own
  }
}

// The parish comes from the caller's account, and never from the request.
pub check Treasurer { parish_id: ParishId }

pub Treasurer is verbs.Caller<Credential> {
  checks = ["treasurer"]

  fn admit(take by: http.SignedIn<Credential>, _given: (), edit tx: Tx) -> Treasurer {
    Treasurer { parish_id: live_account(edit tx, by.id)?.parish_id else fail error.forbidden() }
  }
}

// ## Tables

pub type Parishes {}
pub type ParishId = Id<Parishes>
Parishes is tables.Shared { name = "parish" }

pub Parishes is row_ids.Table {
  Key = Int
  fn column() -> row_ids.Column { Parishes.whole().ids_in("id") }
}

pub type Churches {}
pub type ChurchId = Id<Churches>
Churches is tables.Shared { name = "church" }

pub Churches is row_ids.Table {
  Key = Int
  fn column() -> row_ids.Column { Churches.whole().ids_in("id") }
}

pub type Houses {}
pub type HouseId = Id<Houses>
Houses is tables.Shared { name = "house" }

pub Houses is row_ids.Table {
  Key = Int
  fn column() -> row_ids.Column { Houses.whole().ids_in("id") }
}

pub type Posts {}
pub type PostId = Id<Posts>
Posts is tables.Shared { name = "post" }

pub Posts is row_ids.Table {
  Key = Int
  fn column() -> row_ids.Column { Posts.whole().ids_in("id") }
}

pub type Contributions {}
Contributions is tables.Shared { name = "contribution" }

pub type Accounts {}
pub type AccountId = Id<Accounts>
Accounts is tables.Shared { name = "account" }

pub Accounts is row_ids.Table {
  Key = Int
  fn column() -> row_ids.Column { Accounts.whole().ids_in("id") }
}

pub type Schemes {}
pub type SchemeId = Id<Schemes>
Schemes is tables.Shared { name = "scheme" }

pub Schemes is row_ids.Table {
  Key = Int
  fn column() -> row_ids.Column { Schemes.whole().ids_in("id") }
}

pub type Entries {}
Entries is tables.Shared { name = "entry" }

pub type Billings {}
Billings is tables.Shared { name = "billing" }

// ## What the office reaches

pub fn parishes(office: Office) -> sql.Writable<Parishes, sql.Everyone> {
  Parishes.whole().for_staff(office.staff)
}

pub fn churches(office: Office) -> sql.Writable<Churches, sql.Everyone> {
  Churches.whole().for_staff(office.staff)
}

pub fn houses(office: Office) -> sql.Writable<Houses, sql.Everyone> {
  Houses.whole().for_staff(office.staff)
}

pub fn posts(office: Office) -> sql.Writable<Posts, sql.Everyone> {
  Posts.whole().for_staff(office.staff)
}

pub fn contributions(office: Office) -> sql.Writable<Contributions, sql.Everyone> {
  Contributions.whole().for_staff(office.staff)
}

pub fn accounts(office: Office) -> sql.Writable<Accounts, sql.Everyone> {
  Accounts.whole().for_staff(office.staff)
}

pub fn obligations_for_office(_: Office, parish_id: ParishId) -> sql.Rows<Obligation> {
  obligations_of(parish_id)
}

pub fn schemes(office: Office) -> sql.Writable<Schemes, sql.Everyone> {
  Schemes.whole().for_staff(office.staff)
}

pub fn entries(office: Office) -> sql.Writable<Entries, sql.Everyone> {
  Entries.whole().for_staff(office.staff)
}

pub fn billings(office: Office) -> sql.Writable<Billings, sql.Everyone> {
  Billings.whole().for_staff(office.staff)
}

// ## What a treasurer reaches

pub data Obligation is Json, Row { post_id: PostId, title: Text, amount: Amount }

pub fn own_parish(treasurer: Treasurer) -> sql.Rows<Parishes> {
  Parishes.rows().where("id = {treasurer.parish_id}").read_only()
}

pub fn own_entries(treasurer: Treasurer) -> sql.Rows<Entries> {
  Entries.rows().where("parish_id = {treasurer.parish_id}").read_only()
}

pub fn own_obligations(treasurer: Treasurer) -> sql.Rows<Obligation> {
  obligations_of(treasurer.parish_id)
}

fn obligations_of(parish_id: ParishId) -> sql.Rows<Obligation> {
  """
    select contribution.post_id, post.title, contribution.amount
    from {Contributions.rows()} join {Posts.rows()} on post.id = contribution.post_id
    where contribution.parish_id = {parish_id}
    """
}
