// The routes for parishes. Only a scheme dissolves one, and its row then stays as a record.
import error
import json { Json }
import sql { Row }
import server/db { Page, Tx }
import server/http { Created }
import server/row
import server/verbs { Verbs }
import ./access { Credential, Office, ParishId, SchemeId }
import ./fields { Name, Paging }

pub fn add_routes(edit router: http.Router<Credential>) {
  router.change("POST /parishes", add_parish)
  router.read("GET /parishes", list_parishes)
  router.read("GET /parishes/:id", show_parish)
  router.change("PATCH /parishes/:id", rename_parish)
}

pub data Parish is Row { id: ParishId, name: Text, dissolved_by: SchemeId? }
pub Parish is Json { writes_null = true }

data ParishDetails is Json { name: Name }

fn add_parish(office: Office, edit tx: Tx, new: ParishDetails) -> Created<Parish> {
  Created(row.required(tx.execute_one<Parish>("""
    insert into {access.parishes(office)} (name) values ({new.name}) returning *
    """)))
}

fn list_parishes(office: Office, paging: Paging) -> Page<Parish> {
  db.page<Parish>(access.parishes(office), "id", paging.page())
}

fn show_parish(office: Office, id: ParishId) -> Parish {
  error.found(db.find<Parish>(access.parishes(office), id))
}

fn rename_parish(office: Office, edit tx: Tx, id: ParishId, details: ParishDetails) -> Parish {
  parish = error.found(tx.find<Parish>(access.parishes(office), id))
  parish.refuse_if_dissolved()
  renamed = Parish { ..parish, name: details.name }
  tx.save(access.parishes(office), parish, renamed)
  renamed
}

pub fn Parish.refuse_if_dissolved(self) {
  if @dissolved_by is not none { fail dissolved(@id) }
}

pub fn active_among(office: Office, edit tx: Tx, ids: [ParishId]) -> Set<ParishId> {
  Set.of(tx.all<ParishId>("""
    select id from {access.parishes(office)} where id = any({ids}) and dissolved_by is null
    """))
}

// Fails unless each of these parishes can be given something.
pub fn require_active(office: Office, edit tx: Tx, ids: [ParishId]) {
  active = active_among(office, edit tx, ids)
  id = ids.first_where(each => not active.has(each)) else return
  if tx.find<Parish>(access.parishes(office), id) is not none { fail dissolved(id) }
  fail error.new(422, "there's no parish {id.value}", code: "unknown_parish")
}

fn dissolved(id: ParishId) -> error.Error {
  error.conflict("parish {id.value} has been dissolved", code: "parish_dissolved")
}
