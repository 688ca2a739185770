// The routes for churches. Only a scheme moves a church to another parish.
import error
import json { Json }
import sql { Row }
import server/db { Page, Tx }
import server/http { Created, Patch }
import server/row
import server/verbs { Verbs }
import ./access { ChurchId, Credential, Office, ParishId }
import ./fields { InParish, Name, Paging }
import ./parishes

pub fn add_routes(edit router: http.Router<Credential>) {
  router.change("POST /churches", add_church)
  router.read("GET /churches", list_churches)
  router.change("PATCH /churches/:id", change_church)
  router.change("DELETE /churches/:id", close_church)
}

// How much of its parish's funding a church bears, relative to the parish's other churches.
pub type Weight = Int where 0 <= it <= 1_000_000_000

pub data Church is Json, Row { id: ChurchId, parish_id: ParishId, name: Name, weight: Weight }

data NewChurch is Json { parish_id: ParishId, name: Name, weight: Weight }

fn add_church(office: Office, edit tx: Tx, new: NewChurch) -> Created<Church> {
  parishes.require_active(office, edit tx, [new.parish_id])
  Created(row.required(tx.execute_one<Church>("""
    insert into {access.churches(office)} (parish_id, name, weight)
    values ({new.parish_id}, {new.name}, {new.weight}) returning *
    """)))
}

fn list_churches(office: Office, filter: InParish, paging: Paging) -> Page<Church> {
  var rows = access.churches(office)
  if filter.parish_id is some(parish_id) { rows = rows.where("parish_id = {parish_id}") }
  db.page<Church>(rows, "id", paging.page())
}

data ChurchDetails is Json { name: Name, weight: Weight }

fn change_church(office: Office, edit tx: Tx, id: ChurchId, patch: Patch<ChurchDetails>) -> Church {
  church = error.found(tx.find<Church>(access.churches(office), id))
  details = patch.applied_to(ChurchDetails { name: church.name, weight: church.weight })
  changed = Church { ..church, name: details.name, weight: details.weight }
  tx.save(access.churches(office), church, changed)
  changed
}

fn close_church(office: Office, edit tx: Tx, id: ChurchId) {
  tx.must_change("delete from {access.churches(office)} where id = {id}")
}
