// The routes for clergy houses. Only a scheme moves a house to another parish.
import error
import json { Json }
import sql { Row }
import server/db { Page, Tx }
import server/http { Created }
import server/row
import server/verbs { Verbs }
import ./access { Credential, HouseId, Office, ParishId, PostId }
import ./fields { InParish, Name, Paging }
import ./parishes

pub fn add_routes(edit router: http.Router<Credential>) {
  router.change("POST /houses", add_house)
  router.read("GET /houses", list_houses)
  router.change("PATCH /houses/:id", change_address)
  router.change("DELETE /houses/:id", remove_house)
}

pub data House is Json, Row { id: HouseId, parish_id: ParishId, address: Text }

data NewHouse is Json { parish_id: ParishId, address: Name }

fn add_house(office: Office, edit tx: Tx, new: NewHouse) -> Created<House> {
  parishes.require_active(office, edit tx, [new.parish_id])
  Created(row.required(tx.execute_one<House>("""
    insert into {access.houses(office)} (parish_id, address)
    values ({new.parish_id}, {new.address}) returning *
    """)))
}

fn list_houses(office: Office, filter: InParish, paging: Paging) -> Page<House> {
  var rows = access.houses(office)
  if filter.parish_id is some(parish_id) { rows = rows.where("parish_id = {parish_id}") }
  db.page<House>(rows, "id", paging.page())
}

data NewAddress is Json { address: Name }

fn change_address(office: Office, edit tx: Tx, id: HouseId, new: NewAddress) -> House {
  error.found(tx.execute_one<House>("""
    update {access.houses(office)} set address = {new.address} where id = {id} returning *
    """))
}

fn remove_house(office: Office, edit tx: Tx, id: HouseId) {
  if post_in(office, edit tx, id) is not none {
    fail error.conflict("a post has that house", "house_taken")
  }

  tx.must_change("delete from {access.houses(office)} where id = {id}")
}

pub fn post_in(office: Office, edit tx: Tx, id: HouseId) -> PostId? {
  tx.one<PostId>("select id from {access.posts(office)} where house_id = {id}")
}
