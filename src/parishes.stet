// The routes for parishes.
import json { Json }
import sql { Row }
import server/db { Tx }
import server/http { Created }
import server/row
import server/verbs { Verbs }
import ./access { Office, ParishId }
import ./fields { Name }

pub fn add_routes(edit router: http.Router<Text>) { router.change("POST /parishes", add_parish) }

pub data Parish is Json, Row { id: ParishId, name: Text }

data ParishDetails is Json { name: Name }

fn add_parish(office: Office, edit tx: Tx, new: ParishDetails) -> Created<Parish> {
  Created(
    row.required(
      tx.execute_one<Parish>(
        "insert into {access.parishes(office)} (name) values ({new.name}) returning *"
      )
    )
  )
}
