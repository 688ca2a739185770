// What one parish pays toward stipends. A treasurer isn't shown a post's stipend, since that would
// give away what its other funders pay.
import error
import json { Json }
import sql
import server/db { Tx }
import server/http
import server/row
import server/verbs { Verbs }
import ./access { Credential, Obligation, Office, ParishId, Parishes, Treasurer }
import ./fields { Paging }
import ./money { Money }
import ./parishes { Parish }

pub fn add_routes(edit router: http.Router<Credential>) {
  router.query("GET /obligations", show_own)
  router.query("GET /parishes/:id/obligations", show_for_office)
}

// The total covers every page.
data Obligations is Json { parish: Parish, total: Money, items: List<Obligation>, next: Text? }

fn show_own(treasurer: Treasurer, edit tx: Tx, paging: Paging) -> Obligations {
  parish = row.required(tx.one<Parish>("select * from {access.own_parish(treasurer)}"))
  reply_for(edit tx, parish, access.own_obligations(treasurer), paging)
}

fn show_for_office(office: Office, edit tx: Tx, id: ParishId, paging: Paging) -> Obligations {
  parish = error.found(tx.find<Parish>(access.parishes(office), id))
  reply_for(edit tx, parish, access.obligations_for_office(office, id), paging)
}

fn reply_for(
  edit tx: Tx,
  parish: Parish,
  rows: sql.Rows<Obligation>,
  paging: Paging,
) -> Obligations {
  total = row.required(tx.one<Money>("select coalesce(sum(amount), 0) from {rows}"))
  page = tx.page<Obligation>(rows, "post_id", paging.page())
  Obligations { parish, total, items: page.items, next: page.next }
}
