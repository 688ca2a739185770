// A parish's entries and its balance, which is their sum.
import error
import format { Flat }
import json { Json }
import sql { Row }
import server/db { Page, Tx }
import server/http
import server/row
import server/verbs { Verbs }
import ./access { Credential, Entries, Office, ParishId, Treasurer }
import ./fields { Paging }
import ./ledger { Entry }
import ./money { Money }
import ./parishes { Parish }

pub fn add_routes(edit router: http.Router<Credential>) {
  router.query("GET /statement", show_own)
  router.query("GET /parishes/:id/statement", show_for_office)
  router.query("GET /balances", list_balances)
}

data EntryRow is Row { number: Int, at: Moment, entry: Entry }
data ShownEntry is Json { at: Moment, entry: Flat<Entry> }

// The balance covers every page.
data Statement is Json { parish: Parish, balance: Money, items: List<ShownEntry>, next: Text? }

fn show_own(treasurer: Treasurer, edit tx: Tx, paging: Paging) -> Statement {
  parish = row.required(tx.one<Parish>("select * from {access.own_parish(treasurer)}"))
  statement(edit tx, parish, access.own_entries(treasurer), paging)
}

fn show_for_office(office: Office, edit tx: Tx, id: ParishId, paging: Paging) -> Statement {
  parish = error.found(tx.find<Parish>(access.parishes(office), id))
  statement(edit tx, parish, access.entries(office).where("parish_id = {id}").read_only(), paging)
}

fn statement(edit tx: Tx, parish: Parish, rows: sql.Rows<Entries>, paging: Paging) -> Statement {
  balance = row.required(tx.one<Money>("select coalesce(sum(amount), 0) from {rows}"))
  page = tx.page<EntryRow>(rows, "number", paging.page())
  items = page.items.map(each => ShownEntry { at: each.at, entry: Flat(each.entry) })
  Statement { parish, balance, items, next: page.next }
}

fn list_balances(office: Office, edit tx: Tx, paging: Paging) -> Page<ledger.Balance> {
  tx.page<ledger.Balance>(ledger.active_balances(office), "parish_id", paging.page())
}
