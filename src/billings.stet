// The office bills one month after another, each to every funder of every post.
import error
import json { Json }
import sql { Row }
import server/db { Page, Tx }
import server/http { Created }
import server/verbs { Verbs }
import ./access { Credential, Office, ParishId }
import ./charges
import ./fields { Month, Paging }
import ./funding { Money }
import ./ledger { Entry }
import ./posts { PostRow }

pub fn add_routes(edit router: http.Router<Credential>) {
  router.read("GET /billings", list_billings)

  // A month has a charge for every contribution in the diocese.
  router.with(http.Options { cpu: 5s, time_limit: 2m }, group => {
    group.change("POST /billings", add_billing)
  })
}

data NewBilling is Json { month: Month }
data Billing is Json, Row { month: Month, total: Money }

fn add_billing(office: Office, edit tx: Tx, new: NewBilling) -> Created<Billing> {
  last = tx.one<Month>("select month from {access.billings(office)} order by month desc limit 1")
  if last is some(month) and month.months_until(new.month) != 1 {
    fail error.conflict("that isn't the next month to be billed", "wrong_month")
  }

  entries = entries_for(office, edit tx, new.month)
  billing = Billing { month: new.month, total: entries.sum(each => each.1.amount) }
  tx.insert(access.billings(office), billing)
  ledger.record(office, edit tx, entries)
  Created(billing)
}

// Returns the month's charges, in order of post.
fn entries_for(office: Office, edit tx: Tx, month: Month) -> List<(ParishId, Entry)> {
  rows = tx.all<PostRow>("select * from {access.posts(office)} order by id")
  fundings = posts.read_fundings(office, edit tx, rows)
  var entries = List<(ParishId, Entry)>()
  for i, post in rows {
    for charge in charges.for_month(fundings[i], month.month) {
      entries.push((charge.parish_id, Entry.charge(charge.amount, month, post.id, post.title)))
    }
  }

  entries
}

fn list_billings(office: Office, paging: Paging) -> Page<Billing> {
  db.page<Billing>(access.billings(office), "month", paging.page())
}
