// The office bills one month after another, each to every funder of every post.
import error
import json { Json }
import sql { Row }
import time
import server/db { Page, Tx }
import server/http { Created }
import server/verbs { Verbs }
import ./access { Credential, Office, ParishId }
import ./charges { Charge }
import ./fields { Month, Paging }
import ./ledger { Entry }
import ./money { Money }
import ./posts { StoredPost }
import ./turns

pub fn add_routes(edit router: http.Router<Credential>) {
  router.read("GET /billings", list_billings)

  // A month has a charge for every contribution in the diocese.
  router.with(turns.long_work, group => { group.change("POST /billings", add_billing) })
}

data NewBilling is Json { month: Month, confirm: Bool = false }
data Billing is Json, Row { month: Month, total: Money }

fn add_billing(office: Office, edit tx: Tx, new: NewBilling) -> Created<Billing> {
  last = tx.one<Month>("select month from {access.billings(office)} order by month desc limit 1")
  if last is some(month) and month.months_until(new.month) != 1 {
    fail error.conflict("that isn't the next month to be billed", "wrong_month")
  }

  // The first month fixes every later one, and no billing can be removed.
  present = time.date(Clock.now()).year_month()
  if last is none and present.months_until(new.month).abs() > 1 and not new.confirm {
    fail error.conflict("that's far from the present month, so confirm it", "confirm_needed")
  }

  all_posts = posts.read_all(office, edit tx)
  due = charges_for(all_posts, new.month)
  billing = Billing { month: new.month, total: due.sum(each => each.charge.amount) }
  tx.insert(access.billings(office), billing)

  // Each entry has a copy of its post's title, so all of them at once might not fit in memory.
  for batch in due.chunks(10_000) {
    ledger.record(office, edit tx, batch.map(each => each.entry(new.month)))
  }

  Created(billing)
}

data Due { post: read StoredPost, charge: Charge }

fn Due.entry(self, month: Month) -> (ParishId, Entry) {
  (@charge.parish_id, Entry.charge(@charge.amount, month, @post.row.id, @post.row.title))
}

// Returns the month's charges, in the order of the posts.
fn charges_for(all_posts: [StoredPost], month: Month) -> List<Due> {
  var due = List<Due>()
  for post in all_posts {
    for charge in charges.for_month(post.funding, month.month) { due.push(Due { post, charge }) }
  }

  due
}

fn list_billings(office: Office, paging: Paging) -> Page<Billing> {
  db.page<Billing>(access.billings(office), "month", paging.page())
}
