// The office records what a parish has paid.
import json { Json }
import server/db { Tx }
import server/http { Created }
import server/row_ids
import server/verbs { Verbs }
import ./access { Cashier, Credential, ParishId }
import ./fields { Name }
import ./funding { Money }
import ./ledger { Entry }
import ./parishes { Parish }

pub fn add_routes(edit router: http.Router<Credential>) {
  router.change("POST /parishes/:id/payments", add_payment)
}

// A negative one is a refund or a correction.
type Paid = Money
  where it != 0 and -10_000_000_000 <= it <= 10_000_000_000,
    "must be -10,000,000,000 to 10,000,000,000, and not 0"

data NewPayment is Json { amount: Paid, reference: Name }

// No entry is ever removed, so a repeat may show the reference.
data Payment is Json { parish_id: ParishId, amount: Money, reference: Text }
Payment is row_ids.Searchable { skip reference }

fn add_payment(cashier: Cashier, edit tx: Tx, id: ParishId, new: NewPayment) -> Created<Payment> {
  // One parish's payments take turns, since each takes the next number on its statement.
  _ = tx.find_for_update<Parish>(access.parishes(cashier.office), id)
  _ = parishes.find_active(cashier.office, edit tx, id)
  ledger.record(cashier.office, edit tx, [(id, Entry.payment(new.amount, new.reference))])
  Created(Payment { parish_id: id, amount: new.amount, reference: new.reference })
}
