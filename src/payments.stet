// The office records what a parish has paid.
import error
import json { Json }
import server/db { Tx }
import server/http { Created }
import server/row_ids
import server/verbs { Verbs }
import ./access { Credential, ParishId, SharedTurn }
import ./fields { Name }
import ./ledger { Entry }
import ./money { Money, max_amount }
import ./parishes { Parish }

pub fn add_routes(edit router: http.Router<Credential>) {
  router.change("POST /parishes/:id/payments", add_payment)
}

// A negative one is a refund or a correction. A message can't name a constant, so a test checks
// that this one has `max_amount`.
type Paid = Money
  where it != 0 and -max_amount <= it <= max_amount,
    "must be -10,000,000,000 to 10,000,000,000, and not 0"

data NewPayment is Json { amount: Paid, reference: Name }

// No entry is ever removed, so a repeat may show the reference.
data Payment is Json { parish_id: ParishId, amount: Money, reference: Text }
Payment is row_ids.Searchable { skip reference }

fn add_payment(turn: SharedTurn, edit tx: Tx, id: ParishId, new: NewPayment) -> Created<Payment> {
  // The parish is locked, since each of its payments takes the next number on its statement.
  parish = error.found(tx.find_for_update<Parish>(access.parishes(turn.office), id))
  parish.refuse_if_dissolved()
  ledger.record(turn.office, edit tx, [(id, Entry.payment(new.amount, new.reference))])
  Created(Payment { parish_id: id, amount: new.amount, reference: new.reference })
}
