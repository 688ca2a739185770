// What each parish has been charged and has paid. Entries are only ever added.
import json { Json }
import sql { Row }
import server/db { Tx }
import ./access { Office, ParishId, PostId, SchemeId }
import ./fields { Month }
import ./money { Money }

pub type Kind = charge | payment | transfer
pub Kind is Json
pub Kind is Row

// `amount` is what it adds to the balance. Each kind has its own few of the other fields.
pub data Entry is Json, Row {
  kind: Kind,
  amount: Money,
  month: Month? = none,
  post_id: PostId? = none,
  title: Text? = none,
  reference: Text? = none,
  scheme_id: SchemeId? = none,
}

// It keeps the post's title, since the post may later be retitled or abolished.
pub fn Entry.charge(amount: Money, month: Month, post_id: PostId, title: Str) -> Entry {
  Entry { kind: :charge, amount, month, post_id, title }
}

pub fn Entry.payment(paid: Money, reference: Str) -> Entry {
  Entry { kind: :payment, amount: -paid, reference }
}

pub fn Entry.transfer(net_change: Money, scheme_id: SchemeId) -> Entry {
  Entry { kind: :transfer, amount: net_change, scheme_id }
}

data NumberedEntry is Row { parish_id: ParishId, number: Int, entry: Entry }
data LastNumber is Row { parish_id: ParishId, number: Int }

// Adds each entry to the end of its parish's statement. Each parish's entries are numbered apart,
// so that a page's cursor tells a treasurer nothing of other parishes. One parish's writes take
// turns, so no entry turns up behind one that has already been read.
pub fn record(office: Office, edit tx: Tx, take entries: List<(ParishId, Entry)>) {
  parish_ids = Set.of(entries.map(each => each.0)).keys()
  last_numbers = tx.all<LastNumber>("""
    select id as parish_id,
      (select coalesce(max(number), 0) from {access.entries(office)} where parish_id = parish.id)
        as number
    from {access.parishes(office)} where id = any({parish_ids})
    """)

  var numbers = Map.of(last_numbers, last => (last.parish_id, last.number))
  var rows = List<NumberedEntry>()
  for (parish_id, entry) in take entries {
    numbers[parish_id] += 1
    rows.push(NumberedEntry { parish_id, number: numbers[parish_id], entry })
  }

  _ = tx.insert_all(access.entries(office), rows)
}

pub data Balance is Json, Row { parish_id: ParishId, name: Text, balance: Money }

pub fn active_balances(office: Office) -> sql.Rows<Balance> {
  """
    select id as parish_id, name,
      (select coalesce(sum(amount), 0) from {access.entries(office)} where parish_id = parish.id)
        as balance
    from {access.parishes(office)} where dissolved_by is null
    """
}

pub fn balances_of(office: Office, edit tx: Tx, ids: [ParishId]) -> Map<ParishId, Money> {
  rows = tx.all<Balance>("select * from {active_balances(office)} where parish_id = any({ids})")
  Map.of(rows, each => (each.parish_id, each.balance))
}
