// No route should send these statements. They show that the database would refuse one that did.
import sql
import server/scenarios
import server/test_db
import ./scenes {
  TestPost, TestSuccessor, bill, enact_scheme, new_church, new_house, new_parish, new_post,
  new_scheme, new_treasurer, pay, with_server,
}

with scenarios

// Returns the name of the constraint or rule that refuses the statement, or none if it's accepted.
// Any other error fails the test, and so does a statement that changes no row.
fn refused_by(statement: Sql) -> Text? {
  with db.Pool = db.new_pool(), db.Db = test_db.of_scene() {
    changed = db.execute(db.unchecked(statement)) catch e {
      match e.cause {
        :duplicate(name) | :foreign_key(name) | :constraint(name) => return name
        :rejected => return "{e.log_tag()}"  // one of db_rules
        else => fail e
      }
    }

    expect changed > 0
  }

  none
}

test "the database keeps each post funded exactly, and with a parish while it's occupied" {
  with_server(() => {
    (ashby, barton, carlton) = (new_parish("Ashby"), new_parish("Barton"), new_parish("Carlton"))
    house = new_house(ashby)
    _ = new_post(TestPost { parish: ashby, house, shares: [(ashby, 60), (barton, 40)] })

    exact = "stipend_is_funded_exactly"
    expect refused_by("update post set stipend = 100.01") == exact
    expect refused_by("update contribution set amount = amount - 0.01") == exact
    expect refused_by("delete from contribution") == exact
    expect refused_by("insert into post (title, stipend) values ('Curate', 1)") == exact
    expect refused_by("insert into contribution values (1, {carlton}, 0.01)") == exact

    expect refused_by("update contribution set parish_id = {ashby}") == "contribution_pkey"
    expect refused_by("update contribution set amount = case amount when 60 then 100 else 0 end")
      == "contribution_amount_check"
    expect refused_by("update post set parish_id = null, house_id = null")
      == "occupied_post_has_parish"
    expect refused_by("update contribution set amount = 50") is none
  })
}

test "the database keeps a house with one post, in the same parish" {
  with_server(() => {
    (ashby, barton) = (new_parish("Ashby"), new_parish("Barton"))
    house = new_house(ashby)
    vicar = new_post(TestPost { parish: ashby, house, holder: none })
    curate = new_post(TestPost { parish: ashby })

    expect refused_by("update house set parish_id = {barton}") == "house_is_in_parish"
    expect refused_by("update post set parish_id = {barton}") == "house_is_in_parish"
    expect refused_by("delete from house") == "house_is_in_parish"
    expect refused_by("update post set parish_id = null where id = {vicar}")
      == "housed_post_has_parish"
    expect refused_by("update post set house_id = {house} where id = {curate}")
      == "post_house_id_key"
    expect refused_by("update post set parish_id = {barton} where id = {curate}") is none
  })
}

test "the database dissolves no parish that still has anything, and gives nothing to one" {
  with_server(() => {
    (ashby, barton, empty) = (new_parish("Ashby"), new_parish("Barton"), new_parish("Empty"))
    scheme = new_scheme([empty], [])
    expect enact_scheme(scheme).status() == 200
    kind = each(0..4)
    _ = match kind {
      0 => new_church(ashby, weight: 1)
      1 => new_house(ashby)
      2 => new_post(TestPost { parish: ashby })
      else => new_post(TestPost { parish: barton, shares: [(ashby, 100)] })
    }

    move: Sql = match kind {
      0 => "update church set parish_id = {empty}"
      1 => "update house set parish_id = {empty}"
      2 => "update post set parish_id = {empty}"
      else => "update contribution set parish_id = {empty}"
    }

    rule = "dissolved_parish_has_nothing"
    expect refused_by(move) == rule
    expect refused_by("update parish set dissolved_by = {scheme} where id = {ashby}") == rule
    expect refused_by("insert into house (parish_id, address) values ({empty}, 'Glebe')") == rule
    expect refused_by("update parish set dissolved_by = null where id = {empty}")
      == "dissolved_parish_is_final"
    expect refused_by("update parish set dissolved_by = {scheme} where id = {new_parish("Spare")}")
      is none
  })
}

test "the database never changes or deletes an enacted scheme" {
  with_server(() => {
    // It dissolves nothing, so no parish's foreign key stands in for the rule.
    ashby = new_parish("Ashby")
    enacted = new_scheme([ashby], [TestSuccessor { parish_id: ashby }])
    expect enact_scheme(enacted).status() == 200
    draft = new_scheme([ashby], [])

    expect refused_by("update scheme set enacted_at = null, plan = null where id = {enacted}")
      == "enacted_scheme_is_final"
    expect refused_by("update scheme set title = 'Other' where id = {enacted}")
      == "enacted_scheme_is_final"
    expect refused_by("delete from scheme where id = {enacted}") == "enacted_scheme_is_kept"
    expect refused_by("update scheme set enacted_at = now() where id = {draft}")
      == "enacted_scheme_has_plan"
    expect refused_by("delete from scheme where id = {draft}") is none
  })
}

test "the database gives a parish to each treasurer's account, and to no other" {
  with_server(() => {
    _ = new_treasurer("tess", new_parish("Ashby"))
    expect refused_by("update account set parish_id = null") == "treasurer_has_parish"
    expect refused_by("update account set role = 'office'") == "treasurer_has_parish"
    expect refused_by("update account set role = 'office', parish_id = null") is none
  })
}

test "the database leaves no balance with a dissolved parish, and lets no scheme invent money" {
  with_server(() => {
    (ashby, barton, colby) = (new_parish("Ashby"), new_parish("Barton"), new_parish("Colby"))
    for parish in [ashby, colby] { _ = pay(parish, 100) }
    scheme = new_scheme([ashby], [TestSuccessor { parish_id: barton }])
    expect enact_scheme(scheme).status() == 200

    rule = "dissolved_parish_has_no_balance"
    expect refused_by("update parish set dissolved_by = {scheme} where id = {colby}") == rule
    add: Sql = "insert into entry (parish_id, number, kind, amount, reference, scheme_id)"
    expect refused_by("{add} values ({ashby}, 9, 'payment', 5, 'Cash', null)") == rule
    expect refused_by("{add} values ({colby}, 9, 'transfer', 5, null, {scheme})")
      == "transfers_cancel_out"
    expect refused_by("{add} values ({barton}, 9, 'transfer', 5, null, {scheme})")
      == "one_transfer_for_each_parish"
    expect refused_by("{add} values ({colby}, 9, 'transfer', 5, null, null)")
      == "transfer_has_scheme"
  })
}

test "the database never changes or removes an entry" {
  with_server(() => {
    expect pay(new_parish("Ashby"), 100).status() == 201
    expect refused_by("update entry set reference = 'Other'") == "entry_is_final"
    expect refused_by("delete from entry") == "entry_is_kept"

    add: Sql = "insert into entry (parish_id, number, kind, amount, reference)"
    expect refused_by("{add} values (1, 1, 'payment', 5, 'Cash')") == "entry_pkey"
    expect refused_by("{add} values (1, 2, 'payment', 0, 'Cash')") == "entry_amount_check"
    expect refused_by("{add} values (1, 2, 'payment', 5, null)") == "payment_has_reference"
    expect refused_by("{add} values (1, 2, 'gift', 5, null)") == "entry_has_known_kind"
    expect refused_by("{add} values (1, 2, 'payment', 5, 'Cash')") is none
  })
}

test "the database keeps each month billed whole, once and in its turn" {
  with_server(() => {
    ashby = new_parish("Ashby")
    _ = new_post(TestPost { parish: ashby, shares: [(ashby, 12)] })
    expect bill("2027-12", confirm: true).status() == 201

    add: Sql = "insert into entry (parish_id, number, kind, amount, month, post_id, title)"
    expect refused_by("{add} values (1, 2, 'charge', 1, '2027-12', 2, 'Curate')")
      == "billing_adds_up"
    expect refused_by("{add} values (1, 2, 'charge', 1, '2027-12', 1, 'Vicar')")
      == "one_charge_for_each_funder"
    expect refused_by("{add} values (1, 2, 'charge', 1, '2028-01', 1, 'Vicar')")
      == "entry_month_fkey"
    expect refused_by("{add} values (1, 2, 'charge', 1, null, 1, 'Vicar')")
      == "charge_has_month_and_post"

    expect refused_by("insert into billing values ('2028-01', 1)") == "billing_adds_up"
    expect refused_by("insert into billing values ('2027-12', 0)") == "billing_pkey"
    for month in ["2027-11", "2028-02"] {
      expect refused_by("insert into billing values ({month}, 0)") == "months_are_in_a_row"
    }

    expect refused_by("insert into billing values ('2028-01', 0)") is none
    expect refused_by("update billing set month = '2028-02' where total = 0") == "billing_is_final"
    expect refused_by("delete from billing where total = 0") == "billing_is_kept"
  })
}
