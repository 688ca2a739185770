// No route should send these statements. They show that the database would refuse one that did.
import sql
import server/scenarios
import server/test_db
import ./scenes {
  TestPost, enact_scheme, new_church, new_house, new_parish, new_post, new_scheme, with_server,
}

with scenarios

fn is_refused(statement: Sql) -> Bool {
  with db.Pool = db.new_pool(), db.Db = test_db.of_scene() {
    _ = db.execute(db.unchecked(statement)) catch _ { return true }
  }

  false
}

test "the database keeps each post funded exactly, and with a parish while it's occupied" {
  with_server(() => {
    (ashby, barton) = (new_parish("Ashby"), new_parish("Barton"))
    house = new_house(ashby)
    _ = new_post(TestPost { parish: ashby, house, shares: [(ashby, 60), (barton, 40)] })

    expect is_refused("update post set stipend = 100.01")
    expect is_refused("update contribution set amount = amount - 0.01")
    expect is_refused("delete from contribution")
    expect is_refused("update contribution set parish_id = {ashby}")
    expect is_refused("update post set parish_id = null, house_id = null")
    expect is_refused("update house set parish_id = {barton}")
    expect not is_refused("update contribution set amount = 50")
  })
}

test "the database dissolves no parish that still has anything, and never undoes a scheme" {
  with_server(() => {
    (ashby, barton) = (new_parish("Ashby"), new_parish("Barton"))
    scheme = new_scheme([new_parish("Empty")], [])
    expect enact_scheme(scheme).status() == 200
    _ = match each(0..4) {
      0 => new_church(ashby, weight: 1)
      1 => new_house(ashby)
      2 => new_post(TestPost { parish: ashby })
      else => new_post(TestPost { parish: barton, shares: [(ashby, 100)] })
    }

    expect is_refused("update parish set dissolved_by = {scheme} where id = {ashby}")
    expect is_refused("insert into house (parish_id, address) values (3, 'The Vicarage')")
    expect is_refused("update parish set dissolved_by = null where id = 3")
    expect is_refused("update scheme set enacted_at = null, plan = null")
  })
}
