// The office raises every stipend by one percentage.
import error
import json { Json }
import server/db { Tx }
import server/http
import server/verbs { Verbs }
import ./access { Credential, Office, PostId }
import ./funding { Contribution, Money, Percent }
import ./posts { PostRow }
import ./turns

pub fn add_routes(edit router: http.Router<Credential>) {
  // A rise changes every contribution in the diocese.
  router.with(turns.long_work, group => { group.change("POST /rises", raise_stipends) })
}

data Rise is Json { percent: Percent, confirm: Bool = false }

// The sums of all the stipends.
data Totals is Json { before: Money, after: Money }

fn raise_stipends(office: Office, edit tx: Tx, rise: Rise) -> Totals {
  if rise.percent > 10 and not rise.confirm {
    fail error.conflict("that's more than 10 percent, so confirm it", "confirm_needed")
  }

  rows = tx.all<PostRow>("select * from {access.posts(office)} order by id")
  before = posts.read_fundings(office, edit tx, rows)
  after = before.map(each => {
    each.raised(rise.percent)
      else fail error.conflict("a stipend would pass the limit on an amount", "stipend_too_large")
  })

  var contributions = Map<PostId, List<Contribution>>()
  for i, post in rows {
    tx.must_change(
      "update {access.posts(office)} set stipend = {after[i].stipend} where id = {post.id}"
    )
    contributions[post.id] = after[i].contributions()
  }

  posts.replace_contributions(office, edit tx, contributions)
  Totals {
    before: before.sum(each => Money(each.stipend)),
    after: after.sum(each => Money(each.stipend)),
  }
}
