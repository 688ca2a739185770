// The office raises every stipend by one percentage.
import error
import json { Json }
import server/db { Tx }
import server/http
import server/verbs { Verbs }
import ./access { Credential, Office }
import ./money { Money }
import ./posts
import ./raising { Percent }
import ./turns

pub fn add_routes(edit router: http.Router<Credential>) {
  // A rise changes every contribution in the diocese.
  router.with(turns.long_work, group => { group.change("POST /rises", raise_stipends) })
}

data Rise is Json { percent: Percent, confirm: Bool = false }

// The sums of all the stipends.
data Totals is Json { before: Money, after: Money }

fn raise_stipends(office: Office, edit tx: Tx, rise: Rise) -> Totals {
  if rise.percent > 10 and not rise.confirm {
    fail error.conflict("that's more than 10 percent, so confirm it", "confirm_needed")
  }

  all_posts = posts.read_all(office, edit tx)
  raised = all_posts.map(post => {
    funding = raising.raised(post.funding, rise.percent)
      else fail error.conflict("a stipend would pass the limit on an amount", "stipend_too_large")
    (post.row.id, funding)
  })

  posts.save_fundings(office, edit tx, raised)
  Totals {
    before: all_posts.sum(post => Money(post.funding.stipend)),
    after: raised.sum(((_, funding)) => Money(funding.stipend)),
  }
}
