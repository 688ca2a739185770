// Reads what a plan is made from, and writes what it decides.
import server/db { Tx }
import ./access { Office, ParishId, SchemeId }
import ./churches { Church }
import ./draft { Draft }
import ./holdings { Holdings, Post }
import ./houses { House }
import ./ledger { Entry }
import ./parishes
import ./plan { Plan }
import ./planner
import ./posts { StoredPost }
import ./transfer

// Returns what the draft would do to the diocese as it is now.
pub fn plan_for(office: Office, edit tx: Tx, draft: Draft) -> Plan {
  named = draft.predecessors + draft.successors.map(successor => successor.parish_id)
  active_parishes = parishes.active_among(office, edit tx, named)
  churches = tx.all<Church>("""
    select * from {access.churches(office)} where parish_id = any({draft.predecessors}) order by id
    """)
  houses = tx.all<House>("""
    select * from {access.houses(office)} where parish_id = any({draft.predecessors}) order by id
    """)
  concerned = posts.read_concerning(office, edit tx, draft.predecessors).map(for_planning)
  balances = ledger.balances_of(office, edit tx, draft.predecessors)
  planner.plan_of(draft, Holdings { active_parishes, churches, houses, posts: concerned, balances })
}

fn for_planning(post: StoredPost) -> Post {
  Post {
    id: post.row.id,
    is_occupied: post.row.holder is not none,
    placement: post.row.placement(),
    funding: post.funding,
  }
}

// The plan has to be from this same transaction, so that nothing has changed since it was made.
pub fn carry_out(office: Office, edit tx: Tx, scheme: SchemeId, plan: Plan) {
  proved require plan.obstacles.is_empty()

  for church in plan.churches {
    tx.must_change(
      "update {access.churches(office)} set parish_id = {church.to} where id = {church.id}"
    )
  }

  for house in plan.houses {
    tx.must_change(
      "update {access.houses(office)} set parish_id = {house.to} where id = {house.id}"
    )
  }

  for post in plan.posts {
    tx.must_change("""
      update {access.posts(office)}
      set parish_id = {post.after.parish_id}, house_id = {post.after.house_id} where id = {post.id}
      """)
  }

  posts.replace_contributions(
    office,
    edit tx,
    Map.of(plan.posts, post => (post.id, copy post.after.contributions)),
  )

  changes = transfer.net_changes(plan.transfers)
  ledger.record(
    office,
    edit tx,
    changes.map((parish, change) => (parish, Entry.transfer(change, scheme))),
  )
  tx.execute("""
    update {access.parishes(office)} set dissolved_by = {scheme} where id = any({plan.dissolved})
    """)
}
