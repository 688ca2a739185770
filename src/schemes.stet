// The routes for schemes, which unite and divide parishes.
import error
import format { Flat }
import json { AsText, Json }
import sql { Row }
import server/db { Page, Tx }
import server/http { Created }
import server/row
import server/verbs { Verbs }
import ./access { Credential, Office, SchemeId }
import ./approval { Approval, ShownPlan }
import ./draft { Draft, Predecessors, Successors }
import ./fields { Name, Paging }
import ./plan { Plan }
import ./reorganization
import ./turns

pub fn add_routes(edit router: http.Router<Credential>) {
  router.change("POST /schemes", add_scheme)
  router.read("GET /schemes", list_schemes)
  router.read("GET /schemes/:id", show_scheme)
  router.change("PUT /schemes/:id", redraft)
  router.change("DELETE /schemes/:id", withdraw)

  // A plan can have a contribution from every successor to every post in the diocese.
  router.with(turns.long_work, group => {
    group.query("GET /schemes/:id/plan", show_plan)
    group.change("POST /schemes/:id/enact", enact)
  })
}

data Scheme is Row { id: SchemeId, title: Text, draft: AsText<Draft>, enacted_at: Moment? }

data SchemeReply {
  id: SchemeId,
  title: Text,
  predecessors: Predecessors,
  successors: Successors,
  enacted_at: Moment?,
}

SchemeReply is Json { writes_null = true }

fn Scheme.reply(self) -> SchemeReply {
  SchemeReply {
    id: @id,
    title: @title,
    predecessors: @draft.value.predecessors,
    successors: @draft.value.successors,
    enacted_at: @enacted_at,
  }
}

data SchemeDetails is Json { title: Name, predecessors: Predecessors, successors: Successors }

fn SchemeDetails.draft(self) -> AsText<Draft> {
  AsText(Draft { predecessors: @predecessors, successors: @successors })
}

// A draft's ids aren't looked up here, since the diocese may change before it's enacted.
fn add_scheme(office: Office, edit tx: Tx, new: SchemeDetails) -> Created<SchemeReply> {
  scheme = row.required(tx.execute_one<Scheme>("""
    insert into {access.schemes(office)} (title, draft) values ({new.title}, {new.draft()})
    returning *
    """))
  Created(scheme.reply())
}

data SchemeSummary is Row { id: SchemeId, title: Text, enacted_at: Moment? }
SchemeSummary is Json { writes_null = true }

fn list_schemes(office: Office, paging: Paging) -> Page<SchemeSummary> {
  db.page<SchemeSummary>(access.schemes(office), "id", paging.page())
}

fn show_scheme(office: Office, id: SchemeId) -> SchemeReply {
  error.found(db.find<Scheme>(access.schemes(office), id)).reply()
}

fn redraft(office: Office, edit tx: Tx, id: SchemeId, details: SchemeDetails) -> SchemeReply {
  scheme = find_draft(office, edit tx, id)
  changed = Scheme { ..copy scheme, title: details.title, draft: details.draft() }
  tx.save(access.schemes(office), scheme, changed)
  changed.reply()
}

fn withdraw(office: Office, edit tx: Tx, id: SchemeId) {
  tx.delete(access.schemes(office), find_draft(office, edit tx, id))
}

data Planned is Row { id: SchemeId, draft: AsText<Draft>, plan: AsText<Plan>? }

// This is what a draft would do now, or what an enacted scheme did.
fn show_plan(office: Office, edit tx: Tx, id: SchemeId) -> ShownPlan {
  scheme = error.found(tx.find<Planned>(access.schemes(office), id))
  ShownPlan.of(scheme.plan?.value else reorganization.plan_for(office, edit tx, scheme.draft.value))
}

fn enact(office: Office, edit tx: Tx, id: SchemeId, approved: Approval) -> ShownPlan {
  // What's carried out is the plan that the office approved.
  claim before reorganization.carry_out(_, _, scheme, carried) {
    scheme == id and approval.fingerprint(carried) == approved.fingerprint
  }

  plan = reorganization.plan_for(office, edit tx, find_draft(office, edit tx, id).draft.value)
  fingerprint = approval.fingerprint(plan)
  if fingerprint != approved.fingerprint {
    fail error.conflict("that isn't the scheme's plan now, so read it again", "plan_changed")
  }

  if not plan.obstacles.is_empty() {
    fail error.conflict("the scheme has obstacles, which its plan lists", "scheme_blocked")
  }

  reorganization.carry_out(office, edit tx, id, plan)
  tx.must_change("""
    update {access.schemes(office)} set enacted_at = now(), plan = {AsText(plan)} where id = {id}
    """)
  ShownPlan { fingerprint, plan: Flat(plan) }
}

fn find_draft(office: Office, edit tx: Tx, id: SchemeId) -> Scheme {
  scheme = error.found(tx.find<Scheme>(access.schemes(office), id))
  if scheme.enacted_at is not none {
    fail error.conflict("the scheme has been enacted", "scheme_enacted")
  }

  scheme
}
