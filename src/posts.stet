// The routes for clergy posts, each of which the office sees with all of its funders.
import error
import json { Json }
import sql { Row }
import server/db { Page, Tx }
import server/http { Created, Patch }
import server/row
import server/verbs { Verbs }
import ./access { Credential, HouseId, Office, ParishId, PostId }
import ./fields { Name, Paging }
import ./funding { Contribution, Funding }
import ./houses { House }
import ./money { Amount }
import ./parishes
import ./placement { Flag, Placement }

pub fn add_routes(edit router: http.Router<Credential>) {
  router.change("POST /posts", add_post)
  router.query("GET /posts", list_posts)
  router.query("GET /posts/:id", show_post)
  router.change("PATCH /posts/:id", change_post)
  router.change("DELETE /posts/:id", abolish_post)
}

// A post with no holder is vacant.
pub data PostRow is Row {
  id: PostId,
  title: Name,
  holder: Name?,
  parish_id: ParishId?,
  house_id: HouseId?,
  stipend: Amount,
}

pub fn PostRow.placement(self) -> Placement {
  Placement { parish_id: @parish_id, house_id: @house_id }
}

pub data StoredPost { row: PostRow, funding: Funding }

data PostReply {
  id: PostId,
  title: Text,
  holder: Text?,
  parish_id: ParishId?,
  house_id: HouseId?,
  stipend: Amount,
  contributions: List<Contribution>,
  flags: List<Flag>,
}

PostReply is Json { writes_null = true }

fn StoredPost.reply(self) -> PostReply {
  PostReply {
    id: @row.id,
    title: @row.title,
    holder: @row.holder,
    parish_id: @row.parish_id,
    house_id: @row.house_id,
    stipend: @funding.stipend,
    contributions: @funding.contributions(),
    flags: @row.placement().flags(),
  }
}

// What a clerk sends. Sharing these fields with PostRow by `format.Flat` would change which of a
// body's faults is reported first.
data PostDetails is Json {
  title: Name,
  holder: Name?,
  parish_id: ParishId?,
  house_id: HouseId?,
  stipend: Amount,
  contributions: List<Contribution>,
}

fn StoredPost.details(self) -> PostDetails {
  PostDetails {
    title: @row.title,
    holder: @row.holder,
    parish_id: @row.parish_id,
    house_id: @row.house_id,
    stipend: @row.stipend,
    contributions: @funding.contributions(),
  }
}

fn PostDetails.row(self, id: PostId) -> PostRow {
  PostDetails { title, holder, parish_id, house_id, stipend, .. } = self
  PostRow { id, title, holder, parish_id, house_id, stipend }
}

fn add_post(office: Office, edit tx: Tx, new: PostDetails) -> Created<PostReply> {
  funding = checked_funding(office, edit tx, new)
  check_placement(office, edit tx, new, for_post: none)
  added = row.required(tx.execute_one<PostRow>("""
    insert into {access.posts(office)} (title, holder, parish_id, house_id, stipend)
    values ({new.title}, {new.holder}, {new.parish_id}, {new.house_id}, {new.stipend}) returning *
    """))

  replace_contributions(office, edit tx, Map.of_pairs([(added.id, funding.contributions())]))
  Created(StoredPost { row: added, funding }.reply())
}

data PostFilter is http.Query { parish_id: ParishId? = none, flagged: Bool? = none }

fn list_posts(office: Office, edit tx: Tx, filter: PostFilter, paging: Paging) -> Page<PostReply> {
  var rows = access.posts(office)
  if filter.parish_id is some(parish_id) { rows = rows.where("parish_id = {parish_id}") }
  if filter.flagged is some(flagged) {
    rows = rows.where("(parish_id is null or house_id is null) = {flagged}")
  }

  page = tx.page<PostRow>(rows, "id", paging.page())
  posts = with_fundings(office, edit tx, page.items)
  Page { items: posts.map(post => post.reply()), next: page.next }
}

fn show_post(office: Office, edit tx: Tx, id: PostId) -> PostReply {
  find(office, edit tx, id).reply()
}

// The changed post has to pass the checks that a new one does, so a new stipend comes with new
// contributions.
fn change_post(office: Office, edit tx: Tx, id: PostId, patch: Patch<PostDetails>) -> PostReply {
  post = find(office, edit tx, id)
  details = patch.applied_to(post.details())
  changed = StoredPost { row: details.row(id), funding: checked_funding(office, edit tx, details) }
  check_placement(office, edit tx, details, for_post: id)

  tx.save(access.posts(office), post.row, changed.row)
  replace_contributions(office, edit tx, Map.of_pairs([(id, changed.funding.contributions())]))
  changed.reply()
}

// Its contributions go with it.
fn abolish_post(office: Office, edit tx: Tx, id: PostId) {
  post = error.found(tx.find<PostRow>(access.posts(office), id))
  if post.holder is not none {
    fail error.conflict("a priest holds that post", "post_occupied")
  }

  tx.delete(access.posts(office), post)
}

// ## Checks

fn checked_funding(office: Office, edit tx: Tx, details: PostDetails) -> Funding {
  funding = Funding.of(details.stipend, details.contributions) catch e {
    fail match e {
      :repeated_funder(id) => error.new(422, "parish {id.value} is listed twice", "repeated_funder")
      :empty_contribution(id) =>
        error.new(422, "parish {id.value} contributes nothing", "empty_contribution")
      :wrong_total => error.new(422, "the contributions don't add up to the stipend", "wrong_total")
    }
  }

  parishes.require_active(office, edit tx, funding.shares.keys())
  funding
}

fn check_placement(office: Office, edit tx: Tx, details: PostDetails, for_post: PostId?) {
  if details.parish_id is some(parish_id) {
    parishes.require_active(office, edit tx, [parish_id])
  } else if details.holder is not none {
    fail error.new(422, "an occupied post needs a parish", "needs_parish")
  }

  house_id = details.house_id else return
  house = tx.find<House>(access.houses(office), house_id)
    else fail error.new(422, "there's no house {house_id.value}", "unknown_house")
  if details.parish_id != house.parish_id {
    fail error.new(422, "the house isn't in the post's parish", "house_elsewhere")
  }

  if houses.post_in(office, edit tx, house_id) is some(housed) and for_post != housed {
    fail error.conflict("another post has that house", "house_taken")
  }
}

// ## Reading and saving

data ContributionRow is Row { post_id: PostId, contribution: Contribution }

fn find(office: Office, edit tx: Tx, id: PostId) -> StoredPost {
  found = error.found(tx.find<PostRow>(access.posts(office), id))
  with_fundings(office, edit tx, [found])[0]
}

// In order of id.
pub fn read_all(office: Office, edit tx: Tx) -> List<StoredPost> {
  rows = tx.all<PostRow>("select * from {access.posts(office)} order by id")
  with_fundings(office, edit tx, rows)
}

// Returns the posts that these parishes have or fund, in order of id.
pub fn read_concerning(office: Office, edit tx: Tx, ids: [ParishId]) -> List<StoredPost> {
  rows = tx.all<PostRow>("""
    select * from {access.posts(office)}
    where id in (
      select id from {access.posts(office)} where parish_id = any({ids})
      union select post_id from {access.contributions(office)} where parish_id = any({ids}))
    order by id
    """)

  with_fundings(office, edit tx, rows)
}

fn with_fundings(office: Office, edit tx: Tx, take posts: List<PostRow>) -> List<StoredPost> {
  rows = tx.all<ContributionRow>("""
    select * from {access.contributions(office)} where post_id = any({posts.map(post => post.id)})
    """)

  var by_post = Map<PostId, List<Contribution>>()
  for each in rows {
    by_post.get_or_insert(each.post_id, []).push(each.contribution)
  }

  var stored = List<StoredPost>()
  for post in take posts {
    funding = Funding.of(post.stipend, by_post.get(post.id) else []) catch _ {
      panic("the database keeps a post's contributions equal to its stipend")
    }

    stored.push(StoredPost { row: post, funding })
  }

  stored
}

pub fn save_fundings(office: Office, edit tx: Tx, fundings: [(PostId, Funding)]) {
  for (id, funding) in fundings {
    tx.must_change("update {access.posts(office)} set stipend = {funding.stipend} where id = {id}")
  }

  by_post = Map.of(fundings, ((id, funding)) => (id, funding.contributions()))
  replace_contributions(office, edit tx, by_post)
}

pub fn replace_contributions(
  office: Office,
  edit tx: Tx,
  by_post: Map<PostId, List<Contribution>>,
) {
  var rows = List<ContributionRow>()
  for post_id, contributions in by_post {
    for contribution in contributions { rows.push(ContributionRow { post_id, contribution }) }
  }

  tx.execute("delete from {access.contributions(office)} where post_id = any({by_post.keys()})")
  _ = tx.insert_all(access.contributions(office), rows)
}
