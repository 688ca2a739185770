// The routes for clergy posts, each of which the office sees with all of its funders.
import error
import json { Json }
import sql { Row }
import server/db { Page, Tx }
import server/http { Created, Patch }
import server/row
import server/verbs { Verbs }
import ./access { Credential, HouseId, Office, ParishId, PostId }
import ./fields { Name, Paging }
import ./funding { Amount, Contribution, Funding }
import ./houses { House }
import ./parishes
import ./placement { Flag, Placement }

pub fn add_routes(edit router: http.Router<Credential>) {
  router.change("POST /posts", add_post)
  router.query("GET /posts", list_posts)
  router.query("GET /posts/:id", show_post)
  router.change("PATCH /posts/:id", change_post)
  router.change("DELETE /posts/:id", abolish_post)
}

// A post with no holder is vacant.
pub data PostRow is Row {
  id: PostId,
  title: Name,
  holder: Name?,
  parish_id: ParishId?,
  house_id: HouseId?,
  stipend: Amount,
}

pub fn PostRow.placement(self) -> Placement {
  Placement { parish_id: @parish_id, house_id: @house_id }
}

data ContributionRow is Row { post_id: PostId, contribution: Contribution }

data PostReply {
  id: PostId,
  title: Text,
  holder: Text?,
  parish_id: ParishId?,
  house_id: HouseId?,
  stipend: Amount,
  contributions: List<Contribution>,
  flags: List<Flag>,
}

PostReply is Json { writes_null = true }

fn reply_for(post: PostRow, funding: Funding) -> PostReply {
  PostReply {
    id: post.id,
    title: post.title,
    holder: post.holder,
    parish_id: post.parish_id,
    house_id: post.house_id,
    stipend: funding.stipend,
    contributions: funding.contributions(),
    flags: post.placement().flags(),
  }
}

data PostDetails is Json {
  title: Name,
  holder: Name?,
  parish_id: ParishId?,
  house_id: HouseId?,
  stipend: Amount,
  contributions: List<Contribution>,
}

fn add_post(office: Office, edit tx: Tx, new: PostDetails) -> Created<PostReply> {
  funding = checked_funding(office, edit tx, new)
  check_placement(office, edit tx, new, for_post: none)
  post = row.required(tx.execute_one<PostRow>("""
    insert into {access.posts(office)} (title, holder, parish_id, house_id, stipend)
    values ({new.title}, {new.holder}, {new.parish_id}, {new.house_id}, {new.stipend}) returning *
    """))

  replace_contributions(office, edit tx, Map.of_pairs([(post.id, funding.contributions())]))
  Created(reply_for(post, funding))
}

data PostFilter is http.Query { parish_id: ParishId? = none, flagged: Bool? = none }

fn list_posts(office: Office, edit tx: Tx, filter: PostFilter, paging: Paging) -> Page<PostReply> {
  var rows = access.posts(office)
  if filter.parish_id is some(parish_id) { rows = rows.where("parish_id = {parish_id}") }
  if filter.flagged is some(flagged) {
    rows = rows.where("(parish_id is null or house_id is null) = {flagged}")
  }

  page = tx.page<PostRow>(rows, "id", paging.page())
  fundings = read_fundings(office, edit tx, page.items)
  Page {
    items: List.filled_by(fundings.size, i => reply_for(page.items[i], fundings[i])),
    next: page.next,
  }
}

fn show_post(office: Office, edit tx: Tx, id: PostId) -> PostReply {
  post = error.found(tx.find<PostRow>(access.posts(office), id))
  reply_for(post, read_fundings(office, edit tx, [post])[0])
}

// The changed post has to pass the checks that a new one does, so a new stipend comes with new
// contributions.
fn change_post(office: Office, edit tx: Tx, id: PostId, patch: Patch<PostDetails>) -> PostReply {
  post = error.found(tx.find<PostRow>(access.posts(office), id))
  details = patch.applied_to(PostDetails {
    title: post.title,
    holder: post.holder,
    parish_id: post.parish_id,
    house_id: post.house_id,
    stipend: post.stipend,
    contributions: read_fundings(office, edit tx, [post])[0].contributions(),
  })

  funding = checked_funding(office, edit tx, details)
  check_placement(office, edit tx, details, for_post: id)
  changed = PostRow {
    id,
    title: details.title,
    holder: details.holder,
    parish_id: details.parish_id,
    house_id: details.house_id,
    stipend: funding.stipend,
  }

  tx.save(access.posts(office), post, changed)
  replace_contributions(office, edit tx, Map.of_pairs([(id, funding.contributions())]))
  reply_for(changed, funding)
}

// Its contributions go with it.
fn abolish_post(office: Office, edit tx: Tx, id: PostId) {
  post = error.found(tx.find<PostRow>(access.posts(office), id))
  if post.holder is not none {
    fail error.conflict("a priest holds that post", "post_occupied")
  }

  tx.delete(access.posts(office), post)
}

// ## Checks

fn checked_funding(office: Office, edit tx: Tx, details: PostDetails) -> Funding {
  funding = Funding.of(details.stipend, details.contributions) catch e {
    fail match e {
      :repeated_funder(id) => error.new(422, "parish {id.value} is listed twice", "repeated_funder")
      :empty_contribution(id) =>
        error.new(422, "parish {id.value} contributes nothing", "empty_contribution")
      :wrong_total => error.new(422, "the contributions don't add up to the stipend", "wrong_total")
    }
  }

  parishes.require_active(office, edit tx, funding.shares.keys())
  funding
}

fn check_placement(office: Office, edit tx: Tx, details: PostDetails, for_post: PostId?) {
  if details.parish_id is some(parish_id) {
    parishes.require_active(office, edit tx, [parish_id])
  } else if details.holder is not none {
    fail error.new(422, "an occupied post needs a parish", "needs_parish")
  }

  house_id = details.house_id else return
  house = tx.find<House>(access.houses(office), house_id)
    else fail error.new(422, "there's no house {house_id.value}", "unknown_house")
  if details.parish_id != house.parish_id {
    fail error.new(422, "the house isn't in the post's parish", "house_elsewhere")
  }

  if houses.post_in(office, edit tx, house_id) is some(housed) and for_post != housed {
    fail error.conflict("another post has that house", "house_taken")
  }
}

// ## Stored contributions

// Returns the funding of each post, in the same order.
pub fn read_fundings(office: Office, edit tx: Tx, posts: [PostRow]) -> List<Funding> {
  rows = tx.all<ContributionRow>("""
    select * from {access.contributions(office)} where post_id = any({posts.map(post => post.id)})
    """)

  var by_post = Map<PostId, List<Contribution>>()
  for each in rows {
    by_post.get_or_insert(each.post_id, []).push(each.contribution)
  }

  posts.map(post => {
    Funding.of(post.stipend, by_post.get(post.id) else []) catch _ {
      panic("the database keeps a post's contributions equal to its stipend")
    }
  })
}

pub fn replace_contributions(
  office: Office,
  edit tx: Tx,
  by_post: Map<PostId, List<Contribution>>,
) {
  var rows = List<ContributionRow>()
  for post_id, contributions in by_post {
    for contribution in contributions { rows.push(ContributionRow { post_id, contribution }) }
  }

  tx.execute("delete from {access.contributions(office)} where post_id = any({by_post.keys()})")
  _ = tx.insert_all(access.contributions(office), rows)
}
