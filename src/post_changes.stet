// What a scheme does to one post: where it goes, whether it keeps its house, and who then pays.
import ./access { ParishId }
import ./churches { Church }
import ./draft { Draft }
import ./funding { Funding }
import ./holdings { Post }
import ./placement { Placement }
import ./plan { PostChange, Standing }
import ./redistribution { redistributed }
import ./rules
import ./succession { Succession }

// A post keeps its house exactly when both end up in one parish, and is never given another.
pub spec fn moves(change: PostChange, post: Post, draft: Draft, churches: [Church]) -> Bool {
  to = rules.post_goes_to(draft, churches, post.id, post.placement.parish_id)
  is_parted = post.placement.parish_id is some(from)
    and post.placement.house_id is some(house)
    and (to is none or rules.house_goes_to(draft, churches, house, from) != to)
  change.after.parish_id == to
    and change.after.house_id == if is_parted { none } else { post.placement.house_id }
}

pub spec fn reports(change: PostChange, post: Post) -> Bool {
  change.occupied == post.is_occupied
    and change.stipend == post.funding.stipend
    and change.before.parish_id == post.placement.parish_id
    and change.before.house_id == post.placement.house_id
    and post.funding.is_listed_in(change.before.contributions)
    and change.flags.has(:no_parish) == (change.after.parish_id is none)
    and change.flags.has(:no_house) == (change.after.house_id is none)
}

pub fn change_of(succession: Succession, post: Post) -> PostChange {
  claim result.id == post.id and reports(result, post)
  claim moves(result, post, succession.terms.draft, succession.churches)
  claim funding.pays_exactly(result.after.contributions, post.funding.stipend)
  claim result.after.contributions.all(each => each.amount > 0)
  claim every parish: ParishId {
    rules.pays_fair_part(
      succession.terms.draft, succession.churches, post.funding, result.after.contributions, parish,
    )
  }

  claim if result.after.parish_id is some(parish) { not succession.terms.dissolves(parish) }

  placement = placement_after(succession, post)
  PostChange {
    id: post.id,
    occupied: post.is_occupied,
    stipend: post.funding.stipend,
    before: standing(post.placement, post.funding),
    after: standing(placement, redistributed(post.funding, succession.divisions)),
    flags: placement.flags(),
  }
}

// A post keeps its house only if both end up in the same parish.
fn placement_after(succession: Succession, post: Post) -> Placement {
  from = post.placement.parish_id else return post.placement
  parish_id = succession.post_goes_to(post.id, from)
    else return Placement { parish_id: none, house_id: none }

  if post.placement.house_id is some(house_id)
      and succession.house_goes_to(house_id, from) == parish_id {
    Placement { parish_id, house_id }
  } else {
    Placement { parish_id, house_id: none }
  }
}

fn standing(placement: Placement, funding: Funding) -> Standing {
  Standing {
    parish_id: placement.parish_id,
    house_id: placement.house_id,
    contributions: funding.contributions(),
  }
}
