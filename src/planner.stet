// Works out a draft's plan, with the claims that hold of every plan. Nothing here touches the
// database.
import ./access { ParishId }
import ./draft { Draft }
import ./funding
import ./holdings { Holdings }
import ./obstacles
import ./placement { Placement }
import ./plan { ChurchMove, HouseMove, Obstacle, Plan }
import ./post_changes
import ./rules
import ./succession { Succession, Terms }
import ./transfer

spec fn leaves_standing(plan: Plan, parish: ParishId?) -> Bool {
  parish is some(id) and not plan.dissolved.has(id)
}

pub fn plan_of(draft: Draft, holdings: Holdings) -> Plan {
  claim result.churches.size == holdings.churches.size
    and result.houses.size == holdings.houses.size
    and result.posts.size == holdings.posts.size

  claim every parish: ParishId {
    result.dissolved.has(parish)
      == (draft.predecessors.has(parish) and draft.successors.all(each => each.parish_id != parish))
  }

  // Everything goes where the draft says.
  claim every i, church in holdings.churches {
    result.churches[i] == ChurchMove {
      id: church.id,
      from: church.parish_id,
      to: rules.church_goes_to(draft, church),
    }
  }

  claim every i, house in holdings.houses {
    result.houses[i] == HouseMove {
      id: house.id,
      from: house.parish_id,
      to: rules.house_goes_to(draft, holdings.churches, house.id, house.parish_id),
    }
  }

  claim every i, post in holdings.posts {
    post_changes.moves(result.posts[i], post, draft, holdings.churches)
  }

  // The office is shown each post as it stands, and is told of just what it will lack.
  claim every i, post in holdings.posts { post_changes.reports(result.posts[i], post) }

  // No priest is put out of a house that the plan sends to the same parish, or is left with one
  // that it sends elsewhere.
  claim every i, post in holdings.posts {
    every j, house in holdings.houses {
      if post.placement == Placement { parish_id: house.parish_id, house_id: house.id } {
        (result.posts[i].after.house_id == house.id)
          == (result.houses[j].to is some(parish) and result.posts[i].after.parish_id == parish)
      }
    }
  }

  // Every priest is still paid in full, and no parish is billed twice for a post.
  claim every i, post in holdings.posts {
    result.posts[i].id == post.id
      and funding.pays_exactly(result.posts[i].after.contributions, post.funding.stipend)
      and result.posts[i].after.contributions.all(each => each.amount > 0)
  }

  // Each parish pays its fair part, by the weights of the churches that it takes.
  claim every i, post in holdings.posts {
    every parish: ParishId {
      rules.pays_fair_part(
        draft,
        holdings.churches,
        post.funding,
        result.posts[i].after.contributions,
        parish,
      )
    }
  }

  // A parish that the scheme doesn't name pays what it did, to the cent.
  claim every i, post in holdings.posts {
    every parish: ParishId {
      if rules.is_outsider(draft, holdings.churches, parish) {
        funding.paid_by(result.posts[i].after.contributions, parish)
          == funding.share_in(post.funding.shares, parish)
      }
    }
  } by {
    rules.outsider_pays_the_same(
      draft,
      holdings.churches,
      post.funding,
      result.posts[i].after.contributions,
      parish,
    )
  }

  // A dissolved parish's balance passes on in full, and as its shares do. No other parish's moves.
  claim every from: ParishId {
    rules.gives_its_balance(draft, holdings.churches, holdings.balances, result.transfers, from)
  }

  claim every from: ParishId {
    every to: ParishId {
      rules.takes_fair_part(draft, holdings.churches, holdings.balances, result.transfers, from, to)
    }
  }

  claim every each in result.transfers {
    each.amount != 0 and result.dissolved.has(each.from) and leaves_standing(result, each.to)
  }

  // It lists every real obstacle, and no other.
  claim every obstacle: Obstacle {
    result.obstacles.has(obstacle) == rules.is_obstacle(draft, holdings, obstacle)
  }

  // A sound scheme is never blocked.
  claim if rules.is_sound(draft, holdings) { result.obstacles.is_empty() } by {
    rules.sound_draft_has_no_obstacle(draft, holdings)

    // If there were any, the first would have to be real.
    if result.obstacles.first() is some(first) {
      prove result.obstacles.has(first)
      prove rules.is_obstacle(draft, holdings, first)
    }
  }

  // Unless there's an obstacle, no priest, house or church is stranded.
  claim every i, post in holdings.posts {
    if result.obstacles.is_empty() and post.is_occupied {
      leaves_standing(result, result.posts[i].after.parish_id)
    }
  }

  claim every i, house in holdings.houses {
    if result.obstacles.is_empty() {
      result.houses[i].id == house.id and leaves_standing(result, result.houses[i].to)
    }
  }

  claim every i, church in holdings.churches {
    if result.obstacles.is_empty() {
      result.churches[i].id == church.id and leaves_standing(result, result.churches[i].to)
    }
  }

  // Nor is a dissolved parish left to pay anything.
  claim every post in result.posts {
    every each in post.after.contributions {
      if result.obstacles.is_empty() { leaves_standing(result, each.parish_id) }
    }
  }

  // Nor does any debt or credit stay with one, where it would belong to nobody.
  claim every parish in result.dissolved {
    if result.obstacles.is_empty() {
      rules.balance_of(holdings.balances, parish) + transfer.taken_by(result.transfers, parish)
        == transfer.given_by(result.transfers, parish)
    }
  } by {
    // A balance that couldn't be passed on would be this obstacle.
    spec obstacle = Obstacle { kind: :parish_without_weight, id: parish.value }
    prove result.obstacles.has(obstacle) == rules.is_obstacle(draft, holdings, obstacle)
  }

  succession = Succession.of(Terms.of(draft), holdings.churches)
  var plan = Plan {
    obstacles: obstacles.wrong_names(succession.terms, holdings),
    dissolved: draft.predecessors.filter(parish => succession.terms.dissolves(parish)),
    churches: holdings.churches.map(church => {
      ChurchMove {
        id: church.id,
        from: church.parish_id,
        to: succession.terms.church_goes_to(church),
      }
    }),
    houses: holdings.houses.map(house => {
      HouseMove {
        id: house.id,
        from: house.parish_id,
        to: succession.house_goes_to(house.id, house.parish_id),
      }
    }),
    posts: holdings.posts.map(post => post_changes.change_of(succession, post)),
    transfers: succession.transfers(holdings.balances),
  }

  prove every i, post in holdings.posts {
    every parish in plan.dissolved {
      plan.posts[i].after.contributions.any(each => each.parish_id == parish)
        == (post.funding.shares.has(parish)
          and rules.keeps_its_shares(draft, holdings.churches, parish))
    }
  } by {
    rules.dissolved_funder_has_no_weight(
      draft,
      holdings.churches,
      post.funding,
      plan.posts[i].after.contributions,
      parish,
    )
  }

  unpassed = succession.keeping_a_balance(holdings.balances)
  prove every obstacle: Obstacle {
    obstacles.leaves_behind(plan, holdings.posts, unpassed, obstacle)
      == rules.is_stranded(draft, holdings, obstacle)
  }

  plan.obstacles += obstacles.stranded(plan, holdings.posts, unpassed)
  plan
}

// Whoever approves a plan knows which of its posts have a priest, since the same plan can't come
// from a diocese in which one of them has been filled or vacated.
pub proof fn plan_tells_occupied_from_vacant(draft: Draft, seen: Holdings, now: Holdings) {
  claim if plan_of(draft, seen) returns approved {
    if plan_of(draft, now) returns enacted {
      if approved == enacted {
        seen.posts.size == now.posts.size
          and every i, post in now.posts { seen.posts[i].is_occupied == post.is_occupied }
      }
    }
  }
}
