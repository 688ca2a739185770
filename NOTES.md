# Notes

## Open questions
The spec is silent on these. Each has the answer that the service gives today.

- **Is a church's weight agreed once, or for each scheme?** Once. It's kept on the church, and the office can change it before a scheme is enacted.
- **Which successor gets a post or a house?** The one that the scheme names. If it names none, they stay with a parish that continues, or follow a parish whose churches all go to one successor. In a division the service doesn't guess.
- **When is a post "left without a house"?** A post's house has to belong to the post's parish. A scheme that parts them takes the house from the post and flags it, even if a priest holds the post. That doesn't stop the scheme.
- **What becomes of a vacant post that has no successor?** It's flagged as having no parish. Its stipend is still funded in full until the office abolishes it.
- **Do treasurers follow their parish?** No. A dissolved parish's treasurer owes nothing and sees nothing of its successors. The office appoints theirs.
- **Does a scheme take effect on a date?** No, at once, and nothing is prorated. A stipend is a standing amount in the diocese's one currency, and payments aren't recorded.
- **Should a scheme be refused if its plan has changed since the office read it?** It isn't. If a colleague redrafts it or changes a weight in between, the new plan is enacted with no warning, and that's final. The alternative is for the request to name the plan that it approves.
- **Should dividing a united parish give back the earlier shares?** It doesn't, since a union keeps only their sum. If two parishes with a church of weight 1 each pay 30,000 and 10,000, then unite and divide again, each pays 20,000. So weights have to be on one scale across the diocese, or be agreed again after a union.
- **Who pays for a parish whose churches weigh nothing, or that has none?** It does. It keeps its shares even if it gives every church away, and while it funds a post it can't be dissolved, even into a single successor. The alternative is for a sole successor to take the shares whole.
- **May a treasurer tell that other posts exist?** They can, since they see the ids of the posts that they fund, and posts are numbered in order. The alternative is random ids.

## Rules that must always hold
1. Every priest is paid in full: the contributions to a post add up to its stipend exactly, before and after any scheme.
2. No parish is billed twice for a post: it appears only once among the post's funders.
3. No priest or house is stranded: no parish is dissolved while an occupied post or a house lacks a successor.
4. A successor pays its fair part, by the weights of the churches that it takes, and a parish outside a scheme pays what it did before.
5. A dissolved parish has nothing and owes nothing.
6. A scheme takes effect whole or not at all, and only once.
7. A treasurer sees only their own parish's obligations, and changes nothing.
8. A token that has ended does nothing: once its replacement or its account's removal has been answered, no write that was sent with it is saved, and a request that was still arriving gets 401.

## Other rules
- A share is split by the total weight of the churches that each successor takes. Parts are rounded down to the cent, and the cents left over go to the successors that lost most by that. In a tie, the parish with the lowest id pays.
- While a church has no successor, the blocked plan splits its parish's shares among the churches that have one.
- A successor whose part is nothing isn't listed as a funder. A church may weigh 0, and a post may have a stipend of 0 and no funders.
- A draft is planned afresh when it's enacted, from the weights, posts and houses as they are then. An enacted scheme's plan is kept as it was, and can't be undone except by another scheme.
- A scheme may have no successors, which is how to dissolve an empty parish that was added by mistake.
- Only a scheme moves a church or a house. The office can move a post at any time.
- A house serves at most one post, and can't be removed while it does. Only a vacant post can be abolished.
- A post is flagged whenever it lacks a house or a parish, whether or not a scheme caused that.
- A treasurer isn't shown a post's stipend or holder. The stipend would give away what another funder pays.
- One account's writes take turns, and ending its token waits for those that are under way. A read that's under way finishes.
- Parishes may share a name, so a successor can take its predecessor's.
- A name has at most 200 characters, a weight is at most 1,000,000,000, an amount is at most 10,000,000,000, and a request's body is at most 64 KiB.
