# Notes

## Open questions
There are none.

## Rules that must always hold
1. Every priest is paid in full: the contributions to a post add up to its stipend exactly, before and after any scheme or rise.
2. No parish is billed twice for a post: it appears only once among the post's funders.
3. No priest or house is stranded: no parish is dissolved while an occupied post or a house lacks a successor.
4. A successor pays its fair part, by the weights of the churches that it takes, and a parish outside a scheme has the same yearly contributions as before.
5. A dissolved parish has nothing and owes nothing, and its balance is 0.
6. A scheme takes effect whole or not at all, and only once. A billing or a payment comes wholly before it or wholly after.
7. A treasurer sees only their own parish's obligations and entries, and changes nothing.
8. A token that has ended does nothing: once its replacement or its account's removal has been answered, no write that was sent with it is saved, and a request that was still arriving gets 401.
9. A scheme is enacted only if what it does is exactly the plan that the office approved.
10. No money is lost or invented: the balances always add up to all that was billed less all that was paid.
11. A month is billed whole and once, and twelve months in a row at one stipend charge exactly that stipend, whatever schemes come between.
12. No entry is ever changed or removed, even if its post is abolished or its parish dissolved.
13. Every funder bears the same rise: its new contribution is less than a cent from the exact figure.
14. A rise reaches every post or none, and a billing or an enactment comes wholly before it or wholly after.
15. Once a clerk is removed, no token that they were handed acts for the office. README.md has the exception, for tokens from before this rule.
16. A scheme never takes a priest's house unless the approved plan showed that post as occupied.
17. Writes that leave a scheme's plan as it was can't keep it from being enacted.

## Settled rules
The spec is silent on these, and the owner has decided them.

- **A church's weight is agreed once,** and not for each scheme. It's kept on the church, and the office can change it before a scheme is enacted.
- **A post or a house goes to the successor that the scheme names.** If it names none, they stay with a parish that continues, or go to a dissolved parish's *sole heir*. That's the successor that takes all of its churches, or if it has none, the scheme's only successor. Without a sole heir the service doesn't guess.
- **A post's house has to belong to the post's parish.** A scheme that parts them takes the house from the post and flags it, even if a priest holds the post. That doesn't stop the scheme.
- **A vacant post that has no successor is flagged as having no parish.** Its stipend is still funded in full until the office abolishes it.
- **Treasurers don't follow their parish.** A dissolved parish's treasurer still sees its statement, and sees nothing of its successors. The office appoints theirs.
- **A scheme takes effect at once,** and nothing is prorated, so it first shows in the next month billed. A stipend is a yearly amount in the diocese's one currency.
- **An enactment names the plan that it approves,** by its fingerprint, which changes when anything that the plan shows does, and at no other time. If the plan is now another, the enactment is refused, and the clerk has to read it again to learn the new fingerprint.
- **Dividing a united parish needn't give back the earlier shares,** since a union keeps only their sum. If two parishes with a church of weight 1 each pay 30,000 and 10,000, then unite and divide again, each pays 20,000. So weights have to be on one scale across the diocese, or be agreed again after a union.
- **A sole heir takes the shares whole** of a dissolved parish whose churches weigh nothing, or that has none, on top of whatever else it pays. Without a sole heir, such a parish can't be dissolved while it funds a post or has a balance. One that continues keeps its shares, even if it gives every church away.
- **A month charges every funder of every post,** vacant or not, a twelfth of its contribution as it is then, rounded down to the cent. The cents left over are dealt one to a month, afresh for each post. The funder with the lowest id starts at January, and each next one goes on where the last stopped, with January after December. That this depends on other funders is no breach of privacy.
- **A scheme may move the months in which an outside parish is charged its odd cents,** so long as its yearly contribution is the same. That comes to at most 11 cents a post in a year.
- **A rise takes every stipend up by one percentage,** vacant or not, to the nearest cent, and half a cent rounds up. If any would pass the limit on an amount, none changes. It takes effect at once and isn't backdated, so it first shows in the next month billed. A second rise builds on the first, and no list of them is kept.
- **A dissolved parish's balance passes on as a share does,** and a credit is divided as the same debt would be. A parish that continues keeps its balance. Each parish gets one entry for its net change, which names no other parish.
- **Post ids are in order,** though a treasurer can tell from the gaps that other posts exist.

## Other rules
- A share is split by the total weight of the churches that each successor takes. Parts are rounded down to the cent, and the cents left over go to the successors that lost most by that. In a tie, the parish with the lowest id pays.
- A rise rounds each contribution down to the cent, and the cents that the new stipend still needs go one each to the funders that lost most by that. In a tie, the parish with the lowest id pays. So whether a treasurer's parish pays an odd cent depends on the post's other funders.
- While a church has no successor, the blocked plan splits its parish's shares and balance among the churches that have one.
- A successor whose part is nothing isn't listed as a funder. A church may weigh 0, and a post may have a stipend of 0 and no funders.
- A draft is planned afresh when it's enacted, from the weights, posts and houses as they are then. An enacted scheme's plan is kept as it was, with the fingerprint that was approved, and can't be undone except by another scheme. One that was enacted before there were fingerprints shows its saved plan's.
- A fingerprint covers the order of a plan's lists too. `dissolved` and some obstacles are in the draft's order, so a redraft that only reorders them has to be read again. It doesn't cover what a plan leaves out, such as names, who holds an occupied post, and the scheme's id.
- A plan with no transfers has the fingerprint that it had before there were any. A billing or a payment changes a fingerprint only if it changes the balance of a parish that the scheme dissolves.
- After the first, the month that's billed needn't be near the calendar's, and a billing can't be undone. A wrong charge is put right by a payment. 2999-12 is the last month that can be billed.
- Two payments may have the same reference, and both count. A payment may be more than is owed.
- A scheme may have no successors, which is how to dissolve an empty parish that was added by mistake.
- Only a scheme moves a church or a house. The office can move a post at any time.
- A house serves at most one post, and can't be removed while it does. Only a vacant post can be abolished.
- A post is flagged whenever it lacks a house or a parish, whether or not a scheme caused that.
- A treasurer isn't shown a post's stipend or holder. The stipend would give away what another funder pays.
- A request gives up after 3 minutes, and a plan, an enactment, a rise or a billing after 2. A wait for the writes ahead of it can count toward that.
- Ending a token waits for the writes that are ahead of it. A read that's under way finishes.
- An amount or a percentage may be sent in quotes, and has the same limits.
- Parishes may share a name, so a successor can take its predecessor's.
- A name has at most 200 characters, a weight is at most 1,000,000,000, an amount is at most 10,000,000,000 (but a balance, a transfer, a month's total or a rise's totals may be more), and a request's body is at most 64 KiB.
