# Notes

## Rules that must always hold
1. Every priest is paid in full, and no parish is billed twice for a post: its contributions add up to its stipend exactly, with each parish once, before and after any scheme or rise.
2. No priest or house is stranded: no parish is dissolved while an occupied post or a house lacks a successor. A dissolved parish has nothing and owes nothing, and its balance is 0.
3. A successor pays its fair part, by the weights of the churches that it takes, and a parish outside a scheme has the same yearly contributions as before.
4. Every funder bears the same rise: its new contribution is less than a cent from the exact figure.
5. A scheme, a rise or a billing takes effect whole or not at all, and any other write comes wholly before it or wholly after. A scheme is enacted only once, and a month is billed only once.
6. A scheme is enacted only if what it does is exactly the plan that the office approved. So it never takes a priest's house unless that plan showed the post as occupied.
7. Writes that leave a scheme's plan as it was can't keep it from being enacted.
8. No money is lost or invented: the balances always add up to all that was billed less all that was paid. Twelve months in a row at one stipend charge exactly that stipend, whatever schemes come between.
9. No entry is ever changed or removed, even if its post is abolished or its parish dissolved.
10. A treasurer sees only their own parish's obligations and entries, and changes nothing.
11. A token that has ended does nothing: once its replacement or its account's removal has been answered, no write that was sent with it is saved, and a request that was still arriving gets 401.
12. Once a clerk is removed, no token that they were handed acts for the office. README.md has the exception, for tokens from older builds.

## Other rules
Neither SPEC.md nor README.md gives these. The owner decided those in bold.

### Schemes
- **A church's weight is agreed once,** and not for each scheme. It's kept on the church, and the office can change it before a scheme is enacted. It may be 0.
- **Dividing a united parish needn't give back the earlier shares,** since a union keeps only their sum. If two parishes with a church of weight 1 each pay 30,000 and 10,000, then unite and divide again, each pays 20,000. So weights have to be on one scale across the diocese, or be agreed again after a union.
- **A scheme that parts a post from its house isn't stopped by that,** even if a priest holds the post.
- **A vacant post that's left with no parish is still funded in full,** until the office abolishes it.
- **A scheme takes effect at once,** and nothing is prorated, so it first shows in the next month billed. Only another scheme can undo it.
- **A parish gets one entry for a scheme's net change to its balance,** which names no other parish.
- A draft is planned afresh when it's enacted, from the weights, posts and houses as they are then. An enacted scheme's plan is kept as it was, with the fingerprint that was approved.
- While a church has no successor, the blocked plan splits its parish's shares and balance among the churches that have one.
- A scheme may have no successors, which is how to dissolve an empty parish that was added by mistake.
- A fingerprint covers the order of a plan's lists. `dissolved` and some obstacles are in the draft's order, so a redraft that only reorders them has to be read again. It doesn't cover what a plan leaves out, such as names and the scheme's id.

### Odd cents
- A share or a balance is split by the total weight of the churches that each successor takes, and a credit as the same debt would be. In that split and in a rise, each part is rounded down to the cent, and the cents that are still needed go one each to the parishes that lost most by that. In a tie, the parish with the lowest id pays. A successor whose part is nothing isn't listed as a funder.
- **A month charges a twelfth of each contribution as it is then, rounded down to the cent.** The cents left over are dealt one to a month, afresh for each post. The funder with the lowest id starts at January, and each next one goes on where the last stopped, with January after December. So a scheme may move the months in which an outside parish is charged its odd cents.

### Parishes and posts
- Parishes may share a name, so a successor can take its predecessor's.
- Only a scheme moves a church or a house. The office can move a post at any time.
- A house can't be removed while a post has it. Only a vacant post can be abolished.
- A post is flagged whenever it lacks a house or a parish, whether or not a scheme caused that.
- A post may have a stipend of 0 and no funders.

### Money
- **The diocese has one currency.** A vacant post is billed and raised like any other.
- **No list of rises is kept.**
- After the first, the month that's billed needn't be near the calendar's. A wrong charge is put right by a payment.
- Two payments may have the same reference, and both count. A payment may be more than is owed.

### Treasurers
- **Treasurers don't follow their parish.** A dissolved parish's treasurer still sees its statement, and sees nothing of its successors. The office appoints theirs.
- A treasurer isn't shown a post's stipend or holder. The stipend would give away what another funder pays. **It's no breach of privacy** that their parish's odd cents depend on a post's other funders, or that gaps in post ids show that other posts exist.

### Requests
- A name has at most 200 characters, a weight is at most 1,000,000,000, and a request's body is at most 64 KiB. The limit on an amount covers stipends, contributions and payments, but a balance, a transfer, a month's total or a rise's totals may be more.
- An amount or a percentage may be sent in quotes, and has the same limits.
- A request gives up after 3 minutes, and a plan, an enactment, a rise or a billing after 2. A wait for the writes ahead of it can count toward that.
- Ending a token waits for the writes that are ahead of it. A read that's under way finishes.
