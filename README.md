# Parish reorganization and stipends

An HTTP service on Postgres for a diocese's stipend office. It unites and divides parishes, carries their clergy posts and houses along, and divides each parish's share of the stipends by its churches' agreed weights. It bills the parishes each month, records their payments, and carries their balances through a scheme. It also raises all the stipends by a percentage. NOTES.md has the rules, and the decisions that SPEC.md left open.

## Running it
Postgres 14 or later has to be installed, but needn't be running.

    export ADMIN_TOKEN=$(openssl rand -hex 16)
    stet run        # serves http://127.0.0.1:8080, on a development database
    stet release    # writes a build to out/, which uses the Postgres that DATABASE_URL names

HOST and PORT say where it listens. With the same ADMIN_TOKEN and an empty database, this bills a parish and then divides it in two:

```sh
api() { curl -s "127.0.0.1:8080$1" -H "Authorization: Bearer $ADMIN_TOKEN" "${@:2}"; echo; }

for name in Ashby East West; do api /parishes --json "{\"name\": \"$name\"}"; done
api /churches --json '{"parish_id": 1, "name": "St Mary", "weight": 2}'
api /churches --json '{"parish_id": 1, "name": "St John", "weight": 1}'
api /houses --json '{"parish_id": 1, "address": "The Vicarage"}'
api /posts --json '{"title": "Vicar", "holder": "Ann Lee", "parish_id": 1, "house_id": 1,
  "stipend": 30000, "contributions": [{"parish_id": 1, "amount": 30000}]}'
api /billings --json "{\"month\": \"$(date -u +%Y-%m)\"}"   # charges Ashby 2500
api /parishes/1/payments --json '{"amount": 2200, "reference": "Cheque 101"}'

api /schemes --json '{"title": "Divide Ashby", "predecessors": [1], "successors": [
  {"parish_id": 2, "churches": [1], "posts": [1]},
  {"parish_id": 3, "churches": [2], "houses": [1]}]}'
plan=$(api /schemes/1/plan); echo "$plan"   # what it would do
fingerprint=$(echo "$plan" | grep -o '"fingerprint":"[^"]*"')
api /schemes/1/enact --json "{$fingerprint}"
api '/posts?flagged=true'      # East pays 20000, West pays 10000, and the vicar has no house
api /balances                  # of the 300 that Ashby owed, East owes 200 and West 100
```

## The API
Callers send a bearer token. ADMIN_TOKEN signs in as the office, which makes every other account. A treasurer has just two routes. `GET /obligations` lists what their parish pays toward each post in a year, and the total, and `GET /statement` is their parish's statement. These are the office's:

| Route | Body or query |
|-|-|
| `POST`, `GET /parishes`; `GET`, `PATCH /parishes/:id` | `name` |
| `GET /parishes/:id/obligations`, `GET /parishes/:id/statement` | |
| `POST`, `GET /billings` | `month`, such as `"2027-01"`, and an optional `confirm` |
| `POST /parishes/:id/payments` | `amount` (negative for a refund or a correction, and never 0), `reference` |
| `GET /balances` | It lists each active parish's `parish_id`, `name` and `balance` |
| `POST`, `GET /churches`; `PATCH`, `DELETE /churches/:id` | `parish_id` (when it's added), `name`, `weight`; `?parish_id=` |
| `POST`, `GET /houses`; `PATCH`, `DELETE /houses/:id` | `parish_id` (when it's added), `address`; `?parish_id=` |
| `POST`, `GET /posts`; `GET`, `PATCH`, `DELETE /posts/:id` | `title`, `holder` (null if it's vacant), `parish_id`, `house_id`, `stipend`, `contributions`; `?parish_id=`, `?flagged=` |
| `POST /rises` | `percent`, from 0.01 to 100, with up to two decimal places, and an optional `confirm` |
| `POST`, `GET /schemes`; `GET`, `PUT`, `DELETE /schemes/:id` | `title`, `predecessors`, `successors` |
| `GET /schemes/:id/plan` | |
| `POST /schemes/:id/enact` | The `fingerprint` of the plan that you approve |
| `POST`, `GET /accounts`; `DELETE /accounts/:id` | `name`, `role` (`office` or `treasurer`), a treasurer's `parish_id` |
| `POST /accounts/:id/token` | It returns a new token, and ends the last one. See below for who may ask |

Amounts have up to two decimal places. A list has up to 100 `items`, and if there are more, a `next` to pass as `?after=`. A write that's repeated with the same `Idempotency-Key` header within a day isn't done twice, except that `POST /accounts/:id/token` makes a new token each time. A key covers only one account's repeats, so if two clerks send the same write under one key, it's done twice. An edit saves the fields that it's sent, even stale ones, so send only those that change. A refusal has an `error`, and a `code` if a rule refused it. `GET /healthz` needs no token.

**Writes take turns,** across all copies of the server, though different parishes' payments can go together. So an enactment, a rise or a billing takes about as long in a busy office as it does alone, and other writes wait for it. Reads don't wait. Builds from before this rule don't take turns, so stop them all before you start this one.

**A token** for an office account is given only to the admin, or to the clerk who's replacing their own. Any other clerk gets 403, and the account's token keeps working. Every clerk may add and remove accounts, and get a treasurer's token. A treasurer's token lasts until it's replaced or its account is removed, whoever asked for it. So does any token that was handed out before this rule, and whoever has one can renew it, so after upgrading, the admin should replace each office account's token.

**A billing** charges every funder of every post a twelfth of its contribution, and answers with the `month` and its `total`. NOTES.md says which months get the odd cents. The first may be any month from 2000-01 to 2999-12. But no billing can be removed, so a first month that isn't the present one in UTC, the one before or the one after gets 409 `confirm_needed`, unless the body has `"confirm": true`. Each later one has to be the next, confirmed or not, or it gets 409 `wrong_month`.

**A rise** takes every post's stipend up by `percent`, to the nearest cent, and each contribution with it. NOTES.md says who pays the odd cents. It answers 200 with `before` and `after`, the totals of all the stipends. A rise of more than 10 gets 409 `confirm_needed`, unless the body has `"confirm": true`. After that, if any stipend would pass the limit on an amount, it gets 409 `stipend_too_large`. Either way nothing changes. A smaller slip, such as 5.2 for 2.5, isn't caught, and no rise can be undone. It first shows in the next month billed. A second rise builds on the first, so send an `Idempotency-Key` if you may have to retry.

**A statement** has the `parish`, its whole `balance`, which is negative for a credit, and its entries as `items`, oldest first. Each has a `kind`, the time `at` which it was recorded, and the `amount` that it adds to the balance:

| Kind | It also has |
|-|-|
| `charge` | `month`, `post_id`, and the post's `title` when it was billed |
| `payment` | `reference`. A dissolved parish can't pay, and gets 409 `parish_dissolved` |
| `transfer` | `scheme_id`. The amount is that scheme's net change to the balance |

A dissolved parish's payment is corrected on its successors' statements, by recording each one's part of the correction as a payment.

**A scheme** dissolves each predecessor that isn't also one of its successors. A successor is any active parish, so add a new one first. Its plan lists the moves, each affected post `before` and `after` with its `flags` (`no_house`, `no_parish`) and whether it's `occupied`, the `transfers` (`from`, `to`, `amount`) that pass on each dissolved parish's balance, and any `obstacles`, which stop it from being enacted. Each has an `id` and a `kind`:

| Kind | Meaning |
|-|-|
| `church_`, `house_` or `post_without_successor` | It would be left in a dissolved parish. A vacant post is flagged instead |
| `church_`, `house_` or `post_not_in_scheme` | The scheme assigns it, but it isn't a predecessor's |
| `parish_without_weight` | A dissolved parish funds a post or has a balance that isn't 0, and has neither a sole heir nor a church with any weight that has a successor |
| `parish_not_active` | The parish is unknown, or has been dissolved |

A dissolved parish has a **sole heir** if its churches all go to one successor, or if it has none and the scheme has just one successor. The heir gets its unlisted houses and posts, and its shares and balance whole, even if its churches weigh nothing.

**A plan's `fingerprint`** changes whenever anything that the plan shows does. An enactment gets 400 without one. Otherwise its refusals come in this order: 404, and then 409 with `scheme_enacted`, `plan_changed` or `scheme_blocked`. After `plan_changed`, read the plan again. So of two schemes that change the same post, read the second's plan after the first is enacted. A billing or a payment that changes the balance of a parish that's to be dissolved changes the plan too, and so does a rise that changes the stipend of a post that it shows. So does filling or vacating such a post, but not replacing one holder with another. A scheme that was enacted before plans showed `occupied` keeps its plan and its fingerprint without it, and a draft that was read before then may have to be read again.

## What's proved, and what isn't
**Proved of a post's funding:** the check on its contributions passes exactly when each is positive, they add up to the stipend, and no parish appears twice. That the routes make this check is only tested.

**Proved of a post's charges for a month:** they're positive, and their total depends only on the stipend and the month, in such a way that any twelve months in a row add up to the stipend exactly, whoever funds each. Each parish is charged a twelfth of its contribution, rounded down or up to the cent, so twelve months at one contribution come within 11 cents of it, whatever schemes do to the other funders. Which months round up, and that a billing saves these charges for every post, are only tested.

**Proved of a post's rise:** the new stipend is the exact figure to the nearest cent, with half a cent rounded up, and it's refused exactly when that would pass the limit on an amount. The post has the same funders, whose contributions add up to the new stipend. Each is less than a cent from its own exact figure, and none goes down. Which funders round up, the totals, and that the route saves this for every post and changes nothing else, are only tested.

**Proved of every plan,** whatever the draft. These rules cover the parishes, churches, houses, posts and balances that the planner is shown. That it's shown the right ones, and that an enactment saves what the plan says, are only tested. The claims are on `plan_of` in src/planner.stet, and src/rules.stet defines their terms.
- Each post's contributions are still positive and add up to its stipend, with no parish twice.
- A funder's share of a stipend is divided among the parishes that end up with its churches, by those churches' weights. Each part is rounded down or up to the cent. If there's no weight to divide by, the funder's sole heir takes the share whole. Without a sole heir, the funder keeps it.
- A parish that the scheme doesn't name has exactly the same yearly contributions, provided that the planner is shown none of its churches. Its monthly charges can still change by a cent a post.
- A dissolved parish's balance passes on in full, unless there's no weight to divide by and no sole heir. It's divided as a share is, to within less than a cent. Only a dissolved parish passes a balance on, none receives one, and no transfer is 0.
- Each church, house and post goes to the successor that lists it. One that isn't listed stays with a parish that continues. From a dissolved parish, an unlisted house or post goes to the sole heir, and otherwise has no successor. A post with no parish isn't given one.
- A post keeps its house exactly when both end up in one parish, provided that they start in one. Its `before` is the post as it stood, `occupied` says whether it has a holder, and its flags say just what it will lack. So filling or vacating one of its posts always changes a plan.
- The obstacles are exactly those in the table above.
- A complete scheme has no obstacles, provided that each occupied post starts with a parish. It's complete if all three of these hold:
  - It names only active parishes, and only its predecessors' churches, houses and posts.
  - It lists every church, house and occupied post of each parish that it dissolves. With just one successor, the churches are enough.
  - Each parish that it dissolves has a church with some weight, or else funds no post and has a balance of 0. With just one successor, this isn't needed.
- A plan with no obstacles gives each occupied post, house and church a parish that it doesn't dissolve, and leaves no contribution, debt or credit with one that it does.
- The net change to a parish's balance is what the transfers bring it less what they take. These changes add up to 0, and one of 0 is left out. This claim is on `net_changes` in src/transfer.stet.

**Proved of an enactment:** a plan is carried out only if it has no obstacles, was made in the same transaction, and has the fingerprint that the request names. Two different plans never give the same JSON to hash. That the fingerprint is the SHA-256 of that JSON (without `transfers` if there are none), and that the office is shown the same fingerprint, are only tested.

**Proved of the routes:** each one requires a caller with the staff role, except `GET /obligations`, `GET /statement` and `GET /healthz`, which are read-only. That only the office has the staff role, and that a treasurer sees only their own parish, are only tested.

**Where the proofs stop.** They can't see what a SQL statement reads or writes, or who a token belongs to, and don't rule out a collision of SHA-256. They cover calls that return, and so not a request that panics or runs out of time.

**Checked by the database** at every commit, whichever route or program wrote: contributions add up to the stipend, a parish funds a post once, an occupied post has a parish, a post's house is in its parish and serves no other post, a dissolved parish has and owes nothing and stays dissolved, and an enacted scheme is never changed or deleted. Months are billed once each and in a row, a month's charges add up to its total, a scheme's transfers add up to 0, a dissolved parish's balance is 0, and no billing or entry is ever changed or deleted. So the balances add up to all that was billed less all that was paid. A test breaks each of these, and checks which rule refuses it.

**Only tested:**
- Reading the right rows for a plan, sending it as JSON and saving it, the order of its transfers, and who pays an odd cent of a share, a balance, a charge or a rise. Runs of generated schemes, rises, billings and payments are compared with a plain model, in the plan that the office reads, what's then saved, and what each treasurer ends up seeing.
- Signing in, and what treasurers see. A treasurer tries every route in two dioceses that differ in a post's other funders, its stipend and its holder, and in other parishes' entries, and has to get the same replies. That treasurer's parish has the lowest id, since another's odd cents can depend on the other funders. How long a reply takes isn't compared.
- That a token does nothing once it has ended. Every route is tried with one that ends as the request arrives, and a write is raced against its clerk's removal.
- That a removed clerk is left with no token that acts for the office. Three clerks send generated runs of requests for accounts and tokens, and are then removed.
- That a scheme takes effect, and a month is billed, whole and once, through races and crashes, and that a billing or a payment comes wholly before an enactment or wholly after.
- That a rise reaches every post or none, through crashes, and once for each idempotency key, and that a billing, an enactment, a change to a post or another rise comes wholly before it or wholly after.
- That a distant first month and a rise of more than 10 wait to be confirmed, and that nothing else does.
- That a fingerprint stays the same while its plan does, even if it was enacted before plans showed transfers or `occupied`, the order of an enactment's refusals, and that a change which arrives with an enactment either stops it or comes after it.
- That other writes don't stop an enactment, a rise or a billing, aren't refused while they wait, and hold up no read. Each of the three is tried among nine kinds of write that leave a plan as it was, and ahead of a crowd of 30.
- The routes' other checks, and the flags in `GET /posts`.
- Size: test/large_diocese.py bills and reorganizes 1,000 parishes, and raises their stipends, on the built program. slow/busy_office.py times an enactment, a rise and a billing of 101,000 contributions while clerks edit or pay. It's run by hand, as its first lines say.
