# Parish reorganization and stipends

This is an HTTP service on Postgres for a diocese's stipend office. Its main job is to unite and divide parishes, and to carry along their clergy posts, their houses and what they pay toward each priest. It also bills the parishes each month, records their payments, and raises the stipends. NOTES.md has the rules that must always hold, and the finer ones that this page leaves out.

## Its words
- The **office** runs the diocese's books. It's made up of the **admin**, whose token is the setting ADMIN_TOKEN, and the **clerks**, who have accounts. A **treasurer** can only read what their own parish owes.
- A **post** is a priest's job. It's **occupied** if it has a holder, and otherwise vacant. Its **stipend** is its yearly pay, which its **funders** pay between them. Each is a parish, whose part is its **contribution** or share.
- A parish's **balance** is what it owes, and is negative for a credit.
- A church's **weight** says how much of its parish's shares and balance goes with it.
- A **scheme** passes the churches, houses and posts of some parishes, its **predecessors**, to others, its **successors**. It **dissolves** each predecessor that isn't also a successor. It's a **draft** until the office **enacts** it.
- A dissolved parish has a **sole heir** if its churches all go to one successor, or if it has none and the scheme has just one successor.
- A scheme's **plan** shows what enacting it would do, and any **obstacles** that stop it. The **planner** is the code that works it out.
- A plan's **fingerprint** is a hash of all that it shows. The office enacts a scheme by sending that back, so only the plan that it read can be carried out.
- A **billing** charges the funders for one month, and a **rise** takes every stipend up by one percentage.

## Running it
Postgres 14 or later has to be installed, but needn't be running. This starts the service on a development database:

```bash
export ADMIN_TOKEN=$(openssl rand -hex 16)
stet run &
```

Once it says that it's ready, paste this into the same bash shell. It needs curl 7.82 or later and an empty database. It bills a parish for the present month, and then divides it in two.

```bash
api() { curl -s "127.0.0.1:${PORT:-8080}$1" -H "Authorization: Bearer $ADMIN_TOKEN" "${@:2}"; echo; }

for name in Ashby East West; do api /parishes --json "{\"name\": \"$name\"}"; done
api /churches --json '{"parish_id": 1, "name": "St Mary", "weight": 2}'
api /churches --json '{"parish_id": 1, "name": "St John", "weight": 1}'
api /houses --json '{"parish_id": 1, "address": "The Vicarage"}'
api /posts --json '{"title": "Vicar", "holder": "Ann Lee", "parish_id": 1, "house_id": 1,
  "stipend": 30000, "contributions": [{"parish_id": 1, "amount": 30000}]}'
api /billings --json "{\"month\": \"$(date -u +%Y-%m)\"}"   # charges Ashby 2500
api /parishes/1/payments --json '{"amount": 2200, "reference": "Cheque 101"}'

api /schemes --json '{"title": "Divide Ashby", "predecessors": [1], "successors": [
  {"parish_id": 2, "churches": [1], "posts": [1]},
  {"parish_id": 3, "churches": [2], "houses": [1]}]}'
plan=$(api /schemes/1/plan); echo "$plan"   # what it would do
fingerprint=$(echo "$plan" | grep -o '"fingerprint":"[^"]*"')
api /schemes/1/enact --json "{$fingerprint}"
api '/posts?flagged=true'      # East pays 20000, West pays 10000, and the vicar has no house
api /balances                  # of the 300 that Ashby owed, East owes 200 and West 100
```

`kill %%` stops it. For real use, `stet release` writes a build to out/, which uses the Postgres that DATABASE_URL names. HOST and PORT say where it listens.

Writes take turns across all copies of the server, though different parishes' payments can go together. So an enactment, a rise or a billing takes about as long in a busy office as it does alone. Other writes wait for it, and reads don't. Each copy lets eight writes in at once and queues the rest, which assumes that it has **at least 11 database connections**. It has 16 unless you set SQL_POOL.

## The API
Callers send a bearer token, except to `GET /healthz`. A treasurer has two routes. `GET /obligations` lists and totals what their parish pays toward each post in a year, and `GET /statement` is its statement. The rest are the office's:

| Route | Body or query |
|-|-|
| `POST`, `GET /parishes`; `GET`, `PATCH /parishes/:id` | `name` |
| `POST`, `GET /churches`; `PATCH`, `DELETE /churches/:id` | `parish_id` (when it's added), `name`, `weight`; `?parish_id=` |
| `POST`, `GET /houses`; `PATCH`, `DELETE /houses/:id` | `parish_id` (when it's added), `address`; `?parish_id=` |
| `POST`, `GET /posts`; `GET`, `PATCH`, `DELETE /posts/:id` | `title`, `holder` (null if it's vacant), `parish_id`, `house_id`, `stipend`, `contributions`; `?parish_id=`, `?flagged=` |
| `POST`, `GET /schemes`; `GET`, `PUT`, `DELETE /schemes/:id` | `title`, `predecessors`, `successors` |
| `GET /schemes/:id/plan`, `POST /schemes/:id/enact` | `fingerprint` (to enact) |
| `POST`, `GET /billings` | `month`, from `"2000-01"` to `"2999-12"`, and an optional `confirm` |
| `POST /parishes/:id/payments` | `amount` (negative for a refund or a correction, and never 0), `reference` |
| `GET /parishes/:id/obligations`, `GET /parishes/:id/statement`, `GET /balances` | |
| `POST /rises` | `percent`, from 0.01 to 100, and an optional `confirm` |
| `POST`, `GET /accounts`; `DELETE /accounts/:id`; `POST /accounts/:id/token` | `name`, `role` (`office` or `treasurer`), a treasurer's `parish_id` |

- Amounts and percentages have up to two decimal places.
- A list has up to 100 `items`. If there are more, pass its `next` as `?after=`.
- A refusal has an `error`, and a `code` if a rule refused it. The codes below come with 409.
- An edit saves the fields that it's sent, even stale ones, so send only those that change.
- A write that's repeated with the same `Idempotency-Key` header within a day isn't done twice, except that asking for a token always makes a new one. A key covers only one account, so if two clerks send the same write under one key, it's done twice.

### Schemes
A successor has to be an active parish, so add a new one first. A sole heir gets the houses and posts that the scheme doesn't list, and the shares and balance whole, even if the churches weigh nothing.

A plan lists the moves, and the `transfers` (`from`, `to`, `amount`) that pass on each dissolved parish's balance. It shows each affected post `before` and `after`, whether it's `occupied`, and its `flags` (`no_house`, `no_parish`). Each of its `obstacles` has an `id` and a `kind`:

| Kind | Meaning |
|-|-|
| `church_`, `house_` or `post_without_successor` | It would be left in a dissolved parish. A vacant post is flagged instead. |
| `church_`, `house_` or `post_not_in_scheme` | The scheme assigns it, but it isn't a predecessor's. |
| `parish_without_weight` | A dissolved parish funds a post or has a balance that isn't 0, and has neither a sole heir nor a church with any weight that has a successor. |
| `parish_not_active` | The parish is unknown, or has been dissolved. |

An enactment gets 400 without a fingerprint. Its other refusals come in this order: 404, `scheme_enacted`, `plan_changed` and `scheme_blocked`. After `plan_changed`, read the plan again.

A fingerprint changes just when something in its plan does. For example, it changes when the balance of a parish that's to be dissolved changes, or when a post in the plan is raised, filled, vacated or changed by another scheme. Replacing one holder with another doesn't change it.

### Billings and payments
A billing charges every funder of every post a twelfth of its contribution, and answers with the month's `total`. No billing can be removed. So the first month gets `confirm_needed` unless it's the present one in UTC, the one before or the one after, or the body has `"confirm": true`. Each later month has to be the next, confirmed or not, or it gets `wrong_month`.

A statement has the parish's whole `balance`, and its entries, oldest first. Each has a `kind`, the time `at` which it was recorded, and the `amount` that it adds to the balance. A `charge` also has its `month`, its `post_id` and the post's `title` when it was billed. A `payment` has its `reference`, and a `transfer` has its `scheme_id`. `GET /balances` lists each active parish's balance.

A payment from a dissolved parish gets `parish_dissolved`. To correct an earlier one, record each successor's part of the correction as that successor's payment.

### Rises
A rise takes each stipend to the nearest cent, and its contributions with it. It answers with the totals of all the stipends `before` and `after`, and first shows in the next month billed.

A rise of more than 10 gets `confirm_needed`, unless the body has `"confirm": true`. After that, it gets `stipend_too_large` if any stipend would pass the limit on an amount, which is 10,000,000,000. Either way nothing changes. A smaller slip, such as 5.2 for 2.5, isn't caught, and no rise can be undone. A second rise builds on the first, so send an `Idempotency-Key` if you may have to retry.

### Tokens
Asking for an account's token ends its last one. Every clerk may add and remove accounts, and get a treasurer's token, which lasts until it's replaced or its account is removed, whoever asked for it. An office account's token goes only to the admin, or to the clerk who's replacing their own. Any other clerk gets 403, and the token keeps working.

## Upgrading from an older build
- Stop every old copy before you start this one, since older builds don't take turns.
- Have the admin replace each office account's token. Older builds let a clerk take a colleague's, and whoever has one can go on renewing it.
- Read each draft's plan again, since its fingerprint may have changed when plans began to show `occupied`.
- An enacted scheme keeps its plan and its fingerprint, without `occupied` if it had none. One from before there were fingerprints shows that of its saved plan.

## What's proved, and what's only tested
The proofs cover calls that return, and so not a request that panics or runs out of time. They can't see what a SQL statement reads or writes, or who a token belongs to, and they don't rule out a collision of SHA-256.

### Proved
**A post's funding** passes its check exactly when each contribution is positive, they add up to the stipend, and no parish appears twice.

**A post's charges** are positive, and any twelve months in a row add up to its stipend exactly, whoever funds each. Each parish is charged a twelfth of its contribution, rounded down or up to the cent. So twelve months at one contribution come within 11 cents of it, whatever schemes do to the other funders.

**A post's rise** gives the exact stipend to the nearest cent, with half a cent rounded up, and is refused exactly when that would pass the limit. The post keeps its funders, whose contributions add up to the new stipend. Each is less than a cent from its own exact figure, and none goes down.

**Every plan** keeps these rules, for the part of the diocese that the planner is shown. The claims are in src/planner.stet, except the last, which is in src/transfer.stet.
- Each post's contributions are still positive and add up to its stipend, with no parish twice.
- A share is divided among the parishes that end up with its funder's churches, by those churches' weights, and each part is rounded down or up to the cent. With no weight to divide by, the sole heir takes it whole, or if there's none, the funder keeps it.
- A parish that the scheme doesn't name has exactly the same yearly contributions, provided that the planner is shown none of its churches. Its monthly charges can still change by a cent a post.
- A dissolved parish's balance passes on in full and is divided as a share is, unless there's no weight and no sole heir. No other parish passes a balance on, no dissolved one receives one, and no transfer is 0.
- Each church, house and post goes to the successor that lists it. One that isn't listed stays with a parish that continues. From a dissolved parish, an unlisted house or post goes to the sole heir, and otherwise has no successor. A post with no parish isn't given one.
- A post that starts in one parish with its house keeps it exactly when both end up in one parish. Its `before` is the post as it stood, and its flags say just what it will lack. Filling or vacating it always changes the plan.
- The obstacles are exactly those in the table above. A plan with none gives each occupied post, house and church a parish that it doesn't dissolve, and leaves no contribution, debt or credit with one that it does.
- A scheme has no obstacles if each occupied post starts with a parish, and all three of these hold:
  - It names only active parishes, and only its predecessors' churches, houses and posts.
  - It lists every church, house and occupied post of each parish that it dissolves. With just one successor, the churches are enough.
  - It has just one successor, or each parish that it dissolves either has a church with some weight, or funds no post and has a balance of 0.
- The net change to a parish's balance is what the transfers bring it less what they take. These changes add up to 0, and one of 0 is left out.

**An enactment** carries out a plan only if it has no obstacles, was made in the same transaction, and has the fingerprint that the request names. Two different plans never give the same JSON to hash.

**Every route** requires a caller with the staff role, except the treasurer's two and `GET /healthz`, which only read.

### Checked by the database
The database checks these at every commit, whichever program wrote, and a test tries to break each.
- Contributions add up to the stipend, and a parish funds a post once.
- An occupied post has a parish. A post's house is in its parish and serves no other post.
- A dissolved parish has and owes nothing, has a balance of 0, and stays dissolved.
- No enacted scheme, billing or entry is ever changed or deleted.
- Months are billed once each and in a row, a month's charges add up to its total, and a scheme's transfers add up to 0. So the balances add up to all that was billed less all that was paid.

### Only tested
- **Reading and saving.** Generated runs of schemes, rises, billings and payments are compared with a plain model. That's the check that the right rows are read, that just the result is saved and shown, that totals are right and transfers in order, and that each odd cent falls to the right parish and month.
- **Refusals.** Tests cover the routes' checks, including that they check a post's funding, the order of an enactment's refusals, what has to be confirmed, and the flags in `GET /posts`.
- **Fingerprints.** Tests show that one is the SHA-256 of its plan's JSON, that it's what the office is shown, and that it stays the same while its plan does, even one that an older build saved.
- **Who sees what.** Tests show that only the office has the staff role, and that a treasurer sees only their own parish. A treasurer has to get the same replies in two dioceses that differ in what's hidden from them. That treasurer's parish has the lowest id, since another's odd cents can depend on the other funders. How long a reply takes isn't compared.
- **Tokens.** Every route is tried with a token that ends as the request arrives, and writes are raced against their clerk's removal. Generated runs show that a removed clerk keeps no token that acts for the office.
- **Races and crashes.** Tests show that a scheme, a rise or a billing takes effect whole, and once for each idempotency key, and that an overlapping write comes wholly before it or wholly after.
- **A busy office.** Tests show that other writes don't stop an enactment, a rise or a billing, aren't refused while they wait, and hold up no read. Each is tried among nine kinds of write, and ahead of a crowd of 30.
- **Size.** test/large_diocese.py bills, reorganizes and raises 1,000 parishes on the built program. slow/busy_office.py times the three long writes on 101,000 contributions while clerks edit or pay. It's run by hand, as its first lines say.
