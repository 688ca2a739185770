# Parish reorganization and stipends

An HTTP service on Postgres for a diocese's stipend office. It unites and divides parishes, carries their clergy posts and houses along, and divides each parish's share of the stipends by its churches' agreed weights. NOTES.md has the rules, and the decisions that SPEC.md left open.

## Running it
Postgres 14 or later has to be installed, but needn't be running.

    export ADMIN_TOKEN=$(openssl rand -hex 16)
    stet run        # serves http://127.0.0.1:8080, on a development database
    stet release    # writes a build to out/, which uses the Postgres that DATABASE_URL names

HOST and PORT say where it listens. With the same ADMIN_TOKEN and an empty database, this divides a parish in two:

```sh
api() { curl -s "127.0.0.1:8080$1" -H "Authorization: Bearer $ADMIN_TOKEN" "${@:2}"; echo; }

for name in Ashby East West; do api /parishes --json "{\"name\": \"$name\"}"; done
api /churches --json '{"parish_id": 1, "name": "St Mary", "weight": 2}'
api /churches --json '{"parish_id": 1, "name": "St John", "weight": 1}'
api /houses --json '{"parish_id": 1, "address": "The Vicarage"}'
api /posts --json '{"title": "Vicar", "holder": "Ann Lee", "parish_id": 1, "house_id": 1,
  "stipend": 31000, "contributions": [{"parish_id": 1, "amount": 31000}]}'

api /schemes --json '{"title": "Divide Ashby", "predecessors": [1], "successors": [
  {"parish_id": 2, "churches": [1], "posts": [1]},
  {"parish_id": 3, "churches": [2], "houses": [1]}]}'
api /schemes/1/plan            # what it would do
api /schemes/1/enact -X POST
api '/posts?flagged=true'      # East pays 20666.67, West pays 10333.33, and the vicar has no house
```

## The API
Callers send a bearer token. ADMIN_TOKEN signs in as the office, which makes every other account. A treasurer has just one route, `GET /obligations`, which lists what their parish pays toward each post, and the total. These are the office's:

| Route | Body or query |
|-|-|
| `POST`, `GET /parishes`; `GET`, `PATCH /parishes/:id` | `name` |
| `GET /parishes/:id/obligations` | |
| `POST`, `GET /churches`; `PATCH`, `DELETE /churches/:id` | `parish_id` (when it's added), `name`, `weight`; `?parish_id=` |
| `POST`, `GET /houses`; `PATCH`, `DELETE /houses/:id` | `parish_id` (when it's added), `address`; `?parish_id=` |
| `POST`, `GET /posts`; `GET`, `PATCH`, `DELETE /posts/:id` | `title`, `holder` (null if it's vacant), `parish_id`, `house_id`, `stipend`, `contributions`; `?parish_id=`, `?flagged=` |
| `POST`, `GET /schemes`; `GET`, `PUT`, `DELETE /schemes/:id` | `title`, `predecessors`, `successors` |
| `GET /schemes/:id/plan`; `POST /schemes/:id/enact` | |
| `POST`, `GET /accounts`; `DELETE /accounts/:id` | `name`, `role` (`office` or `treasurer`), a treasurer's `parish_id` |
| `POST /accounts/:id/token` | It returns a new token, and ends the last one |

Amounts have up to two decimal places. A list has up to 100 `items`, and if there are more, a `next` to pass as `?after=`. A write that's repeated with the same `Idempotency-Key` header isn't done twice. A refusal has an `error`, and a `code` if a rule refused it. `GET /healthz` needs no token.

**A scheme** dissolves each predecessor that isn't also one of its successors. A successor is any active parish, so add a new one first. Its plan lists the moves, each affected post `before` and `after` with its `flags` (`no_house`, `no_parish`), and any `obstacles`, which stop it from being enacted. Each has an `id` and a `kind`:

| Kind | Meaning |
|-|-|
| `church_`, `house_` or `post_without_successor` | It would be left in a dissolved parish. A vacant post is flagged instead |
| `church_`, `house_` or `post_not_in_scheme` | The scheme assigns it, but it isn't a predecessor's |
| `parish_without_weight` | A dissolved parish funds a post, and no church with any weight has a successor to take that on |
| `parish_not_active` | The parish is unknown, or has been dissolved |

## What's proved, and what isn't
**Proved,** for every input to the code that checks a post's funding and plans a scheme:
- A post's contributions are accepted exactly when each is positive, they add up to the stipend, and no parish appears twice. Every plan keeps them adding up, with no parish twice.
- A plan with no obstacles gives each occupied post, house and church that it's shown a parish that it doesn't dissolve, and leaves no contribution with one that it does. The code that carries a plan out is only ever given one with no obstacles.
- When a share is split by weights, each part is less than a cent from its exact proportion. A funder that neither passes on a share nor inherits one pays what it did.

**Checked by the database** at every commit, whichever route or program wrote: contributions add up to the stipend, a parish funds a post once, an occupied post has a parish, a post's house is in its parish, a dissolved parish has and owes nothing, and an enacted scheme never changes.

**Only tested:** reading the right rows for a plan and saving it; which successor gets what, which weights a share is split by, and who pays an odd cent; that a sound scheme isn't blocked; the flags in replies; what treasurers see; and that a scheme takes effect whole and once, through races and crashes. Generated schemes are compared with a plain model, and test/large_diocese.py reorganizes 1,000 parishes on the built program.
