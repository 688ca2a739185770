# Reviews

## 2027-01-07, at 5bbec04
**No bug was found.** All of this was tried over HTTP, on the running server and Postgres:

- **Money.** 2,500 random steps were compared with a separate model in exact fractions, and agreed to the cent. They had 275 enacted schemes, 316 blocked ones, 191 rises and 178 billings, with payments, credits, ties, and weights from 0 to 1,000,000,000. A credit of 20,000,000,000,000.01 was divided rightly by 3,000 churches of nearly the largest weight.
- **Input.** Odd percentages, months, ids, cursors and patches, and text such as `NULL`, a NUL character and 200 emoji. Each was kept as sent or refused with a 4xx, except that an empty or unknown query parameter is ignored.
- **Callers.** A stranger and a treasurer were refused on the office's routes that were tried. Eight rises at once under one `Idempotency-Key` counted once. Payments from 16 callers at once, and billings and rises among payments, all succeeded.
- **Crashes.** The server was killed during a rise and during a billing. Neither left anything behind, and each retry counted once.
- **Another program.** From psql, the database refused to delete or truncate entries, or to change a stipend alone.
- **Size.** With 1,000 parishes and 5,000 contributions, a billing took about 0.4 s in each of ten years, and a rise 0.5 s. With 205,000 contributions, an enactment took 8 s, a billing 12 s and a rise 11 s, and a payment that arrived during the billing waited for up to 11 s.

### For the owner to decide
Each of these follows the rules as they're written, but could hurt a user. The worst is first.

1. **A mistyped first month can't be put right.** Bill `2072-01` in place of `2027-01`, and it gets 201. Then `2027-01` and `2027-02` get 409 `wrong_month`, and no billing can be removed, so every later charge has the wrong month on it. Should a month far from today's be refused?
2. **A mistyped rise can't be taken back.** A `percent` of 25 in place of 2.5 took a stipend of 31,000 to 38,750 at once, and -20 gets 400. There's no preview, and only the total of the old stipends is returned, so a clerk has to work out and change every post by hand. Should a rise be previewed or approved, as a scheme is?
3. **An approved scheme can take the house of a priest who arrived after it was read.** Read a plan that parts a vacant post from its house, give the post a holder, and enact with that fingerprint. It gets 200, and the priest is flagged `no_house`. A plan doesn't show which posts are occupied. Should it, so that this changes the fingerprint?
4. **An edit from before a rise undoes the rise for that post.** One clerk reads a post at 100, and another raises by 10. The first then sends a `PATCH` with a new holder, along with the `stipend` and `contributions` that they read. It gets 200, and the post is back at 100. A `PATCH` with only the changed fields is safe. Should a stale one be refused?
5. **A dissolved parish's payment can't be corrected on its own statement.** If its cheque bounces after the scheme, the negative payment gets 409 `parish_dissolved`. The clerk has to divide it among the successors by hand. Is that enough?

## 2027-01-07, at 062be13
**No bug was found.** This review looked where the last one didn't, over HTTP, on the built program and Postgres:

- **A failing database, under two copies of the server.** Eight clerks wrote at once, and retried under their keys, while connections were cut 84 times and Postgres was crashed 4 times. Just what had been answered as done was saved, once each: 8,268 payments, 329 rises, 180 billings and 1,102 enactments. The balances added up, and each enacted plan was the one that had been read.
- **Old data.** A database was filled by the builds from before fingerprints and before billing, and then opened by this one. Its posts, plans, fingerprints, tokens and idempotency keys held. An old copy that was left running couldn't dissolve a parish that had a balance. After `pg_dump` and `pg_restore`, the parishes, posts and statements were the same.
- **Repeats.** Odd keys, and a key that was used again with another body or path, after a new token, or after a row in its reply was deleted. None of one clerk's writes was done twice.
- **Requests.** Every office list gave the same items in pages of 1, 2, 7 and 100. Also tried were another list's cursor, odd paths and methods from a treasurer, repeated JSON fields, bad UTF-8, the largest ids in a draft, a body that stalls, and the README's example.
- **Posts that every parish funds.** With 1,000 parishes and 170 such posts, a page of posts took under 0.2 s, a union of them all 7 s, a billing 11 s and a rise 16 s. With 1,000 parishes and 5,000 contributions, billings, rises and enactments took under 3 s while eight clerks paid or edited as fast as they could. Item 6 has what happens with more of both.

### For the owner to decide
The last review's five are still open. Of these three, the worst is first.

6. **In a large diocese, unrelated writes can keep a scheme or a rise from going through.** Give each parish a church and a vicar, and add some posts that every parish funds. In the table, the scheme passes one parish whole to a new one, an edit changes the holder of a vicar's post that isn't in its plan, and payments come from a script, one after another.

   | Parishes | Posts that all fund | Request | Alone | Meanwhile | It then got |
   |-|-|-|-|-|-|
   | 400 | 50 | Enact | 2 s | An edit a second | 200 after 6 s |
   | 600 | 60 | Enact | 3 s | An edit a second | 503 after 21 s |
   | 1,000 | 100 | Enact | 8 s | An edit every 5 s | 503 after 66 s, and again after 74 s |
   | 1,000 | 100 | Enact | 8 s | An edit every 30 s | 200 after 8 s |
   | 400 | 50 | Rise | 2 s | Payments from 8 scripts | 503 after 69 s, and 1,400 of 33,722 payments got 503 too |
   | 600 | 60 | Rise | Not timed | Payments from 1 script | 503 after 29 s |
   | 1,000 | 100 | Rise | 8 s | Payments from 1 script | 503 after 79 s |

   With 200,000 contributions, each of the two ran to its limit of 2 minutes. Every billing succeeded. This isn't counted as a bug, since it takes tens of thousands of contributions and steady writes, and a refused enactment changed nothing and went through once the edits stopped. But neither the reply nor README.md says that the others have to stop. Is the diocese this large, and if so, should other writes wait for a scheme or a rise?
7. **Removing a clerk doesn't end the tokens that they were handed for other accounts.** A clerk adds a second office account and takes its token, or takes one for a colleague's account. After the clerk's removal their own token gets 401, but a rise with either of the others gets 200. `GET /accounts` doesn't show who added an account, or that its token was replaced. Should only the admin manage the office's accounts, or should a removal end the tokens that the clerk asked for?
8. **An `Idempotency-Key` only covers one account's repeats.** One clerk sends a rise of 10 under the key `rise-2027`, and a colleague sends the same request under the same key. Both count, so the stipends go up by 21%, which can't be taken back (item 2). A payment counts twice in the same way. The ticket only speaks of one clerk's repeat, but README.md says that a write with the same key "isn't done twice", and names no such limit. Should the office share its keys, or should README.md say that it doesn't?
