# Reviews

## 2027-01-07, at 5bbec04
**No bug was found.** All of this was tried over HTTP, on the running server and Postgres:

- **Money.** 2,500 random steps were compared with a separate model in exact fractions, and agreed to the cent. They had 275 enacted schemes, 316 blocked ones, 191 rises and 178 billings, with payments, credits, ties, and weights from 0 to 1,000,000,000. A credit of 20,000,000,000,000.01 was divided rightly by 3,000 churches of nearly the largest weight.
- **Input.** Odd percentages, months, ids, cursors and patches, and text such as `NULL`, a NUL character and 200 emoji. Each was kept as sent or refused with a 4xx, except that an empty or unknown query parameter is ignored.
- **Callers.** A stranger and a treasurer were refused on the office's routes that were tried. Eight rises at once under one `Idempotency-Key` counted once. Payments from 16 callers at once, and billings and rises among payments, all succeeded.
- **Crashes.** The server was killed during a rise and during a billing. Neither left anything behind, and each retry counted once.
- **Another program.** From psql, the database refused to delete or truncate entries, or to change a stipend alone.
- **Size.** With 1,000 parishes and 5,000 contributions, a billing took about 0.4 s in each of ten years, and a rise 0.5 s. With 205,000 contributions, an enactment took 8 s, a billing 12 s and a rise 11 s, and a payment that arrived during the billing waited for up to 11 s.

### For the owner to decide
Each of these follows the rules as they're written, but could hurt a user. The worst is first.

1. **A mistyped first month can't be put right.** Bill `2072-01` in place of `2027-01`, and it gets 201. Then `2027-01` and `2027-02` get 409 `wrong_month`, and no billing can be removed, so every later charge has the wrong month on it. Should a month far from today's be refused?
2. **A mistyped rise can't be taken back.** A `percent` of 25 in place of 2.5 took a stipend of 31,000 to 38,750 at once, and -20 gets 400. There's no preview, and only the total of the old stipends is returned, so a clerk has to work out and change every post by hand. Should a rise be previewed or approved, as a scheme is?
3. **An approved scheme can take the house of a priest who arrived after it was read.** Read a plan that parts a vacant post from its house, give the post a holder, and enact with that fingerprint. It gets 200, and the priest is flagged `no_house`. A plan doesn't show which posts are occupied. Should it, so that this changes the fingerprint?
4. **An edit from before a rise undoes the rise for that post.** One clerk reads a post at 100, and another raises by 10. The first then sends a `PATCH` with a new holder, along with the `stipend` and `contributions` that they read. It gets 200, and the post is back at 100. A `PATCH` with only the changed fields is safe. Should a stale one be refused?
5. **A dissolved parish's payment can't be corrected on its own statement.** If its cheque bounces after the scheme, the negative payment gets 409 `parish_dissolved`. The clerk has to divide it among the successors by hand. Is that enough?
