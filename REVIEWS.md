# Reviews
The owner has settled every point below. README.md and NOTES.md say what holds today.

## 2027-01-09, at aa60fc6
**No bug found.**

### What was tried
All of it went over HTTP, to builds of this commit that shared one Postgres database.
- About 48,000 random requests, each compared with a new model of README.md's and NOTES.md's rules.
  Stock, the market, reservations, proposals and completions always agreed with it.
- Odd text, numbers, nulls and query strings, and a stranger calling the routes on someone's stock
  and reservation. Nothing panicked or leaked.
- Up to 32 callers at once on two servers: arrivals, reservations, one idempotency key, edits that
  race an arrival, and a sale that races a cancellation and a report. No change was lost or doubled.
- 17 `kill -9`s during 900 arrivals, which were retried with their keys. Each was saved once.
- 2,000 copies and a 500-volume set, with 500 reports, 500 single reservations and 150 canceled ones,
  also beside 250,000 other sets and 750,000 copies. The slowest timed request took a second.

### For the owner to decide
Each of these follows the ticket or NOTES.md, but could hurt a user. Unless it says otherwise, Ann has
the ticket's set: volumes 1 and 2 of 3, at 60000, with floor `good`, discount 25 and `takes_arrivals`.
1. **A sold-out set still takes arrivals, and can cost a live set its spare.** Ann sells both copies
   singly, which leaves the set empty and withdrawn. She also has a complete `fill_or_withdraw` set.
   She adds a volume 3 as a spare, and the empty set takes it. When the complete set's volume 3 sells,
   that set is withdrawn, and its completion shows no spare. Should an empty set take arrivals?
2. **A set stays broken after a reservation, with its volume on the shelf** (NOTES.md, questions 1
   and 2). Bo reserves the set, Ann adds volume 3, and Bo cancels. The copy stays loose, and the set
   goes back on sale incomplete, at 30000. It ends the same way if the copy is found while it's
   reserved, or if it's added while a reserved volume 3 that's reported missing has that place.
3. **Correcting a mistyped arrival can withdraw the set.** With `withdraw`, Ann enters a volume 2 as
   volume 3, and it completes the set. She corrects it. The set is as it was before, but withdrawn.
4. **An arrival can give a volume away.** Ann has no discount, and prices her two volumes at 5000. She
   adds volume 3 at 9000, and Bo can at once reserve all three for 5000, which she can't cancel for
   seven days.
5. **The floor doesn't catch a misgraded arrival.** Ann adds a `good` volume 3, and corrects it to
   `poor`. It stays, and the set is `complete` and `poor` at 60000 (decision 4).
6. **Two settled decisions work as NOTES.md warns.** A buyer who cancels and reserves again gets
   another seven days (2). Staff who issue a seller's token can then use it as the seller (7).

### Smaller things
- A 500-volume set's terms take 37 KB, but 70 KB when they're indented by four spaces. Reserving it
  with that body gets 413.
- A search for `οδυσσευς` doesn't find `ΟΔΥΣΣΕΥΣ`, because of the final sigma, though searches
  otherwise ignored case.

## 2027-01-09, at e15b396
**No bug found.** This second review looked where the first didn't.

### What was tried
All of it went over HTTP, to builds that shared one Postgres.
- **Upgrades** from the builds at 7ce5687, 5dcfd90 and 0430117, each with 32 open reservations and 24
  waiting reports. Every view stayed the same, apart from the `missing_volumes` that 8a5ea40 mended.
  Each reservation was then sold at the right price, or canceled if it had no offer.
- **A failing database.** 1,094 of its connections were cut, some around a commit, during 160 whole
  deals that were retried with their keys. Each step was saved once. Also `pg_dump` and a restore while
  a report and a reduction waited, and 15 kills at startup, partway through the migrations in all but
  one, each followed by three servers starting at once.
- **Other races,** on two servers, 150 times each: two buyers accepting the same spare as it's sold
  and reserved, and two sets being combined into each other as one is reserved. Just one caller won
  each time. The limits of 2,000 copies and 1,000 reservations also held against 30 or more callers.
- **Paging** of every list, also while its rows were sold, on another server and after a restart.
  Also one idempotency key from two callers and on two routes, either side of `firm_until`, and
  README.md's example.
- **Size.** With a seller of 100,000 works, 300,000 copies and 300,000 past reservations, no request
  took over 0.3 s. Pages of 100 sets or reservations of 500 volumes each (3.4 MB) took up to 0.4 s. 32
  callers could edit a shelf of four such sets at once.

### For the owner to decide
Each of these follows the tickets or NOTES.md, but could hurt a user.
1. **A buyer can get a complete set cheaply by buying it in two parts.** Take the ticket's case 1: the
   set is complete at 60000 with discount 25, and its volume 3 is also on sale at 9000. Bo buys that
   copy, and the set then asks 30000. He buys the set, and has all three volumes for 39000. Ann could
   have withdrawn the set after the first sale, but nothing warns her.
2. **Correcting two swapped volume numbers can break or withdraw a complete set.** Ann entered volumes
   1 and 2 the wrong way round, and has to correct them one at a time. The first leaves the set, as a
   repeat. With `relabel`, the set ends on sale incomplete, at 30000 in place of 60000, with that copy
   loose, even if it takes arrivals. With `withdraw` or `fill_or_withdraw` it ends withdrawn. Only
   `fill_or_relabel` leaves it as it was.
3. **A copy that's reserved by itself can't be repriced when it turns out to be worth more.** Bo
   reserves a reprint at 500, and Ann finds that it's the first edition. If she says so, Bo is offered
   it at 500, and she can't cancel for seven days (rule 10, and decision 2).
4. **Replacing a staff member's token doesn't shut them out.** Sam adds another staff account, named
   "Ann", and issues its token. That still works once his own is replaced. No route lists the accounts
   or shows a role, so the admin can't tell it from a member. Decision 7 trusts staff, but should that
   outlast their leaving?
5. **A sale over the counter leaves no record,** though README.md says that the route "records" it.
   The copy or set is just gone, so a sale of the wrong id can't be looked up or undone.

### Smaller things
- A search has to be one exact piece of the title or of the author. `Gulliver's` misses
  `Gulliver’s Travels`, `Bronte` misses `Brontë`, and `eyre brontë` finds nothing. The catalog then
  accepts `jane eyre` beside `Jane Eyre`, for good, and completions don't cross between the two.
- Unrelated members' writes sometimes get 503, to be retried. With sellers and buyers in pairs, all
  sending without a pause, that was none of the requests for 4 pairs, 0.2% for 16, and up to 1.3% for
  64. Nothing was lost.
- `GET /healthz` answers 200 while the database can't be reached, and other requests get 503.
- The build at 0430117 still starts on today's database, and then ignores `takes_arrivals`, as
  README.md warns. The setting itself survives that build's edits.
