# Reviews

## 2027-01-09, at aa60fc6
**No bug found.**

### What was tried
All of it went over HTTP, to builds of this commit that shared one Postgres database.
- About 48,000 random requests, each compared with a new model of README.md's and NOTES.md's rules.
  Stock, the market, reservations, proposals and completions always agreed with it.
- Odd text, numbers, nulls and query strings, and a stranger calling the routes on someone's stock
  and reservation. Nothing panicked or leaked.
- Up to 32 callers at once on two servers: arrivals, reservations, one idempotency key, edits that
  race an arrival, and a sale that races a cancellation and a report. No change was lost or doubled.
- 17 `kill -9`s during 900 arrivals, which were retried with their keys. Each was saved once.
- 2,000 copies and a 500-volume set, with 500 reports, 500 single reservations and 150 canceled ones,
  also beside 250,000 other sets and 750,000 copies. The slowest timed request took a second.

### For the owner to decide
Each of these follows the ticket or NOTES.md, but could hurt a user. Unless it says otherwise, Ann has
the ticket's set: volumes 1 and 2 of 3, at 60000, with floor `good`, discount 25 and `takes_arrivals`.
1. **A sold-out set still takes arrivals, and can cost a live set its spare.** Ann sells both copies
   singly, which leaves the set empty and withdrawn. She also has a complete `fill_or_withdraw` set.
   She adds a volume 3 as a spare, and the empty set takes it. When the complete set's volume 3 sells,
   that set is withdrawn, and its completion shows no spare. Should an empty set take arrivals?
2. **A set stays broken after a reservation, with its volume on the shelf** (NOTES.md, questions 1
   and 2). Bo reserves the set, Ann adds volume 3, and Bo cancels. The copy stays loose, and the set
   goes back on sale incomplete, at 30000. It ends the same way if the copy is found while it's
   reserved, or if it's added while a reserved volume 3 that's reported missing has that place.
3. **Correcting a mistyped arrival can withdraw the set.** With `withdraw`, Ann enters a volume 2 as
   volume 3, and it completes the set. She corrects it. The set is as it was before, but withdrawn.
4. **An arrival can give a volume away.** Ann has no discount, and prices her two volumes at 5000. She
   adds volume 3 at 9000, and Bo can at once reserve all three for 5000, which she can't cancel for
   seven days.
5. **The floor doesn't catch a misgraded arrival.** Ann adds a `good` volume 3, and corrects it to
   `poor`. It stays, and the set is `complete` and `poor` at 60000 (decision 4).
6. **Two settled decisions work as NOTES.md warns.** A buyer who cancels and reserves again gets
   another seven days (2). Staff who issue a seller's token can then use it as the seller (7).

### Smaller things
- A 500-volume set's terms take 37 KB, but 70 KB when they're indented by four spaces. Reserving it
  with that body gets 413.
- A search for `οδυσσευς` doesn't find `ΟΔΥΣΣΕΥΣ`, because of the final sigma, though searches
  otherwise ignored case.
