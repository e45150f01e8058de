# Notes

## Open questions about the spec
1. **What if a reserved copy goes missing, or turns out to be misdescribed?** The spec wants every
   correction to repair the listings, and a reserved set never to change without its buyer. Here the
   seller's report waits beside the copy. Meanwhile its set is labeled `in_question` and the sale
   can't go ahead. The buyer is shown the repaired set, and accepts it or cancels. A copy that's
   reserved by itself is treated in the same way.
2. **How long does a reservation last?** The spec doesn't say. It never ends by itself. The buyer may
   cancel at any time, but the seller only after seven days. If sellers could cancel at once, they
   could change any reserved set. If they never could, a silent buyer would hold their stock forever.
   A buyer who cancels and reserves again gets another seven days, so one who keeps doing that can
   still hold it for good. A wait before reserving the same listing again would hinder that.
3. **Can a copy be in two sets?** Here it's in at most one, and may be on sale by itself as well.
4. **Does a copy lose its place when only its condition is corrected?** Here it doesn't. It's still
   the right volume, so it stays, and the set's stated condition follows.
5. **Whose loose copies would complete a set?** The answer lists the seller's own spares and, apart
   from those, other sellers' loose copies that are on sale. A repair only uses the seller's own.
   Another seller's copy counts as loose unless it's in a set that's on sale now. If the copies of
   withdrawn sets and sets on hold were left out, the answer would give those sets away.
6. **May members see how much others have added?** Ids come from counters that all members share, so
   the gaps between them count others' copies, sets and reservations, though not whose or which they
   are. Here that's accepted. Random ids would hide it, but spares and lists are ordered by id.
   The time that a reservation takes also shows roughly how many copies of that work its seller has.
7. **May staff act as a member?** Staff are handed the tokens that they issue, so they can sign in as
   anyone but the admin, and rules 6 and 7 don't bind them. It does end the member's own token. To
   prevent it, members would need a secret that staff never see.
8. **How much may one member add?** Nothing limits their works, editions or past reservations, and
   nobody can remove those. So a member could fill the disk, or add enough long titles to make every
   search slow. Here members are trusted, since staff add each one. A quota would stop it.

## Rules that must always hold
1. A copy that I've reserved can't be reserved by or sold to anyone else, through any listing.
2. A set that's called complete has exactly one of each volume, all from the same edition.
3. A set's stated condition is that of its worst volume.
4. A set that I've reserved is never changed without my agreement, and I get what I agreed to.
5. When a copy leaves my set, the set is repaired in the way that I chose.
6. Nobody else changes my stock, and only its buyer and seller see a reservation.
7. Others learn no more of my stock and reservations than the market shows. A buyer also sees the
   reports on what they've reserved, and the spares that are proposed to them.

## Other rules
- A gap is filled by the spare in the best condition, and of those the one that was added first. That
  may lower the set's condition.
- A copy that turns out to be a volume which its set lacks stays in the set, as that volume.
- A set that has no copies left, once its gaps have been filled, is withdrawn whatever its seller
  chose.
- A repair never changes a set's price, and never puts a withdrawn set back on sale.
- A withdrawn set keeps its copies, and is still repaired. They aren't spares until it's broken up.
- A spare that arrives later, or a missing copy that's found, doesn't join a set by itself.
- A correction can move a copy to another edition of its work. For another work, remove the copy
  and add it again.
- When sets are combined, the one in the path remains, with its own `on_loss`, and stays withdrawn
  if it was. If both have a volume in the same condition, it keeps its own copy.
- A set that's `in_question` can't be combined, since nobody can say which copies are the better. Nor
  can a reserved copy be moved into another set that way. The seller can swap the copy out first.
- A set whose copy is reserved by itself is only on hold. It's repaired if that copy is sold. To get
  it back on sale sooner, the seller can swap the copy out.
- While a set is reserved, its seller may still change its `on_loss`, and its copies' single prices.
- Members can't reserve their own stock.
- Reserving anything that isn't on sale gets 409 `unavailable`, whether it's reserved, withdrawn,
  sold or never existed.
- A proposal doesn't hold the spares that it names, so it can change before the buyer answers. Its
  price is always the agreed one. Accepting it doesn't restart the seven days.
- While a report waits, its set's `copies` are still those that were reserved, but its
  `missing_volumes` and its completion go by the report, so that the seller can look for a spare.
- A seller takes a report back by correcting the copy to the facts that it was reserved on.
