# Notes

## Open questions about the spec
1. **Should an upgrade end every staff token?** It doesn't, so one that other staff issued before
   rule 15 still works. Nothing stored says who issued a token, and ending them all would shut out
   honest staff too. README.md says how the admin can find and replace them.

## Rules that must always hold
1. A copy that I've reserved can't be reserved by or sold to anyone else, through any listing.
2. A set that's called complete has exactly one of each volume, all from the same edition.
3. A set's stated condition is that of its worst volume.
4. A set that I've reserved is never changed without my agreement, and I get what I agreed to.
5. When a copy leaves my set, the set is repaired in the way that I chose.
6. Nobody else changes my stock, and only its buyer and seller see a reservation.
7. Others learn no more of my stock and reservations than the market shows. A buyer also sees the
   reports on what they've reserved, and the spares that are proposed to them.
8. A repair never brings a spare below my floor into my set.
9. A set on the market always asks exactly what its copies and my settings give.
10. The price of what I've reserved changes only when I accept, and never rises.
11. Only the seller and I learn of a reduction, and only its seller sees a set's floor, discount and
    `takes_arrivals`.
12. An arrival only joins a set for which I asked that, and never one whose floor it's below.
13. An arrival moves no other copy, and changes at most one set.
14. A set with no copies never takes an arrival.
15. Only the admin can give anyone the powers of staff.
16. No new catalog entry repeats another apart from case and apostrophes, even when two are sent at
    once.

## Other rules
### The owner's decisions
These are settled.
1. **A reserved copy that goes missing, or turns out to be misdescribed,** gets a report, which waits
   beside it. Meanwhile its set is labeled `in_question` and the sale can't go ahead. The buyer is
   shown the repaired set, and accepts it or cancels. A copy that's reserved by itself is treated in
   the same way.
2. **A reservation never ends by itself.** The buyer may cancel at any time, but the seller only after
   seven days. A buyer who cancels and reserves again gets another seven days.
3. **A copy is in at most one set,** and may be on sale by itself as well.
4. **A copy keeps its place when only its condition is corrected.** The set's stated condition follows.
5. **A completion lists the seller's own spares and, apart from those, other sellers' loose copies
   that are on sale.** A repair only uses the seller's own. Another seller's copy counts as loose
   unless it's in a set that's on sale now, so that withdrawn sets and sets on hold aren't given away.
6. **Members may see how much others have added.** The gaps between ids count others' copies, sets and
   reservations, though not whose or which they are. The time that a reservation takes also shows
   roughly how many copies of that work its seller has.
7. **Staff can act as a member.** They're handed the tokens that they issue, so they can sign in as
   any member, and the rules on who may see or change what don't bind them.
8. **Members have no quota** of works, editions or past reservations, and nobody can remove those.
9. **Staff issue the accounts.** Nobody signs up by themselves.
10. **Catalog entries never change.**
11. **A set doesn't take an arrival once its reservation ends.** The arrival passed it over, by rule 4,
    and canceling isn't an arrival, so the seller adds the copy by hand.
12. **A reserved copy doesn't join a set when it's found.** It can't be added by hand either, and it
    would take the set off the market.

### Details
- A gap is filled by the spare in the best condition, and of those the one that was added first. That
  may lower the set's condition, though the spare has to reach the set's `spare_floor`.
- The floor doesn't bind copies that were already in the set, however they're corrected, or those
  that the seller adds or combines by hand. Changing it repairs nothing by itself.
- A copy that turns out to be a volume which its set lacks stays in the set, as that volume.
- A set that has no copies left, once its gaps have been filled, is withdrawn whatever its seller
  chose.
- A repair never changes a set's `price`, only what it asks, and never puts a withdrawn set back on
  sale. A set that has a discount and no copies asks 0.
- A withdrawn set keeps its copies, and is still repaired. They aren't spares until it's broken up.
- A copy arrives when it's added, or corrected from missing to not missing. It then joins a set that
  `takes_arrivals`, as README.md says. A copy that's freed in any other way doesn't.
- An arrival passes over a reserved set, and goes to the next that could take it. A set that's only
  on hold does take it. A reserved copy that's found stays where it is, in its set or loose.
- For an arrival, a set's gaps are its `missing_volumes`, which go by any report. But a reported copy
  keeps its place until its reservation is settled, so an arrival can't take that place.
- A correction can move a copy to another edition of its work. For another work, remove the copy
  and add it again.
- When sets are combined, the one in the path remains, with its own `on_loss`, floor, discount and
  `takes_arrivals`, and stays withdrawn if it was. If both have a volume in the same condition, it
  keeps its own copy.
- A set that's `in_question` can't be combined, since nobody can say which copies are the better. Nor
  can a reserved copy be moved into another set that way. The seller can swap the copy out first.
- A set whose copy is reserved by itself is only on hold. It's repaired if that copy is sold. To get
  it back on sale sooner, the seller can swap the copy out.
- While a set is reserved, its seller may still change its `on_loss`, its floor, `takes_arrivals` and
  its copies' single prices, but not its price or its discount.
- A set whose only copy is reserved by itself and reported missing still has that copy, so it can
  take an arrival of another volume until the reservation is settled.
- Members can't reserve their own stock.
- Reserving anything that isn't on sale gets 409 `unavailable`, whether it's reserved, withdrawn,
  sold or never existed.
- A proposal doesn't hold the spares that it names, so it can change before the buyer answers.
  Accepting it doesn't restart the seven days.
- A proposal's price is the lowest of the price last agreed, what the repaired listing would ask, and
  any reduction. Accepting it never alters the listing's own price, or its seller's `asking_price`.
- A reduction lasts until it's replaced or no report waits, even if the reports change meanwhile. One
  that's made while the proposal has no offer is kept, and applies if an offer appears.
- On a reservation that has ended, a reduction gets 409 `already_ended` from its buyer too, as a sale
  does.
- While a report waits, its set's `copies` and `asking_price` are still those of what was reserved,
  but its `missing_volumes` and its completion go by the report, so that the seller can look for a
  spare.
- A seller takes a report back by correcting the copy to the facts that it was reserved on.
