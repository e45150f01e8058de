# Notes
README.md explains the terms that are used here.

## Rules that must always hold
1. A copy that I've reserved can't be reserved by or sold to anyone else, through any listing.
2. A set that's called complete has exactly one of each volume, all from the same edition.
3. A set's stated condition is that of its worst volume.
4. A set that I've reserved is never changed without my agreement, and I get what I agreed to. The
   price of anything that I've reserved changes only when I accept, and never rises.
5. When a copy leaves my set, the set is repaired in the way that I chose.
6. Nobody else changes my stock.
7. Others learn no more of my stock and reservations than the market shows. Only its buyer and seller
   see a reservation or its reduction, and only its seller sees a set's floor, discount and
   `takes_arrivals`. A buyer also sees the reports on what they've reserved, and the spares that are
   proposed to them.
8. No repair or arrival brings a copy that's below my floor into my set.
9. A set on the market always asks exactly what its copies and my settings give.
10. An arrival only joins a set for which I asked that, and never one with no copies. It moves no
    other copy, and changes at most one set.
11. Only the admin can give anyone the powers of staff.
12. No new catalog entry repeats another apart from case and apostrophes, even when two are sent at
    once.

The owner has accepted the exceptions to rules 6 and 7 that are among README.md's warnings.

## Other rules
### Copies and sets
- A correction can move a copy to another edition of its work. For another work, remove the copy and
  add it again.
- A withdrawn set keeps its copies, so they aren't spares until it's broken up.
- A set that has a discount and no copies asks 0.
- When sets are combined, the one in the path stays withdrawn if it was. If both have a volume in the
  same condition, it keeps its own copy.
- A set that's `in_question` can't be combined, since nobody can say which copies are the better. Nor
  can a reserved copy be moved into another set that way.
- The seller can swap a copy that's reserved by itself out of its set. That ends the set's hold, and
  lets it be combined.

### Repairs and arrivals
- A copy keeps its place when only its condition is corrected. One that turns out to be a volume which
  its set lacks stays too, as that volume.
- Of equally good spares, a repair uses the one that was added first. A spare may lower the set's
  condition.
- A withdrawn set is still repaired, but a repair never puts it back on sale.
- The floor doesn't bind copies that the seller adds or combines by hand, and changing it starts no
  repair.
- A set that's on hold takes arrivals. Its gaps are its `missing_volumes`, but it doesn't count as
  empty while it has a reserved copy, even one that's reported missing.
- A set that an arrival passed over because it was reserved doesn't take that copy once the
  reservation ends. The seller adds it by hand.

### Reservations
- Members can't reserve their own stock, and a reserved copy can't be added to a set by hand.
- Reserving anything that isn't on sale gets 409 `unavailable`, whether it's reserved, withdrawn,
  sold or never existed.
- A reservation never ends by itself, and its seven days count from when it was made. Once it has
  ended, either party gets 409 `already_ended` for any change to it.
- While a set is reserved, its seller may still change its `on_loss`, its floor, `takes_arrivals` and
  its copies' single prices.
- While a report waits, its set's `copies` and `asking_price` are still those of what was reserved,
  but its completion goes by the report, so that the seller can look for a spare.
- A seller takes a report back by correcting the copy to the facts that it was reserved on.
- A proposal doesn't hold the spares that it names, so it can change before the buyer answers.
- A reduction that's made while the proposal has no offer is kept, and applies if an offer appears.
