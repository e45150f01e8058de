// The terms in which the claims about reservations are written. None of this runs.
part of shelf

// Each book that's in the set on one shelf is in it on the other, with the same facts.
spec fn has_books_of(one: Shelf, other: Shelf, set_id: Int) -> Bool {
  every id, book in one.books {
    if book.set_id == set_id {
      other.books.get(id) is some(same) and same.set_id == set_id and same.facts == book.facts
    }
  }
}

// The set has the same books, with the same facts, at the same price and for the same buyer.
spec fn keeps_set(before: Shelf, after: Shelf, id: Int) -> Bool {
  before.sets.get(id) is some(was)
    and after.sets.get(id) is some(now)
    and now == BookSet { ..was, on_loss: now.on_loss }
    and has_books_of(before, after, id)
    and has_books_of(after, before, id)
}

// The book has the same facts, at the same price and for the same buyer.
spec fn keeps_book(before: Shelf, after: Shelf, id: Int) -> Bool {
  before.books.get(id) is some(was)
    and after.books.get(id) is some(now)
    and now.facts == was.facts
    and now.price == was.price
    and now.buyer_id == was.buyer_id
}

// All that was reserved is kept as it was, apart from one listing if that's given.
spec fn keeps_reserved(before: Shelf, after: Shelf, except: Listing?) -> Bool {
  keeps_sets = every id, set in before.sets {
    if set.buyer_id is not none and except != Listing.set(id) { keeps_set(before, after, id) }
  }

  keeps_sets and every id, book in before.books {
    if book.buyer_id is not none and except != Listing.book(id) { keeps_book(before, after, id) }
  }
}

// The reservation that a command cancels, sells or agrees afresh.
spec fn Command.settles(self) -> Listing? {
  match self {
    :release(listing, _) | :accept(listing, _, _) | :sell_reserved(listing, _) => listing
    else => none
  }
}
