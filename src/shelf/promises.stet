// The terms in which the claims are written. None of this runs.
part of shelf

// Each book that's in the set on one shelf is in it on the other, with the same facts.
spec fn has_books_of(one: Shelf, other: Shelf, set_id: Int) -> Bool {
  every id, book in one.books {
    if book.set_id == set_id {
      other.books.get(id) is some(same) and same.set_id == set_id and same.facts == book.facts
    }
  }
}

// The set has the same books, with the same facts, at the same price and for the same buyer.
spec fn keeps_set(before: Shelf, after: Shelf, id: Int) -> Bool {
  before.sets.get(id) is some(was)
    and after.sets.get(id) is some(now)
    and now == BookSet { ..was, on_loss: now.on_loss }
    and has_books_of(before, after, id)
    and has_books_of(after, before, id)
}

// The book has the same facts, at the same price and for the same buyer.
spec fn keeps_book(before: Shelf, after: Shelf, id: Int) -> Bool {
  before.books.get(id) is some(was)
    and after.books.get(id) is some(now)
    and now.facts == was.facts
    and now.price == was.price
    and now.buyer_id == was.buyer_id
}

// All that was reserved is kept as it was, apart from one listing if that's given.
spec fn keeps_reserved(before: Shelf, after: Shelf, except: Listing?) -> Bool {
  keeps_sets = every id, set in before.sets {
    if set.buyer_id is not none and except != Listing.set(id) { keeps_set(before, after, id) }
  }

  keeps_sets and every id, book in before.books {
    if book.buyer_id is not none and except != Listing.book(id) { keeps_book(before, after, id) }
  }
}

// The reservation that a command cancels, sells or agrees afresh.
spec fn Command.settles(self) -> Listing? {
  match self {
    :release(listing, _) | :accept(listing, _, _) | :sell_reserved(listing, _) => listing
    else => none
  }
}

// The items are exactly the listing's books, as the shelf has them.
spec fn Shelf.is_itemized(self, listing: Listing, items: [Item]) -> Bool {
  has_no_others = every item in items {
    items.count(each => each.id == item.id) == 1
      and @books.get(item.id) is some(book)
      and listing.covers(item.id, book)
      and item.edition_id == book.facts.edition_id
      and item.volume == book.facts.volume
      and item.condition == book.facts.condition
  }

  has_no_others and every id, book in @books {
    if listing.covers(id, book) {
      any item in items { item.id == id }
    }
  }
}

spec fn Shelf.has_terms(self, listing: Listing, terms: Terms) -> Bool {
  @is_itemized(listing, terms.copies) and match listing {
    :book(id) => @books.get(id) is some(book) and book.price == terms.price
    :set(id) => @sets.get(id) is some(set) and set.price == terms.price
  }
}

// One of the set's books is this volume, and no other is that volume.
spec fn Shelf.has_exactly_one(self, set_id: Int, volume: Int) -> Bool {
  any id, book in @books {
    book.set_id == set_id and book.facts.volume == volume and every other_id, other in @books {
      if other.set_id == set_id and other.facts.volume == volume { other_id == id }
    }
  }
}

spec fn Book.is_spare_for(self, set: BookSet, volume: Int) -> Bool {
  @set_id is none
    and @buyer_id is none
    and not @facts.is_missing
    and @facts.edition_id == set.edition_id
    and @facts.volume == volume
}
