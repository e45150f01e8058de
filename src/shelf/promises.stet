// The terms in which the claims are written. None of this runs.
part of shelf

// Each book that's in the set on one shelf is in it on the other, with the same facts.
spec fn has_books_of(one: Shelf, other: Shelf, set_id: Int) -> Bool {
  every id, book in one.books {
    if book.set_id == set_id {
      other.books.get(id) is some(same) and same.set_id == set_id and same.facts == book.facts
    }
  }
}

// A buyer has reserved the book, by itself or in its set.
spec fn Shelf.is_held(self, book: Book) -> Bool {
  book.hold.buyer_id is not none
    or (book.set_id is some(id) and @sets.get(id) is some(set) and set.hold.buyer_id is not none)
}

spec fn is_same_deal(was: Hold, now: Hold) -> Bool {
  now.buyer_id == was.buyer_id and now.agreed_price == was.agreed_price
}

// The set has the same books, with the same facts, at the same price and for the same buyer.
spec fn keeps_set(before: Shelf, after: Shelf, id: Int) -> Bool {
  before.sets.get(id) is some(was)
    and after.sets.get(id) is some(now)
    and now == BookSet { ..was, settings: now.settings, hold: now.hold }
    and now.settings == Settings {
      ..was.settings,
      on_loss: now.settings.on_loss,
      spare_floor: now.settings.spare_floor,
      takes_arrivals: now.settings.takes_arrivals,
    }
    and is_same_deal(was.hold, now.hold)
    and has_books_of(before, after, id)
    and has_books_of(after, before, id)
}

// The book has the same facts, at the same price and for the same buyer.
spec fn keeps_book(before: Shelf, after: Shelf, id: Int) -> Bool {
  before.books.get(id) is some(was)
    and after.books.get(id) is some(now)
    and now.facts == was.facts
    and now.price == was.price
    and is_same_deal(was.hold, now.hold)
}

// All that was reserved is kept as it was, apart from one listing if that's given.
spec fn keeps_reserved(before: Shelf, after: Shelf, except: Listing?) -> Bool {
  keeps_sets = every id, set in before.sets {
    if set.hold.buyer_id is not none and except != Listing.set(id) { keeps_set(before, after, id) }
  }

  keeps_sets and every id, book in before.books {
    if book.hold.buyer_id is not none and except != Listing.book(id) {
      keeps_book(before, after, id)
    }
  }
}

// No reservation is made, ended or changed, and nor is any reduction.
spec fn keeps_deals(before: Shelf, after: Shelf) -> Bool {
  keeps_reserved(before, after, except: none)
    and reserves_nothing(before, after, except: none)
    and keeps_reductions(before, after, except: none)
}

// What has to hold when a seller only sells, removes or rearranges stock.
spec fn keeps_deals_and_descriptions(before: Shelf, after: Shelf) -> Bool {
  keeps_deals(before, after) and keeps_descriptions(before, after)
}

// The listing has no buyer now, and the books and sets are otherwise as they were.
spec fn only_frees(before: Shelf, after: Shelf, listing: Listing) -> Bool {
  keeps_sets = every id, set in before.sets {
    after.sets.get(id) == if listing == :set(id) { BookSet { ..set, hold: Hold {} } } else { set }
  }

  keeps_sets and every id, book in before.books {
    after.books.get(id) == if listing == :book(id) { Book { ..book, hold: Hold {} } } else { book }
  }
}

// The reservation that a command cancels, sells or agrees afresh.
spec fn Command.settles(self) -> Listing? {
  match self {
    :release(listing, _) | :accept(listing, _, _) | :sell_reserved(listing, _) => listing
    else => none
  }
}

// The items are exactly the listing's books, as the shelf has them.
spec fn Shelf.is_itemized(self, listing: Listing, items: [Item]) -> Bool {
  has_no_others = every item in items {
    items.count(each => each.id == item.id) == 1
      and @books.get(item.id) is some(book)
      and listing.covers(item.id, book)
      and item.edition_id == book.facts.edition_id
      and item.volume == book.facts.volume
      and item.condition == book.facts.condition
  }

  has_no_others and every id, book in @books {
    if listing.covers(id, book) {
      any item in items { item.id == id }
    }
  }
}

spec fn Shelf.has_terms(self, listing: Listing, terms: Terms) -> Bool {
  @is_itemized(listing, terms.copies)
    and @asks(listing, terms.copies.size) is some(asked)
    and terms.price == asked
}

// The buyer has reserved exactly these copies, at this price.
spec fn Shelf.is_held_on(self, listing: Listing, buyer_id: Int, terms: Terms) -> Bool {
  @is_itemized(listing, terms.copies)
    and @hold_on(listing).buyer_id == buyer_id
    and @hold_on(listing).agreed_price == terms.price
}

// One of the set's books is this volume, and no other is that volume.
spec fn Shelf.has_exactly_one(self, set_id: Int, volume: Int) -> Bool {
  any id, book in @books {
    book.set_id == set_id and book.facts.volume == volume and every other_id, other in @books {
      if other.set_id == set_id and other.facts.volume == volume { other_id == id }
    }
  }
}

// What the seller last said of the book. The code has its own `latest_facts`, so that one slip
// can't change both.
spec fn Book.last_word(self) -> Facts { @report?.value else @facts }

// The seller's last word is that the book is this volume, and isn't missing.
spec fn Book.is_known_as(self, edition_id: Int, volume: Int) -> Bool {
  facts = @last_word()
  facts.edition_id == edition_id and facts.volume == volume and not facts.is_missing
}

// The edition has this volume, and for all that the seller now knows, the set doesn't.
spec fn Shelf.lacks(self, set_id: Int, volume: Int) -> Bool {
  @sets.get(set_id) is some(set) and 1 <= volume <= set.volume_count and every _, book in @books {
    book.set_id != set_id or not book.is_known_as(set.edition_id, volume)
  }
}

// Leaving the floor aside, the book is free to become this volume of the set.
spec fn Book.may_join_as(self, set: BookSet, volume: Int) -> Bool {
  @set_id is none
    and @hold.buyer_id is none
    and not @facts.is_missing
    and @facts.edition_id == set.edition_id
    and @facts.volume == volume
}

spec fn Book.is_spare_for(self, set: BookSet, volume: Int) -> Bool {
  @may_join_as(set, volume)
    and if set.settings.spare_floor is some(floor) { @facts.condition.rank >= floor.rank }
}

// Each book has the price and the latest facts that its seller last gave it.
spec fn records_descriptions(before: Shelf, after: Shelf, command: Command) -> Bool {
  every id, now in after.books {
    if command is :add_book(named, facts, price) | :edit_book(named, facts, price) and named == id {
      now.is_described_as(facts, price)
    } else {
      before.books.get(id) is some(was) and now.is_described_as(was.last_word(), was.price)
    }
  }
}

spec fn keeps_descriptions(before: Shelf, after: Shelf) -> Bool {
  every id, now in after.books {
    before.books.get(id) is some(was) and now.is_described_as(was.last_word(), was.price)
  }
}

spec fn Book.is_described_as(self, facts: Facts, price: Price?) -> Bool {
  @last_word() == facts and @price == price
}

// ## What's on sale

// A book is on sale if it has a price and isn't missing, and a set if it isn't withdrawn, unless a
// reservation overlaps it.
spec fn Shelf.is_on_sale(self, listing: Listing) -> Bool {
  is_offered = match listing {
    :book(id) =>
      @books.get(id) is some(book) and book.price is not none and not book.facts.is_missing
    :set(id) => @sets.get(id) is some(set) and set.settings.is_listed and set.hold.buyer_id is none
  }

  is_offered and every id, book in @books {
    if listing.covers(id, book) {
      book.hold.buyer_id is none
        and every set_id, set in @sets { book.set_id != set_id or set.hold.buyer_id is none }
    }
  }
}

// The market's SQL looks for reserved sets among the listed ones.
spec fn Shelf.lists_reserved_sets(self) -> Bool {
  every _, set in @sets { set.hold.buyer_id is none or set.settings.is_listed }
}

// Nothing has a buyer that it didn't have before, apart from one listing if that's given.
spec fn reserves_nothing(before: Shelf, after: Shelf, except: Listing?) -> Bool {
  reserves_no_set = every id, set in after.sets {
    set.hold.buyer_id is none
      or except == Listing.set(id)
      or before.buyer_of(:set(id)) == set.hold.buyer_id
  }

  reserves_no_set and every id, book in after.books {
    book.hold.buyer_id is none
      or except == Listing.book(id)
      or before.buyer_of(:book(id)) == book.hold.buyer_id
  }
}

// The listing that a command reserves, or agrees afresh.
spec fn Command.reserves(self) -> Listing? {
  if self is :reserve(listing, _, _) | :accept(listing, _, _) { listing } else { none }
}

// ## Prices

// What the set asks when it has this many books.
spec fn BookSet.asks(self, copies: Int) -> Int {
  opaque
  if @settings.broken_discount is some(discount) and copies < @volume_count {
    (@settings.price * copies * (100 - discount)).floor_div(@volume_count * 100)
  } else {
    @settings.price
  }
}

spec fn Shelf.asks(self, listing: Listing, copies: Int) -> Int? {
  match listing {
    :book(id) => if @books.get(id)?.price is some(price) { some(price) } else { none }
    :set(id) => if @sets.get(id) is some(set) { some(set.asks(copies)) } else { none }
  }
}

// The price is the lowest of what the listing asks, what was agreed before and any reduction.
spec fn Shelf.has_lowest_price(self, listing: Listing, earlier: Hold, terms: Terms) -> Bool {
  @asks(listing, terms.copies.size) is some(asked)
    and (terms.price == asked
      or earlier.agreed_price == terms.price
      or earlier.reduction == terms.price)
    and terms.price <= asked
    and terms.price <= (earlier.agreed_price else asked)
    and terms.price <= (earlier.reduction else asked)
}

spec fn honors_prices(before: Shelf, after: Shelf, command: Command) -> Bool {
  every listing: Listing {
    if before.hold_on(listing).agreed_price is some(was)
        and after.hold_on(listing).agreed_price is some(now) {
      now == was or (now < was and command is :accept(accepted, _, _) and accepted == listing)
    }
  }
}

spec fn Shelf.has_report(self, listing: Listing) -> Bool {
  any id, book in @books { listing.covers(id, book) and book.report is not none }
}

spec fn Shelf.may_reduce(self, listing: Listing, buyer_id: Int, price: Price) -> Bool {
  @buyer_of(listing) == buyer_id
    and @has_report(listing)
    and @hold_on(listing).agreed_price is some(agreed)
    and price <= agreed
}

spec fn keeps_reductions(before: Shelf, after: Shelf, except: Listing?) -> Bool {
  every listing: Listing {
    except == listing or after.hold_on(listing).reduction == before.hold_on(listing).reduction
  }
}

spec fn tracks_reductions(before: Shelf, after: Shelf, command: Command) -> Bool {
  every listing: Listing {
    is_taken_back = command is :edit_book(id, _, _)
      and before.books.get(id) is some(book)
      and listing.covers(id, book)
      and not after.has_report(listing)
    now = after.hold_on(listing).reduction
    if command is :reduce(reduced, _, price) and reduced == listing {
      now == price
    } else if command.settles() == listing or is_taken_back {
      now is none
    } else {
      now == before.hold_on(listing).reduction
    }
  }
}

// ## Combining

// For all that the seller now knows, the set has this volume, in this condition or a better one.
spec fn Shelf.has_as_good(self, set_id: Int, facts: Facts) -> Bool {
  any _, book in @books {
    book.set_id == set_id
      and book.is_known_as(facts.edition_id, facts.volume)
      and book.last_word().condition.rank >= facts.condition.rank
  }
}

// The set that remains is made of the two sets' books, and has the best of each volume.
spec fn keeps_best_of_both(before: Shelf, after: Shelf, set_id: Int, other_id: Int) -> Bool {
  has_no_others = every id, now in after.books {
    now.set_id != set_id or before.is_member(id, set_id) or before.is_member(id, other_id)
  }

  has_no_others and every _, was in before.books {
    facts = was.last_word()
    if (was.set_id == set_id or was.set_id == other_id)
        and before.sets.get(set_id) is some(set)
        and set.suits(facts) {
      after.has_as_good(set_id, facts)
    }
  }
}

spec fn only_reprices(before: Shelf, after: Shelf, set_id: Int, price: Price) -> Bool {
  before.sets.get(set_id) is some(was)
    and after.sets.get(set_id) == BookSet { ..was, settings: Settings { ..was.settings, price } }
}

// ## Sales

// The buyer has reserved the listing, it has a book, and none of its books is missing or reported.
spec fn Shelf.is_ready_for(self, listing: Listing, buyer_id: Int) -> Bool {
  has_a_book = any id, book in @books { listing.covers(id, book) }
  @buyer_of(listing) == buyer_id and has_a_book and every id, book in @books {
    if listing.covers(id, book) { book.report is none and not book.facts.is_missing }
  }
}

// Whether the command sells or removes this book.
spec fn Command.takes(self, id: Int, book: Book) -> Bool {
  match self {
    :sell_book(taken_id) | :remove_book(taken_id) | :sell_reserved(:book(taken_id), _) =>
      id == taken_id
    :sell_set(set_id) | :sell_reserved(:set(set_id), _) => book.set_id == set_id
    else => false
  }
}

// Whether the command sells this set, breaks it up or merges it into another.
spec fn Command.ends(self, set_id: Int) -> Bool {
  self is :sell_set(id) | :sell_reserved(:set(id), _) | :break_up_set(id) | :combine_sets(_, id, _)
    and id == set_id
}

spec fn has_same_stock(before: Shelf, after: Shelf) -> Bool {
  every id: Int {
    after.books.has(id) == before.books.has(id) and after.sets.has(id) == before.sets.has(id)
  }
}

// The books and sets that left the shelf are just those that the command names, and so are any that
// arrived.
spec fn accounts_for_stock(before: Shelf, after: Shelf, command: Command) -> Bool {
  counts_books = every id: Int {
    after.books.has(id) == match before.books.get(id) {
      some(book) => not command.takes(id, book)
      none => command is :add_book(new_id, _, _) and new_id == id
    }
  }

  counts_books and every id: Int {
    after.sets.has(id)
      == if before.sets.has(id) {
        not command.ends(id)
      } else {
        command is :add_set(new_id, _, _, _, _) and new_id == id
      }
  }
}
