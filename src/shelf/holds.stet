// Commands that reserve a listing, and that end a reservation.
part of shelf

// Names a book that's offered by itself, or a set.
pub type Listing = book(Int) | set(Int)

pub fn Shelf.hold_on(self, listing: Listing) -> Hold {
  match listing {
    :book(id) => @books.get(id)?.hold else Hold {}
    :set(id) => @sets.get(id)?.hold else Hold {}
  }
}

fn Shelf.buyer_of(self, listing: Listing) -> Int? { @hold_on(listing).buyer_id }

fn Shelf.put_hold(edit self, listing: Listing, hold: Hold) {
  match listing {
    :book(id) => @books[id].hold = hold
    :set(id) => @sets[id].hold = hold
  }
}

fn Shelf.put_reduction(edit self, listing: Listing, reduction: Price?) {
  require @buyer_of(listing) is not none

  @put_hold(listing, Hold { ..@hold_on(listing), reduction })
}

// Returns what a buyer could reserve now, or none if the listing isn't available.
pub fn Shelf.available_terms(self, listing: Listing) -> Terms? {
  claim if result is some(terms) { @has_terms(listing, terms) }

  // Among other things, no listing offers a book that's reserved, whether by itself or in its set.
  claim (result is not none) == @is_on_sale(listing)

  match listing {
    :book(id) => {
      book = try @books.get(id)
      if book.facts.is_missing or @is_reserved(id, book) { none } else { book.terms(id) }
    }
    :set(id) => if @sets.has(id) and @set_status(id) is :available { @set_terms(id) } else { none }
  }
}

// Returns what's offered in place of an earlier hold, which has been released. It's what anyone
// could reserve, but perhaps for less.
pub fn Shelf.terms_after(self, earlier: Hold, listing: Listing) -> Terms? {
  claim if earlier == Hold {} { result == @available_terms(listing) }
  claim (result is not none) == @is_on_sale(listing)
  claim if result is some(terms) {
    @is_itemized(listing, terms.copies) and @has_lowest_price(listing, earlier, terms)
  }

  var terms = try @available_terms(listing)
  if earlier.agreed_price is some(agreed) { terms.price = min(terms.price, agreed) }
  if earlier.reduction is some(reduced) { terms.price = min(terms.price, reduced) }
  terms
}

// The buyer sends the terms that they saw, since a listing may be repaired while they look at it.
fn Shelf.reserve(edit self, listing: Listing, buyer_id: Int, agreed: Terms, earlier: Hold) {
  proved require @is_sound()
  claim if succeeds { @is_sound() and keeps_reserved(old self, self, except: none) }
  claim if succeeds and listing is :set(id) {
    @sets.get(id) is some(set) and set.settings.is_listed
  }

  claim if succeeds { reserves_nothing(old self, self, except: listing) }
  claim if succeeds { keeps_descriptions(old self, self) }
  claim if succeeds {
    leaves_other_sets(old self, self, :reserve(listing, buyer_id, agreed))
  }

  claim if succeeds { keeps_reductions(old self, self, except: none) }
  claim if succeeds { only_frees(self, old self, listing) }
  claim if succeeds { has_same_stock(old self, self) }
  claim succeeds == ((old self).terms_after(earlier, listing) == agreed)
  claim if succeeds { @is_held_on(listing, buyer_id, agreed) }
  claim if succeeds { @has_lowest_price(listing, earlier, agreed) }

  terms = @terms_after(earlier, listing) else fail Refusal.unavailable
  if terms != agreed { fail Refusal.terms_changed }
  @put_hold(listing, Hold { buyer_id, agreed_price: terms.price })
}

fn Listing.covers(self, id: Int, book: Book) -> Bool {
  match self {
    :book(book_id) => id == book_id
    :set(set_id) => book.set_id == set_id
  }
}

// Returns the ids of the listing's books that have a report.
pub fn Shelf.reported_in(self, listing: Listing) -> List<Int> {
  claim every id in result {
    @books.get(id) is some(book) and book.report is not none and listing.covers(id, book)
  }

  claim every id, book in @books {
    if book.report is not none and listing.covers(id, book) { result.has(id) }
  }

  var ids = List<Int>()
  for id, book in @books {
    if book.report is not none and listing.covers(id, book) { ids.push(id) }
  }

  ids.sorted()
}

// Ends a reservation, and makes the corrections and repairs that were waiting for it.
fn Shelf.release(edit self, listing: Listing, buyer_id: Int) {
  proved require @is_sound()
  claim if succeeds {
    @is_sound() and keeps_reserved(old self, self, except: listing)
  }

  claim if succeeds {
    reserves_nothing(old self, self, except: none) and @buyer_of(listing) is none
  }

  claim if succeeds { keeps_descriptions(old self, self) }
  claim if succeeds { keeps_reductions(old self, self, except: listing) }
  claim if succeeds { @hold_on(listing).reduction is none }
  claim if succeeds { repairs_every_set(old self, self) }

  claim if succeeds and (old self).reported_in(listing).is_empty() {
    only_frees(old self, self, listing)
  }

  claim succeeds == ((old self).buyer_of(listing) == buyer_id)
  claim if succeeds { has_same_stock(old self, self) }

  if @buyer_of(listing) != buyer_id { fail Refusal.not_reserved }
  reported = @reported_in(listing)
  @put_hold(listing, Hold {})

  spec freed = self
  vacancies = @restate_all(reported)
  spec opened = self
  proof restating_settles(old self, freed, opened, listing, reported, vacancies)
  proof settling_is_safe(old self, opened, listing)

  @repair_all(vacancies)
  proof mending_repairs(old self, opened, self, vacancies)
}

// Returns the shelf as it would be if the reservation ended. Its `terms_after` are what the buyer
// may accept.
pub fn Shelf.if_released(self, listing: Listing, buyer_id: Int) -> Shelf {
  require @is_sound()

  var trial = copy self
  trial.release(listing, buyer_id)
  trial
}

fn Shelf.accept(edit self, listing: Listing, buyer_id: Int, agreed: Terms) {
  proved require @is_sound()
  claim if succeeds {
    @is_sound() and keeps_reserved(old self, self, except: listing)
  }

  claim if succeeds and listing is :set(id) {
    @sets.get(id) is some(set) and set.settings.is_listed
  }

  claim if succeeds { reserves_nothing(old self, self, except: listing) }
  claim if succeeds { keeps_descriptions(old self, self) }
  claim if succeeds { keeps_reductions(old self, self, except: listing) }
  claim if succeeds { @hold_on(listing).reduction is none }
  claim if succeeds { repairs_every_set(old self, self) }
  claim if succeeds { has_same_stock(old self, self) }
  claim if succeeds { @is_held_on(listing, buyer_id, agreed) }
  claim if succeeds {
    @has_lowest_price(listing, (old self).hold_on(listing), agreed)
  }

  if @reported_in(listing).is_empty() { fail Refusal.nothing_to_accept }
  earlier = @hold_on(listing)
  @release(listing, buyer_id)
  spec repaired = self
  @reserve(listing, buyer_id, agreed, earlier)
  proof reserving_keeps_repairs(old self, repaired, self, listing)
}

fn Shelf.reduce(edit self, listing: Listing, buyer_id: Int, price: Price) {
  proved require @is_sound()
  claim if succeeds { @is_sound() and keeps_reserved(old self, self, except: none) }
  claim if succeeds { reserves_nothing(old self, self, except: none) }
  claim if succeeds { keeps_descriptions(old self, self) }
  claim if succeeds {
    leaves_other_sets(old self, self, :reduce(listing, buyer_id, price))
  }

  claim if succeeds { has_same_stock(old self, self) }
  claim if succeeds {
    tracks_reductions(old self, self, :reduce(listing, buyer_id, price))
  }

  claim succeeds == (old self).may_reduce(listing, buyer_id, price)

  hold = @hold_on(listing)
  if hold.buyer_id != buyer_id { fail Refusal.not_reserved }
  if @reported_in(listing).is_empty() { fail Refusal.nothing_to_accept }
  if hold.agreed_price is some(agreed) and price > agreed { fail Refusal.above_agreed_price }
  @put_reduction(listing, price)
}

fn Shelf.sell_reserved(edit self, listing: Listing, buyer_id: Int) {
  proved require @is_sound()
  claim if succeeds {
    @is_sound() and keeps_reserved(old self, self, except: listing)
  }

  claim if succeeds { reserves_nothing(old self, self, except: none) }
  claim if succeeds { keeps_reductions(old self, self, except: listing) }
  claim if succeeds { @hold_on(listing).reduction is none }
  claim if succeeds { keeps_descriptions(old self, self) }
  claim if succeeds and listing is :set(id) { leaves_other_sets(old self, self, :sell_set(id)) }
  claim if succeeds and listing is :book(_) { repairs_every_set(old self, self) }
  claim succeeds == (old self).is_ready_for(listing, buyer_id)
  claim if succeeds {
    accounts_for_stock(old self, self, :sell_reserved(listing, buyer_id))
  }

  if not @reported_in(listing).is_empty() { fail Refusal.awaits_buyer }
  @release(listing, buyer_id)
  prove only_frees(old self, self, listing)
  prove if listing is :book(id) { @books.get(id) is some(book) and not @is_held(book) }
  match listing {
    :book(id) => {
      spec freed = self
      prove if (old self).is_ready_for(listing, buyer_id) {
        (old @books).get(id) is some(book) and not book.facts.is_missing
      }

      @sell_book(id)
      proof freeing_keeps_repairs(old self, freed, self, id)
    }
    :set(id) => {
      prove @books == old @books
      prove @sets.get(id) is some(set) and set.hold.buyer_id is none
      prove not @has_reserved_part(id)
      prove @is_empty_set(id) == (old self).is_empty_set(id)
      @sell_set(id)
    }
  }
}
