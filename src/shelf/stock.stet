// Commands on single books.
part of shelf

fn Shelf.add_book(edit self, id: Int, facts: Facts, price: Price?) {
  proved require @is_sound()
  claim if succeeds { @is_sound() and keeps_deals(old self, self) }
  claim if succeeds {
    records_descriptions(old self, self, :add_book(id, facts, price))
  }

  claim if succeeds {
    houses_arrival(old self, self, id) and moves_only(old self, self, id)
  }

  claim if succeeds {
    accounts_for_stock(old self, self, :add_book(id, facts, price))
  }

  if @books.has(id) { panic("a new book's id is already in use") }
  if @books.size >= max_books { fail Refusal.shelf_full }
  @books[id] = Book { facts, price }
  spec added = self
  @place_arrival(id)
  proof home_ignores_loose_book(old self, added, id, facts, @books[id].set_id)
}

fn Shelf.edit_book(edit self, id: Int, facts: Facts, price: Price?) {
  proved require @is_sound()
  claim if succeeds { @is_sound() and keeps_reserved(old self, self, except: none) }
  claim if succeeds { reserves_nothing(old self, self, except: none) }
  claim if succeeds {
    tracks_reductions(old self, self, :edit_book(id, facts, price))
  }

  claim if succeeds {
    records_descriptions(old self, self, :edit_book(id, facts, price))
  }

  spec is_found = Command.edit_book(id, facts, price).arrival(old self) is not none
  claim if succeeds and is_found {
    houses_arrival(old self, self, id) and moves_only(old self, self, id)
  }

  claim if succeeds and not is_found { repairs_every_set(old self, self) }
  claim if succeeds { has_same_stock(old self, self) }

  @reprice(id, price)
  if @reserved_as(id, @books[id]) is some(listing) {
    @report(listing, id, facts)
  } else {
    spec repriced = self
    @correct(id, facts)
    proof if is_found {
      home_ignores_loose_book(old self, repriced, id, facts, @books[id].set_id)
    } else {
      repricing_keeps_repairs(old self, repriced, self)
    }
  }
}

// A book that's reserved by itself keeps its price. One in a reserved set doesn't have to.
fn Shelf.reprice(edit self, id: Int, price: Price?) {
  book = @book(id)
  if book.hold.buyer_id is not none and price != book.price { fail Refusal.reserved }
  @books[id].price = price
}

// Records what's been found out about a reserved book, for its buyer to answer. The facts that it
// was reserved on take its report back, and a reduction ends with the listing's last report.
fn Shelf.report(edit self, listing: Listing, id: Int, facts: Facts) {
  @books[id].report = if facts == @books[id].facts { none } else { AsText(facts) }
  if @reported_in(listing).is_empty() { @put_reduction(listing, none) }
}

// Corrects a book that nobody has reserved. That may leave a gap in its set, or make it an arrival.
fn Shelf.correct(edit self, id: Int, facts: Facts) {
  proved require @is_sound() and @books.get(id) is some(book) and not @is_held(book)
  claim @is_sound() and keeps_deals(old self, self)
  claim has_same_stock(old self, self)
  claim records_descriptions(old self, self, :edit_book(id, facts, old @books[id].price))
  claim if old @books[id].facts.is_missing and not facts.is_missing {
    houses_arrival(old self, self, id) and moves_only(old self, self, id)
  } else {
    repairs_every_set(old self, self)
  }

  is_found = @books[id].facts.is_missing and not facts.is_missing
  vacancy = @restate(id, facts)
  spec restated = self
  if vacancy is some(gap) {
    @repair_all([gap])
    proof mending_repairs(old self, restated, self, [gap])
  } else if is_found {
    @place_arrival(id)
    proof home_ignores_loose_book(old self, restated, id, facts, @books[id].set_id)
  }
}

fn Shelf.sell_book(edit self, id: Int) {
  proved require @is_sound()
  claim if succeeds { @is_sound() and keeps_deals_and_descriptions(old self, self) }
  claim succeeds
    == ((old @books).get(id) is some(book)
      and not (old self).is_held(book)
      and not book.facts.is_missing)
  claim if succeeds { repairs_every_set(old self, self) }
  claim if succeeds { accounts_for_stock(old self, self, :sell_book(id)) }

  if @book(id).facts.is_missing { fail Refusal.missing }
  @remove_book(id)
}

fn Shelf.remove_book(edit self, id: Int) {
  proved require @is_sound()
  claim if succeeds { @is_sound() and keeps_deals_and_descriptions(old self, self) }
  claim succeeds == ((old @books).get(id) is some(book) and not (old self).is_held(book))
  claim if succeeds { repairs_every_set(old self, self) }
  claim if succeeds { accounts_for_stock(old self, self, :remove_book(id)) }

  book = @book(id)
  if @is_reserved(id, book) { fail Refusal.reserved }
  vacancy = book.vacancy(id)
  @books.swap_remove(id)
  if vacancy is some(gap) {
    spec opened = self
    @repair_all([gap])
    proof mending_repairs(old self, opened, self, [gap])
  }
}
