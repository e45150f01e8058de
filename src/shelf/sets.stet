// Commands on sets.
part of shelf

// Returns why a book can't join a set, or none if it can.
fn Shelf.objection(self, id: Int, set_id: Int) -> Refusal? {
  book = @books.get(id) else return :not_found
  set = @sets.get(set_id) else return :not_found
  if book.set_id is not none { return :in_another_set }
  if book.hold.buyer_id is not none or set.hold.buyer_id is not none { return :reserved }
  if book.facts.is_missing { return :missing }
  if not set.suits(book.facts) { return :wrong_edition }
  if @holder(set_id, book.facts.volume) is not none { return :repeated_volume }
  none
}

fn Shelf.join(edit self, id: Int, set_id: Int) {
  proved require @is_sound()
  claim if succeeds { @is_sound() and keeps_reserved(old self, self, except: none) }

  if @objection(id, set_id) is some(refusal) { fail refusal }
  @books[id].set_id = set_id
}

// Makes these the set's books. Any others that it had become loose.
fn Shelf.arrange(edit self, set_id: Int, book_ids: [Int]) {
  proved require @is_sound() and @buyer_of(:set(set_id)) is none
  claim if succeeds { @is_sound() and keeps_deals_and_descriptions(old self, self) }
  claim if succeeds { leaves_sets_alone(old self, self, except: set_id) }
  claim if succeeds { has_same_stock(old self, self) }
  claim if succeeds and book_ids.is_empty() { only_loosens(old self, self, set_id) }

  for id, edit book in @books {
    if book.set_id == set_id and not book_ids.has(id) { book.set_id = none }
  }

  spec loosened = self
  for id in book_ids {
    invariant if book_ids.is_empty() { identical(self, loosened) }

    if @book(id).set_id != set_id { @join(id, set_id) }
  }
}

fn Shelf.add_set(
  edit self,
  id: Int,
  edition_id: Int,
  volume_count: Volume,
  book_ids: CopyIds,
  settings: Settings,
) {
  proved require @is_sound()
  claim if succeeds { @is_sound() and keeps_deals_and_descriptions(old self, self) }
  claim if succeeds {
    leaves_other_sets(old self, self, :add_set(id, edition_id, volume_count, book_ids, settings))
  }

  claim if succeeds {
    accounts_for_stock(old self, self, :add_set(id, edition_id, volume_count, book_ids, settings))
  }

  if @sets.has(id) { panic("a new set's id is already in use") }
  if @sets.size >= max_sets { fail Refusal.shelf_full }
  @sets[id] = BookSet { edition_id, volume_count, settings }
  @edit_set(id, book_ids, settings)
}

pub type CopyIds = List<Int> where it.size <= max_volumes

// A reservation freezes these settings. The others are only about which books may join the set
// later, so they may still change.
fn Settings.frozen_part(self) -> (Price, Discount?, Bool) { (@price, @broken_discount, @is_listed) }

// Whether an edit would change what a buyer of the set has agreed to.
fn Shelf.alters_offer(self, id: Int, book_ids: [Int], settings: Settings) -> Bool {
  require @sets.has(id)

  settings.frozen_part() != @sets[id].settings.frozen_part()
    or Set.of(book_ids) != Set.of(@items_in(id).map(item => item.id))
}

fn Shelf.edit_set(edit self, id: Int, book_ids: CopyIds, settings: Settings) {
  proved require @is_sound()
  claim if succeeds { @is_sound() and keeps_deals_and_descriptions(old self, self) }
  claim if succeeds {
    leaves_other_sets(old self, self, :edit_set(id, book_ids, settings))
  }

  claim if succeeds { has_same_stock(old self, self) }

  if @set(id).hold.buyer_id is not none {
    if @alters_offer(id, book_ids, settings) { fail Refusal.reserved }
  } else {
    if settings.is_listed and book_ids.is_empty() { fail Refusal.empty_set }
    @arrange(id, book_ids)
  }

  @sets[id].settings = settings
}

// Moves the other set's books into this one, and ends the other. If both have a volume, this set
// gets the better copy, or keeps its own in a tie, and the one that's left over becomes loose.
fn Shelf.combine_sets(edit self, id: Int, other_id: Int, price: Price) {
  proved require @is_sound()
  claim if succeeds { @is_sound() and keeps_deals_and_descriptions(old self, self) }
  claim if succeeds {
    leaves_other_sets(old self, self, :combine_sets(id, other_id, price))
  }

  claim if succeeds {
    accounts_for_stock(old self, self, :combine_sets(id, other_id, price))
  }

  claim if succeeds {
    keeps_best_of_both(old self, self, id, other_id) and only_reprices(old self, self, id, price)
  }

  if id == other_id { fail Refusal.same_set }
  if @unreserved_set(id).edition_id != @unreserved_set(other_id).edition_id {
    fail Refusal.wrong_edition
  }

  // There's no telling which copy is the better until the report is settled.
  if not @reported_in(:set(id)).is_empty() or not @reported_in(:set(other_id)).is_empty() {
    fail Refusal.awaits_buyer
  }

  newcomers = @items_in(other_id)
  @break_up_set(other_id)
  spec loosened = self
  @admit_better(id, newcomers)
  proof merging_keeps_the_best(old self, loosened, self, id, other_id, newcomers)
  prove every book_id, was in old @books {
    @books.get(book_id) is some(now)
      and (now == was or was.set_id == id or was.set_id == other_id)
      and (now.set_id == was.set_id or now.set_id == id or now.set_id is none)
  }

  @sets[id].settings.price = price

  // Neither set was reserved, so any that was is one of the others.
  prove every set_id, set in old @sets {
    if set.hold.buyer_id is not none {
      set_id != id and set_id != other_id and leaves_set_alone(old self, self, set_id, set)
    }
  }
}

// Each of these loose books joins the set, unless the set has one that's at least as good.
fn Shelf.admit_better(edit self, set_id: Int, newcomers: [Item]) {
  proved require @is_sound() and @buyer_of(:set(set_id)) is none
  proved require every item in newcomers {
    @books.get(item.id) is some(book) and book.set_id is none and book.as_item(item.id) == item
  }

  claim if succeeds {
    @is_sound() and admits_the_best(old self, self, set_id, newcomers)
  }

  for at, newcomer in newcomers {
    invariant @is_sound() and admits_the_best(old self, self, set_id, newcomers[..at])

    if @holder(set_id, newcomer.volume) is some(rival_id) {
      if @books[rival_id].facts.condition.rank >= newcomer.condition.rank { continue }
      @books[rival_id].set_id = none
    }

    @join(newcomer.id, set_id)
  }
}

fn Shelf.sell_set(edit self, id: Int) {
  proved require @is_sound()
  claim if succeeds { @is_sound() and keeps_deals_and_descriptions(old self, self) }
  claim if succeeds { leaves_other_sets(old self, self, :sell_set(id)) }
  claim succeeds
    == ((old @sets).get(id) is some(set)
      and set.hold.buyer_id is none
      and not (old self).has_reserved_part(id)
      and not (old self).is_empty_set(id))
  claim if succeeds { accounts_for_stock(old self, self, :sell_set(id)) }

  _ = @unreserved_set(id)
  if @has_reserved_part(id) { fail Refusal.reserved }
  if @is_empty_set(id) { fail Refusal.empty_set }
  @books.retain((_, book) => book.set_id != id)
  @sets.swap_remove(id)
}

// The set's books stay in stock, as loose ones.
fn Shelf.break_up_set(edit self, id: Int) {
  proved require @is_sound()
  claim if succeeds { @is_sound() and keeps_deals_and_descriptions(old self, self) }
  claim if succeeds { leaves_other_sets(old self, self, :break_up_set(id)) }
  claim if succeeds { accounts_for_stock(old self, self, :break_up_set(id)) }
  claim if succeeds { only_loosens(old self, self, id) }

  _ = @unreserved_set(id)
  @arrange(id, [])
  @sets.swap_remove(id)
}
