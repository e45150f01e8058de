// A shelf is one seller's stock of one work, in all of its editions. No sale or correction reaches
// beyond one shelf, so the rules are plain functions on this value, and `Shelf.apply` is the only
// way to change it. The parts that end in promises have the terms of its claims, and those that end
// in proof have the lemmas.
part shelf/stock, shelf/sets, shelf/repairs, shelf/arrivals, shelf/listings, shelf/holds
part shelf/promises, shelf/repair_promises, shelf/arrival_promises
part shelf/repair_proof, shelf/arrival_proof, shelf/combine_proof, shelf/listing_proof
part shelf/hold_proof

import json { AsText, Json }
import sql { Row }
import ./books { Condition, Discount, Facts, Price, Volume, max_volumes }

// Each change loads its whole shelf, so a shelf's size is limited.
pub const max_books = 2000
pub const max_sets = 2000

// Who has reserved a book or a set, if anyone has, and the price that they last agreed to.
pub data Hold is Row {
  buyer_id: Int? = none,
  agreed_price: Price? = none,
  reduction: Price? = none,  // The most that the seller asks, for as long as a report waits.
} where (buyer_id is none) == (agreed_price is none) and (reduction is none or buyer_id is not none)

pub data Book is Row {
  facts: Facts,
  price: Price?,         // It's on sale by itself if it has one.
  set_id: Int? = none,   // It's loose if it has none.
  hold: Hold = Hold {},  // This is only for reserving it by itself.

  // What the seller has found out since it was reserved. It replaces `facts` once the buyer accepts
  // it, or the reservation is canceled.
  report: AsText<Facts>? = none,
}

pub fn Book.latest_facts(self) -> Facts { @report?.value else @facts }

// All that a seller chooses about a set, apart from its books. None has a default, so that code
// which builds these can't forget one.
pub data Settings is Row {
  price: Price,
  on_loss: OnLoss,
  is_listed: Bool,
  spare_floor: Condition?,     // The worst spare or arrival that may join it.
  broken_discount: Discount?,  // With one, `price` is the price when it's complete.
  takes_arrivals: Bool,
}

// A set's label, condition and asking price aren't stored. They're worked out from its books, so
// they can't be out of date.
pub data BookSet is Row {
  edition_id: Int,
  volume_count: Volume,  // The edition's, which never changes.
  settings: Settings,
  hold: Hold = Hold {},
}

// The keys are the rows' ids. What's sold leaves the shelf.
pub data Shelf { sets: Map<Int, BookSet> = Map(), books: Map<Int, Book> = Map() }

pub type Command =
  | add_book(id: Int, facts: Facts, price: Price?)
  | edit_book(id: Int, facts: Facts, price: Price?)
  | sell_book(id: Int)
  | remove_book(id: Int)
  | add_set(id: Int, edition_id: Int, volume_count: Volume, book_ids: CopyIds, settings: Settings)
  | edit_set(id: Int, book_ids: CopyIds, settings: Settings)
  | combine_sets(id: Int, other_id: Int, price: Price)
  | sell_set(id: Int)
  | break_up_set(id: Int)
  | reserve(listing: Listing, buyer_id: Int, terms: Terms)
  | release(listing: Listing, buyer_id: Int)
  | accept(listing: Listing, buyer_id: Int, terms: Terms)
  | reduce(listing: Listing, buyer_id: Int, price: Price)
  | sell_reserved(listing: Listing, buyer_id: Int)

pub table Refusal    | status: u16 | message: Literal {
  not_found          | 404         | "There's no such copy or set of this work."
  shelf_full         | 409         | "You have too many copies or sets of this work."
  missing            | 409         | "The copy is missing."
  in_another_set     | 409         | "The copy is in another set."
  wrong_edition      | 409         | "A set's copies all have to be from its edition."
  repeated_volume    | 409         | "A set can have only one copy of each volume."
  empty_set          | 409         | "A set that's on sale needs at least one copy."
  same_set           | 409         | "A set can't be combined with itself."
  reserved           | 409         | "A buyer has reserved it, or a part of it."
  not_reserved       | 409         | "It isn't reserved for that buyer."
  unavailable        | 409         | "It isn't available now."
  terms_changed      | 409         | "Those aren't the terms that are on offer now."
  awaits_buyer       | 409         | "The buyer hasn't accepted a change that was reported."
  nothing_to_accept  | 409         | "No change has been reported."
  above_agreed_price | 409         | "That's more than the buyer has agreed to pay."
}

// ## What always holds

fn BookSet.suits(self, facts: Facts) -> Bool {
  facts.edition_id == @edition_id and facts.volume <= @volume_count and not facts.is_missing
}

// A book and its set are never both reserved.
fn Shelf.suits_its_set(self, book: Book) -> Bool {
  set_id = book.set_id else return true
  set = @sets.get(set_id) else return false
  set.suits(book.facts) and (book.hold.buyer_id is none or set.hold.buyer_id is none)
}

// This runs on every change, so it only searches for the rivals of a book that's in a set.
fn Shelf.repeats_no_volume(self) -> Bool {
  every id, book in @books {
    book.set_id is none or every other_id, other in @books {
      other.facts.volume != book.facts.volume or other.set_id != book.set_id or other_id == id
    }
  }
}

fn Shelf.has_sound_sets(self) -> Bool {
  @repeats_no_volume() and every _, book in @books { @suits_its_set(book) }
}

fn Shelf.has_no_overdue_report(self) -> Bool {
  every id, book in @books { book.report is none or @is_reserved(id, book) }
}

pub fn Shelf.is_sound(self) -> Bool { @has_sound_sets() and @has_no_overdue_report() }

// ## Changes

// A command that's refused may leave the shelf partly changed, so don't save it then.
pub fn Shelf.apply(edit self, command: Command) {
  require @is_sound()
  claim if succeeds { @is_sound() }

  // What's reserved stays exactly as it is, except under the command that settles it.
  claim if succeeds { keeps_reserved(old self, self, except: command.settles()) }

  // A reservation is only made or renewed on exactly the terms that its buyer sent.
  claim if succeeds
      and command is :reserve(listing, buyer_id, terms) | :accept(listing, buyer_id, terms) {
    @is_held_on(listing, buyer_id, terms)
  }

  // What's on sale can always be reserved on the terms that it shows, and nothing else can.
  claim if command is :reserve(listing, _, terms) {
    succeeds == ((old self).available_terms(listing) == terms)
  }

  // A change is accepted at the lowest price that applies to it.
  claim if succeeds and command is :accept(listing, _, terms) {
    @has_lowest_price(listing, (old self).hold_on(listing), terms)
  }

  // The price of what's reserved never rises, and only changes when its buyer accepts.
  claim if succeeds { honors_prices(old self, self, command) }

  // A seller can offer less just while a report waits, and for no more than was agreed.
  claim if command is :reduce(listing, buyer_id, price) {
    succeeds == (old self).may_reduce(listing, buyer_id, price)
  }

  // A reduction lasts until it's replaced, its reservation is settled or its last report is taken
  // back.
  claim if succeeds { tracks_reductions(old self, self, command) }

  // Nothing is reserved unasked, and a reservation can always be canceled.
  claim if succeeds { reserves_nothing(old self, self, except: command.reserves()) }
  claim if command is :release(listing, buyer_id) and (old self).buyer_of(listing) == buyer_id {
    succeeds and @buyer_of(listing) is none
  }

  // The market's SQL relies on this.
  claim if succeeds and (old self).lists_reserved_sets() { @lists_reserved_sets() }

  // A command can only settle the reservation of the buyer that it names.
  claim if succeeds
      and command is :release(listing, buyer_id)
        | :accept(listing, buyer_id, _)
        | :sell_reserved(listing, buyer_id) {
    (old self).buyer_of(listing) == buyer_id
  }

  // The sale of what's reserved goes through just when it's ready, so never while its buyer has a
  // report to answer.
  claim if command is :sell_reserved(listing, buyer_id) {
    succeeds == (old self).is_ready_for(listing, buyer_id)
  }

  // A sale takes exactly what was sold, and nothing else ever leaves the stock unasked.
  claim if succeeds { accounts_for_stock(old self, self, command) }

  // A book that's added or found goes to the set that's waiting for it, if there is one.
  spec arrival = command.arrival(old self)
  claim if succeeds and arrival is some(id) { houses_arrival(old self, self, id) }

  // An arrival never joins a set unasked, and disturbs nothing else.
  claim if succeeds and arrival is some(id) {
    joins_only_if_asked(old self, self) and moves_only(old self, self, id)
  }

  // A set that has no books never takes an arrival.
  claim if succeeds and arrival is not none { leaves_empty_sets(old self, self) }

  // Whenever a book is lost, its set is repaired as the seller chose, and no other set changes.
  claim if succeeds and arrival is none and command.may_lose_a_book() {
    repairs_every_set(old self, self)
  }

  // Any other command only changes the sets that it names.
  claim if succeeds and arrival is none and not command.may_lose_a_book() {
    leaves_other_sets(old self, self, command)
  }

  // A book below a set's floor only gets into it by its seller's own hand.
  claim if succeeds { heeds_floors(old self, self, command) } by {
    joining_heeds_floors(old self, self, command)
  }

  // Combining two sets never loses a volume, or settles for a worse copy of one. The set that
  // remains keeps its settings.
  claim if succeeds and command is :combine_sets(id, other_id, price) {
    keeps_best_of_both(old self, self, id, other_id) and only_reprices(old self, self, id, price)
  }

  // A correction is always recorded, and nothing else changes what's said of a book.
  claim if succeeds { records_descriptions(old self, self, command) }

  match command {
    :add_book(id, facts, price) => @add_book(id, facts, price)
    :edit_book(id, facts, price) => @edit_book(id, facts, price)
    :sell_book(id) => @sell_book(id)
    :remove_book(id) => @remove_book(id)
    :add_set(id, edition_id, volume_count, book_ids, settings) =>
      @add_set(id, edition_id, volume_count, book_ids, settings)
    :edit_set(id, book_ids, settings) => @edit_set(id, book_ids, settings)
    :combine_sets(id, other_id, price) => @combine_sets(id, other_id, price)
    :sell_set(id) => @sell_set(id)
    :break_up_set(id) => @break_up_set(id)
    :reserve(listing, buyer_id, terms) => @reserve(listing, buyer_id, terms, earlier: Hold {})
    :release(listing, buyer_id) => @release(listing, buyer_id)
    :accept(listing, buyer_id, terms) => @accept(listing, buyer_id, terms)
    :reduce(listing, buyer_id, price) => @reduce(listing, buyer_id, price)
    :sell_reserved(listing, buyer_id) => @sell_reserved(listing, buyer_id)
  }
}

fn Shelf.book(self, id: Int) -> Book { @books.get(id) else fail Refusal.not_found }
fn Shelf.set(self, id: Int) -> BookSet { @sets.get(id) else fail Refusal.not_found }

// Returns the id of the book that's this volume of a set.
fn Shelf.holder(self, set_id: Int, volume: Int) -> Int? {
  claim if result is some(id) {
    @books.get(id) is some(book) and book.set_id == set_id and book.facts.volume == volume
  }

  claim if result is none {
    every _, book in @books { book.set_id != set_id or book.facts.volume != volume }
  }

  for id, book in @books {
    if book.set_id == set_id and book.facts.volume == volume { return id }
  }

  none
}

fn Shelf.is_empty_set(self, set_id: Int) -> Bool { @books.all((_, book) => book.set_id != set_id) }

// Returns the listing through which a buyer has reserved the book, which is its own or its set's.
fn Shelf.reserved_as(self, id: Int, book: Book) -> Listing? {
  claim (result is not none) == @is_held(book)

  if book.hold.buyer_id is not none { return :book(id) }
  whole = Listing.set(try book.set_id)
  if @buyer_of(whole) is none { none } else { whole }
}

fn Shelf.is_reserved(self, id: Int, book: Book) -> Bool { @reserved_as(id, book) is not none }

fn Shelf.has_reserved_part(self, set_id: Int) -> Bool {
  @books.any((_, book) => book.set_id == set_id and book.hold.buyer_id is not none)
}

fn Shelf.unreserved_set(self, id: Int) -> BookSet {
  set = @set(id)
  if set.hold.buyer_id is not none { fail Refusal.reserved }
  set
}
