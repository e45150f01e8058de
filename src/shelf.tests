// Runs long random series of commands on a shelf and on the plain model, and compares the two.
import random
import ./draws { some_command }
import ./model { Model }

fn listings_in(model: Model) -> List<Listing> {
  model.tomes.keys().map(id => Listing.book(id)) + model.lots.keys().map(id => Listing.set(id))
}

fn expect_same(stock: Shelf, model: Model) {
  expect stock.is_sound()
    and stock.books.size == model.tomes.size
    and stock.sets.size == model.lots.size
  for listing in listings_in(model) {
    expect stock.available_terms(listing) == model.offer(listing)
  }

  for id, tome in model.tomes {
    book = stock.books[id]
    expect (book.facts, book.price, book.report?.value) == (tome.facts, tome.price, tome.pending)
  }

  for id, lot in model.lots {
    (chosen, described) = (stock.sets[id].settings, stock.describe(id))
    expect (chosen.price, chosen.on_loss, chosen.is_listed)
      == (lot.price, lot.on_loss, lot.is_listed)
    expect (chosen.spare_floor, chosen.broken_discount) == (lot.spare_floor, lot.broken_discount)
    expect chosen.takes_arrivals == lot.takes_arrivals
    expect stock.set_terms(id).price == model.asks(lot)
    expect described.items == model.items(lot.members)
    expect ("{described.label}", described.condition) == model.summary(lot)
    expect described.missing_volumes == model.gaps(lot)
  }

  for hold in model.holds {
    expect stock.buyer_of(hold.listing) == hold.buyer_id
    expect stock.hold_on(hold.listing).agreed_price == hold.terms.price
    expect stock.hold_on(hold.listing).reduction == hold.reduction
    repaired = stock.if_released(hold.listing, hold.buyer_id) catch _ { panic("it's held") }
    expect repaired.terms_after(stock.hold_on(hold.listing), hold.listing) == model.proposal(hold)
    expect hold.terms.copies == match hold.listing {
      :book(id) => [stock.books[id].as_item(id)]
      :set(id) => stock.items_in(id)
    }
  }
}

test "a shelf agrees with the plain model" (seed: u64) {
  var rng = random.new(seed), stock = Shelf {}, model = Model {}
  for step in 1..300 {
    command = some_command(edit rng, model, step)
    var next_stock = copy stock, next_model = copy model, is_done = true, is_allowed = true
    next_stock.apply(command) catch _ { is_done = false }
    next_model.apply(command) catch _ { is_allowed = false }
    expect (command, is_done) == (command, is_allowed)
    if is_done { (stock, model) = (next_stock, next_model) }
    expect_same(stock, model)
  }
}

test "a full shelf takes no more copies" {
  var stock = Shelf {}
  facts = Facts { edition_id: 1, volume: 1, condition: :good, is_missing: false }
  for id in 0..max_books { stock.apply(:add_book(id, facts, none)) }
  expect stock.apply(:add_book(max_books, facts, none)) fails :shelf_full
}

test "a full shelf takes no more sets" {
  var stock = Shelf {}
  settings = Settings {
    price: 1,
    on_loss: :relabel,
    is_listed: false,
    spare_floor: none,
    broken_discount: none,
    takes_arrivals: false,
  }

  for id in 0..max_sets { stock.apply(:add_set(id, 1, 3, [], settings)) }
  expect stock.apply(:add_set(max_sets, 1, 3, [], settings)) fails :shelf_full
}
