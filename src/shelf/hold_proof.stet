// Shows that a buyer gets what they agreed to. None of this runs.
part of shelf

// `Shelf.apply` claims that a buyer's terms hold when they reserve or accept, and it claims what
// these two require. So the terms hold until the sale, which takes exactly the copies that they
// list.
pub proof fn agreed_terms_last(
  before: Shelf,
  after: Shelf,
  command: Command,
  listing: Listing,
  buyer_id: Int,
  agreed: Terms,
) {
  require keeps_reserved(before, after, except: command.settles()), command.settles() != listing
  require before.is_held_on(listing, buyer_id, agreed)

  claim after.is_held_on(listing, buyer_id, agreed)
}

pub proof fn sale_takes_agreed_copies(
  before: Shelf,
  after: Shelf,
  listing: Listing,
  buyer_id: Int,
  agreed: Terms,
) {
  require accounts_for_stock(before, after, :sell_reserved(listing, buyer_id))
  require before.is_held_on(listing, buyer_id, agreed)

  claim every item in agreed.copies { before.books.has(item.id) and not after.books.has(item.id) }
  claim every id, _ in before.books {
    after.books.has(id) or any item in agreed.copies { item.id == id }
  }
}
