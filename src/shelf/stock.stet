// Commands on single books.
part of shelf

fn Shelf.add_book(edit self, id: Int, facts: Facts, price: Price?) {
  if @books.has(id) { panic("a new book's id is already in use") }
  if @books.size >= max_books { fail Refusal.shelf_full }
  @books[id] = Book { facts, price }
}

fn Shelf.edit_book(edit self, id: Int, facts: Facts, price: Price?) {
  book = @book(id)
  @books[id] = Book { facts, price }
  if book.set_id is some(set_id) and @objection(id, set_id) is none { @books[id].set_id = set_id }
}

fn Shelf.sell_book(edit self, id: Int) {
  if @book(id).facts.is_missing { fail Refusal.missing }
  @remove_book(id)
}

fn Shelf.remove_book(edit self, id: Int) {
  _ = @book(id)
  @books.swap_remove(id)
}
