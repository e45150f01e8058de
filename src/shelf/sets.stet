// Commands on sets.
part of shelf

// Returns why a book can't join a set, or none if it can.
fn Shelf.objection(self, id: Int, set_id: Int) -> Refusal? {
  book = @books.get(id) else return :not_found
  set = @sets.get(set_id) else return :not_found
  if book.set_id is not none { return :in_another_set }
  if book.facts.is_missing { return :missing }
  if not set.suits(book.facts) { return :wrong_edition }
  if @has_volume(set_id, book.facts.volume) { return :repeated_volume }
  none
}

fn Shelf.add_set(edit self, id: Int, set: BookSet, book_ids: [Int]) {
  if @sets.has(id) { panic("a new set's id is already in use") }
  if @sets.size >= max_sets { fail Refusal.shelf_full }
  @sets[id] = set
  for book_id in book_ids {
    if @objection(book_id, id) is some(refusal) { fail refusal }
    @books[book_id].set_id = id
  }

  if @is_empty_set(id) { fail Refusal.empty_set }
}

// The set's books stay in stock, as loose ones.
fn Shelf.break_up_set(edit self, id: Int) {
  _ = @set(id)
  for _, edit book in @books {
    if book.set_id == id { book.set_id = none }
  }

  @sets.swap_remove(id)
}
