// A shelf is one seller's stock of one work, in all of its editions. No sale or correction reaches
// beyond one shelf, so the rules are plain functions on this value, and `Shelf.apply` is the only
// way to change it.
import sql { Row }
import ./books { Facts, Price }

// Each change loads its whole shelf, so a shelf's size is limited.
pub const max_books = 2000

pub data Book is Row {
  facts: Facts,
  price: Price?,  // It's on sale by itself if it has one.
}

// The keys are the rows' ids. A book that's sold leaves the shelf.
pub data Shelf { books: Map<Int, Book> = Map() }

pub type Command =
  | add_book(id: Int, facts: Facts, price: Price?)
  | edit_book(id: Int, facts: Facts, price: Price?)
  | sell_book(id: Int)
  | remove_book(id: Int)

pub table Refusal | status: u16 | message: Literal {
  not_found       | 404         | "There's no such copy or set."
  shelf_full      | 409         | "You have too many copies or sets of this work."
  missing         | 409         | "The copy is missing."
}

pub fn Shelf.apply(edit self, command: Command) {
  match command {
    :add_book(id, facts, price) => @add_book(id, facts, price)
    :edit_book(id, facts, price) => @edit_book(id, facts, price)
    :sell_book(id) => @sell_book(id)
    :remove_book(id) => @remove_book(id)
  }
}

fn Shelf.book(self, id: Int) -> Book { @books.get(id) else fail Refusal.not_found }

fn Shelf.add_book(edit self, id: Int, facts: Facts, price: Price?) {
  if @books.has(id) { panic("a new book's id is already in use") }
  if @books.size >= max_books { fail Refusal.shelf_full }
  @books[id] = Book { facts, price }
}

fn Shelf.edit_book(edit self, id: Int, facts: Facts, price: Price?) {
  @books[id] = Book { ..@book(id), facts, price }
}

fn Shelf.sell_book(edit self, id: Int) {
  if @book(id).facts.is_missing { fail Refusal.missing }
  @remove_book(id)
}

fn Shelf.remove_book(edit self, id: Int) {
  _ = @book(id)
  @books.swap_remove(id)
}
