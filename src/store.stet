// Keeps shelves in the database. Every change to a seller's stock goes through `change`.
import error
import sql
import server/auth { Owner }
import server/db { Tx }
import server/db_group
import ./access { BookRow, SetRow }
import ./shelf { Command, Refusal, Shelf }

fn shelf_tables(edit shelf: Shelf, edit tables: db_group.Tables) {
  tables.rows("book_set (seller_id, work_id, id)", edit shelf.sets)
  tables.rows("book (seller_id, work_id, id)", edit shelf.books)
}

pub fn as_error(refusal: Refusal) -> error.Error {
  error.new(refusal.status, "{refusal.message}", code: "{refusal}")
}

// Locks the seller's shelf of this work, applies the command, and returns the shelf as it's saved.
pub fn change(edit tx: Tx, seller: Owner, work_id: Int, command: Command) -> Shelf {
  (sets, books) = access.stock_to_change(seller)
  key = db_group.owned_tables(sets).with_table(books).key(["{work_id}"])
  (_, saved) = db_group.update(edit tx, key, Shelf {}, shelf_tables, Shelf.is_sound, shelf => {
    // allow(slow-guard): The proofs assume that a stored shelf is sound, and only this guard checks
    // that. The shelf's size is limited, and test/largest.py runs a full one.
    shelf.apply(command) catch refusal { fail as_error(refusal) }
  })

  saved
}

pub fn new_book_id(edit tx: Tx) -> Int { db_group.next_id(edit tx, "book (id)") }
pub fn new_set_id(edit tx: Tx) -> Int { db_group.next_id(edit tx, "book_set (id)") }

fn shelf_of(sets: [SetRow], books: [BookRow]) -> Shelf {
  Shelf {
    sets: Map.of(sets, row => (row.id, row.set)),
    books: Map.of(books, row => (row.id, row.book)),
  }
}

// Returns each of these sets with the books that are in it, which is enough to describe it. Each
// has a shelf to itself, since describing a set reads all of its shelf.
pub fn with_their_books(edit tx: Tx, sets: [SetRow], books: sql.Rows<BookRow>) -> Map<Int, Shelf> {
  ids = sets.map(row => row.id)
  var shelves = Map.of(sets, row => (row.id, shelf_of([row], [])))
  for row in tx.all<BookRow>("select * from {books} member where member.set_id = any({ids})") {
    set_id = row.book.set_id else panic("the statement asks for books in sets")
    shelves[set_id].books[row.id] = row.book
  }

  shelves
}

// Returns a whole shelf, for reading.
pub fn load(edit tx: Tx, seller: Owner, work_id: Int) -> Shelf {
  sets = tx.all<SetRow>("select * from {access.sets_of(seller)} where work_id = {work_id}")
  books = tx.all<BookRow>("select * from {access.books_of(seller)} where work_id = {work_id}")
  shelf_of(sets, books)
}
