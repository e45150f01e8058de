// Keeps shelves in the database. Every change to a seller's stock goes through `change`.
import error
import server/auth { Owner }
import server/db { Tx }
import server/db_group
import ./access
import ./shelf { Command, Shelf }

fn shelf_tables(edit shelf: Shelf, edit tables: db_group.Tables) {
  tables.rows("book (seller_id, work_id, id)", edit shelf.books)
}

// Locks the seller's shelf of this work, applies the command, and returns the shelf as it's saved.
pub fn change(edit tx: Tx, seller: Owner, work_id: Int, command: Command) -> Shelf {
  key = db_group.owned_tables(access.books_of(seller)).key(["{work_id}"])
  (_, saved) = db_group.update(
    edit tx,
    key,
    Shelf {},
    shelf_tables,
    _ => true,
    shelf => {
      shelf.apply(command) catch refusal {
        fail error.new(refusal.status, "{refusal.message}", code: "{refusal}")
      }
    },
  )

  saved
}

pub fn new_book_id(edit tx: Tx) -> Int { db_group.next_id(edit tx, "book (id)") }
