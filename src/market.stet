// The routes that show what all sellers have on sale.
import error
import json { Json }
import server/db { Page, Tx }
import server/http { SignedIn }
import server/verbs { Verbs }
import ./access { BookRow, SetRow }
import ./books { Condition, Volume }
import ./lists { Paging }
import ./shelf { Label, Terms }
import ./store

pub fn add_routes(edit router: http.Router<Text>) {
  router.read("GET /listings/copies", list_copies)
  router.read("GET /listings/copies/:id", show_copy)
  router.query("GET /listings/sets", list_sets)
  router.query("GET /listings/sets/:id", show_set)
}

pub data CopyListing is Json { id: Int, seller_id: Int, work_id: Int, terms: Terms }

pub fn copy_listing(row: BookRow) -> CopyListing {
  terms = row.book.terms(row.id) else panic("a book that's on sale has a price")
  CopyListing { id: row.id, seller_id: row.seller_id, work_id: row.work_id, terms }
}

data CopyFilter is http.Query {
  work_id: Int? = none,
  edition_id: Int? = none,
  volume: Int? = none,
  seller_id: Int? = none,
}

fn list_copies(_: SignedIn<Text>, filter: CopyFilter, paging: Paging) -> Page<CopyListing> {
  var rows = access.books_on_sale()
  if filter.work_id is some(id) { rows = rows.where("work_id = {id}") }
  if filter.edition_id is some(id) { rows = rows.where("edition_id = {id}") }
  if filter.volume is some(volume) { rows = rows.where("volume = {volume}") }
  if filter.seller_id is some(id) { rows = rows.where("seller_id = {id}") }
  page = db.page<BookRow>(rows, "id", paging.page())
  Page { items: page.items.map(copy_listing), next: page.next }
}

fn show_copy(_: SignedIn<Text>, id: Int) -> CopyListing {
  copy_listing(error.found(db.find<BookRow>(access.books_on_sale(), id)))
}

data SetListing is Json {
  id: Int,
  seller_id: Int,
  work_id: Int,
  edition_id: Int,
  volume_count: Volume,
  label: Label,
  condition: Condition?,
  missing_volumes: List<Int>,
  terms: Terms,
}

fn set_listings(edit tx: Tx, rows: [SetRow]) -> List<SetListing> {
  shelves = store.with_their_books(edit tx, rows, access.books_in_listed_sets())
  rows.map(row => {
    stock = shelves[row.id]
    described = stock.describe(row.id)
    SetListing {
      id: row.id,
      seller_id: row.seller_id,
      work_id: row.work_id,
      edition_id: row.set.edition_id,
      volume_count: row.set.volume_count,
      label: described.label,
      condition: described.condition,
      missing_volumes: described.missing_volumes,
      terms: stock.set_terms(row.id),
    }
  })
}

data SetFilter is http.Query {
  work_id: Int? = none,
  edition_id: Int? = none,
  seller_id: Int? = none,
  complete: Bool? = none,
}

fn list_sets(
  _: SignedIn<Text>,
  edit tx: Tx,
  filter: SetFilter,
  paging: Paging,
) -> Page<SetListing> {
  var rows = access.sets_on_sale()
  if filter.work_id is some(id) { rows = rows.where("work_id = {id}") }
  if filter.edition_id is some(id) { rows = rows.where("edition_id = {id}") }
  if filter.seller_id is some(id) { rows = rows.where("seller_id = {id}") }
  if filter.complete is some(is_wanted) {
    // Counting is enough, since a set never has the same volume twice.
    rows = rows.where("""
      {is_wanted} = (volume_count = (
        select count(*) from {access.books_in_listed_sets()} member where member.set_id = book_set.id))
      """)
  }

  page = tx.page<SetRow>(rows, "id", paging.page())
  Page { items: set_listings(edit tx, page.items), next: page.next }
}

fn show_set(_: SignedIn<Text>, edit tx: Tx, id: Int) -> SetListing {
  row = error.found(tx.find<SetRow>(access.sets_on_sale(), id))
  set_listings(edit tx, [row])[0]
}
