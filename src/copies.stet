// The routes by which sellers keep their own copies.
import error
import format { Flat }
import json { Json }
import server/db { Page, Tx }
import server/http { Created, SignedIn }
import server/verbs { Verbs }
import ./access { BookRow }
import ./books { Condition, Facts, Price, Volume }
import ./catalog
import ./lists { Paging }
import ./store

pub fn add_routes(edit router: http.Router<Text>) {
  router.change("POST /copies", add_copy)
  router.read("GET /copies", list_copies)
  router.query("GET /copies/:id", show_copy)
  router.change("PATCH /copies/:id", edit_copy)
  router.change("POST /copies/:id/sale", sell_copy)
  router.change("DELETE /copies/:id", remove_copy)
}

data CopyView {
  id: Int,
  work_id: Int,
  facts: Flat<Facts>,
  price: Price?,
  set_id: Int?,
  awaits_buyer: Bool,  // It was reserved on other facts than these.
}

CopyView is Json { writes_null = true }

fn view(row: BookRow) -> CopyView {
  CopyView {
    id: row.id,
    work_id: row.work_id,
    facts: Flat(row.book.latest_facts()),
    price: row.book.price,
    set_id: row.book.set_id,
    awaits_buyer: row.book.report is not none,
  }
}

// Someone else's copy gets 404, as if it didn't exist.
fn own_copy(edit tx: Tx, seller: SignedIn<Text>, id: Int) -> BookRow {
  error.found(tx.find<BookRow>(access.books_of(seller.owner()), id))
}

// Returns the work that a copy is of, if its edition has such a volume.
fn checked_work_id(edit tx: Tx, facts: Facts) -> Int {
  edition = catalog.edition_named(edit tx, facts.edition_id)
  if facts.volume > edition.volume_count {
    fail error.bad_request(
      "That edition has only {edition.volume_count} volumes.",
      "no_such_volume",
    )
  }

  edition.work_id
}

data NewCopy is Json { edition_id: Int, volume: Volume, condition: Condition, price: Price? }

fn add_copy(seller: SignedIn<Text>, edit tx: Tx, new: NewCopy) -> Created<CopyView> {
  NewCopy { edition_id, volume, condition, price } = new
  facts = Facts { edition_id, volume, condition, is_missing: false }
  work_id = checked_work_id(edit tx, facts)
  id = store.new_book_id(edit tx)
  _ = store.change(edit tx, seller.owner(), work_id, :add_book(id, facts, price))
  Created(show_copy(seller, edit tx, id))
}

data CopyFilter is http.Query { work_id: Int? = none }

fn list_copies(seller: SignedIn<Text>, filter: CopyFilter, paging: Paging) -> Page<CopyView> {
  var rows = access.books_of(seller.owner())
  if filter.work_id is some(work_id) { rows = rows.where("work_id = {work_id}") }
  page = db.page<BookRow>(rows, "id", paging.page())
  Page { items: page.items.map(view), next: page.next }
}

fn show_copy(seller: SignedIn<Text>, edit tx: Tx, id: Int) -> CopyView {
  view(own_copy(edit tx, seller, id))
}

data CopyEdit is Json { facts: Flat<Facts>, price: Price? }

fn edit_copy(
  seller: SignedIn<Text>,
  edit tx: Tx,
  id: Int,
  patch: http.Patch<CopyEdit>,
) -> CopyView {
  row = own_copy(edit tx, seller, id)
  edited =
    patch.applied_to(CopyEdit { facts: Flat(row.book.latest_facts()), price: row.book.price })
  facts = edited.facts.value
  if checked_work_id(edit tx, facts) != row.work_id {
    fail error.bad_request("That edition is of another work.", "another_work")
  }

  _ = store.change(edit tx, seller.owner(), row.work_id, :edit_book(id, facts, edited.price))
  show_copy(seller, edit tx, id)
}

// For a sale that was made without a reservation, as over the counter. It leaves no record.
fn sell_copy(seller: SignedIn<Text>, edit tx: Tx, id: Int) {
  row = own_copy(edit tx, seller, id)
  _ = store.change(edit tx, seller.owner(), row.work_id, :sell_book(id))
}

fn remove_copy(seller: SignedIn<Text>, edit tx: Tx, id: Int) {
  row = own_copy(edit tx, seller, id)
  _ = store.change(edit tx, seller.owner(), row.work_id, :remove_book(id))
}
