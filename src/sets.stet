// The routes by which sellers keep their own sets.
import error
import json { Json }
import server/db { Page, Tx }
import server/http { Created, SignedIn }
import server/verbs { Verbs }
import ./access { SetRow }
import ./books { Condition, Discount, Price, Volume }
import ./catalog
import ./lists { Paging }
import ./set_requests { NewSet, SetEdit }
import ./shelf { Command, Item, Label, OnLoss, Shelf, Status }
import ./store

pub fn add_routes(edit router: http.Router<Text>) {
  router.change("POST /sets", add_set)
  router.query("GET /sets", list_sets)
  router.query("GET /sets/:id", show_set)
  router.change("PATCH /sets/:id", edit_set)
  router.change("POST /sets/:id/combine", combine_sets)
  router.change("POST /sets/:id/sale", sell_set)
  router.change("DELETE /sets/:id", break_up_set)
}

data SetView {
  id: Int,
  work_id: Int,
  edition_id: Int,
  volume_count: Volume,
  price: Price,
  asking_price: Price,
  on_loss: OnLoss,
  spare_floor: Condition?,
  broken_discount: Discount?,
  takes_arrivals: Bool,
  status: Status,
  label: Label,
  condition: Condition?,
  missing_volumes: List<Int>,
  copies: List<Item>,
}

SetView is Json { writes_null = true }

fn view(stock: Shelf, work_id: Int, id: Int) -> SetView {
  (set, described) = (stock.sets[id], stock.describe(id))
  SetView {
    id,
    work_id,
    edition_id: set.edition_id,
    volume_count: set.volume_count,
    price: set.settings.price,
    asking_price: set.asking_price(described.items.size),
    on_loss: set.settings.on_loss,
    spare_floor: set.settings.spare_floor,
    broken_discount: set.settings.broken_discount,
    takes_arrivals: set.settings.takes_arrivals,
    status: stock.set_status(id),
    label: described.label,
    condition: described.condition,
    missing_volumes: described.missing_volumes,
    copies: described.items,
  }
}

// Someone else's set gets 404, as if it didn't exist.
pub fn own_set(edit tx: Tx, seller: SignedIn<Text>, id: Int) -> SetRow {
  error.found(tx.find<SetRow>(access.sets_of(seller.owner()), id))
}

fn with_own_books(edit tx: Tx, seller: SignedIn<Text>, rows: [SetRow]) -> Map<Int, Shelf> {
  store.with_their_books(edit tx, rows, access.book_rows_of(seller.owner()))
}

fn add_set(seller: SignedIn<Text>, edit tx: Tx, new: NewSet) -> Created<SetView> {
  edition = catalog.edition_named(edit tx, new.edition_id)
  id = store.new_set_id(edit tx)
  command = Command.add_set(id, new.edition_id, edition.volume_count, new.copy_ids, new.settings())
  saved = store.change(edit tx, seller.owner(), edition.work_id, command)
  Created(view(saved, edition.work_id, id))
}

data SetFilter is http.Query { work_id: Int? = none }

fn list_sets(
  seller: SignedIn<Text>,
  edit tx: Tx,
  filter: SetFilter,
  paging: Paging,
) -> Page<SetView> {
  var rows = access.sets_of(seller.owner())
  if filter.work_id is some(work_id) { rows = rows.where("work_id = {work_id}") }
  page = tx.page<SetRow>(rows, "id", paging.page())
  shelves = with_own_books(edit tx, seller, page.items)
  Page { items: page.items.map(row => view(shelves[row.id], row.work_id, row.id)), next: page.next }
}

fn show_set(seller: SignedIn<Text>, edit tx: Tx, id: Int) -> SetView {
  row = own_set(edit tx, seller, id)
  view(with_own_books(edit tx, seller, [row])[id], row.work_id, id)
}

fn edit_set(seller: SignedIn<Text>, edit tx: Tx, id: Int, patch: http.Patch<SetEdit>) -> SetView {
  row = own_set(edit tx, seller, id)
  copy_ids = with_own_books(edit tx, seller, [row])[id].books.keys()
  edited = patch.applied_to(SetEdit.of(copy_ids, row.set.settings))
  command = Command.edit_set(id, edited.copy_ids, edited.settings())
  view(store.change(edit tx, seller.owner(), row.work_id, command), row.work_id, id)
}

// The price is required, or the whole would go on sale at the price of a part.
data Combination is Json { other_set_id: Int, price: Price }

fn combine_sets(seller: SignedIn<Text>, edit tx: Tx, id: Int, wanted: Combination) -> SetView {
  row = own_set(edit tx, seller, id)
  command = Command.combine_sets(id, wanted.other_set_id, wanted.price)
  view(store.change(edit tx, seller.owner(), row.work_id, command), row.work_id, id)
}

// For a sale that was made without a reservation, as over the counter. It leaves no record.
fn sell_set(seller: SignedIn<Text>, edit tx: Tx, id: Int) {
  row = own_set(edit tx, seller, id)
  _ = store.change(edit tx, seller.owner(), row.work_id, :sell_set(id))
}

fn break_up_set(seller: SignedIn<Text>, edit tx: Tx, id: Int) {
  row = own_set(edit tx, seller, id)
  _ = store.change(edit tx, seller.owner(), row.work_id, :break_up_set(id))
}
