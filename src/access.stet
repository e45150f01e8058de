// Who is calling, and which rows they may reach. A statement takes each table from one of these
// functions, and the library adds the owner's condition, so a handler can't forget it.

import error
import json { Json }
import keys
import sql { Row }
import server/auth
import server/db { Tx }
import server/http { SignedIn, Staff }
import server/row_ids
import server/tables
import ./shelf { Book, BookSet }

// ## Callers
// Any member may both sell and buy. Staff also manage the members, and the admin the staff.

// In order of rank, since the library knows a role by its number.
pub type Role = member | staff
pub Role is Json
pub Role is Row

// The first migration adds this account, which is staff.
pub const admin_id = 1

data AccountRole is Row { id: Int, role: Role }

// The admin's token is a setting. Every other is stored, as its hash.
pub fn sign_in(request: http.SignInRequest, admin_token: keys.Key) -> auth.SignIn<Text> {
  proof = auth.verify_key("ADMIN_TOKEN", request.bearer(), admin_token) catch e {
    return auth.key_unavailable(e)
  }

  if proof is not none {
    return auth.by_proof_lookup(proof, _ => :found("{admin_id}", Int(Role.staff)))
  }

  auth.by_hash(request.bearer(), hash => {
    owner = Accounts.whole().find_by_token<AccountRole>("token_hash", hash) else return :unknown
    :found("{owner.id}", Int(owner.role))
  })
}

pub fn id_of(member: SignedIn<Text>) -> Int {
  member.id.to_int() else panic("sign_in names each caller by their account's id")
}

// ## Tables
// Each has a line that says whose its rows are.

pub type Accounts {}

Accounts is tables.OfMember {
  name = "account"
  member_column = "id"
}

// Returns the accounts that have this role, if the caller manages those. A write can't give one of
// them another role.
pub fn accounts_to_manage(staff: Staff<Text>, role: Role) -> sql.Writable<Accounts, sql.Everyone> {
  if role is :staff and staff.id != "{admin_id}" {
    fail error.forbidden("Only the admin manages staff accounts.")
  }

  Accounts.whole().for_staff(staff).restrict_to("role = {role}")
}

pub fn role_of(edit tx: Tx, staff: Staff<Text>, id: Int) -> Role? {
  tx.find<AccountRole>(Accounts.whole().for_staff(staff), id)?.role
}

pub data Member is Json, Row { id: Int, name: Text }

// Members deal with each other, so each may see the others' names.
pub fn members() -> sql.Rows<Member> { Accounts.whole().any_owner_read<Member>("true") }

pub type Works {}
Works is tables.Shared { name = "work" }

pub Works is row_ids.Table {
  Key = Int
  fn column() -> row_ids.Column { Works.whole().ids_in("id") }
}

pub type Editions {}
Editions is tables.Shared { name = "edition" }

pub Editions is row_ids.Table {
  Key = Int
  fn column() -> row_ids.Column { Editions.whole().ids_in("id") }
}

// The database's own functions that a statement may call. The search needs this one.
pub const callable_sql_functions = tables.views_and_functions(["search_form"])

// All members share the catalog. Any of them may add to it.
pub fn works() -> sql.Writable<Works, sql.Everyone> {
  // Nothing checks whose rows a database's function reaches, so `callable_sql_functions` only
  // counts with this opt-out. It's safe because search_form reads no table.
  tables.any_views_and_functions()
  Works.rows()
}

pub fn editions() -> sql.Writable<Editions, sql.Everyone> { Editions.rows() }

pub type Books {}

Books is tables.OfMember {
  name = "book"
  member_column = "seller_id"
}

pub fn books_of(seller: auth.Owner) -> sql.Rows<Books> { Books.readable(seller) }

pub type Sets {}

Sets is tables.OfMember {
  name = "book_set"
  member_column = "seller_id"
}

pub fn sets_of(seller: auth.Owner) -> sql.Rows<Sets> { Sets.readable(seller) }

// package.stet lets only store.stet call this, so no route can go around the shelf's rules.
pub fn stock_to_change(seller: auth.Owner) -> (sql.Writable<Sets>, sql.Writable<Books>) {
  (Sets.writable(seller), Books.writable(seller))
}

pub data BookRow is Row { id: Int, seller_id: Int, work_id: Int, book: Book }
pub data SetRow is Row { id: Int, seller_id: Int, work_id: Int, set: BookSet }

pub fn book_rows_of(seller: auth.Owner) -> sql.Rows<BookRow> { "select * from {books_of(seller)}" }

// ## The market
// Every member sees what's on sale. The rest of a seller's stock is private.

// These two include what's reserved or on hold, which the market doesn't show.
fn listed_sets() -> sql.Rows<SetRow> { Sets.whole().any_owner_read<SetRow>("is_listed") }

pub fn books_in_listed_sets() -> sql.Rows<BookRow> {
  Books.whole().any_owner_read<BookRow>(
    "exists (select 1 from {listed_sets()} listed where listed.id = book.set_id)"
  )
}

// These two have what `Shelf.available_terms` would let a buyer reserve. A reserved set is always a
// listed one.
pub fn books_on_sale() -> sql.Rows<BookRow> {
  Books.whole().any_owner_read<BookRow>("""
    price is not null and not is_missing and buyer_id is null and not exists (
      select 1 from {listed_sets()} whole
      where whole.id = book.set_id and whole.buyer_id is not null)
    """)
}

// This counts, so that each set's books are looked up by index. With `not exists` and no
// statistics, Postgres may read every book for each set.
pub fn sets_on_sale() -> sql.Rows<SetRow> {
  Sets.whole().any_owner_read<SetRow>("""
    is_listed and buyer_id is null and 1 > (
      select count(*) from {books_in_listed_sets()} member
      where member.set_id = book_set.id and member.buyer_id is not null)
    """)
}

// ## Reservations

pub type Reservations {}

Reservations is tables.Shared {
  name = "reservation"
  fixed = ["seller_id", "buyer_id"]
}

pub fn reservations_of(member: SignedIn<Text>) -> sql.Writable<Reservations, sql.Everyone> {
  Reservations.rows().where_any(["buyer_id = {id_of(member)}", "seller_id = {id_of(member)}"])
}

pub data Reported is Row { id: Int, set_id: Int? }

pub fn reported_books() -> sql.Rows<Reported> {
  Books.whole().any_owner_read<Reported>("report is not null")
}

// A buyer's request has to reach the seller's shelf. package.stet lets only reservations.stet call
// this.
pub fn seller_to_deal_with(seller_id: Int) -> auth.Owner { http.any_owner("{seller_id}") }
