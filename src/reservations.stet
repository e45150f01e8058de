// The routes by which a buyer reserves a listing, and either party ends the reservation. The shelf
// only marks what's reserved now, and at what price. A reservation's row has all of the agreed
// terms, and stays as a record.
import error
import format { Flat }
import json { AsText, Json }
import sql { Row }
import server/db { Page, Tx }
import server/http { Created, SignedIn }
import server/row
import server/verbs { Verbs }
import ./access { BookRow, SetRow }
import ./books { Condition, Facts, Price }
import ./lists { Paging }
import ./shelf { Command, Description, Hold, Label, Listing, Shelf, Terms }
import ./store

pub fn add_routes(edit router: http.Router<Text>) {
  router.change("POST /listings/copies/:id/reservation", reserve_copy)
  router.change("POST /listings/sets/:id/reservation", reserve_set)
  router.read("GET /reservations", list_reservations)
  router.query("GET /reservations/:id", show_reservation)
  router.query("GET /reservations/:id/proposal", show_proposal)
  router.change("POST /reservations/:id/reduction", reduce)
  router.change("POST /reservations/:id/accept", accept)
  router.change("POST /reservations/:id/cancel", cancel)
  router.change("POST /reservations/:id/sale", record_sale)
}

// For this long, only the buyer can cancel.
const firm_period = 24h * 7

const max_open_per_buyer = 1000

type State = open | sold | canceled
State is Json
State is Row

// It has either a copy_id or a set_id.
data Reservation is Json, Row {
  id: Int,
  seller_id: Int,
  buyer_id: Int,
  work_id: Int,
  copy_id: Int?,
  set_id: Int?,
  state: State,
  firm_until: Moment,
  terms: AsText<Terms>,
  awaits_buyer: Bool,  // The seller has reported a change, which the buyer has to accept.
}

fn seen_by(member: SignedIn<Text>) -> sql.Rows<Reservation> {
  reported = access.reported_books()
  """
    select *, state = 'open' and (
        exists (select 1 from {reported} single where single.id = reservation.copy_id)
        or exists (select 1 from {reported} member where member.set_id = reservation.set_id)
      ) as awaits_buyer
    from {access.reservations_of(member)}
    """
}

fn Reservation.listing(self) -> Listing {
  if @set_id is some(id) { return :set(id) }
  :book(@copy_id else panic("a constraint gives each reservation a copy or a set"))
}

// It's open, and it's this buyer's reservation of this listing.
spec fn Reservation.holds(self, listing: Listing, buyer_id: Int) -> Bool {
  @state is :open and @buyer_id == buyer_id and match listing {
    :book(id) => @copy_id == id and @set_id is none
    :set(id) => @set_id == id
  }
}

fn Reservation.may_cancel(self, member_id: Int, now: Moment) -> Bool {
  member_id == @buyer_id or (member_id == @seller_id and now >= @firm_until)
}

fn change_shelf(edit tx: Tx, reservation: Reservation, command: Command) {
  seller = access.seller_to_deal_with(reservation.seller_id)
  _ = store.change(edit tx, seller, reservation.work_id, command)
}

// All that isn't on sale gets one refusal, whether it's reserved, withdrawn, sold or never existed.
// Otherwise anyone could find out what others have reserved.
fn unavailable() -> error.Error { store.as_error(:unavailable) }

fn reserve_copy(buyer: SignedIn<Text>, edit tx: Tx, id: Int, terms: Terms) -> Created<Reservation> {
  found = tx.find<BookRow>(access.books_on_sale(), id) else fail unavailable()
  Created(reserve(edit tx, buyer, found.seller_id, found.work_id, :book(id), terms))
}

fn reserve_set(buyer: SignedIn<Text>, edit tx: Tx, id: Int, terms: Terms) -> Created<Reservation> {
  found = tx.find<SetRow>(access.sets_on_sale(), id) else fail unavailable()
  Created(reserve(edit tx, buyer, found.seller_id, found.work_id, :set(id), terms))
}

fn reserve(
  edit tx: Tx,
  buyer: SignedIn<Text>,
  seller_id: Int,
  work_id: Int,
  listing: Listing,
  terms: Terms,
) -> Reservation {
  (buyer_id, theirs) = (access.id_of(buyer), access.reservations_of(buyer))
  if buyer_id == seller_id {
    fail error.forbidden("You can't reserve your own stock.", "own_stock")
  }

  open = row.required(
    tx.one<Int>("select count(*) from {theirs} where buyer_id = {buyer_id} and state = 'open'")
  )
  if open >= max_open_per_buyer {
    fail error.conflict("You have too many open reservations.", "too_many_reservations")
  }

  seller = access.seller_to_deal_with(seller_id)
  _ = store.change(edit tx, seller, work_id, :reserve(listing, buyer_id, terms))
  copy_id = if listing is :book(id) { some(id) } else { none }
  set_id = if listing is :set(id) { some(id) } else { none }
  reservation_id = row.required(tx.execute_one<Int>("""
    insert into {theirs} (seller_id, buyer_id, work_id, copy_id, set_id, state, firm_until, terms)
    values ({seller_id}, {buyer_id}, {work_id}, {copy_id}, {set_id}, 'open',
      {Clock.now() + firm_period}, {AsText(terms)})
    returning id
    """))
  show_reservation(buyer, edit tx, reservation_id)
}

data Filter is http.Query { state: State? = none, awaits_buyer: Bool? = none }

fn list_reservations(member: SignedIn<Text>, filter: Filter, paging: Paging) -> Page<Reservation> {
  var rows = seen_by(member)
  if filter.state is some(state) { rows = rows.where("state = {state}") }
  if filter.awaits_buyer is some(is_wanted) { rows = rows.where("awaits_buyer = {is_wanted}") }
  db.page<Reservation>(rows, "id", paging.page())
}

// Anyone but its buyer and its seller gets 404, as if it didn't exist.
fn show_reservation(member: SignedIn<Text>, edit tx: Tx, id: Int) -> Reservation {
  error.found(tx.find<Reservation>(seen_by(member), id))
}

fn open_reservation(edit tx: Tx, member: SignedIn<Text>, id: Int) -> Reservation {
  reservation = show_reservation(member, edit tx, id)
  if reservation.state is not :open {
    fail error.conflict("The reservation is already {reservation.state}.", "already_ended")
  }

  reservation
}

data Report { id: Int, facts: Flat<Facts> }

// A single copy has only its terms.
data Offer { label: Label?, condition: Condition?, missing_volumes: List<Int>?, terms: Terms }

// There's no offer if the seller's choice would withdraw the set, or a single copy is missing.
data Proposal { reports: List<Report>, offer: Offer? }
Proposal is Json { writes_null = true }

fn show_proposal(member: SignedIn<Text>, edit tx: Tx, id: Int) -> Proposal {
  reservation = show_reservation(member, edit tx, id)
  if not reservation.awaits_buyer { fail error.not_found("No change has been reported.") }

  listing = reservation.listing()
  stock =
    store.load(edit tx, access.seller_to_deal_with(reservation.seller_id), reservation.work_id)
  reports = stock.reported_in(listing).map(book_id => {
    Report { id: book_id, facts: Flat(stock.books[book_id].latest_facts()) }
  })

  repaired = stock.if_released(listing, reservation.buyer_id) catch _ {
    panic("an open reservation is marked on its shelf")
  }

  Proposal { reports, offer: offer_on(repaired, listing, stock.hold_on(listing)) }
}

fn offer_on(stock: Shelf, listing: Listing, earlier: Hold) -> Offer? {
  terms = try stock.terms_after(earlier, listing)
  :set(id) = listing
    else return Offer { label: none, condition: none, missing_volumes: none, terms }
  Description { label, condition, missing_volumes, .. } = stock.describe(id)
  Offer { label, condition, missing_volumes, terms }
}

data Reduction is Json { price: Price }

fn reduce(member: SignedIn<Text>, edit tx: Tx, id: Int, wanted: Reduction) -> Proposal {
  // Only its seller offers less, and at the price that they sent.
  claim before change_shelf(_, held, command) {
    command is :reduce(listing, buyer_id, price)
      and held.holds(listing, buyer_id)
      and access.id_of(member) == held.seller_id
      and price == wanted.price
  }

  reservation = open_reservation(edit tx, member, id)
  if access.id_of(member) != reservation.seller_id {
    fail error.forbidden("Only the seller can reduce the price.", "not_the_seller")
  }

  command = Command.reduce(reservation.listing(), reservation.buyer_id, wanted.price)
  change_shelf(edit tx, reservation, command)
  show_proposal(member, edit tx, id)
}

fn accept(member: SignedIn<Text>, edit tx: Tx, id: Int, terms: Terms) -> Reservation {
  // Only its buyer agrees to a change, and only to the terms that they sent.
  claim before change_shelf(_, held, command) {
    command is :accept(listing, buyer_id, agreed)
      and held.holds(listing, buyer_id)
      and access.id_of(member) == held.buyer_id
      and agreed == terms
  }

  reservation = open_reservation(edit tx, member, id)
  if access.id_of(member) != reservation.buyer_id {
    fail error.forbidden("Only the buyer can accept a change.", "not_the_buyer")
  }

  change_shelf(edit tx, reservation, :accept(reservation.listing(), reservation.buyer_id, terms))
  tx.must_change(
    "update {access.reservations_of(member)} set terms = {AsText(terms)} where id = {id}"
  )
  show_reservation(member, edit tx, id)
}

fn end_as(edit tx: Tx, member: SignedIn<Text>, id: Int, state: State) -> Reservation {
  tx.must_change("update {access.reservations_of(member)} set state = {state} where id = {id}")
  show_reservation(member, edit tx, id)
}

fn cancel(member: SignedIn<Text>, edit tx: Tx, id: Int) -> Reservation {
  // While it's firm, only its buyer cancels it.
  claim before change_shelf(_, held, command) {
    command is :release(listing, buyer_id)
      and held.holds(listing, buyer_id)
      and (access.id_of(member) == held.buyer_id
        or (access.id_of(member) == held.seller_id
          and last Clock.now returned now
          and now >= held.firm_until))
  }

  // It's recorded as canceled just when its stock has been freed.
  claim before end_as(_, _, ended_id, state) {
    ended_id == id and state is :canceled and change_shelf returned _
  }

  claim if succeeds { end_as returned _ }

  reservation = open_reservation(edit tx, member, id)
  if not reservation.may_cancel(access.id_of(member), Clock.now()) {
    fail error.forbidden("Only the buyer can cancel before {reservation.firm_until}.", "still_firm")
  }

  change_shelf(edit tx, reservation, :release(reservation.listing(), reservation.buyer_id))
  end_as(edit tx, member, id, :canceled)
}

fn record_sale(member: SignedIn<Text>, edit tx: Tx, id: Int) -> Reservation {
  // Only its seller records the sale.
  claim before change_shelf(_, held, command) {
    command is :sell_reserved(listing, buyer_id)
      and held.holds(listing, buyer_id)
      and access.id_of(member) == held.seller_id
  }

  // It's recorded as sold just when its stock has been taken.
  claim before end_as(_, _, ended_id, state) {
    ended_id == id and state is :sold and change_shelf returned _
  }

  claim if succeeds { end_as returned _ }

  reservation = open_reservation(edit tx, member, id)
  if access.id_of(member) != reservation.seller_id {
    fail error.forbidden("Only the seller can record the sale.", "not_the_seller")
  }

  change_shelf(edit tx, reservation, :sell_reserved(reservation.listing(), reservation.buyer_id))
  end_as(edit tx, member, id, :sold)
}
