// Sends long random series of commands to the real server and to a plain model of each seller's
// shelf. What's on sale is stated both on the shelf and in the market's SQL, and this holds the two
// together.
import format { Flat }
import json { Json }
import keys { KeyChecks }
import random
import server/scenarios { Reply, TestClient }
import ./books { Condition, Facts }
import ./draws { some_command, volume_count }
import ./model { Model }
import ./scene { add_edition, add_member, add_work, combine, ids_of, test_keys, with_server }
import ./shelf { Command, Item, Listing, OnLoss, Settings, Terms }

with scenarios
with Keys, KeyChecks = test_keys()

data Seller { id: Int, client: TestClient, model: Model = Model {}, steps: Int = 0 }

// One reservation, which may have ended. The model numbers its buyers from 1.
data ModelDeal { id: Int, seller_id: Int, buyer: Int, listing: Listing, terms: Terms, state: Text }

fn ModelDeal.path(self) -> Text { "/reservations/{@id}" }

data Town { sellers: List<Seller>, buyers: List<TestClient>, deals: List<ModelDeal> = [] }

// All of the stock is of one work, in two editions.
fn open_town() -> Town {
  work = add_work("Emma")
  for edition_id in [1, 2] {
    expect add_edition(work, volume_count(edition_id)) == edition_id
  }

  Town {
    sellers: [
      Seller { id: 2, client: add_member("ann") },
      Seller { id: 3, client: add_member("bo") },
    ],
    buyers: [add_member("cy"), add_member("di")],
  }
}

// ## Commands

fn path_of(listing: Listing) -> Text {
  match listing {
    :book(id) => "/listings/copies/{id}"
    :set(id) => "/listings/sets/{id}"
  }
}

fn Town.open_deal(self, listing: Listing) -> Int {
  @deals.find_where(deal => deal.listing == listing and deal.state == "open")
    else panic("only an open reservation is drawn")
}

// The members that offering a set and editing it have in common.
fn set_body(copy_ids: [Int], settings: Settings) -> json.Writer {
  json.object()
    .put("copy_ids", copy_ids)
    .put("price", settings.price)
    .put("on_loss", settings.on_loss)
    .put("spare_floor", settings.spare_floor)
    .put("broken_discount", settings.broken_discount)
    .put("takes_arrivals", settings.takes_arrivals)
}

fn Town.send(self, seller: TestClient, command: Command) -> Reply {
  match command {
    :add_book(_, facts, price) => {
      body = json.object().put("edition_id", facts.edition_id).put("volume", facts.volume)
      seller.post("/copies", body.put("condition", facts.condition).put("price", price).finish())
    }
    :edit_book(id, facts, price) => seller.patch(
      "/copies/{id}",
      json.object()
        .put("edition_id", facts.edition_id)
        .put("volume", facts.volume)
        .put("condition", facts.condition)
        .put("is_missing", facts.is_missing)
        .put("price", price)
        .finish(),
    )
    :sell_book(id) => seller.post("/copies/{id}/sale", "")
    :remove_book(id) => seller.delete("/copies/{id}")
    :add_set(_, edition_id, _, copy_ids, settings) =>
      seller.post("/sets", set_body(copy_ids, settings).put("edition_id", edition_id).finish())
    :edit_set(id, copy_ids, settings) => {
      body = set_body(copy_ids, settings).put("is_listed", settings.is_listed)
      seller.patch("/sets/{id}", body.finish())
    }
    :combine_sets(id, other_id, price) => combine(seller, id, other_id, price)
    :sell_set(id) => seller.post("/sets/{id}/sale", "")
    :break_up_set(id) => seller.delete("/sets/{id}")
    :reserve(listing, buyer, terms) =>
      @buyers[buyer - 1].post("{path_of(listing)}/reservation", json.encode(terms))
    :release(listing, buyer) =>
      @buyers[buyer - 1].post("{@deals[@open_deal(listing)].path()}/cancel", "")
    :accept(listing, buyer, terms) =>
      @buyers[buyer - 1].post("{@deals[@open_deal(listing)].path()}/accept", json.encode(terms))
    :sell_reserved(listing, buyer) | :reduce(listing, buyer, _) => {
      // A request can't name the wrong buyer, so that buyer tries to act as the seller instead.
      deal = @deals[@open_deal(listing)]
      caller = if deal.buyer == buyer { seller } else { @buyers[buyer - 1] }
      :reduce(_, _, price) = command else return caller.post("{deal.path()}/sale", "")
      caller.post("{deal.path()}/reduction", json.object().put("price", price).finish())
    }
  }
}

// The server chooses the id of what's added.
fn with_id_from(reply: Reply, take command: Command) -> Command {
  if reply.status() != 201 { return command }
  match command {
    :add_book(_, facts, price) => :add_book(reply.int_at("id"), facts, price)
    :add_set(_, edition_id, count, copy_ids, settings) =>
      :add_set(reply.int_at("id"), edition_id, count, copy_ids, settings)
    else => command
  }
}

// Gives a command to both the server and the model, and returns whether they took it.
fn Town.obey(edit self, at: Int, drawn: Command) -> Bool {
  reply = @send(@sellers[at].client, drawn)
  command = with_id_from(reply, drawn)
  var next = copy @sellers[at].model
  next.apply(command) catch _ {
    expect (command, reply.status()) is (_, 403 | 404 | 409)
    return false
  }

  expect (command, reply.status()) is (_, 200 | 201 | 204)
  @sellers[at].model = next
  match command {
    :reserve(listing, buyer, terms) => @deals.push(ModelDeal {
      id: reply.int_at("id"),
      seller_id: @sellers[at].id,
      buyer,
      listing,
      terms,
      state: "open",
    })
    :accept(listing, _, terms) => @deals[@open_deal(listing)].terms = terms
    :release(listing, _) => @deals[@open_deal(listing)].state = "canceled"
    :sell_reserved(listing, _) => @deals[@open_deal(listing)].state = "sold"
    else => {}
  }

  true
}

// ## The market

// Reads part of a reply, which may have no fields but T's.
fn read_at<T: Json + Owned>(reply: Reply, path: Str) -> T {
  json.decode_strict<T>(reply.json_at(path)) catch e { panic("{path} has another shape: {e}") }
}

data ListedCopy is Json { id: Int, seller_id: Int, work_id: Int, terms: Terms }

data ListedSet is Json {
  id: Int,
  seller_id: Int,
  work_id: Int,
  edition_id: Int,
  volume_count: Int,
  label: Text,
  condition: Condition?,
  missing_volumes: List<Int>,
  terms: Terms,
}

fn Seller.listed_copy(self, id: Int) -> ListedCopy? {
  ListedCopy { id, seller_id: @id, work_id: 1, terms: try @model.offer(:book(id)) }
}

fn Seller.listed_set(self, id: Int) -> ListedSet? {
  terms = try @model.offer(:set(id))
  lot = @model.lots[id]
  (label, condition) = @model.summary(lot)
  ListedSet {
    id,
    seller_id: @id,
    work_id: 1,
    edition_id: lot.edition_id,
    volume_count: lot.volume_count,
    label,
    condition,
    missing_volumes: @model.gaps(lot),
    terms,
  }
}

fn Town.expect_market(self) {
  copies = @sellers
    .flat_map(seller => seller.model.tomes.keys().filter_map(id => seller.listed_copy(id)))
    .sorted_by(listed => listed.id)
  sets = @sellers
    .flat_map(seller => seller.model.lots.keys().filter_map(id => seller.listed_set(id)))
    .sorted_by(listed => listed.id)

  visitor = @buyers[0]
  expect read_at<List<ListedCopy>>(visitor.get("/listings/copies"), "items") == copies
  expect read_at<List<ListedSet>>(visitor.get("/listings/sets"), "items") == sets
  for (flag, label) in [("true", "complete"), ("false", "incomplete")] {
    expect read_at<List<ListedSet>>(visitor.get("/listings/sets?complete={flag}"), "items")
      == sets.filter(listed => listed.label == label)
  }
}

// The pages for one listing, and the filters. These take many requests, so they're read less often.
fn Town.expect_searches(self) {
  visitor = @buyers[1]
  for seller in @sellers {
    for id in seller.model.tomes.keys() {
      reply = visitor.get(path_of(:book(id)))
      shown = if reply.status() == 404 { none } else { json.try_decode<ListedCopy>(reply.body) }
      expect shown == seller.listed_copy(id)
    }

    for id in seller.model.lots.keys() {
      reply = visitor.get(path_of(:set(id)))
      shown = if reply.status() == 404 { none } else { json.try_decode<ListedSet>(reply.body) }
      expect shown == seller.listed_set(id)
    }

    copies = seller.model.tomes.keys().sorted().filter_map(id => seller.listed_copy(id))
    sets = seller.model.lots.keys().sorted().filter_map(id => seller.listed_set(id))
    for edition_id in [1, 2] {
      filter = "work_id=1&seller_id={seller.id}&edition_id={edition_id}"
      expect ids_of(visitor.get("/listings/sets?{filter}"))
        == sets.filter(listed => listed.edition_id == edition_id).map(listed => listed.id)
      expect ids_of(visitor.get("/listings/copies?{filter}&volume=2"))
        == copies
          .flat_map(listed => listed.terms.copies)
          .filter(item => item.edition_id == edition_id and item.volume == 2)
          .map(item => item.id)
    }
  }
}

// ## A seller's own stock

data OwnCopy is Json {
  id: Int,
  work_id: Int,
  facts: Flat<Facts>,
  price: Int?,
  set_id: Int?,
  awaits_buyer: Bool,
}

data OwnSet is Json {
  id: Int,
  work_id: Int,
  edition_id: Int,
  volume_count: Int,
  price: Int,
  asking_price: Int,
  on_loss: OnLoss,
  spare_floor: Condition?,
  broken_discount: Int?,
  takes_arrivals: Bool,
  status: Text,
  label: Text,
  condition: Condition?,
  missing_volumes: List<Int>,
  copies: List<Item>,
}

fn Seller.expect_stock(self) {
  copies = @model.tomes.map((id, tome) => OwnCopy {
    id,
    work_id: 1,
    facts: Flat(tome.pending else tome.facts),
    price: tome.price,
    set_id: @model.lot_of(id),
    awaits_buyer: tome.pending is not none,
  })

  expect read_at<List<OwnCopy>>(@client.get("/copies"), "items") == copies.sorted_by(own => own.id)

  sets = @model.lots.map((id, lot) => {
    (label, condition) = @model.summary(lot)
    OwnSet {
      id,
      work_id: 1,
      edition_id: lot.edition_id,
      volume_count: lot.volume_count,
      price: lot.price,
      asking_price: @model.asks(lot),
      on_loss: lot.on_loss,
      spare_floor: lot.spare_floor,
      broken_discount: lot.broken_discount,
      takes_arrivals: lot.takes_arrivals,
      status: @model.status(id),
      label,
      condition,
      missing_volumes: @model.gaps(lot),
      copies: @model.items(lot.members),
    }
  })

  expect read_at<List<OwnSet>>(@client.get("/sets"), "items") == sets.sorted_by(own => own.id)
}

data Gap is Json { volume: Int, spares: List<Item>, from_other_sellers: List<ListedCopy> }

// Returns the five best copies of one volume that this seller has on sale, and in no set on sale.
fn Seller.best_offers(self, edition_id: Int, volume: Int) -> List<ListedCopy> {
  ids = @model.tomes
    .filter((_, tome) => (tome.facts.edition_id, tome.facts.volume) == (edition_id, volume))
    .keys()
    .filter(id => not (@model.lot_of(id) is some(lot_id) and @listed_set(lot_id) is not none))
  offers = ids.filter_map(id => @listed_copy(id))
  copy offers.sorted_by(each => (-@model.grade(each.id), each.terms.price, each.id)).first_items(5)
}

fn Seller.expect_completions(self, other: Seller) {
  for id, lot in @model.lots {
    gaps = @model.gaps(lot).map(volume => Gap {
      volume,
      spares: @model.items(@model.spares(id, volume)),
      from_other_sellers: other.best_offers(lot.edition_id, volume),
    })

    reply = @client.get("/sets/{id}/completion")
    expect read_at<List<Gap>>(reply, "gaps") == gaps
    expect read_at<Bool>(reply, "spares_complete_it")
      == gaps.all(gap => @model.usable_spares(id, gap.volume).size > 0)
  }
}

// ## Reservations

fn Seller.expect_deal(self, buyer: TestClient, deal: ModelDeal) {
  path = deal.path()
  ids = deal.terms.copies.map(item => item.id).sorted()
  reported = ids.filter(id => deal.state == "open" and @model.tomes[id].pending is not none)
  shown = buyer.get(path)
  expect shown.text_at("state") == deal.state and read_at<Terms>(shown, "terms") == deal.terms
  expect read_at<Bool>(shown, "awaits_buyer") == not reported.is_empty()

  proposal = buyer.get("{path}/proposal")
  if reported.is_empty() {
    expect proposal.status() == 404
    return
  }

  hold = @model.holds.first_where(each => each.listing == deal.listing) else panic("it's held")
  offered = if proposal.json_at("offer") == "null" {
    none
  } else {
    some(read_at<Terms>(proposal, "offer.terms"))
  }

  expect ids_of(proposal, "reports") == reported and offered == @model.proposal(hold)
}

fn Town.expect_deals(self) {
  for at, buyer in @buyers {
    theirs = @deals.filter(deal => deal.buyer == at + 1)
    expect ids_of(buyer.get("/reservations")) == theirs.map(deal => deal.id)
  }

  for seller in @sellers {
    theirs = @deals.filter(deal => deal.seller_id == seller.id)
    expect ids_of(seller.client.get("/reservations")) == theirs.map(deal => deal.id)
    for deal in theirs { seller.expect_deal(@buyers[deal.buyer - 1], deal) }
  }
}

test "the server agrees with the plain model" (seed: u64) {
  set_time_limit(10m)
  with_server(() => {
    var rng = random.new(seed), town = open_town()
    for step in 1..=150 {
      at = if rng.below(3) == 0 { 1 } else { 0 }
      town.sellers[at].steps += 1
      command = some_command(edit rng, town.sellers[at].model, town.sellers[at].steps)

      // If a refusal changed anything, the next comparison will show it.
      if town.obey(at, command) {
        town.expect_market()
        town.sellers[at].expect_stock()
      }

      if step % 10 == 0 { town.sellers[at].expect_completions(town.sellers[1 - at]) }
      if step % 30 == 0 { town.expect_deals() }
      if step % 75 == 0 { town.expect_searches() }
    }
  })
}
