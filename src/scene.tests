// Helpers for scenes, which run the real server beside an empty database, on a simulated network
// and clock. Each `post_` helper returns its reply, and the one below it returns just what was
// added.
import json
import keys { FakeKeys }
import server/db { Schema }
import server/scenarios { Reply, TestClient, as_user }
import server/test_db
import ./database
import ./main

const admin_token: Str = "the admin's token for tests"

// The test database accepts any client, so its password is empty.
pub fn test_keys() -> FakeKeys {
  FakeKeys.with_keys([("DATABASE_URL", "".bytes), ("ADMIN_TOKEN", admin_token.bytes)])
}

pub fn with_server(scene: fn()) { test_db.run(main.main, database.Migrations.steps, scene) }

// Generated requests follow an id by its value. With small ones, they'd take a copy's id for a
// set's, a volume or a price, and send it as the wrong member. Here each table has a range of its
// own.
pub fn with_distinct_ids(scene: fn()) {
  test_db.run(
    main.main,
    database.Migrations.steps,
    inserts: [
      "alter sequence account_id_seq restart 110000001",
      "alter sequence work_id_seq restart 120000001",
      "alter sequence edition_id_seq restart 130000001",
      "alter sequence book_id_seq restart 140000001",
      "alter sequence book_set_id_seq restart 150000001",
      "alter sequence reservation_id_seq restart 160000001",
    ],
    scene,
  )
}

// ## Replies

pub fn is_refused(reply: Reply, code: Str) -> Bool {
  reply.status() == 409 and reply.text_at("code") == code
}

pub fn ids_of(reply: Reply, list: Str = "items") -> List<Int> {
  List.filled_by(reply.int_at("{list}.size"), i => reply.int_at("{list}.{i}.id"))
}

// Returns the label and the condition of a set or an offer, as in "complete fine".
pub fn summary(reply: Reply, prefix: Str = "") -> Text {
  "{reply.text_at("{prefix}label")} {reply.text_at("{prefix}condition")}"
}

// ## Accounts

pub fn with_token(name: Str, token: Str) -> TestClient {
  as_user(name).with_header("authorization", "Bearer {token}")
}

pub fn admin() -> TestClient { with_token("admin", admin_token) }

pub fn ask_for_token(caller: TestClient, id: Int) -> Reply {
  caller.post("/accounts/{id}/token", "")
}

pub fn post_account(caller: TestClient, name: Str, role: Str) -> Reply {
  caller.post("/accounts", json.object().put("name", name).put("role", role).finish())
}

pub fn add_member(name: Str) -> TestClient {
  id = post_account(admin(), name, "member").int_at("id")
  with_token(name, ask_for_token(admin(), id).text_at("token"))
}

// ## The catalog and stock

pub fn post_work(title: Str, author: Str = "Anon") -> Reply {
  admin().post("/works", json.object().put("title", title).put("author", author).finish())
}

pub fn add_work(title: Str) -> Int { post_work(title).int_at("id") }

pub fn post_edition(work_id: Int, volume_count: Int, imprint: Str) -> Reply {
  body = json.object().put("imprint", imprint).put("volume_count", volume_count).finish()
  admin().post("/works/{work_id}/editions", body)
}

pub fn add_edition(work_id: Int, volume_count: Int, imprint: Str = "Murray, 1816") -> Int {
  post_edition(work_id, volume_count, imprint).int_at("id")
}

// With a price, the copy is on sale by itself.
pub fn post_copy(
  seller: TestClient,
  edition_id: Int,
  volume: Int,
  condition: Str,
  price: Int? = 1000,
) -> Reply {
  var body =
    json.object().put("edition_id", edition_id).put("volume", volume).put("condition", condition)
  if price is some(asked) { body = body.put("price", asked) }
  seller.post("/copies", body.finish())
}

pub fn stock(
  seller: TestClient,
  edition_id: Int,
  volume: Int,
  condition: Str = "good",
  price: Int? = 1000,
) -> Int {
  post_copy(seller, edition_id, volume, condition, price).int_at("id")
}

// Sends a correction that has to be taken, and returns the copy as it's now shown.
pub fn correct(seller: TestClient, copy_id: Int, body: Str) -> ignorable Reply {
  reply = seller.patch("/copies/{copy_id}", body)
  expect reply.status() == 200
  reply
}

// What a shop stocks, and how it offers a set. A setting that's none is left out of the request.
pub data Plan {
  volumes: List<Int> = [1, 2, 3],
  condition: Text = "good",
  copy_price: Int = 1000,
  spares: List<(Int, Text)> = [],  // Each is a volume and its condition.
  price: Int = 5000,
  on_loss: Text = "fill_or_relabel",
  spare_floor: Text? = none,
  broken_discount: Int? = none,
  takes_arrivals: Bool? = none,
}

pub const plain_fine_set = Plan { condition: "fine", copy_price: 9000, price: 60_000 }

// The spare is below the floor.
pub const fine_set = Plan {
  ..plain_fine_set,
  spares: [(2, "good")],
  spare_floor: "very_good",
  broken_discount: 25,
}

pub fn offer_set(
  seller: TestClient,
  edition_id: Int,
  copy_ids: [Int],
  plan: Plan = Plan {},
) -> Reply {
  var body = json.object()
    .put("edition_id", edition_id)
    .put("copy_ids", copy_ids)
    .put("price", plan.price)
    .put("on_loss", plan.on_loss)
  if plan.spare_floor is some(floor) { body = body.put("spare_floor", floor) }
  if plan.broken_discount is some(discount) { body = body.put("broken_discount", discount) }
  if plan.takes_arrivals is some(is_on) { body = body.put("takes_arrivals", is_on) }
  seller.post("/sets", body.finish())
}

pub fn combine(seller: TestClient, id: Int, other_id: Int, price: Int = 8000) -> Reply {
  body = json.object().put("other_set_id", other_id).put("price", price).finish()
  seller.post("/sets/{id}/combine", body)
}

// ## Shops

// One of Ann's sets, of an edition that has three volumes. Each copy is also on sale by itself.
pub data Shop {
  seller: TestClient,
  edition: Int,
  set: Int,
  volumes: List<Int>,
  copies: List<Int>,  // The set was offered with these, one for each of `volumes`.
  spares: List<Int>,
}

// Ann offers a set for each list of volumes, which takes the place of the plan's. She adds all the
// copies first, so that none joins a set by itself.
pub fn open_shops(plan: Plan, sets: [List<Int>]) -> List<Shop> {
  (seller, edition) = (add_member("ann"), add_edition(add_work("Emma"), 3))
  stocked = sets.map(volumes => {
    volumes.map(volume => stock(seller, edition, volume, plan.condition, plan.copy_price))
  })

  spares = plan.spares.map(((volume, condition)) => {
    stock(seller, edition, volume, condition, plan.copy_price)
  })

  List.filled_by(sets.size, at => {
    set = offer_set(seller, edition, stocked[at], plan).int_at("id")
    Shop { seller, edition, set, volumes: sets[at], copies: stocked[at], spares }
  })
}

pub fn open_shop(plan: Plan = Plan {}) -> Shop { open_shops(plan, [plan.volumes])[0] }

fn Shop.copy_of(self, volume: Int) -> Int {
  @copies[@volumes.find(volume) else panic("the set was offered without that volume")]
}

pub fn Shop.change(self, body: Str) -> Reply { @seller.patch("/sets/{@set}", body) }

pub fn Shop.market_price(self) -> Int { admin().get("/listings/sets/{@set}").int_at("terms.price") }

pub fn Shop.sell(self, volume: Int) {
  expect @seller.post("/copies/{@copy_of(volume)}/sale", "").status() == 204
}

pub fn Shop.correct(self, volume: Int, body: Str) -> ignorable Reply {
  correct(@seller, @copy_of(volume), body)
}

pub fn Shop.shown(self) -> Reply { @seller.get("/sets/{@set}") }

// ## Reservations

// Looks at a listing of "copies" or "sets", and reserves it on the terms that it shows.
pub fn take_up(buyer: TestClient, kind: Str, id: Int) -> Reply {
  listing = "/listings/{kind}/{id}"
  buyer.post("{listing}/reservation", buyer.get(listing).json_at("terms"))
}

// A reservation that has been made. Each of its methods acts as the party who's meant to.
pub data Deal { seller: TestClient, buyer: TestClient, path: Text, first_terms: Text }

pub fn Deal.new(seller: TestClient, buyer: TestClient, kind: Str, id: Int) -> Deal {
  reserved = take_up(buyer, kind, id)
  path = "/reservations/{reserved.int_at("id")}"
  Deal { seller, buyer, path, first_terms: reserved.json_at("terms") }
}

// These two add a buyer, Bo.
pub fn Shop.reserve_set(self) -> Deal { Deal(@seller, add_member("bo"), "sets", @set) }
pub fn Shop.reserve_copy(self, id: Int) -> Deal { Deal(@seller, add_member("bo"), "copies", id) }

pub fn Deal.shown(self) -> Reply { @buyer.get(@path) }
pub fn Deal.proposal(self) -> Reply { @buyer.get("{@path}/proposal") }
pub fn Deal.proposed_terms(self) -> Text { @proposal().json_at("offer.terms") }
pub fn Deal.accept(self, terms: Str) -> Reply { @buyer.post("{@path}/accept", terms) }
pub fn Deal.cancel(self) -> Reply { @buyer.post("{@path}/cancel", "") }
pub fn Deal.sell(self) -> Reply { @seller.post("{@path}/sale", "") }

pub fn Deal.reduce(self, price: Int) -> Reply {
  @seller.post("{@path}/reduction", json.object().put("price", price).finish())
}
