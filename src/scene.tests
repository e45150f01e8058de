// Helpers for scenes, which run the real server beside an empty database, on a simulated network
// and clock. Each `post_` helper returns its reply, and the one below it returns just what was
// added.
import json
import keys { FakeKeys }
import server/db { Schema }
import server/scenarios { Reply, TestClient, as_user }
import server/test_db
import ./database
import ./main

const admin_token: Str = "the admin's token for tests"

// The test database accepts any client, so its password is empty.
pub fn test_keys() -> FakeKeys {
  FakeKeys.with_keys([("DATABASE_URL", "".bytes), ("ADMIN_TOKEN", admin_token.bytes)])
}

pub fn with_server(scene: fn()) { test_db.run(main.main, database.Migrations.steps, scene) }

// Generated requests follow an id by its value. With small ones, they'd take a copy's id for a
// set's, a volume or a price, and send it as the wrong member. Here each table has a range of its
// own.
pub fn with_distinct_ids(scene: fn()) {
  test_db.run(
    main.main,
    database.Migrations.steps,
    inserts: [
      "alter sequence account_id_seq restart 110000001",
      "alter sequence work_id_seq restart 120000001",
      "alter sequence edition_id_seq restart 130000001",
      "alter sequence book_id_seq restart 140000001",
      "alter sequence book_set_id_seq restart 150000001",
      "alter sequence reservation_id_seq restart 160000001",
    ],
    scene,
  )
}

pub fn with_token(name: Str, token: Str) -> TestClient {
  as_user(name).with_header("authorization", "Bearer {token}")
}

pub fn admin() -> TestClient { with_token("admin", admin_token) }

pub fn add_member(name: Str) -> TestClient {
  body = json.object().put("name", name).put("role", "member").finish()
  id = admin().post("/accounts", body).int_at("id")
  with_token(name, admin().post("/accounts/{id}/token", "").text_at("token"))
}

pub fn is_refused(reply: Reply, code: Str) -> Bool {
  reply.status() == 409 and reply.text_at("code") == code
}

pub fn post_work(title: Str, author: Str = "Anon") -> Reply {
  admin().post("/works", json.object().put("title", title).put("author", author).finish())
}

pub fn add_work(title: Str) -> Int { post_work(title).int_at("id") }

pub fn post_edition(work_id: Int, volume_count: Int, imprint: Str) -> Reply {
  body = json.object().put("imprint", imprint).put("volume_count", volume_count).finish()
  admin().post("/works/{work_id}/editions", body)
}

pub fn add_edition(work_id: Int, volume_count: Int, imprint: Str = "Murray, 1816") -> Int {
  post_edition(work_id, volume_count, imprint).int_at("id")
}

// With a price, the copy is on sale by itself.
pub fn post_copy(
  seller: TestClient,
  edition_id: Int,
  volume: Int,
  condition: Str,
  price: Int? = 1000,
) -> Reply {
  var body =
    json.object().put("edition_id", edition_id).put("volume", volume).put("condition", condition)
  if price is some(asked) { body = body.put("price", asked) }
  seller.post("/copies", body.finish())
}

pub fn stock(
  seller: TestClient,
  edition_id: Int,
  volume: Int,
  condition: Str = "good",
  price: Int? = 1000,
) -> Int {
  post_copy(seller, edition_id, volume, condition, price).int_at("id")
}

// Sends a correction that has to be taken, and returns the copy as it's now shown.
pub fn correct(seller: TestClient, copy_id: Int, body: Str) -> ignorable Reply {
  reply = seller.patch("/copies/{copy_id}", body)
  expect reply.status() == 200
  reply
}

// The set is on sale for 5000.
pub fn offer_set(
  seller: TestClient,
  edition_id: Int,
  copy_ids: [Int],
  on_loss: Str = "fill_or_relabel",
) -> Reply {
  body = json.object().put("edition_id", edition_id).put("copy_ids", copy_ids).put("price", 5000)
  seller.post("/sets", body.put("on_loss", on_loss).finish())
}

pub fn ids_of(reply: Reply, list: Str = "items") -> List<Int> {
  List.filled_by(reply.int_at("{list}.size"), i => reply.int_at("{list}.{i}.id"))
}

// Ann's shop, with a complete set of three good volumes, each of which is also on sale by itself.
pub data Shop { seller: TestClient, edition: Int, copies: List<Int>, set: Int }

pub fn open_shop(on_loss: Str = "fill_or_relabel") -> Shop {
  (seller, edition) = (add_member("ann"), add_edition(add_work("Emma"), 3))
  copies = [1, 2, 3].map(volume => stock(seller, edition, volume))
  set = offer_set(seller, edition, copies, on_loss).int_at("id")
  Shop { seller, edition, copies, set }
}

// Ann's three fine volumes, as a set at 60000 with a floor of very_good and a discount of 25. The
// last of `copies` is her spare of volume 2.
pub fn open_fine_shop(spare: Str = "good", on_loss: Str = "fill_or_relabel") -> Shop {
  (seller, edition) = (add_member("ann"), add_edition(add_work("Emma"), 3))
  copies = [1, 2, 3].map(volume => stock(seller, edition, volume, "fine"))
  body = json.object()
    .put("edition_id", edition)
    .put("copy_ids", copies)
    .put("price", 60_000)
    .put("on_loss", on_loss)
    .put("spare_floor", "very_good")
    .put("broken_discount", 25)
  set = seller.post("/sets", body.finish()).int_at("id")
  Shop { seller: copy seller, edition, copies: copies + [stock(seller, edition, 2, spare)], set }
}

pub fn Shop.change(self, body: Str) -> Reply { @seller.patch("/sets/{@set}", body) }

pub fn Shop.market_price(self) -> Int { admin().get("/listings/sets/{@set}").int_at("terms.price") }

pub fn Shop.sell(self, volume: Int) {
  expect @seller.post("/copies/{@copies[volume - 1]}/sale", "").status() == 204
}

pub fn Shop.correct(self, volume: Int, body: Str) -> ignorable Reply {
  correct(@seller, @copies[volume - 1], body)
}

// Returns the label and the condition of a set or an offer, as in "complete fine".
pub fn summary(reply: Reply, prefix: Str = "") -> Text {
  "{reply.text_at("{prefix}label")} {reply.text_at("{prefix}condition")}"
}

pub fn Shop.shown(self) -> Reply { @seller.get("/sets/{@set}") }

// Looks at a listing of "copies" or "sets", and reserves it on the terms that it shows.
pub fn take_up(buyer: TestClient, kind: Str, id: Int) -> Reply {
  listing = "/listings/{kind}/{id}"
  buyer.post("{listing}/reservation", buyer.get(listing).json_at("terms"))
}
