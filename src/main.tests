// Tests that cover the whole server.
import sql
import tasks
import server/access_test { Customer }
import server/request_search
import server/scenarios { Reply, TestClient, becomes_true }
import server/test_db
import ./scene {
  Deal, add_edition, add_member, add_work, combine, correct, offer_set, open_shop, stock, take_up,
  test_keys, with_distinct_ids, with_server,
}

with scenarios
with Keys, KeyChecks = test_keys()

fn reserve_on(buyer: TestClient, listing: Str, terms: Str) -> Reply {
  buyer.post("{listing}/reservation", terms)
}

test "when two buyers and the counter want one copy at once, only one of them gets it" {
  with_server(() => {
    (shop, bo, cy) = (open_shop(), add_member("bo"), add_member("cy"))
    (whole, single) = ("/listings/sets/{shop.set}", "/listings/copies/{shop.copies[0]}")
    (whole_terms, single_terms) = (bo.get(whole).json_at("terms"), cy.get(single).json_at("terms"))
    first = each(0..3)
    statuses = tasks.map_index(3, i => match (first + i) % 3 {
      0 => reserve_on(bo, whole, whole_terms).status()
      1 => reserve_on(cy, single, single_terms).status()
      else => shop.seller.post("/copies/{shop.copies[0]}/sale", "").status()
    })

    expect statuses.count(status => status is 201 | 204) == 1
    expect statuses.count(status => status is 404 | 409) == 2
  })
}

test "when two sets lose the same volume at once, only one gets the spare" {
  with_server(() => {
    shop = open_shop()
    others = [1, 2, 3].map(volume => stock(shop.seller, shop.edition, volume))
    _ = (offer_set(shop.seller, shop.edition, others), stock(shop.seller, shop.edition, 1))
    sold = [shop.copies[0], others[0]]
    expect tasks.map_index(2, i => shop.seller.post("/copies/{sold[i]}/sale", "").status())
      == [204, 204]
    sets = shop.seller.get("/sets")
    expect [0, 1].map(i => sets.text_at("items.{i}.label")).sorted() == ["complete", "incomplete"]
  })
}

test "a sale that races a report of a missing volume never leaves both done" {
  with_server(() => {
    shop = open_shop()
    deal = shop.reserve_set()
    first = each(0..2)
    statuses = tasks.map_index(2, i => if i == first {
      deal.sell().status()
    } else {
      shop.seller.patch("/copies/{shop.copies[0]}", `{"is_missing":true}`).status()
    })

    expect (statuses[first], statuses[1 - first]) is (200, 404) | (409, 200)
  })
}

test "a retried reservation is made once, whatever fails" {
  set_time_limit(5m)
  with_server(() => {
    (shop, bo) = (open_shop(), add_member("bo").with_header("idempotency-key", "k"))
    listing = "/listings/sets/{shop.set}"
    terms = bo.get(listing).json_at("terms")
    _ = simulate(() => reserve_on(bo, listing, terms))
    expect becomes_true(5m, () => reserve_on(bo, listing, terms).end is :status(201))
    expect bo.get("/reservations").int_at("items.size") == 1
    expect shop.shown().text_at("status") == "reserved"
  })
}

test "even a buyer who has reserved it can't reach a seller's stock" {
  with_server(() => {
    (shop, bo) = (open_shop(), add_member("bo"))
    _ = take_up(bo, "copies", shop.copies[0])
    (single, set) = ("/copies/{shop.copies[0]}", "/sets/{shop.set}")
    for path in [single, set] {
      expect bo.get(path).status() == 404 and bo.patch(path, `{"price":1}`).status() == 404
      expect bo.post("{path}/sale", "").status() == 404 and bo.delete(path).status() == 404
    }

    expect bo.get("/sets").int_at("items.size") == 0 and bo.get("/copies").int_at("items.size") == 0
  })
}

// A seller and a buyer who have used every route that can't be repeated. The seller is left with
// loose copies, partial sets, and a reserved set whose buyer has a change to accept.
fn set_up_traders(name: Str) -> Customer {
  (seller, buyer) = (add_member(name), add_member("{name} buyer"))
  edition = add_edition(add_work(name), 3)
  ids = [1, 2, 3, 1, 2, 3, 3, 1, 1, 1, 2].map(volume => stock(seller, edition, volume))
  parts = ids[3..7].map(id => offer_set(seller, edition, [id]).int_at("id"))
  whole = offer_set(seller, edition, ids[..3]).int_at("id")
  _ = combine(seller, parts[0], parts[1])
  _ = (seller.post("/sets/{parts[2]}/sale", ""), seller.delete("/sets/{parts[3]}"))
  _ = Deal(seller, buyer, "copies", ids[7]).cancel()
  _ = Deal(seller, buyer, "copies", ids[7]).sell()
  _ = (seller.post("/copies/{ids[8]}/sale", ""), seller.delete("/copies/{ids[9]}"))

  deal = Deal(seller, buyer, "sets", whole)
  correct(seller, ids[0], `{"condition":"poor"}`)
  _ = deal.accept(deal.proposed_terms())
  correct(seller, ids[1], `{"is_missing":true}`)
  _ = deal.reduce(4000)
  _ = seller.get("/sets/{parts[0]}/completion")

  // An example has to work again later, so this one has a set that nothing else touches.
  _ = seller.patch("/sets/{offer_set(seller, edition, [ids[10]]).int_at("id")}", `{"price":2}`)

  // Reserving, accepting and canceling all write to the seller's shelf, but never to these.
  seller_id: Sql = "(select id from account where name = {name})"
  Customer {
    people: [seller, copy buyer],
    never_changes: [
      ([copy buyer], "select id, price from book where seller_id = {seller_id}"),
      (
        [buyer],
        "select id, price, on_loss, spare_floor, broken_discount, takes_arrivals from book_set where seller_id = {seller_id}",
      ),
    ],
  }
}

// This finds each route by itself, including any that are added later.
test "each route keeps one pair of traders from another's stock and reservations" {
  set_time_limit(10m)
  access_test.run(
    with_distinct_ids,
    set_up_traders,
    [
      :shared("/works/*"),
      :shared("/listings/*"),
      :shared("GET /accounts/:id"),
      :shared_input("POST /copies", "edition_id"),
      :untested("POST /accounts/*"),  // Only staff can call these.
    ],
    read_rows: test_db.rows,
  )
}

test "no series of requests breaks a rule or gets a 500" (seed: request_search.Seed) {
  set_time_limit(10m)
  request_search.run(with_distinct_ids, seed, set_up_traders, requests: 100)
}
