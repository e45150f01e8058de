// A seller offers less while a report waits.
import keys { KeyChecks }
import tasks
import server/scenarios { Reply, wait }
import ./scene {
  Deal, Plan, Shop, add_member, correct, fine_set, is_refused, open_shop, plain_fine_set, summary,
  test_keys, with_server,
}

with scenarios
with Keys, KeyChecks = test_keys()

fn Deal.proposed_price(self) -> Int { @proposal().int_at("offer.terms.price") }

fn Deal.accept_at(self, price: Int) -> Reply {
  copies = @proposal().json_at("offer.terms.copies")
  @accept("\{\"price\":{price},\"copies\":{copies}}")
}

// Bo accepts the good spare in place of a missing volume, for 45000.
fn settle_for_less(shop: Shop) -> Deal {
  deal = shop.reserve_set()
  shop.correct(2, `{"is_missing":true}`)
  _ = shop.change(`{"spare_floor":"good"}`)
  expect summary(deal.proposal(), "offer.") == "complete good" and deal.proposed_price() == 60_000

  reduced = deal.reduce(45_000)
  expect reduced.status() == 200 and reduced.body == deal.proposal().body
  expect deal.shown().int_at("terms.price") == 60_000
  expect is_refused(deal.accept_at(60_000), "terms_changed")
  expect deal.accept_at(45_000).int_at("terms.price") == 45_000
  deal
}

test "a reduction never alters the set's own price" {
  with_server(() => {
    shop = open_shop(fine_set)
    deal = settle_for_less(shop)
    expect shop.shown().int_at("price") == 60_000 and shop.shown().int_at("asking_price") == 60_000
    _ = deal.cancel()
    expect shop.market_price() == 60_000
  })
}

test "a proposal is at the lowest of the agreed price, the asking price and the last reduction" {
  with_server(() => {
    shop = open_shop(fine_set)
    deal = settle_for_less(shop)
    shop.correct(1, `{"condition":"near_fine"}`)
    expect deal.proposed_price() == 45_000
    expect is_refused(deal.reduce(50_000), "above_agreed_price")
    expect deal.reduce(40_000).int_at("offer.terms.price") == 40_000
    shop.correct(3, `{"is_missing":true}`)
    expect deal.proposed_price() == 30_000
    expect deal.reduce(20_000).int_at("offer.terms.price") == 20_000
    expect deal.reduce(25_000).int_at("offer.terms.price") == 25_000

    expect deal.accept_at(25_000).status() == 200
    expect deal.sell().text_at("state") == "sold"
    expect deal.shown().int_at("terms.price") == 25_000
  })
}

test "a single copy can be reduced too, by its seller and while a report waits" {
  with_server(() => {
    (shop, cy) = (open_shop(Plan { ..fine_set, spares: [(2, "fine")] }), add_member("cy"))
    (ann, single) = (shop.seller, shop.spares[0])
    correct(ann, single, `{"price":4000}`)
    deal = shop.reserve_copy(single)
    expect is_refused(deal.reduce(2500), "nothing_to_accept")

    correct(ann, single, `{"condition":"good"}`)
    expect deal.reduce(2500).int_at("offer.terms.price") == 2500
    refusal = deal.buyer.post("{deal.path}/reduction", `{"price":1}`)
    expect refusal.status() == 403 and refusal.text_at("code") == "not_the_seller"
    expect cy.post("{deal.path}/reduction", `{"price":1}`).status() == 404
    expect deal.reduce(-1).status() == 400 and deal.proposed_price() == 2500

    correct(ann, single, `{"condition":"fine"}`)
    correct(ann, single, `{"condition":"fair"}`)
    expect deal.proposed_price() == 4000
    _ = deal.reduce(2000)
    expect deal.accept_at(2000).status() == 200

    _ = deal.cancel()
    listing = cy.get("/listings/copies/{single}")
    expect listing.text_at("terms.copies.0.condition") == "fair"
    expect listing.int_at("terms.price") == 4000
    expect is_refused(deal.reduce(1000), "already_ended")
  })
}

test "a set's reduction lapses when the last of its reports is taken back" {
  with_server(() => {
    shop = open_shop(fine_set)
    deal = shop.reserve_set()
    for volume in [1, 2] { shop.correct(volume, `{"condition":"good"}`) }
    _ = deal.reduce(0)
    shop.correct(1, `{"condition":"fine"}`)
    expect deal.proposed_price() == 0

    shop.correct(2, `{"condition":"fine"}`)
    shop.correct(2, `{"condition":"good"}`)
    expect deal.proposed_price() == 60_000
  })
}

test "a reduction creates no offer, but applies to one that appears" {
  with_server(() => {
    shop = open_shop(Plan { ..fine_set, on_loss: "fill_or_withdraw" })
    deal = shop.reserve_set()
    shop.correct(2, `{"is_missing":true}`)
    expect deal.reduce(45_000).json_at("offer") == "null"
    _ = shop.change(`{"spare_floor":null}`)
    expect deal.proposed_price() == 45_000
  })
}

test "a buyer who accepts as the seller replaces a reduction pays just what they sent" {
  with_server(() => {
    shop = open_shop(fine_set)
    deal = shop.reserve_set()
    shop.correct(1, `{"condition":"good"}`)
    seen = deal.reduce(40_000).json_at("offer.terms")
    first = each(0..2)
    statuses = tasks.map_index(2, i => if i == first {
      deal.accept(seen).status()
    } else {
      deal.reduce(50_000).status()
    })

    agreed = deal.shown().int_at("terms.price")
    expect (statuses[first], statuses[1 - first], agreed) is (200, 409, 40_000) | (409, 200, 60_000)
  })
}

test "a reduction that races the taking back of its report never outlasts it" {
  with_server(() => {
    shop = open_shop(fine_set)
    deal = shop.reserve_set()
    shop.correct(1, `{"condition":"good"}`)
    first = each(0..2)
    _ = tasks.map_index(2, i => if i == first {
      expect deal.reduce(40_000).status() is 200 | 409
    } else {
      _ = shop.correct(1, `{"condition":"fine"}`)
    })

    shop.correct(1, `{"condition":"good"}`)
    expect deal.proposed_price() == 60_000
  })
}

test "accepting leaves firm_until alone, and a reservation that has ended refuses its buyer too" {
  with_server(() => {
    shop = open_shop(plain_fine_set)
    deal = shop.reserve_set()
    firm_until = deal.shown().text_at("firm_until")
    wait(1m)
    shop.correct(1, `{"condition":"good"}`)
    expect deal.accept(deal.proposed_terms()).text_at("firm_until") == firm_until

    refusal = deal.buyer.post("{deal.path}/reduction", `{"price":1}`)
    expect refusal.status() == 403 and refusal.text_at("code") == "not_the_seller"
    expect deal.sell().text_at("state") == "sold"
    expect is_refused(deal.buyer.post("{deal.path}/reduction", `{"price":1}`), "already_ended")
    expect is_refused(deal.buyer.post("{deal.path}/sale", ""), "already_ended")
  })
}
