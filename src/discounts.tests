// What a set with gaps asks.
import json
import keys { KeyChecks }
import server/scenarios
import ./scene {
  combine, fine_set, is_refused, offer_set, open_shop, stock, summary, test_keys, with_server,
}
import ./shelf { BookSet, Settings }

with scenarios
with Keys, KeyChecks = test_keys()

test "the asking price follows a set as it loses and gains copies" {
  with_server(() => {
    shop = open_shop(fine_set)
    shop.sell(2)
    expect shop.market_price() == 30_000
    expect shop.shown().int_at("price") == 60_000 and shop.shown().int_at("asking_price") == 30_000
    shop.sell(3)
    expect shop.market_price() == 15_000

    ids = [shop.copies[0], shop.spares[0], stock(shop.seller, shop.edition, 3, "fine")]
    expect summary(shop.change(json.object().put("copy_ids", ids[..2]).finish()))
      == "incomplete good"
    expect shop.market_price() == 30_000
    expect summary(shop.change(json.object().put("copy_ids", ids).finish())) == "complete good"
    expect shop.market_price() == 60_000
  })
}

test "the asking price is rounded down once, and a discount of 0 isn't the same as none" {
  with_server(() => {
    shop = open_shop(fine_set)
    shop.sell(2)
    for (discount, asked) in [("33", 446), ("0", 666), ("99", 6), ("null", 1000)] {
      edited = shop.change("\{\"price\":1000,\"broken_discount\":{discount}}")
      expect edited.json_at("broken_discount") == discount
      expect edited.int_at("asking_price") == asked and shop.market_price() == asked
    }
  })
}

test "the largest set at the highest price doesn't overflow" {
  settings = Settings {
    price: 1_000_000_000_000,
    on_loss: :relabel,
    is_listed: true,
    spare_floor: none,
    broken_discount: 1,
    takes_arrivals: false,
  }

  set = BookSet { edition_id: 1, volume_count: 500, settings }
  expect set.asking_price(499) == 988_020_000_000
}

test "a discount has to be a whole percentage under 100" {
  with_server(() => {
    shop = open_shop(fine_set)
    rest = "\"edition_id\":{shop.edition},\"copy_ids\":[{shop.spares[0]}],\"on_loss\":\"relabel\""
    for discount in ["100", "-1", "2.5", `"25"`] {
      setting = "\"price\":1,\"broken_discount\":{discount}"
      expect shop.change("\{{setting}}").status() == 400
      expect shop.seller.post("/sets", "\{{setting},{rest}}").status() == 400
    }

    plain = shop.seller.post("/sets", "\{\"price\":1,{rest}}")
    expect plain.json_at("broken_discount") == "null" and plain.int_at("asking_price") == 1
  })
}

test "after combining, the set that remains keeps its own discount" {
  with_server(() => {
    shop = open_shop(fine_set)
    shop.sell(2)
    shop.sell(3)
    other = offer_set(shop.seller, shop.edition, [shop.spares[0]]).int_at("id")
    _ = shop.seller.patch("/sets/{other}", `{"broken_discount":90}`)
    expect combine(shop.seller, shop.set, other, price: 30_000).int_at("broken_discount") == 25
    expect shop.market_price() == 15_000
  })
}

test "a reserved set that loses a volume is proposed for less, and keeps its discount" {
  with_server(() => {
    shop = open_shop(fine_set)
    deal = shop.reserve_set()
    shop.correct(2, `{"is_missing":true}`)
    proposal = deal.proposal()
    expect proposal.int_at("offer.terms.price") == 30_000
    expect deal.shown().int_at("terms.price") == 60_000
    expect shop.shown().int_at("asking_price") == 60_000
    expect is_refused(shop.change(`{"broken_discount":50}`), "reserved")
    expect is_refused(shop.change(`{"broken_discount":null}`), "reserved")
    expect shop.change(`{"broken_discount":25}`).status() == 200

    expect deal.accept(proposal.json_at("offer.terms")).status() == 200
    expect deal.sell().int_at("terms.price") == 30_000
  })
}

test "a reserved set that turns out to be complete costs its buyer no more" {
  with_server(() => {
    shop = open_shop(fine_set)
    shop.sell(3)
    _ = stock(shop.seller, shop.edition, 1, "fine")
    deal = shop.reserve_set()
    expect json.parse(deal.first_terms).at("price").int() == 30_000

    shop.correct(1, `{"volume":3}`)
    proposal = deal.proposal()
    expect summary(proposal, "offer.") == "complete fine"
    expect proposal.int_at("offer.terms.price") == 30_000
    if each(false, true) {
      accepted = deal.accept(proposal.json_at("offer.terms"))
      expect accepted.int_at("terms.price") == 30_000
    }

    _ = deal.cancel()
    expect shop.market_price() == 60_000
  })
}
