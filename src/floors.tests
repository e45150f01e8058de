// Which spares a set's floor lets a repair use.
import json
import keys { KeyChecks }
import server/scenarios
import ./scene {
  Plan, combine, fine_set, ids_of, offer_set, open_shop, stock, summary, test_keys, with_server,
}

with scenarios
with Keys, KeyChecks = test_keys()

test "a spare below the floor stays loose, until the seller adds it by hand" {
  with_server(() => {
    shop = open_shop(fine_set)
    (ann, spare) = (shop.seller, shop.spares[0])
    shop.sell(2)
    expect summary(shop.shown()) == "incomplete fine"
    expect ann.get("/copies/{spare}").json_at("set_id") == "null"

    completion = ann.get("/sets/{shop.set}/completion")
    expect ids_of(completion, "gaps.0.spares") == [spare]
    expect completion.json_at("spares_complete_it") == "false"

    body = json.object().put("copy_ids", [shop.copies[0], spare, shop.copies[2]]).finish()
    expect summary(shop.change(body)) == "complete good"
  })
}

test "a spare that just reaches the floor is used" {
  with_server(() => {
    shop = open_shop(Plan { ..fine_set, spares: [(2, "very_good")] })
    shop.sell(2)
    expect summary(shop.shown()) == "complete very_good" and shop.market_price() == 60_000
  })
}

test "a set whose only spare is below the floor is withdrawn, if its seller chose that" {
  with_server(() => {
    shop = open_shop(Plan { ..fine_set, on_loss: "fill_or_withdraw" })
    shop.sell(2)
    expect shop.shown().text_at("status") == "withdrawn"
  })
}

test "the floor doesn't bind a set's own copies, however they're corrected" {
  with_server(() => {
    shop = open_shop(fine_set)
    shop.correct(1, `{"condition":"poor"}`)
    expect summary(shop.shown()) == "complete poor" and shop.market_price() == 60_000

    shop.sell(3)
    shop.correct(1, `{"volume":3}`)
    expect ids_of(shop.shown(), "copies") == [shop.copies[1], shop.copies[0]]
  })
}

test "the floor doesn't bind combining, and the set that remains keeps its own" {
  with_server(() => {
    shop = open_shop(fine_set)
    shop.sell(2)
    other = offer_set(shop.seller, shop.edition, [shop.spares[0]]).int_at("id")
    _ = shop.seller.patch("/sets/{other}", `{"spare_floor":"poor"}`)
    combined = combine(shop.seller, shop.set, other)
    expect summary(combined) == "complete good" and combined.text_at("spare_floor") == "very_good"
  })
}

test "a proposal follows the floor, which may change while the set is reserved" {
  with_server(() => {
    shop = open_shop(fine_set)
    deal = shop.reserve_set()
    shop.correct(2, `{"is_missing":true}`)
    expect summary(deal.proposal(), "offer.") == "incomplete fine"
    expect shop.change(`{"spare_floor":"good"}`).text_at("status") == "reserved"
    expect summary(deal.proposal(), "offer.") == "complete good"
  })
}

test "a floor is null until it's given, outlasts other edits, and is cleared by null" {
  with_server(() => {
    shop = open_shop()
    expect shop.shown().json_at("spare_floor") == "null"
    expect shop.change(`{"spare_floor":"mint"}`).status() == 400
    _ = shop.change(`{"spare_floor":"fine"}`)
    expect shop.change(`{"price":1}`).text_at("spare_floor") == "fine"
    expect shop.change(`{"spare_floor":null}`).json_at("spare_floor") == "null"

    spare = stock(shop.seller, shop.edition, 1)
    expect offer_set(shop.seller, shop.edition, [spare], Plan { spare_floor: "mint" }).status()
      == 400
  })
}

test "clearing the floor repairs nothing, then or when the rest of the set is sold" {
  with_server(() => {
    shop = open_shop(Plan { ..fine_set, spare_floor: "fine" })
    shop.sell(2)
    cleared = shop.change(`{"spare_floor":null}`)
    expect cleared.text_at("label") == "incomplete" and cleared.int_at("asking_price") == 30_000
    expect shop.seller.get("/sets/{shop.set}/completion").json_at("spares_complete_it") == "true"

    for volume in [1, 3] { shop.sell(volume) }
    emptied = shop.shown()
    expect emptied.text_at("status") == "withdrawn" and emptied.json_at("condition") == "null"
    expect emptied.int_at("price") == 60_000 and emptied.int_at("asking_price") == 0
    expect shop.seller.get("/copies/{shop.spares[0]}").json_at("set_id") == "null"
  })
}
