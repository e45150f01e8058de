import json
import keys { KeyChecks }
import server/scenarios { day, kill, start, wait }
import ./scene {
  Deal, Plan, add_member, combine, ids_of, is_refused, offer_set, open_shop, plain_fine_set, stock,
  summary, take_up, test_keys, with_server,
}

with scenarios
with Keys, KeyChecks = test_keys()

test "reserving a set takes each of its copies off the market, until it's canceled" {
  with_server(() => {
    (shop, cy) = (open_shop(), add_member("cy"))
    single = "/listings/copies/{shop.copies[0]}"
    terms = cy.get(single).json_at("terms")
    deal = shop.reserve_set()

    expect ids_of(cy.get("/listings/copies")).is_empty()
      and ids_of(cy.get("/listings/sets")).is_empty()
    expect is_refused(cy.post("{single}/reservation", terms), "unavailable")
    expect is_refused(shop.seller.post("/copies/{shop.copies[0]}/sale", ""), "reserved")
    expect is_refused(shop.seller.delete("/copies/{shop.copies[0]}"), "reserved")

    expect deal.cancel().text_at("state") == "canceled"
    expect cy.post("{single}/reservation", terms).status() == 201
    expect is_refused(deal.cancel(), "already_ended")
  })
}

test "reserving a copy puts its set on hold, and the sale repairs the set" {
  with_server(() => {
    (shop, cy) = (open_shop(), add_member("cy"))
    spare = stock(shop.seller, shop.edition, 2, "fair")
    listing = "/listings/sets/{shop.set}"
    terms = cy.get(listing).json_at("terms")
    deal = shop.reserve_copy(shop.copies[1])

    expect shop.shown().text_at("status") == "on_hold" and cy.get(listing).status() == 404
    expect ids_of(cy.get("/listings/copies")) == [shop.copies[0], shop.copies[2], spare]
    expect is_refused(cy.post("{listing}/reservation", terms), "unavailable")
    expect is_refused(shop.seller.post("/sets/{shop.set}/sale", ""), "reserved")
    expect is_refused(shop.seller.patch("/copies/{shop.copies[1]}", `{"price":2000}`), "reserved")

    expect deal.sell().text_at("state") == "sold"
    expect cy.get(listing).int_at("terms.copies.1.id") == spare

    // The set that cy looked at had a better second volume.
    expect is_refused(cy.post("{listing}/reservation", terms), "terms_changed")
  })
}

test "a listing that's withdrawn, sold or unknown is refused just as a reserved one is" {
  with_server(() => {
    (shop, bo, cy) = (open_shop(Plan { on_loss: "withdraw" }), add_member("bo"), add_member("cy"))
    terms = take_up(bo, "copies", shop.copies[0]).json_at("terms")
    _ = shop.seller.post("/copies/{shop.copies[1]}/sale", "")
    ids = [shop.copies[0], shop.copies[1], 99]
    for listing in ids.map(id => "copies/{id}") + ["sets/{shop.set}", "sets/99"] {
      expect is_refused(cy.post("/listings/{listing}/reservation", terms), "unavailable")
    }
  })
}

test "a reserved copy isn't a spare" {
  with_server(() => {
    (shop, bo) = (open_shop(), add_member("bo"))
    spare = stock(shop.seller, shop.edition, 2)
    _ = take_up(bo, "copies", spare)
    _ = shop.seller.post("/copies/{shop.copies[1]}/sale", "")
    expect shop.shown().text_at("label") == "incomplete"
    expect ids_of(shop.seller.get("/sets/{shop.set}/completion"), "gaps.0.spares").is_empty()
    expect is_refused(offer_set(shop.seller, shop.edition, [spare]), "reserved")
  })
}

test "a seller can't change a reserved set, and its buyer gets what they agreed to" {
  with_server(() => {
    (shop, bo) = (open_shop(), add_member("bo"))
    (ann, path) = (shop.seller, "/sets/{shop.set}")
    other = offer_set(ann, shop.edition, [stock(ann, shop.edition, 1, "fine")]).int_at("id")
    deal = Deal(ann, bo, "sets", shop.set)
    for change in [`{"price":1}`, `{"is_listed":false}`, `{"copy_ids":[1,2]}`] {
      expect is_refused(ann.patch(path, change), "reserved")
    }

    for (into, from) in [(shop.set, other), (other, shop.set)] {
      expect is_refused(combine(ann, into, from), "reserved")
    }

    expect is_refused(ann.delete(path), "reserved")
      and is_refused(ann.post("{path}/sale", ""), "reserved")
    expect ann.patch(path, `{"on_loss":"withdraw"}`).text_at("status") == "reserved"

    sold = deal.sell()
    expect sold.json_at("terms") == deal.first_terms and ids_of(sold, "terms.copies") == shop.copies
    expect ann.get(path).status() == 404 and ann.get("/copies").int_at("items.size") == 1
    expect bo.get("/reservations?state=sold").json_at("items.0") == sold.body
    expect ids_of(bo.get("/reservations?state=open")).is_empty()
  })
}

test "only its two parties reach a reservation, and the seller can't cancel for seven days" {
  with_server(() => {
    (shop, cy) = (open_shop(), add_member("cy"))
    expect take_up(shop.seller, "sets", shop.set).status() == 403
    Deal { buyer, path, .. } = shop.reserve_set()
    expect cy.get(path).status() == 404 and cy.post("{path}/cancel", "").status() == 404
    expect ids_of(cy.get("/reservations")).is_empty()
    expect buyer.post("{path}/sale", "").status() == 403

    kill()  // Time passes quickest while the server is off.
    wait(day * 7 - 1m)
    start([])
    expect shop.seller.post("{path}/cancel", "").text_at("code") == "still_firm"
    wait(1m)
    expect shop.seller.post("{path}/cancel", "").text_at("state") == "canceled"
  })
}

test "swapping a reserved copy out puts its set back on sale, and the copy is sold as agreed" {
  with_server(() => {
    shop = open_shop(Plan { ..plain_fine_set, spares: [(2, "good")] })
    deal = shop.reserve_copy(shop.copies[1])
    expect shop.shown().text_at("status") == "on_hold"

    ids = [shop.copies[0], shop.spares[0], shop.copies[2]]
    swapped = shop.change(json.object().put("copy_ids", ids).finish())
    expect swapped.text_at("status") == "available" and summary(swapped) == "complete good"
    expect deal.sell().json_at("terms") == deal.first_terms
    expect shop.shown().body == swapped.body
  })
}
