// What happens when a reserved copy goes missing or is corrected.
import keys { KeyChecks }
import server/scenarios { Reply }
import ./scene { Plan, ids_of, is_refused, open_shop, stock, test_keys, with_server }

with scenarios
with Keys, KeyChecks = test_keys()

fn awaits_buyer(shown: Reply) -> Bool { shown.json_at("awaits_buyer") == "true" }

test "a reserved set that loses a volume is only repaired once its buyer accepts" {
  with_server(() => {
    shop = open_shop()
    spare = stock(shop.seller, shop.edition, 2, "fair")
    deal = shop.reserve_set()
    agreed = deal.shown().json_at("terms")
    expect deal.proposal().status() == 404
    expect is_refused(deal.accept(agreed), "nothing_to_accept")
    expect ids_of(deal.buyer.get("/reservations?awaits_buyer=true")).is_empty()
    expect awaits_buyer(shop.correct(2, `{"is_missing":true}`))

    waiting = shop.shown()
    expect ids_of(waiting, "copies") == shop.copies and deal.shown().json_at("terms") == agreed
    expect waiting.text_at("label") == "in_question" and waiting.json_at("condition") == "null"
    expect deal.buyer.get("/reservations?awaits_buyer=true").int_at("items.size") == 1
    expect is_refused(deal.sell(), "awaits_buyer")

    proposal = deal.proposal()
    expect ids_of(proposal, "reports") == [shop.copies[1]]
    expect proposal.text_at("offer.label") == "complete"
      and proposal.text_at("offer.condition") == "fair"
    offered = proposal.json_at("offer.terms")
    expect shop.seller.post("{deal.path}/accept", offered).status() == 403
    accepted = deal.accept(offered)
    expect accepted.json_at("terms") == offered and accepted.json_at("awaits_buyer") == "false"
    expect ids_of(shop.shown(), "copies") == [shop.copies[0], spare, shop.copies[2]]
    expect deal.sell().json_at("terms") == offered
  })
}

test "a buyer who cancels instead leaves the set to be repaired as usual" {
  with_server(() => {
    shop = open_shop(Plan { on_loss: "relabel" })
    deal = shop.reserve_set()
    expect awaits_buyer(shop.correct(1, `{"is_missing":true}`))
    expect awaits_buyer(shop.correct(3, `{"condition":"poor"}`))
    expect deal.cancel().json_at("awaits_buyer") == "false"
    listing = deal.buyer.get("/listings/sets/{shop.set}")
    expect listing.json_at("missing_volumes") == "[1]" and listing.text_at("condition") == "poor"
  })
}

test "a buyer can't accept a proposal that has changed since they saw it" {
  with_server(() => {
    shop = open_shop()
    spare = stock(shop.seller, shop.edition, 2)
    deal = shop.reserve_set()
    expect awaits_buyer(shop.correct(2, `{"is_missing":true}`))
    seen = deal.proposed_terms()
    _ = shop.seller.post("/copies/{spare}/sale", "")
    expect is_refused(deal.accept(seen), "terms_changed")
    expect ids_of(shop.shown(), "copies") == shop.copies
    expect deal.proposal().text_at("offer.label") == "incomplete"
  })
}

test "nothing is offered for a set that its seller would withdraw, until the copy is found" {
  with_server(() => {
    shop = open_shop(Plan { on_loss: "withdraw" })
    deal = shop.reserve_set()
    expect awaits_buyer(shop.correct(2, `{"is_missing":true}`))
    expect deal.proposal().json_at("offer") == "null"
    expect is_refused(deal.accept(deal.shown().json_at("terms")), "unavailable")

    // An edit that's about something else leaves the report as it is.
    expect awaits_buyer(shop.correct(2, `{"price":1500}`))
    shop.correct(2, `{"is_missing":false}`)
    expect shop.shown().text_at("label") == "complete"
    expect deal.sell().status() == 200
  })
}

test "two volumes whose numbers were swapped still make a complete set" {
  with_server(() => {
    shop = open_shop(Plan { on_loss: "withdraw" })
    deal = shop.reserve_set()
    expect awaits_buyer(shop.correct(1, `{"volume":2}`))
    expect awaits_buyer(shop.correct(2, `{"volume":1}`))
    accepted = deal.accept(deal.proposed_terms())
    expect ids_of(accepted, "terms.copies") == [1, 0, 2].map(i => shop.copies[i])
  })
}

test "a copy that's reserved by itself is corrected in the same way" {
  with_server(() => {
    shop = open_shop()
    deal = shop.reserve_copy(shop.copies[0])
    expect awaits_buyer(shop.correct(1, `{"condition":"poor"}`))
    expect shop.shown().text_at("label") == "in_question"
    expect is_refused(deal.sell(), "awaits_buyer")

    accepted = deal.accept(deal.proposed_terms())
    expect accepted.text_at("terms.copies.0.condition") == "poor"
    expect shop.shown().text_at("condition") == "poor"
      and shop.shown().text_at("status") == "on_hold"
  })
}

test "a reserved set that loses every volume at once is filled from any spare that there is" {
  with_server(() => {
    (shop, spare_volume) = (open_shop(Plan { on_loss: "fill_or_relabel" }), each(1, 2, 3))
    spare = stock(shop.seller, shop.edition, spare_volume)
    deal = shop.reserve_set()
    for volume in [1, 2, 3] {
      expect awaits_buyer(shop.correct(volume, `{"is_missing":true}`))
    }

    _ = deal.cancel()
    expect ids_of(shop.shown(), "copies") == [spare]
    expect shop.shown().text_at("status") == "available"
  })
}
