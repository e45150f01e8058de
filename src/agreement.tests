// What happens when a reserved copy goes missing or is corrected.
import keys { KeyChecks }
import server/scenarios { Reply, TestClient }
import ./scene {
  Plan, Shop, add_member, ids_of, is_refused, open_shop, stock, take_up, test_keys, with_server,
}

with scenarios
with Keys, KeyChecks = test_keys()

// Bo reserves the shop's set. Returns him, and the reservation's path.
fn reserve_set(shop: Shop) -> (TestClient, Text) {
  bo = add_member("bo")
  (copy bo, "/reservations/{take_up(bo, "sets", shop.set).int_at("id")}")
}

fn awaits_buyer(shown: Reply) -> Bool { shown.json_at("awaits_buyer") == "true" }

test "a reserved set that loses a volume is only repaired once its buyer accepts" {
  with_server(() => {
    shop = open_shop()
    spare = stock(shop.seller, shop.edition, 2, "fair")
    (bo, path) = reserve_set(shop)
    agreed = bo.get(path).json_at("terms")
    expect bo.get("{path}/proposal").status() == 404
    expect is_refused(bo.post("{path}/accept", agreed), "nothing_to_accept")
    expect ids_of(bo.get("/reservations?awaits_buyer=true")).is_empty()
    expect awaits_buyer(shop.correct(2, `{"is_missing":true}`))

    waiting = shop.shown()
    expect ids_of(waiting, "copies") == shop.copies and bo.get(path).json_at("terms") == agreed
    expect waiting.text_at("label") == "in_question" and waiting.json_at("condition") == "null"
    expect bo.get("/reservations?awaits_buyer=true").int_at("items.size") == 1
    expect is_refused(shop.seller.post("{path}/sale", ""), "awaits_buyer")

    proposal = bo.get("{path}/proposal")
    expect ids_of(proposal, "reports") == [shop.copies[1]]
    expect proposal.text_at("offer.label") == "complete"
      and proposal.text_at("offer.condition") == "fair"
    offered = proposal.json_at("offer.terms")
    expect shop.seller.post("{path}/accept", offered).status() == 403
    accepted = bo.post("{path}/accept", offered)
    expect accepted.json_at("terms") == offered and accepted.json_at("awaits_buyer") == "false"
    expect ids_of(shop.shown(), "copies") == [shop.copies[0], spare, shop.copies[2]]
    expect shop.seller.post("{path}/sale", "").json_at("terms") == offered
  })
}

test "a buyer who cancels instead leaves the set to be repaired as usual" {
  with_server(() => {
    shop = open_shop(Plan { on_loss: "relabel" })
    (bo, path) = reserve_set(shop)
    expect awaits_buyer(shop.correct(1, `{"is_missing":true}`))
    expect awaits_buyer(shop.correct(3, `{"condition":"poor"}`))
    expect bo.post("{path}/cancel", "").json_at("awaits_buyer") == "false"
    listing = bo.get("/listings/sets/{shop.set}")
    expect listing.json_at("missing_volumes") == "[1]" and listing.text_at("condition") == "poor"
  })
}

test "a buyer can't accept a proposal that has changed since they saw it" {
  with_server(() => {
    shop = open_shop()
    spare = stock(shop.seller, shop.edition, 2)
    (bo, path) = reserve_set(shop)
    expect awaits_buyer(shop.correct(2, `{"is_missing":true}`))
    seen = bo.get("{path}/proposal").json_at("offer.terms")
    _ = shop.seller.post("/copies/{spare}/sale", "")
    expect is_refused(bo.post("{path}/accept", seen), "terms_changed")
    expect ids_of(shop.shown(), "copies") == shop.copies
    expect bo.get("{path}/proposal").text_at("offer.label") == "incomplete"
  })
}

test "nothing is offered for a set that its seller would withdraw, until the copy is found" {
  with_server(() => {
    shop = open_shop(Plan { on_loss: "withdraw" })
    (bo, path) = reserve_set(shop)
    expect awaits_buyer(shop.correct(2, `{"is_missing":true}`))
    expect bo.get("{path}/proposal").json_at("offer") == "null"
    expect is_refused(bo.post("{path}/accept", bo.get(path).json_at("terms")), "unavailable")

    // An edit that's about something else leaves the report as it is.
    expect awaits_buyer(shop.correct(2, `{"price":1500}`))
    shop.correct(2, `{"is_missing":false}`)
    expect shop.shown().text_at("label") == "complete"
    expect shop.seller.post("{path}/sale", "").status() == 200
  })
}

test "two volumes whose numbers were swapped still make a complete set" {
  with_server(() => {
    shop = open_shop(Plan { on_loss: "withdraw" })
    (bo, path) = reserve_set(shop)
    expect awaits_buyer(shop.correct(1, `{"volume":2}`))
    expect awaits_buyer(shop.correct(2, `{"volume":1}`))
    accepted = bo.post("{path}/accept", bo.get("{path}/proposal").json_at("offer.terms"))
    expect ids_of(accepted, "terms.copies") == [1, 0, 2].map(i => shop.copies[i])
  })
}

test "a copy that's reserved by itself is corrected in the same way" {
  with_server(() => {
    (shop, bo) = (open_shop(), add_member("bo"))
    path = "/reservations/{take_up(bo, "copies", shop.copies[0]).int_at("id")}"
    expect awaits_buyer(shop.correct(1, `{"condition":"poor"}`))
    expect shop.shown().text_at("label") == "in_question"
    expect is_refused(shop.seller.post("{path}/sale", ""), "awaits_buyer")

    accepted = bo.post("{path}/accept", bo.get("{path}/proposal").json_at("offer.terms"))
    expect accepted.text_at("terms.copies.0.condition") == "poor"
    expect shop.shown().text_at("condition") == "poor"
      and shop.shown().text_at("status") == "on_hold"
  })
}

test "a reserved set that loses every volume at once is filled from any spare that there is" {
  with_server(() => {
    (shop, spare_volume) = (open_shop(Plan { on_loss: "fill_or_relabel" }), each(1, 2, 3))
    spare = stock(shop.seller, shop.edition, spare_volume)
    (bo, path) = reserve_set(shop)
    for volume in [1, 2, 3] {
      expect awaits_buyer(shop.correct(volume, `{"is_missing":true}`))
    }

    _ = bo.post("{path}/cancel", "")
    expect ids_of(shop.shown(), "copies") == [spare]
    expect shop.shown().text_at("status") == "available"
  })
}
