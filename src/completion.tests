import keys { KeyChecks }
import server/scenarios
import ./scene {
  Deal, add_edition, add_member, add_work, correct, ids_of, offer_set, open_shop, stock, take_up,
  test_keys, with_server,
}

with scenarios
with Keys, KeyChecks = test_keys()

test "each gap lists the seller's own loose copies that would fill it, best first" {
  with_server(() => {
    (ann, emma) = (add_member("ann"), add_work("Emma"))
    (edition, reprint) = (add_edition(emma, 3), add_edition(emma, 3, "Reprint"))
    path = "/sets/{offer_set(ann, edition, [stock(ann, edition, 1)]).int_at("id")}/completion"
    (worn, fresh) = (stock(ann, edition, 2, "poor"), stock(ann, edition, 2, "fine"))
    _ = (stock(ann, edition, 1), stock(ann, reprint, 3))
    other_set = offer_set(ann, edition, [stock(ann, edition, 3)]).int_at("id")

    answer = ann.get(path)
    expect answer.int_at("gaps.size") == 2 and answer.json_at("spares_complete_it") == "false"
    expect answer.int_at("gaps.0.volume") == 2 and ids_of(answer, "gaps.0.spares") == [fresh, worn]
    expect answer.int_at("gaps.1.volume") == 3 and ids_of(answer, "gaps.1.spares").is_empty()
    expect ids_of(answer, "gaps.0.from_other_sellers").is_empty()

    _ = ann.delete("/sets/{other_set}")
    expect ann.get(path).json_at("spares_complete_it") == "true"
  })
}

test "each gap lists other sellers' five best loose copies that are on sale" {
  with_server(() => {
    (ann, bo, edition) = (add_member("ann"), add_member("bo"), add_edition(add_work("Emma"), 2))
    path = "/sets/{offer_set(ann, edition, [stock(ann, edition, 1)]).int_at("id")}/completion"
    _ = offer_set(bo, edition, [stock(bo, edition, 2, "fine")])
    correct(bo, stock(bo, edition, 2, "fine"), `{"price":null}`)
    ids = ["poor", "good", "good", "near_fine", "fair", "very_good"].map(
      c => stock(bo, edition, 2, c)
    )
    correct(bo, ids[2], `{"price":999}`)

    expect ids_of(ann.get(path), "gaps.0.from_other_sellers") == [3, 5, 2, 1, 4].map(i => ids[i])
    expect bo.get(path).status() == 404
  })
}

test "a gap lists no copy of another seller's that's reserved, missing or from another edition" {
  with_server(() => {
    (ann, bo, cy, emma) = (add_member("ann"), add_member("bo"), add_member("cy"), add_work("Emma"))
    (edition, reprint) = (add_edition(emma, 2), add_edition(emma, 2, "Reprint"))
    path = "/sets/{offer_set(ann, edition, [stock(ann, edition, 1)]).int_at("id")}/completion"
    (free, held) = (stock(bo, edition, 2, "poor"), stock(bo, edition, 2))
    deal = Deal(bo, cy, "copies", held)
    _ = take_up(cy, "sets", offer_set(bo, edition, [stock(bo, edition, 2)]).int_at("id"))
    correct(bo, stock(bo, edition, 2), `{"is_missing":true}`)
    _ = (stock(bo, reprint, 2), stock(bo, edition, 1))
    expect ids_of(ann.get(path), "gaps.0.from_other_sellers") == [free]

    _ = deal.cancel()
    expect ids_of(ann.get(path), "gaps.0.from_other_sellers") == [held, free]
  })
}

test "another seller's copy counts as loose while its set isn't on sale" {
  with_server(() => {
    (shop, bo) = (open_shop(), add_member("bo"))
    set = offer_set(bo, shop.edition, [stock(bo, shop.edition, 1)]).int_at("id")
    path = "/sets/{set}/completion"
    expect ids_of(bo.get(path), "gaps.0.from_other_sellers").is_empty()

    _ = shop.seller.patch("/sets/{shop.set}", `{"is_listed":false}`)
    expect ids_of(bo.get(path), "gaps.0.from_other_sellers") == [shop.copies[1]]

    _ = shop.seller.patch("/sets/{shop.set}", `{"is_listed":true}`)
    _ = take_up(bo, "copies", shop.copies[0])
    expect ids_of(bo.get(path), "gaps.0.from_other_sellers") == [shop.copies[1]]
  })
}

test "a volume that's reported missing is a gap, even while the set waits for its buyer" {
  with_server(() => {
    (shop, bo, kind) = (open_shop(), add_member("bo"), each("sets", "copies"))
    _ = take_up(bo, kind, if kind == "sets" { shop.set } else { shop.copies[1] })
    shop.correct(2, `{"is_missing":true}`)
    elsewhere = stock(bo, shop.edition, 2)

    path = "/sets/{shop.set}/completion"
    answer = shop.seller.get(path)
    expect answer.json_at("spares_complete_it") == "false"
    expect answer.int_at("gaps.size") == 1 and answer.int_at("gaps.0.volume") == 2
    expect ids_of(answer, "gaps.0.from_other_sellers") == [elsewhere]
    expect shop.shown().json_at("missing_volumes") == "[2]"

    spare = stock(shop.seller, shop.edition, 2)
    expect ids_of(shop.seller.get(path), "gaps.0.spares") == [spare]
  })
}
