import json
import keys { KeyChecks }
import server/scenarios { Reply, TestClient }
import ./scene {
  Deal, add_edition, add_member, add_work, combine, correct, ids_of, is_refused, offer_set,
  open_shop, open_shops, plain_fine_set, stock, test_keys, with_server,
}

with scenarios
with Keys, KeyChecks = test_keys()

test "a set with every volume is complete, and as good as its worst volume" {
  with_server(() => {
    (ann, edition) = (add_member("ann"), add_edition(add_work("Emma"), 3))
    ids = [stock(ann, edition, 3, "fine"), stock(ann, edition, 1, "fair"), stock(ann, edition, 2)]
    set = offer_set(ann, edition, ids)
    expect set.text_at("label") == "complete" and set.text_at("condition") == "fair"
    expect set.int_at("copies.0.id") == ids[1] and set.json_at("missing_volumes") == "[]"
    expect ann.get("/sets").json_at("items.0") == set.body
    expect ann.get("/copies/{ids[0]}").int_at("set_id") == set.int_at("id")
  })
}

test "a set that lacks volumes says which" {
  with_server(() => {
    (ann, edition) = (add_member("ann"), add_edition(add_work("Emma"), 3))
    set = offer_set(ann, edition, [stock(ann, edition, 2)])
    expect set.text_at("label") == "incomplete" and set.json_at("missing_volumes") == "[1,3]"
  })
}

test "a set takes only its seller's loose copies of its edition, one of each volume" {
  with_server(() => {
    (ann, bo, emma) = (add_member("ann"), add_member("bo"), add_work("Emma"))
    (edition, reprint) = (add_edition(emma, 3), add_edition(emma, 3, "Bentley, 1833"))
    (first, lost) = (stock(ann, edition, 1), stock(ann, edition, 2))
    correct(ann, lost, `{"is_missing":true}`)
    expect is_refused(offer_set(ann, edition, [first, stock(ann, edition, 1)]), "repeated_volume")
    expect is_refused(offer_set(ann, edition, [first, stock(ann, reprint, 2)]), "wrong_edition")
    expect is_refused(offer_set(ann, edition, [first, lost]), "missing")
    expect is_refused(offer_set(ann, edition, []), "empty_set")
    expect offer_set(ann, edition, [first, stock(bo, edition, 2)]).status() == 404

    id = offer_set(ann, edition, [first]).int_at("id")
    expect is_refused(offer_set(ann, edition, [first]), "in_another_set")
    expect bo.delete("/sets/{id}").status() == 404
    expect ann.delete("/sets/{id}").status() == 204
    expect offer_set(ann, edition, [first]).status() == 201
  })
}

test "a seller changes a set's copies, price and listing in one step" {
  with_server(() => {
    (ann, edition) = (add_member("ann"), add_edition(add_work("Emma"), 2))
    (worn, better, second) =
      (stock(ann, edition, 1), stock(ann, edition, 1), stock(ann, edition, 2))
    path = "/sets/{offer_set(ann, edition, [worn]).int_at("id")}"
    body = json.object().put("copy_ids", [second, better]).put("price", 9000).finish()
    edited = ann.patch(path, body)
    expect ids_of(edited, "copies") == [better, second] and edited.int_at("price") == 9000
    expect ann.get("/copies/{worn}").json_at("set_id") == "null"

    // A refused edit changes nothing.
    clash = json.object().put("copy_ids", [worn, better]).put("price", 1).finish()
    expect is_refused(ann.patch(path, clash), "repeated_volume")
    expect is_refused(ann.patch(path, `{"copy_ids":[]}`), "empty_set")
    expect ann.get(path).body == edited.body

    expect ann.patch(path, `{"is_listed":false}`).text_at("status") == "withdrawn"
    expect ann.patch(path, `{"is_listed":true}`).body == edited.body
  })
}

test "an edit with several mistakes is refused for a known field's first" {
  with_server(() => {
    refusal = open_shop().change(`{"colour":"red","takes_arrivals":1,"price":"low"}`)
    expect refusal.status() == 400 and refusal.text_at("field") == "price"
  })
}

test "combined sets keep the better copy of each volume, and the rest become loose" {
  with_server(() => {
    (ann, edition) = (add_member("ann"), add_edition(add_work("Clarissa"), 4))
    these = [stock(ann, edition, 1), stock(ann, edition, 2, "poor"), stock(ann, edition, 3)]
    those = [stock(ann, edition, 2), stock(ann, edition, 3), stock(ann, edition, 4)]
    id = offer_set(ann, edition, these).int_at("id")
    other_id = offer_set(ann, edition, those).int_at("id")

    combined = combine(ann, id, other_id, price: 8000)
    expect ids_of(combined, "copies") == [these[0], those[0], these[2], those[2]]
    expect combined.text_at("label") == "complete" and combined.int_at("price") == 8000
    expect ann.get("/sets/{other_id}").status() == 404
    for spare in [these[1], those[1]] {
      expect ann.get("/copies/{spare}").json_at("set_id") == "null"
    }
  })
}

test "a set isn't combined while one of its copies is in question" {
  with_server(() => {
    (ann, bo, edition) = (add_member("ann"), add_member("bo"), add_edition(add_work("Emma"), 2))
    lost = stock(ann, edition, 1, "fine")
    id = offer_set(ann, edition, [lost]).int_at("id")
    those = [stock(ann, edition, 1), stock(ann, edition, 2)]
    other_id = offer_set(ann, edition, those).int_at("id")
    deal = Deal(ann, bo, "copies", lost)
    correct(ann, lost, `{"is_missing":true}`)

    expect is_refused(combine(ann, id, other_id), "awaits_buyer")
    expect is_refused(combine(ann, other_id, id), "awaits_buyer")

    _ = deal.cancel()
    expect ids_of(combine(ann, id, other_id), "copies") == those
  })
}

test "combining moves no reserved copy, and leaves a withdrawn set withdrawn" {
  with_server(() => {
    [a, b] = open_shops(plain_fine_set, [[1, 2], [3]]) else panic("two were offered")
    _ = a.change(`{"is_listed":false}`)
    deal = b.reserve_copy(b.copies[0])
    expect is_refused(combine(a.seller, a.set, b.set, price: 70_000), "reserved")
    expect b.shown().text_at("status") == "on_hold" and a.shown().int_at("price") == 60_000

    _ = deal.cancel()
    combined = combine(a.seller, a.set, b.set, price: 70_000)
    expect combined.text_at("label") == "complete" and combined.text_at("status") == "withdrawn"
    expect combined.int_at("price") == 70_000
  })
}

test "a set is only combined with another of the same seller and edition" {
  with_server(() => {
    (ann, bo, emma) = (add_member("ann"), add_member("bo"), add_work("Emma"))
    (edition, reprint) = (add_edition(emma, 2), add_edition(emma, 2, "Reprint"))
    id = offer_set(ann, edition, [stock(ann, edition, 1)]).int_at("id")
    reprinted = offer_set(ann, reprint, [stock(ann, reprint, 2)]).int_at("id")
    expect is_refused(combine(ann, id, reprinted), "wrong_edition")
    expect is_refused(combine(ann, id, id), "same_set")
    expect combine(ann, id, offer_set(bo, edition, [stock(bo, edition, 2)]).int_at("id")).status()
      == 404
  })
}

test "a set that's sold takes its copies with it, and leaves the spares" {
  with_server(() => {
    (ann, edition) = (add_member("ann"), add_edition(add_work("Emma"), 2))
    id = offer_set(ann, edition, [stock(ann, edition, 1), stock(ann, edition, 2)]).int_at("id")
    spare = stock(ann, edition, 1)
    expect ann.post("/sets/{id}/sale", "").status() == 204
    left = ann.get("/copies")
    expect left.int_at("items.size") == 1 and left.int_at("items.0.id") == spare
    expect ann.get("/sets").int_at("items.size") == 0
  })
}
