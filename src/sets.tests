import keys { KeyChecks }
import server/scenarios
import ./scene {
  add_edition, add_member, add_work, is_refused, offer_set, stock, test_keys, with_server,
}

with scenarios
with Keys, KeyChecks = test_keys()

test "a set with every volume is complete, and as good as its worst volume" {
  with_server(() => {
    (ann, edition) = (add_member("ann"), add_edition(add_work("Emma"), 3))
    ids = [stock(ann, edition, 3, "fine"), stock(ann, edition, 1, "fair"), stock(ann, edition, 2)]
    set = offer_set(ann, edition, ids)
    expect set.text_at("label") == "complete" and set.text_at("condition") == "fair"
    expect set.int_at("copies.0.id") == ids[1] and set.json_at("missing_volumes") == "[]"
    expect ann.get("/sets").json_at("items.0") == set.body
    expect ann.get("/copies/{ids[0]}").int_at("set_id") == set.int_at("id")
  })
}

test "a set that lacks volumes says which" {
  with_server(() => {
    (ann, edition) = (add_member("ann"), add_edition(add_work("Emma"), 3))
    set = offer_set(ann, edition, [stock(ann, edition, 2)])
    expect set.text_at("label") == "incomplete" and set.json_at("missing_volumes") == "[1,3]"
  })
}

test "a set takes only its seller's loose copies of its edition, one of each volume" {
  with_server(() => {
    (ann, bo, emma) = (add_member("ann"), add_member("bo"), add_work("Emma"))
    (edition, reprint) = (add_edition(emma, 3), add_edition(emma, 3, "Bentley, 1833"))
    (first, lost) = (stock(ann, edition, 1), stock(ann, edition, 2))
    _ = ann.patch("/copies/{lost}", `{"is_missing":true}`)
    expect is_refused(offer_set(ann, edition, [first, stock(ann, edition, 1)]), "repeated_volume")
    expect is_refused(offer_set(ann, edition, [first, stock(ann, reprint, 2)]), "wrong_edition")
    expect is_refused(offer_set(ann, edition, [first, lost]), "missing")
    expect is_refused(offer_set(ann, edition, []), "empty_set")
    expect offer_set(ann, edition, [first, stock(bo, edition, 2)]).status() == 404

    id = offer_set(ann, edition, [first]).int_at("id")
    expect is_refused(offer_set(ann, edition, [first]), "in_another_set")
    expect bo.delete("/sets/{id}").status() == 404
    expect ann.delete("/sets/{id}").status() == 204
    expect offer_set(ann, edition, [first]).status() == 201
  })
}
