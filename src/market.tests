import keys { KeyChecks }
import server/scenarios
import ./scene {
  add_edition, add_member, add_work, correct, ids_of, offer_set, stock, test_keys, with_server,
}

with scenarios
with Keys, KeyChecks = test_keys()

test "a copy is listed by itself while it has a price and isn't missing, even if it's in a set" {
  with_server(() => {
    (ann, bo, edition) = (add_member("ann"), add_member("bo"), add_edition(add_work("Emma"), 3))
    ids = [stock(ann, edition, 1), stock(ann, edition, 2), stock(ann, edition, 3)]
    _ = offer_set(ann, edition, ids)
    expect ids_of(bo.get("/listings/copies")) == ids
    expect ids_of(bo.get("/listings/copies?edition_id={edition}&volume=2&seller_id=2")) == [ids[1]]
    for filter in ["work_id=9", "edition_id=9", "seller_id=3"] {
      expect ids_of(bo.get("/listings/copies?{filter}")).is_empty()
    }

    correct(ann, ids[0], `{"price":null}`)
    correct(ann, ids[1], `{"is_missing":true}`)
    expect ids_of(bo.get("/listings/copies")) == [ids[2]]
    expect bo.get("/listings/copies/{ids[0]}").status() == 404
    expect bo.get("/listings/copies/{ids[2]}").json_at("terms")
      == `{"price":1000,"copies":[{"id":3,"edition_id":1,"volume":3,"condition":"good"}]}`
  })
}

test "a set's listing follows its repairs" {
  with_server(() => {
    (ann, bo, edition) = (add_member("ann"), add_member("bo"), add_edition(add_work("Emma"), 2))
    ids = [stock(ann, edition, 1), stock(ann, edition, 2)]
    set = offer_set(ann, edition, ids).int_at("id")
    correct(ann, ids[0], `{"price":null}`)
    expect bo.get("/listings/sets?complete=true").text_at("items.0.label") == "complete"
    expect ids_of(bo.get("/listings/sets?complete=false")).is_empty()
    for filter in ["work_id=9", "edition_id=9", "seller_id=3"] {
      expect ids_of(bo.get("/listings/sets?{filter}")).is_empty()
    }

    _ = ann.post("/copies/{ids[1]}/sale", "")
    expect ids_of(bo.get("/listings/sets?complete=true")).is_empty()
    expect ids_of(bo.get("/listings/sets?complete=false")) == [set]
    listing = bo.get("/listings/sets/{set}")
    expect listing.text_at("label") == "incomplete" and listing.int_at("terms.copies.size") == 1

    _ = ann.patch("/sets/{set}", `{"is_listed":false}`)
    expect ids_of(bo.get("/listings/sets")).is_empty()
    expect bo.get("/listings/sets/{set}").status() == 404
  })
}
