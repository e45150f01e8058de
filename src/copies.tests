import keys { KeyChecks }
import server/scenarios { kill, start }
import ./scene { add_edition, add_member, add_work, is_refused, stock, test_keys, with_server }

with scenarios
with Keys, KeyChecks = test_keys()

test "a copy is added, corrected and sold, and outlasts a restart" {
  with_server(() => {
    ann = add_member("ann")
    edition = add_edition(add_work("Emma"), 3)
    id = stock(ann, edition, 2, "good")
    expect ann.patch("/copies/{id}", `{"condition":"fair"}`).int_at("price") == 1000
    expect ann.patch("/copies/{id}", `{"price":null}`).json_at("price") == "null"

    kill()
    start([])
    shown = ann.get("/copies/{id}")
    expect shown.text_at("condition") == "fair" and shown.int_at("volume") == 2
    expect ann.post("/copies/{id}/sale", "").status() == 204
    expect ann.get("/copies/{id}").status() == 404
  })
}

test "a missing copy can't be sold, but can be removed" {
  with_server(() => {
    ann = add_member("ann")
    id = stock(ann, add_edition(add_work("Emma"), 3), 1, "good")
    expect ann.patch("/copies/{id}", `{"is_missing":true}`).status() == 200
    expect is_refused(ann.post("/copies/{id}/sale", ""), "missing")
    expect ann.delete("/copies/{id}").status() == 204
  })
}

test "a copy has to be a volume that its edition has, and stays with its work" {
  with_server(() => {
    (ann, emma) = (add_member("ann"), add_work("Emma"))
    (in_three, in_two) = (add_edition(emma, 3), add_edition(emma, 2))
    other_work = add_edition(add_work("Clarissa"), 7)
    fourth = `{"edition_id":1,"volume":4,"condition":"good"}`
    expect ann.post("/copies", fourth).text_at("code") == "no_such_volume"
    unknown = `{"edition_id":99,"volume":1,"condition":"good"}`
    expect ann.post("/copies", unknown).text_at("code") == "no_such_edition"

    path = "/copies/{stock(ann, in_three, 3, "good")}"
    expect ann.patch(path, "\{\"edition_id\":{in_two}}").text_at("code") == "no_such_volume"
    expect ann.patch(path, "\{\"edition_id\":{other_work}}").text_at("code") == "another_work"
    expect ann.patch(path, `{"price":-1}`).status() == 400
    expect ann.patch(path, "\{\"edition_id\":{in_two},\"volume\":2}").status() == 200
  })
}

test "a seller's copies are their own" {
  with_server(() => {
    (ann, bo, emma) = (add_member("ann"), add_member("bo"), add_work("Emma"))
    id = stock(ann, add_edition(emma, 3), 1, "good")
    expect ann.get("/copies?work_id={emma}").int_at("items.0.id") == id
    expect ann.get("/copies?work_id={emma + 1}").int_at("items.size") == 0
    expect bo.get("/copies").int_at("items.size") == 0
    expect bo.patch("/copies/{id}", `{"price":1}`).status() == 404
    expect bo.delete("/copies/{id}").status() == 404
  })
}
