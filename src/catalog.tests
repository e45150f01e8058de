import keys
import server/scenarios
import ./scene { add_member, is_refused, test_keys, with_server }

with scenarios
with Keys, keys.KeyChecks = test_keys()

const middlemarch = `{"title":"Middlemarch","author":"George Eliot"}`

test "a work is cataloged once, whoever adds it" {
  with_server(() => {
    (ann, bo) = (add_member("ann"), add_member("bo"))
    expect ann.post("/works", middlemarch).text_at("title") == "Middlemarch"
    expect is_refused(bo.post("/works", middlemarch), "already_cataloged")
    expect bo.post("/works", `{"title":"Middlemarch ","author":"George Eliot"}`).status() == 400
    expect bo.post("/works", `{"title":"","author":"George Eliot"}`).status() == 400
  })
}
