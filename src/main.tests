// Tests that cover the whole server.
import server/scenarios { anonymous }
import ./scene { add_member, admin, test_keys, with_server }

with scenarios
with Keys, KeyChecks = test_keys()

test "only staff hand out tokens, and a new token ends the last one" {
  with_server(() => {
    ann = add_member("ann")
    work = `{"title":"Middlemarch","author":"George Eliot"}`
    expect anonymous().post("/works", work).status() == 401
    expect ann.post("/works", work).status() == 201
    expect ann.post("/accounts/2/token", "").status() == 403
    expect admin().post("/accounts/2/token", "").status() == 201
    expect ann.post("/works", work).status() == 401
  })
}

test "a member can look up another's name, and nothing more" {
  with_server(() => {
    (ann, _) = (add_member("ann"), add_member("bo"))
    expect ann.get("/accounts/3").body == `{"id":3,"name":"bo"}`
    expect ann.get("/accounts/4").status() == 404
  })
}
