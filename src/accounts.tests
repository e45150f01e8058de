// Who may add which accounts, and issue which tokens.
import json
import keys { KeyChecks }
import server/scenarios { Reply, TestClient }
import ./scene { admin, is_refused, test_keys, with_server, with_token }

with scenarios
with Keys, KeyChecks = test_keys()

fn add_as(caller: TestClient, role: Role) -> Reply {
  caller.post("/accounts", json.object().put("name", "Someone").put("role", role).finish())
}

fn ask_for_token(caller: TestClient, id: Int) -> Reply { caller.post("/accounts/{id}/token", "") }

fn holder_of(issued: Reply) -> TestClient { with_token("holder", issued.text_at("token")) }

fn is_signed_in(client: TestClient) -> Bool { client.get("/works").status() == 200 }

test "staff manage members, but only the admin manages staff" {
  with_server(() => {
    (sam_id, tess_id) = (add_as(admin(), :staff).int_at("id"), add_as(admin(), :staff).int_at("id"))
    sam = holder_of(ask_for_token(admin(), sam_id))
    tess = holder_of(ask_for_token(admin(), tess_id))
    expect add_as(sam, :staff).status() == 403
    expect [tess_id, sam_id].all(id => ask_for_token(sam, id).status() == 403)
    expect is_signed_in(sam) and is_signed_in(tess)
    expect is_refused(ask_for_token(sam, access.admin_id), "token_is_a_setting")
    expect ask_for_token(sam, tess_id + 1).status() == 404

    member = add_as(sam, :member)
    expect member.status() == 201 and member.int_at("id") == tess_id + 1
    expect ask_for_token(sam, member.int_at("id")).status() == 201

    expect ask_for_token(admin(), sam_id).status() == 201
    expect sam.get("/works").status() == 401
  })
}
