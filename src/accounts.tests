// Who may add which accounts, and issue which tokens.
import keys { KeyChecks }
import server/scenarios { Reply, TestClient, anonymous }
import server/test_db
import ./scene {
  add_member, admin, ask_for_token, is_refused, post_account, test_keys, with_server, with_token,
}

with scenarios
with Keys, KeyChecks = test_keys()

fn add_as(caller: TestClient, role: Role) -> Reply { post_account(caller, "Someone", role.name) }

fn holder_of(issued: Reply) -> TestClient { with_token("holder", issued.text_at("token")) }

fn is_signed_in(client: TestClient) -> Bool { client.get("/works").status() == 200 }

// The first that's added is account 2.
fn add_staff() -> TestClient {
  holder_of(ask_for_token(admin(), add_as(admin(), :staff).int_at("id")))
}

test "only staff hand out tokens, and a new token ends the last one" {
  with_server(() => {
    ann = add_member("ann")
    work = `{"title":"Middlemarch","author":"George Eliot"}`
    expect anonymous().post("/works", work).status() == 401
    expect ann.post("/works", work).status() == 201
    expect add_as(ann, :staff).status() == 403
    expect ask_for_token(ann, 2).status() == 403
    expect ask_for_token(admin(), 2).status() == 201
    expect ann.post("/works", work).status() == 401
  })
}

test "the admin's token is a setting, so a request can't replace it" {
  with_server(() => {
    expect is_refused(ask_for_token(admin(), 1), "token_is_a_setting")
  })
}

test "whoever asks for whose token, each account is left with just one that works" {
  with_server(() => {
    everyone = [admin(), add_staff(), add_member("ann")]
    (caller, owner) = (each(0..3), each(0..3))

    reply = ask_for_token(everyone[caller], owner + 1)
    is_replaced = reply.status() == 201
    if is_replaced { expect is_signed_in(holder_of(reply)) }

    for at, client in everyone {
      expect client.get("/works").status() == if is_replaced and at == owner { 401 } else { 200 }
    }
  })
}

test "a member can look up another's name, and nothing more" {
  with_server(() => {
    (ann, _) = (add_member("ann"), add_member("bo"))
    expect ann.get("/accounts/3").body == `{"id":3,"name":"bo"}`
    expect ann.get("/accounts/4").status() == 404
  })
}

test "staff manage members, but only the admin manages staff" {
  with_server(() => {
    (sam_id, tess_id) = (add_as(admin(), :staff).int_at("id"), add_as(admin(), :staff).int_at("id"))
    sam = holder_of(ask_for_token(admin(), sam_id))
    tess = holder_of(ask_for_token(admin(), tess_id))
    expect add_as(sam, :staff).status() == 403
    expect [tess_id, sam_id].all(id => ask_for_token(sam, id).status() == 403)
    expect is_signed_in(sam) and is_signed_in(tess)
    expect is_refused(ask_for_token(sam, access.admin_id), "token_is_a_setting")
    expect ask_for_token(sam, tess_id + 1).status() == 404

    member = add_as(sam, :member)
    expect member.status() == 201 and member.int_at("id") == tess_id + 1
    expect ask_for_token(sam, member.int_at("id")).status() == 201

    expect ask_for_token(admin(), sam_id).status() == 201
    expect sam.get("/works").status() == 401
  })
}

// A caller is any token that's been issued so far, and an account is any that exists.
type Attempt = add(caller: u8, role: Role) | ask_for_token(caller: u8, account: u8)

data Holder { client: TestClient, is_from_admin: Bool }

// Only staff get as far as being told that there's no such account.
fn has_staff_powers(client: TestClient) -> Bool { ask_for_token(client, 0).status() == 404 }

fn staff_rows() -> List<List<Text?>> {
  test_db.rows("select id, token_hash::text from account where role <> 'member' order by id")
}

test "whatever anyone tries, the powers of staff only come from the admin" (attempts: [Attempt]) {
  with_server(() => {
    sam = add_staff()
    var holders: List<Holder> = [admin(), sam].map(client => Holder { client, is_from_admin: true })
    var last_id = 2
    for attempt in attempts {
      :add(caller, _) | :ask_for_token(caller, _) = attempt
      at = Int(caller) % holders.size
      before = staff_rows()
      reply = match attempt {
        :add(_, role) => add_as(holders[at].client, role)
        :ask_for_token(_, account) => ask_for_token(holders[at].client, 1 + Int(account) % last_id)
      }

      is_by_admin = at == 0
      expect is_by_admin or staff_rows() == before
      if reply.status() != 201 { continue }
      match attempt {
        :add(_, _) => last_id = reply.int_at("id")
        :ask_for_token(_, _) =>
          holders.push(Holder { client: holder_of(reply), is_from_admin: is_by_admin })
      }
    }

    expect holders.all(holder => holder.is_from_admin or not has_staff_powers(holder.client))
  })
}
