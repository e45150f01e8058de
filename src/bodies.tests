// How large a request's body may be.
import json
import keys { KeyChecks }
import sql
import server/scenarios
import server/test_db
import ./books { max_volumes }
import ./database
import ./main
import ./scene { add_member, admin, is_refused, test_keys }
import ./shelf { Item, Terms }

with scenarios
with Keys, KeyChecks = test_keys()

const largest_body = 262_144

// Set 1 has all 500 volumes.
fn with_largest_set(scene: fn()) {
  inserts: [Sql] = [
    """
      insert into account (name, role) values ('ann', 'member');
      insert into work (title, author) values ('Annals', 'Anon');
      insert into edition (work_id, imprint, volume_count) values (1, 'Long', 500);
      insert into book_set (seller_id, work_id, edition_id, volume_count, price)
        values (2, 1, 1, 500, 1000000000000);
      insert into book (seller_id, work_id, edition_id, volume, condition, is_missing, set_id)
        select 2, 1, 1, volume, 'very_good', false, 1 from generate_series(1, 500) volume
      """,
  ]

  test_db.run(main.main, database.Migrations.steps, inserts: inserts, scene)
}

fn padded(body: Str, size: Int) -> Text { body + " ".repeat(size - body.size) }

test "the largest set can be reserved with its terms indented or padded" {
  with_largest_set(() => {
    (bo, path) = (add_member("bo"), "/listings/sets/1/reservation")
    terms = bo.get("/listings/sets/1").json_at("terms")
    indented = json.pretty(terms, indent: "    ")
    expect indented.size > 68_000 and bo.post(path, indented).status() == 201
    expect bo.post("/reservations/1/cancel", "").status() == 200

    expect bo.post(path, padded(terms, largest_body + 1)).status() == 413
    expect bo.post(path, padded(terms, largest_body)).status() == 201
  })
}

const routes_with_bodies: [(Str, Str)] = [
  ("POST", "/accounts"),
  ("POST", "/works"),
  ("POST", "/works/1/editions"),
  ("POST", "/copies"),
  ("PATCH", "/copies/1"),
  ("POST", "/sets"),
  ("PATCH", "/sets/1"),
  ("POST", "/sets/1/combine"),
  ("POST", "/listings/copies/1/reservation"),
  ("POST", "/listings/sets/1/reservation"),
  ("POST", "/reservations/1/reduction"),
  ("POST", "/reservations/1/accept"),
]

test "up to the limit, a body's size makes no difference to any route" {
  with_largest_set(() => {
    for (method, path) in routes_with_bodies {
      [least, most, too_much] = [2, largest_body, largest_body + 1].map(size => {
        admin().call(method, path, padded(`{}`, size))
      }) else panic("three were sent")

      expect (path, most.status(), most.body) == (path, least.status(), least.body)
      expect (path, too_much.status()) == (path, 413)
    }
  })
}

test "the widest terms that a listing can show fit in a body, however they're indented" {
  (most, indent) = (Int.max_value(), each("", "\t", "  ", "    ", "        "))
  item = Item { id: most, edition_id: most, volume: max_volumes, condition: :very_good }
  terms = Terms { price: 1_000_000_000_000, copies: List.filled(max_volumes, item) }
  with_largest_set(() => {
    sent = admin().post("/listings/sets/1/reservation", json.pretty(json.encode(terms), indent))
    expect is_refused(sent, "terms_changed")
  })
}
