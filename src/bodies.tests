// How large a request's body may be.
import json
import keys { KeyChecks }
import sql
import server/scenarios
import server/test_db
import ./database
import ./main
import ./scene { add_member, test_keys }

with scenarios
with Keys, KeyChecks = test_keys()

const largest_body = 262_144

// Set 1 has all 500 volumes.
fn with_largest_set(scene: fn()) {
  inserts: [Sql] = [
    """
      insert into account (name, role) values ('ann', 'member');
      insert into work (title, author) values ('Annals', 'Anon');
      insert into edition (work_id, imprint, volume_count) values (1, 'Long', 500);
      insert into book_set (seller_id, work_id, edition_id, volume_count, price)
        values (2, 1, 1, 500, 1000000000000);
      insert into book (seller_id, work_id, edition_id, volume, condition, is_missing, set_id)
        select 2, 1, 1, volume, 'very_good', false, 1 from generate_series(1, 500) volume
      """,
  ]

  test_db.run(main.main, database.Migrations.steps, inserts: inserts, scene)
}

fn padded(body: Str, size: Int) -> Text { body + " ".repeat(size - body.size) }

test "the largest set can be reserved with its terms indented or padded" {
  with_largest_set(() => {
    (bo, path) = (add_member("bo"), "/listings/sets/1/reservation")
    terms = bo.get("/listings/sets/1").json_at("terms")
    indented = json.pretty(terms, indent: "    ")
    expect indented.size > 68_000 and bo.post(path, indented).status() == 201
    expect bo.post("/reservations/1/cancel", "").status() == 200

    expect bo.post(path, padded(terms, largest_body + 1)).status() == 413
    expect bo.post(path, padded(terms, largest_body)).status() == 201
  })
}
