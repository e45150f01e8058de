// The database's own rules, tried with statements that no route would send.
import keys { KeyChecks }
import sql
import server/scenarios
import server/test_db
import ./main
import ./scene {
  add_edition, add_member, admin, ask_for_token, ids_of, is_refused, open_shop, post_edition,
  post_work, stock, take_up, test_keys, with_server, with_token,
}

with scenarios
with Keys, KeyChecks = test_keys()

fn are_rejected(statements: [Sql]) -> Bool {
  with db.Pool = db.new_pool(), db.Db = test_db.of_scene() {
    db.transaction(tx => {
      for statement in statements { tx.execute(db.unchecked(statement)) }
    }) catch _ {
      return true
    }
  }

  false
}

fn is_rejected(statement: Sql) -> Bool { are_rejected([statement]) }

test "the database refuses a set with a repeated, foreign or missing volume" {
  with_server(() => {
    _ = open_shop()
    _ = add_edition(1, 3, "Reprint")
    expect is_rejected("update book set volume = 1 where id = 2")
    expect is_rejected("update book set volume = 4 where id = 2")
    expect is_rejected("update book set edition_id = 2 where id = 2")
    expect is_rejected("update book set is_missing = true where id = 2")
    expect is_rejected("update book_set set volume_count = 2")
    expect not is_rejected("update book set condition = 'poor' where id = 2")
  })
}

test "the database refuses to let stock differ from an open reservation's terms" {
  with_server(() => {
    (shop, bo) = (open_shop(), add_member("bo"))
    _ = take_up(bo, "sets", shop.set)
    _ = take_up(bo, "copies", stock(shop.seller, shop.edition, 2))
    expect is_rejected("update book set condition = 'poor' where id = 2")
    expect is_rejected("update book set set_id = null where id = 2")
    expect is_rejected("delete from book where id = 2")
    expect is_rejected("update book_set set price = 1")
    expect is_rejected("update book_set set price = 9000")
    expect is_rejected("update book_set set broken_discount = 0")
    expect is_rejected("update book_set set agreed_price = 1")
    expect is_rejected("update book_set set buyer_id = null")
    expect is_rejected("update book_set set buyer_id = null, agreed_price = null")
    expect is_rejected("update book set condition = 'poor' where id = 4")
    expect is_rejected("update book set price = 1 where id = 4")
    expect is_rejected("update book set price = 9000 where id = 4")
    expect is_rejected("update book set price = null where id = 4")
    expect is_rejected("update book set agreed_price = 1 where id = 4")
    expect is_rejected("update book set buyer_id = null where id = 4")
    expect is_rejected("update book set buyer_id = null, agreed_price = null where id = 4")
    expect is_rejected("delete from book where id = 4")
    expect not is_rejected("update book set price = 1 where id = 2")
  })
}

test "the database lets an agreed price fall, but never rise" {
  with_server(() => {
    _ = open_shop().reserve_set()
    expect not are_rejected([
      "update book_set set agreed_price = 10",
      `update reservation set terms = terms || '{"price":10}'`,
    ])

    expect are_rejected([
      "update book_set set agreed_price = 11",
      `update reservation set terms = terms || '{"price":11}'`,
    ])
  })
}

test "the database refuses to change a reservation that has ended" {
  with_server(() => {
    _ = open_shop().reserve_set().cancel()
    expect is_rejected("update reservation set state = 'sold'")
  })
}

// Returns the migrations of a build from before the database had this column, constraint or
// function.
fn steps_before_adding(name: Str) -> List<db.Step> {
  at = Migrations.steps.find_where(step => step.statement().with_placeholders().contains(name))
  copy Migrations.steps[..at else panic("no migration adds that")]
}

test "a token that an earlier build stored for the admin is revoked, and the others are kept" {
  inserts: [Sql] = [
    "update account set token_hash = 'one'",
    "insert into account (name, role, token_hash) values ('sam', 'staff', 'two')",
  ]

  test_db.run(main.main, steps_before_adding("admin_token_is_a_setting"), inserts: inserts, () => {
    expect is_rejected("update account set token_hash = 'one' where id = 1")
    expect test_db.rows("select name from account where token_hash is not null") == [[some("sam")]]
  })
}

test "what an earlier build reserved is sold at the price that was agreed" {
  inserts: [Sql] = [
    """
      insert into account (name, role) values ('ann', 'member'), ('bo', 'member');
      insert into work (title, author) values ('Emma', 'Austen');
      insert into edition (work_id, imprint, volume_count) values (1, 'Murray', 3);
      insert into book_set (seller_id, work_id, edition_id, volume_count, price, buyer_id)
        values (2, 1, 1, 3, 60000, 3);
      insert into book
          (seller_id, work_id, edition_id, volume, condition, is_missing, price, set_id, buyer_id)
        values (2, 1, 1, 1, 'fine', false, null, 1, null), (2, 1, 1, 2, 'fine', false, 4000, null, 3);
      insert into reservation (seller_id, buyer_id, work_id, copy_id, set_id, state, firm_until, terms)
        select 2, 3, 1, case when set_id is null then id end, set_id, 'open', now(),
          jsonb_build_object('price', coalesce(price, 60000), 'copies', jsonb_build_array(
            jsonb_build_object('id', id, 'edition_id', 1, 'volume', volume, 'condition', 'fine')))
        from book order by id
      """,
  ]

  test_db.run(main.main, steps_before_adding("spare_floor"), inserts: inserts, () => {
    ann = with_token("ann", ask_for_token(admin(), 2).text_at("token"))
    set = ann.get("/sets/1")
    expect set.text_at("label") == "incomplete" and set.json_at("spare_floor") == "null"
    expect set.json_at("broken_discount") == "null" and set.int_at("asking_price") == 60_000
    expect set.json_at("takes_arrivals") == "false"
    expect ann.post("/reservations/1/sale", "").int_at("terms.price") == 60_000
    expect ann.post("/reservations/2/sale", "").int_at("terms.price") == 4000
  })
}

test "what an earlier build cataloged is found and sold, even its duplicates, but isn't repeated" {
  inserts: [Sql] = [
    """
      insert into account (name, role) values ('ann', 'member');
      insert into work (title, author) values
        ('Jane Eyre', 'Charlotte Brontë'), ('Emma', 'Austen'), ('jane eyre', 'Charlotte Brontë');
      insert into edition (work_id, imprint, volume_count)
        values (1, 'Murray, 1820', 3), (1, 'murray, 1820', 3), (3, 'Murray, 1820', 3);
      insert into book (seller_id, work_id, edition_id, volume, condition, is_missing, price)
        select 2, work_id, id, 1, 'fine', false, 1000 from edition order by id
      """,
  ]

  test_db.run(main.main, steps_before_adding("search_form"), inserts: inserts, () => {
    bo = add_member("bo")
    found = bo.get("/works?search=bronte")
    expect ids_of(found) == [1, 3]
    expect [0, 1].map(i => found.text_at("items.{i}.title")) == ["Jane Eyre", "jane eyre"]
    expect ids_of(bo.get("/works/1/editions")) == [1, 2]
    expect [1, 2, 3].all(id => take_up(bo, "copies", id).status() == 201)

    for title in ["JANE EYRE", "Jane Eyre", "jane eyre"] {
      expect is_refused(post_work(title, "Charlotte Brontë"), "already_cataloged")
    }

    for work_id in [1, 3] {
      expect is_refused(post_edition(work_id, 3, "MURRAY, 1820"), "already_cataloged")
      expect post_edition(work_id, 3, "Smith, 1847").status() == 201
    }
  })
}
