// The database's own rules, tried with statements that no route would send.
import keys { KeyChecks }
import sql
import server/scenarios
import server/test_db
import ./main
import ./scene { add_edition, add_member, open_shop, stock, take_up, test_keys, with_server }

with scenarios
with Keys, KeyChecks = test_keys()

fn is_rejected(statement: Sql) -> Bool {
  with db.Pool = db.new_pool(), db.Db = test_db.of_scene() {
    db.transaction(tx => tx.execute(db.unchecked(statement))) catch _ { return true }
  }

  false
}

test "the database refuses a set with a repeated, foreign or missing volume" {
  with_server(() => {
    _ = open_shop()
    _ = add_edition(1, 3, "Reprint")
    expect is_rejected("update book set volume = 1 where id = 2")
    expect is_rejected("update book set volume = 4 where id = 2")
    expect is_rejected("update book set edition_id = 2 where id = 2")
    expect is_rejected("update book set is_missing = true where id = 2")
    expect is_rejected("update book_set set volume_count = 2")
    expect not is_rejected("update book set condition = 'poor' where id = 2")
  })
}

test "the database refuses to let stock differ from an open reservation's terms" {
  with_server(() => {
    (shop, bo) = (open_shop(), add_member("bo"))
    _ = take_up(bo, "sets", shop.set)
    _ = take_up(bo, "copies", stock(shop.seller, shop.edition, 2))
    expect is_rejected("update book set condition = 'poor' where id = 2")
    expect is_rejected("update book set set_id = null where id = 2")
    expect is_rejected("delete from book where id = 2")
    expect is_rejected("update book_set set price = 1")
    expect is_rejected("update book_set set buyer_id = null")
    expect is_rejected("update book set condition = 'poor' where id = 4")
    expect is_rejected("update book set price = 1 where id = 4")
    expect is_rejected("update book set buyer_id = null where id = 4")
    expect is_rejected("delete from book where id = 4")
    expect not is_rejected("update book set price = 1 where id = 2")
  })
}

test "the database refuses to change a reservation that has ended" {
  with_server(() => {
    (shop, bo) = (open_shop(), add_member("bo"))
    _ = bo.post("/reservations/{take_up(bo, "sets", shop.set).int_at("id")}/cancel", "")
    expect is_rejected("update reservation set state = 'sold'")
  })
}

test "a token that an earlier build stored for the admin is revoked, and the others are kept" {
  inserts: [Sql] = [
    "update account set token_hash = 'one'",
    "insert into account (name, role, token_hash) values ('sam', 'staff', 'two')",
  ]

  // These are the steps before admin_has_no_stored_token.
  test_db.run(main.main, Migrations.steps[..17], inserts: inserts, () => {
    expect is_rejected("update account set token_hash = 'one' where id = 1")
    expect test_db.rows("select name from account where token_hash is not null") == [[some("sam")]]
  })
}
