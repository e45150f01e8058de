// Which set, if any, takes a copy that its seller adds or finds.
import json
import keys { KeyChecks }
import tasks
import server/scenarios { Reply, TestClient }
import ./scene {
  Plan, Shop, add_edition, add_member, admin, combine, correct, ids_of, offer_set, open_shop,
  open_shops, plain_fine_set, post_copy, stock, summary, test_keys, with_server,
}

with scenarios
with Keys, KeyChecks = test_keys()

// The set lacks volume 3.
const waiting = Plan {
  ..plain_fine_set,
  volumes: [1, 2],
  on_loss: "relabel",
  spare_floor: "good",
  broken_discount: 25,
  takes_arrivals: true,
}

fn Shop.receive(self, volume: Int, condition: Str = "fine") -> Reply {
  post_copy(@seller, @edition, volume, condition, price: 9000)
}

fn Shop.listing(self) -> Reply { admin().get("/listings/sets/{@set}") }

fn set_of(shown: Reply) -> Int? { shown.json_at("set_id").to_int() }

fn takes_arrivals(set: Reply) -> Bool { set.json_at("takes_arrivals") == "true" }

test "the setting is false until it's given, and outlasts other edits" {
  with_server(() => {
    shop = open_shop()
    expect shop.shown().json_at("takes_arrivals") == "false"
    expect takes_arrivals(shop.change(`{"takes_arrivals":true}`))
    expect takes_arrivals(shop.change(`{"price":1}`))
    expect not takes_arrivals(shop.change(`{"takes_arrivals":false}`))
  })
}

test "the setting can only be true or false" {
  value = each(`"yes"`, `"true"`, "1", "null")
  with_server(() => {
    shop = open_shop(waiting)
    setting = "\"takes_arrivals\":{value}"
    expect shop.change("\{{setting}}").status() == 400 and takes_arrivals(shop.shown())

    copies = "\"edition_id\":{shop.edition},\"copy_ids\":[{stock(shop.seller, shop.edition, 1)}]"
    offer = "{copies},\"price\":1,\"on_loss\":\"relabel\""
    expect shop.seller.post("/sets", "\{{offer},{setting}}").status() == 400
    expect shop.seller.post("/sets", "\{{offer}}").status() == 201
  })
}

test "after combining, the set that remains keeps its own setting" {
  is_on = each(true, false)
  with_server(() => {
    [shop, other] = open_shops(waiting, [[1, 2], [1]]) else panic("two were offered")
    _ = (if is_on { other } else { shop }).change(`{"takes_arrivals":false}`)
    expect takes_arrivals(combine(shop.seller, shop.set, other.set)) == is_on
  })
}

test "the setting may change while the set is reserved" {
  with_server(() => {
    shop = open_shop(waiting)
    _ = shop.reserve_set()
    changed = shop.change(`{"takes_arrivals":false}`)
    expect changed.text_at("status") == "reserved" and not takes_arrivals(changed)
  })
}

test "a copy that's added completes the set, and is still on sale by itself" {
  with_server(() => {
    shop = open_shop(waiting)
    expect shop.market_price() == 30_000
    added = shop.receive(3, "very_good")
    expect set_of(added) == shop.set
    expect summary(shop.listing()) == "complete very_good" and shop.market_price() == 60_000
    expect admin().get("/listings/copies/{added.int_at("id")}").int_at("terms.price") == 9000

    expect set_of(shop.receive(3, "fine")) is none
    expect summary(shop.listing()) == "complete very_good"
  })
}

test "a copy stays loose if it's below the floor, repeated, of another edition or another's" {
  with_server(() => {
    shop = open_shop(waiting)
    reprint = add_edition(shop.shown().int_at("work_id"), 3, "Bentley, 1833")
    worn = shop.receive(3, "fair")
    expect set_of(worn) is none and set_of(shop.receive(2)) is none
    expect set_of(post_copy(shop.seller, reprint, 3, "fine")) is none
    expect set_of(post_copy(add_member("cy"), shop.edition, 3, "fine")) is none

    // A better grade isn't an arrival.
    expect set_of(correct(shop.seller, worn.int_at("id"), `{"condition":"fine"}`)) is none
    expect shop.market_price() == 30_000
  })
}

test "turning the setting on moves nothing, until a copy is found" {
  with_server(() => {
    shop = open_shop(Plan { ..waiting, takes_arrivals: none })
    expect shop.shown().json_at("takes_arrivals") == "false"
    added = shop.receive(3)
    expect set_of(added) is none
    expect shop.change(`{"takes_arrivals":"yes"}`).status() == 400
    expect shop.change(`{"takes_arrivals":true}`).text_at("label") == "incomplete"
    expect not shop.listing().contains("takes_arrivals")

    correct(shop.seller, added.int_at("id"), `{"is_missing":true}`)
    expect set_of(correct(shop.seller, added.int_at("id"), `{"is_missing":false}`)) == shop.set
    expect shop.shown().text_at("label") == "complete"
    expect not admin().get("/listings/sets").contains("takes_arrivals")
  })
}

test "a withdrawn set takes back a copy that's found, and stays withdrawn" {
  with_server(() => {
    shop = open_shop(Plan { ..waiting, volumes: [1, 2, 3] })
    _ = shop.change(`{"on_loss":"withdraw"}`)
    shop.correct(3, `{"is_missing":true}`)
    expect shop.shown().text_at("status") == "withdrawn"
    shop.correct(3, `{"is_missing":false}`)
    expect ids_of(shop.shown(), "copies") == shop.copies
    expect shop.shown().text_at("label") == "complete"
    expect shop.shown().text_at("status") == "withdrawn"

    _ = shop.change(`{"is_listed":true}`)
    expect shop.market_price() == 60_000
  })
}

test "the set with the fewest gaps comes first, and then the one that was offered first" {
  is_fussy = each(false, true)
  with_server(() => {
    [a, b, c] = open_shops(waiting, [[1], [1, 2], [1, 2]]) else panic("three were offered")
    if is_fussy { _ = b.change(`{"spare_floor":"fine"}`) }
    expected: List<Int?> = if is_fussy {
      [c.set, a.set, none, none]
    } else {
      [b.set, c.set, a.set, none]
    }

    expect List.filled_by(4, _ => set_of(a.receive(3, "good"))) == expected
  })
}

test "a copy that's found goes by its description after the request" {
  with_server(() => {
    shop = open_shop(waiting)
    added = shop.receive(2)
    expect set_of(added) is none
    correct(shop.seller, added.int_at("id"), `{"is_missing":true}`)
    found =
      correct(shop.seller, added.int_at("id"), `{"is_missing":false,"volume":3,"condition":"good"}`)
    expect set_of(found) == shop.set
    expect summary(shop.listing()) == "complete good" and shop.market_price() == 60_000
  })
}

test "a copy that's freed, or is missing still, isn't an arrival" {
  with_server(() => {
    [shop, other] = open_shops(waiting, [[1, 2], [2, 3]]) else panic("two were offered")
    other.correct(2, `{"volume":3}`)
    expect shop.seller.delete("/sets/{other.set}").status() == 204
    other.correct(3, `{"is_missing":false}`)
    other.correct(3, `{"is_missing":true}`)
    other.correct(3, `{"is_missing":true,"price":1}`)
    expect ids_of(shop.shown(), "copies") == shop.copies
  })
}

test "an arrival passes over a reserved set, which is sold as it was agreed" {
  with_server(() => {
    [held, other] = open_shops(waiting, [[1, 2], [1]]) else panic("two were offered")
    deal = held.reserve_set()
    expect set_of(held.receive(3)) == other.set and set_of(held.receive(3)) is none
    expect deal.sell().json_at("terms") == deal.first_terms
  })
}

test "a reserved copy that's found stays where it was" {
  with_server(() => {
    shop = open_shop(Plan { ..waiting, takes_arrivals: none })
    added = shop.receive(3)
    _ = shop.change(`{"takes_arrivals":true}`)
    deal = shop.reserve_copy(added.int_at("id"))
    correct(shop.seller, added.int_at("id"), `{"is_missing":true}`)
    expect set_of(correct(shop.seller, added.int_at("id"), `{"is_missing":false}`)) is none
    expect deal.cancel().status() == 200
    expect shop.market_price() == 30_000
  })
}

test "a set that's on hold takes an arrival, but not in place of a reported copy" {
  with_server(() => {
    shop = open_shop(waiting)
    _ = shop.reserve_copy(shop.copies[1])
    shop.correct(2, `{"volume":3}`)
    expect set_of(shop.receive(2)) is none and set_of(shop.receive(3)) is none

    shop.correct(2, `{"volume":2}`)
    expect set_of(shop.receive(3)) == shop.set and shop.shown().text_at("status") == "on_hold"
  })
}

test "a copy that's reported missing counts as a gap" {
  with_server(() => {
    [first, second] = open_shops(waiting, [[1, 2], [1, 2]]) else panic("two were offered")
    _ = first.reserve_copy(first.copies[1])
    first.correct(2, `{"is_missing":true}`)
    expect set_of(first.receive(3)) == second.set and set_of(first.receive(3)) == first.set
  })
}

test "a set whose only copy is reserved and reported missing still takes another volume" {
  with_server(() => {
    shop = open_shop(Plan { ..plain_fine_set, volumes: [1], takes_arrivals: true })
    deal = shop.reserve_copy(shop.copies[0])
    shop.correct(1, `{"is_missing":true}`)
    expect set_of(shop.receive(2)) == shop.set

    _ = deal.cancel()
    expect shop.shown().text_at("status") == "available"
    expect shop.shown().json_at("missing_volumes") == "[1,3]"
  })
}

test "when three copies arrive at once for two sets, each set gets one" {
  with_server(() => {
    [a, b] = open_shops(waiting, [[1, 2], [1, 2]]) else panic("two were offered")
    homes = tasks.map_index(3, _ => set_of(a.receive(3)))
    expect homes.filter_map(home => home).sorted() == [a.set, b.set]
    expect [a, b].all(shop => shop.shown().text_at("label") == "complete")
  })
}

test "an arrival that races a reservation never leaves both done" {
  first = each(0..2)
  with_server(() => {
    (shop, bo) = (open_shop(waiting), add_member("bo"))
    terms = shop.listing().json_at("terms")
    replies = tasks.map_index(2, i => if i == first {
      shop.receive(3)
    } else {
      bo.post("/listings/sets/{shop.set}/reservation", terms)
    })

    expect (set_of(replies[first]), replies[1 - first].status()) is (none, 201) | (some(_), 409)
  })
}

fn Shop.is_empty_and_withdrawn(self) -> Bool {
  shown = @shown()
  ids_of(shown, "copies").is_empty() and shown.text_at("status") == "withdrawn"
}

test "a sold-out set takes neither new stock nor another set's spare" {
  with_server(() => {
    sold_out = open_shop(waiting)
    for volume in [1, 2] { sold_out.sell(volume) }
    added = [1, 2, 3].map(volume => sold_out.receive(volume))
    expect added.all(reply => set_of(reply) is none) and sold_out.is_empty_and_withdrawn()

    copies = added.map(reply => reply.int_at("id"))
    plan = Plan { on_loss: "fill_or_withdraw" }
    offered = offer_set(sold_out.seller, sold_out.edition, copies, plan)
    expect offered.status() == 201
    live = Shop { ..sold_out, set: offered.int_at("id"), volumes: [1, 2, 3], copies }
    expect set_of(live.receive(3, "good")) is none
    live.sell(3)
    expect live.shown().text_at("status") == "available"
      and summary(live.shown()) == "complete good"
  })
}

test "an emptied set keeps its setting, and takes arrivals again once it's given a copy" {
  is_by_edit = each(false, true)
  with_server(() => {
    shop = open_shop(waiting)
    if is_by_edit { _ = shop.change(`{"copy_ids":[],"is_listed":false}`) }
    for id in shop.copies { expect shop.seller.delete("/copies/{id}").status() == 204 }
    expect takes_arrivals(shop.shown())

    first = shop.receive(1)
    expect set_of(first) is none
    expect shop.change(json.object().put("copy_ids", [first.int_at("id")]).finish()).status() == 200
    expect set_of(shop.receive(2)) == shop.set
    expect shop.shown().text_at("label") == "incomplete"
    expect shop.shown().text_at("status") == "withdrawn"
  })
}

test "a copy that's found goes back to its set, unless all of the set went missing" {
  with_server(() => {
    shop = open_shop(waiting)
    shop.correct(1, `{"is_missing":true}`)
    shop.correct(1, `{"is_missing":false}`)
    expect ids_of(shop.shown(), "copies") == shop.copies

    for volume in [1, 2] { shop.correct(volume, `{"is_missing":true}`) }
    for volume in [1, 2] { shop.correct(volume, `{"is_missing":false}`) }
    expect shop.copies.all(id => set_of(shop.seller.get("/copies/{id}")) is none)
    expect shop.is_empty_and_withdrawn()
  })
}
