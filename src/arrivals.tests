// Which set, if any, takes a copy that its seller adds or finds.
import json
import keys { KeyChecks }
import server/scenarios { Reply, TestClient }
import ./scene {
  Shop, add_edition, add_member, add_work, open_shop, stock, take_up, test_keys, with_server,
}

with scenarios
with Keys, KeyChecks = test_keys()

// Offers fine copies of these volumes at 60000, as a set that takes arrivals which are at least
// good, and has a discount of 25.
fn offer_waiting(seller: TestClient, edition: Int, volumes: [Int]) -> Shop {
  copies = volumes.map(volume => stock(seller, edition, volume, "fine"))
  body = json.object()
    .put("edition_id", edition)
    .put("copy_ids", copies)
    .put("price", 60_000)
    .put("on_loss", "relabel")
    .put("spare_floor", "good")
    .put("broken_discount", 25)
    .put("takes_arrivals", true)
  Shop { seller, edition, copies, set: seller.post("/sets", body.finish()).int_at("id") }
}

// Ann has one such set, of an edition in three volumes.
fn open_waiting_shop(volumes: [Int] = [1, 2]) -> Shop {
  offer_waiting(add_member("ann"), add_edition(add_work("Emma"), 3), volumes)
}

fn takes_arrivals(set: Reply) -> Bool { set.json_at("takes_arrivals") == "true" }

test "the setting is false until it's given, and outlasts other edits" {
  with_server(() => {
    shop = open_shop()
    expect shop.shown().json_at("takes_arrivals") == "false"
    expect takes_arrivals(shop.change(`{"takes_arrivals":true}`))
    expect takes_arrivals(shop.change(`{"price":1}`))
    expect not takes_arrivals(shop.change(`{"takes_arrivals":false}`))
  })
}

test "the setting can only be true or false" {
  value = each(`"yes"`, `"true"`, "1", "null")
  with_server(() => {
    shop = open_waiting_shop()
    setting = "\"takes_arrivals\":{value}"
    expect shop.change("\{{setting}}").status() == 400 and takes_arrivals(shop.shown())

    copies = "\"edition_id\":{shop.edition},\"copy_ids\":[{stock(shop.seller, shop.edition, 1)}]"
    offer = "{copies},\"price\":1,\"on_loss\":\"relabel\""
    expect shop.seller.post("/sets", "\{{offer},{setting}}").status() == 400
    expect shop.seller.post("/sets", "\{{offer}}").status() == 201
  })
}

test "after combining, the set that remains keeps its own setting" {
  is_on = each(true, false)
  with_server(() => {
    shop = open_waiting_shop()
    other = offer_waiting(shop.seller, shop.edition, [1])
    _ = (if is_on { other } else { shop }).change(`{"takes_arrivals":false}`)
    body = json.object().put("other_set_id", other.set).put("price", 1).finish()
    expect takes_arrivals(shop.seller.post("/sets/{shop.set}/combine", body)) == is_on
  })
}

test "the setting may change while the set is reserved" {
  with_server(() => {
    shop = open_waiting_shop()
    _ = take_up(add_member("bo"), "sets", shop.set)
    changed = shop.change(`{"takes_arrivals":false}`)
    expect changed.text_at("status") == "reserved" and not takes_arrivals(changed)
  })
}
