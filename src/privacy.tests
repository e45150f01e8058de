// Each test plays one scene in two worlds that differ in a secret. Outsiders then call every route,
// and have to get the same replies in both. Ids come from counters, so both worlds add as many
// rows.
import keys { KeyChecks }
import server/scenarios { TestClient }
import server/two_worlds { Worlds }
import ./scene {
  Deal, Plan, Shop, add_member, combine, offer_set, open_shop, stock, test_keys, with_server,
}

with scenarios
with Keys, KeyChecks = test_keys()

// Cy has a set that lacks the second and third volumes, so she's shown Ann's copies of those.
data Rival { client: TestClient, set: Int }

fn add_rival(shop: Shop) -> Rival {
  cy = add_member("cy")
  Rival {
    client: copy cy,
    set: offer_set(cy, shop.edition, [stock(cy, shop.edition, 1)]).int_at("id"),
  }
}

// The generated requests change one input at a time, and would miss these.
fn Rival.pry(self, edit worlds: Worlds, shop: Shop, copy_id: Int) {
  stale_terms = `{"price":1000,"copies":[]}`
  _ = @client.post("/listings/sets/{shop.set}/reservation", stale_terms)
  _ = @client.post("/listings/copies/{copy_id}/reservation", stale_terms)
  _ = @client.post("/reservations/1/accept", stale_terms)
  _ = @client.post("/reservations/1/sale", "")
  _ = @client.post("/reservations/1/reduction", `{"price":4500}`)

  _ = combine(@client, @set, shop.set)
  _ = offer_set(@client, shop.edition, [copy_id])
  worlds.also_get([
    "/sets/{@set}/completion",
    "/listings/sets?complete=true",
    "/listings/sets?complete=false",
    "/listings/copies?limit=1",
    "/reservations?awaits_buyer=true",
  ])
}

test "nobody can tell whether a seller has an unpriced spare" {
  set_time_limit(10m)
  two_worlds.run(with_server, worlds => {
    shop = open_shop()
    rival = add_rival(shop)
    spare = stock(shop.seller, shop.edition, 2, "fine", price: none)
    _ = worlds.secretly(
      owner: shop.seller,
      outsiders: [rival.client],
      () => shop.seller.delete("/copies/{spare}"),
    )

    rival.pry(edit worlds, shop, spare)
  })
}

test "nobody can tell whether a set was withdrawn or broken up" {
  set_time_limit(10m)
  two_worlds.run(with_server, worlds => {
    shop = open_shop()
    rival = add_rival(shop)
    shop.correct(3, `{"price":null}`)
    _ = worlds.secretly_either(
      owner: shop.seller,
      outsiders: [rival.client],
      () => shop.seller.patch("/sets/{shop.set}", `{"is_listed":false}`),
      () => shop.seller.delete("/sets/{shop.set}"),
    )

    rival.pry(edit worlds, shop, shop.copies[2])
  })
}

test "nobody else can tell whether a listing is reserved or has been sold" {
  set_time_limit(10m)
  kind = each("sets", "copies")
  two_worlds.run(with_server, worlds => {
    (shop, bo) = (open_shop(Plan { on_loss: "withdraw" }), add_member("bo"))
    rival = add_rival(shop)
    id = if kind == "sets" { shop.set } else { shop.copies[1] }
    deal = Deal(shop.seller, bo, kind, id)
    _ = worlds.secretly_either(
      owner: shop.seller,
      outsiders: [rival.client],
      () => deal.sell(),
      () => shop.seller.patch("/copies/{shop.copies[1]}", `{"is_missing":true}`),
    )

    _ = rival.client.post("{deal.path}/cancel", "")
    rival.pry(edit worlds, shop, shop.copies[1])
  })
}

test "a buyer learns of no spare but the one that's proposed" {
  set_time_limit(10m)
  two_worlds.run(with_server, worlds => {
    shop = open_shop()
    rival = add_rival(shop)
    _ = stock(shop.seller, shop.edition, 2, "fine", price: none)
    runner_up = stock(shop.seller, shop.edition, 2, "fair", price: none)
    deal = Deal(shop.seller, rival.client, "sets", shop.set)
    shop.correct(2, `{"is_missing":true}`)
    _ = worlds.secretly(
      owner: shop.seller,
      outsiders: [rival.client],
      () => shop.seller.delete("/copies/{runner_up}"),
    )

    expect deal.proposal().text_at("offer.label") == "complete"
    rival.pry(edit worlds, shop, runner_up)
  })
}

test "nobody but its buyer learns of a reduction" {
  set_time_limit(10m)
  two_worlds.run(with_server, worlds => {
    (shop, bo) = (open_shop(), add_member("bo"))
    rival = add_rival(shop)
    deal = Deal(shop.seller, bo, "copies", shop.copies[1])
    shop.correct(2, `{"condition":"poor"}`)
    _ = worlds.secretly(owner: shop.seller, outsiders: [rival.client], () => deal.reduce(700))

    // Cy looks while it waits, once it's accepted, and when the copy is back on sale.
    rival.pry(edit worlds, shop, shop.copies[1])
    terms = deal.proposed_terms()
    for (action, body) in [("accept", terms[..]), ("cancel", "")] {
      for page in [deal.path[..], "{deal.path}/proposal", "/listings/copies", "/listings/sets"] {
        _ = rival.client.get(page)
      }

      expect bo.post("{deal.path}/{action}", body).status() == 200
    }
  })
}

test "nobody can tell whether a complete set has a floor or a discount, or takes arrivals" {
  set_time_limit(10m)
  two_worlds.run(with_server, worlds => {
    shop = open_shop()
    rival = add_rival(shop)
    _ = worlds.secretly(
      owner: shop.seller,
      outsiders: [rival.client],
      () => shop.change(`{"spare_floor":"fine","broken_discount":25,"takes_arrivals":true}`),
    )

    rival.pry(edit worlds, shop, shop.copies[1])
  })
}
