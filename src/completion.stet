// Tells a seller which loose copies would complete one of their sets.
import json { Json }
import server/db { Tx }
import server/http { SignedIn }
import server/verbs { Verbs }
import ./access { BookRow, SetRow }
import ./books { Condition }
import ./market { CopyListing }
import ./sets
import ./shelf { Item }
import ./store

pub fn add_routes(edit router: http.Router<Text>) {
  router.query("GET /sets/:id/completion", show_completion)
}

// The market's listings have the rest.
const offers_per_volume = 5

// Both lists have the best copy first.
data Gap { volume: Int, spares: List<Item>, from_other_sellers: List<CopyListing> }
data Completion is Json { spares_complete_it: Bool, gaps: List<Gap> }

fn show_completion(seller: SignedIn<Text>, edit tx: Tx, id: Int) -> Completion {
  row = sets.own_set(edit tx, seller, id)
  stock = store.load(edit tx, seller.owner(), row.work_id)
  volumes = stock.describe(id).missing_volumes
  offers = offers_elsewhere(edit tx, row, volumes)
  gaps = volumes.map(volume => Gap {
    volume,
    spares: stock.spares(row.set.edition_id, volume),
    from_other_sellers: offers
      .filter(offer => offer.book.facts.volume == volume)
      .map(market.copy_listing),
  })

  spares_complete_it = gaps.all(gap => gap.spares.any(spare => row.set.floor_admits(spare)))
  Completion { spares_complete_it, gaps }
}

// Returns the best few loose copies of each volume that other sellers have on sale. A set that
// isn't on sale is private, so its copies count as loose, or their absence would give it away.
fn offers_elsewhere(edit tx: Tx, row: SetRow, volumes: [Int]) -> List<BookRow> {
  best_first = Condition.all.sorted_by(condition => -condition.rank)

  // A plan that's made for a typical edition takes many seconds on one that many sellers have.
  _ = tx.one<Text>("select set_config('plan_cache_mode', 'force_custom_plan', true)")
  tx.all<BookRow>("""
    select * from (
      select *, row_number() over (
          partition by volume order by array_position({best_first}::text[], condition), price, id
        ) as place
      from {access.books_on_sale()} offer
      where edition_id = {row.set.edition_id} and volume = any({volumes})
        and seller_id <> {row.seller_id}
        and not exists (select 1 from {access.sets_on_sale()} shown where shown.id = offer.set_id)
    ) ranked
    where place <= {offers_per_volume} order by place
    """)
}
