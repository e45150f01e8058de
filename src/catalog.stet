// The catalog of works and their editions, which all members share. An entry never changes once
// it's added, since other sellers' stock may refer to it. The database's unique indexes keep out
// one that only differs from another in case or apostrophes.
import error
import json { Json }
import sql { Row }
import unicode
import server/db { Page, Tx }
import server/http { Created, SignedIn }
import server/owned
import server/row_ids { Id }
import server/verbs { Verbs }
import ./access { Editions, Works }
import ./books { Volume }

pub fn add_routes(edit router: http.Router<Text>) {
  router.change("POST /works", add_work)
  router.read("GET /works", list_works)
  router.change("POST /works/:id/editions", add_edition)
  router.query("GET /works/:id/editions", list_editions)
}

// A list's `after` and `limit`, from the query string.
pub type Paging = owned.Wanted<100>

// Two of these have to fit in one entry of a Postgres index, which holds about 2,700 bytes.
type Line = Text
  where 1 <= it.size <= 1000 and unicode.trim(it) == it,
    "must have 1 to 1,000 bytes, with no space at either end"

data NewWork is Json { title: Line, author: Line }
data Work is Json, Row { id: Id<Works>, title: Text, author: Text }

fn add_work(_: SignedIn<Text>, edit tx: Tx, new: NewWork) -> Created<Work> {
  added = tx.execute_one<Work>("""
    insert into {access.works()} (title, author) values ({new.title}, {new.author})
    on conflict do nothing returning *
    """)
  Created(added else fail error.conflict("The catalog has that work.", code: "already_cataloged"))
}

data WorkFilter is http.Query { search: Text? = none }

fn list_works(_: SignedIn<Text>, filter: WorkFilter, paging: Paging) -> Page<Work> {
  var rows = access.works().read_only()
  if filter.search is some(search) { rows = rows.where(has_each_word_of(search)) }
  db.page<Work>(rows, "id", paging.page())
}

// A work is passed over at the first word that it lacks. So that a long search stays prompt, the
// words that rule out a sample of the catalog go first. Without `coalesce`, Postgres expects few
// matches, and reads on after the page is full.
fn has_each_word_of(search: Str) -> sql.Where<Works> {
  patterns = unicode.words(search).map(word => "%{db.escape_like(word)}%")
  works = access.works().read_only()
  """
    coalesce(search_text like all (array(
      with wanted as (
        select distinct search_form(typed) as pattern from unnest({patterns}::text[]) typed
      ), sampled as (
        select search_text from {works} where id = any (array(
          select generate_series(1, max(id), max(id) / 64 + 1) from {works}))
      ), lacked as (
        select (select pattern from wanted where sampled.search_text not like pattern limit 1)
        from sampled
      )
      select pattern from wanted
      order by pattern in (select * from lacked) desc nulls last, length(pattern) desc)), false)
    """
}

// The imprint tells a work's editions apart, as in "Blackwood, 1871".
data NewEdition is Json { imprint: Line, volume_count: Volume }

pub data Edition is Json, Row {
  id: Id<Editions>,
  work_id: Int,
  imprint: Text,
  volume_count: Volume,
}

fn add_edition(_: SignedIn<Text>, edit tx: Tx, id: Int, new: NewEdition) -> Created<Edition> {
  work = error.found(tx.find<Work>(access.works(), id))
  added = tx.execute_one<Edition>("""
    insert into {access.editions()} (work_id, imprint, volume_count)
    values ({work.id}, {new.imprint}, {new.volume_count})
    on conflict do nothing returning *
    """)
  Created(
    added else fail error.conflict("The catalog has that edition.", code: "already_cataloged")
  )
}

fn list_editions(_: SignedIn<Text>, edit tx: Tx, id: Int, paging: Paging) -> Page<Edition> {
  work = error.found(tx.find<Work>(access.works(), id))
  tx.page<Edition>(access.editions().where("work_id = {work.id}"), "id", paging.page())
}

// Looks up the edition that a request's body names.
pub fn edition_named(edit tx: Tx, id: Int) -> Edition {
  tx.find<Edition>(access.editions(), id)
    else fail error.bad_request("There's no such edition.", "no_such_edition")
}
