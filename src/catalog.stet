// The catalog of works and their editions, which all members share. An entry never changes once
// it's added, since other sellers' stock may refer to it. The database's unique indexes keep out
// one that only differs from another in case or apostrophes.
import error
import json { Json }
import sql { Row }
import unicode
import server/db { Page, Tx }
import server/http { Created, SignedIn }
import server/row_ids { Id }
import server/verbs { Verbs }
import ./access { Editions, Works }
import ./books { Volume }
import ./lists { Paging }

pub fn add_routes(edit router: http.Router<Text>) {
  router.change("POST /works", add_work)
  router.read("GET /works", list_works)
  router.change("POST /works/:id/editions", add_edition)
  router.query("GET /works/:id/editions", list_editions)
}

// Two of these have to fit in one entry of a Postgres index, which holds about 2,700 bytes.
type Line = Text
  where 1 <= it.size <= 1000 and unicode.trim(it) == it,
    "must have 1 to 1,000 bytes, with no space at either end"

data NewWork is Json { title: Line, author: Line }
data Work is Json, Row { id: Id<Works>, title: Text, author: Text }

fn add_work(_: SignedIn<Text>, edit tx: Tx, new: NewWork) -> Created<Work> {
  added = tx.execute_one<Work>("""
    insert into {access.works()} (title, author) values ({new.title}, {new.author})
    on conflict do nothing returning *
    """)
  Created(added else fail error.conflict("The catalog has that work.", code: "already_cataloged"))
}

data WorkFilter is http.Query { search: Text? = none }

fn list_works(_: SignedIn<Text>, filter: WorkFilter, paging: Paging) -> Page<Work> {
  var rows = access.works().read_only()
  if filter.search is some(search) { rows = rows.where(has_each_word_of(search)) }
  db.page<Work>(rows, "id", paging.page())
}

// Without `coalesce`, Postgres expects few matches, and reads on after the page is full.
fn has_each_word_of(search: Str) -> sql.Where<Works> {
  patterns = rarest_first(patterns_of(search))
  "coalesce(search_text like all (array(select pattern from {patterns} ordered)), false)"
}

// It's for `like`, and matches a work's search_text if that has one word of a search.
data Pattern is Row { pattern: Text }

// Words that only differ in how they're typed give one pattern.
fn patterns_of(search: Str) -> sql.Rows<Pattern> {
  typed = unicode.words(search).map(word => "%{db.escape_like(word)}%")
  "select distinct search_form(word) as pattern from unnest({typed}::text[]) word"
}

// The order never changes what's found. But a work is passed over at the first word that it lacks,
// so a long search only stays prompt if the words that rule works out are tried early. Those that a
// sampled work lacks go first. After that the longer go first, since fewer works tend to have them.
fn rarest_first(patterns: sql.Rows<Pattern>) -> sql.Rows<Pattern> {
  """
    with wanted as (select pattern from {patterns} given), lacked as (
      select (select pattern from wanted where sampled.search_text not like pattern limit 1)
      from {catalog_sample()} sampled
    )
    select pattern from wanted
    order by pattern in (select * from lacked) desc nulls last, length(pattern) desc
    """
}

// Each sampled work may be tried against every word, so there can't be many. This many still take
// in any run of similar titles that's over about 2% of the catalog. The exact number isn't
// critical.
const sample_size = 64

data SampledWork is Row { search_text: Text? }

// The works are evenly spaced by id, so that an index finds them.
fn catalog_sample() -> sql.Rows<SampledWork> {
  works = access.works().read_only()
  """
    select search_text from {works} where id = any (array(
      select generate_series(1, max(id), max(id) / {sample_size} + 1) from {works}))
    """
}

// The imprint tells a work's editions apart, as in "Blackwood, 1871".
data NewEdition is Json { imprint: Line, volume_count: Volume }

pub data Edition is Json, Row {
  id: Id<Editions>,
  work_id: Int,
  imprint: Text,
  volume_count: Volume,
}

fn add_edition(_: SignedIn<Text>, edit tx: Tx, id: Int, new: NewEdition) -> Created<Edition> {
  work = error.found(tx.find<Work>(access.works(), id))
  added = tx.execute_one<Edition>("""
    insert into {access.editions()} (work_id, imprint, volume_count)
    values ({work.id}, {new.imprint}, {new.volume_count})
    on conflict do nothing returning *
    """)
  Created(
    added else fail error.conflict("The catalog has that edition.", code: "already_cataloged")
  )
}

fn list_editions(_: SignedIn<Text>, edit tx: Tx, id: Int, paging: Paging) -> Page<Edition> {
  work = error.found(tx.find<Work>(access.works(), id))
  tx.page<Edition>(access.editions().where("work_id = {work.id}"), "id", paging.page())
}

// Looks up the edition that a request's body names.
pub fn edition_named(edit tx: Tx, id: Int) -> Edition {
  tx.find<Edition>(access.editions(), id)
    else fail error.bad_request("There's no such edition.", "no_such_edition")
}
