// The catalog of works, which all members share. An entry never changes once it's added, since
// other sellers' stock may refer to it.
import error
import json { Json }
import sql { Row }
import unicode
import server/db { Tx }
import server/http { Created, SignedIn }
import server/row_ids { Id }
import server/verbs { Verbs }
import ./access { Works }

pub fn add_routes(edit router: http.Router<Text>) { router.change("POST /works", add_work) }

// Two of these have to fit in one entry of a Postgres index, which holds about 2,700 bytes.
type Line = Text
  where 1 <= it.size <= 1000 and unicode.trim(it) == it,
    "must have 1 to 1,000 bytes, with no space at either end"

data NewWork is Json { title: Line, author: Line }
data Work is Json, Row { id: Id<Works>, title: Text, author: Text }

fn add_work(_: SignedIn<Text>, edit tx: Tx, new: NewWork) -> Created<Work> {
  added = tx.execute_one<Work>("""
    insert into {access.works()} (title, author) values ({new.title}, {new.author})
    on conflict (title, author) do nothing returning *
    """)
  Created(added else fail error.conflict("The catalog has that work.", code: "already_cataloged"))
}
