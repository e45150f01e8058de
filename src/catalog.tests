import keys { KeyChecks }
import random { Rng }
import tasks
import server/scenarios { Reply }
import ./scene {
  add_member, admin, ids_of, is_refused, post_edition, post_work, test_keys, with_server,
}

with scenarios
with Keys, KeyChecks = test_keys()

const middlemarch = `{"title":"Middlemarch","author":"George Eliot"}`

fn ids_found_by(search: Str) -> List<Int> {
  ids_of(admin().get("/works?search={search.percent_encode()}"))
}

// Their ids are 1 to 4.
fn add_classics() {
  _ = post_work("Jane Eyre", "Charlotte Brontë")
  _ = post_work("Gulliver’s Travels", "Jonathan Swift")
  _ = post_work("The Decline and Fall of the Roman Empire", "Edward Gibbon")
  _ = post_work("ΟΔΥΣΣΕΥΣ", "James Joyce")
}

test "a work is cataloged once, whoever adds it" {
  with_server(() => {
    (ann, bo) = (add_member("ann"), add_member("bo"))
    expect ann.post("/works", middlemarch).text_at("title") == "Middlemarch"
    expect is_refused(bo.post("/works", middlemarch), "already_cataloged")
    expect bo.post("/works", `{"title":"Middlemarch ","author":"George Eliot"}`).status() == 400
    expect bo.post("/works", `{"title":"","author":"George Eliot"}`).status() == 400
  })
}

test "works are found by part of a title or an author" {
  with_server(() => {
    ann = add_member("ann")
    _ = ann.post("/works", middlemarch)
    _ = ann.post("/works", `{"title":"Clarissa","author":"Samuel Richardson"}`)
    expect ann.get("/works").int_at("items.size") == 2
    for words in ["middle", "ELIOT"] {
      found = ann.get("/works?search={words}")
      expect found.int_at("items.size") == 1 and found.text_at("items.0.title") == "Middlemarch"
    }

    expect ann.get("/works?search=%25").int_at("items.size") == 0
  })
}

test "a search finds each word, whatever its case, accents and apostrophes" {
  with_server(() => {
    add_classics()
    for search in ["Bronte", "eyre brontë", "eyr", " jane eyre "] {
      expect ids_found_by(search) == [1]
    }

    expect ids_found_by("Gulliver's") == [2] and ids_found_by("gibbon decline") == [3]
    expect ids_found_by("οδυσσευς") == [4]
    for search in ["gibbon eyre", "eyrecharlotte", "%"] { expect ids_found_by(search).is_empty() }
    expect ids_found_by(" ") == [1, 2, 3, 4]
  })
}

test "ß is ss and ø is an accented o, but æ isn't ae" {
  with_server(() => {
    _ = post_work("Die Straße", "Anon")
    _ = post_work("Enten-Eller", "Søren Kierkegaard")
    _ = post_work("Fables", "Æsop")
    expect ids_found_by("STRASSE") == [1] and ids_found_by("soren\tenten") == [2]
    expect ids_found_by("æsop") == [3] and ids_found_by("aesop").is_empty()
    expect is_refused(post_work("DIE STRASSE", "Anon"), "already_cataloged")
    expect post_work("Enten-Eller", "Soren Kierkegaard").status() == 201
  })
}

test "a search's pages have just its matches, in the order that they were added" {
  with_server(() => {
    ids = ["Poems I", "Essays", "Poems II", "Poems III"].map(title => post_work(title).int_at("id"))
    first = admin().get("/works?search=poems&limit=2")
    expect ids_of(first) == [ids[0], ids[2]]
    rest = admin().get("/works?search=poems&limit=2&after={first.text_at("next").percent_encode()}")
    expect ids_of(rest) == [ids[3]] and not rest.body.contains("next")
  })
}

test "an edition belongs to a work, and has 1 to 500 volumes" {
  with_server(() => {
    ann = add_member("ann")
    path = "/works/{ann.post("/works", middlemarch).int_at("id")}/editions"
    first = `{"imprint":"Blackwood, 1871","volume_count":4}`
    expect ann.post(path, first).status() == 201
    expect is_refused(ann.post(path, first), "already_cataloged")
    expect ann.post(path, `{"imprint":"Harper","volume_count":0}`).status() == 400
    expect ann.post(path, `{"imprint":"Harper","volume_count":501}`).status() == 400
    expect ann.post("/works/99/editions", first).status() == 404

    listed = ann.get(path)
    expect listed.int_at("items.size") == 1 and listed.int_at("items.0.volume_count") == 4
  })
}

test "case and apostrophes don't make a new entry, but accents do" {
  with_server(() => {
    add_classics()
    expect is_refused(post_work("jane eyre", "CHARLOTTE BRONTË"), "already_cataloged")
    expect is_refused(post_work("Gulliver's Travels", "Jonathan Swift"), "already_cataloged")
    expect post_work("Jane Eyre", "Charlotte Bronte").status() == 201

    expect post_edition(1, 3, "Murray, 1820").status() == 201
    expect is_refused(post_edition(1, 3, "murray, 1820"), "already_cataloged")
    expect post_edition(1, 4, "murray, 1820").status() == 201
    expect post_edition(2, 3, "murray, 1820").status() == 201
  })
}

// Each of these letters takes two bytes, and more once its accents are apart.
fn some_long_line(edit rng: Rng) -> Text {
  letters: [Str] = ["ΐ", "ΰ", "ǖ", "ǻ", "ȫ", "ǭ", "ӂ", "ά"]
  List.filled_by(500, _ => letters[rng.below(letters.size)]).join("")
}

test "the longest entries are cataloged once, even if their capitals are longer still" {
  with_server(() => {
    var rng = random.new(1)
    (title, author) = (some_long_line(edit rng), some_long_line(edit rng))
    expect post_work(title, author).status() == 201 and post_edition(1, 500, title).status() == 201
    expect is_refused(post_work(title, author), "already_cataloged")
    expect ids_found_by("{title} {author}") == [1]
  })
}

// ## Drawn spellings

// Each row is one letter. It has a list for each accent, of the ways to type it with that accent.
const alphabet: List<List<List<Text>>> = [
  [["e", "E"], ["ë", "Ë", "e\u{308}"], ["é", "É", "E\u{301}"]],
  [["l", "L"], ["ł", "Ł"]],
  [["σ", "ς", "Σ"]],
  [["υ", "Υ"], ["ύ", "Ύ"], ["ὐ", "Υ\u{313}"]],
  [["ж", "Ж"]],
  [["'", "’"]],
  [["하"]],
  [["한"]],
  [["%"]],
  [["_"]],
  [["\\"]],
]

data Letter { row: Int, accent: Int }

fn some_letter(edit rng: Rng, row: Int) -> Letter {
  Letter { row, accent: rng.below(alphabet[row].size) }
}

fn some_word(edit rng: Rng, longest: Int) -> List<Letter> {
  List.filled_by(1 + rng.below(longest), _ => some_letter(edit rng, rng.below(alphabet.size)))
}

fn some_spelling(edit rng: Rng, words: [List<Letter>]) -> Text {
  words
    .map(
      word => word
        .map(letter => {
          ways = alphabet[letter.row][letter.accent]
          copy ways[rng.below(ways.size)]
        })
        .join("")
    )
    .join(" ")
}

fn has_part(word: [Letter], part: [Letter]) -> Bool {
  (rows, wanted) = (word.map(letter => letter.row), part.map(letter => letter.row))
  any start in 0..rows.size { rows[start..].first_items(wanted.size) == wanted }
}

test "a search finds just the works that have all of its words, however they're typed" (seed: u64) {
  with_server(() => {
    var rng = random.new(seed), works = Map<Int, List<List<Letter>>>()
    for _ in 0..12 {
      words = List.filled_by(3, _ => some_word(edit rng, 5))
      added = post_work(some_spelling(edit rng, words[..2]), some_spelling(edit rng, words[2..]))
      if added.status() == 201 { works[added.int_at("id")] = words }
    }

    for _ in 0..30 {
      parts = List.filled_by(rng.below(4), _ => some_word(edit rng, 2))
      expected =
        works.filter((_, words) => parts.all(part => words.any(word => has_part(word, part))))
      search = some_spelling(edit rng, parts)
      expect (search, ids_found_by(search)) == (search, expected.keys())
    }
  })
}

// The entries are short, so that some have the same letters. Each is sent three times at once.
fn expect_one_of_each(seed: u64, field: Str, post: concurrent fn(Str) -> Reply) {
  var rng = random.new(seed), cataloged = Set<List<Letter>>()
  for _ in 0..20 {
    word = some_word(edit rng, 2)
    spellings = List.filled_by(3, _ => some_spelling(edit rng, [word]))
    replies = tasks.map_index(3, i => post(spellings[i]))
    added = replies.count(reply => reply.status() == 201)
    expect (spellings, added) == (spellings, if cataloged.add(word) { 1 } else { 0 })
    for i, reply in replies {
      expect is_refused(reply, "already_cataloged") or reply.text_at(field) == spellings[i]
    }
  }
}

test "each entry is cataloged once, however it's typed and even if it's sent at once" (seed: u64) {
  set_time_limit(2m)
  with_server(() => {
    _ = post_work("Emma", "Austen")
    expect_one_of_each(seed, "title", title => post_work(title))
    expect_one_of_each(seed, "author", author => post_work("Poems", author))
    expect_one_of_each(seed, "imprint", imprint => post_edition(1, 3, imprint))
  })
}
