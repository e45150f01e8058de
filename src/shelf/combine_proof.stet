// Shows that the steps of `Shelf.combine_sets` add up to what it claims. None of this runs.
part of shelf

// The set has a book of this volume that's at least this good, leaving reports aside.
spec fn Shelf.matches(self, set_id: Int, volume: Int, condition: Condition) -> Bool {
  any _, book in @books {
    book.set_id == set_id
      and book.facts.volume == volume
      and book.facts.condition.rank >= condition.rank
  }
}

// Only the newcomers join the set and only its own books leave it, each for one that's as good.
spec fn admits_the_best(before: Shelf, after: Shelf, set_id: Int, newcomers: [Item]) -> Bool {
  moves_no_others = every id, was in before.books {
    after.books.get(id) is some(now)
      and now == Book { ..was, set_id: now.set_id }
      and (now.set_id == was.set_id
        or (was.set_id == set_id and now.set_id is none)
        or (was.set_id is none
          and now.set_id == set_id
          and any item in newcomers { item.id == id }))
  }

  outdoes_its_own = every _, was in before.books {
    was.set_id != set_id or after.matches(set_id, was.facts.volume, was.facts.condition)
  }

  identical(after.sets, before.sets)
    and has_same_stock(before, after)
    and moves_no_others
    and outdoes_its_own
    and every item in newcomers { after.matches(set_id, item.volume, item.condition) }
}

// The set's books are loose now, and the books are otherwise as they were.
spec fn only_loosens(before: Shelf, after: Shelf, set_id: Int) -> Bool {
  has_no_others = every id, _ in after.books { before.books.has(id) }
  has_no_others and every id, was in before.books {
    after.books.get(id) == if was.set_id == set_id { Book { ..was, set_id: none } } else { was }
  }
}

proof fn merging_keeps_the_best(
  before: Shelf,
  loosened: Shelf,
  merged: Shelf,
  set_id: Int,
  other_id: Int,
  newcomers: [Item],
) {
  require before.is_sound(), merged.is_sound(), set_id != other_id
  require before.is_itemized(:set(other_id), newcomers)
  require every _, book in before.books {
    book.report is none or (book.set_id != set_id and book.set_id != other_id)
  }

  require only_loosens(before, loosened, other_id)
  require loosened.sets.get(set_id) == before.sets.get(set_id)
  require admits_the_best(loosened, merged, set_id, newcomers)

  claim keeps_best_of_both(before, merged, set_id, other_id)

  prove every id, now in merged.books {
    if now.set_id == set_id {
      now.report is none and (before.is_member(id, set_id) or before.is_member(id, other_id))
    }
  }

  prove every _, was in before.books {
    if was.set_id == set_id or was.set_id == other_id {
      merged.matches(set_id, was.facts.volume, was.facts.condition)
    }
  }
}
