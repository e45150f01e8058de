// What the claims mean by an arrival, and where it belongs. None of this runs.
part of shelf

// The book that the command adds, or corrects from missing to not missing.
spec fn Command.arrival(self, before: Shelf) -> Int? {
  match self {
    :add_book(id, _, _) => id
    :edit_book(id, facts, _) => {
      was = before.books.get(id) else return none
      if was.last_word().is_missing and not facts.is_missing { id } else { none }
    }
    else => none
  }
}

spec fn Shelf.gap_count(self, set_id: Int, set: BookSet) -> Int {
  opaque
  range_list(1, set.volume_count + 1).count(volume => @lacks(set_id, volume))
}

spec fn BookSet.welcomes(self, facts: Facts) -> Bool {
  @settings.takes_arrivals
    and if @settings.spare_floor is some(floor) { facts.condition.rank >= floor.rank }
}

spec fn Shelf.has_books(self, set_id: Int) -> Bool {
  any _, book in @books { book.set_id == set_id }
}

// The set isn't empty or reserved, and lacks the volume. No reported book is keeping that place.
spec fn Shelf.waits_for(self, set_id: Int, set: BookSet, facts: Facts) -> Bool {
  set.welcomes(facts)
    and @has_books(set_id)
    and set.hold.buyer_id is none
    and set.edition_id == facts.edition_id
    and not facts.is_missing
    and @lacks(set_id, facts.volume)
    and not @has_volume(set_id, facts.volume)
}

// It's the waiting set with the fewest gaps, and of those the oldest. It's none if no set waits.
spec fn Shelf.is_home_for(self, facts: Facts, home: Int?) -> Bool {
  home_id = home else return every id, set in @sets { not @waits_for(id, set, facts) }
  @sets.get(home_id) is some(chosen)
    and @waits_for(home_id, chosen, facts)
    and every id, set in @sets {
      if @waits_for(id, set, facts) {
        @gap_count(home_id, chosen) < @gap_count(id, set)
          or (@gap_count(home_id, chosen) == @gap_count(id, set) and home_id <= id)
      }
    }
}

// A reserved book stays where it was. Any other goes to its home, by its new description.
spec fn houses_arrival(before: Shelf, after: Shelf, id: Int) -> Bool {
  now = after.books.get(id) else return false
  if before.books.get(id) is some(was) and before.is_held(was) {
    now.set_id == was.set_id
  } else {
    before.is_home_for(now.facts, now.set_id)
  }
}

// No other book changes, this one leaves no set, and no set is withdrawn, listed or repriced.
spec fn moves_only(before: Shelf, after: Shelf, id: Int) -> Bool {
  keeps_books = every other_id: Int {
    other_id == id or after.books.get(other_id) == before.books.get(other_id)
  }

  keeps_its_place = if before.books.get(id) is some(was) and was.set_id is some(set_id) {
    after.books.get(id) is some(now) and now.set_id == set_id and now.facts == was.facts
  }

  keeps_books and keeps_its_place and every set_id, set in before.sets {
    after.sets.get(set_id) is some(now) and now == BookSet { ..set, hold: now.hold }
  }
}

// Each book that has joined a set is one that its seller asked for, and reaches the floor.
spec fn joins_only_if_asked(before: Shelf, after: Shelf) -> Bool {
  every id, now in after.books {
    if now.set_id is some(set_id) and not before.is_member(id, set_id) {
      before.sets.get(set_id) is some(set) and set.welcomes(now.facts)
    }
  }
}

spec fn leaves_empty_sets(before: Shelf, after: Shelf) -> Bool {
  every _, now in after.books {
    if now.set_id is some(set_id) { before.has_books(set_id) }
  }
}
