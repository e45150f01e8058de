// The lemmas by which the claims about arrivals and floors are proved. None of this runs.
part of shelf

// A loose book makes no difference to which sets are waiting.
proof fn home_ignores_loose_book(before: Shelf, after: Shelf, id: Int, facts: Facts, home: Int?) {
  require identical(after.sets, before.sets), after.is_home_for(facts, home)
  require every other_id: Int {
    other_id == id or after.books.get(other_id) == before.books.get(other_id)
  }

  require before.books.get(id)?.set_id is none, after.books.get(id)?.set_id is none
  claim before.is_home_for(facts, home)

  prove every set_id: Int {
    every volume: Int { before.lacks(set_id, volume) == after.lacks(set_id, volume) }
  }

  prove every set_id, set in before.sets {
    before.gap_count(set_id, set) == after.gap_count(set_id, set)
  }

  prove every set_id, set in before.sets {
    before.waits_for(set_id, set, facts) == after.waits_for(set_id, set, facts)
  }
}

// Arrivals and repairs are the only ways into a set that its seller isn't arranging.
proof fn joining_heeds_floors(before: Shelf, after: Shelf, command: Command) {
  require joins_only_if_asked(before, after)
    or repairs_every_set(before, after)
    or leaves_other_sets(before, after, command)
  claim heeds_floors(before, after, command)
}
