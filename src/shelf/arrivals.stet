// Puts a book that has just been added or found in the set that's waiting for it.
part of shelf

// Returns how many gaps the set has, if it would take this arrival. It has to be one that the
// seller could add by hand, so neither of them is reserved.
fn Shelf.gaps_if_waiting(self, set_id: Int, id: Int) -> Size? {
  proved require @sets.has(set_id) and @books.has(id)
  spec book = @books[id]
  claim if book.set_id is none and book.hold.buyer_id is none {
    (result is not none) == @waits_for(set_id, @sets[set_id], book.facts)
  }

  claim if result is some(count) { count == @gap_count(set_id, @sets[set_id]) }

  (set, item) = (@sets[set_id], @books[id].as_item(id))
  if not set.settings.takes_arrivals or not set.floor_admits(item) { return none }
  if @is_empty_set(set_id) or @objection(id, set_id) is not none { return none }

  // One of its books may have been reported to be this volume.
  gaps = @missing_volumes(set_id)
  if gaps.has(item.volume) { gaps.size } else { none }
}

// The set with the fewest gaps gets it, and of those the one that was offered first.
fn Shelf.place_arrival(edit self, id: Int) {
  proved require @is_sound()
  proved require @books.get(id) is some(book) and book.set_id is none and book.hold.buyer_id is none
  claim @is_sound() and identical(@sets, old @sets)
  claim every other_id: Int {
    other_id == id or @books.get(other_id) == (old @books).get(other_id)
  }

  claim @books.get(id) is some(now)
    and now == Book { ..old @books[id], set_id: now.set_id }
    and (old self).is_home_for(now.facts, now.set_id)

  waiting = @sets.keys().filter_map(set_id => (try @gaps_if_waiting(set_id, id), set_id))
  spec facts = @books[id].facts
  prove every entry in waiting {
    @sets.get(entry.1) is some(set)
      and @waits_for(entry.1, set, facts)
      and entry.0 == @gap_count(entry.1, set)
  }

  prove every set_id, set in @sets {
    if @waits_for(set_id, set, facts) {
      any entry in waiting { entry.1 == set_id }
    }
  }

  (_, home) = waiting.min() else return
  prove @is_home_for(facts, home)
  @books[id].set_id = home
}
