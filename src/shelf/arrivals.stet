// Puts a book that has just been added or found in the set that's waiting for it.
part of shelf

// Returns how many gaps the set has, if it would take this arrival. It has to be one that the
// seller could add by hand, so neither of them is reserved.
fn Shelf.gaps_if_waiting(self, set_id: Int, id: Int) -> Size? {
  (set, item) = (@sets[set_id], @books[id].as_item(id))
  if not set.takes_arrivals or not set.would_take(item) { return none }
  if @objection(id, set_id) is not none { return none }

  // One of its books may have been reported to be this volume.
  gaps = @missing_volumes(set_id)
  if gaps.has(item.volume) { gaps.size } else { none }
}

// The set with the fewest gaps gets it, and of those the one that was offered first.
fn Shelf.place_arrival(edit self, id: Int) {
  waiting = @sets.keys().filter_map(set_id => (try @gaps_if_waiting(set_id, id), set_id))
  if waiting.min() is some((_, set_id)) { @books[id].set_id = set_id }
}
