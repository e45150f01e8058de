// What the claims mean by a repair. It's told from a shelf before and after a command, as its
// seller would see it. None of this runs.
part of shelf

spec fn Shelf.has_volume(self, set_id: Int, volume: Int) -> Bool {
  any _, book in @books { book.set_id == set_id and book.facts.volume == volume }
}

spec fn Shelf.is_member(self, id: Int, set_id: Int) -> Bool {
  @books.get(id) is some(book) and book.set_id == set_id
}

spec fn BookSet.wants_spares(self) -> Bool {
  @settings.on_loss is :fill_or_relabel | :fill_or_withdraw
}

// Whether the set has to be withdrawn if it's left with a new gap.
spec fn Shelf.bears_no_gap(self, set_id: Int, set: BookSet) -> Bool {
  set.settings.on_loss is :fill_or_withdraw | :withdraw
    or every _, book in @books { book.set_id != set_id }
}

spec fn Shelf.has_no_spare(self, set: BookSet, volume: Int) -> Bool {
  every _, book in @books { not book.is_spare_for(set, volume) }
}

// No spare of the book's volume is in better condition, or as good and older.
spec fn Shelf.has_no_better_spare(self, set: BookSet, id: Int, facts: Facts) -> Bool {
  every other_id, other in @books {
    if other.is_spare_for(set, facts.volume) {
      other.facts.condition.rank < facts.condition.rank
        or (other.facts.condition.rank == facts.condition.rank and other_id >= id)
    }
  }
}

spec fn is_same_volume(was: Facts, now: Facts) -> Bool {
  now.edition_id == was.edition_id and now.volume == was.volume and not now.is_missing
}

// A book that's still the same volume stays. One that turned out to be another volume is only
// turned away if another of the set's own books is that volume.
spec fn keeps_its_own(before: Shelf, after: Shelf, set_id: Int, set: BookSet) -> Bool {
  every id, was in before.books {
    if was.set_id == set_id and after.books.get(id) is some(now) {
      if is_same_volume(was.facts, now.facts) {
        now.set_id == set_id
      } else {
        not set.suits(now.facts) or any other_id, other in after.books {
          other.set_id == set_id
            and other.facts.volume == now.facts.volume
            and before.is_member(other_id, set_id)
        }
      }
    }
  }
}

// A book only joins if the seller chose that, in place of a lost one, and if it was the best spare.
// So it was in no set, nobody had reserved it, and it reaches the floor.
spec fn takes_only_best_spares(before: Shelf, after: Shelf, set_id: Int, set: BookSet) -> Bool {
  every id, now in after.books {
    if now.set_id == set_id and not before.is_member(id, set_id) {
      set.wants_spares()
        and before.has_volume(set_id, now.facts.volume)
        and before.books.get(id) is some(was)
        and was.facts == now.facts
        and was.is_spare_for(set, now.facts.volume)
        and after.has_no_better_spare(set, id, now.facts)
    }
  }
}

// If the seller chose spares, a lost volume only stays lost for want of one.
spec fn uses_its_spares(before: Shelf, after: Shelf, set_id: Int, set: BookSet) -> Bool {
  every _, was in before.books {
    if was.set_id == set_id and set.wants_spares() {
      after.has_volume(set_id, was.facts.volume) or after.has_no_spare(set, was.facts.volume)
    }
  }
}

// It's withdrawn just when it has a new gap that it can't bear. Its price and choice don't change.
spec fn is_listed_as_chosen(before: Shelf, after: Shelf, set_id: Int, set: BookSet) -> Bool {
  has_new_gap = any _, was in before.books {
    was.set_id == set_id and not after.has_volume(set_id, was.facts.volume)
  }

  is_listed = set.settings.is_listed and not (has_new_gap and after.bears_no_gap(set_id, set))
  settings = Settings { ..set.settings, is_listed }
  after.sets.get(set_id) is some(now) and now == BookSet { ..set, settings, hold: now.hold }
}

// For a set that has lost nothing, this says that it hasn't changed.
spec fn is_repaired(before: Shelf, after: Shelf, set_id: Int, set: BookSet) -> Bool {
  keeps_its_own(before, after, set_id, set)
    and takes_only_best_spares(before, after, set_id, set)
    and uses_its_spares(before, after, set_id, set)
    and is_listed_as_chosen(before, after, set_id, set)
}

spec fn repairs_every_set(before: Shelf, after: Shelf) -> Bool {
  opaque
  every id, set in before.sets { is_repaired(before, after, id, set) }
}

// Whether the command can sell, remove or correct a single book. A report takes effect when its
// reservation is canceled or accepted.
spec fn Command.may_lose_a_book(self) -> Bool {
  self is :edit_book(_, _, _)
    | :sell_book(_)
    | :remove_book(_)
    | :release(_, _)
    | :accept(_, _, _)
    | :sell_reserved(:book(_), _)
}

// Whether the seller is editing this set, merging another into it, or ending it.
spec fn Command.rearranges(self, set_id: Int) -> Bool {
  @ends(set_id) or (self is :edit_set(id, _, _) | :combine_sets(id, _, _) and id == set_id)
}

// The set has the same books, price and choice, and is no more or less withdrawn.
spec fn leaves_set_alone(before: Shelf, after: Shelf, id: Int, set: BookSet) -> Bool {
  after.sets.get(id) is some(now)
    and now == BookSet { ..set, hold: now.hold }
    and has_books_of(before, after, id)
    and has_books_of(after, before, id)
}

spec fn leaves_sets_alone(before: Shelf, after: Shelf, except: Int) -> Bool {
  every id, set in before.sets { id == except or leaves_set_alone(before, after, id, set) }
}

// Only the sets that the command rearranges may have changed.
spec fn leaves_other_sets(before: Shelf, after: Shelf, command: Command) -> Bool {
  every id, set in before.sets {
    command.rearranges(id) or leaves_set_alone(before, after, id, set)
  }
}

// Each book that has joined a set reaches that set's floor, unless the seller was arranging it.
spec fn heeds_floors(before: Shelf, after: Shelf, command: Command) -> Bool {
  every set_id, set in before.sets {
    if set.settings.spare_floor is some(floor) and not command.rearranges(set_id) {
      every id, now in after.books {
        if now.set_id == set_id {
          before.is_member(id, set_id) or now.facts.condition.rank >= floor.rank
        }
      }
    }
  }
}
