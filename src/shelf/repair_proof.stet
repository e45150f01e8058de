// The steps by which `repairs_every_set` is proved. A loss first opens vacancies, and then
// `Shelf.repair_all` mends them.
part of shelf

spec fn are_in_one_set(vacancies: [Vacancy]) -> Bool {
  every one in vacancies {
    every other in vacancies { one.set_id == other.set_id }
  }
}

// Loose books may have joined sets, and nothing else about any book has changed.
spec fn only_places_books(before: Shelf, after: Shelf) -> Bool {
  has_same_stock(before, after) and every id, was in before.books {
    after.books.get(id) is some(now)
      and now == Book { ..was, set_id: now.set_id }
      and (was.set_id is none or now.set_id == was.set_id)
  }
}

spec fn has_left(vacancies: [Vacancy], id: Int, set_id: Int) -> Bool {
  any gap in vacancies { gap.book_id == id and gap.set_id == set_id }
}

spec fn has_opened(vacancies: [Vacancy], set_id: Int, volume: Int) -> Bool {
  any gap in vacancies { gap.set_id == set_id and gap.volume == volume }
}

// Each book that has joined a set had just left it, or was the best spare for a vacancy.
spec fn admits_fairly(before: Shelf, after: Shelf, vacancies: [Vacancy]) -> Bool {
  every id, now in after.books {
    if now.set_id is some(set_id) and not before.is_member(id, set_id) {
      has_left(vacancies, id, set_id)
        or (has_opened(vacancies, set_id, now.facts.volume)
          and before.sets.get(set_id) is some(set)
          and set.wants_spares()
          and before.books.get(id) is some(was)
          and was.is_spare_for(set, now.facts.volume)
          and after.has_no_better_spare(set, id, now.facts))
    }
  }
}

// If the book that left still suits the set, the set has its volume, and not from a spare.
spec fn is_put_back(before: Shelf, after: Shelf, vacancies: [Vacancy], gap: Vacancy) -> Bool {
  if before.books.get(gap.book_id) is some(book)
      and before.sets.get(gap.set_id) is some(set)
      and book.may_join_as(set, book.facts.volume)
      and set.suits(book.facts) {
    any id, now in after.books {
      now.set_id == gap.set_id
        and now.facts.volume == book.facts.volume
        and (before.is_member(id, gap.set_id) or has_left(vacancies, id, gap.set_id))
    }
  }
}

spec fn is_filled(before: Shelf, after: Shelf, gap: Vacancy) -> Bool {
  if before.sets.get(gap.set_id) is some(set) and set.wants_spares() {
    after.has_volume(gap.set_id, gap.volume) or after.has_no_spare(set, gap.volume)
  }
}

spec fn withdraws_as_due(before: Shelf, after: Shelf, vacancies: [Vacancy]) -> Bool {
  every id, set in before.sets {
    has_gap = any gap in vacancies { gap.set_id == id and not after.has_volume(id, gap.volume) }
    is_listed = set.settings.is_listed and not (has_gap and after.bears_no_gap(id, set))
    after.sets.get(id) == BookSet { ..set, settings: Settings { ..set.settings, is_listed } }
  }
}

proof fn withdrawals_add_up(
  before: Shelf,
  earlier: Shelf,
  after: Shelf,
  vacancies: [Vacancy],
  at: Int,
) {
  require 0 <= at < vacancies.size, identical(after.books, earlier.books)
  require withdraws_as_due(before, earlier, vacancies[..at]),
    withdraws_as_due(earlier, after, [vacancies[at]])
  claim withdraws_as_due(before, after, vacancies[..at + 1])
}

spec fn mends(before: Shelf, after: Shelf, vacancies: [Vacancy]) -> Bool {
  opaque
  only_places_books(before, after)
    and admits_fairly(before, after, vacancies)
    and withdraws_as_due(before, after, vacancies)
    and every gap in vacancies {
      is_put_back(before, after, vacancies, gap) and is_filled(before, after, gap)
    }
}

// Each book that has gone, or is no longer the same volume, has left its set and a vacancy there.
spec fn opens(before: Shelf, after: Shelf, vacancies: [Vacancy]) -> Bool {
  keeps_sets = every id, set in before.sets {
    after.sets.get(id) is some(now) and now == BookSet { ..set, hold: now.hold }
  }

  moves_books = every id, now in after.books {
    before.books.get(id) is some(was)
      and if was.set_id is none {
        now.set_id is none and (vacancies.is_empty() or now == was)
      } else if is_same_volume(was.facts, now.facts) {
        now.set_id == was.set_id
      } else {
        now.set_id is none and now.hold.buyer_id is none
      }
  }

  lists_losses = every id, was in before.books {
    if was.set_id is some(set_id) and not after.is_member(id, set_id) {
      has_left(vacancies, id, set_id)
    }
  }

  keeps_sets and moves_books and lists_losses and every gap in vacancies {
    before.books.get(gap.book_id) is some(was)
      and was.set_id == gap.set_id
      and was.facts.volume == gap.volume
      and not after.is_member(gap.book_id, gap.set_id)
  }
}

proof fn mending_repairs(before: Shelf, opened: Shelf, after: Shelf, vacancies: [Vacancy]) {
  require opens(before, opened, vacancies),
    mends(opened, after, vacancies),
    are_in_one_set(vacancies)
  claim repairs_every_set(before, after)

  prove every id, set in before.sets { keeps_its_own(before, after, id, set) }
  prove every id, set in before.sets { takes_only_best_spares(before, after, id, set) }
  prove every id, set in before.sets { uses_its_spares(before, after, id, set) }
  prove every id, set in before.sets { is_listed_as_chosen(before, after, id, set) }
}

// The book once its report has been taken as true.
spec fn Book.restated(self) -> Book {
  facts = @last_word()
  set_id = if is_same_volume(@facts, facts) { @set_id } else { none }
  Book { ..self, facts, set_id, report: none }
}

// These books have been restated, and the vacancies are the places that they left.
spec fn restates(before: Shelf, after: Shelf, ids: [Int], vacancies: [Vacancy]) -> Bool {
  changes_books = has_same_stock(before, after) and every id, was in before.books {
    after.books.get(id) == if ids.has(id) { was.restated() } else { was }
  }

  lists_losses = every id, was in before.books {
    if ids.has(id) and was.set_id is some(set_id) and was.restated().set_id is none {
      has_left(vacancies, id, set_id)
    }
  }

  identical(after.sets, before.sets) and changes_books and lists_losses and every gap in vacancies {
    ids.has(gap.book_id)
      and before.books.get(gap.book_id) is some(was)
      and was.set_id == gap.set_id
      and was.facts.volume == gap.volume
      and was.restated().set_id is none
  }
}

// Who has reserved what makes no difference to a repair, as long as no book becomes a spare.
proof fn reserving_keeps_repairs(before: Shelf, repaired: Shelf, after: Shelf, listing: Listing) {
  require repairs_every_set(before, repaired)
  require has_same_stock(repaired, after), only_frees(after, repaired, listing)
  claim repairs_every_set(before, after)

  prove every id, now in after.books {
    repaired.books.get(id) is some(was) and was.facts == now.facts and was.set_id == now.set_id
  }

  prove every id, was in repaired.books {
    after.books.get(id) is some(now) and was.facts == now.facts and was.set_id == now.set_id
  }

  prove every id, set in before.sets { keeps_its_own(before, after, id, set) }
  prove every id, set in before.sets { takes_only_best_spares(before, after, id, set) }
  prove every id, set in before.sets { uses_its_spares(before, after, id, set) }
  prove every id, set in before.sets { is_listed_as_chosen(before, after, id, set) }
}

// The reservation has ended, and the reports on its books have been taken as true.
spec fn is_released(before: Shelf, after: Shelf, listing: Listing) -> Bool {
  keeps_sets = every id, set in before.sets {
    after.sets.get(id) == if listing == :set(id) { BookSet { ..set, hold: Hold {} } } else { set }
  }

  has_same_stock(before, after) and keeps_sets and every id, was in before.books {
    after.books.get(id)
      == if listing.covers(id, was) { Book { ..was.restated(), hold: Hold {} } } else { was }
  }
}

proof fn restating_settles(
  before: Shelf,
  freed: Shelf,
  after: Shelf,
  listing: Listing,
  reported: [Int],
  vacancies: [Vacancy],
) {
  require before.is_sound(), before.buyer_of(listing) is not none
  require only_frees(before, freed, listing), has_same_stock(before, freed)
  require every id, book in before.books {
    reported.has(id) == (book.report is not none and listing.covers(id, book))
  }

  require restates(freed, after, reported, vacancies)

  claim is_released(before, after, listing)
  claim opens(before, after, vacancies)
  claim are_in_one_set(vacancies) and every gap in vacancies { after.may_repair(gap) }

  prove every _, was in before.books {
    if was.set_id is not none { is_same_volume(was.facts, was.facts) }
  }

  prove is_released(before, after, listing)
  prove every gap in vacancies {
    before.books.get(gap.book_id) is some(was)
      and listing.covers(gap.book_id, was)
      and was.set_id == gap.set_id
      and was.facts.volume == gap.volume
      and not after.is_member(gap.book_id, gap.set_id)
  }

  prove every id, was in before.books {
    if was.set_id is none and listing.covers(id, was) { vacancies.is_empty() }
  } by {
    if vacancies.first() is some(gap) { prove vacancies.has(gap) }
  }
}

proof fn settling_is_safe(before: Shelf, after: Shelf, listing: Listing) {
  require before.is_sound(),
    before.buyer_of(listing) is not none,
    is_released(before, after, listing)
  claim after.is_sound()
  claim keeps_reserved(before, after, except: listing)

  prove every id, now in after.books {
    before.books.get(id) is some(was)
      and (now.set_id is none
        or (now.set_id == was.set_id and is_same_volume(was.facts, now.facts)))
  }

  prove after.repeats_no_volume()
  prove after.has_sound_sets()
  prove after.has_no_overdue_report()
}

proof fn freeing_keeps_repairs(before: Shelf, freed: Shelf, after: Shelf, sold_id: Int) {
  require has_same_stock(before, freed), only_frees(before, freed, :book(sold_id))
  require repairs_every_set(freed, after), not after.books.has(sold_id)
  claim repairs_every_set(before, after)

  prove every id, now in freed.books {
    before.books.get(id) is some(was) and was.facts == now.facts and was.set_id == now.set_id
  }

  prove every id, was in before.books {
    freed.books.get(id) is some(now) and was.facts == now.facts and was.set_id == now.set_id
  }

  prove every id, set in before.sets { is_repaired(freed, after, id, set) }
  prove every id, set in before.sets { keeps_its_own(before, after, id, set) }
  prove every id, set in before.sets { takes_only_best_spares(before, after, id, set) }
}

// Books' prices make no difference to a repair.
proof fn repricing_keeps_repairs(before: Shelf, repriced: Shelf, after: Shelf) {
  require identical(repriced.sets, before.sets), has_same_stock(before, repriced)
  require every id, was in before.books {
    repriced.books.get(id) is some(now) and now == Book { ..was, price: now.price }
  }

  require repairs_every_set(repriced, after)
  claim repairs_every_set(before, after)

  prove every id, now in repriced.books {
    before.books.get(id) is some(was) and now == Book { ..was, price: now.price }
  }

  prove every id, set in before.sets { is_repaired(repriced, after, id, set) }
  prove every id, set in before.sets { keeps_its_own(before, after, id, set) }
  prove every id, set in before.sets { takes_only_best_spares(before, after, id, set) }
  prove every id, set in before.sets { uses_its_spares(before, after, id, set) }
  prove every id, set in before.sets { is_listed_as_chosen(before, after, id, set) }
}
