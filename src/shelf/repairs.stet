// Repairs a set when one of its books is sold, goes missing or turns out to be another volume.
part of shelf

// What the seller wants done when a book leaves the set. A set that stays on sale with a gap is
// labeled incomplete.
pub table OnLoss   | fills: Bool | withdraws: Bool {
  fill_or_relabel  | true        | false
  fill_or_withdraw | true        | true
  relabel          | false       | false
  withdraw         | false       | true
}

pub OnLoss is Json
pub OnLoss is Row

// The place in a set that a book has just left.
data Vacancy { book_id: Int, set_id: Int, volume: Volume }

spec fn Shelf.may_repair(self, vacancy: Vacancy) -> Bool {
  @sets.get(vacancy.set_id) is some(set)
    and set.hold.buyer_id is none
    and vacancy.volume <= set.volume_count
}

fn Book.vacancy(self, id: Int) -> Vacancy? {
  Vacancy { book_id: id, set_id: try @set_id, volume: @facts.volume }
}

fn fills_same_place(before: Facts, after: Facts) -> Bool {
  not after.is_missing and after.edition_id == before.edition_id and after.volume == before.volume
}

// Records a book's true facts. Unless only its condition is different, it leaves its set.
fn Shelf.restate(edit self, id: Int, facts: Facts) -> Vacancy? {
  edit book = @books[id]
  vacancy = if fills_same_place(book.facts, facts) { none } else { book.vacancy(id) }
  book.facts = facts
  book.report = none
  if vacancy is not none { book.set_id = none }
  vacancy
}

// Takes these books' reports as true, and returns the places that they leave.
fn Shelf.restate_all(edit self, ids: [Int]) -> List<Vacancy> {
  proved require every id in ids { @books.has(id) }
  claim restates(old self, self, ids, result)
  claim if ids.is_empty() { result.is_empty() and identical(self, old self) }

  var vacancies = List<Vacancy>()
  for at, id in ids {
    invariant restates(old self, self, ids[..at], vacancies)

    if @restate(id, @books[id].latest_facts()) is some(vacancy) { vacancies.push(vacancy) }
  }

  vacancies
}

fn Book.is_spare(self) -> Bool {
  @set_id is none and @hold.buyer_id is none and not @facts.is_missing
}

// Returns the spares of one volume, best first, and then in the order that they were added.
pub fn Shelf.spares(self, edition_id: Int, volume: Int) -> List<Item> {
  claim every item in result {
    @books.get(item.id) is some(book)
      and item.condition == book.facts.condition
      and book.is_spare()
      and book.facts.edition_id == edition_id
      and book.facts.volume == volume
  }

  claim result.is_empty() == every _, book in @books {
    not (book.is_spare() and book.facts.edition_id == edition_id and book.facts.volume == volume)
  }

  claim if result.first() is some(best) {
    every id, book in @books {
      if book.is_spare() and book.facts.edition_id == edition_id and book.facts.volume == volume {
        book.facts.condition.rank < @books[best.id].facts.condition.rank
          or (book.facts.condition.rank == @books[best.id].facts.condition.rank and id >= best.id)
      }
    }
  }

  var items = List<Item>()
  for id, book in @books {
    if book.is_spare() and book.facts.edition_id == edition_id and book.facts.volume == volume {
      items.push(book.as_item(id))
    }
  }

  ranked = items.sorted_by(item => (-item.condition.rank, item.id))
  prove every item in ranked {
    @books.get(item.id) is some(book) and item.condition == book.facts.condition
  }

  prove every id, book in @books {
    if book.is_spare() and book.facts.edition_id == edition_id and book.facts.volume == volume {
      ranked.has(book.as_item(id))
    }
  }

  ranked
}

// Whether the spare is good enough for a repair or an arrival to put it in the set.
pub fn BookSet.floor_admits(self, spare: Item) -> Bool {
  floor = @settings.spare_floor else return true
  spare.condition.rank >= floor.rank
}

fn Shelf.fill(edit self, vacancy: Vacancy) {
  proved require @is_sound() and @may_repair(vacancy)
  claim @is_sound() and keeps_reserved(old self, self, except: none)

  spec was = old @sets[vacancy.set_id]
  spec is_gap = (old self).holder(vacancy.set_id, vacancy.volume) is none
  spec has_spare = any _, book in old @books { book.is_spare_for(was, vacancy.volume) }

  // The gap is filled just when the seller chose that.
  claim if is_gap and has_spare and was.settings.on_loss is :fill_or_relabel | :fill_or_withdraw {
    @has_exactly_one(vacancy.set_id, vacancy.volume)
  } else {
    @books == old @books
  }

  // No other set is robbed to fill it.
  claim every id, book in old @books {
    if book.set_id is not none { @books.get(id) == book }
  }

  claim only_places_books(old self, self) and identical(@sets, old @sets)
  claim is_filled(old self, self, vacancy)
  claim every id, now in @books {
    if (old @books).get(id) is some(book) and book.set_id != now.set_id {
      now.set_id == vacancy.set_id
        and was.wants_spares()
        and book.is_spare_for(was, vacancy.volume)
        and @has_no_better_spare(was, id, now.facts)
    }
  }

  Vacancy { set_id, volume, .. } = vacancy
  set = @sets[set_id]
  if not set.settings.on_loss.fills or @holder(set_id, volume) is not none { return }
  if @spares(set.edition_id, volume).first() is some(best) and set.floor_admits(best) {
    @books[best.id].set_id = set_id
  }
}

fn Shelf.withdraw_if_due(edit self, vacancy: Vacancy) {
  proved require @is_sound() and @may_repair(vacancy)
  claim @is_sound() and keeps_reserved(old self, self, except: none)
  claim has_same_stock(old self, self) and identical(@books, old @books)
  claim withdraws_as_due(old self, self, [vacancy])

  spec was = old @sets[vacancy.set_id]
  spec is_due = (old self).holder(vacancy.set_id, vacancy.volume) is none
    and (was.settings.on_loss is :fill_or_withdraw | :withdraw
      or (old self).is_empty_set(vacancy.set_id))
  spec settings = Settings { ..was.settings, is_listed: was.settings.is_listed and not is_due }
  claim @sets.get(vacancy.set_id) == BookSet { ..was, settings }

  Vacancy { set_id, volume, .. } = vacancy
  if @holder(set_id, volume) is not none { return }
  if @sets[set_id].settings.on_loss.withdraws or @is_empty_set(set_id) {
    @sets[set_id].settings.is_listed = false
  }
}

// A book that turned out to be another volume goes back, if its set lacks that one. That comes
// first, so that two books whose numbers were swapped need no spares. Withdrawing comes last, since
// a set that's empty now may yet be filled.
fn Shelf.repair_all(edit self, vacancies: [Vacancy]) {
  proved require @is_sound() and every vacancy in vacancies { @may_repair(vacancy) }
  proved require are_in_one_set(vacancies)

  claim @is_sound() and keeps_deals(old self, self)
  claim only_places_books(old self, self)
  claim if vacancies.is_empty() { identical(self, old self) }
  claim mends(old self, self, vacancies)

  for at, vacancy in vacancies {
    invariant @is_sound()
    invariant only_places_books(old self, self) and identical(@sets, old @sets)
    invariant every id, now in @books {
      if now.set_id is some(set_id) {
        (old self).is_member(id, set_id) or has_left(vacancies, id, set_id)
      }
    }

    invariant every gap in vacancies[..at] { is_put_back(old self, self, vacancies, gap) }

    if @objection(vacancy.book_id, vacancy.set_id) is none {
      @books[vacancy.book_id].set_id = vacancy.set_id
    }
  }

  for at, vacancy in vacancies {
    invariant @is_sound()
    invariant only_places_books(old self, self) and identical(@sets, old @sets)
    invariant admits_fairly(old self, self, vacancies)
    invariant every gap in vacancies { is_put_back(old self, self, vacancies, gap) }
    invariant every gap in vacancies[..at] { is_filled(old self, self, gap) }

    spec unfilled = self
    @fill(vacancy)

    // Filling makes no new spare, so those that were chosen earlier are still the best.
    prove every id, now in @books { now.set_id is not none or unfilled.books.get(id) == now }
  }

  spec filled = self
  for at, vacancy in vacancies {
    invariant @is_sound()
    invariant identical(@books, filled.books) and has_same_stock(old self, self)
    invariant withdraws_as_due(old self, self, vacancies[..at])

    spec earlier = self
    @withdraw_if_due(vacancy)
    proof withdrawals_add_up(old self, earlier, self, vacancies, at)
  }
}
