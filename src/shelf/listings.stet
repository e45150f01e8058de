// What's said of a book or a set that's on offer.
part of shelf

// One book, as a buyer is told of it.
pub data Item is Json { id: Int, edition_id: Int, volume: Volume, condition: Condition }

// Exactly what a buyer would get, and for how much. The copies are in order of volume.
pub data Terms { price: Price, copies: List<Item> }
pub Terms is Json { is_saved = true }

// A set is in question while one of its books has a report.
pub type Label = complete | incomplete | in_question

// A set is on hold while one of its books is reserved by itself.
pub type Status = available | reserved | on_hold | withdrawn

pub data Description {
  label: Label,
  condition: Condition?,  // A set that's empty or in question has none.
  missing_volumes: List<Int>,
  items: List<Item>,  // In order of volume.
}

fn Book.as_item(self, id: Int) -> Item {
  Item { id, edition_id: @facts.edition_id, volume: @facts.volume, condition: @facts.condition }
}

fn Shelf.items_in(self, set_id: Int) -> List<Item> {
  claim @is_itemized(:set(set_id), result)

  var items = List<Item>()
  for id, book in @books {
    invariant every item in items {
      not _rest.has(item.id) and items.count(each => each.id == item.id) == 1
    }

    if book.set_id == set_id { items.push(book.as_item(id)) }
  }

  items.sorted_by(item => item.volume)
}

// Returns none if the book isn't on sale by itself.
pub fn Book.terms(self, id: Int) -> Terms? { Terms { price: try @price, copies: [@as_item(id)] } }

pub fn BookSet.asking_price(self, copy_count: Size) -> Price {
  claim result == @asks(copy_count)

  // A gap never makes a set dearer.
  claim result <= @settings.price

  Settings { price, broken_discount, .. } = @settings
  discount = broken_discount else return price
  if copy_count >= @volume_count { return price }
  price * copy_count * (100 - discount) / (@volume_count * 100)
}

pub fn Shelf.set_terms(self, id: Int) -> Terms {
  require @sets.has(id)
  claim @has_terms(:set(id), result)

  copies = @items_in(id)
  Terms { price: @sets[id].asking_price(copies.size), copies }
}

// A reported book keeps its place in the set, but only counts as what it's reported to be.
fn Shelf.missing_volumes(self, set_id: Int) -> List<Int> {
  require @sets.has(set_id)
  claim every volume: Int { result.has(volume) == @lacks(set_id, volume) }
  claim result.size == @gap_count(set_id, @sets[set_id])

  set = @sets[set_id]
  var at_hand = Set<Int>()
  for _, book in @books {
    invariant every volume: Int {
      if volume <= set.volume_count {
        at_hand.has(volume) == any id, seen in @books {
          not _rest.has(id) and seen.set_id == set_id and seen.is_known_as(set.edition_id, volume)
        }
      }
    }

    facts = book.latest_facts()
    if book.set_id == set_id and set.suits(facts) { at_hand.add(facts.volume) }
  }

  var missing = List<Int>()
  for volume in 1..set.volume_count + 1 {
    invariant every each: Int {
      missing.has(each) == (1 <= each < volume and not at_hand.has(each))
    }

    invariant missing.size == range_list(1, volume).count(each => @lacks(set_id, each))

    if not at_hand.has(volume) { missing.push(volume) }
  }

  missing
}

fn worst_condition(items: [Item]) -> Condition? {
  items.min_by(item => item.condition.rank)?.condition
}

pub fn Shelf.describe(self, set_id: Int) -> Description {
  require @sets.has(set_id)
  spec set = @sets[set_id]
  spec is_reported = any _, book in @books { book.set_id == set_id and book.report is not none }
  claim @is_itemized(:set(set_id), result.items)

  // It's called complete just when it has exactly one of each volume, and none is in question.
  claim if @is_sound() {
    (result.label is :complete)
      == (not is_reported
        and every volume in 1..set.volume_count + 1 { @has_exactly_one(set_id, volume) })
  }

  claim if @is_sound() {
    every item in result.items {
      item.edition_id == set.edition_id and item.volume <= set.volume_count
    }
  }

  claim every volume: Int { result.missing_volumes.has(volume) == @lacks(set_id, volume) }

  // The asking price counts the books, and that agrees with the label.
  claim if @is_sound() and not is_reported {
    (result.label is :incomplete) == (result.items.size < set.volume_count)
  }

  // Its stated condition is one of its books', and no book is worse than that.
  claim (result.condition is none) == (is_reported or result.items.is_empty())
  claim if result.condition is some(stated) {
    result.items.any(item => item.condition == stated)
      and every item in result.items { item.condition.rank >= stated.rank }
  }

  items = @items_in(set_id)
  missing = @missing_volumes(set_id)
  prove if missing.first() is some(gap) { missing.has(gap) and @lacks(set_id, gap) }
  prove if @is_sound() and not is_reported {
    missing.is_empty() == (items.size >= set.volume_count)
  } by {
    counting_finds_gaps(self, set_id, items, missing)
  }

  if not @reported_in(:set(set_id)).is_empty() {
    return Description { label: :in_question, condition: none, missing_volumes: missing, items }
  }

  Description {
    label: if missing.is_empty() { :complete } else { :incomplete },
    condition: worst_condition(items),
    missing_volumes: missing,
    items,
  }
}

pub fn Shelf.set_status(self, id: Int) -> Status {
  require @sets.has(id)

  if @sets[id].hold.buyer_id is not none { return :reserved }
  if not @sets[id].settings.is_listed { return :withdrawn }
  if @has_reserved_part(id) { :on_hold } else { :available }
}
