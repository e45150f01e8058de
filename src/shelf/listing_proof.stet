// The lemma that ties a set's label to its asking price. None of this runs.
part of shelf

// A sound set with no reports has a gap just when it has fewer books than volumes.
proof fn counting_finds_gaps(stock: Shelf, set_id: Int, items: [Item], missing: [Int]) {
  require stock.is_sound(), stock.sets.has(set_id), stock.is_itemized(:set(set_id), items)
  require every _, book in stock.books { book.set_id != set_id or book.report is none }
  require every volume: Int { missing.has(volume) == stock.lacks(set_id, volume) }
  claim missing.is_empty() == (items.size >= stock.sets[set_id].volume_count)

  count = stock.sets[set_id].volume_count
  pigeonhole_in_range(items, item => Int(item.volume), 1, count + 1)
  if missing.first() is some(gap) {
    prove missing.has(gap) and stock.lacks(set_id, gap)
  } else {
    volumes = items.map(item => Int(item.volume))
    prove every volume in 1..count + 1 { volumes.has(volume) }

    pigeonhole(range_list(1, count + 1), volume => volume, volumes)
  }
}
