// A slow, plain model of a shelf, written from SPEC.md, README.md and NOTES.md. It shares the
// shelf's types for commands, but calls none of its functions.
import ./books { Condition, Discount, Facts, Price }
import ./shelf { Command, Item, Listing, OnLoss, Settings, Terms }

pub data Tome { facts: Facts, price: Price?, pending: Facts? = none }

pub data Lot {
  edition_id: Int,
  volume_count: Int,
  members: List<Int>,
  price: Price,
  on_loss: OnLoss,
  is_listed: Bool,
  spare_floor: Condition?,
  broken_discount: Discount?,
  takes_arrivals: Bool,
}

pub data Hold { listing: Listing, buyer_id: Int, terms: Terms, reduction: Price? = none }

pub data Model {
  tomes: Map<Int, Tome> = Map(),
  lots: Map<Int, Lot> = Map(),
  holds: List<Hold> = [],
}

pub data Refused {}

fn need(is_met: Bool) {
  if not is_met { fail Refused {} }
}

const worst_first: [Condition] = [:poor, :fair, :good, :very_good, :near_fine, :fine]

pub fn Model.grade(self, id: Int) -> Int {
  worst_first.find(@tomes[id].facts.condition) else panic("every condition is listed")
}

pub fn Model.lot_of(self, id: Int) -> Int? {
  @lots.filter_map((lot_id, lot) => if lot.members.has(id) { some(lot_id) } else { none }).first()
}

fn Model.is_held(self, id: Int) -> Bool {
  @holds.any(hold => hold.terms.copies.any(item => item.id == id))
}

fn Model.has_hold(self, listing: Listing) -> Bool { @holds.any(hold => hold.listing == listing) }

fn Model.awaits_buyer(self, hold: Hold) -> Bool {
  hold.terms.copies.any(item => @tomes[item.id].pending is not none)
}

fn Model.volumes(self, ids: [Int]) -> List<Int> { ids.map(id => Int(@tomes[id].facts.volume)) }

pub fn Model.items(self, ids: [Int]) -> List<Item> {
  ids.sorted_by(id => @tomes[id].facts.volume).map(id => {
    Facts { edition_id, volume, condition, .. } = @tomes[id].facts
    Item { id, edition_id, volume, condition }
  })
}

// Returns the set's label, and its stated condition.
pub fn Model.summary(self, lot: Lot) -> (Text, Condition?) {
  if lot.members.any(id => @tomes[id].pending is not none) { return ("in_question", none) }
  is_whole = @volumes(lot.members).sorted() == List.filled_by(lot.volume_count, i => i + 1)
  worst = lot.members.map(id => @grade(id)).min().map(grade => worst_first[grade])
  (if is_whole { "complete" } else { "incomplete" }, worst)
}

// Returns the volumes that the set lacks, if what's been reported is true.
pub fn Model.gaps(self, lot: Lot) -> List<Int> {
  at_hand = lot.members
    .map(id => @tomes[id].pending else @tomes[id].facts)
    .filter(facts => facts.edition_id == lot.edition_id and not facts.is_missing)
    .map(facts => Int(facts.volume))
  List.filled_by(lot.volume_count, i => i + 1).filter(each => not at_hand.has(each))
}

pub fn Model.asks(self, lot: Lot) -> Price {
  has_gaps = @volumes(lot.members).sorted() != List.filled_by(lot.volume_count, i => i + 1)
  if not has_gaps { return lot.price }
  percent_kept = 100 - (lot.broken_discount else return lot.price)
  lot.price * percent_kept * lot.members.size / 100 / lot.volume_count
}

pub fn Model.status(self, lot_id: Int) -> Text {
  if @has_hold(:set(lot_id)) { return "reserved" }
  if not @lots[lot_id].is_listed { return "withdrawn" }
  if @offer(:set(lot_id)) is none { "on_hold" } else { "available" }
}

pub fn Model.offer(self, listing: Listing) -> Terms? {
  match listing {
    :book(id) => {
      tome = try @tomes.get(id)
      if tome.facts.is_missing or @is_held(id) { return none }
      Terms { price: try tome.price, copies: @items([id]) }
    }
    :set(id) => {
      lot = try @lots.get(id)
      if not lot.is_listed or lot.members.any(member => @is_held(member)) { return none }
      Terms { price: @asks(lot), copies: @items(lot.members) }
    }
  }
}

fn Model.is_free_for(self, id: Int, lot_id: Int) -> Bool {
  facts = @tomes.get(id)?.facts else return false
  @lot_of(id) is none
    and not @is_held(id)
    and not facts.is_missing
    and facts.edition_id == @lots[lot_id].edition_id
}

fn Model.has_room(self, lot_id: Int, volume: Int) -> Bool {
  not @volumes(@lots[lot_id].members).has(volume)
}

fn Model.fits(self, id: Int, lot_id: Int) -> Bool {
  @is_free_for(id, lot_id) and @has_room(lot_id, @tomes[id].facts.volume)
}

// Returns the copies that could fill a gap in the set, best first.
pub fn Model.spares(self, lot_id: Int, volume: Int) -> List<Int> {
  found = @tomes.keys().filter(id => @tomes[id].facts.volume == volume and @is_free_for(id, lot_id))
  found.sorted_by(id => (-@grade(id), id))
}

// Returns those that reach the set's floor.
pub fn Model.usable_spares(self, lot_id: Int, volume: Int) -> List<Int> {
  floor = @lots[lot_id].spare_floor else :poor
  @spares(lot_id, volume).filter(id => worst_first[..=@grade(id)].has(floor))
}

// Each of these copies takes on new facts, or leaves the stock if it has none.
fn Model.learn(edit self, news: [(Int, Facts?)]) {
  var gaps = List<(Int, Int, Int)>()
  for (id, facts) in news {
    was = @tomes[id].facts
    stays = facts is some(now) and Facts { ..now, condition: was.condition } == was
    if not stays and @lot_of(id) is some(lot_id) {
      @lots[lot_id].members.retain(member => member != id)
      gaps.push((id, lot_id, was.volume))
    }

    if facts is some(now) {
      @tomes[id] = Tome { facts: now, price: @tomes[id].price }
    } else {
      @tomes.swap_remove(id)
    }
  }

  for (id, lot_id, _) in gaps {
    if @fits(id, lot_id) { @lots[lot_id].members.push(id) }
  }

  for (_, lot_id, volume) in gaps {
    best = @usable_spares(lot_id, volume).first() else continue
    if @has_room(lot_id, volume) and @lots[lot_id].on_loss is :fill_or_relabel | :fill_or_withdraw {
      @lots[lot_id].members.push(best)
    }
  }

  for (_, lot_id, volume) in gaps {
    is_gap = @has_room(lot_id, volume)
    edit lot = @lots[lot_id]
    if lot.members.is_empty() or (is_gap and lot.on_loss is :fill_or_withdraw | :withdraw) {
      lot.is_listed = false
    }
  }
}

// The copy has just been added or found.
fn Model.arrive(edit self, id: Int) {
  volume = @tomes[id].facts.volume
  takers = @lots.keys().sorted().filter(lot_id => {
    @lots[lot_id].takes_arrivals
      and not @lots[lot_id].members.is_empty()
      and not @has_hold(:set(lot_id))
      and @gaps(@lots[lot_id]).has(volume)
      and @has_room(lot_id, volume)
      and @usable_spares(lot_id, volume).has(id)
  })

  if takers.sorted_by(lot_id => @gaps(@lots[lot_id]).size).first() is some(lot_id) {
    @lots[lot_id].members.push(id)
  }
}

fn Model.fill(edit self, lot_id: Int, ids: [Int]) {
  @lots[lot_id].members.retain(id => ids.has(id))
  for id in ids {
    if @lots[lot_id].members.has(id) { continue }
    need(@fits(id, lot_id))
    @lots[lot_id].members.push(id)
  }
}

// Returns whether anything had been reported.
fn Model.end_hold(edit self, listing: Listing, buyer_id: Int) -> Bool {
  at = @holds.find_where(hold => hold.listing == listing and hold.buyer_id == buyer_id)
  ids = @holds.remove(at else fail Refused {}).terms.copies.map(item => item.id).sorted()
  news = ids.map(id => (id, @tomes[id].pending)).filter(((_, facts)) => facts is not none)
  @learn(news)
  not news.is_empty()
}

// Returns what the hold's buyer would be offered, if the reports on it were taken as true.
pub fn Model.proposal(self, hold: Hold) -> Terms? {
  var trial = copy self
  _ = trial.end_hold(hold.listing, hold.buyer_id) catch _ { panic("it's held") }
  repaired = try trial.offer(hold.listing)
  prices = [repaired.price, hold.terms.price, hold.reduction else hold.terms.price]
  Terms { price: try prices.min(), copies: repaired.copies }
}

pub fn Model.apply(edit self, command: Command) fails Refused {
  match command {
    :add_book(id, facts, price) => {
      @tomes[id] = Tome { facts, price }
      @arrive(id)
    }
    :edit_book(id, facts, price) => {
      need(@tomes.has(id) and (price == @tomes[id].price or not @has_hold(:book(id))))
      @tomes[id].price = price
      if not @is_held(id) {
        is_found = @tomes[id].facts.is_missing and not facts.is_missing
        @learn([(id, some(facts))])
        if is_found { @arrive(id) }
        return
      }

      @tomes[id].pending = if facts == @tomes[id].facts { none } else { facts }
      for at in 0..@holds.size {
        if not @awaits_buyer(@holds[at]) { @holds[at].reduction = none }
      }
    }
    :sell_book(id) => {
      need(@tomes.get(id) is some(tome) and not tome.facts.is_missing)
      @apply(:remove_book(id))
    }
    :remove_book(id) => {
      need(@tomes.has(id) and not @is_held(id))
      @learn([(id, none)])
    }
    :add_set(id, edition_id, volume_count, copy_ids, settings) => {
      Settings { price, on_loss, is_listed, spare_floor, broken_discount, takes_arrivals } =
        settings
      need(not (is_listed and copy_ids.is_empty()))
      @lots[id] = Lot {
        edition_id,
        volume_count,
        members: [],
        price,
        on_loss,
        is_listed,
        spare_floor,
        broken_discount,
        takes_arrivals,
      }

      @fill(id, copy_ids)
    }
    :edit_set(id, copy_ids, change) => {
      need(@lots.has(id) and not (change.is_listed and copy_ids.is_empty()))
      was = copy @lots[id]
      @lots[id] = Lot { ..copy was, price: change.price, is_listed: change.is_listed }
      @lots[id].broken_discount = change.broken_discount
      @fill(id, copy_ids)
      need(not @has_hold(:set(id)) or @lots[id] == was)
      @lots[id].on_loss = change.on_loss
      @lots[id].spare_floor = change.spare_floor
      @lots[id].takes_arrivals = change.takes_arrivals
    }
    :combine_sets(id, other_id, price) => {
      need(
        id != other_id and [id, other_id].all(each => @lots.has(each) and not @has_hold(:set(each)))
      )
      need(@lots[id].edition_id == @lots[other_id].edition_id)
      need([id, other_id].all(each => @summary(@lots[each]).0 != "in_question"))
      var chosen = List<Int>()
      for member in (@lots[id].members + @lots[other_id].members).sorted_by(each => -@grade(each)) {
        if not @volumes(chosen).has(@tomes[member].facts.volume) { chosen.push(member) }
      }

      @lots.swap_remove(other_id)
      @fill(id, chosen)
      @lots[id].price = price
    }
    :sell_set(id) => {
      members = (@lots.swap_remove(id) else fail Refused {}).members
      need(not members.is_empty() and not members.any(member => @is_held(member)))
      for member in members { @tomes.swap_remove(member) }
    }
    :break_up_set(id) => need(not @has_hold(:set(id)) and @lots.swap_remove(id) is not none)
    :reserve(listing, buyer_id, terms) => {
      need(@offer(listing) == terms)
      @holds.push(Hold { listing, buyer_id, terms })
    }
    :release(listing, buyer_id) => _ = @end_hold(listing, buyer_id)
    :accept(listing, buyer_id, terms) => {
      need(@holds.any(hold => hold.listing == listing and @proposal(hold) == terms))
      need(@end_hold(listing, buyer_id))
      @holds.push(Hold { listing, buyer_id, terms })
    }
    :reduce(listing, buyer_id, price) => {
      at = @holds.find_where(hold => hold.listing == listing and hold.buyer_id == buyer_id)
        else fail Refused {}
      need(@awaits_buyer(@holds[at]) and price <= @holds[at].terms.price)
      @holds[at].reduction = price
    }
    :sell_reserved(listing, buyer_id) => {
      need(not @end_hold(listing, buyer_id))
      @apply(match listing {
        :book(id) => Command.sell_book(id)
        :set(id) => Command.sell_set(id)
      })
    }
  }
}
