// Draws random commands that suit the state of a plain model. The buyers' ids are 1 and 2.
import random { Rng }
import ./books { Condition, Discount, Facts, Price, Volume }
import ./model { Model }
import ./shelf { Command, Listing, OnLoss, Settings, Terms }

// There are two editions, of three volumes and of two, so that commands often overlap.
pub fn volume_count(edition_id: Int) -> Volume {
  if edition_id == 1 { 3 } else { 2 }
}

fn one_of<T: Copy + Owned>(edit rng: Rng, choices: [T]) -> T {
  copy choices[rng.below(choices.size)]
}

// An id that nothing has is one of the choices.
fn some_id(edit rng: Rng, ids: [Int]) -> Int { one_of(edit rng, ids + [0]) }

fn some_facts(edit rng: Rng) -> Facts {
  edition_id = one_of(edit rng, [1, 1, 1, 2])
  volume = 1 + rng.below(volume_count(edition_id))
  Facts { edition_id, volume, condition: one_of(edit rng, Condition.all), is_missing: false }
}

fn corrected(edit rng: Rng, facts: Facts) -> Facts {
  match rng.below(5) {
    0 => facts
    1 => Facts { ..facts, is_missing: not facts.is_missing }
    2 => Facts { ..facts, condition: one_of(edit rng, Condition.all) }
    else => some_facts(edit rng)
  }
}

// Usually returns one copy each of most of the edition's volumes, and sometimes a stray one too.
fn some_books(edit rng: Rng, model: Model, edition_id: Int) -> List<Int> {
  var ids = List<Int>()
  for volume in 1..4 {
    found = model.tomes.filter(
      (_, tome) => (tome.facts.edition_id, tome.facts.volume) == (edition_id, volume)
    )
    if not found.is_empty() and rng.below(4) > 0 { ids.push(one_of(edit rng, found.keys())) }
  }

  if rng.below(8) == 0 { ids.push(some_id(edit rng, model.tomes.keys())) }
  ids
}

fn seller_command(edit rng: Rng, model: Model, new_id: Int) -> Command {
  (id, set_id) = (some_id(edit rng, model.tomes.keys()), some_id(edit rng, model.lots.keys()))
  price = one_of<Price?>(edit rng, [none, 10, 10, 10, 20])
  on_loss = one_of(edit rng, OnLoss.all)
  spare_floor = one_of<Condition?>(edit rng, [none, none, :poor, :good, :very_good, :fine])
  broken_discount = one_of<Discount?>(edit rng, [none, 0, 33, 33, 99])
  takes_arrivals = rng.below(3) > 0
  match rng.below(20) {
    0..=3 => :add_book(new_id, some_facts(edit rng), price)
    4..=9 => :edit_book(
      id,
      corrected(edit rng, model.tomes.get(id)?.facts else some_facts(edit rng)),
      price,
    )
    10 => :sell_book(id)
    11 => :remove_book(id)
    12..=14 => {
      edition_id = some_facts(edit rng).edition_id
      copy_ids = some_books(edit rng, model, edition_id)
      settings = Settings {
        price: 50,
        on_loss,
        is_listed: true,
        spare_floor,
        broken_discount,
        takes_arrivals,
      }

      :add_set(new_id, edition_id, volume_count(edition_id), copy_ids, settings)
    }
    15 | 16 => {
      lot = model.lots.get(set_id) else return :break_up_set(set_id)
      copy_ids = if rng.below(2) == 0 {
        copy lot.members
      } else {
        some_books(edit rng, model, lot.edition_id)
      }

      :edit_set(set_id, copy_ids, Settings {
        price: one_of<Price>(edit rng, [50, 50, 60]),
        on_loss,
        is_listed: rng.below(6) > 0,
        spare_floor,
        broken_discount: if rng.below(2) == 0 { lot.broken_discount } else { broken_discount },
        takes_arrivals,
      })
    }
    17 => :combine_sets(set_id, some_id(edit rng, model.lots.keys()), 70)
    18 => :sell_set(set_id)
    else => :break_up_set(set_id)
  }
}

fn reservation_command(edit rng: Rng, model: Model) -> Command {
  stale = Terms { price: 10, copies: [] }
  buyer_id = 1 + rng.below(2)
  if model.holds.is_empty() or rng.below(4) == 0 {
    listing: Listing = match rng.below(3) {
      0 => :book(some_id(edit rng, model.tomes.keys()))
      else => :set(some_id(edit rng, model.lots.keys()))
    }

    return :reserve(
      listing,
      buyer_id,
      if rng.below(8) == 0 { stale } else { model.offer(listing) else stale },
    )
  }

  hold = one_of(edit rng, model.holds)
  match rng.below(10) {
    4..=7 => {
      id = one_of(edit rng, hold.terms.copies).id
      :edit_book(id, corrected(edit rng, model.tomes[id].facts), model.tomes[id].price)
    }
    8 | 9 => {
      agreed = hold.terms.price
      :reduce(hold.listing, buyer_id, one_of<Price>(edit rng, [0, agreed / 2, agreed, agreed + 1]))
    }
    0 => :release(hold.listing, buyer_id)
    1 => :sell_reserved(hold.listing, buyer_id)
    else => {
      proposed = model.proposal(hold) else stale
      :accept(hold.listing, buyer_id, if rng.below(8) == 0 { hold.terms } else { proposed })
    }
  }
}

// Steps count from 1, and the first few stock the shelf. What a step adds has its number as an id.
pub fn some_command(edit rng: Rng, model: Model, step: Int) -> Command {
  if step <= 8 { return :add_book(step, some_facts(edit rng), 10) }
  if rng.below(5) < 2 { return reservation_command(edit rng, model) }
  seller_command(edit rng, model, step)
}
