// The terms in which a book is described. The code calls a physical copy a book, since `copy` is a
// reserved word.
import json { Json }
import sql { Row }

pub const max_volumes = 500

// A volume's number, or how many volumes an edition has.
pub type Volume = Int where 1 <= it <= max_volumes

// In the currency's smallest unit, such as pence.
pub type Price = Int where 0 <= it <= 1_000_000_000_000

// A whole percentage.
pub type Discount = Int where 0 <= it <= 99

// The trade's usual grades. A higher rank is better.
pub table Condition | rank: Int {
  poor              | 1
  fair              | 2
  good              | 3
  very_good         | 4
  near_fine         | 5
  fine              | 6
}

pub Condition is Json
pub Condition is Row

// What a seller says of a book, and may later have to correct.
pub data Facts is Row { edition_id: Int, volume: Volume, condition: Condition, is_missing: Bool }

pub Facts is Json { is_saved = true }
