// The terms in which a book is described.

pub const max_volumes = 500

// A volume's number, or how many volumes an edition has.
pub type Volume = Int where 1 <= it <= max_volumes
