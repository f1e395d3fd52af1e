// The ranges that tests draw their inputs from. They're small, so that the inputs often interact.

pub type Few = Int where 1 <= it <= 12
pub type Dozens = Int where 1 <= it <= 150
pub type Hours = Int where 1 <= it <= 23
pub type Days = Int where 0 <= it <= 28
pub type DaysAway = Int where -60 <= it <= 28
pub type Short<Item> = List<Item> where it.size <= 3

// The counts on the lines that an exchange is split into.
pub type Parts = List<Dozens> where 1 <= it.size <= 4
