// Every measure is a whole number of a small unit, so that lengths and money add up exactly.

pub const max_length = 10_000
pub const max_diameter = 3_000
pub const max_price = 9_999_999
pub const max_handling = 9_999
pub const max_trees = 9_999

// A distance along a stem, in centimeters.
pub type Position = Int where 0 <= it <= max_length

// A diameter under the bark, in millimeters.
pub type Diameter = Int where 1 <= it <= max_diameter

// A price in cents for a cubic meter. At 0, the mill doesn't buy the log.
pub type Price = Int where 0 <= it <= max_price

// What it costs the contractor to cut, sort and load one log, in cents.
pub type Handling = Int where 0 <= it <= max_handling

// How many of the sale's trees a sample stem stands for.
pub type Trees = Int where 0 <= it <= max_trees
