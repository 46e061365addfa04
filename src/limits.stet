// The ranges that the package's sums rely on.

// No list can have more items than this, and a log comes from one.
pub type Count = Int where 0 <= it <= 1 << 48

// A reason's code has 32 bits.
pub type ReasonCount = Int where 0 <= it <= 1 << 32

// A count within one segment. A line keeps it in 16 bits up to its middle, and adds the rest.
pub type Rank = Int where 0 <= it <= 1 << 17
