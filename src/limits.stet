// How many instances the user wants, and how far a release may stray from that.

// The limit only keeps the arithmetic and the memory in bounds.
pub type Count = Int where 0 <= it <= 1_000_000

pub data Limits { desired: Count, surge: Count, unavailable: Count }

pub fn Limits.ceiling(self) -> Int { @desired + @surge }
pub fn Limits.floor(self) -> Int { max(@desired - @unavailable, 0) }
