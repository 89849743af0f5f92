// Counting in packs and in pieces. A piece is the smallest unit of a product, such as one sachet.

pub type PackSize = Int where 1 <= it <= 1_000_000

// How many packs, or loose pieces, someone asks for.
pub type Count = Int where 0 <= it <= 1_000_000
