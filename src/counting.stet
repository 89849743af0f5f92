// Counting in packs and in pieces. A piece is the smallest unit of a product, such as one sachet.

pub type PackSize = Int where 1 <= it <= 1_000_000
