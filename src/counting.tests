// Returns the packs and the loose pieces of one order, or none if it's refused.
fn recount_one(
  count: Count,
  pieces_each: PackSize,
  size: PackSize,
  is_sealed: Bool,
) -> (Int, Int)? {
  into = Packing { pieces: size, is_sealed }
  recounted = recount([EntryOrder { id: 1, count }], pieces_each, into) catch _ { return none }
  (recounted[0].packs, recounted[0].loose_pieces)
}

test recount_one {
  2, 12, 12, true                       => (2, 0)
  2, 12, 1, true                        => (24, 0)
  24, 1, 12, true                       => (2, 0)
  3, 8, 12, true                        => (2, 0)
  30, 1, 12, true                       => none
  30, 1, 12, false                      => (2, 6)
  5, 1, 12, false                       => (0, 5)
  1_000_000, 1_000_000, 1, true         => none
  1_000_000, 1_000_000, 1_000_000, true => (1_000_000, 0)
  9_901, 101, 1, true                   => none
  1_000_000, 1, 1, true                 => (1_000_000, 0)
  666_667, 3, 2, false                  => (1_000_000, 1)
  333_334, 6, 2, false                  => none
}

const strip = Packing { pieces: 12, is_sealed: true }

expect recount([], 1, strip) == []

test "each order has to be whole by itself, and the first that isn't is named" {
  orders = [(1, 12), (2, 6), (3, 6)].map(((id, count)) => EntryOrder { id, count })
  expect recount(orders, 1, strip) fails Fraction { order_id: 2, pieces: 6 }
}

test "the first order that comes to too many packs is named, unless any needs a fraction" {
  orders =
    [(1, 12), (2, 24_000), (3, 36_000), (4, 1)].map(((id, count)) => EntryOrder { id, count })
  expect recount(orders[..3], 1_000, strip) fails TooManyPacks { order_id: 2, packs: 2_000_000 }
  expect recount(orders, 1_000, strip) fails Fraction { order_id: 4, pieces: 1_000 }
}
