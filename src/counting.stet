// Counting in packs and in pieces. A piece is the smallest unit of a product, such as one sachet.
import json { Json }
import sql { Row }

pub type PackSize = Int where 1 <= it <= 1_000_000

// How many packs, or loose pieces, someone asks for.
pub type Count = Int where 0 <= it <= 1_000_000

// How a pack holds its pieces.
pub data Packing { pieces: PackSize, is_sealed: Bool }

// A regular order for so many of a counter entry.
pub data EntryOrder { id: Int, count: Count }
pub EntryOrder is Row

// The same order, counted in a real pack. `pieces` is its total. A merge saves only these, and
// their counts have the type that an order is sent with, so the book will take each one back.
pub data Recounted { id: Int, packs: Count, loose_pieces: Count, pieces: Int }
pub Recounted is Json

// This order's pieces would need a fraction of a sealed pack.
pub data Fraction { order_id: Int, pieces: Int }

// This order would come to more whole packs than an order can have.
pub data TooManyPacks { order_id: Int, packs: Int }

spec fn needs_fraction(order: EntryOrder, pieces_each: Int, into: Packing) -> Bool {
  into.is_sealed and (order.count * pieces_each) % into.pieces != 0
}

spec fn needs_too_many(order: EntryOrder, pieces_each: Int, into: Packing) -> Bool {
  order.count * pieces_each >= 1_000_001 * into.pieces
}

// Recounts an entry's orders in another pack, now that each of the entry is known to hold
// `pieces_each` pieces. It fails unless all of them can be.
pub fn recount(orders: [EntryOrder], pieces_each: PackSize, into: Packing) -> List<Recounted> {
  claim never panics
  claim fails == any order in orders {
    needs_fraction(order, pieces_each, into) or needs_too_many(order, pieces_each, into)
  }

  // A fraction is the reason that's given, whichever order comes first.
  claim (fails Fraction) == any order in orders { needs_fraction(order, pieces_each, into) }

  // Every customer gets exactly the pieces that they did before.
  claim if succeeds {
    result.size == orders.size and every i in 0..orders.size {
      result[i].id == orders[i].id
        and result[i].pieces == orders[i].count * pieces_each
        and result[i].packs * into.pieces + result[i].loose_pieces == orders[i].count * pieces_each
    }
  }

  // Nobody has to break a seal, or open more than one pack.
  claim if succeeds {
    every order in result {
      order.packs >= 0
        and 0 <= order.loose_pieces < into.pieces
        and (order.loose_pieces == 0 or not into.is_sealed)
    }
  }

  for order in orders {
    pieces = order.count * pieces_each
    if into.is_sealed and pieces % into.pieces > 0 { fail Fraction { order_id: order.id, pieces } }
  }

  var recounted = List<Recounted>()
  for order in orders {
    pieces = order.count * pieces_each
    (whole, loose_pieces) = (pieces / into.pieces, pieces % into.pieces)
    packs = Count.of(whole) else fail TooManyPacks { order_id: order.id, packs: whole }
    recounted.push(Recounted { id: order.id, packs, loose_pieces, pieces })
  }

  recounted
}
