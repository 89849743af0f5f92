// Money, and the rule that nothing is sold above the price that's printed on its pack.
import json { Json }
import sql { Row }
import ./counting { PackSize }

pub type Rupees = Decimal(2)
pub type Amount = Rupees where 0 <= it <= 10_000_000
pub type PrintedPrice = Rupees where 0.01 <= it <= 10_000_000

pub type Price { pub readonly printed_price: PrintedPrice, pub readonly selling_price: Amount }
  claim @selling_price <= @printed_price

pub Price is Json
pub Price is Row

// With no selling price, a pack sells at its printed price.
pub fn Price.of(printed: PrintedPrice, selling: Amount?) -> Price? {
  claim (result is none) == (selling is some(asked) and asked > printed)
  claim if result is some(price) {
    price.printed_price == printed and price.selling_price == (selling else printed)
  }

  selling_price: Amount = selling else printed
  if selling_price > printed { return none }
  Price { printed_price: printed, selling_price }
}

// The price of one piece from an opened pack, rounded down to the paisa.
pub fn Price.per_piece(self, pieces: PackSize) -> Rupees {
  claim result * pieces <= @selling_price < (result + 0.01) * pieces

  // Buying a whole pack piece by piece never costs more than is printed on it.
  claim result * pieces <= @printed_price

  @selling_price.div(pieces, :down)
}

expect Price.of(24, none)?.selling_price == 24
expect Price.of(24, 24.01) is none
expect Price.of(20, none)?.per_piece(12) == 1.66
