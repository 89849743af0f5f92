// Money, and the rule that nothing is sold above the price that's printed on its pack.
import json { Json }
import sql { Row }

pub type Rupees = Decimal(2)
pub type Amount = Rupees where 0 <= it <= 10_000_000
pub type PrintedPrice = Rupees where 0.01 <= it <= 10_000_000

pub type Price { pub readonly printed_price: PrintedPrice, pub readonly selling_price: Amount }
  claim @selling_price <= @printed_price

pub Price is Json
pub Price is Row

// With no selling price, a pack sells at its printed price.
pub fn Price.of(printed: PrintedPrice, selling: Amount?) -> Price? {
  claim (result is none) == (selling is some(asked) and asked > printed)
  claim if result is some(price) {
    price.printed_price == printed and price.selling_price == (selling else printed)
  }

  selling_price: Amount = selling else printed
  if selling_price > printed { return none }
  Price { printed_price: printed, selling_price }
}

expect Price.of(24, none)?.selling_price == 24
expect Price.of(24, 24.01) is none
