// What a barcode may stand for.
import error
import format { Flat }
import json { Json }
import sql { Row }
import server/db { Tx }
import server/http
import server/verbs { Verbs }
import ./access { Person, Worker }
import ./barcodes { Barcode }
import ./counting { PackSize }
import ./prices { Price, Rupees }
import ./suppliers { Source }

pub fn add_routes(edit router: http.Router<Person>) { router.query("GET /scan", scan) }

// A label that has the barcode, with its pack and product.
data Match is Json, Row {
  label_id: Int,
  product_id: Int,
  name: Text,
  is_counter_entry: Bool,
  pack_id: Int,
  pieces: PackSize,
  is_sealed: Bool,
  price: Flat<Price>,
}

type Choice is Json { found: Flat<Match>, loose_piece_price: Rupees? }
  claim (@loose_piece_price is none) == @found.value.is_sealed

  // A whole pack's pieces never cost more than is printed on it.
  claim if @loose_piece_price is some(each) {
    each * @found.value.pieces <= @found.value.price.value.printed_price
  }

  // The customer keeps any discount, and the shop loses less than a paisa on each piece.
  claim if @loose_piece_price is some(each) {
    each * @found.value.pieces
      <= @found.value.price.value.selling_price
      < (each + 0.01) * @found.value.pieces
  }

fn Match.choice(self) -> Choice {
  claim result.found.value == self

  loose_piece_price = if @is_sealed { none } else { some(@price.value.per_piece(@pieces)) }
  Choice { found: Flat(copy self), loose_piece_price }
}

// If `must_choose` is true, the counter has to ask which of the choices is in the customer's hand.
data Offer is Json { must_choose: Bool, choices: List<Choice> }

fn offer(matches: [Match]) -> Offer {
  claim result.must_choose == (matches.size > 1)
  claim result.choices.size == matches.size
  claim every i in 0..matches.size { result.choices[i].found.value == matches[i] }

  // The counter is never left to assume one printed price when the pack may bear another.
  claim every a in matches {
    every b in matches {
      if a.price.value.printed_price != b.price.value.printed_price { result.must_choose }
    }
  }

  Offer { must_choose: matches.size > 1, choices: matches.map(found => found.choice()) }
}

data Scanned is http.Query { barcode: Barcode }
data Answer is Json { offer: Flat<Offer>, suppliers: List<Source> }

fn scan(_: Worker, edit tx: Tx, scanned: Scanned) -> Answer {
  // No label that was found is left out of the answer.
  claim if succeeds {
    any Tx.all<Match>(_, _) returned matched { result.offer.value == offer(matched) }
  }

  // What's sent to the counter never has several printed prices without asking for a choice.
  claim if succeeds {
    every a in result.offer.value.choices {
      every b in result.offer.value.choices {
        result.offer.value.must_choose
          or a.found.value.price.value.printed_price == b.found.value.price.value.printed_price
      }
    }
  }

  matches = tx.all<Match>("""
    select label.id as label_id, pack.product_id, product.name, product.is_counter_entry,
      label.pack_id, pack.pieces, pack.is_sealed, label.printed_price, label.selling_price
    from {access.labels()}
    join {access.packs()} on pack.id = label.pack_id
    join {access.products()} on product.id = pack.product_id
    where label.barcode = {scanned.barcode}
    order by product.id, pack.pieces, label.printed_price
    """)

  if matches.is_empty() {
    fail error.new(404, "that barcode isn't in the book", code: "unknown_barcode")
  }

  product_ids = matches.map(found => found.product_id)
  Answer { offer: Flat(offer(matches)), suppliers: suppliers.of_products(edit tx, product_ids) }
}
