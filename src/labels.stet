// A label is a barcode and a price as they're printed on a pack, with what the shop sells it for.
// A pack has several when old and new stock share the shelf, and several packs may share a barcode.
import error
import format { Flat }
import json { Json }
import sql { Row }
import server/db { Tx }
import server/http { Created }
import server/row
import server/row_ids { Id }
import server/verbs { Verbs }
import ./access { Labels, Owner, Person }
import ./barcodes { Barcode }
import ./corrections
import ./packs
import ./prices { Amount, Price, PrintedPrice }

pub fn add_routes(edit router: http.Router<Person>) {
  router.change("POST /packs/:pack_id/labels", add_label)
  router.change("PUT /labels/:id", correct_label)
  router.change("DELETE /labels/:id", delete_label)
}

pub data Label { id: Id<Labels>, pack_id: Int, barcode: Barcode, price: Flat<Price> }
pub Label is Json
pub Label is Row

// Pairs the label's printed price with a selling price from its given prices or its correction.
pub fn Label.at_recorded_price(self, selling_price: Amount) -> Price {
  Price.of(@price.value.printed_price, selling_price)
    else panic("correcting a label's printed price replaces all of its recorded prices")
}

pub fn of_product(edit tx: Tx, product_id: Int) -> List<Label> {
  tx.all<Label>("""
    select label.* from {access.labels()} join {access.packs()} on pack.id = label.pack_id
    where pack.product_id = {product_id} order by label.id
    """)
}

pub fn find(edit tx: Tx, pack_id: Int, barcode: Barcode, printed_price: PrintedPrice) -> Label? {
  tx.one<Label>("""
    select * from {access.labels()}
    where pack_id = {pack_id} and barcode = {barcode} and printed_price = {printed_price}
    """)
}

// Returns the pack's label with this barcode and printed price, and whether it has been added. One
// that was there keeps its own selling price.
pub fn get_or_add(
  owner: Owner,
  edit tx: Tx,
  pack_id: Int,
  barcode: Barcode,
  price: Price,
) -> (Label, Bool) {
  if add_if_new(owner, edit tx, pack_id, barcode, price) is some(added) { return (added, true) }
  (row.required(find(edit tx, pack_id, barcode, price.printed_price)), false)
}

fn add_if_new(owner: Owner, edit tx: Tx, pack_id: Int, barcode: Barcode, price: Price) -> Label? {
  tx.execute_one<Label>("""
    insert into {access.labels_to_edit(owner)} (pack_id, barcode, printed_price, selling_price)
    values ({pack_id}, {barcode}, {price.printed_price}, {price.selling_price})
    on conflict (pack_id, barcode, printed_price) do nothing returning *
    """)
}

// The label has to be there, with this printed price.
pub fn reprice(owner: Owner, edit tx: Tx, id: Int, price: Price) -> Label {
  row.required(tx.execute_one<Label>("""
    update {access.labels_to_edit(owner)} set selling_price = {price.selling_price}
    where id = {id} returning *
    """))
}

pub fn checked_price(printed: PrintedPrice, selling: Amount?) -> Price {
  Price.of(printed, selling) else fail error.bad_request(
    "the selling price is above the printed price",
    code: "above_printed_price",
  )
}

data NewLabel is Json { barcode: Barcode, printed_price: PrintedPrice, selling_price: Amount? }

fn add_label(owner: Owner, edit tx: Tx, pack_id: Int, new: NewLabel) -> Created<Label> {
  price = checked_price(new.printed_price, new.selling_price)
  _ = packs.get(edit tx, pack_id)
  added = add_if_new(owner, edit tx, pack_id, new.barcode, price)
  Created(added else fail error.conflict("the pack already has that label", code: "label_taken"))
}

fn correct_label(owner: Owner, edit tx: Tx, id: Int, new: NewLabel) -> Label {
  price = checked_price(new.printed_price, new.selling_price)
  before = error.found(tx.find<Label>(access.labels(), id))
  corrected = row.required(tx.execute_one<Label>("""
    update {access.labels_to_edit(owner)}
    set barcode = {new.barcode}, printed_price = {price.printed_price},
      selling_price = {price.selling_price}
    where id = {id} returning *
    """))

  if corrected != before { corrections.add(owner, edit tx, id, price.selling_price) }
  corrected
}

pub fn delete_label(owner: Owner, edit tx: Tx, id: Int) {
  tx.must_change("delete from {access.labels_to_edit(owner)} where id = {id}")
}
