// Each merge leaves a record, with all that's needed to undo it.
import format { Flat }
import json { Json }
import sql { Row }
import server/db { Page, Tx }
import server/http
import server/row
import server/verbs { Verbs }
import ./access { Owner, Person }
import ./barcodes { Barcode }
import ./counting { PackSize }
import ./entries { Entry }
import ./fields { Paging }
import ./packs { Pack }
import ./prices { Price, PrintedPrice }

pub fn add_routes(edit router: http.Router<Person>) { router.read("GET /merges", list_merges) }

data Listed is Json, Row {
  id: Int,
  merged_at: Moment,
  is_undone: Bool,
  entry_id: Int,
  name: Text,
  barcode: Barcode,
  printed_price: PrintedPrice,
  product_id: Int,
  pack_id: Int,
  pieces: PackSize,
}

data Filter is http.Query { barcode: Barcode? = none }

fn list_merges(owner: Owner, filter: Filter, paging: Paging) -> Page<Listed> {
  var rows = access.merge_records(owner).read_only()
  if filter.barcode is some(barcode) { rows = rows.where("barcode = {barcode}") }
  db.page<Listed>(rows, "id", paging.page())
}

// The label that stands for the entry's after a merge, and whether the merge added it and its pack.
pub data Labeled { label_id: Int, label_pack_id: Int, added_label: Bool, added_pack: Bool }

// The entry is as it was just before the merge, and `pack_id` and `pieces` are what the owner
// chose. Any of the rows that it names may have been deleted since.
pub data Record {
  id: Int,
  is_undone: Bool,
  entry_id: Int,
  entry_pack_id: Int,
  entry_label_id: Int,
  name: Text,
  barcode: Barcode,
  price: Flat<Price>,
  helper_id: Int?,
  added_at: Moment,
  pack_id: Int,
  pieces: PackSize,
  labeled: Labeled,
}

pub Record is Row

// Returns the merges that added or reused this label.
pub fn of_label(owner: Owner, edit tx: Tx, label_id: Int) -> List<Record> {
  tx.all<Record>("select * from {access.merge_records(owner)} where label_id = {label_id}")
}

// Returns the record's id. The entry has to be there still, with its orders and listings.
pub fn add(
  owner: Owner,
  edit tx: Tx,
  entry: Entry,
  into: Pack,
  pieces_each: PackSize,
  labeled: Labeled,
) -> Int {
  price = entry.price.value
  id = row.required(tx.execute_one<Int>("""
    insert into {access.merge_records(owner)} (
      entry_id, entry_pack_id, entry_label_id,
      name, barcode, printed_price, selling_price, helper_id, added_at,
      product_id, pack_id, pieces, label_id, label_pack_id, added_label, added_pack)
    values (
      {entry.id}, {entry.pack_id}, (select id from {access.labels()} where pack_id = {entry.pack_id}),
      {entry.name}, {entry.barcode}, {price.printed_price}, {price.selling_price},
      {entry.helper_id}, {entry.added_at}, {into.product_id}, {into.id}, {pieces_each},
      {labeled.label_id}, {labeled.label_pack_id}, {labeled.added_label}, {labeled.added_pack})
    returning id
    """))

  tx.execute("""
    insert into {access.moved_orders(owner)} (merge_id, order_id, old_packs)
    select {id}, id, packs from {access.orders()} where pack_id = {entry.pack_id}
    """)

  tx.execute("""
    insert into {access.moved_listings(owner)} (merge_id, listing_id, old_packs)
    select {id}, id, packs from {access.listings()} where pack_id = {entry.pack_id}
    """)

  id
}
