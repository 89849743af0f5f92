// A counter entry is what a helper adds when a scan fails. It's kept as a product with one sealed
// pack of one piece, so it can be scanned, ordered and supplied before anyone knows what it holds.
import format { Flat }
import json { Json }
import sql { Row }
import server/db { Page, Tx }
import server/http { Created }
import server/row
import server/row_ids { Id }
import server/verbs { Verbs }
import ./access { Person, Products, Worker, Writer }
import ./barcodes { Barcode }
import ./fields { Name, Paging }
import ./labels
import ./prices { Amount, Price, PrintedPrice }

pub fn add_routes(edit router: http.Router<Person>) {
  router.read("GET /entries", list_entries)
  router.change("POST /entries", add_entry)
}

pub data Entry {
  id: Id<Products>,
  name: Text,
  pack_id: Int,
  barcode: Barcode,
  price: Flat<Price>,
  helper_id: Int?,
  added_at: Moment,
}

pub Entry is Json
pub Entry is Row

fn waiting() -> sql.Rows<Entry> {
  """
    select product.id, product.name, label.pack_id, label.barcode, label.printed_price,
      label.selling_price, product.helper_id, product.added_at
    from {access.products()}
    join {access.packs()} on pack.product_id = product.id
    join {access.labels()} on label.pack_id = pack.id
    where product.is_counter_entry
    """
}

pub fn find(edit tx: Tx, id: Int) -> Entry? { tx.find<Entry>(waiting(), id) }

fn list_entries(_: Worker, paging: Paging) -> Page<Entry> {
  db.page<Entry>(waiting(), "id", paging.page())
}

data NewEntry is Json {
  name: Name,
  barcode: Barcode,
  printed_price: PrintedPrice,
  selling_price: Amount?,
}

// The barcode may be in the book already, as when the pack in hand bears a new price.
fn add_entry(writer: Writer, edit tx: Tx, new: NewEntry) -> Created<Entry> {
  price = labels.checked_price(new.printed_price, new.selling_price)
  id = row.required(tx.execute_one<Int>("""
    insert into {access.entries_to_add(writer)} (name, is_counter_entry, helper_id)
    values ({new.name}, true, {writer.helper_id}) returning id
    """))

  pack_id = row.required(tx.execute_one<Int>("""
    insert into {access.entry_packs_to_add(writer)} (product_id, pieces, is_sealed)
    values ({id}, 1, true) returning id
    """))

  tx.execute("""
    insert into {access.entry_labels_to_add(writer)} (pack_id, barcode, printed_price, selling_price)
    values ({pack_id}, {new.barcode}, {price.printed_price}, {price.selling_price})
    """)

  Created(row.required(find(edit tx, id)))
}
