// These make a merge or an undo, and check what has to hold of any. They compare the book before
// and after, and don't ask the model what should have happened.
import server/scenarios { Reply }
import server/test_db
import ./prices { Rupees }
import ./shop { Entry, line, lines, owner }

// ## Merges

fn all_labels() -> List<List<Text?>> { test_db.rows("select * from label order by id") }

// Whatever the rules make of it, a merge changes no label but its own, and a scan offers that at
// any price that was given.
fn merge_without_harm(entry: Entry, pack_id: Int, each: Int, selling: Rupees?) -> Reply {
  before = all_labels()
  merged = shop.merge(entry, pack_id, each, selling)
  if merged.status() != 200 { return merged }

  own = merged.json_at("label.id")
  expect all_labels().all(row => before.has(row) or row[0] == own)
  if selling is some(price) {
    scanned = owner().get("/scan?barcode={merged.text_at("label.barcode")}")
    expect lines(scanned, "choices", ["label_id", "selling_price"]).has("{own} {price}")
  }

  merged
}

// Previews a merge and then makes it, and expects the book to be left just as the preview showed.
pub fn merge_as_previewed(
  entry: Entry,
  product_id: Int,
  pack_id: Int,
  each: Int,
  selling: Rupees?,
) -> Reply {
  (book, before) = (shop.whole_book(), owner().get("/products/{product_id}"))
  shown = shop.preview(entry, pack_id, each, selling)
  expect shop.whole_book() == book

  merged = merge_without_harm(entry, pack_id, each, selling)
  expect shown.status() == merged.status()
  if merged.status() != 200 {
    expect shown.body == merged.body and shop.whole_book() == book
    return merged
  }

  after = owner().get("/products/{product_id}")
  for (part, list) in [("pack", "packs"), ("label", "labels")] {
    added = after.int_at("{list}.size") - before.int_at("{list}.size")
    expect added == if shown.json_at("{part}.is_new") == "true" { 1 } else { 0 }
  }

  labeled = merged.int_at("label.pack_id")
  (pack, label) = (["pieces", "is_sealed"], ["barcode", "printed_price", "selling_price"])
  expect lines(after, "packs", ["id"] + pack).has("{labeled} {line(shown, "pack", pack)}")
  expect lines(after, "labels", ["pack_id"] + label).has("{labeled} {line(shown, "label", label)}")
  expect line(merged, "label", label) == line(shown, "label", label)

  for (list, saved_on, fields) in [
    ("listings", labeled, ["id", "supplier_id", "packs", "pieces", "cost"][..]),
    ("orders", pack_id, ["id", "packs", "loose_pieces", "pieces"][..]),
  ] {
    saved = lines(owner().get("/{list}?pack_id={saved_on}"), "items", fields)
    expect lines(shown, list, fields) == lines(merged, list, fields)
    expect lines(shown, list, fields).all(item => saved.has(item))
  }

  merged
}

// ## Undos

// The orders and listings that were an entry's when it was merged.
pub data MovedIds { orders: List<Int>, listings: List<Int> }

fn MovedIds.has(self, name: Text?) -> Bool {
  @orders.any(id => name == "order {id}") or @listings.any(id => name == "listing {id}")
}

// Whatever the rules make of it, an undo loses no order, listing or printed price, and changes no
// order or listing that its merge didn't move, or that a later merge that still stands has moved.
pub fn undo_without_harm(merge_id: Int, moved: MovedIds, moved_later: [MovedIds]) -> Reply {
  (before, prices) = (orders_and_listings(), offered_prices())
  undone = shop.undo(merge_id)
  (after, still_offered) = (orders_and_listings(), offered_prices())

  expect prices.all(price => still_offered.has(price))
  expect after.map(row => row[0]) == before.map(row => row[0])
  for i, row in after {
    if row == before[i] { continue }
    expect moved.has(row[0]) and not moved_later.any(other => other.has(row[0]))
  }

  undone
}

// Each row begins with a name, such as "order 1".
fn orders_and_listings() -> List<List<Text?>> {
  test_db.rows("select 'order ' || id, * from regular_order order by id")
    + test_db.rows("select 'listing ' || id, * from listing order by id")
}

fn offered_prices() -> List<Text> {
  test_db.rows("select distinct barcode from label").flat_map(row => {
    barcode = row[0] else panic("a label has a barcode")
    scanned = owner().get("/scan?barcode={barcode}")
    lines(scanned, "choices", ["printed_price"]).map(price => "{barcode} {price}")
  })
}
