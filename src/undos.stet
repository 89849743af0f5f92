// The owner takes a merge back. What somebody has corrected since is left as it is.
import error
import json { Json }
import sql { Row }
import server/db { Tx }
import server/http
import server/row
import server/verbs { Verbs }
import ./access { Owner, Person }
import ./corrections
import ./counting { Count, PackSize }
import ./entries { Entry }
import ./given_prices
import ./label_fates { Plan }
import ./labels { Label }
import ./merge_records { Record }
import ./orders { Order }
import ./prices { Price }
import ./suppliers { Listing }

pub fn add_routes(edit router: http.Router<Person>) {
  router.change("POST /merges/:id/undo", undo_merge)
}

data Undone is Json {
  entry: Entry,
  orders: List<Order>,
  listings: List<Listing>,
  left_orders: List<Int>,
  left_listings: List<Int>,
}

fn undo_merge(owner: Owner, edit tx: Tx, id: Int) -> Undone {
  // A label is only deleted once the entry is back with its barcode and printed price, so a scan
  // never loses a price.
  claim before labels.delete_label(_, _, deleted) {
    any Tx.find<Label>(_, _, _) returned some(found) {
      any restore_entry(_, _, record, price) returned _ {
        found.id.value == deleted
          and record.barcode == found.barcode
          and price.printed_price == found.price.value.printed_price
      }
    }
  }

  // Nor does it lose a correction, since the entry then has the label's last one.
  claim before labels.delete_label(_, _, deleted) {
    any corrections.last_price(_, _, label_id) returned corrected {
      any restore_entry(_, _, record, price) returned _ {
        label_id == deleted
          and price.selling_price == (corrected else record.price.value.selling_price)
      }
    }
  }

  merge = mark_undone(owner, edit tx, id)
  Plan { fate, entry_price } = label_fates.plan(owner, edit tx, merge)
  restore_entry(owner, edit tx, merge, entry_price)

  moved_orders = sort_out_orders(owner, edit tx, merge)
  take_back_orders(owner, edit tx, merge, moved_orders.back)
  moved_listings = sort_out_listings(owner, edit tx, merge)
  take_back_listings(owner, edit tx, merge, moved_listings.back)

  fate.carry_out(owner, edit tx)
  given_prices.remove(owner, edit tx, merge.id, merge.labeled.label_id)
  remove_empty_packs(owner, edit tx, merge)

  Undone {
    entry: row.required(entries.find(edit tx, merge.entry_id)),
    orders: orders.of_pack(edit tx, merge.entry_pack_id),
    listings: suppliers.listings_of_pack(edit tx, merge.entry_pack_id),
    left_orders: moved_orders.left,
    left_listings: moved_listings.left,
  }
}

// Returns the merge's record, or fails if there's none or it has been undone already.
fn mark_undone(owner: Owner, edit tx: Tx, id: Int) -> Record {
  merge = error.found(tx.find_for_update<Record>(access.merge_records(owner), id))
  if merge.is_undone {
    fail error.conflict("that merge has been undone", code: "already_undone")
  }

  tx.must_change("update {access.merge_records(owner)} set is_undone = true where id = {id}")
  merge
}

// No id is ever given out twice, so the entry's own are still free.
fn restore_entry(owner: Owner, edit tx: Tx, merge: Record, price: Price) {
  tx.execute("""
    insert into {access.products_to_edit(owner)} (id, name, is_counter_entry, helper_id, added_at)
    values ({merge.entry_id}, {merge.name}, true, {merge.helper_id}, {merge.added_at})
    """)

  tx.execute("""
    insert into {access.packs_to_edit(owner)} (id, product_id, pieces, is_sealed)
    values ({merge.entry_pack_id}, {merge.entry_id}, 1, true)
    """)

  tx.execute("""
    insert into {access.labels_to_edit(owner)} (id, pack_id, barcode, printed_price, selling_price)
    values (
      {merge.entry_label_id}, {merge.entry_pack_id}, {merge.barcode}, {price.printed_price},
      {price.selling_price})
    """)
}

// ## Orders and listings

// An order or a listing that a merge moved, as it is now. It was for `old_packs` of the entry.
data Moved is Row { id: Int, pack_id: Int, pieces: Int, old_packs: Count }

spec fn is_untouched(one: Moved, moved_again: Set<Int>, put_on: Int, pieces_each: Int) -> Bool {
  not moved_again.has(one.id)
    and one.pack_id == put_on
    and one.pieces == one.old_packs * pieces_each
}

// The ids of those that go back to the entry, and of those that are left.
data SortedOut { back: List<Int>, left: List<Int> }

// `moved_again` has the ids of those that a later merge that still stands has moved, perhaps to
// just where this one put them.
fn sort_out(
  moved: [Moved],
  moved_again: Set<Int>,
  put_on: Int,
  pieces_each: PackSize,
) -> SortedOut {
  claim never panics
  claim result.back
    == moved.filter(one => is_untouched(one, moved_again, put_on, pieces_each)).map(one => one.id)
  claim result.left
    == moved
      .filter(one => not is_untouched(one, moved_again, put_on, pieces_each))
      .map(one => one.id)

  var back = List<Int>(), left = List<Int>()
  for one in moved {
    is_as_merged = one.pack_id == put_on and one.pieces == one.old_packs * pieces_each
    if is_as_merged and not moved_again.has(one.id) { back.push(one.id) } else { left.push(one.id) }
  }

  SortedOut { back, left }
}

// A record that a merge moved the order or the listing with this id.
data Move is Row { merge_id: Int, id: Int, old_packs: Count }

// `moves` are every merge's moves of one kind of row, and `present` are those rows as they are now.
fn find_and_sort_out<R: sql.Named>(
  owner: Owner,
  edit tx: Tx,
  merge: Record,
  moves: sql.Rows<Move>,
  present: sql.Rows<R>,
  put_on: Int,
) -> SortedOut {
  moved = tx.all<Moved>("""
    select present.id, pack_id, pieces, old_packs
    from {moves} moved join {present} present on present.id = moved.id
    where merge_id = {merge.id} order by present.id
    """)

  moved_again = tx.all<Int>("""
    select moved.id from {moves} moved where merge_id = {merge.id}
    intersect
    select moved.id from {moves} moved
    join {access.merge_records(owner)} on merge_record.id = merge_id
    where merge_id > {merge.id} and not is_undone
    """)

  sort_out(moved, Set.of(moved_again), put_on, merge.pieces)
}

fn sort_out_orders(owner: Owner, edit tx: Tx, merge: Record) -> SortedOut {
  moves: sql.Rows<Move> =
    "select merge_id, order_id as id, old_packs from {access.moved_orders(owner)}"
  find_and_sort_out(owner, edit tx, merge, moves, orders.orders(), merge.pack_id)
}

fn sort_out_listings(owner: Owner, edit tx: Tx, merge: Record) -> SortedOut {
  moves: sql.Rows<Move> =
    "select merge_id, listing_id as id, old_packs from {access.moved_listings(owner)}"
  find_and_sort_out(owner, edit tx, merge, moves, suppliers.listings(), merge.labeled.label_pack_id)
}

fn take_back_orders(owner: Owner, edit tx: Tx, merge: Record, ids: [Int]) {
  tx.execute("""
    update {access.orders_to_recount(owner)}
    set pack_id = {merge.entry_pack_id}, loose_pieces = 0, packs = (
      select old_packs from {access.moved_orders(owner)}
      where merge_id = {merge.id} and order_id = regular_order.id)
    where id = any({ids})
    """)
}

// Each has its old count already, since the merge put it on a pack of the entry's size.
fn take_back_listings(owner: Owner, edit tx: Tx, merge: Record, ids: [Int]) {
  tx.execute("""
    update {access.listings_to_edit(owner)} set pack_id = {merge.entry_pack_id}
    where id = any({ids})
    """)
}

// ## The packs

// Removes each pack that the merge used, if some merge added it and nothing is left on it. The
// chosen pack was only used if there were orders to put on it.
fn remove_empty_packs(owner: Owner, edit tx: Tx, merge: Record) {
  tx.execute("""
    delete from {access.packs_to_edit(owner)}
    where (
        id = {merge.labeled.label_pack_id}
        or id = {merge.pack_id}
          and exists (select 1 from {access.moved_orders(owner)} where merge_id = {merge.id}))
      and exists (
        select 1 from {access.merge_records(owner)} where label_pack_id = pack.id and added_pack)
      and not exists (select 1 from {access.labels()} where label.pack_id = pack.id)
      and not exists (select 1 from {access.listings()} where listing.pack_id = pack.id)
      and not exists (select 1 from {access.orders()} where regular_order.pack_id = pack.id)
    """)
}
