// The owner takes a merge back. What somebody has corrected since is left as it is.
import error
import json { Json }
import sql { Row }
import server/db { Tx }
import server/http
import server/row
import server/verbs { Verbs }
import ./access { Owner, Person }
import ./corrections
import ./counting { Count, PackSize }
import ./entries { Entry }
import ./given_prices
import ./label_fates { Plan }
import ./labels { Label }
import ./merge_records { Record }
import ./orders { Order }
import ./prices { Price }
import ./suppliers { Listing }

pub fn add_routes(edit router: http.Router<Person>) {
  router.change("POST /merges/:id/undo", undo_merge)
}

data Undone is Json {
  entry: Entry,
  orders: List<Order>,
  listings: List<Listing>,
  left_orders: List<Int>,
  left_listings: List<Int>,
}

fn undo_merge(owner: Owner, edit tx: Tx, id: Int) -> Undone {
  // A label is only deleted once the entry is back with its barcode and printed price, so a scan
  // never loses a price.
  claim before labels.delete_label(_, _, deleted) {
    any Tx.find<Label>(_, _, _) returned some(found) {
      any restore_entry(_, _, record, price) returned _ {
        found.id.value == deleted
          and record.barcode == found.barcode
          and price.printed_price == found.price.value.printed_price
      }
    }
  }

  // Nor does it lose a correction, since the entry then has the label's last one.
  claim before labels.delete_label(_, _, deleted) {
    any corrections.last_price(_, _, label_id) returned corrected {
      any restore_entry(_, _, record, price) returned _ {
        label_id == deleted
          and price.selling_price == (corrected else record.price.value.selling_price)
      }
    }
  }

  merge = mark_undone(owner, edit tx, id)
  Plan { fate, entry_price } = label_fates.plan(owner, edit tx, merge)

  restore_entry(owner, edit tx, merge, entry_price)
  left_orders = take_back_orders(owner, edit tx, merge)
  left_listings = take_back_listings(owner, edit tx, merge)

  fate.carry_out(owner, edit tx)
  given_prices.remove(owner, edit tx, merge.id, merge.labeled.label_id)
  remove_empty_packs(owner, edit tx, merge)

  Undone {
    entry: row.required(entries.find(edit tx, merge.entry_id)),
    orders: orders.of_pack(edit tx, merge.entry_pack_id),
    listings: suppliers.listings_of_pack(edit tx, merge.entry_pack_id),
    left_orders,
    left_listings,
  }
}

// Returns the merge's record, or fails if there's none or it has been undone already.
fn mark_undone(owner: Owner, edit tx: Tx, id: Int) -> Record {
  merge = error.found(tx.find_for_update<Record>(access.merge_records(owner), id))
  if merge.is_undone {
    fail error.conflict("that merge has been undone", code: "already_undone")
  }

  tx.must_change("update {access.merge_records(owner)} set is_undone = true where id = {id}")
  merge
}

// No id is ever given out twice, so the entry's own are still free.
fn restore_entry(owner: Owner, edit tx: Tx, merge: Record, price: Price) {
  tx.execute("""
    insert into {access.products_to_edit(owner)} (id, name, is_counter_entry, helper_id, added_at)
    values ({merge.entry_id}, {merge.name}, true, {merge.helper_id}, {merge.added_at})
    """)

  tx.execute("""
    insert into {access.packs_to_edit(owner)} (id, product_id, pieces, is_sealed)
    values ({merge.entry_pack_id}, {merge.entry_id}, 1, true)
    """)

  tx.execute("""
    insert into {access.labels_to_edit(owner)} (id, pack_id, barcode, printed_price, selling_price)
    values (
      {merge.entry_label_id}, {merge.entry_pack_id}, {merge.barcode}, {price.printed_price},
      {price.selling_price})
    """)
}

// ## Orders and listings

// An order or a listing that a merge moved, as it is now. It was for `old_packs` of the entry.
data Moved is Row { id: Int, pack_id: Int, pieces: Int, old_packs: Count }

spec fn is_untouched(one: Moved, moved_again: Set<Int>, put_on: Int, pieces_each: Int) -> Bool {
  not moved_again.has(one.id)
    and one.pack_id == put_on
    and one.pieces == one.old_packs * pieces_each
}

// Returns the ids of those that go back, and of those that are left. `moved_again` has the ids of
// those that a later merge that still stands has moved, perhaps to just where this one put them.
fn sort_out(
  moved: [Moved],
  moved_again: Set<Int>,
  put_on: Int,
  pieces_each: PackSize,
) -> (List<Int>, List<Int>) {
  claim never panics
  claim result.0
    == moved.filter(one => is_untouched(one, moved_again, put_on, pieces_each)).map(one => one.id)
  claim result.1
    == moved
      .filter(one => not is_untouched(one, moved_again, put_on, pieces_each))
      .map(one => one.id)

  var back = List<Int>(), left = List<Int>()
  for one in moved {
    is_as_merged = one.pack_id == put_on and one.pieces == one.old_packs * pieces_each
    if is_as_merged and not moved_again.has(one.id) { back.push(one.id) } else { left.push(one.id) }
  }

  (back, left)
}

// Returns the ids of those that were left.
fn take_back_orders(owner: Owner, edit tx: Tx, merge: Record) -> List<Int> {
  moved = tx.all<Moved>("""
    select regular_order.id, pack_id, packs * pack.pieces + loose_pieces as pieces, old_packs
    from {access.moved_orders(owner)}
    join {access.orders()} on regular_order.id = moved_order.order_id
    join {access.packs()} on pack.id = regular_order.pack_id
    where merge_id = {merge.id} order by regular_order.id
    """)

  moved_again = tx.all<Int>("""
    select order_id from {access.moved_orders(owner)} where merge_id = {merge.id}
    intersect
    select order_id from {access.moved_orders(owner)}
    join {access.merge_records(owner)} on merge_record.id = merge_id
    where merge_id > {merge.id} and not is_undone
    """)

  (back, left) = sort_out(moved, Set.of(moved_again), merge.pack_id, merge.pieces)
  tx.execute("""
    update {access.orders_to_recount(owner)}
    set pack_id = {merge.entry_pack_id}, loose_pieces = 0, packs = (
      select old_packs from {access.moved_orders(owner)}
      where merge_id = {merge.id} and order_id = regular_order.id)
    where id = any({back})
    """)

  left
}

// Returns the ids of those that were left. One that goes back has its old count already, since the
// merge put it on a pack of the entry's size.
fn take_back_listings(owner: Owner, edit tx: Tx, merge: Record) -> List<Int> {
  moved = tx.all<Moved>("""
    select listing.id, pack_id, packs * pack.pieces as pieces, old_packs
    from {access.moved_listings(owner)}
    join {access.listings()} on listing.id = moved_listing.listing_id
    join {access.packs()} on pack.id = listing.pack_id
    where merge_id = {merge.id} order by listing.id
    """)

  moved_again = tx.all<Int>("""
    select listing_id from {access.moved_listings(owner)} where merge_id = {merge.id}
    intersect
    select listing_id from {access.moved_listings(owner)}
    join {access.merge_records(owner)} on merge_record.id = merge_id
    where merge_id > {merge.id} and not is_undone
    """)

  (back, left) = sort_out(moved, Set.of(moved_again), merge.labeled.label_pack_id, merge.pieces)
  tx.execute("""
    update {access.listings_to_edit(owner)} set pack_id = {merge.entry_pack_id}
    where id = any({back})
    """)

  left
}

// ## The packs

// Removes each pack that the merge used, if some merge added it and nothing is left on it. The
// chosen pack was only used if there were orders to put on it.
fn remove_empty_packs(owner: Owner, edit tx: Tx, merge: Record) {
  tx.execute("""
    delete from {access.packs_to_edit(owner)}
    where (
        id = {merge.labeled.label_pack_id}
        or id = {merge.pack_id}
          and exists (select 1 from {access.moved_orders(owner)} where merge_id = {merge.id}))
      and exists (
        select 1 from {access.merge_records(owner)} where label_pack_id = pack.id and added_pack)
      and not exists (select 1 from {access.labels()} where label.pack_id = pack.id)
      and not exists (select 1 from {access.listings()} where listing.pack_id = pack.id)
      and not exists (select 1 from {access.orders()} where regular_order.pack_id = pack.id)
    """)
}
