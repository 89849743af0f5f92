// The owner folds a counter entry into the right product and pack size.
import error
import format { Flat }
import json { Json }
import server/db { Db, Tx }
import server/http
import server/verbs { Verbs }
import ./access { Owner, Person }
import ./barcodes { Barcode }
import ./counting { EntryOrder, Fraction, PackSize, Packing, Recounted, TooManyPacks }
import ./entries { Entry }
import ./given_prices
import ./labels { Label }
import ./merge_checks
import ./merge_records { Labeled }
import ./packs { Pack }
import ./prices { Amount, Price }
import ./suppliers { Listing }

pub fn add_routes(edit router: http.Router<Person>) {
  router.query("GET /entries/:id/merge", preview)
  router.change("POST /entries/:id/merge", merge)
}

// "Each one of this entry holds `pieces` pieces. Fold it into this pack, and sell each at this
// price."
data Wanted is Json { pack_id: Int, pieces: PackSize, selling_price: Amount? }

// `given` is the entry's printed price with the owner's selling price, if she gave one.
data Plan { entry: Entry, given: Price?, into: Pack, orders: List<Recounted> }

// Every refusal comes from here, so a preview gets the same ones as the merge.
fn plan(edit tx: Tx, entry_id: Int, wanted: Wanted) -> Plan {
  entry = entries.find(edit tx, entry_id) else fail error.not_found("there's no such counter entry")
  printed = entry.price.value.printed_price
  given = wanted.selling_price.map(selling => labels.checked_price(printed, selling))
  into = packs.get(edit tx, wanted.pack_id)
  if entries.find(edit tx, into.product_id) is not none {
    fail error.conflict("that pack is itself a counter entry", code: "into_counter_entry")
  }

  ordered = tx.all<EntryOrder>(
    "select id, packs as count from {access.orders()} where pack_id = {entry.pack_id} order by id"
  )

  packing = Packing { pieces: into.pieces, is_sealed: into.is_sealed }
  orders = counting.recount(ordered, wanted.pieces, packing) catch refusal {
    fail match refusal {
      Fraction(e) => error.conflict(
        "order {e.order_id} is for {e.pieces} pieces, which don't make whole packs of {into.pieces}",
        code: "fraction_of_sealed_pack",
      )
      TooManyPacks(e) => error.conflict(
        "order {e.order_id} would come to {e.packs} packs, and an order is for at most 1000000",
        code: "too_many_packs",
      )
    }
  }

  Plan { entry, given, into, orders }
}

data WantedInQuery { pack_id: Int, pieces: PackSize, selling_price: Text? }
WantedInQuery is http.Query { null_is_none = false }  // An empty price isn't a number.

// The price is read as the merge's is, since a query's own reader would refuse 45.000.
fn WantedInQuery.wanted(self) -> Wanted {
  selling_price = @selling_price.map(text => {
    amount = json.try_decode<Amount>(text)
    error.check_field("selling_price", amount, "must be 0 to 10000000, in whole paise")
  })

  Wanted { pack_id: @pack_id, pieces: @pieces, selling_price }
}

// These are as they'd be after the merge. `is_new` is true of one that it would add.
data ShownPack is Json { pieces: PackSize, is_sealed: Bool, is_new: Bool }
data ShownLabel is Json { barcode: Barcode, price: Flat<Price>, is_new: Bool }
data ShownListing is Json { id: Int, supplier_id: Int, packs: Int, pieces: Int, cost: Amount }

data Preview is Json {
  pack: ShownPack,
  label: ShownLabel,
  listings: List<ShownListing>,
  orders: List<Recounted>,
}

fn preview(_: Owner, edit tx: Tx, id: Int, query: WantedInQuery) -> Preview {
  wanted = query.wanted()
  Plan { entry, given, into, orders } = plan(edit tx, id, wanted)

  same_size = packs.find_by_size(edit tx, into.product_id, wanted.pieces)
  pack = ShownPack {
    pieces: wanted.pieces,
    is_sealed: same_size?.is_sealed else packs.is_sealed_when_added,
    is_new: same_size is none,
  }

  label = show_label(edit tx, entry, given, same_size)
  listings = suppliers.listings_of_pack(edit tx, entry.pack_id).map(lot => ShownListing {
    id: lot.id,
    supplier_id: lot.supplier_id,
    packs: lot.packs,
    pieces: lot.packs * wanted.pieces,
    cost: lot.cost,
  })

  Preview { pack, label, listings, orders }
}

// A pack that has the entry's barcode at that printed price keeps its own selling price, unless
// another is given.
fn show_label(edit tx: Tx, entry: Entry, given: Price?, same_size: Pack?) -> ShownLabel {
  if same_size is some(pack)
      and labels.find(edit tx, pack.id.value, entry.barcode, entry.price.value.printed_price)
        is some(own) {
    return ShownLabel {
      barcode: own.barcode,
      price: Flat(given else own.price.value),
      is_new: false,
    }
  }

  ShownLabel { barcode: entry.barcode, price: Flat(given else entry.price.value), is_new: true }
}

data Merged is Json {
  merge_id: Int,
  label: Label,
  listings: List<Listing>,
  orders: List<Recounted>,
}

fn merge(owner: Owner, edit tx: Tx, id: Int, wanted: Wanted) -> Merged {
  // The database checks all of its writes, against the very merge that the owner asked for.
  claim if succeeds { merge_checks.begin.calls.size == 1 }
  claim before merge_checks.begin { not Db.write called }
  claim before merge_checks.begin(_, entry_pack_id, into_pack_id, pieces_each, given_price) {
    into_pack_id == wanted.pack_id
      and pieces_each == wanted.pieces
      and given_price == wanted.selling_price
      and any entries.find(_, entry_id) returned some(found) {
        entry_id == id and found.pack_id == entry_pack_id
      }
  }

  // It saves the very counts that `recount` gave, for the size and the pack that she named.
  claim if succeeds {
    any packs.get(_, pack_id) returned chosen {
      any counting.recount(_, pieces_each, packing) returned recounted {
        pack_id == wanted.pack_id
          and pieces_each == wanted.pieces
          and packing == Packing { pieces: chosen.pieces, is_sealed: chosen.is_sealed }
          and save_orders(_, _, chosen, recounted) returned _
      }
    }
  }

  // The entry's barcode, its printed price and its listings go to a pack of that size. So does its
  // selling price, unless she gave one.
  claim if succeeds {
    any entries.find(_, entry_id) returned some(found) {
      any packs.get_or_add(_, _, _, pieces) returned (pack, _) {
        any labels.get_or_add(_, _, pack_id, barcode, price) returned _ {
          entry_id == id
            and pieces == wanted.pieces
            and pack_id == pack.id.value
            and barcode == found.barcode
            and price.printed_price == found.price.value.printed_price
            and price.selling_price == (wanted.selling_price else found.price.value.selling_price)
            and suppliers.move_listings(_, _, found.pack_id, pack.id.value) returned _
        }
      }
    }
  }

  // That label is added at any price that she gave, or else repriced to it. The answer has the
  // label as it was saved.
  claim if succeeds and wanted.selling_price is some(selling) {
    any labels.get_or_add(_, _, _, _, price_if_added) returned (own, is_added) {
      (is_added and price_if_added.selling_price == selling and result.label == own)
        or any labels.reprice(_, _, _, price) returned saved {
          price.selling_price == selling and result.label == saved
        }
    }
  }

  // It reprices no other label, and none at all unless she gave a price.
  claim before labels.reprice(_, _, label_id, price) {
    wanted.selling_price == price.selling_price
      and any labels.get_or_add(_, _, _, _, _) returned (own, _) { own.id.value == label_id }
  }

  // Her price is recorded beside what the label would sell at had she given none.
  claim if succeeds and wanted.selling_price is some(selling) {
    any entries.find(_, entry_id) returned some(found) {
      any labels.get_or_add(_, _, _, _, _) returned (own, is_added) {
        any given_prices.add(_, _, given_by, label_id, base_price, given_price) returned _ {
          entry_id == id
            and (given_by, label_id, given_price) == (result.merge_id, own.id.value, selling)
            and base_price == (if is_added { found.price } else { own.price }).value.selling_price
        }
      }
    }
  }

  // It's recorded as she asked for it, while the orders and listings are still the entry's.
  claim if succeeds {
    any entries.find(_, entry_id) returned some(found) {
      any packs.get(_, pack_id) returned chosen {
        entry_id == id
          and pack_id == wanted.pack_id
          and merge_records.add(_, _, found, chosen, wanted.pieces, _) returned _
      }
    }
  }

  claim before merge_records.add {
    save_orders never called and suppliers.move_listings never called
  }

  Plan { entry, given, into, orders } = plan(edit tx, id, wanted)
  merge_checks.begin(edit tx, entry.pack_id, wanted.pack_id, wanted.pieces, wanted.selling_price)

  // The label and the listings describe the very thing that was scanned, so they go to a pack of
  // its size, even if the orders are now counted in another.
  (same_size, added_pack) = packs.get_or_add(owner, edit tx, into.product_id, wanted.pieces)
  label_pack_id = same_size.id.value
  Carried { label_id, added_label, base_price, label } =
    carry_label(owner, edit tx, entry, given, label_pack_id)

  labeled = Labeled { label_id, label_pack_id, added_label, added_pack }
  merge_id = merge_records.add(owner, edit tx, entry, into, wanted.pieces, labeled)
  if given is some(price) {
    given_prices.add(owner, edit tx, merge_id, label_id, base_price, price.selling_price)
  }

  save_orders(owner, edit tx, into, orders)
  listings = suppliers.move_listings(owner, edit tx, entry.pack_id, label_pack_id)

  // Foreign keys refuse this if an order or a listing was left behind.
  tx.must_change("delete from {access.products_to_edit(owner)} where id = {id}")
  Merged { merge_id, label, listings, orders }
}

// `label` is as it was saved, and `base_price` is what it would sell at had she given no price.
data Carried { label_id: Int, added_label: Bool, base_price: Amount, label: Label }

// Adds the entry's label to the pack, or reuses the pack's own, and has it sell at any given price.
fn carry_label(owner: Owner, edit tx: Tx, entry: Entry, given: Price?, pack_id: Int) -> Carried {
  // A new label starts at its final price, since src/merge_checks.stet allows no other.
  (own, added_label) =
    labels.get_or_add(owner, edit tx, pack_id, entry.barcode, given else entry.price.value)
  label_id = own.id.value
  if added_label {
    return Carried {
      label_id,
      added_label,
      base_price: entry.price.value.selling_price,
      label: own,
    }
  }

  label = if given is some(price) { labels.reprice(owner, edit tx, label_id, price) } else { own }
  Carried { label_id, added_label, base_price: own.price.value.selling_price, label }
}

fn save_orders(owner: Owner, edit tx: Tx, into: Pack, orders: [Recounted]) {
  rows = access.orders_to_recount(owner)

  // A statement for each order is slow, and so is a search of one long list for each.
  for batch in orders.chunks(200) {
    ids = batch.map(order => order.id)
    whole_packs = batch.map(order => order.packs)
    loose_pieces = batch.map(order => order.loose_pieces)
    tx.must_change("""
      update {rows} set pack_id = {into.id},
        packs = ({whole_packs}::bigint[])[array_position({ids}::bigint[], id)],
        loose_pieces = ({loose_pieces}::bigint[])[array_position({ids}::bigint[], id)]
      where id = any({ids})
      """)
  }
}
