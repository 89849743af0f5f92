// Compares the server with a slow model of the book, over drawn steps.
//
// The model counts in pieces alone, and calls nothing of the server's. There are few barcodes,
// prices and sizes, so that steps often meet. But no two orders have the same days, and no two
// listings the same cost, so that a mix-up shows.
import json
import keys
import server/scenarios { Reply, TestClient, kill, start }
import ./harm_checks { MovedIds, merge_as_previewed, undo_without_harm }
import ./prices { Rupees }
import ./shop { Entry, lines, owner, with_server }

with scenarios, Keys, keys.KeyChecks = shop.secrets()

type Code = first | second

table Printed | rupees: Int {
  old_price   | 20
  new_price   | 24
}

type Discount = Int where 0 <= it <= 2

// The discount that the owner gives with a merge, which may come to more than the printed price.
type Given = Int where -1 <= it <= 2

// What's on a label.
data Tag { code: Code, printed: Printed, discount: Discount }

fn Tag.printed_price(self) -> Rupees { Rupees(@printed.rupees) }
fn Tag.selling_price(self) -> Rupees { Rupees(@printed.rupees - @discount) }

table Holds  | pieces: Int {
  one        | 1
  half_strip | 6
  strip      | 12
  tray       | 30
  slip       | 1_000_000
}

// The packs that the shop starts with.
table Shelf   | product_id: Int | pieces: Int | starts_sealed: Bool {
  single      | 1               | 1           | true
  strip       | 1               | 12          | true
  tray        | 1               | 30          | false
  other_strip | 2               | 12          | true
  other_tray  | 2               | 30          | false
}

type Few = Int where 1 <= it <= 12
type Counts = List<Few> where it.size <= 3
type Age = oldest | newest

// One of the merges so far, counting round from the first.
type Pick = Int where 0 <= it <= 5

// What somebody does to a merge's label, or to the first order and listing that it moved.
type Correction = recount | change_terms | delete_both | relabel(Tag) | delete_label | merge_anew

type Step =
  | enter(Tag, Counts)      // It gets an order and a listing for each count.
  | stock(Shelf, Tag, Few)  // A real pack gets a label, an order and a listing.
  | merge(Age, Holds, Shelf, Given?)
  | correct(Pick, Correction)
  | undo(Pick)
  | toggle_seal(Shelf)
  | crash

type Steps = List<Step> where it.size <= 14
type Corrections = List<(Pick, Correction)> where it.size <= 5

// An entry is a product too, until it's merged.
// Only a real pack's label has an id here, and only one that a merge added has `added_with`.
// `tag` is as it was entered, stocked or last corrected, and `overlaid` has the discounts that
// standing merges have given it since, with their ids.
data ModelLabel {
  product_id: Int,
  pieces: Int,
  tag: Tag,
  id: Int? = none,
  added_with: Tag? = none,
  is_corrected: Bool = false,
  overlaid: List<(Int, Discount)> = [],
}

fn ModelLabel.shown(self) -> Tag {
  Tag { ..@tag, discount: @overlaid.last()?.1 else @tag.discount }
}

data ModelOrder { id: Int, customer_id: Int, pack_id: Int, pieces: Int, every_days: Int }

data ModelListing {
  id: Int,
  supplier_id: Int,
  product_id: Int,
  pack_id: Int,
  pieces: Int,
  cost: Rupees,
}

data ModelPack { id: Int, product_id: Int, pieces: Int }

// `moved_orders` and `moved_listings` are the entry's, as they were just before the merge.
data ModelMerge {
  id: Int,
  entry: Entry,
  tag: Tag,
  shelf: Shelf,
  each: Int,
  label_id: Int,
  label_pack_id: Int,
  added_label: Bool,
  moved_orders: List<ModelOrder>,
  moved_listings: List<ModelListing>,
  is_undone: Bool = false,
}

fn ModelMerge.moved_ids(self) -> MovedIds {
  MovedIds {
    orders: @moved_orders.map(order => order.id),
    listings: @moved_listings.map(listing => listing.id),
  }
}

fn Tag.reads_like(self, other: Tag) -> Bool { @code == other.code and @printed == other.printed }

data Model {
  shelf_ids: List<Int>,
  is_sealed: List<Bool> = Shelf.all.map(shelf => shelf.starts_sealed),
  waiting: List<Entry> = [],
  labels: List<ModelLabel> = [],
  orders: List<ModelOrder> = [],
  listings: List<ModelListing> = [],
  last_number: Int = 0,
  added_packs: List<ModelPack> = [],
  merges: List<ModelMerge> = [],
}

// Returns false if the pack has that barcode and printed price already.
fn Model.add_label(edit self, new: ModelLabel) -> Bool {
  is_known = @labels.any(label => {
    (label.product_id, label.pieces, label.tag.code, label.tag.printed)
      == (new.product_id, new.pieces, new.tag.code, new.tag.printed)
  })

  if not is_known { @labels.push(new) }
  not is_known
}

// The order and the listing get the same id, so a correction can find both by it.
fn Model.order_and_list(edit self, product_id: Int, pack_id: Int, pack_size: Int, packs: Int) {
  @last_number += 1
  (number, pieces) = (@last_number, packs * pack_size)
  (customer_id, supplier_id, cost) = (1 + number % 3, 1 + number % 2, Rupees(number) + 99.99)
  _ = shop.add_order(customer_id, pack_id, packs, every_days: number)
  _ = shop.add_listing(supplier_id, pack_id, packs, cost)
  @orders.push(ModelOrder { id: number, customer_id, pack_id, pieces, every_days: number })
  @listings.push(ModelListing { id: number, supplier_id, product_id, pack_id, pieces, cost })
}

fn Model.enter(edit self, helper: TestClient, tag: Tag, counts: [Few]) {
  entry = shop.add_entry(tag.code.name, tag.printed_price(), tag.selling_price(), helper: helper)
  @waiting.push(entry)
  expect @add_label(ModelLabel { product_id: entry.id, pieces: 1, tag })
  for count in counts { @order_and_list(entry.id, entry.pack_id, 1, count) }
}

fn Model.stock(edit self, shelf: Shelf, tag: Tag, count: Int) {
  pack_id = @shelf_ids[Int(shelf)]
  body = shop.label_body(tag.code.name, tag.printed_price(), tag.selling_price())
  added = owner().post("/packs/{pack_id}/labels", body)
  id = if added.status() == 201 { some(added.int_at("id")) } else { none }
  is_new = @add_label(ModelLabel { product_id: shelf.product_id, pieces: shelf.pieces, tag, id })
  expect added.status() == if is_new { 201 } else { 409 }
  @order_and_list(shelf.product_id, pack_id, shelf.pieces, count)
}

// Returns the code that this merge is refused with, if it is.
fn Model.refusal(self, entry: Entry, each: Int, shelf: Shelf, given: Given?) -> Text? {
  if given is some(discount) and discount < 0 { return "above_printed_price" }
  totals = @orders.filter(order => order.pack_id == entry.pack_id).map(order => order.pieces * each)
  if @is_sealed[Int(shelf)] and totals.any(total => total % shelf.pieces != 0) {
    return "fraction_of_sealed_pack"
  }

  if totals.any(total => total / shelf.pieces > 1_000_000) { return "too_many_packs" }
  none
}

fn Model.merge(edit self, age: Age, each: Int, shelf: Shelf, given: Given?) {
  if @waiting.is_empty() { return }
  position = if age == :oldest { 0 } else { @waiting.size - 1 }
  (entry, pack_id) = (copy @waiting[position], @shelf_ids[Int(shelf)])
  at = @labels.find_where(label => label.product_id == entry.id) else panic("an entry has a label")
  selling = given.map(discount => Rupees(@labels[at].tag.printed.rupees - discount))
  merged = merge_as_previewed(entry, shelf.product_id, pack_id, each, selling)
  if @refusal(entry, each, shelf, given) is some(code) {
    expect merged.status() == if code == "above_printed_price" { 400 } else { 409 }
    expect merged.text_at("code") == code
    return
  }

  expect merged.status() == 200
  _ = @waiting.remove(position)
  (label_id, label_pack_id) = (merged.int_at("label.id"), merged.int_at("label.pack_id"))
  if not @sizes(shelf.product_id).has(each) {
    @added_packs.push(ModelPack { id: label_pack_id, product_id: shelf.product_id, pieces: each })
  }

  moved_orders = @orders.filter(order => order.pack_id == entry.pack_id)
  moved_listings = @listings.filter(listing => listing.pack_id == entry.pack_id)
  for edit order in @orders {
    if order.pack_id != entry.pack_id { continue }
    order.pack_id = pack_id
    order.pieces *= each
  }

  for edit listing in @listings {
    if listing.product_id != entry.id { continue }
    listing.product_id = shelf.product_id
    listing.pack_id = label_pack_id
    listing.pieces *= each
  }

  tag = @labels.remove(at).tag
  added_label = @add_label(ModelLabel {
    product_id: shelf.product_id,
    pieces: each,
    tag,
    id: label_id,
    added_with: tag,
  })

  id = merged.int_at("merge_id")
  if given is some(discount) {
    edit priced =
      @labels.first_where(label => label.id == label_id) else panic("a label keeps its id")
    priced.overlaid.push((id, discount))
  }

  @merges.push(ModelMerge {
    id,
    entry,
    tag,
    shelf,
    each,
    label_id,
    label_pack_id,
    added_label,
    moved_orders,
    moved_listings,
  })
}

fn Model.sizes(self, product_id: Int) -> List<Int> {
  shelved = Shelf.all.filter(shelf => shelf.product_id == product_id).map(shelf => shelf.pieces)
  added = @added_packs.filter(pack => pack.product_id == product_id).map(pack => pack.pieces)
  (shelved + added).sorted()
}

fn Model.correct(edit self, pick: Int, correction: Correction) {
  if @merges.is_empty() { return }
  merge = copy @merges[pick % @merges.size]
  match correction {
    :relabel(tag) => @relabel(merge.label_id, tag)
    :delete_label => {
      _ = owner().delete("/labels/{merge.label_id}")
      @labels.retain(label => label.id != merge.label_id)
    }
    :delete_both => {
      id = merge.moved_orders.first()?.id else return
      _ = (owner().delete("/orders/{id}"), owner().delete("/listings/{id}"))
      @orders.retain(order => order.id != id)
      @listings.retain(listing => listing.id != id)
    }
    :recount => @rewrite(merge, extra_packs: 1)
    :change_terms => @rewrite(merge, extra_packs: 0)
    :merge_anew => @merge_anew(merge)
  }
}

// Moves the order and the listing to a new entry, whose merge puts them just where this one did.
fn Model.merge_anew(edit self, merge: ModelMerge) {
  was = merge.moved_orders.first() else return
  if not @orders.any(order => order.id == was.id) { return }
  @enter(owner(), merge.tag, [])
  entry = copy @waiting[@waiting.size - 1]

  for edit order in @orders {
    if order.id != was.id { continue }
    order = ModelOrder { ..order, pack_id: entry.pack_id, pieces: was.pieces }
    body = shop.order_body(order.customer_id, order.pack_id, order.pieces, 0, order.every_days)
    expect owner().put("/orders/{order.id}", body).status() == 200
  }

  for edit lot in @listings {
    if lot.id != was.id { continue }
    lot = ModelListing { ..lot, product_id: entry.id, pack_id: entry.pack_id, pieces: was.pieces }
    body = shop.listing_body(lot.supplier_id, lot.pack_id, lot.pieces, lot.cost)
    expect owner().put("/listings/{lot.id}", body).status() == 200
  }

  @merge(:newest, merge.each, merge.shelf, none)
}

fn Model.relabel(edit self, id: Int, tag: Tag) {
  at = @labels.find_where(label => label.id == id) else return
  place = (@labels[at].product_id, @labels[at].pieces)
  is_taken = @labels.any(label => {
    label.id != id and (label.product_id, label.pieces) == place and label.tag.reads_like(tag)
  })

  body = shop.label_body(tag.code.name, tag.printed_price(), tag.selling_price())
  expect owner().put("/labels/{id}", body).status() == if is_taken { 409 } else { 200 }
  if is_taken or tag == @labels[at].shown() { return }
  @labels[at] = ModelLabel { ..@labels[at], tag, is_corrected: true, overlaid: [] }
}

// Gives the order other days and the listing another cost, if they're where the merge put them.
fn Model.rewrite(edit self, merge: ModelMerge, extra_packs: Int) {
  id = merge.moved_orders.first()?.id else return
  (pack_id, size) = (@shelf_ids[Int(merge.shelf)], merge.shelf.pieces)
  if edit @orders.first_where(order => order.id == id and order.pack_id == pack_id) is some(order)
      and order.pieces / size + extra_packs <= 1_000_000 {
    order.pieces += extra_packs * size
    order.every_days += 100
    body = shop.order_body(
      order.customer_id,
      pack_id,
      order.pieces / size,
      order.pieces % size,
      order.every_days,
    )
    expect owner().put("/orders/{id}", body).status() == 200
  }

  if edit @listings.first_where(lot => lot.id == id and lot.pack_id == merge.label_pack_id)
      is some(lot) {
    lot.pieces += extra_packs * merge.each
    lot.cost += 100
    body = shop.listing_body(lot.supplier_id, lot.pack_id, lot.pieces / merge.each, lot.cost)
    expect owner().put("/listings/{id}", body).status() == 200
  }
}

fn Model.undo(edit self, pick: Int) {
  if @merges.is_empty() { return }
  at = pick % @merges.size
  merge = copy @merges[at]
  later = @merges[at + 1..].filter(other => not other.is_undone)
  undone = undo_without_harm(merge.id, merge.moved_ids(), later.map(other => other.moved_ids()))
  if merge.is_undone {
    expect undone.status() == 409 and undone.text_at("code") == "already_undone"
    return
  }

  @merges[at].is_undone = true
  @waiting.push(merge.entry)
  @waiting.sort_by(entry => entry.id)
  @take_back(merge, later, undone)
  @take_label_back(merge)

  // The model's orders only go to packs that the shop started with.
  if @added_packs.find_where(pack => pack.id == merge.label_pack_id) is some(position)
      and not @labels.any(
        label => (label.product_id, label.pieces) == (merge.shelf.product_id, merge.each)
      )
      and not @listings.any(listing => listing.pack_id == merge.label_pack_id) {
    _ = @added_packs.remove(position)
  }
}

fn Model.take_back(edit self, merge: ModelMerge, later: [ModelMerge], undone: Reply) {
  var orders = List<Int>(), listings = List<Int>()
  var left_orders = List<Int>(), left_listings = List<Int>()
  for was in merge.moved_orders {
    if edit @orders.first_where(order => order.id == was.id) is some(order) {
      if order.pack_id == @shelf_ids[Int(merge.shelf)]
          and order.pieces == was.pieces * merge.each
          and not later.any(other => other.moved_orders.any(its => its.id == was.id)) {
        order.pack_id = was.pack_id
        order.pieces = was.pieces
        orders.push(was.id)
      } else {
        left_orders.push(was.id)
      }
    }
  }

  for was in merge.moved_listings {
    if edit @listings.first_where(lot => lot.id == was.id) is some(lot) {
      if lot.pack_id == merge.label_pack_id
          and lot.pieces == was.pieces * merge.each
          and not later.any(other => other.moved_listings.any(its => its.id == was.id)) {
        lot.product_id = merge.entry.id
        lot.pack_id = was.pack_id
        lot.pieces = was.pieces
        listings.push(was.id)
      } else {
        left_listings.push(was.id)
      }
    }
  }

  expect shop.ids(undone) == [orders, listings, left_orders, left_listings]
}

fn Model.take_label_back(edit self, merge: ModelMerge) {
  for edit label in @labels { label.overlaid.retain(((id, _)) => id != merge.id) }
  var tag = merge.tag
  if @labels.find_where(label => label.id == merge.label_id) is some(at)
      and @labels[at].added_with is some(original)
      and @labels[at].tag.reads_like(original) {
    is_needed = @merges.any(other => other.label_id == merge.label_id and not other.is_undone)
    is_removed = original.reads_like(merge.tag) and not is_needed
    if (merge.added_label or is_removed) and @labels[at].is_corrected {
      tag.discount = @labels[at].tag.discount
    }

    if is_removed { _ = @labels.remove(at) }
  }

  expect @add_label(ModelLabel { product_id: merge.entry.id, pieces: 1, tag })
}

fn Model.toggle_seal(edit self, shelf: Shelf) {
  (pack_id, seals) = (@shelf_ids[Int(shelf)], not @is_sealed[Int(shelf)])
  is_refused =
    seals and @orders.any(order => order.pack_id == pack_id and order.pieces % shelf.pieces != 0)
  reply = owner().put("/packs/{pack_id}", json.object().put("is_sealed", seals).finish())
  expect reply.status() == if is_refused { 409 } else { 200 }
  if not is_refused { @is_sealed[Int(shelf)] = seals }
}

fn Model.compare(self) {
  expect lines(owner().get("/entries"), "items", ["id"]) == @waiting.map(entry => "{entry.id}")
  expect lines(owner().get("/orders"), "items", ["customer_id", "pack_id", "pieces", "every_days"])
    == @orders.map(o => "{o.customer_id} {o.pack_id} {o.pieces} {o.every_days}")
  expect lines(owner().get("/listings"), "items", ["supplier_id", "pieces", "cost"])
    == @listings.map(listing => "{listing.supplier_id} {listing.pieces} {listing.cost}")
  expect lines(owner().get("/merges"), "items", [
    "id", "entry_id", "pack_id", "pieces", "is_undone",
  ]) == @merges.map(m => "{m.id} {m.entry.id} {@shelf_ids[Int(m.shelf)]} {m.each} {m.is_undone}")
  for product_id in [1, 2] { expect shop.sizes(product_id) == @sizes(product_id) }
  for code in Code.all { @compare_scan(code) }
}

fn Model.compare_scan(self, code: Code) {
  labels = @labels.filter(label => label.tag.code == code)
  scanned = owner().get("/scan?barcode={code.name}")
  expect scanned.status() == if labels.is_empty() { 404 } else { 200 }
  if labels.is_empty() { return }

  choices = labels.map(label => {
    "{label.product_id} {label.pieces} {label.tag.printed_price()} {label.shown().selling_price()}"
  })

  offered = lines(scanned, "choices", ["product_id", "pieces", "printed_price", "selling_price"])
  expect offered.sorted() == choices.sorted()
  expect scanned.json_at("must_choose") == "{labels.size > 1}"

  sources = @listings
    .filter(listing => labels.any(label => label.product_id == listing.product_id))
    .map(listing => "{listing.product_id} {listing.cost}")
  expect lines(scanned, "suppliers", ["product_id", "listing.cost"]).sorted() == sources.sorted()
}

test "the server agrees with a book that's kept in pieces" (
  steps: Steps,
  corrections: Corrections,
  first_undone: Pick,
  last_given: [Discount?; 3],
) {
  set_time_limit(5m)
  with_server(() => {
    raju = shop.add_helper("Raju")
    for name in ["Shampoo", "Hair oil"] { _ = shop.add_product(name) }
    for name in ["Mrs Shah", "Mr Rao", "The hostel"] { _ = shop.add_customer(name) }
    for name in ["Mehta", "Khan"] { _ = shop.add_supplier(name) }
    var model = Model {
      shelf_ids: Shelf.all.map(
        shelf => shop.add_pack(shelf.product_id, shelf.pieces, shelf.starts_sealed)
      ),
    }

    model.enter(raju, Tag { code: :first, printed: :old_price, discount: 1 }, [2, 6])
    for step in steps {
      match step {
        :enter(tag, counts) => model.enter(raju, tag, counts)
        :stock(shelf, tag, count) => model.stock(shelf, tag, count)
        :merge(age, holds, shelf, given) => model.merge(age, holds.pieces, shelf, given)
        :correct(pick, correction) => model.correct(pick, correction)
        :undo(pick) => model.undo(pick)
        :toggle_seal(shelf) => model.toggle_seal(shelf)
        :crash => {
          kill()
          start([])
        }
      }

      model.compare()
    }

    // This repeats the first entry's label at another selling price, which drawn steps seldom do.
    model.enter(raju, Tag { code: :first, printed: :old_price, discount: 2 }, [])

    // These two share a label that a merge adds, on a pack that a merge adds.
    for discount in [0, 1] {
      model.enter(raju, Tag { code: :second, printed: :new_price, discount }, [3])
      model.merge(:newest, 6, :single, last_given[discount])
    }

    // No run ends without merging what it entered. Any count fits single pieces.
    while not model.waiting.is_empty() {
      model.merge(:oldest, 12, :single, last_given[model.waiting.size % 3])
      model.compare()
    }

    // Nor does one end without undoing every merge, after some more corrections.
    for (pick, correction) in corrections { model.correct(pick, correction) }
    for i in 0..model.merges.size {
      model.undo(first_undone + i)
      model.compare()
    }
  })
}
