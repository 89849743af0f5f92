// Tests of the whole book.
import json
import keys
import server/scenarios { kill, start }
import ./shop { Entry, owner, with_server }
import ./prices

with scenarios, Keys, keys.KeyChecks = shop.secrets()

// ## Against a model
// The model counts in pieces alone, and calls nothing of the server's. There are few barcodes,
// prices and sizes, so that steps often meet.

type Code = first | second

table Printed | rupees: Int {
  old_price   | 20
  new_price   | 24
}

table Holds  | pieces: Int {
  one        | 1
  half_strip | 6
  strip      | 12
  tray       | 30
}

table Shelf | pieces: Int {
  single    | 1
  strip     | 12
  tray      | 30
}

type Few = Int where 1 <= it <= 12
type Counts = List<Few> where it.size <= 3

type Step =
  | enter(Code, Printed, Counts)  // It gets an order and a listing for each count.
  | merge(Holds, Shelf)           // This takes the oldest entry.
  | toggle_seal(Shelf)
  | crash

type Steps = List<Step> where it.size <= 14

// `entry_id` is none once it belongs to the product.
data ModelLabel { code: Code, rupees: Int, pieces: Int, entry_id: Int? }
data ModelOrder { pieces: Int, pack_id: Int, listed_pieces: Int }

data Model {
  shelf_ids: List<Int>,
  is_sealed: List<Bool> = [true, true, false],
  waiting: List<Entry> = [],
  labels: List<ModelLabel> = [],
  orders: List<ModelOrder> = [],
}

fn Model.enter(edit self, code: Code, rupees: Int, counts: [Few]) {
  entry = shop.add_entry(code.name, prices.Rupees(rupees))
  @waiting.push(entry)
  @labels.push(ModelLabel { code, rupees, pieces: 1, entry_id: entry.id })
  for count in counts {
    _ = (shop.add_order(1, entry.pack_id, count), shop.add_listing(1, entry.pack_id, count, 99.99))
    @orders.push(ModelOrder { pieces: count, pack_id: entry.pack_id, listed_pieces: count })
  }
}

fn Model.merge(edit self, each: Int, shelf: Shelf) {
  entry = copy (@waiting.first() else return)
  pack_id = @shelf_ids[Int(shelf)]
  is_refused = @is_sealed[Int(shelf)]
    and @orders.any(
      order => order.pack_id == entry.pack_id and order.pieces * each % shelf.pieces != 0
    )

  expect shop.merge(entry, pack_id, each).status() == if is_refused { 409 } else { 200 }
  if is_refused { return }

  _ = @waiting.remove(0)
  for edit order in @orders {
    if order.pack_id != entry.pack_id { continue }
    order = ModelOrder {
      pieces: order.pieces * each,
      pack_id,
      listed_pieces: order.listed_pieces * each,
    }
  }

  at = @labels.find_where(label => label.entry_id == entry.id) else panic("an entry has a label")
  @labels.push_unique(ModelLabel { ..@labels.remove(at), pieces: each, entry_id: none })
}

fn Model.toggle_seal(edit self, shelf: Shelf) {
  (pack_id, seals) = (@shelf_ids[Int(shelf)], not @is_sealed[Int(shelf)])
  is_refused =
    seals and @orders.any(order => order.pack_id == pack_id and order.pieces % shelf.pieces != 0)
  reply = owner().put("/packs/{pack_id}", json.object().put("is_sealed", seals).finish())
  expect reply.status() == if is_refused { 409 } else { 200 }
  if not is_refused { @is_sealed[Int(shelf)] = seals }
}

fn Model.compare(self) {
  (orders, listings) = (owner().get("/orders"), owner().get("/listings"))
  expect orders.int_at("items.size") == @orders.size
    and listings.int_at("items.size") == @orders.size
  for i, order in @orders {
    expect orders.int_at("items.{i}.pieces") == order.pieces
    expect orders.int_at("items.{i}.pack_id") == order.pack_id
    expect listings.int_at("items.{i}.pieces") == order.listed_pieces
    expect listings.json_at("items.{i}.cost") == "99.99"
  }

  for code in Code.all {
    expected = @labels
      .filter(label => label.code == code)
      .map(label => "{label.pieces} for {label.rupees}.00")
    scanned = owner().get("/scan?barcode={code.name}")
    expect scanned.status() == if expected.is_empty() { 404 } else { 200 }
    if expected.is_empty() { continue }

    offered = List.filled_by(scanned.int_at("choices.size"), i => {
      "{scanned.int_at("choices.{i}.pieces")} for {scanned.json_at("choices.{i}.printed_price")}"
    })

    expect offered.sorted() == expected.sorted()
    expect scanned.json_at("must_choose") == "{expected.size > 1}"
  }
}

test "the server agrees with a book that's kept in pieces" (steps: Steps) {
  set_time_limit(5m)
  with_server(() => {
    product = shop.add_product("Shampoo")
    _ = (shop.add_customer("Mrs Shah"), shop.add_supplier("Mehta"))
    var model = Model {
      shelf_ids: Shelf.all.map(shelf => shop.add_pack(product, shelf.pieces, shelf != :tray)),
    }

    model.enter(:first, 20, [2, 6])
    for step in steps {
      match step {
        :enter(code, printed, counts) => model.enter(code, printed.rupees, counts)
        :merge(holds, shelf) => model.merge(holds.pieces, shelf)
        :toggle_seal(shelf) => model.toggle_seal(shelf)
        :crash => {
          kill()
          start([])
        }
      }

      model.compare()
    }
  })
}
