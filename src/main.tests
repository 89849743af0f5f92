// Tests of the whole book.
import json
import keys
import server/access_test { Customer }
import server/request_search
import server/scenarios { kill, start }
import server/test_db
import ./shop { Entry, owner, with_server }
import ./prices

with scenarios, Keys, keys.KeyChecks = shop.secrets()

// ## Against a model
// The model counts in pieces alone, and calls nothing of the server's. There are few barcodes,
// prices and sizes, so that steps often meet.

type Code = first | second

table Printed | rupees: Int {
  old_price   | 20
  new_price   | 24
}

table Holds  | pieces: Int {
  one        | 1
  half_strip | 6
  strip      | 12
  tray       | 30
}

table Shelf | pieces: Int {
  single    | 1
  strip     | 12
  tray      | 30
}

type Few = Int where 1 <= it <= 12
type Counts = List<Few> where it.size <= 3

type Step =
  | enter(Code, Printed, Counts)  // It gets an order and a listing for each count.
  | merge(Holds, Shelf)           // This takes the oldest entry.
  | toggle_seal(Shelf)
  | crash

type Steps = List<Step> where it.size <= 14

// `entry_id` is none once it belongs to the product.
data ModelLabel { code: Code, rupees: Int, pieces: Int, entry_id: Int? }
data ModelOrder { pieces: Int, pack_id: Int, listed_pieces: Int }

data Model {
  shelf_ids: List<Int>,
  is_sealed: List<Bool> = [true, true, false],
  waiting: List<Entry> = [],
  labels: List<ModelLabel> = [],
  orders: List<ModelOrder> = [],
}

fn Model.enter(edit self, code: Code, rupees: Int, counts: [Few]) {
  entry = shop.add_entry(code.name, prices.Rupees(rupees))
  @waiting.push(entry)
  @labels.push(ModelLabel { code, rupees, pieces: 1, entry_id: entry.id })
  for count in counts {
    _ = (shop.add_order(1, entry.pack_id, count), shop.add_listing(1, entry.pack_id, count, 99.99))
    @orders.push(ModelOrder { pieces: count, pack_id: entry.pack_id, listed_pieces: count })
  }
}

fn Model.merge(edit self, each: Int, shelf: Shelf) {
  entry = copy (@waiting.first() else return)
  pack_id = @shelf_ids[Int(shelf)]
  is_refused = @is_sealed[Int(shelf)]
    and @orders.any(
      order => order.pack_id == entry.pack_id and order.pieces * each % shelf.pieces != 0
    )

  expect shop.merge(entry, pack_id, each).status() == if is_refused { 409 } else { 200 }
  if is_refused { return }

  _ = @waiting.remove(0)
  for edit order in @orders {
    if order.pack_id != entry.pack_id { continue }
    order = ModelOrder {
      pieces: order.pieces * each,
      pack_id,
      listed_pieces: order.listed_pieces * each,
    }
  }

  at = @labels.find_where(label => label.entry_id == entry.id) else panic("an entry has a label")
  @labels.push_unique(ModelLabel { ..@labels.remove(at), pieces: each, entry_id: none })
}

fn Model.toggle_seal(edit self, shelf: Shelf) {
  (pack_id, seals) = (@shelf_ids[Int(shelf)], not @is_sealed[Int(shelf)])
  is_refused =
    seals and @orders.any(order => order.pack_id == pack_id and order.pieces % shelf.pieces != 0)
  reply = owner().put("/packs/{pack_id}", json.object().put("is_sealed", seals).finish())
  expect reply.status() == if is_refused { 409 } else { 200 }
  if not is_refused { @is_sealed[Int(shelf)] = seals }
}

fn Model.compare(self) {
  (orders, listings) = (owner().get("/orders"), owner().get("/listings"))
  expect orders.int_at("items.size") == @orders.size
    and listings.int_at("items.size") == @orders.size
  for i, order in @orders {
    expect orders.int_at("items.{i}.pieces") == order.pieces
    expect orders.int_at("items.{i}.pack_id") == order.pack_id
    expect listings.int_at("items.{i}.pieces") == order.listed_pieces
    expect listings.json_at("items.{i}.cost") == "99.99"
  }

  for code in Code.all {
    expected = @labels
      .filter(label => label.code == code)
      .map(label => "{label.pieces} for {label.rupees}.00")
    scanned = owner().get("/scan?barcode={code.name}")
    expect scanned.status() == if expected.is_empty() { 404 } else { 200 }
    if expected.is_empty() { continue }

    offered = List.filled_by(scanned.int_at("choices.size"), i => {
      "{scanned.int_at("choices.{i}.pieces")} for {scanned.json_at("choices.{i}.printed_price")}"
    })

    expect offered.sorted() == expected.sorted()
    expect scanned.json_at("must_choose") == "{expected.size > 1}"
  }
}

test "the server agrees with a book that's kept in pieces" (steps: Steps) {
  set_time_limit(5m)
  with_server(() => {
    product = shop.add_product("Shampoo")
    _ = (shop.add_customer("Mrs Shah"), shop.add_supplier("Mehta"))
    var model = Model {
      shelf_ids: Shelf.all.map(shelf => shop.add_pack(product, shelf.pieces, shelf != :tray)),
    }

    model.enter(:first, 20, [2, 6])
    for step in steps {
      match step {
        :enter(code, printed, counts) => model.enter(code, printed.rupees, counts)
        :merge(holds, shelf) => model.merge(holds.pieces, shelf)
        :toggle_seal(shelf) => model.toggle_seal(shelf)
        :crash => {
          kill()
          start([])
        }
      }

      model.compare()
    }
  })
}

// ## Every route
// These two find each route by themselves, including any that's added later.

fn set_up_shop(name: Str) -> Customer {
  (helper, product) = (shop.add_helper(name), shop.add_product(name))
  (strip, tray) = (shop.add_pack(product, 12), shop.add_pack(product, 30, is_sealed: false))
  _ = shop.add_label(strip, "890", 24, 22)
  (customer, supplier) = (shop.add_customer(name), shop.add_supplier(name))
  (merged, waiting) = (shop.add_entry("890", 26), shop.add_entry("891", 2))
  for pack_id in [merged.pack_id, waiting.pack_id, tray] {
    _ = (shop.add_order(customer, pack_id, 2), shop.add_listing(supplier, pack_id, 10, 200))
  }

  _ = shop.add_pack(product, 144)
  expect owner().delete("/packs/{shop.add_pack(product, 48)}").status() == 204
  discounted = `{"name":"soap","barcode":"892","printed_price":35,"selling_price":34}`
  expect helper.post("/entries", discounted).status() == 201
  expect helper.get("/scan?barcode=890").status() == 200
  expect owner().get("/entries/{waiting.id}/merge?pack_id={tray}&pieces=1").status() == 200
  expect shop.merge(merged, strip, 12).status() == 200

  Customer {
    people: [owner(), helper],
    refused: [
      (helper, "/helpers/*"),
      (helper, "/entries/:id/merge"),
      (helper, "POST PUT DELETE /* except /entries /customers/* /orders/*"),
    ],
    never_changes: [
      (
        [helper],
        """
          select * from product join pack on pack.product_id = product.id
          join label on label.pack_id = pack.id where not product.is_counter_entry
          """,
      ),
      ([helper], "select * from listing"),
    ],
  }
}

test "a stranger can do nothing, and a helper only the counter's work" {
  set_time_limit(5m)
  access_test.run(with_server, set_up_shop, [:shared("/*")], read_rows: test_db.rows)
}

// The test above can't repeat these, since each only works once.
test "a helper can't merge, or add or delete a pack" {
  with_server(() => {
    (raju, entry) = (shop.add_helper("Raju"), shop.add_entry("890", 24))
    product = shop.add_product("Shampoo")
    strip = shop.add_pack(product, 12)
    expect raju.post("/entries/{entry.id}/merge", shop.merge_body(strip, 12)).status() == 403
    expect raju.post("/products/{product}/packs", `{"pieces":1,"is_sealed":true}`).status() == 403
    expect raju.delete("/packs/{strip}").status() == 403
  })
}

// Each seed takes about 20 seconds.
type FewSeeds = request_search.Seed where it < 8

test "no request panics or gets a 500" (seed: FewSeeds) {
  set_time_limit(5m)
  request_search.run(with_server, seed, set_up_shop)
}
