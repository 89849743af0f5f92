// Helpers for the tests that run the real server beside an empty database, on a simulated network
// and clock.
import json
import keys { FakeKeys }
import sql
import server/db { Schema }
import server/scenarios { Reply, TestClient, as_user }
import server/test_db
import ./database
import ./main
import ./prices { Rupees }

const owner_token: Str = "the owner's token for tests"

// The test database accepts any client, so its password is empty.
pub fn secrets() -> FakeKeys {
  FakeKeys.with_keys([("DATABASE_URL", "".bytes), ("OWNER_TOKEN", owner_token.bytes)])
}

pub fn with_server(scene: fn()) { test_db.run(main.main, database.Migrations.steps, scene) }

pub fn with_token(name: Str, token: Str) -> TestClient {
  as_user(name).with_header("authorization", "Bearer {token}")
}

pub fn owner() -> TestClient { with_token("owner", owner_token) }

pub fn add_helper(name: Str) -> TestClient {
  id = owner().post("/helpers", json.object().put("name", name).finish()).int_at("id")
  with_token(name, owner().post("/helpers/{id}/token", "").text_at("token"))
}

pub fn add_product(name: Str) -> Int {
  owner().post("/products", json.object().put("name", name).finish()).int_at("id")
}

pub fn add_pack(product_id: Int, pieces: Int, is_sealed: Bool = true) -> Int {
  body = json.object().put("pieces", pieces).put("is_sealed", is_sealed).finish()
  owner().post("/products/{product_id}/packs", body).int_at("id")
}

pub fn label_body(barcode: Str, printed: Rupees, selling: Rupees) -> Text {
  json.object()
    .put("barcode", barcode)
    .put("printed_price", printed)
    .put("selling_price", selling)
    .finish()
}

pub fn add_label(pack_id: Int, barcode: Str, printed: Rupees, selling: Rupees) -> Int {
  owner().post("/packs/{pack_id}/labels", label_body(barcode, printed, selling)).int_at("id")
}

pub data Entry { id: Int, pack_id: Int }

pub fn Entry.from_reply(added: Reply) -> Entry {
  Entry { id: added.int_at("id"), pack_id: added.int_at("pack_id") }
}

pub fn entry_body(
  barcode: Str,
  printed: Rupees,
  selling: Rupees? = none,
  name: Str = "new thing",
) -> Text {
  body = json.object().put("name", name).put("barcode", barcode).put("printed_price", printed)
  price = selling else return body.finish()
  body.put("selling_price", price).finish()
}

// The owner adds it, unless a helper is given.
pub fn add_entry(
  barcode: Str,
  printed: Rupees,
  selling: Rupees? = none,
  name: Str = "new thing",
  helper: TestClient? = none,
) -> Entry {
  Entry.from_reply(
    (helper else owner()).post("/entries", entry_body(barcode, printed, selling, name))
  )
}

pub fn add_supplier(name: Str) -> Int {
  owner().post("/suppliers", json.object().put("name", name).finish()).int_at("id")
}

pub fn listing_body(supplier_id: Int, pack_id: Int, packs: Int, cost: Rupees) -> Text {
  ids = json.object().put("supplier_id", supplier_id).put("pack_id", pack_id)
  ids.put("packs", packs).put("cost", cost).finish()
}

pub fn add_listing(supplier_id: Int, pack_id: Int, packs: Int, cost: Rupees) -> Int {
  owner().post("/listings", listing_body(supplier_id, pack_id, packs, cost)).int_at("id")
}

pub fn add_customer(name: Str) -> Int {
  owner().post("/customers", json.object().put("name", name).finish()).int_at("id")
}

pub fn order_body(
  customer_id: Int,
  pack_id: Int,
  packs: Int,
  loose_pieces: Int = 0,
  every_days: Int = 7,
) -> Text {
  ids = json.object().put("customer_id", customer_id).put("pack_id", pack_id)
  ids.put("packs", packs).put("loose_pieces", loose_pieces).put("every_days", every_days).finish()
}

pub fn with_was(body: Str, was: Str) -> Text { "{body.trim_suffix("}")},\"was\":{was}}" }

pub fn read_as(pack_id: Int, pieces: Int) -> Text {
  json.object().put("pack_id", pack_id).put("pieces", pieces).finish()
}

pub fn add_order(customer_id: Int, pack_id: Int, packs: Int, every_days: Int = 7) -> Int {
  owner().post("/orders", order_body(customer_id, pack_id, packs, 0, every_days)).int_at("id")
}

pub fn merge_body(pack_id: Int, pieces: Int, selling: Rupees? = none) -> Text {
  body = json.object().put("pack_id", pack_id).put("pieces", pieces)
  price = selling else return body.finish()
  body.put("selling_price", price).finish()
}

pub fn merge(entry: Entry, pack_id: Int, pieces: Int, selling: Rupees? = none) -> Reply {
  owner().post("/entries/{entry.id}/merge", merge_body(pack_id, pieces, selling))
}

pub fn preview(entry: Entry, pack_id: Int, pieces: Int, selling: Rupees? = none) -> Reply {
  path = "/entries/{entry.id}/merge?pack_id={pack_id}&pieces={pieces}"
  owner().get(if selling is some(price) { "{path}&selling_price={price}" } else { path })
}

pub fn undo(merge_id: Int) -> Reply { owner().post("/merges/{merge_id}/undo", "") }

// ## Reading the book

// Returns the path of each item in one of the reply's lists, as in ["items.0", "items.1"].
pub fn items(reply: Reply, list: Str) -> List<Text> {
  List.filled_by(reply.int_at("{list}.size"), i => "{list}.{i}")
}

pub fn ints(reply: Reply, list: Str, field: Str) -> List<Int> {
  items(reply, list).map(item => reply.int_at("{item}.{field}"))
}

// Returns these fields of an object in the reply, with spaces between them.
pub fn line(reply: Reply, path: Str, fields: [Str]) -> Text {
  fields.map(field => reply.json_at("{path}.{field}")).join(" ")
}

pub fn lines(reply: Reply, list: Str, fields: [Str]) -> List<Text> {
  items(reply, list).map(item => line(reply, item, fields))
}

// Returns the name, pack size, printed price and selling price of each of a scan's choices, as in
// "Shampoo 24 48.00 45.00".
pub fn choices(barcode: Str) -> List<Text> {
  scanned = owner().get("/scan?barcode={barcode}")
  expect scanned.json_at("must_choose") == "{scanned.int_at("choices.size") > 1}"
  items(scanned, "choices").map(choice => {
    numbers = line(scanned, choice, ["pieces", "printed_price", "selling_price"])
    "{scanned.text_at("{choice}.name")} {numbers}"
  })
}

// Returns the names that a search finds.
pub fn names_with(part: Str) -> List<Text> {
  found = owner().get("/products?name={part.percent_encode()}")
  items(found, "items").map(item => found.text_at("{item}.name"))
}

// Returns the sizes of a product's packs.
pub fn sizes(product_id: Int) -> List<Int> {
  ints(owner().get("/products/{product_id}"), "packs", "pieces")
}

// Returns the ids in an undo's `orders`, `listings`, `left_orders` and `left_listings`.
pub fn ids(undone: Reply) -> List<List<Int>> {
  back = ["orders", "listings"].map(list => ints(undone, list, "id"))
  left = ["left_orders", "left_listings"].map(list => json.decode<List<Int>>(undone.json_at(list)))
  back + left
}

// This is all but the records of merges. It's one statement, since a request whose reply was lost
// may still commit.
pub fn whole_book() -> List<List<Text?>> {
  test_db.rows("""
    select 'product', id, product::text from product
    union all select 'pack', id, pack::text from pack
    union all select 'label', id, label::text from label
    union all select 'listing', id, listing::text from listing
    union all select 'customer', id, customer::text from customer
    union all select 'regular_order', id, regular_order::text from regular_order
    order by 1, 2
    """)
}

// Sends a statement straight to the scene's database, past every route's checks.
pub fn database_accepts(statement: sql.Statement) -> Bool {
  with db.Pool = db.new_pool(), db.Db = test_db.of_scene() {
    db.transaction(tx => tx.execute(statement)) catch _ { return false }
  }

  true
}
