// Who is calling, and which rows they may reach. A statement takes each table from one of these
// functions. Everyone in the shop may read the book, but a table can only be written through a
// function that takes the caller who may do so.

import error
import keys
import sql
import server/auth
import server/db { Tx }
import server/http { SignedIn, Staff }
import server/row_ids
import server/tables
import server/verbs

// ## Callers

// In order of rank, since the library knows a role by its number.
pub type Role = helper | owner

// Whose token a request came with.
pub type Person = owner | helper(id: Int, token_hash: [u8; 32])

// Idempotency keys are stored under this.
fn Person.account_id(self) -> Text {
  match self {
    :owner => "owner"
    :helper(id, _) => "{id}"
  }
}

// The owner or a helper, who may read the book.
pub type Worker = SignedIn<Person>
pub type Owner = Staff<Person>

data TokenHolder is sql.Row { id: Int }

// The owner's token is a setting. A helper's is stored, as its hash.
pub fn sign_in(request: http.SignInRequest, owner_token: keys.Key) -> auth.SignIn<Person> {
  proof = auth.verify_key("OWNER_TOKEN", request.bearer(), owner_token) catch e {
    return auth.key_unavailable(e)
  }

  if proof is not none {
    return auth.by_proof_lookup_with_id(
      proof,
      _ => :found(Person.owner, Int(Role.owner)),
      person => person.account_id(),
    )
  }

  auth.by_hash_with_id(request.bearer(), find_helper, person => person.account_id())
}

fn find_helper(take hash: [u8; 32]) -> auth.LookupResult<Person> {
  helper = Helpers.whole().find_by_token<TokenHolder>("token_hash", hash) else return :unknown
  :found(:helper(helper.id, hash), Int(Role.helper))
}

// A worker who may save the counter's work in this transaction. The owner has no `helper_id`.
pub check Writer { pub helper_id: Int? }

// A token may have ended since `sign_in` saw it, so this looks again. The lock makes a revocation
// wait for the write to commit.
pub Writer is verbs.Caller<Person> {
  checks = ["current_token"]
  fn admit(take by: Worker, _: (), edit tx: Tx) -> Writer {
    :helper(id, token_hash) = by.id else return Writer { helper_id: none }
    _ = tx.one<Int>(
      "select id from {Helpers.rows()} where id = {id} and token_hash = {token_hash} for update"
    ) else fail error.new(401, code: "token_revoked")

    Writer { helper_id: id }
  }
}

// ## Helpers

pub type Helpers {}
Helpers is tables.Shared { name = "helper" }

pub Helpers is row_ids.Table {
  Key = Int
  fn column() -> row_ids.Column { Helpers.whole().ids_in("id") }
}

pub fn helpers(_: Owner) -> sql.Writable<Helpers, sql.Everyone> { Helpers.rows() }

// ## Products

pub type Products {}
Products is tables.Shared { name = "product" }

pub Products is row_ids.Table {
  Key = Int
  fn column() -> row_ids.Column { Products.whole().ids_in("id") }
}

pub fn products() -> sql.Rows<Products> { Products.rows().read_only() }
pub fn products_to_edit(_: Owner) -> sql.Writable<Products, sql.Everyone> { Products.rows() }

// ## Packs

pub type Packs {}

// A pack never changes its size, since its prices and counts would then mean something else.
Packs is tables.Shared {
  name = "pack"
  fixed = ["product_id", "pieces"]
}

pub Packs is row_ids.Table {
  Key = Int
  fn column() -> row_ids.Column { Packs.whole().ids_in("id") }
}

pub fn packs() -> sql.Rows<Packs> { Packs.rows().read_only() }
pub fn packs_to_edit(_: Owner) -> sql.Writable<Packs, sql.Everyone> { Packs.rows() }

// ## Labels

pub type Labels {}
Labels is tables.Shared { name = "label" }

pub Labels is row_ids.Table {
  Key = Int
  fn column() -> row_ids.Column { Labels.whole().ids_in("id") }
}

pub fn labels() -> sql.Rows<Labels> { Labels.rows().read_only() }
pub fn labels_to_edit(_: Owner) -> sql.Writable<Labels, sql.Everyone> { Labels.rows() }

// ## Counter entries
// A helper adds to the catalog only through these, and only the rows of a counter entry. Their
// first condition is false, so no update, upsert or delete through them reaches a row that's there.

pub fn entries_to_add(_: Writer) -> sql.Writable<Products, sql.Everyone> {
  Products.rows().restrict_to("false", after_write: "is_counter_entry")
}

pub fn entry_packs_to_add(_: Writer) -> sql.Writable<Packs, sql.Everyone> {
  Packs.rows().restrict_to("false", after_write: """
    exists (
      select 1 from {products()} where product.id = pack.product_id and product.is_counter_entry)
    """)
}

pub fn entry_labels_to_add(_: Writer) -> sql.Writable<Labels, sql.Everyone> {
  Labels.rows().restrict_to("false", after_write: """
    exists (
      select 1 from {packs()} join {products()} on product.id = pack.product_id
      where pack.id = label.pack_id and product.is_counter_entry)
    """)
}

// ## Suppliers

pub type Suppliers {}
Suppliers is tables.Shared { name = "supplier" }

pub Suppliers is row_ids.Table {
  Key = Int
  fn column() -> row_ids.Column { Suppliers.whole().ids_in("id") }
}

pub fn suppliers() -> sql.Rows<Suppliers> { Suppliers.rows().read_only() }
pub fn suppliers_to_edit(_: Owner) -> sql.Writable<Suppliers, sql.Everyone> { Suppliers.rows() }

pub type Listings {}
Listings is tables.Shared { name = "listing" }

pub fn listings() -> sql.Rows<Listings> { Listings.rows().read_only() }
pub fn listings_to_edit(_: Owner) -> sql.Writable<Listings, sql.Everyone> { Listings.rows() }

// ## Customers
// Helpers take down regular orders at the counter, so they may write these too.

pub type Customers {}
Customers is tables.Shared { name = "customer" }

pub Customers is row_ids.Table {
  Key = Int
  fn column() -> row_ids.Column { Customers.whole().ids_in("id") }
}

pub fn customers() -> sql.Rows<Customers> { Customers.rows().read_only() }
pub fn customers_to_edit(_: Writer) -> sql.Writable<Customers, sql.Everyone> { Customers.rows() }

pub type Orders {}
Orders is tables.Shared { name = "regular_order" }

pub fn orders() -> sql.Rows<Orders> { Orders.rows().read_only() }
pub fn orders_to_edit(_: Writer) -> sql.Writable<Orders, sql.Everyone> { Orders.rows() }
pub fn orders_to_recount(_: Owner) -> sql.Writable<Orders, sql.Everyone> { Orders.rows() }

// ## Records of merges
// Only the owner reads or writes these.

pub type MergeRecords {}
MergeRecords is tables.Shared { name = "merge_record" }

pub fn merge_records(_: Owner) -> sql.Writable<MergeRecords, sql.Everyone> { MergeRecords.rows() }

pub type MovedOrders {}
MovedOrders is tables.Shared { name = "moved_order" }

pub fn moved_orders(_: Owner) -> sql.Writable<MovedOrders, sql.Everyone> { MovedOrders.rows() }

pub type MovedListings {}
MovedListings is tables.Shared { name = "moved_listing" }

pub fn moved_listings(_: Owner) -> sql.Writable<MovedListings, sql.Everyone> {
  MovedListings.rows()
}

pub type GivenPrices {}
GivenPrices is tables.Shared { name = "given_price" }

pub fn given_prices(_: Owner) -> sql.Writable<GivenPrices, sql.Everyone> { GivenPrices.rows() }

pub type CorrectedPrices {}
CorrectedPrices is tables.Shared { name = "corrected_price" }

pub fn corrected_prices(_: Owner) -> sql.Writable<CorrectedPrices, sql.Everyone> {
  CorrectedPrices.rows()
}
