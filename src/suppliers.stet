// Suppliers, and their listings. A listing offers a lot of so many packs, at a cost for the lot.
import error
import json { Json }
import sql { Row }
import server/db { Page, Tx }
import server/http { Created }
import server/row
import server/row_ids { Id }
import server/verbs { Verbs }
import ./access { Owner, Person, Suppliers, Worker }
import ./counting { Count }
import ./fields { Name, Paging }
import ./packs
import ./prices { Amount }

pub fn add_routes(edit router: http.Router<Person>) {
  router.read("GET /suppliers", list_suppliers)
  router.change("POST /suppliers", add_supplier)
  router.change("DELETE /suppliers/:id", delete_supplier)
  router.read("GET /listings", list_listings)
  router.change("POST /listings", add_listing)
  router.change("PUT /listings/:id", replace_listing)
  router.change("DELETE /listings/:id", delete_listing)
}

// ## Suppliers

data Supplier is Json, Row { id: Id<Suppliers>, name: Text }
data NewSupplier is Json { name: Name }

fn list_suppliers(_: Worker, paging: Paging) -> Page<Supplier> {
  db.page<Supplier>(access.suppliers(), "id", paging.page())
}

fn add_supplier(owner: Owner, edit tx: Tx, new: NewSupplier) -> Created<Supplier> {
  added = tx.execute_one<Supplier>(
    "insert into {access.suppliers_to_edit(owner)} (name) values ({new.name}) returning *"
  )
  Created(row.required(added))
}

fn delete_supplier(owner: Owner, edit tx: Tx, id: Int) {
  tx.must_change("delete from {access.suppliers_to_edit(owner)} where id = {id}")
}

// ## Listings

pub data Listing { id: Int, supplier_id: Int, pack_id: Int, packs: Int, pieces: Int, cost: Amount }
pub Listing is Json
pub Listing is Row

pub fn listings() -> sql.Rows<Listing> {
  """
    select listing.id, listing.supplier_id, listing.pack_id, listing.packs,
      listing.packs * pack.pieces as pieces, listing.cost
    from {access.listings()} join {access.packs()} on pack.id = listing.pack_id
    """
}

// A listing as a scan shows it, with its supplier's name.
pub data Source { name: Text, product_id: Int, listing: Listing }
pub Source is Json
pub Source is Row

pub fn of_products(edit tx: Tx, product_ids: [Int]) -> List<Source> {
  tx.all<Source>("""
    select supplier.name, pack.product_id, listing.*, listing.packs * pack.pieces as pieces
    from {access.listings()}
    join {access.packs()} on pack.id = listing.pack_id
    join {access.suppliers()} on supplier.id = listing.supplier_id
    where pack.product_id = any({product_ids}) order by pack.product_id, listing.id
    """)
}

pub fn listings_of_pack(edit tx: Tx, pack_id: Int) -> List<Listing> {
  tx.all<Listing>("select * from {listings()} where pack_id = {pack_id} order by id")
}

// Each lot keeps its number of packs and its cost. Returns the listings as they then are.
pub fn move_listings(
  owner: Owner,
  edit tx: Tx,
  from_pack_id: Int,
  to_pack_id: Int,
) -> List<Listing> {
  ids = tx.execute_all<Int>("""
    update {access.listings_to_edit(owner)} set pack_id = {to_pack_id}
    where pack_id = {from_pack_id} returning id
    """)

  tx.all<Listing>("select * from {listings()} where id = any({ids}) order by id")
}

data Filter is http.Query { supplier_id: Int? = none, pack_id: Int? = none }

fn list_listings(_: Worker, filter: Filter, paging: Paging) -> Page<Listing> {
  var rows = listings()
  if filter.supplier_id is some(id) { rows = rows.where("supplier_id = {id}") }
  if filter.pack_id is some(id) { rows = rows.where("pack_id = {id}") }
  db.page<Listing>(rows, "id", paging.page())
}

type LotSize = Count where it >= 1
data NewListing is Json { supplier_id: Int, pack_id: Int, packs: LotSize, cost: Amount }

fn NewListing.check_ids(self, edit tx: Tx) {
  _ = tx.find<Supplier>(access.suppliers(), @supplier_id)
    else fail error.not_found("there's no such supplier")
  _ = packs.get(edit tx, @pack_id)
}

fn add_listing(owner: Owner, edit tx: Tx, new: NewListing) -> Created<Listing> {
  new.check_ids(edit tx)
  id = row.required(tx.execute_one<Int>("""
    insert into {access.listings_to_edit(owner)} (supplier_id, pack_id, packs, cost)
    values ({new.supplier_id}, {new.pack_id}, {new.packs}, {new.cost}) returning id
    """))

  Created(row.required(tx.find<Listing>(listings(), id)))
}

fn replace_listing(owner: Owner, edit tx: Tx, id: Int, new: NewListing) -> Listing {
  new.check_ids(edit tx)
  tx.must_change("""
    update {access.listings_to_edit(owner)}
    set supplier_id = {new.supplier_id}, pack_id = {new.pack_id}, packs = {new.packs},
      cost = {new.cost}
    where id = {id}
    """)

  row.required(tx.find<Listing>(listings(), id))
}

fn delete_listing(owner: Owner, edit tx: Tx, id: Int) {
  tx.must_change("delete from {access.listings_to_edit(owner)} where id = {id}")
}
