// Customers, and their regular orders. Each order is for so much of one pack, every so many days.
import error
import format { Flat }
import json { Json }
import sql { Row }
import server/db { Db, Page, Tx }
import server/http { Created }
import server/row
import server/row_ids { Id }
import server/verbs { Verbs }
import ./access { Customers, Person, Worker, Writer }
import ./counting { Count }
import ./fields { Name, Paging }
import ./packs

pub fn add_routes(edit router: http.Router<Person>) {
  router.read("GET /customers", list_customers)
  router.change("POST /customers", add_customer)
  router.change("DELETE /customers/:id", delete_customer)
  router.read("GET /orders", list_orders)
  router.change("POST /orders", add_order)
  router.change("PUT /orders/:id", replace_order)
  router.change("DELETE /orders/:id", delete_order)
}

// ## Customers

data Customer is Json, Row { id: Id<Customers>, name: Text }
data NewCustomer is Json { name: Name }

fn list_customers(_: Worker, paging: Paging) -> Page<Customer> {
  db.page<Customer>(access.customers(), "id", paging.page())
}

fn add_customer(writer: Writer, edit tx: Tx, new: NewCustomer) -> Created<Customer> {
  added = tx.execute_one<Customer>(
    "insert into {access.customers_to_edit(writer)} (name) values ({new.name}) returning *"
  )
  Created(row.required(added))
}

fn delete_customer(writer: Writer, edit tx: Tx, id: Int) {
  tx.must_change("delete from {access.customers_to_edit(writer)} where id = {id}")
}

// ## Regular orders

// `pieces` counts those in the whole packs and the loose ones together.
pub data Order {
  id: Int,
  customer_id: Int,
  pack_id: Int,
  packs: Int,
  loose_pieces: Int,
  pieces: Int,
  every_days: Int,
}

pub Order is Json
pub Order is Row

pub fn orders() -> sql.Rows<Order> {
  """
    select regular_order.*, packs * pack.pieces + loose_pieces as pieces
    from {access.orders()} join {access.packs()} on pack.id = regular_order.pack_id
    """
}

fn find(edit tx: Tx, id: Int) -> Order? { tx.find<Order>(orders(), id) }

pub fn of_pack(edit tx: Tx, pack_id: Int) -> List<Order> {
  tx.all<Order>("select * from {orders()} where pack_id = {pack_id} order by id")
}

data Filter is http.Query { customer_id: Int? = none, pack_id: Int? = none }

fn list_orders(_: Worker, filter: Filter, paging: Paging) -> Page<Order> {
  var rows = orders()
  if filter.customer_id is some(id) { rows = rows.where("customer_id = {id}") }
  if filter.pack_id is some(id) { rows = rows.where("pack_id = {id}") }
  db.page<Order>(rows, "id", paging.page())
}

type Days = Int where it >= 1

// A count always comes with its pack's id. So one that was meant for a counter entry can't be
// misread after a merge, since the entry's pack is gone.
data NewOrder is Json {
  customer_id: Int,
  pack_id: Int,
  packs: Count = 0,
  loose_pieces: Count = 0,
  every_days: Days,
}

fn NewOrder.validate(self, edit tx: Tx) {
  error.check(@packs + @loose_pieces > 0, "an order needs a pack or a loose piece")
  _ = tx.find<Customer>(access.customers(), @customer_id)
    else fail error.not_found("there's no such customer")

  pack = packs.get(edit tx, @pack_id)
  if pack.is_sealed and @loose_pieces > 0 {
    fail error.conflict("a sealed pack isn't sold loose", code: "fraction_of_sealed_pack")
  }
}

fn add_order(writer: Writer, edit tx: Tx, new: NewOrder) -> Created<Order> {
  new.validate(edit tx)
  id = row.required(tx.execute_one<Int>("""
    insert into {access.orders_to_edit(writer)} (customer_id, pack_id, packs, loose_pieces, every_days)
    values ({new.customer_id}, {new.pack_id}, {new.packs}, {new.loose_pieces}, {new.every_days})
    returning id
    """))

  Created(row.required(find(edit tx, id)))
}

// An order as its sender read it. An undo and a new merge can recount one on the same pack.
data Seen { pack_id: Int, pieces: Int }
data Replacement is Json { new: Flat<NewOrder>, was: Seen? }

fn replace_order(writer: Writer, edit tx: Tx, id: Int, sent: Replacement) -> Order {
  // With `was`, it writes nothing unless this order was found with that pack and those pieces.
  claim before Db.write {
    if sent.was is some(seen) {
      any find(_, order_id) returned some(found) {
        order_id == id and found.pack_id == seen.pack_id and found.pieces == seen.pieces
      }
    }
  }

  // This comes first, since the pack that was read may be gone.
  if sent.was is some(seen) {
    present = error.found(find(edit tx, id))
    if present.pack_id != seen.pack_id or present.pieces != seen.pieces {
      fail error.conflict("the order has changed since it was read", code: "order_changed")
    }
  }

  new = sent.new.value
  new.validate(edit tx)
  tx.must_change("""
    update {access.orders_to_edit(writer)}
    set customer_id = {new.customer_id}, pack_id = {new.pack_id}, packs = {new.packs},
      loose_pieces = {new.loose_pieces}, every_days = {new.every_days}
    where id = {id}
    """)

  row.required(find(edit tx, id))
}

fn delete_order(writer: Writer, edit tx: Tx, id: Int) {
  tx.must_change("delete from {access.orders_to_edit(writer)} where id = {id}")
}
