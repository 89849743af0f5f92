import keys
import tasks
import server/scenarios { Reply, TestClient, kill, start }
import ./shop { add_order, merge, owner, undo, whole_book, with_server }

with scenarios, Keys, keys.KeyChecks = shop.secrets()

// The ids in the book that `with_book` starts from. The entry's order and its listing are both 1.
const shampoo = 1
const single = 1
const strip = 2
const blue = shop.Entry { id: 2, pack_id: 3 }
const shah = 1
const mehta = 1

// Shampoo has a sealed single, and a strip of 12 that may be opened. A helper, whom the scene is
// given, has entered "blue thing". It has a listing of 10, and Mrs Shah's order for 2.
fn with_book(scene: fn(TestClient)) {
  with_server(() => {
    expect shop.add_product("Shampoo") == shampoo
    expect shop.add_pack(shampoo, 1) == single and shop.add_pack(shampoo, 12, false) == strip
    _ = (shop.add_label(single, "111", 2, 2), shop.add_label(strip, "222", 30, 28))

    raju = shop.add_helper("Raju")
    added = raju.post("/entries", `{"name":"blue thing","barcode":"333","printed_price":48}`)
    expect added.int_at("id") == blue.id and added.int_at("pack_id") == blue.pack_id
    _ = shop.add_listing(shop.add_supplier("Mehta"), blue.pack_id, 10, 400)
    _ = add_order(shop.add_customer("Mrs Shah"), blue.pack_id, 2)
    scene(raju)
  })
}

// Returns the ids in an undo's `orders`, `listings`, `left_orders` and `left_listings`.
fn ids(undone: Reply) -> List<List<Int>> {
  [("orders", ".id"), ("listings", ".id"), ("left_orders", ""), ("left_listings", "")].map(
    ((list, field)) => List.filled_by(
      undone.int_at("{list}.size"),
      i => undone.int_at("{list}.{i}{field}"),
    )
  )
}

// Returns each order's id, pack and whole packs.
fn all_orders() -> List<(Int, Int, Int)> {
  listed = owner().get("/orders")
  List.filled_by(
    listed.int_at("items.size"),
    i => (
      listed.int_at("items.{i}.id"),
      listed.int_at("items.{i}.pack_id"),
      listed.int_at("items.{i}.packs"),
    ),
  )
}

// ## The entry, its orders and its listings

test "an undo answers with the entry, orders and listings as their own lists showed them" {
  with_book(_ => {
    _ = add_order(shah, blue.pack_id, 5, every_days: 30)
    expect owner().put("/products/{blue.id}", `{"name":"blue strip"}`).status() == 200
    entry = owner().get("/entries").json_at("items.0")
    ordered = owner().get("/orders").json_at("items")
    listed = owner().get("/listings").json_at("items")

    expect merge(blue, strip, 15).status() == 200
    scenarios.move_clock(500h)
    expect undo(1).body
      == "\{\"entry\":{entry},\"orders\":{ordered},\"listings\":{listed},"
        + `"left_orders":[],"left_listings":[]}`
  })
}

test "an undo leaves the orders and listings that have been corrected, added or deleted" {
  with_book(raju => {
    khan = shop.add_customer("Mr Khan")
    khans = add_order(khan, blue.pack_id, 3)
    hostels = add_order(shop.add_customer("The hostel"), blue.pack_id, 5)
    expect merge(blue, single, 1).status() == 200

    expect raju.put("/orders/{khans}", shop.order_body(khan, single, 72)).status() == 200
    expect raju.delete("/orders/{hostels}").status() == 204
    new = raju.post("/orders", shop.order_body(shah, single, 2)).int_at("id")
    expect owner().put("/listings/1", shop.listing_body(mehta, single, 240, 400)).status() == 200
    listings = owner().get("/listings").body

    expect ids(undo(1)) == [[1], [], [khans], [1]]
    expect all_orders() == [(1, blue.pack_id, 2), (khans, single, 72), (new, single, 2)]
    expect owner().get("/listings").body == listings
  })
}

test "the same pieces go back however they're counted, but not from another pack" {
  with_book(raju => {
    (khan, rao) = (shop.add_customer("Mr Khan"), shop.add_supplier("Rao"))
    _ = (add_order(shah, blue.pack_id, 2), shop.add_listing(mehta, blue.pack_id, 10, 400))
    expect merge(blue, strip, 12).status() == 200

    expect raju.put("/orders/1", shop.order_body(shah, single, 24)).status() == 200
    expect raju.put("/orders/2", shop.order_body(khan, strip, 1, loose_pieces: 12)).status() == 200
    expect owner().put("/listings/1", shop.listing_body(mehta, single, 120, 400)).status() == 200
    expect owner().put("/listings/2", shop.listing_body(rao, strip, 10, 400)).status() == 200

    undone = undo(1)
    expect ids(undone) == [[2], [2], [1], [1]]
    expect undone.json_at("orders.0")
      == `{"id":2,"customer_id":2,"pack_id":3,"packs":2,"loose_pieces":0,"pieces":2,"every_days":7}`
    expect undone.int_at("listings.0.supplier_id") == rao
  })
}

test "an undo doesn't touch a larger order from an earlier merge, which can still only be reduced" {
  with_book(_ => {
    older = add_order(shah, single, 1)
    expect shop.database_accepts("update regular_order set packs = 2000000 where id = {older}")
    expect merge(blue, single, 24).status() == 200 and undo(1).status() == 200
    expect all_orders() == [(1, blue.pack_id, 2), (older, single, 2_000_000)]

    for (packs, status) in [(2_000_000, 400), (1_500_000, 400), (1_000_000, 200)] {
      expect owner().put("/orders/{older}", shop.order_body(shah, single, packs)).status() == status
    }
  })
}

test "a merge can be undone after its product has been deleted, and the service restarted" {
  with_book(_ => {
    waiting = owner().get("/entries").body
    expect merge(blue, single, 24).status() == 200
    for path in ["/orders/1", "/listings/1", "/products/{shampoo}"] {
      expect owner().delete(path).status() == 204
    }

    kill()
    start([])
    expect owner().get("/merges").int_at("items.size") == 1
    undone = undo(1)
    expect undone.status() == 200 and ids(undone) == [[], [], [], []]
    expect owner().get("/entries").body == waiting
    expect owner().get("/products/{shampoo}").status() == 404
  })
}

test "only the owner undoes a merge, and only once" {
  with_book(raju => {
    expect merge(blue, single, 24).status() == 200
    merged = whole_book()
    expect raju.post("/merges/1/undo", "").status() == 403 and undo(2).status() == 404
    expect whole_book() == merged

    statuses = simulate(only: [], () => tasks.map_index(2, _ => {
      reply = undo(1)
      if reply.status() != 200 { expect reply.text_at("code") == "already_undone" }
      reply.status()
    }))

    expect statuses.sorted() == [200, 409]
    expect owner().get("/entries").int_at("items.size") == 1
    expect owner().get("/merges").json_at("items.0.is_undone") == "true"
  })
}
