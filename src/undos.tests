// Which rows an undo brings back, leaves and removes. Tests of what the label and the entry then
// sell at go in undo_prices.tests.
import keys
import tasks
import server/scenarios { Reply, kill, start }
import ./books { blue, mehta, shah, shampoo, single, strip, with_blue_thing }
import ./prices { Rupees }
import ./shop {
  add_entry, add_order, choices, ids, label_body, merge, owner, sizes, undo, whole_book,
}

with scenarios, Keys, keys.KeyChecks = shop.secrets()

// Returns each order's id, pack and whole packs.
fn all_orders() -> List<Text> {
  shop.lines(owner().get("/orders"), "items", ["id", "pack_id", "packs"])
}

fn correct_label(merged: Reply, body: Str) {
  expect owner().put("/labels/{merged.int_at("label.id")}", body).status() == 200
}

// ## A whole undo

fn all_that_can_be_read() -> List<Text> {
  [
    "/products",
    "/products/{shampoo}",
    "/products/{blue.id}",
    "/entries",
    "/orders",
    "/listings",
    "/scan?barcode=111",
    "/scan?barcode=222",
    "/scan?barcode=333",
  ].map(path => owner().get(path).body)
}

test "a strip that was merged as one piece is taken back, and merged again as 24" {
  with_blue_thing(_ => {
    (rows, replies) = (whole_book(), all_that_can_be_read())
    first = merge(blue, single, 1).int_at("merge_id")
    listed = owner().get("/merges?barcode=333")
    expect listed.int_at("items.size") == 1 and listed.int_at("items.0.id") == first
    expect listed.int_at("items.0.pieces") == 1 and listed.json_at("items.0.is_undone") == "false"
    expect owner().get("/merges?barcode=111").int_at("items.size") == 0

    undone = undo(first)
    expect undone.int_at("entry.id") == blue.id and ids(undone) == [[1], [1], [], []]
    expect undone.int_at("orders.0.packs") == 2 and undone.int_at("listings.0.packs") == 10
    expect whole_book() == rows and all_that_can_be_read() == replies

    expect merge(blue, single, 24).status() == 200 and all_orders() == ["1 {single} 48"]
    both = owner().get("/merges")
    expect both.int_at("items.size") == 2
    expect both.json_at("items.0.is_undone") == "true"
      and both.json_at("items.1.is_undone") == "false"

    again = undo(first)
    expect again.status() == 409 and again.text_at("code") == "already_undone"
    expect all_orders() == ["1 {single} 48"]
  })
}

test "an undo keeps an order's new days, a listing's new cost and the label's new selling price" {
  with_blue_thing(raju => {
    merged = merge(blue, strip, 15)
    expect merged.json_at("orders") == `[{"id":1,"packs":2,"loose_pieces":6,"pieces":30}]`
    expect raju.put("/orders/1", shop.order_body(shah, strip, 2, 6, every_days: 14)).status() == 200
    cheaper = shop.listing_body(mehta, merged.int_at("label.pack_id"), 10, 380)
    expect owner().put("/listings/1", cheaper).status() == 200
    correct_label(merged, label_body("333", 48, 45))

    undone = undo(1)
    expect undone.json_at("orders")
      == `[{"id":1,"customer_id":1,"pack_id":3,"packs":2,"loose_pieces":0,"pieces":2,"every_days":14}]`
    expect undone.json_at("listings")
      == `[{"id":1,"supplier_id":1,"pack_id":3,"packs":10,"pieces":10,"cost":380.00}]`
    expect choices("333") == ["blue thing 1 48.00 45.00"] and sizes(shampoo) == [1, 12]
  })
}

// ## The entry, its orders and its listings

test "an undo answers with the entry, orders and listings as their own lists showed them" {
  with_blue_thing(_ => {
    _ = add_order(shah, blue.pack_id, 5, every_days: 30)
    expect owner().put("/products/{blue.id}", `{"name":"blue strip"}`).status() == 200
    entry = owner().get("/entries").json_at("items.0")
    ordered = owner().get("/orders").json_at("items")
    listed = owner().get("/listings").json_at("items")

    expect merge(blue, strip, 15).status() == 200
    scenarios.move_clock(500h)
    expect undo(1).body
      == "\{\"entry\":{entry},\"orders\":{ordered},\"listings\":{listed},"
        + `"left_orders":[],"left_listings":[]}`
  })
}

test "an undo leaves the orders and listings that have been corrected, added or deleted" {
  with_blue_thing(raju => {
    khan = shop.add_customer("Mr Khan")
    khans = add_order(khan, blue.pack_id, 3)
    hostels = add_order(shop.add_customer("The hostel"), blue.pack_id, 5)
    expect merge(blue, single, 1).status() == 200

    expect raju.put("/orders/{khans}", shop.order_body(khan, single, 72)).status() == 200
    expect raju.delete("/orders/{hostels}").status() == 204
    new = raju.post("/orders", shop.order_body(shah, single, 2)).int_at("id")
    expect owner().put("/listings/1", shop.listing_body(mehta, single, 240, 400)).status() == 200
    listings = owner().get("/listings").body

    expect ids(undo(1)) == [[1], [], [khans], [1]]
    expect all_orders() == ["1 {blue.pack_id} 2", "{khans} {single} 72", "{new} {single} 2"]
    expect owner().get("/listings").body == listings
  })
}

test "the same pieces go back however they're counted, but not from another pack" {
  with_blue_thing(raju => {
    (khan, rao) = (shop.add_customer("Mr Khan"), shop.add_supplier("Rao"))
    _ = (add_order(shah, blue.pack_id, 2), shop.add_listing(mehta, blue.pack_id, 10, 400))
    expect merge(blue, strip, 12).status() == 200

    expect raju.put("/orders/1", shop.order_body(shah, single, 24)).status() == 200
    expect raju.put("/orders/2", shop.order_body(khan, strip, 1, loose_pieces: 12)).status() == 200
    expect owner().put("/listings/1", shop.listing_body(mehta, single, 120, 400)).status() == 200
    expect owner().put("/listings/2", shop.listing_body(rao, strip, 10, 400)).status() == 200

    undone = undo(1)
    expect ids(undone) == [[2], [2], [1], [1]]
    expect undone.json_at("orders.0")
      == `{"id":2,"customer_id":2,"pack_id":3,"packs":2,"loose_pieces":0,"pieces":2,"every_days":7}`
    expect undone.int_at("listings.0.supplier_id") == rao
  })
}

test "an undo leaves an order and a listing that a later merge has moved" {
  books.with_three_entries((a, b, _) => {
    _ = add_order(shop.add_customer("Mrs Shah"), a.pack_id, 2)
    _ = shop.add_listing(shop.add_supplier("Mehta"), a.pack_id, 10, 400)
    expect merge(a, single, 24).status() == 200
    expect owner().put("/orders/1", shop.order_body(shah, b.pack_id, 2)).status() == 200
    expect owner().put("/listings/1", shop.listing_body(mehta, b.pack_id, 10, 400)).status() == 200
    expect merge(b, single, 24).status() == 200

    expect ids(undo(1)) == [[], [], [1], [1]] and all_orders() == ["1 {single} 48"]
    expect owner().get("/listings").json_at("items")
      == `[{"id":1,"supplier_id":1,"pack_id":5,"packs":10,"pieces":240,"cost":400.00}]`

    expect ids(undo(2)) == [[1], [1], [], []] and all_orders() == ["1 {b.pack_id} 2"]
    expect owner().get("/listings").json_at("items")
      == `[{"id":1,"supplier_id":1,"pack_id":3,"packs":10,"pieces":10,"cost":400.00}]`
  })
}

test "a later merge that has been undone doesn't keep an order or a listing from going back" {
  with_blue_thing(_ => {
    (other, packed) = (add_entry("333", 48), merge(blue, single, 24).int_at("label.pack_id"))
    expect owner().put("/orders/1", shop.order_body(shah, other.pack_id, 2)).status() == 200
    expect owner().put("/listings/1", shop.listing_body(mehta, other.pack_id, 10, 400)).status()
      == 200
    expect merge(other, single, 24).status() == 200 and ids(undo(2)) == [[1], [1], [], []]

    expect owner().put("/orders/1", shop.order_body(shah, single, 48)).status() == 200
    expect owner().put("/listings/1", shop.listing_body(mehta, packed, 10, 400)).status() == 200
    expect ids(undo(1)) == [[1], [1], [], []] and all_orders() == ["1 {blue.pack_id} 2"]
  })
}

test "an undo doesn't touch a larger order from an earlier merge, which can still only be reduced" {
  with_blue_thing(_ => {
    older = add_order(shah, single, 1)
    expect shop.database_accepts("update regular_order set packs = 2000000 where id = {older}")
    expect merge(blue, single, 24).status() == 200 and undo(1).status() == 200
    expect all_orders() == ["1 {blue.pack_id} 2", "{older} {single} 2000000"]

    for (packs, status) in [(2_000_000, 400), (1_500_000, 400), (1_000_000, 200)] {
      expect owner().put("/orders/{older}", shop.order_body(shah, single, packs)).status() == status
    }
  })
}

test "a merge can be undone after its product has been deleted, and the service restarted" {
  with_blue_thing(_ => {
    waiting = owner().get("/entries").body
    expect merge(blue, single, 24).status() == 200
    for path in ["/orders/1", "/listings/1", "/products/{shampoo}"] {
      expect owner().delete(path).status() == 204
    }

    kill()
    start([])
    expect owner().get("/merges").int_at("items.size") == 1
    undone = undo(1)
    expect undone.status() == 200 and ids(undone) == [[], [], [], []]
    expect owner().get("/entries").body == waiting
    expect owner().get("/products/{shampoo}").status() == 404
  })
}

test "an entry comes back as its helper added it, and their revoked token stays revoked" {
  books.with_three_entries((_, _, _) => {
    raju = shop.add_helper("Raju")
    added = raju.post("/entries", shop.entry_body("444", 20))
    entry = shop.Entry.from_reply(added)
    expect added.int_at("helper_id") == 1 and merge(entry, single, 24).status() == 200
    expect owner().delete("/helpers/1/token").status() == 204

    scenarios.move_clock(1h)
    expect undo(1).json_at("entry") == added.body
    expect raju.get("/entries").status() == 401
  })
}

test "only the owner undoes a merge, and only once" {
  with_blue_thing(raju => {
    expect merge(blue, single, 24).status() == 200
    merged = whole_book()
    expect raju.post("/merges/1/undo", "").status() == 403 and undo(2).status() == 404
    expect whole_book() == merged

    statuses = simulate(only: [], () => tasks.map_index(2, _ => {
      reply = undo(1)
      if reply.status() != 200 { expect reply.text_at("code") == "already_undone" }
      reply.status()
    }))

    expect statuses.sorted() == [200, 409]
    expect owner().get("/entries").int_at("items.size") == 1
    expect owner().get("/merges").json_at("items.0.is_undone") == "true"
  })
}

// ## The label and the packs

test "a label that two merges share stays until both are undone" {
  (one, other, waiting) =
    each((1, 2, "blue thing 1 48.00 48.00"), (2, 1, "new thing 1 48.00 40.00"))
  with_blue_thing(_ => {
    second = add_entry("333", 48, 40)
    expect merge(blue, single, 24).status() == 200 and merge(second, single, 24).status() == 200

    expect undo(one).status() == 200 and choices("333") == ["Shampoo 24 48.00 48.00", waiting]
    expect undo(other).status() == 200
      and choices("333") == ["blue thing 1 48.00 48.00", "new thing 1 48.00 40.00"]
    expect sizes(shampoo) == [1, 12]
  })
}

test "a label whose printed price has been corrected stays, with its pack" {
  with_blue_thing(_ => {
    correct_label(merge(blue, single, 24), label_body("333", 50, 50))
    expect ids(undo(1)) == [[1], [1], [], []] and sizes(shampoo) == [1, 12, 24]
    expect choices("333") == ["Shampoo 24 50.00 50.00", "blue thing 1 48.00 48.00"]
  })
}

test "a label whose barcode has been corrected stays, and keeps its selling price to itself" {
  with_blue_thing(_ => {
    correct_label(merge(blue, single, 24), label_body("334", 48, 45))
    expect undo(1).status() == 200
    expect choices("334") == ["Shampoo 24 48.00 45.00"]
      and choices("333") == ["blue thing 1 48.00 48.00"]
  })
}

// If it's corrected back, it's as it was added, but the entry at 50 wouldn't offer its price.
test "a corrected label isn't removed by the undo of a merge that reused it" {
  (printed, stays) =
    each((Rupees(50), "Shampoo 24 50.00 45.00"), (Rupees(48), "Shampoo 24 48.00 45.00"))
  with_blue_thing(_ => {
    merged = merge(blue, single, 24)
    correct_label(merged, label_body("333", 50, 45))
    expect merge(add_entry("333", 50), single, 24).json_at("label.id") == merged.json_at("label.id")
    expect undo(1).status() == 200

    correct_label(merged, label_body("333", printed, 45))
    expect undo(2).status() == 200
    expect choices("333") == [stays, "blue thing 1 48.00 48.00", "new thing 1 50.00 50.00"]
  })
}

test "a label or a pack that the owner deleted and added again is her own" {
  with_blue_thing(_ => {
    merged = merge(add_entry("444", 48), single, 24)
    expect owner().delete("/packs/{merged.int_at("label.pack_id")}").status() == 204
    own = shop.add_pack(shampoo, 24)
    label = shop.add_label(own, "444", 48, 45)
    expect undo(1).status() == 200
      and choices("444") == ["Shampoo 24 48.00 45.00", "new thing 1 48.00 48.00"]

    expect owner().delete("/labels/{label}").status() == 204
    expect merge(blue, own, 24).status() == 200 and undo(2).status() == 200
    expect choices("333") == ["blue thing 1 48.00 48.00"] and sizes(shampoo) == [1, 12, 24]
  })
}

test "a pack that a merge added stays while anything is on it" {
  kind = each("label", "listing", "order")
  with_blue_thing(_ => {
    added = merge(blue, single, 24).int_at("label.pack_id")
    _ = match kind {
      "label" => shop.add_label(added, "444", 50, 50)
      "listing" => shop.add_listing(mehta, added, 1, 40)
      else => add_order(shah, added, 1)
    }

    expect undo(1).status() == 200 and sizes(shampoo) == [1, 12, 24]
  })
}

test "a pack that one merge added goes with the last of another's orders" {
  with_blue_thing(_ => {
    added = merge(add_entry("444", 24), single, 24).int_at("label.pack_id")
    expect merge(blue, added, 48).status() == 200
    expect undo(1).status() == 200 and sizes(shampoo) == [1, 12, 24, 48]
    expect undo(2).status() == 200 and sizes(shampoo) == [1, 12]
  })
}

test "an empty pack that a merge added goes only with the undo of one that put something on it" {
  with_blue_thing(_ => {
    first = merge(add_entry("444", 24), single, 24)
    added = first.int_at("label.pack_id")
    expect owner().delete("/labels/{first.int_at("label.id")}").status() == 204

    expect merge(add_entry("555", 48), added, 48).status() == 200
    expect undo(2).status() == 200 and sizes(shampoo) == [1, 12, 24]
    expect merge(blue, single, 24).status() == 200
    expect undo(3).status() == 200 and sizes(shampoo) == [1, 12]
  })
}

test "a pack that a merge added goes even if it may now be opened, and the next merge's is sealed" {
  books.with_three_entries((a, _, _) => {
    added = merge(a, single, 24, selling: 45).int_at("label.pack_id")
    expect owner().put("/packs/{added}", `{"is_sealed":false}`).status() == 200
    expect owner().get("/scan?barcode=333").json_at("choices.0.loose_piece_price") == "1.87"

    expect undo(1).status() == 200 and sizes(shampoo) == [1]
    expect choices("333") == ["A 1 48.00 46.00", "B 1 48.00 47.00", "C 1 48.00 44.00"]

    expect merge(a, single, 24).status() == 200 and choices("333")[0] == "Shampoo 24 48.00 46.00"
    scanned = owner().get("/scan?barcode=333")
    expect scanned.json_at("choices.0.is_sealed") == "true"
    expect not scanned.contains("loose_piece_price")
  })
}

// ## Any merges, undone in any order

type Few = Int where 0 <= it <= 3

// There are few barcodes, prices and sizes, so that merges often share a label or a pack. `into`
// counts back from the largest of Shampoo's packs, which is usually one that a merge has added. An
// entry has three orders and three listings, less those that are `skipped`.
data Drawn {
  is_known: Bool,
  discount: Few,
  given: Few?,
  skipped: Few,
  into: Few,
  size: Few,
  undone_at: Few,
}

type DrawnMerges = List<Drawn> where it.size <= 5

test "undoing merges in any order leaves every row of the book as it was" (drawn: DrawnMerges) {
  set_time_limit(5m)
  with_blue_thing(_ => {
    entries = drawn.map(one => {
      (barcode, printed) = if one.is_known { ("222", 30) } else { ("333", 48) }
      entry = add_entry(barcode, Rupees(printed), Rupees(printed - one.discount))
      for count in one.skipped..3 {
        _ = add_order(shah, entry.pack_id, count + 1)
        _ = shop.add_listing(mehta, entry.pack_id, count + 1, 200)
      }

      entry
    })

    before = whole_book()
    var made: List<(Int, Int)> = [(1, merge(blue, single, 24).int_at("merge_id"))]
    for i, one in drawn {
      shown = owner().get("/products/{shampoo}")
      pack_id = shown.int_at("packs.{max(shown.int_at("packs.size") - 1 - one.into, 0)}.id")
      merged = merge(
        entries[i],
        pack_id,
        [48, 24, 12, 15][one.size],
        one.given.map(less => Rupees(30 - less)),
      )
      if merged.status() == 200 {
        made.push((one.undone_at, merged.int_at("merge_id")))
      } else {
        expect merged.text_at("code") == "fraction_of_sealed_pack"
      }
    }

    for (_, id) in made.sorted() { expect undo(id).status() == 200 }
    expect whole_book() == before
  })
}

// ## Races and failures

test "two merges that share a label and a pack can be undone at once" {
  with_blue_thing(_ => {
    second = add_entry("333", 48, 40)
    before = whole_book()
    expect merge(blue, single, 24).status() == 200 and merge(second, single, 24).status() == 200
    expect simulate(only: [], () => tasks.map_index(2, i => undo(1 + i).status())) == [200, 200]
    expect whole_book() == before
  })
}

test "an undo doesn't take away the label that another merge is reusing just then" {
  with_blue_thing(_ => {
    second = add_entry("333", 48)
    expect merge(blue, single, 24).status() == 200
    statuses = simulate(only: [], () => tasks.map_index(2, i => {
      if i == 0 { undo(1).status() } else { merge(second, single, 24).status() }
    }))

    expect statuses == [200, 200]
      and choices("333") == ["Shampoo 24 48.00 48.00", "blue thing 1 48.00 48.00"]
  })
}

test "a correction that races an undo is never overwritten" {
  with_blue_thing(raju => {
    label = merge(blue, single, 24).int_at("label.id")
    statuses = simulate(only: [], () => tasks.map_index(3, i => match i {
      0 => undo(1).status()
      1 => raju.put("/orders/1", shop.order_body(shah, single, 72)).status()
      else => owner().put("/labels/{label}", label_body("333", 48, 45)).status()
    }))

    expect statuses is [200, 200, 200 | 404] and all_orders() == ["1 {single} 72"]
    expect choices("333")
      == [if statuses[2] == 200 { "blue thing 1 48.00 45.00" } else { "blue thing 1 48.00 48.00" }]
  })
}

test "what's added to a pack just as an undo would remove it is kept, or else turned away" {
  is_order = each(true, false)
  with_blue_thing(raju => {
    added = merge(blue, single, 24).int_at("label.pack_id")
    statuses = simulate(only: [], () => tasks.map_index(2, i => {
      if i == 0 { return undo(1).status() }
      if is_order {
        return raju.post("/orders", shop.order_body(shah, added, 1)).status()
      }

      owner().post("/packs/{added}/labels", label_body("444", 50, 50)).status()
    }))

    expect statuses is [200, 201 | 404] and sizes(shampoo).has(24) == (statuses[1] == 201)
    is_saved = all_orders().size == 2 or owner().get("/scan?barcode=444").status() == 200
    expect is_saved == (statuses[1] == 201)
  })
}

test "whatever fails, an undo happens whole or not at all, and a retry gets its answer" {
  set_time_limit(5m)
  with_blue_thing(_ => {
    before = whole_book()
    expect merge(blue, single, 24).status() == 200
    merged = whole_book()
    retrying = owner().with_header("idempotency-key", "k")

    _ = simulate(() => retrying.post("/merges/1/undo", ""))
    after = whole_book()
    expect after == before or after == merged
    expect ids(retrying.post("/merges/1/undo", "")) == [[1], [1], [], []]
    expect whole_book() == before
  })
}
