import keys
import tasks
import server/scenarios { TestClient }
import ./books { blue, single, strip, with_blue_thing, with_shampoo }
import ./counting { Count }
import ./prices { Rupees }
import ./shop {
  add_entry, add_label, add_order, add_pack, add_product, choices, owner, whole_book, with_server,
}

with scenarios, Keys, keys.KeyChecks = shop.secrets()

// Returns an order's pack, whole packs, loose pieces and total.
fn counts(index: Int) -> List<Int> {
  listed = owner().get("/orders")
  ["pack_id", "packs", "loose_pieces", "pieces"].map(name => listed.int_at("items.{index}.{name}"))
}

test "the entry turns out to be a strip of twelve sachets" {
  with_server(() => {
    (dozen, entry) = (add_pack(add_product("Shampoo"), 12), add_entry("890", 24))
    _ = add_order(shop.add_customer("Mrs Shah"), entry.pack_id, 2)
    _ = shop.add_listing(shop.add_supplier("Mehta"), entry.pack_id, 10, 199.99)

    merged = shop.merge(entry, dozen, 12)
    expect merged.json_at("orders") == `[{"id":1,"packs":2,"loose_pieces":0,"pieces":24}]`
    expect merged.json_at("listings")
      == `[{"id":1,"supplier_id":1,"pack_id":1,"packs":10,"pieces":120,"cost":199.99}]`
    expect counts(0) == [dozen, 2, 0, 24]

    scanned = owner().get("/scan?barcode=890")
    expect scanned.int_at("choices.size") == 1 and scanned.text_at("choices.0.name") == "Shampoo"
    expect scanned.int_at("choices.0.pack_id") == dozen
    expect scanned.json_at("suppliers.0.listing") == merged.json_at("listings.0")
    expect owner().get("/entries").int_at("items.size") == 0
  })
}

test "a strip that's folded into the single sachet still scans as a strip" {
  with_server(() => {
    (sachet, entry) = (add_pack(add_product("Shampoo"), 1), add_entry("890", 24))
    shah = shop.add_customer("Mrs Shah")
    _ = (add_order(shah, entry.pack_id, 2), add_order(shah, sachet, 5))
    _ = shop.add_listing(shop.add_supplier("Mehta"), entry.pack_id, 10, 200)

    expect shop.merge(entry, sachet, 12).status() == 200
    expect counts(0) == [sachet, 24, 0, 24] and counts(1) == [sachet, 5, 0, 5]

    scanned = owner().get("/scan?barcode=890")
    expect scanned.int_at("choices.0.pieces") == 12
      and scanned.json_at("choices.0.is_sealed") == "true"
    expect scanned.int_at("suppliers.0.listing.pieces") == 120
  })
}

test "an old product with a new printed price keeps both prices" {
  with_server(() => {
    bar = add_pack(add_product("Soap"), 1)
    _ = add_label(bar, "890", 35, 34)
    expect shop.merge(add_entry("890", 38), bar, 1).json_at("label.selling_price") == "38.00"

    // This one only repeats a label, whose selling price stands.
    expect shop.merge(add_entry("890", 35), bar, 1).json_at("label.selling_price") == "34.00"

    scanned = owner().get("/scan?barcode=890")
    expect scanned.json_at("must_choose") == "true" and scanned.int_at("choices.size") == 2
    expect scanned.json_at("choices.0.printed_price") == "35.00"
    expect scanned.json_at("choices.1.printed_price") == "38.00"
  })
}

test "an entry's discount goes with it, unless the pack has that label already" {
  with_server(() => {
    bar = add_pack(add_product("Soap"), 1)
    expect shop.merge(add_entry("890", 38, 36.50), bar, 1).json_at("label.selling_price") == "36.50"
    expect shop.merge(add_entry("890", 38, 30), bar, 1).json_at("label.selling_price") == "36.50"
    expect shop.merge(add_entry("890", 38, 0), bar, 4).json_at("label.selling_price") == "0.00"

    scanned = owner().get("/scan?barcode=890")
    expect scanned.int_at("choices.size") == 2
    expect scanned.json_at("choices.0.selling_price") == "36.50"
    expect scanned.json_at("choices.1.selling_price") == "0.00"
  })
}

test "each order keeps its customer and its days, and each listing its supplier and its cost" {
  with_server(() => {
    (sachet, entry) = (add_pack(add_product("Shampoo"), 1), add_entry("890", 24))
    (shah, rao) = (shop.add_customer("Mrs Shah"), shop.add_customer("Mr Rao"))
    (mehta, khan) = (shop.add_supplier("Mehta"), shop.add_supplier("Khan"))
    _ = add_order(rao, entry.pack_id, 2, every_days: 30)
    _ = add_order(shah, entry.pack_id, 1, every_days: 3)
    _ = shop.add_listing(khan, entry.pack_id, 10, 199.99)
    _ = shop.add_listing(mehta, entry.pack_id, 3, 63)

    expect shop.merge(entry, sachet, 12).status() == 200
    expect owner().get("/orders").json_at("items")
      == `[{"id":1,"customer_id":2,"pack_id":1,"packs":24,"loose_pieces":0,"pieces":24,"every_days":30},`
        + `{"id":2,"customer_id":1,"pack_id":1,"packs":12,"loose_pieces":0,"pieces":12,"every_days":3}]`
    expect owner().get("/listings").json_at("items")
      == `[{"id":1,"supplier_id":2,"pack_id":3,"packs":10,"pieces":120,"cost":199.99},`
        + `{"id":2,"supplier_id":1,"pack_id":3,"packs":3,"pieces":36,"cost":63.00}]`
  })
}

test "a merge that needs a fraction of a sealed pack is refused, and changes nothing" {
  with_server(() => {
    (dozen, entry) = (add_pack(add_product("Shampoo"), 12), add_entry("890", 2))
    for count in [24, 30] {
      _ = add_order(shop.add_customer("Someone"), entry.pack_id, count)
    }

    _ = shop.add_listing(shop.add_supplier("Mehta"), entry.pack_id, 100, 160)
    before = whole_book()

    refused = shop.merge(entry, dozen, 1)
    expect refused.status() == 409 and refused.text_at("code") == "fraction_of_sealed_pack"
    expect refused.contains("order 2 is for 30 pieces")
    expect shop.preview(entry, dozen, 1).body == refused.body
    expect whole_book() == before

    expect owner().put("/packs/{dozen}", `{"is_sealed":false}`).status() == 200
    expect shop.merge(entry, dozen, 1).status() == 200
    expect counts(0) == [dozen, 2, 0, 24] and counts(1) == [dozen, 2, 6, 30]
  })
}

test "a merge that would leave an order of over a million packs is refused, and changes nothing" {
  with_server(() => {
    (sachet, entry) = (add_pack(add_product("Shampoo"), 1), add_entry("333", 48))
    shah = shop.add_customer("Mrs Shah")
    order = add_order(shah, entry.pack_id, 2_000)
    before = whole_book()

    shown = shop.preview(entry, sachet, 1_000)
    refused = shop.merge(entry, sachet, 1_000)
    expect refused.status() == 409 and refused.text_at("code") == "too_many_packs"
    expect refused.contains("order 1 would come to 2000000 packs")
    expect shown.status() == 409 and shown.body == refused.body
    expect whole_book() == before

    expect shop.merge(entry, sachet, 500).status() == 200
    expect counts(0) == [sachet, 1_000_000, 0, 1_000_000]
    fortnightly = shop.order_body(shah, sachet, 1_000_000, every_days: 14)
    expect owner().put("/orders/{order}", fortnightly).status() == 200
  })
}

test "a million packs may have loose pieces besides" {
  with_server(() => {
    dozen = add_pack(add_product("Shampoo"), 12, is_sealed: false)
    (entry, shah) = (add_entry("333", 48), shop.add_customer("Mrs Shah"))
    order = add_order(shah, entry.pack_id, 923_077)

    refused = shop.merge(entry, dozen, 14)
    expect refused.status() == 409 and refused.text_at("code") == "too_many_packs"
    expect shop.merge(entry, dozen, 13).status() == 200
    expect counts(0) == [dozen, 1_000_000, 1, 12_000_001]
    expect owner().put("/orders/{order}", shop.order_body(shah, dozen, 1_000_000, 1)).status()
      == 200
  })
}

// Returns the code of the 409 that both the preview and the merge get.
fn conflict(entry: shop.Entry, pack_id: Int, pieces: Int, selling: Rupees? = none) -> Text {
  shown = shop.preview(entry, pack_id, pieces, selling)
  refused = shop.merge(entry, pack_id, pieces, selling)
  expect shown.status() == 409 and refused.status() == 409 and shown.body == refused.body
  refused.text_at("code")
}

test "a fraction of a sealed pack is the refusal, even if an earlier order has too many packs" {
  with_server(() => {
    (five, entry) = (add_pack(add_product("Shampoo"), 5), add_entry("333", 48))
    shah = shop.add_customer("Mrs Shah")
    _ = add_order(shah, entry.pack_id, 10_000)
    later = add_order(shah, entry.pack_id, 1)

    expect conflict(entry, five, 1_001) == "fraction_of_sealed_pack"
    expect owner().delete("/orders/{later}").status() == 204
    expect conflict(entry, five, 1_001) == "too_many_packs"
  })
}

test "a larger order from an earlier merge stays as it is, and can be read, reduced and deleted" {
  with_server(() => {
    (sachet, entry) = (add_pack(add_product("Shampoo"), 1), add_entry("333", 48))
    shah = shop.add_customer("Mrs Shah")
    _ = (add_order(shah, sachet, 1), add_order(shah, sachet, 1))
    expect shop.database_accepts("update regular_order set packs = 2000000")

    _ = add_order(shah, entry.pack_id, 2)
    expect shop.merge(entry, sachet, 12).status() == 200
    expect owner().put("/packs/{sachet}", `{"is_sealed":false}`).status() == 200
    expect counts(0) == [sachet, 2_000_000, 0, 2_000_000]

    expect owner().put("/orders/1", shop.order_body(shah, sachet, 1_000_001)).status() == 400
    expect owner().put("/orders/1", shop.order_body(shah, sachet, 2_000)).int_at("packs") == 2_000
    expect owner().delete("/orders/2").status() == 204
  })
}

type OrderSize = Count where it >= 1

test "after any merge, an order can be sent back as it is" (
  count: OrderSize,
  pieces_each: PackSize,
  size: PackSize,
  is_sealed: Bool,
) {
  set_time_limit(5m)
  with_server(() => {
    (pack, entry) = (add_pack(add_product("Shampoo"), size, is_sealed), add_entry("890", 24))
    shah = shop.add_customer("Mrs Shah")
    order = add_order(shah, entry.pack_id, count)
    expect shop.merge(entry, pack, pieces_each).status() is 200 | 409

    saved = owner().get("/orders").json_at("items.0")
    [pack_id, packs, loose_pieces, _] = counts(0) else panic("an order has four counts")
    sent_back = owner().put("/orders/{order}", shop.order_body(shah, pack_id, packs, loose_pieces))
    expect sent_back.body == saved
  })
}

test "a preview shows the orders as the merge will leave them, and changes nothing" {
  with_server(() => {
    (box, entry) = (add_pack(add_product("Shampoo"), 48), add_entry("890", 24))
    _ = add_order(shop.add_customer("The hostel"), entry.pack_id, 8)
    before = whole_book()

    shown = shop.preview(entry, box, 12).json_at("orders")
    expect shown == `[{"id":1,"packs":2,"loose_pieces":0,"pieces":96}]` and whole_book() == before
    expect shop.merge(entry, box, 12).json_at("orders") == shown
  })
}

test "only a counter entry is merged, only into a real pack, and only once" {
  with_server(() => {
    (dozen, entry) = (add_pack(add_product("Shampoo"), 12), add_entry("890", 24))
    _ = add_label(dozen, "891", 24, 24)
    expect owner().post("/entries/1/merge", shop.merge_body(dozen, 12)).status() == 404
    expect shop.merge(entry, 99, 12).status() == 404
    expect shop.merge(entry, dozen, 0).status() == 400
    for pack_id in [entry.pack_id, add_entry("892", 24).pack_id] {
      expect shop.merge(entry, pack_id, 1).text_at("code") == "into_counter_entry"
    }

    expect shop.merge(entry, dozen, 12).status() == 200
    expect shop.merge(entry, dozen, 12).status() == 404
  })
}

// ## Previews

test "a preview shows a helper's price of 0, so the owner can correct it before she merges" {
  with_shampoo(() => {
    raju = shop.add_helper("Raju")
    added = raju.post("/entries", shop.entry_body("222", 32, 0))
    entry = shop.Entry.from_reply(added)

    expect shop.preview(entry, strip, 12).body
      == `{"pack":{"pieces":12,"is_sealed":false,"is_new":false},`
        + `"label":{"barcode":"222","printed_price":32.00,"selling_price":0.00,"is_new":true},`
        + `"listings":[],"orders":[]}`
    expect owner().get("/entries").json_at("items.0") == added.body
    expect raju.get("/entries/{entry.id}/merge?pack_id={strip}&pieces=12").status() == 403

    expect owner().put("/labels/3", shop.label_body("222", 32, 31)).status() == 200
    expect shop.preview(entry, strip, 12).json_at("label.selling_price") == "31.00"
    expect shop.merge(entry, strip, 12).status() == 200

    scanned = owner().get("/scan?barcode=222")
    expect scanned.json_at("must_choose") == "true" and scanned.int_at("choices.size") == 2
    for i, price in ["28.00", "31.00"] {
      expect scanned.int_at("choices.{i}.pack_id") == strip
      expect scanned.json_at("choices.{i}.selling_price") == price
    }
  })
}

test "a preview shows the pack's own selling price if it has that label already" {
  with_shampoo(() => {
    entry = add_entry("222", 30, 5)
    own = `{"barcode":"222","printed_price":30.00,"selling_price":28.00,"is_new":false}`
    expect shop.preview(entry, strip, 12).json_at("label") == own

    // What counts is the pack of the entry's size, and not the chosen one.
    expect shop.preview(entry, single, 12).json_at("label") == own
    expect shop.preview(entry, strip, 1).json_at("label")
      == `{"barcode":"222","printed_price":30.00,"selling_price":5.00,"is_new":true}`

    expect shop.merge(entry, strip, 12).status() == 200
    scanned = owner().get("/scan?barcode=222")
    expect scanned.int_at("choices.size") == 1
    expect scanned.json_at("choices.0.selling_price") == "28.00"
  })
}

test "a preview shows a pack that the merge would add, and doesn't add it" {
  with_blue_thing(_ => {
    before = whole_book()

    expect shop.preview(blue, single, 24).body
      == `{"pack":{"pieces":24,"is_sealed":true,"is_new":true},`
        + `"label":{"barcode":"333","printed_price":48.00,"selling_price":48.00,"is_new":true},`
        + `"listings":[{"id":1,"supplier_id":1,"packs":10,"pieces":240,"cost":400.00}],`
        + `"orders":[{"id":1,"packs":48,"loose_pieces":0,"pieces":48}]}`
    expect whole_book() == before

    expect shop.merge(blue, single, 24).body
      == `{"merge_id":1,"label":{"id":4,"pack_id":4,"barcode":"333","printed_price":48.00,"selling_price":48.00},`
        + `"listings":[{"id":1,"supplier_id":1,"pack_id":4,"packs":10,"pieces":240,"cost":400.00}],`
        + `"orders":[{"id":1,"packs":48,"loose_pieces":0,"pieces":48}]}`
    shampoo = owner().get("/products/1")
    expect shampoo.int_at("packs.size") == 3
    expect shampoo.json_at("packs.2") == `{"id":4,"product_id":1,"pieces":24,"is_sealed":true}`
    expect counts(0) == [single, 48, 0, 48]
  })
}

test "a preview's listings are in order of id, even after one has been corrected" {
  with_shampoo(() => {
    (entry, mehta) = (add_entry("333", 48), shop.add_supplier("Mehta"))
    for pack_id in [strip, entry.pack_id, strip] { _ = shop.add_listing(mehta, pack_id, 1, 20) }
    expect owner().put("/listings/1", shop.listing_body(mehta, entry.pack_id, 3, 55)).status()
      == 200

    expect shop.preview(entry, strip, 12).json_at("listings")
      == `[{"id":1,"supplier_id":1,"packs":3,"pieces":36,"cost":55.00},`
        + `{"id":2,"supplier_id":1,"packs":1,"pieces":12,"cost":20.00}]`
  })
}

// ## A price that's given with the merge

// The helper has typed 4 for the blue thing, which is printed at 48. The strip has a second label.
fn with_mistyped_price(scene: fn(TestClient)) {
  with_blue_thing(selling: 4, raju => {
    _ = add_label(strip, "222", 32, 31)
    scene(raju)
  })
}

test "a label that a merge adds sells at the given price" {
  with_mistyped_price(_ => {
    expect shop.preview(blue, single, 24, selling: 45).json_at("label")
      == `{"barcode":"333","printed_price":48.00,"selling_price":45.00,"is_new":true}`
    expect choices("333") == ["blue thing 1 48.00 4.00"]

    expect shop.merge(blue, single, 24, selling: 45).body
      == `{"merge_id":1,"label":{"id":5,"pack_id":4,"barcode":"333","printed_price":48.00,"selling_price":45.00},`
        + `"listings":[{"id":1,"supplier_id":1,"pack_id":4,"packs":10,"pieces":240,"cost":400.00}],`
        + `"orders":[{"id":1,"packs":48,"loose_pieces":0,"pieces":48}]}`
    expect choices("333") == ["Shampoo 24 48.00 45.00"] and counts(0) == [single, 48, 0, 48]
    expect choices("111") == ["Shampoo 1 2.00 2.00"]
  })
}

test "a price that's left out or null isn't given, but one of 0 is" {
  (field, sells_at) =
    each(("", "4.00"), (`,"selling_price":null`, "4.00"), (`,"selling_price":0`, "0.00"))
  with_mistyped_price(_ => {
    merged =
      owner().post("/entries/{blue.id}/merge", "\{\"pack_id\":{single},\"pieces\":24{field}}")
    expect merged.json_at("label.selling_price") == sells_at
    expect choices("333") == ["Shampoo 24 48.00 {sells_at}"]
  })
}

test "a label that a merge reuses keeps its id, and takes any given price" {
  (given, sells_at, loose) = each((some(Rupees(25)), "25.00", "2.08"), (none, "28.00", "2.33"))
  with_mistyped_price(_ => {
    label_id = owner().get("/scan?barcode=222").int_at("choices.0.label_id")
    entry = add_entry("222", 30, 5)
    shown = shop.preview(entry, strip, 12, given)
    expect shown.json_at("label.is_new") == "false"
      and shown.json_at("label.selling_price") == sells_at
    expect shop.merge(entry, strip, 12, given).json_at("label.selling_price") == sells_at

    scanned = owner().get("/scan?barcode=222")
    expect scanned.json_at("must_choose") == "true"
      and scanned.int_at("choices.0.label_id") == label_id
    expect scanned.json_at("choices.0.loose_piece_price") == loose
    expect choices("222") == ["Shampoo 12 30.00 {sells_at}", "Shampoo 12 32.00 31.00"]
  })
}

test "the given price is for the thing that was scanned, and not for the pack that gets the orders" {
  with_mistyped_price(_ => {
    expect shop.merge(blue, strip, 15, selling: 44.50).status() == 200
    expect choices("333") == ["Shampoo 15 48.00 44.50"] and counts(0) == [strip, 2, 6, 30]
    expect choices("222") == ["Shampoo 12 30.00 28.00", "Shampoo 12 32.00 31.00"]
  })
}

test "a refused merge changes no price" {
  with_mistyped_price(_ => {
    (box, entry) = (add_pack(1, 144), add_entry("222", 30, 5))
    _ = add_order(1, entry.pack_id, 1)
    expect conflict(entry, box, 12, selling: 25) == "fraction_of_sealed_pack"
    expect choices("222")
      == ["Shampoo 12 30.00 28.00", "Shampoo 12 32.00 31.00", "new thing 1 30.00 5.00"]
  })
}

test "a given price has to be an amount, and only the owner gives one" {
  with_mistyped_price(raju => {
    path = "/entries/{blue.id}/merge"
    for (caller, price, status) in [
      (owner(), "-1", 400),
      (owner(), "45.005", 400),
      (owner(), `"cheap"`, 400),
      (owner(), `""`, 400),
      (owner(), "true", 400),
      (raju, "45", 403),
    ] {
      shown = caller.get("{path}?pack_id={single}&pieces=24&selling_price={price.replace(`"`, "")}")
      merged = caller.post(path, "\{\"pack_id\":{single},\"pieces\":24,\"selling_price\":{price}}")
      expect shown.status() == status and merged.status() == status
    }

    expect choices("333") == ["blue thing 1 48.00 4.00"]
    expect owner().get("/merges").json_at("items") == "[]"
  })
}

test "a preview takes a price however the merge may spell it" {
  price = each("44.5", "44.500", "4.45e1")
  with_mistyped_price(_ => {
    path = "/entries/{blue.id}/merge"
    shown = owner().get("{path}?pack_id={single}&pieces=24&selling_price={price}")
    merged = owner().post(path, "\{\"pack_id\":{single},\"pieces\":24,\"selling_price\":{price}}")
    for reply in [shown, merged] { expect reply.json_at("label.selling_price") == "44.50" }
  })
}

test "a given price may equal the printed price, but not exceed it" {
  printed = Rupees(each(30, 48))  // The strip has a label at 30, and none at 48.
  with_mistyped_price(_ => {
    entry = add_entry("222", printed, 5)
    before = whole_book()
    refused = shop.merge(entry, strip, 12, selling: printed + 0.01)
    expect refused.status() == 400 and refused.text_at("code") == "above_printed_price"
    expect shop.preview(entry, strip, 12, selling: printed + 0.01).body == refused.body
    expect whole_book() == before and owner().get("/merges").json_at("items") == "[]"

    expect shop.merge(entry, strip, 12, selling: printed).status() == 200
    expect choices("222").has("Shampoo 12 {printed} {printed}")
  })
}

// ## Races and failures

test "an order that's taken during a merge is converted, or else turned away" {
  with_server(() => {
    (sachet, entry) = (add_pack(add_product("Shampoo"), 1), add_entry("890", 24))
    (raju, shah) = (shop.add_helper("Raju"), shop.add_customer("Mrs Shah"))
    first = add_order(shah, entry.pack_id, 2)
    statuses = simulate(only: [], () => tasks.map_index(3, i => match i {
      0 => shop.merge(entry, sachet, 12).status()
      1 => raju.put("/orders/{first}", shop.order_body(shah, entry.pack_id, 3)).status()
      else => raju.post("/orders", shop.order_body(shah, entry.pack_id, 5)).status()
    }))

    expect statuses is [200, 200 | 404, 201 | 404]
    pieces = if statuses[1] == 200 { 36 } else { 24 }
    expect counts(0) == [sachet, pieces, 0, pieces]
    expect owner().get("/orders").int_at("items.size") == if statuses[2] == 201 { 2 } else { 1 }
    if statuses[2] == 201 { expect counts(1) == [sachet, 60, 0, 60] }
  })
}

test "of two merges of one entry at once, only one happens" {
  with_server(() => {
    (sachet, entry) = (add_pack(add_product("Shampoo"), 1), add_entry("890", 24))
    _ = add_order(shop.add_customer("Mrs Shah"), entry.pack_id, 2)
    sizes = [12, 16]
    statuses = simulate(only: [], () => {
      tasks.map_index(2, i => shop.merge(entry, sachet, sizes[i]).status())
    })

    expect statuses.sorted() == [200, 404]
    size = if statuses[0] == 200 { sizes[0] } else { sizes[1] }
    expect counts(0) == [sachet, 2 * size, 0, 2 * size]
    scanned = owner().get("/scan?barcode=890")
    expect scanned.int_at("choices.size") == 1 and scanned.int_at("choices.0.pieces") == size
  })
}

test "when a pack is sealed just as a merge would open it, only one of those happens" {
  with_server(() => {
    (tray, entry) = (add_pack(add_product("Eggs"), 30, is_sealed: false), add_entry("EGG", 7))
    _ = add_order(shop.add_customer("Mrs Shah"), entry.pack_id, 6)
    statuses = simulate(only: [], () => tasks.map_index(2, i => {
      if i == 0 { return shop.merge(entry, tray, 1).status() }
      owner().put("/packs/{tray}", `{"is_sealed":true}`).status()
    }))

    expect statuses.sorted() == [200, 409]
    expect counts(0) == if statuses[0] == 200 { [tray, 0, 6, 6] } else { [entry.pack_id, 6, 0, 6] }
  })
}

test "whatever fails, a merge that's retried is done once and in full" {
  set_time_limit(5m)
  with_server(() => {
    (sachet, entry) = (add_pack(add_product("Shampoo"), 1), add_entry("890", 24))
    _ = add_order(shop.add_customer("Mrs Shah"), entry.pack_id, 2)
    _ = shop.add_listing(shop.add_supplier("Mehta"), entry.pack_id, 10, 200)
    retrying = owner().with_header("idempotency-key", "k")
    (path, body) = ("/entries/{entry.id}/merge", shop.merge_body(sachet, 12))

    _ = simulate(() => retrying.post(path, body))
    expect retrying.post(path, body).int_at("orders.0.pieces") == 24
    expect owner().get("/merges").int_at("items.size") == 1
    expect counts(0) == [sachet, 24, 0, 24]
    scanned = owner().get("/scan?barcode=890")
    expect scanned.int_at("choices.size") == 1
    expect scanned.int_at("suppliers.0.listing.pieces") == 120
  })
}
