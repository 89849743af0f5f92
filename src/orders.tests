import keys
import tasks
import server/scenarios
import ./books { single, with_three_entries }
import ./shop { order_body, owner, read_as, with_server, with_was }

with scenarios, Keys, keys.KeyChecks = shop.secrets()

fn add_tray() -> Int {
  shop.add_pack(shop.add_product("Eggs"), 30, is_sealed: false)
}

test "a helper takes down an order in packs and loose pieces" {
  with_server(() => {
    (raju, tray) = (shop.add_helper("Raju"), add_tray())
    shah = raju.post("/customers", `{"name":"Mrs Shah"}`).int_at("id")
    expect raju.post("/orders", order_body(shah, tray, 1, 6)).body
      == `{"id":1,"customer_id":1,"pack_id":1,"packs":1,"loose_pieces":6,"pieces":36,"every_days":7}`
    _ = shop.add_order(shop.add_customer("Mr Rao"), tray, 2)

    expect raju.put("/orders/1", order_body(shah, tray, 0, 12)).int_at("pieces") == 12
    expect raju.get("/orders?pack_id={tray}").int_at("items.size") == 2
    expect raju.get("/orders?customer_id={shah}").int_at("items.size") == 1
  })
}

test "an order needs a customer, a pack and some of it" {
  with_server(() => {
    (shah, tray) = (shop.add_customer("Mrs Shah"), add_tray())
    expect owner().post("/orders", order_body(9, tray, 1)).status() == 404
    expect owner().post("/orders", order_body(shah, 9, 1)).status() == 404
    expect owner().post("/orders", order_body(shah, tray, 0)).status() == 400
    expect owner().post("/orders", order_body(shah, tray, 1, -1)).status() == 400
    expect owner().put("/orders/9", order_body(shah, tray, 1)).status() == 404
  })
}

test "no order needs a fraction of a sealed pack" {
  with_server(() => {
    (shah, tray) = (shop.add_customer("Mrs Shah"), add_tray())
    expect owner().post("/orders", order_body(shah, tray, 1, 6)).status() == 201
    expect owner().put("/packs/{tray}", `{"is_sealed":true}`).status() == 409

    expect owner().put("/orders/1", order_body(shah, tray, 1)).status() == 200
    expect owner().put("/packs/{tray}", `{"is_sealed":true}`).status() == 200
    loose = order_body(shah, tray, 1, 6)
    expect owner().post("/orders", loose).text_at("code") == "fraction_of_sealed_pack"
    expect owner().put("/orders/1", loose).text_at("code") == "fraction_of_sealed_pack"

    expect shop.database_accepts("update regular_order set packs = 2")
    expect not shop.database_accepts("update regular_order set loose_pieces = 6")
  })
}

test "when a pack is sealed just as loose pieces are ordered, only one of those happens" {
  with_server(() => {
    (shah, tray) = (shop.add_customer("Mrs Shah"), add_tray())
    statuses = simulate(only: [], () => tasks.map_index(2, i => {
      if i == 0 {
        return owner().put("/packs/{tray}", `{"is_sealed":true}`).status()
      }

      owner().post("/orders", order_body(shah, tray, 0, 6)).status()
    }))

    expect statuses == [200, 409] or statuses == [409, 201]
  })
}

test "an order isn't lost by deleting what it names" {
  with_server(() => {
    (shah, tray) = (shop.add_customer("Mrs Shah"), add_tray())
    order = shop.add_order(shah, tray, 1)
    for path in ["/customers/{shah}", "/packs/{tray}", "/products/1"] {
      expect owner().delete(path).status() == 409
    }

    expect owner().delete("/orders/{order}").status() == 204
    expect owner().delete("/customers/{shah}").status() == 204
    expect owner().get("/customers").int_at("items.size") == 0
  })
}

// ## Saves that say what was read

test "a helper who read an order before an undo and a new merge doesn't put its old count back" {
  with_three_entries((a, _, _) => {
    (raju, shah) = (shop.add_helper("Raju"), shop.add_customer("Mrs Shah"))
    _ = shop.add_order(shah, a.pack_id, 2)
    expect shop.merge(a, single, 1).int_at("orders.0.pieces") == 2
    expect shop.undo(1).status() == 200
    expect shop.merge(a, single, 24).int_at("orders.0.pieces") == 48

    before = shop.whole_book()
    for pack_id in [single, a.pack_id] {
      stale = with_was(order_body(shah, pack_id, 2, every_days: 14), read_as(pack_id, 2))
      refused = raju.put("/orders/1", stale)
      expect refused.status() == 409 and refused.text_at("code") == "order_changed"
      expect raju.put("/orders/9", stale).status() == 404 and shop.whole_book() == before
    }

    fresh = with_was(order_body(shah, single, 48, every_days: 14), read_as(single, 48))
    expect raju.put("/orders/1", fresh).body
      == `{"id":1,"customer_id":1,"pack_id":1,"packs":48,"loose_pieces":0,"pieces":48,"every_days":14}`
    expect raju.put("/orders/1", order_body(shah, single, 2)).int_at("pieces") == 2
  })
}

test "`was` is null or has both of its fields, and a new order takes none" {
  with_server(() => {
    (shah, tray) = (shop.add_customer("Mrs Shah"), add_tray())
    (_, body) = (shop.add_order(shah, tray, 1), order_body(shah, tray, 2))
    for was in [`{"pack_id":1}`, `{"pieces":30}`, `{"pack_id":1,"pieces":null}`, "30"] {
      expect owner().put("/orders/1", with_was(body, was)).status() == 400
    }

    // If a misspelled one were ignored, the save would go unchecked.
    checked = with_was(body, read_as(tray, 30))
    expect owner().put("/orders/1", checked.replace("was", "saw")).status() == 400
    expect owner().post("/orders", checked).status() == 400
    expect owner().put("/orders/1", with_was(body, "null")).int_at("pieces") == 60
  })
}

test "`was` doesn't notice a change of customer or days" {
  with_three_entries((_, _, _) => {
    (shah, khan) = (shop.add_customer("Mrs Shah"), shop.add_customer("Mr Khan"))
    (raju, _) = (shop.add_helper("Raju"), shop.add_order(shah, single, 2))
    expect owner().put("/orders/1", order_body(khan, single, 2, every_days: 30)).status() == 200

    saved = raju.put("/orders/1", with_was(order_body(shah, single, 3), read_as(single, 2)))
    expect saved.status() == 200 and owner().get("/orders").json_at("items.0") == saved.body
    expect saved.body
      == `{"id":1,"customer_id":1,"pack_id":1,"packs":3,"loose_pieces":0,"pieces":3,"every_days":7}`
  })
}

test "`order_changed` comes before a save's other refusals, but after a malformed body's" {
  with_three_entries((_, _, _) => {
    (raju, shah) = (shop.add_helper("Raju"), shop.add_customer("Mrs Shah"))
    _ = shop.add_order(shah, single, 3)
    (stale, fresh) = (read_as(single, 2), read_as(single, 3))
    for (body, status) in [
      (order_body(9, single, 3), 404),
      (order_body(shah, single, 0), 400),
      (order_body(shah, single, 3, loose_pieces: 1), 409),
    ] {
      changed = raju.put("/orders/1", with_was(body, stale))
      expect changed.status() == 409 and changed.text_at("code") == "order_changed"

      refused = raju.put("/orders/1", with_was(body, fresh))
      expect refused.status() == status
      if status == 409 { expect refused.text_at("code") == "fraction_of_sealed_pack" }
    }

    for was in [stale, fresh] {
      expect raju.put("/orders/1", with_was(order_body(shah, single, -1), was)).status() == 400
    }
  })
}

// So much of a pack of 1 or of 2, whose id is its size. Many of these come to the same pieces.
type OneOrTwo = Int where 1 <= it <= 2
type Loose = Int where 0 <= it <= 2
data Counted { pack: OneOrTwo, packs: OneOrTwo, loose: Loose }

fn Counted.pieces(self) -> Int { @packs * @pack + @loose }
fn Counted.body(self, every_days: Int) -> Text { order_body(1, @pack, @packs, @loose, every_days) }

test "a save with `was` happens just if the order still has that pack and those pieces" (
  seen: Counted,
  saved_since: [Counted; 6],
  sent: Counted,
) {
  set_time_limit(5m)
  with_server(() => {
    (shah, eggs) = (shop.add_customer("Mrs Shah"), shop.add_product("Eggs"))
    for size in [1, 2] { expect shop.add_pack(eggs, size, is_sealed: false) == size }
    _ = shop.add_order(shah, 1, 1)

    for present in saved_since {
      expect owner().put("/orders/1", present.body(7)).status() == 200
      before = shop.whole_book()
      saved = owner().put("/orders/1", with_was(sent.body(14), read_as(seen.pack, seen.pieces())))
      after = shop.whole_book()
      if (present.pack, present.pieces()) == (seen.pack, seen.pieces()) {
        expect saved.body == owner().put("/orders/1", sent.body(14)).body
        expect after == shop.whole_book() and after != before
      } else {
        expect saved.status() == 409 and saved.text_at("code") == "order_changed"
        expect after == before
      }
    }
  })
}

test "of two helpers who recount an order that both have read, only one does" {
  with_server(() => {
    (shah, tray) = (shop.add_customer("Mrs Shah"), add_tray())
    _ = shop.add_order(shah, tray, 1)
    helpers = [shop.add_helper("Raju"), shop.add_helper("Meena")]
    statuses = simulate(only: [], () => tasks.map_index(2, i => {
      helpers[i].put("/orders/1", with_was(order_body(shah, tray, 2 + i), read_as(tray, 30)))
        .status()
    }))

    expect statuses.sorted() == [200, 409]
    expect statuses[owner().get("/orders").int_at("items.0.packs") - 2] == 200
  })
}

test "a save with `was` that races an undo and a new merge never cuts the order" {
  with_three_entries((a, _, _) => {
    (raju, shah) = (shop.add_helper("Raju"), shop.add_customer("Mrs Shah"))
    _ = (shop.add_order(shah, a.pack_id, 2), shop.merge(a, single, 1))
    body = with_was(order_body(shah, single, 2, every_days: 14), read_as(single, 2))
    statuses = simulate(only: [], () => tasks.map_index(2, i => {
      if i == 0 { return raju.put("/orders/1", body).status() }
      expect shop.undo(1).status() == 200
      shop.merge(a, single, 24).status()
    }))

    listed = raju.get("/orders")
    expect statuses is [200 | 409, 200] and listed.int_at("items.0.pieces") == 48
    expect listed.int_at("items.0.every_days") == if statuses[0] == 200 { 14 } else { 7 }
  })
}
