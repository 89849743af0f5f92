import keys
import tasks
import server/scenarios
import ./shop { order_body, owner, with_server }

with scenarios, Keys, keys.KeyChecks = shop.secrets()

fn add_tray() -> Int {
  shop.add_pack(shop.add_product("Eggs"), 30, is_sealed: false)
}

test "a helper takes down an order in packs and loose pieces" {
  with_server(() => {
    (raju, tray) = (shop.add_helper("Raju"), add_tray())
    shah = raju.post("/customers", `{"name":"Mrs Shah"}`).int_at("id")
    expect raju.post("/orders", order_body(shah, tray, 1, 6)).body
      == `{"id":1,"customer_id":1,"pack_id":1,"packs":1,"loose_pieces":6,"pieces":36,"every_days":7}`
    _ = shop.add_order(shop.add_customer("Mr Rao"), tray, 2)

    expect raju.put("/orders/1", order_body(shah, tray, 0, 12)).int_at("pieces") == 12
    expect raju.get("/orders?pack_id={tray}").int_at("items.size") == 2
    expect raju.get("/orders?customer_id={shah}").int_at("items.size") == 1
  })
}

test "an order needs a customer, a pack and some of it" {
  with_server(() => {
    (shah, tray) = (shop.add_customer("Mrs Shah"), add_tray())
    expect owner().post("/orders", order_body(9, tray, 1)).status() == 404
    expect owner().post("/orders", order_body(shah, 9, 1)).status() == 404
    expect owner().post("/orders", order_body(shah, tray, 0)).status() == 400
    expect owner().post("/orders", order_body(shah, tray, 1, -1)).status() == 400
    expect owner().put("/orders/9", order_body(shah, tray, 1)).status() == 404
  })
}

test "no order needs a fraction of a sealed pack" {
  with_server(() => {
    (shah, tray) = (shop.add_customer("Mrs Shah"), add_tray())
    expect owner().post("/orders", order_body(shah, tray, 1, 6)).status() == 201
    expect owner().put("/packs/{tray}", `{"is_sealed":true}`).status() == 409

    expect owner().put("/orders/1", order_body(shah, tray, 1)).status() == 200
    expect owner().put("/packs/{tray}", `{"is_sealed":true}`).status() == 200
    loose = order_body(shah, tray, 1, 6)
    expect owner().post("/orders", loose).text_at("code") == "fraction_of_sealed_pack"
    expect owner().put("/orders/1", loose).text_at("code") == "fraction_of_sealed_pack"

    expect shop.database_accepts("update regular_order set packs = 2")
    expect not shop.database_accepts("update regular_order set loose_pieces = 6")
  })
}

test "when a pack is sealed just as loose pieces are ordered, only one of those happens" {
  with_server(() => {
    (shah, tray) = (shop.add_customer("Mrs Shah"), add_tray())
    statuses = simulate(only: [], () => tasks.map_index(2, i => {
      if i == 0 {
        return owner().put("/packs/{tray}", `{"is_sealed":true}`).status()
      }

      owner().post("/orders", order_body(shah, tray, 0, 6)).status()
    }))

    expect statuses == [200, 409] or statuses == [409, 201]
  })
}

test "an order isn't lost by deleting what it names" {
  with_server(() => {
    (shah, tray) = (shop.add_customer("Mrs Shah"), add_tray())
    order = shop.add_order(shah, tray, 1)
    for path in ["/customers/{shah}", "/packs/{tray}", "/products/1"] {
      expect owner().delete(path).status() == 409
    }

    expect owner().delete("/orders/{order}").status() == 204
    expect owner().delete("/customers/{shah}").status() == 204
    expect owner().get("/customers").int_at("items.size") == 0
  })
}
