import keys
import tasks
import server/scenarios { wait }
import ./shop { owner, with_server }

with scenarios, Keys, keys.KeyChecks = shop.secrets()

test "only the owner manages helpers" {
  with_server(() => {
    raju = shop.add_helper("Raju")
    expect owner().get("/helpers").json_at("items") == `[{"id":1,"name":"Raju"}]`
    expect raju.get("/helpers").status() == 403
    expect raju.post("/helpers", `{"name":"A friend"}`).status() == 403
    expect raju.post("/helpers/1/token", "").status() == 403
    expect owner().post("/helpers/2/token", "").status() == 404
  })
}

test "a token stops working when it's replaced or revoked" {
  with_server(() => {
    first = shop.add_helper("Raju")
    second = shop.with_token("Raju", owner().post("/helpers/1/token", "").text_at("token"))
    expect first.get("/helpers").status() == 401
    expect second.get("/helpers").status() == 403

    expect owner().delete("/helpers/1/token").status() == 204
    expect second.get("/helpers").status() == 401
  })
}

test "a helper can't finish changing an order once their token has been revoked" {
  with_server(() => {
    (shah, bar) = (shop.add_customer("Mrs Shah"), shop.add_pack(shop.add_product("Soap"), 1))
    order = shop.add_order(shah, bar, 2)
    raju = shop.add_helper("Raju").with_slow_body(1s)
    statuses = tasks.map_index(2, i => {
      if i == 0 {
        return raju.put("/orders/{order}", shop.order_body(shah, bar, 999)).status()
      }

      wait(500ms)
      owner().delete("/helpers/1/token").status()
    })

    expect statuses == [401, 204]
    expect owner().get("/orders").int_at("items.0.packs") == 2
  })
}

// Each of a helper's writes, as a method, a path and a body. Even a DELETE can be sent a slow body.
fn counter_work() -> List<(Text, Text, Text)> {
  [
    ("POST", "/entries", shop.entry_body("890", 24)),
    ("POST", "/customers", `{"name":"A friend"}`),
    ("DELETE", "/customers/2", `{}`),
    ("POST", "/orders", shop.order_body(1, 1, 999)),
    ("PUT", "/orders/1", shop.order_body(1, 1, 999)),
    ("DELETE", "/orders/1", `{}`),
  ]
}

test "once a token has been revoked or replaced, nothing more is saved with it" {
  (method, path, body) = each(counter_work())
  (ending, ended) = each(("DELETE", 204), ("POST", 201))
  with_server(() => {
    raju = shop.add_helper("Raju").with_slow_body(1s)
    (shah, _) = (shop.add_customer("Mrs Shah"), shop.add_customer("Mr Rao"))
    _ = shop.add_order(shah, shop.add_pack(shop.add_product("Soap"), 1), 2)
    before = shop.whole_book()
    statuses = tasks.map_index(2, i => {
      if i == 0 { return raju.call(method, path, body).status() }
      wait(250ms)
      owner().call(ending, "/helpers/1/token", "").status()
    })

    expect statuses == [401, ended]
    expect shop.whole_book() == before
  })
}

test "a write that races a revocation is saved before that's answered, or never" {
  with_server(() => {
    (shah, bar) = (shop.add_customer("Mrs Shah"), shop.add_pack(shop.add_product("Soap"), 1))
    raju = shop.add_helper("Raju")
    outcomes = simulate(only: [], () => tasks.map_index(2, i => {
      if i == 0 {
        return raju.post("/orders", shop.order_body(shah, bar, 2)).status()
      }

      expect owner().delete("/helpers/1/token").status() == 204
      owner().get("/orders").int_at("items.size")
    }))

    expect outcomes == [201, 1] or outcomes == [401, 0]
  })
}
