import keys
import server/scenarios { anonymous }
import ./shop { owner, with_server }

with scenarios, Keys, keys.KeyChecks = shop.secrets()

test "the owner adds a product, and a stranger can't" {
  with_server(() => {
    body = `{"name":"Shampoo"}`
    expect anonymous().post("/products", body).status() == 401
    expect shop.with_token("thief", "a guess").post("/products", body).status() == 401
    expect owner().post("/products", `{"name":" "}`).status() == 400
    expect owner().post("/products", body).body
      == `{"id":1,"name":"Shampoo","is_counter_entry":false}`
  })
}

test "a helper finds a product by part of its name, and only the owner corrects it" {
  with_server(() => {
    raju = shop.add_helper("Raju")
    (shampoo, _) = (shop.add_product("Clinic Shampo"), shop.add_product("100% Atta"))
    expect raju.get("/products").int_at("items.size") == 2
    expect raju.get("/products?name=SHAMP").json_at("items")
      == `[{"id":1,"name":"Clinic Shampo","is_counter_entry":false}]`
    expect raju.get("/products?name=%25").json_at("items")
      == `[{"id":2,"name":"100% Atta","is_counter_entry":false}]`

    expect raju.put("/products/{shampoo}", `{"name":"Soap"}`).status() == 403
    expect owner().put("/products/{shampoo}", `{"name":"शॅम्पू"}`).status() == 200
    expect raju.get("/products/{shampoo}").text_at("name") == "शॅम्पू"
  })
}

test "a product is deleted with its packs" {
  with_server(() => {
    shampoo = shop.add_product("Shampoo")
    strip = shop.add_pack(shampoo, 12)
    expect owner().delete("/products/{shampoo}").status() == 204
    expect owner().get("/products/{shampoo}").status() == 404
    expect owner().delete("/packs/{strip}").status() == 404
  })
}
