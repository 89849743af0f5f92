import keys
import server/scenarios
import ./shop { owner, with_server }

with scenarios, Keys, keys.KeyChecks = shop.secrets()

test "a product lists its packs, smallest first" {
  with_server(() => {
    shampoo = shop.add_product("Shampoo")
    (box, strip) = (shop.add_pack(shampoo, 144), shop.add_pack(shampoo, 12))
    expect owner().put("/packs/{strip}", `{"is_sealed":false}`).status() == 200

    shown = owner().get("/products/{shampoo}")
    expect shown.json_at("packs.0") == `{"id":2,"product_id":1,"pieces":12,"is_sealed":false}`
    expect shown.json_at("packs.1") == `{"id":1,"product_id":1,"pieces":144,"is_sealed":true}`

    expect owner().delete("/packs/{box}").status() == 204
    expect owner().get("/products/{shampoo}").int_at("packs.size") == 1
  })
}

test "a pack needs a product, and a size that the product doesn't have yet" {
  with_server(() => {
    _ = shop.add_pack(shop.add_product("Shampoo"), 12)
    twelve = `{"pieces":12,"is_sealed":false}`
    expect owner().post("/products/1/packs", twelve).text_at("code") == "size_taken"
    expect owner().post("/products/2/packs", twelve).status() == 404
    expect owner().post("/products/1/packs", `{"pieces":0,"is_sealed":true}`).status() == 400
    expect owner().put("/packs/1", `{"pieces":6,"is_sealed":true}`).status() == 400
  })
}
