import keys
import server/scenarios
import ./shop { label_body, owner, with_server }

with scenarios, Keys, keys.KeyChecks = shop.secrets()

const hurried: Str = `{"name":"blue shampoo","barcode":"890","printed_price":24}`

test "a helper's entry can be scanned at once, and waits for the owner" {
  with_server(() => {
    raju = shop.add_helper("Raju")
    expect raju.get("/scan?barcode=890").status() == 404
    expect raju.post("/entries", hurried).status() == 201

    scanned = raju.get("/scan?barcode=890")
    expect scanned.json_at("choices.0.is_counter_entry") == "true"
    expect scanned.json_at("choices.0.selling_price") == "24.00"

    _ = shop.add_label(shop.add_pack(shop.add_product("Soap"), 1), "891", 35, 35)
    listed = owner().get("/entries")
    expect listed.int_at("items.size") == 1 and listed.text_at("items.0.name") == "blue shampoo"
    expect listed.int_at("items.0.helper_id") == 1 and listed.is_time_near("items.0.added_at", 0s)
  })
}

test "an entry for a known barcode becomes another choice" {
  with_server(() => {
    _ = shop.add_label(shop.add_pack(shop.add_product("Shampoo"), 12), "890", 22, 22)
    expect owner().post("/entries", hurried).status() == 201
    expect owner().get("/scan?barcode=890").json_at("must_choose") == "true"
  })
}

test "a helper's entry leaves a waiting one with the same barcode and printed price alone" {
  with_server(() => {
    raju = shop.add_helper("Raju")
    _ = shop.add_entry("890", 24, 23)
    waiting = owner().get("/entries").json_at("items.0")
    expect raju.post("/entries", shop.entry_body("890", 24, 1)).status() == 201
    expect raju.post("/entries", shop.entry_body("890", 24)).status() == 201

    listed = owner().get("/entries")
    expect listed.int_at("items.size") == 3 and listed.json_at("items.0") == waiting
    expect listed.json_at("items.1.selling_price") == "1.00"
    expect listed.json_at("items.2.selling_price") == "24.00"
  })
}

test "an entry can't sell above its printed price" {
  with_server(() => {
    body = `{"name":"cold drink","barcode":"890","printed_price":20,"selling_price":22}`
    expect shop.add_helper("Raju").post("/entries", body).text_at("code") == "above_printed_price"
    expect owner().get("/products").int_at("items.size") == 0
  })
}

test "an entry may be corrected or deleted, but stays one item" {
  with_server(() => {
    entry = shop.add_entry("890", 240)
    twelve = `{"pieces":12,"is_sealed":true}`
    expect owner().post("/products/{entry.id}/packs", twelve).status() == 409
    expect owner().put("/packs/{entry.pack_id}", `{"is_sealed":false}`).status() == 409
    expect owner().delete("/packs/{entry.pack_id}").status() == 409
    expect owner().post("/packs/{entry.pack_id}/labels", label_body("891", 5, 5)).status() == 409
    expect owner().delete("/labels/1").status() == 409

    expect owner().put("/labels/1", label_body("890", 24, 24)).status() == 200
    expect owner().get("/entries").json_at("items.0.printed_price") == "24.00"
    expect owner().delete("/products/{entry.id}").status() == 204
    expect owner().get("/scan?barcode=890").status() == 404
  })
}

// This runs many times, and loses a different reply inside `simulate` each time.
test "a retry doesn't add the entry twice" {
  with_server(() => {
    raju = shop.add_helper("Raju").with_header("idempotency-key", "k")
    _ = simulate(only: [:lost_reply], () => raju.post("/entries", hurried))
    expect raju.post("/entries", hurried).status() == 201
    expect owner().get("/entries").int_at("items.size") == 1
  })
}
