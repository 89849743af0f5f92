import keys
import server/scenarios
import ./shop { label_body, owner, with_server }

with scenarios, Keys, keys.KeyChecks = shop.secrets()

fn add_strip() -> Int { shop.add_pack(shop.add_product("Shampoo"), 12) }

test "a pack has one label for each barcode and printed price" {
  with_server(() => {
    path = "/packs/{add_strip()}/labels"
    expect owner().post(path, `{"barcode":"890","printed_price":24}`).body
      == `{"id":1,"pack_id":1,"barcode":"890","printed_price":24.00,"selling_price":24.00}`
    newer = owner().post(path, label_body("890", 26, 25.50)).int_at("id")
    expect owner().post(path, label_body("890", 24, 20)).text_at("code") == "label_taken"
    expect owner().put("/labels/{newer}", label_body("890", 24, 20)).status() == 409
    expect owner().post("/packs/9/labels", label_body("890", 24, 20)).status() == 404
    expect owner().get("/products/1").int_at("labels.size") == 2

    expect owner().delete("/labels/1").status() == 204
    expect owner().get("/products/1").json_at("labels.0.selling_price") == "25.50"
  })
}

test "no selling price is above the printed price" {
  with_server(() => {
    strip = add_strip()
    refused = owner().post("/packs/{strip}/labels", label_body("890", 24, 24.01))
    expect refused.status() == 400 and refused.text_at("code") == "above_printed_price"

    path = "/labels/{shop.add_label(strip, "890", 24, 24)}"
    expect owner().put(path, label_body("890", 24, 24.01)).status() == 400
    expect owner().put(path, label_body("890", 23.99, 24)).status() == 400
    expect owner().put(path, label_body("890", 23, 22)).json_at("selling_price") == "22.00"

    expect shop.database_accepts("update label set selling_price = 23")
    expect not shop.database_accepts("update label set selling_price = 23.01")
  })
}

test "a price is never rounded or negative" {
  with_server(() => {
    path = "/packs/{add_strip()}/labels"
    expect owner().post(path, `{"barcode":"890","printed_price":23.995}`).status() == 400
    expect owner().post(path, label_body("890", 0, 0)).status() == 400
    expect owner().post(path, label_body("890", 24, -1)).status() == 400
  })
}
