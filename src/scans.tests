import keys
import server/scenarios { anonymous }
import ./shop { add_label, add_pack, add_product, owner, with_server }

with scenarios, Keys, keys.KeyChecks = shop.secrets()

test "a barcode with one label needs no choice" {
  with_server(() => {
    _ = add_label(add_pack(add_product("Shampoo"), 12), "890", 24, 22)
    raju = shop.add_helper("Raju")
    scanned = raju.get("/scan?barcode=890")
    expect scanned.json_at("must_choose") == "false" and scanned.int_at("choices.size") == 1
    expect scanned.json_at("choices.0")
      == `{"label_id":1,"product_id":1,"name":"Shampoo","is_counter_entry":false,"pack_id":1,`
        + `"pieces":12,"is_sealed":true,"printed_price":24.00,"selling_price":22.00}`

    unknown = raju.get("/scan?barcode=891")
    expect unknown.status() == 404 and unknown.text_at("code") == "unknown_barcode"
    expect anonymous().get("/scan?barcode=890").status() == 401
  })
}

test "two printed prices are a choice, even if they sell for the same" {
  with_server(() => {
    bar = add_pack(add_product("Soap"), 1)
    _ = (add_label(bar, "0036000291452", 38, 35), add_label(bar, "036000291452", 35, 35))
    scanned = owner().get("/scan?barcode=00036000291452")
    expect scanned.json_at("must_choose") == "true"
    expect scanned.json_at("choices.0.printed_price") == "35.00"
    expect scanned.json_at("choices.1.printed_price") == "38.00"
  })
}

test "a short barcode's prices are a choice, though one scanner sends it with zeros in front" {
  with_server(() => {
    sachet = add_pack(add_product("Shampoo"), 1)
    _ = (add_label(sachet, "96385074", 2, 2), add_label(sachet, "00000096385074", 3, 3))
    for barcode in ["96385074", "00000096385074"] {
      scanned = owner().get("/scan?barcode={barcode}")
      expect scanned.json_at("must_choose") == "true" and scanned.int_at("choices.size") == 2
    }
  })
}

test "a barcode that two products share is a choice, even at one price" {
  with_server(() => {
    for name in ["Soap", "Biscuits"] {
      _ = add_label(add_pack(add_product(name), 1), "890", 10, 10)
    }

    scanned = owner().get("/scan?barcode=890")
    expect scanned.json_at("must_choose") == "true"
    expect scanned.text_at("choices.0.name") == "Soap"
    expect scanned.text_at("choices.1.name") == "Biscuits"
  })
}

test "a pack that may be opened has a price for one piece" {
  with_server(() => {
    _ = add_label(add_pack(add_product("Eggs"), 30, is_sealed: false), "TRAY", 200, 200)
    expect owner().get("/scan?barcode=TRAY").json_at("choices.0.loose_piece_price") == "6.66"
  })
}

test "a scan shows who supplies the product, in any of its packs" {
  with_server(() => {
    (shampoo, mehta) = (add_product("Shampoo"), shop.add_supplier("Mehta"))
    strip = add_pack(shampoo, 12)
    _ = (add_label(strip, "890", 24, 24), add_label(strip, "890", 26, 26))
    _ = shop.add_listing(mehta, add_pack(shampoo, 144), 2, 480)
    _ = shop.add_listing(mehta, add_pack(add_product("Soap"), 1), 48, 1400)
    expect owner().get("/scan?barcode=890").json_at("suppliers")
      == `[{"name":"Mehta","product_id":1,"listing":{"id":1,"supplier_id":1,"pack_id":2,"packs":2,`
        + `"pieces":288,"cost":480.00}}]`
  })
}
