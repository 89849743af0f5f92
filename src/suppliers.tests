import keys
import server/scenarios
import ./shop { listing_body, owner, with_server }

with scenarios, Keys, keys.KeyChecks = shop.secrets()

test "a listing says how many pieces its lot holds" {
  with_server(() => {
    shampoo = shop.add_product("Shampoo")
    (strip, box) = (shop.add_pack(shampoo, 12), shop.add_pack(shampoo, 144))
    (mehta, khan) = (shop.add_supplier("Mehta"), shop.add_supplier("Khan"))
    expect owner().post("/listings", listing_body(mehta, strip, 10, 199.99)).body
      == `{"id":1,"supplier_id":1,"pack_id":1,"packs":10,"pieces":120,"cost":199.99}`
    second = shop.add_listing(khan, strip, 1, 21)
    expect owner().get("/listings?pack_id={strip}").int_at("items.size") == 2

    expect owner().put("/listings/{second}", listing_body(khan, box, 2, 470)).int_at("pieces")
      == 288
    expect owner().get("/listings?pack_id={strip}").int_at("items.size") == 1
    expect owner().get("/listings?supplier_id={khan}").int_at("items.0.id") == second
  })
}

test "a listing needs a supplier, a pack and at least one of it" {
  with_server(() => {
    (mehta, bar) = (shop.add_supplier("Mehta"), shop.add_pack(shop.add_product("Soap"), 1))
    expect owner().post("/listings", listing_body(9, bar, 1, 30)).status() == 404
    expect owner().post("/listings", listing_body(mehta, 9, 1, 30)).status() == 404
    expect owner().post("/listings", listing_body(mehta, bar, 0, 30)).status() == 400
    expect owner().put("/listings/9", listing_body(mehta, bar, 1, 30)).status() == 404
  })
}

test "a listing isn't lost by deleting what it names" {
  with_server(() => {
    (mehta, bar) = (shop.add_supplier("Mehta"), shop.add_pack(shop.add_product("Soap"), 1))
    listing = shop.add_listing(mehta, bar, 48, 1400)
    for path in ["/suppliers/{mehta}", "/packs/{bar}", "/products/1"] {
      expect owner().delete(path).status() == 409
    }

    expect owner().delete("/listings/{listing}").status() == 204
    expect owner().delete("/suppliers/{mehta}").status() == 204
    expect owner().get("/suppliers").int_at("items.size") == 0
  })
}
