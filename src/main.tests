// Tests of every route. Most find the routes by themselves, including any that's added later.
import keys
import server/access_test { Customer }
import server/request_search
import server/scenarios { anonymous }
import server/test_db
import server/two_worlds
import ./shop { owner, with_server }

with scenarios, Keys, keys.KeyChecks = shop.secrets()

fn set_up_shop(name: Str) -> Customer {
  (helper, product) = (shop.add_helper(name), shop.add_product(name))
  (strip, tray) = (shop.add_pack(product, 12), shop.add_pack(product, 30, is_sealed: false))
  _ = shop.add_label(strip, "890", 24, 22)
  (customer, supplier) = (shop.add_customer(name), shop.add_supplier(name))
  (merged, waiting) = (shop.add_entry("890", 26), shop.add_entry("891", 2))
  for pack_id in [merged.pack_id, waiting.pack_id, tray] {
    _ = (shop.add_order(customer, pack_id, 2), shop.add_listing(supplier, pack_id, 10, 200))
  }

  _ = shop.add_pack(product, 144)
  expect owner().delete("/packs/{shop.add_pack(product, 48)}").status() == 204
  _ = shop.add_entry("892", 35, 34, "soap", helper)
  expect helper.get("/scan?barcode=890").status() == 200
  fortnightly = shop.order_body(customer, tray, 2, every_days: 14)
  order = shop.add_order(customer, tray, 2)
  expect helper.put("/orders/{order}", shop.with_was(fortnightly, shop.read_as(tray, 60))).status()
    == 200
  expect owner().get("/entries/{waiting.id}/merge?pack_id={tray}&pieces=1").status() == 200
  expect shop.undo(shop.merge(merged, tray, 6).int_at("merge_id")).status() == 200
  expect shop.preview(merged, strip, 12, selling: 25).status() == 200
  expect shop.merge(merged, strip, 12, selling: 25).status() == 200

  // The test sends the helper's entry again, and this one's price would show an overwrite.
  last = shop.add_entry("892", 35, 33)

  Customer {
    people: [owner(), helper],
    refused: [
      (helper, "/helpers/*"),
      (helper, "/entries/:id/merge"),
      (helper, "/merges/*"),
      (helper, "POST PUT DELETE /* except /entries /customers/* /orders/*"),
    ],
    never_changes: [
      // This is the whole catalog, but for the entries that a helper adds from here on.
      (
        [helper],
        """
          select * from product left join pack on pack.product_id = product.id
          left join label on label.pack_id = pack.id
          where (not product.is_counter_entry or product.id <= {last.id})
          """,
      ),
      ([helper], "select * from listing"),
      ([helper], "select * from supplier"),
      ([helper], "select * from merge_record"),
      ([helper], "select id, name, token_hash::text from helper"),
    ],
    never_sees: [([owner(), helper], "select encode(token_hash, 'hex') from helper")],
  }
}

test "a stranger can do nothing, and a helper only the counter's work" {
  set_time_limit(5m)
  access_test.run(with_server, set_up_shop, [:shared("/*")], read_rows: test_db.rows)
}

// Not even a refusal may say whether a barcode, a customer or an id is in the book.
test "neither a stranger nor a helper who has left can tell what's in the book" {
  set_time_limit(5m)
  two_worlds.run(with_server, worlds => {
    former = shop.add_helper("Raju")
    expect former.get("/entries").status() == 200
    expect owner().delete("/helpers/1/token").status() == 204

    outsiders = [anonymous(), shop.with_token("thief", "a guess"), former]
    _ = worlds.secretly(owner: owner(), outsiders: outsiders, () => {
      entry = shop.add_entry("890", 24, 22)
      _ = shop.add_listing(shop.add_supplier("Mehta"), entry.pack_id, 10, 200)
      order = shop.order_body(shop.add_customer("Mrs Shah"), entry.pack_id, 2)
      owner().post("/orders", order)
    })

    worlds.also_get(["/scan?barcode=890"])
  })
}

// The access test can't repeat these, since each only works once.
test "a helper can't merge, or add or delete a pack" {
  with_server(() => {
    (raju, entry) = (shop.add_helper("Raju"), shop.add_entry("890", 24))
    product = shop.add_product("Shampoo")
    strip = shop.add_pack(product, 12)
    before = shop.whole_book()
    expect raju.post("/entries/{entry.id}/merge", shop.merge_body(strip, 12)).status() == 403
    expect raju.post("/products/{product}/packs", `{"pieces":1,"is_sealed":true}`).status() == 403
    expect raju.delete("/packs/{strip}").status() == 403
    expect shop.whole_book() == before
  })
}

// Each seed takes about 20 seconds.
type FewSeeds = request_search.Seed where it < 8

test "no request panics or gets a 500" (seed: FewSeeds) {
  set_time_limit(5m)
  request_search.run(with_server, seed, set_up_shop)
}
