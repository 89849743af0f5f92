import keys
import server/scenarios
import ./books { with_three_entries }
import ./shop { add_entry, add_pack, add_product, owner, with_server }

with scenarios, Keys, keys.KeyChecks = shop.secrets()

test "a merge is listed with its entry, and with the pack and size that the owner chose" {
  with_server(() => {
    _ = add_product("Soap")
    (single, entry) = (add_pack(add_product("Shampoo"), 1), add_entry("333", 48, 45))
    expect owner().put("/products/{entry.id}", `{"name":"blue thing"}`).status() == 200
    scenarios.move_clock(48h)
    expect shop.merge(entry, single, 24).int_at("merge_id") == 1

    listed = owner().get("/merges")
    expect listed.is_time_near("items.0.merged_at", 0s)
    expect listed.json_at("items").replace(listed.text_at("items.0.merged_at"), "now")
      == `[{"id":1,"merged_at":"now","is_undone":false,"entry_id":3,"name":"blue thing",`
        + `"barcode":"333","printed_price":48.00,"product_id":2,"pack_id":1,"pieces":24}]`
    expect shop.add_helper("Raju").get("/merges").status() == 403
  })
}

test "merges come oldest first, in pages, and a barcode finds them as a scan would" {
  with_server(() => {
    single = add_pack(add_product("Shampoo"), 1)
    entries = ["96385074", "333", "0000096385074"].map(barcode => add_entry(barcode, 48))
    for entry in reverse entries { expect shop.merge(entry, single, 24).status() == 200 }

    first = owner().get("/merges?limit=2")
    expect first.int_at("items.size") == 2 and first.int_at("items.0.entry_id") == entries[2].id
    rest = owner().get("/merges?after={first.text_at("next")}")
    expect rest.int_at("items.size") == 1 and rest.int_at("items.0.entry_id") == entries[0].id

    found = owner().get("/merges?barcode=%20000096385074")
    expect found.int_at("items.size") == 2
    expect found.int_at("items.0.id") == 1 and found.int_at("items.1.id") == 3
    expect owner().get("/merges?barcode=33").json_at("items") == "[]"
    expect owner().get("/merges?barcode={"3".repeat(65)}").status() == 400
  })
}

test "a preview and a refused merge aren't recorded" {
  with_server(() => {
    (single, entry) = (add_pack(add_product("Shampoo"), 1), add_entry("333", 48))
    _ = shop.add_order(shop.add_customer("Mrs Shah"), entry.pack_id, 2)
    expect shop.preview(entry, single, 24).status() == 200
    expect shop.merge(entry, single, 1_000_000).text_at("code") == "too_many_packs"
    expect owner().get("/merges").json_at("items") == "[]"
  })
}

test "a record doesn't stop anything from being deleted" {
  with_server(() => {
    (single, entry) = (add_pack(add_product("Shampoo"), 1), add_entry("333", 48))
    _ = shop.add_order(shop.add_customer("Mrs Shah"), entry.pack_id, 2)
    _ = shop.add_listing(shop.add_supplier("Mehta"), entry.pack_id, 10, 400)
    expect shop.merge(entry, single, 24).status() == 200
    listed = owner().get("/merges").body

    for path in [
      "/orders/1", "/customers/1", "/listings/1", "/suppliers/1", "/labels/2", "/packs/3",
      "/packs/1", "/products/1",
    ] {
      expect (path, owner().delete(path).status()) == (path, 204)
    }

    expect owner().get("/merges").body == listed
  })
}

test "each of an entry's merges keeps its own name and size, even once the entry is deleted" {
  with_three_entries((a, _, _) => {
    expect shop.merge(a, books.single, 24).status() == 200 and shop.undo(1).status() == 200
    expect owner().put("/products/{a.id}", `{"name":"blue strip"}`).status() == 200
    expect shop.merge(a, books.single, 12).status() == 200 and shop.undo(2).status() == 200
    expect owner().delete("/products/{a.id}").status() == 204

    expect shop.lines(owner().get("/merges"), "items", ["name", "pieces", "is_undone"])
      == [`"A" 24 true`, `"blue strip" 12 true`]
    for id in [1, 2] {
      again = shop.undo(id)
      expect again.status() == 409 and again.text_at("code") == "already_undone"
    }

    expect shop.lines(owner().get("/scan?barcode=333"), "choices", ["name"]) == [`"B"`, `"C"`]
  })
}
