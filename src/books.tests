// The books that tests of merges and undos start from.
import server/scenarios { TestClient }
import ./prices { Rupees }
import ./shop { Entry, add_entry, with_server }

// These are ids in every one of them.
pub const shampoo = 1
pub const single = 1

// ## One entry, with an order and a listing

pub const strip = 2
pub const blue = Entry { id: 2, pack_id: 3 }
pub const shah = 1
pub const mehta = 1

// Shampoo has a sealed single, and a strip of 12 that may be opened. Each has a label.
pub fn with_shampoo(scene: fn()) {
  with_server(() => {
    expect shop.add_product("Shampoo") == shampoo
    expect shop.add_pack(shampoo, 1) == single and shop.add_pack(shampoo, 12, false) == strip
    _ = (shop.add_label(single, "111", 2, 2), shop.add_label(strip, "222", 30, 28))
    scene()
  })
}

// As well as that, a helper, whom the scene is given, has entered "blue thing". It has a listing of
// 10, and Mrs Shah's order for 2, whose ids are both 1.
pub fn with_blue_thing(selling: Rupees? = none, scene: fn(TestClient)) {
  with_shampoo(() => {
    raju = shop.add_helper("Raju")
    expect add_entry("333", 48, selling, "blue thing", helper: raju) == blue
    _ = shop.add_listing(shop.add_supplier("Mehta"), blue.pack_id, 10, 400)
    _ = shop.add_order(shop.add_customer("Mrs Shah"), blue.pack_id, 2)
    scene(raju)
  })
}

// ## Three entries with one barcode

// Shampoo has just a sealed single. The scene is given entries A, B and C, which have barcode 333,
// are printed at 48, and sell at 46, 47 and 44.
pub fn with_three_entries(scene: fn(Entry, Entry, Entry)) {
  with_server(() => {
    expect shop.add_pack(shop.add_product("Shampoo"), 1) == single
    scene(
      add_entry("333", 48, 46, "A"),
      add_entry("333", 48, 47, "B"),
      add_entry("333", 48, 44, "C"),
    )
  })
}

// Merges the entry as 24 singles, and returns the merge's id.
pub fn merge_as_24(entry: Entry, selling: Rupees? = none) -> Int {
  shop.merge(entry, single, 24, selling).int_at("merge_id")
}

pub fn choices_after_undo(merge_id: Int) -> List<Text> {
  expect shop.undo(merge_id).status() == 200
  shop.choices("333")
}
