// These send a faulty merge's statements straight to the database.
import keys
import sql
import server/scenarios
import server/test_db
import ./prices { Amount, Rupees }
import ./shop { add_order, add_pack, add_product, owner, with_server }

with scenarios, Keys, keys.KeyChecks = shop.secrets()

// Each one of the entry, whose pack is 5, is to hold 12 pieces and be counted in pack 1.
fn with_book(scene: fn()) {
  with_server(() => {
    (shampoo, oil) = (add_product("Shampoo"), add_product("Hair oil"))
    expect add_pack(shampoo, 8, is_sealed: false) == 1
    expect [add_pack(shampoo, 12), add_pack(shampoo, 24), add_pack(oil, 12)] == [2, 3, 4]
    expect shop.add_entry("890", 24, 22).pack_id == 5

    (shah, rao) = (shop.add_customer("Mrs Shah"), shop.add_customer("Mr Rao"))
    expect [add_order(shah, 5, 3, every_days: 30), add_order(rao, 1, 2, every_days: 3)] == [1, 2]

    (mehta, khan) = (shop.add_supplier("Mehta"), shop.add_supplier("Khan"))
    expect [shop.add_listing(mehta, 5, 10, 200), shop.add_listing(khan, 3, 2, 90)] == [1, 2]
    scene()
  })
}

// Whether the database takes these writes, each of which has to change a row. None is committed.
fn accepts(writes: [sql.Statement], in_merge: Bool, given: Amount? = none) -> Bool {
  with db.Pool = db.new_pool(), db.Db = test_db.of_scene() {
    db.transaction(tx => {
      if in_merge { begin(edit tx, 5, 1, 12, given) }
      for write in writes {
        changed = tx.execute_and_count(write)
        expect changed > 0
      }

      tx.rollback()
    }) catch _ {
      return false
    }
  }

  true
}

fn merge_may(writes: [sql.Statement], given: Amount? = none) -> Bool {
  accepts(writes, in_merge: true, given)
}

// Nothing else is wrong with such writes, since they're accepted outside a merge.
fn merge_may_not(writes: [sql.Statement], given: Amount? = none) -> Bool {
  not merge_may(writes, given) and accepts(writes, in_merge: false)
}

fn recount_order() -> sql.Statement {
  "update regular_order set pack_id = 1, packs = 4, loose_pieces = 4 where id = 1"
}

test "a merge has to give an order exactly its pieces, in the chosen pack" {
  with_book(() => {
    expect merge_may([recount_order()])
    expect merge_may_not(["update regular_order set pack_id = 1 where id = 1"])
    expect merge_may_not(["update regular_order set pack_id = 1, packs = 4 where id = 1"])
    expect merge_may_not(["update regular_order set pack_id = 1, packs = 5 where id = 1"])
    expect merge_may_not(["update regular_order set pack_id = 4 where id = 1"])
  })
}

test "a merge can't change an order's customer or days, at once or afterward" {
  with_book(() => {
    expect merge_may_not([
      "update regular_order set pack_id = 1, packs = 4, loose_pieces = 4, every_days = 7 where id = 1",
    ])
    expect merge_may_not([
      "update regular_order set pack_id = 1, packs = 4, loose_pieces = 4, customer_id = 2 where id = 1",
    ])
    expect merge_may_not([recount_order(), "update regular_order set every_days = 7 where id = 1"])
  })
}

test "a merge can't add or delete an order, recount another pack's, or change a pack" {
  with_book(() => {
    expect merge_may_not(["delete from regular_order where id = 1"])
    expect merge_may_not(["insert into regular_order values (9, 1, 1, 4, 4, 30)"])
    expect merge_may_not(["update regular_order set packs = 3 where id = 2"])
    expect merge_may_not(["update pack set is_sealed = false where id = 2"])
    expect merge_may_not([recount_order(), "update pack set pieces = 9 where id = 1"])
  })
}

test "a merge has to leave a listing with the same pieces of the product for the same money" {
  with_book(() => {
    expect merge_may(["update listing set pack_id = 2 where id = 1"])
    expect merge_may(["update listing set pack_id = 3, packs = 5 where id = 1"])
    expect merge_may_not(["update listing set pack_id = 1 where id = 1"])
    expect merge_may_not(["update listing set pack_id = 2, packs = 120 where id = 1"])
    expect merge_may_not(["update listing set pack_id = 4 where id = 1"])
    expect merge_may_not(["update listing set pack_id = 2, cost = 200.01 where id = 1"])
    expect merge_may_not(["update listing set pack_id = 2, supplier_id = 2 where id = 1"])
  })
}

test "a merge can't add or delete a listing, or move another pack's" {
  with_book(() => {
    expect merge_may_not(["delete from listing where id = 1"])
    expect merge_may_not(["insert into listing values (9, 1, 2, 10, 200)"])
    expect merge_may_not(["update listing set pack_id = 2 where id = 2"])
  })
}

fn add_label(pack_id: Int, barcode: Str, printed: Rupees, selling: Rupees) -> sql.Statement {
  """
    insert into label (pack_id, barcode, printed_price, selling_price)
    values ({pack_id}, {barcode}, {printed}, {selling})
    """
}

test "a merge may add only the entry's own label, to a pack of its size" {
  with_book(() => {
    expect merge_may([add_label(2, "890", 24, 22)])
    expect merge_may_not([add_label(2, "890", 24, 24)])
    expect merge_may_not([add_label(2, "890", 22, 22)])
    expect merge_may_not([add_label(2, "891", 24, 22)])
    expect merge_may_not([add_label(1, "890", 24, 22)])
    expect merge_may_not([add_label(4, "890", 24, 22)])
  })
}

test "a merge can't drop a printed price, or change a label that's there" {
  with_book(() => {
    _ = (owner().delete("/orders/1"), owner().delete("/listings/1"))
    delete_entry: sql.Statement = "delete from product where is_counter_entry"

    // None of these stands in for the entry's label.
    older = shop.add_label(2, "890", 22, 22)
    _ = (shop.add_label(2, "891", 24, 22), shop.add_label(3, "890", 24, 22))
    expect merge_may_not([delete_entry])
    expect merge_may([add_label(2, "890", 24, 22), delete_entry])
    expect merge_may_not(["delete from label where id = {older}"])
    expect merge_may_not(["update label set printed_price = 24 where id = {older}"])

    // This one does, and its own selling price stands.
    twin = shop.add_label(2, "890", 24, 23)
    expect merge_may([delete_entry])
    expect merge_may_not(["update label set selling_price = 22 where id = {twin}"])
    expect merge_may_not(["delete from label where pack_id = 3"])
  })
}

fn reprice(label_id: Int, selling: Rupees) -> sql.Statement {
  "update label set selling_price = {selling} where id = {label_id}"
}

test "a merge that's given a price has to leave its label at that price" {
  with_book(() => {
    _ = (owner().delete("/orders/1"), owner().delete("/listings/1"))
    delete_entry: sql.Statement = "delete from product where is_counter_entry"
    expect merge_may([add_label(2, "890", 24, 20.55), delete_entry], given: 20.55)
    expect merge_may([add_label(2, "890", 24, 0), delete_entry], given: 0)
    expect merge_may_not([add_label(2, "890", 24, 22)], given: 0)

    twin = shop.add_label(2, "890", 24, 23)
    expect merge_may([reprice(twin, 20), delete_entry], given: 20)
    expect merge_may_not([reprice(twin, 20.01)], given: 20)
    expect merge_may_not([delete_entry], given: 20)

    // The price ends with its transaction.
    expect merge_may_not([reprice(twin, 20)])
  })
}

test "a merge that's given a price can change no other label, and nothing else of its own" {
  with_book(() => {
    entrys_own = 1
    for other in [
      entrys_own,
      shop.add_label(2, "890", 22, 22),
      shop.add_label(2, "891", 24, 22),
      shop.add_label(1, "890", 24, 22),
      shop.add_label(4, "890", 24, 22),
    ] {
      expect merge_may_not([reprice(other, 20)], given: 20)
    }

    twin = shop.add_label(2, "890", 24, 20)
    expect merge_may_not(["update label set printed_price = 25 where id = {twin}"], given: 20)
    expect merge_may_not(["update label set barcode = '892' where id = {twin}"], given: 20)
    expect merge_may_not(["update label set pack_id = 3 where id = {twin}"], given: 20)
  })
}
