// Books that earlier builds wrote, opened by this one.
import keys
import sql
import server/db { Schema }
import server/scenarios
import server/test_db
import ./books { choices_after_undo, merge_as_24 }
import ./main
import ./shop { Entry, choices, names_with, owner }

with scenarios, Keys, keys.KeyChecks = shop.secrets()

// How many migrations each earlier build had. These never change, since new ones go at the end.
table Build            | migrations: Int {
  before_unpadding     | 16  // The next is unpad_short_barcodes.
  before_merge_records | 18  // The next is create_merge_records.
  before_corrections   | 21  // The next is base_added_labels_on_their_entries.
}

// Saves these rows in that build's tables, and then starts the server, which migrates them.
fn with_earlier_book(build: Build, rows: [Sql], scene: fn()) {
  test_db.run(main.main, Migrations.steps[..build.migrations], inserts: rows, scene)
}

// ## Barcodes

// It's one statement, since an entry can't be saved without its pack and its label.
const book_with_padding: Sql = """
  with
    products as (
      insert into product (name, is_counter_entry) values ('Shampoo', false), ('new thing', true)),
    packs as (insert into pack (product_id, pieces, is_sealed) values (1, 1, true), (2, 1, true))
  insert into label (pack_id, barcode, printed_price, selling_price) values
    (1, '96385074', 2, 2), (1, '0000096385074', 2, 1),
    (1, '0000096385074', 3, 3), (1, '96385074', 3, 1),
    (1, '0000196385074', 3, 3), (1, '00000LOOSEEGG', 3, 3),
    (2, '0000096385074', 3, 2)
  """

test "labels that were saved with zeros before a short barcode keep every printed price" {
  with_earlier_book(:before_unpadding, [book_with_padding], () => {
    expect test_db.rows("select id, barcode, printed_price, selling_price from label order by id")
      == [
        ["1", "96385074", "2.00", "2.00"],
        ["3", "96385074", "3.00", "3.00"],
        ["5", "0000196385074", "3.00", "3.00"],
        ["6", "00000LOOSEEGG", "3.00", "3.00"],
        ["7", "96385074", "3.00", "2.00"],
      ]

    expect owner().get("/scan?barcode=0000096385074").int_at("choices.size") == 3
    expect shop.merge(Entry { id: 2, pack_id: 2 }, 1, 1).int_at("label.id") == 3

    // An older build that's still serving can't save another.
    expect shop.database_accepts("update label set barcode = '12345670' where id = 1")
    expect not shop.database_accepts("update label set barcode = '0000012345670' where id = 1")
  })
}

// ## Merges that were never recorded

// As an earlier merge left it, Shampoo has a pack of 24 with a label, and an entry repeats that.
const book_without_records: Sql = """
  with
    products as (
      insert into product (name, is_counter_entry) values ('Shampoo', false), ('new thing', true)),
    packs as (insert into pack (product_id, pieces, is_sealed) values (1, 24, true), (2, 1, true))
  insert into label (pack_id, barcode, printed_price, selling_price)
  values (1, '333', 48, 48), (2, '333', 48, 40)
  """

test "an entry from before merges were recorded comes back, and the older pack and label stay" {
  with_earlier_book(:before_merge_records, [book_without_records], () => {
    before = shop.whole_book()
    expect owner().get("/merges").json_at("items") == "[]"
    expect shop.merge(Entry { id: 2, pack_id: 2 }, 1, 24).int_at("merge_id") == 1
    expect shop.undo(1).status() == 200 and shop.whole_book() == before
  })
}

// ## Given prices, and corrections that were never recorded

// A and then B have been merged with no price, and C waits.
const two_merges: Sql = """
  with
    products as (
      insert into product (id, name, is_counter_entry)
      values (1, 'Shampoo', false), (4, 'C', true)),
    packs as (
      insert into pack (id, product_id, pieces, is_sealed)
      values (1, 1, 1, true), (4, 4, 1, true), (setval('pack_id_seq', 5), 1, 24, true)),
    labels as (
      insert into label (id, pack_id, barcode, printed_price, selling_price)
      values (3, 4, '333', 48, 44), (setval('label_id_seq', 4), 5, '333', 48, 46))
  insert into merge_record (
    entry_id, entry_pack_id, entry_label_id, name, barcode, printed_price, selling_price, added_at,
    product_id, pack_id, pieces, label_id, label_pack_id, added_label, added_pack)
  values
    (2, 2, 1, 'A', '333', 48, 46, now(), 1, 1, 24, 4, 5, true, true),
    (3, 3, 2, 'B', '333', 48, 47, now(), 1, 1, 24, 4, 5, false, false)
  """

// These are the rows that the build wrote if A was merged at 4.50, and if B then changed 4.50
// to 45.
const a_gave_slip: Sql = "insert into given_price values (4, 1, 4.50, 4.50)"
const b_gave_45: Sql = "insert into given_price values (4, 2, 45, 4.50)"
const sells_at_slip: Sql = "update label set selling_price = 4.50 where id = 4"
const sells_at_45: Sql = "update label set selling_price = 45 where id = 4"

test "the price that an earlier build added a label at can be taken back" {
  with_earlier_book(:before_corrections, [two_merges, a_gave_slip, sells_at_slip], () => {
    expect choices("333") == ["Shampoo 24 48.00 4.50", "C 1 48.00 44.00"]
    expect choices_after_undo(1) == ["Shampoo 24 48.00 46.00", "A 1 48.00 46.00", "C 1 48.00 44.00"]
    _ = merge_as_24(Entry { id: 2, pack_id: 2 })
    expect choices("333") == ["Shampoo 24 48.00 46.00", "C 1 48.00 44.00"]
  })
}

test "an earlier build's undone price doesn't come back with the undo of a later one" {
  with_earlier_book(:before_corrections, [two_merges, a_gave_slip, b_gave_45, sells_at_45], () => {
    _ = merge_as_24(Entry { id: 4, pack_id: 4 })
    expect choices_after_undo(1) == ["Shampoo 24 48.00 45.00", "A 1 48.00 46.00"]
    expect choices_after_undo(2) == ["Shampoo 24 48.00 46.00", "A 1 48.00 46.00", "B 1 48.00 47.00"]
    expect choices_after_undo(3) == ["A 1 48.00 46.00", "B 1 48.00 47.00", "C 1 48.00 44.00"]
  })
}

const a_is_undone: Sql = """
  with
    products as (insert into product (id, name, is_counter_entry) values (2, 'A', true)),
    packs as (insert into pack (id, product_id, pieces, is_sealed) values (2, 2, 1, true)),
    labels as (insert into label values (1, 2, '333', 48, 46))
  update merge_record set is_undone = true where id = 1
  """

test "a correction that an earlier build saved goes to the entry, even from under a given price" {
  with_earlier_book(
    :before_corrections,
    [two_merges, sells_at_45, "insert into given_price values (4, 2, 45, 43)"],
    () => {
      expect choices_after_undo(1)
        == ["Shampoo 24 48.00 45.00", "A 1 48.00 43.00", "C 1 48.00 44.00"]
      expect choices_after_undo(2) == ["A 1 48.00 43.00", "B 1 48.00 43.00", "C 1 48.00 44.00"]
    },
  )
}

test "a price that an earlier build's undo left behind stays, and counts as a correction" {
  with_earlier_book(:before_corrections, [two_merges, sells_at_slip, a_is_undone], () => {
    expect choices("333") == ["Shampoo 24 48.00 4.50", "A 1 48.00 46.00", "C 1 48.00 44.00"]
    expect choices_after_undo(2) == ["A 1 48.00 46.00", "B 1 48.00 4.50", "C 1 48.00 44.00"]
  })
}

test "an earlier build's label that's as it was added isn't taken for a corrected one" {
  with_earlier_book(:before_corrections, [two_merges, a_is_undone], () => {
    expect choices_after_undo(2) == ["A 1 48.00 46.00", "B 1 48.00 47.00", "C 1 48.00 44.00"]
  })
}

test "an earlier build's label that has outlived its merges was corrected, whatever its prices" {
  with_earlier_book(
    :before_corrections,
    [two_merges, "update merge_record set is_undone = true"],
    () => {
      expect choices_after_undo(merge_as_24(Entry { id: 4, pack_id: 4 })) == ["C 1 48.00 46.00"]
    },
  )
}

test "an earlier build's label that a merge reused at another printed price counts as corrected" {
  with_earlier_book(
    :before_corrections,
    [two_merges, "update merge_record set printed_price = 50 where id = 2"],
    () => {
      _ = (merge_as_24(Entry { id: 4, pack_id: 4 }), choices_after_undo(1), choices_after_undo(2))
      expect choices_after_undo(3) == ["A 1 48.00 46.00", "B 1 50.00 47.00", "C 1 48.00 46.00"]
    },
  )
}

// ## Names

const earlier_names: Sql = """
  insert into product (name)
  values ('Nescaf\u{e9}'), ('Nescafe\u{301} Gold'), ('\u{95b}\u{940}\u{930}\u{93e}')
  """

test "a search in either spelling finds an earlier build's names, as they were typed" {
  with_earlier_book(:before_corrections, [earlier_names], () => {
    for part in ["caf\u{e9}", "cafe\u{301}", "nescaf", "cafe"] {
      expect names_with(part) == ["Nescaf\u{e9}", "Nescafe\u{301} Gold"]
    }

    for part in ["\u{91c}\u{93c}\u{940}\u{930}\u{93e}", "\u{95b}\u{940}\u{930}\u{93e}"] {
      expect names_with(part) == ["\u{95b}\u{940}\u{930}\u{93e}"]
    }

    for part in ["%", "_", "\\", "\u{ff05}", "caf\u{e8}"] { expect names_with(part).is_empty() }
  })
}
