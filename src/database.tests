import keys
import sql
import server/db { Schema }
import server/scenarios
import server/test_db
import ./main
import ./shop { Entry, owner }

with scenarios, Keys, keys.KeyChecks = shop.secrets()

// It's one statement, since an entry can't be saved without its pack and its label.
const book_with_padding: Sql = """
  with
    products as (
      insert into product (name, is_counter_entry) values ('Shampoo', false), ('new thing', true)),
    packs as (insert into pack (product_id, pieces, is_sealed) values (1, 1, true), (2, 1, true))
  insert into label (pack_id, barcode, printed_price, selling_price) values
    (1, '96385074', 2, 2), (1, '0000096385074', 2, 1),
    (1, '0000096385074', 3, 3), (1, '96385074', 3, 1),
    (1, '0000196385074', 3, 3), (1, '00000LOOSEEGG', 3, 3),
    (2, '0000096385074', 3, 2)
  """

test "labels that were saved with zeros before a short barcode keep every printed price" {
  before_unpadding = Migrations.steps[..16]
  test_db.run(main.main, before_unpadding, inserts: [book_with_padding], () => {
    expect test_db.rows("select id, barcode, printed_price, selling_price from label order by id")
      == [
        ["1", "96385074", "2.00", "2.00"],
        ["3", "96385074", "3.00", "3.00"],
        ["5", "0000196385074", "3.00", "3.00"],
        ["6", "00000LOOSEEGG", "3.00", "3.00"],
        ["7", "96385074", "3.00", "2.00"],
      ]

    expect owner().get("/scan?barcode=0000096385074").int_at("choices.size") == 3
    expect shop.merge(Entry { id: 2, pack_id: 2 }, 1, 1).int_at("label.id") == 3

    // An older build that's still serving can't save another.
    expect shop.database_accepts("update label set barcode = '12345670' where id = 1")
    expect not shop.database_accepts("update label set barcode = '0000012345670' where id = 1")
  })
}

// As an earlier merge left it, Shampoo has a pack of 24 with a label, and an entry repeats that.
const book_without_records: Sql = """
  with
    products as (
      insert into product (name, is_counter_entry) values ('Shampoo', false), ('new thing', true)),
    packs as (insert into pack (product_id, pieces, is_sealed) values (1, 24, true), (2, 1, true))
  insert into label (pack_id, barcode, printed_price, selling_price)
  values (1, '333', 48, 48), (2, '333', 48, 40)
  """

test "an entry from before merges were recorded comes back, and the older pack and label stay" {
  before_records = Migrations.steps[..18]
  test_db.run(main.main, before_records, inserts: [book_without_records], () => {
    before = shop.whole_book()
    expect owner().get("/merges").json_at("items") == "[]"
    expect shop.merge(Entry { id: 2, pack_id: 2 }, 1, 24).int_at("merge_id") == 1
    expect shop.undo(1).status() == 200 and shop.whole_book() == before
  })
}
