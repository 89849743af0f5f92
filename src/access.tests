// A server of the test's own, whose routes misuse what a helper is given to add an entry with.
import keys
import server/db { Db, Schema, Tx }
import server/scenarios
import server/test_db
import server/verbs { Verbs }
import ./database
import ./shop { whole_book }

with scenarios, Keys, keys.KeyChecks = shop.secrets()

type Misuse =
  | rename
  | delete_entry
  | unseal
  | delete_pack
  | reprice
  | reprice_by_upsert
  | delete_label
  | add_real_product
  | add_real_pack
  | add_real_label

// Product 1 and pack 1 are real, and product 2 and pack 2 are an entry's.
fn misuse(writer: Writer, edit tx: Tx, name: Str) {
  (entries, entry_packs) = (entries_to_add(writer), entry_packs_to_add(writer))
  entry_labels = entry_labels_to_add(writer)
  match Misuse.from_name(name) else panic("the test names a misuse") {
    :rename => tx.must_change("update {entries} set name = 'mine' where id = 2")
    :delete_entry => tx.must_change("delete from {entries} where id = 2")
    :unseal => tx.must_change("update {entry_packs} set is_sealed = false where id = 2")
    :delete_pack => tx.must_change("delete from {entry_packs} where id = 2")
    :reprice => tx.must_change("update {entry_labels} set selling_price = 1 where pack_id = 2")
    :reprice_by_upsert => tx.must_change("""
      insert into {entry_labels} (pack_id, barcode, printed_price, selling_price)
      values (2, '890', 24, 1)
      on conflict (pack_id, barcode, printed_price) do update set selling_price = 1
      """)
    :delete_label => tx.must_change("delete from {entry_labels} where pack_id = 2")
    :add_real_product => tx.must_change("insert into {entries} (name) values ('mine')")
    :add_real_pack => tx.must_change(
      "insert into {entry_packs} (product_id, pieces, is_sealed) values (1, 6, true)"
    )
    :add_real_label => tx.must_change("""
      insert into {entry_labels} (pack_id, barcode, printed_price, selling_price)
      values (1, '890', 24, 1)
      """)
  }
}

fn main() {
  var opened = db.open_from_settings(db.all_serializable())
  opened.migrate<database.Migrations>()
  with Db = opened {
    http.serve(
      "127.0.0.1",
      8090,
      http.Config {},
      request => auth.by_hash_with_id(request.bearer(), find_helper, person => person.account_id()),
      http.json_errors,
      router => router.change("POST /:name", misuse),
    )
  }
}

// It's one statement, since an entry can't be saved without its pack and its label.
const book: Sql = """
  with
    helpers as (
      insert into helper (name, token_hash) values ('Raju', sha256(repeat('a', 43)::bytea))),
    products as (
      insert into product (name, is_counter_entry) values ('Shampoo', false), ('new thing', true)),
    packs as (insert into pack (product_id, pieces, is_sealed) values (1, 12, true), (2, 1, true))
  insert into label (pack_id, barcode, printed_price, selling_price) values (2, '890', 24, 23)
  """

test "what a helper adds entries with can't change one, or add anything else" {
  test_db.run(main, database.Migrations.steps, inserts: [book], () => {
    before = whole_book()
    for tried in Misuse.all {
      status = match tried {
        :rename | :delete_entry | :unseal | :delete_pack | :reprice | :delete_label => 404
        :add_real_product | :add_real_pack | :add_real_label => 403
        :reprice_by_upsert => 500  // The library won't send an upsert through these rows.
      }

      reply = shop.with_token("Raju", "a".repeat(43)).post("/{tried.name}", "")
      expect (tried, reply.status()) == (tried, status)
      expect whole_book() == before
    }
  })
}
