// What a label that several merges share sells at, and what their entries wait at.
import keys
import server/db { Schema }
import server/scenarios
import server/test_db
import ./books { shampoo, single, with_three_entries }
import ./database
import ./main
import ./prices { Rupees }
import ./shop { Entry, choices, owner, sizes }

with scenarios, Keys, keys.KeyChecks = shop.secrets()

// Merges the entry as 24 singles, and returns the merge's id.
fn merge(entry: Entry, selling: Rupees? = none) -> Int {
  shop.merge(entry, single, 24, selling).int_at("merge_id")
}

fn choices_after_undo(merge_id: Int) -> List<Text> {
  expect shop.undo(merge_id).status() == 200
  choices("333")
}

// These are all on the pack of 24.
fn label_ids() -> List<Int> {
  shop.ints(owner().get("/products/{shampoo}"), "labels", "id")
}

fn correct(selling: Rupees, printed: Rupees = 48) {
  id = label_ids()[0]
  expect owner().put("/labels/{id}", shop.label_body("333", printed, selling)).status() == 200
}

// ## Given prices

test "an undo takes back the price of the merge that added a shared label" {
  with_three_entries((a, b, _) => {
    _ = (merge(a, 4.50), merge(b))
    expect choices_after_undo(1) == ["Shampoo 24 48.00 46.00", "A 1 48.00 46.00", "C 1 48.00 44.00"]
    _ = merge(a)
    expect choices("333") == ["Shampoo 24 48.00 46.00", "C 1 48.00 44.00"]
  })
}

test "an undone price doesn't come back once its entry has been merged again" {
  with_three_entries((a, b, _) => {
    _ = (merge(a, 4.50), merge(b, 45), choices_after_undo(1), merge(a))
    expect choices("333") == ["Shampoo 24 48.00 45.00", "C 1 48.00 44.00"]
    expect choices_after_undo(2) == ["Shampoo 24 48.00 46.00", "B 1 48.00 47.00", "C 1 48.00 44.00"]
  })
}

test "an undone price doesn't come back with the undo of a later one" {
  with_three_entries((a, b, c) => {
    _ = (merge(a, 4.50), merge(b), merge(c, 45))
    expect choices_after_undo(1) == ["Shampoo 24 48.00 45.00", "A 1 48.00 46.00"]
    expect choices_after_undo(3) == ["Shampoo 24 48.00 46.00", "A 1 48.00 46.00", "C 1 48.00 44.00"]
    expect choices_after_undo(2) == ["A 1 48.00 46.00", "B 1 48.00 47.00", "C 1 48.00 44.00"]
    expect sizes(shampoo) == [1]
  })
}

// ## Corrections

test "a correction outlasts the price of the merge that added a shared label" {
  with_three_entries((a, b, _) => {
    _ = (merge(a, 4.50), merge(b))
    correct(43)
    expect choices_after_undo(1) == ["Shampoo 24 48.00 43.00", "A 1 48.00 43.00", "C 1 48.00 44.00"]
  })
}

test "a removed label's correction goes to the entry, even if another merge added the label" {
  with_three_entries((a, b, _) => {
    _ = (merge(a), merge(b), choices_after_undo(1))
    correct(45)
    expect shop.undo(2).json_at("entry.selling_price") == "45.00"
    expect choices("333") == ["A 1 48.00 46.00", "B 1 48.00 45.00", "C 1 48.00 44.00"]
    expect sizes(shampoo) == [1]
  })
}

test "only the entry whose undo removes the label takes its correction, and not a later given price" {
  with_three_entries((a, b, c) => {
    _ = (merge(a), merge(b), choices_after_undo(1))
    correct(45)
    _ = merge(c, 40)
    expect choices_after_undo(2) == ["Shampoo 24 48.00 40.00", "A 1 48.00 46.00", "B 1 48.00 47.00"]
    expect choices_after_undo(3) == ["A 1 48.00 46.00", "B 1 48.00 47.00", "C 1 48.00 45.00"]
  })
}

test "an entry takes a correction that was made before its merge, if the undo removes the label" {
  with_three_entries((a, _, _) => {
    _ = merge(a)
    correct(46, printed: 50)
    expect choices_after_undo(1)
      == ["Shampoo 24 50.00 46.00", "A 1 48.00 46.00", "B 1 48.00 47.00", "C 1 48.00 44.00"]
    correct(45)
    expect choices_after_undo(merge(a)) == ["A 1 48.00 45.00", "B 1 48.00 47.00", "C 1 48.00 44.00"]
    expect sizes(shampoo) == [1]
  })
}

test "a correction back to a label's first price counts, but sending it as it is doesn't" {
  (first_sent, waits_at) = each((Rupees(45), "B 1 48.00 46.00"), (Rupees(46), "B 1 48.00 47.00"))
  with_three_entries((a, b, _) => {
    _ = (merge(a), merge(b), choices_after_undo(1))
    correct(first_sent)
    correct(46)
    expect choices_after_undo(2) == ["A 1 48.00 46.00", waits_at, "C 1 48.00 44.00"]
  })
}

test "a label that's sent with no selling price is corrected to sell at its printed price" {
  with_three_entries((a, b, _) => {
    _ = (merge(a, 45), merge(b))
    sent = owner().put("/labels/{label_ids()[0]}", `{"barcode":"333","printed_price":48}`)
    expect sent.json_at("selling_price") == "48.00"
    expect choices_after_undo(1) == ["Shampoo 24 48.00 48.00", "A 1 48.00 48.00", "C 1 48.00 44.00"]
    expect choices_after_undo(2) == ["A 1 48.00 48.00", "B 1 48.00 48.00", "C 1 48.00 44.00"]
    expect sizes(shampoo) == [1]
  })
}

test "a waiting entry's correction is its own price, and no correction of the label made from it" {
  with_three_entries((a, b, _) => {
    own = owner().get("/products/{b.id}").int_at("labels.0.id")
    expect owner().put("/labels/{own}", shop.label_body("333", 48, 42)).status() == 200
    _ = (merge(b, 45), merge(a))
    expect choices_after_undo(1) == ["Shampoo 24 48.00 42.00", "B 1 48.00 42.00", "C 1 48.00 44.00"]
    expect choices_after_undo(2) == ["A 1 48.00 46.00", "B 1 48.00 42.00", "C 1 48.00 44.00"]
    expect sizes(shampoo) == [1]
  })
}

// ## A book from an earlier build

// A and then B have been merged with no price, and C waits.
const two_merges: Sql = """
  with
    products as (
      insert into product (id, name, is_counter_entry)
      values (1, 'Shampoo', false), (4, 'C', true)),
    packs as (
      insert into pack (id, product_id, pieces, is_sealed)
      values (1, 1, 1, true), (4, 4, 1, true), (setval('pack_id_seq', 5), 1, 24, true)),
    labels as (
      insert into label (id, pack_id, barcode, printed_price, selling_price)
      values (3, 4, '333', 48, 44), (setval('label_id_seq', 4), 5, '333', 48, 46))
  insert into merge_record (
    entry_id, entry_pack_id, entry_label_id, name, barcode, printed_price, selling_price, added_at,
    product_id, pack_id, pieces, label_id, label_pack_id, added_label, added_pack)
  values
    (2, 2, 1, 'A', '333', 48, 46, now(), 1, 1, 24, 4, 5, true, true),
    (3, 3, 2, 'B', '333', 48, 47, now(), 1, 1, 24, 4, 5, false, false)
  """

// These are the rows that it wrote if A was merged at 4.50, and if B then changed 4.50 to 45.
const a_gave_slip: Sql = "insert into given_price values (4, 1, 4.50, 4.50)"
const b_gave_45: Sql = "insert into given_price values (4, 2, 45, 4.50)"
const sells_at_slip: Sql = "update label set selling_price = 4.50 where id = 4"
const sells_at_45: Sql = "update label set selling_price = 45 where id = 4"

fn with_earlier_book(rows: [Sql], scene: fn()) {
  test_db.run(main.main, database.Migrations.steps[..21], inserts: rows, scene)
}

test "the price that an earlier build added a label at can be taken back" {
  with_earlier_book([two_merges, a_gave_slip, sells_at_slip], () => {
    expect choices("333") == ["Shampoo 24 48.00 4.50", "C 1 48.00 44.00"]
    expect choices_after_undo(1) == ["Shampoo 24 48.00 46.00", "A 1 48.00 46.00", "C 1 48.00 44.00"]
    _ = merge(Entry { id: 2, pack_id: 2 })
    expect choices("333") == ["Shampoo 24 48.00 46.00", "C 1 48.00 44.00"]
  })
}

test "that price doesn't come back with the undo of another that the earlier build gave" {
  with_earlier_book([two_merges, a_gave_slip, b_gave_45, sells_at_45], () => {
    _ = merge(Entry { id: 4, pack_id: 4 })
    expect choices_after_undo(1) == ["Shampoo 24 48.00 45.00", "A 1 48.00 46.00"]
    expect choices_after_undo(2) == ["Shampoo 24 48.00 46.00", "A 1 48.00 46.00", "B 1 48.00 47.00"]
    expect choices_after_undo(3) == ["A 1 48.00 46.00", "B 1 48.00 47.00", "C 1 48.00 44.00"]
  })
}

const a_is_undone: Sql = """
  with
    products as (insert into product (id, name, is_counter_entry) values (2, 'A', true)),
    packs as (insert into pack (id, product_id, pieces, is_sealed) values (2, 2, 1, true)),
    labels as (insert into label values (1, 2, '333', 48, 46))
  update merge_record set is_undone = true where id = 1
  """

test "a correction that an earlier build saved goes to the entry, even from under a given price" {
  with_earlier_book(
    [two_merges, sells_at_45, "insert into given_price values (4, 2, 45, 43)"],
    () => {
      expect choices_after_undo(1)
        == ["Shampoo 24 48.00 45.00", "A 1 48.00 43.00", "C 1 48.00 44.00"]
      expect choices_after_undo(2) == ["A 1 48.00 43.00", "B 1 48.00 43.00", "C 1 48.00 44.00"]
    },
  )
}

test "a price that an earlier build's undo left behind stays, and counts as a correction" {
  with_earlier_book([two_merges, sells_at_slip, a_is_undone], () => {
    expect choices("333") == ["Shampoo 24 48.00 4.50", "A 1 48.00 46.00", "C 1 48.00 44.00"]
    expect choices_after_undo(2) == ["A 1 48.00 46.00", "B 1 48.00 4.50", "C 1 48.00 44.00"]
  })
}

test "an earlier build's label that's as it was added isn't taken for a corrected one" {
  with_earlier_book([two_merges, a_is_undone], () => {
    expect choices_after_undo(2) == ["A 1 48.00 46.00", "B 1 48.00 47.00", "C 1 48.00 44.00"]
  })
}

test "an earlier build's label that has outlived its merges was corrected, whatever its prices" {
  with_earlier_book([two_merges, "update merge_record set is_undone = true"], () => {
    expect choices_after_undo(merge(Entry { id: 4, pack_id: 4 })) == ["C 1 48.00 46.00"]
  })
}

test "so was one that a merge reused while it had another printed price" {
  with_earlier_book([two_merges, "update merge_record set printed_price = 50 where id = 2"], () => {
    _ = (merge(Entry { id: 4, pack_id: 4 }), choices_after_undo(1), choices_after_undo(2))
    expect choices_after_undo(3) == ["A 1 48.00 46.00", "B 1 50.00 47.00", "C 1 48.00 46.00"]
  })
}

// ## Any history of one barcode

type Which = Int where 0 <= it <= 2

type Step =
  | merge_or_undo(Which, gives_price: Bool)
  | correct(changes_printed_price: Bool)  // This goes to the latest merge's label.

data Standing { merge_id: Int, given: Rupees? }

// No two steps use the same price, so each price in a scan tells where it came from.
data History {
  entries: List<Entry>,
  standing: List<Standing?> = [none, none, none],
  label_id: Int? = none,
  next_price: Rupees = 0,
  taken_back: List<Rupees> = [],
  corrected: Map<Int, Rupees> = Map(),  // These are the labels that no merge has priced since.
}

fn History.new_price(edit self) -> Rupees { replace(edit @next_price, @next_price + 1) }

fn History.merge(edit self, which: Which, gives_price: Bool) {
  given = if gives_price { some(@new_price()) } else { none }
  merged = shop.merge(@entries[which], single, 24, given)
  @standing[which] = Standing { merge_id: merged.int_at("merge_id"), given }
  id = merged.int_at("label.id")
  @label_id = id
  if gives_price { _ = @corrected.swap_remove(id) }
}

fn History.correct(edit self, printed: Rupees) {
  id = @label_id else return
  if not label_ids().has(id) { return }
  price = @new_price()
  reply = owner().put("/labels/{id}", shop.label_body("333", printed, price))
  if reply.status() == 409 { return }  // The pack has another label at that printed price.
  expect reply.status() == 200
  @corrected[id] = price
}

fn History.undo(edit self, which: Which) {
  undone = @standing[which].take() else return
  if undone.given is some(price) { @taken_back.push(price) }
  after = choices_after_undo(undone.merge_id)
  for price in @taken_back { expect not has_price(after, price) }
  for _, price in @corrected { expect has_price(after, price) }

  remaining = label_ids()
  @corrected.retain((id, _) => remaining.has(id))
}

fn has_price(offered: [Text], price: Rupees) -> Bool {
  offered.any(choice => choice.ends_with(" {price}"))
}

test "no undo leaves an undone price on offer, or loses a corrected one" (steps: [Step; 16]) {
  set_time_limit(5m)
  with_three_entries((a, b, c) => {
    var history = History { entries: [a, b, c] }
    for step in steps {
      match step {
        :merge_or_undo(which, _) if history.standing[which] is not none => history.undo(which)
        :merge_or_undo(which, gives_price) => history.merge(which, gives_price)
        :correct(changes_printed) => history.correct(if changes_printed { 50 } else { 48 })
      }
    }

    for which in 0..3 { history.undo(which) }
  })
}
