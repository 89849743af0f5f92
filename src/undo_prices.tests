// What a label and its entries sell at after an undo. Each test starts from entries A, B and C.
import keys
import tasks
import server/scenarios
import ./books { choices_after_undo, merge_as_24, shampoo, single, with_three_entries }
import ./prices { Rupees }
import ./shop { Entry, choices, owner, sizes }

with scenarios, Keys, keys.KeyChecks = shop.secrets()

// These are all on the pack of 24.
fn label_ids() -> List<Int> {
  shop.ints(owner().get("/products/{shampoo}"), "labels", "id")
}

fn correct(selling: Rupees, printed: Rupees = 48, barcode: Str = "333") {
  id = label_ids()[0]
  expect owner().put("/labels/{id}", shop.label_body(barcode, printed, selling)).status() == 200
}

// ## Given prices

test "an undo takes back the price of the merge that added a shared label" {
  with_three_entries((a, b, _) => {
    _ = (merge_as_24(a, 4.50), merge_as_24(b))
    expect choices_after_undo(1) == ["Shampoo 24 48.00 46.00", "A 1 48.00 46.00", "C 1 48.00 44.00"]
    _ = merge_as_24(a)
    expect choices("333") == ["Shampoo 24 48.00 46.00", "C 1 48.00 44.00"]
  })
}

test "an undone price doesn't come back once its entry has been merged again" {
  with_three_entries((a, b, _) => {
    _ = (merge_as_24(a, 4.50), merge_as_24(b, 45), choices_after_undo(1), merge_as_24(a))
    expect choices("333") == ["Shampoo 24 48.00 45.00", "C 1 48.00 44.00"]
    expect choices_after_undo(2) == ["Shampoo 24 48.00 46.00", "B 1 48.00 47.00", "C 1 48.00 44.00"]
  })
}

test "an undone price doesn't come back with the undo of a later one" {
  with_three_entries((a, b, c) => {
    _ = (merge_as_24(a, 4.50), merge_as_24(b), merge_as_24(c, 45))
    expect choices_after_undo(1) == ["Shampoo 24 48.00 45.00", "A 1 48.00 46.00"]
    expect choices_after_undo(3) == ["Shampoo 24 48.00 46.00", "A 1 48.00 46.00", "C 1 48.00 44.00"]
    expect choices_after_undo(2) == ["A 1 48.00 46.00", "B 1 48.00 47.00", "C 1 48.00 44.00"]
    expect sizes(shampoo) == [1]
  })
}

test "a label that outlives the merge that added it goes back to that entry's price, however low" {
  with_three_entries((a, _, _) => {
    _ = (merge_as_24(shop.add_entry("333", 48, 4, "D"), 45), merge_as_24(a))
    expect choices_after_undo(1)
      == ["Shampoo 24 48.00 4.00", "B 1 48.00 47.00", "C 1 48.00 44.00", "D 1 48.00 4.00"]
  })
}

// ## Corrections

test "the entry waits again at its own price, unless the owner has corrected the given one" {
  (sent, waits_at) = each((none, "46.00"), (some(Rupees(45)), "46.00"), (some(Rupees(43)), "43.00"))
  with_three_entries((a, _, _) => {
    _ = merge_as_24(a, 45)
    if sent is some(selling) { correct(selling) }
    expect choices_after_undo(1) == ["A 1 48.00 {waits_at}", "B 1 48.00 47.00", "C 1 48.00 44.00"]
  })
}

test "a shared label's new selling price goes to the entry that it was made from, and to the last" {
  with_three_entries((a, b, _) => {
    _ = (merge_as_24(a), merge_as_24(b))
    correct(45)
    for id in [1, 2] {
      expect shop.undo(id).json_at("entry.selling_price") == "45.00"
    }
  })
}

test "an entry takes a correction of its label, and not the price that a later merge gave that" {
  (first, second) = each((1, 2), (2, 1))
  (given, is_corrected) = (each(none, some(Rupees(45))), each(false, true))
  with_three_entries((a, b, _) => {
    _ = merge_as_24(a, given)
    if is_corrected { correct(43) }
    _ = (merge_as_24(b, 40), choices_after_undo(first))

    a_waits_at = if is_corrected { "43.00" } else { "46.00" }
    b_waits_at = if is_corrected and second == 2 { "43.00" } else { "47.00" }
    expect choices_after_undo(second)
      == ["A 1 48.00 {a_waits_at}", "B 1 48.00 {b_waits_at}", "C 1 48.00 44.00"]
  })
}

test "a correction outlasts the price of the merge that added a shared label" {
  with_three_entries((a, b, _) => {
    _ = (merge_as_24(a, 4.50), merge_as_24(b))
    correct(43)
    expect choices_after_undo(1) == ["Shampoo 24 48.00 43.00", "A 1 48.00 43.00", "C 1 48.00 44.00"]
  })
}

test "a removed label's correction goes to the entry, even if another merge added the label" {
  with_three_entries((a, b, _) => {
    _ = (merge_as_24(a), merge_as_24(b), choices_after_undo(1))
    correct(45)
    expect shop.undo(2).json_at("entry.selling_price") == "45.00"
    expect choices("333") == ["A 1 48.00 46.00", "B 1 48.00 45.00", "C 1 48.00 44.00"]
    expect sizes(shampoo) == [1]
  })
}

test "only the entry whose undo removes the label takes its correction, and not a later given price" {
  with_three_entries((a, b, c) => {
    _ = (merge_as_24(a), merge_as_24(b), choices_after_undo(1))
    correct(45)
    _ = merge_as_24(c, 40)
    expect choices_after_undo(2) == ["Shampoo 24 48.00 40.00", "A 1 48.00 46.00", "B 1 48.00 47.00"]
    expect choices_after_undo(3) == ["A 1 48.00 46.00", "B 1 48.00 47.00", "C 1 48.00 45.00"]
  })
}

test "an entry takes a correction that was made before its merge, if the undo removes the label" {
  with_three_entries((a, _, _) => {
    _ = merge_as_24(a)
    correct(46, printed: 50)
    expect choices_after_undo(1)
      == ["Shampoo 24 50.00 46.00", "A 1 48.00 46.00", "B 1 48.00 47.00", "C 1 48.00 44.00"]
    correct(45)
    expect choices_after_undo(merge_as_24(a))
      == ["A 1 48.00 45.00", "B 1 48.00 47.00", "C 1 48.00 44.00"]
    expect sizes(shampoo) == [1]
  })
}

test "a correction back to a label's first price counts, but sending it as it is doesn't" {
  (first_sent, waits_at) = each((Rupees(45), "B 1 48.00 46.00"), (Rupees(46), "B 1 48.00 47.00"))
  with_three_entries((a, b, _) => {
    _ = (merge_as_24(a), merge_as_24(b), choices_after_undo(1))
    correct(first_sent)
    correct(46)
    expect choices_after_undo(2) == ["A 1 48.00 46.00", waits_at, "C 1 48.00 44.00"]
  })
}

test "a label that's sent with no selling price is corrected to sell at its printed price" {
  with_three_entries((a, b, _) => {
    _ = (merge_as_24(a, 45), merge_as_24(b))
    sent = owner().put("/labels/{label_ids()[0]}", `{"barcode":"333","printed_price":48}`)
    expect sent.json_at("selling_price") == "48.00"
    expect choices_after_undo(1) == ["Shampoo 24 48.00 48.00", "A 1 48.00 48.00", "C 1 48.00 44.00"]
    expect choices_after_undo(2) == ["A 1 48.00 48.00", "B 1 48.00 48.00", "C 1 48.00 44.00"]
    expect sizes(shampoo) == [1]
  })
}

test "a waiting entry's correction is its own price, and no correction of the label made from it" {
  with_three_entries((a, b, _) => {
    own = owner().get("/products/{b.id}").int_at("labels.0.id")
    expect owner().put("/labels/{own}", shop.label_body("333", 48, 42)).status() == 200
    _ = (merge_as_24(b, 45), merge_as_24(a))
    expect choices_after_undo(1) == ["Shampoo 24 48.00 42.00", "B 1 48.00 42.00", "C 1 48.00 44.00"]
    expect choices_after_undo(2) == ["A 1 48.00 46.00", "B 1 48.00 42.00", "C 1 48.00 44.00"]
    expect sizes(shampoo) == [1]
  })
}

// ## A label of the owner's own

// Each merge reuses this label, which starts by selling at 28.
fn add_own_label() {
  _ = shop.add_label(shop.add_pack(shampoo, 24), "333", 48, 28)
}

// Undoes a merge that reused it, and returns what it then sells at. The entry has to wait at the
// price that it was entered with.
fn price_after_undo(merge_id: Int) -> Text {
  entry = shop.line(shop.undo(merge_id), "entry", ["name", "selling_price"])
  expect entry is `"A" 46.00` | `"B" 47.00` | `"C" 44.00` | `"D" 5.00`
  owner().get("/products/{shampoo}").json_at("labels.0.selling_price")
}

test "the owner's own label stays, and the entry gets its own selling price back" {
  with_three_entries((a, _, _) => {
    add_own_label()
    expect choices_after_undo(merge_as_24(a))
      == ["Shampoo 24 48.00 28.00", "A 1 48.00 46.00", "B 1 48.00 47.00", "C 1 48.00 44.00"]
  })
}

test "a reused label sells at the latest given price that still stands, and at last at its own" {
  (order, prices) = each(
    ([4, 3, 2, 1], ["25.00", "0.00", "25.00", "28.00"]),
    ([1, 2, 3, 4], ["25.00", "25.00", "28.00", "28.00"]),
    ([1, 3, 4, 2], ["25.00", "0.00", "0.00", "28.00"]),
  )

  with_three_entries((a, b, c) => {
    add_own_label()
    d = shop.add_entry("333", 48, 5, "D")
    _ = (merge_as_24(a, 25), merge_as_24(b, 0), merge_as_24(c, 25), merge_as_24(d))
    for i, id in order { expect price_after_undo(id) == prices[i] }
  })
}

test "an undo leaves a label that has been corrected, even to an earlier merge's price" {
  (first, second) = each((1, 2), (2, 1))
  (barcode, printed, selling) = each(("333", 48, 25), ("333", 22, 20), ("334", 48, 20))
  with_three_entries((a, b, _) => {
    add_own_label()
    _ = (merge_as_24(a, 25), merge_as_24(b, 20))
    correct(Rupees(selling), Rupees(printed), barcode)
    for id in [first, second] { expect price_after_undo(id) == "{selling}.00" }
  })
}

test "a correction between two given prices is what the label goes back to" {
  (first, second, between) = each((1, 2, "20.00"), (2, 1, "26.00"))
  with_three_entries((a, b, _) => {
    add_own_label()
    _ = merge_as_24(a, 25)
    correct(26)
    _ = merge_as_24(b, 20)
    expect price_after_undo(first) == between and price_after_undo(second) == "26.00"
  })
}

// ## Races and failures

test "prices that are given to one label and taken back at once leave it as it was in the end" {
  with_three_entries((a, b, c) => {
    add_own_label()
    before = shop.whole_book()
    _ = merge_as_24(a, 25)
    replies = simulate(only: [], () => tasks.map_index(3, i => match i {
      0 => shop.undo(1)
      1 => shop.merge(b, single, 24, selling: 21)
      else => shop.merge(c, single, 24, selling: 22)
    }))

    expect replies.all(reply => reply.status() == 200)
    [earlier, later] =
      replies[1..].sorted_by(reply => reply.int_at("merge_id")) else panic("there are two merges")
    expect choices("333")[0] == "Shampoo 24 48.00 {later.json_at("label.selling_price")}"
    expect price_after_undo(later.int_at("merge_id")) == earlier.json_at("label.selling_price")
    expect shop.undo(earlier.int_at("merge_id")).status() == 200 and shop.whole_book() == before
  })
}

test "a correction that races the undo of a given price is never overwritten" {
  with_three_entries((a, _, _) => {
    add_own_label()
    label = shop.merge(a, single, 24, selling: 25).int_at("label.id")
    statuses = simulate(only: [], () => tasks.map_index(2, i => {
      if i == 0 { return shop.undo(1).status() }
      owner().put("/labels/{label}", shop.label_body("333", 26, 25)).status()
    }))

    expect statuses == [200, 200]
    expect choices("333")
      == ["Shampoo 24 26.00 25.00", "A 1 48.00 46.00", "B 1 48.00 47.00", "C 1 48.00 44.00"]
  })
}

test "whatever fails, a price that's given with a retried merge can be taken back" {
  set_time_limit(5m)
  with_three_entries((a, _, _) => {
    add_own_label()
    before = shop.whole_book()
    retrying = owner().with_header("idempotency-key", "k")
    (path, body) = ("/entries/{a.id}/merge", shop.merge_body(single, 24, selling: 25))

    _ = simulate(() => retrying.post(path, body))
    merge_id = retrying.post(path, body).int_at("merge_id")
    expect choices("333") == ["Shampoo 24 48.00 25.00", "B 1 48.00 47.00", "C 1 48.00 44.00"]
    expect shop.undo(merge_id).status() == 200 and shop.whole_book() == before
  })
}

// ## Any history of one barcode

type Which = Int where 0 <= it <= 2

type Step =
  | merge_or_undo(Which, gives_price: Bool)
  | correct(changes_printed_price: Bool)  // This goes to the latest merge's label.

data Standing { merge_id: Int, given: Rupees? }

// No two steps use the same price, so each price in a scan tells where it came from.
data History {
  entries: List<Entry>,
  standing: List<Standing?> = [none, none, none],
  label_id: Int? = none,
  next_price: Rupees = 0,
  taken_back: List<Rupees> = [],
  corrected: Map<Int, Rupees> = Map(),  // These are the labels that no merge has priced since.
}

fn History.new_price(edit self) -> Rupees { replace(edit @next_price, @next_price + 1) }

fn History.merge(edit self, which: Which, gives_price: Bool) {
  given = if gives_price { some(@new_price()) } else { none }
  merged = shop.merge(@entries[which], single, 24, given)
  @standing[which] = Standing { merge_id: merged.int_at("merge_id"), given }
  id = merged.int_at("label.id")
  @label_id = id
  if gives_price { _ = @corrected.swap_remove(id) }
}

fn History.correct(edit self, printed: Rupees) {
  id = @label_id else return
  if not label_ids().has(id) { return }
  price = @new_price()
  reply = owner().put("/labels/{id}", shop.label_body("333", printed, price))
  if reply.status() == 409 { return }  // The pack has another label at that printed price.
  expect reply.status() == 200
  @corrected[id] = price
}

fn History.undo(edit self, which: Which) {
  undone = @standing[which].take() else return
  if undone.given is some(price) { @taken_back.push(price) }
  after = choices_after_undo(undone.merge_id)
  for price in @taken_back { expect not has_price(after, price) }
  for _, price in @corrected { expect has_price(after, price) }

  remaining = label_ids()
  @corrected.retain((id, _) => remaining.has(id))
}

fn has_price(offered: [Text], price: Rupees) -> Bool {
  offered.any(choice => choice.ends_with(" {price}"))
}

test "no undo leaves an undone price on offer, or loses a corrected one" (steps: [Step; 16]) {
  set_time_limit(5m)
  with_three_entries((a, b, c) => {
    var history = History { entries: [a, b, c] }
    for step in steps {
      match step {
        :merge_or_undo(which, _) if history.standing[which] is not none => history.undo(which)
        :merge_or_undo(which, gives_price) => history.merge(which, gives_price)
        :correct(changes_printed) => history.correct(if changes_printed { 50 } else { 48 })
      }
    }

    for which in 0..3 { history.undo(which) }
  })
}
