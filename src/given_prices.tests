// What a label that several merges share sells at, and what their entries wait at.
import keys
import server/scenarios
import ./books { choices_after_undo, merge_as_24, shampoo, single, with_three_entries }
import ./prices { Rupees }
import ./shop { Entry, choices, owner, sizes }

with scenarios, Keys, keys.KeyChecks = shop.secrets()

// These are all on the pack of 24.
fn label_ids() -> List<Int> {
  shop.ints(owner().get("/products/{shampoo}"), "labels", "id")
}

fn correct(selling: Rupees, printed: Rupees = 48) {
  id = label_ids()[0]
  expect owner().put("/labels/{id}", shop.label_body("333", printed, selling)).status() == 200
}

// ## Given prices

test "an undo takes back the price of the merge that added a shared label" {
  with_three_entries((a, b, _) => {
    _ = (merge_as_24(a, 4.50), merge_as_24(b))
    expect choices_after_undo(1) == ["Shampoo 24 48.00 46.00", "A 1 48.00 46.00", "C 1 48.00 44.00"]
    _ = merge_as_24(a)
    expect choices("333") == ["Shampoo 24 48.00 46.00", "C 1 48.00 44.00"]
  })
}

test "an undone price doesn't come back once its entry has been merged again" {
  with_three_entries((a, b, _) => {
    _ = (merge_as_24(a, 4.50), merge_as_24(b, 45), choices_after_undo(1), merge_as_24(a))
    expect choices("333") == ["Shampoo 24 48.00 45.00", "C 1 48.00 44.00"]
    expect choices_after_undo(2) == ["Shampoo 24 48.00 46.00", "B 1 48.00 47.00", "C 1 48.00 44.00"]
  })
}

test "an undone price doesn't come back with the undo of a later one" {
  with_three_entries((a, b, c) => {
    _ = (merge_as_24(a, 4.50), merge_as_24(b), merge_as_24(c, 45))
    expect choices_after_undo(1) == ["Shampoo 24 48.00 45.00", "A 1 48.00 46.00"]
    expect choices_after_undo(3) == ["Shampoo 24 48.00 46.00", "A 1 48.00 46.00", "C 1 48.00 44.00"]
    expect choices_after_undo(2) == ["A 1 48.00 46.00", "B 1 48.00 47.00", "C 1 48.00 44.00"]
    expect sizes(shampoo) == [1]
  })
}

// ## Corrections

test "a correction outlasts the price of the merge that added a shared label" {
  with_three_entries((a, b, _) => {
    _ = (merge_as_24(a, 4.50), merge_as_24(b))
    correct(43)
    expect choices_after_undo(1) == ["Shampoo 24 48.00 43.00", "A 1 48.00 43.00", "C 1 48.00 44.00"]
  })
}

test "a removed label's correction goes to the entry, even if another merge added the label" {
  with_three_entries((a, b, _) => {
    _ = (merge_as_24(a), merge_as_24(b), choices_after_undo(1))
    correct(45)
    expect shop.undo(2).json_at("entry.selling_price") == "45.00"
    expect choices("333") == ["A 1 48.00 46.00", "B 1 48.00 45.00", "C 1 48.00 44.00"]
    expect sizes(shampoo) == [1]
  })
}

test "only the entry whose undo removes the label takes its correction, and not a later given price" {
  with_three_entries((a, b, c) => {
    _ = (merge_as_24(a), merge_as_24(b), choices_after_undo(1))
    correct(45)
    _ = merge_as_24(c, 40)
    expect choices_after_undo(2) == ["Shampoo 24 48.00 40.00", "A 1 48.00 46.00", "B 1 48.00 47.00"]
    expect choices_after_undo(3) == ["A 1 48.00 46.00", "B 1 48.00 47.00", "C 1 48.00 45.00"]
  })
}

test "an entry takes a correction that was made before its merge, if the undo removes the label" {
  with_three_entries((a, _, _) => {
    _ = merge_as_24(a)
    correct(46, printed: 50)
    expect choices_after_undo(1)
      == ["Shampoo 24 50.00 46.00", "A 1 48.00 46.00", "B 1 48.00 47.00", "C 1 48.00 44.00"]
    correct(45)
    expect choices_after_undo(merge_as_24(a))
      == ["A 1 48.00 45.00", "B 1 48.00 47.00", "C 1 48.00 44.00"]
    expect sizes(shampoo) == [1]
  })
}

test "a correction back to a label's first price counts, but sending it as it is doesn't" {
  (first_sent, waits_at) = each((Rupees(45), "B 1 48.00 46.00"), (Rupees(46), "B 1 48.00 47.00"))
  with_three_entries((a, b, _) => {
    _ = (merge_as_24(a), merge_as_24(b), choices_after_undo(1))
    correct(first_sent)
    correct(46)
    expect choices_after_undo(2) == ["A 1 48.00 46.00", waits_at, "C 1 48.00 44.00"]
  })
}

test "a label that's sent with no selling price is corrected to sell at its printed price" {
  with_three_entries((a, b, _) => {
    _ = (merge_as_24(a, 45), merge_as_24(b))
    sent = owner().put("/labels/{label_ids()[0]}", `{"barcode":"333","printed_price":48}`)
    expect sent.json_at("selling_price") == "48.00"
    expect choices_after_undo(1) == ["Shampoo 24 48.00 48.00", "A 1 48.00 48.00", "C 1 48.00 44.00"]
    expect choices_after_undo(2) == ["A 1 48.00 48.00", "B 1 48.00 48.00", "C 1 48.00 44.00"]
    expect sizes(shampoo) == [1]
  })
}

test "a waiting entry's correction is its own price, and no correction of the label made from it" {
  with_three_entries((a, b, _) => {
    own = owner().get("/products/{b.id}").int_at("labels.0.id")
    expect owner().put("/labels/{own}", shop.label_body("333", 48, 42)).status() == 200
    _ = (merge_as_24(b, 45), merge_as_24(a))
    expect choices_after_undo(1) == ["Shampoo 24 48.00 42.00", "B 1 48.00 42.00", "C 1 48.00 44.00"]
    expect choices_after_undo(2) == ["A 1 48.00 46.00", "B 1 48.00 42.00", "C 1 48.00 44.00"]
    expect sizes(shampoo) == [1]
  })
}

// ## Any history of one barcode

type Which = Int where 0 <= it <= 2

type Step =
  | merge_or_undo(Which, gives_price: Bool)
  | correct(changes_printed_price: Bool)  // This goes to the latest merge's label.

data Standing { merge_id: Int, given: Rupees? }

// No two steps use the same price, so each price in a scan tells where it came from.
data History {
  entries: List<Entry>,
  standing: List<Standing?> = [none, none, none],
  label_id: Int? = none,
  next_price: Rupees = 0,
  taken_back: List<Rupees> = [],
  corrected: Map<Int, Rupees> = Map(),  // These are the labels that no merge has priced since.
}

fn History.new_price(edit self) -> Rupees { replace(edit @next_price, @next_price + 1) }

fn History.merge(edit self, which: Which, gives_price: Bool) {
  given = if gives_price { some(@new_price()) } else { none }
  merged = shop.merge(@entries[which], single, 24, given)
  @standing[which] = Standing { merge_id: merged.int_at("merge_id"), given }
  id = merged.int_at("label.id")
  @label_id = id
  if gives_price { _ = @corrected.swap_remove(id) }
}

fn History.correct(edit self, printed: Rupees) {
  id = @label_id else return
  if not label_ids().has(id) { return }
  price = @new_price()
  reply = owner().put("/labels/{id}", shop.label_body("333", printed, price))
  if reply.status() == 409 { return }  // The pack has another label at that printed price.
  expect reply.status() == 200
  @corrected[id] = price
}

fn History.undo(edit self, which: Which) {
  undone = @standing[which].take() else return
  if undone.given is some(price) { @taken_back.push(price) }
  after = choices_after_undo(undone.merge_id)
  for price in @taken_back { expect not has_price(after, price) }
  for _, price in @corrected { expect has_price(after, price) }

  remaining = label_ids()
  @corrected.retain((id, _) => remaining.has(id))
}

fn has_price(offered: [Text], price: Rupees) -> Bool {
  offered.any(choice => choice.ends_with(" {price}"))
}

test "no undo leaves an undone price on offer, or loses a corrected one" (steps: [Step; 16]) {
  set_time_limit(5m)
  with_three_entries((a, b, c) => {
    var history = History { entries: [a, b, c] }
    for step in steps {
      match step {
        :merge_or_undo(which, _) if history.standing[which] is not none => history.undo(which)
        :merge_or_undo(which, gives_price) => history.merge(which, gives_price)
        :correct(changes_printed) => history.correct(if changes_printed { 50 } else { 48 })
      }
    }

    for which in 0..3 { history.undo(which) }
  })
}
