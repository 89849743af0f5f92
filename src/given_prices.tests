// What a label that several merges share sells at, and what their entries wait at.
import keys
import server/scenarios
import ./prices { Rupees }
import ./shop { Entry, owner, with_three_entries }

with scenarios, Keys, keys.KeyChecks = shop.secrets()

// Merges the entry as 24 singles, and returns the merge's id.
fn merge(entry: Entry, selling: Rupees? = none) -> Int {
  shop.merge(entry, 1, 24, selling).int_at("merge_id")
}

// Returns what a scan offers the pack of 24 and the entries at, as in ["pack 45.00", "A 46.00"].
fn offered() -> List<Text> {
  scanned = owner().get("/scan?barcode=333")
  List.filled_by(scanned.int_at("choices.size"), i => {
    name = ["pack", "A", "B", "C"][scanned.int_at("choices.{i}.product_id") - 1]
    "{name} {scanned.json_at("choices.{i}.selling_price")}"
  })
}

fn offered_after_undo(merge_id: Int) -> List<Text> {
  expect shop.undo(merge_id).status() == 200
  offered()
}

// ## Given prices

test "an undo takes back the price of the merge that added a shared label" {
  with_three_entries((a, b, _) => {
    _ = (merge(a, 4.50), merge(b))
    expect offered_after_undo(1) == ["pack 46.00", "A 46.00", "C 44.00"]
    _ = merge(a)
    expect offered() == ["pack 46.00", "C 44.00"]
  })
}

test "an undone price doesn't come back once its entry has been merged again" {
  with_three_entries((a, b, _) => {
    _ = (merge(a, 4.50), merge(b, 45), offered_after_undo(1), merge(a))
    expect offered() == ["pack 45.00", "C 44.00"]
    expect offered_after_undo(2) == ["pack 46.00", "B 47.00", "C 44.00"]
  })
}

test "an undone price doesn't come back with the undo of a later one" {
  with_three_entries((a, b, c) => {
    _ = (merge(a, 4.50), merge(b), merge(c, 45))
    expect offered_after_undo(1) == ["pack 45.00", "A 46.00"]
    expect offered_after_undo(3) == ["pack 46.00", "A 46.00", "C 44.00"]
    expect offered_after_undo(2) == ["A 46.00", "B 47.00", "C 44.00"]
    expect owner().get("/products/1").int_at("packs.size") == 1
  })
}

// ## Any history of one barcode

type Which = Int where 0 <= it <= 2

type Step =
  | merge_or_undo(Which, gives_price: Bool)
  | correct(changes_printed_price: Bool)  // This goes to the latest merge's label.

data Standing { merge_id: Int, given: Rupees? }

// No two steps use the same price, so each price in a scan tells where it came from.
data History {
  entries: List<Entry>,
  standing: List<Standing?> = [none, none, none],
  label_id: Int? = none,
  next_price: Rupees = 0,
  taken_back: List<Rupees> = [],
}

fn History.new_price(edit self) -> Rupees { replace(edit @next_price, @next_price + 1) }

fn History.merge(edit self, which: Which, gives_price: Bool) {
  given = if gives_price { some(@new_price()) } else { none }
  merged = shop.merge(@entries[which], 1, 24, given)
  @standing[which] = Standing { merge_id: merged.int_at("merge_id"), given }
  @label_id = merged.int_at("label.id")
}

fn History.correct(edit self, printed: Rupees) {
  id = @label_id else return
  _ = owner().put("/labels/{id}", shop.label_body("333", printed, @new_price()))
}

fn History.undo(edit self, which: Which) {
  undone = @standing[which].take() else return
  if undone.given is some(price) { @taken_back.push(price) }
  after = offered_after_undo(undone.merge_id)
  for price in @taken_back { expect not has_price(after, price) }
}

fn has_price(choices: [Text], price: Rupees) -> Bool {
  choices.any(choice => choice.ends_with(" {price}"))
}

test "no undo leaves a price on offer that the owner has taken back" (steps: [Step; 16]) {
  set_time_limit(5m)
  with_three_entries((a, b, c) => {
    var history = History { entries: [a, b, c] }
    for step in steps {
      match step {
        :merge_or_undo(which, _) if history.standing[which] is not none => history.undo(which)
        :merge_or_undo(which, gives_price) => history.merge(which, gives_price)
        :correct(changes_printed) => history.correct(if changes_printed { 50 } else { 48 })
      }
    }

    for which in 0..3 { history.undo(which) }
  })
}
