// What a label that several merges share sells at, and what their entries wait at.
import keys
import server/scenarios
import ./prices { Rupees }
import ./shop { Entry, owner, with_three_entries }

with scenarios, Keys, keys.KeyChecks = shop.secrets()

// Merges the entry as 24 singles, and returns the merge's id.
fn merge(entry: Entry, selling: Rupees? = none) -> Int {
  shop.merge(entry, 1, 24, selling).int_at("merge_id")
}

// Returns what a scan offers the pack of 24 and the entries at, as in ["pack 45.00", "A 46.00"].
fn offered() -> List<Text> {
  scanned = owner().get("/scan?barcode=333")
  List.filled_by(scanned.int_at("choices.size"), i => {
    name = ["pack", "A", "B", "C"][scanned.int_at("choices.{i}.product_id") - 1]
    "{name} {scanned.json_at("choices.{i}.selling_price")}"
  })
}

fn offered_after_undo(merge_id: Int) -> List<Text> {
  expect shop.undo(merge_id).status() == 200
  offered()
}

// ## Given prices

test "an undo takes back the price of the merge that added a shared label" {
  with_three_entries((a, b, _) => {
    _ = (merge(a, 4.50), merge(b))
    expect offered_after_undo(1) == ["pack 46.00", "A 46.00", "C 44.00"]
    _ = merge(a)
    expect offered() == ["pack 46.00", "C 44.00"]
  })
}

test "an undone price doesn't come back once its entry has been merged again" {
  with_three_entries((a, b, _) => {
    _ = (merge(a, 4.50), merge(b, 45), offered_after_undo(1), merge(a))
    expect offered() == ["pack 45.00", "C 44.00"]
    expect offered_after_undo(2) == ["pack 46.00", "B 47.00", "C 44.00"]
  })
}

test "an undone price doesn't come back with the undo of a later one" {
  with_three_entries((a, b, c) => {
    _ = (merge(a, 4.50), merge(b), merge(c, 45))
    expect offered_after_undo(1) == ["pack 45.00", "A 46.00"]
    expect offered_after_undo(3) == ["pack 46.00", "A 46.00", "C 44.00"]
    expect offered_after_undo(2) == ["A 46.00", "B 47.00", "C 44.00"]
    expect owner().get("/products/1").int_at("packs.size") == 1
  })
}
