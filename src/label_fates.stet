// What an undo does to the label that its merge added or reused, and what the entry then sells at.
import server/db { Tx }
import ./access { Owner }
import ./corrections
import ./given_prices { GivenPrice }
import ./labels { Label }
import ./merge_records { Record }
import ./prices { Amount, Price }

pub type Fate = left | repriced(label_id: Int, price: Price) | removed(label_id: Int)

pub data Plan { fate: Fate, entry_price: Price }

// This only reads, so that the entry can be restored before its label goes.
pub fn plan(owner: Owner, edit tx: Tx, merge: Record) -> Plan {
  label = tx.find<Label>(access.labels(), merge.labeled.label_id)
    else return Plan { fate: :left, entry_price: merge.price.value }

  merges = merge_records.of_label(owner, edit tx, label.id.value)
  given = given_prices.of_label(owner, edit tx, label.id.value)
  corrected = corrections.last_price(owner, edit tx, label.id.value)
  decide(merge, label, merges, given, corrected)
}

pub fn Fate.carry_out(self, owner: Owner, edit tx: Tx) {
  match self {
    :left => {}
    :repriced(label_id, price) => _ = labels.reprice(owner, edit tx, label_id, price)
    :removed(label_id) => labels.delete_label(owner, edit tx, label_id)
  }
}

// `merges` are all those that added or reused the label, including this one. `corrected` is the
// selling price that the owner last corrected it to.
fn decide(
  merge: Record,
  label: Label,
  merges: [Record],
  given: [GivenPrice],
  corrected: Amount?,
) -> Plan {
  claim (result.fate is :removed(_)) == removes_label(merge, label, merges)
  claim match result.fate {
    :left => given_prices.price_without(merge.id, given) is none
    :repriced(id, price) =>
      id == label.id.value and given_prices.price_without(merge.id, given) == price.selling_price
    :removed(id) => id == label.id.value
  }

  // The entry takes a correction if the label was made from its own, or goes with this undo.
  claim result.entry_price.printed_price == merge.price.value.printed_price
  claim result.entry_price.selling_price
    == if (merge.labeled.added_label and reads_as(label, merge)) or result.fate is :removed(_) {
      corrected else merge.price.value.selling_price
    } else {
      merge.price.value.selling_price
    }

  fate: Fate = if removes_label(merge, label, merges) {
    :removed(label.id.value)
  } else if given_prices.price_without(merge.id, given) is some(selling) {
    :repriced(label.id.value, label.at_recorded_price(selling))
  } else {
    :left
  }

  if corrected is some(selling) and (is_as_added_by(label, merge) or fate is :removed(_)) {
    return Plan { fate, entry_price: label.at_recorded_price(selling) }
  }

  Plan { fate, entry_price: merge.price.value }
}

fn removes_label(merge: Record, label: Label, merges: [Record]) -> Bool {
  claim result
    == (reads_as(label, merge)
      and (any one in merges { one.labeled.added_label and reads_as(label, one) })
      and not any one in merges { one.id != merge.id and not one.is_undone })

  has_barcode_and_price_of(label, merge)
    and merges.any(one => is_as_added_by(label, one))
    and merges.all(one => one.id == merge.id or one.is_undone)
}

fn has_barcode_and_price_of(label: Label, merge: Record) -> Bool {
  label.barcode == merge.barcode
    and label.price.value.printed_price == merge.price.value.printed_price
}

fn is_as_added_by(label: Label, merge: Record) -> Bool {
  merge.labeled.added_label and has_barcode_and_price_of(label, merge)
}

// The claims have their own words for this, so that a slip in the code's can't change them too.
spec fn reads_as(label: Label, merge: Record) -> Bool {
  (label.barcode, label.price.value.printed_price)
    == (merge.barcode, merge.price.value.printed_price)
}
