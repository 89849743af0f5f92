// The selling prices that the owner has given to labels, so that an undo can tell those that came
// with merges from her corrections. A merge's is kept until it's undone, or she corrects its label.
import sql { Row }
import server/db { Tx }
import ./access { Owner }
import ./prices { Amount }

// `base_price` is what the label would sell at if no merge had repriced it. All of a label's rows
// have the same one, so they can be taken back in any order.
pub data GivenPrice { merge_id: Int, selling_price: Amount, base_price: Amount }
pub GivenPrice is Row

// They're oldest first, so the label sells at the last.
pub fn of_label(owner: Owner, edit tx: Tx, label_id: Int) -> List<GivenPrice> {
  tx.all<GivenPrice>(
    "select * from {access.given_prices(owner)} where label_id = {label_id} order by merge_id"
  )
}

// Records that a merge has a label sell at `to`, which with no given price would sell at `from`.
pub fn add(owner: Owner, edit tx: Tx, merge_id: Int, label_id: Int, from: Amount, to: Amount) {
  base = of_label(owner, edit tx, label_id).first()?.base_price else from
  tx.execute("""
    insert into {access.given_prices(owner)} (label_id, merge_id, selling_price, base_price)
    values ({label_id}, {merge_id}, {to}, {base})
    """)
}

pub fn remove(owner: Owner, edit tx: Tx, merge_id: Int, label_id: Int) {
  tx.execute(
    "delete from {access.given_prices(owner)} where label_id = {label_id} and merge_id = {merge_id}"
  )
}

// A correction replaces every price that the label was given before it.
pub fn add_correction(owner: Owner, edit tx: Tx, label_id: Int, selling: Amount) {
  tx.execute("delete from {access.given_prices(owner)} where label_id = {label_id}")
  tx.execute("""
    insert into {access.corrected_prices(owner)} (label_id, selling_price)
    values ({label_id}, {selling})
    on conflict (label_id) do update set selling_price = excluded.selling_price
    """)
}

pub fn last_correction(owner: Owner, edit tx: Tx, label_id: Int) -> Amount? {
  tx.one<Amount>(
    "select selling_price from {access.corrected_prices(owner)} where label_id = {label_id}"
  )
}
