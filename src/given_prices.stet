// The selling prices that were given with merges, so that an undo can tell them from the owner's
// corrections. Each is kept until its merge is undone, or she corrects its label.
import sql { Row }
import server/db { Tx }
import ./access { Owner }
import ./prices { Amount }

// `base_price` is what the label would sell at if no merge had repriced it. All of a label's rows
// have the same one, so they can be taken back in any order.
pub data GivenPrice { merge_id: Int, selling_price: Amount, base_price: Amount }
pub GivenPrice is Row

// They're oldest first, so the label sells at the last.
pub fn of_label(owner: Owner, edit tx: Tx, label_id: Int) -> List<GivenPrice> {
  tx.all<GivenPrice>(
    "select * from {access.given_prices(owner)} where label_id = {label_id} order by merge_id"
  )
}

// Returns the base price of a label that has these given prices, and now sells at `present`.
pub fn base_price(given: [GivenPrice], present: Amount) -> Amount {
  given.first()?.base_price else present
}

// Records that a merge has a label sell at `to`, which with no given price would sell at `from`.
pub fn add(owner: Owner, edit tx: Tx, merge_id: Int, label_id: Int, from: Amount, to: Amount) {
  base = base_price(of_label(owner, edit tx, label_id), from)
  tx.execute("""
    insert into {access.given_prices(owner)} (label_id, merge_id, selling_price, base_price)
    values ({label_id}, {merge_id}, {to}, {base})
    """)
}

pub fn remove(owner: Owner, edit tx: Tx, merge_id: Int, label_id: Int) {
  tx.execute(
    "delete from {access.given_prices(owner)} where label_id = {label_id} and merge_id = {merge_id}"
  )
}

pub fn remove_all(owner: Owner, edit tx: Tx, label_id: Int) {
  tx.execute("delete from {access.given_prices(owner)} where label_id = {label_id}")
}
