// The owner corrects a label when she changes its barcode or either of its prices. The selling
// price that she last sent is kept, so that an undo can pass it on to an entry.
import server/db { Tx }
import ./access { Owner }
import ./given_prices
import ./prices { Amount }

pub fn add(owner: Owner, edit tx: Tx, label_id: Int, selling_price: Amount) {
  // No undo may overwrite a correction, least of all with a price above the new printed one.
  given_prices.remove_all(owner, edit tx, label_id)
  tx.execute("""
    insert into {access.corrected_prices(owner)} (label_id, selling_price)
    values ({label_id}, {selling_price})
    on conflict (label_id) do update set selling_price = excluded.selling_price
    """)
}

// Returns none if the label has never been corrected.
pub fn last_price(owner: Owner, edit tx: Tx, label_id: Int) -> Amount? {
  tx.one<Amount>(
    "select selling_price from {access.corrected_prices(owner)} where label_id = {label_id}"
  )
}
