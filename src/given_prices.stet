// The selling prices that the owner has given with merges. Each is kept until its merge is undone,
// or she corrects its label. A label sells at its latest one, and with none at its base price.
import sql { Row }
import server/db { Tx }
import ./access { Owner }
import ./prices { Amount }

// A label's base price is what it would sell at if no merge had given it a price. All of its rows
// have the same one, so they can be taken back in any order.
pub data GivenPrice { merge_id: Int, selling_price: Amount, base_price: Amount }
pub GivenPrice is Row

// They're oldest first, so the label sells at the last.
pub fn of_label(owner: Owner, edit tx: Tx, label_id: Int) -> List<GivenPrice> {
  tx.all<GivenPrice>(
    "select * from {access.given_prices(owner)} where label_id = {label_id} order by merge_id"
  )
}

// Only a label's first given price sets its base price. A later one keeps the one that's on record.
pub fn add(
  owner: Owner,
  edit tx: Tx,
  merge_id: Int,
  label_id: Int,
  base_price: Amount,
  selling_price: Amount,
) {
  first = of_label(owner, edit tx, label_id).first()
  tx.execute("""
    insert into {access.given_prices(owner)} (label_id, merge_id, selling_price, base_price)
    values ({label_id}, {merge_id}, {selling_price}, {first?.base_price else base_price})
    """)
}

pub fn remove(owner: Owner, edit tx: Tx, merge_id: Int, label_id: Int) {
  tx.execute(
    "delete from {access.given_prices(owner)} where label_id = {label_id} and merge_id = {merge_id}"
  )
}

pub fn remove_all(owner: Owner, edit tx: Tx, label_id: Int) {
  tx.execute("delete from {access.given_prices(owner)} where label_id = {label_id}")
}

// Returns what a label sells at once this merge's price is taken back, or none if it has no price
// from this merge.
pub fn price_without(merge_id: Int, given: [GivenPrice]) -> Amount? {
  claim (result is none) == every one in given { one.merge_id != merge_id }
  claim if given is [only] and only.merge_id == merge_id { result == only.base_price }

  // Otherwise it's the latest price from another merge, so an undo never overrides a later one's.
  claim if result is some(selling) {
    every i in 0..given.size {
      if given[i].merge_id != merge_id
          and (every later in i + 1..given.size { given[later].merge_id == merge_id }) {
        selling == given[i].selling_price
      }
    }
  }

  taken_back = try given.first_where(one => one.merge_id == merge_id)
  given.last_where(one => one.merge_id != merge_id)?.selling_price else taken_back.base_price
}
