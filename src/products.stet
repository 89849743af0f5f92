// The products that the shop sells.
import json { Json }
import sql { Row }
import server/db { Tx }
import server/http { Created }
import server/row
import server/row_ids { Id }
import server/verbs { Verbs }
import ./access { Owner, Products }
import ./fields { Name }

pub fn add_routes(edit router: http.Router<Text>) { router.change("POST /products", add_product) }

data Product is Json, Row { id: Id<Products>, name: Text }
data NewProduct is Json { name: Name }

fn add_product(owner: Owner, edit tx: Tx, new: NewProduct) -> Created<Product> {
  Created(
    row.required(
      tx.execute_one<Product>(
        "insert into {access.products_to_edit(owner)} (name) values ({new.name}) returning *"
      )
    )
  )
}
