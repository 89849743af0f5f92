// The products that the shop sells.
import error
import format { Flat }
import json { Json }
import sql { Row }
import unicode
import server/db { Page, Tx }
import server/http { Created }
import server/row
import server/row_ids { Id }
import server/verbs { Verbs }
import ./access { Owner, Person, Products, Worker }
import ./fields { Name, Paging }
import ./labels { Label }
import ./packs { Pack }

pub fn add_routes(edit router: http.Router<Person>) {
  router.read("GET /products", list_products)
  router.query("GET /products/:id", show_product)
  router.change("POST /products", add_product)
  router.change("PUT /products/:id", rename_product)
  router.change("DELETE /products/:id", delete_product)
}

data Product is Json, Row { id: Id<Products>, name: Text, is_counter_entry: Bool }

type NamePart = Text where can_search_for(it), "must have 1 to 100 characters"

// This allows every spelling of a name, and treats them alike. A letter with its marks counts as
// one, and none of a name's 100 characters comes apart into more than four.
fn can_search_for(part: Str) -> Bool {
  apart = unicode.nfd(part)
  unicode.grapheme_count(apart) <= 100
    and apart.char_count() <= 400
    and not unicode.trim(apart).is_empty()
}

data Search is http.Query { name: NamePart? = none }

fn list_products(_: Worker, search: Search, paging: Paging) -> Page<Product> {
  var rows = access.products()
  if search.name is some(part) {
    // NFD keeps marks apart from their letters, so "cafe" finds an é in either spelling. It's slow,
    // so a name in ASCII skips it, and the subquery does it just once for the search.
    rows = rows.where("""
      case when octet_length(name) = length(name) then name else normalize(name, nfd) end
        ilike (select '%' || normalize({db.escape_like(part)}, nfd) || '%')
      """)
  }

  db.page<Product>(rows, "id", paging.page())
}

data Details is Json { product: Flat<Product>, packs: List<Pack>, labels: List<Label> }

fn show_product(_: Worker, edit tx: Tx, id: Int) -> Details {
  product = error.found(tx.find<Product>(access.products(), id))
  Details {
    product: Flat(product),
    packs: packs.of_product(edit tx, id),
    labels: labels.of_product(edit tx, id),
  }
}

data NewProduct is Json { name: Name }

fn add_product(owner: Owner, edit tx: Tx, new: NewProduct) -> Created<Product> {
  added = tx.execute_one<Product>(
    "insert into {access.products_to_edit(owner)} (name) values ({new.name}) returning *"
  )
  Created(row.required(added))
}

fn rename_product(owner: Owner, edit tx: Tx, id: Int, new: NewProduct) -> Product {
  renamed = tx.execute_one<Product>(
    "update {access.products_to_edit(owner)} set name = {new.name} where id = {id} returning *"
  )
  error.found(renamed)
}

fn delete_product(owner: Owner, edit tx: Tx, id: Int) {
  tx.must_change("delete from {access.products_to_edit(owner)} where id = {id}")
}
