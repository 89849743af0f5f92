// The sizes that a product comes in, such as one sachet, a strip of 12 and a box of 144.
import error
import json { Json }
import sql { Row }
import server/db { Tx }
import server/http { Created }
import server/row
import server/row_ids { Id }
import server/verbs { Verbs }
import ./access { Owner, Packs, Person }
import ./counting { PackSize }

pub fn add_routes(edit router: http.Router<Person>) {
  router.change("POST /products/:product_id/packs", add_pack)
  router.change("PUT /packs/:id", set_sealing)
  router.change("DELETE /packs/:id", delete_pack)
}

// A sealed pack is only sold whole. Any other may be opened, and its pieces sold loose.
pub data Pack { id: Id<Packs>, product_id: Int, pieces: PackSize, is_sealed: Bool }
pub Pack is Json
pub Pack is Row

pub fn get(edit tx: Tx, id: Int) -> Pack {
  tx.find<Pack>(access.packs(), id) else fail error.not_found("there's no such pack")
}

pub fn of_product(edit tx: Tx, product_id: Int) -> List<Pack> {
  tx.all<Pack>("select * from {access.packs()} where product_id = {product_id} order by pieces")
}

pub fn find_by_size(edit tx: Tx, product_id: Int, pieces: PackSize) -> Pack? {
  tx.one<Pack>(
    "select * from {access.packs()} where product_id = {product_id} and pieces = {pieces}"
  )
}

// Whether a pack that `get_or_add` adds is sealed.
pub const is_sealed_when_added = true

// Returns the product's pack of this size, and whether it was missing and has been added.
pub fn get_or_add(owner: Owner, edit tx: Tx, product_id: Int, pieces: PackSize) -> (Pack, Bool) {
  added = tx.execute_one<Pack>("""
    insert into {access.packs_to_edit(owner)} (product_id, pieces, is_sealed)
    values ({product_id}, {pieces}, {is_sealed_when_added})
    on conflict (product_id, pieces) do nothing returning *
    """)

  if added is some(pack) { return (pack, true) }
  (row.required(find_by_size(edit tx, product_id, pieces)), false)
}

data NewPack is Json { pieces: PackSize, is_sealed: Bool }

fn add_pack(owner: Owner, edit tx: Tx, product_id: Int, new: NewPack) -> Created<Pack> {
  _ = error.found(tx.one<Int>("select id from {access.products()} where id = {product_id}"))
  added = tx.execute_one<Pack>("""
    insert into {access.packs_to_edit(owner)} (product_id, pieces, is_sealed)
    values ({product_id}, {new.pieces}, {new.is_sealed})
    on conflict (product_id, pieces) do nothing returning *
    """)
  Created(added else fail error.conflict("the product has a pack of that size", code: "size_taken"))
}

data Sealing is Json { is_sealed: Bool }

fn set_sealing(owner: Owner, edit tx: Tx, id: Int, sealing: Sealing) -> Pack {
  error.found(tx.execute_one<Pack>("""
    update {access.packs_to_edit(owner)} set is_sealed = {sealing.is_sealed}
    where id = {id} returning *
    """))
}

fn delete_pack(owner: Owner, edit tx: Tx, id: Int) {
  tx.must_change("delete from {access.packs_to_edit(owner)} where id = {id}")
}
