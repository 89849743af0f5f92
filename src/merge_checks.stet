// The database checks each write that a merge makes against the row as it was. One that breaks a
// rule is a bug of ours, so the merge is rolled back and fails with 500.
//
// These are plain triggers, because a rule from server/db_rules can't tell a merge's write from a
// helper's correction. A merge announces itself in settings that end with its transaction, and no
// other write runs the checks. Like any migration, a step that has run can't be edited. To change a
// check, add a step that replaces its function.
import server/db { Tx }
import ./counting { PackSize }
import ./prices { Amount }

// From here to the end of the transaction, the database allows only this merge's writes.
pub fn begin(
  edit tx: Tx,
  entry_pack_id: Int,
  into_pack_id: Int,
  pieces_each: PackSize,
  given_price: Amount?,
) {
  tx.execute("""
    select set_config('merge.entry_pack_id', {entry_pack_id}::bigint::text, true),
      set_config('merge.into_pack_id', {into_pack_id}::bigint::text, true),
      set_config('merge.pieces_each', {pieces_each}::bigint::text, true),
      set_config('merge.given_paise', ({given_price}::numeric * 100)::bigint::text, true)
    """)
}

// `this_merge` returns one of those settings, or null outside a merge. `given_paise` is also null
// in a merge that was given no price.
pub const settings: db.Step = db.step(
  "create_this_merge",
  """
    create function this_merge(name text) returns bigint language sql stable as $$
      select nullif(current_setting('merge.' || name, true), '')::bigint
    $$
    """,
)

// Rule 1. A merge adds and deletes no order, and changes only the entry's. Each keeps its pieces,
// and every column that isn't about counting them, even one that's added later.
pub const orders: db.Step = db.step(
  "merge_keeps_orders",
  """
    create function merge_keeps_orders() returns trigger language plpgsql as $$
    begin
      if old.pack_id = this_merge('entry_pack_id')
        and new.pack_id = this_merge('into_pack_id')
        and new.packs * (select pieces from pack where id = new.pack_id) + new.loose_pieces
          = old.packs * this_merge('pieces_each')
        and to_jsonb(new) - array['pack_id', 'packs', 'loose_pieces']
          = to_jsonb(old) - array['pack_id', 'packs', 'loose_pieces']
      then return null; end if;
      raise 'a merge may only recount its entry''s orders, piece for piece';
    end $$;
    create trigger merge_keeps_orders after insert or update or delete on regular_order
      for each row when (this_merge('pieces_each') is not null)
      execute function merge_keeps_orders()
    """,
)

// Rule 2. A merge can't make its orders fit by unsealing or resizing a pack.
pub const packs: db.Step = db.step(
  "merge_keeps_packs",
  """
    create function merge_keeps_packs() returns trigger language plpgsql as $$
    begin
      raise 'a merge may not change a pack';
    end $$;
    create trigger merge_keeps_packs after update on pack
      for each row when (this_merge('pieces_each') is not null)
      execute function merge_keeps_packs()
    """,
)

// Rule 5. A merge adds and deletes no listing, and changes only the entry's. Each goes to a pack of
// the chosen product, where its lot holds the same pieces, and keeps its supplier and its cost.
pub const listings: db.Step = db.step(
  "merge_keeps_listings",
  """
    create function merge_keeps_listings() returns trigger language plpgsql as $$
    begin
      if old.pack_id = this_merge('entry_pack_id')
        and exists (
          select 1 from pack join pack chosen on chosen.product_id = pack.product_id
          where pack.id = new.pack_id and chosen.id = this_merge('into_pack_id')
            and new.packs * pack.pieces = old.packs * this_merge('pieces_each'))
        and to_jsonb(new) - array['pack_id', 'packs'] = to_jsonb(old) - array['pack_id', 'packs']
      then return null; end if;
      raise 'a merge may only move its entry''s listings, at the same pieces for the same money';
    end $$;
    create trigger merge_keeps_listings after insert or update or delete on listing
      for each row when (this_merge('pieces_each') is not null)
      execute function merge_keeps_listings()
    """,
)

// This adds the trigger on labels. `labels_and_given_price` has replaced its function.
pub const labels: db.Step = db.step(
  "merge_keeps_labels",
  """
    create function merge_keeps_labels() returns trigger language plpgsql as $$
    declare same_size bigint := (
      select pack.id from pack join pack chosen on chosen.product_id = pack.product_id
      where chosen.id = this_merge('into_pack_id') and pack.pieces = this_merge('pieces_each'));
    begin
      if tg_op = 'INSERT' and new.pack_id = same_size and exists (
        select 1 from label where pack_id = this_merge('entry_pack_id') and barcode = new.barcode
          and printed_price = new.printed_price and selling_price = new.selling_price)
      then return null; end if;
      if tg_op = 'DELETE' and old.pack_id = this_merge('entry_pack_id') and exists (
        select 1 from label where pack_id = same_size and barcode = old.barcode
          and printed_price = old.printed_price)
      then return null; end if;
      raise 'a merge may only carry its entry''s label over, with its barcode and prices';
    end $$;
    create trigger merge_keeps_labels after insert or update or delete on label
      for each row when (this_merge('pieces_each') is not null)
      execute function merge_keeps_labels()
    """,
)

// Rules 3, 4 and 7. A merge's label has the entry's barcode and printed price, and is on the
// chosen product's pack of the entry's size. A merge may add that one, at the given selling price
// or else the entry's, and change only its selling price, to the given one. It may delete only the
// entry's label, and only once its own is there, at any price that was given.
pub const labels_and_given_price: db.Step = db.step(
  "merge_keeps_labels_and_given_price",
  """
    create or replace function merge_keeps_labels() returns trigger language plpgsql as $$
    declare
      given numeric := this_merge('given_paise') * 0.01;
      same_size bigint := (
        select pack.id from pack join pack chosen on chosen.product_id = pack.product_id
        where chosen.id = this_merge('into_pack_id') and pack.pieces = this_merge('pieces_each'));
    begin
      if tg_op = 'INSERT' and new.pack_id = same_size and exists (
        select 1 from label where pack_id = this_merge('entry_pack_id') and barcode = new.barcode
          and printed_price = new.printed_price
          and coalesce(given, selling_price) = new.selling_price)
      then return null; end if;
      if tg_op = 'UPDATE' and old.pack_id = same_size and new.selling_price = given
        and to_jsonb(new) - 'selling_price' = to_jsonb(old) - 'selling_price'
        and exists (
          select 1 from label where pack_id = this_merge('entry_pack_id') and barcode = old.barcode
            and printed_price = old.printed_price)
      then return null; end if;
      if tg_op = 'DELETE' and old.pack_id = this_merge('entry_pack_id') and exists (
        select 1 from label where pack_id = same_size and barcode = old.barcode
          and printed_price = old.printed_price and (given is null or selling_price = given))
      then return null; end if;
      raise 'a merge may only carry its entry''s label over, at any selling price that was given';
    end $$
    """,
)
