// The tables, and the rules that the database keeps for every route.
import server/db
import server/db_rules
import server/idempotency_sql
import ./merge_checks

pub type Migrations {}

// At startup the server runs any of these that it hasn't run before. To change a table, add a step
// at the end, and never edit one that has run.
pub Migrations is db.Schema {
  steps = [
    db.app_id("2064a61c06b720a5"),
    idempotency_sql.create_table,
    db.step(
      "create_product",
      "create table product (id bigserial primary key, name text not null)",
    ),
    db.step(
      "create_helper",
      "create table helper (id bigserial primary key, name text not null, token_hash bytea unique)",
    ),
    db.step(
      "create_pack",
      """
        create table pack (
          id bigserial primary key,
          product_id bigint not null references product on delete cascade,
          pieces bigint not null check (pieces between 1 and 1000000),
          is_sealed boolean not null,
          unique (product_id, pieces))
        """,
    ),
    db.step(
      "create_label",
      """
        create table label (
          id bigserial primary key,
          pack_id bigint not null references pack on delete cascade,
          barcode text not null,
          printed_price numeric(10, 2) not null check (printed_price > 0),
          selling_price numeric(10, 2) not null check (selling_price >= 0),
          constraint within_printed_price check (selling_price <= printed_price),
          unique (pack_id, barcode, printed_price));
        create index label_by_barcode on label (barcode)
        """,
    ),
    db.step(
      "add_counter_entries",
      """
        alter table product
          add is_counter_entry boolean not null default false,
          add helper_id bigint references helper,
          add added_at timestamptz not null default now();
        create index counter_entries on product (id) where is_counter_entry
        """,
    ),
    // A merge relies on this, to read an entry's counts as so many of the thing that was scanned.
    db_rules.always(
      "entry_is_one_item",
      "product",
      """
        not is_counter_entry or (
          not exists (
            select 1 from pack
            where pack.product_id = product.id and (pack.pieces <> 1 or not pack.is_sealed))
          and 1 = (
            select count(*) from pack join label on label.pack_id = pack.id
            where pack.product_id = product.id))
        """,
      message: "a counter entry keeps its one sealed pack and its one label until it's merged",
    ),
    db.step(
      "create_supplier_and_listing",
      """
        create table supplier (id bigserial primary key, name text not null);
        create table listing (
          id bigserial primary key,
          supplier_id bigint not null references supplier,
          pack_id bigint not null references pack,
          packs bigint not null check (packs between 1 and 1000000),
          cost numeric(10, 2) not null check (cost >= 0));
        create index listing_by_supplier on listing (supplier_id, id);
        create index listing_by_pack on listing (pack_id, id)
        """,
    ),
    db.step(
      "create_customer_and_regular_order",
      """
        create table customer (id bigserial primary key, name text not null);
        create table regular_order (
          id bigserial primary key,
          customer_id bigint not null references customer,
          pack_id bigint not null references pack,
          packs bigint not null check (packs >= 0),
          loose_pieces bigint not null check (loose_pieces >= 0),
          every_days bigint not null check (every_days >= 1),
          check (packs + loose_pieces > 0));
        create index order_by_customer on regular_order (customer_id, id);
        create index order_by_pack on regular_order (pack_id, id)
        """,
    ),
    db_rules.always(
      "sealed_packs_stay_whole",
      "regular_order",
      "loose_pieces = 0 or not (select is_sealed from pack where pack.id = regular_order.pack_id)",
      message: "a regular order would need a fraction of a sealed pack",
    ),
    merge_checks.settings,
    merge_checks.orders,
    merge_checks.packs,
    merge_checks.listings,
    merge_checks.labels,
    // No scan would find an 8-digit barcode that was kept with zeros in front. Where a pack has one
    // printed price under both spellings, the older label stands, as it does in a merge.
    db.step(
      "unpad_short_barcodes",
      """
        alter table label add constraint short_barcode_is_unpadded
          check (barcode !~ '^00000[0-9]\{8}$') not valid;
        delete from label using label older
          where older.pack_id = label.pack_id and older.printed_price = label.printed_price
            and older.id < label.id and right(older.barcode, 8) = right(label.barcode, 8)
            and older.barcode ~ '^(00000)?[0-9]\{8}$' and label.barcode ~ '^(00000)?[0-9]\{8}$';
        update label set barcode = right(barcode, 8) where barcode ~ '^00000[0-9]\{8}$'
        """,
    ),
    db.step(
      "validate_short_barcodes",
      "alter table label validate constraint short_barcode_is_unpadded",
    ),
    // These have no foreign keys into the book, since a record never stops anything being deleted.
    // One from a moved row to its record, which is never deleted, would only slow a large merge.
    db.step(
      "create_merge_records",
      """
        create table merge_record (
          id bigserial primary key,
          merged_at timestamptz not null default now(),
          is_undone boolean not null default false,
          entry_id bigint not null,
          entry_pack_id bigint not null,
          entry_label_id bigint not null,
          name text not null,
          barcode text not null,
          printed_price numeric(10, 2) not null,
          selling_price numeric(10, 2) not null,
          helper_id bigint,
          added_at timestamptz not null,
          product_id bigint not null,
          pack_id bigint not null,
          pieces bigint not null,
          label_id bigint not null,
          label_pack_id bigint not null,
          added_label boolean not null,
          added_pack boolean not null);
        create index merge_by_barcode on merge_record (barcode, id);
        create index merge_by_label on merge_record (label_id);
        create index merge_by_added_pack on merge_record (label_pack_id) where added_pack;
        create table moved_order (
          merge_id bigint not null,
          order_id bigint not null,
          old_packs bigint not null,
          primary key (merge_id, order_id));
        create table moved_listing (
          merge_id bigint not null,
          listing_id bigint not null,
          old_packs bigint not null,
          primary key (merge_id, listing_id))
        """,
    ),
    merge_checks.labels_and_given_price,
    db.step(
      "create_given_price",
      """
        create table given_price (
          label_id bigint not null,
          merge_id bigint not null,
          selling_price numeric(10, 2) not null,
          base_price numeric(10, 2) not null,
          primary key (label_id, merge_id))
        """,
    ),
    // Earlier builds took the price that a merge added a label at for the label's base price. If
    // that merge still has its row, the label hasn't been corrected, so the base is its entry's.
    db.step(
      "base_added_labels_on_their_entries",
      """
        update given_price set base_price = adder.selling_price
        from merge_record adder
        join given_price own on own.label_id = adder.label_id and own.merge_id = adder.id
        where adder.added_label and adder.label_id = given_price.label_id
        """,
    ),
    // Earlier builds recorded no corrections, which only matter on a label that a merge added. One
    // has been corrected if its base price isn't its entry's, if a merge knew it by another barcode
    // or printed price, or if it has outlived all of its merges. A base price that an undone merge
    // left behind looks the same, so that counts too.
    db.step(
      "create_corrected_price",
      """
        create table corrected_price (
          label_id bigint primary key,
          selling_price numeric(10, 2) not null);
        insert into corrected_price (label_id, selling_price)
        select label.id, base.price
        from label
        join merge_record adder on adder.label_id = label.id and adder.added_label
        cross join lateral (
          select coalesce(min(base_price), label.selling_price) as price
          from given_price where label_id = label.id) base
        where base.price <> adder.selling_price
          or exists (
            select 1 from merge_record
            where label_id = label.id
              and (barcode, printed_price) <> (label.barcode, label.printed_price))
          or not exists (select 1 from merge_record where label_id = label.id and not is_undone)
        """,
    ),
  ]
}
