# Reviews
Everything that the two reviews below found has since been fixed, or settled as built by the owner.
NOTES.md has the rules as they stand.

## 2027-01-08, of fdbcdf8
One bug was found, on the built server with Postgres.

### Bug: an undo brings back the price of a merge that's already undone
Shampoo has a sealed single. Entries A and B each have barcode 333, printed at 48 and selling at 46.
Each merge is into the single, with `pieces` 24.

1. Merge A with `selling_price` 4.50, a slip for 45.
2. Merge B with `selling_price` 45.
3. Undo the first merge, and merge A again with no price. The pack of 24 scans at 45.00.
4. Undo B's merge, and scan 333.

**The right answer:** the pack sells at 46.00, as it would if no price had been given. NOTES.md says
that the label sells "at the latest price that was given by a merge that still stands, or else as it
did before any was given", and neither merge that gave one stands. An owner might accept 45.00, but
not the slip that she has already taken back.

**What it did:** the undo is 200, and the pack of 24 now scans at **4.50**. The undo's answer doesn't
mention the label or its price.

### For the owner to decide
Each of these was seen. They follow NOTES.md, but could cost the shop money. The first two start from
the book above.
- **Should an undone price stay on a shared label?** Merge A at 4.50, merge B with no price, and undo
  A's merge. The pack still sells at 4.50, even once A is merged again with no price.
- **Should an undo discard a corrected price?** Merge A and then B, with no prices, and undo A's merge.
  Correct the label to sell at 45, and undo B's. The label is removed, and both entries have the
  helpers' prices, so the 45 is gone without a word.
- **Which edits count as correcting the selling price?** A label is printed at 30 and sells at 28, and
  a merge gives it 2.50. If only its printed price is then changed, the undo leaves 2.50. But if the
  merge gave 25, and the label is sent back at 25 to keep that, the undo puts back 28.
- **Should an undo bring back a mistyped printed price?** An entry printed and selling at 480 is merged
  at 45, and its label is corrected to be printed at 48. After the undo, a scan also offers it at 480.
- **Should an undo take an order that a later merge moved?** An order for 2 of one entry is merged as
  24 singles. It's corrected to 1 of another entry, which is also merged as 24 singles. Undoing the
  first merge makes it 2 of the first entry again, and undoing the second leaves it there.

### Tried, with nothing wrong
- 45 spellings of a price in the preview and the merge, odd barcodes and names, repeated fields, huge
  numbers, and edits that would break a waiting entry.
- Every route with no token, a wrong one and a helper's. A revoked token, and one `Idempotency-Key`
  used by several callers and across a restart.
- About 4,900 random merges of 400 sets of entries, mixed with undos. Previews and refusals matched,
  orders kept their pieces, given prices were scanned, and undoing them all restored the book.
- 200 rounds of merges, undos, orders and corrections that raced on two copies of the server.
- Killing the server during a merge and an undo of 20,000 orders, and then retrying each.
- 100,000 orders and 100,000 listings on one entry: the merge took 5.3 s, and its undo 3.7 s.

## 2027-01-08, second review, of f17660a
No new bug was found, on the built server with Postgres.

The bug above is still there, and doesn't need an entry to be merged twice. With a third such entry C,
merge A at 4.50, B with no price and C at 45. Undo A's merge and then C's, and the pack scans at 4.50.

### For the owner to decide
Each of these was seen. None breaks a rule as README.md and NOTES.md give it, but each could hurt.
- **Should a helper's save overwrite an order that was recounted since they read it?** An order for 2
  strips is merged as 2 singles by mistake, and a helper reads it. The owner undoes that and merges it
  as 48 singles. The helper then sends back what they read, with new days. That's 200, and the customer
  is down to 2 sachets again, with no warning and no record.
- **Should an older build be able to start, once a price has been given?** README.md says to stop such
  a build first, but not that going back to one is unsafe too. A label is printed at 30 and sells at 28,
  and a merge gives it 25. Go back to f9bae35, correct the label, return to this build, and undo.
  - If it was corrected to sell at 22, the undo silently puts back 28.
  - If it was corrected to be printed at 20 and sell at 19, the undo panics and is 500. It changes
    nothing, and fails each time until the label is corrected again.
- **Should an undo remove a label that was there before its merge?** An entry printed at 48 and selling
  at 4 is merged, its label is corrected to be printed at 50, and the merge is undone. Later the label
  is corrected to be printed at 48 and sell at 45. Merging the entry again and undoing that at once
  removes the label and its pack, so a scan offers only the entry, at 4.00.
- **Should correcting a barcode drop a discount?** A label is printed at 48 and sells at 45. A `PUT` with
  a new barcode, the same printed price and no `selling_price` leaves it selling at 48.00.

### Tried, with nothing else wrong
- 600 random histories, with about 7,900 merges, 6,700 undos and 3,700 edits of labels, mixed with
  deletions, sealing and changed orders. Each undo's entry, labels, packs and orders were compared with
  a separate model of NOTES.md. They differed only by the bug above, 19 times.
- A book of 20,000 products, each with a merge, added by eight callers at once. No request failed, paging
  gave every row once, and a scan or a search took under 20 ms.
- Merging and undoing 2,000 orders while helpers scanned and wrote without a pause. None was refused.
- Cutting the database's connections during merges and undos, a table that stayed locked for 40 s, and
  a caller who hung up. Each write happened whole or not at all, and a retry did it once.
- Upgrading a book from the first build, by way of f9bae35, and undoing merges after that and after
  `pg_dump` and `pg_restore`.
- An `Idempotency-Key` after a refusal, after an undo, with another body and with a replaced token.
- README.md's example, odd paths and methods as a helper, bad `after` and `limit`, and searches with
  wildcards, accents and Devanagari. A search misses a name whose `é` or `ज़` was typed in Unicode's other
  spelling.
