# Notes

## Open questions
None.

## Rules that must always hold
1. After a merge, every customer's regular order is for exactly as many pieces as before, and comes
   as often.
2. No regular order ever needs a fraction of a sealed pack. A merge that would need one is refused,
   and changes nothing.
3. A barcode with several printed prices always offers a choice, and a merge never drops one.
4. No selling price exceeds its pack's printed price.
5. After a merge, every supplier still offers the same pieces for the same money.
6. Only the shop's own people use the book, and only the owner merges or changes a price that's in it.
   That includes the price of an entry that's waiting. Once a helper's token has been revoked or
   replaced, nothing more is saved with it, even by a request that had begun.
7. No merge leaves an order that the book would refuse if it were sent back unchanged.
8. A preview changes nothing. If the owner merges straight after it, the pack, label, listings and
   orders are exactly as it showed, or the merge is refused as it was.
9. If nothing else has changed, undoing merges, in any order, leaves the book exactly as it was before
   them, apart from the list of merges. An undo happens whole or not at all.
10. An undo deletes no order or listing, and changes none that its merge didn't move.
11. After an undo, a scan of any barcode still offers every printed price that it offered just before.
12. Straight after a merge that was given a selling price, a scan offers its label at that price.
13. A merge changes the price of no other label.
14. An undo leaves no label selling at a price only because an undone merge gave it.
15. A save with `was` changes nothing unless the order still has that pack and those pieces.
16. If the owner corrected a label, and no merge has priced it since, an undo leaves that selling price
    in the scan.

## Other rules
- A counter entry is a product with one sealed pack of one piece, and one label. Until it's merged,
  its orders and listings count the thing that was scanned. It's renamed or deleted as any product is.
- A helper may add an entry for a barcode that's already known, as when the price on it is new. Its
  price is offered at once, even if it's 0, since a customer is waiting. It's marked `is_counter_entry`.
- Helpers may see what suppliers charge, and may change or delete any regular order. The book doesn't
  keep what an order was before such a change.
- A save's `was` is compared before its customer and pack are looked up, so `order_changed` comes before
  their refusals. The same pieces match however they're split into packs and loose ones.
- Only a counter entry can be merged, and not into another entry. For something really new, the owner
  adds the product and its pack first. After a merge, the entry and its pack are gone.
- When the entry and the chosen pack differ in size, orders go to the chosen pack. The label and the
  listings go to the product's pack of the entry's size, which is added, sealed, if it's missing.
- A preview shows that pack, the label as it would stand there, and the entry's listings and orders as
  they'd be afterward, in order of id. `is_new` is true of a pack or a label that the merge would add.
- A merge may be given a selling price, even 0, for one of the thing that was scanned. The label that
  it adds or reuses then sells at that. One above the printed price is refused, in a preview too. A
  preview's empty `?selling_price=` isn't a number, so it's 400.
- A merge that's given none keeps the entry's selling price. But if the pack already has the entry's
  barcode at that printed price, its own selling price stands.
- A merge never combines orders or listings, so each order has to make whole sealed packs by itself.
- A merge is refused with `too_many_packs`, and changes nothing, if any of the entry's orders would
  come to more than 1,000,000 whole packs. Exactly 1,000,000 is allowed, even with loose pieces. The
  message names one such order. If any order needs a fraction of a sealed pack, that's the refusal.
- A larger order that an earlier merge saved stays as it is, and holds up no merge. It can be read,
  deleted, or reduced to 1,000,000 packs or fewer.
- Each merge is recorded, and only the owner lists or undoes them. Previews, refused merges and merges
  from before there were records aren't listed. A record never stops anything from being deleted.
- Any recorded merge can be undone once, in any order, even if its product has been deleted. The entry
  waits again with the same ids, name, barcode, prices, helper and time. Merging it again makes a new
  record.
- An order or a listing that the merge moved goes back with its old count, if it's on the pack where
  the merge put it, for the same number of pieces, however those are split into packs and loose ones.
  It keeps its present customer and days, or supplier and cost. Any other is left, or stays deleted.
  One that has been moved by a later merge that still stands is always left.
- An undo removes the label that its merge added or reused only if some merge added it, it still has
  the barcode and printed price that it was added with, those are the entry's, and every other merge
  that added or reused it has been undone.
- If the owner has corrected that label, the entry takes the selling price that she last corrected it
  to in two cases: the undo removes the label, whichever merge added it; or the merge itself added the
  label, and that still has the entry's barcode and printed price. Other waiting entries keep their
  prices. A price that was given with a merge isn't a correction.
- An undo takes back the price that its merge gave, even if that merge added the label. A label that
  stays sells at the latest price that was given, since its last correction, by a merge that still
  stands. With none, it sells at its corrected price, or else at the price that it would have been added
  with had none been given.
- Once the owner changes a label's barcode or either of its prices, she has corrected it to the selling
  price that she sent, and no undo of an earlier merge changes that. Sending it back as it is doesn't
  count.
- An undo removes a pack that its merge used for its orders or its label, if some merge added it and it's
  left with no label, listing or order. The owner's own labels and packs always stay, and so do those
  from before there were records. A merge that moved no orders didn't use the chosen pack for them.
- Those rules remove a pack or a label that an earlier merge added, even if it was there before the
  merge that's undone, as when the owner had emptied that pack. Rule 9 counts her correction as a change.
- A barcode with several labels offers a choice even if their prices are the same.
- A label with no selling price sells at its printed price.
- A pack that may be opened has a `loose_piece_price` in a scan: its selling price divided by its
  pieces, rounded down to the paisa. It isn't capped by a single piece's label, which may be old stock.
- A product has one pack of each size, and a pack's size never changes.
- A pack can't be sealed while an order has loose pieces of it.
- Nothing can be deleted while an order or a listing names it, or names one of its packs. Otherwise a
  product takes its packs with it, and a pack its labels.
- A barcode has 1 to 64 printable ASCII characters, and spaces around it are ignored. Those of 8, 12, 13
  or 14 digits are the same if they differ only by zeros in front, and are shown in the shortest of 8,
  13 and 14 digits that fits. Check digits aren't tested, so the shop can make up codes for loose goods.
- A barcode with a scanner's prefix, such as `]E0`, or a UPC-E code that's expanded to 12 digits,
  counts as another barcode.
- A name has up to 100 characters, and needn't be unique. A pack's size, or a count that's sent, is at
  most 1,000,000. An amount is at most one crore rupees, in whole paise, and a printed price isn't 0.
- A search treats canonically equivalent spellings alike, and compares letters with their marks apart.
  So it may stop short of its last letter's marks: "cafe" finds "Nescafé", but "café" doesn't find
  "Nescafe". It has up to 100 letters, each with its marks, and up to 400 characters once they're apart.
- Nobody edits the book directly in SQL. A merge that was made there wouldn't be checked.
