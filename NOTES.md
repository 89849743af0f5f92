# Notes

## Open questions
None.

## Rules that must always hold
1. After a merge, every customer's regular order is for exactly as many pieces as before, and comes
   as often.
2. No regular order ever needs a fraction of a sealed pack, and no merge leaves one that the book would
   refuse if it were sent back unchanged. A merge that would is refused, and changes nothing.
3. A barcode with several printed prices always offers a choice, and neither a merge nor an undo ever
   takes a printed price out of any barcode's scan.
4. No selling price exceeds its pack's printed price.
5. After a merge, every supplier still offers the same pieces for the same money.
6. Only the shop's own people use the book, and only the owner merges or changes a price that's in it.
   That includes the price of an entry that's waiting. Once a helper's token has been revoked or
   replaced, nothing more is saved with it, even by a request that had begun.
7. Straight after a merge, a scan offers its label at the price that was given. With none, a label that
   it added sells at the entry's price, and one that it reused keeps its own. No other label's price
   changes.
8. A preview changes nothing. If the owner merges straight after it, the pack, label, listings and
   orders are exactly as it showed, or the merge is refused as it was.
9. If nothing else has changed, undoing merges, in any order, leaves the book exactly as it was before
   them, apart from the list of merges. An undo happens whole or not at all.
10. An undo deletes no order or listing, and changes none that its merge didn't move.
11. An undo leaves no label selling at a price only because an undone merge gave it. If the owner
    corrected a label, and no merge has priced it since, an undo leaves that selling price in the scan.
12. A save with `was` changes nothing unless the order still has that pack and those pieces.

## Other rules

### Entries and merges
- A counter entry is a product with one sealed pack of one piece, and one label. Until it's merged,
  its orders and listings count the thing that was scanned. It's renamed or deleted as any product is.
- A helper may add an entry for a barcode that's already known, as when the price on it is new. Its
  price is offered at once, even if it's 0, since a customer is waiting. It's marked `is_counter_entry`.
- Only a counter entry can be merged, and not into another entry. For something really new, the owner
  adds the product and its pack first. After a merge, the entry and its pack are gone.
- A merge never combines orders or listings, so each order has to fit by itself, and a refusal's message
  names one that doesn't. An order of exactly 1,000,000 packs fits, even with loose pieces.
- A preview's listings and orders are in order of id. Its empty `?selling_price=` isn't a number, so
  it's 400.

### Undos
- Any recorded merge can be undone, in any order, even if its product has been deleted. The entry waits
  again with the same ids, name, barcode, helper and time, and the same prices unless it takes a
  correction, as below. Merging it again makes a new record.
- An order or a listing that goes back has its old count, and keeps its present customer and days, or
  supplier and cost. One that was deleted stays deleted.
- An undo does this to the label that its merge added or reused:
  - It removes the label if some merge added it, it still has the barcode and printed price that it was
    added with, those are the entry's, and every other merge that added or reused it has been undone.
  - Otherwise the label stays. It sells at the latest price given since its last correction by a merge
    that hasn't been undone. With none, it sells at its corrected price, or else at the price that it
    would have been added with had none been given.
  - The entry takes the label's last corrected selling price if the label is removed, or if this merge
    added it and it still has the entry's barcode and printed price. Other waiting entries keep their
    prices.
- An undo removes a pack that its merge put orders or its label on, if some merge added that pack and
  it's left with no label, listing or order.
- So an undo may remove a pack or a label that an earlier merge added, though it was there before the
  merge that's undone, as when the owner had emptied that pack. Rule 9 counts what she did as a change.
  Her own labels and packs always stay, and so do those from before there were records.

### Labels, packs and orders
- A correction sets the label's corrected price to the selling price that was sent, even if only its
  barcode or printed price changed. Sending a label back as it is isn't a correction, and nor is a
  given price.
- A label that's sent with no selling price sells at its printed price.
- A barcode with several labels offers a choice even if their prices are the same.
- A scan has a `loose_piece_price` only for a pack that may be opened. It isn't capped by a single
  piece's label, which may be old stock.
- A product has one pack of each size, and a pack's size never changes.
- A pack can't be sealed while an order has loose pieces of it.
- Nothing can be deleted while an order or a listing names it, or names one of its packs. Otherwise a
  product takes its packs with it, and a pack its labels.
- Both `was` and an undo compare an order's pieces however they're split into packs and loose ones.
- `order_changed` comes before a save's other refusals, apart from a malformed body or an unknown order.
- The book doesn't keep what an order was before somebody changed or deleted it.

### Barcodes, names and numbers
- A barcode has 1 to 64 printable ASCII characters, and spaces around it are ignored. Those of 8, 12, 13
  or 14 digits are the same if they differ only by zeros in front, and are shown in the shortest of 8,
  13 and 14 digits that fits. Check digits aren't tested, so the shop can make up codes for loose goods.
- A name has up to 100 characters, and needn't be unique. A pack's size, or a count that's sent, is at
  most 1,000,000. An amount is at most one crore rupees, in whole paise, and a printed price isn't 0.
- A search compares letters with their marks apart, so it may stop short of its last letter's marks:
  "cafe" finds "Nescafé", but "café" doesn't find "Nescafe". It has up to 100 letters, each with its
  marks, and up to 400 characters once they're apart.
