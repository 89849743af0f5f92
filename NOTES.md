# Notes

## Open questions for the owner
- **What should a merge do when the entry and the chosen pack differ in size?** Say the entry is a
  strip of twelve, and she folds it into the single sachet. Regular orders are recounted in sachets.
  But the barcode, its prices and the supplier listings go to the product's pack of twelve, which is
  added if it's missing. Otherwise a scan would offer one sachet at the price of a strip.
- **May helpers see what suppliers charge?** A scan returns suppliers, so they see each cost too.
- **Should a merge be undoable?** It isn't. She can preview it first, and afterward correct labels,
  listings and orders one by one.

## Rules that must always hold
1. After a merge, every customer's regular order is for exactly as many pieces as before.
2. No regular order ever needs a fraction of a sealed pack. A merge that would need one is refused,
   and changes nothing.
3. A barcode with several printed prices always offers a choice, and a merge never drops one.
4. No selling price exceeds its pack's printed price.
5. After a merge, every supplier still offers the same pieces for the same money.
6. Only the shop's own people use the book, and only the owner merges or changes a price that's in it.
