# Notes

## Open questions about the spec
- **Can a numbering count the volume from its other end, or a leaf be bound back to front?** We say no: a leaf's recto is the same side in every numbering. If the catalog's recto is the library's verso, the follow-up asks for the wrong side, and nothing is flagged. The table would need a mark for such leaves.
- **Does a passage include an unnumbered leaf that is bound in the middle of it?** We say no: a range is made of numbers, since the binding may be out of order. So the passage can be complete without that leaf, even if a correction adds it just where a number was settled as skipped. It can be ordered under a numbering that does count it.
- **Does `12ar-12cv` imply a leaf 12b?** We say no, as only plain numbers are implied. So if 12b is lost, the passage can be complete with no flag.
- **Can half of a two-page photograph be unreadable?** The spec marks images, so a mark takes both sides away, and both are ordered again.
- **May the facing page decide which of two leaves a number means?** We say no. The image is flagged even if only one of those leaves faces the other page, since the label may be the thing that is wrong.
- **Can a manuscript be rebound between deliveries?** We keep one binding, the present one. An older photograph of sides that no longer face each other is flagged, and has to be entered as two single sides, in separate deliveries, since a delivery lists each file once.
- **May a librarian learn how busy the other libraries are?** We allow it. Ids are counted across all libraries, so the gaps in a librarian's own ids show how many rows were entered elsewhere, though nothing of what's in them.

## Rules that must always hold
1. A side counts as delivered only when a readable image shows that very side of that very leaf, whatever numbers the order and the delivery used.
2. A two-page photograph counts only for two sides that face each other in the binding.
3. A passage is called complete only when I hold every side of it, and none of its numbers is in doubt.
4. A follow-up order has every missing side, once, and none that I already hold.
5. A number that could mean two leaves is never guessed. It is flagged until a person settles it.
6. A librarian sees and changes only their own library's manuscripts, and nobody does a job that isn't their role's.
7. A librarian's removal never takes away an unreadable mark, even one made at the same moment.
8. No order, delivery or bill is entered under the same reference as another of its kind in that manuscript.

## Other rules
- Deliveries and bills belong to a manuscript, and not to one order. An image counts toward every passage that wants its side, and the follow-up covers all of the manuscript's orders.
- The follow-up is a draft, which is neither saved nor sent. It needs the numbering table, but orders and deliveries may come before that, and are flagged till then.
- The follow-up leaves out an ordered number that's still flagged, and asks again for a side whose only image is flagged. It then lists those passages and images, and its `is_final` is false.
- If the library's numbering repeats a leaf's number, or has none for it, the follow-up describes where the leaf is bound.
- A range implies every plain number in it. One that's on no leaf is flagged, since that leaf may be lost.
- A settlement is for one image, or one number in one passage. A later one replaces it. It's in force only while the label, and the positions and numbers of all its candidates, are as they were. For a two-page image, that includes the recto's leaves. So inserting an earlier leaf or adding a numbering reopens the flag.
- A number that's settled as skipped has no candidates, so it stays skipped for as long as the table has its numbering and no leaf has that number.
- If a number is settled as several leaves, both sides of each are wanted, even where a range stops halfway through that number.
- An unreadable mark doesn't follow the file's name, so a retake under the same name, in a new delivery, counts.
- Correcting an image's label keeps its unreadable mark, but not its numbering. If that's left out, the label is looked up in all of them. Removing a delivery removes its images, and withdrawing an order's last passage removes the order.
- Twin references that were saved earlier are both kept, and both count until one is removed. A new reference with a tab or a line break gets 400, as any name does. Libraries' names, shelfmarks and files' names are compared exactly as they were typed.
- Account 1 is the historian's. A token that's issued for it works beside ADMIN_TOKEN, and replacing either doesn't end the other.
- An amount is 0 to 100 billion, with at most three decimal places. Currencies are totaled separately.
- A manuscript has at most 2,000 leaves, 8 numberings, 200 passages, 20,000 images and 1,000 bills. A numbering repeats a number on at most 100 leaves. A passage has at most 20 ranges, which span at most 2,000 numbers in all. One delivery's request is at most 8 MiB.
