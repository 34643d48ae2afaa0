# Notes

## Rules that must always hold
1. A side counts as delivered only when a readable image shows that very side of that very leaf, whatever numbers the order and the delivery used. A two-page photograph counts only for two sides that face each other in the binding.
2. A number that could mean two leaves is never guessed, and is flagged until a person settles it. A number that's on some leaf drops out of a passage only by a person's answer to its present flag.
3. A passage is called complete only when every side of it is held, and none of its numbers has an unsettled flag. A draft is final only when no flag is unsettled.
4. A passage's `passed_over` has exactly the leaves that have no number in its numbering, where it wants the verso of the nearest numbered leaf before and the recto of the nearest after.
5. A follow-up order has every missing side, once, and none that's already held.
6. A side that's awaited is never drafted as new or as a retake, and no other side is drafted as a reminder. A reminder of a removed follow-up isn't awaited, so it never keeps a side from being ordered.
7. A range in a letter means exactly the sides that its line stands for, whether the library turns the leaves from one end to the other or goes by its numbers.
8. A sent follow-up keeps exactly the letter and sides of the draft that the historian read, whatever changes later or at the same moment. So a letter that was saved with a line for each side keeps those lines.
9. No order, delivery, bill or follow-up is entered under the same reference as another of its kind in that manuscript.
10. A bill never names another manuscript's follow-up, or one that has been removed.
11. A librarian sees and changes only their own library's manuscripts, assistants learn nothing of bills, and nobody does a job that isn't their role's.
12. A librarian's removal never takes away an unreadable mark, even one made at the same moment.

## Other rules
- Deliveries and bills belong to a manuscript, and not to one order. An image counts toward every passage that wants its side, and the follow-up covers all of the manuscript's orders.
- The draft is saved only when the historian records it, and the service sends nothing. It needs the numbering table, but orders and deliveries may come before that, and are flagged till then.
- The draft leaves out an ordered number that's still flagged, and keeps a side whose only image is flagged. It lists those passages, and every image whose flag is unsettled, marked or not, and its `is_final` is then false. A flagged image shows no side, so it neither makes a retake nor ends a wait. One that has no candidates keeps the draft from being final until its label or the table is corrected, or its delivery is removed.
- A draft's `basis` goes by its sides and its letter alone. So a flag that comes or goes without changing them doesn't stop it from being recorded.
- `sent_on` may be any date, and is only shown. Which follow-up is first, and which images came after it, go by the order of entry. Correcting an image's label doesn't enter it again, and a delivery's images are entered in the order that it lists them.
- A numbering is as it was only if the table has as many leaves, each leaf that had a number in it has the same one, and each that had none still has none.
- A side's state is worked out afresh, so it can go back to `awaited`, as when the delivery that answered it is removed.
- A side that was sent as a reminder is `unreadable` if an image of it was entered after the follow-up that it names. Removing that follow-up changes no other's letter or sides. But the reminder then goes by the images entered after itself, so it may go from `unreadable` to `unordered`. A follow-up that's recorded again under the removed one's reference doesn't take its place.
- A bill's `follow_up_id` is checked before its reference. Several bills may name one follow-up.
- If a file's name or a reference was saved with a line break, the letter has a space in its place.
- If the library's numbering repeats a leaf's number, or has none for it, the follow-up describes where the leaf is bound. Each side of such a leaf has a line to itself.
- A run goes on from one leaf to the next only if that's next both in the binding and in the library's numbers. So it stops at a leaf that's bound out of order, at a plain number that's skipped, and where an inserted number, such as 12a, is bound elsewhere. But 12, 12a and 13 make one run, `12r-13v`, if they're bound in that order.
- A range implies every plain number in it. One that's on no leaf is flagged, since that leaf may be lost. Only plain numbers are implied, so `12ar-12cv` doesn't flag a lost 12b.
- The facing page never decides which of two leaves a number means. The image is flagged even if only one of them faces the other page, since the label may be what's wrong.
- A manuscript has one binding, the present one. An older photograph of sides that no longer face each other is flagged. It has to be entered as two single sides, in separate deliveries, since a delivery lists each file once.
- A settlement is for one image, or one number in one passage. A later one replaces it. It's in force only while the label, and the positions and numbers of all its candidates, are as they were. For a two-page image, that includes the recto's leaves. So inserting an earlier leaf or adding a numbering reopens the flag.
- An answer of no positions lapses as any other does. So if the number had no candidates, it stays settled for as long as the table has its numbering and no leaf has that number. If it's left on just one leaf, it has no flag, and that leaf is wanted.
- If a number is settled as several leaves, both sides of each are wanted, even where a range stops halfway through that number.
- An unreadable mark takes both halves of a two-page photograph, so both sides are ordered again.
- An unreadable mark doesn't follow the file's name, so a retake under the same name, in a new delivery, counts.
- Correcting an image's label keeps its unreadable mark, but not its numbering. If that's left out, the label is looked up in all of them. Removing a delivery removes its images, and withdrawing an order's last passage removes the order.
- Twin references that were saved earlier are both kept, and both count until one is removed. A new reference with a tab or a line break gets 400, as any name does, and its invisible characters count toward a name's 200. Libraries' names, shelfmarks and files' names are compared exactly as they were typed.
- Ids are counted across all libraries. So the gaps in a librarian's own ids show how many rows were entered elsewhere, though nothing of what's in them.
- Account 1 is the historian's. A token that's issued for it works beside ADMIN_TOKEN, and replacing either doesn't end the other.
- An amount is 0 to 100 billion, with at most three decimal places. Currencies are totaled separately.
- A manuscript has at most 2,000 leaves, 8 numberings, 200 passages, 20,000 images, 50 follow-ups and 1,000 bills. A numbering repeats a number on at most 100 leaves. A passage has at most 20 ranges, which span at most 2,000 numbers in all. One delivery's request is at most 8 MiB.
