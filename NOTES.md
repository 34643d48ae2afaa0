# Notes

## Rules that must always hold
1. A side counts as delivered only when a readable image shows that very side of that very leaf, whatever numbers the order and the delivery used. A two-page photograph counts only for two sides that face each other in the binding.
2. A number that could mean two leaves is never guessed, and is flagged until a person settles it. A number that's on some leaf drops out of a passage only by a person's answer to its present flag.
3. A passage is called complete only when every side of it is held, and none of its numbers has an unsettled flag. A draft is final only when no flag is unsettled.
4. A passage's `passed_over` has exactly the leaves that have no number in its numbering, where it wants the verso of the nearest numbered leaf before and the recto of the nearest after.
5. A follow-up order has every missing side, once, and none that's already held.
6. A side that's awaited is never drafted as new or as a retake, and no other side is drafted as a reminder. A reminder of a removed follow-up isn't awaited, so it never keeps a side from being ordered.
7. A range in a letter means exactly the sides that its line stands for, whether the library turns the leaves from one end to the other or goes by its numbers.
8. A sent follow-up keeps exactly the letter and sides of the draft that the historian read, whatever changes later or at the same moment. So a letter that was saved with a line for each side keeps those lines.
9. No order, delivery, bill or follow-up is entered under the same reference as another of its kind in that manuscript.
10. A bill never names another manuscript's follow-up, or one that has been removed.
11. A librarian sees and changes only their own library's manuscripts, assistants learn nothing of bills, and nobody does a job that isn't their role's.
12. A librarian's removal never takes away an unreadable mark, even one made at the same moment.

## Other rules

### Numbers and passages
- A number is 0 to 9999, and may end in `*`, `a` to `h`, `bis` or `ter`. So `12a` is an inserted leaf, and never a side. A leaf that nobody has numbered is `{}` in the table.
- A range follows the numbers, wherever those leaves are bound. It implies every plain number in it, and one that's on no leaf is flagged, since that leaf may be lost. No other number is implied, so `12ar-12cv` doesn't flag a lost 12b.
- A passage is `flagged` while one of its numbers is unsettled. Otherwise it's `incomplete`, `complete`, or `empty` if all of its numbers were settled as no leaf.
- `passed_over` has positions, in the order of the binding. A leaf is listed whether or not it's held, and changes no status, count, flag or follow-up.
- Deliveries and bills belong to a manuscript, and not to one order. An image counts toward every passage that wants its side, and the draft covers all of the manuscript's orders. Withdrawing an order's last passage removes the order.

### Images
- A two-page label is a verso and the recto that faces it in the binding, as in `12v-40r`. A manuscript has one binding, the present one, so an older photograph of sides that no longer face each other is flagged. It has to be entered as two single sides, in separate deliveries, since a delivery lists each file once.
- If a delivery or a corrected label has no `numbering`, its numbers are looked up in all of them. Correcting a label keeps the image's mark.
- An unreadable mark takes both halves of a two-page photograph, so both sides are ordered again.
- Removing a delivery removes its images. If one is marked, a librarian gets 409, `has_marks`, so an assistant has to lift the marks, or the historian remove the delivery.

### Flags
- A flag is `ambiguous` if a number could mean several leaves, `no_such_leaf` if it fits none, and `not_facing` if a label's two sides don't face each other. Flags come 50 at a time.
- Orders and deliveries may come before the table, and are flagged till then. An ordered number is `no_table`, and can't be settled, until the table has its numbering.
- The facing page never decides which of two leaves a number means. The image is flagged even if only one of them faces the other page, since the label may be what's wrong.
- An image is settled as one of its flag's `candidates`. For two pages that's the verso's leaf, which has the recto's numbers as `facing`. An image with no candidates stays flagged until its label or the table is corrected, or its delivery is removed.
- A passage's number may be settled as several leaves, and both sides of each are then wanted, even where a range stops halfway through that number. Or it may be settled as none, and the passage then wants nothing for it.
- A settlement is for one image, or one number in one passage, and a later one replaces it. It's in force only while the label, and the positions and numbers of all its candidates, are as they were. For a two-page image, that includes the recto's leaves. So inserting an earlier leaf or adding a numbering reopens the flag.
- An answer of none lapses in the same way. So if the number had no candidates, it stays settled for as long as the table has its numbering and no leaf has that number. If it's left on just one leaf, it has no flag, and that leaf is wanted.

### The draft and its letter
- The draft needs a table. It leaves out an ordered number that's still flagged, and keeps a side whose only image is flagged. It lists those passages, and every image whose flag is unsettled, marked or not. A flagged image shows no side, so it neither makes a retake nor ends a wait.
- A reminder has the `follow_up_id` of the first follow-up that awaits its side, and a retake names the last unreadable image of it.
- The letter has a section for each kind that has sides: new, retakes, then reminders. The headings count sides, and `sides` has an entry for each.
- A run goes on from one leaf to the next only if that's next both in the binding and in the library's numbers. So it stops at a leaf that's bound out of order, at a plain number that's skipped, and where an inserted number, such as 12a, is bound elsewhere. But 12, 12a and 13 make one run, `12r-13v`, if they're bound in that order. Retakes share a line only if they name the same image, and reminders only if they name the same follow-up.
- If the library's numbering repeats a leaf's number, or has none for it, the letter describes where the leaf is bound. Each side of such a leaf has a line to itself.
- If a file's name or a reference was saved with a line break, the letter has a space in its place.
- A draft's `basis` goes by its sides and its letter alone. So a flag that comes or goes without changing them doesn't stop it from being recorded.

### Recorded follow-ups
- A draft can be recorded whether or not it's final. It's refused with 409 and the first of these codes that fits: `reference_taken`, `no_table`, `draft_changed`, `nothing_missing` and `too_many`.
- The list of follow-ups gives each one's `counts` of each kind, as sent, and how many sides are `awaited` now. `M/follow-ups/ID` adds the `numbering`, `letter` and `sides` as sent.
- `sent_on` may be any date, and is only shown. Which follow-up is first, and which images came after it, go by the order of entry. Correcting an image's label doesn't enter it again, and a delivery's images are entered in the order that it lists them.
- A sent side's leaf is found by the numbering that the letter used. If it was alone in having its number, it's the one leaf that has that number now. Any other is found by its position, and only while the table has as many leaves, each with the same number or lack of one in that numbering.
- A side's state is worked out afresh, so it can go back to `awaited`, as when the delivery that answered it is removed.
- A side is `unreadable` if an image of it was entered after its follow-up, or for a reminder, after the follow-up that it names. Once that one is removed, the reminder goes by the images entered after itself, so it may go from `unreadable` to `unordered`. A follow-up that's recorded again under the removed one's reference doesn't take its place.

### Bills
- A bill may give a `follow_up_id`, and is then listed with that follow-up's `counts`. Several bills may name one follow-up, and removing it then gets 409, `has_bills`.
- A bill is refused first with 404 if its follow-up isn't this manuscript's, then with `reference_taken`, and then with `too_many`.
- Bills are listed by `issued_on`, and then in the order of entry. An amount is 0 to 100 billion, with at most three decimal places. Currencies are totaled separately.

### References and names
- References are compared without these invisible characters, wherever they are: U+00AD, U+061C, U+200B to U+200F, U+202A to U+202E, U+2060, U+2066 to U+2069 and U+FEFF. Two are then the same if they differ only in white space at either end, or in the case of A to Z, and the second gets 409, `reference_taken`. A reference is shown as it was typed.
- A new reference gets 400 if it has only those characters and white space, or has a tab or a line break, as any name does. Its invisible characters count toward a name's 200.
- Twin references that were saved earlier are both kept, and both count until one is removed.
- Libraries' names, shelfmarks and files' names are compared exactly as they were typed.

### Accounts and sizes
- Account 1 is the historian's. A token that's issued for it works beside ADMIN_TOKEN, and replacing either doesn't end the other.
- Ids are counted across all libraries. So the gaps in a librarian's own ids show how many rows were entered elsewhere, though nothing of what's in them.
- A manuscript has at most 2,000 leaves, 8 numberings, 200 passages, 20,000 images, 50 follow-ups and 1,000 bills. A numbering repeats a number on at most 100 leaves. A passage has at most 20 ranges, which span at most 2,000 numbers in all. One delivery's request is at most 8 MiB.
