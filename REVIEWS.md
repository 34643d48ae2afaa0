# Reviews

## 2027-01-08, of 5c45597
I found one bug, in the draft's `is_final`, and one failure that only shows under `stet run`. No side was wrongly counted as held, no data was lost, and nobody reached what isn't theirs.

**What I tried,** over HTTP:
- A model of my own for the letter's lines, endings and counts, and for the sent sides' states. It agreed after each of 3,600 random steps, on tables with swapped, repeated, inserted and unnumbered leaves.
- Odd numbers, labels, amounts, dates, names and query strings.
- 27 requests as a stranger, another library, a librarian and an assistant, and with another manuscript's ids. Repeats with an `Idempotency-Key`, and a restart.
- Callers at once: one reference in 16 spellings, one draft recorded 8 times, a mark against a removal, and many deliveries and settlements.
- 2,000 leaves, 200 passages, 20,000 images and 50 follow-ups. The built server took at most half a second to draft or record.

Below, table T has the leaves (pencil 2, catalog 1) and (pencil 3, catalog 2), and the library's numbering is pencil.

### Bugs
**1. A draft is called final while a flagged, unreadable image hides a retake.**
- Input: table T, and a passage, pencil `2r`. Record the draft as F-1. Deliver D-1, with no numbering, and one image labeled `2r`, which is flagged. Mark that image unreadable, and get `M/follow-up`.
- Right answer: `is_final` is false, and `flagged_images` has the image. NOTES.md says that the draft "keeps a side whose only image is flagged. It then lists those passages and images, and its `is_final` is false." The flag also decides what the letter says: once it's settled as position 1, the reminder becomes a retake.
- What it did: `is_final` was true and `flagged_images` was empty, though `M/flags` still had the flag. The letter said `- 2r: see F-1, sent on 2027-01-08`. So the historian reminds the library of an order that it has filled, and nothing in the draft says that a retake is due. Without F-1, the final draft orders the side as `new`, and settling makes it a `retake`.
- README.md's list of proofs says that only readable images are named, so it agrees with the program and not with NOTES.md.

**2. Under `stet run` alone, the draft of a very large order can't be recorded.** This is minor, since it takes input near three limits at once.
- Input: 2,000 leaves, pencil 1 to 2000, and 200 passages. Passage n has the 20 single rectos from n to n + 19. Get the draft, which has 219 sides, and record it with its `basis`.
- Right answer: 201. It's within the limits, and README.md gives `stet run` as the way to start the server.
- What it did: 500, "this needs more CPU time than a request's limit of 2000 ms", three times out of three, and nothing was saved. With 1,500 leaves it passed, in 1.9 s. The program from `stet build` records the same draft in 0.2 s.

### For the owner to decide
The program does each of these as README.md or NOTES.md says, but each could hurt. I saw them all.

1. **A reminder can hide a retake in new data too.** NOTES.md's open question speaks only of older data. With table T and catalog `1r` wanted, record F-1, and deliver `2r` with no numbering. Add the library's new numbering, ink, with the same numbers, and record F-2. Drop pencil from the table, and record F-3. Settle the image as position 1, and mark it unreadable. The side is `unreadable` in F-2, but the final draft only reminds of F-3. Removing F-1 after F-2 was recorded hides the retake too. Should any unreadable image that came after a side was last ordered end the wait?
2. **A side can be on order in no follow-up, and still only be reminded of.** Record F-1 and its reminder F-2, and remove F-1, say because it was never sent. The draft says that the side is "already on order", and names F-2, which ordered nothing.
3. **A correction elsewhere in the table orders an awaited side again.** F-1 asks for a side of a leaf that has no pencil number. The librarian adds a flyleaf at the end, which moves nothing. The side is `untraced` in F-1, and the final draft has it as `new` with no warning, so it could be paid for twice.
4. **A librarian can get round a mark by delivering the same file again,** under a new reference. The passage is then `complete` and the retake leaves the draft, before anyone has looked at the image.
5. **A passage can be `complete` with a leaf lacking.** Catalog `1ar-1cv`, in a table with no 1b, is complete with no flag. So is a passage that runs across a leaf that's `{}`. That leaf is in `passed_over`, but the draft is final, and no order can name it until the table gives it a number.
6. **A catalog that counts from the other end gets the wrong faces, with no flag.** With catalog 3, 2, 1 on pencil 1, 2, 3, catalog `1r` is ordered as `3r`. That could well happen to an Arabic book that was numbered as a Western one.
7. **An invisible direction mark makes a second reference.** Bills of 120 GBP as `INV-1`, and as `INV-1` followed by U+200F, were both accepted, and the total was 240. Text that's copied from an Arabic document can carry that mark.
