# Reviews

## 2027-01-08, of 5c45597
I found one bug, in the draft's `is_final`, and one failure that only shows under `stet run`. No side was wrongly counted as held, no data was lost, and nobody reached what isn't theirs.

**What I tried,** over HTTP:
- A model of my own for the letter's lines, endings and counts, and for the sent sides' states. It agreed after each of 3,600 random steps, on tables with swapped, repeated, inserted and unnumbered leaves.
- Odd numbers, labels, amounts, dates, names and query strings.
- 27 requests as a stranger, another library, a librarian and an assistant, and with another manuscript's ids. Repeats with an `Idempotency-Key`, and a restart.
- Callers at once: one reference in 16 spellings, one draft recorded 8 times, a mark against a removal, and many deliveries and settlements.
- 2,000 leaves, 200 passages, 20,000 images and 50 follow-ups. The built server took at most half a second to draft or record.

Below, table T has the leaves (pencil 2, catalog 1) and (pencil 3, catalog 2), and the library's numbering is pencil.

### Bugs
**1. A draft is called final while a flagged, unreadable image hides a retake.**
- Input: table T, and a passage, pencil `2r`. Record the draft as F-1. Deliver D-1, with no numbering, and one image labeled `2r`, which is flagged. Mark that image unreadable, and get `M/follow-up`.
- Right answer: `is_final` is false, and `flagged_images` has the image. NOTES.md says that the draft "keeps a side whose only image is flagged. It then lists those passages and images, and its `is_final` is false." The flag also decides what the letter says: once it's settled as position 1, the reminder becomes a retake.
- What it did: `is_final` was true and `flagged_images` was empty, though `M/flags` still had the flag. The letter said `- 2r: see F-1, sent on 2027-01-08`. So the historian reminds the library of an order that it has filled, and nothing in the draft says that a retake is due. Without F-1, the final draft orders the side as `new`, and settling makes it a `retake`.
- README.md's list of proofs says that only readable images are named, so it agrees with the program and not with NOTES.md.

**2. Under `stet run` alone, the draft of a very large order can't be recorded.** This is minor, since it takes input near three limits at once.
- Input: 2,000 leaves, pencil 1 to 2000, and 200 passages. Passage n has the 20 single rectos from n to n + 19. Get the draft, which has 219 sides, and record it with its `basis`.
- Right answer: 201. It's within the limits, and README.md gives `stet run` as the way to start the server.
- What it did: 500, "this needs more CPU time than a request's limit of 2000 ms", three times out of three, and nothing was saved. With 1,500 leaves it passed, in 1.9 s. The program from `stet build` records the same draft in 0.2 s.

### For the owner to decide
The program does each of these as README.md or NOTES.md says, but each could hurt. I saw them all.

1. **A reminder can hide a retake in new data too.** NOTES.md's open question speaks only of older data. With table T and catalog `1r` wanted, record F-1, and deliver `2r` with no numbering. Add the library's new numbering, ink, with the same numbers, and record F-2. Drop pencil from the table, and record F-3. Settle the image as position 1, and mark it unreadable. The side is `unreadable` in F-2, but the final draft only reminds of F-3. Removing F-1 after F-2 was recorded hides the retake too. Should any unreadable image that came after a side was last ordered end the wait?
2. **A side can be on order in no follow-up, and still only be reminded of.** Record F-1 and its reminder F-2, and remove F-1, say because it was never sent. The draft says that the side is "already on order", and names F-2, which ordered nothing.
3. **A correction elsewhere in the table orders an awaited side again.** F-1 asks for a side of a leaf that has no pencil number. The librarian adds a flyleaf at the end, which moves nothing. The side is `untraced` in F-1, and the final draft has it as `new` with no warning, so it could be paid for twice.
4. **A librarian can get round a mark by delivering the same file again,** under a new reference. The passage is then `complete` and the retake leaves the draft, before anyone has looked at the image.
5. **A passage can be `complete` with a leaf lacking.** Catalog `1ar-1cv`, in a table with no 1b, is complete with no flag. So is a passage that runs across a leaf that's `{}`. That leaf is in `passed_over`, but the draft is final, and no order can name it until the table gives it a number.
6. **A catalog that counts from the other end gets the wrong faces, with no flag.** With catalog 3, 2, 1 on pencil 1, 2, 3, catalog `1r` is ordered as `3r`. That could well happen to an Arabic book that was numbered as a Western one.
7. **An invisible direction mark makes a second reference.** Bills of 120 GBP as `INV-1`, and as `INV-1` followed by U+200F, were both accepted, and the total was 240. Text that's copied from an Arabic document can carry that mark.

## 2027-01-08, of ab0b628
This looks where the review above didn't. The code is the same, and that review's bug 1 is still there. I found one more bug, which is minor, and none in the matching or in what's saved.

**What I tried,** over HTTP, on the built server unless it says otherwise:
- README.md's example, as it's written, and numbers such as `12ter`, `1e`, `1*` and `007` through the table, a label or a settlement's path.
- Data that the programs of d70c32a and 38d3a45 wrote, opened by each later one. Tokens, twins, marks and sent letters were kept. Only the settlements that 281d7ca and 7e6a864 say would reopen did.
- 40 deliveries of 15,000 images, with the server killed or its database connections ended within half a second of sending. Each was saved whole or not at all, and once after a retry to a second copy of the server.
- Two copies of the server, with 200 races of two recordings, two tables, a delivery, a bill and the removal of its follow-up. A token that one copy replaced stopped working on the other.
- Paging through 20,000 images, whose ids were in the delivery's order, and six callers settling and marking 498 images at once.
- 2,000 leaves of which the library has numbered only one, with 50 follow-ups. A draft or a recording took about 0.2 s at most. Under `stet run`, the largest table, 200 passages and 20,000 images were accepted.
- Volumes of several treatises, and changes to a table, a label or a mark after an order was sent or answered.

### Bugs
**1. A repeated request for a token is done twice, and ends the token that the first one gave.** This is minor, since the historian can issue another.
- Input: add an assistant. Send `POST /accounts/ID/token` twice, with the same `Idempotency-Key`, and then `GET /manuscripts` with the first reply's token.
- Right answer: 200. README.md says, with no exception, "A write that's repeated with the same `Idempotency-Key` header is done once."
- What it did: the repeat got 201 with another token, and the first token, which had worked, got 401. So a late duplicate shuts out the person who was given it. A comment in src/accounts.stet shows that this is meant, but neither README.md nor NOTES.md says so.

### For the owner to decide
Each of these follows from the rules as they're written, but could hurt. I saw them all. Table T is as above.

1. **In a volume of several treatises, another treatise's leaf can stand in for a lost one.** Pencil 1 to 5 are catalog 1, 3, 1, 2, 3, so the first treatise has lost its leaf 2. Order catalog `1r-3v`, and settle 1 and 3 as the first treatise's, positions 1 and 2. Number 2 isn't flagged, and the final draft orders `4r-4v`, from the second treatise. Once those come, the passage is `complete`, with no word of the lost leaf. With a third treatise, 2 is flagged, but "none of these" gets 400. So the passage has to take a wrong leaf, stay flagged, or be ordered again without that number. Should a person be able to say that a number's leaf is none of those that have it?
2. **A letter that has been sent may be impossible to record.** README.md has the historian send the letter, and then record it. With table T, want pencil `2r-2v`, deliver `2v`, and send the draft, which asks for `2r`. An assistant then marks the image, and recording gets 409, `draft_changed`, for as long as the mark stays. Recording the new draft in its place saves a letter that was never sent. Then `2v` is "already on order", and its retake is never asked for. Recording before sending would avoid this.
3. **A library that renumbers under the same name moves its earlier images to other leaves.** Pencil 1 and 2 are catalog 1 and 2, catalog `1r` is wanted, and pencil `2r` has come. The library then counts a flyleaf, and enters (pencil 1), (pencil 2, catalog 1), (pencil 3, catalog 2). The passage becomes `complete` with no flag, on an image of catalog 2. That's right if the old table was a mistake, but not if the leaves were renumbered. Giving the new numbers a new name works, but README.md doesn't tell a librarian to.
4. **A librarian can undo what an assistant found, and nobody is told.**
   - With table T and catalog `1r` wanted, an assistant settles an image `2r`, which has no numbering, as position 2. The librarian settles it again as position 1, and the passage is `complete`.
   - F-1 orders pencil `2r`, and its image is marked unreadable. The librarian relabels that image `3r`, and the retake turns back into a reminder of F-1.
5. **An order that was called off is still "already on order".** Record F-1, and withdraw its passage, so that its side is `unwanted`. Order that side again. The draft only reminds of F-1, and says that it isn't being ordered again. The wait can be ended by removing F-1, but that loses its letter, and is refused while a bill names it.
