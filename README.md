# Manuscript Image Orders

An HTTP service, on Postgres, that matches a library's image deliveries to the manuscript leaves that a historian has ordered. It says which passages are complete, flags the numbers that need a person, and drafts a follow-up order in the library's own numbering. It keeps the follow-ups that were sent, and follows each side until it comes. It keeps the images' names and labels, and not the files themselves.

## Running it
Postgres 14 or later has to be installed. This builds the server, and serves it at http://127.0.0.1:8080 on a development database:

    export ADMIN_TOKEN=$(openssl rand -hex 16)
    stet run

ADMIN_TOKEN is the historian's bearer token. A built server also needs DATABASE_URL, and reads HOST, PORT and HOSTS (the names that it answers to).

## An example
Here the library counts a flyleaf that the old catalog didn't, the catalog's leaves 2 and 3 are bound the wrong way round, and the catalog has two leaves numbered 4.

```sh
api() { curl -s -X "$1" "127.0.0.1:8080$2" -H "Authorization: Bearer $ADMIN_TOKEN" ${3:+--json "$3"}; echo; }
api POST /libraries '{"name": "Bodleian"}'
api POST /manuscripts '{"library_id": 1, "shelfmark": "MS. Huntington 214"}'
api POST /manuscripts/1/orders '{"reference": "March", "numbering": "catalog", "passages": [
  {"title": "The six equations", "ranges": ["1r-2v"]}, {"title": "Legacies", "ranges": ["4r"]}]}'
api PUT /manuscripts/1/table '{"library_numbering": "pencil", "leaves": [
  {"pencil": 1}, {"pencil": 2, "catalog": 1}, {"pencil": 3, "catalog": 3},
  {"pencil": 4, "catalog": 2}, {"pencil": 5, "catalog": 4}, {"pencil": 6, "catalog": 4}]}'
api POST /manuscripts/1/deliveries '{"reference": "D-17", "numbering": "pencil", "images": [
  {"file": "a.tif", "label": "1v-2r"}, {"file": "b.tif", "label": "2v-3r"},
  {"file": "c.tif", "label": "4v-5r"}]}'
api PUT /manuscripts/1/images/2/unreadable '{"reason": "Out of focus"}'
api GET /manuscripts/1/follow-up   # It asks for the library's 2v and 4r.
api GET /manuscripts/1/flags       # The catalog's 4 could be the leaf at position 5 or 6.
api PUT /manuscripts/1/passages/2/settlements/4 '{"basis": "a172294da548e87d0670fde31f07289a", "positions": [5]}'
api GET /manuscripts/1/passages    # "Legacies" is now complete.
```

A round of sending and receiving goes on from there. The historian sends the draft's letter, and records it with the draft's `basis`. The library sends one of the two sides, blurred, and bills for the follow-up. Meanwhile the historian orders three more sides.

```sh
api GET /manuscripts/1/follow-up      # 2v is a retake, and 4r is new.
api POST /manuscripts/1/follow-ups '{"reference": "F-1", "sent_on": "2027-01-08", "basis": "f647198af2e4c1af0cc363e42a8bdda2"}'
api GET /manuscripts/1/follow-up      # Both are now reminders of F-1.
api POST /manuscripts/1/deliveries '{"reference": "D-18", "numbering": "pencil", "images": [
  {"file": "d.tif", "label": "4r"}]}'
api GET /manuscripts/1/follow-ups/1   # 2v is awaited, and 4r is received.
api PUT /manuscripts/1/images/4/unreadable '{"reason": "Blurred"}'
api POST /manuscripts/1/orders '{"reference": "April", "numbering": "pencil", "passages": [
  {"title": "Dowries", "ranges": ["5v-6r"]}, {"title": "Colophon", "ranges": ["6v"]}]}'
api GET /manuscripts/1/follow-up      # Its letter is below.
api POST /manuscripts/1/bills '{"reference": "INV-1", "issued_on": "2027-04-02", "amount": 24,
  "currency": "GBP", "follow_up_id": 1}'
api GET /manuscripts/1/bills          # The bill's counts are 1 new, 1 retake and 0 reminders.
```

```text
Please photograph 3 sides of MS. Huntington 214. The numbers are those of your own numbering (pencil).

- 5v-6v

Please retake 1 side of MS. Huntington 214, as the images that we have can't be read. The numbers are those of your own numbering (pencil).

- 4r: in place of d.tif, from delivery D-18

This is a reminder of 1 side of MS. Huntington 214. These are already on order, and aren't being ordered again. The numbers are those of your own numbering (pencil).

- 2v: see F-1, sent on 2027-01-08
```

## Leaves and numbers
- A manuscript's **table** lists its physical leaves in the order that they're bound, each with its number in every numbering that counts it. A leaf's **position** is its place in that list, from 1. A leaf that nobody has numbered is `{}`.
- A **number** is 0 to 9999, and may end in `*`, `a` to `h`, `bis` or `ter`. A **side** adds `r` for the front (recto) or `v` for the back (verso). So `12a` is an inserted leaf, and never a side.
- One limit is that a leaf's recto is the same side in every numbering. A catalog that counted from the other end would get the wrong sides, and nothing would be flagged.
- A passage's **range**, such as `12r-15v`, follows the numbers, wherever those leaves are bound.
- An image's **label** is one side, or a verso and the recto that faces it in the binding, as in `12v-40r`. If a delivery has no `numbering`, its numbers are looked up in all of them.
- A **flag** is `ambiguous` if a number could mean several leaves, `no_such_leaf` if it fits none, and `not_facing` if a label's two sides don't face each other. An ordered number is `no_table`, and can't be settled, until the table has its numbering. Settle any other flag by sending its `basis` back with your choice of its `candidates`, or else correct the label or the table. A two-page image's candidate is the verso's leaf, and has the recto's numbers as `facing`. An image is settled as one leaf. For a passage you may choose several, or none, as when the numbering skipped that number or its leaf is lost. The passage then wants nothing for that number.
- Another limit is that a number that's on just one leaf is never flagged. So if two treatises are each numbered from 1, and the first has lost its leaf 2, an order for the first gets the second's leaf 2. The way round it is a numbering for each treatise, such as `catalog-1` and `catalog-2`. The lost number is then flagged.
- A passage is `complete`, `incomplete`, `flagged`, or `empty` if all of its numbers were settled as no leaf.
- A passage's `passed_over` lists the positions of the leaves that its numbering missed, in the order of the binding. Such a leaf has no number in that numbering, and the passage wants the verso of the nearest numbered leaf before it and the recto of the nearest after it. It's listed whether or not it's held, and changes no status, count, flag or follow-up. To get such a leaf, order it under a numbering that counts it.

## Follow-ups
- The **draft**, `M/follow-up`, has every missing side. A side's `kind` is `reminder` if some follow-up awaits it, and it then has the `follow_up_id` of the first that does. Otherwise it's `retake` if an unreadable image shows it, or else `new`. The letter has a section for each kind that has sides: new, retakes, then reminders.
- In each section, a **run** of sides has one line, such as `- 13r-26v`. Its sides follow on from each other both in the binding and in the library's numbering, and each has a number that's on no other leaf. Retakes share a line only if they name the same image, and reminders only if they name the same follow-up. The headings count sides, and `sides` has an entry for each.
- **Recording** saves the draft as sent, final or not. It's refused with 409 and the first of these codes that fits: `reference_taken`, `no_table`, `draft_changed` if the sides or the letter aren't those that came with the `basis`, `nothing_missing`, and `too_many` beyond 50.
- The list of sent follow-ups gives each one's `counts` of each kind, as sent, and how many sides are `awaited` now. `M/follow-ups/ID` adds the `numbering`, `letter` and `sides` as sent.
- A sent side's `state` is the first that fits: `untraced` if its leaf can't be found, `received` if it's held, `unwanted` if no passage wants it, `unreadable` if an image that was entered after the follow-up shows it, `unordered` if it was sent as a reminder of a follow-up that has been removed, and `awaited`. For a side that was sent as a reminder, `unreadable` goes by the follow-up that it names, unless that has been removed. An unordered side isn't awaited, so the draft orders it, unless another follow-up awaits it.
- A reminder goes only by the follow-up that it names. So a reminder of a reminder can hide a retake, in new data too, until it's removed: an unreadable image that came before the one that it names doesn't end its wait. Nor does removing the follow-up that first ordered the side, though the one that it names is then `unordered`. The draft names a reminder when that first follow-up can't be traced, as after the library has dropped its numbering.
- A leaf is found by the numbering that the letter used. If it was alone in having its number, it's the one leaf that has that number now. Any other is found by its position, and only while that numbering is as it was. An untraced side isn't awaited, so the draft orders it again if it's missing.
- A bill may give a `follow_up_id`, and is then listed with that follow-up's `counts`. An id that isn't this manuscript's gets 404. Removing a follow-up that a bill names gets 409, `has_bills`.

## Routes
The historian may use every route. Assistants see every manuscript, and a librarian only their own library's. `M` stands for `/manuscripts/ID`.

| Route | Body | Also open to |
|-|-|-|
| `GET`, `POST /libraries` | `name` | |
| `GET`, `POST /accounts` | `name`, `role` (librarian, assistant or historian), a librarian's `library_id` | |
| `POST /accounts/ID/token`, which also ends the last one | | |
| `POST /manuscripts` | `library_id`, `shelfmark` | |
| `POST M/orders`, `DELETE M/passages/ID` | as above | |
| `POST M/follow-ups`, `DELETE M/follow-ups/ID` | `reference`, `sent_on`, `basis` | |
| `PUT M/table` | as above | librarians |
| `POST M/deliveries`, `DELETE M/deliveries/ID` | as above | librarians |
| `PUT M/images/ID/label` | `label`, and `numbering` if it's known | librarians |
| `GET`, `POST M/bills`, `DELETE M/bills/ID` | `reference`, `issued_on`, `amount`, `currency`, and any `follow_up_id` | librarians |
| `PUT`, `DELETE M/images/ID/unreadable` | `reason` | assistants |
| `PUT`, `DELETE M/passages/ID/settlements/NUMBER` | `basis`, `positions` | assistants |
| `PUT`, `DELETE M/images/ID/settlement` | `basis`, `position` (for two pages, the verso's) | both |
| `GET /manuscripts`, `M`, `M/table`, `M/orders`, `M/deliveries`, `M/images?delivery_id=` | | both |
| `GET M/passages`, `M/passages/ID/sides`, `M/follow-up`, `M/flags?settled=&offset=` | | both |
| `GET M/follow-ups`, `M/follow-ups/ID` | | both |

References are compared without these invisible characters, wherever they are: U+00AD, U+061C, U+200B to U+200F, U+202A to U+202E, U+2060, U+2066 to U+2069 and U+FEFF. Two are then the same if they differ only in white space at either end, or in the case of the letters A to Z. A new one that has only those characters and white space gets 400. A manuscript's second order, delivery, bill or follow-up with the same reference gets 409 with the code `reference_taken`. A reference is shown as it was typed.

A librarian can't remove a delivery that has an image marked unreadable, and gets 409 with the code `has_marks`. An assistant has to lift the marks, or the historian remove the delivery.

If a list has a `next`, pass it as `?after=` for more. Flags come 50 at a time. A write that's repeated with the same `Idempotency-Key` header is done once, except a request for a token, which issues a new one each time. A refusal is JSON with an `error`.

## What's proved, and what's tested
### Proved
These hold for every table, and for any passages, images, saved settlements and sent follow-ups. They take what people entered on trust: an image shows what its label, the table and any settlement say, and it's readable until someone marks it.

**Matching**
- A side is held exactly when a readable image shows that physical side, and a two-page image only shows sides that face each other in the binding.
- A number that could mean two leaves counts for neither until a person has chosen, and then only for a leaf that has that number.

**Passages**
- The list has each passage once. It's `flagged` exactly when one of its numbers is waiting to be settled. Otherwise it's `incomplete` if one of its sides isn't held, `complete` if it has sides and all are held, and `empty` if it has none. Its counts and its unsettled numbers are right too. A `complete` passage may still lack a leaf that its numbering missed, or a lost leaf that has a number such as 12b, was settled as none, or whose number is on one other leaf.
- Its `passed_over` has every leaf that the rule in "Leaves and numbers" describes, once, in the order of the binding, and no other.
- Until the table has a passage's numbering, its numbers stay flagged, whatever was answered.
- A number that's in a passage's ranges and on some leaf is flagged, or wanted on a leaf that has it, unless a person has answered its present flag with no positions. Short of such an answer, the passage is never `empty`.
- The list of a passage's sides has each of them once and no other, says rightly whether it's held, and names just the images that show it.

**Flags**
- The flags are exactly the numbers and labels that don't lead to one place by themselves. Each offers all the leaves that fit, and no other.
- An answer is accepted only if it has the flag's present `basis` and chooses among its candidates, and what goes to be saved is that person's choice.
- A settlement counts only while its `basis` is that of the question that would be asked now.

**The draft**
- Once there's a table, there's always a draft. It has each side that's requested and not held, once, with the library's number for that leaf, and has no other side.
- It names exactly the flagged passages and the images that aren't yet placed, readable or not, and `is_final` is true exactly when there are none. So it's never final while a flag is unsettled.
- Once readable images of all of a final draft's sides have come, every ordered side is held, unless no leaf has its number or a person has settled it as none.
- A side is a `reminder` exactly when some follow-up awaits it, and names the first that does. Any other is a `retake` exactly when an unreadable image shows it.
- A side is only a reminder if some follow-up ordered it, or reminded of one that hasn't been removed.
- The letter has a section for each kind that has sides: new, retakes, then reminders. Each side is on exactly one line, in its own section, and no other side is on any. A line begins with one side's wording, or with the library's numbers for the two ends of a run.
- A run has the same sides whether the library turns the leaves or goes by its numbers. None of those numbers is on two leaves, and no plain number (one with no ending such as `a`) is skipped.
- The sides of a run name the same image or follow-up. No line stops short where the draft's next side could have joined it.
- A side's wording is a bare number only if the library has that number on no other leaf, and otherwise gives the leaf's position in the volume. So two different sides never get the same wording.

**Sent follow-ups**
- The letter and sides that go to be saved match the `basis` that the historian sent. Each of those sides is awaited at that moment.
- A follow-up is shown with the letter and the sides that were loaded, whatever the table and the images are now.
- Each side's leaf is found, and its `state` chosen, by the rules in "Follow-ups", from the numbers that were saved with the follow-up.

### Where the proofs stop
They begin with the rows as they've been loaded, and end with the report before it's written as JSON. They're about calls that return, so they don't rule out a panic or a timeout. These links are only tested:
- Reading numbers, ranges and labels, saving and loading the rows, and each route's handing them to the right report and sending it.
- That a flag's `basis` changes whenever the label or a candidate does. It's a hash, which is tested on the questions about every table of three leaves that uses the numbers 1 and 2.
- That a draft's `basis`, which is also a hash, changes whenever its sides or its letter do.
- That a valid answer is accepted and takes effect, that a current draft can be recorded, and the order of the refusals.
- That a follow-up is saved with the numbering that its letter used, and with each leaf's number in it at the time.
- That ids follow the order of entry, and that a follow-up is saved with the last image's id. The proofs go by those to tell which follow-up is first, and which images came after it.
- Picking the follow-up that each reminder names out of the saved sides, and loading that one.
- A follow-up's `counts`, and the number that are `awaited`.
- Putting each flag's question and `basis` in the reply, its `reason`, the pages of flags, and the order of every list but `passed_over`, and so of the letter's lines.
- The headings of the letter's sections with their counts, what a retake's or a reminder's line adds, and the words that describe a leaf, as in "the 2nd of the 2 leaves numbered 7". The proof about its lines takes the shelfmark to be one line, and it's tested that any other is refused.

### Only tested
Who may see and do what, that a librarian can't take a mark away, which references are the same, bills, the limits on sizes, retries, and requests that arrive together. The tests do the following:
- Compare the whole server with a plain model after each of a series of orders, deliveries, settlements, follow-ups, corrections and removals.
- Try every route as another library and in each role, and send generated requests in search of a 500.
- Compare drawn spellings of each kind of reference with the rule, and open older data that has twins or is from before follow-ups were kept or had runs.
- Play a scene with and without a secret, and check that outsiders get the same replies, byte for byte. The secrets are another library's manuscript, what it delivered, and, for an assistant, a bill. Gaps in the ids aren't covered (see NOTES.md).
- Race writes against each other and against a report, in a dozen or so orders each.
- Record drafts of 2,000 leaves and 200 passages, with narrow and wide ranges, within the route's limit on CPU time.
- Run the built server on the largest manuscripts, with up to 30,000 settlements or 50 follow-ups of 4,000 sides, and allow each request 10 seconds. That script needs `psql`.

### Checked at run time
- Each report checks every saved settlement against its flag as that is now, and ignores one that no longer fits.
- The transaction that adds an order, a delivery, a bill or a follow-up first looks for the same reference, in any spelling. The unique indexes don't cover every spelling, so a program that writes to the database itself could still add a twin.
- Recording makes the draft again, and compares its `basis`, in the transaction that saves it.
- The database refuses a second settlement of one flag, a follow-up's reference that differs from another only in case or in white space at its ends, the removal of a follow-up that a bill names, and a passage, image, settlement or bill that points into another manuscript.
