# Manuscript Image Orders

An HTTP service, on Postgres, that matches a library's image deliveries to the manuscript leaves that a historian has ordered. It says which passages are complete, flags the numbers that need a person, and drafts a follow-up order in the library's own numbering. It keeps the images' names and labels, and not the files themselves.

## Running it
Postgres 14 or later has to be installed. This builds the server, and serves it at http://127.0.0.1:8080 on a development database:

    export ADMIN_TOKEN=$(openssl rand -hex 16)
    stet run

ADMIN_TOKEN is the historian's bearer token. A built server also needs DATABASE_URL, and reads HOST, PORT and HOSTS (the names that it answers to).

## An example
Here the library counts a flyleaf that the old catalog didn't, the catalog's leaves 2 and 3 are bound the wrong way round, and the catalog has two leaves numbered 4.

```sh
api() { curl -s -X "$1" "127.0.0.1:8080$2" -H "Authorization: Bearer $ADMIN_TOKEN" ${3:+--json "$3"}; echo; }
api POST /libraries '{"name": "Bodleian"}'
api POST /manuscripts '{"library_id": 1, "shelfmark": "MS. Huntington 214"}'
api POST /manuscripts/1/orders '{"reference": "March", "numbering": "catalog", "passages": [
  {"title": "The six equations", "ranges": ["1r-2v"]}, {"title": "Legacies", "ranges": ["4r"]}]}'
api PUT /manuscripts/1/table '{"library_numbering": "pencil", "leaves": [
  {"pencil": 1}, {"pencil": 2, "catalog": 1}, {"pencil": 3, "catalog": 3},
  {"pencil": 4, "catalog": 2}, {"pencil": 5, "catalog": 4}, {"pencil": 6, "catalog": 4}]}'
api POST /manuscripts/1/deliveries '{"reference": "D-17", "numbering": "pencil", "images": [
  {"file": "a.tif", "label": "1v-2r"}, {"file": "b.tif", "label": "2v-3r"},
  {"file": "c.tif", "label": "4v-5r"}]}'
api PUT /manuscripts/1/images/2/unreadable '{"reason": "Out of focus"}'
api GET /manuscripts/1/follow-up   # It asks for the library's 2v and 4r.
api GET /manuscripts/1/flags       # The catalog's 4 could be the leaf at position 5 or 6.
api PUT /manuscripts/1/passages/2/settlements/4 '{"basis": "a172294da548e87d0670fde31f07289a", "positions": [5]}'
api GET /manuscripts/1/passages    # "Legacies" is now complete.
```

## Leaves and numbers
- A manuscript's **table** lists its physical leaves in the order that they're bound, each with its number in every numbering that counts it. A leaf's **position** is its place in that list, from 1. A leaf that nobody has numbered is `{}`.
- A **number** is 0 to 9999, and may end in `*`, `a` to `h`, `bis` or `ter`. A **side** adds `r` for the front (recto) or `v` for the back (verso). So `12a` is an inserted leaf, and never a side.
- One limit is that a leaf's recto is the same side in every numbering. A catalog that counted from the other end would get the wrong sides, and nothing would be flagged.
- A passage's **range**, such as `12r-15v`, follows the numbers, wherever those leaves are bound.
- An image's **label** is one side, or a verso and the recto that faces it in the binding, as in `12v-40r`. If a delivery has no `numbering`, its numbers are looked up in all of them.
- A **flag** is `ambiguous` if a number could mean several leaves, `no_such_leaf` if it fits none, and `not_facing` if a label's two sides don't face each other. An ordered number is `no_table`, and can't be settled, until the table has its numbering. Settle any other flag by sending its `basis` back with your choice of its `candidates`, or else correct the label or the table. A two-page image's candidate is the verso's leaf, and has the recto's numbers as `facing`. For a passage you may choose several leaves, or none if it has no candidates because the numbering skipped that number.
- A passage is `complete`, `incomplete`, `flagged`, or `empty` if all of its numbers were skipped.
- A passage's `passed_over` lists the positions of the leaves that its numbering missed, in the order of the binding. Such a leaf has no number in that numbering, and the passage wants the verso of the nearest numbered leaf before it and the recto of the nearest after it. It's listed whether or not it's held, and changes no status, count, flag or follow-up. To get such a leaf, order it under a numbering that counts it.

## Routes
The historian may use every route. Assistants see every manuscript, and a librarian only their own library's. `M` stands for `/manuscripts/ID`.

| Route | Body | Also open to |
|-|-|-|
| `GET`, `POST /libraries` | `name` | |
| `GET`, `POST /accounts` | `name`, `role` (librarian, assistant or historian), a librarian's `library_id` | |
| `POST /accounts/ID/token`, which also ends the last one | | |
| `POST /manuscripts` | `library_id`, `shelfmark` | |
| `POST M/orders`, `DELETE M/passages/ID` | as above | |
| `PUT M/table` | as above | librarians |
| `POST M/deliveries`, `DELETE M/deliveries/ID` | as above | librarians |
| `PUT M/images/ID/label` | `label`, and `numbering` if it's known | librarians |
| `GET`, `POST M/bills`, `DELETE M/bills/ID` | `reference`, `issued_on`, `amount`, `currency` | librarians |
| `PUT`, `DELETE M/images/ID/unreadable` | `reason` | assistants |
| `PUT`, `DELETE M/passages/ID/settlements/NUMBER` | `basis`, `positions` | assistants |
| `PUT`, `DELETE M/images/ID/settlement` | `basis`, `position` (for two pages, the verso's) | both |
| `GET /manuscripts`, `M`, `M/table`, `M/orders`, `M/deliveries`, `M/images?delivery_id=` | | both |
| `GET M/passages`, `M/passages/ID/sides`, `M/follow-up`, `M/flags?settled=&offset=` | | both |

Two references are the same if they differ only in white space at either end, or in the case of the letters A to Z. A manuscript's second order, delivery or bill with the same reference gets 409 with the code `reference_taken`. A reference is shown as it was typed.

A librarian can't remove a delivery that has an image marked unreadable, and gets 409 with the code `has_marks`. An assistant has to lift the marks, or the historian remove the delivery.

If a list has a `next`, pass it as `?after=` for more. Flags come 50 at a time. A write that's repeated with the same `Idempotency-Key` header is done once. A refusal is JSON with an `error`.

## What's proved, and what's tested
### Proved
These hold for every table, and for any passages, images and saved settlements.

**Matching**
- A side is held exactly when a readable image shows that physical side, and a two-page image only shows sides that face each other in the binding.
- A number that could mean two leaves counts for neither until a person has chosen, and then only for a leaf that has that number.

**Passages**
- The list has each passage once. It's `flagged` exactly when one of its numbers is waiting to be settled. Otherwise it's `incomplete` if one of its sides isn't held, `complete` if it has sides and all are held, and `empty` if it has none. Its counts and its unsettled numbers are right too.
- Its `passed_over` has every leaf that the rule above describes, once, in the order of the binding, and no other.
- Until the table has a passage's numbering, its numbers stay flagged, whatever was answered.
- A passage is never `empty` while some leaf has a number in its ranges, whatever was settled.
- The list of a passage's sides has each of them once and no other, says rightly whether it's held, and names just the images that show it.

**Flags**
- The flags are exactly the numbers and labels that don't lead to one place by themselves. Each offers all the leaves that fit, and no other.
- An answer is accepted only if it has the flag's present `basis` and chooses among its candidates, and what goes to be saved is that person's choice.
- A settlement counts only while its `basis` is that of the question that would be asked now.

**The follow-up**
- Once there's a table, there's always a draft. It has each side that's requested and not held, once, with the library's number for that leaf, and has no other side.
- It names exactly the flagged passages and the readable images that aren't yet placed, and `is_final` is true exactly when there are none.
- If a final draft is filled, every side in every range is held, on a leaf that has its number, unless no leaf has that number.
- The letter has one line for each of the draft's sides, and no other. A line is a bare number only if the library has that number on no other leaf, and otherwise gives the leaf's position in the volume. So two different sides never get the same wording.

### Where the proofs stop
They begin with the rows as they've been loaded, and end with the report before it's written as JSON. They're about calls that return, so they don't rule out a panic or a timeout. These links are only tested:
- Reading numbers, ranges and labels, saving and loading the rows, and each route's handing them to the right report and sending it.
- That a `basis` changes whenever the label or a candidate does. It's a hash, which is tested on the questions about every table of three leaves that uses the numbers 1 and 2.
- That a valid answer is accepted and takes effect.
- Putting each flag's question and `basis` in the reply, its `reason`, the pages of flags, and the order of every list but `passed_over`.
- The letter's opening sentence, and the words that describe a leaf, as in "the 2nd of the 2 leaves numbered 7". The proof about its lines takes the shelfmark to be one line, and it's tested that any other is refused.

### Only tested
Who may see and do what, that a librarian can't take a mark away, which references are the same, bills, the limits on sizes, retries, and requests that arrive together. The tests do the following:
- Compare the whole server with a plain model after each of a series of orders, deliveries, settlements, corrections and removals.
- Try every route as another library and in each role, and send generated requests in search of a 500.
- Compare drawn spellings of each kind of reference with the rule, and open older data that has twins.
- Play a scene with and without a secret, and check that outsiders get the same replies, byte for byte. The secrets are another library's manuscript, what it delivered, and, for an assistant, a bill. Gaps in the ids aren't covered (see NOTES.md).
- Race writes against each other and against a report, in a dozen or so orders each.
- Run the built server on the largest manuscripts, with up to 30,000 settlements, and allow each request 10 seconds. That script needs `psql`.

### Checked at run time
- Each report checks every saved settlement against its flag as that is now, and ignores one that no longer fits.
- The statement that adds an order, a delivery or a bill first looks for the same reference, in any spelling. A unique index covers only the exact spelling, so a program that writes to the database itself could still add a twin.
- The database refuses a second settlement of one flag, and a passage, image or settlement that points into another manuscript.
