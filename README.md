# Manuscript Image Orders

An HTTP service, on Postgres, that matches a library's image deliveries to the manuscript leaves that a historian has ordered. It says which passages are complete, flags the numbers that need a person, and drafts a follow-up order in the library's own numbering. It keeps the images' names and labels, and not the files themselves.

## Running it
Postgres 14 or later has to be installed. This builds the server, and serves it at http://127.0.0.1:8080 on a development database:

    export ADMIN_TOKEN=$(openssl rand -hex 16)
    stet run

ADMIN_TOKEN is the historian's bearer token. A built server also needs DATABASE_URL, and reads HOST, PORT and HOSTS (the names that it answers to).

## An example
Here the library counts a flyleaf that the old catalog didn't, the catalog's leaves 2 and 3 are bound the wrong way round, and the catalog has two leaves numbered 4.

```sh
api() { curl -s -X "$1" "127.0.0.1:8080$2" -H "Authorization: Bearer $ADMIN_TOKEN" ${3:+--json "$3"}; echo; }
api POST /libraries '{"name": "Bodleian"}'
api POST /manuscripts '{"library_id": 1, "shelfmark": "MS. Huntington 214"}'
api POST /manuscripts/1/orders '{"reference": "March", "numbering": "catalog", "passages": [
  {"title": "The six equations", "ranges": ["1r-2v"]}, {"title": "Legacies", "ranges": ["4r"]}]}'
api PUT /manuscripts/1/table '{"library_numbering": "pencil", "leaves": [
  {"pencil": 1}, {"pencil": 2, "catalog": 1}, {"pencil": 3, "catalog": 3},
  {"pencil": 4, "catalog": 2}, {"pencil": 5, "catalog": 4}, {"pencil": 6, "catalog": 4}]}'
api POST /manuscripts/1/deliveries '{"reference": "D-17", "numbering": "pencil", "images": [
  {"file": "a.tif", "label": "1v-2r"}, {"file": "b.tif", "label": "2v-3r"},
  {"file": "c.tif", "label": "4v-5r"}]}'
api PUT /manuscripts/1/images/2/unreadable '{"reason": "Out of focus"}'
api GET /manuscripts/1/follow-up   # It asks for the library's 2v and 4r.
api GET /manuscripts/1/flags       # The catalog's 4 could be the leaf at position 5 or 6.
api PUT /manuscripts/1/passages/2/settlements/4 '{"basis": "a172294da548e87d0670fde31f07289a", "positions": [5]}'
api GET /manuscripts/1/passages    # "Legacies" is now complete.
```

## Leaves and numbers
- A manuscript's **table** lists its physical leaves in the order that they're bound, each with its number in every numbering that counts it. A leaf's **position** is its place in that list, from 1. A leaf that nobody has numbered is `{}`.
- A **number** is 0 to 9999, and may end in `*`, `a` to `h`, `bis` or `ter`. A **side** adds `r` for the front (recto) or `v` for the back (verso). So `12a` is an inserted leaf, and never a side.
- A passage's **range**, such as `12r-15v`, follows the numbers, wherever those leaves are bound.
- An image's **label** is one side, or a verso and the recto that faces it in the binding, as in `12v-40r`. If a delivery has no `numbering`, its numbers are looked up in all of them.
- A **flag** is `ambiguous` if a number could mean several leaves, `no_such_leaf` if it fits none, and `not_facing` if a label's two sides don't face each other. Settle it by sending its `basis` back with your choice of its `candidates`, or else correct the label or the table. A two-page image's candidate is the verso's leaf, and has the recto's numbers as `facing`. For a passage you may choose several leaves, or none if it has no candidates because the numbering skipped that number.
- A passage is `complete`, `incomplete`, `flagged`, or `empty` if all of its numbers were skipped.

## Routes
The historian may use every route. Assistants see every manuscript, and a librarian only their own library's. `M` stands for `/manuscripts/ID`.

| Route | Body | Also open to |
|-|-|-|
| `GET`, `POST /libraries` | `name` | |
| `GET`, `POST /accounts` | `name`, `role` (librarian, assistant or historian), a librarian's `library_id` | |
| `POST /accounts/ID/token`, which also ends the last one | | |
| `POST /manuscripts` | `library_id`, `shelfmark` | |
| `POST M/orders`, `DELETE M/passages/ID` | as above | |
| `PUT M/table` | as above | librarians |
| `POST M/deliveries`, `DELETE M/deliveries/ID` | as above | librarians |
| `PUT M/images/ID/label` | `label`, and `numbering` if it's known | librarians |
| `GET`, `POST M/bills`, `DELETE M/bills/ID` | `reference`, `issued_on`, `amount`, `currency` | librarians |
| `PUT`, `DELETE M/images/ID/unreadable` | `reason` | assistants |
| `PUT`, `DELETE M/passages/ID/settlements/NUMBER` | `basis`, `positions` | assistants |
| `PUT`, `DELETE M/images/ID/settlement` | `basis`, `position` (for two pages, the verso's) | both |
| `GET /manuscripts`, `M`, `M/table`, `M/orders`, `M/deliveries`, `M/images?delivery_id=` | | both |
| `GET M/passages`, `M/passages/ID/sides`, `M/follow-up`, `M/flags?settled=&offset=` | | both |

If a list has a `next`, pass it as `?after=` for more. Flags come 50 at a time. A write that's repeated with the same `Idempotency-Key` header is done once. A refusal is JSON with an `error`.

## What's proved, and what's tested
These are proved of the matching, for every table, passage and list of images:
- A side is held exactly when a readable image shows that physical side, and a two-page image only shows sides that face each other in the binding.
- A number that could mean two leaves counts for neither until a person has chosen, and then only for a leaf that has that number.
- A passage is complete exactly when it has a side, all of its sides are held, and each of its numbers either means one leaf or has been settled. It's flagged exactly when a number is waiting to be settled.
- The follow-up has each side that's requested and not held, once, with the library's number for that leaf, and has no other side.

The rest is only tested: reading numbers and labels, saving the rows and feeding them to the matching, the replies, the list of flags, the letter's wording, that a settlement lapses when its leaves change, who may do what, and bills. The tests compare the whole server with a plain model, try the routes as another library and in each role, race writes against each other, and run the built server on the largest manuscripts. The database itself refuses a second order, delivery or bill with the same reference.
