# Manuscript Image Orders

A historian orders photographs of a manuscript by an old catalog's leaf numbers, and the library delivers them under newer ones. This HTTP service works out which physical leaves both of them mean. It tells the historian what is still missing, and drafts the letter that asks for it in the library's own numbers. It keeps the images' names in Postgres, but it doesn't keep the files, and it sends no letters itself.

## The words that it uses
A **leaf** has two **sides**, the front (recto) and the back (verso), so `12r` is the front of leaf 12. A **numbering** is one way of numbering the leaves, such as the catalog's. A leaf that was numbered between two others has an ending, as in `12a` or `12bis`. A manuscript's **table** lists its leaves in the order that they're bound, each with its number in every numbering that counts it. A leaf's **position** is its place in that list, from 1.

The historian enters an **order** for some **passages**, each made of ranges of sides such as `12r-15v`. A librarian enters the table, the bills, and each **delivery** of images. An image's **label** says which side it shows, or which two facing sides, as in `12v-13r`. An assistant **marks** the images that are unreadable. A side is **held** when a readable image shows it, and **missing** when a passage wants it and it isn't held.

A number or a label that fits several leaves, or none, gets a **flag**. The service never guesses, so a person has to **settle** the flag by choosing among the leaves that it offers, or else correct the label or the table. A passage is **complete** when all of its sides are held, and none of its numbers is waiting to be settled.

A **follow-up** is a letter that asks the library for the missing sides. Once there's a table, the service has a **draft** of the next one, which is **final** when no flag is unsettled. The historian **records** a draft to save it for sending. Each order, delivery, bill and follow-up has a **reference**, such as `F-1`, which can't be used for another of its kind in that manuscript.

Every flag and draft comes with a **basis**, which is a fingerprint of what it says. You send that back when you settle or record, so that you can't act on something that has changed since you read it.

## Running it
Install Stet and Postgres 14 or later. These commands build the server, and serve it at http://127.0.0.1:8080 on a development database:

    export ADMIN_TOKEN=$(openssl rand -hex 16)
    echo $ADMIN_TOKEN
    stet run

ADMIN_TOKEN is the historian's bearer token. A server from `stet build` also needs DATABASE_URL, and reads HOST, PORT and HOSTS (the names that it answers to).

## An example
The example needs an empty database, since it takes ids to start at 1. If you've run the server before, stop it and remove the folder that `stet run` said its data is in. Run the example in a second shell, and export the same ADMIN_TOKEN there first. It needs curl 7.82 or later.

Here the library numbers its leaves in pencil, and counts a flyleaf that the catalog didn't. The catalog's leaves 2 and 3 are bound the wrong way round, and it has two leaves numbered 4.

```sh
api() { curl -s -X "$1" "127.0.0.1:8080$2" -H "Authorization: Bearer $ADMIN_TOKEN" ${3:+--json "$3"}; echo; }
api POST /libraries '{"name": "Bodleian"}'
api POST /manuscripts '{"library_id": 1, "shelfmark": "MS. Huntington 214"}'
api POST /manuscripts/1/orders '{"reference": "March", "numbering": "catalog", "passages": [
  {"title": "The six equations", "ranges": ["1r-2v"]}, {"title": "Legacies", "ranges": ["4r"]}]}'
api PUT /manuscripts/1/table '{"library_numbering": "pencil", "leaves": [
  {"pencil": 1}, {"pencil": 2, "catalog": 1}, {"pencil": 3, "catalog": 3},
  {"pencil": 4, "catalog": 2}, {"pencil": 5, "catalog": 4}, {"pencil": 6, "catalog": 4}]}'
api POST /manuscripts/1/deliveries '{"reference": "D-17", "numbering": "pencil", "images": [
  {"file": "a.tif", "label": "1v-2r"}, {"file": "b.tif", "label": "2v-3r"},
  {"file": "c.tif", "label": "4v-5r"}]}'
api PUT /manuscripts/1/images/2/unreadable '{"reason": "Out of focus"}'
api GET /manuscripts/1/follow-up   # The draft asks for the library's 2v and 4r.
api GET /manuscripts/1/flags       # The catalog's 4 could be the leaf at position 5 or 6.
api PUT /manuscripts/1/passages/2/settlements/4 '{"basis": "a172294da548e87d0670fde31f07289a", "positions": [5]}'
api GET /manuscripts/1/passages    # "Legacies" is now complete.
```

The historian now records the draft, and then sends the saved letter. The library delivers one of the two sides, blurred, and bills for the follow-up. Meanwhile the historian orders three more sides.

```sh
api POST /manuscripts/1/follow-ups '{"reference": "F-1", "sent_on": "2027-01-08", "basis": "f647198af2e4c1af0cc363e42a8bdda2"}'
api GET /manuscripts/1/follow-ups/1   # This has the letter to send.
api POST /manuscripts/1/deliveries '{"reference": "D-18", "numbering": "pencil", "images": [
  {"file": "d.tif", "label": "4r"}]}'
api PUT /manuscripts/1/images/4/unreadable '{"reason": "Blurred"}'
api POST /manuscripts/1/bills '{"reference": "INV-1", "issued_on": "2027-04-02", "amount": 24,
  "currency": "GBP", "follow_up_id": 1}'
api POST /manuscripts/1/orders '{"reference": "April", "numbering": "pencil", "passages": [
  {"title": "Dowries", "ranges": ["5v-6r"]}, {"title": "Colophon", "ranges": ["6v"]}]}'
api GET /manuscripts/1/follow-up      # The next draft has the letter below.
```

```text
Please photograph 3 sides of MS. Huntington 214. The numbers are those of your own numbering (pencil).

- 5v-6v

Please retake 1 side of MS. Huntington 214, as the images that we have can't be read. The numbers are those of your own numbering (pencil).

- 4r: in place of d.tif, from delivery D-18

This is a reminder of 1 side of MS. Huntington 214. These are already on order, and aren't being ordered again. The numbers are those of your own numbering (pencil).

- 2v: see F-1, sent on 2027-01-08
```

Those three sections are the three kinds of side in a draft. A side is a **reminder** if a recorded follow-up is still waiting for it. Otherwise it's a **retake** if an unreadable image shows it, or else it's **new**. Sides that follow on from each other share a line, and are called a **run**.

Each side of a recorded follow-up has a **state**, which is the first of these that fits:

| State | What has become of the side |
|-|-|
| `untraced` | Its leaf can't be found in the table as it is now. |
| `received` | It's held. |
| `unwanted` | No passage wants it any more. |
| `unreadable` | It has been answered, but only by images that are marked. |
| `unordered` | It was a reminder of a follow-up that has been removed. |
| `awaited` | The follow-up is still waiting for it. |

## Limits that could mislead you
The service takes what people enter on trust. An image shows what its label, the table and any settlement say, and it's readable until someone marks it.

**Numbering the leaves**
- A library that renumbers has to give the new numbers a new name, or its earlier images move to other leaves.
- A leaf's recto is the same side in every numbering. A catalog that counted from the other end would get the wrong sides, and nothing would be flagged.
- A number that's on just one leaf is never flagged. So if two treatises are each numbered from 1, and the first has lost its leaf 2, an order for the first gets the second's leaf 2. Give each treatise a numbering of its own, such as `catalog-1` and `catalog-2`, and the lost number is flagged.
- A passage that's called `complete` may still lack a leaf that its numbering missed. The passage lists those that it runs across as `passed_over`, and to get one you have to order it under a numbering that counts it. It may also lack a lost leaf with a number such as 12b, or one that a person settled as none of the leaves offered.

**Images**
- The same file in a new delivery counts as readable until it's marked again.
- A librarian can replace an assistant's settlement of an image, and relabel a marked image.

**Follow-ups**
- Record a draft first, and then send its saved letter. One that's sent first may be refused with `draft_changed`, and never be recorded.
- An untraced side isn't awaited, so the draft orders it again if it's missing. That happens to an awaited side of an unnumbered or repeated leaf after any change to the count of leaves, or to the numbering that its letter used.
- A side that's withdrawn and then ordered again is still awaited, so the draft only reminds the library of it.
- A reminder goes only by the follow-up that it names, even if the side is `unordered` in that one. It can name another reminder when the first order can't be traced, as after the library has dropped a numbering. Its wait then isn't ended by removing the first order, or by an unreadable image that came before the reminder that it names. So it can hide a retake, or a side that nothing orders, until one of the two reminders is removed.

## Routes
The historian may use every route, and gives the others their accounts and tokens. Assistants see every manuscript, and a librarian sees only their own library's. `M` stands for `/manuscripts/ID`.

| Route | Body | Also open to |
|-|-|-|
| `GET`, `POST /libraries` | `name` | |
| `GET`, `POST /accounts` | `name`, `role` (librarian, assistant or historian), a librarian's `library_id` | |
| `POST /accounts/ID/token`, which also ends the last one | | |
| `POST /manuscripts` | `library_id`, `shelfmark` | |
| `POST M/orders`, `DELETE M/passages/ID` | as in the example | |
| `POST M/follow-ups`, `DELETE M/follow-ups/ID` | `reference`, `sent_on`, `basis` | |
| `PUT M/table` | as in the example | librarians |
| `POST M/deliveries`, `DELETE M/deliveries/ID` | as in the example | librarians |
| `PUT M/images/ID/label` | `label`, and `numbering` if it's known | librarians |
| `GET`, `POST M/bills`, `DELETE M/bills/ID` | `reference`, `issued_on`, `amount`, `currency`, and any `follow_up_id` | librarians |
| `PUT`, `DELETE M/images/ID/unreadable` | `reason` | assistants |
| `PUT`, `DELETE M/passages/ID/settlements/NUMBER` | `basis`, `positions` | assistants |
| `PUT`, `DELETE M/images/ID/settlement` | `basis`, `position` (for two pages, the verso's) | both |
| `GET /manuscripts`, `M`, `M/table`, `M/orders`, `M/deliveries`, `M/images?delivery_id=` | | both |
| `GET M/passages`, `M/passages/ID/sides`, `M/follow-up`, `M/flags?settled=&offset=` | | both |
| `GET M/follow-ups`, `M/follow-ups/ID` | | both |

If a list has a `next`, pass it as `?after=` for more. A write that's repeated with the same `Idempotency-Key` header is done once, except a request for a token, which issues a new one each time. A refusal is JSON with an `error`. NOTES.md has the refusals' codes, the limits on sizes and the finer rules.

## What's proved, and what's only tested
`stet prove --thorough` runs the proofs, and `stet test --thorough --scripts` runs the tests, which need `psql`.

### Proved
These hold for every table, and for any passages, images, settlements and recorded follow-ups.

**Matching.** A side counts as held exactly when a readable image shows that physical side, and a two-page image only shows sides that face each other. The flags are exactly the numbers and labels that don't lead to one place by themselves, and each offers just the leaves that fit. A flagged number counts for no leaf until a person chooses among those, and the choice counts only while the flag's basis is the same.

**Passages.** A passage is called complete exactly when it has sides, all of them are held, and it has no unsettled flag. Its other statuses, its counts, its sides with their images, and the leaves that it passes over are right too. An ordered number that's on some leaf is never dropped, unless a person has settled it as none.

**The draft.** Once there's a table, the draft has every missing side once, and no other, under the library's number and as the right kind. It's final exactly when it lists no flagged passage or image, and it lists them all. A side is only a reminder if some follow-up ordered it, or reminded of one that hasn't been removed.

**The letter.** Each of the draft's sides is on exactly one line, in its kind's section, and no two sides get the same wording. A run stands for the same sides whether the library turns the leaves or goes by its numbers.

**Recorded follow-ups.** What goes to be saved matches the basis that the historian sent, and each of its sides is then awaited. A follow-up is shown with the letter and sides that were loaded, and each side has the state that the rules give it.

### Only tested
The proofs begin with rows that have been loaded, and end with a report before it's written as JSON. They don't rule out a crash or a timeout. So these are only tested:
- Requests are read correctly, rows are saved and loaded correctly, and each route sends the right report. That includes saving the numbering that a letter used, and loading the follow-ups that reminders name.
- Ids follow the order of entry, which is how the proofs tell what came first.
- A basis changes whenever its flag or its draft does, and a valid settlement or a current draft is accepted.
- The letter's headings, its remarks and its descriptions of leaves are right, and a shelfmark is one line, as the letter's proof assumes. A flag's reason, a follow-up's counts and the order of lists are right too.
- Each role sees and does only what it should, and a librarian can't take a mark away. Gaps in the ids do show how many rows other libraries have entered.
- References, bills, the limits on sizes, retries and requests that arrive together follow their rules, and older data still opens.

The tests compare the whole server with a plain model after each of many random steps. They also try every route in each role, race writes against each other, and run the largest manuscripts through the built server.

### Checked as it runs
Every report checks each saved settlement against its flag, and ignores one that no longer fits. Recording makes the draft again in the transaction that saves it. The database refuses a row that points into another manuscript, and the removal of a follow-up that a bill names. A new reference is looked up in the transaction that adds it, but the database's own indexes don't cover every spelling, so another program that writes to it could enter one twice.
