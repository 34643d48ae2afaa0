// The tables.
import server/db
import server/idempotency_sql
import ./references

pub type Migrations {}

// At startup the server runs any of these that it hasn't run before. To change a table, add a step
// at the end, and never edit one that has run.
pub Migrations is db.Schema {
  steps = [
    // Another app has another id, so neither starts on the other's database. Only change it if you
    // copy this project to begin a new app.
    db.app_id("59466938a6ac106d"),
    idempotency_sql.create_table,
    db.step(
      "create_library",
      "create table library (id bigserial primary key, name text not null unique)",
    ),
    db.step(
      "create_account",
      """
        create table account (
          id bigserial primary key,
          name text not null,
          role text not null check (role in ('librarian', 'assistant', 'historian')),
          library_id bigint references library,
          token_hash bytea unique,
          check ((role = 'librarian') = (library_id is not null)));
        insert into account (name, role) values ('historian', 'historian')
        """,
    ),
    db.step(
      "create_manuscript",
      """
        create table manuscript (
          id bigserial primary key,
          library_id bigint not null references library,
          shelfmark text not null,
          unique (library_id, shelfmark))
        """,
    ),
    db.step(
      "create_leaf",
      """
        alter table manuscript add column library_numbering text;
        create table leaf (
          manuscript_id bigint not null references manuscript,
          position bigint not null check (position >= 1),
          numbers jsonb not null,
          primary key (manuscript_id, position))
        """,
    ),
    db.step(
      "create_order",
      """
        create table image_order (
          id bigserial primary key,
          manuscript_id bigint not null references manuscript,
          reference text not null,
          numbering text not null,
          unique (manuscript_id, id),
          unique (manuscript_id, reference));
        create table passage (
          id bigserial primary key,
          manuscript_id bigint not null references manuscript,
          order_id bigint not null,
          title text not null,
          ranges text[] not null,
          unique (manuscript_id, id),
          foreign key (manuscript_id, order_id) references image_order (manuscript_id, id))
        """,
    ),
    db.step(
      "create_delivery",
      """
        create table delivery (
          id bigserial primary key,
          manuscript_id bigint not null references manuscript,
          reference text not null,
          entered_at timestamptz not null default now(),
          unique (manuscript_id, id),
          unique (manuscript_id, reference));
        create table image (
          id bigserial primary key,
          manuscript_id bigint not null references manuscript,
          delivery_id bigint not null,
          file text not null,
          numbering text,
          label text not null,
          unique (manuscript_id, id),
          unique (manuscript_id, delivery_id, file),
          foreign key (manuscript_id, delivery_id) references delivery (manuscript_id, id)
            on delete cascade)
        """,
    ),
    db.step("mark_unreadable", "alter table image add column unreadable_because text"),
    db.step(
      "create_settlement",
      """
        create table settlement (
          id bigserial primary key,
          manuscript_id bigint not null references manuscript,
          passage_id bigint,
          number text,
          image_id bigint,
          basis text not null,
          positions bigint[] not null,
          settled_by bigint not null references account,
          settled_at timestamptz not null default now(),
          check ((passage_id is null) = (number is null)),
          check ((passage_id is null) <> (image_id is null)),
          check (image_id is null or cardinality(positions) = 1),
          unique (manuscript_id, passage_id, number),
          unique (manuscript_id, image_id),
          foreign key (manuscript_id, passage_id) references passage (manuscript_id, id)
            on delete cascade,
          foreign key (manuscript_id, image_id) references image (manuscript_id, id)
            on delete cascade)
        """,
    ),
    db.step(
      "create_bill",
      """
        create table bill (
          id bigserial primary key,
          manuscript_id bigint not null references manuscript,
          reference text not null,
          issued_on date not null,
          amount numeric(15, 3) not null check (amount >= 0),
          currency text not null,
          unique (manuscript_id, reference))
        """,
    ),
    db.step(
      "index_order_by_reference",
      """
        create index concurrently if not exists order_by_reference
        on image_order (manuscript_id, {references.older_key})
        """,
    ),
    db.step(
      "index_delivery_by_reference",
      """
        create index concurrently if not exists delivery_by_reference
        on delivery (manuscript_id, {references.older_key})
        """,
    ),
    db.step(
      "index_bill_by_reference",
      """
        create index concurrently if not exists bill_by_reference
        on bill (manuscript_id, {references.older_key})
        """,
    ),
    db.step(
      "create_follow_up",
      """
        create table follow_up (
          id bigserial primary key,
          manuscript_id bigint not null references manuscript,
          reference text not null,
          sent_on date not null,
          letter text not null,
          sides jsonb not null,
          counts jsonb not null,
          trail jsonb not null,
          unique (manuscript_id, id));
        create unique index follow_up_by_reference on follow_up (manuscript_id, {references.older_key})
        """,
    ),
    db.step(
      "add_bill_follow_up",
      """
        alter table bill add column follow_up_id bigint,
          add foreign key (manuscript_id, follow_up_id) references follow_up (manuscript_id, id)
        """,
    ),
    db.step(
      "index_order_by_visible_reference",
      """
        create index concurrently if not exists order_by_visible_reference
        on image_order (manuscript_id, {references.key})
        """,
    ),
    db.step(
      "index_delivery_by_visible_reference",
      """
        create index concurrently if not exists delivery_by_visible_reference
        on delivery (manuscript_id, {references.key})
        """,
    ),
    db.step(
      "index_bill_by_visible_reference",
      """
        create index concurrently if not exists bill_by_visible_reference
        on bill (manuscript_id, {references.key})
        """,
    ),
    db.step("drop_order_by_reference", "drop index concurrently if exists order_by_reference")
      .ignorable(),
    db.step("drop_delivery_by_reference", "drop index concurrently if exists delivery_by_reference")
      .ignorable(),
    db.step("drop_bill_by_reference", "drop index concurrently if exists bill_by_reference")
      .ignorable(),
  ]
}
