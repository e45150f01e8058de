// The tables, and the rules that the database keeps by itself. The migrations are a history, and
// some undo others. Besides the keys and the checks on columns, these rules are in force today:
// - A set has no repeated, missing or foreign copy: one_of_each_volume, not_missing_from_set and
//   from_the_sets_edition.
// - A copy is a volume that its edition has: volume_is_in_edition.
// - A reservation is of one listing, which has no other that's open: of_one_listing,
//   copy_reserved_once and set_reserved_once.
// - Reserved stock has an agreed price, and matches its open reservation's terms:
//   copy_hold_has_price, set_hold_has_price, copy_is_held_as_agreed and set_is_held_as_agreed.
// - A reserved listing keeps its own price and discount: held_copy_keeps_its_price,
//   held_set_keeps_its_price and held_set_keeps_its_discount.
// - A reservation's price never rises, and it never changes once it has ended:
//   agreed_price_never_rises and ended_reservation_is_final.
// - The admin has no stored token: admin_token_is_a_setting.
// - No new catalog entry repeats another: work_cataloged_once and edition_cataloged_once.
import server/db
import server/db_group
import server/db_rules
import server/idempotency_sql
import ./access

pub type Migrations {}

// At startup the server runs any of these that it hasn't run before. To change a table, add a step
// at the end, and never edit one that has run.
pub Migrations is db.Schema {
  plain = access.callable_sql_functions
  steps = [
    // Another app has another id, so neither starts on the other's database.
    db.app_id("bf9da93c7f48b20c"),
    idempotency_sql.create_table,
    db.step(
      "create_account",
      """
        create table account (
          id bigserial primary key,
          name text not null,
          role text not null,
          token_hash bytea unique);
        insert into account (name, role) values ('admin', 'staff')
        """,
    ),
    db.step(
      "create_work",
      """
        create table work (
          id bigserial primary key,
          title text not null,
          author text not null,
          unique (title, author))
        """,
    ),
    db.step(
      "create_edition",
      """
        create table edition (
          id bigserial primary key,
          work_id bigint not null references work,
          imprint text not null,
          volume_count bigint not null check (volume_count >= 1),
          unique (work_id, imprint, volume_count))
        """,
    ),
    db_group.create_table,
    db.step(
      "create_book",
      """
        alter table edition add unique (work_id, id);
        create table book (
          id bigserial primary key,
          seller_id bigint not null references account,
          work_id bigint not null,
          edition_id bigint not null,
          volume bigint not null check (volume >= 1),
          condition text not null,
          is_missing boolean not null,
          price bigint check (price >= 0),
          foreign key (work_id, edition_id) references edition (work_id, id));
        create index book_by_shelf on book (seller_id, work_id, id)
        """,
    ),
    db.step(
      "create_book_set",
      """
        alter table edition add unique (work_id, id, volume_count);
        create table book_set (
          id bigserial primary key,
          seller_id bigint not null references account,
          work_id bigint not null,
          edition_id bigint not null,
          volume_count bigint not null,
          price bigint not null check (price >= 0),
          unique (seller_id, work_id, id, edition_id),
          foreign key (work_id, edition_id, volume_count)
            references edition (work_id, id, volume_count));
        alter table book
          add set_id bigint,
          add constraint one_of_each_volume unique (set_id, volume) deferrable initially deferred,
          add constraint not_missing_from_set check (set_id is null or not is_missing),
          add constraint from_the_sets_edition foreign key (seller_id, work_id, set_id, edition_id)
            references book_set (seller_id, work_id, id, edition_id) deferrable initially deferred
        """,
    ),
    db.step(
      "add_repair_choice",
      """
        alter table book_set
          add on_loss text not null default 'relabel',
          add is_listed boolean not null default true
        """,
    ),
    db.step(
      "index_listings",
      """
        create index book_by_work on book (work_id, id);
        create index book_by_edition on book (edition_id, volume);
        create index book_by_seller on book (seller_id, id);
        create index book_set_by_work on book_set (work_id, id);
        create index book_set_by_edition on book_set (edition_id, id)
        """,
    ),
    db.step(
      "create_reservation",
      """
        alter table book add buyer_id bigint;
        alter table book_set add buyer_id bigint;
        create table reservation (
          id bigserial primary key,
          seller_id bigint not null references account,
          buyer_id bigint not null references account,
          work_id bigint not null references work,
          copy_id bigint,
          set_id bigint,
          state text not null,
          firm_until timestamptz not null,
          terms jsonb not null,
          constraint of_one_listing check ((copy_id is null) <> (set_id is null)));
        create unique index copy_reserved_once on reservation (copy_id) where state = 'open';
        create unique index set_reserved_once on reservation (set_id) where state = 'open';
        create index reservation_by_seller on reservation (seller_id, id);
        create index reservation_by_buyer on reservation (buyer_id, id)
        """,
    ),
    db.step(
      "add_reports",
      """
        alter table book add report jsonb;
        create index reported_by_set on book (set_id) where report is not null
        """,
    ),
    db_rules.always(
      "volume_is_in_edition",
      "book",
      "volume <= (select volume_count from edition where edition.id = book.edition_id)",
    ),

    // A reservation's row isn't part of the shelf, so these two tied it to the stock that it holds.
    // Later steps replace them with set_is_held_as_agreed and copy_is_held_as_agreed.
    db_rules.always(
      "reserved_set_is_as_agreed",
      "reservation",
      """
        state <> 'open' or set_id is null or (
          exists (
            select 1 from book_set
            where book_set.id = reservation.set_id and book_set.buyer_id = reservation.buyer_id
              and book_set.price = (reservation.terms->>'price')::bigint)
          and terms->'copies' = (
            select jsonb_agg(
              jsonb_build_object(
                'id', id, 'edition_id', edition_id, 'volume', volume, 'condition', condition)
              order by volume)
            from book where book.set_id = reservation.set_id))
        """,
    ),
    db_rules.always(
      "reserved_copy_is_as_agreed",
      "reservation",
      """
        state <> 'open' or copy_id is null or terms = (
          select jsonb_build_object('price', price, 'copies', jsonb_build_array(
            jsonb_build_object(
              'id', id, 'edition_id', edition_id, 'volume', volume, 'condition', condition)))
          from book where book.id = reservation.copy_id and book.buyer_id = reservation.buyer_id)
        """,
    ),
    db_rules.on_update("ended_reservation_is_final", "reservation", "old.state = 'open'"),
    db.step(
      "index_reservation_rules",
      """
        create index reservation_by_set on reservation (set_id);
        create index reservation_by_copy on reservation (copy_id)
        """,
    ),
    db.step(
      "admin_has_no_stored_token",
      """
        update account set token_hash = null where id = 1;
        alter table account add constraint admin_token_is_a_setting
          check (id <> 1 or token_hash is null)
        """,
    ).ignorable(),

    // Without this, finding out whether a set is on hold reads all of its books.
    db.step(
      "index_reserved_books",
      "create index concurrently if not exists reserved_by_set on book (set_id) where buyer_id is not null",
    ),
    db.step("add_spare_floor", "alter table book_set add spare_floor text"),

    // Until now, everything was reserved at its own price. An older build would leave this column
    // out of step.
    db.step(
      "add_copy_agreed_price",
      """
        alter table book
          add agreed_price bigint check (agreed_price between 0 and price),
          add constraint copy_hold_has_price
            check ((buyer_id is null) = (agreed_price is null)) not valid;
        update book set agreed_price = price where buyer_id is not null
        """,
    ).block_rollback(),
    db.step("check_copy_holds", "alter table book validate constraint copy_hold_has_price"),
    db.step(
      "add_set_agreed_price",
      """
        alter table book_set
          add agreed_price bigint check (agreed_price between 0 and price),
          add constraint set_hold_has_price
            check ((buyer_id is null) = (agreed_price is null)) not valid;
        update book_set set agreed_price = price where buyer_id is not null
        """,
    ),
    db.step("check_set_holds", "alter table book_set validate constraint set_hold_has_price"),

    // These take over from reserved_set_is_as_agreed and reserved_copy_is_as_agreed, which tied a
    // reservation to its listing's own price.
    db_rules.always(
      "set_is_held_as_agreed",
      "reservation",
      """
        state <> 'open' or set_id is null or (
          exists (
            select 1 from book_set
            where book_set.id = reservation.set_id and book_set.buyer_id = reservation.buyer_id
              and book_set.agreed_price = (reservation.terms->>'price')::bigint)
          and terms->'copies' = (
            select jsonb_agg(
              jsonb_build_object(
                'id', id, 'edition_id', edition_id, 'volume', volume, 'condition', condition)
              order by volume)
            from book where book.set_id = reservation.set_id))
        """,
    ),
    db_rules.always(
      "copy_is_held_as_agreed",
      "reservation",
      """
        state <> 'open' or copy_id is null or terms = (
          select jsonb_build_object('price', agreed_price, 'copies', jsonb_build_array(
            jsonb_build_object(
              'id', id, 'edition_id', edition_id, 'volume', volume, 'condition', condition)))
          from book where book.id = reservation.copy_id and book.buyer_id = reservation.buyer_id)
        """,
    ),
    db_rules.on_update(
      "held_set_keeps_its_price",
      "book_set",
      "old.buyer_id is null or new.price = old.price",
    ),
    db_rules.on_update(
      "held_copy_keeps_its_price",
      "book",
      "old.buyer_id is null or new.price = old.price",
    ),
    db_rules.on_update(
      "agreed_price_never_rises",
      "reservation",
      "(new.terms->>'price')::bigint <= (old.terms->>'price')::bigint",
    ),
    db_rules.drop("reserved_set_is_as_agreed"),
    db_rules.drop("reserved_copy_is_as_agreed"),
    db.step(
      "add_broken_discount",
      "alter table book_set add broken_discount bigint check (broken_discount between 0 and 99)",
    ),
    db_rules.on_update(
      "held_set_keeps_its_discount",
      "book_set",
      "old.buyer_id is null or new.broken_discount is not distinct from old.broken_discount",
    ),
    db.step(
      "add_copy_reduction",
      """
        alter table book add reduction bigint
          check (reduction is null or (buyer_id is not null and reduction between 0 and agreed_price))
        """,
    ),
    db.step(
      "add_set_reduction",
      """
        alter table book_set add reduction bigint
          check (reduction is null or (buyer_id is not null and reduction between 0 and agreed_price))
        """,
    ),
    db.step(
      "add_takes_arrivals",
      "alter table book_set add takes_arrivals boolean not null default false",
    ),

    // The collation is named so that case doesn't depend on the database's locale. Capitals make
    // σ and ς alike, and lowering first does that for the few capitals that have two forms.
    db.step(
      "create_text_forms",
      """
        create function caseless(line text) returns text immutable parallel safe
          return replace(
            upper(lower(normalize(line, nfd) collate "und-x-icu")) collate "C", '’', chr(39));
        create function search_form(line text) returns text immutable parallel safe
          return normalize(
            translate(
              caseless(regexp_replace(
                normalize(line, nfd), '[\\u0300-\\u036f\\u1ab0-\\u1aff\\u1dc0-\\u1dff\\ufe20-\\ufe2f]',
                '', 'g')),
              'ĐĦŁØŦ', 'DHLOT'),
            nfc)
        """,
    ),

    // No word of a search has a space, so none can match across the title and the author.
    db.step(
      "add_search_text",
      """
        alter table work add search_text text;
        create function set_search_text() returns trigger language plpgsql as $$
          begin
            new.search_text = search_form(new.title || ' ' || new.author);
            return new;
          end $$;
        create trigger set_search_text before insert or update on work
          for each row execute function set_search_text()
        """,
    ),
    db.step(
      "fill_search_text",
      """
        update work set title = title
        where id = any (array(select id from work where search_text is null limit 5000))
        """,
    ).repeat_until_done(),

    // It's a hash since a line can be too long for an index once it's caseless.
    db.step(
      "create_entry_key",
      """
        create function entry_key(line text) returns bytea immutable parallel safe
          return sha256(convert_to(caseless(line), 'UTF8'))
        """,
    ),

    // Entries that already repeat an earlier one stay, outside the index.
    db.step(
      "catalog_works_once",
      """
        alter table work add is_repeat boolean not null default false;
        update work set is_repeat = true where id in (
          select unnest((array_agg(id order by id))[2:]) from work
          group by caseless(title), caseless(author));
        create unique index work_cataloged_once on work (entry_key(title), entry_key(author))
          where not is_repeat
        """,
    ),
    db.step(
      "catalog_editions_once",
      """
        alter table edition add is_repeat boolean not null default false;
        update edition set is_repeat = true where id in (
          select unnest((array_agg(id order by id))[2:]) from edition
          group by work_id, caseless(imprint), volume_count);
        create unique index edition_cataloged_once
          on edition (work_id, entry_key(imprint), volume_count) where not is_repeat
        """,
    ),
  ]
}
