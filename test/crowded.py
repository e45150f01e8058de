#!/usr/bin/env python3
"""Reads from a crowded catalog and market. A slow read holds one of the few connections that all
members share, so none may take much longer than it takes to sort every copy once."""
import hashlib
import itertools
import time

from service import DATABASE_URL, PORTS, add_member, run_sql, send, serving

SORTS_ALLOWED = 10
QUICK = 0.2  # A read that takes no more seconds than this needs no comparison.


# The words of a long title that many works share.
SERIES = [hashlib.md5(b"%d" % n).hexdigest()[:5] for n in range(160)]


def time_a_sort():
    start = time.monotonic()
    run_sql("select * from book order by volume, price, id offset 1e9")
    return time.monotonic() - start


# Adding these through the routes would take an hour. Ann, account 2, has set 1, which lacks 499 of
# its 500 volumes. 75 others each have two whole sets of that edition, and as many loose copies.
# One of them also has 2,000 sets of one volume, each from an edition of its own.
def crowd_the_market():
    run_sql("""
        insert into work (title, author)
          select 'The History of ' || md5(n::text), 'Author ' || n from generate_series(1, 50000) n;
        insert into edition (work_id, imprint, volume_count) values (1, 'Long', 500);
        insert into account (name, role) select 'dealer', 'member' from generate_series(1, 75);
        insert into book_set (seller_id, work_id, edition_id, volume_count, price)
          values (2, 1, 1, 500, 1);
        insert into book (seller_id, work_id, edition_id, volume, condition, is_missing, set_id)
          values (2, 1, 1, 1, 'good', false, 1);
        insert into book_set (seller_id, work_id, edition_id, volume_count, price)
          select id, 1, 1, 500, 1 from account, generate_series(1, 2) where name = 'dealer';
        insert into book
            (seller_id, work_id, edition_id, volume, condition, is_missing, price, set_id)
          select seller_id, 1, 1, volume, 'good', false, 1, nullif(id * is_member, 0)
          from book_set, generate_series(1, 500) volume, generate_series(0, 1) is_member
          where seller_id <> 2;
        insert into edition (work_id, imprint, volume_count)
          select id, 'Short', 1 from work where id between 2 and 2001;
        insert into book_set (seller_id, work_id, edition_id, volume_count, price)
          select 3, work_id, id, 1, 1 from edition where volume_count = 1;
        insert into book (seller_id, work_id, edition_id, volume, condition, is_missing, set_id)
          select 3, work_id, edition_id, 1, 'good', false, id from book_set where volume_count = 1
        """)


def add_a_long_series():
    run_sql(f"""
        insert into work (title, author)
          select '{" ".join(SERIES)}', 'Editor ' || n from generate_series(1, 20000) n
        """)


# Ann reserves half of them, which is as many as she may, and a dealer reserves the rest.
def reserve_the_short_sets():
    run_sql("""
        update book_set set buyer_id = 2 + id % 2 * 2, agreed_price = 1 where volume_count = 1;
        insert into reservation (seller_id, buyer_id, work_id, set_id, state, firm_until, terms)
          select 3, whole.buyer_id, whole.work_id, whole.id, 'open', now(),
            jsonb_build_object('price', 1, 'copies', jsonb_build_array(jsonb_build_object(
              'id', book.id, 'edition_id', book.edition_id, 'volume', 1, 'condition', 'good')))
          from book_set whole join book on book.set_id = whole.id where volume_count = 1
        """)


# The allowance is measured beside each try, so a slow or busy machine doesn't fail this.
def is_prompt(token, path, port):
    for _ in range(3):
        start = time.monotonic()
        status, reply = send(token, "GET", path, port=port)
        taken = time.monotonic() - start
        assert status == 200, (path, status, reply)
        if taken <= QUICK or taken <= SORTS_ALLOWED * time_a_sort():
            return True
    print(f"too slow, at {taken:.1f} s: {path[:70]}", flush=True)
    return False


def with_every_filter(path, *filters):
    choices = itertools.product(*[[None, *values] for values in filters])
    return [path + "?" + "&".join(filter(None, choice)) for choice in choices]


def parts_of(words):
    spans = list(itertools.combinations(range(8), 2))
    return sorted({word[start:end] for word in words for start, end in spans})


# Many works have all of each list but the last. None has a "z".
def long_searches():
    lists = [["e"] * 15_000, parts_of(["the", "history", "of", "author"]), parts_of(SERIES)]
    lists.append([str(n) for n in range(6000)])
    return [f"search={'+'.join(words + last)}" for words in lists for last in ([], ["z"])]


def every_read():
    work, edition = ["work_id=1", "work_id=2"], ["edition_id=1", "edition_id=2"]
    seller = ["seller_id=3"]
    return [
        *with_every_filter("/works", [f"search={'z' * size}" for size in (1, 1000, 30_000)]),
        *with_every_filter("/works", long_searches()),
        "/works/1/editions",
        *with_every_filter("/copies", work),
        *with_every_filter("/sets", work),
        "/sets/1",
        "/sets/1/completion",
        *with_every_filter("/listings/copies", work, edition, seller, ["volume=500"]),
        *with_every_filter(
            "/listings/sets", work, edition, seller, ["complete=true", "complete=false"]
        ),
        "/listings/sets/2",
        *with_every_filter("/reservations", ["state=sold"], ["awaits_buyer=true"]),
    ]


def expect_prompt_reads(token):
    slow = [path for port in PORTS for path in every_read() if not is_prompt(token, path, port)]
    assert not slow, f"{len(slow)} reads were too slow"


# After a statement's fifth run, Postgres may keep one plan for all values. One server starts there.
generic_plans = "&" if "?" in DATABASE_URL else "?"
generic_plans += "options=-c%20plan_cache_mode%3Dforce_generic_plan"

with serving(PORTS[0]), serving(PORTS[1], DATABASE_URL=DATABASE_URL + generic_plans):
    ann = add_member("ann")

    # Postgres plans by what it last counted, so each read is also tried while that's out of date.
    for table in ["book", "book_set"]:
        run_sql(f"alter table {table} set (autovacuum_enabled = false)")
    crowd_the_market()
    add_a_long_series()
    expect_prompt_reads(ann)
    run_sql("analyze work, edition, book, book_set, reservation")
    expect_prompt_reads(ann)
    reserve_the_short_sets()
    expect_prompt_reads(ann)
