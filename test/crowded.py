#!/usr/bin/env python3
"""Reads from a crowded catalog and market. A slow read holds one of the few connections that all
members share, so none may take much longer than it takes to sort every copy once."""
import os
import subprocess
import time

from service import PORTS, add_member, call, serving

DATABASE_URL = os.environ["DATABASE_URL"]
SORTS_ALLOWED = 10


def run_sql(statements):
    subprocess.run(
        ["psql", DATABASE_URL, "-qX", "-v", "ON_ERROR_STOP=1", "-c", statements],
        check=True,
        stdout=subprocess.DEVNULL,
    )


def seconds(action):
    start = time.monotonic()
    action()
    return time.monotonic() - start


# Adding these through the routes would take an hour. Ann, account 2, has set 1, which lacks 499 of
# its 500 volumes. 75 others each have two whole sets of that edition, and as many loose copies.
# One of them also has 2,000 sets of one volume, each from an edition of its own.
def crowd_the_market():
    run_sql("""
        insert into work (title, author)
          select 'The History of ' || md5(n::text), 'Author ' || n from generate_series(1, 50000) n;
        insert into edition (work_id, imprint, volume_count) values (1, 'Long', 500);
        insert into account (name, role) select 'dealer', 'member' from generate_series(1, 75);
        insert into book_set (seller_id, work_id, edition_id, volume_count, price)
          values (2, 1, 1, 500, 1);
        insert into book (seller_id, work_id, edition_id, volume, condition, is_missing, set_id)
          values (2, 1, 1, 1, 'good', false, 1);
        insert into book_set (seller_id, work_id, edition_id, volume_count, price)
          select id, 1, 1, 500, 1 from account, generate_series(1, 2) where name = 'dealer';
        insert into book
            (seller_id, work_id, edition_id, volume, condition, is_missing, price, set_id)
          select seller_id, 1, 1, volume, 'good', false, 1, nullif(id * is_member, 0)
          from book_set, generate_series(1, 500) volume, generate_series(0, 1) is_member
          where seller_id <> 2;
        insert into edition (work_id, imprint, volume_count)
          select id, 'Short', 1 from work where id between 2 and 2001;
        insert into book_set (seller_id, work_id, edition_id, volume_count, price)
          select 3, work_id, id, 1, 1 from edition where volume_count = 1;
        insert into book (seller_id, work_id, edition_id, volume, condition, is_missing, set_id)
          select 3, work_id, edition_id, 1, 'good', false, id from book_set where volume_count = 1
        """)


# The allowance is measured beside each try, so a slow or busy machine doesn't fail this.
def expect_prompt(token, path):
    for _ in range(3):
        sort = seconds(lambda: run_sql("select * from book order by volume, price, id offset 1e9"))
        taken = seconds(lambda: call(token, "GET", path))
        print(f"{taken:6.3f} s, or {taken / sort:5.1f} sorts  {path[:70]}", flush=True)
        if taken <= SORTS_ALLOWED * sort:
            return
    raise SystemExit(f"too slow: {path[:70]}")


# After a statement's fifth run, Postgres may keep one plan for all values. This starts it there.
generic_plans = "&" if "?" in DATABASE_URL else "?"
generic_plans += "options=-c%20plan_cache_mode%3Dforce_generic_plan"

with serving(PORTS[0], DATABASE_URL=DATABASE_URL + generic_plans):
    ann = add_member("ann")
    crowd_the_market()
    run_sql("analyze work, edition, book, book_set, reservation")
    expect_prompt(ann, "/works?search=" + "z" * 30_000)
    expect_prompt(ann, "/sets/1/completion")
