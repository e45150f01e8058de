#!/usr/bin/env python3
"""Runs two copies of the built server on one database. Buyers race for overlapping listings through
both, and then the largest shelf and the largest set that the limits allow go through each route."""
import time
from concurrent.futures import ThreadPoolExecutor

from service import PORTS, add_edition, add_member, call, run_sql, send, serving

VOLUMES, COPIES, SETS, OPEN_RESERVATIONS = 500, 2000, 2000, 1000


def timed(token, method, path, body=None):
    start = time.monotonic()
    reply = call(token, method, path, body)
    print(f"{time.monotonic() - start:6.3f} s  {method} {path}")
    return reply


def new_copy(edition, volume):
    return {"edition_id": edition, "volume": volume, "condition": "very_good", "price": 10**12}


def new_set(edition, ids):
    return {"edition_id": edition, "copy_ids": ids, "price": 10**12, "on_loss": "fill_or_relabel"}


def race(seller):
    edition = add_edition("Emma", 3)
    buyers = [add_member(f"buyer {n}") for n in range(12)]
    for _ in range(10):
        ids = [call(seller, "POST", "/copies", new_copy(edition, v))["id"] for v in (1, 2, 3)]
        whole = call(seller, "POST", "/sets", new_set(edition, ids))["id"]
        paths = [f"/listings/sets/{whole}"] + [f"/listings/copies/{id}" for id in ids]
        terms = [call(seller, "GET", path)["terms"] for path in paths]

        def reserve(n):
            return send(buyers[n], "POST", f"{paths[n % 4]}/reservation", terms[n % 4], PORTS[n // 6])

        with ThreadPoolExecutor(len(buyers)) as pool:
            replies = list(pool.map(reserve, range(len(buyers))))
        assert {status for status, _ in replies} == {201, 409}, replies
        won = [c["id"] for status, r in replies if status == 201 for c in r["terms"]["copies"]]
        assert sorted(won) == ids, replies


def largest(seller, buyer):
    edition = add_edition("x" * 1000, VOLUMES)

    # Each request loads the whole shelf, so only the first and the last copy go through the route.
    first = call(seller, "POST", "/copies", new_copy(edition, 1))["id"]
    run_sql(f"""
        insert into book (seller_id, work_id, edition_id, volume, condition, is_missing, price)
          select seller_id, work_id, edition_id, n % {VOLUMES} + 1, condition, false, price
          from book, generate_series(1, {COPIES - 2}) n where id = {first} order by n
        """)
    ids = list(range(first, first + COPIES))
    assert timed(seller, "POST", "/copies", new_copy(edition, VOLUMES))["id"] == ids[-1]
    assert send(seller, "POST", "/copies", new_copy(edition, 1))[1]["code"] == "shelf_full"

    whole = timed(seller, "POST", "/sets", new_set(edition, ids[:1]))["id"]
    assert timed(seller, "GET", f"/sets/{whole}/completion")["spares_complete_it"]
    timed(seller, "PATCH", f"/sets/{whole}", {"copy_ids": ids[: VOLUMES - 1]})
    timed(seller, "PATCH", f"/sets/{whole}", {"spare_floor": "very_good", "broken_discount": 1})
    assert timed(buyer, "GET", f"/listings/sets/{whole}")["terms"]["price"] == 988_020_000_000
    part = timed(seller, "POST", "/sets", new_set(edition, ids[VOLUMES + 1 : 2 * VOLUMES]))["id"]
    combination = {"other_set_id": part, "price": 10**12}
    assert timed(seller, "POST", f"/sets/{whole}/combine", combination)["label"] == "complete"
    timed(seller, "GET", "/sets")
    timed(buyer, "GET", "/listings/copies")
    (listing,) = timed(buyer, "GET", f"/listings/sets?edition_id={edition}&complete=true")["items"]

    reserved = timed(buyer, "POST", f"/listings/sets/{whole}/reservation", listing["terms"])
    path = f"/reservations/{reserved['id']}"
    run_sql(f"""
        update book set report = jsonb_build_object(
            'edition_id', edition_id, 'volume', volume, 'condition', condition, 'is_missing', true)
          where set_id = {whole} and id <> {first}
        """)
    timed(seller, "PATCH", f"/copies/{first}", {"is_missing": True})
    reduced = timed(seller, "POST", f"{path}/reduction", {"price": 10**12 - 1})
    assert len(reduced["reports"]) == VOLUMES
    offer = timed(buyer, "GET", f"{path}/proposal")["offer"]
    assert offer["label"] == "complete" and offer["terms"]["price"] == 10**12 - 1
    timed(buyer, "POST", f"{path}/accept", offer["terms"])
    assert timed(seller, "POST", f"{path}/sale")["terms"] == offer["terms"]


def most_waiting_sets(seller):
    edition = add_edition("Clarissa", VOLUMES)
    first = call(seller, "POST", "/copies", new_copy(edition, 1))["id"]
    oldest = call(seller, "POST", "/sets", {**new_set(edition, [first]), "takes_arrivals": True})["id"]

    # The last set is empty, which leaves room for one more copy. So it's the only one not waiting.
    run_sql(f"""
        insert into book_set
            (seller_id, work_id, edition_id, volume_count, price, is_listed, takes_arrivals)
          select seller_id, work_id, edition_id, volume_count, price, n < {SETS}, true
          from book_set, generate_series(2, {SETS}) n where id = {oldest} order by n;
        insert into book (seller_id, work_id, edition_id, volume, condition, is_missing, set_id)
          select seller_id, work_id, edition_id, 1, 'good', false, id
          from book_set where edition_id = {edition} and id <> {oldest} and is_listed
        """)
    added = timed(seller, "POST", "/copies", new_copy(edition, VOLUMES))
    path = f"/copies/{added['id']}"
    assert added["set_id"] == oldest
    assert timed(seller, "PATCH", path, {"is_missing": True})["set_id"] is None
    assert timed(seller, "PATCH", path, {"is_missing": False})["set_id"] == oldest
    timed(seller, "PATCH", f"/sets/{oldest}", {"takes_arrivals": False})
    timed(seller, "PATCH", path, {"is_missing": True})
    assert timed(seller, "PATCH", path, {"is_missing": False})["set_id"] == oldest + 1


def most_reservations(seller, buyer):
    edition = add_edition("Pamela", 1)
    for n in range(OPEN_RESERVATIONS + 1):
        path = f"/listings/copies/{call(seller, 'POST', '/copies', new_copy(edition, 1))['id']}"
        status, reply = send(buyer, "POST", f"{path}/reservation", call(buyer, "GET", path)["terms"])
        assert status == 201 or n == OPEN_RESERVATIONS, reply
    assert reply["code"] == "too_many_reservations"
    assert len(timed(buyer, "GET", "/reservations")["items"]) == 100


with serving(PORTS[0]), serving(PORTS[1]):
    race(add_member("ann"))
    largest(add_member("bo"), add_member("cy"))
    most_waiting_sets(add_member("flo"))
    most_reservations(add_member("di"), add_member("ed"))
