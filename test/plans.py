#!/usr/bin/env python3
"""Runs the built server, and deletes a term while students keep saving plans that have it."""
import sys, threading, time
from concurrent.futures import ThreadPoolExecutor

sys.dont_write_bytecode = True
from largest import call, with_server

TERM = {"starts_on": "2027-08-25", "ends_on": "2027-12-15", "is_required": True}
PLAN = {"terms": [{"term": "2027FA", "courses": ["A"]}]}


def set_up(count):
    """Returns the path of each student's plan, and their token."""
    call("PUT", "/terms/2027FA", TERM)
    call("PUT", "/courses/A", {"title": "A course"})
    call("PUT", "/catalogs/2025", {"starts_on": "2025-08-01", "ends_on": "2026-07-31", "usable_until": "2031-07-31"})
    call("PUT", "/catalogs/2025/programs/BA", {"requirements": [{"code": "a", "title": "Any", "need": {"courses": 1}}]})

    students = []
    for _ in range(count):
        account = call("POST", "/accounts", {"name": "Ann", "role": "student"})["id"]
        call("PUT", f"/students/{account}", {"program": "BA"})
        students.append((f"/students/{account}/plan", call("POST", f"/accounts/{account}/token")["token"]))
    return students


def keep_saving(path, token, stop):
    while not stop.is_set():
        refusal = call("PUT", path, PLAN, token, status=[204, 400])
        assert refusal is None or refusal["field"] == "terms[0].term", refusal


def delete_while_saving(students):
    stop = threading.Event()
    with ThreadPoolExecutor(len(students)) as pool:
        savers = [pool.submit(keep_saving, path, token, stop) for path, token in students]
        try:
            time.sleep(1)
            started = time.monotonic()
            call("DELETE", "/terms/2027FA", status=[204])
            took = time.monotonic() - started
        finally:
            stop.set()
        for saver in savers:
            saver.result()

    print(f"with {len(students)} students saving, deleting a term took {took:.2f} s")
    assert took < 2, took

    call("PUT", "/terms/2027FA", TERM)
    assert all(call("GET", path) == {"terms": []} for path, _ in students)


def delete_terms():
    students = set_up(24)
    for count in (8, 8, 8, 24, 24, 24):
        delete_while_saving(students[:count])


with_server(delete_terms)
