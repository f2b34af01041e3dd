#!/usr/bin/env python3
"""Runs the built server, and deletes a term while students keep saving plans that have it."""
import sys, threading, time
from concurrent.futures import ThreadPoolExecutor

sys.dont_write_bytecode = True
from service import add_catalog, add_course, add_program, add_student, add_term, call, with_server

TERM = ("2027FA", "2027-08-25", "2027-12-15")
PLAN = {"terms": [{"term": "2027FA", "courses": ["A"]}]}


def set_up():
    add_term(*TERM)
    add_course("A")
    add_catalog(2025)
    add_program(2025, "BA", [{"code": "a", "title": "Any", "need": {"courses": 1}}])


def keep_saving(student, stop):
    while not stop.is_set():
        refusal = call("PUT", f"{student.path}/plan", PLAN, student.token, status=[204, 400])
        assert refusal is None or refusal["field"] == "terms[0].term", refusal


def delete_while_saving(students):
    stop = threading.Event()
    with ThreadPoolExecutor(len(students)) as pool:
        savers = [pool.submit(keep_saving, student, stop) for student in students]
        try:
            time.sleep(1)
            started = time.monotonic()
            call("DELETE", "/terms/2027FA", status=[204])
            took = time.monotonic() - started
        finally:
            stop.set()
        for saver in savers:
            saver.result()

    print(f"with {len(students)} students saving, deleting a term took {took:.2f} s")
    assert took < 2, took

    add_term(*TERM)
    assert all(call("GET", f"{student.path}/plan") == {"terms": []} for student in students)


def delete_terms():
    set_up()
    students = [add_student("BA") for _ in range(24)]
    for count in (8, 8, 8, 24, 24, 24):
        delete_while_saving(students[:count])


with_server(delete_terms)
