#!/usr/bin/env python3
"""Runs the built server, and audits the largest record in a long chain of merges."""
import sys, time

sys.dont_write_bytecode = True
from largest import COMPLETIONS, LADDER, call, with_server


def renumber(old, new):
    call("POST", "/renumberings", {"old_code": old, "new_code": new, "effective_on": "2020-08-01"})


def set_up():
    """Each L is renumbered to the next, and the first few each take in a P. Returns the codes of those."""
    for number in range(LADDER):
        call("PUT", f"/courses/L{number}", {"title": "A whole"})
    for number in range(1, LADDER):
        renumber(f"L{number - 1}", f"L{number}")

    call("PUT", "/terms/2025FA", {"starts_on": "2025-08-25", "ends_on": "2025-12-15", "is_required": True})
    call("PUT", "/catalogs/2025", {"starts_on": "2025-08-01", "ends_on": "2026-07-31", "usable_until": "2031-07-31"})
    parts = [f"P{number}" for number in range(COMPLETIONS)]
    for number, part in enumerate(parts):
        call("PUT", f"/courses/{part}", {"title": "A part"})
        renumber(part, f"L{1 + number}")

    line = {"code": "parts", "title": "Every part", "need": {"credits": 3 * COMPLETIONS}, "courses": parts}
    call("PUT", "/catalogs/2025/programs/BA", {"requirements": [line]})

    # With the ends cross-listed, a chain can come to each course with each of its headings.
    ends = ["L0", f"L{LADDER - 1}"]
    for course, other in (ends, reversed(ends)):
        call("POST", "/equivalences", {"course": course, "counts_as": other})
    return parts


def add_student(passed):
    student = "/students/%d" % call("POST", "/accounts", {"name": "Ann", "role": "student"})["id"]
    call("PUT", student, {"program": "BA"})
    call("PUT", f"{student}/enrollment/2025FA", {"status": "enrolled"})
    for code in passed:
        call("PUT", f"/courses/{code}/credits/2000-01-01", {"credits": 3})
        call("PUT", f"{student}/completions/2025FA/{code}")
    return student


def check(student, credits, is_complete):
    started = time.monotonic()
    report = call("GET", f"{student}/audit?on=2026-01-01")
    print(f"an audit through {COMPLETIONS} merges took {time.monotonic() - started:.1f} s")
    assert (report["credits_earned"], report["available"][0]["audit"]["is_complete"]) == (credits, is_complete)

    report = call("GET", f"{student}/forecast?on=2026-01-01")
    assert (report["credits_earned"], "graduates_on" in report["catalogs"][0]) == (credits, is_complete)


def audit_merges():
    parts = set_up()
    check(add_student(parts), 3 * COMPLETIONS, True)

    numbers_of_one_course = [f"L{number}" for number in range(LADDER - COMPLETIONS, LADDER)]
    check(add_student(numbers_of_one_course), 3, False)


with_server(audit_merges)
