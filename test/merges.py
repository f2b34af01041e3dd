#!/usr/bin/env python3
"""Runs the built server, and audits the largest record in a long chain of merges."""
import sys

sys.dont_write_bytecode = True
from service import (add_catalog, add_course, add_equivalence, add_program, add_student, add_term, call, complete,
                     renumber, set_credits, timed_get, with_server, COMPLETIONS)

# Each whole is renumbered to the next, and the first few of those renumberings each merge in a part.
WHOLES = [f"W{number}" for number in range(3000)]
PARTS = [f"P{number}" for number in range(COMPLETIONS)]


def set_up():
    for code in WHOLES + PARTS:
        add_course(code)
    for old_code, new_code in zip(WHOLES, WHOLES[1:]):
        renumber(old_code, new_code)
    for part, whole in zip(PARTS, WHOLES[1:]):
        renumber(part, whole)

    # With the ends cross-listed, a chain can come to each course with each of its headings.
    add_equivalence(WHOLES[0], counts_as=WHOLES[-1])
    add_equivalence(WHOLES[-1], counts_as=WHOLES[0])

    add_term("2025FA", "2025-08-25", "2025-12-15")
    add_catalog(2025)
    line = {"code": "parts", "title": "Every part", "need": {"credits": 3 * COMPLETIONS}, "courses": PARTS}
    add_program(2025, "BA", [line])


def check(passed, credits, is_complete):
    student = add_student("BA", ["2025FA"])
    for code in passed:
        set_credits(code, 3)
        complete(student, "2025FA", code)

    report = timed_get(f"an audit through {len(PARTS)} merges", f"{student.path}/audit?on=2026-01-01")
    assert (report["credits_earned"], report["available"][0]["audit"]["is_complete"]) == (credits, is_complete)

    report = call("GET", f"{student.path}/forecast?on=2026-01-01")
    assert (report["credits_earned"], "graduates_on" in report["catalogs"][0]) == (credits, is_complete)


def audit_merges():
    set_up()
    check(PARTS, credits=3 * COMPLETIONS, is_complete=True)

    numbers_of_one_course = WHOLES[-COMPLETIONS:]
    check(numbers_of_one_course, credits=3, is_complete=False)


with_server(audit_merges)
