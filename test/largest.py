#!/usr/bin/env python3
"""Runs the built server, and audits the largest record under the largest programs."""
import random, sys
from concurrent.futures import ThreadPoolExecutor

sys.dont_write_bytecode = True
from service import (add_course, add_equivalence, add_program, add_student, call, complete, set_credits, timed_get,
                     with_server, COMPLETIONS, EXCEPTIONS, REQUIREMENTS)
from university import add_wide_program, counted_in, draw_program, set_up, terms_of, CODES, EARLIER_YEARS, YEARS

REQUIRED_CHAIN = 3000


def audit_path(student):
    return f"{student.path}/audit?on=2020-01-01"


def check(report):
    """Each catalog's audit shows each completed course once, and the total adds them up."""
    assert [option["catalog"] for option in report["available"]] == list(YEARS)
    for option in report["available"]:
        audit = option["audit"]
        assert len(audit["requirements"]) == REQUIREMENTS and len(counted_in(audit)) > COMPLETIONS / 2
        courses = counted_in(audit) + audit["unused"]
        assert len(courses) == len({course["id"] for course in courses}) == COMPLETIONS
        assert report["credits_earned"] == sum(course["credits"] for course in courses)


def audit_largest(student):
    """Several clients who ask at once all get the same audit."""
    assert len(call("GET", f"{student.path}/exceptions")["items"]) == EXCEPTIONS
    report = timed_get("the largest audit", audit_path(student))
    check(report)
    with ThreadPoolExecutor(3) as pool:
        again = pool.map(lambda _: call("GET", audit_path(student)), range(3))
        assert all(other == report for other in again)


def add_major(rng):
    """Adds a program whose second half leaves no choice. Returns those requirements' lists."""
    program = draw_program(rng)
    required = program[REQUIREMENTS // 2:]
    for made in required:
        made["courses"] = rng.sample(CODES[:COMPLETIONS + 100], made["need"].get("courses", 1))
    for year in YEARS:
        add_program(year, "MAJOR", program)
    return {made["code"]: set(made["courses"]) for made in required}


def audit_major(student):
    """No course fills a choice while a requirement that leaves none lacks it."""
    required = add_major(random.Random(2))
    report = timed_get("an audit with required courses", audit_path(student) + "&program=MAJOR")
    check(report)
    for option in report["available"]:
        lines = option["audit"]["requirements"]
        spent = {course["course"] for line in lines if line["code"] not in required for course in line["courses"]}
        for line in lines:
            if line["code"] in required and any(line["remaining"].values()):
                expired = {course["course"] for course in line["expired"]}
                assert not (required[line["code"]] - expired) & spent, line


def audit_courses_that_stand_for_two(student):
    """Six completed courses each count as two others one way, which is too many groupings to try.
    Even so, none of them counts beside either of its two."""
    stands_for = {CODES[at]: CODES[at + 1:at + 3] for at in range(200, 218, 3)}
    for course, others in stands_for.items():
        for other in others:
            add_equivalence(course, counts_as=other)

    report = timed_get("an audit with the most groupings", audit_path(student))
    check(report)
    for option in report["available"]:
        assert not option["audit"]["is_best_match"]
        counted = {course["course"] for course in counted_in(option["audit"])}
        assert not any(course in counted and counted & set(others) for course, others in stands_for.items())


def add_required_chain():
    """Adds a program that requires every course of a chain, in which each counts as the next.
    Returns a student who has passed the first of them, which lead to the most."""
    codes = [f"L{number}" for number in range(REQUIRED_CHAIN)]
    for code in codes:
        add_course(code)
    for higher, lower in zip(codes, codes[1:]):
        add_equivalence(higher, counts_as=lower)

    size = REQUIRED_CHAIN // REQUIREMENTS
    line = {"title": "A requirement", "need": {"courses": size}}
    program = [{"code": f"r{at}", **line, "courses": codes[at:at + size]} for at in range(0, REQUIRED_CHAIN, size)]
    for year in YEARS:
        add_program(year, "CHAIN", program)

    terms = terms_of(YEARS)
    student = add_student("CHAIN", terms)
    for code in codes[:COMPLETIONS]:
        set_credits(code, 3)
        complete(student, terms[0], code)
    return student


def audit_required_chain():
    """Every course counts, and as itself."""
    report = timed_get("an audit with a chain of required courses", audit_path(add_required_chain()))
    check(report)
    for option in report["available"]:
        counted = counted_in(option["audit"])
        assert len(counted) == COMPLETIONS and not any("counts_as" in course for course in counted)
    assert report["credits_earned"] == 3 * COMPLETIONS


def audit_wide(years):
    """A student who was enrolled in these years, and has passed nothing, is offered every course."""
    student = add_student("WIDE", terms=years)
    available = call("GET", f"{student.path}/audit?on=2010-01-01")["available"]
    assert [option["catalog"] for option in available] == list(years)
    for option in available:
        assert [len(line["options"]) for line in option["audit"]["requirements"]] == [len(CODES)] * REQUIREMENTS


def audit_all():
    student = set_up(random.Random(1))
    audit_largest(student)
    audit_major(student)
    audit_courses_that_stand_for_two(student)
    audit_required_chain()

    add_wide_program()
    audit_wide(EARLIER_YEARS[-1:])
    audit_wide(EARLIER_YEARS[-12:])


with_server(audit_all)
