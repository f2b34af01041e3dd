#!/usr/bin/env python3
"""Runs the built server, and forecasts the largest plan for the records of largest.py."""
import random, sys, time
from concurrent.futures import ThreadPoolExecutor

sys.dont_write_bytecode = True
from largest import COMPLETIONS, EARLIER_YEARS, YEARS, add_wide_program, call, set_up, with_server

PLANNED_TERMS, PLANNED_COURSES = 20, 100
LATER_YEARS = range(2020, 2027)


def forecast_wide():
    """A student who holds 10 catalogs plans to earn 20 more, which an audit has no memory for."""
    held, planned = EARLIER_YEARS[:-PLANNED_TERMS], EARLIER_YEARS[-PLANNED_TERMS:]
    student = "/students/%d" % call("POST", "/accounts", {"name": "Di", "role": "student"})["id"]
    call("PUT", student, {"program": "WIDE"})
    for year in held:
        call("PUT", f"{student}/enrollment/{year}", {"status": "enrolled"})

    put_plan(student, [str(year) for year in planned])
    catalogs = call("GET", f"{student}/forecast?on={held[-1]}-12-31")["catalogs"]
    assert [(each["catalog"], each["audited_on"]) for each in catalogs] == [(year, "2009-12-31") for year in EARLIER_YEARS]


def add_later_years():
    """Adds catalogs and terms to plan for. Returns the codes of as many terms as a plan can have."""
    program = call("GET", f"/catalogs/{YEARS[-1]}/programs/BIG")
    terms = []
    for year in LATER_YEARS:
        dates = {"starts_on": f"{year}-01-01", "ends_on": f"{year}-12-31", "usable_until": "2999-12-31"}
        call("PUT", f"/catalogs/{year}", dates)
        call("PUT", f"/catalogs/{year}/programs/BIG", program)
        for month in (1, 5, 9):
            terms.append(f"{year}-{month}")
            dates = {"starts_on": f"{year}-{month:02}-10", "ends_on": f"{year}-{month + 3:02}-20"}
            call("PUT", f"/terms/{terms[-1]}", {**dates, "is_required": True})
    return terms[:PLANNED_TERMS]


def put_plan(student, terms):
    """Plans the courses that follow those which were completed, from several clients at once."""
    codes = [f"C{COMPLETIONS + number}" for number in range(PLANNED_COURSES)]
    plan = {"terms": [{"term": term, "courses": codes[at::len(terms)]} for at, term in enumerate(terms)]}
    token = call("POST", student.replace("students", "accounts") + "/token")["token"]
    with ThreadPoolExecutor(4) as pool:
        list(pool.map(lambda _: call("PUT", f"{student}/plan", plan, token), range(4)))
    assert call("GET", f"{student}/plan") == plan


def check_forecast(report):
    """No catalog is finished, so each is audited on every day from when it's earned to the last."""
    assert [each["catalog"] for each in report["catalogs"]] == [*YEARS, *LATER_YEARS] and not report["ignored"]
    for each in report["catalogs"]:
        assert (each["reason"], each["audited_on"]) == ("requirements_remain", "2026-08-20")
        courses = [course for line in each["audit"]["requirements"] for course in line["courses"]]
        courses += each["audit"]["unused"]
        assert len({course["id"] for course in courses if "id" in course}) == COMPLETIONS
        assert sum("is_planned" in course for course in courses) == PLANNED_COURSES
        assert len(courses) == COMPLETIONS + PLANNED_COURSES
        assert report["credits_earned"] == sum(course["credits"] for course in courses)


def forecast_all():
    student = set_up(random.Random(1))
    put_plan(student, add_later_years())
    started = time.monotonic()
    report = call("GET", f"{student}/forecast?on=2020-01-01")
    print(f"the largest forecast took {time.monotonic() - started:.1f} s")
    check_forecast(report)

    add_wide_program()
    forecast_wide()


with_server(forecast_all)
