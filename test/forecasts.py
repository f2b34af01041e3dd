#!/usr/bin/env python3
"""Runs the built server, and forecasts the largest plan for the largest record."""
import random, sys
from concurrent.futures import ThreadPoolExecutor

sys.dont_write_bytecode = True
from service import add_student, call, timed_get, with_server, COMPLETIONS
from university import add_wide_program, add_year, counted_in, set_up, terms_of, CODES, EARLIER_YEARS, YEARS

PLANNED_TERMS, PLANNED_COURSES = 20, 100
LATER_YEARS = range(2020, 2027)


def put_plan(student, terms):
    """Plans the courses that follow those which were completed, from several clients at once."""
    codes = CODES[COMPLETIONS:COMPLETIONS + PLANNED_COURSES]
    plan = {"terms": [{"term": term, "courses": codes[at::len(terms)]} for at, term in enumerate(terms)]}
    with ThreadPoolExecutor(4) as pool:
        list(pool.map(lambda _: call("PUT", f"{student.path}/plan", plan, student.token), range(4)))
    assert call("GET", f"{student.path}/plan") == plan


def check_forecast(report):
    """No catalog is finished, so each is audited on every day from when it's earned to the last."""
    assert [each["catalog"] for each in report["catalogs"]] == [*YEARS, *LATER_YEARS] and not report["ignored"]
    for each in report["catalogs"]:
        assert (each["reason"], each["audited_on"]) == ("requirements_remain", "2026-08-20")
        courses = counted_in(each["audit"]) + each["audit"]["unused"]
        assert len({course["id"] for course in courses if "id" in course}) == COMPLETIONS
        assert sum("is_planned" in course for course in courses) == PLANNED_COURSES
        assert len(courses) == COMPLETIONS + PLANNED_COURSES
        assert report["credits_earned"] == sum(course["credits"] for course in courses)


def forecast_largest():
    student = set_up(random.Random(1))
    requirements = call("GET", f"/catalogs/{YEARS[-1]}/programs/BIG")["requirements"]
    for year in LATER_YEARS:
        add_year(year, requirements)

    put_plan(student, terms_of(LATER_YEARS)[:PLANNED_TERMS])
    check_forecast(timed_get("the largest forecast", f"{student.path}/forecast?on=2020-01-01"))


def forecast_wide():
    """A student who holds 10 catalogs plans to earn 20 more, which an audit has no memory for."""
    add_wide_program()
    held, planned = EARLIER_YEARS[:-PLANNED_TERMS], EARLIER_YEARS[-PLANNED_TERMS:]
    student = add_student("WIDE", terms=held)
    put_plan(student, [str(year) for year in planned])
    catalogs = call("GET", f"{student.path}/forecast?on={held[-1]}-12-31")["catalogs"]
    assert [(each["catalog"], each["audited_on"]) for each in catalogs] == [(year, "2009-12-31") for year in EARLIER_YEARS]


def forecast_all():
    forecast_largest()
    forecast_wide()


with_server(forecast_all)
