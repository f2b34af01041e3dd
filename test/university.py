"""The largest record and programs, which largest.py audits and forecasts.py forecasts."""
from service import (add_account, add_catalog, add_course, add_program, add_student, add_term, call, complete,
                     renumber, set_credits, COMPLETIONS, EXCEPTIONS, REQUIREMENTS)

CODES = [f"C{number}" for number in range(1000)]
YEARS = range(2014, 2020)
EARLIER_YEARS = range(1980, 2010)
TERM_MONTHS = (1, 5, 9)


def terms_of(years):
    return [f"{year}-{month}" for year in years for month in TERM_MONTHS]


def add_year(year, requirements):
    """Adds a year's three terms and its catalog, in which the program BIG has those requirements."""
    add_catalog(year)
    add_program(year, "BIG", requirements)
    for term, month in zip(terms_of([year]), TERM_MONTHS):
        add_term(term, f"{year}-{month:02}-10", f"{year}-{month + 3:02}-20")


def draw_requirement(rng, number):
    made = {"code": f"r{number}", "title": "A requirement"}
    made["need"] = {"credits": rng.randint(5, 14)} if number % 3 else {"courses": 2}
    made["courses"] = CODES if number < 5 else rng.sample(CODES, 40)
    if number % 2:
        made["max_age_years"] = rng.randint(1, 8)
    return made


def draw_program(rng):
    """The lists overlap at random, which is the hardest to search."""
    return [draw_requirement(rng, number) for number in range(REQUIREMENTS)]


def set_up(rng):
    """Returns a student of BIG, who has as many completed courses and exceptions as one can."""
    for code in CODES:
        add_course(code)
        set_credits(code, rng.randint(1, 5))
    for old_code, new_code in zip(CODES[:100], CODES[-100:]):
        renumber(old_code, new_code)
    for year in YEARS:
        add_year(year, draw_program(rng))

    adviser_id, token = add_account("adviser")
    terms = terms_of(YEARS)
    student = add_student("BIG", terms, adviser_id)
    for code in CODES[:COMPLETIONS]:
        complete(student, rng.choice(terms), code)
    assert call("PUT", f"{student.path}/completions/{terms[0]}/C999", status=[409])["code"] == "too_many"

    for number in range(EXCEPTIONS + 1):
        exception = {"catalog": rng.choice(YEARS), "requirement": f"r{number % REQUIREMENTS}"}
        exception.update(kind="substitution", course=CODES[number], reason="r" * 2000)
        call("POST", f"{student.path}/exceptions", exception, token, [201 if number < EXCEPTIONS else 409])
    return student


def add_wide_program():
    """Adds catalogs whose time limits all run together, where each requirement lists every course.
    Each has one term, whose code is its year."""
    line = {"title": "A requirement", "need": {"credits": 30}, "courses": CODES}
    program = [{"code": f"r{number}", **line} for number in range(REQUIREMENTS)]
    for year in EARLIER_YEARS:
        add_catalog(year, usable_until="2010-12-31")
        add_term(year, f"{year}-01-01", f"{year}-12-31")
        add_program(year, "WIDE", program)


def counted_in(audit):
    return [course for line in audit["requirements"] for course in line["courses"]]
