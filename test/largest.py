#!/usr/bin/env python3
"""Runs the built server, and audits the largest record under the largest programs."""
import http.client, json, os, random, subprocess, sys, time
from concurrent.futures import ThreadPoolExecutor

TOKEN = "a token for this script only"
COURSES, COMPLETIONS, REQUIREMENTS, EXCEPTIONS = 1000, 300, 100, 200
LADDER = 3000
YEARS = range(2014, 2020)
EARLIER_YEARS = range(1980, 2010)


def call(method, path, body=None, token=TOKEN, status=(200, 201, 204)):
    connection = http.client.HTTPConnection("127.0.0.1", int(os.environ["PORT"]), timeout=600)
    headers = {"authorization": f"Bearer {token}", "content-type": "application/json"}
    connection.request(method, path, body and json.dumps(body, separators=(",", ":")), headers)
    reply = connection.getresponse()
    text = reply.read()
    connection.close()
    assert reply.status in status, (method, path, reply.status, text[:300])
    return json.loads(text) if text.startswith(b"{") else None


def wait_until_ready():
    for _ in range(600):
        try:
            return call("GET", "/healthz")
        except (OSError, AssertionError):
            time.sleep(0.1)
    sys.exit("the server didn't start")


def requirement(rng, number, codes):
    made = {"code": f"r{number}", "title": "A requirement"}
    made["need"] = {"credits": rng.randint(5, 14)} if number % 3 else {"courses": 2}
    made["courses"] = codes if number < 5 else rng.sample(codes, 40)
    if number % 2:
        made["max_age_years"] = rng.randint(1, 8)
    return made


def set_up(rng):
    """Returns the student's path. The lists overlap at random, which is the hardest to search."""
    codes = [f"C{number}" for number in range(COURSES)]
    for code in codes:
        call("PUT", f"/courses/{code}", {"title": code})
        call("PUT", f"/courses/{code}/credits/2000-01-01", {"credits": rng.randint(1, 5)})

    for old, new in zip(codes[:100], codes[-100:]):
        call("POST", "/renumberings", {"old_code": old, "new_code": new, "effective_on": "2020-08-01"})

    terms = []
    for year in YEARS:
        dates = {"starts_on": f"{year}-01-01", "ends_on": f"{year}-12-31", "usable_until": "2999-12-31"}
        call("PUT", f"/catalogs/{year}", dates)
        program = [requirement(rng, number, codes) for number in range(REQUIREMENTS)]
        call("PUT", f"/catalogs/{year}/programs/BIG", {"requirements": program})
        for month in (1, 5, 9):
            terms.append(f"{year}-{month}")
            dates = {"starts_on": f"{year}-{month:02}-10", "ends_on": f"{year}-{month + 3:02}-20"}
            call("PUT", f"/terms/{terms[-1]}", {**dates, "is_required": True})

    adviser = call("POST", "/accounts", {"name": "Ada", "role": "adviser"})["id"]
    student = "/students/%d" % call("POST", "/accounts", {"name": "Ann", "role": "student"})["id"]
    call("PUT", student, {"program": "BIG", "adviser_id": adviser})
    for term in terms:
        call("PUT", f"{student}/enrollment/{term}", {"status": "enrolled"})

    for code in codes[:COMPLETIONS]:
        call("PUT", f"{student}/completions/{rng.choice(terms)}/{code}")
    assert call("PUT", f"{student}/completions/{terms[0]}/C999", status=[409])["code"] == "too_many"

    token = call("POST", f"/accounts/{adviser}/token")["token"]
    for number in range(EXCEPTIONS + 1):
        exception = {"catalog": rng.choice(YEARS), "requirement": f"r{number % REQUIREMENTS}"}
        exception.update(kind="substitution", course=codes[number], reason="r" * 2000)
        call("POST", f"{student}/exceptions", exception, token, [201 if number < EXCEPTIONS else 409])
    return student


def add_major(rng):
    """Adds a program whose second half leaves no choice. Returns those requirements' lists."""
    codes = [f"C{number}" for number in range(COURSES)]
    program = [requirement(rng, number, codes) for number in range(REQUIREMENTS)]
    required = program[REQUIREMENTS // 2:]
    for made in required:
        made["courses"] = rng.sample(codes[:COMPLETIONS + 100], made["need"].get("courses", 1))
    for year in YEARS:
        call("PUT", f"/catalogs/{year}/programs/MAJOR", {"requirements": program})
    return {made["code"]: set(made["courses"]) for made in required}


def check_required(report, required):
    """No course fills a choice while a requirement that leaves none lacks it."""
    for option in report["available"]:
        lines = option["audit"]["requirements"]
        spent = {course["course"] for line in lines if line["code"] not in required for course in line["courses"]}
        for line in lines:
            if line["code"] in required and any(line["remaining"].values()):
                expired = {course["course"] for course in line["expired"]}
                assert not (required[line["code"]] - expired) & spent, line


def merge_courses():
    """Has each of six completed courses stand for two others, which is too many groupings to try."""
    for number in range(200, 218, 3):
        for half in (number + 1, number + 2):
            call("POST", "/equivalences", {"course": f"C{number}", "counts_as": f"C{half}"})
    return [(f"C{number}", {f"C{number + 1}", f"C{number + 2}"}) for number in range(200, 218, 3)]


def check_merged(report, merged):
    """A course that stands for two others never counts beside either."""
    for option in report["available"]:
        assert not option["audit"]["is_best_match"]
        counted = {course["course"] for line in option["audit"]["requirements"] for course in line["courses"]}
        assert not any(whole in counted and halves & counted for whole, halves in merged)


def add_ladder():
    """Adds a program that requires every course of a chain, in which each counts as the next.
    Returns a student who has passed the first of them, which lead to the most."""
    codes = [f"L{number}" for number in range(LADDER)]
    for code in codes:
        call("PUT", f"/courses/{code}", {"title": code})
    for code in codes[:COMPLETIONS]:
        call("PUT", f"/courses/{code}/credits/2000-01-01", {"credits": 3})
    for higher, lower in zip(codes, codes[1:]):
        call("POST", "/equivalences", {"course": higher, "counts_as": lower})

    size = LADDER // REQUIREMENTS
    line = {"title": "A requirement", "need": {"courses": size}}
    program = [{"code": f"r{at}", **line, "courses": codes[at:at + size]} for at in range(0, LADDER, size)]
    for year in YEARS:
        call("PUT", f"/catalogs/{year}/programs/LADDER", {"requirements": program})

    student = "/students/%d" % call("POST", "/accounts", {"name": "Cy", "role": "student"})["id"]
    call("PUT", student, {"program": "LADDER"})
    for term in [f"{year}-{month}" for year in YEARS for month in (1, 5, 9)]:
        call("PUT", f"{student}/enrollment/{term}", {"status": "enrolled"})
    for code in codes[:COMPLETIONS]:
        call("PUT", f"{student}/completions/{YEARS[0]}-1/{code}")
    return student


def check_ladder(report):
    """Every course counts, and as itself."""
    for option in report["available"]:
        counted = [course for line in option["audit"]["requirements"] for course in line["courses"]]
        assert len(counted) == COMPLETIONS and not any("counts_as" in course for course in counted)
    assert report["credits_earned"] == 3 * COMPLETIONS


def add_wide_program():
    """Adds catalogs whose time limits all run together, where each requirement lists every course."""
    codes = [f"C{number}" for number in range(COURSES)]
    line = {"title": "A requirement", "need": {"credits": 30}, "courses": codes}
    program = [{"code": f"r{number}", **line} for number in range(REQUIREMENTS)]
    for year in EARLIER_YEARS:
        dates = {"starts_on": f"{year}-01-01", "ends_on": f"{year}-12-31"}
        call("PUT", f"/catalogs/{year}", {**dates, "usable_until": "2010-12-31"})
        call("PUT", f"/terms/{year}", {**dates, "is_required": True})
        call("PUT", f"/catalogs/{year}/programs/WIDE", {"requirements": program})


def audit_wide(years):
    """A student who was enrolled in these years, and has passed nothing, is offered every course."""
    student = "/students/%d" % call("POST", "/accounts", {"name": "Bo", "role": "student"})["id"]
    call("PUT", student, {"program": "WIDE"})
    for year in years:
        call("PUT", f"{student}/enrollment/{year}", {"status": "enrolled"})

    available = call("GET", f"{student}/audit?on=2010-01-01")["available"]
    assert [option["catalog"] for option in available] == list(years)
    for option in available:
        assert [len(line["options"]) for line in option["audit"]["requirements"]] == [COURSES] * REQUIREMENTS


def check(report):
    assert [option["catalog"] for option in report["available"]] == list(YEARS)
    for option in report["available"]:
        audit = option["audit"]
        used = [course["id"] for line in audit["requirements"] for course in line["courses"]]
        assert len(audit["requirements"]) == REQUIREMENTS and len(used) > COMPLETIONS / 2
        everything = used + [course["id"] for course in audit["unused"]]
        assert len(everything) == len(set(everything)) == COMPLETIONS
        courses = [course for line in audit["requirements"] for course in line["courses"]] + audit["unused"]
        assert report["credits_earned"] == sum(course["credits"] for course in courses)


def audit_all():
    student = set_up(random.Random(1))
    assert len(call("GET", f"{student}/exceptions")["items"]) == EXCEPTIONS

    started = time.monotonic()
    report = call("GET", f"{student}/audit?on=2020-01-01")
    print(f"the largest audit took {time.monotonic() - started:.1f} s")
    check(report)

    with ThreadPoolExecutor(3) as pool:
        again = pool.map(lambda _: call("GET", f"{student}/audit?on=2020-01-01"), range(3))
        assert all(other == report for other in again)

    required = add_major(random.Random(2))
    started = time.monotonic()
    report = call("GET", f"{student}/audit?on=2020-01-01&program=MAJOR")
    print(f"with required courses it took {time.monotonic() - started:.1f} s")
    check(report)
    check_required(report, required)

    merged = merge_courses()
    started = time.monotonic()
    report = call("GET", f"{student}/audit?on=2020-01-01")
    print(f"with the most groupings it took {time.monotonic() - started:.1f} s")
    check(report)
    check_merged(report, merged)

    student = add_ladder()
    started = time.monotonic()
    report = call("GET", f"{student}/audit?on=2020-01-01")
    print(f"with a chain of required courses it took {time.monotonic() - started:.1f} s")
    check(report)
    check_ladder(report)

    add_wide_program()
    audit_wide(EARLIER_YEARS[-1:])
    audit_wide(EARLIER_YEARS[-12:])


def with_server(scene):
    server = subprocess.Popen([os.environ["PROGRAM"]], env={**os.environ, "ADMIN_TOKEN": TOKEN}, stderr=subprocess.DEVNULL)
    try:
        wait_until_ready()
        scene()
    finally:
        server.terminate()
        server.wait()


if __name__ == "__main__":
    with_server(audit_all)
