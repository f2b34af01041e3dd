"""What every script uses: it runs the built server, calls it, and enters records as the registrar."""
import http.client, json, os, subprocess, sys, time
from collections import namedtuple

TOKEN = "a token for this script only"

# The most that the service allows a student, or a program.
COMPLETIONS, EXCEPTIONS, REQUIREMENTS = 300, 200, 100

Student = namedtuple("Student", "path token")


def with_server(scene):
    server = subprocess.Popen([os.environ["PROGRAM"]], env={**os.environ, "ADMIN_TOKEN": TOKEN}, stderr=subprocess.DEVNULL)
    try:
        wait_until_ready()
        scene()
    finally:
        server.terminate()
        server.wait()


def wait_until_ready():
    for _ in range(600):
        try:
            return call("GET", "/healthz")
        except (OSError, AssertionError):
            time.sleep(0.1)
    sys.exit("the server didn't start")


def call(method, path, body=None, token=TOKEN, status=(200, 201, 204)):
    connection = http.client.HTTPConnection("127.0.0.1", int(os.environ["PORT"]), timeout=600)
    headers = {"authorization": f"Bearer {token}", "content-type": "application/json"}
    connection.request(method, path, body and json.dumps(body, separators=(",", ":")), headers)
    reply = connection.getresponse()
    text = reply.read()
    connection.close()
    assert reply.status in status, (method, path, reply.status, text[:300])
    return json.loads(text) if text.startswith(b"{") else None


def timed_get(description, path):
    started = time.monotonic()
    reply = call("GET", path)
    print(f"{description} took {time.monotonic() - started:.1f} s")
    return reply


def add_term(code, starts_on, ends_on):
    call("PUT", f"/terms/{code}", {"starts_on": starts_on, "ends_on": ends_on, "is_required": True})


def add_catalog(year, usable_until="2999-12-31"):
    """It's in force from January to December."""
    call("PUT", f"/catalogs/{year}", {"starts_on": f"{year}-01-01", "ends_on": f"{year}-12-31", "usable_until": usable_until})


def add_program(year, program, requirements):
    call("PUT", f"/catalogs/{year}/programs/{program}", {"requirements": requirements})


def add_course(code):
    call("PUT", f"/courses/{code}", {"title": code})


def set_credits(code, credits):
    call("PUT", f"/courses/{code}/credits/2000-01-01", {"credits": credits})


def add_equivalence(course, counts_as):
    call("POST", "/equivalences", {"course": course, "counts_as": counts_as})


def renumber(old_code, new_code):
    call("POST", "/renumberings", {"old_code": old_code, "new_code": new_code, "effective_on": "2020-08-01"})


def add_account(role):
    """Returns its id and its token."""
    account = call("POST", "/accounts", {"name": f"A new {role}", "role": role})["id"]
    return account, call("POST", f"/accounts/{account}/token")["token"]


def add_student(program, terms=(), adviser_id=None):
    """Returns a new student, who is enrolled in those terms."""
    account, token = add_account("student")
    student = Student(f"/students/{account}", token)
    call("PUT", student.path, {"program": program, "adviser_id": adviser_id})
    for term in terms:
        call("PUT", f"{student.path}/enrollment/{term}", {"status": "enrolled"})
    return student


def complete(student, term, course):
    call("PUT", f"{student.path}/completions/{term}/{course}")
