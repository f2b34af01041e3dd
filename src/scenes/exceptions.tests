// Which courses a substitution or an extension covers in an audit.
import keys { KeyChecks }
import server/scenarios
import ../equivalences
import ../main { Person, test_keys, with_server }
import ../programs { listing, only }
import ./replies { audit_of, usual_day }
import ./university { approve, renumber, set_program, student_who_passed }

with scenarios, Keys, KeyChecks = test_keys()

fn set_up_renumbered(from: Str) {
  university.set_up("OLD NEW LOGIC HUM100")
  renumber("OLD", "NEW", from)
}

fn substitute(adviser: Person, student: Person, requirement: Str, course: Str) {
  approve(adviser, student, requirement, "\"kind\":\"substitution\",\"course\":\"{course}\"")
}

fn extend(adviser: Person, student: Person, requirement: Str, course: Str, until: Str) {
  details = "\"kind\":\"extension\",\"course\":\"{course}\",\"counts_until\":\"{until}\""
  approve(adviser, student, requirement, details)
}

test "an extension of a course's new number covers the old one, and the latest day holds" {
  with_server(() => {
    set_up_renumbered(from: "2026-08-01")
    set_program([listing("new", :courses(1), ["NEW"], years: 1)])
    (ann, ada) = student_who_passed("OLD")
    extend(ada, ann, "new", "NEW", until: "2026-12-31")
    last_good_day = audit_of(ann, on: "2026-12-31")
    expect last_good_day.lines() == [`new has [OLD], lacks {"courses":0} of []`]
    expect last_good_day.requirements[0].courses[0].counts_until == "2026-12-31"

    next_day = audit_of(ann, on: "2027-01-01")
    expect next_day.lines() == [`new has [], lacks {"courses":1} of ["NEW"]`]
    expect next_day.requirements[0].expired[0].course == "OLD"

    (asked, given) = each(("2026-12-20", "2026-12-31"), ("2027-01-05", "2027-01-05"))
    extend(ada, ann, "new", "OLD", until: asked)
    expect audit_of(ann).requirements[0].expired[0].counts_until == given
  })
}

test "a substitution of a course's old number covers the new one, if it's recent enough" {
  with_server(() => {
    set_up_renumbered(from: "2025-08-01")
    set_program([only("LOGIC")])
    (ann, ada) = student_who_passed("NEW")
    substitute(ada, ann, "logic", "OLD")
    expect audit_of(ann).lines() == [`logic has [NEW], lacks {"courses":0} of []`]
    expect audit_of(ann).requirements[0].courses[0].is_substitute == true

    set_program([listing("logic", :courses(1), ["LOGIC"], years: 1)])
    expect audit_of(ann).lines() == [`logic has [], lacks {"courses":1} of ["LOGIC"]`]
    expect audit_of(ann).requirements[0].expired[0].course == "NEW"
  })
}

test "an exception that names a new number covers what counts as the old one, in any term" {
  with_server(() => {
    set_up_renumbered(from: "2025-08-01")
    set_program([listing("logic", :courses(1), ["LOGIC"], years: 1)])
    equivalences.add("HUM100", counts_as: "OLD")
    (ann, ada) = student_who_passed("HUM100")
    substitute(ada, ann, "logic", "NEW")
    expect not audit_of(ann).is_complete

    extend(ada, ann, "logic", "NEW", until: usual_day)
    expect audit_of(ann).is_complete
  })
}

test "a substitution doesn't cover a course that the named one counts as" {
  with_server(() => {
    university.set_up_levels()
    set_program([only("LOGIC")])
    (ann, ada) = student_who_passed("INTRO")
    substitute(ada, ann, "logic", "ADV")
    expect audit_of(ann).lines() == [`logic has [], lacks {"courses":1} of ["LOGIC"]`]
    expect audit_of(ann).unused_codes() == "INTRO"
  })
}

test "a substitution places a required course elsewhere only if it names that course" {
  with_server(() => {
    university.set_up_sciences()
    set_program([only("GEO"), only("PHYS"), only("CHEM")])
    (ann, ada) = student_who_passed("PHYS CHEM")
    substitute(ada, ann, "geo", "SCI")
    expect audit_of(ann).lines()[0] == `geo has [], lacks {"courses":1} of ["GEO"]`

    substitute(ada, ann, "geo", "PHYS")
    expect audit_of(ann).lines()[0] == `geo has [PHYS], lacks {"courses":0} of []`
  })
}
