// Which completed courses an audit takes for attempts at one course.
import keys { KeyChecks }
import server/scenarios
import ../equivalences
import ../main { test_keys, with_server }
import ../programs { electives, listing }
import ./replies { audit_of }
import ./university { complete, outcome_of, renumber, set_program, student_who_passed }

with scenarios, Keys, KeyChecks = test_keys()

test "two courses that aren't required, and count as one that's listed, count once" {
  with_server(() => {
    university.set_up_sciences()
    set_program([listing("science", :courses(2), ["SCI", "BIO", "GEO"])])
    (ann, _) = student_who_passed("PHYS CHEM")
    audit = audit_of(ann)
    (spare, held) = if audit.unused_codes() == "PHYS" { ("PHYS", "CHEM") } else { ("CHEM", "PHYS") }
    expect audit.unused_codes() == spare
    expect audit.lines() == ["science has [{held}], " + `lacks {"courses":1} of ["BIO","GEO"]`]
  })
}

test "a course that stands for two others doesn't make those two count as one" {
  with_server(() => {
    both = listing("both", :courses(2), ["HUM100", "HUM101"])
    university.set_up("HUM100 HUM101 HUM102")
    set_program([both])
    (ann, _) = student_who_passed("HUM100 HUM101")
    for half in ["HUM100", "HUM101"] { renumber(half, "HUM102") }

    expect audit_of(ann).is_complete
    complete(ann, "2026FA", "HUM102")
    expect audit_of(ann).lines() == [`both has [HUM100,HUM101], lacks {"courses":0} of []`]
  })
}

test "repeatable courses count each time, though they count as a listed one that isn't" {
  with_server(() => {
    university.set_up("BAND CHOIR ARTS DRAW")
    for code in ["BAND", "CHOIR"] {
      university.make_repeatable(code)
      equivalences.add(code, counts_as: "ARTS")
    }

    set_program([listing("arts", :courses(1), ["ARTS", "DRAW"]), electives(6)])
    for passed in ["BAND / BAND / BAND", "BAND / CHOIR / BAND"] {
      expect outcome_of(passed) == "earns 9.00, done"
    }

    expect outcome_of("BAND / ARTS / BAND") == "earns 9.00, free lacks 3.00"
    expect audit_of(student_who_passed("BAND / ARTS / BAND").0).unused_codes() == "ARTS"

    set_program([listing("arts", :credits(6), ["ARTS", "DRAW"])])
    expect outcome_of("BAND / BAND") == "earns 6.00, done"
  })
}
