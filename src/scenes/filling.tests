// The order in which an audit fills requirements: those that leave no choice come first.
import keys { KeyChecks }
import server/scenarios
import ../main { test_keys, with_server }
import ../programs { listing }
import ./replies { audit_of }
import ./university { complete, renumber, set_program, student_who_passed, waive }

with scenarios, Keys, KeyChecks = test_keys()

const offered: Str = "CS100 CS110 MATH100 HUM100 HUM101 HUM102"
const quant: Text = listing("quant", :courses(1), ["CS100", "MATH100"])
const cs100: Text = listing("cs100", :courses(1), ["CS100"])

test "a required course fills its own requirement, though a choice is listed before it" {
  with_server(() => {
    university.set_up(offered)
    set_program([quant, cs100])
    (ann, _) = student_who_passed("CS100")
    expect audit_of(ann).lines() == [
      `quant has [], lacks {"courses":1} of ["MATH100"]`,
      `cs100 has [CS100], lacks {"courses":0} of []`,
    ]

    expect ann.client.get("/catalogs/2025/programs/BS-CS").json_at("requirements")
      == "[{quant},{cs100}]"

    complete(ann, "2026SP", "MATH100")
    expect audit_of(ann).is_complete
  })
}

test "a requirement that needs all of its courses is filled before a choice" {
  with_server(() => {
    humanities = listing("humanities", :credits(6), ["HUM100", "HUM101", "HUM102"])

    // A course that's listed twice is still one course.
    listed: List<Str> = each(["CS100", "HUM100"], ["CS100", "HUM100", "CS100"])
    core = listing("core", :courses(2), listed)
    university.set_up(offered)
    set_program([humanities, core])
    (ann, _) = student_who_passed("HUM100 HUM101")
    expect audit_of(ann).lines() == [
      `humanities has [HUM101], lacks {"credits":3.00} of ["HUM102"]`,
      `core has [HUM100], lacks {"courses":1} of ["CS100"]`,
    ]
  })
}

test "a required course that's waived is free for a choice" {
  with_server(() => {
    university.set_up(offered)
    set_program([quant, cs100])
    (ann, ada) = student_who_passed("CS100")
    waive(ada, ann, "cs100")
    expect audit_of(ann).lines()[0] == `quant has [CS100], lacks {"courses":0} of []`
    expect audit_of(ann).is_complete
  })
}

test "a required course goes to a choice only once it has expired" {
  with_server(() => {
    recent = listing("cs100", :courses(1), ["CS100"], years: 1)
    university.set_up(offered)
    set_program([quant, recent])
    (ann, _) = student_who_passed("CS100")
    last_good_day = audit_of(ann, on: "2026-12-15")
    expect last_good_day.progress_holds_until == "2026-12-15"
    expect last_good_day.lines() == [
      `quant has [], lacks {"courses":1} of ["MATH100"]`,
      `cs100 has [CS100], lacks {"courses":0} of []`,
    ]

    next_day = audit_of(ann, on: "2026-12-16")
    expect next_day.requirements[1].expired[0].course == "CS100"
    expect next_day.lines() == [
      `quant has [CS100], lacks {"courses":0} of []`,
      `cs100 has [], lacks {"courses":1} of ["CS100"]`,
    ]
  })
}

test "a required course fills its own requirement under a new number" {
  with_server(() => {
    university.set_up(offered)
    set_program([quant, cs100])
    (ann, _) = student_who_passed("")
    renumber("CS100", "CS110")
    complete(ann, "2026FA", "CS110")
    expect audit_of(ann).lines() == [
      `quant has [], lacks {"courses":1} of ["MATH100"]`,
      `cs100 has [CS110], lacks {"courses":0} of []`,
    ]
  })
}

test "requirements that leave no choice are filled in the order listed" {
  with_server(() => {
    first = listing("first", :credits(3), ["CS100"])
    second = listing("second", :courses(1), ["CS100"])
    university.set_up(offered)
    set_program([quant, first, second])
    (ann, _) = student_who_passed("CS100")
    expect audit_of(ann).lines() == [
      `quant has [], lacks {"courses":1} of ["MATH100"]`,
      `first has [CS100], lacks {"credits":0.00} of []`,
      `second has [], lacks {"courses":1} of []`,
    ]
  })
}

test "a list in credits is a choice, even if it needs all of its courses" {
  with_server(() => {
    wide = listing("wide", :courses(1), ["CS100", "MATH100", "HUM100"])
    pair = listing("pair", :credits(6), ["CS100", "HUM101"])
    university.set_up(offered)
    set_program([wide, pair])
    (ann, _) = student_who_passed("CS100")
    expect audit_of(ann).lines() == [
      `wide has [CS100], lacks {"courses":0} of []`,
      `pair has [], lacks {"credits":6.00} of ["HUM101"]`,
    ]
  })
}
