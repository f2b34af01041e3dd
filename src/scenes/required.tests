// A required course is kept for itself, and doesn't count as one that it leads to one way.
import keys { KeyChecks }
import server/scenarios
import ../main { registrar, test_keys, with_server }
import ../programs { electives, listing, only }
import ./replies { audit_of }
import ./university { complete, renumber, set_program, student_who_passed, waive }

with scenarios, Keys, KeyChecks = test_keys()

const science: Text = listing("science", :courses(1), ["SCI", "BIO"])
const lower: Text = listing("lower", :courses(2), ["INTRO", "LOGIC"])

test "two required courses both count, though each counts as one that an elective lists" {
  with_server(() => {
    university.set_up_sciences()
    set_program([only("PHYS"), only("CHEM"), science])
    (ann, _) = student_who_passed("PHYS CHEM")
    expect audit_of(ann).lines() == [
      `phys has [PHYS], lacks {"courses":0} of []`,
      `chem has [CHEM], lacks {"courses":0} of []`,
      `science has [], lacks {"courses":1} of ["SCI","BIO"]`,
    ]

    complete(ann, "2026SP", "BIO")
    expect audit_of(ann).is_complete
  })
}

test "a course whose requirement is waived counts as what it leads to" {
  with_server(() => {
    university.set_up_sciences()
    set_program([only("PHYS"), only("CHEM"), science])
    (ann, ada) = student_who_passed("PHYS CHEM")
    waive(ada, ann, "phys")
    audit = audit_of(ann)
    expect audit.lines() == [
      `phys has [], lacks {"courses":0} of []`,
      `chem has [CHEM], lacks {"courses":0} of []`,
      `science has [PHYS], lacks {"courses":0} of []`,
    ]

    expect audit.requirements[2].courses[0].counts_as == "SCI"
    expect audit.is_complete
  })
}

test "a required course doesn't stand in for one that it leads to one way" {
  with_server(() => {
    advanced: Str = each("ADV", "HON")
    university.set_up_levels()
    set_program([lower, only("ADV")])
    (ann, _) = student_who_passed(advanced)
    adv = "adv has [{advanced}], " + `lacks {"courses":0} of []`
    expect audit_of(ann).lines() == [`lower has [], lacks {"courses":2} of ["INTRO","LOGIC"]`, adv]

    complete(ann, "2026SP", "INTRO")
    expect audit_of(ann).lines() == [`lower has [INTRO], lacks {"courses":1} of ["LOGIC"]`, adv]

    complete(ann, "2026SP", "LOGIC")
    expect audit_of(ann).is_complete
  })
}

test "a chain back of any dates, through courses that weren't taken, makes it two ways" {
  with_server(() => {
    choice = listing("choice", :courses(1), ["INTRO", "LOGIC"])
    recent = listing("adv", :courses(1), ["ADV"], years: 1)
    university.set_up_levels()
    set_program([choice, recent])
    (ann, _) = student_who_passed("ADV")

    // ADV has expired where it's required, and still doesn't count as INTRO.
    expect audit_of(ann).lines()[0] == `choice has [], lacks {"courses":1} of ["INTRO","LOGIC"]`

    long_ago = `{"course":"INTRO","counts_as":"HON","taken_until":"1999-12-31"}`
    expect registrar().post("/equivalences", long_ago).status() == 201
    expect audit_of(ann).lines()[0] == `choice has [ADV], lacks {"courses":0} of []`
  })
}

test "a required course that's taken again after it's renumbered still counts once" {
  with_server(() => {
    university.set_up_levels()
    set_program([only("INTRO"), only("ADV2"), electives(3)])
    (ann, _) = student_who_passed("INTRO ADV")
    renumber("ADV", "ADV2")
    complete(ann, "2026FA", "ADV2")

    audit = audit_of(ann)
    (spare, held) = if audit.unused_codes() == "ADV" { ("ADV", "ADV2") } else { ("ADV2", "ADV") }
    expect audit.unused_codes() == spare
    expect audit.lines() == [
      `intro has [INTRO], lacks {"courses":0} of []`,
      "adv2 has [{held}], " + `lacks {"courses":0} of []`,
      `free has [], lacks {"credits":3.00} of any course`,
    ]
  })
}
