// Answers that may surprise a registrar, and the ways around them. README.md lists these as limits.
import json
import keys { KeyChecks }
import server/scenarios
import ../exceptions
import ../main { add_person, registrar, test_keys, with_server }
import ../programs { electives, listing, only }
import ../students
import ./replies { ask_audit, audit_of, report_of, total_of, usual_day }
import ./university { renumber, set_program, student_who_passed, waive }

with scenarios, Keys, KeyChecks = test_keys()

// P and Q are merged into S.
fn set_up_merge() {
  university.set_up("P Q S")
  for part in ["P", "Q"] { renumber(part, "S") }
}

test "a repeatable course meets a need for a whole list, until a PUT leaves out that it repeats" {
  with_server(() => {
    university.set_up("BAND X")
    university.make_repeatable("BAND")
    set_program([listing("both", :courses(2), ["BAND", "X"])])
    (ann, _) = student_who_passed("BAND / BAND")
    expect report_of(ann).outcome() == "earns 6.00, done"

    expect registrar().put("/courses/BAND", `{"title":"Band"}`).status() == 204
    expect total_of(ann) == "3.00" and audit_of(ann).unused_codes() == "BAND"
    expect audit_of(ann).lines() == [`both has [BAND], lacks {"courses":1} of ["X"]`]
  })
}

test "only one part of a merge counts where the whole is listed, and the whole fills only one" {
  with_server(() => {
    set_up_merge()
    set_program([only("S"), electives(3)])
    (with_parts, _) = student_who_passed("P / Q")
    expect report_of(with_parts).outcome() == "earns 6.00, free lacks 3.00"
    expect audit_of(with_parts).unused.size == 1

    set_program([only("P"), only("Q")], program: "BA-PARTS")
    (with_whole, adviser) = student_who_passed("/ / S")
    expect students.put(with_whole.id, adviser.id, "BA-PARTS").status() == 204
    expect audit_of(with_whole).lines()[1] == `q has [], lacks {"courses":1} of []`

    waive(adviser, with_whole, "q")
    expect audit_of(with_whole).is_complete
  })
}

test "the parts of a merge earn once with an extra equivalence, or once it's split back" {
  with_server(() => {
    set_up_merge()
    set_program([only("P"), only("Q")])
    (ann, _) = student_who_passed("P / Q")

    body = json.object().put("course", "P").put("counts_as", each("S", "Q")).finish()
    extra = registrar().post("/equivalences", body).int_at("id")
    expect total_of(ann) == "3.00" and audit_of(ann).unused.size == 1
    expect audit_of(ann).lines()[1] == `q has [], lacks {"courses":1} of []`

    expect registrar().delete("/equivalences/{extra}").status() == 204
    expect report_of(ann).outcome() == "earns 6.00, done"

    for part in ["P", "Q"] { renumber("S", part, from: "2027-08-01") }
    expect total_of(ann) == "3.00" and audit_of(ann).unused.size == 1
    expect audit_of(ann).lines()[1] == `q has [], lacks {"courses":1} of []`
  })
}

test "a waiver can open another requirement" {
  with_server(() => {
    university.set_up_sciences()
    recent = listing("recent", :courses(2), ["PHYS", "CHEM"], years: 1)
    set_program([recent, listing("science", :courses(1), ["SCI", "BIO"]), electives(6)])
    (ann, ada) = student_who_passed("PHYS CHEM / BIO")
    expect report_of(ann).outcome() == "earns 9.00, recent lacks 2"

    waive(ada, ann, "recent")
    expect report_of(ann).outcome() == "earns 9.00, free lacks 3.00"
    expect audit_of(ann).unused.size == 1
  })
}

test "a list of one course's old and new numbers is a choice" {
  with_server(() => {
    university.set_up("P Q X")
    renumber("P", "Q")
    first = listing("first", :courses(1), ["X", "P"])
    set_program([first, listing("second", :courses(1), ["P", "Q"])])
    (ann, _) = student_who_passed("P")
    expect audit_of(ann).lines()
      == [`first has [P], lacks {"courses":0} of []`, `second has [], lacks {"courses":1} of []`]

    set_program([first, listing("second", :courses(1), ["Q"])])
    expect audit_of(ann).lines()
      == [`first has [], lacks {"courses":1} of ["X"]`, `second has [P], lacks {"courses":0} of []`]
  })
}

test "a PUT of a student clears their adviser, and an exception waits in its own program" {
  with_server(() => {
    university.set_up("P")
    for program in ["BS-CS", "BA-ART"] { set_program([only("P")], program: program) }
    (ann, ada) = student_who_passed("")
    waiver = exceptions.send(ada.client, ann.id, 2025, "p", exceptions.waiver).int_at("id")

    path = "/students/{ann.id}"
    expect registrar().put(path, `{"program":"BA-ART"}`).status() == 204
    expect audit_of(ann).lacking() == ["p lacks 1"]
    expect ada.client.get("{path}/audit?on={usual_day}").status() == 404

    bea = add_person("bea", "adviser")
    expect students.put(ann.id, bea.id).status() == 204
    expect audit_of(ann).is_complete
    expect bea.client.get("{path}/exceptions").int_at("items.0.approved_by") == ada.id
    expect bea.client.delete("{path}/exceptions/{waiver}").status() == 204
  })
}

test "a program can be impossible or be deleted, and an unknown query is ignored" {
  with_server(() => {
    university.set_up("P Q")
    set_program([listing("three", :courses(3), ["P", "Q"])])
    (ann, _) = student_who_passed("P / Q")
    expect audit_of(ann).lines() == [`three has [P,Q], lacks {"courses":1} of []`]
    expect ann.client.get("/students/{ann.id}/audit?on={usual_day}&date=2025-01-01").body
      == ask_audit(ann).body

    expect registrar().delete("/catalogs/2025/programs/BS-CS").status() == 204
    report = report_of(ann)
    expect report.available.is_empty() and total_of(ann) == "6.00"
    expect report.unavailable.text() == `[{"catalog":2025,"reason":"program_not_offered"}]`
  })
}
