import ./days { day }
import ./requirement { approved, completed, needing }

pub fn transcript(
  take completions: List<Completion>,
  take exceptions: List<Exception> = [],
) -> Transcript {
  Transcript { completions, exceptions, repeatable: Set() }
}

fn placed(requirements: [Requirement], student: Transcript) -> List<Int?> {
  placement = place(requirements, student, day("2027-03-01"))
  student.completions.map(completion => placement.requirement_of.get(completion.id))
}

test "a retaken course is placed once, by its attempt with the most credits" {
  student = transcript([completed(1, ["A"], credits: 3), completed(2, ["A"], credits: 4)])
  expect placed([needing("x", :credits(8)), needing("y", :courses(1))], student) == [none, some(0)]
}

test "a waived requirement leaves its course for another" {
  requirements = [needing("x", :courses(1), ["A"]), needing("y", :credits(3))]
  expect placed(requirements, transcript([completed(1, ["A"])], [approved(:waiver, "x")]))
    == [some(1)]
}

test "expired credit goes where age doesn't matter" {
  requirements = [needing("x", :courses(1), ["A"], years: 1), needing("y", :credits(3))]
  expect placed(requirements, transcript([completed(1, ["A"], "2026-03-01")])) == [some(0)]
  expect placed(requirements, transcript([completed(1, ["A"], "2026-02-28")])) == [some(1)]
}

test "the newest course goes where age matters" {
  requirements = [needing("x", :courses(1), years: 5), needing("y", :courses(2))]
  student = transcript([
    completed(1, ["A"], "2023-05-15"),
    completed(2, ["B"], "2026-05-15"),
    completed(3, ["C"], "2024-05-15"),
  ])

  expect placed(requirements, student) == [some(1), some(0), some(1)]
}
