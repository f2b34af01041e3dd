data Course is Json { id: CompletionId, course: Text }

test "a recorded course shows its id, and a planned one shows only that it's planned" {
  expect json.encode(Course { id: recorded(7), course: "A" }) == `{"id":7,"course":"A"}`
  expect json.encode(Course { id: planned(7), course: "A" }) == `{"is_planned":true,"course":"A"}`
  expect recorded(7) != planned(7) and planned(7) != planned(8)
}
