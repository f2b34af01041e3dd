// The terms and courses that a student means to take.
import sql { Row }
import ./days { Day }

// A term of a student's plan, with its first and last days. Its courses are as they were put.
pub data PlannedTerm is Row { code: Text, starts_on: Day, ends_on: Day, courses: List<Text> }
