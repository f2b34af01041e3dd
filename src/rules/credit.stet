// What a course is worth, and when it gets too old to count.
import json { Json }
import sql { Row }
import time { Date }
import ./days { Day }

pub type Credits = Decimal(2)

// From `effective_on` until the course's next such change, it's worth `credits`.
pub data CreditChange is Json, Row { effective_on: Day, credits: Credits }

// Returns none if the course had no credits yet. The history may be in any order.
pub fn credits_in_term(history: [CreditChange], term_starts_on: Day) -> Credits? {
  claim (result is none) == every change in history { change.effective_on > term_starts_on }

  claim if result is some(credits) {
    any latest in history {
      latest.credits == credits
        and latest.effective_on <= term_starts_on
        and every other in history {
          other.effective_on <= latest.effective_on or other.effective_on > term_starts_on
        }
    }
  }

  in_force = history.filter(change => change.effective_on <= term_starts_on)
  in_force.max_by(change => change.effective_on)?.credits
}

pub type Years = Int where 1 <= it <= 100

// For claims. The number of the same date that many years later, where February 29 may become the
// 28th. Dates stop at the year 9999, which is far beyond any that's accepted.
pub spec fn anniversary(day: Day, years: Years) -> Int {
  opaque

  date = time.date_of_epoch_day(Int(day))
  year = min(date.year + years, 9999)
  time.epoch_day(Date {
    year,
    month: date.month,
    day: min(date.day, time.month_length(year, date.month)),
  })
}

// The last day on which a course counts toward a requirement that limits its age.
pub fn last_day_of_credit(term_ends_on: Day, max_age: Years) -> Day {
  claim Int(result) == anniversary(term_ends_on, max_age)

  Day.of_date(
    term_ends_on.date().plus_months(12 * max_age) else panic("a day is before the year 3000")
  )
}
