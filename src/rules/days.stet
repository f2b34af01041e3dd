// Calendar days. They're counted from 1970, so that the rules can compare them and step by one, and
// they're read and written as dates, such as 2027-03-01.
import time { Date }

pub type Day = distinct Int

pub fn Day.of_date(date: Date) -> Day { Day(date.day_number()) }

pub fn Day.date(self) -> Date { Date.from_day_number(Int(self)) }

pub Day is Shown {
  fn text(self) -> Text { "{@date()}" }
}

pub Day is FromText {
  misfit = "must be a date in the years 1900 to 2999"

  fn read(text: Str) -> Day? {
    date = try Date.parse(text)
    if 1900 <= date.year <= 2999 { Day.of_date(date) } else { none }
  }
}
