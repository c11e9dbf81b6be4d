// The calendar that the budget and the exchange rates are written in.
import time

pub data Quarter { year: time.Year, number: QuarterNumber }
pub type QuarterNumber = Int where 1 <= it <= 4

pub Quarter is Ordered

pub Quarter is Shown, FromText {
  misfit = "must be a quarter, such as 2026-Q1"

  fn text(self) -> Text { "{@year.zero_pad(4)}-Q{@number}" }

  fn read(text: Str) -> Quarter? {
    (year, some(number)) = text.cut_text("-Q") else return none
    if year.size != 4 or number.size != 1 { return none }
    Quarter {
      year: try time.Year.of(try year.parse_digits(10)),
      number: try QuarterNumber.of(try number.parse_digits(10)),
    }
  }
}

pub fn Quarter.containing(date: time.Date) -> Quarter {
  claim result.year == date.year and 3 * result.number - 2 <= date.month <= 3 * result.number

  Quarter { year: date.year, number: (date.month + 2) / 3 }
}

// A time that an exchange rate is given for.
pub type Period = day(time.Date) | month(time.YearMonth) | quarter(Quarter)

pub Period is Shown, FromText {
  misfit = "must be a quarter, a month or a day, such as 2026-Q1, 2026-03 or 2026-03-31"

  fn text(self) -> Text {
    match self {
      :day(date) => "{date}"
      :month(month) => "{month}"
      :quarter(quarter) => "{quarter}"
    }
  }

  fn read(text: Str) -> Period? {
    if time.Date.read(text) is some(date) { return :day(date) }
    if time.YearMonth.read(text) is some(month) { return :month(month) }
    :quarter(try Quarter.read(text))
  }
}

test "a period reads back as it's written" (period: Period) {
  expect Period.read("{period}") == period
}

test "a quarter reads back as it's written" (quarter: Quarter) {
  expect Quarter.read("{quarter}") == quarter
}

test "other spellings of a quarter are refused" {
  expect Quarter.read(each("", "2026", "2026-Q0", "2026-Q5", "26-Q1", "2026-Q01", "Q1-2026"))
    is none
}
