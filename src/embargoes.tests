test "the wordings of an embargo" {
  expect parse(
    each("12 months", "P12M", "12-month embargo", "Most recent 12 month(s) not available.")
  ) == :months(12)
  expect parse(each("1 year", "p1y")) == :years(1)
  expect parse(each("90 days", "P90D")) == :days(90)
  expect parse("3-year moving wall") == :moving_wall(3)
}

test "other wordings aren't guessed at" {
  text = each(
    "",
    "P",
    "Pé",
    "12",
    "-1 year",
    "1.5 years",
    "3-5 years",
    "R2Y",
    "R10Y;P30D",
    "most recent 2 years available",
    "6 month moving wall",
    "99999999999999999999 days",
  )
  expect parse(text) is none
}

fn last_allowed(embargo: Embargo, today: Str) -> Month {
  embargo.last_allowed_month(Date.parse(today) else panic("not a date"))
}

test "a month is allowed once all of it is older than the embargo" {
  year = each(Embargo.years(1), Embargo.months(12), Embargo.days(365))
  expect last_allowed(year, "2027-01-01") == points.month_of(2025, 12)
  expect last_allowed(year, "2027-01-31") == points.month_of(2025, 12)
  expect last_allowed(year, "2027-02-01") == points.month_of(2026, 1)
}

test "a moving wall stays put all year" {
  expect last_allowed(:moving_wall(3), each("2027-01-01", "2027-12-31"))
    == points.month_of(2023, 12)
}

test "an embargo that's longer than the calendar allows nothing" {
  expect last_allowed(each(Embargo.days(4_000_000_000), Embargo.years(4_000_000_000)), "2027-01-08")
    < 0
}

test "the last day of an allowed month is past the embargo" (today: Date, days: u16) {
  month = Embargo.days(days).last_allowed_month(today)
  if month < 0 { return }
  last_day = time.YearMonth { year: month / 12, month: month % 12 + 1 }.last_day()
  expect time.days_between(last_day, today) > days
}

// This counts back with std's calendar, which neither the claims nor the code do for months.
fn first_withheld_day(embargo: Embargo, today: Date) -> Date? {
  match embargo {
    :days(count) => today.plus_days(-Int(count))
    :months(count) => today.plus_months(-Int(count))
    :years(count) => today.plus_months(-12 * Int(count))
    :moving_wall(count) => Date.of(Int(today.year) - Int(count), 1, 1)
  }
}

test "an embargo of any kind begins in the month after its last allowed one" (
  today: Date,
  count: u16,
) {
  for embargo in [Embargo.days(count), :months(count), :years(count), :moving_wall(count)] {
    month = embargo.last_allowed_month(today)
    match first_withheld_day(embargo, today) {
      some(day) => expect day.year_month()
        == time.YearMonth { year: (month + 1) / 12, month: (month + 1) % 12 + 1 }
      none => expect month < 0
    }
  }
}

test "the last month that's partly allowed has the day before the embargo" (
  today: Date,
  count: u16,
) {
  for embargo in [Embargo.days(count), :months(count), :years(count), :moving_wall(count)] {
    month = embargo.last_partly_allowed_month(today)
    first_withheld = first_withheld_day(embargo, today) else Date { year: 0, month: 1, day: 1 }
    match first_withheld.plus_days(-1) {
      some(day) => expect month == points.month_of(day.year, day.month)
      none => expect month < 0
    }
  }
}

test "a short month isn't allowed early" {
  expect last_allowed(:months(1), "2027-03-31") == points.month_of(2027, 1)
  expect last_allowed(:years(1), "2028-02-29") == points.month_of(2027, 1)
  expect last_allowed(:years(1), "2028-03-01") == points.month_of(2027, 2)
}
