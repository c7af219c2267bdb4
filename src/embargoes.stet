// Online access that leaves out the most recent issues. An embargo withholds those, and allows the
// rest. They aren't called closed and open, since an open run is one with no end.
import time { Date }
import ./points { Month }

// An embargo rolls forward each day, but a moving wall only moves on January 1.
pub type Embargo = days(u32) | months(u32) | years(u32) | moving_wall(u32)

// Whether an issue that came out on a given day is still withheld. Claims judge an embargo by this,
// so it works in days of the calendar, and shares nothing with `last_allowed_month`.
spec fn Embargo.withholds(self, published: Date, today: Date) -> Bool {
  match self {
    :days(count) => time.days_between(published, today) <= count
    :months(count) => is_within_months(published, count, today)
    :years(count) => is_within_months(published, 12 * count, today)
    :moving_wall(years) => today.year - published.year <= years
  }
}

spec fn is_within_months(published: Date, count: Int, today: Date) -> Bool {
  age = 12 * (today.year - published.year) + today.month - published.month

  // A month before March 31 is the last day of February.
  same_day = min(Int(today.day), time.month_length(published.year, published.month))
  age < count or (age == count and published.day >= same_day)
}

spec fn is_in_month(day: Date, month: Int) -> Bool {
  day.year == month / 12 and day.month == month % 12 + 1
}

// Whether every day of a month is past the embargo.
pub spec fn Embargo.allows(self, month: Int, today: Date) -> Bool {
  every day: Date {
    if is_in_month(day, month) { not @withholds(day, today) }
  }
}

// Whether every day of a month, and of all those after it, is still under the embargo.
pub spec fn Embargo.withholds_all_from(self, month: Int, today: Date) -> Bool {
  every day: Date {
    if 12 * day.year + day.month - 1 >= month { @withholds(day, today) }
  }
}

proof fn days_count_in_calendar_order() {
  claim every day: Date {
    time.epoch_day(day) >= time.epoch_day(Date { year: 0, month: 1, day: 1 })
  }

  claim every a: Date {
    every b: Date {
      if 12 * a.year + a.month < 12 * b.year + b.month { time.epoch_day(a) < time.epoch_day(b) }
    }
  }
}

// Returns the last month whose issues are all allowed, whichever day they came out.
pub fn Embargo.last_allowed_month(self, today: Date) -> Month {
  claim result < points.month_of(today.year, today.month)

  // No month is allowed early, and none is withheld for longer than it has to.
  claim every month in 0..10_000 * 12 { @allows(month, today) == (month <= result) } by {
    spec last_day = time.YearMonth { year: month / 12, month: month % 12 + 1 }.last_day()
    prove is_in_month(last_day, month)
    prove if month > result { @withholds(last_day, today) }
  }

  this_month = points.month_of(today.year, today.month)
  first_withheld_month = match self {
    :months(count) => this_month - Int(count)
    :years(count) => this_month - 12 * Int(count)
    :moving_wall(years) => points.month_of(today.year, 1) - 12 * Int(years)
    :days(count) => {
      proof days_count_in_calendar_order()
      proof time.date_round_trip_from_day(time.epoch_day(today) - count)
      day = today.plus_days(-Int(count)) else return -1  // It withholds the whole calendar.
      points.month_of(day.year, day.month)
    }
  }

  first_withheld_month - 1
}

// Returns the last month that has a day past the embargo.
pub fn Embargo.last_partly_allowed_month(self, today: Date) -> Month {
  claim @withholds_all_from(result + 1, today)

  begins_with_a_month = match self {
    :months(_) | :years(_) => today.day == 1
    :moving_wall(_) => true
    :days(count) => today.plus_days(-Int(count))?.day is none | some(1)
  }

  @last_allowed_month(today) + if begins_with_a_month { 0 } else { 1 }
}

// Returns the same embargo, in a form that "1 year" and "12 months" share.
pub fn Embargo.in_months(self) -> Embargo {
  claim every month: Int {
    every today: Date { result.allows(month, today) == @allows(month, today) }
  }

  :years(count) = self else return self
  :months(u32.of(12 * Int(count)) else return self)
}

fn from_unit(count: u32, unit: Str) -> Embargo? {
  match unit {
    "d" | "day" | "days" => :days(count)
    "m" | "month" | "months" => :months(count)
    "y" | "year" | "years" => :years(count)
    else => none
  }
}

fn parse_length(number: Str, unit: Str) -> Embargo? {
  from_unit(try u32.of(try number.parse_digits(10)), unit)
}

// Only these exact wordings are read, since "most recent 2 years available" means the opposite.
pub fn parse(text: Str) -> Embargo? {
  lower = text.trim().trim_suffix(".").lower_ascii()
  spaced = lower.replace("-year", " year").replace("-month", " month").replace("-day", " day")
  match spaced.words().list() {
    [code] => {  // KBART's form, such as P12M.
      length = try code.strip_prefix("p")
      unit = length.last_bytes(1)
      parse_length(length.trim_suffix(unit), unit)
    }
    [number, unit]
      | [number, unit, "embargo"]
      | ["most", "recent", number, unit, "not", "available"] =>
        parse_length(number, unit.trim_suffix("(s)"))
    [number, "year" | "years", "moving", "wall"] =>
      :moving_wall(try u32.of(try number.parse_digits(10)))
    else => none
  }
}

// Names what's left out, to follow the word "except".
pub Embargo is Shown {
  fn text(self) -> Text {
    match self {
      :days(count) => "the most recent {Int(count).with_noun("day", "days")}"
      :months(count) => "the most recent {Int(count).with_noun("month", "months")}"
      :years(count) => "the most recent {Int(count).with_noun("year", "years")}"
      :moving_wall(0) => "this year"
      :moving_wall(count) => "this year and the {Int(count).with_noun("year", "years")} before"
    }
  }
}
