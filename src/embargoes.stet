// Online access that leaves out the most recent issues.
import time { Date }
import ./points { Month }

// An embargo rolls forward each day, but a moving wall only moves on January 1.
pub type Embargo = days(u32) | months(u32) | years(u32) | moving_wall(u32)

// Returns the last month whose issues are all open, whichever day they came out.
pub fn Embargo.last_open_month(self, today: Date) -> Month {
  claim result < points.month_of(today.year, today.month)

  this_month = points.month_of(today.year, today.month)
  first_closed_month = match self {
    :months(count) => this_month - Int(count)
    :years(count) => this_month - 12 * Int(count)
    :moving_wall(years) => points.month_of(today.year, 1) - 12 * Int(years)
    :days(count) => {
      day = today.plus_days(-Int(count)) else return -1  // The whole calendar is closed.
      points.month_of(day.year, day.month)
    }
  }

  first_closed_month - 1
}

fn from_unit(count: u32, unit: Str) -> Embargo? {
  match unit {
    "d" | "day" | "days" => :days(count)
    "m" | "month" | "months" => :months(count)
    "y" | "year" | "years" => :years(count)
    else => none
  }
}

fn parse_length(number: Str, unit: Str) -> Embargo? {
  from_unit(try u32.of(try number.parse_digits(10)), unit)
}

// Only these exact wordings are read, since "most recent 2 years available" means the opposite.
pub fn parse(text: Str) -> Embargo? {
  lower = text.trim().trim_suffix(".").lower_ascii()
  spaced = lower.replace("-year", " year").replace("-month", " month").replace("-day", " day")
  match spaced.words().list() {
    [code] => {  // KBART's form, such as P12M.
      length = try code.strip_prefix("p")
      unit = length.last_bytes(1)
      parse_length(length.trim_suffix(unit), unit)
    }
    [number, unit]
      | [number, unit, "embargo"]
      | ["most", "recent", number, unit, "not", "available"] =>
        parse_length(number, unit.trim_suffix("(s)"))
    [number, "year" | "years", "moving", "wall"] =>
      :moving_wall(try u32.of(try number.parse_digits(10)))
    else => none
  }
}

// Names what's left out, to follow the word "except".
pub Embargo is Shown {
  fn text(self) -> Text {
    match self {
      :days(count) => "the most recent {Int(count).with_noun("day", "days")}"
      :months(count) => "the most recent {Int(count).with_noun("month", "months")}"
      :years(count) => "the most recent {Int(count).with_noun("year", "years")}"
      :moving_wall(0) => "this year"
      :moving_wall(count) => "this year and the {Int(count).with_noun("year", "years")} before"
    }
  }
}
