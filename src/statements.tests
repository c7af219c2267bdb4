fn reading(statement: Str) -> Text { parse(statement).map(run => "{run}").join("; ") }

test "the usual ways to write a range all mean the same" {
  statement = each(
    "v.1(1950)-v.20(1969)",
    "v.1-20 (1950-1969)",
    "V.1-V.20(1950-1969)",
    "1(1950)-20(1969)",
    " Vol. 1 (1950) to vol. 20 (1969). ",
    "volumes 1–20 (1950–1969)//",
  )
  expect reading(statement) == "v.1 (1950) to v.20 (1969)"
}

test "a run can be open" {
  expect reading(each("v.3(1952)-", "v.3- (1952-)", "v.3 (1952) to present")) == "v.3 (1952) onward"
  expect reading(each("1997-", "1997-present", "(1997- )")) == "1997 onward"
}

test "commas and semicolons separate runs" {
  expect reading("v.1-5,7,9-10; v.12-") == "v.1 to v.5; v.7; v.9 to v.10; v.12 onward"
  expect reading("1950-1955, 1957") == "1950 to 1955; 1957"
}

test "one closing comma or semicolon is ignored" {
  statement = each("v.5", "v.1-5, 7", "v.5:no.2", "1950:Mar.", "v.1-5//", "1997-present", "(1997-)")
  expect parse(statement + each(",", ";", " , ")) == parse(statement)
}

test "a closing comma or semicolon isn't ignored after a dash, or after another" {
  statement =
    each("v.1-", "v.1(1950)- ", "v.1:no.2–", "1997-", "v.1 to", "v.1,", "v.1;", "v.1,.", "")
  expect parse(statement + each(",", ";")) fails :wording
}

test "issues" {
  expect reading(each("v.5:no.1-3(1954)", "v.5, no.1-no.3 (1954)", "5:1-3 (1954)"))
    == "v.5 no.1 (1954) to v.5 no.3 (1954)"
  expect reading("v.1:no.2(1950:Feb.)-v.3:no.4(1952:Sept./Oct.)")
    == "v.1 no.2 (February 1950) to v.3 no.4 (September 1952/October 1952)"
  expect reading("v.1-5:no.2,v.5:no.4-v.9") == "v.1 to v.5 no.2; v.5 no.4 to v.9"
}

test "dates" {
  expect reading("Mar. 1997-2003:June") == "March 1997 to June 2003"
  expect reading("v.1(1999/00)-v.2(2000/2001)") == "v.1 (1999/2000) to v.2 (2000/2001)"
  expect reading("v.1-v.20 (1969)") == "v.1 to v.20 (1969)"
  expect reading("v.1001-1200") == "v.1001 to v.1200"
}

test "the last issue's month isn't given to the first" {
  expect reading(each("v.5:no.1-v.5:no.12 (1954:Dec.)", "v.5:no.1-12 (Dec. 1954)"))
    == "v.5 no.1 to v.5 no.12 (December 1954)"
}

test "a volume that ends at a month isn't taken to be whole" {
  expect parse("v.1(1950)-v.5(1954:June)") fails :ambiguous
}

test "a statement with anything unknown in it is refused whole" {
  statement = each(
    "",
    "Current issues only",
    "v.1-10, lacks v.3",
    "v.1-10 (incomplete)",
    "[v.1-10]",
    "n.s. v.1-4",
    "no.1-50",
    "195?-1960",
    "1950-69",
    "v.1-5,,",
    "v.1-, v.5",
    "v.1(1950",
    "v.2(1951:spring)",
    "v.1-5, 1950-1959",
    "1950-1955, 57",
    "v.1:no.0",
    "v.99999999999999999999",
    "v.1-//",
    "v.1:pt.2",
  )
  expect parse(statement) fails :wording
}

test "a statement with two readings is refused" {
  statement = each(
    "v.5:no.1,3",
    "v.1-5,7-10 (1950-1959)",
    "v.1:no.2(1950)-20(1969)",
    "v.5:no.1-6, no.9",
    "v.1-5 (1950-)",
    "v.1- (1950-1960)",
    "1950/51-1960",
    "v.1(1950/55)",
    "v.1(1950-1951)-v.5(1955)",
  )
  expect parse(statement) fails :ambiguous
}

test "a year isn't taken for a volume or an issue" {
  expect parse(each("v.1(1950)-1969", "v.1-1969", "v.1:1950-v.5:1954")) fails :ambiguous
  expect reading("v.2010-v.2015") == "v.2010 to v.2015"
}

test "a volume isn't taken for an issue" {
  expect parse("v.1:no.2-20 (1950-1969)") fails :ambiguous
  expect reading("v.1:no.2-20 (1950-1951)") == "v.1 no.2 (1950) to v.1 no.20 (1951)"
  expect reading("v.1:no.2-no.20 (1950-1953)") == "v.1 no.2 (1950) to v.1 no.20 (1953)"
}

test "a range that runs backwards is refused" {
  expect parse(
    each("v.9-3", "1960-1950", "v.1(1960)-v.5(1950)", "v.5:no.4-2", "1950:Dec./Jan.")
  ) fails :backwards
}

const pieces = [
  "v.", "no.", "1", "12", "0", "1950", "2999", "(", ")", "-", ",", ":", "/", " ", "jan.", "present",
  "é",
]

test "any text is either refused or read as runs that go forwards" (choices: List<u8>) {
  statement = choices.map(choice => pieces[Int(choice) % pieces.size]).join("")
  found = parse(statement) catch _ { return }
  expect not found.is_empty() and found.all(run => not run.is_backwards())
}

// A range is written with these words for its ends: the first's volume, number, year and month are
// V1, N1, Y1 and M1, and the last's are V2, N2, Y2 and M2.
table Form            | closed: Str                     | open: Str             | single: Str {
  volumes             | "v.V1-v.V2"                     | "v.V1-"               | "v.V1"
  short_volumes       | "Vols. V1–V2"                   | "Vol. V1 to present"  | "Vol. V1"
  bare_volumes        | "V1-V2"                         | "V1-"                 | "V1"
  dated_volumes       | "v.V1(Y1)-v.V2(Y2)"             | "v.V1(Y1)-"           | "v.V1(Y1)"
  bare_dated_volumes  | "V1(Y1)-V2(Y2)"                 | "V1(Y1)-"             | "V1(Y1)"
  years_at_end        | "v.V1-V2 (Y1-Y2)"               | "v.V1- (Y1-)"         | "v.V1 (Y1)"
  issues              | "v.V1:no.N1-v.V2:no.N2"         | "v.V1:no.N1-"         | "v.V1:no.N1"
  issues_after_commas | "v.V1, no.N1 to v.V2, no.N2"    | "v.V1, no.N1-"        | "v.V1, no.N1"
  dated_issues        | "v.V1:N1(Y1:M1)-v.V2:N2(Y2:M2)" | "v.V1 no.N1 (M1 Y1)-" | "v.V1:N1(M1 Y1)"
  years               | "Y1-Y2"                         | "Y1-present"          | "Y1"
  months              | "M1 Y1-Y2:M2"                   | "Y1:M1-"              | "M1 Y1"
}

type Step = Int where 0 <= it <= 30

// Returns the point for a month since January 1950, of a monthly with a volume a year.
fn Form.point(self, position: Int) -> Point {
  (volume, number, year) = (position / 12 + 1, position % 12 + 1, 1950 + position / 12)
  numbering = Numbering { volume, issue: if @open.contains("N1") { number } else { none } }
  period = Period.of(year, if @open.contains("M1") { number } else { none })
  Point {
    numbering: if @open.contains("V1") { numbering } else { none },
    period: if @open.contains("Y1") { period } else { none },
  }
}

fn filled_in(pattern: Str, end: Int, position: Int) -> Text {
  pattern
    .replace("V{end}", "{position / 12 + 1}")
    .replace("N{end}", "{position % 12 + 1}")
    .replace("Y{end}", "{1950 + position / 12}")
    .replace("M{end}", time.month_names[position % 12])
}

table Separator | text: Str {
  comma         | ","
  spaced_comma  | ", "
  semicolon     | "; "
}

data Range { skipped: Step, length: Step?, separator: Separator }
type Ranges = List<Range> where 1 <= it.size <= 6

test "a statement is read as just the runs that were written" (ranges: Ranges, ends_open: Bool) {
  for form in Form.all {
    var statement = "", written = List<Run>(), position = 0
    for index, range in ranges {
      start = position + range.skipped
      position = start + (range.length else 0)
      is_open = ends_open and index == ranges.size - 1
      pattern = if is_open {
        form.open
      } else if range.length is none {
        form.single
      } else {
        form.closed
      }

      if index > 0 { statement.add(range.separator.text) }
      statement.add(filled_in(filled_in(pattern, 1, start), 2, position))
      written.push(Run {
        first: form.point(start),
        last: if is_open { none } else { form.point(position) },
      })
    }

    expect parse(statement) == written
    if not ends_open {
      expect parse(statement + ranges[0].separator.text) == written
    }
  }
}

// A cataloger may date either end, both or neither, and write each in its own way.
test "however a range is written, neither end gets a date that isn't its own" (
  start: Step,
  length: Step,
) {
  end = start + length
  first_dates = ["", "(Y1)", "(Y1:M1)"]
  last_dates = ["", "(Y2)", "(Y2:M2)", "(Y1-Y2)", "(Y1:M1-Y2:M2)"]
  firsts = ["v.V1", "v.V1:no.N1"].flat_map(numbers => first_dates.map(date => "{numbers}{date}"))
  lasts = ["v.V2", "v.V2:no.N2"].flat_map(numbers => last_dates.map(date => "{numbers}{date}"))
  for pattern in firsts.flat_map(first => lasts.map(last => "{first}-{last}")) {
    found = parse(filled_in(filled_in(pattern, 1, start), 2, end)) catch :ambiguous { continue }
    for (period, position) in [(found[0].first.period, start), (found[0].last?.period, end)] {
      if period is some(given) { expect given.first <= 1950 * 12 + position <= given.last }
    }
  }
}

const items = [
  "v.1", "3", "v.4-6", "8-9", "v.7:no.2", "no.5", "v.9:no.1-3", "v.12(1961)", "1970", "Mar. 1980",
]

// Only in "v.5, no.2" does a comma not end a run.
test "whatever is listed, no comma or semicolon is swallowed" {
  for a in items {
    for b in items {
      for c in items {
        for separator in Separator.all {
          found = parse([a, b, c].join(separator.text)) catch _ { continue }
          issues_of_volumes = if separator is :semicolon {
            0
          } else {
            [b, c].count(item => item == "no.5")
          }

          expect found.size == 3 - issues_of_volumes
        }
      }
    }
  }
}

type Thousands = Int where 1 <= it <= 9
type Units = Int where 0 <= it <= 999

test "a number that's written with a comma is never taken for just its two parts" (
  thousands: Thousands,
  units: Units,
) {
  number = "{thousands},{units.zero_pad(3)}"
  for form in ["v.#", "#-", "v.1-#", "v.900-#", "v.#-#", "v.1; #(1990)", "v.1-5,#", "v.2:no.1-#"] {
    expect parse(form.replace("#", number)) fails :ambiguous
  }
}

test "any other two numbers with a comma between them are two volumes" {
  (first, second) = (each(1, 9, 10, 98, 100), each(9, 99, 100, 999, 1000))
  separator = each(",", ", ", " ,", ";")
  if first < 10 and separator == "," and 100 <= second <= 999 { return }
  expect reading("v.{first}{separator}{second}") == "v.{first}; v.{second}"
}
