// Reads textual holdings, such as "v.1(1950)-v.8(1957), v.11(1960)-". A statement is read whole or
// not at all, since the part that isn't understood may be the one that says "lacks v.3".
import scan { Scanner }
import time
import ./points { IssueNumber, Numbering, Period, Point, Volume }
import ./runs { Run }
import ./words {
  digits, eat_caption, eat_year, issue_captions, letters, starts_with_year, volume_captions,
}

pub table Unreadable | reason: Str {
  wording            | "its wording isn't understood"
  ambiguous          | "it can be read in more than one way"
  backwards          | "a range ends before it starts"
}

fn eat_dash(edit input: Scanner) -> Bool {
  input.eat_token("-") or input.eat_token("–") or input.eat_keyword("to", letters)
}

fn eat_run_separator(edit input: Scanner) -> Bool { input.eat_token(",") or input.eat_token(";") }

fn eat_open_end(edit input: Scanner) -> Bool {
  input.eat_keyword("present", letters) or input.skip_to_token() is none | some(')' | '.')
}

fn read_number(edit input: Scanner) -> Volume {
  number = input.eat_word(digits).to_int() else fail Unreadable.wording
  Volume.of(number) else fail Unreadable.wording
}

fn read_issue(edit input: Scanner) -> IssueNumber {
  IssueNumber.of(read_number(edit input)) else fail Unreadable.wording
}

fn eat_month(edit input: Scanner) -> time.Month? {
  for index, name in time.month_names {
    word = name.lower_ascii()
    if eat_caption(edit input, [word[..], word.first_bytes(3), word.first_bytes(4)]) {
      return index + 1
    }
  }

  none
}

// Reads "1950", "1950/51", "1950/1951", "1950:Mar.", "1950:Mar./Apr." or "Mar. 1950".
fn read_period(edit input: Scanner) -> Period {
  year = eat_year(edit input) else {
    month = eat_month(edit input) else fail Unreadable.wording
    return Period.of(eat_year(edit input) else fail Unreadable.wording, month)
  }

  if input.eat_token(":") { return read_months(edit input, year) }
  if not input.eat_token("/") { return Period.of(year) }

  second = read_number(edit input)
  if second != year + 1 and second != (year + 1) % 100 { fail Unreadable.ambiguous }
  Period { first: points.month_of(year, 1), last: points.month_of(year + 1, 12) }
}

fn read_months(edit input: Scanner, year: time.Year) -> Period {
  first = eat_month(edit input) else fail Unreadable.wording
  if not input.eat_token("/") { return Period.of(year, first) }

  last = eat_month(edit input) else fail Unreadable.wording
  if last < first { fail Unreadable.backwards }
  Period { first: points.month_of(year, first), last: points.month_of(year, last) }
}

// Reads "1950", "1950-1969" or "1950-".
fn read_dates(edit input: Scanner) -> Run {
  first = Point { period: read_period(edit input) }
  if not eat_dash(edit input) { return Run { first, last: first } }
  if eat_open_end(edit input) { return Run { first, last: none } }
  Run { first, last: Point { period: read_period(edit input) } }
}

fn eat_bracketed_dates(edit input: Scanner) -> Run? {
  if not input.eat_token("(") { return none }
  dates = read_dates(edit input)
  if not input.eat_token(")") { fail Unreadable.wording }
  dates
}

// Reads what may follow a volume's number: ":no.2", ", no.2", " no.2" or ":2".
fn eat_issue(edit input: Scanner) -> IssueNumber? {
  var ahead = copy input
  has_colon = ahead.eat_token(":")
  if not has_colon { _ = ahead.eat_token(",") }
  if not eat_caption(edit ahead, issue_captions) {
    if not has_colon { return none }
    if starts_with_year(ahead) { fail Unreadable.ambiguous }
  }

  input = ahead
  read_issue(edit input)
}

// Reads the numbering after a range's dash, where "v.5:no.1-3" ends at no.3, but "v.5-7" at v.7.
fn read_last_numbering(edit input: Scanner, first: Numbering, follows_date: Bool) -> Numbering {
  if first.issue is not none and eat_caption(edit input, issue_captions) {
    return Numbering { volume: first.volume, issue: read_issue(edit input) }
  }

  has_caption = eat_caption(edit input, volume_captions)
  if not has_caption and starts_with_year(input) { fail Unreadable.ambiguous }
  number = read_number(edit input)
  issue = eat_issue(edit input)
  if has_caption or first.issue is none { return Numbering { volume: number, issue } }
  if issue is not none or follows_date { fail Unreadable.ambiguous }
  Numbering { volume: first.volume, issue: IssueNumber.of(number) else fail Unreadable.wording }
}

// "v.5 (June 1954)" may be all of v.5, or only a part.
fn point(numbering: Numbering, period: Period?) -> Point {
  if numbering.issue is none and period is some(months) and not months.is_whole_years() {
    fail Unreadable.ambiguous
  }

  Point { numbering, period }
}

// Returns the run for a range whose dates all come at its end, as in "v.1-20 (1950-1969)".
fn run_with_dates(first: Numbering, last: Numbering, dates: Run?) -> Run {
  given = dates else return Run { first: point(first, none), last: point(last, none) }
  end = given.last else fail Unreadable.ambiguous

  // In "v.1-v.20 (1969)" and "v.5:no.1-12 (Dec. 1954)", the date is only that of the end.
  shares_year =
    first.volume == last.volume and end.period is some(period) and period.is_whole_years()
  is_first_dated = end != given.first or first == last or shares_year
  Run {
    first: point(first, if is_first_dated { given.first.period } else { none }),
    last: point(last, end.period),
  }
}

// Returns the date of one end of a range, which can't be a range itself.
fn single_period(dates: Run?) -> Period? {
  given = try dates
  if given.last != given.first { fail Unreadable.ambiguous }
  given.first.period
}

fn read_volumes(edit input: Scanner) -> Run {
  numbering = Numbering { volume: read_number(edit input), issue: eat_issue(edit input) }
  dates = eat_bracketed_dates(edit input)
  if not eat_dash(edit input) { return run_with_dates(numbering, numbering, dates) }

  first = point(numbering, single_period(dates))
  if eat_open_end(edit input) { return Run { first, last: none } }
  if eat_bracketed_dates(edit input) is some(open) {  // As in "v.1- (1950-)".
    if dates is not none or open.last is not none { fail Unreadable.ambiguous }
    return Run { first: point(numbering, open.first.period), last: none }
  }

  is_bare_issue = numbering.issue is not none and input.skip_to_token() is some('0'..='9')
  last = read_last_numbering(edit input, numbering, follows_date: dates is not none)
  last_dates = eat_bracketed_dates(edit input)

  // In "v.1:no.2-20 (1950-1969)", the 20 is probably a volume.
  if is_bare_issue
      and last_dates is some(span)
      and span.last is some(end)
      and span.first.skips_to(end) {
    fail Unreadable.ambiguous
  }

  if dates is none { return run_with_dates(numbering, last, last_dates) }
  Run { first, last: point(last, single_period(last_dates)) }
}

fn starts_with_volume(take input: Scanner) -> Bool {
  eat_caption(edit input, volume_captions)
    or (not starts_with_year(input) and not input.eat_word(digits).is_empty())
}

pub fn is_about_volumes(statement: Str) -> Bool {
  starts_with_volume(scan.new(statement.lower_ascii()))
}

fn read_next_volumes(edit input: Scanner, previous: Run?) -> Run {
  if not starts_with_volume(input) { fail Unreadable.wording }
  has_caption = eat_caption(edit input, volume_captions)
  run = read_volumes(edit input)
  end = previous?.last else return run

  // In "v.5:no.1,3", the 3 is probably an issue.
  if not has_caption and end.numbering?.issue is not none { fail Unreadable.ambiguous }

  // In "v.1-5,7-10 (1950-1959)", the dates are probably those of the whole list.
  if end.period is none and run.first.period is not none { fail Unreadable.ambiguous }
  run
}

// Without a volume, there's no telling which months of its two years "1950/51" has.
fn read_dates_alone(edit input: Scanner) -> Run {
  run = eat_bracketed_dates(edit input) else read_dates(edit input)
  for end in [run.first.period, run.last?.period] {
    if end is some(period) and period.first_year() != period.last_year() {
      fail Unreadable.ambiguous
    }
  }

  run
}

const not_digits = ascii_set_where(c => c is not '0'..='9')

// Whether the text has a number such as "1,200", which may also be two numbers.
fn may_have_thousands(text: Str) -> Bool {
  var digits_before: Str = ""
  for part in text.split(',') {
    if digits_before.size == 1 and part.skip(0, digits) == 3 { return true }
    digits_before = part.split_in(not_digits).last() else ""
  }

  false
}

// Returns the runs in a statement, which has to be all volumes or all dates. It may close with a
// comma or a semicolon, as one that's continued in the next field does. But "v.1-," isn't open.
pub fn parse(statement: Str) -> List<Run> {
  if may_have_thousands(statement) { fail Unreadable.ambiguous }

  lower = statement.lower_ascii()
  var input = scan.new(lower), found = List<Run>()
  has_volumes = starts_with_volume(input)
  loop {
    run = if has_volumes {
      read_next_volumes(edit input, found.last())
    } else {
      read_dates_alone(edit input)
    }

    if run.is_backwards() { fail Unreadable.backwards }
    found.push(run)
    if not eat_run_separator(edit input) { break }
    if input.skip_to_token() is none { return found }
  }

  // Two slashes mean that the journal ceased.
  _ = input.eat_token(".") or (found.all(run => run.last is not none) and input.eat_token("//"))
  _ = eat_run_separator(edit input)
  if input.skip_to_token() is not none { fail Unreadable.wording }
  found
}
