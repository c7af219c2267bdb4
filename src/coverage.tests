import ./helpers { catalog, issns }
import ./model { Access, History, Shelf, Site, Trim, year_of }
import ./points { Point }
import ./runs { Gap }
import ./statements

fn described(records: [Text]) -> List<Text> {
  catalog(records).flat_map(journal => statement(journal, helpers.today))
}

fn summaries(lines: [Text]) -> List<Text> { lines.filter(line => line.contains("library has")) }

fn after_title_change(earlier: Str, later: Str) -> List<Text> {
  described([
    "022 $a 2222-2227 | 245 $a Waves | 866 $a {later}",
    "022 $a 1111-1119 | 245 $a Tides | 785 0 $x 2222-2227 | 866 $a {earlier}",
  ])
}

test "print and online are combined, and a quoted holding fills no gap" {
  expect described([
    "022 $a 1111-1119 | 245 $a Tides | 866 $a v.1(1990)-v.3(1992), v.5(1994)-v.10(1999)",
    "022 $a 1111-1119 | 856 $3 1997- $e 2 years | 866 $a v.4?",
  ])
    == [
      "Tides (ISSN 1111-1119)",
      "  The library has v.1 (1990) to v.3 (1992); v.5 (1994) to December 2024.",
      "  Gap between v.3 (1992) and v.5 (1994).",
      "  A librarian can check the holdings that are quoted below, which aren't counted.",
      "  Print: v.1 (1990) to v.3 (1992); v.5 (1994) to v.10 (1999)",
      "  Online: 1997 onward, except the most recent 2 years",
      `  Print, not interpreted: "866 $a v.4?"`,
    ]
}

test "a journal with nothing to read says why" {
  expect described(["245 $a Tides"]) == ["Tides (no ISSN)", "  No holdings are recorded."]
  expect described(["856 $3 2026- $e 5 years"])[1]
    == "  Nothing is known to be past its embargo yet."
}

// Summaries of runs that are under embargo.

test "the allowed months of a volume that's partly under embargo aren't called a gap" {
  expect described(["856 $3 v.48(1997)-v.77(2026) $e 6 months | 866 $a 2027-"])[1..3] == [
    "  The library has v.48 (1997) to December 2025; 2027 onward.",
    "  Possible gap between June 2026 and 2027.",
  ]
}

test "a first volume that may be under embargo isn't said to be held" {
  (first, summary) = each(
    ("v.19", "any issues from v.19 on that came out by June 2026"),
    ("v.19(2026)", "any issues from v.19 (2026) on that came out by June 2026"),
    ("v.19(2025)", "v.19 (2025) to June 2026"),
  )
  expect described(["856 $3 {first}- $e 6 months"])[1] == "  The library has {summary}."
}

type Recent = Int where 2017 <= it <= 2026

// The wall allows the issues up to December 2021. A volume may have begun the year before the
// date of a later issue.
table Start   | other: Str    | walled: Str | years_before: Int? {
  volume      | "v.5(Y)"      | "v.5"       | 0
  first_issue | "v.5:no.1(Y)" | "v.5"       | 0
  same_issue  | "v.5:no.3(Y)" | "v.5:no.3"  | 0
  later_start | "v.5(Y)"      | "v.5:no.3"  | 0
  later_issue | "v.5:no.3(Y)" | "v.5"       | 1
  next_volume | "v.6(Y)"      | "v.5"       | none
  only_a_year | "Y"           | "v.5"       | none
}

test "a walled run is left out of a summary just when another dates its first volume too late" (
  start: Start,
  year: Recent,
  has_early_volumes: Bool,
) {
  early = if has_early_volumes { "866 $a v.1(2010)-v.2(2011)" } else { "500" }
  others = "{early} | 856 $3 {start.other.replace("Y", "{year}")} $y Press"
  [with_run, without] = [" | 856 $3 {start.walled}- $e 5-year moving wall", ""].map(
    walled => described(["{others}{walled}"]).filter(line => line.ends_with("."))
  ) else panic("there are two")

  is_too_late = start.years_before is some(years) and year - years > 2021
  expect (with_run == without) == is_too_late
}

test "a walled run is kept if its own dates show an offered issue" {
  walled = each("v.5(1990)-", "v.5-v.9(1994)")
  expect described(["856 $3 v.5(2025)- | 856 $3 {walled} $e 5-year moving wall"])[1].contains("199")
}

test "a run that's under embargo itself may date another's first volume" {
  expect described(["856 $3 v.5(2025)- $e 5 years | 856 $3 v.5- $e 5-year moving wall"])[1]
    == "  Nothing is known to be past its embargo yet."
}

// Which titles share a summary.

test "one statement covers a title change if the numbering goes on" {
  expect after_title_change("v.1-10 (1950-1959)", "v.11(1960)-") == [
    "Waves",
    "  The library has v.1 (1950) onward.",
    "  As Tides (ISSN 1111-1119):",
    "    Print: v.1 (1950) to v.10 (1959)",
    "  As Waves (ISSN 2222-2227):",
    "    Print: v.11 (1960) onward",
  ]
}

test "years under a new title aren't assumed to follow the old title's last volume" {
  lines = after_title_change("v.1-10 (1950-1959)", "1960-")
  expect summaries(lines)
    == ["    The library has v.1 (1950) to v.10 (1959).", "    The library has 1960 onward."]
}

test "titles are stated apart if the numbering may have started again" {
  (earlier, later) = each(
    ("v.1-10 (1950-1959)", "v.2(1959)-"),
    ("v.1-10 (1950-1959)", "1959-"),
    ("v.1-10 (1950-1959)", "v.1-3 (1960-1962), v.11(1970)-"),
    ("v.1 (2000)", "v.2 (2001)"),
    ("v.1-2 (2000-2001)", "v.3 (2002)"),
    ("v.1-10", "v.11-20"),
    ("1950-1959", "1960-"),
    ("v.1(1950)-", "v.30(1979)-v.35(1984)"),
  )
  expect summaries(after_title_change(earlier, later)).size == 2
}

test "three titles share a summary only if the last goes on from both of the others" {
  (second, third, count) = each(
    ("v.11-20 (1960-1969)", "v.21(1970)-", 1),
    ("v.11-20 (1960-1969)", "v.15(1984)-", 3),
    ("v.1-5 (1950-1954)", "v.6(1975)-", 3),
  )
  lines = described([
    "022 $a 1111-1119 | 785 0 $x 2222-2227 | 866 $a v.1-10 (1950-1959)",
    "022 $a 2222-2227 | 785 0 $x 3333-3335 | 866 $a {second}",
    "022 $a 3333-3335 | 866 $a {third}",
  ])
  expect summaries(lines).size == count
}

test "an old title's open run isn't credited to a new title that isn't held" {
  expect described(["022 $a 1111-1119 | 245 $a Tides | 785 0 $t Waves $x 2222-2227 | 866 $a 1950-"])
    == [
      "Waves",
      "  As Tides (ISSN 1111-1119):",
      "    The library has 1950 onward.",
      "    Print: 1950 onward",
      "  As Waves (ISSN 2222-2227):",
      "    No holdings are recorded.",
    ]
}

test "titles that ran side by side are stated apart" {
  lines = described([
    "022 $a 1111-1119 | 785 0 $x 3333-3335 | 866 $a v.1-10 (1950-1959)",
    "022 $a 2222-2227 | 785 0 $x 3333-3335 | 866 $a v.11-20 (1960-1969)",
  ])
  expect summaries(lines).size == 2
}

// Gaps in a journal with several titles.

test "a gap at a title change is kept" {
  expect after_title_change("v.1-10 (1950-1959)", "v.12(1961)-")
    .has("  Gap between v.10 (1959) and v.12 (1961).")
}

test "an online ISSN that outlasts a title change doesn't close the new title's gap" {
  lines = described([
    "022 $a 1111-1119 | 245 $a Tides | 776 $x 3333-3335 | 785 0 $x 2222-2227 | 866 $a v.1-10",
    "022 $a 2222-2227 | 245 $a Waves | 776 $x 3333-3335 | 866 $a v.1-3, v.6-20",
  ])
  expect lines.has("    Possible gap between v.3 and v.6.")
  expect lines.has("  As Waves (ISSN 2222-2227, 3333-3335):")
}

test "the years under another name aren't called a gap in a title that changed back" {
  expect described([
    "022 $a 1111-1119 | 245 $a Tides | 785 0 $x 2222-2227 | 852 $b Main | 866 $a 1950-1959, 1970-",
    "022 $a 2222-2227 | 245 $a Waves | 780 0 $x 1111-1119 | 785 8 $x 1111-1119 | 852 $b Main | 866 $a 1960-1969",
  ])
    == [
      "Tides",
      "  As Waves (ISSN 2222-2227):",
      "    The library has 1960 to 1969.",
      "    Print (Main): 1960 to 1969",
      "  As Tides (ISSN 1111-1119):",
      "    The library has 1950 to 1959; 1970 onward.",
      "    Possible gap between 1959 and 1970.",
      "    Print (Main): 1950 to 1959; 1970 onward",
    ]
}

type TitleNumber = Int where 0 <= it < 3

// From 1950 on, the journal has one title in each decade, whose middle year may be missing.
test "a gap is certain just when it's missing, in a title outside any change and change back" (
  titles: [TitleNumber; 5],
  lacks_a_year: [Bool; 5],
) {
  var records = List<Text>(), certain = List<Text>(), possible = List<Text>()
  for decade, title in titles {
    start = 1950 + 10 * decade
    held = if lacks_a_year[decade] { "{start}-{start + 4}, {start + 6}" } else { "{start}" }
    records.push("022 $a {issns[title]} | 866 $a {held}-{start + 9}")
    if decade > 0 and titles[decade - 1] != title {
      records[decade].add("| 780 0 $x {issns[titles[decade - 1]]}")
    }

    is_in_a_loop = any left in 0..5 {
      any back in left..5 {
        between = titles[left..=back]
        titles[left] == titles[back] and between.has(title) and between.any(other => other != title)
      }
    }

    edit named = if is_in_a_loop { possible } else { certain }
    if lacks_a_year[decade] { named.push("{start + 4} and {start + 6}.") }
    if titles[..decade].find_last_where(other => other == title) is some(last)
        and last < decade - 1 {
      possible.push("{1959 + 10 * last} and {start}.")
    }
  }

  lines = described(records).map(line => "{line.trim()}")
  for (kind, ends) in [("Gap between ", certain), ("Possible gap between ", possible)] {
    expect lines.filter(line => line.starts_with(kind)).sorted()
      == ends.map(pair => "{kind}{pair}").sorted()
  }
}

// A volume came out each year from 1951. In each form, V is its number and Y is its year.
table Form | end: Str {
  both     | "v.V(Y)"
  volumes  | "v.V"
  years    | "Y"
}

fn Form.range(self, first: Int, last: Int, years_later: Int = 0) -> Text {
  ends = [first, last].map(
    volume => @end.replace("V", "{volume}").replace("Y", "{1950 + years_later + volume}")
  )
  ends.join("-")
}

// How the title with the gap and the other are linked. The third title has no holdings.
table Kinship | own: Str             | other: Str           | is_in_line: Bool {
  later       | "785 0 $x 3333-3335" | "780 0 $x 3333-3335" | true
  earlier     | "780 0 $x 3333-3335" | "785 0 $x 3333-3335" | true
  alongside   | "785 0 $x 3333-3335" | "785 0 $x 3333-3335" | false
}

type Other = offered | embargoed | quoted | renumbered
type Early = Int where 1 <= it <= 12

test "a gap is certain only if no earlier or later title offers any of it" (
  ends: [Early; 2],
  kinship: Kinship,
  other: Other,
) {
  (first, last) = (min(ends[0], ends[1]), max(ends[0], ends[1]))
  for own_form in Form.all {
    for form in Form.all {
      range = match other {
        :offered => form.range(first, last)
        :embargoed => "{form.range(first, last)} $e 75 years"
        :quoted => "{form.range(first, last)} $z Ask"
        :renumbered => form.range(first, last, years_later: 30)
      }

      lines = described([
        "022 $a 1111-1119 | {kinship.own} | 866 $a {own_form.range(1, 4)}, {own_form.range(8, 12)}",
        "022 $a 2222-2227 | {kinship.other} | 856 $3 {range}",
      ])
      [gap] = lines.filter(line => line.contains("ap between")) else panic("one gap is named")
      is_filled = kinship.is_in_line and other is :offered and first <= 7 and last >= 5
      if is_filled { expect gap.contains("Possible gap") }

      // Runs in different forms can't always be compared, nor two numberings without their years.
      is_clear = own_form == form and (other is not :renumbered or form is not :volumes)
      if is_clear or not kinship.is_in_line { expect gap.contains("Possible gap") == is_filled }
    }
  }
}

// What's printed, against a journal whose true history is known.

// What a reader takes from one summary, and the issues of the title or titles that it speaks for.
data Reading { scope: List<Int>, listed: List<Int> = [], in_gaps: List<Int> = [] }

fn read_point(text: Str) -> Point { statements.parse(text)[0].first }

const hedge = "any issues from "

fn read_run(text: Str) -> Run {
  if text.strip_suffix(" onward") is some(start) {
    return Run { first: read_point(start), last: none }
  }

  (first, last) = text.trim_prefix(hedge).replace(" on that came out by ", " to ").cut_text(" to ")
  Run { first: read_point(first), last: read_point(last else first) }
}

fn read_gap(ends: Str) -> Gap {
  (after, some(before)) = ends.cut_text(" and ") else panic("a gap has two ends")
  Gap { after: read_point(after), before: read_point(before) }
}

// Reads the printed statement, so that its wording is tested too.
fn read_summaries(history: History) -> List<Reading> {
  lines = statement(history.as_cataloged(), model.today).map(line => line.trim().trim_suffix("."))
  is_combined = not lines[1].starts_with("As ")
  var readings = List<Reading>()
  if is_combined { readings.push(Reading { scope: model.all_issues() }) }
  for line in lines {
    if line.starts_with("As ") and not is_combined {
      title = issns.find_where(issn => line.contains(issn))
      readings.push(Reading {
        scope: model.all_issues().filter(issue => history.title_of(issue) == title),
      })
    }

    edit reading = readings.last() else continue
    if line.strip_prefix("The library has ") is some(list) {
      for run in list.split_text("; ") {
        issues = history.issues_in(read_run(run), reading.scope)
        if run.starts_with("v.") { expect not issues.is_empty() }
        reading.listed += issues
      }
    } else if (line.strip_prefix("Gap between ") else line.strip_prefix("Possible gap between "))
        is some(ends) {
      gap = read_gap(ends)
      missing = history.issues_in_gap(gap, reading.scope)

      // Records don't say when a title began, so an embargo may start a gap before that.
      is_before_title = history.last_at(gap.after, reading.scope) == -1
      expect line.starts_with("Possible") or is_before_title or not missing.is_empty()
      reading.in_gaps += missing
    }
  }

  readings
}

// A summary may leave out the year of a shelf's last volume, if the embargo falls in that year.
fn issues_to_list(history: History, shelf: Shelf) -> List<Int> {
  offered = history.offered_issues_on(shelf)
  if shelf.is_open or shelf.style is not :dated_volumes | :issues_with_years { return offered }
  last_year = year_of(history.issues_on(shelf).last() else panic("a shelf has an issue"))
  offered.filter(
    issue => year_of(issue) != last_year or (last_year, 12) <= shelf.access.last_allowed_month
  )
}

fn is_amid(issue: Int, others: [Int]) -> Bool {
  others.any(other => other < issue) and others.any(other => other > issue)
}

fn expect_true_summaries(history: History) {
  readings = read_summaries(history)
  expect readings.flat_map(reading => reading.scope) == model.all_issues()
  for reading in readings {
    shelves = history.counted_shelves().filter(shelf => reading.scope.has(shelf.a))
    readable = shelves.flat_map(shelf => history.offered_issues_on(shelf))
    expect reading.listed.all(issue => readable.has(issue))
    expect shelves
      .flat_map(shelf => issues_to_list(history, shelf))
      .all(issue => reading.listed.has(issue))
    expect not reading.in_gaps.any(issue => readable.has(issue))

    // Numbers show every missing issue, and dates every year that no shelf may have part of.
    unnamed = reading.scope.filter(issue => {
      is_amid(issue, readable) and not readable.has(issue) and not reading.in_gaps.has(issue)
    })

    if shelves.all(shelf => shelf.style.is_numbered and shelf.access is :full) {
      expect unnamed == []
    }

    if shelves.all(shelf => shelf.style.is_dated) {
      starts = shelves.map(shelf => history.issues_on(shelf)[0])
      expect unnamed.all(
        issue => (readable + starts).any(other => year_of(other) == year_of(issue))
      )
    }
  }
}

test "summaries and their gaps match a journal's true history" (history: History) {
  expect_true_summaries(history)
}

test "a summary of several titles matches their true history" (
  history: History,
  trims: [(Trim, Trim); 3],
) {
  expect_true_summaries(history.with_long_runs(trims))
}

table read_access(exception: Str) -> Access {
  ""                                 => :full
  "the most recent 3 years"          => :three_years
  "the most recent 18 months"        => :eighteen_months
  "the most recent 1,000 days"       => :thousand_days
  "this year and the 5 years before" => :moving_wall
  else                               => panic("no shelf has this embargo")
}

// What a reader takes from one place's line.
data Line { title: Size, site: Site, access: Access, issues: List<Int> }

fn read_lines(history: History) -> List<Line> {
  var found = List<Line>(), title: Size = 0
  for line in statement(history.as_cataloged(), model.today) {
    if issns.find_where(issn => line.contains(issn)) is some(next) { title = next }
    rest = line.trim().strip_prefix("Online (") else continue
    (name, some(held)) = rest.cut_text("): ") else continue
    (list, exception) = held.cut_text(", except ")
    scope = model.all_issues().filter(issue => history.title_of(issue) == title)
    found.push(Line {
      title,
      site: Site.from_name(name) else panic("no shelf is at this site"),
      access: read_access(exception else ""),
      issues: list.split_text("; ").list().flat_map(run => history.issues_in(read_run(run), scope)),
    })
  }

  found
}

test "each place's lines match what it really has of each title" (history: History) {
  all_lines = read_lines(history)
  for title in 0..3 {
    for site in Site.all {
      lines = all_lines.filter(line => line.title == title and line.site == site)
      shelves = history.counted_shelves()
        .filter(shelf => history.title_of(shelf.a) == title and shelf.site == site)
      expect Set.of(lines.flat_map(line => line.issues))
        == Set.of(shelves.flat_map(shelf => history.issues_on(shelf)))
      expect Set.of(lines.flat_map(line => line.issues.filter(issue => line.access.allows(issue))))
        == Set.of(shelves.flat_map(shelf => history.offered_issues_on(shelf)))
      expect Set.of(lines.map(line => line.access)).size == lines.size
      expect lines.all(line => shelves.any(shelf => shelf.access == line.access))
    }
  }
}
