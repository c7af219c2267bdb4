// A made-up journal whose true history is known, to test the answers against. It has two issues in
// a volume and two volumes in a year. It changes its title once or twice, perhaps in the middle of
// a year, and each new title may start again at v.1.
import time { Date }
import ./helpers { catalog, issns }
import ./journals { Journal }
import ./points { Point }
import ./runs { Gap, Run }

pub const today = Date { year: 2011, month: 11, day: 15 }
pub const issue_count = 48

// Issues are counted from the first, which came out in January 2000.
pub type Position = Int where 0 <= it < issue_count
pub type VolumeCount = Int where 1 <= it < issue_count / 2

// A holding is recorded in whole issues, volumes or years.
pub table Style     | issues: Int | is_numbered: Bool | is_dated: Bool {
  dated_issues      | 1           | true              | true
  dated_volumes     | 2           | true              | true
  issues_with_years | 1           | true              | true
  undated_issues    | 1           | true              | false
  volumes           | 2           | true              | false
  months            | 1           | false             | true
  years             | 4           | false             | true
}

// The last allowed months were worked out by hand, from `today`.
pub table Access  | field: Str              | last_allowed_month: (Int, Int) {
  full            | ""                      | (9999, 12)
  three_years     | "$e P3Y"                | (2008, 10)
  eighteen_months | "$e 18 months"          | (2010, 4)
  thousand_days   | "$e 1000 days"          | (2009, 1)
  moving_wall     | "$e 5-year moving wall" | (2005, 12)
}

pub type Site = press | archive

pub data Shelf {
  a: Position,
  b: Position,
  style: Style,
  is_open: Bool = false,
  access: Access = :full,
  site: Site = :press,
}

pub data TitleChange { after_volumes: VolumeCount, restarts: Bool }

// Two changes at the same volume count as one.
pub data History { changes: [TitleChange; 2], shelves: [Shelf; 5] }

pub fn all_issues() -> List<Int> { List.filled_by(issue_count, issue => issue) }

pub fn year_of(issue: Int) -> Int { 2000 + issue / 4 }

fn month_of(issue: Int) -> Int { 2000 * 12 + 3 * issue }

pub fn History.title_of(self, issue: Int) -> Size {
  (a, b) = (@changes[0].after_volumes, @changes[1].after_volumes)
  Int(a <= issue / 2) + Int(b != a and b <= issue / 2)
}

fn History.volume_of(self, issue: Int) -> Int {
  var skipped = 0
  for change in @changes {
    if change.restarts and change.after_volumes <= issue / 2 {
      skipped = max(skipped, change.after_volumes)
    }
  }

  issue / 2 + 1 - skipped
}

fn History.is_numbered_as(self, issue: Int, point: Point) -> Bool {
  numbering = point.numbering else return true
  numbering.volume == @volume_of(issue)
    and (numbering.issue is none or numbering.issue == issue % 2 + 1)
}

fn History.first_at(self, point: Point, among: [Int]) -> Int {
  among.first_where(
    issue => @is_numbered_as(issue, point) and month_of(issue) >= (point.period?.first else 0)
  ) else panic("a run's start was published")
}

// An embargo may end a run before its title's first issue, and then this is -1.
pub fn History.last_at(self, point: Point, among: [Int]) -> Int {
  last = among.last_where(issue => {
    @is_numbered_as(issue, point) and month_of(issue) <= (point.period?.last else Int.max_value())
  })

  if point.numbering is none { last else -1 } else { last else panic("a run's end was published") }
}

// Returns those of the issues that really came out from one end of a run to the other.
pub fn History.issues_in(self, run: Run, among: [Int]) -> List<Int> {
  first = @first_at(run.first, among)
  last = run.last.map(end => @last_at(end, among)) else issue_count
  among.filter(issue => first <= issue <= last)
}

pub fn History.issues_in_gap(self, gap: Gap, among: [Int]) -> List<Int> {
  (after, before) = (@last_at(gap.after, among), @first_at(gap.before, among))
  among.filter(issue => after < issue < before)
}

pub fn History.cite(self, issue: Int, style: Style) -> Text {
  (volume, number) = (@volume_of(issue), issue % 2 + 1)
  (year, month) = (year_of(issue), time.month_names[issue % 4 * 3])
  match style {
    :dated_issues => "v.{volume}:no.{number}({year}:{month})"
    :dated_volumes => "v.{volume}({year})"
    :issues_with_years => "v.{volume}:no.{number}({year})"
    :undated_issues => "v.{volume}:no.{number}"
    :volumes => "v.{volume}"
    :months => "{month} {year}"
    :years => "{year}"
  }
}

// A shelf has issues of just one title, even if it's recorded as an open run.
pub fn History.issues_on(self, shelf: Shelf) -> List<Int> {
  unit = shelf.style.issues
  last = if shelf.is_open { issue_count } else { max(shelf.a, shelf.b) }
  all_issues().filter(issue => {
    min(shelf.a, shelf.b) / unit <= issue / unit <= last / unit
      and @title_of(issue) == @title_of(shelf.a)
  })
}

pub fn Access.allows(self, issue: Int) -> Bool {
  (year_of(issue), issue % 4 * 3 + 1) <= @last_allowed_month
}

pub fn History.offered_issues_on(self, shelf: Shelf) -> List<Int> {
  @issues_on(shelf).filter(issue => shelf.access.allows(issue))
}

// The others are quoted, since they have an embargo and end at an undated volume.
pub fn History.counted_shelves(self) -> List<Shelf> {
  @shelves.filter(shelf => shelf.access is :full or shelf.is_open or shelf.style.is_dated)
}

pub type Trim = Int where 0 <= it <= 5

// Drawn shelves seldom let titles share a summary. So this gives each title a dated shelf, with all
// of its issues but a few at either end.
pub fn History.with_long_runs(self, trims: [(Trim, Trim); 3]) -> History {
  var changed = self
  for title, (early, late) in trims {
    own = all_issues().filter(issue => @title_of(issue) == title)
    (some(first), some(last)) = (own.first(), own.last()) else continue
    changed.shelves[title] = Shelf {
      ..@shelves[title],
      a: min(first + early, last),
      b: max(last - late, first),
    }
  }

  // Only the latest title keeps its open runs, and its holdings that are just dates.
  for edit shelf in changed.shelves {
    is_latest = @title_of(shelf.a) == @title_of(issue_count - 1)
    shelf.is_open = shelf.is_open and is_latest
    if not shelf.style.is_dated or not (shelf.style.is_numbered or is_latest) {
      shelf.style = :dated_volumes
    }
  }

  changed
}

pub fn History.as_cataloged(self, changes_back: Bool = false) -> Journal {
  var records: List<Text> = ["022 $a {issns[0]} | 785 0 $x {issns[1]}", "022 $a {issns[1]}"]
  third = issns[if changes_back { 0 } else { 2 }]
  if @title_of(issue_count - 1) == 2 { records.push("022 $a {third} | 780 0 $x {issns[1]}") }
  @shelved_in(records)
}

// Here each title keeps the first one's ISSN, and only the second's record says so.
pub fn History.under_one_issn(self) -> Journal {
  own = "022 $a {issns[0]}"
  @shelved_in([own, "{own} | 780 0 $x {issns[0]}", own])
}

// Adds each shelf to its title's record.
fn History.shelved_in(self, take records: List<Text>) -> Journal {
  for shelf in @shelves {
    issues = @issues_on(shelf)
    end = if shelf.is_open { "" } else { @cite(issues[issues.size - 1], shelf.style) }
    records[@title_of(shelf.a)].add(
      "| 856 $3 {@cite(issues[0], shelf.style)}-{end} $y {shelf.site} {shelf.access.field}"
    )
  }

  catalog(records)[0]
}
