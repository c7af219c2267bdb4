// A made-up journal whose true history is known, to test the answers against. It has two issues in
// a volume and two volumes in a year, and changes its title once, perhaps in the middle of a year.
import time { Date }
import ./helpers { catalog }
import ./journals { Journal }
import ./points { Point }
import ./runs { Run }

pub const today = Date { year: 2008, month: 8, day: 15 }
pub const issue_count = 32

// Issues are counted from the first, which came out in January 2000.
pub type Position = Int where 0 <= it < issue_count
pub type FirstTitleVolumes = Int where 1 <= it < issue_count / 2

// A holding is recorded in whole issues, volumes or years.
pub table Style | issues: Int {
  dated_issues  | 1
  dated_volumes | 2
  volumes       | 2
  years         | 4
}

pub data Shelf { a: Position, b: Position, style: Style, has_embargo: Bool }

pub data History { first_title_volumes: FirstTitleVolumes, restarts: Bool, shelves: [Shelf; 4] }

pub fn History.title_of(self, issue: Int) -> Size {
  if issue / 2 < @first_title_volumes { 0 } else { 1 }
}

fn History.volume_of(self, issue: Int) -> Int {
  skipped = if @restarts and @title_of(issue) == 1 { @first_title_volumes } else { 0 }
  issue / 2 + 1 - skipped
}

fn month_of(issue: Int) -> Int { 2000 * 12 + 3 * issue }

fn History.numbered_as(self, point: Point) -> List<Int> {
  List.filled_by(issue_count, issue => issue).filter(issue => {
    numbering = point.numbering else return true
    numbering.volume == @volume_of(issue)
      and (numbering.issue is none or numbering.issue == issue % 2 + 1)
  })
}

// Returns all that really came out from one end of a run to the other, under either title.
pub fn History.issues_in(self, run: Run) -> List<Int> {
  end = run.last else panic("no shelf is open-ended")
  first = @numbered_as(run.first)
    .filter(issue => month_of(issue) >= (run.first.period?.first else 0))
    .min()
  last = @numbered_as(end)
    .filter(issue => month_of(issue) <= (end.period?.last else Int.max_value()))
    .max()
  (some(from), some(to)) = (first, last) else panic("a run's ends were published")
  List.filled_by(to - from + 1, offset => from + offset)
}

pub fn History.cite(self, issue: Int, style: Style) -> Text {
  (volume, year) = (@volume_of(issue), 2000 + issue / 4)
  match style {
    :dated_issues => "v.{volume}:no.{issue % 2 + 1}({year}:{time.month_names[issue % 4 * 3]})"
    :dated_volumes => "v.{volume}({year})"
    :volumes => "v.{volume}"
    :years => "{year}"
  }
}

// A shelf has issues of just one title.
fn History.issues_on(self, shelf: Shelf) -> List<Int> {
  unit = shelf.style.issues
  List.filled_by(issue_count, issue => issue).filter(issue => {
    min(shelf.a, shelf.b) / unit <= issue / unit <= max(shelf.a, shelf.b) / unit
      and @title_of(issue) == @title_of(shelf.a)
  })
}

// The embargo is three years, so July 2005's issue is the last that's open.
const last_open_issue = 22

pub fn History.can_read(self, issue: Int) -> Bool {
  @shelves.any(
    shelf => @issues_on(shelf).has(issue) and (not shelf.has_embargo or issue <= last_open_issue)
  )
}

pub fn History.as_cataloged(self) -> Journal {
  var records: List<Text> = ["022 $a 1111-1119 | 785 0 $x 2222-2227", "022 $a 2222-2227"]
  for shelf in @shelves {
    issues = @issues_on(shelf)
    range = "{@cite(issues[0], shelf.style)}-{@cite(issues[issues.size - 1], shelf.style)}"
    embargo = if shelf.has_embargo { "$e P3Y" } else { "" }
    records[@title_of(shelf.a)].add("| 856 $3 {range} {embargo}")
  }

  catalog([records[0], records[1]])[0]
}
