// Places in a journal's history, such as "v.5 no.2 (1954)", "v.5" or "1954". Citations and the ends
// of a holding are both points. Two points can't always be compared, so each comparison here is
// true only when it's certain.
import time

pub type Volume = Int where it >= 0
pub type IssueNumber = Int where it >= 1

// Months are counted from January of the year 0. An embargo can reach back before that.
pub type Month = Int where it < 10_000 * 12

// A whole volume, or one issue of it.
pub data Numbering { volume: Volume, issue: IssueNumber? = none }

// The months from `first` to `last`, including both.
pub data Period { first: Month, last: Month } where 0 <= first <= last

// If a point has both parts, its numbering says which issues it means, and its period says when
// they came out.
pub data Point { numbering: Numbering? = none, period: Period? = none }
  where numbering is not none or period is not none

pub fn month_of(year: time.Year, month: time.Month) -> Month {
  // Other claims name this month by calling this, so it's pinned down here.
  claim result / 12 == year and result % 12 + 1 == month

  Int(year) * 12 + Int(month) - 1
}

pub fn Period.of(year: time.Year, month: time.Month? = none) -> Period {
  Period { first: month_of(year, month else 1), last: month_of(year, month else 12) }
}

pub fn Period.is_before(self, other: Period) -> Bool { @last < other.first }

pub fn Period.is_whole_years(self) -> Bool { @first % 12 == 0 and @last % 12 == 11 }

pub fn Period.first_year(self) -> Int { @first / 12 }

pub fn Period.last_year(self) -> Int { @last / 12 }

fn Numbering.starts_by(self, other: Numbering) -> Bool {
  if @volume != other.volume { return @volume < other.volume }
  (@issue else 1) <= (other.issue else 1)
}

fn Numbering.ends_by(self, other: Numbering) -> Bool {
  if @volume != other.volume { return @volume < other.volume }
  limit = other.issue else return true
  @issue is some(issue) and issue <= limit
}

fn Numbering.is_before(self, other: Numbering) -> Bool {
  if @volume != other.volume { return @volume < other.volume }
  @issue is some(issue) and issue < (other.issue else 1)
}

// Records don't say how many issues a volume has, so the next volume only follows a whole one.
fn Numbering.is_followed_by(self, next: Numbering) -> Bool {
  match @issue {
    some(issue) => next.volume == @volume and (next.issue else 1) - 1 == issue
    none => next.volume - 1 == @volume and (next.issue else 1) == 1
  }
}

fn Point.shares_volume(self, other: Point) -> Bool {
  @numbering is some(mine) and other.numbering is some(theirs) and mine.volume == theirs.volume
}

pub fn Point.is_numbered_before(self, other: Point) -> Bool {
  @numbering is some(mine) and other.numbering is some(theirs) and mine.is_before(theirs)
}

pub fn Point.is_dated_before(self, other: Point) -> Bool {
  @period is some(mine) and other.period is some(theirs) and mine.is_before(theirs)
}

// If two points give one volume different years, one of them is wrong, and that settles nothing.
pub fn Point.is_before(self, other: Point) -> Bool {
  @is_numbered_before(other) or (@is_dated_before(other) and not @shares_volume(other))
}

// Whether this point begins no later than `other` does.
pub fn Point.starts_by(self, other: Point) -> Bool {
  if @numbering is some(mine) and other.numbering is some(theirs) {
    return mine.starts_by(theirs) and not other.is_dated_before(self)
  }

  // A year may have several volumes, so "v.5 (1954)" needn't begin when 1954 does.
  if @numbering is not none { return @is_dated_before(other) }
  @period is some(mine) and other.period is some(theirs) and mine.first <= theirs.first
}

// Whether this point ends no later than `other` does.
pub fn Point.ends_by(self, other: Point) -> Bool {
  if @numbering is some(mine) and other.numbering is some(theirs) {
    return mine.ends_by(theirs) and not other.is_dated_before(self)
  }

  if other.numbering is not none { return @is_dated_before(other) }
  @period is some(mine) and other.period is some(theirs) and mine.last <= theirs.last
}

fn Point.skips_a_year_to(self, next: Point) -> Bool {
  @period is some(mine)
    and next.period is some(theirs)
    and theirs.first_year() > mine.last_year() + 1
}

// Whether a volume, an issue or a year is certainly left out between this point and a later one.
pub fn Point.skips_to(self, next: Point) -> Bool {
  (some(mine), some(theirs)) = (@numbering, next.numbering) else return @skips_a_year_to(next)
  if theirs.is_before(mine) { return @skips_a_year_to(next) }

  // Where the numbers go on, missing years may only be a pause in publication.
  whole_volume = Numbering { volume: mine.volume }
  mine.is_before(theirs)
    and not mine.is_followed_by(theirs)
    and not whole_volume.is_followed_by(theirs)
}

// Whether no issue can lie after this point and before `next`.
pub fn Point.reaches(self, next: Point) -> Bool {
  // Dates that don't suit the numbers are a sign that the numbering started again.
  if @numbering is some(mine) and next.numbering is some(theirs) {
    if mine.is_followed_by(theirs) { return not @skips_a_year_to(next) }
    return not mine.is_before(theirs) and not @is_dated_before(next)
  }

  (some(mine), some(theirs)) = (@period, next.period) else return false
  if @numbering is not none { return theirs.first <= mine.first }
  if next.numbering is not none { return theirs.last <= mine.last }
  theirs.first <= mine.last + 1
}

fn month_text(month: Month) -> Text {
  require month >= 0

  "{time.month_names[month % 12]} {month / 12}"
}

pub Period is Shown {
  fn text(self) -> Text {
    from = if @is_whole_years() { "{@first_year()}" } else { month_text(@first) }
    to = if @is_whole_years() { "{@last_year()}" } else { month_text(@last) }
    if from == to { from } else { "{from}/{to}" }
  }
}

pub Numbering is Shown {
  fn text(self) -> Text {
    if @issue is some(issue) { "v.{@volume} no.{issue}" } else { "v.{@volume}" }
  }
}

pub Point is Shown {
  fn text(self) -> Text {
    match (@numbering, @period) {
      (some(numbering), some(period)) => "{numbering} ({period})"
      (some(numbering), none) => "{numbering}"
      (none, some(period)) => "{period}"
      (none, none) => panic("a point has a numbering or a period")
    }
  }
}
