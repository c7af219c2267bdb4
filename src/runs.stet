// Unbroken runs of issues, and how they combine.
import ./issues { Issue }
import ./points { Point }

// A run with no last point is still being received.
pub data Run { first: Point, last: Point? }

pub Run is Shown {
  fn text(self) -> Text {
    last = @last else return "{@first} onward"

    // An embargo can end a run at a date when its first volume may not have come out yet.
    if @first.numbering is not none and last.numbering is none and not @first.ends_by(last) {
      return "any issues from {@first} on that came out by {last}"
    }

    if last == @first { "{last}" } else { "{@first} to {last}" }
  }
}

pub fn list_text(runs: [Run]) -> Text { runs.map(run => "{run}").join("; ") }

pub fn Run.is_backwards(self) -> Bool {
  @last is some(last) and (last.is_numbered_before(@first) or last.is_dated_before(@first))
}

pub fn Run.has_undated_end(self) -> Bool { @last is some(last) and last.period is none }

pub fn Run.has_undated_volume(self) -> Bool { @first.period is none or @has_undated_end() }

pub fn all_start_after(runs: [Run], point: Point) -> Bool {
  runs.all(run => point.is_before(run.first))
}

pub fn all_dated_before(runs: [Run], point: Point) -> Bool {
  runs.all(run => run.last is some(last) and last.is_dated_before(point))
}

fn Run.reaches(self, next: Run) -> Bool {
  last = @last else return true
  last.reaches(next.first)
}

fn Run.ends_by(self, other: Run) -> Bool {
  limit = other.last else return true
  @last is some(last) and last.ends_by(limit)
}

spec fn is_far_before(a: Run, b: Run) -> Bool {
  last = a.last else return false
  (last.numbering is some(from) and b.first.numbering is some(to) and to.volume > from.volume + 1)
    or (last.period is some(end)
      and b.first.period is some(start)
      and start.first / 12 > end.last / 12 + 1)
}

// Returns one run with the issues of both, or none if there may be a gap between them, or there's
// no telling which starts or ends first.
fn join(a: Run, b: Run) -> Run? {
  claim every issue: Issue {
    if result is some(joined) and issue.agrees_with_ends(a) and issue.agrees_with_ends(b) {
      issue.agrees_with_ends(joined) and issue.is_in(joined) == (issue.is_in(a) or issue.is_in(b))
    }
  }

  // Even if the records contradict each other, no join crosses a missing volume or year.
  claim if is_far_before(a, b) or is_far_before(b, a) { result is none }

  if not a.reaches(b) or not b.reaches(a) { return none }
  if not a.first.starts_by(b.first) and not b.first.starts_by(a.first) { return none }
  if not a.ends_by(b) and not b.ends_by(a) { return none }

  Run {
    first: if a.first.starts_by(b.first) { a.first } else { b.first },
    last: if b.ends_by(a) { a.last } else { b.last },
  }
}

// Adds a run to a list, and joins it to each one there that it meets.
fn with_run(runs: [Run], added: Run) -> List<Run> {
  claim every issue: Issue {
    if issue.agrees_with_all(runs) and issue.agrees_with_ends(added) {
      issue.agrees_with_all(result)
        and issue.is_in_any(result) == (issue.is_in_any(runs) or issue.is_in(added))
    }
  }

  var apart = List<Run>(), grown = added
  for at, run in runs {
    // Each run so far has either been set apart or become part of `grown`.
    invariant every issue: Issue {
      if issue.agrees_with_all(runs) and issue.agrees_with_ends(added) {
        issue.agrees_with_all(apart)
          and issue.agrees_with_ends(grown)
          and (issue.is_in_any(apart) or issue.is_in(grown))
            == (issue.is_in_any(runs[..at]) or issue.is_in(added))
      }
    }

    if join(run, grown) is some(joined) { grown = joined } else { apart.push(run) }
  }

  apart.push(grown)
  apart
}

// Dates give the order if every run has one, since numbering can start again.
fn sorted_by_start(runs: [Run]) -> List<Run> {
  is_dated = runs.all(run => run.first.period is not none)
  runs.sorted_by(run => {
    month = run.first.period?.first else 0
    numbering = run.first.numbering else points.Numbering { volume: Int.max_value() }
    (if is_dated { month } else { 0 }, numbering.volume, numbering.issue else 1, month)
  })
}

// A lower number doesn't come first if it has a later date.
fn Run.comes_before(self, other: Run) -> Bool {
  last = @last else return false
  if other.first.is_dated_before(@first) or other.first.is_dated_before(last) { return false }
  last.is_dated_before(other.first) or last.is_numbered_before(other.first)
}

pub fn Run.may_overlap(self, other: Run) -> Bool {
  not @comes_before(other) and not other.comes_before(self)
}

// No one key sorts all runs: "no.8 (1954)" has an earlier date than "no.3 (March 1954)". So each
// run also moves ahead of any that it certainly comes before.
fn in_order(runs: [Run]) -> List<Run> {
  claim is_permutation(result, runs)

  sorted = sorted_by_start(runs)
  var ordered = List<Run>()
  for at, run in sorted {
    invariant is_permutation(ordered, sorted[..at])

    ordered.insert(ordered.find_where(other => run.comes_before(other)) else ordered.size, run)
  }

  ordered
}

// Joins the runs that overlap or follow each other, and puts them in order.
pub fn merge(runs: [Run]) -> List<Run> {
  // Merging never closes a real gap, and never loses an issue.
  claim every issue: Issue {
    if issue.agrees_with_all(runs) { issue.is_in_any(result) == issue.is_in_any(runs) }
  }

  claim every issue: Issue {
    if issue.agrees_with_all(runs) { issue.agrees_with_all(result) }
  }

  ordered = sorted_by_start(runs)
  var merged = List<Run>()
  for at, run in ordered {
    invariant every issue: Issue {
      if issue.agrees_with_all(ordered) {
        issue.agrees_with_all(merged) and issue.is_in_any(merged) == issue.is_in_any(ordered[..at])
      }
    }

    merged = with_run(merged, run)
  }

  in_order(merged)
}

// A stretch between two runs. It's only a possible gap if the runs may follow each other.
pub data Gap { after: Point, before: Point }

pub fn Gap.wording(self, is_in_doubt: Bool = false) -> Text {
  kind = if @after.skips_to(@before) and not is_in_doubt { "Gap" } else { "Possible gap" }
  "{kind} between {@after} and {@before}"
}

// Whether the run may have an issue in the gap. It may be from another title's numbering, so its
// dates can rule that out, whatever its volumes.
fn Run.may_fill(self, gap: Gap) -> Bool {
  ends_before = @last is some(last) and (last.ends_by(gap.after) or last.is_dated_before(gap.after))
  starts_after = gap.before.starts_by(@first) or gap.before.is_dated_before(@first)
  not ends_before and not starts_after
}

pub fn Gap.may_be_filled_by(self, runs: [Run]) -> Bool {
  claim every issue: Issue {
    if issue.is_in_gap(self)
        and issue.is_in_any(runs)
        and issue.agrees_with(@after)
        and issue.agrees_with(@before)
        and issue.agrees_with_all(runs) {
      result
    }
  }

  runs.any(run => run.may_fill(self))
}

fn all_start_from(runs: [Run], start: Point) -> Bool { runs.all(run => start.starts_by(run.first)) }

fn all_end_by(runs: [Run], end: Point) -> Bool {
  // The runs are in order, so one that ends later is found soonest from the back.
  runs.last_where(run => not (run.last is some(last) and last.ends_by(end))) is none
}

// Returns the earliest of the runs' starts. There's no telling whether "v.48 (1997)" or "March
// 1997" is earlier, and then it returns just a date, "1997".
fn earliest_start(runs: [Run]) -> Point? {
  if runs.first_where(run => all_start_from(runs, run.first)) is some(run) { return run.first }
  date = Point {
    period: try runs.filter_map(run => run.first.period).min_by(period => period.first),
  }

  if all_start_from(runs, date) { date } else { none }
}

// Returns the latest of the runs' ends, or just a date in the same way.
fn latest_end(runs: [Run]) -> Point? {
  if runs.last_where(run => run.last is some(last) and all_end_by(runs, last)) is some(run) {
    return run.last
  }

  date = Point {
    period: try runs.filter_map(run => run.last?.period).max_by(period => period.last),
  }

  if all_end_by(runs, date) { date } else { none }
}

spec fn is_before_year(point: Point?, year: Int) -> Bool {
  point?.period is some(period) and period.last < 12 * year
}

spec fn is_after_year(point: Point, year: Int) -> Bool {
  point.period is some(period) and period.first >= 12 * (year + 1)
}

spec fn is_year_between(earlier: [Run], year: Int, later: [Run]) -> Bool {
  earlier.all(run => is_before_year(run.last, year))
    and later.all(run => is_after_year(run.first, year))
}

spec fn Gap.has_year(self, year: Int) -> Bool {
  is_before_year(@after, year) and is_after_year(@before, year)
}

fn gap_between(earlier: [Run], later: [Run]) -> Gap? {
  claim every issue: Issue {
    if result is some(gap)
        and issue.is_in_gap(gap)
        and issue.agrees_with_all(earlier)
        and issue.agrees_with_all(later) {
      not issue.is_in_any(earlier) and not issue.is_in_any(later)
    }
  }

  claim every year: Int {
    if not earlier.is_empty() and not later.is_empty() and is_year_between(earlier, year, later) {
      result is some(gap) and gap.has_year(year)
    }
  }

  (after, before) = (try latest_end(earlier), try earliest_start(later))
  is_in_order = after.is_numbered_before(before) or after.is_dated_before(before)
  if is_in_order and not after.reaches(before) { Gap { after, before } } else { none }
}

// Returns the gaps between merged runs. It leaves out any that a third run may fill, as "1997-" may
// fill the one in "v.1-5, v.7-9".
pub fn gaps(merged: [Run]) -> List<Gap> {
  claim every issue: Issue {
    if issue.agrees_with_all(merged) and issue.is_in_any(merged) {
      every gap in result { not issue.is_in_gap(gap) }
    }
  }

  // Wherever the list passes over a whole year, a gap is named.
  claim every year: Int {
    every index in 1..merged.size {
      if is_year_between(merged[..index], year, merged[index..]) {
        any gap in result { gap.has_year(year) }
      }
    }
  }

  var found = List<Gap>()
  for index in 1..merged.size {
    if gap_between(merged[..index], merged[index..]) is some(gap) { found.push(gap) }
  }

  found
}
