// What the library has of one title in one place, and whether a cited issue can be read there.
import time { Date }
import ./embargoes { Embargo }
import ./issues { Issue }
import ./points { Month, Period, Point }
import ./runs { Gap, Run }

pub data Holding { place: Text, runs: List<Run>, embargo: Embargo? = none }
  where embargo is none or runs.all(run => not run.has_undated_end())

pub type Verdict = available | uncertain | embargoed | absent

pub spec fn Holding.offers(self, issue: Issue, today: Date) -> Bool {
  issue.is_in_any(@runs)
    and (if @embargo is some(embargo) { embargo.allows(issue.month, today) } else { true })
}

// Whether the holding offers every issue that the citation could mean.
pub spec fn Holding.offers_all(self, cited: Point, today: Date) -> Bool {
  every issue: Issue {
    if issue.is_at(cited) and issue.agrees_with_all(@runs) { @offers(issue, today) }
  }
}

// Whether the holding offers an issue that the citation could mean.
pub spec fn Holding.offers_any(self, cited: Point, today: Date) -> Bool {
  any issue: Issue { issue.is_at(cited) and @offers(issue, today) }
}

// Whether the issue came out during a run's last volume, and the embargo still covers some of that
// volume's dates. Then there's no telling how much of it is offered.
spec fn is_in_cut_volume(issue: Issue, run: Run, embargo: Embargo?, today: Date) -> Bool {
  (some(last), some(limit)) = (run.last, embargo) else return false
  last.numbering is not none
    and last.period is some(period)
    and issue.month >= period.first
    and not limit.allows(period.last, today)
}

// What a summary has to include: all that's offered, except in a last volume that an embargo cuts.
pub spec fn Holding.surely_offers(self, issue: Issue, today: Date) -> Bool {
  @offers(issue, today) and any run in @runs {
    issue.is_in(run) and not is_in_cut_volume(issue, run, @embargo, today)
  }
}

fn includes(run: Run, cited: Point) -> Bool {
  run.first.starts_by(cited) and (if run.last is some(last) { cited.ends_by(last) } else { true })
}

fn excludes(run: Run, cited: Point) -> Bool {
  cited.is_before(run.first) or (run.last is some(last) and last.is_before(cited))
}

fn is_over_by(period: Period?, month: Month) -> Bool {
  period is some(known) and known.last <= month
}

fn starts_after(period: Period?, month: Month) -> Bool {
  period is some(known) and known.first > month
}

// Whether an embargo would withhold none of this holding today.
pub fn Holding.is_past(self, embargo: Embargo?, today: Date) -> Bool {
  limit = embargo else return true
  last_allowed = limit.last_allowed_month(today)
  @runs.all(run => is_over_by(run.last?.period, last_allowed))
}

// Such a run lists what has arrived. One that ends at a volume or a year may be a subscription.
fn ends_at_dated_issue(run: Run) -> Bool {
  run.last?.numbering?.issue is not none and run.last?.period is not none
}

pub fn Holding.verdict(self, cited: Point, today: Date) -> Verdict {
  claim if result is :available { @offers_all(cited, today) }

  // An issue that's dated after this month is available only if a run ends at one that's as late.
  claim if result is :available
      and cited.period is some(period)
      and period.first > points.month_of(today.year, today.month) {
    any run in @runs {
      run.last?.numbering?.issue is not none
        and run.last?.period is some(end)
        and end.last >= period.first
    }
  }

  // Nobody is turned away from an issue that can be read here, whatever date is on its cover.
  claim if @offers_any(cited, today) { result is :available | :uncertain }

  // An issue is said to be under embargo only if it is, whichever day it came out.
  claim if result is :embargoed {
    @embargo is some(limit)
      and cited.period is some(period)
      and limit.withholds_all_from(period.first, today)
  }

  // A citation with the volume, issue and month is always enough, once that month has come.
  claim every issue: Issue {
    if issue.is_cited_in_full(cited)
        and @offers(issue, today)
        and issue.month <= points.month_of(today.year, today.month) {
      result is :available
    }
  }

  if @runs.all(run => excludes(run, cited)) { return :absent }
  embargo = @embargo else {
    is_ahead = starts_after(cited.period, points.month_of(today.year, today.month))
    has_arrived =
      @runs.any(run => includes(run, cited) and (not is_ahead or ends_at_dated_issue(run)))
    return if has_arrived { :available } else { :uncertain }
  }

  if starts_after(cited.period, embargo.last_partly_allowed_month(today)) { return :embargoed }
  last_allowed = embargo.last_allowed_month(today)
  is_offered = @runs.any(run => {
    includes(run, cited)
      and (is_over_by(cited.period, last_allowed) or is_over_by(run.last?.period, last_allowed))
  })

  if is_offered { :available } else { :uncertain }
}

// Returns a run that has all of this one that came out by the end of a month, and perhaps more.
fn cut_at(run: Run, month: Month) -> Run? {
  if is_over_by(run.last?.period, month) { return run }
  if month < 0 or starts_after(run.first.period, month) { return none }
  Run { first: run.first, last: Point { period: Period { first: month, last: month } } }
}

// Returns the part of a run that certainly came out by the end of a month.
fn part_through(run: Run, month: Month) -> Run? {
  // The last volume may stop anywhere in its year, so no month of that year is certain.
  if run.last is some(last) and last.numbering is not none {
    period = try last.period
    if period.last > month { return cut_at(run, min(month, period.first - 1)) }
  }

  cut_at(run, month)
}

// Returns the runs without what's under embargo today.
pub fn Holding.offered_runs(self, today: Date) -> List<Run> {
  claim every issue: Issue {
    if issue.is_in_any(result) and issue.agrees_with_all(@runs) { @offers(issue, today) }
  }

  claim every issue: Issue {
    if issue.agrees_with_all(@runs) { issue.agrees_with_all(result) }
  }

  claim every issue: Issue {
    if @surely_offers(issue, today) { issue.is_in_any(result) }
  }

  claim if @embargo is none { result == @runs }

  embargo = @embargo else return @runs
  last_allowed = embargo.last_allowed_month(today)
  @runs.filter_map(run => part_through(run, last_allowed))
}

// Whether `other` shows that nothing from `first` on came out by the end of a month.
fn dates_after(other: Point, first: Point, month: Month) -> Bool {
  (some(own), some(theirs)) = (first.numbering, other.numbering) else return false
  period = other.period else return false

  // The volume's earlier issues may have come out before the other's, even in the year before.
  is_later_issue = (theirs.issue else 1) > (own.issue else 1)
  own.volume == theirs.volume
    and if is_later_issue { period.first / 12 > month / 12 + 1 } else { period.first > month }
}

fn Holding.without_withheld_runs(self, starts: [Point], today: Date) -> Holding {
  claim every run in result.runs { @runs.has(run) }
  claim every issue: Issue {
    if starts.all(start => issue.agrees_with(start) and issue.is_near(start)) {
      result.offers(issue, today) == @offers(issue, today)
        and result.surely_offers(issue, today) == @surely_offers(issue, today)
    }
  }

  embargo = @embargo else return self
  last_allowed = embargo.last_allowed_month(today)
  runs = @runs.filter(run => {
    is_over_by(run.first.period, last_allowed)
      or is_over_by(run.last?.period, last_allowed)
      or not starts.any(start => dates_after(start, run.first, last_allowed))
  })

  Holding { ..self, runs }
}

// Leaves out each run that's all under embargo, if it takes another run's date to show that.
pub fn without_withheld_runs(holdings: [Holding], today: Date) -> List<Holding> {
  claim result.size == holdings.size
  claim every at, holding in holdings {
    every run in result[at].runs { holding.runs.has(run) }
  }

  // No issue that can be read is lost.
  claim every issue: Issue {
    if every holding in holdings {
      every run in holding.runs { issue.agrees_with(run.first) and issue.is_near(run.first) }
    } {
      every at, holding in holdings {
        result[at].offers(issue, today) == holding.offers(issue, today)
          and result[at].surely_offers(issue, today) == holding.surely_offers(issue, today)
      }
    }
  }

  starts = holdings.flat_map(holding => holding.runs.map(run => run.first))
  prove every start in starts {
    any holding in holdings {
      any run in holding.runs { run.first == start }
    }
  }

  holdings.map(holding => holding.without_withheld_runs(starts, today))
}

// Returns all that can be read today, in any of the holdings.
pub fn combine(holdings: [Holding], today: Date) -> List<Run> {
  claim every issue: Issue {
    if issue.is_in_any(result) and holdings.all(holding => issue.agrees_with_all(holding.runs)) {
      any holding in holdings { holding.offers(issue, today) }
    }
  }

  // Combining never loses an issue.
  claim every issue: Issue {
    if holdings.all(holding => issue.agrees_with_all(holding.runs))
        and holdings.any(holding => holding.surely_offers(issue, today)) {
      issue.is_in_any(result)
    }
  }

  runs.merge(holdings.flat_map(holding => holding.offered_runs(today)))
}

// Unlike `offered_runs`, this keeps the allowed months of a last volume that the embargo cuts.
pub fn Holding.possibly_offered_runs(self, today: Date) -> List<Run> {
  claim every issue: Issue {
    if @offers(issue, today) { issue.is_in_any(result) }
  }

  claim every issue: Issue {
    if issue.agrees_with_all(@runs) { issue.agrees_with_all(result) }
  }

  embargo = @embargo else return @runs
  last_allowed = embargo.last_allowed_month(today)
  @runs.filter_map(run => cut_at(run, last_allowed))
}

// Returns the stretches in which nothing can be read today, in any of the holdings.
pub fn gaps(holdings: [Holding], today: Date) -> List<Gap> {
  // A gap that's named is really missing.
  claim every issue: Issue {
    if holdings.all(holding => issue.agrees_with_all(holding.runs))
        and holdings.any(holding => holding.offers(issue, today)) {
      every gap in result { not issue.is_in_gap(gap) }
    }
  }

  runs.gaps(runs.merge(holdings.flat_map(holding => holding.possibly_offered_runs(today))))
}

pub Holding is Shown {
  fn text(self) -> Text {
    exception = if @embargo is some(embargo) { ", except {embargo}" } else { "" }
    "{@place}: {runs.list_text(@runs)}{exception}"
  }
}
