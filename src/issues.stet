// What points and runs say about real issues. These are the terms that the claims are written in,
// so they call none of the comparisons that they're used to judge.
import ./points { Numbering, Period, Point }
import ./runs { Gap, Run }

// An issue as it was published. The program never has one, since it only sees records of them.
pub data Issue { volume: points.Volume, number: points.IssueNumber, month: points.Month }
  where month >= 0

spec fn Issue.is_numbered_from(self, first: Numbering) -> Bool {
  @volume > first.volume or (@volume == first.volume and @number >= (first.issue else @number))
}

spec fn Issue.is_numbered_up_to(self, last: Numbering) -> Bool {
  @volume < last.volume or (@volume == last.volume and @number <= (last.issue else @number))
}

pub spec fn Issue.is_from(self, first: Point) -> Bool {
  (if first.numbering is some(numbering) { @is_numbered_from(numbering) } else { true })
    and (if first.period is some(period) { @month >= period.first } else { true })
}

pub spec fn Issue.is_up_to(self, last: Point) -> Bool {
  (if last.numbering is some(numbering) { @is_numbered_up_to(numbering) } else { true })
    and (if last.period is some(period) { @month <= period.last } else { true })
}

pub spec fn Issue.is_at(self, point: Point) -> Bool { @is_from(point) and @is_up_to(point) }

pub spec fn Issue.is_cited_in_full(self, point: Point) -> Bool {
  (some(numbering), some(period)) = (point.numbering, point.period) else return false
  numbering.volume == @volume
    and numbering.issue == @number
    and period.first == @month
    and period.last == @month
}

pub spec fn Issue.is_in(self, run: Run) -> Bool {
  @is_from(run.first) and (if run.last is some(last) { @is_up_to(last) } else { true })
}

pub spec fn Issue.is_in_gap(self, gap: Gap) -> Bool {
  not @is_up_to(gap.after) and not @is_from(gap.before)
}

// Whether the point's date is right, as far as this issue can show. If a record says "v.5 (1954)",
// then v.5 came out in 1954, no earlier volume came out after that, and no later one before it.
pub spec fn Issue.agrees_with(self, point: Point) -> Bool {
  (some(numbering), some(period)) = (point.numbering, point.period) else return true
  (not @is_numbered_from(numbering) or @month >= period.first)
    and (not @is_numbered_up_to(numbering) or @month <= period.last)
}

// Whether the issue shows no volume to span three years. If a record says "v.5 no.3 (1954)", then
// none of v.5 came out before 1953.
pub spec fn Issue.is_near(self, point: Point) -> Bool {
  (some(numbering), some(period)) = (point.numbering, point.period) else return true
  @volume < numbering.volume or @month / 12 >= period.first / 12 - 1
}

pub spec fn Issue.agrees_with_ends(self, run: Run) -> Bool {
  @agrees_with(run.first) and (if run.last is some(last) { @agrees_with(last) } else { true })
}

pub spec fn Issue.agrees_with_all(self, runs: [Run]) -> Bool {
  every run in runs { @agrees_with_ends(run) }
}

pub spec fn Issue.is_in_any(self, runs: [Run]) -> Bool {
  any run in runs { @is_in(run) }
}
