import ./statements

const today = Date { year: 2027, month: 7, day: 8 }

fn holding(statement: Str, embargo: Embargo? = none) -> Holding {
  Holding { place: "Online", runs: statements.parse(statement), embargo }
}

fn Holding.ask(self, citation: Str) -> Verdict {
  @verdict(statements.parse(citation)[0].first, today)
}

test "an issue is available inside a run, and absent in a gap" {
  shelf = holding("v.1(1950)-v.8:no.2(1957), v.11(1960)-v.20(1969)")
  expect shelf.ask(each("v.1", "v.8:no.2", "v.20:no.12 (1969)", "1955")) == :available
  expect shelf.ask(each("v.8:no.3", "v.9", "v.21", "1958", "v.9 (1955)", "v.5 (1984)")) == :absent
}

test "a citation that may lie on either side of a run's end is uncertain" {
  shelf = holding("v.1(1950)-v.8:no.2(1957)")
  expect shelf.ask(each("v.8", "1957", "v.8:no.1 (1958)")) == :uncertain
  expect holding("1997-").ask("v.3") == :uncertain
  expect holding("v.1-").ask("1997") == :uncertain
}

test "an open run doesn't make the future available" {
  expect holding("1997-").ask("July 2027") == :available
  expect holding("1997-").ask(each("Aug. 2027", "v.99 (2999)")) == :uncertain
  expect holding("1997-2026").ask("Aug. 2027") == :absent
}

test "an issue may arrive before its cover date" {
  expect holding("v.1(1950)-v.78:no.8(2027:Aug.)").ask("v.78:no.8 (Aug. 2027)") == :available
  expect holding(each("1997-", "1997-2030", "v.1(1950)-v.78(2027)")).ask("v.78:no.8 (Aug. 2027)")
    == :uncertain
}

test "an embargo withholds recent issues" {
  online = holding("v.48(1997)-", :months(12))
  expect online.ask(each("2025", "June 2026", "v.48 (1997)")) == :available
  expect online.ask(each("Aug. 2026", "v.78 (2027)")) == :embargoed
  expect online.ask(each("2026", "July 2026", "v.60")) == :uncertain
}

test "a month that's partly past the embargo is uncertain" {
  expect holding("1997-", :days(10)).ask("June 2027") == :uncertain
  expect holding("1997-", :days(7)).ask("July 2027") == :embargoed
  expect holding("1997-", :moving_wall(1)).ask("Jan. 2026") == :embargoed
}

test "an embargo doesn't touch a run that ended before it" {
  online = holding("v.1(1950)-v.20(1969)", :years(5))
  expect online.ask("v.20") == :available
  expect online.offered_runs(today) == online.runs
}

test "a run is cut where its embargo begins" {
  (statement, offered) = each(
    ("v.48(1997)-", "v.48 (1997) to June 2026"),
    ("1997-2026", "1997 to June 2026"),
    ("v.48(1997)-v.77(2026)", "v.48 (1997) to December 2025"),
    ("2027-", ""),
  )
  expect runs.list_text(holding(statement, :months(12)).offered_runs(today)) == offered
}

test "embargoed years don't fill a gap in print" {
  both = [holding("2000-2023, 2027-"), holding("2010-", :moving_wall(2))]
  expect runs.list_text(combine(both, today)) == "2000 to December 2024; 2027 onward"
}
