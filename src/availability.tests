import ./helpers { catalog, issns }
import ./model { History, Style }
import ./statements

const old_title = 0
const new_title = 1

fn renamed(earlier: Str, later: Str) -> Journal {
  catalog([
    "022 $a 1111-1119 | 785 0 $x 2222-2227 | 866 $a {earlier}",
    "022 $a 2222-2227 | 866 $a {later}",
  ])[0]
}

fn Journal.verdicts(self, title: Size, cited: Str) -> List<Verdict> {
  citation = Citation { title, point: statements.parse(cited)[0].first }
  findings(self, citation, helpers.today).map(finding => finding.verdict)
}

test "an issue is found under an earlier or a later title" {
  journal = renamed("v.1-20 (1950-1969)", "v.21(1970)-")
  title = each(old_title, new_title)
  expect journal.verdicts(title, each("v.1 (1950)", "v.5 (1954)", "1954")) == [:available, :absent]
  expect journal.verdicts(title, "v.30 (1979)") == [:absent, :available]
}

test "another title's volume with the same number isn't the cited one" {
  journal = renamed("v.1-20 (1950-1969)", "v.8(1976)-")
  expect journal.verdicts(new_title, "v.5 (1973)") == [:absent, :absent]
  expect journal.verdicts(new_title, each("v.5", "v.1 (1969)")) == [:uncertain, :absent]
  expect journal.verdicts(old_title, "v.5") == [:available, :absent]
}

test "the year of a title change is shared by both titles" {
  expect renamed("v.1 (2000)", "v.5 (2002)").verdicts(new_title, "v.1 (2000)")
    == [:uncertain, :absent]
  expect renamed("1950-1969", "1975-").verdicts(new_title, "v.1 (1969)") == [:uncertain, :absent]
}

test "an old title's open run doesn't cover the new title's gap" {
  journal = renamed("v.1(1950)-", "v.21-25 (1970-1974)")
  expect journal.verdicts(each(old_title, new_title), "v.30 (1979)") == [:uncertain, :absent]
  expect journal.verdicts(old_title, "v.5 (1954)") == [:available, :absent]
}

test "an old title's open run stops at the first run of any later title" {
  journal = catalog([
    "022 $a 1111-1119 | 785 0 $x 2222-2227 | 866 $a 1950-",
    "022 $a 3333-3335 | 780 0 $x 2222-2227 | 866 $a 1970, 1990 | 866 $a 1995",
  ])[0]
  expect journal.verdicts(old_title, "1969") == [:available, :absent, :absent]
  expect journal.verdicts(old_title, "1980") == [:uncertain, :absent, :absent]
}

test "a title that ran alongside isn't searched" {
  journal = catalog([
    "022 $a 1111-1119 | 245 $a Tides | 785 0 $x 3333-3335",
    "022 $a 2222-2227 | 245 $a Waves | 785 0 $x 3333-3335 | 866 $a v.1-20 (1950-1969)",
  ])[0]
  tides = journal.titles.find_where(title => title.name() == "Tides") else panic("it has a record")
  expect journal.verdicts(tides, "v.5 (1954)").is_empty()
}

fn Journal.index_of(self, issn: Str) -> Size {
  @titles.find_where(title => "{title}".contains(issn)) else panic("it has a record")
}

test "a title that changed back lies on both sides of the other" {
  journal = catalog([
    "022 $a 1111-1119 | 785 0 $x 2222-2227 | 866 $a 1970-1979 | 866 $a v.31(1980)-",
    "022 $a 2222-2227 | 785 8 $x 1111-1119 | 866 $a v.11-15 (1960-1964)",
  ])[0]
  expect not journal.verdicts(journal.index_of("2222-2227"), "v.21 (1970)").has(:available)
  expect journal.verdicts(journal.index_of("1111-1119"), "v.41 (1990)").has(:available)
}

test "answers match a journal's true history" (history: History) {
  journal = history.as_cataloged()
  shelves = history.counted_shelves()
  readable = shelves.flat_map(shelf => history.offered_issues_on(shelf))

  // An open run isn't always taken at its word once its title has been replaced.
  certain = shelves
    .filter(shelf => not shelf.is_open or history.title_of(shelf.a) == journal.titles.size - 1)
    .flat_map(shelf => history.offered_issues_on(shelf))

  for issue in 0..model.issue_count {
    for style in Style.all {
      point = statements.parse(history.cite(issue, style))[0].first
      found = findings(journal, Citation { title: history.title_of(issue), point }, model.today)
      expect found.size == shelves.size
      if found.any(finding => finding.verdict is :available) {
        expect readable.has(issue)
      } else if readable.has(issue) {
        expect found.any(finding => finding.verdict is :uncertain)
        expect style != :dated_issues or not certain.has(issue)
      }
    }
  }
}

test "an issue between a change and a change back is available only if it can be read" (
  history: History,
) {
  journal = history.as_cataloged(changes_back: true)
  title = journal.index_of(issns[1])
  readable = history.counted_shelves().flat_map(shelf => history.offered_issues_on(shelf))
  for issue in 0..model.issue_count {
    if history.title_of(issue) != 1 or readable.has(issue) { continue }
    for style in Style.all {
      point = statements.parse(history.cite(issue, style))[0].first
      found = findings(journal, Citation { title, point }, model.today)
      expect not found.any(finding => finding.verdict is :available)
    }
  }
}

// README.md's limits list what's left out here: open runs, undated citations and the year of a
// change.
test "under one ISSN, an issue is available only if it can be read" (drawn: History) {
  var history = drawn
  for edit shelf in history.shelves { shelf.is_open = false }
  journal = history.under_one_issn()
  readable = history.shelves.flat_map(shelf => history.offered_issues_on(shelf))
  for issue in 0..model.issue_count {
    year = model.all_issues().filter(other => model.year_of(other) == model.year_of(issue))
    if year.any(other => history.title_of(other) != history.title_of(issue)) { continue }
    for style in Style.all {
      if readable.has(issue) or not style.is_dated { continue }
      point = statements.parse(history.cite(issue, style))[0].first
      found = findings(journal, Citation { title: 0, point }, model.today)
      expect not found.any(finding => finding.verdict is :available)
    }
  }
}

// Each has the later title's holding quoted. V and Y are its first volume and year.
table Quoting | fields: Str {
  note        | "866 $a v.V(Y)- $z Cancelled"
  noted_place | "852 $b Main $z Ask | 866 $a v.V(Y)-"
  remark      | "866 $a v.V(Y)- | 866 $a Some missing"
  embargo     | "856 $3 v.V(Y)- $e varies"
  online      | "852 $b Internet | 866 $a v.V(Y)- | 856 $e 1 year"
  coded       | "853 $8 1 $a v. $i (year) | 863 $8 1.1 $a V- $i Y- $x Check"
  unpublished | "853 $8 1 $a v. $i (year) | 863 4 $8 1.1 $a V- $i Y-"
  no_year     | "780 0 $x 3333-3335 | 866 $a v.V(Y)-v.99"
}

type Age = Int where 1 <= it <= 60

test "an old title's open run ends where a later title's holding begins, though that's quoted" (
  quoting: Quoting,
  start: Age,
  cited: Age,
) {
  fields = quoting.fields.replace("V", "{start}").replace("Y", "{1949 + start}")
  journal = catalog([
    "022 $a 1111-1119 | 785 0 $x 2222-2227 | 866 $a v.1(1950)-",
    "022 $a 3333-3335 | 780 0 $x 2222-2227 | {fields}",
  ])[0]
  expect journal.verdicts(old_title, "v.{cited} ({1949 + cited})")
    == [if cited < start { Verdict.available } else { :uncertain }]
}
