// Finds the title that a student names, and words the answer to their citation.
import text_search
import time { Date }
import ./availability { Citation, Finding }
import ./holdings { Holding, Verdict }
import ./issns { Issn }
import ./journals { Journal, Title }
import ./points { Point }

pub data Answer { is_available: Bool = false, paragraphs: List<List<Text>> }

table verdict_label(verdict: Verdict) -> Str {
  :available => "Available"
  :uncertain => "Uncertain"
  :embargoed => "Under embargo"
  :absent    => "Not held"
}

// A holding that couldn't be interpreted may have any issue.
fn overall_verdict(findings: [Finding], has_unread_holdings: Bool) -> Verdict {
  claim (result is :available) == findings.any(finding => finding.verdict is :available)
  claim (result is :absent)
    == (findings.all(finding => finding.verdict is :absent) and not has_unread_holdings)

  claim if has_unread_holdings or findings.any(finding => finding.verdict is :uncertain) {
    result is :available | :uncertain
  }

  verdicts = findings.map(finding => finding.verdict)
  if verdicts.has(:available) { return :available }
  if verdicts.has(:uncertain) or has_unread_holdings { return :uncertain }
  if verdicts.has(:embargoed) { :embargoed } else { :absent }
}

fn title_note(journal: Journal, title: Size, citation: Citation) -> Text {
  if title == citation.title { "" } else { ", under the title {journal.titles[title].name()}" }
}

// Whether one of the journal's holdings offers every issue that the citation could mean.
spec fn is_offered_in(journal: Journal, cited: Point, today: Date) -> Bool {
  any title in 0..journal.titles.size {
    any holding: Holding {
      journal.has_holding(title, holding) and holding.offers_all(cited, today)
    }
  }
}

// Whether an issue that the citation could mean is offered under its title, or one before or after.
spec fn can_be_read(journal: Journal, citation: Citation, today: Date) -> Bool {
  any title in 0..journal.titles.size {
    journal.is_in_line(citation.title, title) and any holding: Holding {
      journal.has_holding(title, holding) and holding.offers_any(citation.point, today)
    }
  }
}

spec fn can_be_read_by_issn(journal: Journal, issn: Issn?, cited: Point, today: Date) -> Bool {
  number = issn else return false
  any index, title in journal.titles {
    title.issns.has(number) and can_be_read(journal, Citation { title: index, point: cited }, today)
  }
}

// A query by name may be for any journal.
spec fn may_be_asked_for(journal: Journal, issn: Issn?) -> Bool {
  number = issn else return true
  any title in journal.titles { title.issns.has(number) }
}

spec fn Answer.has_heading(self, words: Str) -> Bool {
  any paragraph in @paragraphs {
    paragraph.first() is some(heading) and heading.starts_with(words)
  }
}

spec fn Answer.says_available_or_uncertain(self) -> Bool {
  @has_heading("Available: ") or @has_heading("Uncertain: ")
}

// What an answer names: the holdings that may have the issue, and the titles that have quoted ones.
data Evidence { findings: List<Finding>, quoted_titles: List<u32> }

fn evidence(journal: Journal, citation: Citation, today: Date) -> Evidence {
  findings = availability.findings(journal, citation, today)
  lineage = journal.lineage(citation.title)
  Evidence {
    findings: findings.filter(finding => finding.verdict is not :absent),
    quoted_titles: lineage.filter(title => not journal.titles[title].unread_holdings().is_empty()),
  }
}

fn answer_in(journal: Journal, citation: Citation, today: Date) -> Answer {
  claim result.is_available == result.has_heading("Available: ")
  claim if result.is_available { is_offered_in(journal, citation.point, today) }

  // Nobody is turned away from an issue that can be read.
  claim if can_be_read(journal, citation, today) { result.says_available_or_uncertain() }

  // Nor from one that a quoted holding may have.
  claim every index, title in journal.titles {
    if journal.is_in_line(citation.title, index)
        and title.records.any(record => not record.unread_holdings.is_empty()) {
      result.says_available_or_uncertain()
    }
  }

  Evidence { findings, quoted_titles } = evidence(journal, citation, today)
  quotes = quoted_titles.flat_map(title => {
    note = title_note(journal, title, citation)
    journal.titles[title].unread_holdings().map(holding => "  Ask a librarian: {holding}{note}")
  })

  verdict = overall_verdict(findings, has_unread_holdings: not quotes.is_empty())
  var lines: List<Text> = [
    "{verdict_label(verdict)}: {journal.titles[citation.title]}, {citation.point}",
  ]
  for finding in findings.sorted_by(finding => Int(finding.verdict)) {
    note = title_note(journal, finding.title, citation)
    lines.push("  {verdict_label(finding.verdict)}: {finding.holding}{note}")
  }

  lines += quotes
  if verdict is :uncertain and findings.any(finding => finding.verdict is :uncertain) {
    lines.push(
      "  If a full citation (volume, issue, year and month) doesn't settle it, ask a librarian."
    )
  }

  Answer { is_available: verdict is :available, paragraphs: [lines] }
}

fn name_key(name: Str) -> Text {
  text_search.fold(name).words().list().join(" ").trim_suffix(".")
}

fn has_name(title: Title, matches: fn(Str) -> Bool) -> Bool {
  title.names.any(name => matches(name_key(name)))
}

// Similar titles are only listed, for the student to choose from.
fn not_found(catalog: [Journal], query: Str) -> Answer {
  key = name_key(query)
  var lines: List<Text> = ["No journal has the ISSN or title \"{query}\"."]
  for journal in catalog {
    for title in journal.titles {
      if has_name(title, name => name.contains(key)) { lines.push("  Similar title: {title}") }
    }
  }

  Answer { paragraphs: [lines] }
}

// Answers for each title that has the ISSN, or the name if no ISSN was given.
fn answers_in(journal: Journal, issn: Issn?, key: Str, cited: Point, today: Date) -> List<Answer> {
  claim every found in result {
    if found.is_available or found.has_heading("Available: ") {
      may_be_asked_for(journal, issn) and is_offered_in(journal, cited, today)
    }
  }

  claim if can_be_read_by_issn(journal, issn, cited, today) {
    any found in result { found.says_available_or_uncertain() }
  }

  var answers = List<Answer>()
  for index, title in journal.titles {
    is_match = if issn is some(number) {
      title.issns.has(number)
    } else {
      has_name(title, name => name == key)
    }

    if is_match {
      answers.push(answer_in(journal, Citation { title: index, point: cited }, today))
    }
  }

  answers
}

fn titles_named(journal: Journal, key: Str) -> List<Int> {
  List
    .filled_by(journal.titles.size, index => index)
    .filter(index => has_name(journal.titles[index], name => name == key))
}

// Returns the latest title's answer, if all the titles with this name are earlier or later titles
// of one another, and their answers would say the same of every holding.
fn shared_answer(catalog: [Journal], key: Str, cited: Point, today: Date) -> Answer? {
  if catalog.count(journal => not titles_named(journal, key).is_empty()) > 1 { return none }
  journal = try catalog.first_where(journal => not titles_named(journal, key).is_empty())
  named = titles_named(journal, key)
  latest = Citation { title: try named.last(), point: cited }
  latest_evidence = evidence(journal, latest, today)
  for title in named {
    lineage = journal.lineage(title)
    if not named.all(other => lineage.any(found => found == other)) { return none }
    if evidence(journal, Citation { title, point: cited }, today) != latest_evidence { return none }
  }

  answer_in(journal, latest, today)
}

// `query` is an ISSN or a whole title.
pub fn answer(catalog: [Journal], query: Str, cited: Point, today: Date) -> Answer {
  claim if result.is_available or result.has_heading("Available: ") {
    any journal in catalog {
      may_be_asked_for(journal, Issn.parse(query.trim())) and is_offered_in(journal, cited, today)
    }
  }

  claim every journal in catalog {
    if can_be_read_by_issn(journal, Issn.parse(query.trim()), cited, today) {
      result.says_available_or_uncertain()
    }
  }

  (issn, key) = (Issn.parse(query.trim()), name_key(query))
  answers = catalog.flat_map(journal => answers_in(journal, issn, key, cited, today))
  match answers {
    [] => not_found(catalog, query)
    [only] => only
    else => {
      if issn is none and shared_answer(catalog, key, cited, today) is some(one) { return one }
      warning = "{answers.size} separate titles have this name. Check the ISSN of the one you want."
      Answer { paragraphs: [[warning]] + answers.flat_map(each => each.paragraphs) }
    }
  }
}
