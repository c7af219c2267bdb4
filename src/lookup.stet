// Finds the title that a student names, and words the answer to their citation.
import time { Date }
import ./availability { Citation, Finding }
import ./holdings { Holding, Verdict }
import ./issns { Issn }
import ./journals { Journal, Title, name_key }
import ./points { Point }
import ./quotes { UnreadHolding }

pub data Answer { is_available: Bool = false, paragraphs: List<List<Text>> }

table verdict_label(verdict: Verdict) -> Str {
  :available => "Available"
  :uncertain => "Uncertain"
  :embargoed => "Under embargo"
  :absent    => "Not held"
}

// A holding that couldn't be interpreted may have any issue.
fn overall_verdict(findings: [Finding], has_unread_holdings: Bool) -> Verdict {
  claim (result is :available) == findings.any(finding => finding.verdict is :available)
  claim (result is :absent)
    == (findings.all(finding => finding.verdict is :absent) and not has_unread_holdings)

  claim if has_unread_holdings or findings.any(finding => finding.verdict is :uncertain) {
    result is :available | :uncertain
  }

  verdicts = findings.map(finding => finding.verdict)
  if verdicts.has(:available) { return :available }
  if verdicts.has(:uncertain) or has_unread_holdings { return :uncertain }
  if verdicts.has(:embargoed) { :embargoed } else { :absent }
}

fn title_note(journal: Journal, title: Size, citation: Citation) -> Text {
  if title == citation.title { "" } else { ", under the title {journal.titles[title].name()}" }
}

fn quote_line(holding: UnreadHolding) -> Text { "  Ask a librarian: {holding}" }

// Whether one of the journal's holdings offers every issue that the citation could mean.
spec fn is_offered_in(journal: Journal, cited: Point, today: Date) -> Bool {
  any title in 0..journal.titles.size {
    any holding: Holding {
      journal.has_holding(title, holding) and holding.offers_all(cited, today)
    }
  }
}

// Whether an issue that the citation could mean is offered under its title, or one before or after.
spec fn can_be_read(journal: Journal, citation: Citation, today: Date) -> Bool {
  any title in 0..journal.titles.size {
    journal.is_in_line(citation.title, title) and any holding: Holding {
      journal.has_holding(title, holding) and holding.offers_any(citation.point, today)
    }
  }
}

// Whether the holding is quoted under the cited title, or one before or after.
spec fn is_quoted_in_line(journal: Journal, cited_title: Int, holding: UnreadHolding) -> Bool {
  any index, title in journal.titles {
    journal.is_in_line(cited_title, index)
      and any record in title.records { record.reading.unread_holdings.has(holding) }
  }
}

spec fn is_asked_for(title: Title, issn: Issn?, key: Str) -> Bool {
  number = issn else return any name in title.names { name_key(name) == key }
  title.issns.has(number)
}

// A query by name may be for any journal.
spec fn may_be_asked_for(journal: Journal, issn: Issn?) -> Bool {
  number = issn else return true
  any title in journal.titles { title.issns.has(number) }
}

spec fn Answer.has_heading(self, words: Str) -> Bool {
  any paragraph in @paragraphs {
    paragraph.first() is some(heading) and heading.starts_with(words)
  }
}

spec fn Answer.says_available_or_uncertain(self) -> Bool {
  @has_heading("Available: ") or @has_heading("Uncertain: ")
}

spec fn Answer.quotes(self, holding: UnreadHolding) -> Bool {
  any paragraph in @paragraphs {
    any line in paragraph { line.starts_with(quote_line(holding)) }
  }
}

// Nobody is turned away from an issue that can be read, nor from one that a quoted holding may
// have, and each such holding is shown.
spec fn Answer.turns_nobody_away(self, journal: Journal, citation: Citation, today: Date) -> Bool {
  opaque
  (not can_be_read(journal, citation, today) or @says_available_or_uncertain())
    and every holding: UnreadHolding {
      if is_quoted_in_line(journal, citation.title, holding) {
        @says_available_or_uncertain() and @quotes(holding)
      }
    }
}

// What an answer names: the holdings that may have the issue, and those that are quoted.
data Evidence { findings: List<Finding>, quoted: List<Quoted> }
data Quoted { title: Size, holding: UnreadHolding }

spec fn Answer.shows(self, found: Evidence) -> Bool {
  (not found.findings.any(finding => finding.verdict is :available | :uncertain)
      or @says_available_or_uncertain())
    and every each in found.quoted { @says_available_or_uncertain() and @quotes(each.holding) }
}

fn evidence(journal: Journal, citation: Citation, today: Date) -> Evidence {
  claim if result.findings.any(finding => finding.verdict is :available) {
    is_offered_in(journal, citation.point, today)
  }

  claim if can_be_read(journal, citation, today) {
    result.findings.any(finding => finding.verdict is :available | :uncertain)
  }

  claim every holding: UnreadHolding {
    if is_quoted_in_line(journal, citation.title, holding) {
      result.quoted.any(each => each.holding == holding)
    }
  }

  findings = availability.findings(journal, citation, today)
  quoted = journal.lineage(citation.title).flat_map(title => {
    journal.titles[title].unread_holdings().map(holding => Quoted { title, holding })
  })

  Evidence { findings: findings.filter(finding => finding.verdict is not :absent), quoted }
}

fn answer_in(journal: Journal, citation: Citation, today: Date) -> Answer {
  claim result.is_available == result.has_heading("Available: ")
  claim if result.is_available { is_offered_in(journal, citation.point, today) }
  claim result.shows(evidence(journal, citation, today))
  claim result.turns_nobody_away(journal, citation, today)

  Evidence { findings, quoted } = evidence(journal, citation, today)
  quotes = quoted.map(each => quote_line(each.holding) + title_note(journal, each.title, citation))
  verdict = overall_verdict(findings, has_unread_holdings: not quotes.is_empty())
  var lines: List<Text> = [
    "{verdict_label(verdict)}: {journal.titles[citation.title]}, {citation.point}",
  ]
  for finding in findings.sorted_by(finding => Int(finding.verdict)) {
    note = title_note(journal, finding.title, citation)
    lines.push("  {verdict_label(finding.verdict)}: {finding.holding}{note}")
  }

  lines += quotes
  if verdict is :uncertain and findings.any(finding => finding.verdict is :uncertain) {
    lines.push(
      "  If a full citation (volume, issue, year and month) doesn't settle it, ask a librarian."
    )
  }

  Answer { is_available: verdict is :available, paragraphs: [lines] }
}

fn has_name(title: Title, matches: fn(Str) -> Bool) -> Bool {
  title.names.any(name => matches(name_key(name)))
}

// Similar titles are only listed, for the student to choose from.
fn not_found(catalog: [Journal], query: Str) -> Answer {
  claim not result.is_available and not result.has_heading("Available: ")

  key = name_key(query)
  var lines: List<Text> = ["No journal has the ISSN or title \"{query}\"."]
  for journal in catalog {
    for title in journal.titles {
      if has_name(title, name => name.contains(key)) { lines.push("  Similar title: {title}") }
    }
  }

  Answer { paragraphs: [lines] }
}

// Answers for each title that has the ISSN, or the name if no ISSN was given.
fn answers_in(journal: Journal, issn: Issn?, key: Str, cited: Point, today: Date) -> List<Answer> {
  claim every found in result {
    if found.is_available or found.has_heading("Available: ") {
      may_be_asked_for(journal, issn) and is_offered_in(journal, cited, today)
    }
  }

  claim every index, title in journal.titles {
    if is_asked_for(title, issn, key) {
      any found in result {
        found.turns_nobody_away(journal, Citation { title: index, point: cited }, today)
      }
    }
  }

  var answers = List<Answer>()
  for index, title in journal.titles {
    is_match = if issn is some(number) {
      title.issns.has(number)
    } else {
      has_name(title, name => name == key)
    }

    if is_match {
      answers.push(answer_in(journal, Citation { title: index, point: cited }, today))
    }
  }

  answers
}

fn titles_named(journal: Journal, key: Str) -> List<Int> {
  claim every index, title in journal.titles { result.has(index) == is_asked_for(title, none, key) }

  List
    .filled_by(journal.titles.size, index => index)
    .filter(index => has_name(journal.titles[index], name => name == key))
}

fn has_title_named(journal: Journal, key: Str) -> Bool {
  journal.titles.any(title => has_name(title, name => name == key))
}

// Returns the index of the journal that has this name, if just one does.
fn only_journal_named(catalog: [Journal], key: Str) -> Size? {
  claim if result is some(only) {
    only < catalog.size and every index, journal in catalog {
      index == only or not journal.titles.any(title => is_asked_for(title, none, key))
    }
  }

  first = try catalog.find_where(journal => has_title_named(journal, key))
  last = catalog.find_last_where(journal => has_title_named(journal, key))
  if last == first { first } else { none }
}

// Returns the latest title's answer, if all the titles with this name are earlier or later titles
// of one another, and their answers would say the same of every holding.
fn shared_answer(journal: Journal, key: Str, cited: Point, today: Date) -> Answer? {
  claim if result is some(one) and (one.is_available or one.has_heading("Available: ")) {
    is_offered_in(journal, cited, today)
  }

  claim every index, title in journal.titles {
    if result is some(one) and is_asked_for(title, none, key) {
      one.turns_nobody_away(journal, Citation { title: index, point: cited }, today)
    }
  }

  named = titles_named(journal, key)
  latest = Citation { title: try named.last(), point: cited }
  shared = evidence(journal, latest, today)
  is_in_line = named.all(title => {
    lineage = journal.lineage(title)
    named.all(other => lineage.any(found => found == other))
  })

  agrees = named.all(title => evidence(journal, Citation { title, point: cited }, today) == shared)
  if is_in_line and agrees { answer_in(journal, latest, today) } else { none }
}

fn separate_answers(answers: [Answer]) -> Answer {
  claim not result.is_available
  claim if result.has_heading("Available: ") {
    any found in answers { found.has_heading("Available: ") }
  }

  claim every found in answers {
    every journal: Journal {
      every citation: Citation {
        every today: Date {
          if found.turns_nobody_away(journal, citation, today) {
            result.turns_nobody_away(journal, citation, today)
          }
        }
      }
    }
  }

  warning = "{answers.size} separate titles have this name. Check the ISSN of the one you want."
  Answer { paragraphs: [[warning]] + answers.flat_map(each => each.paragraphs) }
}

// `query` is an ISSN or a whole title.
pub fn answer(catalog: [Journal], query: Str, cited: Point, today: Date) -> Answer {
  claim if result.is_available or result.has_heading("Available: ") {
    any journal in catalog {
      may_be_asked_for(journal, Issn.parse(query.trim())) and is_offered_in(journal, cited, today)
    }
  }

  claim every journal in catalog {
    every index, title in journal.titles {
      if is_asked_for(title, Issn.parse(query.trim()), name_key(query)) {
        result.turns_nobody_away(journal, Citation { title: index, point: cited }, today)
      }
    }
  }

  (issn, key) = (Issn.parse(query.trim()), name_key(query))
  answers = catalog.flat_map(journal => answers_in(journal, issn, key, cited, today))
  match answers {
    [] => not_found(catalog, query)
    [only] => only
    else => {
      if issn is none
          and only_journal_named(catalog, key) is some(index)
          and shared_answer(catalog[index], key, cited, today) is some(one) {
        return one
      }

      separate_answers(answers)
    }
  }
}
