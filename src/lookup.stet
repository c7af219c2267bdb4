// Finds the title that a student names, and words the answer to their citation.
import text_search
import time { Date }
import ./availability { Citation, Finding }
import ./holdings { Verdict }
import ./issns { Issn }
import ./journals { Journal, Title }
import ./points { Point }

pub data Answer { is_available: Bool = false, paragraphs: List<List<Text>> }

table verdict_label(verdict: Verdict) -> Str {
  :available => "Available"
  :uncertain => "Uncertain"
  :embargoed => "Under embargo"
  :absent    => "Not held"
}

// A holding that couldn't be interpreted may have any issue.
fn overall_verdict(findings: [Finding], has_unread_holdings: Bool) -> Verdict {
  claim (result is :available) == findings.any(finding => finding.verdict is :available)
  claim (result is :absent)
    == (findings.all(finding => finding.verdict is :absent) and not has_unread_holdings)

  verdicts = findings.map(finding => finding.verdict)
  if verdicts.has(:available) { return :available }
  if verdicts.has(:uncertain) or has_unread_holdings { return :uncertain }
  if verdicts.has(:embargoed) { :embargoed } else { :absent }
}

fn title_note(journal: Journal, title: Size, citation: Citation) -> Text {
  if title == citation.title { "" } else { ", under the title {journal.titles[title].name()}" }
}

fn answer_in(journal: Journal, citation: Citation, today: Date) -> Answer {
  findings = availability.findings(journal, citation, today)
  quotes = journal.lineage(citation.title).flat_map(title => {
    note = title_note(journal, title, citation)
    journal.titles[title].unread_holdings().map(holding => "  Ask a librarian: {holding}{note}")
  })

  verdict = overall_verdict(findings, has_unread_holdings: not quotes.is_empty())
  var lines: List<Text> = [
    "{verdict_label(verdict)}: {journal.titles[citation.title]}, {citation.point}",
  ]
  for finding in findings.sorted_by(finding => Int(finding.verdict)) {
    if finding.verdict is :absent { continue }
    note = title_note(journal, finding.title, citation)
    lines.push("  {verdict_label(finding.verdict)}: {finding.holding}{note}")
  }

  lines += quotes
  if verdict is :uncertain and findings.any(finding => finding.verdict is :uncertain) {
    lines.push(
      "  If a full citation (volume, issue, year and month) doesn't settle it, ask a librarian."
    )
  }

  Answer { is_available: verdict is :available, paragraphs: [lines] }
}

fn name_key(name: Str) -> Text {
  text_search.fold(name).words().list().join(" ").trim_suffix(".")
}

fn has_name(title: Title, matches: fn(Str) -> Bool) -> Bool {
  title.names.any(name => matches(name_key(name)))
}

// Similar titles are only listed, for the student to choose from.
fn not_found(catalog: [Journal], query: Str) -> Answer {
  key = name_key(query)
  var lines: List<Text> = ["No journal has the ISSN or title \"{query}\"."]
  for journal in catalog {
    for title in journal.titles {
      if has_name(title, name => name.contains(key)) { lines.push("  Similar title: {title}") }
    }
  }

  Answer { paragraphs: [lines] }
}

// `query` is an ISSN or a whole title.
pub fn answer(catalog: [Journal], query: Str, cited: Point, today: Date) -> Answer {
  (issn, key) = (Issn.parse(query.trim()), name_key(query))
  var answers = List<Answer>()
  for journal in catalog {
    for index, title in journal.titles {
      is_match = if issn is some(number) {
        title.issns.has(number)
      } else {
        has_name(title, name => name == key)
      }

      if is_match {
        answers.push(answer_in(journal, Citation { title: index, point: cited }, today))
      }
    }
  }

  match answers {
    [] => not_found(catalog, query)
    [only] => only
    else => {
      warning = "{answers.size} separate titles have this name. Check the ISSN of the one you want."
      Answer { paragraphs: [[warning]] + answers.flat_map(each => each.paragraphs) }
    }
  }
}
