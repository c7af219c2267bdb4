// Finds the holdings that have a cited issue, under the cited title or one before or after it.
import time { Date }
import ./holdings { Holding, Verdict }
import ./journals { Journal }
import ./points { Point }
import ./runs { Run }

// Each `title` is an index into the journal's titles.
pub data Citation { title: Size, point: Point }
pub data Finding { title: Size, holding: Holding, verdict: Verdict }

// Whether a run that's held under `title` can be taken at its word for this citation.
fn is_reliable(journal: Journal, title: Size, run: Run, citation: Citation) -> Bool {
  is_cited_title = title == citation.title
  successors = journal.later_titles(title)

  // A run that was left open can't go on into the title that replaced its own. If the title
  // changed back, the other's runs may be over before this one begins.
  if run.last is none and not successors.is_empty() {
    stated = successors.flat_map(later => journal.titles[later].stated_runs())
    return is_cited_title
      and stated.all(
        held => runs.all_start_after(held, citation.point) or runs.all_dated_before(held, run.first)
      )
  }

  if is_cited_title { return true }

  // Another title may use the same volume numbers for other issues, even in the year of the change.
  // So the citation needs a date that's clear of the run's end on that side, or on both sides if
  // the title changed back.
  is_earlier = successors.any(later => later == citation.title)
  is_later = journal.later_titles(citation.title).any(later => later == title)
  (not is_earlier or (run.last is some(last) and citation.point.is_dated_before(last)))
    and (not is_later or run.first.is_dated_before(citation.point))
}

fn verdict(
  journal: Journal,
  title: Size,
  holding: Holding,
  citation: Citation,
  today: Date,
) -> Verdict {
  claim if result is :available { holding.offers_all(citation.point, today) }
  claim if holding.offers_any(citation.point, today) { result is :available | :uncertain }

  as_recorded = holding.verdict(citation.point, today)
  if as_recorded is not :available { return as_recorded }

  reliable = Holding {
    ..holding,
    runs: holding.runs.filter(run => is_reliable(journal, title, run, citation)),
  }

  if reliable.verdict(citation.point, today) is :available { :available } else { :uncertain }
}

fn findings_under(journal: Journal, title: Size, citation: Citation, today: Date) -> List<Finding> {
  claim every holding: Holding {
    if journal.has_holding(title, holding) {
      any finding in result { finding.title == title and finding.holding == holding }
    }
  }

  claim every finding in result { journal.has_holding(finding.title, finding.holding) }

  journal.titles[title].holdings().map(holding => {
    Finding { title, holding, verdict: verdict(journal, title, holding, citation, today) }
  })
}

// Returns a verdict for each holding of the titles that the citation may belong to.
pub fn findings(journal: Journal, citation: Citation, today: Date) -> List<Finding> {
  // An issue is shown as available only if some holding includes it.
  claim every finding in result {
    if finding.verdict is :available { finding.holding.offers_all(citation.point, today) }
  }

  claim every finding in result { journal.has_holding(finding.title, finding.holding) }

  // No holding is left out, under the cited title or any before or after it.
  claim every title in 0..journal.titles.size {
    every holding: Holding {
      if journal.is_in_line(citation.title, title) and journal.has_holding(title, holding) {
        any finding in result { finding.title == title and finding.holding == holding }
      }
    }
  }

  claim every finding in result {
    if finding.holding.offers_any(citation.point, today) {
      finding.verdict is :available | :uncertain
    }
  }

  journal.lineage(citation.title).flat_map(title => findings_under(journal, title, citation, today))
}
