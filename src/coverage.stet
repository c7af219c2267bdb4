// Writes one plain statement of what the library has of a journal.
import time { Date }
import ./holdings
import ./journals { Journal, Title }
import ./runs { Run }

// Whether a later title's run is numbered in the same series as an earlier title's. It has to go on
// from there, or else reach back into it, as an online archive does.
fn continues_numbering(earlier: Run, later: Run) -> Bool {
  end = earlier.last else return false
  start = later.first
  if end.numbering is none or end.period is none or start.period is none { return false }

  // A run of later years has no volumes to confuse with the earlier title's.
  is_later_years = start.numbering is none and end.is_dated_before(start)
  end.is_numbered_before(start) or start.is_dated_before(end) or is_later_years
}

// A new title may start again at v.1, and then one title's volumes would hide the other's gaps.
fn can_combine_titles(journal: Journal) -> Bool {
  if not journal.is_one_line() { return false }
  var earlier_runs = List<Run>()
  for title in journal.titles {
    own_runs = title.holdings().flat_map(holding => holding.runs)
    for earlier in earlier_runs {
      if not own_runs.all(later => continues_numbering(earlier, later)) { return false }
    }

    earlier_runs += own_runs
  }

  true
}

fn summary(titles: [Title], today: Date) -> List<Text> {
  held = titles.flat_map(title => title.holdings())
  merged = holdings.combine(held, today)
  var lines = List<Text>()
  if not merged.is_empty() { lines.push("The library has {runs.list_text(merged)}.") }
  for gap in runs.gaps(merged) { lines.push("{gap}.") }
  if merged.is_empty() and not held.is_empty() {
    lines.push("Nothing is known to be past its embargo yet.")
  }

  if titles.any(title => not title.unread_holdings().is_empty()) {
    lines.push("A librarian can check the holdings that are quoted below, which aren't counted.")
  }

  if lines.is_empty() { ["No holdings are recorded."] } else { lines }
}

fn holding_lines(title: Title) -> List<Text> {
  title.holdings().map(holding => "{holding}") + title.unread_holdings().map(holding => "{holding}")
}

fn indented(lines: [Text]) -> List<Text> { lines.map(line => "  {line}") }

pub fn statement(journal: Journal, today: Date) -> List<Text> {
  if journal.titles is [title] {
    return ["{title}"] + indented(summary([title], today) + holding_lines(title))
  }

  is_combined = can_combine_titles(journal)
  var body = if is_combined { summary(journal.titles, today) } else { [] }
  for title in journal.titles {
    has_own_summary = not is_combined or holding_lines(title).is_empty()
    body.push("As {title}:")
    if has_own_summary { body += indented(summary([title], today)) }
    body += indented(holding_lines(title))
  }

  [journal.name()] + indented(body)
}
