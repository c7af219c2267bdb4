// Writes one plain statement of what the library has of a journal.
import printf
import time { Date }
import ./holdings
import ./journals { Journal, Title }
import ./place_lines
import ./runs { Gap, Run }

// Whether a later title's run is numbered in the same series as an earlier title's. It has to go on
// from there, or else reach back into it, as an online archive does.
fn continues_numbering(earlier: Run, later: Run) -> Bool {
  end = earlier.last else return false
  start = later.first
  if end.numbering is none or end.period is none or start.period is none { return false }

  // A run of later years has no volumes to confuse with the earlier title's.
  is_later_years = start.numbering is none and end.is_dated_before(start)
  end.is_numbered_before(start) or start.is_dated_before(end) or is_later_years
}

fn spans_three_years(held: [Run]) -> Bool {
  first = held.filter_map(run => run.first.period?.first_year()).min() else return false
  held.any(run => run.last?.period is some(period) and period.last_year() >= first + 2)
}

// A new title may start again at v.1, and then one title's volumes would hide the other's gaps.
fn has_one_numbering(journal: Journal) -> Bool {
  // After a short-lived title, numbering that started again could catch up with it by chance.
  if not spans_three_years(journal.titles[0].runs()) { return false }

  var earlier_runs = List<Run>()
  for title in journal.titles {
    own_runs = title.runs()
    if own_runs.is_empty() { return false }
    for earlier in earlier_runs {
      if not own_runs.all(later => continues_numbering(earlier, later)) { return false }
    }

    earlier_runs += own_runs
  }

  true
}

fn can_combine_titles(journal: Journal, today: Date) -> Bool {
  if not journal.is_one_line() or not has_one_numbering(journal) { return false }

  // A later title's "1970 onward" mustn't seem to include an earlier title's issues of 1970.
  oldest_ends = journal.titles[0].runs().filter_map(run => run.last)
  merged = holdings.combine(journal.titles.flat_map(title => title.holdings()), today)
  merged.all(
    run => run.first.numbering is not none or oldest_ends.any(end => run.first.starts_by(end))
  )
}

fn summary(titles: [Title], today: Date, is_in_doubt: fn(Gap) -> Bool) -> List<Text> {
  held = holdings.without_withheld_runs(titles.flat_map(title => title.holdings()), today)
  merged = holdings.combine(held, today)
  var lines = List<Text>()
  if not merged.is_empty() { lines.push("The library has {runs.list_text(merged)}.") }
  for gap in holdings.gaps(held, today) { lines.push("{gap.wording(is_in_doubt(gap))}.") }
  if merged.is_empty() and not held.is_empty() {
    lines.push("Nothing is known to be past its embargo yet.")
  }

  if titles.any(title => not title.unread_holdings().is_empty()) {
    lines.push("A librarian can check the holdings that are quoted below, which aren't counted.")
  }

  if lines.is_empty() { ["No holdings are recorded."] } else { lines }
}

// Returns the summary of a title that's stated apart. `possibly_offered` has the runs of each
// title.
fn own_summary(
  journal: Journal,
  index: Size,
  possibly_offered: [List<Run>],
  today: Date,
) -> List<Text> {
  // A title that's in a loop may have had another name during any of its gaps.
  is_in_a_loop = journal.is_in_a_loop(index)
  others = journal.lineage(index).filter(other => other != index)
  summary(
    journal.titles[index..=index],
    today,
    gap => is_in_a_loop or others.any(other => gap.may_be_filled_by(possibly_offered[other])),
  )
}

fn holding_lines(title: Title, today: Date) -> List<Text> {
  // Places are compared as they're printed.
  var held = title.holdings()
  for edit holding in held { holding.place = printf.replace_control_chars(holding.place) }

  place_lines.lines(held, today).map(line => "{line}")
    + title.unread_holdings().map(holding => "{holding}")
    + title.records.flat_map(record => record.indexes.map(field => "Index: \"{field}\""))
}

fn indented(lines: [Text]) -> List<Text> { lines.map(line => "  {line}") }

pub fn statement(journal: Journal, today: Date) -> List<Text> {
  if journal.titles is [title] {
    return ["{title}"] + indented(summary([title], today, _ => false) + holding_lines(title, today))
  }

  is_combined = can_combine_titles(journal, today)
  var body = if is_combined { summary(journal.titles, today, _ => false) } else { [] }
  possibly_offered = journal.titles.map(
    title => title.holdings().flat_map(holding => holding.possibly_offered_runs(today))
  )
  for index, title in journal.titles {
    body.push("As {title}:")
    if not is_combined {
      body += indented(own_summary(journal, index, possibly_offered, today))
    }

    body += indented(holding_lines(title, today))
  }

  [journal.name()] + indented(body)
}
