import ./helpers { catalog }
import ./model { History }

fn described(records: [Str]) -> List<Text> {
  catalog(records).flat_map(journal => statement(journal, Date { year: 2027, month: 1, day: 8 }))
}

fn summaries(lines: [Text]) -> List<Text> { lines.filter(line => line.contains("library has")) }

fn after_title_change(earlier: Str, later: Str) -> List<Text> {
  described([
    "022 $a 2222-2227 | 245 $a Waves | 866 $a {later}",
    "022 $a 1111-1119 | 245 $a Tides | 785 0 $x 2222-2227 | 866 $a {earlier}",
  ])
}

test "print and online are combined, and a quoted holding fills no gap" {
  expect described([
    "022 $a 1111-1119 | 245 $a Tides | 866 $a v.1(1990)-v.3(1992), v.5(1994)-v.10(1999)",
    "022 $a 1111-1119 | 856 $3 1997- $e 2 years | 866 $a v.4?",
  ])
    == [
      "Tides (ISSN 1111-1119)",
      "  The library has v.1 (1990) to v.3 (1992); v.5 (1994) to December 2024.",
      "  Gap between v.3 (1992) and v.5 (1994).",
      "  A librarian can check the holdings that are quoted below, which aren't counted.",
      "  Print: v.1 (1990) to v.3 (1992); v.5 (1994) to v.10 (1999)",
      "  Online: 1997 onward, except the most recent 2 years",
      `  Print, not interpreted: "866 $a v.4?"`,
    ]
}

test "one statement covers a title change if the numbering goes on" {
  expect after_title_change("v.1-10 (1950-1959)", "v.11(1960)-") == [
    "Waves",
    "  The library has v.1 (1950) onward.",
    "  As Tides (ISSN 1111-1119):",
    "    Print: v.1 (1950) to v.10 (1959)",
    "  As Waves (ISSN 2222-2227):",
    "    Print: v.11 (1960) onward",
  ]
}

test "a gap at a title change is kept" {
  expect after_title_change("v.1-10 (1950-1959)", "v.12(1961)-")
    .has("  Gap between v.10 (1959) and v.12 (1961).")
}

test "the open months of a volume that's partly under embargo aren't called a gap" {
  expect described(["856 $3 v.48(1997)-v.77(2026) $e 6 months | 866 $a 2027-"])[1..3] == [
    "  The library has v.48 (1997) to December 2025; 2027 onward.",
    "  Possible gap between June 2026 and 2027.",
  ]
}

test "years under a new title aren't assumed to follow the old title's last volume" {
  lines = after_title_change("v.1-10 (1950-1959)", "1960-")
  expect summaries(lines)
    == ["    The library has v.1 (1950) to v.10 (1959).", "    The library has 1960 onward."]
}

test "titles are stated apart if the numbering may have started again" {
  (earlier, later) = each(
    ("v.1-10 (1950-1959)", "v.2(1959)-"),
    ("v.1-10 (1950-1959)", "1959-"),
    ("v.1 (2000)", "v.2 (2001)"),
    ("v.1-10", "v.11-20"),
    ("1950-1959", "1960-"),
    ("v.1(1950)-", "v.30(1979)-v.35(1984)"),
  )
  expect summaries(after_title_change(earlier, later)).size == 2
}

test "an old title's open run isn't credited to a new title that isn't held" {
  expect described(["022 $a 1111-1119 | 245 $a Tides | 785 0 $t Waves $x 2222-2227 | 866 $a 1950-"])
    == [
      "Waves",
      "  As Tides (ISSN 1111-1119):",
      "    The library has 1950 onward.",
      "    Print: 1950 onward",
      "  As Waves (ISSN 2222-2227):",
      "    No holdings are recorded.",
    ]
}

test "titles that ran side by side are stated apart" {
  lines = described([
    "022 $a 1111-1119 | 785 0 $x 3333-3335 | 866 $a v.1-10 (1950-1959)",
    "022 $a 2222-2227 | 785 0 $x 3333-3335 | 866 $a v.11-20 (1960-1969)",
  ])
  expect summaries(lines).size == 2
}

test "a journal with nothing to read says why" {
  expect described(["245 $a Tides"]) == ["Tides (no ISSN)", "  No holdings are recorded."]
  expect described(["856 $3 2026- $e 5 years"])[1]
    == "  Nothing is known to be past its embargo yet."
}

test "a statement for several titles includes no issue that can't be read" (history: History) {
  journal = history.as_cataloged()
  if not can_combine_titles(journal, model.today) { return }

  merged = holdings.combine(journal.titles.flat_map(title => title.holdings()), model.today)
  for run in merged {
    for issue in history.issues_in(run) { expect history.can_read(issue) }
  }
}
