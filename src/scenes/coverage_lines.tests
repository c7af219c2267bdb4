// The summary and the lines that `coverage` prints.
import server/scenarios
import ./setup { ask_about, printed, quarterly, tides, waves, winds, with_sample }

test "a run that's all behind its moving wall adds nothing to the summary" with scenarios {
  record = "{winds} | 856 $3 v.5(2025)- $y Press | 856 $3 v.5- $e 5-year moving wall $y Archive"
  with_sample(() => {
    expect ask_about([record], "coverage") == printed(0, [
      "Winds (ISSN 3333-3335)",
      "  The library has v.5 (2025) onward.",
      "  Online (Press): v.5 (2025) onward",
      "  Online (Archive): v.5 onward, except this year and the 5 years before",
    ])
  })
}

test "a place has one line in coverage, but find still names each holding" with scenarios {
  records: List<Text> = [
    "001 b1 | {tides} | 852 $b Main | 866 $a v.9(1958)-v.12(1961), | 866 $a v.15(1964)-",
    "001 h1 | 004 b1 | 852 $b Annex | 866 $a v.5(1954)-v.10(1959)",
    "001 h2 | 004 b1 | 852 $b Main | 866 $a v.1(1950)-v.9(1958)",
  ]
  with_sample(() => {
    expect ask_about(records, "coverage") == printed(0, [
      "Tides (ISSN 1111-1119)",
      "  The library has v.1 (1950) to v.12 (1961); v.15 (1964) onward.",
      "  Gap between v.12 (1961) and v.15 (1964).",
      "  Print (Main): v.1 (1950) to v.12 (1961); v.15 (1964) onward",
      "  Print (Annex): v.5 (1954) to v.10 (1959)",
    ])
    expect ask_about(records, "find --journal Tides --volume 9 --year 1958") == printed(0, [
      "Available: Tides (ISSN 1111-1119), v.9 (1958)",
      "  Available: Print (Main): v.9 (1958) to v.12 (1961)",
      "  Available: Print (Annex): v.5 (1954) to v.10 (1959)",
      "  Available: Print (Main): v.1 (1950) to v.9 (1958)",
    ])
  })
}

test "a line joins holdings from all of a title's records" with scenarios {
  records: List<Text> = [
    "{tides} | 776 $x 3333-3335 | 866 $a v.1(1950)-v.5(1954)"
      + "| 856 $3 v.21(1970)-v.30(1979) $y Archive | 866 $a v.6(1955)-v.20(1969)",
    "022 $a 3333-3335 | 245 $a Tides (Online) | 856 $3 v.31(1980)-v.40(1989) $y Archive"
      + "| 856 $3 v.41(1990)- $y Press $e 12 months",
  ]
  with_sample(() => {
    expect ask_about(records, "coverage") == printed(0, [
      "Tides (ISSN 1111-1119, 3333-3335)",
      "  The library has v.1 (1950) to December 2025.",
      "  Print: v.1 (1950) to v.20 (1969)",
      "  Online (Archive): v.21 (1970) to v.40 (1989)",
      "  Online (Press): v.41 (1990) onward, except the most recent 12 months",
    ])
  })
}

test "coded and written holdings share a line, and quoted ones keep their own" with scenarios {
  records: List<Text> = [
    "001 b1 | {tides}",
    "001 h1 | 004 b1 | 852 $b Main $h QH1 | {quarterly} | 863 $8 1.1 $a 1-10 $i 1950-1959"
      + "| 866 $a v.1(1950)-v.10(1959) | 866 $a v.11-12 (1960-1961) $z Some issues missing"
      + "| 868 $a v.1/10",
    "001 h2 | 004 b1 | 852 $b Main $h QH1 | 866 $a v.13(1962)-v.14(1963)",
  ]
  with_sample(() => {
    expect ask_about(records, "coverage") == printed(0, [
      "Tides (ISSN 1111-1119)",
      "  The library has v.1 (1950) to v.10 (1959); v.13 (1962) to v.14 (1963).",
      "  Gap between v.10 (1959) and v.13 (1962).",
      "  A librarian can check the holdings that are quoted below, which aren't counted.",
      "  Print (Main, QH1): v.1 (1950) to v.10 (1959); v.13 (1962) to v.14 (1963)",
      `  Print (Main, QH1), not interpreted: "866 $a v.11-12 (1960-1961) $z Some issues missing"`,
      `  Index: "868 $a v.1/10"`,
    ])
  })
}

test "another title, call number or format has its own line" with scenarios {
  records: List<Text> = [
    "{tides} | 785 0 $x 2222-2227 | 852 $b Main | 866 $a v.1(1950)-v.4(1953), v.5(1954)-v.20(1969)",
    "{waves} | 852 $b Main | 866 $a v.21(1970)-v.25(1974) | 852 $b Main $h QH2"
      + "| 866 $a v.26(1975)-v.30(1979) | 856 $3 v.31(1980)-v.35(1984) $y Main",
  ]
  with_sample(() => {
    expect ask_about(records, "coverage") == printed(0, [
      "Waves",
      "  The library has v.1 (1950) to v.35 (1984).",
      "  As Tides (ISSN 1111-1119):",
      "    Print (Main): v.1 (1950) to v.4 (1953); v.5 (1954) to v.20 (1969)",
      "  As Waves (ISSN 2222-2227):",
      "    Print (Main): v.21 (1970) to v.25 (1974)",
      "    Print (Main, QH2): v.26 (1975) to v.30 (1979)",
      "    Online (Main): v.31 (1980) to v.35 (1984)",
    ])
  })
}

test "places that only differ in what can't be printed share a line" with scenarios {
  record = "{tides} | 856 $3 v.1 $y Press&#x200E; | 856 $3 v.2 $y Press&#x200F;"
  with_sample(() => {
    expect ask_about([record], "coverage").stdout.lines()[2..]
      == ["  Online (Press\u{FFFD}): v.1 to v.2"]
  })
}

test "a run under embargo stays in the summary if another only dates a later issue" with scenarios {
  records: List<Text> = [
    "{tides} | 856 $3 v.5:no.7(2026:July)- $y Press | 856 $3 v.5- $e 6 months $y Archive",
  ]
  with_sample(() => {
    expect ask_about(records, "coverage") == printed(0, [
      "Tides (ISSN 1111-1119)",
      "  The library has any issues from v.5 on that came out by June 2026; v.5 no.7 (July 2026) onward.",
      "  Possible gap between June 2026 and v.5 no.7 (July 2026).",
      "  Online (Press): v.5 no.7 (July 2026) onward",
      "  Online (Archive): v.5 onward, except the most recent 6 months",
    ])
  })
}
